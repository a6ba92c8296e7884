// Keeps each load's assessment in the database, so that auditors can list and total the findings.
// They follow from the records alone. Whatever changes a load's records has to call `reassess`, in
// the same transaction.
import json { Json }
import sql { Row }
import server/db { Tx }
import ./access
import ./load { Bin, Handoff, Load, Report, Status }
import ./pile { Finding }

pub type Kind = handoff | destruction
pub Kind is Json
pub Kind is Row

// Replaces the findings of each load that one of these bins is part of.
pub fn reassess(edit tx: Tx, bin_ids: [Int]) {
  var done = Set<Int>()
  for bin_id in bin_ids {
    if done.has(bin_id) { continue }
    load = read_load(edit tx, bin_id)
    save_findings(edit tx, load)
    done.extend(load.bins.map(bin => bin.id))
  }
}

fn save_findings(edit tx: Tx, load: Load) {
  found = load.assess()

  for status in Status.all {
    var ids = List<Int>()
    for at, bin in load.bins {
      if found.statuses[at] == status { ids.push(bin.id) }
    }

    tx.execute("""
      update {access.bins()} set unread_status = {status}
      where id = any({ids}) and unread_status <> {status}
      """)
  }

  rows = found.discrepancies.map(discrepancy => {
    group = load.group_of(discrepancy)
    DiscrepancyRow {
      count_id: discrepancy.count_id,
      group_id: load.bins[group].id,
      finding: discrepancy.finding,
      in_doubt: found.piles[group].unscanned(),
    }
  })

  tx.execute("delete from discrepancy where group_id = any({load.bins.map(bin => bin.id)})")
  _ = tx.insert_all_into("discrepancy", rows)
}

data DiscrepancyRow is Row { count_id: Int, group_id: Int, finding: Finding, in_doubt: Size }

data BinRow is Row { id: Int, merged_into: Int? }
data DisksRow is Row { bin_id: Int, read_here: Size, read_elsewhere: Size, unread: Size }

data CountRow is Row {
  id: Int,
  bin_id: Int,
  kind: Kind,
  counted: Size,
  readings: Size,
  is_struck: Bool,
}

// Reads the records of the load that this bin is part of.
pub fn read_load(edit tx: Tx, bin_id: Int) -> Load {
  // A bin is merged into a newer one, so the order of ids is the order that a Load needs.
  rows = tx.all<BinRow>("""
    with recursive
      onward as (
        select id, merged_into from {access.bins()} where id = {bin_id}
        union all
        select bin.id, bin.merged_into from {access.bins()} join onward on bin.id = onward.merged_into),
      load as (
        select id, merged_into from onward where merged_into is null
        union all
        select bin.id, bin.merged_into from {access.bins()} join load on bin.merged_into = load.id)
    select id, merged_into from load order by id
    """)
  ids = rows.map(row => row.id)
  var bins = rows.map(row => {
    Bin { id: row.id, merged_into: row.merged_into.map(id => position(ids, id)) }
  })

  // `is_here` is null for a disk that nobody read.
  disks = tx.all<DisksRow>("""
    select bin_id,
      count(*) filter (where is_here) as read_here,
      count(*) filter (where not is_here) as read_elsewhere,
      count(*) filter (where is_here is null) as unread
    from disk, lateral (
      select bool_or(standing_count.bin_id = {ids[ids.size - 1]}) as is_here
      from reading join standing_count on standing_count.id = reading.count_id
      where reading.disk_id = disk.id) as readings
    where bin_id = any({ids}) group by bin_id
    """)
  for row in disks {
    edit bin = bins[position(ids, row.bin_id)]
    bin.read_here = row.read_here
    bin.read_elsewhere = row.read_elsewhere
    bin.unread = row.unread
  }

  counts = tx.all<CountRow>("""
    select id, bin_id, kind, counted,
      (select count(*) from reading where count_id = bin_count.id) as readings,
      exists (select from strike where count_id = bin_count.id) as is_struck
    from bin_count where bin_id = any({ids}) order by id
    """)
  var report: Report? = none
  for row in counts {
    match row.kind {
      :handoff => {
        counted: Size? = if row.is_struck { none } else { row.counted }
        bins[position(ids, row.bin_id)].handoffs.push(Handoff { count_id: row.id, counted })
      }
      :destruction => if not row.is_struck {
        strays = row.readings - bins.sum(bin => bin.read_here)
        report = Report { count_id: row.id, total: row.counted, strays }
      }
    }
  }

  Load { bins, report }
}

fn position(sorted_ids: [Int], id: Int) -> Size { sorted_ids.partition_point(other => other < id) }
