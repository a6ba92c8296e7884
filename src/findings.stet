// Keeps each load's assessment in the database, so that auditors can list and total the findings.
// They follow from the records alone. Whatever changes a load's records has to call `reassess`, in
// the same transaction, or the database won't commit it.
import json { Json }
import sql { Row }
import server/db { Tx }
import ./access
import ./load { Bin, Handoff, Load, Report, Status, Assessment, disks_in }
import ./pile { Finding }

pub type Kind = handoff | destruction
pub Kind is Json
pub Kind is Row

// Replaces the findings of each load that one of these bins is part of.
pub fn reassess(edit tx: Tx, bin_ids: [Int]) {
  var done = Set<Int>()
  for bin_id in bin_ids {
    if done.has(bin_id) { continue }
    load = read_load(edit tx, bin_id)
    save_findings(edit tx, load)
    done.extend(load.bins.map(bin => bin.id))
  }
}

fn save_findings(edit tx: Tx, load: Load) {
  found = load.assess()

  for status in Status.all {
    ids = bins_with(status, load, found)
    tx.execute("""
      update {access.bins()} set unread_status = {status}
      where id = any({ids}) and unread_status <> {status}
      """)
  }

  bin_ids = load.bins.map(bin => bin.id)
  tx.execute("delete from discrepancy where group_id = any({bin_ids})")
  _ = tx.insert_all_into("discrepancy", discrepancy_rows(load, found))
  tx.execute("delete from stale_bin where id = any({bin_ids})")
}

fn bins_with(status: Status, load: Load, found: Assessment) -> List<Int> {
  proved require found.statuses.size == load.bins.size

  // Each bin is saved with its own status.
  claim every id: Int {
    result.has(id) == any at, bin in load.bins { bin.id == id and found.statuses[at] == status }
  }

  var ids = List<Int>()
  for at, bin in load.bins {
    if found.statuses[at] == status { ids.push(bin.id) }
  }

  ids
}

data DiscrepancyRow is Row { count_id: Int, group_id: Int, finding: Finding, in_doubt: Size }

fn discrepancy_rows(load: Load, found: Assessment) -> List<DiscrepancyRow> {
  proved require every group, pile in found.piles {
    pile.unread + pile.missing == disks_in(load.bins, :unread, group)
  }

  // Each discrepancy is saved, and its number in doubt is that of its group's unread disks.
  claim result.size == found.discrepancies.size
  claim every at, discrepancy in found.discrepancies {
    group = if discrepancy.is_conflict { load.bins.size - 1 } else { discrepancy.bin }
    result[at].count_id == discrepancy.count_id
      and result[at].finding == discrepancy.finding
      and load.bins.get(group)?.id == result[at].group_id
      and result[at].in_doubt == disks_in(load.bins, :unread, group)
  }

  found.discrepancies.map(discrepancy => {
    group = load.group_of(discrepancy)
    DiscrepancyRow {
      count_id: discrepancy.count_id,
      group_id: load.bins[group].id,
      finding: discrepancy.finding,
      in_doubt: found.piles[group].unscanned(),
    }
  })
}

data BinRow is Row { id: Int, merged_into: Int? }

data DisksRow is Row {
  bin_id: Int,
  read_here: Size,
  read_elsewhere: List<Int>,
  unread: Size,
  read_twice: Size,
}

data CountRow is Row {
  id: Int,
  bin_id: Int,
  kind: Kind,
  counted: Size,
  readings: Size,
  is_struck: Bool,
}

// Reads the records of the load that this bin is part of.
pub fn read_load(edit tx: Tx, bin_id: Int) -> Load {
  // A bin is merged into a newer one, so the order of ids is the order that a Load needs.
  rows = tx.all<BinRow>("""
    with recursive
      onward as (
        select id, merged_into from {access.bins()} where id = {bin_id}
        union all
        select bin.id, bin.merged_into from {access.bins()} join onward on bin.id = onward.merged_into),
      load as (
        select id, merged_into from onward where merged_into is null
        union all
        select bin.id, bin.merged_into from {access.bins()} join load on bin.merged_into = load.id)
    select id, merged_into from load order by id
    """)
  ids = rows.map(row => row.id)
  var bins = rows.map(row => {
    Bin { id: row.id, merged_into: row.merged_into.map(id => position(ids, id)) }
  })

  counts = read_counts(edit tx, ids)
  for row in counts.filter(row => row.kind == :handoff) {
    counted: Size? = if row.is_struck { none } else { row.counted }
    bins[position(ids, row.bin_id)].handoffs.push(Handoff { count_id: row.id, counted })
  }

  report_row = counts.first_where(row => row.kind == :destruction and not row.is_struck)
  tallies = tally_disks(edit tx, ids, report_row?.id)
  for row in tallies {
    edit bin = bins[position(ids, row.bin_id)]
    bin.read_here = row.read_here
    bin.read_elsewhere = row.read_elsewhere
    bin.unread = row.unread
  }

  read_here = bins.sum(bin => bin.read_here)
  read_twice = tallies.sum(row => row.read_twice)
  report = report_row.map(row => {
    Report { count_id: row.id, total: row.counted, strays: row.readings - read_here, read_twice }
  })

  Load { bins, report }
}

fn read_counts(edit tx: Tx, bin_ids: [Int]) -> List<CountRow> {
  tx.all<CountRow>("""
    select id, bin_id, kind, counted,
      (select count(*) from reading where count_id = bin_count.id) as readings,
      exists (select from strike where count_id = bin_count.id) as is_struck
    from bin_count where bin_id = any({bin_ids}) order by id
    """)
}

// Counts each bin's disks by where they were read. `is_here` is null for one that never was. A bin
// was shredded when it was first reported on, even if that report has been replaced.
fn tally_disks(edit tx: Tx, bin_ids: [Int], report_id: Int?) -> List<DisksRow> {
  tx.all<DisksRow>("""
    select bin_id,
      count(*) filter (where is_here) as read_here,
      array_remove(array_agg(case when not is_here then (
        select min(first.id) from bin_count report join bin_count first using (bin_id, kind)
        where report.id = readings.read_by) end), null) as read_elsewhere,
      count(*) filter (where is_here is null) as unread,
      count(*) filter (where times_read > 1) as read_twice
    from disk, lateral (
      select bool_or(count_id is not distinct from {report_id}) as is_here,
        min(count_id) as read_by, count(*) as times_read
      from standing_reading where disk_id = disk.id) as readings
    where bin_id = any({bin_ids}) group by bin_id
    """)
}

fn position(sorted_ids: [Int], id: Int) -> Size { sorted_ids.partition_point(other => other < id) }
