// Keeps each load's assessment in the database, so that auditors can list and total the findings.
// They follow from the records alone. Whatever changes a load's records has to call `reassess`, in
// the same transaction, or the database won't commit it.
import json { Json }
import sql { Row }
import server/db { Tx }
import ./access
import ./database
import ./load { Bin, Handoff, Load, Report, Status, Assessment, disks_in }
import ./merges
import ./pile { Finding }

pub type Kind = handoff | destruction | rescan
pub Kind is Json
pub Kind is Row

// A report can bear on as many loads as it has serial numbers. So they're read and saved together,
// in batches that keep the memory small.
const batch_size = 1000

// Replaces the findings of each load that one of these bins is part of.
pub fn reassess(edit tx: Tx, bin_ids: [Int]) {
  var done = Set<Int>()
  for batch in bin_ids.chunks(batch_size) {
    left = batch.filter(id => not done.has(id))
    if left.is_empty() { continue }
    loads = read_loads(edit tx, left)
    save_findings(edit tx, loads)
    done.extend(ids_of_bins(loads))
  }
}

// For startup. When the rules change, a migration lists the loads to be assessed again.
pub fn reassess_outdated() {
  while db.one<Int>("select id from outdated_load limit 1") is not none {
    db.transaction((edit tx) => {
      database.take_turn(edit tx)
      ids = tx.all<Int>("select id from outdated_load order by id limit {batch_size}")
      reassess(edit tx, ids)
      tx.execute("delete from outdated_load where id = any({ids})")
    })
  }
}

fn ids_of_bins(loads: [Load]) -> List<Int> { loads.flat_map(load => load.bins.map(bin => bin.id)) }

fn save_findings(edit tx: Tx, loads: [Load]) {
  var by_status = Map<Status, List<Int>>(), rows = List<DiscrepancyRow>()
  for load in loads {
    found = load.assess()
    for status in Status.all {
      by_status.get_or_insert(status, []).append(bins_with(status, load, found))
    }

    rows.append(discrepancy_rows(load, found))
  }

  for status, ids in by_status {
    tx.execute("""
      update {access.bins()} set unread_status = {status}
      where id = any({ids}) and unread_status <> {status}
      """)
  }

  bin_ids = ids_of_bins(loads)
  tx.execute("delete from discrepancy where group_id = any({bin_ids})")
  _ = tx.insert_all_into("discrepancy", rows)
  tx.execute("delete from stale_bin where id = any({bin_ids})")
}

fn bins_with(status: Status, load: Load, found: Assessment) -> List<Int> {
  proved require found.statuses.size == load.bins.size

  // Each bin is saved with its own status.
  claim every id: Int {
    result.has(id) == any at, bin in load.bins { bin.id == id and found.statuses[at] == status }
  }

  var ids = List<Int>()
  for at, bin in load.bins {
    if found.statuses[at] == status { ids.push(bin.id) }
  }

  ids
}

data DiscrepancyRow is Row { count_id: Int, group_id: Int, finding: Finding, in_doubt: Size }

fn discrepancy_rows(load: Load, found: Assessment) -> List<DiscrepancyRow> {
  proved require every group, pile in found.piles {
    pile.unread + pile.missing == disks_in(load.bins, :unread, group)
  }

  // Each discrepancy is saved, and its number in doubt is that of its group's unread disks.
  claim result.size == found.discrepancies.size
  claim every at, discrepancy in found.discrepancies {
    group = if discrepancy.is_conflict { load.bins.size - 1 } else { discrepancy.bin }
    result[at].count_id == discrepancy.count_id
      and result[at].finding == discrepancy.finding
      and load.bins.get(group)?.id == result[at].group_id
      and result[at].in_doubt == disks_in(load.bins, :unread, group)
  }

  found.discrepancies.map(discrepancy => {
    group = load.group_of(discrepancy)
    DiscrepancyRow {
      count_id: discrepancy.count_id,
      group_id: load.bins[group].id,
      finding: discrepancy.finding,
      in_doubt: found.piles[group].unscanned(),
    }
  })
}

// A load is given each stay that began in one of its bins, as if it were a disk of its own. A
// rescan is given as a report that read all that it counted, so it leaves no unread disk to be
// certified.

// `load_id` is the id of the load's last bin.
data LoadBinRow is Row { id: Int, merged_into: Int?, load_id: Int }

// How many of a bin's disks were read by just these reports, and when the first was shredded.
data DiskTally is Row { bin_id: Int, disks: Size, read_by: List<Int>, shredded_at: Int? }

// How many disks the report on `bin_id` read that were scanned into one bin, after one count, and
// whether a report on a bin that was shredded earlier read them too.
data ReadingTally is Row {
  bin_id: Int,
  disks: Size,
  scanned_into: Int,
  after_count: Int,
  was_shredded: Bool,
}

data CountRow is Row {
  id: Int,
  bin_id: Int,
  kind: Kind,
  counted: Size,
  readings: Size,
  is_struck: Bool,
}

// Reads the records of the load that this bin is part of.
pub fn read_load(edit tx: Tx, bin_id: Int) -> Load {
  read_loads(edit tx, [bin_id]).pop() else panic("every bin is part of a load")
}

fn read_loads(edit tx: Tx, bin_ids: [Int]) -> List<Load> {
  // A bin is merged into a newer one, so the order of ids is the order that a Load needs.
  in_loads = merges.with_sources(merges.last_bins_of(bin_ids))
  bins = tx.all<LoadBinRow>(
    "select id, merged_into, group_id as load_id from {in_loads} as bin order by id"
  )
  ids = bins.map(row => row.id)
  load_of = Map.of(bins, row => (row.id, row.load_id))

  var records = Map<Int, Records>()
  for row in bins {
    records.get_or_insert(row.load_id, Records {}).bins.push(row)
  }

  for row in read_counts_of_bins(edit tx, ids) { records[load_of[row.bin_id]].counts.push(row) }
  for row in tally_disks(edit tx, ids) { records[load_of[row.bin_id]].tallies.push(row) }
  reports_with_strays = records.filter_map((_, of_one_load) => of_one_load.report_with_strays())
  for row in tally_readings(edit tx, reports_with_strays) {
    load_id = load_of[row.bin_id]
    if load_of.get(row.scanned_into) != load_id { records[load_id].strays.push(row) }
  }

  records.map((_, of_one_load) => of_one_load.load())
}

// The rows of one load.
data Records {
  bins: List<LoadBinRow> = [],
  counts: List<CountRow> = [],
  tallies: List<DiskTally> = [],
  strays: List<ReadingTally> = [],
}

fn Records.report(self) -> CountRow? {
  @counts.first_where(row => row.kind != :handoff and not row.is_struck)
}

fn Records.strays_in(self, report: CountRow) -> Int {
  report.readings - @tallies.sum(row => if row.read_by.has(report.id) { row.disks } else { 0 })
}

fn Records.report_with_strays(self) -> Int? {
  report = try @report()
  if @strays_in(report) > 0 { report.id } else { none }
}

fn Records.load(self) -> Load {
  ids = @bins.map(row => row.id)
  var bins = @bins.map(row => {
    Bin { id: row.id, merged_into: row.merged_into.map(id => position(ids, id)) }
  })

  for row in @counts.filter(row => row.kind == :handoff) {
    counted: Size? = if row.is_struck { none } else { row.counted }
    bins[position(ids, row.bin_id)].handoffs.push(Handoff { count_id: row.id, counted })
  }

  report_row = @report()
  for row in @tallies {
    edit bin = bins[position(ids, row.bin_id)]
    if report_row is some(report) and row.read_by.has(report.id) {
      bin.read_here += row.disks
    } else if row.shredded_at is some(count_id) {
      bin.read_elsewhere.grow_by(row.disks, count_id)
    } else {
      bin.unread += row.disks
    }
  }

  read_twice = @tallies.sum(row => if row.read_by.size > 1 { row.disks } else { 0 })
  report = report_row.map(row => {
    Report {
      count_id: row.id,
      total: row.counted,
      strays: @strays_in(row),
      strays_already_shredded: @strays.sum(read => if read.was_shredded { read.disks } else { 0 }),
      strays_scanned_after: @strays
        .filter(read => not read.was_shredded)
        .flat_map(read => List.filled(read.disks, read.after_count)),
      read_twice,
    }
  })

  Load { bins, report }
}

fn read_counts_of_bins(edit tx: Tx, bin_ids: [Int]) -> List<CountRow> {
  tx.all<CountRow>("""
    select id, bin_id, kind, counted,
      case when kind = {Kind.handoff} then 0 when kind = {Kind.rescan} then counted
        else (select count(*) from reading where count_id = bin_count.id) end as readings,
      exists (select from strike where count_id = bin_count.id) as is_struck
    from bin_count where bin_id = any({bin_ids}) order by id
    """)
}

fn tally_disks(edit tx: Tx, bin_ids: [Int]) -> List<DiskTally> {
  tx.all<DiskTally>("""
    select bin_id, disks, array_remove(reports || found_by, null) as read_by,
      least(found_by, (
        select min(shredded_at) from standing_report where id = any(tally.reports))) as shredded_at
    from (
      select bin_id, count(*) as disks,
        (select count_id from found_disk
          where disk_id = stay.disk_id and after_rescan = stay.after_rescan) as found_by,
        array(
          select count_id from standing_reading
          where disk_id = stay.disk_id and after_rescan = stay.after_rescan) as reports
      from stay where bin_id = any({bin_ids}) group by bin_id, found_by, reports) as tally
    """)
}

// A rescan ends a disk's stay, so two readings of one stay had no rescan find it in between.
fn tally_readings(edit tx: Tx, report_ids: [Int]) -> List<ReadingTally> {
  if report_ids.is_empty() { return [] }
  tx.all<ReadingTally>("""
    select (select bin_id from bin_count where id = tally.count_id), disks, scanned_into, after_count,
      coalesce((select shredded_at from standing_report where id = tally.count_id), count_id)
        > any (select shredded_at from standing_report where id = any(tally.reports)) as was_shredded
    from (
      select count_id, count(*) as disks, stay.bin_id as scanned_into, after_count,
        array(
          select count_id from standing_reading
          where disk_id = seen.disk_id and after_rescan = seen.after_rescan) as reports
      from standing_sighting seen, stay_of(disk_id, after_rescan) as stay
      where count_id = any({report_ids})
      group by count_id, scanned_into, after_count, reports) as tally
    """)
}

fn position(sorted_ids: [Int], id: Int) -> Size { sorted_ids.partition_point(other => other < id) }
