// What has become of the disks that ever belonged in some bins. It judges them as `disks.all_disks`
// does, but that looks up each disk, and would take longer than their report did. Disks that were
// scanned together have consecutive ids, so this reads each table a run of ids at a time.
import sql { Row }
import server/db { Tx }
import ./access
import ./load { Status }

pub data Whereabouts {
  serial: Text,
  status: Status,
  taken_into: Text?,      // the bin that it was last rescanned into, unless that's one of these
  read_by: List<Report>,  // the standing reports that certify it
}

pub data Report is Row { id: Int, bin: Text }

data DiskRow is Row { id: Int, serial: Text, bin_id: Int }
data FindRow is Row { disk_id: Int, count_id: Int, into_id: Int }
data ReadingRow is Row { disk_id: Int, after_rescan: Int, count_id: Int }
data BinRow is Row { id: Int, label: Text, unread_status: Status }

pub fn of_disks_from(edit tx: Tx, bin_ids: [Int]) -> List<Whereabouts> {
  runs = runs_of(tx.all<Int>("select disk_id from stay where bin_id = any({bin_ids})"))
  last_finds = read_last_finds(edit tx, runs)
  reports = read_reports(edit tx, runs, last_finds)
  bins = read_bins(edit tx, bin_ids + Set.of(last_finds.map((_, find) => find.into_id)).keys())
  own_bins = Set.of(bin_ids)
  read_disks(edit tx, runs).map(disk => {
    bin = bins[last_finds.get(disk.id)?.into_id else disk.bin_id]
    read_by = reports.get(disk.id) else []
    Whereabouts {
      serial: disk.serial,
      status: if read_by.is_empty() { bin.unread_status } else { :destroyed },
      taken_into: if own_bins.has(bin.id) { none } else { bin.label },
      read_by,
    }
  })
}

// The first and the last id of each run.
data Runs { firsts: List<Int> = [], lasts: List<Int> = [] }

fn runs_of(take ids: List<Int>) -> Runs {
  ids.sort()
  ids.dedup()
  var runs = Runs {}
  for at, id in ids {
    if ids.get(at - 1) != id - 1 { runs.firsts.push(id) }
    if ids.get(at + 1) != id + 1 { runs.lasts.push(id) }
  }

  runs
}

expect runs_of([7, 2, 3, 9, 3, 1, 10]) == Runs { firsts: [1, 7, 9], lasts: [3, 7, 10] }
expect runs_of([]) == Runs {}

fn read_disks(edit tx: Tx, runs: Runs) -> List<DiskRow> {
  tx.all<DiskRow>("""
    select disk.* from unnest({runs.firsts}::bigint[], {runs.lasts}::bigint[]) as run (first, last),
      lateral (
        select id, serial, bin_id from disk where id between run.first and run.last offset 0) as disk
    """)
}

// By disk, for those that a rescan has found.
fn read_last_finds(edit tx: Tx, runs: Runs) -> Map<Int, FindRow> {
  finds = tx.all<FindRow>("""
    select find.* from unnest({runs.firsts}::bigint[], {runs.lasts}::bigint[]) as run (first, last),
      lateral (
        select distinct on (disk_id) disk_id, count_id, into_id from found_disk
        where disk_id between run.first and run.last
        order by disk_id desc, after_rescan desc) as find
    """)
  Map.of(finds, find => (find.disk_id, find))
}

// By disk, the standing reports that read it in its present stay.
fn read_reports(edit tx: Tx, runs: Runs, last_finds: Map<Int, FindRow>) -> Map<Int, List<Report>> {
  readings = tx.all<ReadingRow>("""
    select seen.* from unnest({runs.firsts}::bigint[], {runs.lasts}::bigint[]) as run (first, last),
      lateral (
        select disk_id, after_rescan, count_id from standing_reading
        where disk_id between run.first and run.last offset 0) as seen
    """)
  reports = tx.all<Report>("""
    select id, (select label from {access.bins()} where id = bin_count.bin_id) as bin
    from bin_count where id = any({Set.of(readings.map(reading => reading.count_id)).keys()})
    """)
  report_by_id = Map.of(reports, report => (report.id, report))

  var by_disk = Map<Int, List<Report>>()
  for reading in readings {
    if reading.after_rescan == (last_finds.get(reading.disk_id)?.count_id else 0) {
      by_disk.get_or_insert(reading.disk_id, []).push(report_by_id[reading.count_id])
    }
  }

  by_disk
}

fn read_bins(edit tx: Tx, ids: [Int]) -> Map<Int, BinRow> {
  bins =
    tx.all<BinRow>("select id, label, unread_status from {access.bins()} where id = any({ids})")
  Map.of(bins, bin => (bin.id, bin))
}
