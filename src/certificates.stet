// Auditors get a bin's certificate of destruction. It isn't stored, but worked out when it's asked
// for.
import error
import json { Json }
import sql { Row }
import server/db { Db, Tx }
import server/http
import server/verbs { Verbs }
import ./access { Auditor }
import ./bin_histories { Count }
import ./bins { Label }
import ./database
import ./disks { Reading }
import ./load { Status }
import ./merges

pub fn add_routes(edit router: http.Router<Text>) {
  // A certificate is one reply, however many disks the bin has.
  router.with(http.Options { cpu: 10s, memory: 2 << 30 }, group => {
    group.query("GET /bins/:label/certificate", show)
  })
}

data Certificate is Json {
  bin: Text,
  shredded_in: Text,
  report: Int,
  recorded_by: Text,
  recorded_at: Moment,
  disks: Size,
  serials: List<Text>,
  taken_by_rescan: List<TakenDisk>,
  read_elsewhere: List<Reading>,
}

// `bin` is the one that it was last rescanned into.
data TakenDisk is Json { serial: Text, status: Status, bin: Text }

fn show(_: Auditor, edit tx: Tx, label: Label) -> Certificate {
  // Asking for one changes nothing.
  claim never uses Db.write

  // The reply is just what `certify` made.
  claim if succeeds {
    any certify(_, _, _) returned made { made == result }
  }

  database.plan_by_index(edit tx)
  bin = bins.find(edit tx, label)
  report = report_on_load(edit tx, bin.id.value)
    else fail error.conflict("the bin's load has no standing report", code: "not_shredded")
  sources = merges.with_sources(merges.links_of([bin.id.value]))
  source_ids = tx.all<Int>("select id from {sources} as source")
  certify(label, report, whereabouts_of_disks_from(edit tx, source_ids))
    else fail error.conflict("one of the bin's disks is in doubt", code: "in_doubt")
}

fn certify(label: Str, report: Count, found: [Whereabouts]) -> Certificate? {
  // It's given just when each disk that's still held is destroyed, and names those and no others.
  claim (result is not none)
    == every disk in found { disk.taken_into is not none or disk.status == :destroyed }

  claim if result is some(given) {
    every serial: Text {
      given.serials.has(serial)
        == any disk in found { disk.serial == serial and disk.taken_into is none }
    }
  }

  // It lists the rest as taken, and no others.
  claim if result is some(given) {
    every taken: TakenDisk {
      given.taken_by_rescan.has(taken) == any disk in found {
        disk.serial == taken.serial and disk.status == taken.status and disk.taken_into == taken.bin
      }
    }
  }

  // They're in order, none is named twice, and `disks` is how many there are.
  claim if result is some(given) {
    given.disks == given.serials.size and every later, serial in given.serials {
      every earlier in 0..later { given.serials[earlier] < serial }
    }
  }

  var serials = List<Text>(), taken_by_rescan = List<TakenDisk>(), read_elsewhere = List<Reading>()
  for disk in found {
    if disk.taken_into is some(bin) {
      taken_by_rescan.push(TakenDisk { serial: disk.serial, status: disk.status, bin })
      continue
    }

    if disk.status != :destroyed { return none }
    serials.push(disk.serial)
    for other in disk.read_by {
      if other.id == report.id { continue }
      read_elsewhere.push(Reading { serial: disk.serial, bin: other.bin, report: other.id })
    }
  }

  // They're sorted here, since the database's order needn't be ASCII's.
  serials.sort()
  serials.dedup()
  taken_by_rescan.sort_by(disk => disk.serial[..])
  read_elsewhere.sort_by(reading => (reading.serial[..], reading.report))
  Certificate {
    bin: label,
    shredded_in: report.bin,
    report: report.id,
    recorded_by: report.recorded_by,
    recorded_at: report.recorded_at,
    disks: serials.size,
    serials,
    taken_by_rescan,
    read_elsewhere,
  }
}

// The standing report on the last bin of this one's load. A rescan isn't one.
fn report_on_load(edit tx: Tx, bin_id: Int) -> Count? {
  id = try tx.one<Int>("""
    select id from standing_report
    where bin_id = (select id from {merges.last_bins_of([bin_id])} as last)
    """)
  [report] =
    bin_histories.counts_with_ids(edit tx, [id]) else panic("the report was found in this snapshot")
  report
}

// ## What has become of the disks that ever belonged in some bins
// This judges them as `disks.all_disks` does, and the test in scenes/random_certificates.tests
// holds the two together. But `all_disks` looks up each disk, and would take longer than their
// report did. Disks that were scanned together have consecutive ids, so this reads each table a run
// of ids at a time.

data Whereabouts {
  serial: Text,
  status: Status,
  taken_into: Text?,  // the bin that it was last rescanned into, unless that's one of these
  read_by: List<CertifyingReport>,  // the standing reports that certify it
}

data CertifyingReport is Row { id: Int, bin: Text }

data DiskRow is Row { id: Int, serial: Text, bin_id: Int }
data FindRow is Row { disk_id: Int, count_id: Int, into_id: Int }
data ReadingRow is Row { disk_id: Int, after_rescan: Int, count_id: Int }
data BinStatusRow is Row { id: Int, label: Text, unread_status: Status }

fn whereabouts_of_disks_from(edit tx: Tx, bin_ids: [Int]) -> List<Whereabouts> {
  runs = runs_of(tx.all<Int>("select disk_id from stay where bin_id = any({bin_ids})"))
  last_finds = read_last_finds(edit tx, runs)
  reports = read_reports(edit tx, runs, last_finds)
  bins =
    read_bin_statuses(edit tx, bin_ids + Set.of(last_finds.map((_, find) => find.into_id)).keys())
  own_bins = Set.of(bin_ids)
  read_disks(edit tx, runs).map(disk => {
    bin = bins[last_finds.get(disk.id)?.into_id else disk.bin_id]
    read_by = reports.get(disk.id) else []
    Whereabouts {
      serial: disk.serial,
      status: if read_by.is_empty() { bin.unread_status } else { :destroyed },
      taken_into: if own_bins.has(bin.id) { none } else { bin.label },
      read_by,
    }
  })
}

// The first and the last id of each run.
data Runs { firsts: List<Int> = [], lasts: List<Int> = [] }

fn runs_of(take ids: List<Int>) -> Runs {
  ids.sort()
  ids.dedup()
  var runs = Runs {}
  for at, id in ids {
    if ids.get(at - 1) != id - 1 { runs.firsts.push(id) }
    if ids.get(at + 1) != id + 1 { runs.lasts.push(id) }
  }

  runs
}

expect runs_of([7, 2, 3, 9, 3, 1, 10]) == Runs { firsts: [1, 7, 9], lasts: [3, 7, 10] }
expect runs_of([]) == Runs {}

fn read_disks(edit tx: Tx, runs: Runs) -> List<DiskRow> {
  tx.all<DiskRow>("""
    select disk.* from unnest({runs.firsts}::bigint[], {runs.lasts}::bigint[]) as run (first, last),
      lateral (
        select id, serial, bin_id from disk where id between run.first and run.last offset 0) as disk
    """)
}

// By disk, for those that a rescan has found.
fn read_last_finds(edit tx: Tx, runs: Runs) -> Map<Int, FindRow> {
  finds = tx.all<FindRow>("""
    select find.* from unnest({runs.firsts}::bigint[], {runs.lasts}::bigint[]) as run (first, last),
      lateral (
        select distinct on (disk_id) disk_id, count_id, into_id from found_disk
        where disk_id between run.first and run.last
        order by disk_id desc, after_rescan desc) as find
    """)
  Map.of(finds, find => (find.disk_id, find))
}

// By disk, the standing reports that read it in its present stay.
fn read_reports(
  edit tx: Tx,
  runs: Runs,
  last_finds: Map<Int, FindRow>,
) -> Map<Int, List<CertifyingReport>> {
  readings = tx.all<ReadingRow>("""
    select seen.* from unnest({runs.firsts}::bigint[], {runs.lasts}::bigint[]) as run (first, last),
      lateral (
        select disk_id, after_rescan, count_id from standing_reading
        where disk_id between run.first and run.last offset 0) as seen
    """)
  reports = tx.all<CertifyingReport>("""
    select id, (select label from {access.bins()} where id = bin_count.bin_id) as bin
    from bin_count where id = any({Set.of(readings.map(reading => reading.count_id)).keys()})
    """)
  report_by_id = Map.of(reports, report => (report.id, report))

  var by_disk = Map<Int, List<CertifyingReport>>()
  for reading in readings {
    if reading.after_rescan == (last_finds.get(reading.disk_id)?.count_id else 0) {
      by_disk.get_or_insert(reading.disk_id, []).push(report_by_id[reading.count_id])
    }
  }

  by_disk
}

fn read_bin_statuses(edit tx: Tx, ids: [Int]) -> Map<Int, BinStatusRow> {
  bins = tx.all<BinStatusRow>(
    "select id, label, unread_status from {access.bins()} where id = any({ids})"
  )
  Map.of(bins, bin => (bin.id, bin))
}
