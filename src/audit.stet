// Auditors read the discrepancies and the records behind them, and get bins' certificates.
import error
import format { Flat }
import json { Json }
import sql { Row }
import server/db { Db, Page, Tx }
import server/http
import server/verbs { Verbs }
import ./access { Auditor }
import ./bins { Label, State }
import ./database
import ./disks { Disk, Paging }
import ./findings { Kind }
import ./load { Load, Status }
import ./trail
import ./whereabouts { Whereabouts }

pub fn add_routes(edit router: http.Router<Text>) {
  router.query("GET /discrepancies", list)
  router.query("GET /discrepancies/:id", show)
  router.query("GET /discrepancies/:id/disks", list_group)
  router.query("GET /bins/:label", show_bin)

  // A certificate is one reply, however many disks the bin has.
  router.with(http.Options { cpu: 10s, memory: 2 << 30 }, group => {
    group.query("GET /bins/:label/certificate", show_certificate)
  })
}

// ## Discrepancies

// Its id is its count's. `bin` was counted, and `group` is the bin whose disks are in doubt.
data Discrepancy is Json, Row {
  id: Int,
  kind: Kind,
  bin: Text,
  group: Text,
  expected: Int,
  counted: Int,
  missing: Int,
  in_doubt: Int,
  surplus: Int,
  undercount: Int,
  read_twice: Int,
}

fn all_discrepancies() -> sql.Rows<Discrepancy> {
  """
    select count_id as id, kind, expected, counted, missing, in_doubt, surplus, undercount,
      read_twice, bin.label as bin, doubted.label as "group"
    from discrepancy
    join bin_count on bin_count.id = count_id
    join {access.bins()} on bin.id = bin_id
    join {access.bins()} doubted on doubted.id = group_id
    """
}

fn list(_: Auditor, edit tx: Tx, paging: Paging) -> Page<Discrepancy> {
  database.plan_by_index(edit tx)
  tx.page<Discrepancy>(all_discrepancies(), "id", paging.page())
}

data Investigation is Json {
  discrepancy: Flat<Discrepancy>,
  handoffs_to_examine: List<Count>,
  bins_to_examine: List<BinRecord>,
  strays: List<Text>,
  read_elsewhere: List<Reading>,
}

fn show(_: Auditor, edit tx: Tx, id: Int) -> Investigation {
  database.plan_by_index(edit tx)
  load = load_with_discrepancy(edit tx, id)
  found = load.assess()
  leads = trail.follow(load, found, found.discrepancy(id))
  Investigation {
    discrepancy: Flat(error.found(tx.find<Discrepancy>(all_discrepancies(), id))),
    handoffs_to_examine: read_counts(edit tx, leads.handoff_ids),
    bins_to_examine: read_bins(edit tx, leads.bin_ids),
    strays: read_strays(edit tx, load),
    read_elsewhere: readings_elsewhere(edit tx, load),
  }
}

// The disks that a discrepancy could involve. One that a rescan has found has left its group.
fn list_group(_: Auditor, edit tx: Tx, id: Int, paging: Paging) -> Page<Disk> {
  database.plan_by_index(edit tx)
  load = load_with_discrepancy(edit tx, id)
  is_within = load.bins_within([load.group_of(load.assess().discrepancy(id))])
  var bin_ids = List<Int>()
  for at, bin in load.bins {
    if is_within[at] { bin_ids.push(bin.id) }
  }

  unread = disks.disks_among("""
    select disk_id from stay where stay.bin_id = any({bin_ids}) and not exists (
      select from standing_sighting seen
      where seen.disk_id = stay.disk_id and seen.after_rescan = stay.after_rescan offset 0)
    """)
  tx.page<Disk>(unread.where("status = {Status.in_doubt}"), "id", paging.page())
}

fn load_with_discrepancy(edit tx: Tx, count_id: Int) -> Load {
  bin_id = tx.one<Int>("select group_id from discrepancy where count_id = {count_id}")
    else fail error.not_found("no discrepancy has that id")
  findings.read_load(edit tx, bin_id)
}

// ## Records

// The time of a merge is when the new bin was sealed.
data BinRecord is Json, Row {
  label: Text,
  state: State,
  sealed_by: Text?,
  sealed_at: Moment?,
  merged_into: Text?,
  rescanned_into: Text?,
  rescanned_from: Text?,
}

data Count is Json, Row {
  id: Int,
  kind: Kind,
  bin: Text,
  counted: Int,
  from: Text?,
  to: Text?,
  recorded_by: Text,
  recorded_at: Moment,
  struck_by: Text?,
  struck_at: Moment?,
  struck_because: Text?,
}

data Restoration is Json, Row { by: Text, at: Moment, reason: Text }

data BinHistory is Json {
  bin: Flat<BinRecord>,
  merged_from: List<Text>,
  counts: List<Count>,
  strays: List<Text>,
  restorations: List<Restoration>,
}

fn show_bin(_: Auditor, edit tx: Tx, label: Label) -> BinHistory {
  database.plan_by_index(edit tx)
  bin = bins.find(edit tx, label)
  [record] = read_bins(edit tx, [bin.id.value]) else panic("the bin was found in this snapshot")
  count_ids = tx.all<Int>("select id from bin_count where bin_id = {bin.id}")
  BinHistory {
    bin: Flat(record),
    merged_from: tx.all<Text>(
      "select label from {access.bins()} where merged_into = {bin.id} order by id"
    ),
    counts: read_counts(edit tx, count_ids),
    strays: if bin.state is :shredded | :rescanned {
      read_strays(edit tx, findings.read_load(edit tx, bin.id.value))
    } else {
      []
    },
    restorations: tx.all<Restoration>("""
      select person.name as by, restored_at as at, reason
      from restoration join {access.people()} person on person.id = restored_by
      where bin_id = {bin.id} order by after_count
      """),
  }
}

fn read_bins(edit tx: Tx, ids: [Int]) -> List<BinRecord> {
  tx.all<BinRecord>("""
    select bin.label, bin.state, person.name as sealed_by, bin.sealed_at, next.label as merged_into,
      (select fresh.label from rescan join {access.bins()} fresh on fresh.id = into_id
        where from_id = bin.id) as rescanned_into,
      (select source.label from rescan join {access.bins()} source on source.id = from_id
        where into_id = bin.id) as rescanned_from
    from {access.bins()}
    left join {access.bins()} next on next.id = bin.merged_into
    left join {access.people()} person on person.id = bin.sealed_by
    where bin.id = any({ids}) order by bin.id
    """)
}

fn read_counts(edit tx: Tx, ids: [Int]) -> List<Count> {
  tx.all<Count>("""
    select bin_count.id, kind, bin.label as bin, counted, from_party as "from", to_party as "to",
      person.name as recorded_by, recorded_at,
      striker.name as struck_by, struck_at, reason as struck_because
    from bin_count
    join {access.bins()} on bin.id = bin_id
    join {access.people()} person on person.id = recorded_by
    left join strike on strike.count_id = bin_count.id
    left join {access.people()} striker on striker.id = strike.struck_by
    where bin_count.id = any({ids}) order by bin_count.id
    """)
}

fn read_strays(edit tx: Tx, load: Load) -> List<Text> {
  report = load.report else return []
  if report.strays == 0 { return [] }
  tx.all<Text>("""
    select serial from reading where count_id = {report.count_id} and disk_id is null
    union all
    select (select serial from disk where id = stay.disk_id)
    from standing_sighting, stay_of(disk_id, after_rescan) as stay
    where count_id = {report.count_id} and stay.bin_id <> all({load.bins.map(bin => bin.id)})
    order by serial
    """)
}

// `report` is the id of the count that read the disk, and `bin` is the one that was shredded or
// rescanned.
data Reading is Json, Row { serial: Text, bin: Text, report: Int }

// Where the load's own disks were read or found, other than in its own report or rescan.
fn readings_elsewhere(edit tx: Tx, load: Load) -> List<Reading> {
  if (load.report?.read_twice else 0) == 0 and load.bins.all(bin => bin.read_elsewhere.is_empty()) {
    return []
  }

  tx.all<Reading>("""
    select (select serial from disk where id = stay.disk_id), count_id as report,
      (select label from {access.bins()}
        where id = (select bin_id from bin_count where id = seen.count_id)) as bin
    from stay, lateral (
      select count_id from standing_sighting seen
      where seen.disk_id = stay.disk_id and seen.after_rescan = stay.after_rescan offset 0) as seen
    where stay.bin_id = any({load.bins.map(bin => bin.id)})
      and count_id is distinct from {load.report?.count_id}
    order by serial, count_id
    """)
}

// ## Certificates

data Certificate is Json {
  bin: Text,
  shredded_in: Text,
  report: Int,
  recorded_by: Text,
  recorded_at: Moment,
  disks: Size,
  serials: List<Text>,
  taken_by_rescan: List<TakenDisk>,
  read_elsewhere: List<Reading>,
}

// `bin` is the one that it was last rescanned into.
data TakenDisk is Json { serial: Text, status: Status, bin: Text }

fn show_certificate(_: Auditor, edit tx: Tx, label: Label) -> Certificate {
  // Asking for one changes nothing.
  claim never uses Db.write

  // The reply is just what `certify` made.
  claim if succeeds {
    any certify(_, _, _) returned made { made == result }
  }

  database.plan_by_index(edit tx)
  bin = bins.find(edit tx, label)
  report = report_on_load(edit tx, bin.id.value)
    else fail error.conflict("the bin's load has no standing report", code: "not_shredded")
  certify(label, report, whereabouts.of_disks_from(edit tx, sources_of(edit tx, bin.id.value)))
    else fail error.conflict("one of the bin's disks is in doubt", code: "in_doubt")
}

fn certify(label: Str, report: Count, found: [Whereabouts]) -> Certificate? {
  // It's given just when each disk that's still held is destroyed, and names those and no others.
  claim (result is not none)
    == every disk in found { disk.taken_into is not none or disk.status == :destroyed }

  claim if result is some(given) {
    every serial: Text {
      given.serials.has(serial)
        == any disk in found { disk.serial == serial and disk.taken_into is none }
    }
  }

  // It lists the rest as taken, and no others.
  claim if result is some(given) {
    every taken: TakenDisk {
      given.taken_by_rescan.has(taken) == any disk in found {
        disk.serial == taken.serial and disk.status == taken.status and disk.taken_into == taken.bin
      }
    }
  }

  // They're in order, none is named twice, and `disks` is how many there are.
  claim if result is some(given) {
    given.disks == given.serials.size and every later, serial in given.serials {
      every earlier in 0..later { given.serials[earlier] < serial }
    }
  }

  var serials = List<Text>(), taken_by_rescan = List<TakenDisk>(), read_elsewhere = List<Reading>()
  for disk in found {
    if disk.taken_into is some(bin) {
      taken_by_rescan.push(TakenDisk { serial: disk.serial, status: disk.status, bin })
      continue
    }

    if disk.status != :destroyed { return none }
    serials.push(disk.serial)
    for other in disk.read_by {
      if other.id == report.id { continue }
      read_elsewhere.push(Reading { serial: disk.serial, bin: other.bin, report: other.id })
    }
  }

  // They're sorted here, since the database's order needn't be ASCII's.
  serials.sort()
  serials.dedup()
  taken_by_rescan.sort_by(disk => disk.serial[..])
  read_elsewhere.sort_by(reading => (reading.serial[..], reading.report))
  Certificate {
    bin: label,
    shredded_in: report.bin,
    report: report.id,
    recorded_by: report.recorded_by,
    recorded_at: report.recorded_at,
    disks: serials.size,
    serials,
    taken_by_rescan,
    read_elsewhere,
  }
}

// The standing report on the last bin of this one's load. A rescan isn't one.
fn report_on_load(edit tx: Tx, bin_id: Int) -> Count? {
  id = try tx.one<Int>("""
    with recursive onward as (
      select id, merged_into from {access.bins()} where id = {bin_id}
      union all
      select next.* from onward, lateral (
        select id, merged_into from {access.bins()} where id = onward.merged_into offset 0) as next)
    select id from standing_report where bin_id = (select id from onward where merged_into is null)
    """)
  [report] = read_counts(edit tx, [id]) else panic("the report was found in this snapshot")
  report
}

// A bin, and all that were merged into it at any depth.
fn sources_of(edit tx: Tx, bin_id: Int) -> List<Int> {
  tx.all<Int>("""
    with recursive source as (
      select id from {access.bins()} where id = {bin_id}
      union all
      select merged.id from source, lateral (
        select id from {access.bins()} where merged_into = source.id offset 0) as merged)
    select id from source
    """)
}
