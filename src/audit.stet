// Auditors read the discrepancies and the records behind them, and get bins' certificates.
import error
import format { Flat }
import json { Json }
import sql { Row }
import server/db { Db, Page, Tx }
import server/http
import server/verbs { Verbs }
import ./access { Auditor }
import ./bins { Label, State }
import ./database
import ./disks { Disk, Paging }
import ./findings { Kind }
import ./load { Load, Status }
import ./trail

pub fn add_routes(edit router: http.Router<Text>) {
  router.query("GET /discrepancies", list)
  router.query("GET /discrepancies/:id", show)
  router.query("GET /discrepancies/:id/disks", list_group)
  router.query("GET /bins/:label", show_bin)

  // A certificate is one reply, however many disks the bin has.
  router.with(http.Options { cpu: 10s, memory: 2 << 30 }, group => {
    group.query("GET /bins/:label/certificate", show_certificate)
  })
}

// ## Discrepancies

// Its id is its count's. `bin` was counted, and `group` is the bin whose disks are in doubt.
data Discrepancy is Json, Row {
  id: Int,
  kind: Kind,
  bin: Text,
  group: Text,
  expected: Int,
  counted: Int,
  missing: Int,
  in_doubt: Int,
  surplus: Int,
  undercount: Int,
  read_twice: Int,
}

fn all_discrepancies() -> sql.Rows<Discrepancy> {
  """
    select count_id as id, kind, expected, counted, missing, in_doubt, surplus, undercount,
      read_twice, bin.label as bin, doubted.label as "group"
    from discrepancy
    join bin_count on bin_count.id = count_id
    join {access.bins()} on bin.id = bin_id
    join {access.bins()} doubted on doubted.id = group_id
    """
}

fn list(_: Auditor, edit tx: Tx, paging: Paging) -> Page<Discrepancy> {
  database.plan_by_index(edit tx)
  tx.page<Discrepancy>(all_discrepancies(), "id", paging.page())
}

data Investigation is Json {
  discrepancy: Flat<Discrepancy>,
  handoffs_to_examine: List<Count>,
  bins_to_examine: List<BinRecord>,
  strays: List<Text>,
  read_elsewhere: List<Reading>,
}

fn show(_: Auditor, edit tx: Tx, id: Int) -> Investigation {
  database.plan_by_index(edit tx)
  load = load_with_discrepancy(edit tx, id)
  found = load.assess()
  leads = trail.follow(load, found, found.discrepancy(id))
  Investigation {
    discrepancy: Flat(error.found(tx.find<Discrepancy>(all_discrepancies(), id))),
    handoffs_to_examine: read_counts(edit tx, leads.handoff_ids),
    bins_to_examine: read_bins(edit tx, leads.bin_ids),
    strays: read_strays(edit tx, load),
    read_elsewhere: readings_elsewhere(edit tx, load),
  }
}

// The disks that a discrepancy could involve. One that a rescan has found has left its group.
fn list_group(_: Auditor, edit tx: Tx, id: Int, paging: Paging) -> Page<Disk> {
  database.plan_by_index(edit tx)
  load = load_with_discrepancy(edit tx, id)
  is_within = load.bins_within([load.group_of(load.assess().discrepancy(id))])
  var bin_ids = List<Int>()
  for at, bin in load.bins {
    if is_within[at] { bin_ids.push(bin.id) }
  }

  unread = disks.disks_among("""
    select disk_id from stay where stay.bin_id = any({bin_ids}) and not exists (
      select from standing_sighting seen
      where seen.disk_id = stay.disk_id and seen.after_rescan = stay.after_rescan offset 0)
    """)
  tx.page<Disk>(unread.where("status = {Status.in_doubt}"), "id", paging.page())
}

fn load_with_discrepancy(edit tx: Tx, count_id: Int) -> Load {
  bin_id = tx.one<Int>("select group_id from discrepancy where count_id = {count_id}")
    else fail error.not_found("no discrepancy has that id")
  findings.read_load(edit tx, bin_id)
}

// ## Records

// The time of a merge is when the new bin was sealed.
data BinRecord is Json, Row {
  label: Text,
  state: State,
  sealed_by: Text?,
  sealed_at: Moment?,
  merged_into: Text?,
  rescanned_into: Text?,
  rescanned_from: Text?,
}

data Count is Json, Row {
  id: Int,
  kind: Kind,
  bin: Text,
  counted: Int,
  from: Text?,
  to: Text?,
  recorded_by: Text,
  recorded_at: Moment,
  struck_by: Text?,
  struck_at: Moment?,
  struck_because: Text?,
}

data Restoration is Json, Row { by: Text, at: Moment, reason: Text }

data BinHistory is Json {
  bin: Flat<BinRecord>,
  merged_from: List<Text>,
  counts: List<Count>,
  strays: List<Text>,
  restorations: List<Restoration>,
}

fn show_bin(_: Auditor, edit tx: Tx, label: Label) -> BinHistory {
  database.plan_by_index(edit tx)
  bin = bins.find(edit tx, label)
  [record] = read_bins(edit tx, [bin.id.value]) else panic("the bin was found in this snapshot")
  count_ids = tx.all<Int>("select id from bin_count where bin_id = {bin.id}")
  BinHistory {
    bin: Flat(record),
    merged_from: tx.all<Text>(
      "select label from {access.bins()} where merged_into = {bin.id} order by id"
    ),
    counts: read_counts(edit tx, count_ids),
    strays: if bin.state is :shredded | :rescanned {
      read_strays(edit tx, findings.read_load(edit tx, bin.id.value))
    } else {
      []
    },
    restorations: tx.all<Restoration>("""
      select person.name as by, restored_at as at, reason
      from restoration join {access.people()} person on person.id = restored_by
      where bin_id = {bin.id} order by after_count
      """),
  }
}

fn read_bins(edit tx: Tx, ids: [Int]) -> List<BinRecord> {
  tx.all<BinRecord>("""
    select bin.label, bin.state, person.name as sealed_by, bin.sealed_at, next.label as merged_into,
      (select fresh.label from rescan join {access.bins()} fresh on fresh.id = into_id
        where from_id = bin.id) as rescanned_into,
      (select source.label from rescan join {access.bins()} source on source.id = from_id
        where into_id = bin.id) as rescanned_from
    from {access.bins()}
    left join {access.bins()} next on next.id = bin.merged_into
    left join {access.people()} person on person.id = bin.sealed_by
    where bin.id = any({ids}) order by bin.id
    """)
}

fn read_counts(edit tx: Tx, ids: [Int]) -> List<Count> {
  tx.all<Count>("""
    select bin_count.id, kind, bin.label as bin, counted, from_party as "from", to_party as "to",
      person.name as recorded_by, recorded_at,
      striker.name as struck_by, struck_at, reason as struck_because
    from bin_count
    join {access.bins()} on bin.id = bin_id
    join {access.people()} person on person.id = recorded_by
    left join strike on strike.count_id = bin_count.id
    left join {access.people()} striker on striker.id = strike.struck_by
    where bin_count.id = any({ids}) order by bin_count.id
    """)
}

fn read_strays(edit tx: Tx, load: Load) -> List<Text> {
  report = load.report else return []
  if report.strays == 0 { return [] }
  tx.all<Text>("""
    select serial from reading where count_id = {report.count_id} and disk_id is null
    union all
    select (select serial from disk where id = stay.disk_id)
    from standing_sighting, stay_of(disk_id, after_rescan) as stay
    where count_id = {report.count_id} and stay.bin_id <> all({load.bins.map(bin => bin.id)})
    order by serial
    """)
}

// `report` is the id of the count that read the disk, and `bin` is the one that was shredded or
// rescanned.
data Reading is Json, Row { serial: Text, bin: Text, report: Int }

// Where the load's own disks were read or found, other than in its own report or rescan.
fn readings_elsewhere(edit tx: Tx, load: Load) -> List<Reading> {
  if (load.report?.read_twice else 0) == 0 and load.bins.all(bin => bin.read_elsewhere.is_empty()) {
    return []
  }

  tx.all<Reading>("""
    select (select serial from disk where id = stay.disk_id), count_id as report,
      (select label from {access.bins()}
        where id = (select bin_id from bin_count where id = seen.count_id)) as bin
    from stay, lateral (
      select count_id from standing_sighting seen
      where seen.disk_id = stay.disk_id and seen.after_rescan = stay.after_rescan offset 0) as seen
    where stay.bin_id = any({load.bins.map(bin => bin.id)})
      and count_id is distinct from {load.report?.count_id}
    order by serial, count_id
    """)
}

// ## Certificates

data Certificate is Json {
  bin: Text,
  shredded_in: Text,
  report: Int,
  recorded_by: Text,
  recorded_at: Moment,
  disks: Size,
  serials: List<Text>,
  taken_by_rescan: List<TakenDisk>,
  read_elsewhere: List<Reading>,
}

// `bin` is the one that it was last rescanned into.
data TakenDisk is Json, Row { serial: Text, status: Status, bin: Text }

fn show_certificate(_: Auditor, edit tx: Tx, label: Label) -> Certificate {
  // Asking for one changes nothing.
  claim never uses Db.write

  // The reply is just what `certify` made.
  claim if succeeds {
    any certify(_, _, _, _, _) returned made { made == result }
  }

  database.plan_by_index(edit tx)
  bin = bins.find(edit tx, label)
  report = report_on_load(edit tx, bin.id.value)
    else fail error.conflict("the bin's load has no standing report", code: "not_shredded")
  sources = sources_of(edit tx, bin.id.value)
  var stays = stays_in(edit tx, sources)
  taken = disks_taken(edit tx, sources, stays.filter(stay => stay.has_ended).map(stay => stay.disk_id))
  stays.retain(stay => not stay.has_ended)
  certify(label, report, stays, taken, other_readings(edit tx, sources, report.id))
    else fail error.conflict("one of the bin's disks is in doubt", code: "in_doubt")
}

// A stay ends when a rescan finds its disk. Until then, `is_destroyed` is the disk's status.
data Stay is Row { disk_id: Int, serial: Text, has_ended: Bool, is_destroyed: Bool }

fn certify(label: Str, report: Count, held: [Stay], taken: [TakenDisk], readings: [Reading]) -> Certificate? {
  // It's given just when every disk is destroyed, and names those disks and no others.
  claim (result is not none) == every disk in held { disk.is_destroyed }
  claim if result is some(given) {
    every serial: Text {
      given.serials.has(serial) == any disk in held { disk.serial == serial }
    }
  }

  // They're in order, none is named twice, and `disks` is how many there are.
  claim if result is some(given) {
    given.disks == given.serials.size and every later, serial in given.serials {
      every earlier in 0..later { given.serials[earlier] < serial }
    }
  }

  if not held.all(disk => disk.is_destroyed) { return none }

  // They're sorted here, since the database's order needn't be ASCII's.
  var serials = held.map(disk => copy disk.serial)
  serials.sort()
  serials.dedup()
  Certificate {
    bin: label,
    shredded_in: report.bin,
    report: report.id,
    recorded_by: report.recorded_by,
    recorded_at: report.recorded_at,
    disks: serials.size,
    serials,
    taken_by_rescan: taken.sorted_by(disk => disk.serial[..]),
    read_elsewhere: readings.sorted_by(reading => (reading.serial[..], reading.report)),
  }
}

// The standing report on the last bin of this one's load. A rescan isn't one.
fn report_on_load(edit tx: Tx, bin_id: Int) -> Count? {
  id = try tx.one<Int>("""
    with recursive onward as (
      select id, merged_into from {access.bins()} where id = {bin_id}
      union all
      select next.* from onward, lateral (
        select id, merged_into from {access.bins()} where id = onward.merged_into offset 0) as next)
    select id from standing_report where bin_id = (select id from onward where merged_into is null)
    """)
  [report] = read_counts(edit tx, [id]) else panic("the report was found in this snapshot")
  report
}

data Source is Row { id: Int, unread_status: Status }

// A bin, and all that were merged into it at any depth.
fn sources_of(edit tx: Tx, bin_id: Int) -> List<Source> {
  tx.all<Source>("""
    with recursive source as (
      select id, unread_status from {access.bins()} where id = {bin_id}
      union all
      select merged.* from source, lateral (
        select id, unread_status from {access.bins()} where merged_into = source.id offset 0) as merged)
    select id, unread_status from source
    """)
}

// The stays that began in these bins, judged as `disks.all_disks` does. Going through that, or
// looking up each one's serial number, takes longer than a report.
fn stays_in(edit tx: Tx, sources: [Source]) -> List<Stay> {
  ids = sources.map(source => source.id)
  accounted_for =
    sources.filter(source => source.unread_status == :destroyed).map(source => source.id)
  tx.all<Stay>("""
    select id as disk_id, serial,
      exists (
        select from found_disk
        where disk_id = held.id and after_rescan = held.after_rescan offset 0) as has_ended,
      bin_id = any({accounted_for}) or exists (
        select from standing_reading
        where disk_id = held.id and after_rescan >= held.after_rescan) as is_destroyed
    from (
      select id, serial, bin_id, 0::bigint as after_rescan from disk where bin_id = any({ids})
      union all
      select disk_id, (select serial from disk where id = find.disk_id), into_id, count_id
      from found_disk find where into_id = any({ids})) as held
    """)
}

// These disks have been found by rescans. Returns those whose last new bin isn't one of `sources`.
fn disks_taken(edit tx: Tx, sources: [Source], disk_ids: [Int]) -> List<TakenDisk> {
  if disk_ids.is_empty() { return [] }
  tx.all<TakenDisk>("""
    select serial, status, (select label from {access.bins()} where id = last_find.into_id) as bin
    from (
      select distinct on (disk_id) disk_id, into_id from found_disk where disk_id = any({disk_ids})
      order by disk_id desc, after_rescan desc) as last_find,
      lateral (select * from {disks.all_disks()} disk where id = last_find.disk_id offset 0) as disk
    where into_id <> all({sources.map(source => source.id)})
    """)
}

// The readings that certify disks which are now in these bins, other than those in this report. One
// search for all of the disks is much quicker than one for each.
fn other_readings(edit tx: Tx, sources: [Source], report_id: Int) -> List<Reading> {
  ids = sources.map(source => source.id)
  tx.all<Reading>("""
    select disk.serial, count_id as report,
      (select label from {access.bins()}
        where id = (select bin_id from bin_count where id = seen.count_id)) as bin
    from standing_reading seen,
      lateral (select * from located_disk where id = seen.disk_id offset 0) as disk
    where seen.disk_id = any(array(select disk_id from stay where bin_id = any({ids})))
      and count_id <> {report_id}
      and seen.after_rescan = disk.after_rescan and present_bin_id = any({ids})
    """)
}
