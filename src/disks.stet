// Auditors look up disks, and the totals for all of them.
import error
import format { Flat }
import json { Json }
import sql { Row }
import server/db { Page, Tx }
import server/http { WithSlashes }
import server/owned
import server/row
import server/verbs { Verbs }
import ./access { Auditor }
import ./bins { Label }
import ./database
import ./load { Status }
import ./serials

pub fn add_routes(edit router: http.Router<Text>) {
  router.query("GET /disks", list)
  router.query("GET /disks/:serial*", show)
  router.query("GET /summary", summarize)
}

// Reads a list's `after` and `limit` from the query string.
pub type Paging = owned.Wanted<1000>

// Why a disk is certified.
pub type Basis = scanned | group_accounted_for
pub Basis is Json
pub Basis is Row

// `bin` is the one that it was scanned into.
pub data Disk is Json, Row {
  id: Int,
  serial: Text,
  status: Status,
  basis: Basis?,
  bin: Text,
  scanned_by: Text,
  scanned_at: Moment,
}

// `report` is the id of the count that read the disk, and `bin` is the one that was shredded or
// rescanned.
pub data Reading is Json, Row { serial: Text, bin: Text, report: Int }

// A disk is destroyed if a standing report read it in its present stay, and otherwise has the
// `unread_status` of that stay's bin. Every route takes a status from here, except that a
// certificate needs a faster form, `certificates.whereabouts_of_disks_from`. The test in
// scenes/random_certificates.tests holds the two together.
//
// No reading is of a later stay, and `>=` keeps Postgres from guessing that few readings match.
fn all_disks() -> sql.Rows<Disk> {
  """
    select disk.id, serial, bin.label as bin, person.name as scanned_by, scanned_at,
      case when disk_id is null then present.unread_status else {Status.destroyed} end as status,
      case
        when disk_id is not null then {Basis.scanned}
        when present.unread_status = {Status.destroyed} then {Basis.group_accounted_for}
      end as basis
    from located_disk disk
    left join lateral (
      select disk_id from standing_reading
      where disk_id = disk.id and after_rescan >= disk.after_rescan limit 1) as first_reading on true
    join {access.bins()} on bin.id = disk.bin_id
    left join {access.bins()} fresh on fresh.id = disk.into_id
    cross join lateral (select coalesce(fresh.unread_status, bin.unread_status) as unread_status) present
    join {access.people()} person on person.id = disk.scanned_by
    """
}

pub data DiskId is Row { disk_id: Int }

// The disks that have these ids. A page looks up only as many as it needs.
pub fn disks_among(ids: sql.Rows<DiskId>) -> sql.Rows<Disk> {
  """
    select disk_id as id, serial, status, basis, bin, scanned_by, scanned_at
    from (select disk_id from {ids} listed order by disk_id) as wanted,
      lateral (select * from {all_disks()} disk where id = wanted.disk_id offset 0) as disk
    """
}

data Filter is http.Query { status: Status? = none, bin: Label? = none }

fn list(_: Auditor, edit tx: Tx, filter: Filter, paging: Paging) -> Page<Disk> {
  database.plan_by_index(edit tx)
  var rows = all_disks()
  if filter.bin is some(label) {
    rows = disks_among("""
      select disk_id from stay where bin_id = (select id from {access.bins()} where label = {label})
      """)
  }

  if filter.status is some(status) { rows = rows.where("status = {status}") }
  tx.page<Disk>(rows, "id", paging.page())
}

// `bins` are those that it has belonged in, in order, and `discrepancies` are what put it in doubt.
data DiskHistory is Json {
  disk: Flat<Disk>,
  bins: List<Text>,
  discrepancies: List<Int>,
  corrections: List<Correction>,
}

data Correction is Json, Row { from: Text, to: Text, by: Text, at: Moment, reason: Text }
data Stop is Row { id: Int, label: Text, is_of_present_stay: Bool }

fn show(_: Auditor, edit tx: Tx, serial: WithSlashes) -> DiskHistory {
  database.plan_by_index(edit tx)
  stored = serials.as_stored(serial.text)

  // If no disk has that number now, it's the one that last had it.
  disk = tx.one<Disk>("""
    select * from {all_disks()} found where id = coalesce(
      (select id from disk where serial = {stored}),
      (select disk_id from correction where from_serial = {stored} order by id desc limit 1))
    """)
    else fail error.not_found("no disk has that serial number")

  stops = stops_of(edit tx, disk.id)
  doubted_in =
    stops.filter(stop => disk.status == :in_doubt and stop.is_of_present_stay).map(stop => stop.id)
  discrepancies = tx.all<Int>(
    "select count_id from discrepancy where group_id = any({doubted_in}) order by count_id"
  )
  corrections = tx.all<Correction>("""
    select from_serial as "from", to_serial as "to", person.name as by, corrected_at as at, reason
    from correction join {access.people()} person on person.id = corrected_by
    where disk_id = {disk.id} order by correction.id
    """)
  DiskHistory {
    disk: Flat(disk),
    bins: stops.map(stop => copy stop.label),
    discrepancies,
    corrections,
  }
}

// A stay goes on through merges, until a rescan finds the disk. A merge and a rescan each make a
// new bin, so the bins' ids say which came first.
fn stops_of(edit tx: Tx, disk_id: Int) -> List<Stop> {
  tx.all<Stop>("""
    with recursive onward as (
      select id, label, merged_into, lead(id) over (order by id) as found_into
      from {access.bins()} where id in (select bin_id from stay where disk_id = {disk_id})
      union all
      select bin.id, bin.label, bin.merged_into, found_into
      from {access.bins()} join onward on bin.id = onward.merged_into
      where found_into is null or bin.id < found_into)
    select id, label, found_into is null as is_of_present_stay from onward order by id
    """)
}

// The missing disks are among those in doubt.
data Summary is Json, Row { disks: Int, destroyed: Int, waiting: Int, in_doubt: Int, missing: Int }

fn summarize(_: Auditor, edit tx: Tx) -> Summary {
  database.plan_by_index(edit tx)
  row.required(tx.one<Summary>("""
    select count(*) as disks,
      count(*) filter (where status = {Status.destroyed}) as destroyed,
      count(*) filter (where status = {Status.waiting}) as waiting,
      count(*) filter (where status = {Status.in_doubt}) as in_doubt,
      (select coalesce(sum(missing), 0)::bigint from discrepancy) as missing
    from {all_disks()} disk
    """))
}
