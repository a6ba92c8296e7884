// Auditors list the counts that are short or in conflict, and look into each one.
import error
import format { Flat }
import json { Json }
import sql { Row }
import server/db { Page, Tx }
import server/http
import server/verbs { Verbs }
import ./access { Auditor }
import ./bin_histories { BinRecord, Count }
import ./database
import ./disks { Disk, Paging, Reading }
import ./findings { Kind }
import ./load { Load, Status }
import ./trail

pub fn add_routes(edit router: http.Router<Text>) {
  router.query("GET /discrepancies", list)
  router.query("GET /discrepancies/:id", show)
  router.query("GET /discrepancies/:id/disks", list_group)
}

// Its id is its count's. `bin` was counted, and `group` is the bin whose disks are in doubt.
data Discrepancy is Json, Row {
  id: Int,
  kind: Kind,
  bin: Text,
  group: Text,
  expected: Int,
  counted: Int,
  missing: Int,
  in_doubt: Int,
  surplus: Int,
  undercount: Int,
  read_twice: Int,
}

fn all_discrepancies() -> sql.Rows<Discrepancy> {
  """
    select count_id as id, kind, expected, counted, missing, in_doubt, surplus, undercount,
      read_twice, bin.label as bin, doubted.label as "group"
    from discrepancy
    join bin_count on bin_count.id = count_id
    join {access.bins()} on bin.id = bin_id
    join {access.bins()} doubted on doubted.id = group_id
    """
}

fn list(_: Auditor, edit tx: Tx, paging: Paging) -> Page<Discrepancy> {
  database.plan_by_index(edit tx)
  tx.page<Discrepancy>(all_discrepancies(), "id", paging.page())
}

data Investigation is Json {
  discrepancy: Flat<Discrepancy>,
  handoffs_to_examine: List<Count>,
  bins_to_examine: List<BinRecord>,
  strays: List<Text>,
  read_elsewhere: List<Reading>,
}

fn show(_: Auditor, edit tx: Tx, id: Int) -> Investigation {
  database.plan_by_index(edit tx)
  load = load_with_discrepancy(edit tx, id)
  found = load.assess()
  leads = trail.follow(load, found, found.discrepancy(id))
  Investigation {
    discrepancy: Flat(error.found(tx.find<Discrepancy>(all_discrepancies(), id))),
    handoffs_to_examine: bin_histories.counts_with_ids(edit tx, leads.handoff_ids),
    bins_to_examine: bin_histories.bins_with_ids(edit tx, leads.bin_ids),
    strays: bin_histories.strays_of(edit tx, load),
    read_elsewhere: readings_elsewhere(edit tx, load),
  }
}

// Where the load's own disks were read or found, other than in its own report or rescan.
fn readings_elsewhere(edit tx: Tx, load: Load) -> List<Reading> {
  if (load.report?.read_twice else 0) == 0 and load.bins.all(bin => bin.read_elsewhere.is_empty()) {
    return []
  }

  tx.all<Reading>("""
    select (select serial from disk where id = stay.disk_id), count_id as report,
      (select label from {access.bins()}
        where id = (select bin_id from bin_count where id = seen.count_id)) as bin
    from stay, lateral (
      select count_id from standing_sighting seen
      where seen.disk_id = stay.disk_id and seen.after_rescan = stay.after_rescan offset 0) as seen
    where stay.bin_id = any({load.bins.map(bin => bin.id)})
      and count_id is distinct from {load.report?.count_id}
    order by serial, count_id
    """)
}

// The disks that a discrepancy could involve. One that a rescan has found has left its group.
fn list_group(_: Auditor, edit tx: Tx, id: Int, paging: Paging) -> Page<Disk> {
  database.plan_by_index(edit tx)
  load = load_with_discrepancy(edit tx, id)
  is_within = load.bins_within([load.group_of(load.assess().discrepancy(id))])
  var bin_ids = List<Int>()
  for at, bin in load.bins {
    if is_within[at] { bin_ids.push(bin.id) }
  }

  unread = disks.disks_among("""
    select disk_id from stay where stay.bin_id = any({bin_ids}) and not exists (
      select from standing_sighting seen
      where seen.disk_id = stay.disk_id and seen.after_rescan = stay.after_rescan offset 0)
    """)
  tx.page<Disk>(unread.where("status = {Status.in_doubt}"), "id", paging.page())
}

fn load_with_discrepancy(edit tx: Tx, count_id: Int) -> Load {
  bin_id = tx.one<Int>("select group_id from discrepancy where count_id = {count_id}")
    else fail error.not_found("no discrepancy has that id")
  findings.read_load(edit tx, bin_id)
}
