// Auditors read a bin's records: its merges, counts, strays and restorations.
import format { Flat }
import json { Json }
import sql { Row }
import server/db { Tx }
import server/http
import server/verbs { Verbs }
import ./access { Auditor }
import ./bins { Label, State }
import ./database
import ./findings { Kind }
import ./load { Load }

pub fn add_routes(edit router: http.Router<Text>) { router.query("GET /bins/:label", show) }

// The time of a merge is when the new bin was sealed.
pub data BinRecord is Json, Row {
  label: Text,
  state: State,
  sealed_by: Text?,
  sealed_at: Moment?,
  merged_into: Text?,
  rescanned_into: Text?,
  rescanned_from: Text?,
}

pub data Count is Json, Row {
  id: Int,
  kind: Kind,
  bin: Text,
  counted: Int,
  from: Text?,
  to: Text?,
  recorded_by: Text,
  recorded_at: Moment,
  struck_by: Text?,
  struck_at: Moment?,
  struck_because: Text?,
}

data Restoration is Json, Row { by: Text, at: Moment, reason: Text }

data BinHistory is Json {
  bin: Flat<BinRecord>,
  merged_from: List<Text>,
  counts: List<Count>,
  strays: List<Text>,
  restorations: List<Restoration>,
}

fn show(_: Auditor, edit tx: Tx, label: Label) -> BinHistory {
  database.plan_by_index(edit tx)
  bin = bins.find(edit tx, label)
  [record] = bins_with_ids(edit tx, [bin.id.value]) else panic("the bin was found in this snapshot")
  count_ids = tx.all<Int>("select id from bin_count where bin_id = {bin.id}")
  BinHistory {
    bin: Flat(record),
    merged_from: tx.all<Text>(
      "select label from {access.bins()} where merged_into = {bin.id} order by id"
    ),
    counts: counts_with_ids(edit tx, count_ids),
    strays: if bin.state is :shredded | :rescanned {
      strays_of(edit tx, findings.read_load(edit tx, bin.id.value))
    } else {
      []
    },
    restorations: tx.all<Restoration>("""
      select person.name as by, restored_at as at, reason
      from restoration join {access.people()} person on person.id = restored_by
      where bin_id = {bin.id} order by after_count
      """),
  }
}

pub fn bins_with_ids(edit tx: Tx, ids: [Int]) -> List<BinRecord> {
  tx.all<BinRecord>("""
    select bin.label, bin.state, person.name as sealed_by, bin.sealed_at, next.label as merged_into,
      (select fresh.label from rescan join {access.bins()} fresh on fresh.id = into_id
        where from_id = bin.id) as rescanned_into,
      (select source.label from rescan join {access.bins()} source on source.id = from_id
        where into_id = bin.id) as rescanned_from
    from {access.bins()}
    left join {access.bins()} next on next.id = bin.merged_into
    left join {access.people()} person on person.id = bin.sealed_by
    where bin.id = any({ids}) order by bin.id
    """)
}

pub fn counts_with_ids(edit tx: Tx, ids: [Int]) -> List<Count> {
  tx.all<Count>("""
    select bin_count.id, kind, bin.label as bin, counted, from_party as "from", to_party as "to",
      person.name as recorded_by, recorded_at,
      striker.name as struck_by, struck_at, reason as struck_because
    from bin_count
    join {access.bins()} on bin.id = bin_id
    join {access.people()} person on person.id = recorded_by
    left join strike on strike.count_id = bin_count.id
    left join {access.people()} striker on striker.id = strike.struck_by
    where bin_count.id = any({ids}) order by bin_count.id
    """)
}

// The serial numbers in the load's standing report, or in its rescan, that don't belong in it.
pub fn strays_of(edit tx: Tx, load: Load) -> List<Text> {
  report = load.report else return []
  if report.strays == 0 { return [] }
  tx.all<Text>("""
    select serial from reading where count_id = {report.count_id} and disk_id is null
    union all
    select (select serial from disk where id = stay.disk_id)
    from standing_sighting, stay_of(disk_id, after_rescan) as stay
    where count_id = {report.count_id} and stay.bin_id <> all({load.bins.map(bin => bin.id)})
    order by serial
    """)
}
