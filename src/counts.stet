// Handlers count a bin at each handoff, and the contractor counts it as it's shredded. An
// auditor can strike a count that was mistaken, and restore a bin that wasn't really shredded.
import error
import json { Json }
import server/db { Tx }
import server/http { Created }
import server/row
import ./access { Auditor, Contractor, Handler }
import ./affected
import ./arrivals
import ./bins { Bin, Label, State }
import ./database
import ./findings { Kind }
import ./readings
import ./serials { Serial }

pub fn add_routes(edit router: http.Router<Text>) {
  arrivals.add_change(edit router, "POST /bins/:label/handoffs", hand_off)
  arrivals.add_change(edit router, "POST /bins/:label/destruction", report)
  arrivals.add_change(edit router, "POST /counts/:id/strike", strike)
  arrivals.add_change(edit router, "POST /bins/:label/restore", restore)
}

type Counted = Int where 0 <= it <= 1_000_000_000
type Party = Text where not it.is_blank() and it.char_count() <= 200, "must be 1 to 200 characters"

// The reply is the same whether or not the count matched, so that it can't be tuned until it does.
pub data Recorded is Json { id: Int }

data NewHandoff is Json { from: Party, to: Party, count: Counted }

fn hand_off(handler: Handler, edit tx: Tx, label: Label, new: NewHandoff) -> Created<Recorded> {
  database.take_turn(edit tx)
  bin = bins.find_in_state(edit tx, label, :sealed)
  id = row.required(tx.execute_one<Int>("""
    insert into bin_count (bin_id, kind, counted, from_party, to_party, recorded_by)
    values ({bin.id}, {Kind.handoff}, {new.count}, {new.from}, {new.to}, {handler.id})
    returning id
    """))
  findings.reassess(edit tx, [bin.id.value])
  Created(Recorded { id })
}

// The total is of all the disks that were shredded, including those whose serial numbers were read.
data NewReport is Json { total: Counted, serials: List<Serial> }

fn report(contractor: Contractor, edit tx: Tx, label: Label, new: NewReport) -> Created<Recorded> {
  database.take_turn(edit tx)
  read = new.distinct_serials()
  bin = bins.find(edit tx, label)
  mark_shredded(edit tx, bin)
  id = row.required(tx.execute_one<Int>("""
    insert into bin_count (bin_id, kind, counted, recorded_by)
    values ({bin.id}, {Kind.destruction}, {new.total}, {contractor.id}) returning id
    """))
  readings.add(edit tx, id, read)
  findings.reassess(edit tx, affected.by_count(edit tx, id))
  Created(Recorded { id })
}

// It fails if the total is too low to include them.
fn NewReport.distinct_serials(self) -> List<Text> {
  read = serials.distinct(@serials)
  if read.size > @total {
    fail error.with_field(error.bad_request("there are more serial numbers than disks"), "total")
  }

  read
}

// It fails unless the bin is sealed, or its report is being replaced.
fn mark_shredded(edit tx: Tx, bin: Bin) {
  if not awaits_new_report(edit tx, bin) { bin.must_be(:sealed) }
  tx.must_change("update {access.bins()} set state = {State.shredded} where id = {bin.id}")
}

fn awaits_new_report(edit tx: Tx, bin: Bin) -> Bool {
  bin.state == :shredded
    and tx.one<Int>("select id from standing_report where bin_id = {bin.id}") is none
}

pub type Reason = Text
  where not it.is_blank() and it.char_count() <= 2000, "must be 1 to 2000 characters"

data NewStrike is Json { reason: Reason }

// The count stays on record, but the load is assessed as if it hadn't been made. If it showed a
// real loss, the next honest count comes up short instead.
fn strike(auditor: Auditor, edit tx: Tx, id: Int, new: NewStrike) {
  database.take_turn(edit tx)
  kind = tx.one<Kind>("select kind from bin_count where id = {id}")
    else fail error.not_found("no count has that id")
  if kind == :rescan {
    fail error.conflict("a rescan is final", code: "rescan_is_final")
  }

  added = tx.execute_and_count("""
    insert into strike (count_id, reason, struck_by) values ({id}, {new.reason}, {auditor.id})
    on conflict (count_id) do nothing
    """)
  if added == 0 {
    fail error.conflict("that count has been struck", code: "already_struck")
  }

  findings.reassess(edit tx, affected.by_count(edit tx, id))
}

data NewRestoration is Json { reason: Reason }

// For a bin that was reported on by mistake. Its next report will say when it was shredded.
fn restore(auditor: Auditor, edit tx: Tx, label: Label, new: NewRestoration) {
  database.take_turn(edit tx)
  bin = bins.find_in_state(edit tx, label, :shredded)
  if not awaits_new_report(edit tx, bin) {
    fail error.conflict("the bin's report has to be struck first", code: "report_stands")
  }

  tx.execute("""
    insert into restoration (bin_id, reason, restored_by)
    values ({bin.id}, {new.reason}, {auditor.id})
    """)
  tx.must_change("update {access.bins()} set state = {State.sealed} where id = {bin.id}")
  findings.reassess(edit tx, [bin.id.value])
}
