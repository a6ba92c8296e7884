// Technicians open bins, scan disks into them and seal them. Handlers merge them.
import error
import json { Json }
import sql { Row }
import server/db { Tx }
import server/http { Created }
import server/row_ids { Id }
import ./access { Bins, Handler, Technician }
import ./arrivals
import ./database
import ./findings
import ./serials { Serial }

pub fn add_routes(edit router: http.Router<Text>) {
  arrivals.add_change(edit router, "POST /bins", open)
  arrivals.add_change(edit router, "POST /bins/:label/disks", scan)
  arrivals.add_change(edit router, "POST /bins/:label/seal", seal)
  arrivals.add_change(edit router, "POST /merges", merge)
}

const label_characters = ascii_set_where(c => c is 'a'..='z' | 'A'..='Z' | '0'..='9' | '-' | '_')

pub type Label = Text
  where 1 <= it.size <= 100 and it.bytes.all(byte => label_characters.has(byte)),
    "must be 1 to 100 letters, digits, hyphens or underscores"

pub type State = open | sealed | merged | shredded | rescanned
pub State is Json
pub State is Row

// It doesn't say what the bin holds, since those who count mustn't be told what to expect.
pub data Bin is Json, Row { id: Id<Bins>, label: Text, state: State }

pub fn find(edit tx: Tx, label: Label) -> Bin {
  tx.one<Bin>("select id, label, state from {access.bins()} where label = {label}")
    else fail error.not_found("no bin has that label")
}

pub fn find_in_state(edit tx: Tx, label: Label, state: State) -> Bin {
  bin = find(edit tx, label)
  bin.must_be(state)
  bin
}

pub fn Bin.must_be(self, state: State) {
  if @state != state {
    fail error.conflict("the bin is {@state}, and has to be {state}", code: "bin_{@state}")
  }
}

data NewBin is Json { label: Label }

fn open(technician: Technician, edit tx: Tx, new: NewBin) -> Created<Bin> {
  database.take_turn(edit tx)
  Created(insert_open(edit tx, new.label, technician.id))
}

pub fn insert_open(edit tx: Tx, label: Label, account_id: Int) -> Bin {
  tx.execute_one<Bin>("""
    insert into {access.bins()} (label, state, opened_by)
    values ({label}, {State.open}, {account_id})
    on conflict (label) do nothing returning id, label, state
    """)
    else fail error.conflict("that label has been used", code: "label_taken")
}

data Scan is Json { serials: List<Serial> }
data Scanned is Json { added: Int }

fn scan(technician: Technician, edit tx: Tx, label: Label, scan: Scan) -> Scanned {
  database.take_turn(edit tx)
  bin = find_in_state(edit tx, label, :open)
  scanned = serials.distinct(scan.serials)
  elsewhere = tx.one<Text>("""
    select serial from located_disk
    where serial = any({scanned}) and present_bin_id <> {bin.id} limit 1
    """)
  if elsewhere is some(taken) {
    at = scan.serials.find_where(serial => serials.as_stored(serial) == taken)
      else panic("the query only returns a serial number that it was given")
    refusal = error.conflict("that disk was scanned into another bin", code: "already_scanned")
    fail error.with_field(refusal, "serials[{at}]")
  }

  // `after_count` has the same default, but that would be worked out again for each disk.
  added = tx.execute_and_count("""
    insert into disk (serial, bin_id, scanned_by, after_count)
    select serial, {bin.id}, {technician.id}, (select last_count())
    from unnest({scanned}::text[]) as serial
    on conflict (serial) do nothing
    """)
  Scanned { added }
}

fn seal(technician: Technician, edit tx: Tx, label: Label) -> Bin {
  database.take_turn(edit tx)
  find_in_state(edit tx, label, :open).seal_by(edit tx, technician.id)
}

pub fn Bin.seal_by(self, edit tx: Tx, account_id: Int) -> Bin {
  tx.must_change("""
    update {access.bins()} set state = {State.sealed}, sealed_by = {account_id}, sealed_at = arrival()
    where id = {@id}
    """)
  Bin { ..self, state: :sealed }
}

type Sources = List<Label>
  where 1 <= it.size <= 1000 and Set.of(it).size == it.size, "must be 1 to 1000 different labels"

data Merge is Json { bins: Sources, into: Label }

// The merged bin is always a new one, so what a sealed bin should hold never changes.
fn merge(handler: Handler, edit tx: Tx, merge: Merge) -> Created<Bin> {
  database.take_turn(edit tx)
  var source_ids = List<Id<Bins>>()
  for at, label in merge.bins {
    source = find_in_state(edit tx, label, :sealed) catch e {
      fail error.with_field(e, "bins[{at}]")
    }

    source_ids.push(source.id)
  }

  merged = insert_open(edit tx, merge.into, handler.id).seal_by(edit tx, handler.id)
  tx.must_change("""
    update {access.bins()} set state = {State.merged}, merged_into = {merged.id}
    where id = any({source_ids})
    """)
  findings.reassess(edit tx, [merged.id.value])
  Created(merged)
}
