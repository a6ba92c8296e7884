// Technicians open bins, scan disks into them and seal them.
import error
import json { Json }
import sql { Row }
import server/db { Tx }
import server/http { Created }
import server/row_ids { Id }
import server/verbs { Verbs }
import ./access { Bins, Technician }
import ./serials { Serial }

pub fn add_routes(edit router: http.Router<Text>) {
  router.change("POST /bins", open)
  router.change("POST /bins/:label/disks", scan)
  router.change("POST /bins/:label/seal", seal)
}

const label_characters = ascii_set_where(c => c is 'a'..='z' | 'A'..='Z' | '0'..='9' | '-' | '_')

pub type Label = Text
  where 1 <= it.size <= 100 and it.bytes.all(byte => label_characters.has(byte)),
    "must be 1 to 100 letters, digits, hyphens or underscores"

pub type State = open | sealed | merged | shredded
pub State is Json
pub State is Row

// It doesn't say what the bin holds, since those who count mustn't be told what to expect.
pub data Bin is Json, Row { id: Id<Bins>, label: Text, state: State }

pub fn find(edit tx: Tx, label: Label) -> Bin {
  tx.one<Bin>("select id, label, state from {access.bins()} where label = {label}")
    else fail error.not_found("no bin has that label")
}

pub fn Bin.must_be(self, state: State) {
  if @state != state {
    fail error.conflict("the bin is {@state}, and has to be {state}", code: "bin_{@state}")
  }
}

data NewBin is Json { label: Label }

fn open(technician: Technician, edit tx: Tx, new: NewBin) -> Created<Bin> {
  Created(
    tx.execute_one<Bin>("""
      insert into {access.bins()} (label, state, opened_by)
      values ({new.label}, {State.open}, {technician.id})
      on conflict (label) do nothing returning id, label, state
      """)
      else fail error.conflict("that label has been used", code: "label_taken")
  )
}

data Scan is Json { serials: List<Serial> }
data Scanned is Json { added: Int }

fn scan(technician: Technician, edit tx: Tx, label: Label, scan: Scan) -> Scanned {
  bin = find(edit tx, label)
  bin.must_be(:open)

  scanned = serials.distinct(scan.serials)
  elsewhere = tx.one<Text>(
    "select serial from disk where serial = any({scanned}) and bin_id <> {bin.id} limit 1"
  )
  if elsewhere is some(taken) {
    at = scan.serials.find_where(serial => serials.as_stored(serial) == taken)
      else panic("the query only returns a serial number that it was given")
    refusal = error.conflict("that disk was scanned into another bin", code: "already_scanned")
    fail error.with_field(refusal, "serials[{at}]")
  }

  added = tx.execute_and_count("""
    insert into disk (serial, bin_id, scanned_by)
    select serial, {bin.id}, {technician.id} from unnest({scanned}::text[]) as serial
    on conflict (serial) do nothing
    """)
  Scanned { added }
}

fn seal(technician: Technician, edit tx: Tx, label: Label) -> Bin {
  bin = find(edit tx, label)
  bin.must_be(:open)
  tx.must_change("""
    update {access.bins()} set state = {State.sealed}, sealed_by = {technician.id}, sealed_at = now()
    where id = {bin.id}
    """)
  Bin { ..bin, state: :sealed }
}
