// Handlers count a bin at each handoff.
import json { Json }
import sql { Row }
import server/db { Tx }
import server/http { Created }
import server/row
import server/verbs { Verbs }
import ./access { Handler }
import ./bins { Label }
import ./findings

pub fn add_routes(edit router: http.Router<Text>) {
  router.change("POST /bins/:label/handoffs", hand_off)
}

pub type Kind = handoff | destruction
pub Kind is Json
pub Kind is Row

type Counted = Int where 0 <= it <= 1_000_000_000
type Party = Text where not it.is_blank() and it.char_count() <= 200, "must be 1 to 200 characters"

// The reply is the same whether or not the count matched, so that it can't be tuned until it does.
data Recorded is Json { id: Int }

data NewHandoff is Json { from: Party, to: Party, count: Counted }

fn hand_off(handler: Handler, edit tx: Tx, label: Label, new: NewHandoff) -> Created<Recorded> {
  bin = bins.find_in_state(edit tx, label, :sealed)
  id = row.required(tx.execute_one<Int>("""
    insert into bin_count (bin_id, kind, counted, from_party, to_party, recorded_by)
    values ({bin.id}, {Kind.handoff}, {new.count}, {new.from}, {new.to}, {handler.id})
    returning id
    """))
  findings.reassess(edit tx, bin.id.value)
  Created(Recorded { id })
}
