// Handlers count a bin at each handoff, and the contractor counts it as it's shredded.
import error
import json { Json }
import server/db { Tx }
import server/http { Created }
import server/row
import server/verbs { Verbs }
import ./access { Contractor, Handler }
import ./bins { Label, State }
import ./findings { Kind }
import ./serials { Serial }

pub fn add_routes(edit router: http.Router<Text>) {
  router.change("POST /bins/:label/handoffs", hand_off)
  router.change("POST /bins/:label/destruction", report)
}

type Counted = Int where 0 <= it <= 1_000_000_000
type Party = Text where not it.is_blank() and it.char_count() <= 200, "must be 1 to 200 characters"

// The reply is the same whether or not the count matched, so that it can't be tuned until it does.
data Recorded is Json { id: Int }

data NewHandoff is Json { from: Party, to: Party, count: Counted }

fn hand_off(handler: Handler, edit tx: Tx, label: Label, new: NewHandoff) -> Created<Recorded> {
  bin = bins.find_in_state(edit tx, label, :sealed)
  id = row.required(tx.execute_one<Int>("""
    insert into bin_count (bin_id, kind, counted, from_party, to_party, recorded_by)
    values ({bin.id}, {Kind.handoff}, {new.count}, {new.from}, {new.to}, {handler.id})
    returning id
    """))
  findings.reassess(edit tx, [bin.id.value])
  Created(Recorded { id })
}

// The total is of all the disks that were shredded, including those whose serial numbers were read.
data NewReport is Json { total: Counted, serials: List<Serial> }

fn report(contractor: Contractor, edit tx: Tx, label: Label, new: NewReport) -> Created<Recorded> {
  readings = serials.distinct(new.serials)
  if readings.size > new.total {
    fail error.with_field(error.bad_request("there are more serial numbers than disks"), "total")
  }

  bin = bins.find_in_state(edit tx, label, :sealed)
  tx.must_change("update {access.bins()} set state = {State.shredded} where id = {bin.id}")
  id = row.required(tx.execute_one<Int>("""
    insert into bin_count (bin_id, kind, counted, recorded_by)
    values ({bin.id}, {Kind.destruction}, {new.total}, {contractor.id}) returning id
    """))
  tx.execute("""
    insert into reading (count_id, serial, disk_id)
    select {id}, serial, disk.id
    from unnest({readings}::text[]) as serial left join disk using (serial)
    """)
  findings.reassess(edit tx, bins_affected_by(edit tx, id))
  Created(Recorded { id })
}

// A count bears on its own bin, and on the bin of each disk that it read, in whatever load.
fn bins_affected_by(edit tx: Tx, count_id: Int) -> List<Int> {
  tx.all<Int>("""
    select id from {access.bins()} where id in (
      select bin_id from bin_count where id = {count_id}
      union
      select bin_id from reading join disk on disk.id = disk_id where count_id = {count_id})
    order by id
    """)
}
