// A technician scans the disks of a sealed bin into a new one, to learn which are really there.
import error
import json { Json }
import sql { Row }
import server/db { Tx }
import server/http { Created }
import server/row
import ./access { Technician }
import ./affected
import ./arrivals
import ./bins { Label, State }
import ./counts { Recorded }
import ./database
import ./findings { Kind }
import ./serials { Serial }

pub fn add_routes(edit router: http.Router<Text>) {
  arrivals.add_change(edit router, "POST /bins/:label/rescan", rescan)
}

data NewRescan is Json { serials: List<Serial>, into: Label }
data FoundDisk is Row { count_id: Int, disk_id: Int, after_rescan: Int, into_id: Int }

fn rescan(technician: Technician, edit tx: Tx, label: Label, new: NewRescan) -> Created<Recorded> {
  database.take_turn(edit tx)
  from = bins.find_in_state(edit tx, label, :sealed)
  into = bins.insert_open(edit tx, new.into, technician.id)
  found = locate(edit tx, new.serials)

  id = row.required(tx.execute_one<Int>("""
    insert into bin_count (bin_id, kind, counted, recorded_by)
    values ({from.id}, {Kind.rescan}, {found.size}, {technician.id}) returning id
    """))
  tx.execute("insert into rescan (count_id, from_id, into_id) values ({id}, {from.id}, {into.id})")
  _ = tx.insert_all_into("found_disk", found.map(disk => {
    FoundDisk {
      count_id: id,
      disk_id: disk.id,
      after_rescan: disk.after_rescan,
      into_id: into.id.value,
    }
  }))

  tx.must_change("update {access.bins()} set state = {State.rescanned} where id = {from.id}")
  _ = into.seal_by(edit tx, technician.id)
  bin_ids = affected.by_rescan(from.id.value, found.map(disk => disk.present_bin_id))
  findings.reassess(edit tx, bin_ids)
  Created(Recorded { id })
}

data LocatedDisk is Row { id: Int, serial: Text, after_rescan: Int, present_bin_id: Int }

// The disks that have these numbers, once each. It fails at the first number that none has.
fn locate(edit tx: Tx, listed: [Serial]) -> List<LocatedDisk> {
  located = tx.all<LocatedDisk>("""
    select id, serial, after_rescan, present_bin_id from located_disk
    where serial = any({serials.distinct(listed)}) order by id
    """)
  known = Set.of(located.map(disk => copy disk.serial))
  if listed.find_where(serial => not known.has(serials.as_stored(serial))) is some(at) {
    refusal = error.conflict("no disk has that serial number", code: "unknown_serial")
    fail error.with_field(refusal, "serials[{at}]")
  }

  located
}
