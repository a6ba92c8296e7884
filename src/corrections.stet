// An auditor corrects a serial number that was mistyped at its scan.
import error
import json { Json }
import server/db { Tx }
import server/http
import ./access { Auditor }
import ./affected
import ./arrivals
import ./counts { Reason }
import ./database
import ./findings
import ./readings
import ./serials { Serial }

pub fn add_routes(edit router: http.Router<Text>) {
  arrivals.add_change(edit router, "POST /corrections", correct)
}

data NewCorrection is Json { serial: Serial, to: Serial, reason: Reason }

fn correct(auditor: Auditor, edit tx: Tx, new: NewCorrection) {
  database.take_turn(edit tx)
  (from, to) = (serials.as_stored(new.serial), serials.as_stored(new.to))
  disk_id = id_of_disk(edit tx, from) else fail error.not_found("no disk has that serial number")
  if id_of_disk(edit tx, to) is not none {
    fail error.with_field(error.conflict("a disk has that number", code: "serial_taken"), "to")
  }

  tx.execute("""
    insert into correction (disk_id, from_serial, to_serial, reason, corrected_by)
    values ({disk_id}, {from}, {to}, {new.reason}, {auditor.id})
    """)
  tx.must_change("update disk set serial = {to} where id = {disk_id}")

  bin_ids = affected.by_correction(edit tx, disk_id, to)
  readings.match_again(edit tx, disk_id, to)
  findings.reassess(edit tx, bin_ids)
}

fn id_of_disk(edit tx: Tx, serial: Str) -> Int? {
  tx.one<Int>("select id from disk where serial = {serial}")
}
