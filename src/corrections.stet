// An auditor corrects a serial number that was mistyped at its scan.
import error
import json { Json }
import sql { Row }
import server/db { Tx }
import server/http
import ./access { Auditor }
import ./arrivals
import ./counts { Reason }
import ./database
import ./findings
import ./serials { Serial }

pub fn add_routes(edit router: http.Router<Text>) {
  arrivals.add_change(edit router, "POST /corrections", correct)
}

data NewCorrection is Json { serial: Serial, to: Serial, reason: Reason }
data ScannedDisk is Row { id: Int, after_count: Int }

fn correct(auditor: Auditor, edit tx: Tx, new: NewCorrection) {
  database.take_turn(edit tx)
  (from, to) = (serials.as_stored(new.serial), serials.as_stored(new.to))
  disk = find(edit tx, from) else fail error.not_found("no disk has that serial number")
  if find(edit tx, to) is not none {
    fail error.with_field(error.conflict("a disk has that number", code: "serial_taken"), "to")
  }

  tx.execute("""
    insert into correction (disk_id, from_serial, to_serial, reason, corrected_by)
    values ({disk.id}, {from}, {to}, {new.reason}, {auditor.id})
    """)
  tx.must_change("update disk set serial = {to} where id = {disk.id}")

  // It bears on the bins that the disk has belonged in, and those where a rescan found it.
  bin_ids = tx.all<Int>("""
    select bin_id from stay where disk_id = {disk.id}
    union select from_id from rescan
    where count_id = any(array(select count_id from found_disk where disk_id = {disk.id}))
    """)
  findings.reassess(edit tx, bin_ids + match_again(edit tx, disk, to))
}

fn find(edit tx: Tx, serial: Str) -> ScannedDisk? {
  tx.one<ScannedDisk>("select id, after_count from disk where serial = {serial}")
}

// Gives a disk the readings that it would have had, if it had been scanned as `serial`. Returns the
// bins whose reports that may bear on. A struck report's readings count for nothing, so they're
// left. So are a rescan's finds, which name disks and not numbers.
fn match_again(edit tx: Tx, disk: ScannedDisk, serial: Str) -> List<Int> {
  bin_ids = tx.all<Int>("""
    select bin_id from standing_report where id = any(array(
      select count_id from reading
      where disk_id = {disk.id} or (disk_id is null and serial = {serial})))
    """)
  tx.execute(
    "update standing_reading set disk_id = null, after_rescan = 0 where disk_id = {disk.id}"
  )
  tx.execute("""
    update reading set disk_id = {disk.id}, after_rescan = coalesce((
      select count_id from found_disk where disk_id = {disk.id}
        and count_id < (select shredded_at from standing_report where id = reading.count_id)
      order by after_rescan desc limit 1), 0)
    where disk_id is null and serial = {serial}
      and {disk.after_count} < (select shredded_at from standing_report where id = reading.count_id)
    """)
  bin_ids
}
