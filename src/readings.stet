// Matches the serial numbers that reports read to disks' stays. schema.stet explains the terms.
import sql { Row }
import server/db { Tx }

// `shredded_at` is none if the report has been struck.
data Unmatched is Row { count_id: Int, serial: Text, shredded_at: Int? }
data Matched is Row { count_id: Int, serial: Text, disk_id: Int?, after_rescan: Int }

// A reading is of the disk that now has its number, if that was scanned in before the bin was
// shredded. It's of the stay that the disk was in at that time, even if the report came later, to
// replace another. Asking for the last find by `max(count_id)`, or without the `+ 0`, would let
// Postgres go through every find for each disk.
fn matched(readings: sql.Rows<Unmatched>) -> sql.Rows<Matched> {
  """
    select sent.count_id, sent.serial, disk.id as disk_id, coalesce((
      select count_id from found_disk where disk_id = disk.id and count_id + 0 < sent.shredded_at
      order by after_rescan desc limit 1), 0) as after_rescan
    from {readings} as sent
    left join lateral (select id, after_count from disk where serial = sent.serial offset 0) as disk
      on disk.after_count < sent.shredded_at
    """
}

// Records what a new report read.
pub fn add(edit tx: Tx, report_id: Int, serials: [Text]) {
  sent = matched("""
    select {report_id}::bigint as count_id, serial,
      (select shredded_at from standing_report where id = {report_id}) as shredded_at
    from unnest({serials}::text[]) as serial
    """)
  tx.execute("""
    insert into reading (count_id, serial, disk_id, after_rescan)
    select count_id, serial, disk_id, after_rescan from {sent} as sent
    """)
}

// Gives a disk that has just been corrected to `serial` the readings that it would have had, if it
// had been scanned with that number. A struck report's readings count for nothing, so they're left.
// So are a rescan's finds, which name disks and not numbers.
pub fn match_again(edit tx: Tx, disk_id: Int, serial: Str) {
  tx.execute(
    "update standing_reading set disk_id = null, after_rescan = 0 where disk_id = {disk_id}"
  )
  of_new_number = matched("""
    select count_id, serial,
      (select shredded_at from standing_report where id = reading.count_id) as shredded_at
    from reading where disk_id is null and serial = {serial}
    """)
  tx.execute("""
    with gained as materialized (select * from {of_new_number} as sent where disk_id is not null)
    update reading set disk_id = gained.disk_id, after_rescan = gained.after_rescan from gained
    where reading.disk_id is null and reading.serial = {serial}
      and reading.count_id = gained.count_id
    """)
}
