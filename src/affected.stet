// Which loads a change bears on, each given by one of its bins, for `findings.reassess`. Any change
// bears on the bin that it's made to. One that adds, strikes or matches a sighting also bears on
// the load of that stay. If it's a reading, it bears on any other load that saw the same stay too.
//
// The `mark_stale` triggers in schema.stet work that out for themselves, as a check on this. They
// refuse a change that leaves a load out, so every scene holds the two together, and
// scenes/database_rules.tests shows that the triggers ask for each of those loads.
import server/db { Tx }

// For a report that has just been added, or a count that has just been struck.
pub fn by_count(edit tx: Tx, count_id: Int) -> List<Int> {
  tx.all<Int>("""
    select bin_id from bin_count where id = {count_id}
    union select bin_id from reading, bins_sharing(count_id, disk_id, after_rescan)
    where count_id = {count_id}
    order by bin_id
    """)
}

// Ask before the readings are matched again. A correction can take a reading from any of the disk's
// stays, or give it one that has the new number.
pub fn by_correction(edit tx: Tx, disk_id: Int, new_serial: Str) -> List<Int> {
  tx.all<Int>("""
    select bin_id from stay where disk_id = {disk_id}
    union select bin_id from bin_count where id = any(array(
      select count_id from standing_sighting where disk_id = {disk_id}
      union all select count_id from standing_reading where disk_id is null and serial = {new_serial}))
    """)
}

// A rescan has just read the bin of each stay that it ends, and it would be slower to look those up
// again. Its new bin has no counts to assess.
pub fn by_rescan(bin_id: Int, bins_of_stays: [Int]) -> List<Int> {
  [bin_id] + Set.of(bins_of_stays).keys()
}
