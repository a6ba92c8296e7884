// What one count says about the disks in one bin. A disk is "read" if the contractor has scanned
// its serial number at destruction.

import sql { Row }

// The disks that belong in a bin, as far as the counts so far can tell. It's worked out with
// hindsight, so it knows which disks were read later.
pub data Pile {
  // These were read when this pile was shredded, so they were there for every count.
  read_here: Size = 0,
  // These were read in another load, so they left at some point. No count has missed them yet.
  // Each is given as the id of the count at which it was shredded.
  read_elsewhere: List<Int> = [],
  // The disks that were never read are still there or missing. Nobody knows which disk is which.
  unread: Size = 0,
  missing: Size = 0,
  // How many disks it takes to explain the counts that were too high.
  strangers: Size = 0,
}

// How a count differs from what was expected.
pub data Finding is Row {
  expected: Size,
  missing: Size,  // disks that this count was the first to miss, and that were never read
  surplus: Size,  // disks that it found and shouldn't have
  undercount: Size,  // disks that it didn't find, though their serial numbers show they were there
  read_twice: Size = 0,  // for a report, the load's disks that more than one report has read
}

// A disk that has been shredded in another load can't be here for a later count.
pub fn Pile.expected_at(self, count_id: Int) -> Size {
  @read_here + @unread + @read_elsewhere.count(id => id > count_id)
}

// The disks that only counts can vouch for, including those that are missing.
pub fn Pile.unscanned(self) -> Size { @unread + @missing }

pub fn Pile.pour_in(edit self, other: Pile) {
  @read_here += other.read_here
  @read_elsewhere.extend(other.read_elsewhere)
  @unread += other.unread
  @missing += other.missing
  @strangers += other.strangers
}

// A short count lowers what's expected from then on, so that a loss is counted once. A high one
// doesn't raise it, since the extra disk needn't be one that was lost.
pub fn Pile.count(edit self, count_id: Int, counted: Size) -> Finding {
  claim result.expected == @read_here + old @unread + later_than(old @read_elsewhere, count_id)
  claim result.surplus == max(counted - result.expected, 0)
  claim result.undercount == max(@read_here - counted, 0)

  // No later count expects more than this one found, but for the disks that were read here.
  claim every time: Int {
    @read_here + @unread + later_than(@read_elsewhere, time) == min(
      old @read_here + old @unread + later_than(old @read_elsewhere, time),
      max(counted, @read_here),
    )
  }

  // Only a disk that was never read goes missing, and only if nothing else explains the count.
  claim @missing == old @missing + result.missing and @unread == old @unread - result.missing
  claim @read_here == old @read_here
  claim result.missing == min(max(@read_here + old @unread - counted, 0), old @unread)
  claim @strangers == max(old @strangers, result.surplus)

  expected = @expected_at(count_id)
  surplus = max(counted - expected, 0)
  due = @read_here + @unread

  // A disk that turned up elsewhere explains the earliest shortfall that it can. If it really left
  // later, that later count comes up short instead, and its group includes this one.
  keep_latest(edit @read_elsewhere, max(counted - due, 0))
  missing = min(max(due - counted, 0), @unread)

  @unread -= missing
  @missing += missing
  @strangers = max(@strangers, surplus)
  Finding { expected, missing, surplus, undercount: max(@read_here - counted, 0) }
}

// The last count. `total` leaves out the disks that were read here and belong to another load.
pub fn Pile.shred(edit self, count_id: Int, total: Size) -> Finding {
  @read_elsewhere = []  // They've left by now, whether or not a count missed them.
  @count(count_id, total)
}

// The disks that were shredded first had to leave first.
fn keep_latest(edit times: List<Int>, room: Size) {
  claim every time: Int {
    later_than(times, time) == min(later_than(old times, time), room)
  }

  if times.size <= room { return }
  times.sort()
  times.remove_range(0, times.size - room)
}

pub spec fn later_than(times: [Int], time: Int) -> Int { times.count(other => other > time) }
