// What one count says about the disks in one bin. A disk is "read" if the contractor has scanned
// its serial number at destruction.

import sql { Row }

// The disks that belong in a bin, as far as the counts so far can tell. It's worked out with
// hindsight, so it knows which disks were read later.
pub data Pile {
  // These were read when this pile was shredded, so they were there for every count.
  read_here: Size = 0,
  // These were read in another load, so they left at some point. No count has missed them yet.
  read_elsewhere: Size = 0,
  // The disks that were never read are still there or missing. Nobody knows which disk is which.
  unread: Size = 0,
  missing: Size = 0,
  // How many disks it takes to explain the counts that were too high.
  strangers: Size = 0,
}

// How a count differs from what was expected.
pub data Finding is Row {
  expected: Size,
  missing: Size,     // disks that this count was the first to miss, and that were never read
  surplus: Size,     // disks that it found and shouldn't have
  undercount: Size,  // disks that it didn't find, though their serial numbers show they were there
}

pub fn Pile.expected(self) -> Size { @read_here + @read_elsewhere + @unread }

// The disks that only counts can vouch for, including those that are missing.
pub fn Pile.unscanned(self) -> Size { @unread + @missing }

pub fn Pile.pour_in(edit self, other: Pile) {
  @read_here += other.read_here
  @read_elsewhere += other.read_elsewhere
  @unread += other.unread
  @missing += other.missing
  @strangers += other.strangers
}

// A short count lowers what's expected from then on, so that a loss is counted once. A high one
// doesn't raise it, since the extra disk needn't be one that was lost.
pub fn Pile.count(edit self, counted: Size) -> Finding {
  // Each disk that the count is short by is put down to one cause.
  claim result.expected == (old self).expected()
  claim counted == @expected() + result.surplus - result.undercount
  claim result.surplus == max(counted - result.expected, 0)

  // Only a disk that was never read goes missing, and only if nothing else explains the count.
  claim @missing == old @missing + result.missing and @unread == old @unread - result.missing
  claim @read_here == old @read_here and @read_elsewhere <= old @read_elsewhere
  claim if result.missing > 0 { @read_elsewhere == 0 }
  claim result.undercount == max(@read_here - counted, 0)

  expected = @expected()
  short_by = max(expected - counted, 0)
  surplus = max(counted - expected, 0)

  // A disk that turned up elsewhere explains the earliest shortfall that it can. If it really left
  // later, that later count comes up short instead, and its group includes this one.
  explained = min(short_by, @read_elsewhere)
  missing = min(short_by - explained, @unread)

  @read_elsewhere -= explained
  @unread -= missing
  @missing += missing
  @strangers = max(@strangers, surplus)
  Finding { expected, missing, surplus, undercount: short_by - explained - missing }
}

// The last count. `total` leaves out the disks that were read here and belong to another load.
pub fn Pile.shred(edit self, total: Size) -> Finding {
  @read_elsewhere = 0  // They've left by now, whether or not a count missed them.
  @count(total)
}
