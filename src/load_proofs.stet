// The terms that load.stet's claims use, and the proof that no more disks are certified than were
// shredded. None of this is built.
part of load

// Whether the disks that were scanned into the bin at `at` belong in `group`, or once did.
spec fn went_into(bins: [Bin], at: Int, group: Int) -> Bool {
  decreases bins.size - at

  at == group
    or (bins.get(at)?.merged_into is some(into)
      and at < into < bins.size
      and went_into(bins, into, group))
}

proof fn all_go_into_the_last(bins: [Bin], at: Int) {
  require is_tree(bins) and 0 <= at < bins.size
  decreases bins.size - at
  claim went_into(bins, at, bins.size - 1)

  if bins[at].merged_into is some(into) { all_go_into_the_last(bins, into) }
}

spec fn missing_in(counts: [Discrepancy]) -> Int { counts.sum(count => count.finding.missing) }

// How many unread disks of the first `end` bins are certified.
spec fn certified_unread(bins: [Bin], statuses: [Status], end: Int) -> Int {
  if not (0 < end <= bins.size) { return 0 }
  is_certified = statuses.get(end - 1) is some(:destroyed)
  certified_unread(bins, statuses, end - 1) + if is_certified { bins[end - 1].unread } else { 0 }
}

// ## No more are certified than were shredded
// A certified bin lost nothing, and was poured into another certified bin. So all of its unread
// disks are still in the last pile, and that's no larger than the contractor's total allows.

// The unread disks that the first bins, whose piles these are, poured straight into `group`.
spec fn poured_into(bins: [Bin], piles: [Pile], group: Int) -> Int {
  claim result >= 0

  last = piles.last() else return 0
  is_source = bins.get(piles.size - 1)?.merged_into is some(into) and into == group
  poured_into(bins, piles[..piles.size - 1], group) + if is_source { last.unread } else { 0 }
}

spec fn has_loss(counts: [Discrepancy], at: Int) -> Bool {
  any count in counts { count.bin == at and count.finding.missing > 0 }
}

// Whether a bin's pile has all the unread disks that were scanned or poured into it.
spec fn is_whole(bins: [Bin], piles: [Pile], at: Int) -> Bool {
  0 <= at < piles.size <= bins.size
    and piles[at].unread == bins[at].unread + poured_into(bins, piles[..at], at)
}

// What those piles poured into the certified bins from `start` on.
spec fn poured_on(bins: [Bin], piles: [Pile], statuses: [Status], start: Int) -> Int {
  decreases statuses.size - start

  if not (0 <= start < statuses.size) { return 0 }
  here = if statuses[start] == :destroyed { poured_into(bins, piles, start) } else { 0 }
  here + poured_on(bins, piles, statuses, start + 1)
}

proof fn one_more_is_poured(
  bins: [Bin],
  piles: [Pile],
  statuses: [Status],
  at: Int,
  into: Int,
  start: Int,
) {
  require 0 <= at < piles.size and piles.size == bins.size and statuses.size == bins.size
  require bins[at].merged_into is some(next) and next == into and into < bins.size
  require 0 <= start <= bins.size
  decreases bins.size - start
  claim poured_on(bins, piles[..at + 1], statuses, start)
    == poured_on(bins, piles[..at], statuses, start)
      + if into >= start and statuses[into] == :destroyed { piles[at].unread } else { 0 }

  if start < bins.size {
    one_more_is_poured(bins, piles, statuses, at, into, start + 1)
  }
}

proof fn certified_are_poured_on(bins: [Bin], piles: [Pile], statuses: [Status], end: Int) {
  require is_tree(bins) and piles.size == bins.size and statuses.size == bins.size
  require 0 <= end < bins.size
  require every at in 0..bins.size {
    if statuses[at] == :destroyed {
      is_whole(bins, piles, at)
        and if bins[at].merged_into is some(into) { statuses[into] == :destroyed }
    }
  }

  decreases end
  claim certified_unread(bins, statuses, end) <= poured_on(bins, piles[..end], statuses, end)

  if end > 0 and bins[end - 1].merged_into is some(into) {
    certified_are_poured_on(bins, piles, statuses, end - 1)
    one_more_is_poured(bins, piles, statuses, end - 1, into, end)
  }
}
