// The lemmas behind load.stet's claims. None of this is built.
part of load

proof fn all_go_into_the_last(bins: [Bin], at: Int) {
  require is_tree(bins) and 0 <= at < bins.size
  decreases bins.size - at
  claim went_into(bins, at, bins.size - 1)

  if bins[at].merged_into is some(into) { all_go_into_the_last(bins, into) }
}

// ## A group's disks are its bin's own, and those of the bins that were merged straight into it

// The last bin that the disks of the one at `at` were in before `group`, or -1.
spec fn way_in(bins: [Bin], at: Int, group: Int) -> Int {
  decreases bins.size - at

  into = bins.get(at)?.merged_into else return -1
  if not (at < into < bins.size) { return -1 }
  if into == group { at } else { way_in(bins, into, group) }
}

proof fn has_one_way_in(bins: [Bin], at: Int, source: Int, group: Int) {
  require is_tree(bins) and 0 <= at < bins.size and source >= 0
  decreases bins.size - at
  claim (way_in(bins, at, group) == source)
    == (is_source(bins, source, group) and went_into(bins, at, source))
  claim (0 <= way_in(bins, at, group) < group) == (at != group and went_into(bins, at, group))

  if bins[at].merged_into is some(into) { has_one_way_in(bins, into, source, group) }
}

// The disks of `group` that were scanned into it, or came by way of one of the first `end` bins.
spec fn gathered(bins: [Bin], disks: Disks, group: Int, end: Int) -> Int {
  opaque

  range_list(0, bins.size).sum(at => {
    has_come = at == group or 0 <= way_in(bins, at, group) < end
    if bins.get(at) is some(bin) and has_come { bin.own(disks) } else { 0 }
  })
}

proof fn gathers_all(bins: [Bin], disks: Disks, group: Int) {
  require is_tree(bins) and 0 <= group < bins.size
  claim gathered(bins, disks, group, 0) == bins[group].own(disks)
  claim gathered(bins, disks, group, group) == disks_in(bins, disks, group)

  prove every at in 0..bins.size {
    (0 <= way_in(bins, at, group) < group) == (at != group and went_into(bins, at, group))
  } by {
    has_one_way_in(bins, at, 0, group)
  }
}

proof fn gathers_one_more(bins: [Bin], disks: Disks, group: Int, end: Int) {
  require is_tree(bins) and 0 <= end < group < bins.size
  claim gathered(bins, disks, group, end + 1)
    == gathered(bins, disks, group, end)
      + if is_source(bins, end, group) { disks_in(bins, disks, end) } else { 0 }

  prove every at in 0..bins.size {
    (way_in(bins, at, group) == end) == (is_source(bins, end, group) and went_into(bins, at, end))
  } by {
    has_one_way_in(bins, at, end, group)
  }
}

// ## Each pile agrees with the records

// Whether this is the pile of `group`, once the first `end` bins have been poured on.
spec fn has_gathered(pile: Pile, bins: [Bin], group: Int, end: Int) -> Bool {
  opaque

  pile.unread + pile.missing == gathered(bins, :unread, group, end)
    and pile.read_here == gathered(bins, :read_here, group, end)
    and pile.read_here + pile.unread == arrived(bins, :due, group, end)
    and pile.strangers == strangers_brought(bins, group, end)
    and every time: Int {
      pile.read_here + pile.unread + later_than(pile.read_elsewhere, time)
        == arrived(bins, :in_being_at(time), group, end)
    }
}

// Whether this is the pile of the bin at `at`, after its first `done` handoffs.
spec fn is_pile_of(pile: Pile, bins: [Bin], at: Int, done: Int) -> Bool {
  has_numbers_of(pile, bins, at, done) and every time: Int {
    pile.read_here + pile.unread + later_than(pile.read_elsewhere, time)
      == left(bins, :in_being_at(time), at, done)
  }
}

// The same, apart from the disks that were read elsewhere.
spec fn has_numbers_of(pile: Pile, bins: [Bin], at: Int, done: Int) -> Bool {
  opaque

  pile.unread + pile.missing == disks_in(bins, :unread, at)
    and pile.read_here == disks_in(bins, :read_here, at)
    and pile.read_here + pile.unread == left(bins, :due, at, done)
    and pile.strangers == strangers_after(bins, at, done, strangers_brought(bins, at, at))
}

// The strangers that these counts were the first to need, no later than `time`.
spec fn needed_by(counts: [Discrepancy], time: Int) -> Int {
  counts.sum(count => if count.count_id <= time { count.new_strangers } else { 0 })
}

// ## Each count is judged, and nothing else is

spec fn Load.is_of_a_handoff(self, found: Discrepancy, has_enough_strays: Bool) -> Bool {
  @bins.get(found.bin) is some(bin)
    and any nth in 0..bin.handoffs.size { @describes(found, found.bin, nth, has_enough_strays) }
}

spec fn Load.has_handoffs_of(
  self,
  counts: [Discrepancy],
  at: Int,
  done: Int,
  has_enough_strays: Bool,
) -> Bool {
  every nth in 0..done {
    @count(at, nth) is none or any found in counts { @describes(found, at, nth, has_enough_strays) }
  }
}

// ## No more are certified than were shredded
// A bin that isn't in doubt lost nothing, and was poured into another such bin. So all its unread
// disks are still in the last pile, and that's no larger than the contractor's total allows.

// The unread disks that the first bins, whose piles these are, poured straight into `group`.
spec fn poured_into(bins: [Bin], piles: [Pile], group: Int) -> Int {
  claim result >= 0

  last = piles.last() else return 0
  poured_into(bins, piles[..piles.size - 1], group)
    + if is_source(bins, piles.size - 1, group) { last.unread } else { 0 }
}

spec fn has_loss(counts: [Discrepancy], at: Int) -> Bool {
  any count in counts { count.bin == at and count.finding.missing > 0 }
}

// Whether a bin's pile has all the unread disks that were scanned or poured into it.
spec fn is_whole(bins: [Bin], piles: [Pile], at: Int) -> Bool {
  0 <= at < piles.size <= bins.size
    and piles[at].unread == bins[at].unread + poured_into(bins, piles[..at], at)
}

// What those piles poured into the undoubted bins from `start` on.
spec fn poured_on(bins: [Bin], piles: [Pile], statuses: [Status], start: Int) -> Int {
  decreases statuses.size - start

  if not (0 <= start < statuses.size) { return 0 }
  here = if statuses[start] != :in_doubt { poured_into(bins, piles, start) } else { 0 }
  here + poured_on(bins, piles, statuses, start + 1)
}

proof fn one_more_is_poured(
  bins: [Bin],
  piles: [Pile],
  statuses: [Status],
  at: Int,
  into: Int,
  start: Int,
) {
  require 0 <= at < piles.size and piles.size == bins.size and statuses.size == bins.size
  require bins[at].merged_into is some(next) and next == into and into < bins.size
  require 0 <= start <= bins.size
  decreases bins.size - start
  claim poured_on(bins, piles[..at + 1], statuses, start)
    == poured_on(bins, piles[..at], statuses, start)
      + if into >= start and statuses[into] != :in_doubt { piles[at].unread } else { 0 }

  if start < bins.size {
    one_more_is_poured(bins, piles, statuses, at, into, start + 1)
  }
}

proof fn undoubted_are_poured_on(bins: [Bin], piles: [Pile], statuses: [Status], end: Int) {
  require is_tree(bins) and piles.size == bins.size and statuses.size == bins.size
  require 0 <= end < bins.size
  require every at in 0..bins.size {
    if statuses[at] != :in_doubt {
      is_whole(bins, piles, at)
        and if bins[at].merged_into is some(into) { statuses[into] != :in_doubt }
    }
  }

  decreases end
  claim undoubted(bins, statuses, end) <= poured_on(bins, piles[..end], statuses, end)

  if end > 0 and bins[end - 1].merged_into is some(into) {
    undoubted_are_poured_on(bins, piles, statuses, end - 1)
    one_more_is_poured(bins, piles, statuses, end - 1, into, end)
  }
}

proof fn each_is_undoubted(bins: [Bin], statuses: [Status], end: Int) {
  require 0 <= end <= bins.size and statuses.size == bins.size
  decreases end
  claim undoubted(bins, statuses, end) >= 0
  claim every at in 0..end {
    if statuses[at] != :in_doubt { bins[at].unread <= undoubted(bins, statuses, end) }
  }

  if end > 0 { each_is_undoubted(bins, statuses, end - 1) }
}

// ## Counts that match leave a group as it was

proof fn kinds_are_in_order(bins: [Bin], disks: Disks, at: Int) {
  require disks is :due | :in_being_at(_)
  claim disks_in(bins, :read_here, at)
    <= disks_in(bins, :due, at)
    <= disks_in(bins, disks, at)
    <= disks_in(bins, :all_scanned, at)
}

proof fn none_are_missed(bins: [Bin], disks: Disks, group: Int, end: Int) {
  require is_tree(bins) and 0 <= end <= group < bins.size and disks is :due | :in_being_at(_)
  require every at, bin in bins {
    every handoff in bin.handoffs {
      if handoff.counted is some(counted) { counted == disks_in(bins, :all_scanned, at) }
    }
  }

  decreases end
  claim arrived(bins, disks, group, end) == gathered(bins, disks, group, end)
  claim if end == group {
    every done: Size {
      left(bins, disks, group, done) == disks_in(bins, disks, group)
    }
  }

  gathers_all(bins, disks, group)
  kinds_are_in_order(bins, disks, group)
  if end > 0 {
    none_are_missed(bins, disks, group, end - 1)
    none_are_missed(bins, disks, end - 1, end - 1)
    gathers_one_more(bins, disks, group, end - 1)
  }
}

// ## A conflict spreads to the whole load

proof fn conflict_puts_the_load_in_doubt(load: Load, at: Size, nth: Size) {
  require load.count(at, nth) is some(count) and count.is_conflict(load.has_enough_strays())
  claim if load.assess() returns found {
    every status in found.statuses { status == :in_doubt }
  }

  prove if load.assess() returns found {
    any listed in found.discrepancies { listed.is_conflict }
  }

  prove every other in 0..load.bins.size { went_into(load.bins, other, load.bins.size - 1) } by {
    all_go_into_the_last(load.bins, other)
  }
}

// ## A surplus is never forgotten

proof fn no_more_are_left(bins: [Bin], disks: Disks, group: Int, end: Int) {
  require is_tree(bins) and 0 <= end <= group < bins.size
  decreases end
  claim arrived(bins, disks, group, end) <= gathered(bins, disks, group, end)
  claim if end == group {
    arrived(bins, disks, group, end) <= disks_in(bins, disks, group)
  }

  gathers_all(bins, disks, group)
  if end > 0 {
    no_more_are_left(bins, disks, group, end - 1)
    no_more_are_left(bins, disks, end - 1, end - 1)
    gathers_one_more(bins, disks, group, end - 1)
  }
}

// The strangers in the bin at `at`, after its last handoff.
spec fn strangers_in(bins: [Bin], at: Int) -> Int {
  bin = bins.get(at) else return 0
  strangers_after(bins, at, bin.handoffs.size, strangers_brought(bins, at, at))
}

proof fn strangers_stay(bins: [Bin], at: Int, done: Int, later: Int, brought: Int) {
  require 0 <= at < bins.size and 0 <= done <= later <= bins[at].handoffs.size
  decreases later
  claim strangers_after(bins, at, done, brought) <= strangers_after(bins, at, later, brought)

  if done < later { strangers_stay(bins, at, done, later - 1, brought) }
}

proof fn strangers_are_brought(bins: [Bin], group: Int, end: Int) {
  require 0 <= end <= bins.size
  decreases end
  claim strangers_brought(bins, group, end) >= 0
  claim every at in 0..end {
    if is_source(bins, at, group) {
      strangers_in(bins, at) <= strangers_brought(bins, group, end)
    }
  }

  if end > 0 {
    strangers_are_brought(bins, group, end - 1)
    strangers_are_brought(bins, end - 1, end - 1)
    brought = strangers_brought(bins, end - 1, end - 1)
    strangers_stay(bins, end - 1, 0, bins[end - 1].handoffs.size, brought)
  }
}

proof fn strangers_reach_the_last(bins: [Bin], at: Int) {
  require is_tree(bins) and 0 <= at < bins.size
  decreases bins.size - at
  claim strangers_in(bins, at) <= strangers_in(bins, bins.size - 1)

  if bins[at].merged_into is some(into) {
    strangers_reach_the_last(bins, into)
    strangers_are_brought(bins, into, into)
    strangers_stay(bins, into, 0, bins[into].handoffs.size, strangers_brought(bins, into, into))
  }
}

// ## The strangers at a handoff were all counted by then

proof fn strangers_join(bins: [Bin], time: Int, at: Int, done: Int, later: Int) {
  require 0 <= at < bins.size and 0 <= done <= later <= bins[at].handoffs.size
  decreases later
  claim joined_by(bins, time, at, later) >= 0
  claim if every nth in 0..done { bins[at].handoffs[nth].count_id <= time } {
    strangers_after(bins, at, done, strangers_brought(bins, at, at))
      <= strangers_brought(bins, at, at) + joined_by(bins, time, at, later)
  }

  if later > 0 {
    strangers_join(bins, time, at, min(done, later - 1), later - 1)
  }
}

proof fn more_bins_add_strangers(bins: [Bin], time: Int, end: Int, later: Int) {
  require 0 <= end <= later <= bins.size
  decreases later
  claim strangers_by(bins, time, end) <= strangers_by(bins, time, later)

  if end < later { more_bins_add_strangers(bins, time, end, later - 1) }
}

// The strangers that the first `end` bins brought to those of `group`'s bins from `start` on.
spec fn on_the_way(bins: [Bin], group: Int, end: Int, start: Int) -> Int {
  decreases group + 1 - start
  claim if end == 0 { result == 0 }

  if start > group { return 0 }
  here = if went_into(bins, start, group) { strangers_brought(bins, start, end) } else { 0 }
  here + on_the_way(bins, group, end, start + 1)
}

proof fn one_more_is_on_the_way(bins: [Bin], group: Int, at: Int, into: Int, start: Int) {
  require 0 <= at < bins.size and is_source(bins, at, into)
  decreases group + 1 - start
  claim on_the_way(bins, group, at + 1, start)
    == on_the_way(bins, group, at, start)
      + if into >= start and went_into(bins, into, group) { strangers_in(bins, at) } else { 0 }

  if start <= group { one_more_is_on_the_way(bins, group, at, into, start + 1) }
}

proof fn those_on_the_way_have_joined(bins: [Bin], time: Int, group: Int, end: Int) {
  require is_tree(bins) and 0 <= end <= group < bins.size
  require every at in 0..group {
    if went_into(bins, at, group) {
      every handoff in bins[at].handoffs { handoff.count_id <= time }
    }
  }

  decreases end
  claim on_the_way(bins, group, end, end) <= strangers_by(bins, time, end)

  if end > 0 and bins[end - 1].merged_into is some(into) {
    those_on_the_way_have_joined(bins, time, group, end - 1)
    one_more_is_on_the_way(bins, group, end - 1, into, end)
    strangers_join(bins, time, end - 1, bins[end - 1].handoffs.size, bins[end - 1].handoffs.size)
  }
}

// ## A loss is noticed
// Counts that aren't too low never leave fewer disks than there really are. After a loss they leave
// more, in each bin from there on, until one comes up short. The report does, if no handoff has.

proof fn counts_leave_enough(bins: [Bin], truth: Truth, disks: Disks, group: Int, end: Int) {
  require truth.is_only_losses(bins) and truth.is_never_undercounted(bins)
  require 0 <= end <= group < bins.size and disks is :due | :in_being_at(_)
  decreases end
  claim arrived(bins, disks, group, end) >= truth.put_in(bins, group, end)
  claim every at in 0..end {
    if is_source(bins, at, group)
        and left(bins, disks, at, bins[at].handoffs.size) > truth.held_at_end(bins, at) {
      arrived(bins, disks, group, end) > truth.put_in(bins, group, end)
    }
  }

  claim if end == group {
    every done in 0..=bins[group].handoffs.size {
      left(bins, disks, group, done) >= truth.held(group, done)
    }
  }

  if end > 0 {
    counts_leave_enough(bins, truth, disks, group, end - 1)
    counts_leave_enough(bins, truth, disks, end - 1, end - 1)
  }
}

spec fn Load.is_short(self, at: Int) -> Bool {
  @bins.get(at) is some(bin)
    and any nth in 0..=bin.handoffs.size { @count(at, nth) is some(count) and count.missing() > 0 }
}

proof fn only_short_counts_lower(load: Load, at: Int, done: Int) {
  require 0 <= at < load.bins.size and 0 <= done <= load.bins[at].handoffs.size
  require not load.is_short(at)
  decreases done
  claim left(load.bins, :due, at, done) == arrived(load.bins, :due, at, at)

  if done > 0 { only_short_counts_lower(load, at, done - 1) }
}

proof fn goes_on(bins: [Bin], at: Int, by_way_of: Int, group: Int) {
  require went_into(bins, at, by_way_of) and went_into(bins, by_way_of, group)
  claim went_into(bins, at, group)
}

proof fn loss_is_noticed(load: Load, truth: Truth, loser: Int) {
  require truth.is_only_losses(load.bins) and truth.is_never_undercounted(load.bins)
  require truth.is_reported(load) and 0 <= loser < load.bins.size
  require truth.held_at_end(load.bins, loser) < arrived(load.bins, :due, loser, loser)
  decreases load.bins.size - loser
  claim every at in 0..load.bins.size {
    if went_into(load.bins, at, loser) {
      any group in 0..load.bins.size { went_into(load.bins, at, group) and load.is_short(group) }
    }
  }

  if not load.is_short(loser) {
    only_short_counts_lower(load, loser, load.bins[loser].handoffs.size)
    if load.bins[loser].merged_into is some(into) {
      counts_leave_enough(load.bins, truth, :due, into, into)
      loss_is_noticed(load, truth, into)
      prove every at in 0..load.bins.size {
        if went_into(load.bins, at, loser) { went_into(load.bins, at, into) }
      } by {
        goes_on(load.bins, at, loser, into)
      }
    }
  }
}
