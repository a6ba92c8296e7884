// What an assessment comes to for the disks' owner. load.stet's claims follow the rules a count at
// a time, so they'd share a mistake in those rules. These don't mention them. None of this is
// built.
part of load

// ## When every count matches

spec fn Load.do_counts_match(self) -> Bool {
  does_report_match = if @report is some(report) {
    report.total - report.strays == disks_in(@bins, :due, @bins.size - 1) and report.read_twice == 0
  } else {
    true
  }

  does_report_match and every at, bin in @bins {
    every handoff in bin.handoffs {
      // It found every disk, and none of them had been shredded yet.
      if handoff.counted is some(counted) {
        counted == disks_in(@bins, :all_scanned, at)
          and counted == disks_in(@bins, :in_being_at(handoff.count_id), at)
      }
    }
  }
}

// Nothing is listed, and every disk waits until it's shredded, and is then certified.
pub proof fn matching_counts_certify(load: Load) {
  require load.do_counts_match()
  claim if load.assess() returns found {
    found.discrepancies.first() is none and every status in found.statuses {
      status == if load.report is none { :waiting } else { :destroyed }
    }
  }

  prove every at in 0..load.bins.size {
    every nth: Size { not load.is_amiss(at, nth) }
  } by {
    none_are_missed(load.bins, :due, at, at)
    kinds_are_in_order(load.bins, :due, at)
    time = load.bins[at].handoffs.get(nth)?.count_id else 0
    none_are_missed(load.bins, :in_being_at(time), at, at)
  }
}

// ## When a count can't be right

// A handoff that found more of the load's disks than were still in being leaves nothing certified,
// unless the contractor read enough strays to make up the difference. Those that had been shredded
// before make up none of it.
pub proof fn too_high_a_handoff_certifies_nothing(load: Load, at: Size, nth: Size) {
  require at < load.bins.size and nth < load.bins[at].handoffs.size
  require load.bins[at].handoffs[nth].counted is some(counted)
    and counted - (load.report?.strays else 0) + (load.report?.strays_already_shredded else 0)
      > disks_in(load.bins, :in_being_at(load.bins[at].handoffs[nth].count_id), at)
  claim if load.assess() returns found {
    every status in found.statuses { status == :in_doubt }
  }

  handoffs = load.bins[at].handoffs
  no_more_are_left(load.bins, :in_being_at(handoffs[nth].count_id), at, at)
  strangers_stay(load.bins, at, nth + 1, handoffs.size, strangers_brought(load.bins, at, at))
  strangers_reach_the_last(load.bins, at)

  // So the strays are too few, which makes this handoff a conflict.
  prove not load.has_enough_strays()
  conflict_puts_the_load_in_doubt(load, at, nth)
}

// Whether that handoff's id is no lower than those before it, in its bin or one that went into it.
spec fn Load.is_in_order(self, at: Int, nth: Int) -> Bool {
  @bins.get(at)?.handoffs.get(nth) is some(handoff) and every source, bin in @bins {
    every done, earlier in bin.handoffs {
      if went_into(@bins, source, at) and (source != at or done <= nth) {
        earlier.count_id <= handoff.count_id
      }
    }
  }
}

// Only the strays that had been scanned in by then can make up the difference, however many the
// contractor read.
pub proof fn no_stray_explains_an_earlier_count(load: Load, at: Size, nth: Size) {
  require at < load.bins.size and nth < load.bins[at].handoffs.size and load.is_in_order(at, nth)
  require load.bins[at].handoffs[nth].counted is some(counted)
    and counted - (load.report?.strays_at(load.bins[at].handoffs[nth].count_id) else 0)
      > disks_in(load.bins, :in_being_at(load.bins[at].handoffs[nth].count_id), at)
  claim if load.assess() returns found {
    every status in found.statuses { status == :in_doubt }
  }

  handoffs = load.bins[at].handoffs
  time = handoffs[nth].count_id
  no_more_are_left(load.bins, :in_being_at(time), at, at)
  those_on_the_way_have_joined(load.bins, time, at, at)
  strangers_join(load.bins, time, at, nth + 1, handoffs.size)
  more_bins_add_strangers(load.bins, time, at + 1, load.bins.size)

  // So the strays are too few, which makes this handoff a conflict.
  prove not load.has_enough_strays()
  conflict_puts_the_load_in_doubt(load, at, nth)
}

// No disk is destroyed twice. If the reports say that one was, nothing of its load is certified by
// counting.
pub proof fn no_disk_is_destroyed_twice(load: Load) {
  require (load.report?.read_twice else 0) > 0
  claim if load.assess() returns found {
    every status in found.statuses { status == :in_doubt }
  }

  last = load.bins.size - 1
  conflict_puts_the_load_in_doubt(load, last, load.bins[last].handoffs.size)
}

// ## When a bin is rescanned

// A rescan is a report that read all that it counted. Whatever the handoffs say, each disk that's
// left unread is then in doubt, so none is certified, and is counted as missing just once.
pub proof fn no_disk_is_left_out_of_a_rescan(load: Load) {
  require load.report is some(rescan)
    and rescan.total - rescan.strays == load.bins.sum(bin => bin.read_here)
  claim if load.assess() returns found {
    every at, bin in load.bins {
      if bin.unread > 0 { found.statuses[at] == :in_doubt }
    }
  }

  claim if load.assess() returns found {
    missing_in(found.discrepancies) == load.bins.sum(bin => bin.unread)
  }

  if load.assess() returns found { each_is_undoubted(load.bins, found.statuses, load.bins.size) }
}

// ## Against what really happened

// For each bin, how many of its due disks it really held at each of its handoffs, and at its end.
pub spec data Truth { numbers: List<List<Int>> }

spec fn Truth.held(self, at: Int, nth: Int) -> Int { @numbers.get(at)?.get(nth) else 0 }

spec fn Truth.held_at_end(self, bins: [Bin], at: Int) -> Int {
  bin = bins.get(at) else return 0
  @held(at, bin.handoffs.size)
}

// The disks that were scanned into `group`, or really poured into it from the first `end` bins.
spec fn Truth.put_in(self, bins: [Bin], group: Int, end: Int) -> Int {
  bin = bins.get(group) else return 0
  if end <= 0 { return bin.own(:due) }
  @put_in(bins, group, end - 1)
    + if is_source(bins, end - 1, group) { @held_at_end(bins, end - 1) } else { 0 }
}

// Any disks may be lost at any time, but for those that were read. None comes back, or moves from
// one of the load's bins to another.
spec fn Truth.is_only_losses(self, bins: [Bin]) -> Bool {
  every at, bin in bins {
    disks_in(bins, :read_here, at) <= @held_at_end(bins, at)
      and every nth in 0..=bin.handoffs.size {
        @held(at, nth) <= @put_in(bins, at, at)
          and every later in nth..=bin.handoffs.size { @held(at, later) <= @held(at, nth) }
      }
  }
}

// A handoff may be too high, from a slip, a stranger, or a wish to hide a loss.
spec fn Truth.is_never_undercounted(self, bins: [Bin]) -> Bool {
  every at, bin in bins {
    every nth, handoff in bin.handoffs {
      if handoff.counted is some(counted) { counted >= @held(at, nth) }
    }
  }
}

spec fn Truth.is_never_overcounted(self, bins: [Bin]) -> Bool {
  every at, bin in bins {
    every nth, handoff in bin.handoffs {
      if handoff.counted is some(counted) { counted <= @held(at, nth) }
    }
  }
}

spec fn Truth.is_reported(self, load: Load) -> Bool {
  load.report is some(report)
    and report.total - report.strays == @held_at_end(load.bins, load.bins.size - 1)
}

// If the contractor's report is true, and no handoff is too low, every bin that lost a disk is in
// doubt, along with all that went into it.
pub proof fn no_lost_disk_is_certified(load: Load, truth: Truth, loser: Size) {
  require truth.is_only_losses(load.bins) and truth.is_never_undercounted(load.bins)
  require truth.is_reported(load)
  require loser < load.bins.size
    and truth.held_at_end(load.bins, loser) < truth.put_in(load.bins, loser, loser)
  claim if load.assess() returns found {
    every at, status in found.statuses {
      if went_into(load.bins, at, loser) { status == :in_doubt }
    }
  }

  counts_leave_enough(load.bins, truth, :due, loser, loser)
  loss_is_noticed(load, truth, loser)
  prove every at in 0..load.bins.size { went_into(load.bins, at, load.bins.size - 1) } by {
    all_go_into_the_last(load.bins, at)
  }

  prove every at, bin in load.bins {
    if load.is_short(at) {
      any nth in 0..=bin.handoffs.size { load.is_amiss(at, nth) }
    }
  }

  prove if load.assess() returns found {
    every at in 0..load.bins.size {
      if load.is_short(at) {
        any listed in found.discrepancies { listed.bin == at }
      }
    }
  }
}

// The number missing is then the number lost.
pub proof fn missing_is_the_number_lost(load: Load, truth: Truth) {
  require truth.is_only_losses(load.bins) and truth.is_never_undercounted(load.bins)
  require truth.is_reported(load)
  claim if load.assess() returns found {
    missing_in(found.discrepancies)
      == load.bins.sum(bin => bin.read_here + bin.unread)
        - truth.held_at_end(load.bins, load.bins.size - 1)
  }

  counts_leave_enough(load.bins, truth, :due, load.bins.size - 1, load.bins.size - 1)
}

// Here the handoffs count just the due disks. Those that move between loads are only tested.
pub proof fn true_counts_raise_no_conflict(load: Load, truth: Truth) {
  require truth.is_only_losses(load.bins)
  require truth.is_never_undercounted(load.bins) and truth.is_never_overcounted(load.bins)
  require load.report is none or truth.is_reported(load)
  require (load.report?.read_twice else 0) == 0
  claim if load.assess() returns found {
    every listed in found.discrepancies { not listed.is_conflict }
  }

  prove every at in 0..load.bins.size {
    every nth: Size {
      if load.count(at, nth) is some(count) { count.read <= count.counted <= count.expected }
    }
  } by {
    counts_leave_enough(load.bins, truth, :due, at, at)
    time = load.bins[at].handoffs.get(nth)?.count_id else 0
    counts_leave_enough(load.bins, truth, :in_being_at(time), at, at)
  }
}
