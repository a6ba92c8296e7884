// Works out what became of the disks in a load, which is a bin and all the bins that were merged
// into it. It reaches no database, and needs only the number of disks of each kind in each bin.

part load_proofs, load_rules, load_terms

import json { Json }
import sql { Row }
import ./pile { Finding, Pile, later_than }

pub type Status = waiting | in_doubt | destroyed
pub Status is Json
pub Status is Row

// `counted` is none if an auditor has struck the count.
pub data Handoff { count_id: Int, counted: Size? }

// These are the disks that were scanned into this very bin. See `Pile` for their kinds. Counts' ids
// serve as a clock, so a disk that was read elsewhere is given as the id of the report on that bin.
pub data Bin {
  id: Int,
  merged_into: Size? = none,  // a position in the load
  read_here: Size = 0,
  read_elsewhere: List<Int> = [],
  unread: Size = 0,
  handoffs: List<Handoff> = [],
}

// Strays are the disks that the contractor read, but that weren't scanned into this load.
pub data Report {
  count_id: Int,
  total: Size,
  strays: Size = 0,
  // How many of them are disks of ours that an earlier report read, and so explain no handoff.
  strays_already_shredded: Size = 0,
  // For each other stray that's one of our disks, the id of the last count before it was scanned
  // in.
  strays_scanned_after: List<Int> = [],
  // How many of the load's own disks are in more than one report, of whatever bins.
  read_twice: Size = 0,
} where strays_already_shredded + strays_scanned_after.size <= strays <= total

// The strays that could have been at one of the load's handoffs.
fn Report.possible_strangers(self) -> Int { @strays - @strays_already_shredded }

// Each bin comes before the one that it was merged into, so the last is the one to be shredded.
pub data Load { bins: List<Bin>, report: Report? = none } where is_tree(bins)

fn is_tree(bins: [Bin]) -> Bool {
  bins.size > 0 and every at in 0..bins.size {
    if bins[at].merged_into is some(into) { at < into < bins.size } else { at == bins.size - 1 }
  }
}

pub fn Load.last(self) -> Size { @bins.size - 1 }

// A count that an auditor has to look into. It's a conflict if lost disks alone can't explain it.
pub data Discrepancy {
  count_id: Int,
  bin: Size,
  finding: Finding,
  is_conflict: Bool,
  new_strangers: Size = 0,  // how many more it takes to explain this handoff than the earlier ones
}

// The bin whose disks a discrepancy puts in doubt. After a conflict, the expected numbers are
// unsure, and a stranger could stand in for any disk that it was merged with.
pub fn Load.group_of(self, discrepancy: Discrepancy) -> Size {
  // The claims on `assess` call this, so they wouldn't notice if it changed.
  claim result == if discrepancy.is_conflict { @bins.size - 1 } else { discrepancy.bin }

  if discrepancy.is_conflict { @last() } else { discrepancy.bin }
}

pub data Assessment {
  piles: List<Pile>,  // each bin's, after its last count
  discrepancies: List<Discrepancy>,
  statuses: List<Status>,  // of the unread disks that were scanned into each bin
}

pub fn Assessment.discrepancy(self, count_id: Int) -> Discrepancy {
  @discrepancies.first_where(discrepancy => discrepancy.count_id == count_id)
    else panic("the id comes from the saved findings of the same records")
}

pub fn Load.assess(self) -> Assessment {
  // Each count that's short or in conflict is listed, with its own bin and the right numbers.
  claim every at, bin in @bins {
    every nth in 0..=bin.handoffs.size {
      if @is_amiss(at, nth) {
        any found in result.discrepancies { @describes(found, at, nth, @has_enough_strays()) }
      }
    }
  }

  // Nothing else is listed.
  claim every found in result.discrepancies {
    any nth: Size {
      @is_amiss(found.bin, nth) and @describes(found, found.bin, nth, @has_enough_strays())
    }
  }

  // A discrepancy puts its whole group in doubt, and nothing else does.
  claim result.statuses.size == @bins.size
  claim every at in 0..@bins.size {
    (result.statuses[at] == :in_doubt)
      == any found in result.discrepancies { went_into(@bins, at, @group_of(found)) }
  }

  // The other disks are certified once the load has been shredded, and not before.
  claim every status in result.statuses {
    if status != :in_doubt { (status == :destroyed) == (@report is not none) }
  }

  // The number missing is the disks that should have been shredded here, less those that were.
  claim if @report is some(report) and not result.discrepancies.any(found => found.is_conflict) {
    missing_in(result.discrepancies)
      == @bins.sum(bin => bin.read_here + bin.unread) - (report.total - report.strays)
  }

  // At any time, and even in a conflict, it's the disks that are due and that some count missed.
  claim missing_in(result.discrepancies)
    == @bins.sum(bin => bin.read_here + bin.unread) - @accounted_for()

  // There are at least as many disks in doubt as are missing.
  claim missing_in(result.discrepancies)
    <= @bins.sum(bin => bin.unread) - undoubted(@bins, result.statuses, @bins.size)

  // Whatever the handoffs say, no more disks are certified unread than were shredded unread.
  claim if @report is some(report) {
    undoubted(@bins, result.statuses, @bins.size)
      <= max(report.total - report.strays - @bins.sum(bin => bin.read_here), 0)
  }

  // A group's number in doubt is the number of its disks that were never read.
  claim result.piles.size == @bins.size
  claim every group, pile in result.piles {
    pile.unread + pile.missing == disks_in(@bins, :unread, group)
  }

  // A trail asks how many unread disks each merged bin had left to lose.
  claim every at in 0..@bins.size - 1 { result.piles[at].unread == unread_left(@bins, at) }

  (piles, discrepancies) = @reconcile()
  statuses = @statuses(discrepancies)

  prove every at in 0..@bins.size {
    went_into(@bins, at, at) and went_into(@bins, at, @last())
  } by {
    all_go_into_the_last(@bins, at)
  }

  // An undoubted bin lost nothing, even at a conflict, since a conflict's group is every bin.
  prove every at in 0..@bins.size {
    if statuses[at] != :in_doubt { not has_loss(discrepancies, at) }
  }

  proof undoubted_are_poured_on(@bins, piles, statuses, @last())
  Assessment { piles, discrepancies, statuses }
}

// Returns each bin's pile after its last count, and the counts that have to be looked into.
fn Load.reconcile(self) -> (List<Pile>, List<Discrepancy>) {
  claim result.0.size == @bins.size
  claim every at, pile in result.0 { pile.unread + pile.missing == disks_in(@bins, :unread, at) }
  claim every at in 0..@last() { result.0[at].unread == unread_left(@bins, at) }
  claim result.0[@last()].unread + missing_in(result.1) == @bins.sum(bin => bin.unread)
  claim missing_in(result.1) == @bins.sum(bin => bin.read_here + bin.unread) - @accounted_for()
  claim every at in 0..@bins.size { has_loss(result.1, at) or is_whole(@bins, result.0, at) }
  claim if @report is some(report) {
    result.0[@last()].unread
      <= max(report.total - report.strays - @bins.sum(bin => bin.read_here), 0)
  }

  claim if @report is some(report) and not result.1.any(found => found.is_conflict) {
    missing_in(result.1)
      == @bins.sum(bin => bin.read_here + bin.unread) - (report.total - report.strays)
  }

  claim every at, bin in @bins {
    every nth in 0..=bin.handoffs.size {
      if @is_amiss(at, nth) {
        any found in result.1 { @describes(found, at, nth, @has_enough_strays()) }
      }
    }
  }

  claim every found in result.1 {
    (found.is_conflict or found.finding.missing > 0)
      and any nth: Size { @describes(found, found.bin, nth, @has_enough_strays()) }
  }

  var (piles, counts) = @count_handoffs()
  report = @report else return (piles, worth_a_look(counts))

  has_enough =
    piles[@last()].strangers <= report.possible_strangers() and report.has_strays_in_time(counts)
  prove @has_enough_strays() == has_enough
  if has_enough { counts = @with_surpluses_explained(counts) }
  finding = piles[@last()].shred(report.count_id, report.total - report.strays)
  counts.push(judge(report.count_id, @last(), Finding { ..finding, read_twice: report.read_twice }))
  prove @describes(
    counts[counts.size - 1],
    @last(),
    @bins[@last()].handoffs.size,
    @has_enough_strays(),
  )
  prove every found in counts {
    any nth: Size { @describes(found, found.bin, nth, @has_enough_strays()) }
  }

  prove every at, bin in @bins {
    @has_handoffs_of(counts, at, bin.handoffs.size, @has_enough_strays())
  }

  (piles, worth_a_look(counts))
}

// Takes each bin through its handoffs, and pours it into the next.
fn Load.count_handoffs(self) -> (List<Pile>, List<Discrepancy>) {
  claim result.0.size == @bins.size
  claim every at, bin in @bins { has_numbers_of(result.0[at], @bins, at, bin.handoffs.size) }
  claim every at in 0..@bins.size { has_loss(result.1, at) or is_whole(@bins, result.0, at) }
  claim result.0[@last()].read_here == @bins.sum(bin => bin.read_here)
  claim result.0[@last()].unread + missing_in(result.1) == @bins.sum(bin => bin.unread)
  claim every found in result.1 { @is_of_a_handoff(found, false) }
  claim every at, bin in @bins { @has_handoffs_of(result.1, at, bin.handoffs.size, false) }
  claim every time: Int {
    needed_by(result.1, time) == strangers_by(@bins, time, @bins.size)
  }

  var arriving = @own_piles()
  var piles = List<Pile>(), counts = List<Discrepancy>()
  for at in 0..@bins.size {
    invariant piles.size == at and arriving.size == @bins.size
    invariant arriving.sum(pile => pile.read_here)
        + (if at == @bins.size { piles[at - 1].read_here } else { 0 })
      == @bins.sum(each_bin => each_bin.read_here)
    invariant arriving.sum(pile => pile.unread)
        + (if at == @bins.size { piles[at - 1].unread } else { 0 })
        + missing_in(counts)
      == @bins.sum(each_bin => each_bin.unread)
    invariant every done in 0..at { arriving[done] == Pile {} }
    invariant every done in 0..at { has_loss(counts, done) or is_whole(@bins, piles, done) }
    invariant every later in at..@bins.size {
      arriving[later].unread == @bins[later].unread + poured_into(@bins, piles, later)
    }

    invariant every done in 0..at {
      has_numbers_of(piles[done], @bins, done, @bins[done].handoffs.size)
    }

    invariant every later in at..@bins.size { has_gathered(arriving[later], @bins, later, at) }
    invariant every found in counts { @is_of_a_handoff(found, false) }
    invariant every done in 0..at {
      @has_handoffs_of(counts, done, @bins[done].handoffs.size, false)
    }

    invariant every time: Int { needed_by(counts, time) == strangers_by(@bins, time, at) }

    var pile = replace(edit arriving[at], Pile {})
    counts.append(@count_bin(edit pile, at))
    @pour_on(pile, at, edit arriving)
    pile.read_elsewhere = []  // A long chain of merges would keep a copy for each bin.
    spec earlier = piles
    piles.push(pile)
    prove every done in 0..=at { piles[..done] == earlier[..done] }
    prove piles[..at] == earlier
  }

  (piles, counts)
}

// The disks that were scanned into each bin.
fn Load.own_piles(self) -> List<Pile> {
  claim every at, pile in result { has_gathered(pile, @bins, at, 0) } by {
    gathers_all(@bins, :unread, at)
    gathers_all(@bins, :read_here, at)
  }

  @bins.map(bin => {
    Pile { read_here: bin.read_here, read_elsewhere: bin.read_elsewhere, unread: bin.unread }
  })
}

fn Load.count_bin(self, edit pile: Pile, at: Size) -> List<Discrepancy> {
  proved require at < @bins.size and has_gathered(pile, @bins, at, at)
  claim is_pile_of(pile, @bins, at, @bins[at].handoffs.size)
  claim pile.read_here == old pile.read_here
  claim pile.unread + missing_in(result) == old pile.unread
  claim has_loss(result, at) or pile.unread == old pile.unread
  claim every found in result { @is_of_a_handoff(found, false) }
  claim @has_handoffs_of(result, at, @bins[at].handoffs.size, false)
  claim every time: Int {
    needed_by(result, time) == joined_by(@bins, time, at, @bins[at].handoffs.size)
  }

  proof gathers_all(@bins, :unread, at)
  proof gathers_all(@bins, :read_here, at)

  var counts = List<Discrepancy>()
  for done, handoff in @bins[at].handoffs {
    invariant is_pile_of(pile, @bins, at, done)
    invariant every found in counts { @is_of_a_handoff(found, false) }
    invariant @has_handoffs_of(counts, at, done, false)
    invariant every time: Int { needed_by(counts, time) == joined_by(@bins, time, at, done) }

    strangers = pile.strangers
    finding = pile.count(handoff.count_id, handoff.counted else continue)
    counts.push(judge(handoff.count_id, at, finding, new_strangers: pile.strangers - strangers))
    prove @describes(counts[counts.size - 1], at, done, false)
  }

  counts
}

// Adds the pile of the bin at `at` to that of the bin that it was merged into, if any.
fn Load.pour_on(self, pile: Pile, at: Size, edit arriving: List<Pile>) {
  proved require at < @bins.size and arriving.size == @bins.size
  proved require is_pile_of(pile, @bins, at, @bins[at].handoffs.size)
  proved require every later in at + 1..@bins.size {
    has_gathered(arriving[later], @bins, later, at)
  }

  claim arriving.size == @bins.size
  claim every later in at + 1..@bins.size {
    has_gathered(arriving[later], @bins, later, at + 1)
  } by {
    gathers_one_more(@bins, :unread, later, at)

    // The disks that were read are gathered in the same way.
    gathers_one_more(@bins, :read_here, later, at)
  }

  if @bins[at].merged_into is some(into) { arriving[into].pour_in(pile) }
}

// Whether each stranger can be a different stray, that had been scanned in by its first count.
fn Report.has_strays_in_time(self, counts: [Discrepancy]) -> Bool {
  claim result == every time: Int { needed_by(counts, time) <= @strays_at(time) }

  scans = @strays_scanned_after.sorted()
  in_order = counts.sorted_by(count => count.count_id)
  var needed = 0
  for at, count in in_order {
    invariant needed == in_order[..at].sum(done => done.new_strangers)
    invariant every time: Int { needed_by(in_order[..at], time) <= @strays_at(time) }

    needed += count.new_strangers
    too_late = scans.size - scans.partition_point(id => id < count.count_id)
    prove too_late == scans.count(id => id >= count.count_id)
    prove @possible_strangers() - too_late == @strays_at(count.count_id)
    prove every done in in_order[..at + 1] { done.count_id <= count.count_id }
    prove needed == needed_by(in_order[..at + 1], count.count_id)
    if needed > @possible_strangers() - too_late { return false }
  }

  true
}

// For when the contractor has read enough strays to account for every handoff that was too high.
fn Load.with_surpluses_explained(self, counts: [Discrepancy]) -> List<Discrepancy> {
  proved require every found in counts { @is_of_a_handoff(found, false) }
  proved require every at, bin in @bins { @has_handoffs_of(counts, at, bin.handoffs.size, false) }
  claim every found in result { @is_of_a_handoff(found, true) }
  claim every at, bin in @bins { @has_handoffs_of(result, at, bin.handoffs.size, true) }
  claim missing_in(result) == missing_in(counts)
  claim every at: Int { has_loss(result, at) == has_loss(counts, at) }

  counts.map(count => Discrepancy { ..count, is_conflict: count.finding.undercount > 0 })
}

fn worth_a_look(counts: [Discrepancy]) -> List<Discrepancy> {
  claim missing_in(result) == missing_in(counts)
  claim every at: Int { has_loss(result, at) == has_loss(counts, at) }

  counts.filter(count => count.is_conflict or count.finding.missing > 0)
}

fn judge(count_id: Int, bin: Size, finding: Finding, new_strangers: Size = 0) -> Discrepancy {
  is_conflict = finding.surplus > 0 or finding.undercount > 0 or finding.read_twice > 0
  Discrepancy { count_id, bin, finding, is_conflict, new_strangers }
}

fn Load.statuses(self, discrepancies: [Discrepancy]) -> List<Status> {
  claim result.size == @bins.size
  claim every at in 0..@bins.size {
    (result[at] == :in_doubt)
      == any found in discrepancies { went_into(@bins, at, @group_of(found)) }
  }

  claim every status in result {
    if status != :in_doubt { (status == :destroyed) == (@report is not none) }
  }

  groups = discrepancies.map(discrepancy => @group_of(discrepancy))
  otherwise: Status = if @report is none { :waiting } else { :destroyed }
  @bins_within(groups).map(is_doubted => if is_doubted { Status.in_doubt } else { otherwise })
}

// Says of each bin whether it's one of `groups`, or its disks went into one of them.
pub fn Load.bins_within(self, groups: [Size]) -> List<Bool> {
  claim result.size == @bins.size
  claim every at in 0..@bins.size {
    result[at] == any group in groups { went_into(@bins, at, group) }
  }

  var is_within = List.filled(@bins.size, false)
  for group in groups { is_within[group] = true }

  for at, bin in reverse @bins {
    // Going backward, a bin's answer is known before those of the bins that were merged into it.
    invariant every earlier in 0..at { is_within[earlier] == groups.has(earlier) }

    // Those that have been visited have their answers.
    invariant every later in at..@bins.size {
      is_within[later] == any group in groups { went_into(@bins, later, group) }
    }

    if bin.merged_into is some(into) and is_within[into] { is_within[at] = true }
  }

  is_within
}
