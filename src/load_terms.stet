// The terms that load.stet's claims use. They're worked out from the records alone, and call none
// of the code that they judge. None of this is built.
part of load

// Whether the disks that were scanned into the bin at `at` belong in `group`, or once did.
pub spec fn went_into(bins: [Bin], at: Int, group: Int) -> Bool {
  decreases bins.size - at
  claim if result { at <= group }

  at == group
    or (bins.get(at)?.merged_into is some(into)
      and at < into < bins.size
      and went_into(bins, into, group))
}

spec fn is_source(bins: [Bin], at: Int, group: Int) -> Bool {
  bins.get(at)?.merged_into is some(into) and into == group
}

// A disk is due at every count of its bin, unless it was read in another load. Then it may
// still be there, but only at a count that came before it was shredded.
pub type Disks = all_scanned | in_being_at(Int) | due | read_here | unread

spec fn Bin.own(self, disks: Disks) -> Int {
  match disks {
    :all_scanned => @read_here + @read_elsewhere.size + @unread
    :in_being_at(count_id) => @read_here + @unread + @read_elsewhere.count(id => id > count_id)
    :due => @read_here + @unread
    :read_here => @read_here
    :unread => @unread
  }
}

// How many such disks were scanned into `group`, or into the bins that went into it.
pub spec fn disks_in(bins: [Bin], disks: Disks, group: Int) -> Int {
  opaque

  claim result >= 0

  range_list(0, bins.size).sum(at => {
    if bins.get(at) is some(bin) and went_into(bins, at, group) { bin.own(disks) } else { 0 }
  })
}

// ## What the counts leave of a group

// A count is taken at its word if it's short, but the `read` disks are known to have been there.
spec fn after_count(disks: Int, counted: Int, read: Int) -> Int { min(disks, max(counted, read)) }

// The same for each of a bin's first `done` handoffs that hasn't been struck.
spec fn Bin.after_handoffs(self, disks: Int, done: Int, read: Int) -> Int {
  claim result <= disks
  claim result == disks
    or any handoff in @handoffs { handoff.counted is some(counted) and counted < disks }

  if not (0 < done <= @handoffs.size) { return disks }
  so_far = @after_handoffs(disks, done - 1, read)
  if @handoffs[done - 1].counted is some(counted) {
    after_count(so_far, counted, read)
  } else {
    so_far
  }
}

// The disks that were scanned into `group`, and what was left of its sources among the first `end`
// bins.
spec fn arrived(bins: [Bin], disks: Disks, group: Int, end: Int) -> Int {
  decreases end

  bin = bins.get(group) else return 0
  if not (0 < end <= bins.size) { return bin.own(disks) }
  (at, source) = (end - 1, bins[end - 1])
  if not is_source(bins, at, group) { return arrived(bins, disks, group, at) }
  arrived(bins, disks, group, at) + source.after_handoffs(
    arrived(bins, disks, at, at),
    source.handoffs.size,
    disks_in(bins, :read_here, at),
  )
}

// How many such disks are left in the bin at `at`, after its first `done` handoffs.
spec fn left(bins: [Bin], disks: Disks, at: Int, done: Int) -> Int {
  bin = bins.get(at) else return 0
  bin.after_handoffs(arrived(bins, disks, at, at), done, disks_in(bins, :read_here, at))
}

spec fn unread_left(bins: [Bin], at: Int) -> Int {
  bin = bins.get(at) else return 0
  left(bins, :due, at, bin.handoffs.size) - disks_in(bins, :read_here, at)
}

// The disks that are due in this load, and that no count has missed.
spec fn Load.accounted_for(self) -> Int {
  last = @bins.size - 1
  handed_on = left(@bins, :due, last, @bins[last].handoffs.size)
  report = @report else return handed_on
  after_count(handed_on, report.total - report.strays, disks_in(@bins, :read_here, last))
}

// ## Strangers
// These are the disks that it takes to explain the handoffs that were too high. One can explain any
// number of counts of its own bin, but it can't be in two bins at once.

// `brought` came with the bin's sources.
spec fn strangers_after(bins: [Bin], at: Int, done: Int, brought: Int) -> Int {
  bin = bins.get(at) else return brought
  if not (0 < done <= bin.handoffs.size) { return brought }
  so_far = strangers_after(bins, at, done - 1, brought)
  handoff = bin.handoffs[done - 1]
  counted = handoff.counted else return so_far
  max(so_far, counted - left(bins, :in_being_at(handoff.count_id), at, done - 1))
}

// Those that came into `group` with its sources among the first `end` bins.
spec fn strangers_brought(bins: [Bin], group: Int, end: Int) -> Int {
  decreases end

  if not (0 < end <= bins.size) { return 0 }
  at = end - 1
  if not is_source(bins, at, group) { return strangers_brought(bins, group, at) }
  strangers_brought(bins, group, at)
    + strangers_after(bins, at, bins[at].handoffs.size, strangers_brought(bins, at, at))
}

// Those that were first counted at one of a bin's first `done` handoffs, no later than `time`.
spec fn joined_by(bins: [Bin], time: Int, at: Int, done: Int) -> Int {
  handoff = bins.get(at)?.handoffs.get(done - 1) else return 0
  brought = strangers_brought(bins, at, at)
  joined = strangers_after(bins, at, done, brought) - strangers_after(bins, at, done - 1, brought)
  joined_by(bins, time, at, done - 1) + if handoff.count_id <= time { joined } else { 0 }
}

// The same for all the handoffs of the first `end` bins.
spec fn strangers_by(bins: [Bin], time: Int, end: Int) -> Int {
  bin = bins.get(end - 1) else return 0
  strangers_by(bins, time, end - 1) + joined_by(bins, time, end - 1, bin.handoffs.size)
}

// The strays that could have been at the count with this id: all but those that an earlier report
// read, and those scanned in after it.
spec fn Report.strays_at(self, time: Int) -> Int {
  @strays - @strays_already_shredded - @strays_scanned_after.count(id => id >= time)
}

// Whether the contractor read as many strays as there were strangers, in all and at every time.
spec fn Load.has_enough_strays(self) -> Bool {
  last = @bins.size - 1
  brought = strangers_brought(@bins, last, last)
  @report is some(report)
    and strangers_after(@bins, last, @bins[last].handoffs.size, brought)
      <= report.strays - report.strays_already_shredded
    and every time: Int {
      strangers_by(@bins, time, @bins.size) <= report.strays_at(time)
    }
}

// ## One count

// `expected` and `due` are what earlier counts left of its group, and `read` of those were read.
spec data Count {
  id: Int,
  is_handoff: Bool,
  counted: Int,
  expected: Int,
  due: Int,
  read: Int,
  read_twice: Int = 0,
}

// A bin's counts are its handoffs, and then its report. It's none if it has been struck.
spec fn Load.count(self, at: Int, nth: Int) -> Count? {
  bin = try @bins.get(at)
  (due, read) = (left(@bins, :due, at, nth), disks_in(@bins, :read_here, at))
  if bin.handoffs.get(nth) is some(handoff) {
    counted = try handoff.counted
    expected = left(@bins, :in_being_at(handoff.count_id), at, nth)
    return Count { id: handoff.count_id, is_handoff: true, counted, expected, due, read }
  }

  if at != @bins.size - 1 or nth != bin.handoffs.size { return none }
  report = try @report
  counted = report.total - report.strays
  Count {
    id: report.count_id,
    is_handoff: false,
    counted,
    expected: due,
    due,
    read,
    read_twice: report.read_twice,
  }
}

spec fn Count.missing(self) -> Int { @due - after_count(@due, @counted, @read) }

spec fn Count.is_conflict(self, has_enough_strays: Bool) -> Bool {
  @counted < @read
    or @read_twice > 0
    or (@counted > @expected and not (@is_handoff and has_enough_strays))
}

// Whether that count is short, or in conflict with the other records.
spec fn Load.is_amiss(self, at: Int, nth: Int) -> Bool {
  @count(at, nth) is some(count)
    and (count.missing() > 0 or count.is_conflict(@has_enough_strays()))
}

// Whether `found` is about that count, and is right in all that it says of it.
spec fn Load.describes(
  self,
  found: Discrepancy,
  at: Int,
  nth: Int,
  has_enough_strays: Bool,
) -> Bool {
  opaque

  @count(at, nth) is some(count)
    and found.bin == at
    and found.count_id == count.id
    and found.is_conflict == count.is_conflict(has_enough_strays)
    and found.finding.expected == count.expected
    and found.finding.missing == count.missing()
    and found.finding.surplus == max(count.counted - count.expected, 0)
    and found.finding.undercount == max(count.read - count.counted, 0)
    and found.finding.read_twice == count.read_twice
}

// ## Totals of an assessment

spec fn missing_in(counts: [Discrepancy]) -> Int { counts.sum(count => count.finding.missing) }

// How many unread disks of the first `end` bins are waiting or certified.
spec fn undoubted(bins: [Bin], statuses: [Status], end: Int) -> Int {
  if not (0 < end <= bins.size) { return 0 }
  is_undoubted = statuses.get(end - 1) is not some(:in_doubt)
  undoubted(bins, statuses, end - 1) + if is_undoubted { bins[end - 1].unread } else { 0 }
}
