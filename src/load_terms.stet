// The terms that load.stet's claims use. They're worked out from the records alone, and call none
// of the code that they judge. None of this is built.
part of load

// Whether the disks that were scanned into the bin at `at` belong in `group`, or once did.
pub spec fn went_into(bins: [Bin], at: Int, group: Int) -> Bool {
  decreases bins.size - at
  claim if result { at <= group }

  at == group
    or (bins.get(at)?.merged_into is some(into)
      and at < into < bins.size
      and went_into(bins, into, group))
}

spec fn is_source(bins: [Bin], at: Int, group: Int) -> Bool {
  bins.get(at)?.merged_into is some(into) and into == group
}

// A disk is due at every count of its bin, unless it was read in another load.
pub type Disks = all_scanned | due | read_here | unread

spec fn Bin.own(self, disks: Disks) -> Int {
  match disks {
    :all_scanned => @read_here + @read_elsewhere + @unread
    :due => @read_here + @unread
    :read_here => @read_here
    :unread => @unread
  }
}

// How many such disks were scanned into `group`, or into the bins that went into it.
pub spec fn disks_in(bins: [Bin], disks: Disks, group: Int) -> Int {
  opaque

  claim result >= 0

  range_list(0, bins.size).sum(at => {
    if bins.get(at) is some(bin) and went_into(bins, at, group) { bin.own(disks) } else { 0 }
  })
}

spec fn missing_in(counts: [Discrepancy]) -> Int { counts.sum(count => count.finding.missing) }

// How many unread disks of the first `end` bins are certified.
spec fn certified_unread(bins: [Bin], statuses: [Status], end: Int) -> Int {
  if not (0 < end <= bins.size) { return 0 }
  is_certified = statuses.get(end - 1) is some(:destroyed)
  certified_unread(bins, statuses, end - 1) + if is_certified { bins[end - 1].unread } else { 0 }
}
