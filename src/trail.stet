// Works out where an auditor should look for the cause of a discrepancy.
import ./load { Assessment, Discrepancy, Handoff, Load }

// The ids of the bins in which it could have happened, and of the handoffs around that time.
pub data Trail { bin_ids: List<Int> = [], handoff_ids: List<Int> = [] }

// A disk that a count missed was lost after the last count of the bin that it was in. So the trail
// goes back from the discrepancy, along each merged bin, as far as a count.
pub fn follow(load: Load, found: Assessment, discrepancy: Discrepancy) -> Trail {
  proved require found.discrepancies.has(discrepancy)

  // It has each bin where the cause could lie, and each handoff since that bin's last count.
  claim every at in 0..load.bins.size {
    if is_suspect(load, found, discrepancy, at) {
      result.bin_ids.has(load.bins[at].id)
        and has_suspects(result.handoff_ids, load.bins[at].handoffs, discrepancy, 0)
    }
  }

  start = load.group_of(discrepancy)
  can_narrow = are_counts_telling(load, found)

  var trail = Trail {}
  var reaches_opening = List.filled(load.bins.size, false)
  for at, bin in reverse load.bins {
    invariant every done in at..load.bins.size {
      if is_suspect(load, found, discrepancy, done) {
        trail.bin_ids.has(load.bins[done].id)
          and has_suspects(trail.handoff_ids, load.bins[done].handoffs, discrepancy, 0)
          and (reaches_opening[done] or is_cleared_from(load.bins[done].handoffs, discrepancy, 0))
      }
    }

    is_reached = bin.merged_into is some(into) and reaches_opening[into]
    could_lose_a_disk = found.piles[at].unread > 0 or not can_narrow
    if at != start and not (is_reached and could_lose_a_disk) { continue }

    trail.bin_ids.push(bin.id)
    (handoff_ids, is_at_opening) = go_back(bin.handoffs, discrepancy, can_narrow)
    trail.handoff_ids.append(handoff_ids)
    reaches_opening[at] = is_at_opening
  }

  trail.bin_ids.sort()
  trail.handoff_ids.sort()
  trail
}

// The ids of one bin's handoffs that are on the trail, and whether it goes on to the bin's opening.
fn go_back(handoffs: [Handoff], discrepancy: Discrepancy, can_narrow: Bool) -> (List<Int>, Bool) {
  proved require not (can_narrow and discrepancy.is_conflict)
  claim has_suspects(result.0, handoffs, discrepancy, 0)
  claim result.1 or is_cleared_from(handoffs, discrepancy, 0)

  var ids = List<Int>()
  for handoff in reverse handoffs {
    if handoff.count_id > discrepancy.count_id and not discrepancy.is_conflict { continue }
    ids.push(handoff.count_id)
    if can_narrow and handoff.counted is not none and handoff.count_id != discrepancy.count_id {
      return (ids, false)
    }
  }

  (ids, true)
}

// If disks have moved between loads, or a count is false, one that matched may have hidden a loss.
fn are_counts_telling(load: Load, found: Assessment) -> Bool {
  (load.report?.strays else 0) == 0
    and load.bins.all(bin => bin.read_elsewhere.is_empty())
    and not found.discrepancies.any(discrepancy => discrepancy.is_conflict)
}

// ## Terms for the claims

// Whether one of these handoffs, from `start` on, stands and came before a shortfall. What was lost
// before that one would have been missed by it. Nothing narrows down a conflict.
spec fn is_cleared_from(handoffs: [Handoff], discrepancy: Discrepancy, start: Int) -> Bool {
  not discrepancy.is_conflict and any nth, handoff in handoffs {
    nth >= start and handoff.counted is not none and handoff.count_id < discrepancy.count_id
  }
}

// Whether the bin at `at` is the discrepancy's, or went into it with disks to lose and no count on
// the way.
spec fn is_suspect(load: Load, found: Assessment, discrepancy: Discrepancy, at: Int) -> Bool {
  decreases load.bins.size - at

  if discrepancy.is_conflict or at == discrepancy.bin { return true }
  load.bins.get(at)?.merged_into is some(into)
    and at < into < load.bins.size
    and (found.piles.get(at)?.unread else 0) > 0
    and not is_cleared_from(load.bins[into].handoffs, discrepancy, 0)
    and is_suspect(load, found, discrepancy, into)
}

// Whether `ids` has each handoff, from `start` on, from the last count up to the discrepancy's own.
spec fn has_suspects(
  ids: [Int],
  handoffs: [Handoff],
  discrepancy: Discrepancy,
  start: Int,
) -> Bool {
  every nth, handoff in handoffs {
    is_in_time = discrepancy.is_conflict or handoff.count_id <= discrepancy.count_id
    if nth >= start and is_in_time and not is_cleared_from(handoffs, discrepancy, nth + 1) {
      ids.has(handoff.count_id)
    }
  }
}
