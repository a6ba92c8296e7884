// Works out where an auditor should look for the cause of a discrepancy.
import ./load { Assessment, Discrepancy, Load }

// The ids of the bins in which it could have happened, and of the handoffs around that time.
pub data Trail { bin_ids: List<Int> = [], handoff_ids: List<Int> = [] }

// A disk that a count missed was lost after the last count of the bin that it was in. So the trail
// goes back from the discrepancy, along each merged bin, as far as a count.
pub fn follow(load: Load, found: Assessment, discrepancy: Discrepancy) -> Trail {
  start = load.group_of(discrepancy)
  can_narrow = are_counts_telling(load, found)

  var trail = Trail {}
  var reaches_opening = List.filled(load.bins.size, false)
  for at, bin in reverse load.bins {
    is_reached = bin.merged_into is some(into) and reaches_opening[into]
    could_lose_a_disk = found.piles[at].unread > 0 or not can_narrow
    if at != start and not (is_reached and could_lose_a_disk) { continue }

    trail.bin_ids.push(bin.id)
    reaches_opening[at] = true
    for handoff in reverse bin.handoffs {
      if handoff.count_id > discrepancy.count_id and not discrepancy.is_conflict { continue }
      trail.handoff_ids.push(handoff.count_id)
      if can_narrow and handoff.counted is not none and handoff.count_id != discrepancy.count_id {
        reaches_opening[at] = false
        break
      }
    }
  }

  trail.bin_ids.sort()
  trail.handoff_ids.sort()
  trail
}

// If disks have moved between loads, or a count is false, one that matched may have hidden a loss.
fn are_counts_telling(load: Load, found: Assessment) -> Bool {
  (load.report?.strays else 0) == 0
    and load.bins.all(bin => bin.read_elsewhere == 0)
    and not found.discrepancies.any(discrepancy => discrepancy.is_conflict)
}
