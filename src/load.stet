// Works out what became of the disks in a load, which is a bin and all the bins that were merged
// into it. It reaches no database, and needs only the number of disks of each kind in each bin.

import json { Json }
import sql { Row }
import ./pile { Finding, Pile }

pub type Status = waiting | in_doubt | destroyed
pub Status is Json
pub Status is Row

// `counted` is none if an auditor has struck the count.
pub data Handoff { count_id: Int, counted: Size? }

// The numbers are of the disks that were scanned into this very bin. See `Pile` for their kinds.
pub data Bin {
  id: Int,
  merged_into: Size? = none,  // a position in the load
  read_here: Size = 0,
  read_elsewhere: Size = 0,
  unread: Size = 0,
  handoffs: List<Handoff> = [],
}

// Strays are the disks that the contractor read, but that weren't scanned into this load.
pub data Report { count_id: Int, total: Size, strays: Size = 0 } where strays <= total

// Each bin comes before the one that it was merged into, so the last is the one to be shredded.
pub data Load { bins: List<Bin>, report: Report? = none } where is_tree(bins)

fn is_tree(bins: [Bin]) -> Bool {
  bins.size > 0 and every at in 0..bins.size {
    if bins[at].merged_into is some(into) { at < into < bins.size } else { at == bins.size - 1 }
  }
}

pub fn Load.last(self) -> Size { @bins.size - 1 }

// A count that an auditor has to look into. It's a conflict if lost disks alone can't explain it.
pub data Discrepancy { count_id: Int, bin: Size, finding: Finding, is_conflict: Bool }

// The bin whose disks a discrepancy puts in doubt. After a conflict, the expected numbers are
// unsure, and a stranger could stand in for any disk that it was merged with.
pub fn Load.group_of(self, discrepancy: Discrepancy) -> Size {
  if discrepancy.is_conflict { @last() } else { discrepancy.bin }
}

pub data Assessment {
  piles: List<Pile>,  // each bin's, after its last count
  discrepancies: List<Discrepancy>,
  statuses: List<Status>,  // of the unread disks that were scanned into each bin
}

pub fn Assessment.discrepancy(self, count_id: Int) -> Discrepancy {
  @discrepancies.first_where(discrepancy => discrepancy.count_id == count_id)
    else panic("the id comes from the saved findings of the same records")
}

pub fn Load.assess(self) -> Assessment {
  (piles, discrepancies) = @reconcile()
  statuses = @statuses(discrepancies)
  Assessment { piles, discrepancies, statuses }
}

// Takes each bin through its counts, and pours it into the next.
fn Load.reconcile(self) -> (List<Pile>, List<Discrepancy>) {
  var piles = @bins.map(bin => {
    Pile { read_here: bin.read_here, read_elsewhere: bin.read_elsewhere, unread: bin.unread }
  })

  var counts = List<Discrepancy>()
  for at, bin in @bins {
    var pile = piles[at]
    for handoff in bin.handoffs {
      finding = pile.count(handoff.counted else continue)
      counts.push(judge(handoff.count_id, at, finding))
    }

    piles[at] = pile
    if bin.merged_into is some(into) { piles[into].pour_in(pile) }
  }

  edit last = piles[@last()]
  if @report is some(report) {
    // The handoffs that were too high are explained if the contractor read enough strays.
    if last.strangers <= report.strays {
      for edit count in counts { count.is_conflict = count.finding.undercount > 0 }
    }

    finding = last.shred(report.total - report.strays)
    counts.push(judge(report.count_id, @last(), finding))
  }

  (piles, counts.filter(count => count.is_conflict or count.finding.missing > 0))
}

fn judge(count_id: Int, bin: Size, finding: Finding) -> Discrepancy {
  Discrepancy { count_id, bin, finding, is_conflict: finding.surplus > 0 or finding.undercount > 0 }
}

fn Load.statuses(self, discrepancies: [Discrepancy]) -> List<Status> {
  groups = discrepancies.map(discrepancy => @group_of(discrepancy))
  otherwise: Status = if @report is none { :waiting } else { :destroyed }
  @bins_within(groups).map(is_doubted => if is_doubted { Status.in_doubt } else { otherwise })
}

// Says of each bin whether it's one of `groups`, or its disks went into one of them.
pub fn Load.bins_within(self, groups: [Size]) -> List<Bool> {
  var is_within = List.filled(@bins.size, false)
  for group in groups { is_within[group] = true }
  for at, bin in reverse @bins {
    if bin.merged_into is some(into) and is_within[into] { is_within[at] = true }
  }

  is_within
}
