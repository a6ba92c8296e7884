// What an assessment comes to for the disks' owner. load.stet's claims follow the rules a count at
// a time, so they'd share a mistake in those rules. These don't mention them. None of this is
// built.
part of load

// ## When every count matches

spec fn Load.do_counts_match(self) -> Bool {
  does_report_match = if @report is some(report) {
    report.total - report.strays == disks_in(@bins, :due, @bins.size - 1)
  } else {
    true
  }

  does_report_match and every at, bin in @bins {
    every handoff in bin.handoffs {
      if handoff.counted is some(counted) { counted == disks_in(@bins, :all_scanned, at) }
    }
  }
}

// Nothing is listed, and every disk waits until it's shredded, and is then certified.
pub proof fn matching_counts_certify(load: Load) {
  require load.do_counts_match()
  claim if load.assess() returns found {
    found.discrepancies.first() is none and every status in found.statuses {
      status == if load.report is none { :waiting } else { :destroyed }
    }
  }

  prove every at in 0..load.bins.size {
    every nth: Size { not load.is_amiss(at, nth) }
  } by {
    none_are_missed(load.bins, :due, at, at)
    none_are_missed(load.bins, :all_scanned, at, at)
    kinds_are_in_order(load.bins, at)
  }
}
