fn counts(numbers: [Size]) -> List<Handoff> {
  numbers.map(counted => Handoff { count_id: 0, counted })
}

fn shredded(total: Size, strays: Size = 0) -> Report? { Report { count_id: 0, total, strays } }

// Two bins, and the one that they were merged into.
fn merged(first: Bin, second: Bin, report: Report?) -> Assessment {
  bins: List<Bin> = [
    Bin { ..first, merged_into: 2 },
    Bin { ..second, merged_into: 2 },
    Bin { id: 3 },
  ]
  Load { bins, report }.assess()
}

fn Assessment.missing(self) -> Int { @discrepancies.sum(each_one => each_one.finding.missing) }

fn good_bin() -> Bin { Bin { id: 2, unread: 2, handoffs: counts([2]) } }

test "disks wait until they're shredded, and then a full total certifies them" {
  bins: List<Bin> = [good_bin()]
  expect Load { bins }.assess().statuses == [:waiting]
  expect Load { bins, report: shredded(2) }.assess().statuses == [:destroyed]
}

test "a shortfall before a merge doesn't spread to the other bin" {
  short_bin = Bin { id: 1, unread: 3, handoffs: counts([2]) }
  expect merged(short_bin, good_bin(), none).statuses == [:in_doubt, :waiting, :waiting]

  found = merged(short_bin, good_bin(), shredded(4))
  expect found.statuses == [:in_doubt, :destroyed, :destroyed] and found.missing() == 1
}

test "a shortfall after a merge could be from either bin" {
  found = merged(Bin { id: 1, unread: 3, handoffs: counts([3]) }, good_bin(), shredded(4))
  expect found.statuses == [:in_doubt, :in_doubt, :in_doubt] and found.missing() == 1
}

// The totals agree with the short count, but all three disks of that bin were read.
test "a false shortfall can't hide a real one in the other bin" {
  found = merged(Bin { id: 1, read_here: 3, handoffs: counts([2]) }, good_bin(), shredded(4))
  expect found.statuses[1] == :in_doubt and found.missing() == 1
}

// The first bin may really have held four, and then one of the six went missing.
test "a surplus puts the bins that it's merged with in doubt" {
  found = merged(Bin { id: 1, unread: 3, handoffs: counts([4]) }, good_bin(), shredded(5))
  expect found.statuses[1] == :in_doubt and found.missing() == 0
}

test "a stray explains a surplus, but doesn't stand in for a disk" {
  full_bin = Bin { id: 1, unread: 3, handoffs: counts([4]) }
  expect merged(full_bin, good_bin(), shredded(6, strays: 1)).discrepancies.is_empty()
  expect merged(full_bin, good_bin(), shredded(5, strays: 1)).missing() == 1
}

test "an empty bin has nothing to account for" {
  expect Load { bins: [Bin { id: 1 }], report: shredded(0) }.assess().discrepancies.is_empty()
}
