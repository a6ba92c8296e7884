import ./load { Bin, Handoff, Report }

fn counts(ids_and_numbers: [(Int, Size)]) -> List<Handoff> {
  ids_and_numbers.map(((count_id, counted)) => Handoff { count_id, counted })
}

fn trails(load: Load) -> List<Trail> {
  found = load.assess()
  found.discrepancies.map(discrepancy => follow(load, found, discrepancy))
}

// Three bins of two disks, of which the last was never counted, are merged and come up one short.
fn short_merge() -> Load {
  Load {
    bins: [
      Bin { id: 1, merged_into: 3, unread: 2, handoffs: counts([(11, 2), (12, 2)]) },
      Bin { id: 2, merged_into: 3, unread: 2, handoffs: counts([(13, 2)]) },
      Bin { id: 3, merged_into: 3, unread: 2 },
      Bin { id: 4, handoffs: counts([(14, 5), (15, 5)]) },
    ],
  }
}

test "in one bin, each loss lies between two counts" {
  handoffs = counts([(11, 5), (12, 5), (13, 4), (14, 4)])
  load = Load {
    bins: [Bin { id: 1, unread: 5, handoffs }],
    report: Report { count_id: 15, total: 3 },
  }

  expect trails(load).map(trail => copy trail.handoff_ids) == [[12, 13], [14]]
}

test "the trail goes back through a merge, to the last count of each bin" {
  expect trails(short_merge()) == [Trail { bin_ids: [1, 2, 3, 4], handoff_ids: [12, 13, 14] }]
}

test "the trail goes on past a count that was struck" {
  var bins = short_merge().bins
  bins[0].handoffs[1].counted = none
  expect trails(Load { bins })[0].handoff_ids == [11, 12, 13, 14]
}

test "a bin whose disks were all read didn't lose one" {
  var bins = short_merge().bins
  bins[1].unread = 0
  bins[1].read_here = 2
  load = Load { bins, report: Report { count_id: 16, total: 5 } }
  expect trails(load) == [Trail { bin_ids: [1, 3, 4], handoff_ids: [12, 14] }]
}

test "a stray may have hidden a loss from any earlier count" {
  load = Load { ..short_merge(), report: Report { count_id: 16, total: 5, strays: 1 } }
  expect trails(load).map(trail => copy trail.handoff_ids)
    == [[11, 12, 13, 14], [11, 12, 13, 14, 15]]
}

test "a conflict calls every handoff of the load into question" {
  var bins = short_merge().bins
  bins[0].handoffs[0].counted = 3
  expect trails(Load { bins })[0]
    == Trail { bin_ids: [1, 2, 3, 4], handoff_ids: [11, 12, 13, 14, 15] }
}
