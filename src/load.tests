import random
import ./trail

fn counts(numbers: [Size]) -> List<Handoff> {
  numbers.map(counted => Handoff { count_id: 0, counted })
}

fn shredded(total: Size, strays: Size = 0) -> Report? { Report { count_id: 0, total, strays } }

// Two bins, and the one that they were merged into.
fn merged(first: Bin, second: Bin, report: Report?) -> Assessment {
  bins: List<Bin> = [
    Bin { ..first, merged_into: 2 },
    Bin { ..second, merged_into: 2 },
    Bin { id: 3 },
  ]
  Load { bins, report }.assess()
}

fn Assessment.missing(self) -> Int { @discrepancies.sum(each_one => each_one.finding.missing) }

fn Assessment.has_conflict(self) -> Bool { @discrepancies.any(each_one => each_one.is_conflict) }

fn good_bin() -> Bin { Bin { id: 2, unread: 2, handoffs: counts([2]) } }

test "disks wait until they're shredded, and then a full total certifies them" {
  bins: List<Bin> = [good_bin()]
  expect Load { bins }.assess().statuses == [:waiting]
  expect Load { bins, report: shredded(2) }.assess().statuses == [:destroyed]
}

test "a shortfall before a merge doesn't spread to the other bin" {
  short_bin = Bin { id: 1, unread: 3, handoffs: counts([2]) }
  expect merged(short_bin, good_bin(), none).statuses == [:in_doubt, :waiting, :waiting]

  found = merged(short_bin, good_bin(), shredded(4))
  expect found.statuses == [:in_doubt, :destroyed, :destroyed] and found.missing() == 1
}

test "a shortfall after a merge could be from either bin" {
  found = merged(Bin { id: 1, unread: 3, handoffs: counts([3]) }, good_bin(), shredded(4))
  expect found.statuses == [:in_doubt, :in_doubt, :in_doubt] and found.missing() == 1
}

// The totals agree with the short count, but all three disks of that bin were read.
test "a false shortfall can't hide a real one in the other bin" {
  found = merged(Bin { id: 1, read_here: 3, handoffs: counts([2]) }, good_bin(), shredded(4))
  expect found.statuses[1] == :in_doubt and found.missing() == 1
}

// The first bin may really have held four, and then one of the six went missing.
test "a surplus puts the bins that it's merged with in doubt" {
  found = merged(Bin { id: 1, unread: 3, handoffs: counts([4]) }, good_bin(), shredded(5))
  expect found.statuses[1] == :in_doubt and found.missing() == 0
}

test "a stray explains a surplus, but doesn't stand in for a disk" {
  full_bin = Bin { id: 1, unread: 3, handoffs: counts([4]) }
  expect merged(full_bin, good_bin(), shredded(6, strays: 1)).discrepancies.is_empty()
  expect merged(full_bin, good_bin(), shredded(5, strays: 1)).missing() == 1
}

// The records would be the same if the first bin had lost a disk, and the second gained a stranger.
test "a disk that moves within a load is a conflict, and missing until its counts are struck" {
  from = Bin { id: 1, unread: 3, handoffs: counts([2]) }
  to = Bin { id: 2, unread: 3, handoffs: counts([4]) }
  found = merged(from, to, shredded(6))
  expect found.statuses == [:in_doubt, :in_doubt, :in_doubt] and found.missing() == 1
  expect found.discrepancies.map(listed => (listed.bin, listed.is_conflict))
    == [(0, false), (1, true), (2, true)]

  struck: List<Handoff> = [Handoff { count_id: 0, counted: none }]
  after = merged(Bin { ..from, handoffs: struck }, Bin { ..to, handoffs: struck }, shredded(6))
  expect after.statuses == [:destroyed, :destroyed, :destroyed] and after.missing() == 0
}

test "a disk that was shredded early can't stand in for one that has left another bin" {
  early = Bin { id: 1, unread: 2, read_elsewhere: [1] }
  late = Bin { id: 2, unread: 2, read_elsewhere: [9], handoffs: counts([2]) }
  bins: List<Bin> = [
    Bin { ..early, merged_into: 2 },
    Bin { ..late, merged_into: 2 },
    Bin { id: 3, handoffs: [Handoff { count_id: 2, counted: 5 }] },
  ]
  expect Load { bins, report: shredded(4) }.assess().has_conflict()
}

test "an empty bin has nothing to account for" {
  expect Load { bins: [Bin { id: 1 }], report: shredded(0) }.assess().discrepancies.is_empty()
}

// ## Against what really happened
// A warehouse moves single disks about, and loses some. Its records don't say which disks were
// lost. The assessment is then compared with the truth.

// What else goes wrong.
data Troubles {
  has_mix_ups: Bool = false,    // Disks move between loads, and are read where they end up.
  has_moves: Bool = false,      // Disks move between the bins of this load.
  has_miscounts: Bool = false,  // Some handoffs are too high or too low, and aren't struck.
}

type Fate = in_bin | lost | read_here | read_elsewhere

// `left_from` is the bin that it was in when it left, and how many handoffs that had had by then.
// `shredded_at` is for one that's read elsewhere, and is on the same clock as the counts' ids.
data RealDisk {
  first_bin: Size,
  now_in: Size,
  fate: Fate = :in_bin,
  left_from: (Size, Size)? = none,
  shredded_at: Int = 0,
}

data Warehouse {
  bins: List<Bin> = [],
  disks: List<RealDisk> = [],
  strays_in: List<Size> = [],  // the bin that each stray is in
  strays_scanned_after: List<Int> = [],
  unnoticed_in: List<Size> = [],        // the bin of each loss that hasn't been followed by a count
  short_groups: List<List<Size>> = [],  // the disks that belonged in a bin when it came up short
  false_counts: List<Int> = [],
  report: Report? = none,
}

fn Warehouse.unmerged(self) -> List<Size> {
  List.filled_by(@bins.size, at => Size(at)).filter(at => @bins[at].merged_into is none)
}

fn Warehouse.fill(edit self, disks: Int) {
  for _ in 0..disks {
    @disks.push(RealDisk { first_bin: @bins.size, now_in: @bins.size })
  }

  @bins.push(Bin { id: @bins.size })
}

fn Warehouse.merge(edit self, sources: [Size]) {
  into = @bins.size
  @bins.push(Bin { id: into })
  for source in sources { @bins[source].merged_into = into }
  for edit disk in @disks {
    if sources.has(disk.now_in) { disk.now_in = into }
  }

  for edit bin in @strays_in {
    if sources.has(bin) { bin = into }
  }

  for edit bin in @unnoticed_in {
    if sources.has(bin) { bin = into }
  }
}

fn Warehouse.remove(edit self, at: Size, fate: Fate, shredded_at: Int = 0) {
  if @disks[at].fate != :in_bin { return }
  @disks[at].fate = fate
  @disks[at].shredded_at = shredded_at
  bin = @disks[at].now_in
  @disks[at].left_from = (bin, @bins[bin].handoffs.size)
  @unnoticed_in.push(bin)
}

fn Warehouse.move(edit self, at: Size, to: Size) {
  if @disks[at].fate == :in_bin { @disks[at].now_in = to }
}

fn Warehouse.count(edit self, bin: Size) -> Size {
  if @unnoticed_in.has(bin) {
    all_disks = List.filled_by(@disks.size, at => Size(at))
    @short_groups.push(all_disks.filter(at => @disks[at].now_in == bin))
    @unnoticed_in.retain(other => other != bin)
  }

  @disks.count(disk => disk.now_in == bin and disk.fate == :in_bin)
    + @strays_in.count(other => other == bin)
}

fn Warehouse.hand_off(edit self, bin: Size, count_id: Int, off_by: Int) {
  held = @count(bin)
  counted = max(held + off_by, 0)
  if counted != held { @false_counts.push(count_id) }
  @bins[bin].handoffs.push(Handoff { count_id, counted })
}

fn Warehouse.strike(edit self, count_ids: [Int]) {
  for edit bin in @bins {
    for edit handoff in bin.handoffs {
      if count_ids.has(handoff.count_id) { handoff.counted = none }
    }
  }
}

fn Warehouse.lost(self) -> List<RealDisk> { @disks.filter(disk => disk.fate == :lost) }

fn Warehouse.load(self) -> Load {
  var bins = copy @bins
  for disk in @disks {
    edit bin = bins[disk.first_bin]
    match disk.fate {
      :in_bin | :lost => bin.unread += 1
      :read_here => bin.read_here += 1
      :read_elsewhere => bin.read_elsewhere.push(disk.shredded_at)
    }
  }

  Load { bins, report: @report }
}

fn random_warehouse(edit rng: random.Rng, troubles: Troubles) -> Warehouse {
  var world = Warehouse {}
  world.fill(1 + rng.below(3))
  for step in 0..rng.below(25) {
    bin = rng.choice(world.unmerged()) else panic("the newest bin is never merged")
    if troubles.has_moves and rng.below(5) == 0 { world.move(rng.below(world.disks.size), bin) }
    match rng.below(if troubles.has_mix_ups { 10 } else { 8 }) {
      0 | 1 => world.fill(rng.below(4))
      2 => world.merge(world.unmerged().filter(other => other == bin or rng.below(2) == 0))
      3 => world.remove(rng.below(world.disks.size), :lost)
      8 => world.remove(rng.below(world.disks.size), :read_elsewhere, step + step % 7)
      9 => {
        world.strays_in.push(bin)
        if step % 3 > 0 { world.strays_scanned_after.push(step - step % 3) }
      }
      else => {
        is_careless = troubles.has_miscounts and rng.below(4) == 0
        world.hand_off(bin, step, off_by: if is_careless { rng.below(5) - 2 } else { 0 })
      }
    }
  }

  if world.unmerged().size > 1 { world.merge(world.unmerged()) }
  total = world.count(world.bins.size - 1)
  world.report = Report {
    count_id: 99,
    total,
    strays: world.strays_in.size,
    strays_scanned_after: world.strays_scanned_after,
  }

  for edit disk in world.disks {
    if disk.fate == :in_bin and rng.below(3) == 0 { disk.fate = :read_here }
  }

  world
}

fn Warehouse.expect_the_truth(self) {
  found = @load().assess()
  expect @lost().all(disk => found.statuses[disk.first_bin] == :in_doubt)
  expect found.missing() == @lost().size
  expect not found.has_conflict()
}

test "no lost disk is certified, and the number missing is the number lost" {
  var rng = random.new(1)
  for _ in 0..5000 {
    random_warehouse(edit rng, Troubles { has_mix_ups: true }).expect_the_truth()
  }
}

test "an unread disk is in doubt if it was in a bin that came up short, and otherwise certified" {
  var rng = random.new(2)
  for _ in 0..5000 {
    world = random_warehouse(edit rng, Troubles {})
    found = world.load().assess()
    for at, disk in world.disks {
      if disk.fate == :read_here { continue }
      was_short = world.short_groups.any(group => group.has(at))
      expect found.statuses[disk.first_bin] == if was_short { :in_doubt } else { :destroyed }
    }
  }
}

test "each loss happened on some shortfall's trail, between handoffs that it lists" {
  var rng = random.new(3)
  for _ in 0..5000 {
    world = random_warehouse(edit rng, Troubles { has_mix_ups: rng.below(2) == 0 })
    load = world.load()
    found = load.assess()
    trails = found.discrepancies.map(discrepancy => trail.follow(load, found, discrepancy))
    for disk in world.disks.filter(disk => disk.fate == :lost) {
      (at, handoffs_before) = disk.left_from else panic("a lost disk has left")
      bin = world.bins[at]
      around =
        bin.handoffs[max(handoffs_before - 1, 0)..min(handoffs_before + 1, bin.handoffs.size)]
      expect trails.any(listed => {
        listed.bin_ids.has(bin.id)
          and around.all(handoff => listed.handoff_ids.has(handoff.count_id))
      })
    }
  }
}

// Either can put a loss down to the wrong bin, so this doesn't say which disks are in doubt.
test "moves and miscounts never lower the number missing, and only raise it with a conflict" {
  var rng = random.new(4), overstated = 0
  (has_moves, has_miscounts) = each((true, false), (false, true), (true, true))
  for _ in 0..3000 {
    troubles = Troubles { has_mix_ups: rng.below(2) == 0, has_moves, has_miscounts }
    var world = random_warehouse(edit rng, troubles)
    load = world.load()
    found = load.assess()
    in_doubt = world.disks.count(
      disk => disk.fate is :in_bin | :lost and found.statuses[disk.first_bin] == :in_doubt
    )
    expect world.lost().size <= found.missing() <= in_doubt
    if found.missing() == world.lost().size { continue }

    // Nothing is certified, and the auditor is shown enough handoffs to put it right.
    overstated += 1
    expect found.has_conflict() and found.statuses.all(status => status == :in_doubt)
    conflict = found.discrepancies.filter(listed => listed.is_conflict)[0]
    world.strike(trail.follow(load, found, conflict).handoff_ids)
    world.expect_the_truth()
  }

  expect overstated > 100
}

test "with nothing lost, a miscount that stands is always a conflict" {
  var rng = random.new(5), miscounted = 0
  for _ in 0..5000 {
    world = random_warehouse(edit rng, Troubles { has_miscounts: true })
    if not world.lost().is_empty() { continue }
    expect world.load().assess().has_conflict() == not world.false_counts.is_empty()
    if not world.false_counts.is_empty() { miscounted += 1 }
  }

  expect miscounted > 100
}

test "striking just the false counts brings out the truth" {
  var rng = random.new(6)
  for _ in 0..3000 {
    var world = random_warehouse(edit rng, Troubles { has_mix_ups: true, has_miscounts: true })
    world.strike(world.false_counts)
    world.expect_the_truth()
  }
}

test "a false total doesn't clear a loss that a handoff noticed" {
  var rng = random.new(7)
  for _ in 0..3000 {
    world = random_warehouse(edit rng, Troubles {})
    bins = world.load().bins
    total = bins.sum(bin => bin.read_here) + rng.below(world.disks.size + 2)
    found = Load { bins, report: shredded(total) }.assess()
    noticed = world.lost().filter(disk => world.was_handed_off_without(disk))
    expect noticed.all(disk => found.statuses[disk.first_bin] == :in_doubt)
    expect found.missing() >= noticed.size
  }
}

fn Warehouse.was_handed_off_without(self, disk: RealDisk) -> Bool {
  var (at, handoffs_before) = disk.left_from else return false
  while @bins[at].handoffs.size == handoffs_before {
    at = @bins[at].merged_into else return false
    handoffs_before = 0
  }

  true
}

// ## Against every story that could lie behind the records
// In a story, each disk that wasn't read here either stays, or leaves for good at some time.

const never_leaves = 99

// Two bins are merged, with a few disks and a few handoffs of any number. A handoff's id is
// even, and the time at which a disk was shredded elsewhere is odd.
fn random_records(edit rng: random.Rng) -> Load {
  var bins: List<Bin> = [
    Bin { id: 0, merged_into: 2 },
    Bin { id: 1, merged_into: 2 },
    Bin { id: 2 },
  ]
  var sizes = [0, 0, 0]
  for _ in 0..1 + rng.below(4) {
    at = rng.below(2)
    sizes[at] += 1
    sizes[2] += 1
    match rng.below(4) {
      0 => bins[at].read_here += 1
      1 => bins[at].unread += 1
      else => bins[at].read_elsewhere.push(1 + 2 * rng.below(5))
    }
  }

  for count_id in [2, 4, 6, 8] {
    at = if count_id > 4 { 2 } else { rng.below(2) }
    counted = max(sizes[at] - rng.below(3), 0)
    if rng.below(3) > 0 { bins[at].handoffs.push(Handoff { count_id, counted }) }
  }

  Load { bins }
}

// `leaving` has the first bin of each disk, and the time at which it leaves.
fn Load.fits_story(self, leaving: [(Int, Int)]) -> Bool {
  @bins.all(bin => bin.handoffs.all(handoff => {
    handoff.counted == leaving.count(((first_bin, time)) => {
      (bin.id == first_bin or bin.merged_into is none) and time > handoff.count_id
    })
  }))
}

// Tries each of the times that are open to each disk.
fn Load.fits_any(self, disks: [(Int, List<Int>)], leaving: [(Int, Int)] = []) -> Bool {
  (first_bin, times) = disks.get(leaving.size) else return @fits_story(leaving)
  times.any(time => @fits_any(disks, leaving + [(first_bin, time)]))
}

fn Load.fits_some_story(self) -> Bool {
  times: List<Int> = [1, 3, 5, 7, 9, never_leaves]
  var disks = List<(Int, List<Int>)>()
  for bin in @bins {
    for _ in 0..bin.read_here { disks.push((bin.id, [never_leaves])) }
    for _ in 0..bin.unread { disks.push((bin.id, times)) }
    for shredded_at in bin.read_elsewhere {
      disks.push((bin.id, times.filter(time => time <= shredded_at)))
    }
  }

  @fits_any(disks)
}

test "handoffs are in conflict just when no story of disks that left can explain them" {
  var rng = random.new(8), conflicts = 0
  for _ in 0..5000 {
    load = random_records(edit rng)
    expect load.assess().has_conflict() == not load.fits_some_story()
    if load.assess().has_conflict() { conflicts += 1 }
  }

  expect 1000 < conflicts < 4000
}

// ## Against every way that the strays could have come
// In a story, each stray is put in one of the bins, and stays with it through any merges. It can't
// be there before it's scanned in.

// Nothing is lost. Bins 0 and 1 go into bin 3, which goes into bin 4 along with bin 2.
fn random_surpluses(edit rng: random.Rng) -> Load {
  var bins: List<Bin> = [
    Bin { id: 0, merged_into: 3, unread: 1 },
    Bin { id: 1, merged_into: 3, unread: 1 },
    Bin { id: 2, merged_into: 4, unread: 1 },
    Bin { id: 3, merged_into: 4 },
    Bin { id: 4 },
  ]
  sizes = [1, 1, 1, 2, 3]
  for count_id in 1..=7 {
    at = if count_id <= 3 { rng.below(3) } else if count_id <= 6 { 2 + rng.below(2) } else { 4 }
    counted: Size? = if rng.below(3) == 0 { none } else { sizes[at] + rng.below(3) }
    if rng.below(3) > 0 { bins[at].handoffs.push(Handoff { count_id, counted }) }
  }

  strays = rng.below(5)
  strays_scanned_after = List.filled_by(max(strays - rng.below(2), 0), _ => rng.below(8))
  Load { bins, report: Report { count_id: 8, total: 3 + strays, strays, strays_scanned_after } }
}

fn Load.goes_through(self, from: Size, at: Size) -> Bool {
  from == at or (@bins[from].merged_into is some(into) and @goes_through(into, at))
}

// The ids of the handoffs that are too high, if each of the first strays is put in that bin.
fn Load.too_high(self, report: Report, put_in: [Size]) -> List<Int> {
  var ids = List<Int>()
  for at, bin in @bins {
    for handoff in bin.handoffs {
      var room = @bins.sum(other => if @goes_through(other.id, at) { other.unread } else { 0 })
      for stray, first_bin in put_in {
        is_too_late = report.strays_scanned_after.get(stray) is some(id) and id >= handoff.count_id
        if @goes_through(first_bin, at) and not is_too_late { room += 1 }
      }

      if handoff.counted is some(counted) and counted > room { ids.push(handoff.count_id) }
    }
  }

  ids
}

// A stray that's put in a merged bin could as well have been put in one of its sources.
fn Load.has_a_place_for_strays(self, report: Report, put_in: [Size] = []) -> Bool {
  if put_in.size == report.strays { return @too_high(report, put_in).is_empty() }
  [0, 1, 2].any(at => @has_a_place_for_strays(report, put_in + [Size(at)]))
}

test "each high handoff is a conflict, unless the strays could have been there for them all" {
  var rng = random.new(9), explained = 0, too_late = 0
  for _ in 0..5000 {
    load = random_surpluses(edit rng)
    report = load.report else panic("it's been shredded")
    high = load.too_high(report, [])
    conflicts = load.assess().discrepancies.filter(listed => listed.is_conflict)
    if load.has_a_place_for_strays(report) {
      expect conflicts.is_empty()
      if not high.is_empty() { explained += 1 }
    } else {
      expect conflicts.map(listed => listed.count_id) == high
      if load.has_a_place_for_strays(Report { ..report, strays_scanned_after: [] }) {
        too_late += 1
      }
    }
  }

  expect explained > 500 and too_late > 500
}
