// Random histories, against the same history with no rescans.
// A history is played twice. In the model, each rescan is replaced by what NOTES.md likens it to:
// the bin is shredded with the listed disks all read, and they're scanned into the new bin under
// new numbers. In the real one, some scans are also mistyped, and corrected later. No record need
// be true.
import random
import /src/main
import ./crew { Crew, column, list_of, with_crew }

with main

pub data Tracked { found_by: List<Int> = [], is_mistyped: Bool }
pub data SealedBin { label: Text, disks: List<Size> }
pub data ShreddedBin { bin: SealedBin, shredded_at: Int, report: Int }

pub data RescanHistory {
  is_model: Bool,
  disks: List<Tracked> = [],
  sealed: List<SealedBin> = [],
  shredded: List<ShreddedBin> = [],
}

// Counts' ids serve as the clock, and this is later than any of them.
const now = 9999

// The number on a disk's label at that time. In the model, it changes at each rescan that finds it.
fn RescanHistory.serial(self, disk: Size, time: Int) -> Text {
  finds = @disks.get(disk)?.found_by.count(id => id < time) else 0
  if @is_model { "D{disk}-{finds}" } else { "D{disk}-0" }
}

fn RescanHistory.on_record(self, disk: Size) -> Text {
  if @disks[disk].is_mistyped { "T{disk}" } else { @serial(disk, now) }
}

fn RescanHistory.all_on_record(self, disks: [Size]) -> Text {
  disks.map(disk => @on_record(disk)).join(" ")
}

fn RescanHistory.fill(edit self, crew: Crew, label: Str, edit rng: random.Rng) {
  disks = List.filled_by(1 + rng.below(3), at => Size(@disks.size + at))
  for _ in disks {
    @disks.push(Tracked { is_mistyped: rng.below(3) == 0 and not @is_model })
  }

  crew.fill(label, @all_on_record(disks))
  @sealed.push(SealedBin { label, disks })
}

// Most of a bin's disks, and perhaps any one of the first `among`.
fn SealedBin.roughly(self, among: Int, edit rng: random.Rng) -> List<Size> {
  var disks = List<Size>()
  for disk in @disks {
    if rng.below(6) > 0 { disks.push(disk) }
  }

  if rng.below(2) == 0 { disks.push(rng.below(among)) }
  Set.of(disks).keys()
}

fn RescanHistory.report(self, crew: Crew, bin: SealedBin, time: Int, edit rng: random.Rng) -> Int {
  held = bin.roughly(@disks.size + 2, edit rng)
  read = held[rng.below(held.size + 1)..]
  crew.shred(bin.label, held.size, read.map(disk => @serial(disk, time)).join(" "))
}

fn RescanHistory.rescan(edit self, crew: Crew, bin: SealedBin, into: Str, edit rng: random.Rng) {
  disks = bin.roughly(@disks.size, edit rng)
  listed = @all_on_record(disks)
  id = if @is_model {
    crew.shred(bin.label, disks.size, listed)
  } else {
    crew.rescan(bin.label, into, listed)
  }

  for disk in disks { @disks[disk].found_by.push(id) }
  if @is_model { crew.fill(into, @all_on_record(disks)) }
  @sealed.push(SealedBin { label: into, disks })

  // Nothing that came before certifies them.
  expect Set.of(list_of(crew.disks("waiting"))).has_all(Set.of(list_of(@all_on_record(disks))))
}

// Strikes an earlier report, and either replaces it or restores its bin.
fn RescanHistory.strike(edit self, crew: Crew, edit rng: random.Rng) {
  if @shredded.is_empty() { return }
  struck = @shredded.remove(rng.below(@shredded.size))
  crew.strike(struck.report)
  if rng.below(4) == 0 {
    crew.restore(struck.bin.label)
    return @sealed.push(struck.bin)
  }

  report = @report(crew, struck.bin, struck.shredded_at, edit rng)
  @shredded.push(ShreddedBin { ..struck, report })
}

pub fn RescanHistory.step(edit self, crew: Crew, new_label: Str, edit rng: random.Rng) {
  if @sealed.size < 3 { return @fill(crew, new_label, edit rng) }
  if rng.below(6) == 0 { return @strike(crew, edit rng) }
  bin = @sealed.remove(rng.below(@sealed.size))
  match rng.below(8) {
    0..=2 => @rescan(crew, bin, new_label, edit rng)
    3 | 4 => {
      report = @report(crew, bin, now, edit rng)
      @shredded.push(ShreddedBin { bin, shredded_at: report, report })
    }
    5 => {
      other = @sealed.remove(0)
      crew.merge("{bin.label} {other.label}", new_label)
      @sealed.push(SealedBin { label: new_label, disks: bin.disks + other.disks })
    }
    else => {
      _ = crew.hand_off(bin.label, bin.roughly(@disks.size, edit rng).size)
      @sealed.push(bin)
    }
  }
}

pub fn RescanHistory.correct_all(edit self, crew: Crew) {
  for disk in 0..@disks.size {
    if @disks[disk].is_mistyped { crew.correct(@on_record(disk), @serial(disk, now)) }
    @disks[disk].is_mistyped = false
  }
}

// What an auditor is told of each disk and each discrepancy, but for what only a rescan has.
fn RescanHistory.findings(self, crew: Crew) -> List<Text> {
  var seen = List<Text>()
  for disk in 0..@disks.size {
    shown = crew.auditor.get("/disks/{@on_record(disk)}")
    is_read = shown.contains(`"basis":"scanned"`)
    seen.push("D{disk} {shown.text_at("status")} {is_read} {shown.json_at("discrepancies")}")
  }

  for row in crew.listed("expected counted missing in_doubt surplus undercount read_twice") {
    shown = crew.auditor.get("/discrepancies/{row[0]}")
    seen.append([
      "{row} {shown.text_at("group")} {shown.int_at("strays.size")} strays",
      column(shown, "handoffs_to_examine", "id"),
      column(shown, "bins_to_examine", "label"),
      "{list_of(column(shown, "read_elsewhere", "report")).sorted()}",
    ])
  }

  seen
}

// Plays one history, and gives its findings each time that its mistyped scans have been corrected.
fn findings_along_history(seed: Int, is_model: Bool) -> List<List<Text>> {
  var rng = random.new(seed), seen = List<List<Text>>()
  with_crew(crew => {
    var history = RescanHistory { is_model }
    for step in 1..=45 {
      history.step(crew, "B{step}", edit rng)
      if step % 15 == 0 {
        history.correct_all(crew)
        seen.push(history.findings(crew))
        crew.expect_findings_to_agree()
      }
    }
  })

  seen
}

test "a rescan has the findings of a report that read all that it found, and a scan of those anew" {
  set_time_limit(3m)
  seed = each(0..12)
  expect findings_along_history(seed, is_model: false)
    == findings_along_history(seed, is_model: true)
}
