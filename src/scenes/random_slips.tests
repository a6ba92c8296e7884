// Random histories, against the same history with no slips.
// A history is played twice. The second time, some scans are mistyped and some bins are reported on
// by mistake, and an auditor sets those right later. Its other records needn't be true.
import random
import /src/main
import ./crew { Crew, with_crew }

with main

// The bins and reports so far, and the slips that have yet to be set right.
data SlipHistory {
  has_slips: Bool,
  scanned: Int = 0,
  sealed: List<Text> = [],
  reports: List<(Text, Int)> = [],    // those that stand, as a bin and an id
  mistyped: List<(Text, Text)> = [],  // the wrong number and the right one
  wrong_reports: List<(Text, Int)> = [],
}

// A report may read any of these: our disks, those yet to be scanned in, and the wrong numbers.
fn SlipHistory.readings(self, edit rng: random.Rng) -> List<Text> {
  List.filled_by(rng.below(4), _ => {
    if rng.below(5) == 0 { "T{rng.below(3)}" } else { "D{rng.below(@scanned + 3)}" }
  })
}

fn SlipHistory.fill(edit self, crew: Crew, label: Str, edit rng: random.Rng) {
  var typed = List<Text>()
  for _ in 0..1 + rng.below(2) {
    (right, wrong) = ("D{@scanned}", "T{@mistyped.size}")
    @scanned += 1
    if rng.below(2) == 0 and @has_slips {
      @mistyped.push((wrong, right))
      typed.push(wrong)
    } else {
      typed.push(right)
    }
  }

  crew.fill(label, typed.join(" "))
  @sealed.push(label)
}

fn SlipHistory.shred(edit self, crew: Crew, label: Str, edit rng: random.Rng) {
  read = @readings(edit rng)
  @reports.push((label, crew.shred(label, read.size + rng.below(3), read.join(" "))))
}

// Undoes the wrong report on this bin, if it has one.
fn SlipHistory.restore(edit self, crew: Crew, label: Str) {
  at = @wrong_reports.find_where(((bin, _)) => bin == label) else return
  crew.strike(@wrong_reports.remove(at).1)
  crew.restore(label)
}

fn SlipHistory.step(edit self, crew: Crew, new_label: Str, edit rng: random.Rng) {
  if @sealed.size < 3 { return @fill(crew, new_label, edit rng) }
  label = @sealed.remove(rng.below(@sealed.size))
  @restore(crew, label)
  match rng.below(8) {
    0 | 1 => return @shred(crew, label, edit rng)
    2 => {
      other = @sealed.remove(0)
      @restore(crew, other)
      crew.merge("{label} {other}", new_label)
      return @sealed.push(new_label)
    }
    3 => if @reports.pop() is some((bin, report)) {
      crew.strike(report)
      @shred(crew, bin, edit rng)
    }
    4 | 5 => {
      read = @readings(edit rng).join(" ")
      if @has_slips { @wrong_reports.push((label, crew.shred(label, 3, read))) }
    }
    else => _ = crew.hand_off(label, 1 + rng.below(3))
  }

  @sealed.push(label)
}

fn SlipHistory.set_right(edit self, crew: Crew) {
  for label in copy @sealed { @restore(crew, label) }
  while @mistyped.pop() is some((wrong, right)) { crew.correct(wrong, right) }
}

// Plays one history, and gives its findings each time that its slips have been set right.
fn findings_along_history(seed: Int, has_slips: Bool) -> List<List<Text>> {
  var rng = random.new(seed), seen = List<List<Text>>()
  with_crew(crew => {
    var history = SlipHistory { has_slips }
    for step in 1..=45 {
      history.step(crew, "B{step}", edit rng)
      if step % 15 == 0 {
        history.set_right(crew)
        seen.push(crew.findings())
      }
    }
  })

  seen
}

test "once its slips are set right, a history has the findings that it would have had without them" {
  set_time_limit(2m)
  seed = each(0..12)
  expect findings_along_history(seed, has_slips: true)
    == findings_along_history(seed, has_slips: false)
}
