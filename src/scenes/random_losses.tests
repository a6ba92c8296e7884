// Random histories, against what really happened.
// src/load.tests does this for one load. Here disks also move between two sites, whose bins are
// never merged with each other's, and false counts are made and struck later.
import random
import /src/main
import ./crew { Crew, list_of, with_crew }

with main

data RealBin { label: Text, site: Int, disks: List<Text> }

// Each disk's serial number begins with its site. One that has moved stays put, and is always read.
fn RealBin.is_own(self, serial: Str) -> Bool { serial.starts_with("{@site}-") }

data Truth { bins: List<RealBin> = [], lost: List<Text> = [], false_counts: List<Int> = [] }

fn Truth.fill(edit self, crew: Crew, label: Str, site: Int, size: Int) {
  disks = List.filled_by(size, at => "{site}-{label}-{at}")
  crew.fill(label, disks.join(" "))
  @bins.push(RealBin { label, site, disks })
}

fn Truth.take_disk(edit self, at: Size) -> Text? {
  edit bin = @bins[at]
  found = try bin.disks.find_where(serial => bin.is_own(serial))
  bin.disks.remove(found)
}

fn Truth.merge(edit self, crew: Crew, label: Str, site: Int) {
  sources = @bins.filter(bin => bin.site == site)
  crew.merge(sources.map(bin => copy bin.label).join(" "), label)
  @bins.retain(bin => bin.site != site)
  @bins.push(RealBin { label, site, disks: sources.flat_map(bin => copy bin.disks) })
}

fn Truth.shred(edit self, crew: Crew, at: Size, edit rng: random.Rng) {
  bin = @bins.remove(at)
  var readable = List<Text>()
  for serial in bin.disks {
    if not bin.is_own(serial) or rng.below(3) == 0 { readable.push(serial) }
  }

  if rng.below(3) == 0 {
    crew.strike(crew.shred(bin.label, 9, @lost.first_items(9).join(" ")))
  }

  _ = crew.shred(bin.label, bin.disks.size, readable.join(" "))
}

test "the server ends up knowing how many disks were lost, and certifies none of them" {
  set_time_limit(4m)
  var rng = random.new(each(0..12))
  has_rescans = each(false, true)
  with_crew(crew => {
    var truth = Truth {}
    for step in 0..40 {
      if truth.bins.size < 3 { truth.fill(crew, "F{step}", rng.below(2), 1 + rng.below(4)) }
      at = rng.below(truth.bins.size)
      bin = copy truth.bins[at]
      match rng.below(if has_rescans { 10 } else { 8 }) {
        0 => if truth.take_disk(at) is some(serial) { truth.lost.push(serial) }
        1 => if truth.bins.find_where(other => other.site != bin.site) is some(to) {
          if truth.take_disk(at) is some(serial) { truth.bins[to].disks.push(serial) }
        }
        2 => truth.merge(crew, "M{step}", bin.site)
        3 => truth.false_counts.push(crew.hand_off(bin.label, rng.below(9)))
        4 => truth.shred(crew, at, edit rng)
        8 | 9 => {
          _ = crew.rescan(bin.label, "R{step}", bin.disks.join(" "))
          truth.bins[at].label = "R{step}"
        }
        else => _ = crew.hand_off(bin.label, bin.disks.size)
      }
    }

    crew.expect_findings_to_agree()
    while not truth.bins.is_empty() { truth.shred(crew, 0, edit rng) }
    crew.expect_findings_to_agree()
    expect crew.missing() >= truth.lost.size

    for count_id in truth.false_counts { crew.strike(count_id) }
    crew.expect_findings_to_agree()
    in_doubt = Set.of(list_of(crew.disks("in_doubt")))
    expect crew.missing() == truth.lost.size and crew.disks("waiting") == ""
    expect truth.lost.all(serial => in_doubt.has(serial))

    listed = crew.auditor.get("/discrepancies")
    for at in 0..listed.int_at("items.size") {
      group = list_of(crew.group(listed.int_at("items.{at}.id")))
      expect listed.int_at("items.{at}.missing") > 0 and truth.lost.any(serial => group.has(serial))
    }
  })
}
