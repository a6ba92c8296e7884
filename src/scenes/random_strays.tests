// Random histories, against where each stray could have been.
// Empty bins are handed off with extra disks, and then shredded or rescanned with any of the same
// three strays. Reports are struck and replaced, and the strays' numbers are changed and put back.
import random
import /src/main
import ./crew { Crew, with_crew }

with main

// Counts' ids serve as the clock, and this is later than any of them.
const not_yet = 9999

// A bin that strays turn up in. `ended_at` is when it was shredded or rescanned, and `count` is
// that report or rescan if it stands.
data Host {
  handoff: Int,
  extra: Int,
  ended_at: Int = not_yet,
  count: Int? = none,
  is_rescanned: Bool = false,
  strays: List<Size> = [],
}

data StrayHistory { bins: List<Host> = [], is_renamed: List<Bool> = [false, false, false] }

fn StrayHistory.serial(self, disk: Size) -> Text {
  if @is_renamed[disk] { "Y{disk}" } else { "X{disk}" }
}

// A report reads a disk's first number, which is nobody's while the disk has another.
fn StrayHistory.saw(self, host: Host, disk: Size) -> Bool {
  host.count is not none and host.strays.has(disk) and (host.is_rescanned or not @is_renamed[disk])
}

// It couldn't if it was last seen going into the shredder, or into a new bin after the handoff.
fn StrayHistory.could_be_extra(self, host: Host, disk: Size) -> Bool {
  if not @saw(host, disk) { return host.count is not none }
  earlier = @bins.filter(other => @saw(other, disk) and other.ended_at < host.ended_at)
  last_seen = earlier.max_by(other => other.ended_at) else return true
  last_seen.is_rescanned and last_seen.ended_at < host.handoff
}

fn StrayHistory.step(edit self, crew: Crew, edit rng: random.Rng) {
  at = rng.below(@bins.size + 2)
  if at >= @bins.size {
    (label, extra) = ("H{@bins.size}", 1 + rng.below(2))
    crew.fill(label, "")
    return @bins.push(Host { handoff: crew.hand_off(label, extra), extra })
  }

  host = copy @bins[at]
  if host.is_rescanned or rng.below(6) == 0 {
    disk = rng.below(3)
    serial = @serial(disk)
    @is_renamed[disk] = not @is_renamed[disk]
    return crew.correct(serial, @serial(disk))
  }

  if host.count is some(report) {
    crew.strike(report)
    @bins[at].count = none
    if rng.below(3) > 0 { return }
    crew.restore("H{at}")
    @bins[at].ended_at = not_yet
    return
  }

  strays = Set.of(List.filled_by(1 + rng.below(3), _ => Size(rng.below(3)))).keys()
  is_rescanned = host.ended_at == not_yet and rng.below(3) == 0
  id = if is_rescanned {
    crew.rescan("H{at}", "R{at}", strays.map(disk => @serial(disk)).join(" "))
  } else {
    crew.shred("H{at}", strays.size, strays.map(disk => "X{disk}").join(" "))
  }

  @bins[at] = Host { ..host, ended_at: min(host.ended_at, id), count: id, is_rescanned, strays }
}

test "a handoff is a conflict just when too few of its load's strays could have been its extra disks" {
  set_time_limit(3m)
  var rng = random.new(each(0..12))
  with_crew(crew => {
    crew.fill("X", "X0 X1 X2")
    var history = StrayHistory {}
    for _ in 0..50 {
      history.step(crew, edit rng)
      unexplained = history.bins.filter(host => {
        host.strays.count(disk => history.could_be_extra(host, disk)) < host.extra
      })

      listed = crew.listed("").map(row => row[0])
      expect listed.filter(id => history.bins.any(host => host.handoff == id))
        == unexplained.map(host => host.handoff)
    }
  })
}
