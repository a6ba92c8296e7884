// These tests run the real server beside an empty database, on a simulated network and clock.
import json
import random
import sql
import tasks
import server/db { Schema }
import server/scenarios { Reply, TestClient, anonymous, as_user, checkpoint, kill, start, wait }
import server/test_db
import ./scenes/crew {
  Crew, admin, column, hire, hire_crew, is_refused, list_of, read_elsewhere_on, with_crew,
  with_token,
}

with main

// ## Against what really happened
// load.tests does this for one load. Here disks also move between two sites, whose bins are never
// merged with each other's, and false counts are made and struck later.

data RealBin { label: Text, site: Int, disks: List<Text> }

// Each disk's serial number begins with its site. One that has moved stays put, and is always read.
fn RealBin.is_own(self, serial: Str) -> Bool { serial.starts_with("{@site}-") }

data Truth { bins: List<RealBin> = [], lost: List<Text> = [], false_counts: List<Int> = [] }

fn Truth.fill(edit self, crew: Crew, label: Str, site: Int, size: Int) {
  disks = List.filled_by(size, at => "{site}-{label}-{at}")
  crew.fill(label, disks.join(" "))
  @bins.push(RealBin { label, site, disks })
}

fn Truth.take_disk(edit self, at: Size) -> Text? {
  edit bin = @bins[at]
  found = try bin.disks.find_where(serial => bin.is_own(serial))
  bin.disks.remove(found)
}

fn Truth.merge(edit self, crew: Crew, label: Str, site: Int) {
  sources = @bins.filter(bin => bin.site == site)
  crew.merge(sources.map(bin => copy bin.label).join(" "), label)
  @bins.retain(bin => bin.site != site)
  @bins.push(RealBin { label, site, disks: sources.flat_map(bin => copy bin.disks) })
}

fn Truth.shred(edit self, crew: Crew, at: Size, edit rng: random.Rng) {
  bin = @bins.remove(at)
  var readable = List<Text>()
  for serial in bin.disks {
    if not bin.is_own(serial) or rng.below(3) == 0 { readable.push(serial) }
  }

  if rng.below(3) == 0 {
    crew.strike(crew.shred(bin.label, 9, @lost.first_items(9).join(" ")))
  }

  _ = crew.shred(bin.label, bin.disks.size, readable.join(" "))
}

test "the server ends up knowing how many disks were lost, and certifies none of them" {
  set_time_limit(4m)
  var rng = random.new(each(0..12))
  has_rescans = each(false, true)
  with_crew(crew => {
    var truth = Truth {}
    for step in 0..40 {
      if truth.bins.size < 3 { truth.fill(crew, "F{step}", rng.below(2), 1 + rng.below(4)) }
      at = rng.below(truth.bins.size)
      bin = copy truth.bins[at]
      match rng.below(if has_rescans { 10 } else { 8 }) {
        0 => if truth.take_disk(at) is some(serial) { truth.lost.push(serial) }
        1 => if truth.bins.find_where(other => other.site != bin.site) is some(to) {
          if truth.take_disk(at) is some(serial) { truth.bins[to].disks.push(serial) }
        }
        2 => truth.merge(crew, "M{step}", bin.site)
        3 => truth.false_counts.push(crew.hand_off(bin.label, rng.below(9)))
        4 => truth.shred(crew, at, edit rng)
        8 | 9 => {
          _ = crew.rescan(bin.label, "R{step}", bin.disks.join(" "))
          truth.bins[at].label = "R{step}"
        }
        else => _ = crew.hand_off(bin.label, bin.disks.size)
      }
    }

    crew.expect_findings_to_agree()
    while not truth.bins.is_empty() { truth.shred(crew, 0, edit rng) }
    crew.expect_findings_to_agree()
    expect crew.missing() >= truth.lost.size

    for count_id in truth.false_counts { crew.strike(count_id) }
    crew.expect_findings_to_agree()
    in_doubt = Set.of(list_of(crew.disks("in_doubt")))
    expect crew.missing() == truth.lost.size and crew.disks("waiting") == ""
    expect truth.lost.all(serial => in_doubt.has(serial))

    listed = crew.auditor.get("/discrepancies")
    for at in 0..listed.int_at("items.size") {
      group = list_of(crew.group(listed.int_at("items.{at}.id")))
      expect listed.int_at("items.{at}.missing") > 0 and truth.lost.any(serial => group.has(serial))
    }
  })
}

// ## Against the same history with no slips
// A history is played twice. The second time, some scans are mistyped and some bins are reported on
// by mistake, and an auditor sets those right later. Its other records needn't be true.

data History {
  has_slips: Bool,
  scanned: Int = 0,
  sealed: List<Text> = [],
  reports: List<(Text, Int)> = [],    // those that stand, as a bin and an id
  mistyped: List<(Text, Text)> = [],  // the wrong number and the right one
  wrong_reports: List<(Text, Int)> = [],
}

// A report may read any of these: our disks, those yet to be scanned in, and the wrong numbers.
fn History.readings(self, edit rng: random.Rng) -> List<Text> {
  List.filled_by(rng.below(4), _ => {
    if rng.below(5) == 0 { "T{rng.below(3)}" } else { "D{rng.below(@scanned + 3)}" }
  })
}

fn History.fill(edit self, crew: Crew, label: Str, edit rng: random.Rng) {
  var typed = List<Text>()
  for _ in 0..1 + rng.below(2) {
    (right, wrong) = ("D{@scanned}", "T{@mistyped.size}")
    @scanned += 1
    if rng.below(2) == 0 and @has_slips {
      @mistyped.push((wrong, right))
      typed.push(wrong)
    } else {
      typed.push(right)
    }
  }

  crew.fill(label, typed.join(" "))
  @sealed.push(label)
}

fn History.shred(edit self, crew: Crew, label: Str, edit rng: random.Rng) {
  read = @readings(edit rng)
  @reports.push((label, crew.shred(label, read.size + rng.below(3), read.join(" "))))
}

// Undoes the wrong report on this bin, if it has one.
fn History.restore(edit self, crew: Crew, label: Str) {
  at = @wrong_reports.find_where(((bin, _)) => bin == label) else return
  crew.strike(@wrong_reports.remove(at).1)
  crew.restore(label)
}

fn History.step(edit self, crew: Crew, new_label: Str, edit rng: random.Rng) {
  if @sealed.size < 3 { return @fill(crew, new_label, edit rng) }
  label = @sealed.remove(rng.below(@sealed.size))
  @restore(crew, label)
  match rng.below(8) {
    0 | 1 => return @shred(crew, label, edit rng)
    2 => {
      other = @sealed.remove(0)
      @restore(crew, other)
      crew.merge("{label} {other}", new_label)
      return @sealed.push(new_label)
    }
    3 => if @reports.pop() is some((bin, report)) {
      crew.strike(report)
      @shred(crew, bin, edit rng)
    }
    4 | 5 => {
      read = @readings(edit rng).join(" ")
      if @has_slips { @wrong_reports.push((label, crew.shred(label, 3, read))) }
    }
    else => _ = crew.hand_off(label, 1 + rng.below(3))
  }

  @sealed.push(label)
}

fn History.set_right(edit self, crew: Crew) {
  for label in copy @sealed { @restore(crew, label) }
  while @mistyped.pop() is some((wrong, right)) { crew.correct(wrong, right) }
}

fn play(seed: Int, has_slips: Bool) -> List<List<Text>> {
  var rng = random.new(seed), seen = List<List<Text>>()
  with_crew(crew => {
    var history = History { has_slips }
    for step in 1..=45 {
      history.step(crew, "B{step}", edit rng)
      if step % 15 == 0 {
        history.set_right(crew)
        seen.push(crew.findings())
      }
    }
  })

  seen
}

test "once its slips are set right, a history has the findings that it would have had without them" {
  set_time_limit(2m)
  seed = each(0..12)
  expect play(seed, has_slips: true) == play(seed, has_slips: false)
}

// ## Against the same history with no rescans
// A history is played twice. In the model, each rescan is replaced by what NOTES.md likens it to:
// the bin is shredded with the listed disks all read, and they're scanned into the new bin under
// new numbers. In the real one, some scans are also mistyped, and corrected later. No record need
// be true.

data Tracked { found_by: List<Int> = [], is_mistyped: Bool }
data SealedBin { label: Text, disks: List<Size> }
data ShreddedBin { bin: SealedBin, shredded_at: Int, report: Int }

data Rescanning {
  is_model: Bool,
  disks: List<Tracked> = [],
  sealed: List<SealedBin> = [],
  shredded: List<ShreddedBin> = [],
}

const now = 9999

// The number on a disk's label at that time. In the model, it changes at each rescan that finds it.
fn Rescanning.serial(self, disk: Size, time: Int) -> Text {
  finds = @disks.get(disk)?.found_by.count(id => id < time) else 0
  if @is_model { "D{disk}-{finds}" } else { "D{disk}-0" }
}

fn Rescanning.on_record(self, disk: Size) -> Text {
  if @disks[disk].is_mistyped { "T{disk}" } else { @serial(disk, now) }
}

fn Rescanning.all_on_record(self, disks: [Size]) -> Text {
  disks.map(disk => @on_record(disk)).join(" ")
}

fn Rescanning.fill(edit self, crew: Crew, label: Str, edit rng: random.Rng) {
  disks = List.filled_by(1 + rng.below(3), at => Size(@disks.size + at))
  for _ in disks {
    @disks.push(Tracked { is_mistyped: rng.below(3) == 0 and not @is_model })
  }

  crew.fill(label, @all_on_record(disks))
  @sealed.push(SealedBin { label, disks })
}

// Most of a bin's disks, and perhaps any one of the first `among`.
fn SealedBin.roughly(self, among: Int, edit rng: random.Rng) -> List<Size> {
  var disks = List<Size>()
  for disk in @disks {
    if rng.below(6) > 0 { disks.push(disk) }
  }

  if rng.below(2) == 0 { disks.push(rng.below(among)) }
  Set.of(disks).keys()
}

fn Rescanning.report(self, crew: Crew, bin: SealedBin, time: Int, edit rng: random.Rng) -> Int {
  held = bin.roughly(@disks.size + 2, edit rng)
  read = held[rng.below(held.size + 1)..]
  crew.shred(bin.label, held.size, read.map(disk => @serial(disk, time)).join(" "))
}

fn Rescanning.rescan(edit self, crew: Crew, bin: SealedBin, into: Str, edit rng: random.Rng) {
  disks = bin.roughly(@disks.size, edit rng)
  listed = @all_on_record(disks)
  id = if @is_model {
    crew.shred(bin.label, disks.size, listed)
  } else {
    crew.rescan(bin.label, into, listed)
  }

  for disk in disks { @disks[disk].found_by.push(id) }
  if @is_model { crew.fill(into, @all_on_record(disks)) }
  @sealed.push(SealedBin { label: into, disks })

  // Nothing that came before certifies them.
  expect Set.of(list_of(crew.disks("waiting"))).has_all(Set.of(list_of(@all_on_record(disks))))
}

// Strikes an earlier report, and either replaces it or restores its bin.
fn Rescanning.strike(edit self, crew: Crew, edit rng: random.Rng) {
  if @shredded.is_empty() { return }
  struck = @shredded.remove(rng.below(@shredded.size))
  crew.strike(struck.report)
  if rng.below(4) == 0 {
    crew.restore(struck.bin.label)
    return @sealed.push(struck.bin)
  }

  report = @report(crew, struck.bin, struck.shredded_at, edit rng)
  @shredded.push(ShreddedBin { ..struck, report })
}

fn Rescanning.step(edit self, crew: Crew, new_label: Str, edit rng: random.Rng) {
  if @sealed.size < 3 { return @fill(crew, new_label, edit rng) }
  if rng.below(6) == 0 { return @strike(crew, edit rng) }
  bin = @sealed.remove(rng.below(@sealed.size))
  match rng.below(8) {
    0..=2 => @rescan(crew, bin, new_label, edit rng)
    3 | 4 => {
      report = @report(crew, bin, now, edit rng)
      @shredded.push(ShreddedBin { bin, shredded_at: report, report })
    }
    5 => {
      other = @sealed.remove(0)
      crew.merge("{bin.label} {other.label}", new_label)
      @sealed.push(SealedBin { label: new_label, disks: bin.disks + other.disks })
    }
    else => {
      _ = crew.hand_off(bin.label, bin.roughly(@disks.size, edit rng).size)
      @sealed.push(bin)
    }
  }
}

fn Rescanning.correct_all(edit self, crew: Crew) {
  for disk in 0..@disks.size {
    if @disks[disk].is_mistyped { crew.correct(@on_record(disk), @serial(disk, now)) }
    @disks[disk].is_mistyped = false
  }
}

// What an auditor is told of each disk and each discrepancy, but for what only a rescan has.
fn Rescanning.findings(self, crew: Crew) -> List<Text> {
  var seen = List<Text>()
  for disk in 0..@disks.size {
    shown = crew.auditor.get("/disks/{@on_record(disk)}")
    is_read = shown.contains(`"basis":"scanned"`)
    seen.push("D{disk} {shown.text_at("status")} {is_read} {shown.json_at("discrepancies")}")
  }

  for row in crew.listed("expected counted missing in_doubt surplus undercount read_twice") {
    shown = crew.auditor.get("/discrepancies/{row[0]}")
    seen.append([
      "{row} {shown.text_at("group")} {shown.int_at("strays.size")} strays",
      column(shown, "handoffs_to_examine", "id"),
      column(shown, "bins_to_examine", "label"),
      "{list_of(column(shown, "read_elsewhere", "report")).sorted()}",
    ])
  }

  seen
}

fn play_rescans(seed: Int, is_model: Bool) -> List<List<Text>> {
  var rng = random.new(seed), seen = List<List<Text>>()
  with_crew(crew => {
    var history = Rescanning { is_model }
    for step in 1..=45 {
      history.step(crew, "B{step}", edit rng)
      if step % 15 == 0 {
        history.correct_all(crew)
        seen.push(history.findings(crew))
        crew.expect_findings_to_agree()
      }
    }
  })

  seen
}

test "a rescan has the findings of a report that read all that it found, and a scan of those anew" {
  set_time_limit(3m)
  seed = each(0..12)
  expect play_rescans(seed, is_model: false) == play_rescans(seed, is_model: true)
}

// ## Strays, against where they could have been
// Empty bins are handed off with extra disks, and then shredded or rescanned with any of the same
// three strays. Reports are struck and replaced, and the strays' numbers are changed and put back.

// `ended_at` is when it was shredded or rescanned, and `count` is that report or rescan if it
// stands.
data Host {
  handoff: Int,
  extra: Int,
  ended_at: Int = now,
  count: Int? = none,
  is_rescanned: Bool = false,
  strays: List<Size> = [],
}

data Hosts { bins: List<Host> = [], is_renamed: List<Bool> = [false, false, false] }

fn Hosts.serial(self, disk: Size) -> Text {
  if @is_renamed[disk] { "Y{disk}" } else { "X{disk}" }
}

// A report reads a disk's first number, which is nobody's while the disk has another.
fn Hosts.saw(self, host: Host, disk: Size) -> Bool {
  host.count is not none and host.strays.has(disk) and (host.is_rescanned or not @is_renamed[disk])
}

// It couldn't if it was last seen going into the shredder, or into a new bin after the handoff.
fn Hosts.could_be_extra(self, host: Host, disk: Size) -> Bool {
  if not @saw(host, disk) { return host.count is not none }
  earlier = @bins.filter(other => @saw(other, disk) and other.ended_at < host.ended_at)
  last_seen = earlier.max_by(other => other.ended_at) else return true
  last_seen.is_rescanned and last_seen.ended_at < host.handoff
}

fn Hosts.step(edit self, crew: Crew, edit rng: random.Rng) {
  at = rng.below(@bins.size + 2)
  if at >= @bins.size {
    (label, extra) = ("H{@bins.size}", 1 + rng.below(2))
    crew.fill(label, "")
    return @bins.push(Host { handoff: crew.hand_off(label, extra), extra })
  }

  host = copy @bins[at]
  if host.is_rescanned or rng.below(6) == 0 {
    disk = rng.below(3)
    serial = @serial(disk)
    @is_renamed[disk] = not @is_renamed[disk]
    return crew.correct(serial, @serial(disk))
  }

  if host.count is some(report) {
    crew.strike(report)
    @bins[at].count = none
    if rng.below(3) > 0 { return }
    crew.restore("H{at}")
    @bins[at].ended_at = now
    return
  }

  strays = Set.of(List.filled_by(1 + rng.below(3), _ => Size(rng.below(3)))).keys()
  is_rescanned = host.ended_at == now and rng.below(3) == 0
  id = if is_rescanned {
    crew.rescan("H{at}", "R{at}", strays.map(disk => @serial(disk)).join(" "))
  } else {
    crew.shred("H{at}", strays.size, strays.map(disk => "X{disk}").join(" "))
  }

  @bins[at] = Host { ..host, ended_at: min(host.ended_at, id), count: id, is_rescanned, strays }
}

test "a handoff is a conflict just when too few of its load's strays could have been its extra disks" {
  set_time_limit(3m)
  var rng = random.new(each(0..12))
  with_crew(crew => {
    crew.fill("X", "X0 X1 X2")
    var hosts = Hosts {}
    for _ in 0..50 {
      hosts.step(crew, edit rng)
      unexplained = hosts.bins.filter(host => {
        host.strays.count(disk => hosts.could_be_extra(host, disk)) < host.extra
      })

      listed = crew.listed("").map(row => row[0])
      expect listed.filter(id => hosts.bins.any(host => host.handoff == id))
        == unexplained.map(host => host.handoff)
    }
  })
}

// ## Certificates, against an auditor's own work
// Before there were certificates, an auditor pasted one together from the other routes.

// The history of the last bin of this one's load.
fn Crew.last_bin_of(self, label: Str) -> Reply {
  history = @auditor.get("/bins/{label}")
  if history.text_at("state") != "merged" { return history }
  @last_bin_of(history.text_at("merged_into"))
}

// A disk, the bins that it has been in since it was scanned or a rescan last found it, and the bins
// that it was in before.
data Placed { serial: Text, status: Text, bins: List<Text>, earlier_bins: List<Text> }

fn Crew.place(self, serial: Str, made_by_rescans: Set<Text>) -> Placed {
  disk = @auditor.get("/disks/{serial}")
  bins = List.filled_by(disk.int_at("bins.size"), at => disk.text_at("bins.{at}"))
  since = bins.find_last_where(label => made_by_rescans.has(label)) else 0
  Placed {
    serial,
    status: disk.text_at("status"),
    bins: bins[since..],
    earlier_bins: bins[..since],
  }
}

fn Crew.expect_certificate_by_hand(self, label: Str, all_placed: [Placed]) {
  last = @last_bin_of(label)
  report = standing_report_in(last) else {
    expect @certified(label) == "not_shredded"
    return
  }

  held = all_placed.filter(disk => disk.bins.has(label))
  if held.any(disk => disk.status == "in_doubt") {
    expect @certified(label) == "in_doubt"
    return
  }

  expect held.all(disk => disk.status == "destroyed")
  expect @certified(label) == held.map(disk => copy disk.serial).sorted().join(" ")
  certificate = @certificate(label)
  expect certificate.text_at("shredded_in") == last.text_at("label")
  expect certificate.int_at("report") == report
  expect held.all(disk => not last.json_at("strays").contains(json.quote(disk.serial)))
  expect read_elsewhere_on(certificate)
    == readings_since_rescans()
      .filter(row => row[2] != "{report}" and held.any(disk => disk.serial == row[0]))
      .map(row => row.join(" "))

  // Each other disk that ever belonged in it is listed, once.
  sources = @sources_of(label)
  taken = all_placed
    .filter(disk => not disk.bins.has(label) and disk.earlier_bins.any(bin => sources.has(bin)))
    .sorted_by(disk => copy disk.serial)
  expect ["serial", "status", "bin"].map(field => column(certificate, "taken_by_rescan", field))
    == [
      taken.map(disk => copy disk.serial).join(" "),
      taken.map(disk => copy disk.status).join(" "),
      taken.map(disk => copy disk.bins[0]).join(" "),
    ]
}

// The serial number, bin and report of each standing reading of a disk that no rescan has found
// since.
fn readings_since_rescans() -> List<List<Text>> {
  test_db.rows("""
    select serial, label, count_id::text
    from reading join standing_report on standing_report.id = count_id join bin on bin.id = bin_id
    where disk_id is not null
      and shredded_at > all (select count_id from found_disk where disk_id = reading.disk_id)
    order by serial, reading.count_id
    """)
    .map(row => row.filter_map(cell => copy cell))
}

// A bin, and all that were merged into it.
fn Crew.sources_of(self, label: Str) -> List<Text> {
  history = @auditor.get("/bins/{label}")
  var labels: List<Text> = [label]
  for at in 0..history.int_at("merged_from.size") {
    labels.append(@sources_of(history.text_at("merged_from.{at}")))
  }

  labels
}

// The id of the report in a bin's history that hasn't been struck.
fn standing_report_in(history: Reply) -> Int? {
  for at in 0..history.int_at("counts.size") {
    count = history.json_at("counts.{at}")
    if count.contains(`"kind":"destruction"`) and not count.contains("struck_by") {
      return history.int_at("counts.{at}.id")
    }
  }

  none
}

// Every row of every table.
fn all_rows() -> List<List<Text?>> {
  test_db.rows("""
    select query_to_xml(format('select * from %I t order by t::text', tablename), true, false, '')::text
    from pg_tables where schemaname = 'public' order by tablename
    """)
}

test "every bin's certificate is the one that an auditor would put together, and changes nothing" {
  set_time_limit(3m)
  var rng = random.new(each(0..12))
  with_crew(crew => {
    var history = Rescanning { is_model: false }
    for step in 1..=60 {
      history.step(crew, "B{step}", edit rng)
      if step == 40 { history.correct_all(crew) }
    }

    labels = test_db.rows("select label from bin order by id").filter_map(row => copy row[0])
    made_by_rescans =
      Set.of(labels.filter(label => crew.auditor.get("/bins/{label}").contains("rescanned_from")))
    placed = list_of(column(crew.auditor.get("/disks"), "items", "serial"))
      .map(serial => crew.place(serial, made_by_rescans))

    before = all_rows()
    for label in labels { crew.expect_certificate_by_hand(label, placed) }
    expect all_rows() == before
  })
}
