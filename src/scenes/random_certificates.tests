// Random histories, in which each certificate is compared with one that an auditor puts together
// from the other routes. That also holds together the two forms of a disk's status, in
// src/disks.stet and src/certificates.stet.
import json
import random
import server/scenarios { Reply }
import server/test_db
import /src/main
import ./crew { Crew, column, list_of, read_elsewhere_on, with_crew }
import ./random_rescans { RescanHistory }

with main

// The history of the last bin of this one's load.
fn Crew.last_bin_of(self, label: Str) -> Reply {
  history = @auditor.get("/bins/{label}")
  if history.text_at("state") != "merged" { return history }
  @last_bin_of(history.text_at("merged_into"))
}

// A disk, the bins that it has been in since it was scanned or a rescan last found it, and the bins
// that it was in before.
data Placed { serial: Text, status: Text, bins: List<Text>, earlier_bins: List<Text> }

fn Crew.place(self, serial: Str, made_by_rescans: Set<Text>) -> Placed {
  disk = @auditor.get("/disks/{serial}")
  bins = List.filled_by(disk.int_at("bins.size"), at => disk.text_at("bins.{at}"))
  since = bins.find_last_where(label => made_by_rescans.has(label)) else 0
  Placed {
    serial,
    status: disk.text_at("status"),
    bins: bins[since..],
    earlier_bins: bins[..since],
  }
}

// The serial number, bin and report of each standing reading of a disk that no rescan has found
// since.
fn readings_since_rescans() -> List<List<Text>> {
  test_db.rows("""
    select serial, label, count_id::text
    from reading join standing_report on standing_report.id = count_id join bin on bin.id = bin_id
    where disk_id is not null
      and shredded_at > all (select count_id from found_disk where disk_id = reading.disk_id)
    order by serial, reading.count_id
    """)
    .map(row => row.filter_map(cell => copy cell))
}

// A bin, and all that were merged into it.
fn Crew.sources_of(self, label: Str) -> List<Text> {
  history = @auditor.get("/bins/{label}")
  var labels: List<Text> = [label]
  for at in 0..history.int_at("merged_from.size") {
    labels.append(@sources_of(history.text_at("merged_from.{at}")))
  }

  labels
}

// The id of the report in a bin's history that hasn't been struck.
fn standing_report_in(history: Reply) -> Int? {
  for at in 0..history.int_at("counts.size") {
    count = history.json_at("counts.{at}")
    if count.contains(`"kind":"destruction"`) and not count.contains("struck_by") {
      return history.int_at("counts.{at}.id")
    }
  }

  none
}

fn Crew.expect_certificate_by_hand(self, label: Str, all_placed: [Placed]) {
  last = @last_bin_of(label)
  report = standing_report_in(last) else {
    expect @certified(label) == "not_shredded"
    return
  }

  held = all_placed.filter(disk => disk.bins.has(label))
  if held.any(disk => disk.status == "in_doubt") {
    expect @certified(label) == "in_doubt"
    return
  }

  expect held.all(disk => disk.status == "destroyed")
  expect @certified(label) == held.map(disk => copy disk.serial).sorted().join(" ")
  certificate = @certificate(label)
  expect certificate.text_at("shredded_in") == last.text_at("label")
  expect certificate.int_at("report") == report
  expect held.all(disk => not last.json_at("strays").contains(json.quote(disk.serial)))
  expect read_elsewhere_on(certificate)
    == readings_since_rescans()
      .filter(row => row[2] != "{report}" and held.any(disk => disk.serial == row[0]))
      .map(row => row.join(" "))

  // Each other disk that ever belonged in it is listed, once.
  sources = @sources_of(label)
  taken = all_placed
    .filter(disk => not disk.bins.has(label) and disk.earlier_bins.any(bin => sources.has(bin)))
    .sorted_by(disk => copy disk.serial)
  expect ["serial", "status", "bin"].map(field => column(certificate, "taken_by_rescan", field))
    == [
      taken.map(disk => copy disk.serial).join(" "),
      taken.map(disk => copy disk.status).join(" "),
      taken.map(disk => copy disk.bins[0]).join(" "),
    ]
}

// Every row of every table.
fn all_rows() -> List<List<Text?>> {
  test_db.rows("""
    select query_to_xml(format('select * from %I t order by t::text', tablename), true, false, '')::text
    from pg_tables where schemaname = 'public' order by tablename
    """)
}

test "every bin's certificate is the one that an auditor would put together, and changes nothing" {
  set_time_limit(3m)
  var rng = random.new(each(0..12))
  with_crew(crew => {
    var history = RescanHistory { is_model: false }
    for step in 1..=60 {
      history.step(crew, "B{step}", edit rng)
      if step == 40 { history.correct_all(crew) }
    }

    labels = test_db.rows("select label from bin order by id").filter_map(row => copy row[0])
    made_by_rescans =
      Set.of(labels.filter(label => crew.auditor.get("/bins/{label}").contains("rescanned_from")))
    placed = list_of(column(crew.auditor.get("/disks"), "items", "serial"))
      .map(serial => crew.place(serial, made_by_rescans))

    before = all_rows()
    for label in labels { crew.expect_certificate_by_hand(label, placed) }
    expect all_rows() == before
  })
}
