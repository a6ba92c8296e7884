// Rescanning a sealed bin into a new one.
import server/scenarios { wait }
import /src/main
import ./crew { Crew, column, hire, is_refused, list_of, with_crew }

with main

// ## What a rescan finds

// Returns the id of the short handoff.
fn Crew.rescan_a_short_truck(self) -> Int {
  @fill("A", "A1 A2 A3")
  @fill("B", "B1 B2 B3")
  @merge("A B", "T")
  _ = @hand_off("T", 6)
  short = @hand_off("T", 5)
  expect @in_doubt_and_missing() == (6, 1)
  _ = @rescan("T", "U", "A1 A2 A3 B1 B3")
  short
}

test "a rescan shows which disk is missing, and the rest can then be certified" {
  with_crew(crew => {
    short = crew.rescan_a_short_truck()
    expect crew.auditor.get("/summary").body
      == `{"disks":6,"destroyed":0,"waiting":5,"in_doubt":1,"missing":1}`
    expect crew.listed("missing in_doubt") == [[short, 1, 1]] and crew.group(short) == "B2"

    _ = (crew.hand_off("U", 5), crew.shred("U", 5))
    expect crew.disks("destroyed") == "A1 A2 A3 B1 B3" and crew.disks("in_doubt") == "B2"
    expect list_of(column(crew.auditor.get("/disks?status=destroyed"), "items", "basis"))
      == List.filled(5, Text("group_accounted_for"))
  })
}

test "a disk that's lost after a rescan is a second loss" {
  with_crew(crew => {
    short = crew.rescan_a_short_truck()
    _ = crew.hand_off("U", 5)
    report = crew.shred("U", 4)
    expect crew.in_doubt_and_missing() == (6, 2)
    expect crew.listed("missing in_doubt") == [[short, 1, 1], [report, 1, 5]]
  })
}

test "a rescan can be short, until the disk turns up in a rescan or a report" {
  is_found_by_rescan = each(true, false)
  with_crew(crew => {
    crew.fill("C", "C1 C2 C3")
    _ = crew.hand_off("C", 3)
    rescan = crew.rescan("C", "D", "C1 c1 C2")
    expect crew.listed("expected counted missing in_doubt") == [[rescan, 3, 2, 1, 1]]
    expect column(crew.auditor.get("/discrepancies"), "items", "kind") == "rescan"

    crew.fill("E", "")
    if is_found_by_rescan {
      _ = crew.rescan("E", "F", "C3")
      expect crew.disks("waiting") == "C1 C2 C3"
    } else {
      _ = crew.shred("E", 1, "C3")
      expect crew.disks("waiting") == "C1 C2" and crew.disks("destroyed") == "C3"
    }

    expect crew.listed("").is_empty()
  })
}

test "a handoff that a rescan shows to be too low stays listed, and doesn't touch the new bin" {
  with_crew(crew => {
    crew.fill("G", "G1 G2 G3")
    low = crew.hand_off("G", 2)
    _ = crew.rescan("G", "GG", "G1 G2 G3")
    expect crew.listed("undercount missing in_doubt") == [[low, 1, 0, 0]]
    expect crew.disks("waiting") == "G1 G2 G3"

    _ = crew.shred("GG", 3)
    expect crew.disks("destroyed") == "G1 G2 G3"
    crew.strike(low)
    expect crew.listed("").is_empty()
  })
}

test "a disk that a rescan finds in the wrong bin explains both bins' counts" {
  with_crew(crew => {
    crew.fill("H", "H1 H2 H3")
    crew.fill("J", "J1 J2")
    _ = (crew.hand_off("H", 2), crew.hand_off("J", 3))
    expect crew.disks("in_doubt") == "H1 H2 H3 J1 J2"

    _ = crew.rescan("J", "K", "J1 J2 H3")
    expect crew.listed("").is_empty() and crew.disks("waiting") == "H1 H2 H3 J1 J2"
    expect crew.auditor.get("/disks/H3").json_at("bins") == `["H","K"]`
    _ = crew.shred("H", 2)
    expect crew.disks("destroyed") == "H1 H2"
    _ = crew.shred("K", 3)
    expect crew.disks("destroyed") == "H1 H2 H3 J1 J2"
  })
}

test "a rescan under the wrong label is short, until the other bin is rescanned with its disks" {
  with_crew(crew => {
    crew.fill_with_three_each("A B")
    mislabeled = crew.rescan("B", "H", "A1 A2 A3")
    expect crew.listed("missing in_doubt") == [[mislabeled, 3, 3]]

    _ = crew.rescan("A", "J", "B1 B2 B3")
    expect crew.listed("").is_empty() and crew.disks("waiting") == "A1 A2 A3 B1 B2 B3"
  })
}

test "a disk that a rescan has found isn't scanned back into the open bin that it came from" {
  with_crew(crew => {
    _ = (crew.open("A"), crew.scan("A", "a1 a2"))
    crew.fill("B", "")
    _ = crew.rescan("B", "C", "a2")
    refused = crew.scan("A", "a1 a2")
    expect is_refused(refused, "already_scanned") and refused.text_at("field") == "serials[1]"

    _ = (crew.seal("A"), crew.shred("A", 1))
    expect crew.disks("destroyed") == "A1" and crew.disks("waiting") == "A2"
  })
}

test "a rescan that's refused changes nothing" {
  with_crew(crew => {
    crew.fill("Q", "Q1 Q2 Q8")
    crew.correct("Q8", "Q3")
    for (disks, at) in [("Q1 X9 Q2", 1), ("q1 Q1 x9 X8 X9", 2), ("Q8", 0)] {
      refused = crew.try_rescan("Q", "W", disks)
      expect is_refused(refused, "unknown_serial") and refused.text_at("field") == "serials[{at}]"
    }

    expect is_refused(crew.try_rescan("Q", "Q", "Q1"), "label_taken")
    expect Crew { ..crew, technician: crew.handler }.try_rescan("Q", "W", "Q1").status() == 403
    expect crew.try_rescan("Z", "W", "Q1").status() == 404
    expect crew.try_rescan("Q", "W/1", "Q1").status() == 400
    expect crew.try_rescan("Q", "W", "..").status() == 400
    _ = crew.open("O")
    expect is_refused(crew.try_rescan("O", "W", "Q1"), "bin_open")

    history = crew.auditor.get("/bins/Q")
    expect history.text_at("state") == "sealed" and history.json_at("counts") == "[]"
    expect crew.auditor.get("/bins/W").status() == 404

    crew.merge("Q", "M")
    expect is_refused(crew.try_rescan("Q", "W", "Q1"), "bin_merged")
    crew.strike(crew.shred("M", 3))
    expect is_refused(crew.try_rescan("M", "W", "Q1"), "bin_shredded")
    crew.restore("M")
    expect crew.try_rescan("M", "W", "Q1 Q3").status() == 201 and crew.disks("in_doubt") == "Q2"
  })
}

test "a rescan may find nothing, and is final" {
  with_crew(crew => {
    crew.fill("Q", "Q1 Q2")
    reply = crew.try_rescan("Q", "W", "")
    expect reply.status() == 201 and reply.body == `{"id":1}`
    expect crew.in_doubt_and_missing() == (2, 2)

    expect is_refused(crew.try_hand_off("Q", 2), "bin_rescanned")
    expect is_refused(crew.try_merge("Q", "M"), "bin_rescanned")
    expect is_refused(crew.try_shred("Q", 2), "bin_rescanned")
    expect is_refused(crew.try_rescan("Q", "X", "Q1"), "bin_rescanned")
    expect is_refused(crew.try_restore("Q"), "bin_rescanned")
    expect is_refused(crew.scan("Q", "Q3"), "bin_rescanned")
    expect is_refused(crew.try_strike(1), "rescan_is_final")
    expect crew.auditor.get("/bins/Q").text_at("state") == "rescanned"
    expect crew.auditor.get("/bins/W").text_at("state") == "sealed"
  })
}

// ## Reports and corrections, before and after a rescan

test "a rescan withdraws the certificate of a disk that it finds, and shows the total was false" {
  with_crew(crew => {
    crew.fill("L", "L1 L2 L3")
    crew.fill("N", "N1")
    report = crew.shred("L", 3)
    expect crew.disks("destroyed") == "L1 L2 L3"

    _ = crew.rescan("N", "P", "N1 L3")
    expect crew.disks("waiting") == "L3 N1"
    expect crew.listed("expected counted surplus missing in_doubt") == [[report, 2, 3, 1, 0, 2]]

    crew.strike(report)
    _ = crew.shred("L", 2)
    expect crew.listed("").is_empty()
    expect crew.disks("destroyed") == "L1 L2" and crew.disks("waiting") == "L3 N1"
  })
}

test "a report doesn't certify a disk that a rescan found since, even if it's made again" {
  with_crew(crew => {
    crew.fill("L", "L1 L2 L3")
    crew.fill("N", "N1")
    var report = crew.shred("L", 3, "L3")
    _ = crew.rescan("N", "P", "N1 L3")
    for _ in 0..2 {
      expect crew.disks("waiting") == "L3 N1"
      expect crew.listed("expected counted read_twice missing in_doubt")
        == [[report, 3, 3, 1, 0, 2]]
      crew.strike(report)
      report = crew.shred("L", 3, "L3")
    }
  })
}

test "a reading that a rescan belies is a conflict in the load that the disk then belonged to" {
  is_mistyped = each(false, true)
  with_crew(crew => {
    both = if is_mistyped { "typo a2" } else { "a1 a2" }
    crew.fill("A", both)
    crew.fill("X", "")
    _ = crew.rescan("A", "B", both)
    report = crew.shred("X", 1, "a1")
    second = crew.rescan("B", "C", both)
    _ = crew.rescan("C", "D", both)
    if is_mistyped { crew.correct("typo", "a1") }
    expect crew.listed("read_twice in_doubt") == [[second, 1, 0]]
    expect crew.disks("waiting") == "A1 A2"

    crew.strike(report)
    expect crew.listed("").is_empty()
  })
}

test "a found disk is a stray that explains only the handoffs after its rescan" {
  with_crew(crew => {
    crew.fill("A", "a1")
    crew.fill("X", "x1")
    early = crew.hand_off("X", 2)
    _ = crew.rescan("A", "B", "a1")
    late = crew.hand_off("X", 2)
    _ = crew.shred("X", 2, "a1")
    expect crew.listed("surplus") == [[early, 1], [late, 1]]

    crew.strike(early)
    expect crew.listed("").is_empty() and crew.disks("destroyed") == "A1 X1"
  })
}

test "a rescan's bin is rescanned in turn, and a correction doesn't change what either found" {
  with_crew(crew => {
    crew.fill("R", "R1 R2 R8")
    _ = crew.rescan("R", "S", "R1 R2 R8")
    expect crew.listed("").is_empty()

    short = crew.hand_off("S", 2)
    crew.correct("R8", "R3")
    _ = crew.rescan("S", "V", "R1 R3")
    expect crew.disks("in_doubt") == "R2"

    _ = crew.shred("V", 2, "R3")
    expect crew.auditor.get("/summary").body
      == `{"disks":3,"destroyed":2,"waiting":0,"in_doubt":1,"missing":1}`
    disk = crew.auditor.get("/disks/R3")
    expect disk.text_at("basis") == "scanned" and disk.json_at("bins") == `["R","S","V"]`

    crew.correct("R2", "R8")
    expect crew.listed("missing") == [[short, 1]] and crew.disks("in_doubt") == "R8"
  })
}

// ## What auditors see of a rescan

test "a bin's history has its rescan, and the two bins name each other" {
  with_crew(crew => {
    crew.fill("Q", "q1 q2")
    crew.fill("Z", "z8")
    _ = crew.hand_off("Q", 3)
    wait(1h)
    _ = crew.rescan("Q", "W", "q1 z8")
    crew.correct("z8", "z1")

    (from, into) = (crew.auditor.get("/bins/Q"), crew.auditor.get("/bins/W"))
    expect from.text_at("rescanned_into") == "W" and not from.contains("rescanned_from")
    expect into.text_at("rescanned_from") == "Q" and not into.contains("rescanned_into")
    expect ["kind", "counted", "recorded_by"].map(field => column(from, "counts", field))
      == ["handoff rescan", "3 2", "hal tess"]
    expect from.text_at("counts.1.recorded_at").starts_with("2027-03-01T10:")
    expect from.json_at("strays") == `["Z1"]` and into.json_at("counts") == "[]"
    expect into.text_at("sealed_by") == "tess"
    expect not crew.auditor.get("/bins/Z").contains("rescanned")
  })
}

test "a found disk keeps its record, and is listed under each bin that it was rescanned into" {
  with_crew(crew => {
    _ = crew.rescan_a_short_truck()
    disk = crew.auditor.get("/disks/A1")
    expect disk.text_at("bin") == "A" and disk.json_at("bins") == `["A","T","U"]`
    expect crew.disks_of("U") == "A1 A2 A3 B1 B3" and crew.disks_of("B") == "B1 B2 B3"
    expect crew.disks_of("T") == "" and crew.disks_of("unknown") == ""

    wait(1h)
    _ = Crew { ..crew, technician: hire("tom", :technician) }.rescan("U", "V", "A1 A2")
    _ = crew.shred("V", 2)
    for field in ["id", "bin", "scanned_by", "scanned_at"] {
      expect crew.auditor.get("/disks/A1").json_at(field) == disk.json_at(field)
    }

    expect crew.auditor.get("/disks/A1").json_at("bins") == `["A","T","U","V"]`
    expect crew.disks_of("V") == "A1 A2"
    expect column(crew.auditor.get("/disks?bin=U"), "items", "status")
      == "destroyed destroyed in_doubt in_doubt in_doubt"
    expect column(crew.auditor.get("/disks?bin=U&status=in_doubt"), "items", "serial") == "A3 B1 B3"
    expect column(crew.auditor.get("/disks"), "items", "serial") == "A1 A2 A3 B1 B2 B3"
  })
}

test "a found disk is in doubt for its new bin's discrepancies, and not for its old one's" {
  with_crew(crew => {
    short = crew.rescan_a_short_truck()
    report = crew.shred("U", 4)
    expect crew.group(short) == "B2" and crew.group(report) == "A1 A2 A3 B1 B3"
    expect crew.auditor.get("/disks/B1").json_at("discrepancies") == "[{report}]"
    expect crew.auditor.get("/disks/B2").json_at("discrepancies") == "[{short}]"
    expect crew.auditor.get("/disks/B2").json_at("bins") == `["B","T"]`
    expect crew.auditor.get("/bins/U").json_at("strays") == "[]"
  })
}

test "a found disk doesn't go on with its old bin, unless its new one is merged with that" {
  with_crew(crew => {
    crew.fill("H", "H1 H2 H3")
    crew.fill("J", "J1 J2")
    _ = crew.rescan("J", "K", "J1 J2 H3")
    crew.merge("H", "L")
    expect crew.auditor.get("/disks/H3").json_at("bins") == `["H","K"]`

    short = crew.hand_off("L", 1)
    crew.merge("K L", "M")
    _ = crew.shred("M", 4, "H3")
    expect crew.auditor.get("/disks/H3").json_at("bins") == `["H","K","M"]`
    expect crew.listed("missing in_doubt") == [[short, 1, 2]] and crew.group(short) == "H1 H2"
    expect crew.auditor.get("/bins/M").json_at("strays") == "[]"
  })
}

test "a discrepancy shows where a rescan found its load's disks, and a rescan's own strays" {
  with_crew(crew => {
    crew.fill("L", "L1 L2 L3")
    crew.fill("N", "N1 N2")
    (handoff, report) = (crew.hand_off("N", 3), crew.shred("L", 3))
    rescan = crew.rescan("N", "P", "N1 L3")
    _ = crew.shred("P", 2, "N1 L3")
    expect crew.auditor.get("/discrepancies/{report}").json_at("read_elsewhere")
      == `[{"serial":"L3","bin":"N","report":3}]`

    shown = crew.auditor.get("/discrepancies/{rescan}")
    expect shown.json_at("strays") == `["L3"]` and shown.json_at("read_elsewhere") == "[]"
    expect column(shown, "handoffs_to_examine", "id") == "{handoff}" and crew.group(rescan) == "N2"
  })
}
