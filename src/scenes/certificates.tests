// Bins' certificates of destruction.
import json
import server/scenarios { wait }
import /src/main
import ./crew { Crew, admin, column, hire, list_of, read_elsewhere_on, with_crew }

with main

test "a shredded bin's certificate has its report, and its disks in ASCII order" {
  with_crew(crew => {
    crew.fill("A", "A3 a1 A10 A2")
    expect crew.certified("A") == "not_shredded"

    wait(1h)
    report = Crew { ..crew, contractor: hire("Cory", :contractor) }.shred("A", 4, "A2")
    wait(1h)
    expected = json.object()
      .put("bin", "A")
      .put("shredded_in", "A")
      .put("report", report)
      .put("recorded_by", "Cory")
      .put("recorded_at", crew.auditor.get("/bins/A").text_at("counts.0.recorded_at"))
      .put("disks", 4)
      .put("serials", list_of("A1 A10 A2 A3"))
      .put("taken_by_rescan", List<Text>())
      .put("read_elsewhere", List<Text>())
    expect crew.certificate("A").status() == 200 and crew.certificate("A").body == expected.finish()

    for other in [admin(), crew.technician, crew.handler, crew.contractor] {
      expect other.get("/bins/A/certificate").status() == 403
    }

    expect crew.certificate("NOPE").status() == 404
  })
}

test "a merged bin's certificate has the disks that went into it, and its load's report" {
  with_crew(crew => {
    crew.fill_with_three_each("B C")
    crew.fill("D", "D1")
    crew.merge("B C", "M")
    crew.merge("M D", "N")
    expect crew.certified("B") == "not_shredded"

    report = crew.shred("N", 7)
    expect ["B", "M", "N"].map(label => crew.certified(label))
      == ["B1 B2 B3", "B1 B2 B3 C1 C2 C3", "B1 B2 B3 C1 C2 C3 D1"]
    for label in ["B", "M", "N"] {
      certificate = crew.certificate(label)
      expect certificate.text_at("shredded_in") == "N" and certificate.int_at("report") == report
    }
  })
}

test "a shortfall holds up the certificates of just the bins that have its disks" {
  with_crew(crew => {
    crew.fill_with_three_each("B C")
    crew.fill("D", "D1")
    _ = crew.hand_off("B", 2)
    crew.merge("B C", "M")
    crew.merge("M D", "N")
    expect crew.certified("B") == "not_shredded"

    _ = crew.shred("N", 6, "B1")
    for label in ["B", "M", "N"] { expect crew.certified(label) == "in_doubt" }
    expect crew.certified("C") == "C1 C2 C3" and crew.certified("D") == "D1"
  })
}

test "a struck report gives no certificate, and the one that replaces it does" {
  with_crew(crew => {
    crew.fill("E", "E1 E2")
    short = crew.shred("E", 1)
    expect crew.certified("E") == "in_doubt"
    crew.strike(short)
    expect crew.certified("E") == "not_shredded"

    wait(1h)
    report = crew.shred("E", 2)
    expect crew.certified("E") == "E1 E2" and crew.certificate("E").int_at("report") == report
    expect crew.certificate("E").text_at("recorded_at")
      == crew.auditor.get("/bins/E").text_at("counts.1.recorded_at")
  })
}

test "a certificate has its disks' present numbers, and no strays" {
  with_crew(crew => {
    crew.fill("F", "F1 F8")
    _ = crew.shred("F", 3, "X9")
    expect crew.certified("F") == "F1 F8"
    crew.correct("F8", "F0")
    expect crew.certified("F") == "F0 F1"
  })
}

test "a rescan's new bin gets the certificate, and its old one gets none" {
  with_crew(crew => {
    crew.fill("G", "G1 G2")
    _ = crew.rescan("G", "H", "G1 G2")
    _ = crew.shred("H", 2)
    expect crew.certified("H") == "G1 G2" and crew.certified("G") == "not_shredded"
  })
}

test "an empty bin's certificate names no disks, and an open bin has none" {
  with_crew(crew => {
    crew.fill("J", "")
    _ = crew.shred("J", 0)
    expect crew.certificate("J").int_at("disks") == 0
    expect crew.certificate("J").json_at("serials") == "[]"
    _ = crew.open("K")
    expect crew.certified("K") == "not_shredded"
  })
}

test "a certificate's order is ASCII's, for punctuation too and across bins" {
  with_crew(crew => {
    crew.fill("A", "a_ ~1 a1 -b")
    crew.fill("B", "aa 9 a-2 10")
    crew.merge("A B", "M")
    _ = crew.shred("M", 8)
    expect crew.certified("M") == "-B 10 9 A-2 A1 AA A_ ~1"
  })
}

test "a conflict holds up no certificate whose disks were all read" {
  with_crew(crew => {
    for (label, disks) in [("A", "A1 A2"), ("B", "B1"), ("C", "")] { crew.fill(label, disks) }
    crew.merge("A B C", "M")
    _ = crew.shred("M", 4, "A1 A2")
    expect ["A", "B", "C", "M"].map(label => crew.certified(label))
      == ["A1 A2", "in_doubt", "", "in_doubt"]
  })
}

test "a disk that's read in another load is on its own bin's certificate, while that report stands" {
  with_crew(crew => {
    crew.fill("A", "A1 A2")
    crew.fill("B", "B1")
    other = crew.shred("B", 2, "A2")
    expect crew.certified("A") == "not_shredded"

    _ = crew.shred("A", 1)
    expect crew.certified("A") == "A1 A2" and crew.certified("B") == "B1"
    crew.strike(other)
    expect crew.certified("A") == "in_doubt"
  })
}

test "a restored bin's certificate is from the load that it goes on to" {
  with_crew(crew => {
    crew.fill("A", "A1")
    crew.strike(crew.shred("A", 1))
    crew.restore("A")
    expect crew.certified("A") == "not_shredded"

    crew.merge("A", "M")
    report = crew.shred("M", 1)
    expect crew.certified("A") == "A1" and crew.certificate("A").int_at("report") == report
  })
}

test "a disk that a rescan finds isn't on its old bin's certificate, and doesn't hold it up" {
  with_crew(crew => {
    crew.fill("H", "H1 H2 H3")
    crew.fill("J", "J1")
    _ = crew.rescan("J", "K", "J1 H3")
    _ = crew.shred("H", 2)
    expect crew.certified("H") == "H1 H2" and crew.certified("K") == "not_shredded"

    short = crew.shred("K", 1)
    expect crew.certified("H") == "H1 H2" and crew.certified("K") == "in_doubt"
    crew.strike(short)
    _ = crew.shred("K", 2)
    expect crew.certified("H") == "H1 H2" and crew.certified("K") == "H3 J1"
  })
}

test "a disk that has been in several bins of a load is named once, and by its last" {
  with_crew(crew => {
    for (label, disks) in [("H", "H1 H2"), ("X", ""), ("Y", "")] { crew.fill(label, disks) }
    _ = (crew.rescan("X", "K", "H2"), crew.rescan("Y", "L", "H2"))
    crew.merge("H K L", "M")
    _ = crew.shred("M", 2)
    expect ["H", "K", "L", "M"].map(label => crew.certified(label)) == ["H1", "", "H2", "H1 H2"]
  })
}

test "a disk that's found after it was read is taken off its certificate" {
  with_crew(crew => {
    crew.fill("L", "L1 L2")
    crew.fill("N", "")
    _ = crew.shred("L", 2, "L1 L2")
    expect crew.certified("L") == "L1 L2"
    _ = crew.rescan("N", "P", "L2")
    expect crew.certified("L") == "L1"
  })
}

test "a certificate lists a disk that a rescan took, with its present status" {
  with_crew(crew => {
    crew.fill("A", "A1 A2")
    crew.fill("B", "B1 B2 B3")
    _ = (crew.rescan("B", "H", "B1 B2 B3 A1"), crew.shred("A", 1))
    before = crew.certificate("A")
    expect crew.certified("A") == "A2"
    expect before.json_at("taken_by_rescan") == `[{"serial":"A1","status":"waiting","bin":"H"}]`
    expect before.json_at("read_elsewhere") == "[]"

    _ = crew.shred("H", 3, "B1 B2 B3")
    expect crew.certificate("A").body == before.body.replace("waiting", "in_doubt")
  })
}

test "a disk that rescans moved about is listed once, by each bin that doesn't name it" {
  with_crew(crew => {
    for (label, disks) in [("H", "H9 H2 H3"), ("X", ""), ("Y", "")] { crew.fill(label, disks) }
    _ = (crew.rescan("X", "K", "H9 H2 H3"), crew.rescan("Y", "L", "H9 H2"))
    crew.merge("H K", "M")
    crew.correct("H9", "H10")
    _ = (crew.shred("M", 1), crew.shred("L", 2))
    taken = ["H", "K", "M", "L"].map(label => {
      ["serial", "bin"].map(field => column(crew.certificate(label), "taken_by_rescan", field))
    })

    expect taken == [["H10 H2 H3", "L L K"], ["H10 H2", "L L"], ["H10 H2", "L L"], ["", ""]]
    expect ["H", "K", "M", "L"].map(label => crew.certified(label)) == ["", "H3", "H3", "H10 H2"]
  })
}

test "a certificate says where a disk that it names was read in another load" {
  with_crew(crew => {
    crew.fill("A", "A1 A2 A3")
    crew.fill("W", "")
    (own, other) = (crew.shred("A", 2), crew.shred("W", 1, "A3"))
    (of_a, of_w) = (crew.certificate("A"), crew.certificate("W"))
    expect crew.certified("A") == "A1 A2 A3" and of_a.int_at("report") == own
    expect read_elsewhere_on(of_a) == ["A3 W {other}"]
    expect of_a.json_at("taken_by_rescan") == "[]" and of_w.int_at("disks") == 0
    expect of_w.json_at("taken_by_rescan") == "[]" and of_w.json_at("read_elsewhere") == "[]"
  })
}

test "a certificate has its disks' standing readings in order, and none from before a rescan" {
  with_crew(crew => {
    for (label, disks) in [("A", "A2 A10 A3"), ("B", "B1"), ("C", "C1")] { crew.fill(label, disks) }
    for label in list_of("V W X") { crew.fill(label, "") }
    (struck, second) = (crew.shred("V", 1, "A3"), crew.shred("W", 4, "A2 A10 B1 C1"))
    crew.strike(struck)
    third = crew.shred("V", 1, "A2")
    _ = crew.rescan("X", "R", "C1")
    crew.merge("A R", "M")
    crew.merge("M B", "N")
    _ = crew.shred("N", 3, "A2 A3 C1")

    expect crew.certified("M") == "A10 A2 A3 C1"
    expect read_elsewhere_on(crew.certificate("M"))
      == ["A10 W {second}", "A2 W {second}", "A2 V {third}"]
  })
}

test "a disk that a rescan missed, and that's then read in an empty bin, is on no certificate" {
  with_crew(crew => {
    crew.fill_with_three_each("A")
    _ = (crew.rescan("A", "H", "A1 A2"), crew.shred("H", 2))
    crew.fill("W", "")
    _ = crew.shred("W", 1, "A3")

    expect crew.disks("destroyed") == "A1 A2 A3" and crew.missing() == 0
    expect crew.listed("").is_empty()
    expect ["A", "H", "W"].map(label => crew.certified(label)) == ["not_shredded", "A1 A2", ""]
  })
}
