// Striking a mistaken count, and restoring a bin that wasn't really shredded.
import server/scenarios { wait }
import /src/main
import ./crew { column, is_refused, with_crew }

with main

// ## Strikes

test "a miscount leaves doubt until an auditor strikes it, and then stays on record" {
  with_crew(crew => {
    crew.fill("A", "a1 a2 a3")
    miscount = crew.hand_off("A", each(2, 4))
    _ = crew.shred("A", 3)
    expect crew.disks("in_doubt") == "A1 A2 A3"

    crew.strike(miscount)
    expect crew.disks("destroyed") == "A1 A2 A3" and crew.missing() == 0
    expect crew.auditor.get("/discrepancies").int_at("items.size") == 0
    history = crew.auditor.get("/bins/A")
    expect history.text_at("counts.0.struck_by") == "ada"
    expect history.text_at("counts.0.struck_because") == "a slip of the pen"
    expect is_refused(crew.try_strike(miscount), "already_struck")
    expect crew.try_strike(999).status() == 404
  })
}

test "a disk that moves between two bins of a load leaves doubt until both counts are struck" {
  with_crew(crew => {
    crew.fill("P", "p1 p2 p3")
    crew.fill("Q", "q1 q2 q3")
    (low, high) = (crew.hand_off("P", 2), crew.hand_off("Q", 4))
    crew.merge("P Q", "M")
    report = crew.shred("M", 6)
    expect column(crew.auditor.get("/discrepancies"), "items", "id") == "{low} {high} {report}"
    expect crew.disks("in_doubt") == "P1 P2 P3 Q1 Q2 Q3" and crew.missing() == 1

    crew.strike(low)
    expect crew.disks("in_doubt") == "P1 P2 P3 Q1 Q2 Q3" and crew.missing() == 0
    crew.strike(high)
    expect crew.disks("destroyed") == "P1 P2 P3 Q1 Q2 Q3" and crew.missing() == 0
  })
}

test "striking a true count doesn't hide the loss" {
  with_crew(crew => {
    crew.fill("A", "a1 a2")
    crew.fill("B", "b1")
    short = crew.hand_off("A", 1)
    crew.merge("A B", "M")
    report = crew.shred("M", 2)

    crew.strike(short)
    expect crew.group(report) == "A1 A2 B1" and crew.missing() == 1
    examined = column(crew.auditor.get("/discrepancies/{report}"), "handoffs_to_examine", "id")
    expect examined == "{short}"
  })
}

test "a struck report certifies nothing in any load, and can be replaced" {
  with_crew(crew => {
    crew.fill("A", "a1 a2")
    crew.fill("B", "b1 b2")
    _ = crew.shred("B", 1)
    report = crew.shred("A", 3, "a1 b1")
    expect crew.disks("destroyed") == "A1 A2 B1 B2"

    crew.strike(report)
    expect crew.disks("waiting") == "A1 A2" and crew.disks("in_doubt") == "B1 B2"
    expect is_refused(crew.try_hand_off("A", 2), "bin_shredded")

    wait(1m)
    crew.fill("C", "c1")
    _ = crew.shred("A", 3, "a1 c1")
    expect crew.disks("destroyed") == "A1 A2" and crew.disks("waiting") == "C1"
    expect is_refused(crew.try_shred("A", 2), "bin_shredded")
  })
}

test "replacing a report doesn't change when its disks were shredded" {
  with_crew(crew => {
    crew.fill("A", "a1 a2")
    crew.fill("B", "b1")
    first = crew.shred("B", 3, "a1")
    full = crew.hand_off("A", 2)
    crew.strike(first)
    expect crew.disks("waiting") == "A1 A2 B1"

    _ = crew.shred("B", 2, "a1")
    expect crew.group(full) == "A2"
  })
}

// ## Restorations

test "a bin that was reported on by mistake is restored, and goes on its way" {
  with_crew(crew => {
    crew.fill("C", "c1 c2 c3")
    crew.fill("D", "d1 d2")
    wrong = crew.shred("C", 2, "d1")
    expect is_refused(crew.try_restore("C"), "report_stands")
    crew.strike(wrong)
    expect is_refused(crew.try_hand_off("C", 3), "bin_shredded")

    expect crew.contractor.post("/bins/C/restore", `{"reason":"mine"}`).status() == 403
    expect crew.try_restore("C", " ").status() == 400
    crew.restore("C")
    expect is_refused(crew.try_restore("C"), "bin_sealed")
    expect crew.disks("waiting") == "C1 C2 C3 D1 D2"

    handoff = crew.hand_off("C", 3)
    crew.merge("C D", "M")
    _ = crew.shred("M", 5)
    expect crew.disks("destroyed") == "C1 C2 C3 D1 D2" and crew.listed("").is_empty()

    history = crew.auditor.get("/bins/C")
    expect column(history, "counts", "id") == "{wrong} {handoff}"
    expect history.text_at("counts.0.struck_by") == "ada"
    expect column(history, "restorations", "by") == "ada"
    expect history.text_at("restorations.0.reason") == "the wrong label"
    expect history.text_at("restorations.0.at").starts_with("2027-03-01T09:")
    expect crew.auditor.get("/bins/D").json_at("restorations") == "[]"
  })
}

test "only a shredded bin is restored, and only once its latest report is struck too" {
  with_crew(crew => {
    expect crew.try_restore("A").status() == 404
    _ = crew.open("A")
    expect is_refused(crew.try_restore("A"), "bin_open")
    _ = crew.seal("A")
    crew.merge("A", "M")
    expect is_refused(crew.try_restore("A"), "bin_merged")

    for reason in ["first", "second"] {
      crew.strike(crew.shred("M", 1))
      replacement = crew.shred("M", 2)
      expect is_refused(crew.try_restore("M"), "report_stands")
      crew.strike(replacement)
      expect crew.try_restore("M", reason).status() == 204
    }

    expect column(crew.auditor.get("/bins/M"), "restorations", "reason") == "first second"
  })
}

test "a restored bin was shredded at its next report" {
  with_crew(crew => {
    crew.fill("E", "e1 e2")
    crew.strike(crew.shred("E", 2))
    crew.restore("E")
    crew.fill("F", "f1 f2")
    _ = crew.hand_off("F", 2)
    _ = crew.shred("E", 3, "f1")
    _ = crew.shred("F", 1)
    expect crew.disks("destroyed") == "E1 E2 F1 F2" and crew.listed("").is_empty()
    expect crew.auditor.get("/disks/f1").text_at("basis") == "scanned"
  })
}

test "that's so even if the next report is struck and replaced" {
  with_crew(crew => {
    crew.fill("E", "")
    crew.strike(crew.shred("E", 0))
    crew.restore("E")
    crew.fill("F", "f1 f2")
    _ = crew.hand_off("F", 2)
    crew.strike(crew.shred("E", 0))
    late = crew.hand_off("F", 2)
    crew.fill("G", "g1")
    _ = crew.shred("E", 2, "f1 g1")
    expect crew.listed("surplus") == [[late, 1]]
    expect crew.disks("destroyed") == "F1" and crew.disks("waiting") == "G1"
  })
}
