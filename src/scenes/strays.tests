// Disks that a report read in a load that wasn't theirs.
import /src/main
import ./crew { column, list_of, with_crew }

with main

// ## What a stray does to its own load, and to the one that it was read in

test "a missing disk that's read in another bin clears its group" {
  with_crew(crew => {
    crew.fill("A", "a1 a2 a3")
    crew.fill("B", "b1 b2")
    _ = crew.shred("A", 2)
    _ = crew.hand_off("B", 3)
    expect crew.disks("in_doubt") == "A1 A2 A3 B1 B2" and crew.missing() == 1

    _ = crew.shred("B", 3, "a2")
    expect crew.disks("destroyed") == "A1 A2 A3 B1 B2" and crew.missing() == 0
  })
}

test "a disk that's read in another bin shows that its own bin's total was false" {
  with_crew(crew => {
    crew.fill("A", "a1 a2")
    crew.fill("B", "b1")
    _ = crew.shred("A", 2)
    _ = crew.shred("B", 2, "a1")
    expect crew.disks("destroyed") == "A1 B1" and crew.disks("in_doubt") == "A2"
  })
}

test "a disk that two reports read is a conflict in its own load, until one is struck" {
  with_crew(crew => {
    crew.fill("A", "a1 a2")
    crew.fill("B", "b1")
    own = crew.shred("A", 2, "a1")
    other = crew.shred("B", 2, "a1")
    expect crew.disks("in_doubt") == "A2" and crew.missing() == 0
    expect column(crew.auditor.get("/discrepancies"), "items", "id") == "{own}"
    shown = crew.auditor.get("/discrepancies/{own}")
    expect shown.int_at("read_twice") == 1
    expect column(shown, "read_elsewhere", "report") == "{other}"

    crew.strike(other)
    expect crew.disks("destroyed") == "A1 A2"
  })
}

test "a disk that two other loads' reports read isn't listed until its own load is reported on" {
  with_crew(crew => {
    crew.fill_with_three_each("A B C")
    _ = (crew.shred("B", 4, "A1"), crew.shred("C", 4, "A1"))
    expect crew.listed("").is_empty()
    expect crew.disks("destroyed") == "A1 B1 B2 B3 C1 C2 C3" and crew.disks("waiting") == "A2 A3"

    own = crew.shred("A", 2)
    expect crew.listed("read_twice missing in_doubt") == [[own, 1, 0, 2]]
    expect ["A", "B", "C"].map(label => crew.certified(label))
      == ["in_doubt", "B1 B2 B3", "C1 C2 C3"]
  })
}

test "whichever reports read a disk, and in whatever order, a second reading is listed" {
  (order, readers) = (each("A B C", "B A C", "B C A"), each("A", "B", "A B", "B C", "A B C"))
  with_crew(crew => {
    crew.fill("A", "a1 a2")
    for label in ["B", "C"] { crew.fill(label, "") }

    // Each total is the one that would fit, if that report were the only one to read A1.
    for label in list_of(order) {
      (total, read) = if readers.contains(label) { (1, "a1") } else { (0, "") }
      _ = crew.shred(label, total + if label == "A" { 1 } else { 0 }, read)
    }

    times_read = list_of(readers).size
    expect crew.disks("in_doubt") == if times_read > 1 { "A2" } else { "" }
    expect crew.missing() == 0
    crew.expect_findings_to_agree()
  })
}

// A1 was gone by the handoff, so it isn't the disk that left between that and the shredder.
test "a disk that has been shredded in another bin doesn't explain a later loss" {
  with_crew(crew => {
    crew.fill("A", "a1 a2 a3")
    crew.fill("B", "b1")
    _ = crew.shred("B", 2, "a1")
    full = crew.hand_off("A", 3)
    _ = crew.shred("A", 2)
    expect crew.disks("in_doubt") == "A2 A3"

    shown = crew.auditor.get("/discrepancies/{full}")
    expect shown.int_at("expected") == 2 and shown.int_at("surplus") == 1
    expect shown.json_at("read_elsewhere") == `[{"serial":"A1","bin":"B","report":1}]`
  })
}

test "a serial number that isn't the bin's own doesn't make up its total" {
  with_crew(crew => {
    crew.fill("A", "a1")
    crew.fill("B", "b1 b2")
    _ = crew.shred("A", 1, "a1")
    _ = crew.shred("B", 2, each("a1", "unknown"))
    expect crew.disks("in_doubt") == "B1 B2" and crew.missing() == 1
  })
}

test "a reading doesn't certify a disk that's scanned in afterward" {
  with_crew(crew => {
    crew.fill("A", "")
    _ = crew.shred("A", 1, "b1")
    crew.fill("B", "b1")
    _ = crew.hand_off("B", 1)
    expect crew.disks("waiting") == "B1"
  })
}

// ## When a stray was scanned in

test "a stray doesn't explain a handoff from before it was scanned in" {
  with_crew(crew => {
    crew.fill("A", "a1 a2 a3")
    high = crew.hand_off("A", 4)
    crew.fill("Z", "z1")
    _ = crew.shred("A", 4, "z1")
    expect crew.listed("expected counted surplus missing in_doubt") == [[high, 3, 4, 1, 0, 3]]
    expect crew.disks("destroyed") == "Z1"
  })
}

test "a stray explains a handoff if it was scanned in before that, or never" {
  is_ours = each(true, false)
  with_crew(crew => {
    crew.fill("A", "a1 a2 a3")
    if is_ours { crew.fill("Z", "z1") }
    _ = crew.hand_off("A", 4)
    _ = crew.shred("A", 4, "z1")
    expect crew.listed("").is_empty()
    expect crew.disks("destroyed") == if is_ours { "A1 A2 A3 Z1" } else { "A1 A2 A3" }
  })
}

test "each handoff has just the strays that were scanned in by then to explain it" {
  first_count = each(4, 5)
  with_crew(crew => {
    crew.fill("B", "b1 b2 b3")
    crew.fill("X", "x1")
    first = crew.hand_off("B", first_count)
    crew.fill("Y", "y1")
    second = crew.hand_off("B", 5)
    _ = crew.shred("B", 5, "x1 y1")
    if first_count == 4 {
      expect crew.listed("").is_empty() and crew.disks("destroyed") == "B1 B2 B3 X1 Y1"
    } else {
      expect crew.listed("surplus missing in_doubt") == [[first, 2, 0, 3], [second, 2, 0, 3]]
    }
  })
}

test "a disk that's scanned in after a report isn't the stray that it read" {
  with_crew(crew => {
    crew.fill("A", "a1")
    _ = crew.hand_off("A", 2)
    _ = crew.shred("A", 2, "z1")
    crew.fill("Z", "z1")
    expect crew.disks("destroyed") == "A1" and crew.disks("waiting") == "Z1"
  })
}

// ## A stray that was already shredded

test "a stray that an earlier report read explains no handoff, while that report stands" {
  with_crew(crew => {
    crew.fill_with_three_each("P Q")
    crew.fill("R", "R1")
    var earlier = crew.shred("R", 2, "Q1")
    high = crew.hand_off("P", 4)
    _ = crew.shred("P", 4, "Q1")
    for _ in 0..2 {
      expect crew.listed("expected counted surplus missing in_doubt") == [[high, 3, 4, 1, 0, 3]]
      expect crew.certified("P") == "in_doubt"
      expect crew.disks("destroyed") == "Q1 R1" and crew.disks("waiting") == "Q2 Q3"

      crew.strike(earlier)
      expect crew.listed("").is_empty() and crew.certified("P") == "P1 P2 P3"
      earlier = crew.shred("R", 2, "Q1")
    }
  })
}

test "a stray that a later report reads again still explains a handoff" {
  with_crew(crew => {
    crew.fill_with_three_each("P Q")
    crew.fill("R", "R1")
    _ = crew.hand_off("P", 4)
    first = crew.shred("P", 4, "Q1")
    _ = crew.shred("R", 2, "Q1")
    expect crew.listed("").is_empty() and crew.certified("P") == "P1 P2 P3"

    crew.strike(first)
    _ = crew.shred("P", 4, "Q1")
    expect crew.listed("").is_empty() and crew.certified("P") == "P1 P2 P3"
  })
}
