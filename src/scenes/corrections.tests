// Correcting a serial number that was mistyped at its scan.
import server/scenarios { wait }
import /src/main
import ./crew { Crew, column, is_refused, with_crew }

with main

test "a mistyped serial number is corrected, and corrected back" {
  with_crew(crew => {
    crew.fill("H", "h1 h2 h8")
    _ = crew.shred("H", 3, "h3")
    expect crew.in_doubt_and_missing() == (3, 1)
    before = crew.auditor.get("/disks/H8")

    wait(1h)
    crew.correct("h8", "h3")
    expect crew.listed("").is_empty() and crew.auditor.get("/bins/H").json_at("strays") == "[]"
    expect crew.auditor.get("/summary").body
      == `{"disks":3,"destroyed":3,"waiting":0,"in_doubt":0,"missing":0}`
    expect column(crew.auditor.get("/disks"), "items", "basis")
      == "group_accounted_for group_accounted_for scanned"

    disk = crew.auditor.get("/disks/H3")
    expect disk.text_at("serial") == "H3" and crew.auditor.get("/disks/H8").body == disk.body
    for field in ["id", "bin", "scanned_by", "scanned_at"] {
      expect disk.json_at(field) == before.json_at(field)
    }

    expect ["from", "to", "by", "reason"].map(field => column(disk, "corrections", field))
      == ["H8", "H3", "ada", "mistyped"]
    expect disk.text_at("corrections.0.at").starts_with("2027-03-01T10:")

    crew.correct("H3", "H8")
    expect crew.in_doubt_and_missing() == (3, 1)
    expect column(crew.auditor.get("/disks/H8"), "corrections", "to") == "H3 H8"
  })
}

test "a correction finds no lost disk, takes no disk's number, and frees its old one" {
  with_crew(crew => {
    crew.fill("J", "j1 j2 j3")
    _ = crew.shred("J", 2)
    crew.correct("J3", "J9")
    expect crew.in_doubt_and_missing() == (3, 1)

    for taken in ["J1", "j9"] {
      expect is_refused(crew.try_correct("J9", taken), "serial_taken")
    }

    for to in ["J4", "J1"] { expect crew.try_correct("J3", to).status() == 404 }
    expect Crew { ..crew, auditor: crew.technician }.try_correct("J9", "J4").status() == 403
    for (serial, to, reason) in [("J 9", "J4", "typo"), ("J9", "..", "typo"), ("J9", "J4", " ")] {
      expect crew.try_correct(serial, to, reason).status() == 400
    }

    crew.fill("N", "j3")
    expect crew.auditor.get("/summary").int_at("disks") == 4
    disk = crew.auditor.get("/disks/J3")
    expect disk.text_at("bin") == "N" and disk.text_at("status") == "waiting"
    expect disk.json_at("corrections") == "[]"
  })
}

test "a number that no disk has finds the disk that last had it" {
  with_crew(crew => {
    _ = crew.open("A")
    _ = crew.scan("A", "a1 x")
    crew.correct("x", "a2")
    crew.correct("a1", "x")
    crew.correct("x", "a3")
    expect ["x", "a1", "a2"].map(old_one => crew.auditor.get("/disks/{old_one}").text_at("serial"))
      == ["A3", "A3", "A2"]
    expect crew.scan("A", "a2 a3 x").int_at("added") == 1
  })
}

test "a correction doesn't give a disk a reading from before it was scanned in" {
  with_crew(crew => {
    crew.fill("K", "")
    _ = crew.shred("K", 1, "k5")
    crew.fill("L", "k6")
    crew.correct("K6", "K5")
    expect crew.disks("waiting") == "K5"
  })
}

test "a corrected disk that was read in another load clears its own" {
  with_crew(crew => {
    crew.fill("N", "n1 n2 n8")
    crew.fill("P", "p1")
    _ = crew.hand_off("P", 2)
    _ = crew.shred("P", 2, "n3")
    _ = crew.shred("N", 2)
    expect crew.disks("in_doubt") == "N1 N2 N8" and crew.missing() == 1

    crew.correct("N8", "N3")
    expect crew.listed("").is_empty() and crew.disks("destroyed") == "N1 N2 N3 P1"
  })
}

test "a stray that turns out to be one of our disks stops explaining an earlier handoff" {
  with_crew(crew => {
    crew.fill("A", "a1")
    high = crew.hand_off("A", 2)
    crew.fill("Z", "z8")
    _ = crew.shred("A", 2, "z1")
    expect crew.disks("destroyed") == "A1"

    crew.correct("Z8", "Z1")
    expect crew.listed("surplus") == [[high, 1]] and crew.disks("destroyed") == "Z1"
    crew.correct("Z1", "Z8")
    expect crew.listed("").is_empty() and crew.disks("destroyed") == "A1"
  })
}
