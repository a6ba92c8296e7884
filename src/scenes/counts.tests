// What handoffs and reports of destruction do to the disks' statuses.
import /src/main
import ./crew { is_refused, with_crew }

with main

// ## Handoffs

test "a short handoff puts its bin in doubt, and a later merge doesn't spread that" {
  with_crew(crew => {
    crew.fill("A", "a1 a2 a3")
    crew.fill("B", "b1 b2")
    _ = crew.hand_off("A", 3)
    expect crew.disks("waiting") == "A1 A2 A3 B1 B2"

    _ = crew.hand_off("A", 2)
    crew.merge("A B", "M")
    _ = crew.hand_off("M", 4)
    expect crew.disks("in_doubt") == "A1 A2 A3"
    expect crew.auditor.get("/summary").body
      == `{"disks":5,"destroyed":0,"waiting":2,"in_doubt":3,"missing":1}`

    _ = crew.hand_off("M", 3)
    expect crew.disks("in_doubt") == "A1 A2 A3 B1 B2" and crew.missing() == 2
  })
}

test "a merge spreads the doubt from a count that was too high" {
  with_crew(crew => {
    crew.fill("A", "a1")
    crew.fill("B", "b1")
    _ = crew.hand_off("A", 2)
    expect crew.disks("in_doubt") == "A1"

    crew.merge("A B", "M")
    expect crew.disks("in_doubt") == "A1 B1" and crew.missing() == 0
  })
}

test "only a sealed bin is handed off" {
  with_crew(crew => {
    _ = crew.open("A")
    expect is_refused(crew.try_hand_off("A", 0), "bin_open")
    _ = crew.seal("A")
    expect crew.try_hand_off("A", -1).status() == 400
    crew.merge("A", "M")
    expect is_refused(crew.try_hand_off("A", 0), "bin_merged")
  })
}

// ## Destruction

test "a disk is certified by its serial number, or by its whole group" {
  with_crew(crew => {
    crew.fill("A", "a1 a2 a3")
    crew.fill("B", "b1 b2")
    _ = crew.hand_off("A", 2)
    crew.merge("A B", "M")
    _ = crew.shred("M", 4, "a1 A1 b1")

    expect crew.disks("destroyed") == "A1 B1 B2"
    expect crew.disks("in_doubt") == "A2 A3" and crew.missing() == 1
    expect crew.auditor.get("/disks/a1").text_at("basis") == "scanned"
    expect crew.auditor.get("/disks/b2").text_at("basis") == "group_accounted_for"
    expect not crew.auditor.get("/disks/a2").contains("basis")
  })
}

test "a bin is shredded once, and only if it's sealed" {
  with_crew(crew => {
    _ = crew.open("A")
    expect is_refused(crew.try_shred("A", 0), "bin_open")
    _ = crew.seal("A")
    expect crew.try_shred("A", 1, "a1 a2").status() == 400
    _ = crew.shred("A", 0)
    expect is_refused(crew.try_shred("A", 0), "bin_shredded")
    expect is_refused(crew.try_hand_off("A", 0), "bin_shredded")
    expect is_refused(crew.try_merge("A", "M"), "bin_shredded")
  })
}
