// What auditors see of disks, discrepancies and bins.
import /src/main
import ./crew { Crew, column, with_crew }

with main

test "an auditor finds disks by serial number, by bin, and a page at a time" {
  with_crew(crew => {
    crew.fill("A", "s/1 s2")
    crew.fill("B", "s3")
    disk = crew.auditor.get("/disks/s%2F1")
    expect disk.text_at("bin") == "A" and disk.text_at("scanned_by") == "tess"
    expect crew.auditor.get("/disks/s4").status() == 404
    expect column(crew.auditor.get("/disks?bin=B"), "items", "serial") == "S3"

    next = crew.auditor.get("/disks?limit=2").text_at("next")
    expect column(crew.auditor.get("/disks?after={next}"), "items", "serial") == "S3"
  })
}

test "a shortfall shows its group, the handoffs to examine, and both numbers" {
  with_crew(crew => {
    for (label, disks) in [("A", "a1 a2 a3"), ("B", "b1 b2"), ("C", "c1")] {
      crew.fill(label, disks)
    }

    _ = crew.hand_off("A", 3)
    (last_of_a, last_of_b) = (crew.hand_off("A", 3), crew.hand_off("B", 2))
    crew.merge("A B", "M")
    short = crew.hand_off("M", 4)
    crew.merge("M C", "N")
    shorter = crew.shred("N", 4, "a1")

    listed = crew.auditor.get("/discrepancies")
    expect column(listed, "items", "id") == "{short} {shorter}"
    expect column(listed, "items", "missing") == "1 1"
      and column(listed, "items", "in_doubt") == "4 5"
    expect crew.group(short) == "A2 A3 B1 B2" and crew.group(shorter) == "A2 A3 B1 B2 C1"

    shown = crew.auditor.get("/discrepancies/{short}")
    expect shown.int_at("expected") == 5 and shown.int_at("counted") == 4
    expect column(shown, "handoffs_to_examine", "id") == "{last_of_a} {last_of_b} {short}"
    expect column(shown, "bins_to_examine", "label") == "A B M"
    expect shown.text_at("handoffs_to_examine.2.recorded_by") == "hal"
    expect crew.auditor.get("/discrepancies/{last_of_a}").status() == 404

    expect crew.auditor.get("/disks/b1").json_at("bins") == `["B","M","N"]`
    expect crew.auditor.get("/disks/b1").json_at("discrepancies") == "[{short},{shorter}]"
    expect crew.auditor.get("/disks/c1").json_at("discrepancies") == "[{shorter}]"
    expect crew.auditor.get("/disks/a1").json_at("discrepancies") == "[]"
  })
}

test "a conflict's group is its whole load" {
  with_crew(crew => {
    crew.fill("A", "a1 a2")
    crew.fill("B", "b1 b2")
    low = crew.hand_off("A", 1)
    crew.merge("A B", "M")
    _ = crew.shred("M", 4, "a1 a2")

    shown = crew.auditor.get("/discrepancies/{low}")
    expect shown.text_at("bin") == "A" and shown.text_at("group") == "M"
    expect shown.int_at("undercount") == 1 and shown.int_at("missing") == 0
    expect shown.int_at("in_doubt") == 2 and crew.group(low) == "B1 B2"
  })
}

test "a bin's history has its merges, counts and strays" {
  with_crew(crew => {
    crew.fill("A", "a1 a2")
    crew.fill("B", "b1")
    crew.merge("A", "M")
    _ = crew.hand_off("M", 4)
    _ = crew.shred("M", 4, "x9 a1 b1")

    history = crew.auditor.get("/bins/M")
    expect history.text_at("state") == "shredded" and history.text_at("sealed_by") == "hal"
    expect history.json_at("merged_from") == `["A"]` and history.json_at("strays") == `["B1","X9"]`
    expect column(history, "counts", "kind") == "handoff destruction"
    expect history.text_at("counts.0.from") == "Hall 1" and history.text_at("counts.0.to") == "Dock"
    expect crew.auditor.get("/bins/A").text_at("merged_into") == "M"
  })
}

// One field of each item, on each of a list's pages. `path` ends in its query.
fn Crew.pages(self, path: Str, field: Str) -> List<Text> {
  var page = @auditor.get(path)
  var pages: List<Text> = [column(page, "items", field)]
  while page.contains(`"next"`) {
    page = @auditor.get("{path}&after={page.text_at("next")}")
    pages.push(column(page, "items", field))
  }

  pages
}

test "discrepancies, a group and a bin's disks are each listed a page at a time" {
  with_crew(crew => {
    crew.fill("A", "A1 A2 A3 A4 A5")
    (first, second) = (crew.hand_off("A", 4), crew.hand_off("A", 3))
    report = crew.shred("A", 2, "A2")

    expect crew.pages("/discrepancies?limit=2", "id") == ["{first} {second}", "{report}"]
    expect crew.pages("/discrepancies/{first}/disks?limit=3", "serial") == ["A1 A3 A4", "A5"]
    expect crew.pages("/disks?bin=A&status=in_doubt&limit=3", "serial") == ["A1 A3 A4", "A5"]
  })
}
