// The longest and largest values that a request may have.
import json
import /src/main
import ./crew { with_crew }

with main

test "a label and a serial number may each have 100 characters" {
  with_crew(crew => {
    label = "L".repeat(100)
    expect crew.open(label).status() == 201
    expect crew.open("L".repeat(101)).status() == 400
    expect crew.scan(label, "S".repeat(100)).status() == 200
    expect crew.scan(label, "S".repeat(101)).status() == 400
  })
}

test "a handoff's party has up to 200 characters and isn't blank, and its count is up to a billion" {
  cases: List<(Text, Int, Int)> = [
    ("F".repeat(200), 3, 201),
    ("F".repeat(201), 3, 400),
    (" ", 3, 400),
    ("Hall", 1_000_000_000, 201),
    ("Hall", 1_000_000_001, 400),
  ]
  with_crew(crew => {
    crew.fill_with_three_each("A")
    for (from, count, status) in cases {
      body = json.object().put("from", from).put("to", "Dock").put("count", count).finish()
      expect crew.handler.post("/bins/A/handoffs", body).status() == status
    }
  })
}

test "a merge of over 1000 labels is refused before any is looked up" {
  with_crew(crew => {
    labels = List.filled_by(1001, at => "B{at}")
    expect crew.try_merge(labels.join(" "), "M").status() == 400
    expect crew.try_merge(labels[..1000].join(" "), "M").status() == 404
  })
}
