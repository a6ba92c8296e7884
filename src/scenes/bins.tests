// Opening, filling, sealing and merging bins.
import /src/main
import ./crew { is_refused, with_crew }

with main

test "a label is used once, and a sealed bin takes no more disks" {
  with_crew(crew => {
    crew.fill("A", "a1 a2")
    expect is_refused(crew.open("A"), "label_taken")
    expect is_refused(crew.scan("A", "a3"), "bin_sealed")
    expect is_refused(crew.seal("A"), "bin_sealed")
    expect crew.scan("B", "b1").status() == 404
    expect crew.open("A/B").status() == 400
  })
}

test "a disk is scanned into one bin, once" {
  with_crew(crew => {
    _ = crew.open("A")
    _ = crew.open("B")
    expect crew.scan("A", "a1 A1 a2").int_at("added") == 2
    expect crew.scan("A", "a2 a3").int_at("added") == 1

    refused = crew.scan("B", "b1 a2")
    expect is_refused(refused, "already_scanned") and refused.text_at("field") == "serials[1]"
    expect crew.scan("B", "b1").int_at("added") == 1
  })
}

test "only sealed bins are merged, once each, and into a new bin" {
  with_crew(crew => {
    crew.fill("A", "a1")
    crew.fill("B", "b1")
    _ = crew.open("C")

    refused = crew.try_merge("A C", "M")
    expect is_refused(refused, "bin_open") and refused.text_at("field") == "bins[1]"
    expect is_refused(crew.try_merge("A B", "B"), "label_taken")
    expect crew.try_merge("A Z", "M").status() == 404
    expect crew.try_merge("A A", "M").status() == 400 and crew.try_merge("", "M").status() == 400

    expect crew.try_merge("A B", "M").text_at("state") == "sealed"
    expect is_refused(crew.try_merge("A M", "N"), "bin_merged")
    expect is_refused(crew.scan("M", "m1"), "bin_sealed")
  })
}

test "labels that differ only in case are of different bins" {
  with_crew(crew => {
    crew.fill_with_three_each("A")
    crew.fill("a", "X1")
    _ = crew.shred("a", 1)
    expect crew.certified("a") == "X1" and crew.certified("A") == "not_shredded"
    expect crew.disks_of("a") == "X1"
  })
}
