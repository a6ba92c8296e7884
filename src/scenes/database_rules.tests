// What the database refuses by itself, even if no route would send it.
import sql
import server/db { Db }
import server/test_db
import /src/findings
import /src/main
import ./crew { with_crew }

with main

// Runs these statements in one transaction, and then reassesses these bins' loads.
fn change_by_hand(statements: [Sql], reassessed: [Int]) {
  with db.Pool = db.new_pool(), Db = test_db.of_scene() {
    db.transaction((edit tx) => {
      for statement in statements { tx.execute(db.unchecked(statement)) }
      findings.reassess(edit tx, reassessed)
    })
  }
}

// ## Records are kept

test "the database refuses to change or remove a record" {
  with_crew(crew => {
    crew.fill("A", "a1 a2")
    crew.fill("B", "b1")
    crew.merge("A", "M")
    crew.strike(crew.hand_off("M", 1))
    _ = crew.hand_off("M", 2)
    _ = crew.shred("M", 2, "a1")
    _ = crew.open("C")
    crew.fill("R", "")
    crew.strike(crew.shred("R", 0))
    crew.restore("R")
    crew.strike(crew.shred("R", 0))
    crew.correct("a2", "a3")

    statements: List<Sql> = [
      "update disk set bin_id = 2",
      "delete from disk where serial = 'B1'",
      "update bin_count set counted = 2",
      "delete from bin_count where id = 2",
      "update reading set disk_id = 2",
      "update reading set disk_id = null",
      "delete from reading",
      "update strike set reason = 'none'",
      "delete from strike",
      "update bin set state = 'open', sealed_at = null where label = 'B'",
      "update bin set state = 'sealed', merged_into = null where label = 'A'",
      "update bin set state = 'sealed' where label = 'M'",
      "update bin set label = 'D' where label = 'C'",
      "update bin set opened_by = 1",
      "update bin set opened_at = opened_at - interval '1 day'",
      "update bin set sealed_by = 1 where label = 'B'",
      "delete from bin where label = 'C'",
      "update bin set state = 'sealed' where label = 'R'",
      "update restoration set reason = 'none'",
      "delete from restoration",
      "update disk set serial = 'A2' where serial = 'A3'",
      "update disk set after_count = 9",
      "update correction set reason = 'none'",
      "delete from correction",
    ]
    with db.Pool = db.new_pool(), Db = test_db.of_scene() {
      expect db.execute(db.unchecked("update bin set unread_status = unread_status")) == 5
      for statement in statements { expect db.execute(db.unchecked(statement)) fails _ }
    }
  })
}

test "the database refuses to change, remove or strike a rescan" {
  statements: List<Sql> = [
    "update rescan set from_id = 1 where count_id = 1",
    "delete from rescan where count_id = 2",
    "update found_disk set disk_id = 1",
    "delete from found_disk",
    "insert into strike values (1, 'mistaken', 5)",
    "update bin set state = 'sealed' where label = 'B'",
  ]
  with_crew(crew => {
    for label in ["A", "B", "C"] { crew.fill(label, "{label}1") }
    _ = (crew.rescan("B", "D", "b1"), crew.rescan("C", "E", ""))

    change_by_hand(["update bin set state = state"], [1, 2, 3, 4, 5])
    for statement in statements { expect change_by_hand([statement], [1, 2, 3, 4, 5]) fails _ }
  })
}

// ## Stale findings
// These make the changes that a new route might, if it forgot to reassess a load.

// A change with these statements is refused unless it then reassesses every one of these bins.
fn expect_to_need(statements: [Sql], bin_ids: [Int]) {
  for forgotten in bin_ids {
    expect change_by_hand(statements, bin_ids.filter(id => id != forgotten)) fails _
  }

  change_by_hand(statements, bin_ids)
}

test "the database refuses a record until each load that it bears on is reassessed" {
  with_crew(crew => {
    for label in ["A", "B", "C", "D"] { crew.fill(label, "{label}1 {label}2") }
    _ = crew.shred("A", 2)
    _ = crew.shred("B", 2)

    expect_to_need(["insert into reading values (1, 'B1', 3)"], [1, 2])
    expect crew.disks("destroyed") == "B1"
    expect_to_need(["insert into strike values (1, 'mistaken', 5)"], [1, 2])
    expect crew.disks("destroyed") == "B1 B2"
    expect_to_need(["insert into disk (serial, bin_id, scanned_by) values ('B3', 2, 2)"], [2])
    expect crew.disks("in_doubt") == "B1 B2 B3"
    expect_to_need(
      ["insert into bin_count (bin_id, kind, counted, recorded_by) values (3, 'handoff', 3, 3)"],
      [3],
    )
    expect_to_need(["update bin set state = 'merged', merged_into = 4 where id = 3"], [4])
    expect crew.disks("in_doubt") == "B1 B2 C1 C2 D1 D2 B3"
  })
}

test "the database refuses to restore a bin whose report stands" {
  restoration: Sql = "insert into restoration (bin_id, reason, restored_by) values (1, 'wrong', 5)"
  with_crew(crew => {
    crew.fill("A", "a1")
    report = crew.shred("A", 1)
    expect change_by_hand([restoration], [1]) fails _
    crew.strike(report)
    expect_to_need([restoration], [1])
  })
}

// A's disk is corrected from the number that B's report read to the one that C's did.
test "the database lets a disk and its readings change by a correction, and no further" {
  parts: List<Sql> = [
    "insert into correction (disk_id, from_serial, to_serial, reason, corrected_by) values (1, 'X', 'Y', 'typo', 5)",
    "update disk set serial = 'Y'",
    "update reading set disk_id = null where serial = 'X'",
    "update reading set disk_id = 1 where serial = 'Y'",
  ]
  more: List<Sql> = [
    "update disk set scanned_by = 1",
    "update reading set serial = 'W' where serial = 'X'",
    "update reading set disk_id = 1 where serial = 'Z'",
  ]
  with_crew(crew => {
    for (label, disks) in [("A", "x"), ("B", ""), ("C", "")] { crew.fill(label, disks) }
    _ = (crew.shred("B", 1, "x"), crew.shred("C", 2, "y z"))

    for part in parts[1..] { expect change_by_hand([part], [1, 2, 3]) fails _ }
    for extra in more { expect change_by_hand(parts + [extra], [1, 2, 3]) fails _ }
    expect_to_need(parts, [1, 2, 3])
  })
}

test "the database refuses a sighting until the load of the disk's own stay is reassessed" {
  with_crew(crew => {
    for label in ["A", "B", "C"] { crew.fill(label, "{label}1") }
    _ = (crew.rescan("A", "D", "a1"), crew.rescan("B", "E", "b1"), crew.shred("C", 2))

    expect_to_need(["insert into reading values (3, 'A1', 1, 1)"], [3, 4])
    expect_to_need(["insert into strike values (3, 'mistaken', 5)"], [3, 4])
    _ = crew.shred("C", 1, "x")
    expect_to_need(
      [
        "insert into correction (disk_id, from_serial, to_serial, reason, corrected_by) values (2, 'B1', 'X', 'typo', 5)",
        "update reading set disk_id = 2, after_rescan = 2 where serial = 'X'",
      ],
      [3, 5],
    )

    crew.fill("F", "")
    crew.fill("G", "")
    change_by_hand(
      [
        "insert into bin_count (bin_id, kind, counted, recorded_by) values (6, 'rescan', 1, 2)",
        "insert into rescan values (5, 6, 7)",
      ],
      [6],
    )
    expect_to_need(["insert into found_disk values (5, 1, 1, 7)"], [4, 6, 7])
  })
}

test "the database refuses to change a reading until each load that saw its disk is reassessed" {
  with_crew(crew => {
    for (label, disks) in [("A", "a1"), ("B", ""), ("C", ""), ("D", "")] { crew.fill(label, disks) }
    _ = (crew.shred("B", 1), crew.shred("C", 1, "a1"), crew.rescan("D", "E", "a1"))

    expect_to_need(["insert into reading values (1, 'A1', 1)"], [1, 2, 3, 4])
    expect_to_need(["insert into strike values (1, 'mistaken', 5)"], [1, 2, 3, 4])
    expect_to_need(
      [
        "insert into correction (disk_id, from_serial, to_serial, reason, corrected_by) values (1, 'A1', 'X', 'typo', 5)",
        "update reading set disk_id = null where count_id = 2",
      ],
      [1, 3, 4],
    )
  })
}

test "the database refuses findings that don't come from an assessment" {
  statements: List<Sql> = [
    "update bin set unread_status = 'destroyed'",
    "update discrepancy set missing = 0",
    "delete from discrepancy",
    "insert into discrepancy values (2, 1, 1, 1, 0, 0, 2)",
  ]
  with_crew(crew => {
    crew.fill("A", "a1 a2")
    _ = (crew.hand_off("A", 1), crew.shred("A", 1))
    for statement in statements { expect_to_need([statement], [1]) }
    expect_to_need(
      [
        "insert into bin (id, label, state, opened_by, unread_status) values (9, 'B', 'open', 2, 'destroyed')",
      ],
      [9],
    )
    _ = crew.scan("B", "b1")
    expect crew.auditor.get("/summary").body
      == `{"disks":3,"destroyed":0,"waiting":1,"in_doubt":2,"missing":1}`
  })
}
