// These tests run the real server beside an empty database, on a simulated network and clock.
import json
import random
import sql
import tasks
import server/access_test { Customer }
import server/db { Schema }
import server/request_search
import server/scenarios { Reply, TestClient, anonymous, as_user, checkpoint, kill, start, wait }
import server/test_db
import server/two_worlds
import ./scenes/crew {
  Crew, admin, column, hire, hire_crew, is_refused, list_of, read_elsewhere_on, with_crew,
  with_token,
}

with main

// ## Who may do what

test "each route takes one role, and refuses the rest" {
  routes: List<(Role, Str, Str, Str)> = [
    (:technician, "POST", "/bins", `{"label":"B"}`),
    (:technician, "POST", "/bins/B/disks", `{"serials":["b1"]}`),
    (:technician, "POST", "/bins/B/seal", ""),
    (:handler, "POST", "/bins/B/handoffs", `{"from":"Hall","to":"Dock","count":0}`),
    (:handler, "POST", "/merges", `{"bins":["B"],"into":"M"}`),
    (:contractor, "POST", "/bins/M/destruction", `{"total":0,"serials":[]}`),
    (:auditor, "GET", "/summary", ""),
    (:auditor, "GET", "/disks", ""),
    (:auditor, "GET", "/disks/b1", ""),
    (:auditor, "GET", "/bins/M", ""),
    (:auditor, "GET", "/discrepancies", ""),
    (:auditor, "GET", "/discrepancies/1", ""),
    (:auditor, "GET", "/discrepancies/1/disks", ""),
    (:auditor, "POST", "/counts/1/strike", `{"reason":"miscounted"}`),
    (:auditor, "POST", "/counts/2/strike", `{"reason":"the wrong bin"}`),
    (:auditor, "POST", "/bins/M/restore", `{"reason":"the wrong bin"}`),
    (:auditor, "POST", "/corrections", `{"serial":"b1","to":"b2","reason":"mistyped"}`),
    (:technician, "POST", "/bins/M/rescan", `{"serials":["b2"],"into":"R"}`),
    (:contractor, "POST", "/bins/R/destruction", `{"total":1,"serials":[]}`),
    (:auditor, "GET", "/bins/R/certificate", ""),
    (:admin, "POST", "/accounts", `{"name":"eve","role":"auditor"}`),
    (:admin, "POST", "/accounts/2/token", ""),
  ]

  with_server(() => {
    clients = Role.all.map(role => hire(role.name, role))
    for (allowed, method, path, body) in routes {
      expect anonymous().call(method, path, body).status() == 401
      for role in Role.all.filter(role => role != allowed) {
        expect clients[Int(role)].call(method, path, body).status() == 403
      }

      expect clients[Int(allowed)].call(method, path, body).status() is 200..=204
    }
  })
}

// Leaves a bin in each state, a shortfall, a stray, a struck count, a correction and a bin to be
// restored.
fn set_up_site(name: Str) -> Customer {
  crew = hire_crew()
  for label in ["a", "b", "c", "d"] {
    crew.fill("{name}-{label}", "{name}-{label}1 {name}-{label}2")
  }

  _ = crew.open("{name}-e")
  crew.strike(crew.hand_off("{name}-a", 3))
  _ = crew.hand_off("{name}-a", 1)
  crew.strike(crew.shred("{name}-d", 2))
  crew.merge("{name}-a {name}-b", "{name}-m")
  _ = crew.shred("{name}-m", 4, "{name}-a1 {name}-c1")
  crew.correct("{name}-c2", "{name}-c3")
  crew.fill("{name}-f", "{name}-f1 {name}-f2")
  _ = crew.rescan("{name}-f", "{name}-g", "{name}-f1 {name}-b1")
  Customer {
    people: [crew.auditor, crew.technician, crew.handler, crew.contractor, admin()],
    refused: [
      (
        crew.technician,
        "/* except /bins /bins/:label/disks /bins/:label/seal /bins/:label/rescan /healthz",
      ),
      (crew.handler, "/* except /merges /bins/:label/handoffs /healthz"),
      (crew.contractor, "/* except /bins/:label/destruction /healthz"),
      (
        crew.auditor,
        "POST PUT PATCH DELETE /* except /counts/:id/strike /bins/:label/restore /corrections",
      ),
    ],
  }
}

// The access test knows that someone is signed in by what they can read, and only auditors read.
fn set_up_readers(name: Str) -> Customer {
  site = set_up_site(name)
  Customer { people: [site.people[0]], refused: site.refused }
}

// Only an admin can replace a token, so that's left to the list of routes above.
test "no route is open to a role that isn't listed for it, even one that's added later" {
  set_time_limit(5m)
  access_test.run(with_server, set_up_readers, [
    :shared("/*"),
    :untested("POST /accounts/:id/token"),
  ])
}

test "no request panics, or breaks one of the database's rules" (seed: request_search.Seed) {
  set_time_limit(5m)
  request_search.run(with_server, seed, set_up_site)
}

test "those who count aren't told whether they matched" {
  with_crew(crew => {
    crew.fill("A", "a1 a2")
    count = each(1, 2, 3)
    expect crew.try_merge("A", "M").body == `{"id":2,"label":"M","state":"sealed"}`
    expect crew.try_hand_off("M", count).body == `{"id":1}`
    expect crew.try_shred("M", count, each("a1", "x9")).body == `{"id":2}`
  })
}

// The counts and readings that are right in one world are wrong in the other.
test "those who count can't tell what a bin holds, from any reply or refusal" {
  set_time_limit(5m)
  other_disks = each("", "b1 b2 b3")
  two_worlds.run(with_server, worlds => {
    crew = hire_crew()
    _ = crew.open("A")
    _ = worlds.secretly_either(
      owner: crew.auditor,
      outsiders: [crew.handler, crew.contractor],
      () => crew.scan("A", "a1 a2"),
      () => crew.scan("A", other_disks),
    )

    crew.try_everything_on("A")
    _ = crew.seal("A")
    for count in [-1, 3, 2, 1_000_000_000] { _ = crew.try_hand_off("A", count) }
    crew.merge("A", "M")
    crew.try_everything_on("A")
    for count in [2, 1, 0] { _ = crew.try_hand_off("M", count) }
    expect crew.try_shred("M", 1, "a1 a2").status() == 400

    for (total, read) in [(0, ""), (2, ""), (2, "a1 a2"), (3, "b1"), (1_000_000_000, "a1 x9")] {
      report = crew.shred("M", total, read)
      crew.try_everything_on("M")
      crew.strike(report)
    }
  })
}

// The same disks are on record in both worlds, but only in one are they meant to be in A.
test "a technician can't tell what a bin should have held, from a rescan's reply or refusal" {
  found = each("", "a1", "a1 a2", "a1 b1")
  var told = List<List<Text>>()
  for (in_a, in_b) in [("a1 a2", "b1"), ("b1", "a1 a2"), ("", "a1 a2 b1")] {
    with_crew(crew => {
      crew.fill("A", in_a)
      crew.fill("B", in_b)
      tries = [("C", "{found} x9"), ("B", "{found}"), ("C", "{found}"), ("D", "{found}")]
      told.push(tries.map(((into, disks)) => {
        reply = crew.try_rescan("A", into, disks)
        "{reply.status()} {reply.body}"
      }))
    })
  }

  expect told[0] == told[1] and told[0] == told[2]
  expect told[0][2] == `201 {"id":1}`
}

// The bin is open, merged or shredded, so all of these are refused.
fn Crew.try_everything_on(self, label: Str) {
  expect @try_hand_off(label, 2).status() == 409
  expect @try_merge(label, "N").status() == 409
  expect @try_shred(label, 2, "a1").status() == 409
  for counter in [@handler, @contractor] {
    posing = Crew { ..self, auditor: counter }
    expect posing.try_restore(label).status() == 403
    expect posing.try_correct("a1", "a2").status() == 403
  }
}

test "the database refuses to change or remove a record" {
  with_crew(crew => {
    crew.fill("A", "a1 a2")
    crew.fill("B", "b1")
    crew.merge("A", "M")
    crew.strike(crew.hand_off("M", 1))
    _ = crew.hand_off("M", 2)
    _ = crew.shred("M", 2, "a1")
    _ = crew.open("C")
    crew.fill("R", "")
    crew.strike(crew.shred("R", 0))
    crew.restore("R")
    crew.strike(crew.shred("R", 0))
    crew.correct("a2", "a3")

    statements: List<Sql> = [
      "update disk set bin_id = 2",
      "delete from disk where serial = 'B1'",
      "update bin_count set counted = 2",
      "delete from bin_count where id = 2",
      "update reading set disk_id = 2",
      "update reading set disk_id = null",
      "delete from reading",
      "update strike set reason = 'none'",
      "delete from strike",
      "update bin set state = 'open', sealed_at = null where label = 'B'",
      "update bin set state = 'sealed', merged_into = null where label = 'A'",
      "update bin set state = 'sealed' where label = 'M'",
      "update bin set label = 'D' where label = 'C'",
      "update bin set opened_by = 1",
      "update bin set opened_at = opened_at - interval '1 day'",
      "update bin set sealed_by = 1 where label = 'B'",
      "delete from bin where label = 'C'",
      "update bin set state = 'sealed' where label = 'R'",
      "update restoration set reason = 'none'",
      "delete from restoration",
      "update disk set serial = 'A2' where serial = 'A3'",
      "update disk set after_count = 9",
      "update correction set reason = 'none'",
      "delete from correction",
    ]
    with db.Pool = db.new_pool(), Db = test_db.of_scene() {
      expect db.execute(db.unchecked("update bin set unread_status = unread_status")) == 5
      for statement in statements { expect db.execute(db.unchecked(statement)) fails _ }
    }
  })
}

test "the database refuses to change, remove or strike a rescan" {
  statements: List<Sql> = [
    "update rescan set from_id = 1 where count_id = 1",
    "delete from rescan where count_id = 2",
    "update found_disk set disk_id = 1",
    "delete from found_disk",
    "insert into strike values (1, 'mistaken', 5)",
    "update bin set state = 'sealed' where label = 'B'",
  ]
  with_crew(crew => {
    for label in ["A", "B", "C"] { crew.fill(label, "{label}1") }
    _ = (crew.rescan("B", "D", "b1"), crew.rescan("C", "E", ""))

    change_by_hand(["update bin set state = state"], [1, 2, 3, 4, 5])
    for statement in statements { expect change_by_hand([statement], [1, 2, 3, 4, 5]) fails _ }
  })
}

// ## Stale findings
// These make the changes that a new route might, if it forgot to reassess a load.

// A change with these statements is refused unless it then reassesses every one of these bins.
fn expect_to_need(statements: [Sql], bin_ids: [Int]) {
  for forgotten in bin_ids {
    expect change_by_hand(statements, bin_ids.filter(id => id != forgotten)) fails _
  }

  change_by_hand(statements, bin_ids)
}

fn change_by_hand(statements: [Sql], reassessed: [Int]) {
  with db.Pool = db.new_pool(), Db = test_db.of_scene() {
    db.transaction((edit tx) => {
      for statement in statements { tx.execute(db.unchecked(statement)) }
      findings.reassess(edit tx, reassessed)
    })
  }
}

test "the database refuses a record until each load that it bears on is reassessed" {
  with_crew(crew => {
    for label in ["A", "B", "C", "D"] { crew.fill(label, "{label}1 {label}2") }
    _ = crew.shred("A", 2)
    _ = crew.shred("B", 2)

    expect_to_need(["insert into reading values (1, 'B1', 3)"], [1, 2])
    expect crew.disks("destroyed") == "B1"
    expect_to_need(["insert into strike values (1, 'mistaken', 5)"], [1, 2])
    expect crew.disks("destroyed") == "B1 B2"
    expect_to_need(["insert into disk (serial, bin_id, scanned_by) values ('B3', 2, 2)"], [2])
    expect crew.disks("in_doubt") == "B1 B2 B3"
    expect_to_need(
      ["insert into bin_count (bin_id, kind, counted, recorded_by) values (3, 'handoff', 3, 3)"],
      [3],
    )
    expect_to_need(["update bin set state = 'merged', merged_into = 4 where id = 3"], [4])
    expect crew.disks("in_doubt") == "B1 B2 C1 C2 D1 D2 B3"
  })
}

test "the database refuses to restore a bin whose report stands" {
  restoration: Sql = "insert into restoration (bin_id, reason, restored_by) values (1, 'wrong', 5)"
  with_crew(crew => {
    crew.fill("A", "a1")
    report = crew.shred("A", 1)
    expect change_by_hand([restoration], [1]) fails _
    crew.strike(report)
    expect_to_need([restoration], [1])
  })
}

// A's disk is corrected from the number that B's report read to the one that C's did.
test "the database lets a disk and its readings change by a correction, and no further" {
  parts: List<Sql> = [
    "insert into correction (disk_id, from_serial, to_serial, reason, corrected_by) values (1, 'X', 'Y', 'typo', 5)",
    "update disk set serial = 'Y'",
    "update reading set disk_id = null where serial = 'X'",
    "update reading set disk_id = 1 where serial = 'Y'",
  ]
  more: List<Sql> = [
    "update disk set scanned_by = 1",
    "update reading set serial = 'W' where serial = 'X'",
    "update reading set disk_id = 1 where serial = 'Z'",
  ]
  with_crew(crew => {
    for (label, disks) in [("A", "x"), ("B", ""), ("C", "")] { crew.fill(label, disks) }
    _ = (crew.shred("B", 1, "x"), crew.shred("C", 2, "y z"))

    for part in parts[1..] { expect change_by_hand([part], [1, 2, 3]) fails _ }
    for extra in more { expect change_by_hand(parts + [extra], [1, 2, 3]) fails _ }
    expect_to_need(parts, [1, 2, 3])
  })
}

test "the database refuses a sighting until the load of the disk's own stay is reassessed" {
  with_crew(crew => {
    for label in ["A", "B", "C"] { crew.fill(label, "{label}1") }
    _ = (crew.rescan("A", "D", "a1"), crew.rescan("B", "E", "b1"), crew.shred("C", 2))

    expect_to_need(["insert into reading values (3, 'A1', 1, 1)"], [3, 4])
    expect_to_need(["insert into strike values (3, 'mistaken', 5)"], [3, 4])
    _ = crew.shred("C", 1, "x")
    expect_to_need(
      [
        "insert into correction (disk_id, from_serial, to_serial, reason, corrected_by) values (2, 'B1', 'X', 'typo', 5)",
        "update reading set disk_id = 2, after_rescan = 2 where serial = 'X'",
      ],
      [3, 5],
    )

    crew.fill("F", "")
    crew.fill("G", "")
    change_by_hand(
      [
        "insert into bin_count (bin_id, kind, counted, recorded_by) values (6, 'rescan', 1, 2)",
        "insert into rescan values (5, 6, 7)",
      ],
      [6],
    )
    expect_to_need(["insert into found_disk values (5, 1, 1, 7)"], [4, 6, 7])
  })
}

test "the database refuses to change a reading until each load that saw its disk is reassessed" {
  with_crew(crew => {
    for (label, disks) in [("A", "a1"), ("B", ""), ("C", ""), ("D", "")] { crew.fill(label, disks) }
    _ = (crew.shred("B", 1), crew.shred("C", 1, "a1"), crew.rescan("D", "E", "a1"))

    expect_to_need(["insert into reading values (1, 'A1', 1)"], [1, 2, 3, 4])
    expect_to_need(["insert into strike values (1, 'mistaken', 5)"], [1, 2, 3, 4])
    expect_to_need(
      [
        "insert into correction (disk_id, from_serial, to_serial, reason, corrected_by) values (1, 'A1', 'X', 'typo', 5)",
        "update reading set disk_id = null where count_id = 2",
      ],
      [1, 3, 4],
    )
  })
}

test "the database refuses findings that don't come from an assessment" {
  statements: List<Sql> = [
    "update bin set unread_status = 'destroyed'",
    "update discrepancy set missing = 0",
    "delete from discrepancy",
    "insert into discrepancy values (2, 1, 1, 1, 0, 0, 2)",
  ]
  with_crew(crew => {
    crew.fill("A", "a1 a2")
    _ = (crew.hand_off("A", 1), crew.shred("A", 1))
    for statement in statements { expect_to_need([statement], [1]) }
    expect_to_need(
      [
        "insert into bin (id, label, state, opened_by, unread_status) values (9, 'B', 'open', 2, 'destroyed')",
      ],
      [9],
    )
    _ = crew.scan("B", "b1")
    expect crew.auditor.get("/summary").body
      == `{"disks":3,"destroyed":0,"waiting":1,"in_doubt":2,"missing":1}`
  })
}

test "findings that were saved under older rules are replaced at startup" {
  older = database.Migrations.steps[..24]  // those before add_read_twice
  read_twice: Sql = """
    do $$ begin
      insert into bin (label, state, opened_by, sealed_by, sealed_at, unread_status)
      values ('A', 'shredded', 1, 1, now(), 'destroyed'), ('B', 'shredded', 1, 1, now(), 'destroyed');
      insert into disk (serial, bin_id, scanned_by) values ('A1', 1, 1), ('A2', 1, 1), ('B1', 2, 1);
      insert into bin_count (bin_id, kind, counted, recorded_by)
      values (1, 'destruction', 2, 1), (2, 'destruction', 2, 1);
      insert into reading values (1, 'A1', 1), (2, 'A1', 1);
      delete from stale_bin;
    end $$
    """
  test_db.run(main, older, inserts: [read_twice], () => {
    crew = hire_crew()
    expect crew.disks("in_doubt") == "A2" and crew.disks("destroyed") == "A1 B1"
    expect test_db.rows("select id from outdated_load").is_empty()
  })
}

test "a load that's already on record is judged by when its stray was scanned in" {
  older = database.Migrations.steps[..27]  // those before add_after_count

  // Both bins are handed off with a disk too many. Y1 is scanned in between, and Z1 afterward.
  certified: Sql = """
    do $$ begin
      insert into bin (label, state, opened_by, sealed_by, sealed_at, unread_status)
      values ('A', 'shredded', 1, 1, now(), 'destroyed'), ('B', 'shredded', 1, 1, now(), 'destroyed'),
        ('Z', 'sealed', 1, 1, now(), 'waiting');
      insert into disk (serial, bin_id, scanned_by, scanned_at)
      values ('A1', 1, 1, now()), ('B1', 2, 1, now()),
        ('Y1', 3, 1, now() + '2 s'), ('Z1', 3, 1, now() + '4 s');
      insert into bin_count (bin_id, kind, counted, recorded_by, recorded_at)
      values (1, 'handoff', 2, 1, now() + '1 s'), (2, 'handoff', 2, 1, now() + '3 s'),
        (1, 'destruction', 2, 1, now() + '5 s'), (2, 'destruction', 2, 1, now() + '6 s');
      insert into reading values (3, 'Z1', 4), (4, 'Y1', 3);
      delete from stale_bin;
    end $$
    """
  test_db.run(main, older, inserts: [certified], () => {
    crew = hire_crew()
    expect crew.disks("in_doubt") == "A1" and crew.disks("destroyed") == "B1 Y1 Z1"
  })
}

test "a load that's already on record is judged by whether its stray had been shredded" {
  older = database.Migrations.steps[..52]  // those before mark_stale_by_shared_stay

  // R's report read Q1. Then P's did, and a rescan of S found it. Both were handed off with one
  // over.
  certified: Sql = """
    do $$ begin
      insert into bin (label, state, opened_by, sealed_by, sealed_at, unread_status)
      values ('Q', 'sealed', 1, 1, now(), 'waiting'), ('R', 'shredded', 1, 1, now(), 'destroyed'),
        ('P', 'shredded', 1, 1, now(), 'destroyed'), ('S', 'rescanned', 1, 1, now(), 'destroyed'),
        ('T', 'sealed', 1, 1, now(), 'waiting');
      insert into disk (serial, bin_id, scanned_by) values ('Q1', 1, 1), ('P1', 3, 1);
      insert into bin_count (bin_id, kind, counted, recorded_by)
      values (2, 'destruction', 1, 1), (3, 'handoff', 2, 1), (3, 'destruction', 2, 1),
        (4, 'handoff', 1, 1), (4, 'rescan', 1, 1);
      insert into reading values (1, 'Q1', 1), (3, 'Q1', 1);
      insert into rescan values (5, 4, 5);
      insert into found_disk values (5, 1, 0, 5);
      delete from stale_bin;
    end $$
    """
  test_db.run(main, older, inserts: [certified], () => {
    crew = hire_crew()
    expect crew.listed("surplus") == [[2, 1], [4, 1]] and crew.certified("P") == "in_doubt"
  })
}

// ## Work under the writers' lock

fn calls_to_postgres(action: fn()) -> Int {
  before = checkpoint().requests
  action()
  checkpoint().requests - before
}

// Each of the loads is short, and then has a disk turn up. Returns the cost of each kind of count.
fn Crew.calls_for_counts(self, name: Str, loads: Int) -> List<Int> {
  labels = List.filled_by(loads, at => "{name}{at}")
  for label in labels {
    @fill(label, "{label}-a {label}-b")
    _ = @hand_off(label, 1)
  }

  @fill(name, "")
  found = labels.map(label => "{label}-a").join(" ")
  var report = 0
  reporting = calls_to_postgres(() => report = @shred(name, loads, found))
  striking = calls_to_postgres(() => @strike(report))
  @merge(labels.join(" "), "{name}-all")
  [reporting, striking, calls_to_postgres(() => _ = @hand_off("{name}-all", 0))]
}

test "a count makes no call to the database for each load or bin that it bears on" {
  with_crew(crew => {
    _ = crew.calls_for_counts("warm-up", 2)
    (few, many) = (crew.calls_for_counts("A", 2), crew.calls_for_counts("B", 30))

    // A call for each would be 28 more. A few go to setting up whichever connection is used.
    for at, calls in many { expect calls - few[at] < 14 }
  })
}

// ## Races and failures

test "a disk that's scanned into two bins at once ends up in one" {
  with_crew(crew => {
    labels = ["A", "B"]
    for label in labels { _ = crew.open(label) }
    statuses = tasks.map_index(2, at => crew.scan(labels[at], "d1").status())
    expect statuses.sorted() == [200, 409]
  })
}

test "a bin that's merged twice and shredded twice at once goes one way" {
  with_crew(crew => {
    crew.fill("A", "a1")
    statuses = tasks.map_index(4, at => {
      reply = if at < 2 { crew.try_merge("A", "M{at}") } else { crew.try_shred("A", 1) }
      reply.status()
    })

    expect statuses.sorted() == [201, 409, 409, 409]
  })
}

test "a struck report is replaced once, even by two at once" {
  with_crew(crew => {
    crew.fill("A", "a1")
    crew.strike(crew.shred("A", 0))
    expect tasks.map_index(2, _ => crew.try_shred("A", 1).status()).sorted() == [201, 409]
  })
}

test "a bin that's restored twice at once is restored once" {
  with_crew(crew => {
    crew.fill("A", "a1")
    crew.strike(crew.shred("A", 0))
    expect tasks.map_index(2, _ => crew.try_restore("A").status()).sorted() == [204, 409]
  })
}

test "a bin that's restored and reported on at once ends up shredded" {
  with_crew(crew => {
    crew.fill("A", "a1")
    crew.strike(crew.shred("A", 0))
    restorer = each(0, 1)
    _ = tasks.map_index(2, at => if at == restorer {
      crew.try_restore("A")
    } else {
      crew.try_shred("A", 1)
    })

    expect crew.auditor.get("/bins/A").text_at("state") == "shredded"
    expect crew.disks("destroyed") == "A1"
  })
}

test "a number that's scanned and given to two disks at once goes to one" {
  with_crew(crew => {
    crew.fill("A", "a0 a1")
    _ = crew.open("B")
    replies = tasks.map_index(3, at => if at < 2 {
      crew.try_correct("a{at}", "x")
    } else {
      crew.scan("B", "x")
    })

    expect replies.count(reply => reply.status() == 409) == 2
    expect replies.count(reply => reply.status() is 200 | 204) == 1
  })
}

test "a correction and a report at once both take effect" {
  with_crew(crew => {
    crew.fill("A", "a1 a8")
    corrector = each(0, 1)
    _ = tasks.map_index(2, at => if at == corrector {
      crew.try_correct("a8", "a2")
    } else {
      crew.try_shred("A", 2, "a2")
    })

    expect crew.disks("destroyed") == "A1 A2"
  })
}

test "two reports at once that read each other's disks both take effect" {
  with_crew(crew => {
    crew.fill("A", "a1 a2")
    crew.fill("B", "b1 b2")
    reports = [("A", "b1"), ("B", "a1")]
    _ = tasks.map_index(2, at => crew.shred(reports[at].0, 2, reports[at].1))
    expect crew.disks("destroyed") == "A1 A2 B1 B2" and crew.missing() == 0
  })
}

test "a bin that's rescanned twice, merged and shredded at once goes one way" {
  with_crew(crew => {
    crew.fill("A", "a1")
    statuses = tasks.map_index(4, at => {
      reply = match at {
        0 => crew.try_merge("A", "M")
        1 => crew.try_shred("A", 1)
        else => crew.try_rescan("A", "R{at}", "a1")
      }

      reply.status()
    })

    expect statuses.sorted() == [201, 409, 409, 409]
  })
}

test "a disk that two rescans find at once ends up in the later one's bin" {
  with_crew(crew => {
    crew.fill("A", "a1")
    for at in 0..2 { crew.fill("B{at}", "") }
    ids = tasks.map_index(2, at => crew.rescan("B{at}", "C{at}", "a1"))
    expect crew.auditor.get("/disks/a1").json_at("bins")
      == if ids[0] < ids[1] { `["A","C0","C1"]` } else { `["A","C1","C0"]` }
    expect crew.disks("waiting") == "A1" and crew.listed("").is_empty()
  })
}

test "a disk that's read and found at once is certified just if it was read second" {
  with_crew(crew => {
    crew.fill("A", "a1")
    crew.fill("B", "")
    reader = each(0, 1)
    ids = tasks.map_index(2, at => if at == reader {
      crew.shred("B", 1, "a1")
    } else {
      crew.rescan("A", "C", "a1")
    })

    expect crew.disks(if ids[reader] > ids[1 - reader] { "destroyed" } else { "waiting" }) == "A1"
  })
}

test "a certificate is of one moment, even while its report is being replaced" {
  with_crew(crew => {
    crew.fill("A", "a1 a2")
    short = crew.shred("A", 1)
    _ = tasks.map_index(4, at => if at == 0 {
      crew.strike(short)
      _ = crew.shred("A", 2)
    } else {
      for _ in 0..6 {
        reply = crew.certificate("A")
        expect is_refused(reply, "in_doubt")
          or is_refused(reply, "not_shredded")
          or (reply.int_at("report") != short and reply.json_at("serials") == `["A1","A2"]`)
      }
    })

    expect crew.certified("A") == "A1 A2"
  })
}

test "a rescan is recorded once, with its new bin and its findings, whatever fails" {
  set_time_limit(5m)
  with_crew(crew => {
    crew.fill("A", "a1 a2")
    retrying = Crew { ..crew, technician: crew.technician.with_header("idempotency-key", "k") }
    _ = simulate(() => retrying.try_rescan("A", "B", "a1"))
    expect crew.missing() == crew.auditor.get("/bins/A").int_at("counts.size")
    expect crew.missing() == list_of(crew.disks_of("B")).size

    _ = retrying.rescan("A", "B", "a1")
    expect crew.auditor.get("/bins/A").int_at("counts.size") == 1
    expect crew.disks("in_doubt") == "A2" and crew.disks_of("B") == "A1"
  })
}

test "a short handoff is recorded once, with its findings, whatever fails" {
  set_time_limit(5m)
  with_crew(crew => {
    crew.fill("A", "a1 a2")
    retrying = Crew { ..crew, handler: crew.handler.with_header("idempotency-key", "k") }
    _ = simulate(() => retrying.try_hand_off("A", 1))
    expect crew.missing() == crew.auditor.get("/bins/A").int_at("counts.size")

    _ = retrying.hand_off("A", 1)
    kill()
    start([])
    expect crew.auditor.get("/bins/A").int_at("counts.size") == 1
    expect crew.disks("in_doubt") == "A1 A2" and crew.missing() == 1
  })
}

test "a correction is made once, with its findings, whatever fails" {
  set_time_limit(5m)
  with_crew(crew => {
    crew.fill("A", "a1 a8")
    _ = crew.shred("A", 2, "a2")
    retrying = Crew { ..crew, auditor: crew.auditor.with_header("idempotency-key", "k") }
    _ = simulate(() => retrying.try_correct("a8", "a2"))
    expect crew.missing() == 1 - crew.auditor.get("/disks/a8").int_at("corrections.size")

    retrying.correct("a8", "a2")
    expect crew.auditor.get("/disks/a8").int_at("corrections.size") == 1
    expect crew.disks("destroyed") == "A1 A2"
  })
}

// ## Against what really happened
// load.tests does this for one load. Here disks also move between two sites, whose bins are never
// merged with each other's, and false counts are made and struck later.

data RealBin { label: Text, site: Int, disks: List<Text> }

// Each disk's serial number begins with its site. One that has moved stays put, and is always read.
fn RealBin.is_own(self, serial: Str) -> Bool { serial.starts_with("{@site}-") }

data Truth { bins: List<RealBin> = [], lost: List<Text> = [], false_counts: List<Int> = [] }

fn Truth.fill(edit self, crew: Crew, label: Str, site: Int, size: Int) {
  disks = List.filled_by(size, at => "{site}-{label}-{at}")
  crew.fill(label, disks.join(" "))
  @bins.push(RealBin { label, site, disks })
}

fn Truth.take_disk(edit self, at: Size) -> Text? {
  edit bin = @bins[at]
  found = try bin.disks.find_where(serial => bin.is_own(serial))
  bin.disks.remove(found)
}

fn Truth.merge(edit self, crew: Crew, label: Str, site: Int) {
  sources = @bins.filter(bin => bin.site == site)
  crew.merge(sources.map(bin => copy bin.label).join(" "), label)
  @bins.retain(bin => bin.site != site)
  @bins.push(RealBin { label, site, disks: sources.flat_map(bin => copy bin.disks) })
}

fn Truth.shred(edit self, crew: Crew, at: Size, edit rng: random.Rng) {
  bin = @bins.remove(at)
  var readable = List<Text>()
  for serial in bin.disks {
    if not bin.is_own(serial) or rng.below(3) == 0 { readable.push(serial) }
  }

  if rng.below(3) == 0 {
    crew.strike(crew.shred(bin.label, 9, @lost.first_items(9).join(" ")))
  }

  _ = crew.shred(bin.label, bin.disks.size, readable.join(" "))
}

test "the server ends up knowing how many disks were lost, and certifies none of them" {
  set_time_limit(4m)
  var rng = random.new(each(0..12))
  has_rescans = each(false, true)
  with_crew(crew => {
    var truth = Truth {}
    for step in 0..40 {
      if truth.bins.size < 3 { truth.fill(crew, "F{step}", rng.below(2), 1 + rng.below(4)) }
      at = rng.below(truth.bins.size)
      bin = copy truth.bins[at]
      match rng.below(if has_rescans { 10 } else { 8 }) {
        0 => if truth.take_disk(at) is some(serial) { truth.lost.push(serial) }
        1 => if truth.bins.find_where(other => other.site != bin.site) is some(to) {
          if truth.take_disk(at) is some(serial) { truth.bins[to].disks.push(serial) }
        }
        2 => truth.merge(crew, "M{step}", bin.site)
        3 => truth.false_counts.push(crew.hand_off(bin.label, rng.below(9)))
        4 => truth.shred(crew, at, edit rng)
        8 | 9 => {
          _ = crew.rescan(bin.label, "R{step}", bin.disks.join(" "))
          truth.bins[at].label = "R{step}"
        }
        else => _ = crew.hand_off(bin.label, bin.disks.size)
      }
    }

    crew.expect_findings_to_agree()
    while not truth.bins.is_empty() { truth.shred(crew, 0, edit rng) }
    crew.expect_findings_to_agree()
    expect crew.missing() >= truth.lost.size

    for count_id in truth.false_counts { crew.strike(count_id) }
    crew.expect_findings_to_agree()
    in_doubt = Set.of(list_of(crew.disks("in_doubt")))
    expect crew.missing() == truth.lost.size and crew.disks("waiting") == ""
    expect truth.lost.all(serial => in_doubt.has(serial))

    listed = crew.auditor.get("/discrepancies")
    for at in 0..listed.int_at("items.size") {
      group = list_of(crew.group(listed.int_at("items.{at}.id")))
      expect listed.int_at("items.{at}.missing") > 0 and truth.lost.any(serial => group.has(serial))
    }
  })
}

// ## Against the same history with no slips
// A history is played twice. The second time, some scans are mistyped and some bins are reported on
// by mistake, and an auditor sets those right later. Its other records needn't be true.

data History {
  has_slips: Bool,
  scanned: Int = 0,
  sealed: List<Text> = [],
  reports: List<(Text, Int)> = [],    // those that stand, as a bin and an id
  mistyped: List<(Text, Text)> = [],  // the wrong number and the right one
  wrong_reports: List<(Text, Int)> = [],
}

// A report may read any of these: our disks, those yet to be scanned in, and the wrong numbers.
fn History.readings(self, edit rng: random.Rng) -> List<Text> {
  List.filled_by(rng.below(4), _ => {
    if rng.below(5) == 0 { "T{rng.below(3)}" } else { "D{rng.below(@scanned + 3)}" }
  })
}

fn History.fill(edit self, crew: Crew, label: Str, edit rng: random.Rng) {
  var typed = List<Text>()
  for _ in 0..1 + rng.below(2) {
    (right, wrong) = ("D{@scanned}", "T{@mistyped.size}")
    @scanned += 1
    if rng.below(2) == 0 and @has_slips {
      @mistyped.push((wrong, right))
      typed.push(wrong)
    } else {
      typed.push(right)
    }
  }

  crew.fill(label, typed.join(" "))
  @sealed.push(label)
}

fn History.shred(edit self, crew: Crew, label: Str, edit rng: random.Rng) {
  read = @readings(edit rng)
  @reports.push((label, crew.shred(label, read.size + rng.below(3), read.join(" "))))
}

// Undoes the wrong report on this bin, if it has one.
fn History.restore(edit self, crew: Crew, label: Str) {
  at = @wrong_reports.find_where(((bin, _)) => bin == label) else return
  crew.strike(@wrong_reports.remove(at).1)
  crew.restore(label)
}

fn History.step(edit self, crew: Crew, new_label: Str, edit rng: random.Rng) {
  if @sealed.size < 3 { return @fill(crew, new_label, edit rng) }
  label = @sealed.remove(rng.below(@sealed.size))
  @restore(crew, label)
  match rng.below(8) {
    0 | 1 => return @shred(crew, label, edit rng)
    2 => {
      other = @sealed.remove(0)
      @restore(crew, other)
      crew.merge("{label} {other}", new_label)
      return @sealed.push(new_label)
    }
    3 => if @reports.pop() is some((bin, report)) {
      crew.strike(report)
      @shred(crew, bin, edit rng)
    }
    4 | 5 => {
      read = @readings(edit rng).join(" ")
      if @has_slips { @wrong_reports.push((label, crew.shred(label, 3, read))) }
    }
    else => _ = crew.hand_off(label, 1 + rng.below(3))
  }

  @sealed.push(label)
}

fn History.set_right(edit self, crew: Crew) {
  for label in copy @sealed { @restore(crew, label) }
  while @mistyped.pop() is some((wrong, right)) { crew.correct(wrong, right) }
}

fn play(seed: Int, has_slips: Bool) -> List<List<Text>> {
  var rng = random.new(seed), seen = List<List<Text>>()
  with_crew(crew => {
    var history = History { has_slips }
    for step in 1..=45 {
      history.step(crew, "B{step}", edit rng)
      if step % 15 == 0 {
        history.set_right(crew)
        seen.push(crew.findings())
      }
    }
  })

  seen
}

test "once its slips are set right, a history has the findings that it would have had without them" {
  set_time_limit(2m)
  seed = each(0..12)
  expect play(seed, has_slips: true) == play(seed, has_slips: false)
}

// ## Against the same history with no rescans
// A history is played twice. In the model, each rescan is replaced by what NOTES.md likens it to:
// the bin is shredded with the listed disks all read, and they're scanned into the new bin under
// new numbers. In the real one, some scans are also mistyped, and corrected later. No record need
// be true.

data Tracked { found_by: List<Int> = [], is_mistyped: Bool }
data SealedBin { label: Text, disks: List<Size> }
data ShreddedBin { bin: SealedBin, shredded_at: Int, report: Int }

data Rescanning {
  is_model: Bool,
  disks: List<Tracked> = [],
  sealed: List<SealedBin> = [],
  shredded: List<ShreddedBin> = [],
}

const now = 9999

// The number on a disk's label at that time. In the model, it changes at each rescan that finds it.
fn Rescanning.serial(self, disk: Size, time: Int) -> Text {
  finds = @disks.get(disk)?.found_by.count(id => id < time) else 0
  if @is_model { "D{disk}-{finds}" } else { "D{disk}-0" }
}

fn Rescanning.on_record(self, disk: Size) -> Text {
  if @disks[disk].is_mistyped { "T{disk}" } else { @serial(disk, now) }
}

fn Rescanning.all_on_record(self, disks: [Size]) -> Text {
  disks.map(disk => @on_record(disk)).join(" ")
}

fn Rescanning.fill(edit self, crew: Crew, label: Str, edit rng: random.Rng) {
  disks = List.filled_by(1 + rng.below(3), at => Size(@disks.size + at))
  for _ in disks {
    @disks.push(Tracked { is_mistyped: rng.below(3) == 0 and not @is_model })
  }

  crew.fill(label, @all_on_record(disks))
  @sealed.push(SealedBin { label, disks })
}

// Most of a bin's disks, and perhaps any one of the first `among`.
fn SealedBin.roughly(self, among: Int, edit rng: random.Rng) -> List<Size> {
  var disks = List<Size>()
  for disk in @disks {
    if rng.below(6) > 0 { disks.push(disk) }
  }

  if rng.below(2) == 0 { disks.push(rng.below(among)) }
  Set.of(disks).keys()
}

fn Rescanning.report(self, crew: Crew, bin: SealedBin, time: Int, edit rng: random.Rng) -> Int {
  held = bin.roughly(@disks.size + 2, edit rng)
  read = held[rng.below(held.size + 1)..]
  crew.shred(bin.label, held.size, read.map(disk => @serial(disk, time)).join(" "))
}

fn Rescanning.rescan(edit self, crew: Crew, bin: SealedBin, into: Str, edit rng: random.Rng) {
  disks = bin.roughly(@disks.size, edit rng)
  listed = @all_on_record(disks)
  id = if @is_model {
    crew.shred(bin.label, disks.size, listed)
  } else {
    crew.rescan(bin.label, into, listed)
  }

  for disk in disks { @disks[disk].found_by.push(id) }
  if @is_model { crew.fill(into, @all_on_record(disks)) }
  @sealed.push(SealedBin { label: into, disks })

  // Nothing that came before certifies them.
  expect Set.of(list_of(crew.disks("waiting"))).has_all(Set.of(list_of(@all_on_record(disks))))
}

// Strikes an earlier report, and either replaces it or restores its bin.
fn Rescanning.strike(edit self, crew: Crew, edit rng: random.Rng) {
  if @shredded.is_empty() { return }
  struck = @shredded.remove(rng.below(@shredded.size))
  crew.strike(struck.report)
  if rng.below(4) == 0 {
    crew.restore(struck.bin.label)
    return @sealed.push(struck.bin)
  }

  report = @report(crew, struck.bin, struck.shredded_at, edit rng)
  @shredded.push(ShreddedBin { ..struck, report })
}

fn Rescanning.step(edit self, crew: Crew, new_label: Str, edit rng: random.Rng) {
  if @sealed.size < 3 { return @fill(crew, new_label, edit rng) }
  if rng.below(6) == 0 { return @strike(crew, edit rng) }
  bin = @sealed.remove(rng.below(@sealed.size))
  match rng.below(8) {
    0..=2 => @rescan(crew, bin, new_label, edit rng)
    3 | 4 => {
      report = @report(crew, bin, now, edit rng)
      @shredded.push(ShreddedBin { bin, shredded_at: report, report })
    }
    5 => {
      other = @sealed.remove(0)
      crew.merge("{bin.label} {other.label}", new_label)
      @sealed.push(SealedBin { label: new_label, disks: bin.disks + other.disks })
    }
    else => {
      _ = crew.hand_off(bin.label, bin.roughly(@disks.size, edit rng).size)
      @sealed.push(bin)
    }
  }
}

fn Rescanning.correct_all(edit self, crew: Crew) {
  for disk in 0..@disks.size {
    if @disks[disk].is_mistyped { crew.correct(@on_record(disk), @serial(disk, now)) }
    @disks[disk].is_mistyped = false
  }
}

// What an auditor is told of each disk and each discrepancy, but for what only a rescan has.
fn Rescanning.findings(self, crew: Crew) -> List<Text> {
  var seen = List<Text>()
  for disk in 0..@disks.size {
    shown = crew.auditor.get("/disks/{@on_record(disk)}")
    is_read = shown.contains(`"basis":"scanned"`)
    seen.push("D{disk} {shown.text_at("status")} {is_read} {shown.json_at("discrepancies")}")
  }

  for row in crew.listed("expected counted missing in_doubt surplus undercount read_twice") {
    shown = crew.auditor.get("/discrepancies/{row[0]}")
    seen.append([
      "{row} {shown.text_at("group")} {shown.int_at("strays.size")} strays",
      column(shown, "handoffs_to_examine", "id"),
      column(shown, "bins_to_examine", "label"),
      "{list_of(column(shown, "read_elsewhere", "report")).sorted()}",
    ])
  }

  seen
}

fn play_rescans(seed: Int, is_model: Bool) -> List<List<Text>> {
  var rng = random.new(seed), seen = List<List<Text>>()
  with_crew(crew => {
    var history = Rescanning { is_model }
    for step in 1..=45 {
      history.step(crew, "B{step}", edit rng)
      if step % 15 == 0 {
        history.correct_all(crew)
        seen.push(history.findings(crew))
        crew.expect_findings_to_agree()
      }
    }
  })

  seen
}

test "a rescan has the findings of a report that read all that it found, and a scan of those anew" {
  set_time_limit(3m)
  seed = each(0..12)
  expect play_rescans(seed, is_model: false) == play_rescans(seed, is_model: true)
}

// ## Strays, against where they could have been
// Empty bins are handed off with extra disks, and then shredded or rescanned with any of the same
// three strays. Reports are struck and replaced, and the strays' numbers are changed and put back.

// `ended_at` is when it was shredded or rescanned, and `count` is that report or rescan if it
// stands.
data Host {
  handoff: Int,
  extra: Int,
  ended_at: Int = now,
  count: Int? = none,
  is_rescanned: Bool = false,
  strays: List<Size> = [],
}

data Hosts { bins: List<Host> = [], is_renamed: List<Bool> = [false, false, false] }

fn Hosts.serial(self, disk: Size) -> Text {
  if @is_renamed[disk] { "Y{disk}" } else { "X{disk}" }
}

// A report reads a disk's first number, which is nobody's while the disk has another.
fn Hosts.saw(self, host: Host, disk: Size) -> Bool {
  host.count is not none and host.strays.has(disk) and (host.is_rescanned or not @is_renamed[disk])
}

// It couldn't if it was last seen going into the shredder, or into a new bin after the handoff.
fn Hosts.could_be_extra(self, host: Host, disk: Size) -> Bool {
  if not @saw(host, disk) { return host.count is not none }
  earlier = @bins.filter(other => @saw(other, disk) and other.ended_at < host.ended_at)
  last_seen = earlier.max_by(other => other.ended_at) else return true
  last_seen.is_rescanned and last_seen.ended_at < host.handoff
}

fn Hosts.step(edit self, crew: Crew, edit rng: random.Rng) {
  at = rng.below(@bins.size + 2)
  if at >= @bins.size {
    (label, extra) = ("H{@bins.size}", 1 + rng.below(2))
    crew.fill(label, "")
    return @bins.push(Host { handoff: crew.hand_off(label, extra), extra })
  }

  host = copy @bins[at]
  if host.is_rescanned or rng.below(6) == 0 {
    disk = rng.below(3)
    serial = @serial(disk)
    @is_renamed[disk] = not @is_renamed[disk]
    return crew.correct(serial, @serial(disk))
  }

  if host.count is some(report) {
    crew.strike(report)
    @bins[at].count = none
    if rng.below(3) > 0 { return }
    crew.restore("H{at}")
    @bins[at].ended_at = now
    return
  }

  strays = Set.of(List.filled_by(1 + rng.below(3), _ => Size(rng.below(3)))).keys()
  is_rescanned = host.ended_at == now and rng.below(3) == 0
  id = if is_rescanned {
    crew.rescan("H{at}", "R{at}", strays.map(disk => @serial(disk)).join(" "))
  } else {
    crew.shred("H{at}", strays.size, strays.map(disk => "X{disk}").join(" "))
  }

  @bins[at] = Host { ..host, ended_at: min(host.ended_at, id), count: id, is_rescanned, strays }
}

test "a handoff is a conflict just when too few of its load's strays could have been its extra disks" {
  set_time_limit(3m)
  var rng = random.new(each(0..12))
  with_crew(crew => {
    crew.fill("X", "X0 X1 X2")
    var hosts = Hosts {}
    for _ in 0..50 {
      hosts.step(crew, edit rng)
      unexplained = hosts.bins.filter(host => {
        host.strays.count(disk => hosts.could_be_extra(host, disk)) < host.extra
      })

      listed = crew.listed("").map(row => row[0])
      expect listed.filter(id => hosts.bins.any(host => host.handoff == id))
        == unexplained.map(host => host.handoff)
    }
  })
}

// ## Certificates, against an auditor's own work
// Before there were certificates, an auditor pasted one together from the other routes.

// The history of the last bin of this one's load.
fn Crew.last_bin_of(self, label: Str) -> Reply {
  history = @auditor.get("/bins/{label}")
  if history.text_at("state") != "merged" { return history }
  @last_bin_of(history.text_at("merged_into"))
}

// A disk, the bins that it has been in since it was scanned or a rescan last found it, and the bins
// that it was in before.
data Placed { serial: Text, status: Text, bins: List<Text>, earlier_bins: List<Text> }

fn Crew.place(self, serial: Str, made_by_rescans: Set<Text>) -> Placed {
  disk = @auditor.get("/disks/{serial}")
  bins = List.filled_by(disk.int_at("bins.size"), at => disk.text_at("bins.{at}"))
  since = bins.find_last_where(label => made_by_rescans.has(label)) else 0
  Placed {
    serial,
    status: disk.text_at("status"),
    bins: bins[since..],
    earlier_bins: bins[..since],
  }
}

fn Crew.expect_certificate_by_hand(self, label: Str, all_placed: [Placed]) {
  last = @last_bin_of(label)
  report = standing_report_in(last) else {
    expect @certified(label) == "not_shredded"
    return
  }

  held = all_placed.filter(disk => disk.bins.has(label))
  if held.any(disk => disk.status == "in_doubt") {
    expect @certified(label) == "in_doubt"
    return
  }

  expect held.all(disk => disk.status == "destroyed")
  expect @certified(label) == held.map(disk => copy disk.serial).sorted().join(" ")
  certificate = @certificate(label)
  expect certificate.text_at("shredded_in") == last.text_at("label")
  expect certificate.int_at("report") == report
  expect held.all(disk => not last.json_at("strays").contains(json.quote(disk.serial)))
  expect read_elsewhere_on(certificate)
    == readings_since_rescans()
      .filter(row => row[2] != "{report}" and held.any(disk => disk.serial == row[0]))
      .map(row => row.join(" "))

  // Each other disk that ever belonged in it is listed, once.
  sources = @sources_of(label)
  taken = all_placed
    .filter(disk => not disk.bins.has(label) and disk.earlier_bins.any(bin => sources.has(bin)))
    .sorted_by(disk => copy disk.serial)
  expect ["serial", "status", "bin"].map(field => column(certificate, "taken_by_rescan", field))
    == [
      taken.map(disk => copy disk.serial).join(" "),
      taken.map(disk => copy disk.status).join(" "),
      taken.map(disk => copy disk.bins[0]).join(" "),
    ]
}

// The serial number, bin and report of each standing reading of a disk that no rescan has found
// since.
fn readings_since_rescans() -> List<List<Text>> {
  test_db.rows("""
    select serial, label, count_id::text
    from reading join standing_report on standing_report.id = count_id join bin on bin.id = bin_id
    where disk_id is not null
      and shredded_at > all (select count_id from found_disk where disk_id = reading.disk_id)
    order by serial, reading.count_id
    """)
    .map(row => row.filter_map(cell => copy cell))
}

// A bin, and all that were merged into it.
fn Crew.sources_of(self, label: Str) -> List<Text> {
  history = @auditor.get("/bins/{label}")
  var labels: List<Text> = [label]
  for at in 0..history.int_at("merged_from.size") {
    labels.append(@sources_of(history.text_at("merged_from.{at}")))
  }

  labels
}

// The id of the report in a bin's history that hasn't been struck.
fn standing_report_in(history: Reply) -> Int? {
  for at in 0..history.int_at("counts.size") {
    count = history.json_at("counts.{at}")
    if count.contains(`"kind":"destruction"`) and not count.contains("struck_by") {
      return history.int_at("counts.{at}.id")
    }
  }

  none
}

// Every row of every table.
fn all_rows() -> List<List<Text?>> {
  test_db.rows("""
    select query_to_xml(format('select * from %I t order by t::text', tablename), true, false, '')::text
    from pg_tables where schemaname = 'public' order by tablename
    """)
}

test "every bin's certificate is the one that an auditor would put together, and changes nothing" {
  set_time_limit(3m)
  var rng = random.new(each(0..12))
  with_crew(crew => {
    var history = Rescanning { is_model: false }
    for step in 1..=60 {
      history.step(crew, "B{step}", edit rng)
      if step == 40 { history.correct_all(crew) }
    }

    labels = test_db.rows("select label from bin order by id").filter_map(row => copy row[0])
    made_by_rescans =
      Set.of(labels.filter(label => crew.auditor.get("/bins/{label}").contains("rescanned_from")))
    placed = list_of(column(crew.auditor.get("/disks"), "items", "serial"))
      .map(serial => crew.place(serial, made_by_rescans))

    before = all_rows()
    for label in labels { crew.expect_certificate_by_hand(label, placed) }
    expect all_rows() == before
  })
}

// ## Against the same writes on an idle server
// Writes of every kind are sent a second apart. The second time, they and many others are all held
// up by a long change. They name few bins and disks, so most hang on those before them.

data Write { role: Role, path: Text, body: Text }

fn random_write(edit rng: random.Rng, new_label: Str) -> Write {
  bin = ["A", "B", "C", "D"][rng.below(4)]
  (disk, count) = ("D{rng.below(4)}", rng.below(3))
  serials = json.object().put("serials", [copy disk])
  reason = json.object().put("reason", "a slip")
  (role, path, body): (Role, Text, json.Writer) = match rng.below(13) {
    0 => (:technician, "/bins", json.object().put("label", "D"))
    1 => (:technician, "/bins/{["C", "D"][rng.below(2)]}/disks", serials)
    2 => (:technician, "/bins/{["C", "D"][rng.below(2)]}/seal", json.object())
    3 => (:technician, "/bins/{bin}/rescan", serials.put("into", new_label))
    4 => (:handler, "/merges", json.object().put("bins", [Text(bin)]).put("into", new_label))
    5 | 6 => (:contractor, "/bins/{bin}/destruction", serials.put("total", 1 + count))
    7 | 8 => (:auditor, "/counts/{1 + rng.below(3)}/strike", reason)
    9 => (:auditor, "/bins/{bin}/restore", reason)
    10 => (:auditor, "/corrections", reason.put("serial", disk).put("to", "D{rng.below(5)}"))
    else => (
      :handler,
      "/bins/{bin}/handoffs",
      json.object().put("from", "Hall").put("to", "Dock").put("count", count),
    )
  }

  Write { role, path, body: body.finish() }
}

fn hold_up_writes(time: Duration) {
  with db.Pool = db.new_pool(), Db = test_db.of_scene() {
    db.bulk_transaction((edit tx) => {
      database.take_turn(edit tx)
      _ = tasks.sleep(time)
    })
  }
}

// The time of every record since `began`, in whole seconds from then.
fn times_on_record(began: Moment) -> List<List<Text?>> {
  test_db.rows("""
    select floor(extract(epoch from at - {began}::timestamptz))::text from (
      select opened_at from bin union all select sealed_at from bin
      union all select scanned_at from disk union all select recorded_at from bin_count
      union all select struck_at from strike union all select restored_at from restoration
      union all select corrected_at from correction) as record (at)
    where at >= {began}::timestamptz order by at
    """)
}

// Returns each reply, and then the findings and the times.
fn play_writes(seed: Int, is_busy: Bool) -> List<Text> {
  var rng = random.new(seed), seen = List<Text>()
  writes = List.filled_by(20, at => random_write(edit rng, "N{at}"))
  with_crew(crew => {
    crew.fill("A", "D0 D1")
    crew.fill("B", "D2")
    _ = crew.open("C")
    clients = [crew.technician, crew.handler, crew.contractor, crew.auditor]
    began = Clock.now()
    seen = tasks.map_index(writes.size + 21, at => {
      if writes.get(at) is some(write) {
        wait(1s * (at + 1))
        reply = clients[Int(write.role)].post(write.path, write.body)
        return "{write.path} {reply.status()} {reply.body}"
      }

      if is_busy and at == writes.size { hold_up_writes(22s) }
      if is_busy and at > writes.size {
        wait(500ms)
        expect is_refused(crew.seal("A"), "bin_sealed")
      }

      ""
    })

    seen.append(crew.findings())
    seen.push("{times_on_record(began).filter_map(row => copy row[0])}")
  })

  seen
}

test "how busy the server is changes no reply, no finding and no record's time" {
  set_time_limit(3m)
  seed = each(0..8)
  expect play_writes(seed, is_busy: true) == play_writes(seed, is_busy: false)
}

test "a write that waits too long is refused and not saved, and those behind it go on in order" {
  with_crew(crew => {
    crew.fill("A", "a1 a2 a3")
    statuses = tasks.map_index(4, at => {
      wait(3s * at)
      if at == 0 { hold_up_writes(35s) }
      if at == 0 { 0 } else { crew.try_hand_off("A", 4 - at).status() }
    })

    expect statuses[1..] == [503, 201, 201]
    expect column(crew.auditor.get("/bins/A"), "counts", "counted") == "2 1"
  })
}

test "a write arrives with the end of its body, and a slow sender holds nobody up" {
  with_crew(crew => {
    crew.fill("A", "a1 a2 a3")
    slow = Crew { ..crew, handler: crew.handler.with_slow_body(10s) }
    began = Clock.now()
    _ = tasks.map_index(2, at => {
      wait(2s * at)
      if at == 0 { slow.hand_off("A", 2) } else { crew.hand_off("A", 3) }
    })

    expect column(crew.auditor.get("/bins/A"), "counts", "counted") == "3 2"
    expect times_on_record(began) == [["2"], ["10"]]
  })
}
