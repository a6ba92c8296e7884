// Each role does its own job and no other, and nobody who counts is told what to expect.
import server/access_test { Customer }
import server/request_search
import server/scenarios { anonymous }
import server/two_worlds
import /src/access { Role }
import /src/main { with_server }
import ./crew { Crew, admin, hire, hire_crew, with_crew }

with main

// ## Who may do what

test "each route takes one role, and refuses the rest" {
  routes: List<(Role, Str, Str, Str)> = [
    (:technician, "POST", "/bins", `{"label":"B"}`),
    (:technician, "POST", "/bins/B/disks", `{"serials":["b1"]}`),
    (:technician, "POST", "/bins/B/seal", ""),
    (:handler, "POST", "/bins/B/handoffs", `{"from":"Hall","to":"Dock","count":0}`),
    (:handler, "POST", "/merges", `{"bins":["B"],"into":"M"}`),
    (:contractor, "POST", "/bins/M/destruction", `{"total":0,"serials":[]}`),
    (:auditor, "GET", "/summary", ""),
    (:auditor, "GET", "/disks", ""),
    (:auditor, "GET", "/disks/b1", ""),
    (:auditor, "GET", "/bins/M", ""),
    (:auditor, "GET", "/discrepancies", ""),
    (:auditor, "GET", "/discrepancies/1", ""),
    (:auditor, "GET", "/discrepancies/1/disks", ""),
    (:auditor, "POST", "/counts/1/strike", `{"reason":"miscounted"}`),
    (:auditor, "POST", "/counts/2/strike", `{"reason":"the wrong bin"}`),
    (:auditor, "POST", "/bins/M/restore", `{"reason":"the wrong bin"}`),
    (:auditor, "POST", "/corrections", `{"serial":"b1","to":"b2","reason":"mistyped"}`),
    (:technician, "POST", "/bins/M/rescan", `{"serials":["b2"],"into":"R"}`),
    (:contractor, "POST", "/bins/R/destruction", `{"total":1,"serials":[]}`),
    (:auditor, "GET", "/bins/R/certificate", ""),
    (:admin, "POST", "/accounts", `{"name":"eve","role":"auditor"}`),
    (:admin, "POST", "/accounts/2/token", ""),
  ]

  with_server(() => {
    clients = Role.all.map(role => hire(role.name, role))
    for (allowed, method, path, body) in routes {
      expect anonymous().call(method, path, body).status() == 401
      for role in Role.all.filter(role => role != allowed) {
        expect clients[Int(role)].call(method, path, body).status() == 403
      }

      expect clients[Int(allowed)].call(method, path, body).status() is 200..=204
    }
  })
}

// Leaves a bin in each state, a shortfall, a stray, a struck count, a correction and a bin to be
// restored.
fn set_up_site(name: Str) -> Customer {
  crew = hire_crew()
  for label in ["a", "b", "c", "d"] {
    crew.fill("{name}-{label}", "{name}-{label}1 {name}-{label}2")
  }

  _ = crew.open("{name}-e")
  crew.strike(crew.hand_off("{name}-a", 3))
  _ = crew.hand_off("{name}-a", 1)
  crew.strike(crew.shred("{name}-d", 2))
  crew.merge("{name}-a {name}-b", "{name}-m")
  _ = crew.shred("{name}-m", 4, "{name}-a1 {name}-c1")
  crew.correct("{name}-c2", "{name}-c3")
  crew.fill("{name}-f", "{name}-f1 {name}-f2")
  _ = crew.rescan("{name}-f", "{name}-g", "{name}-f1 {name}-b1")
  Customer {
    people: [crew.auditor, crew.technician, crew.handler, crew.contractor, admin()],
    refused: [
      (
        crew.technician,
        "/* except /bins /bins/:label/disks /bins/:label/seal /bins/:label/rescan /healthz",
      ),
      (crew.handler, "/* except /merges /bins/:label/handoffs /healthz"),
      (crew.contractor, "/* except /bins/:label/destruction /healthz"),
      (
        crew.auditor,
        "POST PUT PATCH DELETE /* except /counts/:id/strike /bins/:label/restore /corrections",
      ),
    ],
  }
}

// The access test knows that someone is signed in by what they can read, and only auditors read.
fn set_up_readers(name: Str) -> Customer {
  site = set_up_site(name)
  Customer { people: [site.people[0]], refused: site.refused }
}

// Only an admin can replace a token, so that's left to the list of routes above.
test "no route is open to a role that isn't listed for it, even one that's added later" {
  set_time_limit(5m)
  access_test.run(with_server, set_up_readers, [
    :shared("/*"),
    :untested("POST /accounts/:id/token"),
  ])
}

test "no request panics, or breaks one of the database's rules" (seed: request_search.Seed) {
  set_time_limit(5m)
  request_search.run(with_server, seed, set_up_site)
}

// ## What those who count are told

test "those who count aren't told whether they matched" {
  with_crew(crew => {
    crew.fill("A", "a1 a2")
    count = each(1, 2, 3)
    expect crew.try_merge("A", "M").body == `{"id":2,"label":"M","state":"sealed"}`
    expect crew.try_hand_off("M", count).body == `{"id":1}`
    expect crew.try_shred("M", count, each("a1", "x9")).body == `{"id":2}`
  })
}

// The bin is open, merged or shredded, so all of these are refused.
fn Crew.try_everything_on(self, label: Str) {
  expect @try_hand_off(label, 2).status() == 409
  expect @try_merge(label, "N").status() == 409
  expect @try_shred(label, 2, "a1").status() == 409
  for counter in [@handler, @contractor] {
    posing = Crew { ..self, auditor: counter }
    expect posing.try_restore(label).status() == 403
    expect posing.try_correct("a1", "a2").status() == 403
  }
}

// The counts and readings that are right in one world are wrong in the other.
test "those who count can't tell what a bin holds, from any reply or refusal" {
  set_time_limit(5m)
  other_disks = each("", "b1 b2 b3")
  two_worlds.run(with_server, worlds => {
    crew = hire_crew()
    _ = crew.open("A")
    _ = worlds.secretly_either(
      owner: crew.auditor,
      outsiders: [crew.handler, crew.contractor],
      () => crew.scan("A", "a1 a2"),
      () => crew.scan("A", other_disks),
    )

    crew.try_everything_on("A")
    _ = crew.seal("A")
    for count in [-1, 3, 2, 1_000_000_000] { _ = crew.try_hand_off("A", count) }
    crew.merge("A", "M")
    crew.try_everything_on("A")
    for count in [2, 1, 0] { _ = crew.try_hand_off("M", count) }
    expect crew.try_shred("M", 1, "a1 a2").status() == 400

    for (total, read) in [(0, ""), (2, ""), (2, "a1 a2"), (3, "b1"), (1_000_000_000, "a1 x9")] {
      report = crew.shred("M", total, read)
      crew.try_everything_on("M")
      crew.strike(report)
    }
  })
}

// The same disks are on record in both worlds, but only in one are they meant to be in A.
test "a technician can't tell what a bin should have held, from a rescan's reply or refusal" {
  found = each("", "a1", "a1 a2", "a1 b1")
  var told = List<List<Text>>()
  for (in_a, in_b) in [("a1 a2", "b1"), ("b1", "a1 a2"), ("", "a1 a2 b1")] {
    with_crew(crew => {
      crew.fill("A", in_a)
      crew.fill("B", in_b)
      tries = [("C", "{found} x9"), ("B", "{found}"), ("C", "{found}"), ("D", "{found}")]
      told.push(tries.map(((into, disks)) => {
        reply = crew.try_rescan("A", into, disks)
        "{reply.status()} {reply.body}"
      }))
    })
  }

  expect told[0] == told[1] and told[0] == told[2]
  expect told[0][2] == `201 {"id":1}`
}
