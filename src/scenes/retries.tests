// A write that's sent again with the same `Idempotency-Key` takes effect once.
import server/scenarios { kill, start }
import /src/main { with_server }
import ./crew { Crew, admin, is_refused, list_of, with_crew }

with main

test "a repeated handoff gets its first reply, and another one can't use its key" {
  with_crew(crew => {
    crew.fill_with_three_each("A")
    retrying = Crew { ..crew, handler: crew.handler.with_header("idempotency-key", "k") }
    first = retrying.hand_off("A", 3)
    again = retrying.try_hand_off("A", 3)
    expect again.status() == 201 and again.int_at("id") == first
    expect is_refused(retrying.try_hand_off("A", 2), "key_reused")
    expect crew.auditor.get("/bins/A").int_at("counts.size") == 1
  })
}

// The first reply had a token, and those are never stored.
test "a repeated request for an account is refused" {
  with_server(() => {
    retrying = admin().with_header("idempotency-key", "k")
    body = `{"name":"ada","role":"auditor"}`
    expect retrying.post("/accounts", body).status() == 201
    expect is_refused(retrying.post("/accounts", body), "already_done")
  })
}

test "a rescan is recorded once, with its new bin and its findings, whatever fails" {
  set_time_limit(5m)
  with_crew(crew => {
    crew.fill("A", "a1 a2")
    retrying = Crew { ..crew, technician: crew.technician.with_header("idempotency-key", "k") }
    _ = simulate(() => retrying.try_rescan("A", "B", "a1"))
    expect crew.missing() == crew.auditor.get("/bins/A").int_at("counts.size")
    expect crew.missing() == list_of(crew.disks_of("B")).size

    _ = retrying.rescan("A", "B", "a1")
    expect crew.auditor.get("/bins/A").int_at("counts.size") == 1
    expect crew.disks("in_doubt") == "A2" and crew.disks_of("B") == "A1"
  })
}

test "a short handoff is recorded once, with its findings, whatever fails" {
  set_time_limit(5m)
  with_crew(crew => {
    crew.fill("A", "a1 a2")
    retrying = Crew { ..crew, handler: crew.handler.with_header("idempotency-key", "k") }
    _ = simulate(() => retrying.try_hand_off("A", 1))
    expect crew.missing() == crew.auditor.get("/bins/A").int_at("counts.size")

    _ = retrying.hand_off("A", 1)
    kill()
    start([])
    expect crew.auditor.get("/bins/A").int_at("counts.size") == 1
    expect crew.disks("in_doubt") == "A1 A2" and crew.missing() == 1
  })
}

test "a correction is made once, with its findings, whatever fails" {
  set_time_limit(5m)
  with_crew(crew => {
    crew.fill("A", "a1 a8")
    _ = crew.shred("A", 2, "a2")
    retrying = Crew { ..crew, auditor: crew.auditor.with_header("idempotency-key", "k") }
    _ = simulate(() => retrying.try_correct("a8", "a2"))
    expect crew.missing() == 1 - crew.auditor.get("/disks/a8").int_at("corrections.size")

    retrying.correct("a8", "a2")
    expect crew.auditor.get("/disks/a8").int_at("corrections.size") == 1
    expect crew.disks("destroyed") == "A1 A2"
  })
}
