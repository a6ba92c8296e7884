// Writes happen one at a time. So they have to be quick, and keep their order while they wait.
import json
import random
import tasks
import server/db { Db }
import server/scenarios { checkpoint, wait }
import server/test_db
import /src/access { Role }
import /src/database
import /src/main
import ./crew { Crew, column, is_refused, with_crew }

with main

// ## Work under the writers' lock

fn calls_to_postgres(action: fn()) -> Int {
  before = checkpoint().requests
  action()
  checkpoint().requests - before
}

// Each of the loads is short, and then has a disk turn up. Returns the cost of each kind of count.
fn Crew.calls_for_counts(self, name: Str, loads: Int) -> List<Int> {
  labels = List.filled_by(loads, at => "{name}{at}")
  for label in labels {
    @fill(label, "{label}-a {label}-b")
    _ = @hand_off(label, 1)
  }

  @fill(name, "")
  found = labels.map(label => "{label}-a").join(" ")
  var report = 0
  reporting = calls_to_postgres(() => report = @shred(name, loads, found))
  striking = calls_to_postgres(() => @strike(report))
  @merge(labels.join(" "), "{name}-all")
  [reporting, striking, calls_to_postgres(() => _ = @hand_off("{name}-all", 0))]
}

test "a count makes no call to the database for each load or bin that it bears on" {
  with_crew(crew => {
    _ = crew.calls_for_counts("warm-up", 2)
    (few, many) = (crew.calls_for_counts("A", 2), crew.calls_for_counts("B", 30))

    // A call for each would be 28 more. A few go to setting up whichever connection is used.
    for at, calls in many { expect calls - few[at] < 14 }
  })
}

// ## Against the same writes on an idle server
// Writes of every kind are sent a second apart. The second time, they and many others are all held
// up by a long change. They name few bins and disks, so most hang on those before them.

data Write { role: Role, path: Text, body: Text }

fn random_write(edit rng: random.Rng, new_label: Str) -> Write {
  bin = ["A", "B", "C", "D"][rng.below(4)]
  (disk, count) = ("D{rng.below(4)}", rng.below(3))
  serials = json.object().put("serials", [copy disk])
  reason = json.object().put("reason", "a slip")
  (role, path, body): (Role, Text, json.Writer) = match rng.below(13) {
    0 => (:technician, "/bins", json.object().put("label", "D"))
    1 => (:technician, "/bins/{["C", "D"][rng.below(2)]}/disks", serials)
    2 => (:technician, "/bins/{["C", "D"][rng.below(2)]}/seal", json.object())
    3 => (:technician, "/bins/{bin}/rescan", serials.put("into", new_label))
    4 => (:handler, "/merges", json.object().put("bins", [Text(bin)]).put("into", new_label))
    5 | 6 => (:contractor, "/bins/{bin}/destruction", serials.put("total", 1 + count))
    7 | 8 => (:auditor, "/counts/{1 + rng.below(3)}/strike", reason)
    9 => (:auditor, "/bins/{bin}/restore", reason)
    10 => (:auditor, "/corrections", reason.put("serial", disk).put("to", "D{rng.below(5)}"))
    else => (
      :handler,
      "/bins/{bin}/handoffs",
      json.object().put("from", "Hall").put("to", "Dock").put("count", count),
    )
  }

  Write { role, path, body: body.finish() }
}

fn hold_up_writes(time: Duration) {
  with db.Pool = db.new_pool(), Db = test_db.of_scene() {
    db.bulk_transaction((edit tx) => {
      database.take_turn(edit tx)
      _ = tasks.sleep(time)
    })
  }
}

// The time of every record since `began`, in whole seconds from then.
fn times_on_record(began: Moment) -> List<List<Text?>> {
  test_db.rows("""
    select floor(extract(epoch from at - {began}::timestamptz))::text from (
      select opened_at from bin union all select sealed_at from bin
      union all select scanned_at from disk union all select recorded_at from bin_count
      union all select struck_at from strike union all select restored_at from restoration
      union all select corrected_at from correction) as record (at)
    where at >= {began}::timestamptz order by at
    """)
}

// Returns each reply, and then the findings and the times.
fn play_writes(seed: Int, is_busy: Bool) -> List<Text> {
  var rng = random.new(seed), seen = List<Text>()
  writes = List.filled_by(20, at => random_write(edit rng, "N{at}"))
  with_crew(crew => {
    crew.fill("A", "D0 D1")
    crew.fill("B", "D2")
    _ = crew.open("C")
    clients = [crew.technician, crew.handler, crew.contractor, crew.auditor]
    began = Clock.now()
    seen = tasks.map_index(writes.size + 21, at => {
      if writes.get(at) is some(write) {
        wait(1s * (at + 1))
        reply = clients[Int(write.role)].post(write.path, write.body)
        return "{write.path} {reply.status()} {reply.body}"
      }

      if is_busy and at == writes.size { hold_up_writes(22s) }
      if is_busy and at > writes.size {
        wait(500ms)
        expect is_refused(crew.seal("A"), "bin_sealed")
      }

      ""
    })

    seen.append(crew.findings())
    seen.push("{times_on_record(began).filter_map(row => copy row[0])}")
  })

  seen
}

test "how busy the server is changes no reply, no finding and no record's time" {
  set_time_limit(3m)
  seed = each(0..8)
  expect play_writes(seed, is_busy: true) == play_writes(seed, is_busy: false)
}

// ## Writes that are held up

test "a write that waits too long is refused and not saved, and those behind it go on in order" {
  with_crew(crew => {
    crew.fill("A", "a1 a2 a3")
    statuses = tasks.map_index(4, at => {
      wait(3s * at)
      if at == 0 { hold_up_writes(35s) }
      if at == 0 { 0 } else { crew.try_hand_off("A", 4 - at).status() }
    })

    expect statuses[1..] == [503, 201, 201]
    expect column(crew.auditor.get("/bins/A"), "counts", "counted") == "2 1"
  })
}

test "a write arrives with the end of its body, and a slow sender holds nobody up" {
  with_crew(crew => {
    crew.fill("A", "a1 a2 a3")
    slow = Crew { ..crew, handler: crew.handler.with_slow_body(10s) }
    began = Clock.now()
    _ = tasks.map_index(2, at => {
      wait(2s * at)
      if at == 0 { slow.hand_off("A", 2) } else { crew.hand_off("A", 3) }
    })

    expect column(crew.auditor.get("/bins/A"), "counts", "counted") == "3 2"
    expect times_on_record(began) == [["2"], ["10"]]
  })
}
