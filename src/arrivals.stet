// The kind of route that writes. Its requests wait in a line, and run one at a time in the order
// that they arrived. The database's lock can't keep that order, since they'd first wait for its
// connections, which go to whoever is quickest. Nor can a semaphore, which passes over those who
// have waited longest when it's busy.
import error
import tasks
import type_parts
import server/db { Tx }
import server/http { Input }
import server/marks
import server/repeats
import server/row_ids { Searchable }
import server/verbs { Caller, Outcome }
import ./database

// Use this in place of `router.change`.
pub inline fn add_change<W: Caller<Text>, A: record of Input, O: Searchable + Outcome of db.Recorded>(
  edit router: http.Router<Text>,
  route: Route<W, A>,
  handler: pure fn(W, edit Tx, ..A) -> O fails error.Error allowing marks.InTx,
  key: repeats.Use = :optional,
) {
  from handler

  use = router.use_of_keys<O>(key)

  // With a time limit of their own, they don't queue for the server's slots, which is in no order.
  router.with(http.Options { time_limit: 30s }, group => {
    group.writes(route.planned, before_body: check_caller<W>, steps: call => {
      // By now the caller is known and the body is here, so a slow sender holds nobody up.
      arrived_at = Clock.now()
      sent_key = repeats.key_sent(call, use)
      place = Place { ticket: Line.join() }
      place.wait_until_first()
      verbs.change_once<http.Router<Text>, W, A, O, error.Error>(
        call,
        sent_key,
        use,
        (caller, edit tx) => {
          database.set_arrival(edit tx, arrived_at)
          handler(caller, edit tx, ..call.inputs<A>())
        },
      )
    })
  })
}

// Refuses the wrong role before a large body is read.
fn check_caller<W: Caller<Text>>(call: http.Call<W.By>) {
  W.Tx.by_itself((edit tx) => _ = W.admit(call.verified(), call.inputs<W.Given>(), edit tx))
}

// A method and a path, which are checked against the handler's caller and inputs.
pub type Route<W: Caller<Text>, A> { planned: read http.Planned<http.Writes, W.By> }

pub Route<W: Caller<Text>, A: record of Input> is FromLiteral<()> {
  fn plan(pieces: [Str], _known: [type_parts.Nothing?]) -> http.Planned<http.Writes, W.By>
      fails type_parts.Refused {
    http.plan<http.Writes, Text, W.By>(pieces[0], W.checks, http.taken_by<A>, role: W.role)
  }

  fn fill(plan: http.Planned<http.Writes, W.By>, .._holes: ()) -> Route<W, A> {
    Route { planned: plan }
  }
}

// ## The line
// All cores share it, but each copy of the server has its own.

pub locked port Line = Waiting

pub port type Waiting { tickets: List<Int> = [], issued: Int = 0 }

pub fn Waiting.new() -> Waiting { Waiting {} }

const called = tasks.Notify.new()

internal fn Waiting.join(edit self) -> Int {
  @issued += 1
  @tickets.push(@issued)
  @issued
}

internal fn Waiting.is_first(self, ticket: Int) -> Bool { @tickets.first() == ticket }

internal fn Waiting.leave(edit self, ticket: Int) {
  @tickets.retain(other => other != ticket)
  if @tickets.first() is some(next) { called.derive(next).wake_all() }
}

// It's given up however its request ends.
unique type Place { ticket: Int } cleanup Line.leave(ticket)

fn Place.wait_until_first(self) {
  if not called.derive(@ticket).wait_until(() => Line.is_first(@ticket)) {
    fail error.unavailable("the writes before this one took too long")
  }
}
