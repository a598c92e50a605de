// Writes take turns, across all copies of the server. So what a handler has checked is still true
// when it commits, and a long one never has to start again because of a short one.
import error
import sql
import type_parts
import server/db { ForAdmit, Tx }
import server/http { Input, SignedIn, Staff }
import server/marks
import server/repeats
import server/row_ids
import server/slots
import server/verbs { Outcome }
import ./roles { Director, Engineer, Planner }
import ./tokens { Bearer }

// A caller who may save something.
pub trait Writer<C>: verbs.Caller<C> {
  // Whether their writes may overlap each other's. If so, each has to lock any row that it reads
  // and then changes, and mustn't change what another checks.
  const shares_turn: Bool = false

  signed_in(self) -> SignedIn<C>
}

pub Engineer is Writer<Bearer> {
  fn signed_in(self) -> SignedIn<Bearer> { @caller }
}

// Nothing that a planner does depends on other drafts.
pub Planner is Writer<Bearer> {
  shares_turn = true
  fn signed_in(self) -> SignedIn<Bearer> { @caller }
}

pub Director is Writer<Bearer> {
  fn signed_in(self) -> SignedIn<Bearer> { @caller }
}

// The admin only adds teams, accounts and equipment, which are never taken away.
pub Staff<C: Copy + Owned> is Writer<C> {
  shares_turn = true
  fn signed_in(self) -> SignedIn<C> { http.caller_of_staff(self) }
}

// How many of one copy's connections its writes may have. Those that don't fit wait without one, so
// that there are always some left for reading, and for replacing a token.
const write_slots = 4

// The key of the advisory lock that gives a turn. Every program that writes has to use the same
// one, so README.md gives it, and it can't change.
const turn_lock: Sql = "1"

// This includes the wait for other writes.
const time_limit = 5m

// Like `router.change`, for every write but the replacement of a token, which mustn't wait for
// these.
pub fn add<W: Writer<Bearer>, A: record of Input, R: row_ids.Searchable + Outcome of db.Recorded>(
  edit router: http.Router<Bearer>,
  route: Route<W, A>,
  handler: pure fn(W, edit Tx, ..A) -> R fails error.Error allowing marks.InTx,
) {
  from handler

  router.with(
    http.Options { time_limit },
    group => group.writes(
      route.planned,
      call => save<W, A, R>(call, (caller, tx) => handler(caller, edit tx, ..call.inputs<A>())),
      before_body: call => admit<W>(call),
    ),
  )
}

fn save<W: Writer<Bearer>, A: record of Input, R: row_ids.Searchable + Outcome of db.Recorded>(
  call: http.Call<W.By>,
  handle: marks.ChangeBy<W, Tx, R>,
) -> http.Response {
  from handle

  key = repeats.key_sent(call)

  // A write that has its turn alone takes every slot, since any other would only hold a connection
  // while it waited for the lock.
  slots_needed = if W.shares_turn { 1 } else { write_slots }
  slots.run_when_free_by_size("writes", slots_needed, write_slots, time_limit, () => {
    verbs.change_once<http.Router<Bearer>, W, A, R>(call, key, :optional, (caller, tx) => {
      take_turn(edit tx, W.shares_turn)

      // The token may be replaced while this waits, or while it works.
      tokens.require_token(edit tx, caller.signed_in())
      reply = handle(caller, edit tx)
      tokens.hold_token(edit tx, caller.signed_in())
      reply
    })
  }) else fail error.unavailable("it waited too long for other writes")
}

// The turn lasts until the transaction ends. Postgres gives these locks in the order that they're
// asked for, which it doesn't do with a row's, so a stream of shared ones can't keep another out.
fn take_turn(edit tx: Tx, is_shared: Bool) {
  if is_shared {
    tx.execute("select pg_advisory_xact_lock_shared({turn_lock})")
  } else {
    tx.execute("select pg_advisory_xact_lock({turn_lock})")
  }
}

// So that the wrong role gets 403 even if its body is too large.
fn admit<W: Writer<Bearer>>(call: http.Call<W.By>) {
  _ = W.Tx.by_itself(tx => W.admit(call.verified(), call.inputs<W.Given>(), edit tx))
}

// A method and a path, as in "PUT /plans/:id". It doesn't compile unless each `:name` is read.
pub type Route<W: Writer<Bearer>, A> { planned: read http.Planned<http.Writes, W.By> }

pub Route<W: Writer<Bearer>, A: record of Input> is FromLiteral<()> {
  fn plan(pieces: [Str], _known: [type_parts.Nothing?]) -> http.Planned<http.Writes, W.By>
      fails type_parts.Refused {
    http.plan<http.Writes, Bearer, W.By>(
      pieces[0],
      W.checks,
      http.taken_by<A>,
      http.taken_by<W.Given>,
      W.role,
    )
  }

  fn fill(plan: http.Planned<http.Writes, W.By>, .._holes: ()) -> Route<W, A> {
    Route { planned: plan }
  }
}
