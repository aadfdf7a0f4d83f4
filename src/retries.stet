// Adds routes that write once for each idempotency key, but keep no reply under it.
//
// The library's `change` keeps the first reply and sends it again, which suits a manager's small
// records. A hold is too large to keep for each request. So here the first request gets the reply
// from its own transaction, and a repeat gets what `show_repeat` finds then, or 409 `already_done`
// if that's none. `show_repeat` takes just the inputs that it needs.
import error
import serving
import type_parts
import server/db { ForAdmit, Tx }
import server/http { Input, Reply }
import server/marks
import server/rate
import server/repeats
import server/verbs { Caller }

pub fn add_route<W: Caller<Text>, A: record of Input, S: record of Input, R: Reply>(
  edit router: http.Router<Text>,
  route: Route<W, A>,
  handler: pure fn(W, edit Tx, ..A) -> R fails error.Error allowing marks.InTx,
  show_repeat: readonly fn(W, edit Tx, ..S) -> R? fails error.Error allowing serving.Reads,
  limit: rate.Rate? = none,
) {
  from handler, show_repeat

  router.writes(route.planned, call => {
    count_request<W>(call, limit)
    key = repeats.key_sent(call)
    run_or_show_repeat<W, A, S, R>(call, key, show_repeat, (caller, tx) => {
      handler(caller, edit tx, ..call.inputs<A>()).respond()
    })
  })
}

// `prepare` does slow work ahead of the transaction, even for a repeat. The key and the change are
// then saved together or not at all. The library's `change_after` saves the key before that work,
// so a failure can leave an anonymous caller's key used for nothing. Only use that one for callers
// who are signed in.
pub fn add_prepared_route<W: Caller<Text>, A: record of Input, S: record of Input, P: Owned, R: Reply, O: Reply>(
  edit router: http.Router<Text>,
  route: Route<W, A>,
  prepare: concurrent nonsaving fn(W, ..A) -> P fails error.Error,
  handler: pure fn(W, edit Tx, P) -> O fails error.Error allowing marks.InTx,
  show_repeat: readonly fn(W, edit Tx, ..S) -> R? fails error.Error allowing serving.Reads,
  limit: rate.Rate? = none,
) {
  from prepare, handler, show_repeat

  router.writes(route.planned, call => {
    count_request<W>(call, limit)
    key = repeats.key_sent(call)
    (asker, inputs) = (admit<W>(call), call.inputs<A>())

    // A repeat may be refused because of what the first request did, so its key has to be looked at
    // before it's told that.
    prepared = Prepared<P>.ready(prepare(asker, ..inputs)) catch e { :refused(e) }
    run_or_show_repeat<W, A, S, R>(call, key, show_repeat, (caller, tx) => match prepared {
      :ready(value) => handler(caller, edit tx, value).respond()
      :refused(refusal) => fail refusal
    })
  })
}

type Prepared<P> = ready(P) | refused(error.Error)

// A public caller has its limit in its type, as in `Anyone<Searches>`. One who's signed in can't,
// so their route may have a `limit`, which is also for each address.
fn count_request<W: Caller<Text>>(call: http.Call<W.By>, limit: rate.Rate?) {
  W.enter(call.by, call.request)
  if limit is some(allowed) { rate.enforce(allowed, "{call.request.source()}") }
}

fn admit<W: Caller<Text>>(call: http.Call<W.By>) -> W {
  W.Tx.by_itself(tx => W.admit(call.verified(), call.inputs<W.Given>(), edit tx))
}

fn run_or_show_repeat<W: Caller<Text>, A: record of Input, S: record of Input, R: Reply>(
  call: http.Call<W.By>,
  key: repeats.Key?,
  show_repeat: readonly fn(W, edit Tx, ..S) -> R? fails error.Error allowing serving.Reads,
  run: pure fn(W, edit Tx) -> http.Response fails error.Error allowing marks.InTx,
) -> http.Response {
  run_unless_repeat<W, A>(call, key, run) catch e {
    if e.code != "already_done" { fail e }
    caller = admit<W>(call)
    shown = db.snapshot(tx => show_repeat(caller, edit tx, ..call.inputs<S>())) else fail e
    shown.respond().as_repeat()
  }
}

// The library doesn't keep a plain `http.Response`, so this fails a repeat with `already_done`.
fn run_unless_repeat<W: Caller<Text>, A: record of Input>(
  call: http.Call<W.By>,
  key: repeats.Key?,
  run: pure fn(W, edit Tx) -> http.Response fails error.Error allowing marks.InTx,
) -> http.Response {
  verbs.change_once<http.Router<Text>, W, A, http.Response, error.Error>(call, key, :optional, run)
}

// A method and a path, which are checked against the handler as the library's are.
pub type Route<W: Caller<Text>, A> { planned: read http.Planned<http.Writes, W.By> }

pub Route<W: Caller<Text>, A: record of Input> is FromLiteral<()> {
  fn plan(pieces: [Str], _known: [type_parts.Nothing?]) -> http.Planned<http.Writes, W.By>
      fails type_parts.Refused {
    (inputs, for_caller) = (http.taken_by<A>, http.taken_by<W.Given>)
    http.plan<http.Writes, Text, W.By>(pieces[0], W.checks, inputs, for_caller, W.role)
  }

  fn fill(plan: http.Planned<http.Writes, W.By>, .._holes: ()) -> Route<W, A> {
    Route { planned: plan }
  }
}
