// For a route that has to do something before its transaction begins, such as note the time or
// choose its connections. Any other uses `router.change`.
import error
import server/db { Recorded, Tx }
import server/http { Input }
import server/marks
import server/repeats
import server/row_ids { Searchable }
import server/verbs { Caller, Outcome }
import ./access { Identity }

// Takes the steps of `router.change`. In one transaction it admits the caller, looks for an earlier
// request with the same idempotency key, reads the inputs and runs the handler.
pub fn run<W: Caller<Identity>, A: record of Input, O: Searchable + Outcome of Recorded>(
  call: http.Call<W.By>,
  handler: pure fn(W, edit Tx, ..A) -> O fails error.Error allowing marks.InTx,
  key: repeats.Use = :optional,
) -> http.Response {
  verbs.change_once<http.Router<Identity>, W, A, O, error.Error>(
    call,
    repeats.key_sent(call, key),
    key,
    (caller, tx) => handler(caller, edit tx, ..call.inputs<A>()),
  )
}
