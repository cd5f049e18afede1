// Starts and ends watches, and has a watched interviewer's work drawn in full.
import error
import json { Json }
import server/db { Tx }
import server/http
import server/row
import server/verbs { Verbs }
import ./access { Contractor, Identity, Manager, Turn }
import ./enrolling { Part }
import ./inputs { Code }
import ./interviewers { Line }
import ./samples
import ./sampling { Count, Plan }
import ./surveys
import ./watching { Event }

// For a route that can start a watch. Drawing a whole contract's interviews takes about 20 s, which
// is too near the usual limit of 30 s.
pub const time_to_draw = 5m

pub fn add_routes(edit router: http.Router<Identity>) {
  router.with(http.Options { time_limit: time_to_draw }, group => {
    group.change("POST /surveys/:id/watches", start_watch)
  })
}

data NewWatch is Json { contractor_id: Int, interviewer: Code }

fn start_watch(manager: Manager, edit tx: Tx, id: Int, new: NewWatch) -> Line {
  user = access.manager_as_user(manager)
  turn = access.take_turn(edit tx, user, id)
  interviewer_id = error.found(enrolling.find(edit tx, turn, new.contractor_id, new.interviewer))
  plan = surveys.find(edit tx, user, id).plan
  follow(edit tx, turn, plan, interviewer_id, :watch_started)
  interviewers.lines(edit tx, user, [interviewer_id])[0]
}

// Call this once the batch's decision is saved, so that a new watch leaves that batch alone.
pub fn follow_decision(edit tx: Tx, turn: Turn, plan: Plan, batch_id: Int, decision: Event) {
  interviewer_id =
    row.required(tx.one<Int>("select interviewer_id from {turn.batches()} where id = {batch_id}"))
  follow(edit tx, turn, plan, interviewer_id, decision)
}

// Brings an interviewer's watch up to date with what has just happened to them.
fn follow(edit tx: Tx, turn: Turn, plan: Plan, interviewer_id: Int, event: Event) {
  rows = turn.interviewers()
  before =
    row.required(tx.one<Count>("select still_to_verify from {rows} where id = {interviewer_id}"))
  after = watching.still_to_verify(plan.clear_after, before, event)
  if after == before { return }

  tx.must_change("update {rows} set still_to_verify = {after} where id = {interviewer_id}")
  if before == 0 { samples.draw_in_full(edit tx, turn, [interviewer_id]) }
}

// Draws all that watched interviewers have just delivered. While any of the contractor's
// interviewers is watched, so is each new one, or a new code would be a way out.
pub fn cover_delivery(edit tx: Tx, turn: Turn, plan: Plan, contractor: Contractor, parts: [Part]) {
  rows = turn.interviewers()
  watched = rows.where("contractor_id = {contractor.user.id} and still_to_verify > 0")
  if tx.one<Int>("select id from {watched} limit 1") is none { return }

  at_start = watching.still_to_verify(plan.clear_after, 0, :watch_started)
  new_ids = parts.filter(part => part.is_new).map(part => part.interviewer_id)
  tx.execute("update {rows} set still_to_verify = {at_start} where id = any({new_ids})")

  all_ids = parts.map(part => part.interviewer_id)
  watched_ids = tx.all<Int>("select id from {watched} where id = any({all_ids})")
  samples.draw_in_full(edit tx, turn, watched_ids)
}
