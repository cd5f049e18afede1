// Checkers record what they found, and each result may widen a sample or decide its batch. A
// decision may start or end a watch on its interviewer.
//
// Nothing that a contractor can see changes until the batch is decided. So an interview that has
// failed or is unreachable keeps its standing until then, since losing it would give away part of
// the sample, and that more checks are coming.
import error
import json { Json }
import sql { Row }
import server/db { Tx }
import server/http
import server/row
import server/verbs { Verbs }
import ./access { Checker, Identity, Turn }
import ./batches { Batch, Status }
import ./places
import ./samples { CheckState }
import ./sampling { Count, Plan, Tally }
import ./surveys
import ./watches

pub fn add_routes(edit router: http.Router<Identity>) {
  router.with(http.Options { time_limit: watches.time_to_draw }, group => {
    group.change("PUT /checks/:interview_id", record_result)
  })
}

type Finding = verified | failed | unreachable

data NewResult is Json { state: Finding }
data Recorded is Json { state: CheckState, batch_id: Int, batch_status: Status }
data Check is Row { batch_id: Int, survey_id: Int }

fn record_result(checker: Checker, edit tx: Tx, interview_id: Int, new: NewResult) -> Recorded {
  user = checker.user
  check = error.found(
    tx.one<Check>(
      "select batch_id, survey_id from {access.checks(user)} where interview_id = {interview_id}"
    )
  )

  // The check's state is only read under the lock, since another checker may be recording it.
  turn = access.take_turn(edit tx, user, check.survey_id)
  batch = batches.find(edit tx, user, check.batch_id)
  earlier = row.required(
    tx.one<CheckState>("select state from {turn.checks()} where interview_id = {interview_id}")
  )

  state: CheckState = match new.state {
    :verified => :verified
    :failed => :failed
    :unreachable => :unreachable
  }

  if earlier == state {
    return Recorded { state, batch_id: check.batch_id, batch_status: batch.status }
  }

  if earlier == :withdrawn {
    fail error.conflict("the batch has been rejected", code: "withdrawn")
  }

  if earlier != :open {
    fail error.conflict("it's recorded as {earlier}", code: "already_checked")
  }

  tx.must_change("""
    update {turn.checks()} set state = {state}, checker_id = {user.id}, checked_at = {Clock.now()}
    where interview_id = {interview_id}
    """)

  plan = surveys.find(edit tx, user, check.survey_id).plan
  Recorded { state, batch_id: check.batch_id, batch_status: advance(edit tx, turn, plan, batch) }
}

data Counts is Row { sampled: Count, verified: Count, failed: Count, unreachable: Count }

// Takes the plan's next step for the batch, and returns its status afterward.
fn advance(edit tx: Tx, turn: Turn, plan: Plan, batch: Batch) -> Status {
  Counts { sampled, verified, failed, unreachable } = row.required(tx.one<Counts>("""
    select count(*) as sampled,
      count(*) filter (where state = 'verified') as verified,
      count(*) filter (where state = 'failed') as failed,
      count(*) filter (where state = 'unreachable') as unreachable
    from {turn.checks()} where batch_id = {batch.id}
    """))

  match plan.next_step(Tally { size: batch.size, sampled, verified, failed, unreachable }) {
    :wait => :checking
    :draw(count) => {
      samples.draw(edit tx, turn, Map.of_pairs([(batch.id.value, count)]))
      :checking
    }
    :pass => {
      pass(edit tx, turn, batch)
      watches.follow_decision(edit tx, turn, plan, batch.id.value, :batch_passed(verified, failed))
      :passed
    }
    :reject => {
      reject(edit tx, turn, batch)
      watches.follow_decision(edit tx, turn, plan, batch.id.value, :batch_rejected)
      :rejected
    }
  }
}

// An interview that its own check didn't confirm is rejected, even though its batch passes.
fn pass(edit tx: Tx, turn: Turn, batch: Batch) {
  tx.must_change("update {turn.batches()} set status = 'passed' where id = {batch.id}")
  unconfirmed = tx.all<Int>("""
    select interview_id from {turn.checks()}
    where batch_id = {batch.id} and state in ('failed', 'unreachable')
    """)

  places.reject(edit tx, turn, unconfirmed)
}

fn reject(edit tx: Tx, turn: Turn, batch: Batch) {
  tx.must_change("update {turn.batches()} set status = 'rejected' where id = {batch.id}")
  tx.execute(
    "update {turn.checks()} set state = 'withdrawn' where batch_id = {batch.id} and state = 'open'"
  )
  all = tx.all<Int>("select id from {turn.interviews()} where batch_id = {batch.id}")
  places.reject(edit tx, turn, all)
}
