// A batch's sample is its rows in spot_check. This module draws them, and shows them to those who
// may see them.
import error
import json { Json }
import sql { Row }
import server/db { Page, Tx }
import server/http
import server/verbs { Verbs }
import ./access { Checker, Identity, Turn, User }
import ./batches { Batch }
import ./inputs { Paging }
import ./sampling { Plan, Tally }

pub fn add_routes(edit router: http.Router<Identity>) {
  router.query("GET /checks", list_open_checks)
  router.query("GET /batches/:id/sample", show_sample)
}

// A check is withdrawn if its batch is rejected before anyone gets to it.
pub type CheckState = open | verified | failed | unreachable | withdrawn
pub CheckState is Json
pub CheckState is Row

// ## Drawing

data NewCheck is Row { interview_id: Int, batch_id: Int, survey_id: Int }

pub fn draw_first(edit tx: Tx, turn: Turn, plan: Plan, delivered: [Batch]) {
  var counts = Map<Int, Int>()
  for batch in delivered {
    unchecked = Tally { size: batch.size, sampled: 0, verified: 0, failed: 0, unreachable: 0 }
    :draw(count) = plan.next_step(unchecked) else panic("a new batch is always sampled")
    counts[batch.id.value] = count
  }

  draw(edit tx, turn, counts)
}

data Candidate is Row { id: Int, batch_id: Int }

// Adds to the samples of several batches. `counts` has how many to draw, by the batch's id.
pub fn draw(edit tx: Tx, turn: Turn, counts: Map<Int, Int>) {
  by_batch = tx.all<Candidate>("""
    select i.id, i.batch_id from {turn.interviews()} i
    where i.batch_id = any({counts.keys()})
      and not exists (select 1 from {turn.checks()} c where c.interview_id = i.id)
    order by i.id
    """)
    .group_by(candidate => candidate.batch_id)

  var checks = List<NewCheck>()
  for batch_id, count in counts {
    candidates = by_batch.get(batch_id) else panic("a plan only draws what's left in the batch")
    for interview_id in sampling.draw(candidates.map(candidate => candidate.id), count) {
      checks.push(NewCheck { interview_id, batch_id, survey_id: turn.survey_id })
    }
  }

  _ = tx.insert_all(turn.checks(), checks)
}

// Draws all the rest of each batch that's still being checked, for interviewers who are watched.
// That may be a whole contract's interviews, so they stay in the database.
pub fn draw_in_full(edit tx: Tx, turn: Turn, interviewer_ids: [Int]) {
  batch_ids = tx.execute_all<Int>("""
    update {turn.batches()} set was_watched = true
    where interviewer_id = any({interviewer_ids}) and status = 'checking' and not was_watched
    returning id
    """)

  tx.execute("""
    insert into {turn.checks()} (interview_id, batch_id, survey_id)
    select i.id, i.batch_id, i.survey_id from {turn.interviews()} i
    where i.batch_id = any({batch_ids})
    on conflict (interview_id) do nothing
    """)
}

// ## Showing

data Check is Json, Row {
  interview_id: Int,
  reference: Text,
  survey_id: Int,
  batch_id: Int,
  contractor_id: Int,
  interviewer: Text,
  region: Text,
  household_type: Text,
  state: CheckState,
}

fn checks_seen_by(user: User) -> sql.Rows<Check> {
  """
    select c.interview_id, i.reference, c.survey_id, c.batch_id, b.contractor_id, b.interviewer,
      q.region, q.household_type, c.state
    from {access.checks(user)} c
      join {access.interviews(user)} i on i.id = c.interview_id
      join {access.batches(user)} b on b.id = c.batch_id
      join {access.quotas(user)} q on q.id = i.quota_id
    """
}

data Filter is http.Query { survey_id: Int? = none }

fn list_open_checks(checker: Checker, edit tx: Tx, filter: Filter, paging: Paging) -> Page<Check> {
  var rows = checks_seen_by(checker.user).where("state = 'open'")
  if filter.survey_id is some(survey_id) { rows = rows.where("survey_id = {survey_id}") }
  tx.page<Check>(rows, "interview_id", paging.page())
}

fn show_sample(user: User, edit tx: Tx, id: Int, paging: Paging) -> Page<Check> {
  // A contractor's request doesn't read any check until it has found that the batch is decided.
  claim before access.checks(viewer) {
    viewer == user
      and (user.role != :contractor
        or last batches.find(_, user, id) returned found and found.status != :checking)
  }

  batch = batches.find(edit tx, user, id)

  // `access.checks` would leave the page empty, which could be taken for a batch with no sample.
  if batch.status == :checking and not user.is_office() {
    fail error.forbidden("the sample is hidden until the batch is decided", code: "sample_hidden")
  }

  tx.page<Check>(checks_seen_by(user).where("batch_id = {batch.id}"), "interview_id", paging.page())
}
