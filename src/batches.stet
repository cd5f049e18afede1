// A batch is one interviewer's part of a delivery. It passes or is rejected as a whole.
import error
import format { Flat }
import json { Json }
import sql { Row }
import server/db { Page, Tx }
import server/http
import server/row_ids { Id }
import server/verbs { Verbs }
import ./access { Batches, Identity, User }
import ./inputs { Paging }
import ./places { Standing }
import ./sampling { Count }
import ./surveys

pub fn add_routes(edit router: http.Router<Identity>) {
  router.query("GET /surveys/:id/batches", list_batches)
  router.query("GET /batches/:id", show_batch)
  router.query("GET /batches/:id/interviews", list_interviews)
}

pub type Status = checking | passed | rejected
pub Status is Json
pub Status is Row

pub fn is_payable(status: Status, standing: Standing) -> Bool {
  status == :passed and standing == :placed
}

// Contractors are shown all of this, so it says nothing about the sample.
pub data Batch is Json, Row {
  id: Id<Batches>,
  survey_id: Int,
  contractor_id: Int,
  interviewer: Text,
  size: Count,
  status: Status,
  delivered_at: Moment,
}

// Fails with 404 if the user can't see it.
pub fn find(edit tx: Tx, user: User, id: Int) -> Batch {
  error.found(tx.find<Batch>(access.batches(user), id))
}

data Filter is http.Query { status: Status? = none }

fn list_batches(user: User, edit tx: Tx, id: Int, filter: Filter, paging: Paging) -> Page<Batch> {
  survey = surveys.find(edit tx, user, id)
  var rows = access.batches(user).where("survey_id = {survey.id}")
  if filter.status is some(status) { rows = rows.where("status = {status}") }
  tx.page<Batch>(rows, "id", paging.page())
}

fn show_batch(user: User, edit tx: Tx, id: Int) -> Batch { find(edit tx, user, id) }

data Interview is Json, Row {
  id: Int,
  reference: Text,
  region: Text,
  household_type: Text,
  standing: Standing,
}

data InterviewView is Json { interview: Flat<Interview>, is_payable: Bool }

fn list_interviews(user: User, edit tx: Tx, id: Int, paging: Paging) -> Page<InterviewView> {
  batch = find(edit tx, user, id)
  rows: sql.Rows<Interview> = """
    select i.id, i.reference, q.region, q.household_type, i.standing
    from {access.interviews(user)} i join {access.quotas(user)} q on q.id = i.quota_id
    where i.batch_id = {batch.id}
    """
  page = tx.page<Interview>(rows, "id", paging.page())
  items = page.items.map(interview => InterviewView {
    interview: Flat(interview),
    is_payable: is_payable(batch.status, interview.standing),
  })

  Page { items, next: page.next }
}
