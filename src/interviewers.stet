// Lists a survey's interviewers, with a line for each that adds up their batches and checks.
import error
import format { Flat }
import json { Json }
import sql { Row }
import server/db { Page, Tx }
import server/http
import server/row_ids
import server/verbs { Verbs }
import ./access { Identity, ManagerOrContractor, User }
import ./inputs { Paging }
import ./surveys

pub fn add_routes(edit router: http.Router<Identity>) {
  router.query("GET /surveys/:id/interviewers", list_interviewers)
}

// The part of a line that the interviewer's contractor is shown too.
pub data Work is Json, Row {
  contractor_id: Int,
  interviewer: Text,
  interviews: Int,
  checking: Int,
  passed: Int,
  rejected: Int,
  verified: Int,
  failed: Int,
  unreachable: Int,
}

// An interviewer is never deleted, so a repeated request can be shown their code again.
pub Work is row_ids.Searchable { skip interviewer }

// Only a manager is shown the watch, and how much is paid for without a check.
pub data Line is Json, Row {
  work: Flat<Work>,
  payable_unchecked: Int? = none,
  is_watched: Bool? = none,
  still_to_verify: Int? = none,
}

// Returns these interviewers' lines as the user may see them, in the order of their first batches.
// So a contractor's leave out a manager's fields, and the checks of undecided batches.
pub fn lines(edit tx: Tx, user: User, ids: [Int]) -> List<Line> {
  // This counts interviewer by interviewer and batch by batch, for the same reason as payables.
  whole = tx.all<Line>("""
    select v.contractor_id, v.code as interviewer, work.*,
      v.still_to_verify > 0 as is_watched, v.still_to_verify
    from {access.interviewers(user)} v, lateral (
      select coalesce(sum(b.size), 0) as interviews,
        count(*) filter (where b.status = 'checking') as checking,
        count(*) filter (where b.status = 'passed') as passed,
        count(*) filter (where b.status = 'rejected') as rejected,
        coalesce(sum(counted.verified), 0)::bigint as verified,
        coalesce(sum(counted.failed), 0)::bigint as failed,
        coalesce(sum(counted.unreachable), 0)::bigint as unreachable,
        coalesce(sum(counted.placed_undrawn) filter (where b.status = 'passed'), 0)::bigint
          as payable_unchecked
      from {access.batches(user)} b, lateral (
        select count(*) filter (where c.state = 'verified') as verified,
          count(*) filter (where c.state = 'failed') as failed,
          count(*) filter (where c.state = 'unreachable') as unreachable,
          count(*) filter (where c.state is null and i.standing = 'placed') as placed_undrawn
        from {access.interviews(user)} i
          left join {access.checks(user)} c on c.interview_id = i.id and c.batch_id = b.id
        where i.batch_id = b.id
      ) counted
      where b.interviewer_id = v.id
    ) work
    where v.id = any({ids}) order by v.id
    """)

  if user.role == :manager { whole } else { whole.map(line => Line { work: line.work }) }
}

data Filter is http.Query { watched: Bool? = none, failed: Bool? = none }
data Listed is Row { id: Int }

fn list_interviewers(
  caller: ManagerOrContractor,
  edit tx: Tx,
  id: Int,
  filter: Filter,
  paging: Paging,
) -> Page<Line> {
  // The lines and the filter reach interviewers and checks only as the caller may see them.
  claim before access.interviewers(viewer) { viewer == caller.user }
  claim before access.checks(viewer) { viewer == caller.user }

  // A contractor can't pick lines by their watch, and is shown none of a manager's fields.
  claim if succeeds and caller.user.role == :contractor {
    filter.watched is none and every line in result.items {
      line.is_watched is none and line.still_to_verify is none and line.payable_unchecked is none
    }
  }

  user = caller.user
  survey = surveys.find(edit tx, user, id)
  var rows = access.interviewers(user).where("survey_id = {survey.id}")
  if filter.watched is some(wanted) {
    if user.role != :manager { fail error.forbidden("only a manager may use that filter") }
    rows = rows.where("(still_to_verify > 0) = {wanted}")
  }

  if filter.failed is some(wanted) {
    // This counts batch by batch, as `lines` does. Given a join or an `exists`, Postgres may expect
    // to meet a failure soon, as in earlier surveys, and read every check for each interviewer.
    rows = rows.where("""
      {wanted} = (
        select coalesce(sum(counted.failed), 0) > 0 from {access.batches(user)} b, lateral (
          select count(*) filter (where c.state = 'failed') as failed
          from {access.checks(user)} c where c.batch_id = b.id
        ) counted
        where b.interviewer_id = interviewer.id)
      """)
  }

  page = tx.page<Listed>(rows, "id", paging.page())
  Page { items: lines(edit tx, user, page.items.map(each => each.id)), next: page.next }
}
