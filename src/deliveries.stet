// Contractors deliver interviews. A delivery is taken whole or not at all, and becomes one batch
// for each interviewer.
import error
import json { Json }
import sql { Row }
import server/db { Tx }
import server/http { Created, SignedIn }
import server/row
import server/verbs { Caller }
import ./access { Contractor, Identity, Turn }
import ./batches { Batch }
import ./changes
import ./enrolling { Part }
import ./inputs { Code, Name }
import ./places { Standing }
import ./samples
import ./sampling
import ./surveys { Survey }
import ./watches

data Inputs { id: Int, delivery: Delivery }

const route = http.plan<http.Writes, Identity, SignedIn<Identity>>(
  "POST /surveys/:id/batches",
  Contractor.checks,
  http.taken_by<Inputs>,
)

// A delivery that gives up waiting may be too late to send again, so it waits for as long as the
// database library lets it.
const time_to_wait = 30m

pub fn add_routes(edit router: http.Router<Identity>) {
  router.with(http.Options { max_body: 5 << 20, cpu: 2s, time_limit: time_to_wait }, group => {
    // Anyone but a contractor is refused before they upload.
    group.writes(route, receive, before_body: call => { _ = Contractor.of(call.verified()) })
  })
}

// The time is noted once all of the body has arrived, and before the delivery waits for a
// connection, its idempotency key or its survey's turn.
fn receive(call: http.Call<SignedIn<Identity>>) -> http.Response {
  arrived_at = Clock.now()
  changes.run(call, (contractor: Contractor, edit tx: Tx, id: Int, delivery: Delivery) => {
    deliver(contractor, edit tx, id, delivery, arrived_at)
  })
}

// This bounds what one contractor can make the service store.
const max_interviews_per_contract = 200_000

data NewInterview is Json { reference: Code, interviewer: Code, region: Name, household_type: Name }
type NewInterviews = List<NewInterview> where 1 <= it.size <= sampling.max_batch_size

data Delivery is Json { interviews: NewInterviews }
data Delivered is Json { batches: List<Batch> }

fn deliver(
  contractor: Contractor,
  edit tx: Tx,
  id: Int,
  delivery: Delivery,
  arrived_at: Moment,
) -> Created<Delivered> {
  // The reply is settled before the sample is drawn or watches are applied, so it can't depend on
  // those.
  claim before add_batches { samples.draw never called }
  claim before add_batches { samples.draw_in_full never called }
  claim before add_batches { watches.cover_delivery never called }
  claim if succeeds {
    last add_batches returned added and result.value == Delivered { batches: added }
  }

  turn = access.take_turn(edit tx, contractor.user, id)
  survey = surveys.find(edit tx, contractor.user, id)
  interviews = delivery.interviews
  refuse_untimely(survey, arrived_at)
  quota_ids = find_quotas(edit tx, turn, interviews)
  refuse_repeats(edit tx, turn, contractor, interviews)
  refuse_excess(edit tx, turn, contractor, interviews.size)

  parts = enrolling.enroll(edit tx, turn, contractor, interviews.map(each => each.interviewer))
  added = add_batches(edit tx, turn, contractor, parts, arrived_at)
  _ = tx.insert_all(turn.interviews(), interview_rows(interviews, quota_ids, parts, added))
  places.fill(edit tx, turn, quota_ids)

  samples.draw_first(edit tx, turn, survey.plan, added)
  watches.cover_delivery(edit tx, turn, survey.plan, contractor, parts)
  Created(Delivered { batches: added })
}

// ## Refusing

fn refuse_untimely(survey: Survey, arrived_at: Moment) {
  if arrived_at < survey.opens_at {
    fail error.conflict("fieldwork hasn't opened", code: "not_open")
  }

  if arrived_at >= survey.closes_at { fail error.conflict("fieldwork has closed", code: "closed") }
}

data Quota is Row { id: Int, region: Text, household_type: Text }

// Returns the id of each interview's quota, and refuses the delivery if one has none.
fn find_quotas(edit tx: Tx, turn: Turn, interviews: [NewInterview]) -> List<Int> {
  match_quotas(tx.all<Quota>("select id, region, household_type from {turn.quotas()}"), interviews)
}

fn match_quotas(quotas: [Quota], interviews: [NewInterview]) -> List<Int> {
  // An interview only counts toward a quota for its own region and its own household type.
  claim if succeeds {
    result.size == interviews.size and every at, interview in interviews {
      any quota in quotas {
        quota.id == result[at]
          and surveys.quota_key(quota.region, quota.household_type)
            == surveys.quota_key(interview.region, interview.household_type)
      }
    }
  }

  // A delivery is only refused here if one of its interviews has no such quota.
  claim if fails {
    any interview in interviews {
      every quota in quotas {
        surveys.quota_key(quota.region, quota.household_type)
          != surveys.quota_key(interview.region, interview.household_type)
      }
    }
  }

  by_key =
    Map.of(quotas, quota => (surveys.quota_key(quota.region, quota.household_type), quota.id))

  var ids = List<Int>()
  for at, interview in interviews {
    id = by_key.get(surveys.quota_key(interview.region, interview.household_type)) else {
      refusal = error.bad_request("has no quota in this survey", code: "no_such_quota")
      fail error.with_field(refusal, "interviews[{at}]")
    }

    ids.push(id)
  }

  ids
}

// Only the contractor's own references count, so a refusal says nothing about a rival's. A rejected
// interview's reference stays taken, or it could be sent again until it escaped a check.
fn refuse_repeats(edit tx: Tx, turn: Turn, contractor: Contractor, interviews: [NewInterview]) {
  references = interviews.map(interview => interview.reference.lower_ascii())
  var taken = Set.of(tx.all<Text>("""
    select lower(reference collate "C") from {turn.interviews()}
    where lower(reference collate "C") = any({references}) and contractor_id = {contractor.user.id}
    """))

  for at, reference in references {
    if not taken.add(reference) {
      refusal = error.conflict("has already been delivered", code: "repeated_reference")
      fail error.with_field(refusal, "interviews[{at}].reference")
    }
  }
}

fn refuse_excess(edit tx: Tx, turn: Turn, contractor: Contractor, adding: Int) {
  so_far = row.required(tx.one<Int>("""
    select coalesce(sum(size), 0) from {turn.batches()} where contractor_id = {contractor.user.id}
    """))

  if so_far + adding > max_interviews_per_contract {
    fail error.conflict(
      "a contract covers at most {max_interviews_per_contract} interviews",
      code: "too_many_interviews",
    )
  }
}

// ## Saving

fn add_batches(
  edit tx: Tx,
  turn: Turn,
  contractor: Contractor,
  parts: [Part],
  arrived_at: Moment,
) -> List<Batch> {
  tx.execute_all<Batch>("""
    insert into {turn.batches()}
      (survey_id, contractor_id, interviewer_id, interviewer, size, delivered_at)
    select {turn.survey_id}, {contractor.user.id}, part.id, part.code, part.size, {arrived_at}
    from unnest(
      {parts.map(part => part.interviewer_id)}::bigint[],
      {parts.map(part => part.code)}::text[],
      {parts.map(part => part.positions.size)}::bigint[]
    ) part (id, code, size)
    returning *
    """)
}

data InterviewRow is Row {
  survey_id: Int,
  batch_id: Int,
  contractor_id: Int,
  quota_id: Int,
  reference: Text,
  standing: Standing = :surplus,
}

// The rows are in the delivery's order, and not batch by batch. They get their ids in that order,
// and the lowest is the earliest when a place is handed out.
fn interview_rows(
  interviews: [NewInterview],
  quota_ids: [Int],
  parts: [Part],
  added: [Batch],
) -> List<InterviewRow> {
  by_code = Map.of(added, batch => (batch.interviewer, batch))
  var rows = List<(Int, InterviewRow)>()
  for part in parts {
    batch = by_code.get(part.code) else panic("each part has a batch")
    for at in part.positions {
      interview = InterviewRow {
        survey_id: batch.survey_id,
        batch_id: batch.id.value,
        contractor_id: batch.contractor_id,
        quota_id: quota_ids[at],
        reference: interviews[at].reference,
      }

      rows.push((at, interview))
    }
  }

  rows.sort_by_int(((at, _)) => at)
  rows.map(((_, interview)) => interview)
}
