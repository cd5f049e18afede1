// Contractors deliver interviews. A delivery is taken whole or not at all, and becomes one batch
// for each interviewer.
import error
import json { Json }
import sql { Row }
import server/db { Tx }
import server/http { Created, SignedIn }
import server/repeats
import server/row
import server/verbs { Caller }
import ./access { Contractor, Identity, Turn }
import ./batches { Batch }
import ./enrolling
import ./inputs { Code, Name }
import ./places { Standing }
import ./samples
import ./sampling
import ./surveys
import ./watches

data Inputs { id: Int, delivery: Delivery }

const route = http.plan<http.Writes, Identity, SignedIn<Identity>>(
  "POST /surveys/:id/batches",
  Contractor.checks,
  http.taken_by<Inputs>,
)

// A delivery that gives up waiting may be too late to send again, so it waits for as long as the
// database library lets it.
const time_to_wait = 30m

pub fn add_routes(edit router: http.Router<Identity>) {
  router.with(http.Options { max_body: 5 << 20, cpu: 2s, time_limit: time_to_wait }, group => {
    // Anyone but a contractor is refused before they upload.
    group.writes(route, receive, before_body: call => { _ = Contractor.of(call.verified()) })
  })
}

// This takes the steps of `router.change`, but notes the time first. By now all of the body has
// arrived, and it has yet to wait for a connection, its idempotency key or its survey's turn.
fn receive(call: http.Call<SignedIn<Identity>>) -> http.Response {
  arrived_at = Clock.now()
  verbs.change_once<http.Router<Identity>, Contractor, Inputs, Created<Delivered>, error.Error>(
    call,
    repeats.key_sent(call),
    :optional,
    (contractor, tx) => {
      Inputs { id, delivery } = call.inputs<Inputs>()
      deliver(contractor, edit tx, id, delivery, arrived_at)
    },
  )
}

// This bounds what one contractor can make the service store.
const max_interviews_per_contract = 200_000

data NewInterview is Json { reference: Code, interviewer: Code, region: Name, household_type: Name }
type NewInterviews = List<NewInterview> where 1 <= it.size <= sampling.max_batch_size

data Delivery is Json { interviews: NewInterviews }
data Delivered is Json { batches: List<Batch> }

data InterviewRow is Row {
  survey_id: Int,
  batch_id: Int,
  contractor_id: Int,
  quota_id: Int,
  reference: Text,
  standing: Standing = :surplus,
}

fn deliver(
  contractor: Contractor,
  edit tx: Tx,
  id: Int,
  delivery: Delivery,
  arrived_at: Moment,
) -> Created<Delivered> {
  // The reply is settled before the sample is drawn or watches are applied, so it can't depend on
  // those.
  claim before add_batches { samples.draw never called }
  claim before add_batches { samples.draw_in_full never called }
  claim before add_batches { watches.cover_delivery never called }
  claim if succeeds {
    last add_batches returned added and result.value == Delivered { batches: added }
  }

  turn = access.take_turn(edit tx, contractor.user, id)
  survey = surveys.find(edit tx, contractor.user, id)
  if arrived_at < survey.opens_at {
    fail error.conflict("fieldwork hasn't opened", code: "not_open")
  }

  if arrived_at >= survey.closes_at { fail error.conflict("fieldwork has closed", code: "closed") }

  interviews = delivery.interviews
  quotas = tx.all<Quota>("select id, region, household_type from {turn.quotas()}")
  quota_ids = match_quotas(quotas, interviews)
  refuse_repeats(edit tx, turn, contractor, interviews)
  refuse_excess(edit tx, turn, contractor, interviews.size)

  groups = interviews.group_by(interview => interview.interviewer.lower_ascii()).values()
  codes: List<Text> = groups.map(group => copy group[0].interviewer)
  sizes = groups.map(group => group.size)
  enrolled = enrolling.enroll(edit tx, turn, contractor, codes)
  added = add_batches(edit tx, turn, contractor, enrolled.ids, codes, sizes, arrived_at)

  // Ids are given in this order, and the lowest is the earliest when a place is handed out.
  batch_ids = Map.of(added, batch => (batch.interviewer.lower_ascii(), batch.id.value))
  rows = List.filled_by(interviews.size, at => InterviewRow {
    survey_id: id,
    batch_id: batch_ids.get(interviews[at].interviewer.lower_ascii())
      else panic("each interviewer has a batch"),
    contractor_id: contractor.user.id,
    quota_id: quota_ids[at],
    reference: interviews[at].reference,
  })

  _ = tx.insert_all(turn.interviews(), rows)
  places.fill(edit tx, turn, quota_ids)
  samples.draw_first(edit tx, turn, survey.plan, added)
  watches.cover_delivery(edit tx, turn, survey.plan, contractor, enrolled)
  Created(Delivered { batches: added })
}

data Quota is Row { id: Int, region: Text, household_type: Text }

// Returns the id of each interview's quota.
fn match_quotas(quotas: [Quota], interviews: [NewInterview]) -> List<Int> {
  // An interview only counts toward a quota for its own region and its own household type.
  claim if succeeds {
    result.size == interviews.size and every at, interview in interviews {
      any quota in quotas {
        quota.id == result[at]
          and surveys.quota_key(quota.region, quota.household_type)
            == surveys.quota_key(interview.region, interview.household_type)
      }
    }
  }

  // A delivery is only refused here if one of its interviews has no such quota.
  claim if fails {
    any interview in interviews {
      every quota in quotas {
        surveys.quota_key(quota.region, quota.household_type)
          != surveys.quota_key(interview.region, interview.household_type)
      }
    }
  }

  by_key =
    Map.of(quotas, quota => (surveys.quota_key(quota.region, quota.household_type), quota.id))

  var ids = List<Int>()
  for at, interview in interviews {
    id = by_key.get(surveys.quota_key(interview.region, interview.household_type)) else {
      refusal = error.bad_request("has no quota in this survey", code: "no_such_quota")
      fail error.with_field(refusal, "interviews[{at}]")
    }

    ids.push(id)
  }

  ids
}

// Only the contractor's own references count, so a refusal says nothing about a rival's. A rejected
// interview's reference stays taken, or it could be sent again until it escaped a check.
fn refuse_repeats(edit tx: Tx, turn: Turn, contractor: Contractor, interviews: [NewInterview]) {
  references = interviews.map(interview => interview.reference.lower_ascii())
  var taken = Set.of(tx.all<Text>("""
    select lower(reference collate "C") from {turn.interviews()}
    where lower(reference collate "C") = any({references}) and contractor_id = {contractor.user.id}
    """))

  for at, reference in references {
    if not taken.add(reference) {
      refusal = error.conflict("has already been delivered", code: "repeated_reference")
      fail error.with_field(refusal, "interviews[{at}].reference")
    }
  }
}

fn refuse_excess(edit tx: Tx, turn: Turn, contractor: Contractor, adding: Int) {
  so_far = row.required(tx.one<Int>("""
    select coalesce(sum(size), 0) from {turn.batches()} where contractor_id = {contractor.user.id}
    """))

  if so_far + adding > max_interviews_per_contract {
    fail error.conflict(
      "a contract covers at most {max_interviews_per_contract} interviews",
      code: "too_many_interviews",
    )
  }
}

fn add_batches(
  edit tx: Tx,
  turn: Turn,
  contractor: Contractor,
  interviewer_ids: [Int],
  codes: [Text],
  sizes: [Int],
  arrived_at: Moment,
) -> List<Batch> {
  tx.execute_all<Batch>("""
    insert into {turn.batches()}
      (survey_id, contractor_id, interviewer_id, interviewer, size, delivered_at)
    select {turn.survey_id}, {contractor.user.id}, work.id, work.code, work.size, {arrived_at}
    from unnest({interviewer_ids}::bigint[], {codes}::text[], {sizes}::bigint[])
      work (id, code, size)
    returning *
    """)
}
