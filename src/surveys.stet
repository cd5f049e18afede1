// Managers order a survey: its fieldwork dates, its sampling plan, and a quota for each region and
// household type.
import error
import json { Json }
import sql { Row }
import unicode
import server/db { Page, Tx }
import server/http { Created }
import server/row
import server/row_ids { Id }
import server/verbs { Verbs }
import ./access { Identity, Manager, OpenQuota, Surveys, User }
import ./inputs { DateTime, Name, Paging }
import ./sampling { Plan }

pub fn add_routes(edit router: http.Router<Identity>) {
  router.with(http.Options { max_body: 1 << 20 }, group => {
    group.change("POST /surveys", add_survey)
  })

  router.read("GET /surveys", list_surveys)
  router.read("GET /surveys/:id", show_survey)
  router.query("GET /surveys/:id/quotas", list_quotas)
}

pub data Survey is Json, Row {
  id: Id<Surveys>,
  name: Text,
  opens_at: Moment,
  closes_at: Moment,
  plan: Plan,
}

// Fails with 404 if the user can't see it.
pub fn find(edit tx: Tx, user: User, id: Int) -> Survey {
  error.found(tx.find<Survey>(access.surveys(user), id))
}

pub type Target = Int where 1 <= it <= 100_000

// Two spellings name the same quota if they differ only in case, outer spaces, or how a macron was
// typed.
pub fn quota_key(region: Str, household_type: Str) -> (Text, Text) {
  claim result.0 == unicode.name_key(region) and result.1 == unicode.name_key(household_type)

  (unicode.name_key(region), unicode.name_key(household_type))
}

data NewQuota is Json { region: Name, household_type: Name, target: Target }
type NewQuotas = List<NewQuota> where 1 <= it.size <= 1000

data NewSurvey is Json {
  name: Name,
  opens_at: DateTime? = none,
  closes_at: DateTime,
  plan: Plan = Plan {},
  quotas: NewQuotas,
}

data QuotaRow is Row { survey_id: Int, region: Text, household_type: Text, target: Int }

fn add_survey(manager: Manager, edit tx: Tx, new: NewSurvey) -> Created<Survey> {
  now = Clock.now()
  opens_at = new.opens_at else now
  if new.closes_at <= max(opens_at, now) {
    fail error.with_field(
      error.bad_request("must be in the future, and after opens_at"),
      "closes_at",
    )
  }

  var keys = Set<(Text, Text)>()
  for at, quota in new.quotas {
    if not keys.add(quota_key(quota.region, quota.household_type)) {
      fail error.with_field(error.bad_request("repeats an earlier quota"), "quotas[{at}]")
    }
  }

  plan = new.plan
  survey = row.required(tx.execute_one<Survey>("""
    insert into {access.all_surveys(manager)}
      (name, opens_at, closes_at, sample_percent, min_sample, reject_at, clear_after)
    values ({new.name}, {opens_at}, {new.closes_at},
      {plan.sample_percent}, {plan.min_sample}, {plan.reject_at}, {plan.clear_after})
    returning *
    """))

  _ = tx.insert_all(
    access.all_quotas(manager),
    new.quotas.map(quota => QuotaRow {
      survey_id: survey.id.value,
      region: quota.region,
      household_type: quota.household_type,
      target: quota.target,
    }),
  )

  Created(survey)
}

data SurveyView is Json {
  id: Id<Surveys>,
  name: Text,
  opens_at: Moment,
  closes_at: Moment,
  plan: Plan?,
}

// A contractor isn't shown the plan, which would tell them how likely a check is.
fn Survey.view(self, user: User) -> SurveyView {
  plan = if user.is_office() { some(@plan) } else { none }
  SurveyView { id: @id, name: @name, opens_at: @opens_at, closes_at: @closes_at, plan }
}

fn list_surveys(user: User, paging: Paging) -> Page<SurveyView> {
  page = db.page<Survey>(access.surveys(user), "id", paging.page())
  Page { items: page.items.map(survey => survey.view(user)), next: page.next }
}

fn show_survey(user: User, id: Int) -> SurveyView {
  error.found(db.find<Survey>(access.surveys(user), id)).view(user)
}

data QuotaList is Json { quotas: List<OpenQuota> }

fn list_quotas(user: User, edit tx: Tx, id: Int) -> QuotaList {
  survey = find(edit tx, user, id)
  QuotaList { quotas: access.open_quotas(edit tx, user, survey.id.value) }
}
