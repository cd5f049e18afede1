// How each quota is doing, and which are at risk of being short when fieldwork closes.
import json { Json }
import sql { Row }
import server/db { Tx }
import server/http
import server/verbs { Verbs }
import ./access { Manager }
import ./surveys { Target }

pub fn add_routes(edit router: http.Router<Text>) {
  router.query("GET /surveys/:id/progress", show_progress)
}

table Outlook  | is_at_risk: Bool {
  secure       | false  // Enough have passed, so no rejection can reopen a place.
  on_track     | false  // Those that have passed keep up with the pace.
  needs_checks | true   // It only keeps up if batches that are being checked pass.
  behind       | true   // It needs more interviews, even if they all pass.
  missed       | true   // Fieldwork has closed, and it can't be filled.
}

Outlook is Json

data Period { opens_at: Moment, closes_at: Moment } where opens_at < closes_at

// How many interviews a quota needs by now, to keep an even pace from opening to close. It's
// rounded up, or a quota of one would need nothing until it was too late.
fn Period.due(self, target: Target, now: Moment) -> Int {
  claim 0 <= result <= target
  claim (result == 0) == (now <= @opens_at)
  claim if now >= @closes_at { result == target }

  if now <= @opens_at { return 0 }
  if now >= @closes_at { return target }

  elapsed = i128(now.micros()) - @opens_at.micros()
  length = i128(@closes_at.micros()) - @opens_at.micros()
  Int((elapsed * target + length - 1) / length)
}

// `passed` and `checking` count surplus interviews too, since those move up when a place reopens.
data Supply is Row { target: Target, passed: Size, checking: Size }

fn Supply.outlook(self, period: Period, now: Moment) -> Outlook {
  // While fieldwork is open, a quota is at risk exactly when the share of it that has passed is
  // less than the share of the time that has gone.
  claim if period.opens_at <= now < period.closes_at {
    result.is_at_risk
      == (@passed * (period.closes_at.micros() - period.opens_at.micros())
        < @target * (now.micros() - period.opens_at.micros()))
  }

  // A manager is never told that a quota is secure while a rejection could leave it short, or that
  // it's missed while it could still be filled.
  claim (result == :secure) == (@passed >= @target)
  claim (result == :missed) == (now >= period.closes_at and @passed + @checking < @target)

  // However small a quota is, it's reported from the start if nothing for it has passed. After the
  // close, so is every quota that isn't secure.
  claim if @passed == 0 and now > period.opens_at { result.is_at_risk }
  claim if @passed < @target and now >= period.closes_at { result.is_at_risk }

  due = period.due(@target, now)
  if @passed >= @target { return :secure }
  if @passed >= due { return :on_track }
  if @passed + @checking >= due { return :needs_checks }
  if now < period.closes_at { :behind } else { :missed }
}

data Counted is Row {
  region: Text,
  household_type: Text,
  supply: Supply,
  placed: Int,
  surplus: Int,
}

data QuotaProgress is Json {
  region: Text,
  household_type: Text,
  target: Int,
  open: Int,
  surplus: Int,
  passed: Int,
  checking: Int,
  due: Int,
  outlook: Outlook,
  is_at_risk: Bool,
}

data Progress is Json { closes_at: Moment, quotas: List<QuotaProgress> }
data Filter is http.Query { at_risk: Bool? = none }

fn show_progress(manager: Manager, edit tx: Tx, id: Int, filter: Filter) -> Progress {
  user = access.manager_as_user(manager)
  survey = surveys.find(edit tx, user, id)

  // An interview that has failed its check keeps its standing until its batch is decided, but it's
  // sure to be rejected, so it isn't counted as `checking`.
  counted = tx.all<Counted>("""
    select q.region, q.household_type, q.target,
      count(*) filter (where b.status = 'passed') as passed,
      count(*) filter (where b.status = 'checking' and c.state is distinct from 'failed') as checking,
      count(*) filter (where i.standing = 'placed') as placed,
      count(*) filter (where i.standing = 'surplus') as surplus
    from {access.quotas(user)} q
      left join {access.interviews(user)} i on i.quota_id = q.id and i.standing <> 'rejected'
      left join {access.batches(user)} b on b.id = i.batch_id
      left join {access.checks(user)} c on c.interview_id = i.id
    where q.survey_id = {survey.id}
    group by q.id, q.region, q.household_type, q.target
    order by q.id
    """)

  period = Period { opens_at: survey.opens_at, closes_at: survey.closes_at }
  now = Clock.now()
  var quotas = counted.map(quota => quota.progress(period, now))
  if filter.at_risk is some(wanted) { quotas.retain(quota => quota.is_at_risk == wanted) }
  Progress { closes_at: survey.closes_at, quotas }
}

fn Counted.progress(self, period: Period, now: Moment) -> QuotaProgress {
  outlook = @supply.outlook(period, now)
  QuotaProgress {
    region: @region,
    household_type: @household_type,
    target: @supply.target,
    open: @supply.target - @placed,
    surplus: @surplus,
    passed: @supply.passed,
    checking: @supply.checking,
    due: period.due(@supply.target, now),
    outlook,
    is_at_risk: outlook.is_at_risk,
  }
}
