// How each quota is doing, and which are at risk of being short when fieldwork closes.
import json { Json }
import sql { Row }
import server/db { Tx }
import server/http
import server/verbs { Verbs }
import ./access { Identity, Manager }
import ./batches { Status }
import ./places { Standing }
import ./samples { CheckState }
import ./surveys { Target }

pub fn add_routes(edit router: http.Router<Identity>) {
  router.query("GET /surveys/:id/progress", show_progress)
}

table Outlook  | is_at_risk: Bool {
  secure       | false  // Enough have passed, so no rejection can reopen a place.
  on_track     | false  // Those that have passed keep up with the pace.
  needs_checks | true   // It only keeps up if batches that are being checked pass.
  behind       | true   // It needs more interviews, even if they all pass.
  missed       | true   // Fieldwork has closed, and it can't be filled.
}

Outlook is Json

data Period { opens_at: Moment, closes_at: Moment } where opens_at < closes_at

// How many interviews a quota needs by now, to keep an even pace from opening to close. It's
// rounded up, or a quota of one would need nothing until it was too late.
fn Period.due(self, target: Target, now: Moment) -> Int {
  claim 0 <= result <= target
  claim (result == 0) == (now <= @opens_at)
  claim if now >= @closes_at { result == target }

  if now <= @opens_at { return 0 }
  if now >= @closes_at { return target }

  elapsed = i128(now.micros()) - @opens_at.micros()
  length = i128(@closes_at.micros()) - @opens_at.micros()
  Int((elapsed * target + length - 1) / length)
}

// `passed` and `checking` count surplus interviews too, since those move up when a place reopens.
data Supply { target: Target, passed: Size, checking: Size }

fn Supply.outlook(self, period: Period, now: Moment) -> Outlook {
  // While fieldwork is open, a quota is at risk exactly when the share of it that has passed is
  // less than the share of the time that has gone.
  claim if period.opens_at <= now < period.closes_at {
    result.is_at_risk
      == (@passed * (period.closes_at.micros() - period.opens_at.micros())
        < @target * (now.micros() - period.opens_at.micros()))
  }

  // A manager is told to find more interviews exactly when those being checked wouldn't be enough.
  claim if period.opens_at <= now < period.closes_at {
    (result == :behind)
      == ((@passed + @checking) * (period.closes_at.micros() - period.opens_at.micros())
        < @target * (now.micros() - period.opens_at.micros()))
  }

  // A manager is never told that a quota is secure while a rejection could leave it short, or that
  // it's missed while it could still be filled.
  claim (result == :secure) == (@passed >= @target)
  claim (result == :missed) == (now >= period.closes_at and @passed + @checking < @target)

  // However small a quota is, it's reported from the start if nothing for it has passed. After the
  // close, so is every quota that isn't secure.
  claim if @passed == 0 and now > period.opens_at { result.is_at_risk }
  claim if @passed < @target and now >= period.closes_at { result.is_at_risk }

  due = period.due(@target, now)
  if @passed >= @target { return :secure }
  if @passed >= due { return :on_track }
  if @passed + @checking >= due { return :needs_checks }
  if now < period.closes_at { :behind } else { :missed }
}

data Quota is Row { id: Int, region: Text, household_type: Text, target: Target }

// How many of a quota's interviews have this standing and this check, in batches with this status.
data Group is Row {
  quota_id: Int,
  status: Status,
  standing: Standing,
  check_state: CheckState?,
  interviews: Size,
}

data QuotaProgress is Json {
  region: Text,
  household_type: Text,
  target: Target,
  open: Int,
  surplus: Int,
  passed: Size,
  checking: Size,
  due: Int,
  outlook: Outlook,
  is_at_risk: Bool,
}

spec fn QuotaProgress.supply(self) -> Supply {
  Supply { target: @target, passed: @passed, checking: @checking }
}

data Progress is Json { closes_at: Moment, quotas: List<QuotaProgress> }
data Filter is http.Query { at_risk: Bool? = none }

// `groups` has this quota's interviews.
fn Quota.progress(self, groups: [Group], period: Period, now: Moment) -> QuotaProgress {
  claim result.region == @region
    and result.household_type == @household_type
    and result.target == @target
  claim result.open == @target - total(groups, group => group.standing == :placed)
  claim result.surplus == total(groups, group => group.standing == :surplus)
  claim result.passed
    == total(groups, group => group.status == :passed and group.standing != :rejected)

  // An interview that has failed or is unreachable keeps its standing until its batch is decided,
  // but it's sure to be rejected, so it isn't counted on.
  claim result.checking == total(
    groups,
    group => group.status == :checking
      and group.standing != :rejected
      and group.check_state != :failed
      and group.check_state != :unreachable,
  )

  // The manager is told of the risk that those counts show.
  claim result.due == period.due(@target, now)
  claim result.outlook == result.supply().outlook(period, now)
  claim result.is_at_risk == result.outlook.is_at_risk

  // However many have been delivered, a quota isn't called safe until a batch for it has passed.
  claim if now > period.opens_at and groups.all(group => group.status != :passed) {
    result.is_at_risk
  }

  var placed = 0, surplus = 0, passed = 0, checking = 0
  for group in groups {
    match group.standing {
      :placed => placed += group.interviews
      :surplus => surplus += group.interviews
      :rejected => continue
    }

    if group.status == :passed { passed += group.interviews }
    is_lost = group.check_state is some(:failed | :unreachable)
    if group.status == :checking and not is_lost { checking += group.interviews }
  }

  outlook = Supply { target: @target, passed, checking }.outlook(period, now)
  QuotaProgress {
    region: @region,
    household_type: @household_type,
    target: @target,
    open: @target - placed,
    surplus,
    passed,
    checking,
    due: period.due(@target, now),
    outlook,
    is_at_risk: outlook.is_at_risk,
  }
}

spec fn total(groups: [Group], counts: fn(Group) -> Bool) -> Int {
  groups.sum(group => if counts(group) { group.interviews } else { 0 })
}

fn report(quotas: [Quota], groups: [Group], period: Period, now: Moment) -> List<QuotaProgress> {
  // Each quota has a line, which counts its own interviews and no others.
  claim result.size == quotas.size
  claim every at, quota in quotas {
    result[at] == quota.progress(groups.filter(group => group.quota_id == quota.id), period, now)
  }

  by_quota = groups.group_by(group => group.quota_id)
  quotas.map(quota => quota.progress(by_quota.get(quota.id) else [], period, now))
}

fn show_progress(manager: Manager, edit tx: Tx, id: Int, filter: Filter) -> Progress {
  // The reply is the report on exactly the rows that were read, and a filter leaves out no quota
  // that fits it.
  claim before report(ordered, counts, dates, time) {
    last Tx.all<Quota> returned ordered
      and last Tx.all<Group> returned counts
      and last Clock.now returned time
      and last surveys.find(_, _, id) returned found
      and dates.opens_at == found.opens_at
      and dates.closes_at == found.closes_at
  }

  claim if succeeds {
    last report returned all
      and result.quotas
        == all.filter(line => filter.at_risk is none or filter.at_risk == line.is_at_risk)
  }

  user = access.manager_as_user(manager)
  survey = surveys.find(edit tx, user, id)
  quotas = tx.all<Quota>("""
    select id, region, household_type, target from {access.quotas(user)}
    where survey_id = {survey.id} order by id
    """)

  groups = tx.all<Group>("""
    select i.quota_id, b.status, i.standing, c.state as check_state, count(*) as interviews
    from {access.quotas(user)} q
      join {access.interviews(user)} i on i.quota_id = q.id
      join {access.batches(user)} b on b.id = i.batch_id
      left join {access.checks(user)} c on c.interview_id = i.id
    where q.survey_id = {survey.id}
    group by i.quota_id, b.status, i.standing, c.state
    """)

  period = Period { opens_at: survey.opens_at, closes_at: survey.closes_at }
  var lines = report(quotas, groups, period, Clock.now())
  if filter.at_risk is some(wanted) { lines.retain(line => line.is_at_risk == wanted) }
  Progress { closes_at: survey.closes_at, quotas: lines }
}
