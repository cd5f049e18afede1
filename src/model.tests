// Runs generated fieldwork on the server and on a plain model, and compares them after each action.
// The model is written from the spec and NOTES.md, and calls none of the server's code. It takes
// from the server only which interviews were drawn, and checks how many.
import keys
import random
import server/scenarios { TestClient }
import ./sampling { Plan }
import ./scenes { Fieldwork, Person, manager, quota_of, start_fieldwork, with_server }

with scenarios
with keys.Keys, KeyChecks = scenes.test_keys()

// Two quotas share a region, and two share a household type.
table Quota    | region: Str | household_type: Str | target: Int {
  north_single | "north"     | "single"            | 2
  north_couple | "north"     | "couple"            | 1
  south_single | "south"     | "single"            | 4
}

table Firm | cents: Int {
  kea      | 4000
  tui      | 5550
}

fn Firm.client(self, work: Fieldwork) -> read TestClient {
  if self == :kea { work.kea.client } else { work.tui.client }
}

fn Firm.person(self, work: Fieldwork) -> read Person {
  if self == :kea { work.kea } else { work.tui }
}

fn Firm.id(self, work: Fieldwork) -> Int {
  if self == :kea { work.kea.id } else { work.tui.id }
}

type Interviewer = ana | ben | cam
data Work { interviewer: Interviewer, quota: Quota }
type Works = List<Work> where 1 <= it.size <= 9

// A u8 picks one of the open checks. `give_up` records it as unreachable, and `verify_batch`
// verifies all of the sample that it's in.
type Action =
  | deliver(Firm, Works)
  | verify(u8)
  | fail_check(u8)
  | give_up(u8)
  | verify_batch(u8)
  | watch(Firm, Interviewer)

type Actions = List<Action> where it.size <= 14
type RejectAt = Int where 1 <= it <= 3

type Status = checking | passed | rejected
type Standing = placed | surplus | rejected
type Check = unsampled | open | verified | failed | unreachable | withdrawn

data Batch {
  id: Int,
  firm: Firm,
  interviewer: Interviewer,
  status: Status = :checking,
  was_watched: Bool = false,
}

// Each firm's ana is a different person.
type Who = (Firm, Interviewer)

fn Batch.who(self) -> Who { (@firm, @interviewer) }

data Interview {
  reference: Text,
  quota: Quota,
  batch: Int,
  standing: Standing,
  check: Check = :unsampled,
}

const clear_after = 4

data Model {
  reject_at: Int,
  batches: List<Batch> = [],
  interviews: List<Interview> = [],

  // Those who are watched, with how many interviews they've had verified toward the end of it.
  watched: Map<Who, Int> = Map(),
}

fn Model.count_checks(self, batch: Int, check: Check) -> Int {
  @interviews.count(each => each.batch == batch and each.check == check)
}

fn Model.size_of(self, batch: Int) -> Int { @interviews.count(each => each.batch == batch) }

fn Model.knows(self, who: Who) -> Bool { @batches.any(batch => batch.who() == who) }

fn Model.placed_in(self, quota: Quota) -> Int {
  @interviews.count(each => each.quota == quota and each.standing == :placed)
}

fn Model.deliver(edit self, work: Fieldwork, firm: Firm, works: [Work]) {
  var sent = List<scenes.Interview>(), batch_of = Map<Interviewer, Int>()
  first_batch = @batches.size
  for Work { interviewer, quota } in works {
    if not batch_of.has(interviewer) { batch_of[interviewer] = first_batch + batch_of.size }
    batch = batch_of.get(interviewer) else panic("it was just added")
    reference = "r{@interviews.size}"
    standing: Standing = if @placed_in(quota) < quota.target { :placed } else { :surplus }
    @interviews.push(Interview { reference, quota, batch, standing })
    sent.push(scenes.Interview {
      reference,
      interviewer: interviewer.name,
      region: quota.region,
      household_type: quota.household_type,
    })
  }

  reply = work.try_deliver(firm.client(work), sent)
  expect reply.int_at("batches.size") == batch_of.size
  is_under_suspicion = @watched.any((who, _) => who.0 == firm)
  for at, interviewer in batch_of.keys() {
    if is_under_suspicion and not @knows((firm, interviewer)) { @watched[(firm, interviewer)] = 0 }
    @batches.push(Batch { id: reply.int_at("batches.{at}.id"), firm, interviewer })
  }
}

fn Model.record(edit self, work: Fieldwork, check: scenes.OpenCheck, found: Check) {
  at = @interviews.find_where(each => each.reference == check.reference)
    else panic("it was delivered")
  @interviews[at].check = found
  batch = @interviews[at].batch
  failures = @count_checks(batch, :failed)
  is_widened = found != :verified and @count_checks(batch, :unsampled) > 0

  if failures == @reject_at or failures + @count_checks(batch, :unreachable) == @size_of(batch) {
    @decide(batch, :rejected)
  } else if not is_widened and @count_checks(batch, :open) == 0 {
    @decide(batch, :passed)
  }

  expect work.record(check, found.name).text_at("batch_status") == @batches[batch].status.name
}

fn Model.decide(edit self, batch: Int, status: Status) {
  @batches[batch].status = status
  who = @batches[batch].who()
  if status == :rejected {
    @watched[who] = 0
  } else if @watched.get(who) is some(so_far) {
    earned = if @count_checks(batch, :failed) > 0 {
      0
    } else {
      so_far + @count_checks(batch, :verified)
    }

    if earned >= clear_after { _ = @watched.swap_remove(who) } else { @watched[who] = earned }
  }

  var freed = List<Quota>()
  for edit each in @interviews {
    if each.batch != batch { continue }
    if each.check == :open { each.check = :withdrawn }
    if status == :passed and each.check is :unsampled | :verified { continue }
    if each.standing == :placed { freed.push(each.quota) }
    each.standing = :rejected
  }

  for quota in freed {
    if edit @interviews.first_where(each => each.quota == quota and each.standing == :surplus)
        is some(next) {
      next.standing = :placed
    }
  }
}

fn Model.watch(edit self, work: Fieldwork, firm: Firm, interviewer: Interviewer) {
  is_known = @knows((firm, interviewer))
  if is_known { @watched[(firm, interviewer)] = 0 }

  contractor = firm.person(work)
  expect work.watch(contractor, interviewer.name).status() == if is_known { 200 } else { 404 }
}

// The plan's first sample is 30% and at least 2, which is 3 for a batch of 7 to 9.
fn Model.first_sample(self, batch: Int) -> Int {
  if @size_of(batch) >= 7 { 3 } else { 2 }
}

fn Model.follow_draws(edit self, open: [scenes.OpenCheck]) {
  for edit each in @interviews {
    is_open = open.any(check => check.reference == each.reference)
    if is_open and each.check == :unsampled { each.check = :open }
    expect is_open == (each.check == :open)
  }

  for edit batch in @batches {
    if batch.status == :checking and @watched.has(batch.who()) { batch.was_watched = true }
  }

  for at, batch in @batches {
    size = @size_of(at)
    first = @first_sample(at)
    sampled = size - @count_checks(at, :unsampled)
    if batch.status == :rejected { continue }
    unreachable = @count_checks(at, :unreachable)
    wanted = first + first * @count_checks(at, :failed) + unreachable
    expect sampled
      == if batch.was_watched or unreachable >= first { size } else { min(size, wanted) }
  }
}

fn Model.compare(self, work: Fieldwork) {
  for standing in Standing.all {
    expected = @interviews.filter(each => each.standing == standing).map(each => each.reference)
    expect scenes.references(standing.name, work.survey) == expected.join(" ")
  }

  @check_what_is_paid()
  @compare_payables(work)
  @compare_progress(work)
  @compare_record(work)
  for firm in Firm.all { @compare_own_record(work, firm) }
}

fn Model.is_payable(self, interview: Interview) -> Bool {
  @batches[interview.batch].status == :passed and interview.standing == :placed
}

// The model could share a mistake with the server, so this holds it to rules 2, 9 and 10 in
// NOTES.md.
fn Model.check_what_is_paid(self) {
  for each in @interviews {
    if not @is_payable(each) or each.check == :verified { continue }
    expect each.check == :unsampled and not @batches[each.batch].was_watched

    (verified, failed) = (@count_checks(each.batch, :verified), @count_checks(each.batch, :failed))
    expect verified + failed >= @first_sample(each.batch) * (1 + failed)
    expect verified > failed + @count_checks(each.batch, :unreachable)
  }
}

fn dollars(cents: Int) -> Text { "{cents / 100}.{(cents % 100).zero_pad(2)}" }

fn Model.compare_payables(self, work: Fieldwork) {
  path = "/surveys/{work.survey}/payables"
  payables = manager().get(path)
  var total = 0
  for firm in Firm.all {
    count = @interviews.count(each => @batches[each.batch].firm == firm and @is_payable(each))
    line = "contractors.{Int(firm)}"
    expect payables.int_at("{line}.interviews") == count
    expect payables.json_at("{line}.amount") == dollars(firm.cents * count)
    expect firm.client(work).get(path).json_at("contractors") == "[{payables.json_at(line)}]"
    total += firm.cents * count
  }

  expect payables.json_at("total") == dollars(total)
}

fn Model.compare_progress(self, work: Fieldwork) {
  progress = manager().get("/surveys/{work.survey}/progress")
  places = work.tui.client.get("/surveys/{work.survey}/quotas")
  expect progress.int_at("quotas.size") == Quota.all.size
  for quota in Quota.all {
    line = "quotas.{Int(quota)}"
    for reply in [progress, places] {
      expect reply.int_at("{line}.open") == quota.target - @placed_in(quota)
    }

    expect progress.int_at("{line}.surplus")
      == @interviews.count(each => each.quota == quota and each.standing == :surplus)

    hopeful =
      @interviews.filter(each => each.quota == quota and each.check is not :failed | :unreachable)
    for status in [Status.passed, :checking] {
      expect progress.int_at("{line}.{status}")
        == hopeful.count(each => @batches[each.batch].status == status)
    }
  }
}

fn Model.compare_record(self, work: Fieldwork) {
  var lines = List<scenes.Line>()
  for who, batches in @batches.group_by(batch => batch.who()) {
    own = @interviews.filter(each => @batches[each.batch].who() == who)
    lines.push(scenes.Line {
      contractor_id: who.0.id(work),
      interviewer: who.1.name,
      interviews: own.size,
      checking: batches.count(batch => batch.status == :checking),
      passed: batches.count(batch => batch.status == :passed),
      rejected: batches.count(batch => batch.status == :rejected),
      verified: own.count(each => each.check == :verified),
      failed: own.count(each => each.check == :failed),
      unreachable: own.count(each => each.check == :unreachable),
      payable_unchecked: own.count(each => each.check == :unsampled and @is_payable(each)),
      is_watched: @watched.has(who),
      still_to_verify: if @watched.get(who) is some(earned) { clear_after - earned } else { 0 },
    })
  }

  expect work.lines() == lines
  expect work.lines("?failed=true") == lines.filter(line => line.failed > 0)
  expect work.lines("?failed=false") == lines.filter(line => line.failed == 0)
}

// By rule 4 in NOTES.md, a contractor is only told the results of batches that have been decided.
fn Model.compare_own_record(self, work: Fieldwork, firm: Firm) {
  var lines = List<scenes.OwnLine>()
  for who, batches in @batches.filter(batch => batch.firm == firm).group_by(batch => batch.who()) {
    own = @interviews.filter(each => @batches[each.batch].who() == who)
    decided = own.filter(each => @batches[each.batch].status != :checking)
    lines.push(scenes.OwnLine {
      contractor_id: firm.id(work),
      interviewer: who.1.name,
      interviews: own.size,
      checking: batches.count(batch => batch.status == :checking),
      passed: batches.count(batch => batch.status == :passed),
      rejected: batches.count(batch => batch.status == :rejected),
      verified: decided.count(each => each.check == :verified),
      failed: decided.count(each => each.check == :failed),
      unreachable: decided.count(each => each.check == :unreachable),
    })
  }

  contractor = firm.person(work)
  expect work.own_lines(contractor) == lines
  expect work.own_lines(contractor, "?failed=true") == lines.filter(line => line.failed > 0)
  expect work.own_lines(contractor, "?failed=false") == lines.filter(line => line.failed == 0)
}

// What each contractor is told of their own interviews, and of the checks on them.
fn Model.compare_batches(self, work: Fieldwork) {
  for at, batch in @batches {
    own = @interviews.filter(each => each.batch == at)
    listed = batch.firm.client(work).get("/batches/{batch.id}/interviews")
    expect listed.int_at("items.size") == own.size
    for index, each in own {
      expect listed.json_at("items.{index}.is_payable") == "{@is_payable(each)}"
    }

    sample = batch.firm.client(work).get("/batches/{batch.id}/sample")
    if batch.status == :checking {
      expect sample.status() == 403
      continue
    }

    expect List.filled_by(
      sample.int_at("items.size"),
      index => sample.text_at("items.{index}.reference"),
    )
      == own
        .filter(each => each.check is :verified | :failed | :unreachable)
        .map(each => each.reference)
  }
}

// The same contractors have passed work in another survey, with the same quotas and references but
// other rates and another plan. None of it may count in the model's.
fn add_other_survey(work: Fieldwork, quotas: [scenes.Quota]) {
  other = work.in_new_survey(quotas)
  for at, contractor in [work.kea, work.tui] {
    _ = scenes.add_contract(other.survey, contractor, "1.00")
    interview = scenes.Interview { reference: "r{at}", interviewer: "ana", region: "north" }
    other.record_rest(other.deliver(contractor, [interview]), "verified")
  }
}

fn play(reject_at: RejectAt, actions: [Action]) {
  with_server(() => {
    quotas = Quota.all.map(quota => quota_of(quota.region, quota.target, quota.household_type))
    plan = Plan { sample_percent: 30, min_sample: 2, reject_at, clear_after }
    work = start_fieldwork(quotas, plan)
    add_other_survey(work, quotas)
    var model = Model { reject_at }, open = List<scenes.OpenCheck>()
    for action in actions {
      match action {
        :deliver(firm, works) => model.deliver(work, firm, works)
        :watch(firm, interviewer) => model.watch(work, firm, interviewer)
        :verify(_) | :fail_check(_) | :give_up(_) | :verify_batch(_) if open.is_empty() => continue
        :verify(pick) => model.record(work, open[pick % open.size], :verified)
        :fail_check(pick) => model.record(work, open[pick % open.size], :failed)
        :give_up(pick) => model.record(work, open[pick % open.size], :unreachable)
        :verify_batch(pick) => for check in open {
          if check.batch_id == open[pick % open.size].batch_id {
            model.record(work, check, :verified)
          }
        }
      }

      open = work.open_checks()
      model.follow_draws(open)
      model.compare(work)
    }

    model.compare_batches(work)
  })
}

test "the server agrees with a plain model" (reject_at: RejectAt, first: Works, actions: Actions) {
  set_time_limit(5m)
  play(reject_at, [Action.deliver(:kea, first)] + actions)
}

// Generated fieldwork is mostly short, and a quick run tries little of it.
test "the server agrees with the model over long fieldwork" {
  set_time_limit(5m)
  has_unreachable = each(false, true)
  var rng = random.new(each(1, 2)), actions = List<Action>()
  for round in 0..8 {
    works = List.filled_by(1 + rng.below(9), _ => Work {
      interviewer: if rng.chance(0.8) { :ana } else { :ben },
      quota: Quota.all[rng.below(Quota.all.size)],
    })

    actions.push(:deliver(Firm.all[round % 2], works))
    for _ in 0..4 {
      pick = u8(rng.below(256))
      actions.push(match rng.below(4) {
        0 => :verify(pick)
        1 => :verify_batch(pick)
        else => :fail_check(pick)
      })

      if has_unreachable and rng.chance(0.5) { actions.push(:give_up(u8(rng.below(256)))) }
    }
  }

  play(each(2, 3), actions)
}

// Most results here are good, so that watches end as well as start.
test "the server agrees with the model as watches come and go" {
  set_time_limit(5m)
  var rng = random.new(each(1, 2, 3)), actions = List<Action>()
  for _ in 0..10 {
    (firm, interviewer) = (Firm.all[rng.below(2)], Interviewer.all[rng.below(Interviewer.all.size)])
    works = List.filled_by(1 + rng.below(6), _ => Work { interviewer, quota: :south_single })
    actions.push(:deliver(firm, works))
    if rng.chance(0.25) { actions.push(:watch(firm, interviewer)) }
    if rng.chance(0.4) { actions.push(:fail_check(u8(rng.below(256)))) }
    if rng.chance(0.2) { actions.push(:give_up(u8(rng.below(256)))) }
    if rng.chance(0.9) { actions.push(:verify_batch(u8(rng.below(256)))) }
  }

  play(2, actions)
}
