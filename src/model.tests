// Runs generated fieldwork on the server and on a plain model, and compares them after each action.
// The model is written from the spec and NOTES.md, and calls none of the server's code. It takes
// from the server only which interviews were drawn, and checks how many.
import keys
import server/scenarios
import ./sampling { Plan }
import ./scenes { Fieldwork, manager, with_server }

with scenarios
with keys.Keys, KeyChecks = scenes.test_keys()

// Two quotas share a region, and two share a household type.
table Quota    | region: Str | household_type: Str | target: Int {
  north_single | "north"     | "single"            | 2
  north_couple | "north"     | "couple"            | 1
  south_single | "south"     | "single"            | 4
}

table Firm | cents: Int {
  kea      | 4000
  tui      | 5550
}

type Interviewer = ana | ben
data Work { interviewer: Interviewer, quota: Quota }
type Works = List<Work> where 1 <= it.size <= 9

// A u8 picks one of the open checks. `verify_batch` verifies all of the sample that it's in.
type Action = deliver(Firm, Works) | verify(u8) | fail_check(u8) | verify_batch(u8)
type Actions = List<Action> where it.size <= 14
type RejectAt = Int where 1 <= it <= 3

type Status = checking | passed | rejected
type Standing = placed | surplus | rejected
type Check = unsampled | open | verified | failed | withdrawn

data Batch { id: Int, firm: Firm, status: Status = :checking }

data Interview {
  reference: Text,
  quota: Quota,
  batch: Int,
  standing: Standing,
  check: Check = :unsampled,
}

data Model { reject_at: Int, batches: List<Batch> = [], interviews: List<Interview> = [] }

fn Model.count_checks(self, batch: Int, check: Check) -> Int {
  @interviews.count(each => each.batch == batch and each.check == check)
}

fn Model.size_of(self, batch: Int) -> Int { @interviews.count(each => each.batch == batch) }

fn Model.placed_in(self, quota: Quota) -> Int {
  @interviews.count(each => each.quota == quota and each.standing == :placed)
}

fn Model.deliver(edit self, work: Fieldwork, firm: Firm, works: [Work]) {
  var sent = List<scenes.Interview>(), batch_of = Map<Interviewer, Int>()
  first_batch = @batches.size
  for Work { interviewer, quota } in works {
    if not batch_of.has(interviewer) { batch_of[interviewer] = first_batch + batch_of.size }
    batch = batch_of.get(interviewer) else panic("it was just added")
    reference = "r{@interviews.size}"
    standing: Standing = if @placed_in(quota) < quota.target { :placed } else { :surplus }
    @interviews.push(Interview { reference, quota, batch, standing })
    sent.push(scenes.Interview {
      reference,
      interviewer: interviewer.name,
      region: quota.region,
      household_type: quota.household_type,
    })
  }

  reply =
    scenes.deliver(if firm == :kea { work.kea.client } else { work.tui.client }, work.survey, sent)
  expect reply.int_at("batches.size") == batch_of.size
  for at in 0..batch_of.size {
    @batches.push(Batch { id: reply.int_at("batches.{at}.id"), firm })
  }
}

fn Model.record(edit self, work: Fieldwork, check: scenes.OpenCheck, found: Check) {
  at = @interviews.find_where(each => each.reference == check.reference)
    else panic("it was delivered")
  @interviews[at].check = found
  batch = @interviews[at].batch
  failures = @count_checks(batch, :failed)
  is_widened = found == :failed and @count_checks(batch, :unsampled) > 0

  if failures == @reject_at or failures == @size_of(batch) {
    @decide(batch, :rejected)
  } else if not is_widened and @count_checks(batch, :open) == 0 {
    @decide(batch, :passed)
  }

  expect work.record(check, found.name).text_at("batch_status") == @batches[batch].status.name
}

fn Model.decide(edit self, batch: Int, status: Status) {
  @batches[batch].status = status
  var freed = List<Quota>()
  for edit each in @interviews {
    if each.batch != batch { continue }
    if each.check == :open { each.check = :withdrawn }
    if status == :passed and each.check != :failed { continue }
    if each.standing == :placed { freed.push(each.quota) }
    each.standing = :rejected
  }

  for quota in freed {
    if edit @interviews.first_where(each => each.quota == quota and each.standing == :surplus)
        is some(next) {
      next.standing = :placed
    }
  }
}

// The plan's first sample is 30% and at least 2, which is 3 for a batch of 7 to 9.
fn Model.follow_draws(edit self, open: [scenes.OpenCheck]) {
  for edit each in @interviews {
    is_open = open.any(check => check.reference == each.reference)
    if is_open and each.check == :unsampled { each.check = :open }
    expect is_open == (each.check == :open)
  }

  for at, batch in @batches {
    size = @size_of(at)
    first = if size >= 7 { 3 } else { 2 }
    sampled = size - @count_checks(at, :unsampled)
    if batch.status == :rejected { continue }
    expect sampled == min(size, first + first * @count_checks(at, :failed))
  }
}

fn Model.compare(self, work: Fieldwork) {
  for standing in Standing.all {
    expected = @interviews.filter(each => each.standing == standing).map(each => each.reference)
    expect scenes.references(standing.name) == expected.join(" ")
  }

  payables = manager().get("/surveys/{work.survey}/payables")
  for firm in Firm.all {
    cents = firm.cents * @interviews.count(each => {
      batch = @batches[each.batch]
      batch.firm == firm and batch.status == :passed and each.standing == :placed
    })

    expect payables.json_at("contractors.{Int(firm)}.amount")
      == "{cents / 100}.{(cents % 100).zero_pad(2)}"
  }

  progress = manager().get("/surveys/{work.survey}/progress")
  for quota in Quota.all {
    hopeful = @interviews.filter(each => each.quota == quota and each.check != :failed)
    line = "quotas.{Int(quota)}"
    expect progress.int_at("{line}.open") == quota.target - @placed_in(quota)
    for status in [Status.passed, :checking] {
      expect progress.int_at("{line}.{status}")
        == hopeful.count(each => @batches[each.batch].status == status)
    }
  }
}

test "the server agrees with a plain model" (reject_at: RejectAt, first: Works, actions: Actions) {
  set_time_limit(5m)
  with_server(() => {
    quotas = Quota.all.map(quota => scenes.Quota {
      region: quota.region,
      household_type: quota.household_type,
      target: quota.target,
    })

    work = scenes.start_with_quotas(quotas, Plan { sample_percent: 30, min_sample: 2, reject_at })
    var model = Model { reject_at }, open = List<scenes.OpenCheck>()
    for action in [Action.deliver(:kea, first)] + actions {
      match action {
        :deliver(firm, works) => model.deliver(work, firm, works)
        :verify(_) | :fail_check(_) | :verify_batch(_) if open.is_empty() => continue
        :verify(pick) => model.record(work, open[pick % open.size], :verified)
        :fail_check(pick) => model.record(work, open[pick % open.size], :failed)
        :verify_batch(pick) => for check in open {
          if check.batch_id == open[pick % open.size].batch_id {
            model.record(work, check, :verified)
          }
        }
      }

      open = work.open_checks()
      model.follow_draws(open)
      model.compare(work)
    }
  })
}
