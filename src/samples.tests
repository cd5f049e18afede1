import keys
import server/scenarios
import server/test_db
import ./sampling { Plan }
import ./scenes { Fieldwork, manager, quota_of, start_fieldwork, with_server, work_of }

with scenarios
with keys.Keys, KeyChecks = scenes.test_keys()

test "each interviewer's work is sampled, surplus or not" {
  with_server(() => {
    work = start_fieldwork([quota_of("Otago", 1)])
    _ = work.deliver(work.kea, work_of("a", 41) + work_of("b", 9) + work_of("c", 2))

    open = work.open_checks()
    expect open.all(check => check.reference.starts_with(check.interviewer))
    for (interviewer, expected) in [("a", 5), ("b", 3), ("c", 2)] {
      expect open.count(check => check.interviewer == interviewer) == expected
    }

    expect work.checker.client.get("/checks?survey_id={work.survey}").int_at("items.size") == 10
    expect work.checker.client.get("/checks?survey_id=99").int_at("items.size") == 0
  })
}

test "the same delivery to two surveys gets different samples" {
  with_server(() => {
    work = start_fieldwork([quota_of("Otago", 1)])
    other = work.in_new_survey([quota_of("Otago", 1)])
    _ = scenes.add_contract(other.survey, work.kea)
    for fieldwork in [work, other] { _ = fieldwork.deliver(work.kea, work_of("a", 100)) }

    drawn = work.open_checks().map(check => check.reference)
    expect drawn.size == 20 and drawn[..10] != drawn[10..]
  })
}

test "the office sees a sample that's being checked, and no contractor does" {
  with_server(() => {
    work = start_fieldwork([quota_of("Otago", 9)])
    id = work.deliver(work.kea, work_of("a", 9))

    path = "/batches/{id}/sample"
    expect manager().get(path).int_at("items.size") == 3
    expect work.checker.client.get(path).text_at("items.0.state") == "open"
    expect work.kea.client.get(path).text_at("code") == "sample_hidden"
    expect work.tui.client.get(path).status() == 404
    expect work.kea.client.get("/checks").status() == 403
  })
}

test "each check says which contractor to ask" {
  with_server(() => {
    work = start_fieldwork([quota_of("Otago", 9)])
    _ = work.deliver(work.kea, work_of("a", 1))
    id = work.deliver(work.tui, work_of("b", 1))
    expect work.open_checks().map(check => check.contractor_id) == [work.kea.id, work.tui.id]

    work.record_rest(id, "verified")
    for client in [work.checker.client, work.tui.client] {
      expect client.get("/batches/{id}/sample").int_at("items.0.contractor_id") == work.tui.id
    }
  })
}

// ## Fairness

const fair_plan = Plan { sample_percent: 1, min_sample: 2, reject_at: 9 }

// Delivers batches of six, whose interviewers take turns. A reference ends with its position in the
// batch. The first two of each are placed, and the rest are surplus, in two different quotas.
fn deliver_sixes(batch_count: Size) -> Fieldwork {
  work = start_fieldwork([quota_of("Otago", batch_count * 2), quota_of("Nelson", 1)], fair_plan)
  interviews = List.filled_by(batch_count * 6, at => {
    (batch, position) = (at % batch_count, at / batch_count)
    region = if position < 4 { "Otago" } else { "Nelson" }
    scenes.Interview { reference: "{batch}-{position}", interviewer: "{batch}", region }
  })

  _ = work.deliver(work.kea, interviews)
  work
}

// Returns the positions that are in each batch's sample, in order, as in "04".
fn sampled_positions() -> List<Text> {
  test_db.rows("""
    select string_agg(right(i.reference, 1), '' order by i.id)
    from spot_check c join interview i on i.id = c.interview_id
    group by c.batch_id order by c.batch_id
    """)
    .map(cells => cells[0] else panic("a sample isn't empty"))
}

// Expects a count to be within five standard deviations of its mean. A fair draw is outside that
// about once in a million times.
fn expect_fair(count: Int, tries: Int, chance: F64) {
  mean = F64(tries) * chance
  expect (F64(count) - mean).abs() < 5.0 * (mean * (1.0 - chance)).sqrt()
}

test "each interview of a batch is as likely to be in its first sample, and so is each pair" {
  set_time_limit(2m)
  with_server(() => {
    _ = deliver_sixes(800)
    samples = sampled_positions()
    expect samples.size == 800 and samples.all(sample => sample.size == 2)
    for position in 0..6 {
      expect_fair(samples.count(sample => sample.contains("{position}")), 800, 2.0 / 6.0)
      for later in position + 1..6 {
        expect_fair(samples.count(sample => sample == "{position}{later}"), 800, 1.0 / 15.0)
      }
    }

    // One batch's sample says nothing about the next one's.
    repeats = (List.filled_by(799, at => samples[at] == samples[at + 1])).count(same => same)
    expect_fair(repeats, 799, 1.0 / 15.0)
  })
}

// Records this result for one check in each of 240 batches, which adds some of the four interviews
// that were left. Returns how often each was added, by its order among those four.
fn count_added(state: Str, added: Int) -> [Int; 4] {
  work = deliver_sixes(240)
  first = sampled_positions()
  for _, checks in work.open_checks().group_by(check => check.batch_id) {
    expect work.record(checks[0], state).text_at("batch_status") == "checking"
  }

  var times = [0; 4]
  for batch, widened in sampled_positions() {
    left = "012345".char_list().filter(position => not first[batch].contains("{position}"))
    expect widened.size == 2 + added and left.size == 4
    for at, position in left {
      if widened.contains("{position}") { times[at] += 1 }
    }
  }

  times
}

test "when a sample widens, each interview that's left is as likely to be added" {
  set_time_limit(2m)
  with_server(() => {
    for count in count_added("failed", added: 2) { expect_fair(count, 240, 2.0 / 4.0) }
  })
}

test "each interview that's left is as likely to be drawn for an unreachable one" {
  set_time_limit(2m)
  with_server(() => {
    for count in count_added("unreachable", added: 1) { expect_fair(count, 240, 1.0 / 4.0) }
  })
}

test "a large batch is sampled from end to end, at first and when it widens" {
  set_time_limit(2m)
  with_server(() => {
    work = start_fieldwork([quota_of("Otago", 1000)], Plan { sample_percent: 30 })
    _ = work.deliver(work.kea, work_of("a", 5000))
    for drawn in [1500, 3000] {
      if drawn == 3000 { _ = work.record(work.open_checks()[0], "failed") }
      hundreds = test_db.rows("select count(*) from spot_check group by (interview_id - 1) / 100")
        .map(cells => cells[0]?.to_int() else panic("a count is a number"))
      expect hundreds.size == 50 and hundreds.sum() == drawn
      for count in hundreds { expect_fair(count, 100, F64(drawn) / 5000.0) }
    }
  })
}
