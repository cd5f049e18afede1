// These tests find the routes by themselves, so they cover any that are added later.
import keys
import server/access_test { Customer }
import server/request_search
import server/scenarios { Reply }
import server/test_db
import server/two_worlds
import ./scenes {
  Fieldwork, Person, add_person, batch_of, manager, quota_of, start_fieldwork, with_server, work_of,
}

with scenarios
with keys.Keys, KeyChecks = scenes.test_keys()

// A contractor with a batch that has passed, one that's been rejected and one that's being checked.
fn set_up_contractor(name: Str) -> Customer {
  (contractor, checker) = (add_person(name, "contractor"), add_person("office", "checker"))
  survey = scenes.order_survey([quota_of("Otago", 3), quota_of("{name} region", 1)], name: name)
    .int_at("id")
  _ = scenes.add_contract(survey, contractor)

  work = Fieldwork { survey, kea: contractor, tui: contractor, checker }
  interviews = work_of("{name}-a", 2) + work_of("{name}-b", 2) + work_of("{name}-c", 4)
  batch = work.deliver(contractor, interviews)
  work.record_rest(batch, "verified")
  work.record_rest(batch_of("{name}-b"), "failed")
  _ = work.record_in(batch_of("{name}-c"), [(1, "unreachable")])
  expect work.watch(contractor, "{name}-a").status() == 200
  for path in [
    "/surveys/{survey}/batches",
    "/surveys/{survey}/interviewers",
    "/batches/{batch}/interviews",
    "/batches/{batch}/sample",
  ] {
    next = contractor.client.get("{path}?limit=1").text_at("next")
    _ = contractor.client.get("{path}?after={next}")
  }

  Customer {
    people: [contractor.client],
    staff: [manager(), checker.client],
    staff_only: [
      "/accounts/*", "/checks/*", "POST /surveys", "/surveys/:id/contracts",
      "/surveys/:id/progress", "/surveys/:id/watches",
    ],
    refused: [
      (checker.client, "POST DELETE /*"),
      (checker.client, "/surveys/:id/payables"),
      (checker.client, "/surveys/:id/interviewers"),
    ],
    never_changes: [
      ([contractor.client], "select * from contract"),
      ([contractor.client], "select * from spot_check where state <> 'open'"),
    ],
  }
}

test "each route keeps contractors apart" {
  set_time_limit(5m)
  access_test.run(with_server, set_up_contractor, read_rows: test_db.rows)
}

test "no request breaks a rule or gets a 500" (seed: request_search.Seed) {
  set_time_limit(5m)
  request_search.run(with_server, seed, set_up_contractor, requests: 200)
}

// The worlds only guess at a query's values, so this has them try each filter of the interviewers.
fn try_filters(edit worlds: two_worlds.Worlds, work: Fieldwork) {
  worlds.also_get(
    ["failed=true", "failed=false", "watched=true", "watched=false"].map(
      query => "/surveys/{work.survey}/interviewers?{query}"
    )
  )
}

test "a contractor can't tell what a check found, or that the sample was widened" {
  set_time_limit(5m)
  two_worlds.run(with_server, worlds => {
    work = start_fieldwork([quota_of("Otago", 9)])
    _ = work.deliver(work.kea, work_of("a", 9))
    _ = work.deliver(work.tui, work_of("b", 1))
    check = work.open_checks()[0]
    _ = worlds.secretly_either(
      owner: work.checker.client,
      outsiders: [work.kea.client, work.tui.client],
      () => work.record(check, "verified"),
      () => work.record(check, "failed"),
    )

    try_filters(edit worlds, work)
  })
}

// The first two add to the sample, and the third draws the whole batch. A surplus interview waits.
test "a contractor can't tell that households were unreachable, or that all of a batch is drawn" {
  set_time_limit(5m)
  two_worlds.run(with_server, worlds => {
    work = start_fieldwork([quota_of("Otago", 9)])
    a = work.deliver(work.kea, work_of("a", 9))
    _ = work.deliver(work.tui, work_of("b", 1))
    sample = work.open_checks_in(a)
    _ = worlds.secretly(
      owner: work.checker.client,
      outsiders: [work.kea.client, work.tui.client],
      () => {
        for check in sample[..2] { _ = work.record(check, "unreachable") }
        work.record(sample[2], "unreachable")
      },
    )
  })
}

test "a contractor can't tell that an interview has been checked" {
  set_time_limit(5m)
  two_worlds.run(with_server, worlds => {
    work = start_fieldwork([quota_of("Otago", 9)])
    _ = work.deliver(work.kea, work_of("a", 9))
    check = work.open_checks()[0]
    _ = worlds.secretly(
      owner: work.checker.client,
      outsiders: [work.kea.client],
      () => work.record(check, "verified"),
    )
  })
}

test "a contractor can't tell that an interviewer is watched, or that a new code is" {
  set_time_limit(5m)
  two_worlds.run(with_server, worlds => {
    work = start_fieldwork([quota_of("Otago", 9)])
    _ = work.deliver(work.kea, work_of("a", 9))
    _ = worlds.secretly(
      owner: manager(),
      outsiders: [work.kea.client, work.tui.client],
      () => work.watch(work.kea, "a"),
    )

    _ = work.deliver(work.kea, work_of("A", 5, first: 10) + work_of("b", 5))
    try_filters(edit worlds, work)
  })
}

// Rigs the next request's draws. A roll of 0 takes the earliest interview that's left.
fn rig(rolls: [Int]) {
  Random.below.answer_next(0)  // The server library rolls once for each request, before we do.
  for roll in rolls { Random.below.answer_next(roll) }
}

fn drawn(work: Fieldwork) -> Text { work.open_checks().map(check => check.reference).join(" ") }

fn fail_check(work: Fieldwork, reference: Str) -> Reply {
  check =
    work.open_checks().first_where(check => check.reference == reference) else panic("it was drawn")
  work.record(check, "failed")
}

// The sample is all placed in one world, and all surplus in the other.
test "a contractor can't tell which interviews were drawn" {
  set_time_limit(5m)
  two_worlds.run(with_server, worlds => {
    work = start_fieldwork([quota_of("Otago", 6)])
    _ = worlds.secretly_either(
      owner: work.checker.client,
      outsiders: [work.kea.client, work.tui.client],
      () => deliver_and_draw(work, [0, 0, 0], "a1 a2 a3"),
      () => deliver_and_draw(work, [8, 6, 4], "a7 a8 a9"),
    )

    // The worlds don't compare a secret step's own reply, so Kea asks for it again.
    expect deliver_nine(work).status() == 201
  })
}

fn deliver_nine(work: Fieldwork) -> Reply {
  work.try_deliver(work.kea.client.with_header("idempotency-key", "monday"), work_of("a", 9))
}

fn deliver_and_draw(work: Fieldwork, rolls: [Int], expected: Str) -> Reply {
  rig(rolls)
  reply = deliver_nine(work)
  expect drawn(work) == expected
  reply
}

test "a contractor can't tell which interviews widened a sample, even once they're withdrawn" {
  set_time_limit(5m)
  two_worlds.run(with_server, worlds => {
    work = start_fieldwork([quota_of("Otago", 15)])
    rig([0, 0, 0, 0, 0, 0])
    _ = work.deliver(work.kea, work_of("a", 9) + work_of("b", 9))
    _ = worlds.secretly_either(
      owner: work.checker.client,
      outsiders: [work.kea.client],
      () => widen_and_reject(work, [0, 0, 0], "b2 b3 b4 b5 b6"),
      () => widen_and_reject(work, [5, 3, 1], "b2 b3 b7 b8 b9"),
    )
  })
}

// Widens both samples by the same rolls. Then a is rejected, and b is still being checked.
fn widen_and_reject(work: Fieldwork, rolls: [Int], expected: Str) -> Reply {
  for reference in ["a1", "b1"] {
    rig(rolls)
    _ = fail_check(work, reference)
  }

  reply = fail_check(work, "a2")
  expect drawn(work) == expected
  reply
}

test "a contractor can't tell a rival's rate or references in the same survey" {
  set_time_limit(5m)
  two_worlds.run(with_server, worlds => {
    work = start_fieldwork([quota_of("Otago", 3)])
    rival = add_person("weka", "contractor")
    a = work.deliver(work.kea, work_of("a", 1))
    work.record_rest(a, "verified")
    _ = worlds.secretly_either(
      owner: rival.client,
      outsiders: [work.kea.client],
      () => earn(work, rival, "12.00", "x"),
      () => earn(work, rival, "99.00", "y"),
    )

    // The rival has these references in one world only.
    _ = work.deliver(work.kea, work_of("x", 3))
  })
}

fn earn(work: Fieldwork, contractor: Person, rate: Str, interviewer: Str) -> Reply {
  _ = scenes.add_contract(work.survey, contractor, rate)
  reply = work.try_deliver(contractor.client, work_of(interviewer, 3))
  work.record_rest(reply.int_at("batches.0.id"), "verified")
  reply
}
