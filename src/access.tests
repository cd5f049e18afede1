// These tests find the routes by themselves, so they cover any that are added later.
import keys
import server/access_test { Customer }
import server/request_search
import server/scenarios
import server/test_db
import server/two_worlds
import ./scenes { Fieldwork, add_person, deliver, manager, start_fieldwork, with_server, work_of }

with scenarios
with keys.Keys, KeyChecks = scenes.test_keys()

// A contractor with a batch that has passed, one that's been rejected and one that's being checked.
fn set_up_contractor(name: Str) -> Customer {
  (contractor, checker) = (add_person(name, "contractor"), add_person("office", "checker"))
  survey = scenes.order_survey([("Otago", 3), ("{name} region", 1)], name: name).int_at("id")
  _ = scenes.add_contract(survey, contractor)
  interviews = work_of("{name}-a", 2) + work_of("{name}-b", 2) + work_of("{name}-c", 4)
  batch = deliver(contractor.client, survey, interviews).int_at("batches.0.id")

  work = Fieldwork { survey, kea: contractor, tui: contractor, checker }
  work.record_all("{name}-a", "verified")
  work.record_all("{name}-b", "failed")
  for path in [
    "/surveys/{survey}/batches",
    "/batches/{batch}/interviews",
    "/batches/{batch}/sample",
  ] {
    next = contractor.client.get("{path}?limit=1").text_at("next")
    _ = contractor.client.get("{path}?after={next}")
  }

  Customer {
    people: [contractor.client],
    staff: [manager(), checker.client],
    staff_only: [
      "/accounts/*", "/checks/*", "POST /surveys", "/surveys/:id/contracts",
      "/surveys/:id/progress",
    ],
    refused: [(checker.client, "POST DELETE /*"), (checker.client, "/surveys/:id/payables")],
    never_changes: [
      ([contractor.client], "select * from contract"),
      ([contractor.client], "select * from spot_check where state <> 'open'"),
    ],
  }
}

test "each route keeps contractors apart" {
  set_time_limit(5m)
  access_test.run(with_server, set_up_contractor, read_rows: test_db.rows)
}

test "no request breaks a rule or gets a 500" (seed: request_search.Seed) {
  set_time_limit(5m)
  request_search.run(with_server, seed, set_up_contractor, requests: 200)
}

test "a contractor can't tell what a check found, or that the sample was widened" {
  set_time_limit(5m)
  two_worlds.run(with_server, worlds => {
    work = start_fieldwork([("Otago", 9)])
    _ = deliver(work.kea.client, work.survey, work_of("a", 9))
    _ = deliver(work.tui.client, work.survey, work_of("b", 1))
    check = work.open_checks()[0]
    _ = worlds.secretly_either(
      owner: work.checker.client,
      outsiders: [work.kea.client, work.tui.client],
      () => work.record(check, "verified"),
      () => work.record(check, "failed"),
    )
  })
}

test "a contractor can't tell that an interview has been checked" {
  set_time_limit(5m)
  two_worlds.run(with_server, worlds => {
    work = start_fieldwork([("Otago", 9)])
    _ = deliver(work.kea.client, work.survey, work_of("a", 9))
    check = work.open_checks()[0]
    _ = worlds.secretly(
      owner: work.checker.client,
      outsiders: [work.kea.client],
      () => work.record(check, "verified"),
    )
  })
}
