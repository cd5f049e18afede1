// Helpers for the tests that run the real server beside an empty database, on a simulated network
// and clock. The clock starts on 2027-03-01, just after 09:00 UTC. A scene usually goes:
//
//     with_server(() => {
//       work = start_fieldwork([quota_of("Otago", 9)])
//       batch = work.deliver(work.kea, work_of("a", 9))
//       expect work.record_in(batch, [(3, "verified")]) == "passed"
//       expect work.total_owed() == "360.00"
//     })
import json { Json }
import keys { FakeKeys }
import sql
import tasks
import server/db { Schema }
import server/scenarios { Reply, TestClient, as_user }
import server/test_db
import ./database
import ./main
import ./sampling { Plan }

// ## The server and its clock

const admin_token: Str = "the admin's token for tests"

// The test database accepts any client, so its password is empty.
pub fn test_keys() -> FakeKeys {
  FakeKeys.with_keys([("DATABASE_URL", "".bytes), ("ADMIN_TOKEN", admin_token.bytes)])
}

pub fn with_server(scene: fn()) { test_db.run(main.main, database.Migrations.steps, scene) }

// Time passes quickest while the server is off.
pub fn skip(time: Duration) {
  scenarios.kill()
  scenarios.wait(time)
  scenarios.start([])
}

const wait_at_batches: [Sql] = [
  """
    create function wait_for_test() returns trigger language plpgsql
    as 'begin perform pg_advisory_xact_lock_shared(1); return null; end'
    """,
  "create trigger waits before insert or update on batch execute function wait_for_test()",
]

// Stands in for slow work, such as a large watch. Until `time` has passed, a request that changes
// any batch stops there, and keeps its connection and all of its locks.
pub fn hold_batches(time: Duration) {
  with db.Pool = db.new_pool(), db.Db = test_db.of_scene() {
    {
      for statement in wait_at_batches { _ = db.execute(db.unchecked(statement)) }
      var nothing = ()
      db.long_snapshot(edit nothing, (tx, _) => {
        _ = tx.one<Int>("select 1 from pg_advisory_xact_lock(1)")
        _ = tasks.sleep(time)
      })
    } catch e {
      panic("the batches can't be held: {e}")
    }
  }
}

pub fn after<R: Owned>(time: Duration, step: fn() -> R) -> R {
  _ = tasks.sleep(time)
  step()
}

// ## People

pub fn with_token(name: Str, token: Str) -> TestClient {
  as_user(name).with_header("authorization", "Bearer {token}")
}

pub fn manager() -> TestClient { with_token("admin", admin_token) }

pub data Person { id: Int, client: TestClient }

pub fn add_person(name: Str, role: Str) -> Person {
  body = json.object().put("name", name).put("role", role).finish()
  sign_in(manager().post("/accounts", body).int_at("id"), name)
}

// Issues a token for an account that's already there.
pub fn sign_in(id: Int, name: Str) -> Person {
  token = manager().post("/accounts/{id}/token", "").text_at("token")
  Person { id, client: with_token(name, token) }
}

// ## Starting fieldwork

pub data Quota is Json { region: Text, household_type: Text, target: Int }

pub fn quota_of(region: Str, target: Int, household_type: Str = "single") -> Quota {
  Quota { region, household_type, target }
}

pub data Dates { opens_at: Moment, closes_at: Moment }

// Without `dates`, the survey opens at once and closes in ten days.
pub fn order_survey(
  quotas: [Quota],
  plan: Plan = Plan {},
  dates: Dates? = none,
  name: Str = "Housing",
) -> Reply {
  var body = json.object().put("name", name).put("plan", plan).put("quotas", quotas)
  body = match dates {
    some(given) => body.put("opens_at", given.opens_at).put("closes_at", given.closes_at)
    none => body.put("closes_at", Clock.now() + 240h)
  }

  manager().post("/surveys", body.finish())
}

pub fn add_contract(survey: Int, contractor: Person, rate: Str = "40.00") -> Reply {
  body = "\{\"contractor_id\":{contractor.id},\"rate\":{rate}}"
  manager().post("/surveys/{survey}/contracts", body)
}

pub data Fieldwork { survey: Int, kea: Person, tui: Person, checker: Person }

// Orders a survey, and adds a checker and two contractors, Kea and Tui. Kea's rate is $40.00. Tui's
// usually differs, so that a total shows who was paid.
pub fn start_fieldwork(
  quotas: [Quota] = [quota_of("Otago", 20)],
  plan: Plan = Plan {},
  dates: Dates? = none,
  tui_rate: Str = "55.50",
) -> Fieldwork {
  survey = order_survey(quotas, plan, dates).int_at("id")
  (kea, tui) = (add_person("kea", "contractor"), add_person("tui", "contractor"))
  expect add_contract(survey, kea, "40.00").status() == 201
  expect add_contract(survey, tui, tui_rate).status() == 201
  Fieldwork { survey, kea, tui, checker: add_person("cho", "checker") }
}

// The same people in another survey, for which nobody has a contract yet.
pub fn Fieldwork.in_new_survey(self, quotas: [Quota]) -> Fieldwork {
  Fieldwork { ..copy self, survey: order_survey(quotas).int_at("id") }
}

// ## Delivering

pub data Interview is Json {
  reference: Text,
  interviewer: Text = "i1",
  region: Text = "Otago",
  household_type: Text = "single",
}

// Returns interviews whose references are the interviewer's code and a number, as in a1 and a2.
// For someone who has delivered before, `first` says where their numbers go on from.
pub fn work_of(
  interviewer: Str,
  count: Size,
  region: Str = "Otago",
  household_type: Str = "single",
  first: Size = 1,
) -> List<Interview> {
  List.filled_by(count, at => Interview {
    reference: "{interviewer}{first + at}",
    interviewer,
    region,
    household_type,
  })
}

// Delivers work that has to be taken, and returns the id of its first batch.
pub fn Fieldwork.deliver(self, contractor: Person, interviews: [Interview]) -> Int {
  reply = @try_deliver(contractor.client, interviews)
  expect reply.status() == 201
  reply.int_at("batches.0.id")
}

// For a test of the reply itself, or of a client with its own headers or timing.
pub fn Fieldwork.try_deliver(self, client: TestClient, interviews: [Interview]) -> Reply {
  client.post("/surveys/{@survey}/batches", json.object().put("interviews", interviews).finish())
}

// Returns the id of the latest batch whose interviewer is spelled like this.
pub fn batch_of(interviewer: Str) -> Int {
  rows = test_db.rows("select id from batch where interviewer = {interviewer} order by id desc")
  rows[0][0]?.to_int() else panic("an id is a number")
}

// ## Checking and watching

pub data OpenCheck is Json {
  interview_id: Int,
  batch_id: Int,
  contractor_id: Int,
  reference: Text,
  interviewer: Text,
}

pub fn Fieldwork.open_checks(self) -> List<OpenCheck> {
  json.decode<List<OpenCheck>>(@checker.client.get("/checks").json_at("items")) catch e {
    panic("the checks can't be read: {e}")
  }
}

pub fn Fieldwork.open_checks_in(self, batch: Int) -> List<OpenCheck> {
  @open_checks().filter(check => check.batch_id == batch)
}

pub fn Fieldwork.record(self, check: OpenCheck, state: Str) -> Reply {
  @checker.client.put("/checks/{check.interview_id}", json.object().put("state", state).finish())
}

// Records so many of each finding for a batch's open checks, in order, and returns the batch's
// status after the last.
pub fn Fieldwork.record_in(self, batch: Int, findings: [(Size, Str)]) -> Text {
  var status: Text? = none
  for (count, state) in findings {
    for _ in 0..count {
      reply = @record(@open_checks_in(batch)[0], state)
      expect reply.status() == 200
      status = reply.text_at("batch_status")
    }
  }

  stored = manager().get("/batches/{batch}").text_at("status")
  expect status == stored
  stored
}

// Records the same finding for each of a batch's checks, until it's decided.
pub fn Fieldwork.record_rest(self, batch: Int, state: Str) {
  while @open_checks_in(batch).first() is some(check) {
    expect @record(check, state).status() == 200
  }
}

pub fn Fieldwork.watch(
  self,
  contractor: Person,
  interviewer: Str,
  client: TestClient = manager(),
) -> Reply {
  body = json.object().put("contractor_id", contractor.id).put("interviewer", interviewer)
  client.post("/surveys/{@survey}/watches", body.finish())
}

// ## Reading what has happened

// Returns the references of the interviews with this standing, in the order of delivery. They're
// from every survey, unless one is given.
pub fn references(standing: Str, survey: Int? = none) -> Text {
  test_db.rows("select reference, standing, survey_id from interview order by id")
    .filter(cells => cells[1] == standing and (survey is none or cells[2]?.to_int() == survey))
    .map(cells => cells[0] else panic("a reference isn't null"))
    .join(" ")
}

pub fn sample_size(batch: Int) -> Int {
  manager().get("/batches/{batch}/sample").int_at("items.size")
}

// The survey's payable total, as a manager is told it.
pub fn Fieldwork.total_owed(self) -> Text { @total_for(manager()) }

// A contractor's own total, as they're told it.
pub fn Fieldwork.owed_to(self, contractor: Person) -> Text { @total_for(contractor.client) }

fn Fieldwork.total_for(self, client: TestClient) -> Text {
  client.get("/surveys/{@survey}/payables").json_at("total")
}

pub data Line is Json {
  contractor_id: Int,
  interviewer: Text,
  interviews: Int = 0,
  checking: Int = 0,
  passed: Int = 0,
  rejected: Int = 0,
  verified: Int = 0,
  failed: Int = 0,
  unreachable: Int = 0,
  payable_unchecked: Int = 0,
  is_watched: Bool = false,
  still_to_verify: Int = 0,
}

pub data OwnLine is Json {
  contractor_id: Int,
  interviewer: Text,
  interviews: Int = 0,
  checking: Int = 0,
  passed: Int = 0,
  rejected: Int = 0,
  verified: Int = 0,
  failed: Int = 0,
  unreachable: Int = 0,
}

// The first page of a manager's list of interviewers.
pub fn Fieldwork.lines(self, query: Str = "") -> List<Line> { @lines_for<Line>(manager(), query) }

// The first page of a contractor's own list.
pub fn Fieldwork.own_lines(self, contractor: Person, query: Str = "") -> List<OwnLine> {
  @lines_for<OwnLine>(contractor.client, query)
}

// The reply has to have exactly T's fields, in their order.
fn Fieldwork.lines_for<T: Json + Owned>(self, client: TestClient, query: Str) -> List<T> {
  items = client.get("/surveys/{@survey}/interviewers{query}").json_at("items")
  lines = json.decode<List<T>>(items) catch e { panic("the lines can't be read: {e}") }
  expect json.encode(lines) == items
  lines
}
