// Helpers for the tests that run the real server beside an empty database, on a simulated network
// and clock. The clock starts on 2027-03-01, just after 09:00 UTC.
import json { Json }
import keys { FakeKeys }
import server/db { Schema }
import server/scenarios { Reply, TestClient, as_user }
import server/test_db
import ./database
import ./main
import ./sampling { Plan }

const admin_token: Str = "the admin's token for tests"

// The test database accepts any client, so its password is empty.
pub fn test_keys() -> FakeKeys {
  FakeKeys.with_keys([("DATABASE_URL", "".bytes), ("ADMIN_TOKEN", admin_token.bytes)])
}

pub fn with_server(scene: fn()) { test_db.run(main.main, database.Migrations.steps, scene) }

fn with_token(name: Str, token: Str) -> TestClient {
  as_user(name).with_header("authorization", "Bearer {token}")
}

pub fn manager() -> TestClient { with_token("admin", admin_token) }

pub data Person { id: Int, client: TestClient }

pub fn add_person(name: Str, role: Str) -> Person {
  body = json.object().put("name", name).put("role", role).finish()
  id = manager().post("/accounts", body).int_at("id")
  token = manager().post("/accounts/{id}/token", "").text_at("token")
  Person { id, client: with_token(name, token) }
}

data Quota is Json { region: Text, household_type: Text, target: Int }

// Orders a survey that closes in ten days, with a quota of single-person households for each
// region.
pub fn order_survey(targets: [(Str, Int)], plan: Plan = Plan {}, name: Str = "Housing") -> Reply {
  quotas = targets.map(((region, target)) => Quota { region, household_type: "single", target })
  body = json.object()
    .put("name", name)
    .put("closes_at", Clock.now() + 240h)
    .put("plan", plan)
    .put("quotas", quotas)
  manager().post("/surveys", body.finish())
}

pub fn add_contract(survey: Int, contractor: Person, rate: Str = "40.00") -> Reply {
  body = "\{\"contractor_id\":{contractor.id},\"rate\":{rate}}"
  manager().post("/surveys/{survey}/contracts", body)
}
