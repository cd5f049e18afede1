import json
import keys
import server/scenarios { Reply }
import ./scenes { add_person, manager, order_survey, with_server }

with scenarios
with keys.Keys, KeyChecks = scenes.test_keys()

const one_quota: Str = `"quotas":[{"region":"Otago","household_type":"single","target":2}]`

fn order_with(fields: Str) -> Reply {
  manager().post("/surveys", `{"name":"Housing",` + "{fields},{one_quota}}")
}

test "a survey opens at once and has the usual plan, unless it says otherwise" {
  with_server(() => {
    id = order_with(`"closes_at":"2027-04-01T17:00:00+13:00"`).int_at("id")
    survey = manager().get("/surveys/{id}")
    expect survey.text_at("opens_at").starts_with("2027-03-01T09:00")
    expect survey.text_at("closes_at").starts_with("2027-04-01T04:00:00")
    expect survey.json_at("plan")
      == `{"sample_percent":10,"min_sample":3,"reject_at":2,"clear_after":30}`

    strict = order_with(`"closes_at":"2027-04-01T00:00:00Z","plan":{"reject_at":1}`)
    expect strict.json_at("plan")
      == `{"sample_percent":10,"min_sample":3,"reject_at":1,"clear_after":30}`
    expect manager().get("/surveys").int_at("items.size") == 2
    expect manager().get("/surveys/99").status() == 404
  })
}

test "a plan keeps any clear_after from 1 to 5,000" {
  with_server(() => {
    for clear_after in [1, 5000] {
      plan = json.object().put("clear_after", clear_after).finish()
      id = order_with(`"closes_at":"2027-04-01T00:00:00Z","plan":` + plan).int_at("id")
      expect manager().get("/surveys/{id}").int_at("plan.clear_after") == clear_after
    }
  })
}

test "a survey with bad dates, a bad plan or bad quotas is refused" {
  with_server(() => {
    for fields in [
      `"opens_at":"2027-01-01T00:00:00Z","closes_at":"2027-02-01T00:00:00Z"`,
      `"opens_at":"2027-04-01T00:00:00Z","closes_at":"2027-04-01T00:00:00Z"`,
      `"opens_at":"2027-04-01T00:00:00Z","closes_at":"2027-04-01T00:00:00.0000001Z"`,
      `"closes_at":"2027-04-01T00:00:00Z","plan":{"sample_percent":0}`,
      `"closes_at":"2027-04-01T00:00:00Z","plan":{"min_sample":1}`,
      `"closes_at":"2027-04-01T00:00:00Z","plan":{"clear_after":0}`,
      `"closes_at":"2027-04-01T00:00:00Z","plan":{"clear_after":5001}`,
    ] {
      expect order_with(fields).status() == 400
    }

    expect order_survey([]).status() == 400
    expect order_survey([("Otago", 0)]).status() == 400
    expect order_survey([("Otago", 1), ("OTAGO ", 2)]).text_at("field") == "quotas[1]"
    expect manager().get("/surveys").int_at("items.size") == 0
  })
}

test "the most distant dates read back" {
  with_server(() => {
    added = order_with(`"opens_at":"0001-01-01T00:00:00Z","closes_at":"9999-12-31T23:59:59Z"`)
    expect manager().get("/surveys/{added.int_at("id")}").body == added.body
  })
}

test "only a manager orders a survey" {
  with_server(() => {
    for role in ["contractor", "checker"] {
      body = `{"name":"Housing","closes_at":"2027-04-01T00:00:00Z",` + "{one_quota}}"
      expect add_person(role, role).client.post("/surveys", body).status() == 403
    }
  })
}
