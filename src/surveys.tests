import json
import keys
import time
import server/scenarios { Reply }
import server/test_db
import ./database
import ./main
import ./scenes {
  Fieldwork, add_person, manager, order_survey, quota_of, start_fieldwork, with_server, work_of,
}

with scenarios
with keys.Keys, KeyChecks = scenes.test_keys()

const one_quota: Str = `"quotas":[{"region":"Otago","household_type":"single","target":2}]`

fn order_with(fields: Str) -> Reply {
  manager().post("/surveys", `{"name":"Housing",` + "{fields},{one_quota}}")
}

test "a survey opens at once and has the usual plan, unless it says otherwise" {
  with_server(() => {
    id = order_with(`"closes_at":"2027-04-01T17:00:00+13:00"`).int_at("id")
    survey = manager().get("/surveys/{id}")
    expect survey.text_at("opens_at").starts_with("2027-03-01T09:00")
    expect survey.text_at("closes_at").starts_with("2027-04-01T04:00:00")
    expect survey.json_at("plan")
      == `{"sample_percent":10,"min_sample":3,"reject_at":2,"clear_after":30}`

    strict = order_with(`"closes_at":"2027-04-01T00:00:00Z","plan":{"reject_at":1}`)
    expect strict.json_at("plan")
      == `{"sample_percent":10,"min_sample":3,"reject_at":1,"clear_after":30}`
    expect manager().get("/surveys").int_at("items.size") == 2
    expect manager().get("/surveys/99").status() == 404
  })
}

test "a plan keeps any clear_after from 1 to 5,000" {
  with_server(() => {
    for clear_after in [1, 5000] {
      plan = json.object().put("clear_after", clear_after).finish()
      id = order_with(`"closes_at":"2027-04-01T00:00:00Z","plan":` + plan).int_at("id")
      expect manager().get("/surveys/{id}").int_at("plan.clear_after") == clear_after
    }
  })
}

test "a survey with bad dates, a bad plan or bad quotas is refused" {
  with_server(() => {
    for fields in [
      `"opens_at":"2027-01-01T00:00:00Z","closes_at":"2027-02-01T00:00:00Z"`,
      `"opens_at":"2027-04-01T00:00:00Z","closes_at":"2027-04-01T00:00:00Z"`,
      `"opens_at":"2027-04-01T00:00:00Z","closes_at":"2027-04-01T00:00:00.0000001Z"`,
      `"closes_at":"2027-04-01T00:00:00Z","plan":{"sample_percent":0}`,
      `"closes_at":"2027-04-01T00:00:00Z","plan":{"min_sample":1}`,
      `"closes_at":"2027-04-01T00:00:00Z","plan":{"clear_after":0}`,
      `"closes_at":"2027-04-01T00:00:00Z","plan":{"clear_after":5001}`,
    ] {
      expect order_with(fields).status() == 400
    }

    expect order_survey([]).status() == 400
    expect order_survey([quota_of("Otago", 0)]).status() == 400
    expect order_survey([quota_of("Otago", 1), quota_of("OTAGO ", 2)]).text_at("field")
      == "quotas[1]"
    expect manager().get("/surveys").int_at("items.size") == 0
  })
}

test "the most distant dates read back" {
  with_server(() => {
    added = order_with(`"opens_at":"0001-01-01T00:00:00Z","closes_at":"9999-12-31T23:59:59Z"`)
    expect manager().get("/surveys/{added.int_at("id")}").body == added.body
  })
}

test "a date is refused if its year in UTC is outside 1 to 9999" {
  with_server(() => {
    late = order_with(`"closes_at":"9999-12-31T23:59:59-05:00"`)
    expect late.status() == 400 and late.text_at("field") == "closes_at"
    early = order_with(`"opens_at":"0001-01-01T00:00:00+13:00","closes_at":"2027-04-01T00:00:00Z"`)
    expect early.status() == 400 and early.text_at("field") == "opens_at"

    id = order_with(`"closes_at":"9999-12-31T23:59:59Z"`).int_at("id")
    expect manager().get("/surveys/{id}").text_at("closes_at") == "9999-12-31T23:59:59.000Z"
  })
}

// These zones put each date on both sides of its edge, by as little and as much as they can.
test "a date near either end of time is refused by name, or comes back in a form that's readable" {
  (field, written) = each(
    ("opens_at", "0000-01-01T00:00:00"),
    ("opens_at", "0000-12-31T23:59:59.999999"),
    ("opens_at", "0001-01-01T00:00:00"),
    ("closes_at", "9999-12-31T00:01:00"),
    ("closes_at", "9999-12-31T23:59:59.999999"),
  )

  with_server(() => {
    for (zone, minutes) in [
      ("-23:59", -1439),
      ("-00:01", -1),
      ("Z", 0),
      ("+00:01", 1),
      ("+23:59", 1439),
    ] {
      in_utc = (time.parse("{written}Z") else panic("it's a time")) - 1m * minutes
      other = if field == "opens_at" { `,"closes_at":"2027-04-01T00:00:00Z"` } else { "" }
      reply = order_with("\"{field}\":\"{written}{zone}\"{other}")
      if "{in_utc}".cut('-').0.to_u64() is some(year) and 1 <= year <= 9999 {
        expect reply.status() == 201 and reply.text_at(field) == time.format(in_utc)
      } else {
        expect reply.status() == 400 and reply.text_at("field") == field
      }
    }
  })
}

test "a survey that was stored with such dates still opens, and takes deliveries" {
  stored: Sql = """
    insert into survey (name, opens_at, closes_at, sample_percent, min_sample, reject_at)
      values ('Housing', '0001-01-01 00:00:00+13', '9999-12-31 23:59:59-05', 10, 3, 2);
    insert into quota (survey_id, region, household_type, target) values (1, 'Otago', 'single', 2)
    """

  test_db.run(main.main, database.Migrations.steps, inserts: [stored], () => {
    expect manager().get("/surveys").text_at("items.0.closes_at") == "+010000-01-01T04:59:59.000Z"
    expect manager().get("/surveys/1").text_at("opens_at") == "0000-12-31T11:00:00.000Z"
    work = Fieldwork { ..start_fieldwork(), survey: 1 }
    expect scenes.add_contract(1, work.kea).status() == 201
    _ = work.deliver(work.kea, work_of("a", 1))
    expect manager().get("/surveys/1/progress").status() == 200
  })
}

test "only a manager orders a survey" {
  with_server(() => {
    for role in ["contractor", "checker"] {
      body = `{"name":"Housing","closes_at":"2027-04-01T00:00:00Z",` + "{one_quota}}"
      expect add_person(role, role).client.post("/surveys", body).status() == 403
    }
  })
}
