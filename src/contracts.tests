import keys
import server/scenarios
import ./scenes {
  add_person, manager, order_survey, quota_of, start_fieldwork, with_server, work_of,
}

with scenarios
with keys.Keys, KeyChecks = scenes.test_keys()

test "a contractor gets one contract for a survey, at a rate in whole cents" {
  with_server(() => {
    (survey, kea) =
      (order_survey([quota_of("Otago", 2)]).int_at("id"), add_person("kea", "contractor"))
    for rate in ["0", "-1", "10000.01", "42.505"] {
      expect scenes.add_contract(survey, kea, rate).status() == 400
    }

    expect scenes.add_contract(99, kea).status() == 404
    expect scenes.add_contract(survey, add_person("cho", "checker")).status() == 400
    expect scenes.add_contract(survey, kea, "42.5").body == `{"contractor_id":2,"rate":42.50}`
    expect scenes.add_contract(survey, kea, "50").text_at("code") == "has_contract"
  })
}

test "a contract is with a contractor who exists, and pays any rate from $0.01 to $10,000" {
  with_server(() => {
    work = start_fieldwork().in_new_survey([quota_of("Otago", 20)])
    nobody = scenes.add_contract(work.survey, scenes.Person { ..copy work.kea, id: 999_999 })
    expect nobody.status() == 400 and nobody.text_at("field") == "contractor_id"
    expect scenes.add_contract(work.survey, work.kea, "0.01").status() == 201
    expect scenes.add_contract(work.survey, work.tui, "10000").status() == 201

    work.record_rest(work.deliver(work.kea, work_of("a", 3)), "verified")
    payables = manager().get("/surveys/{work.survey}/payables")
    expect work.total_owed() == "0.03"
    expect payables.json_at("contractors.0")
      == `{"contractor_id":2,"rate":0.01,"interviews":3,"amount":0.03}`
    expect payables.json_at("contractors.1")
      == `{"contractor_id":3,"rate":10000.00,"interviews":0,"amount":0.00}`
  })
}

test "a contractor sees only the surveys they work on, and not the sampling plan" {
  with_server(() => {
    (kea, cho) = (add_person("kea", "contractor"), add_person("cho", "checker"))
    (ours, other) = (
      order_survey([quota_of("Otago", 2)]).int_at("id"),
      order_survey([quota_of("Otago", 2)]).int_at("id"),
    )
    _ = scenes.add_contract(ours, kea)

    expect kea.client.get("/surveys").int_at("items.size") == 1
    expect kea.client.get("/surveys/{other}").status() == 404
    expect kea.client.get("/surveys/{ours}").text_at("name") == "Housing"
    for path in ["/surveys", "/surveys/{ours}"] {
      expect not kea.client.get(path).contains("plan")
      expect cho.client.get(path).contains("plan") and manager().get(path).contains("plan")
    }

    own_terms = `{"contractor_id":2,"rate":9000}`
    expect kea.client.post("/surveys/{other}/contracts", own_terms).status() == 403
  })
}
