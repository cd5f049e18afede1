import keys
import server/scenarios
import ./scenes { batch_of, manager, quota_of, start_fieldwork, with_server, work_of }

with scenarios
with keys.Keys, KeyChecks = scenes.test_keys()

test "an interview is payable once its batch passes and it holds a place" {
  with_server(() => {
    work = start_fieldwork([quota_of("Otago", 4)])
    _ = work.deliver(work.kea, work_of("a", 2) + work_of("b", 1))
    id = work.deliver(work.tui, work_of("c", 3))
    expect work.total_owed() == "0.00"

    work.record_rest(id, "verified")
    expect work.total_owed() == "55.50"  // c2 and c3 are surplus.
    listed = work.tui.client.get("/batches/{id}/interviews")
    expect listed.json_at("items.0.is_payable") == "true"
    expect listed.json_at("items.1.is_payable") == "false"

    work.record_rest(batch_of("b"), "failed")
    expect work.total_owed() == "111.00"  // c2 has moved up.

    work.record_rest(batch_of("a"), "verified")
    payables = manager().get("/surveys/{work.survey}/payables")
    expect payables.json_at("total") == "191.00" and payables.text_at("currency") == "NZD"
    expect payables.json_at("contractors.0")
      == `{"contractor_id":2,"rate":40.00,"interviews":2,"amount":80.00}`
    expect payables.json_at("contractors.1")
      == `{"contractor_id":3,"rate":55.50,"interviews":2,"amount":111.00}`
  })
}

test "an interview that failed its check isn't paid for, though its batch passed" {
  with_server(() => {
    work = start_fieldwork([quota_of("Otago", 9)])
    a = work.deliver(work.kea, work_of("a", 9))
    _ = work.record(work.open_checks()[0], "failed")
    work.record_rest(a, "verified")
    expect work.total_owed() == "320.00"
  })
}

test "a contractor sees only what they're owed for this survey, and a checker sees nothing" {
  with_server(() => {
    work = start_fieldwork([quota_of("Otago", 9)])
    other = work.in_new_survey([quota_of("Otago", 9)])
    _ = scenes.add_contract(other.survey, work.kea, "99.00")
    for (fieldwork, contractor) in [(work, work.kea), (other, work.kea), (work, work.tui)] {
      fieldwork.record_rest(fieldwork.deliver(contractor, work_of("a", 1)), "verified")
    }

    path = "/surveys/{work.survey}/payables"
    own = work.kea.client.get(path)
    expect own.json_at("total") == "40.00" and own.int_at("contractors.size") == 1
    expect work.checker.client.get(path).status() == 403
    expect work.tui.client.get("/surveys/{other.survey}/payables").status() == 404
  })
}
