import keys
import server/scenarios
import ./scenes { Fieldwork, deliver, manager, start_fieldwork, with_server, work_of }

with scenarios
with keys.Keys, KeyChecks = scenes.test_keys()

test "each interviewer's work is sampled, surplus or not" {
  with_server(() => {
    work = start_fieldwork([("Otago", 1)])
    _ = deliver(work.kea.client, work.survey, work_of("a", 41) + work_of("b", 9) + work_of("c", 2))

    open = work.open_checks()
    expect open.all(check => check.reference.starts_with(check.interviewer))
    for (interviewer, expected) in [("a", 5), ("b", 3), ("c", 2)] {
      expect open.count(check => check.interviewer == interviewer) == expected
    }

    expect work.checker.client.get("/checks?survey_id={work.survey}").int_at("items.size") == 10
    expect work.checker.client.get("/checks?survey_id=99").int_at("items.size") == 0
  })
}

test "the same delivery to two surveys gets different samples" {
  with_server(() => {
    work = start_fieldwork([("Otago", 1)])
    other = scenes.order_survey([("Otago", 1)]).int_at("id")
    _ = scenes.add_contract(other, work.kea)
    for survey in [work.survey, other] { _ = deliver(work.kea.client, survey, work_of("a", 100)) }

    drawn = work.open_checks().map(check => check.reference)
    expect drawn.size == 20 and drawn[..10] != drawn[10..]
  })
}

test "the office sees a sample that's being checked, and no contractor does" {
  with_server(() => {
    work = start_fieldwork([("Otago", 9)])
    id = deliver(work.kea.client, work.survey, work_of("a", 9)).int_at("batches.0.id")

    path = "/batches/{id}/sample"
    expect manager().get(path).int_at("items.size") == 3
    expect work.checker.client.get(path).text_at("items.0.state") == "open"
    expect work.kea.client.get(path).text_at("code") == "sample_hidden"
    expect work.tui.client.get(path).status() == 404
    expect work.kea.client.get("/checks").status() == 403
  })
}
