import keys
import server/scenarios
import ./scenes { Fieldwork, batch_of, manager, quota_of, start_fieldwork, with_server, work_of }

with scenarios
with keys.Keys, KeyChecks = scenes.test_keys()

test "what's due grows evenly, and is rounded up" {
  start = Moment.epoch()
  period = Period { opens_at: start, closes_at: start + 100h }
  for (target, after, due) in [(10, 0h, 0), (10, 1us, 1), (10, 50h, 5), (10, 51h, 6), (1, 1h, 1)] {
    expect period.due(target, start + after) == due
  }

  expect period.due(10, start - 1h) == 0 and period.due(10, start + 200h) == 10

  ages = Period { opens_at: start, closes_at: start + 24h * 365 * 8000 }
  expect ages.due(100_000, start + 24h * 365 * 4000) == 50_000
}

fn outlooks(work: Fieldwork, query: Str = "") -> Text {
  reply = manager().get("/surveys/{work.survey}/progress{query}")
  List
    .filled_by(reply.int_at("quotas.size"), at => {
      "{reply.text_at("quotas.{at}.region")}={reply.text_at("quotas.{at}.outlook")}"
    })
    .join(" ")
}

test "a quota's outlook follows its deliveries, its checks and the time that's left" {
  with_server(() => {
    work = start_fieldwork([quota_of("A", 2), quota_of("B", 4), quota_of("C", 2), quota_of("D", 4)])
    interviews =
      work_of("a", 2, "A") + work_of("b", 2, "B") + work_of("c", 2, "C") + work_of("d", 1, "D")
    _ = work.deliver(work.kea, interviews)
    for interviewer in ["a", "b"] { work.record_rest(batch_of(interviewer), "verified") }

    scenes.skip(100h)  // Fieldwork lasts 240 hours.
    expect outlooks(work) == "A=secure B=on_track C=needs_checks D=behind"
    expect outlooks(work, "?at_risk=true") == "C=needs_checks D=behind"

    scenes.skip(100h)
    expect outlooks(work) == "A=secure B=behind C=needs_checks D=behind"

    scenes.skip(100h)
    expect outlooks(work) == "A=secure B=missed C=needs_checks D=missed"
    work.record_rest(batch_of("c"), "verified")
    expect outlooks(work, "?at_risk=false") == "A=secure C=secure"
  })
}

test "a failed interview isn't counted on, and a surplus one that has passed is" {
  with_server(() => {
    work = start_fieldwork([quota_of("Otago", 3), quota_of("Nelson", 1)])
    _ = work.deliver(work.kea, work_of("a", 4) + work_of("b", 3))
    _ = work.record(work.open_checks_in(batch_of("a"))[0], "failed")
    work.record_rest(batch_of("b"), "verified")

    reply = manager().get("/surveys/{work.survey}/progress")
    counts = ["open", "surplus", "passed", "checking"]
    expect counts.map(name => reply.int_at("quotas.0.{name}")) == [0, 4, 3, 3]
    expect counts.map(name => reply.int_at("quotas.1.{name}")) == [1, 0, 0, 0]
    expect reply.text_at("quotas.0.outlook") == "secure"
  })
}

test "only a manager sees progress" {
  with_server(() => {
    work = start_fieldwork([quota_of("Otago", 3)])
    for person in [work.kea, work.checker] {
      expect person.client.get("/surveys/{work.survey}/progress").status() == 403
    }
  })
}
