import keys
import tasks
import server/scenarios { TestClient }
import ./scenes {
  Fieldwork, batch_of, manager, quota_of, references, sample_size, start_fieldwork, with_server,
  work_of,
}

with scenarios
with keys.Keys, KeyChecks = scenes.test_keys()

test "a batch passes with the last check of a clean sample" {
  with_server(() => {
    work = start_fieldwork([quota_of("Otago", 9)])
    id = work.deliver(work.kea, work_of("a", 9))
    statuses =
      work.open_checks().map(check => work.record(check, "verified").text_at("batch_status"))
    expect statuses == ["checking", "checking", "passed"]
    expect work.kea.client.get("/batches/{id}").text_at("status") == "passed"
    expect work.kea.client.get("/batches/{id}/sample").int_at("items.size") == 3
  })
}

test "a failure widens the sample, and if the batch passes, only that interview loses its place" {
  with_server(() => {
    work = start_fieldwork([quota_of("Otago", 9)])
    a = work.deliver(work.kea, work_of("a", 9))
    _ = work.deliver(work.tui, work_of("b", 2))

    bad = work.open_checks_in(a)[0]
    expect work.record(bad, "failed").text_at("batch_status") == "checking"
    expect work.open_checks_in(a).size == 5 and references("rejected") == ""

    work.record_rest(a, "verified")
    expect references("rejected") == bad.reference and references("surplus") == "b2"
  })
}

test "a second failure rejects that interviewer's batch, and not a colleague's" {
  with_server(() => {
    work = start_fieldwork([quota_of("Otago", 9)])
    id = work.deliver(work.kea, work_of("a", 5) + work_of("b", 2))
    sample = work.open_checks_in(batch_of("a"))
    expect work.record(sample[0], "failed").text_at("batch_status") == "checking"
    expect work.record(sample[1], "failed").text_at("batch_status") == "rejected"
    expect references("rejected") == "a1 a2 a3 a4 a5" and references("placed") == "b1 b2"

    // The rest of the sample is withdrawn. It was never checked, so the contractor isn't shown it.
    expect work.open_checks_in(batch_of("a")).is_empty()
      and work.open_checks_in(batch_of("b")).size == 2
    expect work.record(sample[2], "verified").text_at("code") == "withdrawn"
    expect manager().get("/batches/{id}/sample").int_at("items.size") == 5
    expect work.kea.client.get("/batches/{id}/sample").int_at("items.size") == 2

    again = work.try_deliver(work.kea.client, work_of("a", 1))
    expect again.text_at("code") == "repeated_reference"
  })
}

test "a rejected interview's place goes to the earliest eligible surplus, or else reopens" {
  with_server(() => {
    work = start_fieldwork([quota_of("Otago", 2), quota_of("Nelson", 1)])
    _ = work.deliver(work.kea, work_of("a", 3) + work_of("n", 2, "Nelson"))
    _ = work.deliver(work.tui, work_of("b", 1) + work_of("c", 1))
    d = work.deliver(work.kea, work_of("d", 2))
    work.record_rest(batch_of("b"), "failed")
    work.record_rest(d, "verified")

    // a3 falls with its batch, n2 is for another quota, and b1 has been rejected.
    work.record_rest(batch_of("a"), "failed")
    expect references("placed") == "n1 c1 d1" and references("surplus") == "n2 d2"

    work.record_rest(batch_of("n"), "failed")
    quotas = manager().get("/surveys/{work.survey}/quotas")
    expect quotas.int_at("quotas.0.open") == 0 and quotas.int_at("quotas.1.open") == 1

    _ = work.deliver(work.tui, work_of("e", 1, "Nelson"))
    expect references("placed") == "c1 d1 e1"
  })
}

test "a result can be repeated but not changed, and only a checker records one" {
  with_server(() => {
    work = start_fieldwork([quota_of("Otago", 9)])
    _ = work.deliver(work.kea, work_of("a", 20))
    check = work.open_checks()[0]

    // A contractor gets the same answer whether or not an interview is in the sample.
    for id in 1..=20 {
      expect work.kea.client.put("/checks/{id}", `{"state":"verified"}`).status() == 403
    }

    expect manager().put("/checks/{check.interview_id}", `{"state":"verified"}`).status() == 403
    expect work.record(check, "withdrawn").status() == 400
    expect work.record(check, "failed").status() == 200
      and work.record(check, "failed").status() == 200
    expect work.record(check, "verified").text_at("code") == "already_checked"
    expect work.open_checks().size == 5

    statuses = List.filled_by(20, at => {
      work.checker.client.put("/checks/{at + 1}", `{"state":"verified"}`).status()
    })

    expect statuses.count(status => status == 404) == 14  // These aren't in the sample.
  })
}

test "checking goes on after fieldwork closes" {
  with_server(() => {
    work = start_fieldwork([quota_of("Otago", 1)])
    _ = work.deliver(work.kea, work_of("a", 1) + work_of("b", 1))
    scenes.skip(241h)
    work.record_rest(batch_of("a"), "failed")
    expect references("placed") == "b1"
  })
}

test "results that arrive at once decide a batch once, while another delivery comes in" {
  with_server(() => {
    work = start_fieldwork([quota_of("Otago", 3)])
    _ = work.deliver(work.kea, work_of("a", 3) + work_of("b", 1))
    sample = work.open_checks_in(batch_of("a"))
    statuses = tasks.map_index(4, at => {
      if at == 3 {
        return work.try_deliver(work.tui.client, work_of("c", 3)).status()
      }

      work.record(sample[at], "failed").status()
    })

    expect statuses.sorted() == [200, 200, 201, 409]
    expect references("placed") == "b1 c1 c2" and references("surplus") == "c3"
  })
}

test "when checkers disagree at the same moment, one result stands" {
  with_server(() => {
    work = start_fieldwork([quota_of("Otago", 1)])
    _ = work.deliver(work.kea, work_of("a", 1))
    (check, states) = (work.open_checks()[0], ["verified", "failed"])
    statuses = tasks.map_index(2, at => work.record(check, states[at]).status())
    expect (statuses[0], statuses[1], references("placed")) is (200, 409, "a1") | (409, 200, "")
  })
}

// ## Unreachable households

// Returns this field of each item in a list.
fn fields(client: TestClient, path: Str, field: Str) -> List<Text> {
  reply = client.get(path)
  List.filled_by(reply.int_at("items.size"), at => reply.text_at("items.{at}.{field}"))
}

fn progress_count(work: Fieldwork, name: Str) -> Int {
  manager().get("/surveys/{work.survey}/progress").int_at("quotas.0.{name}")
}

test "another interview is drawn for an unreachable one, which isn't paid for" {
  with_server(() => {
    work = start_fieldwork()
    id = work.deliver(work.kea, work_of("a", 20))
    lost = work.open_checks()[0]
    reply = work.record(lost, "unreachable")
    expect reply.status() == 200 and reply.text_at("state") == "unreachable"
    expect reply.text_at("batch_status") == "checking" and work.open_checks().size == 3
    expect progress_count(work, "checking") == 19 and progress_count(work, "open") == 0

    kea = work.kea.client
    expect fields(kea, "/batches/{id}/interviews", "standing").count(each => each == "placed") == 20
    expect kea.get("/batches/{id}/sample").status() == 403

    expect List.filled_by(3, _ => work.record_in(id, [(1, "verified")]))
      == ["checking", "checking", "passed"]
    expect work.owed_to(work.kea) == "760.00" and references("rejected") == lost.reference
    expect progress_count(work, "passed") == 19 and progress_count(work, "open") == 1
    expect fields(kea, "/batches/{id}/sample", "state").sorted()
      == ["unreachable", "verified", "verified", "verified"]
  })
}

test "an unreachable interview's place goes to a rival's passed surplus" {
  with_server(() => {
    work = start_fieldwork([quota_of("Otago", 3)], tui_rate: "40.00")
    a = work.deliver(work.kea, work_of("a", 3))
    b = work.deliver(work.tui, work_of("b", 3))
    work.record_rest(b, "verified")

    expect ["verified", "unreachable", "verified"].map(state => work.record_in(a, [(1, state)]))
      == ["checking", "checking", "passed"]
    expect references("placed") == "a1 a3 b1"
    expect work.owed_to(work.kea) == "80.00" and work.owed_to(work.tui) == "40.00"
  })
}

test "as many unreachable households as the first sample have the whole batch checked" {
  with_server(() => {
    work = start_fieldwork()
    id = work.deliver(work.kea, work_of("a", 20))
    sizes = work.open_checks().map(check => {
      expect work.record(check, "unreachable").text_at("batch_status") == "checking"
      sample_size(id)
    })

    expect sizes == [4, 5, 20] and work.open_checks().size == 17
    work.record_rest(id, "verified")
    expect work.owed_to(work.kea) == "680.00"
  })
}

test "a failure and an unreachable household each add to the sample, in either order" {
  states = each(["failed", "unreachable"], ["unreachable", "failed"])
  is_rest_verified = each(true, false)
  with_server(() => {
    work = start_fieldwork()
    id = work.deliver(work.kea, work_of("a", 20))
    for state in states { expect work.record_in(id, [(1, state)]) == "checking" }
    expect sample_size(id) == 7 and work.open_checks().size == 5

    if is_rest_verified {
      work.record_rest(id, "verified")
      expect work.owed_to(work.kea) == "720.00"
    } else {
      expect work.record_in(id, [(1, "failed")]) == "rejected"
        and progress_count(work, "open") == 20
    }
  })
}

test "a small batch passes only if some of it is verified" {
  with_server(() => {
    work = start_fieldwork()
    a = work.deliver(work.kea, work_of("a", 1))
    b = work.deliver(work.kea, work_of("b", 2))
    c = work.deliver(work.kea, work_of("c", 3))

    expect work.record_in(a, [(1, "unreachable")]) == "rejected"
    expect ["failed", "unreachable"].map(state => work.record_in(b, [(1, state)]))
      == ["checking", "rejected"]
    expect ["unreachable", "unreachable", "verified"].map(state => work.record_in(c, [(1, state)]))
      == ["checking", "checking", "passed"]
    expect work.owed_to(work.kea) == "40.00" and progress_count(work, "open") == 19
  })
}

test "an unreachable result is final, and can't replace another or a withdrawn check" {
  with_server(() => {
    work = start_fieldwork()
    id = work.deliver(work.kea, work_of("a", 20))
    [lost, verified, failed] = work.open_checks() else panic("the first sample has three")
    for _ in 0..2 { expect work.record(lost, "unreachable").status() == 200 }
    expect sample_size(id) == 4

    _ = work.record(verified, "verified")
    _ = work.record(failed, "failed")
    withdrawn = work.open_checks()[1]
    for (check, state) in [
      (lost, "verified"),
      (lost, "failed"),
      (verified, "unreachable"),
      (failed, "unreachable"),
    ] {
      reply = work.record(check, state)
      expect reply.status() == 409 and reply.text_at("code") == "already_checked"
    }

    expect work.record_in(id, [(1, "failed")]) == "rejected"
    reply = work.record(withdrawn, "unreachable")
    expect reply.status() == 409 and reply.text_at("code") == "withdrawn"
  })
}

test "unreachable results that arrive at once, each sent twice, are each replaced once" {
  count = each(2, 3)
  with_server(() => {
    work = start_fieldwork()
    id = work.deliver(work.kea, work_of("a", 20))
    sample = work.open_checks()
    statuses = tasks.map_index(count * 2, at => work.record(sample[at / 2], "unreachable").status())
    expect statuses.all(status => status == 200)
    expect sample_size(id) == if count == 2 { 5 } else { 20 }
  })
}
