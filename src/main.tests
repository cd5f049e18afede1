// These run many times, with a different crash, lost reply or other fault inside `simulate`.
import keys
import server/scenarios
import ./scenes { batch_of, quota_of, references, start_fieldwork, with_server, work_of }

with scenarios
with keys.Keys, KeyChecks = scenes.test_keys()

test "whatever fails, a retried delivery is taken once and sampled once" {
  set_time_limit(2m)
  with_server(() => {
    work = start_fieldwork([quota_of("Otago", 3)])
    kea = work.kea.client.with_header("idempotency-key", "monday")
    _ = simulate(() => work.try_deliver(kea, work_of("a", 4)))

    expect work.try_deliver(kea, work_of("a", 4)).status() == 201
    expect references("placed") == "a1 a2 a3" and references("surplus") == "a4"
    expect work.open_checks().size == 3
  })
}

test "whatever fails, a retried result rejects its batch and hands on the place once" {
  set_time_limit(2m)
  with_server(() => {
    work = start_fieldwork([quota_of("Otago", 1)])
    _ = work.deliver(work.kea, work_of("a", 1) + work_of("b", 2))
    work.record_rest(batch_of("b"), "verified")
    check = work.open_checks()[0]
    _ = simulate(() => work.record(check, "failed"))

    expect work.record(check, "failed").text_at("batch_status") == "rejected"
    expect references("placed") == "b1" and references("surplus") == "b2"
    expect work.total_owed() == "40.00"
  })
}

test "whatever fails, a retried unreachable result draws one more interview" {
  set_time_limit(2m)
  with_server(() => {
    work = start_fieldwork([quota_of("Otago", 9)])
    _ = work.deliver(work.kea, work_of("a", 9))
    check = work.open_checks()[0]
    _ = simulate(() => work.record(check, "unreachable"))

    expect work.record(check, "unreachable").text_at("batch_status") == "checking"
    expect work.open_checks().size == 3
  })
}

test "whatever fails, a retried result comes off a watch once" {
  set_time_limit(2m)
  with_server(() => {
    work = start_fieldwork([quota_of("Otago", 9)])
    _ = work.deliver(work.kea, work_of("a", 1))
    _ = work.watch(work.kea, "a")
    check = work.open_checks()[0]
    _ = simulate(() => work.record(check, "verified"))

    expect work.record(check, "verified").text_at("batch_status") == "passed"
    expect work.lines()[0].still_to_verify == 29
  })
}

test "whatever fails, a watch and its draws are saved together" {
  set_time_limit(2m)
  with_server(() => {
    work = start_fieldwork([quota_of("Otago", 9)])
    _ = work.deliver(work.kea, work_of("a", 9))
    _ = simulate(() => work.watch(work.kea, "a"))

    expect (work.lines()[0].still_to_verify, work.open_checks().size) is (0, 3) | (30, 9)
    expect work.watch(work.kea, "a").status() == 200 and work.open_checks().size == 9
  })
}
