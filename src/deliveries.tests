import keys
import tasks
import time
import server/scenarios { Reply, wait }
import ./scenes {
  Dates, Fieldwork, Interview, after, batch_of, hold_batches, manager, quota_of, references,
  start_fieldwork, with_server, work_of,
}

with scenarios
with keys.Keys, KeyChecks = scenes.test_keys()

test "a delivery becomes one batch for each interviewer" {
  with_server(() => {
    work = start_fieldwork([quota_of("Otago", 9)])
    late = Interview { reference: "x", interviewer: "A" }
    reply = work.try_deliver(work.kea.client, work_of("a", 2) + work_of("b", 1) + [late])
    expect reply.status() == 201 and reply.int_at("batches.size") == 2
    expect reply.text_at("batches.0.interviewer") == "a" and reply.int_at("batches.0.size") == 3
    expect reply.text_at("batches.1.interviewer") == "b" and reply.int_at("batches.1.size") == 1
    expect reply.text_at("batches.0.status") == "checking"
  })
}

test "a batch keeps its first spelling, and places follow the delivery's order and not the batches'" {
  with_server(() => {
    work = start_fieldwork([quota_of("Otago", 3)])
    _ = work.deliver(work.kea, [Interview { reference: "r0", interviewer: "Amy" }])
    codes = ["zed", "AMY", "Zed", "amy", "bob"]
    mixed = List.filled_by(5, at => Interview { reference: "r{at + 1}", interviewer: codes[at] })
    reply = work.try_deliver(work.kea.client, mixed)

    batches = List.filled_by(reply.int_at("batches.size"), at => {
      (reply.text_at("batches.{at}.interviewer"), reply.int_at("batches.{at}.size"))
    })

    expect batches == [("zed", 2), ("AMY", 2), ("bob", 1)]
    expect references("placed") == "r0 r1 r2" and references("surplus") == "r3 r4 r5"
    expect work.own_lines(work.kea).map(line => (line.interviewer, line.interviews))
      == [("Amy", 3), ("zed", 2), ("bob", 1)]

    work.record_rest(batch_of("AMY"), "failed")
    expect references("rejected") == "r2 r4"
  })
}

test "interviews take their quota's places in the order of delivery, and the rest are surplus" {
  with_server(() => {
    work = start_fieldwork([quota_of("Otago", 3), quota_of("Manawatū", 1)])
    _ = work.deliver(work.kea, work_of("z", 2))
    mixed = work_of("m", 2, "MANAWATU\u{304}") + work_of("c", 1) + work_of("b", 1)
    _ = work.deliver(work.tui, mixed)
    expect references("placed") == "z1 z2 m1 c1"
    expect references("surplus") == "m2 b1"
  })
}

test "a contractor delivers a reference once in a survey, in any case" {
  with_server(() => {
    work = start_fieldwork([quota_of("Otago", 9)])
    for contractor in [work.kea, work.tui] {
      expect work.try_deliver(contractor.client, work_of("a", 1)).status() == 201
      for repeat in [work_of("A", 1), work_of("B", 1)] {
        reply = work.try_deliver(contractor.client, work_of("b", 1) + repeat)
        expect reply.status() == 409 and reply.text_at("field") == "interviews[1].reference"
      }
    }

    expect references("placed") == "a1 a1"
  })
}

test "the same reference from two contractors is two interviews" {
  with_server(() => {
    work = start_fieldwork(tui_rate: "40.00")
    (upper, lower) = (Interview { reference: "A-1001" }, Interview { reference: "a-1001" })
    expect work.try_deliver(work.kea.client, [upper]).status() == 201
    expect work.try_deliver(work.tui.client, [lower]).status() == 201
    expect work.open_checks().map(check => check.contractor_id) == [work.kea.id, work.tui.id]

    for check in work.open_checks() { work.record_rest(check.batch_id, "verified") }
    expect work.owed_to(work.kea) == "40.00" and work.owed_to(work.tui) == "40.00"

    again = work.try_deliver(work.kea.client, [lower])
    expect again.status() == 409 and again.text_at("code") == "repeated_reference"
  })
}

test "a delivery with a bad interview is refused whole" {
  with_server(() => {
    work = start_fieldwork([quota_of("Otago", 9)])
    for bad in [
      Interview { reference: "x", region: "Nelson" },
      Interview { reference: "x", household_type: "couple" },
      Interview { reference: "12 High Street" },
      Interview { reference: "" },
    ] {
      expect work.try_deliver(work.kea.client, work_of("a", 1) + [bad]).status() == 400
    }

    expect work.try_deliver(work.kea.client, []).status() == 400
    expect references("placed") == ""
  })
}

fn expect_refusal(reply: Reply, status: Int, field: Str) {
  expect reply.status() == status and reply.text_at("field") == field
}

test "a malformed code is refused first, then the dates, then a missing quota, then a repeat" {
  with_server(() => {
    work = start_fieldwork()
    _ = work.deliver(work.kea, work_of("a", 1))
    faulty = [Interview { reference: "A1" }, Interview { reference: "a2", region: "Nelson" }]
    early = work.try_deliver(work.kea.client, faulty)
    expect_refusal(early, 400, "interviews[1]")
    expect early.text_at("code") == "no_such_quota"

    scenes.skip(241h)
    late = work.try_deliver(work.kea.client, faulty)
    expect late.status() == 409 and late.text_at("code") == "closed"
    malformed = work.try_deliver(work.kea.client, [Interview { reference: "a 3" }])
    expect_refusal(malformed, 400, "interviews[0].reference")
  })
}

test "a code has up to 64 ASCII letters, digits, hyphens, underscores or dots" {
  with_server(() => {
    work = start_fieldwork()
    for (reference, interviewer) in [("r".repeat(64), "i".repeat(64)), ("A-1_b.2", "iv_7.a-b")] {
      _ = work.deliver(work.kea, [Interview { reference, interviewer }])
    }

    for (bad, field) in [
      (Interview { reference: "r".repeat(65) }, "reference"),
      (Interview { reference: "x", interviewer: "i".repeat(65) }, "interviewer"),
      (Interview { reference: "x", interviewer: "iv_7.ā" }, "interviewer"),
    ] {
      expect_refusal(work.try_deliver(work.kea.client, [bad]), 400, "interviews[0].{field}")
    }
  })
}

test "an idempotency key belongs to an account, whatever its token" {
  with_server(() => {
    work = start_fieldwork()
    old_token = work.kea.client.with_header("idempotency-key", "monday")
    first = work.try_deliver(old_token, work_of("a", 1))
    new_token = scenes.sign_in(work.kea.id, "kea").client.with_header("idempotency-key", "monday")
    expect work.try_deliver(old_token, work_of("a", 1)).status() == 401
    again = work.try_deliver(new_token, work_of("a", 1))
    expect again.status() == 201 and again.body == first.body

    reused = work.try_deliver(new_token, work_of("a", 1, first: 2))
    expect reused.status() == 409 and reused.text_at("code") == "key_reused"
    expect manager().get("/surveys/{work.survey}/batches").int_at("items.size") == 1

    tui = work.tui.client.with_header("idempotency-key", "monday")
    expect work.try_deliver(tui, work_of("a", 1, first: 2)).status() == 201
  })
}

test "only a contractor with a contract delivers" {
  with_server(() => {
    work = start_fieldwork([quota_of("Otago", 9)])
    stranger = scenes.add_person("weka", "contractor")
    expect work.try_deliver(stranger.client, work_of("a", 1)).status() == 404
    expect work.try_deliver(work.checker.client, work_of("a", 1)).status() == 403
    expect work.try_deliver(manager(), work_of("a", 1)).status() == 403
  })
}

test "deliveries are taken only while fieldwork is open" {
  with_server(() => {
    work = start_for_an_hour(Clock.now() + 1h)
    expect work.try_deliver(work.kea.client, work_of("a", 1)).text_at("code") == "not_open"
    wait(1h)
    expect work.try_deliver(work.kea.client, work_of("a", 1)).status() == 201
    wait(1h)
    expect work.try_deliver(work.kea.client, work_of("b", 1)).text_at("code") == "closed"
  })
}

// Fieldwork with one quota, for the hour that begins at `opens_at`.
fn start_for_an_hour(opens_at: Moment) -> Fieldwork {
  start_fieldwork([quota_of("Otago", 100)], dates: Dates { opens_at, closes_at: opens_at + 1h })
}

fn start_closing_in(time: Duration) -> Fieldwork { start_for_an_hour(Clock.now() + time - 1h) }

test "a delivery that arrives before the close is taken, though it waits for a rival's" {
  with_server(() => {
    work = start_closing_in(5s)
    (_, kea, tui, late) = tasks.all(
      () => hold_batches(10s),
      () => after(1s, () => work.try_deliver(work.kea.client, work_of("a", 2))),
      () => after(2s, () => work.try_deliver(work.tui.client, work_of("b", 2))),
      () => after(6s, () => work.try_deliver(work.tui.client, work_of("c", 2))),
    )

    expect kea.status() == 201 and tui.status() == 201
    expect late.status() == 409 and late.text_at("code") == "closed"
    expect references("placed") == "a1 a2 b1 b2"
  })
}

test "a delivery that's still uploading at the close is late, but a repeat of an earlier one isn't" {
  with_server(() => {
    work = start_closing_in(500ms)
    tui = work.tui.client.with_header("idempotency-key", "monday")
    first = work.try_deliver(tui, work_of("a", 2))
    late = work.try_deliver(work.tui.client.with_slow_body(1s), work_of("b", 2))
    expect late.status() == 409 and late.text_at("code") == "closed"

    again = work.try_deliver(tui, work_of("a", 2))
    expect again.status() == 201 and again.body == first.body
    expect references("placed") == "a1 a2"
  })
}

type Edge = opening | close
type Seconds = Int where 0 <= it <= 8

// Twenty rivals are more than the server has connections, and most requests give up after 30 s.
table Load | rivals: Int | lasts: Duration {
  idle     | 0           | 0s
  brief    | 1           | 10s
  crowded  | 20          | 10s
  long     | 20          | 20m
}

// The edge comes 5.5 s after the set-up, and Tui begins just after `start`.
data Attempt { edge: Edge, start: Seconds, upload: Seconds, load: Load, has_key: Bool }

test "a delivery is judged by when its last byte arrived, whatever it then waits for" (
  attempt: Attempt,
) {
  set_time_limit(2m)
  with_server(() => {
    began = Clock.now() + 2s
    edge_at = began + 5.5s
    work = start_for_an_hour(if attempt.edge == :opening { edge_at } else { edge_at - 1h })

    // Before this survey opens, a rival can only hold it up from another.
    busy = if attempt.edge == :close { work } else { start_fieldwork() }
    (start, upload) = (1s * attempt.start, 1s * attempt.upload)
    var tui = work.tui.client.with_slow_body(upload).with_timeout(1h)
    if attempt.has_key { tui = tui.with_header("idempotency-key", "monday") }

    wait(began - Clock.now())
    (_, rivals, reply) = tasks.all(
      () => hold_batches(attempt.load.lasts),
      () => after(100ms, () => tasks.map_index(attempt.load.rivals, at => {
        busy.try_deliver(busy.kea.client.with_timeout(1h), work_of("k{at}-", 1)).status()
      })),
      () => after(start + 200ms, () => work.try_deliver(tui, work_of("t", 1))),
    )

    is_past_edge = start + upload > 5.5s
    refusal: Str? = match attempt.edge {
      :opening => if is_past_edge { none } else { "not_open" }
      :close => if is_past_edge { "closed" } else { none }
    }

    expect rivals.all(status => status == 201)
    expect references("placed").contains("t1") == (refusal is none)
    if refusal is some(code) {
      expect reply.status() == 409 and reply.text_at("code") == code
    } else {
      expect reply.status() == 201
      delivered_at = time.parse(reply.text_at("batches.0.delivered_at")) else panic("it's a time")
      expect 0s < delivered_at - (began + start + upload) < 500ms
    }
  })
}

test "deliveries that arrive at once share no place, and repeat no contractor's reference" {
  with_server(() => {
    work = start_fieldwork([quota_of("Otago", 3)])
    deliveries = [(work.kea, "a"), (work.tui, "A"), (work.tui, "A")]
    statuses = tasks.map_index(3, at => {
      (contractor, interviewer) = deliveries[at]
      work.try_deliver(contractor.client, work_of(interviewer, 2)).status()
    })

    expect statuses[0] == 201 and statuses.sorted() == [201, 201, 409]
    expect (references("placed"), references("surplus")) is ("a1 a2 A1", "A2") | ("A1 A2 a1", "a2")
  })
}
