import json
import keys
import tasks
import server/scenarios
import ./sampling { Plan }
import ./scenes {
  Fieldwork, batch_of, manager, quota_of, sample_size, start_fieldwork, with_server, work_of,
}

with scenarios
with keys.Keys, KeyChecks = scenes.test_keys()

// What the first interviewer to deliver has still to verify.
fn still_to_verify(work: Fieldwork) -> Int { work.lines()[0].still_to_verify }

fn codes(work: Fieldwork, query: Str) -> List<Text> {
  work.lines(query).map(line => line.interviewer)
}

// ## A manager's watch

test "a manager's watch draws the rest of a batch, and replies with the interviewer's line" {
  with_server(() => {
    work = start_fieldwork([quota_of("Otago", 200)])
    batch = work.deliver(work.kea, work_of("iv7", 20))
    _ = work.record_in(batch, [(1, "verified")])

    reply = work.watch(work.kea, "IV7")
    expect reply.status() == 200 and reply.text_at("interviewer") == "iv7"
    expect reply.int_at("still_to_verify") == 30 and work.open_checks().size == 19
    expect reply.body == json.encode(work.lines()[0]) and work.lines()[0].is_watched

    // The check that was made before the watch counts too.
    expect work.record_in(batch, [(19, "verified")]) == "passed" and still_to_verify(work) == 10
    expect work.watch(work.kea, "iv7").int_at("still_to_verify") == 30
  })
}

test "a watch draws that interviewer's undecided and later work, and nothing else" {
  with_server(() => {
    work = start_fieldwork([quota_of("Otago", 200)])
    passed = work.deliver(work.kea, work_of("iv7", 20))
    first = work.deliver(work.kea, work_of("iv7", 20, first: 21))
    second = work.deliver(work.kea, work_of("iv7", 20, first: 41))
    _ = work.record_in(passed, [(3, "verified")])
    colleague = work.deliver(work.kea, work_of("iv8", 20))
    rival = work.deliver(work.tui, work_of("iv7", 20))

    other = work.in_new_survey([quota_of("Otago", 1)])
    _ = scenes.add_contract(other.survey, work.kea)
    elsewhere = other.deliver(work.kea, work_of("iv7", 20))

    _ = work.watch(work.kea, "iv7")
    expect [passed, first, second, colleague, rival, elsewhere].map(id => sample_size(id))
      == [3, 20, 20, 3, 3, 3]
    expect work.owed_to(work.kea) == "800.00"
    expect codes(work, "?watched=true") == ["iv7"]
      and codes(work, "?watched=false") == ["iv8", "iv7"]

    later = work.deliver(work.kea, work_of("IV7", 20, first: 61) + work_of("iv8", 20, first: 21))
    expect sample_size(later) == 20 and sample_size(batch_of("iv8")) == 3
  })
}

test "a manager can start a watch after fieldwork closes" {
  with_server(() => {
    work = start_fieldwork()
    batch = work.deliver(work.kea, work_of("iv7", 20))
    scenes.skip(241h)
    expect work.watch(work.kea, "iv7").status() == 200 and sample_size(batch) == 20
  })
}

test "only a manager starts a watch, on a code that has delivered, and nobody ends one" {
  with_server(() => {
    work = start_fieldwork()
    _ = work.deliver(work.kea, work_of("iv7", 20))
    for person in [work.kea, work.checker] {
      expect work.watch(work.kea, "iv7", person.client).status() == 403
    }

    for (contractor, code) in [(work.tui, "iv7"), (work.kea, "iv8"), (work.checker, "iv7")] {
      expect work.watch(contractor, code).status() == 404
    }

    other = scenes.order_survey([quota_of("Otago", 1)]).int_at("id")
    for survey in [other, 99] {
      expect Fieldwork { ..copy work, survey }.watch(work.kea, "iv7").status() == 404
    }

    expect work.watch(work.kea, "iv 7").status() == 400 and still_to_verify(work) == 0
    expect manager().delete("/surveys/{work.survey}/watches").status() == 405
  })
}

// ## Decisions

fn catch_iv7(work: Fieldwork) {
  expect work.record_in(work.deliver(work.kea, work_of("iv7", 20)), [(2, "failed")]) == "rejected"
}

test "a rejection has that contractor's interviewer watched" {
  with_server(() => {
    work = start_fieldwork([quota_of("Otago", 200)])
    catch_iv7(work)
    expect work.lines() == [
      scenes.Line {
        contractor_id: work.kea.id,
        interviewer: "iv7",
        interviews: 20,
        rejected: 1,
        failed: 2,
        is_watched: true,
        still_to_verify: 30,
      },
    ]

    next = work.deliver(work.kea, work_of("IV7", 20, first: 21))
    expect sample_size(next) == 20 and work.kea.client.get("/batches/{next}/sample").status() == 403
    expect sample_size(work.deliver(work.tui, work_of("iv7", 20))) == 3
    expect work.lines().map(line => (line.contractor_id, line.interviews, line.is_watched))
      == [(work.kea.id, 40, true), (work.tui.id, 20, false)]
    expect codes(work, "") == ["iv7", "iv7"]
  })
}

test "a rejection, and not a failure, draws the rest of the interviewer's undecided batches" {
  with_server(() => {
    work = start_fieldwork([quota_of("Otago", 200)])
    a = work.deliver(work.kea, work_of("iv7", 20))
    b = work.deliver(work.kea, work_of("iv7", 20, first: 21))
    c = work.deliver(work.kea, work_of("iv7", 20, first: 41))
    d = work.deliver(work.kea, work_of("iv8", 20))
    _ = work.record_in(a, [(3, "verified")])
    _ = work.record_in(b, [(1, "verified")])
    _ = work.record_in(c, [(1, "failed")])
    expect work.lines()[0].failed == 1 and not work.lines()[0].is_watched and sample_size(b) == 3

    expect work.record_in(c, [(1, "failed")]) == "rejected"
    expect [a, b, c, d].map(id => sample_size(id)) == [3, 20, 6, 3]
    expect work.open_checks().count(check => check.interviewer == "iv7") == 19
      and work.owed_to(work.kea) == "800.00"

    line = work.lines()[0]
    expect (line.checking, line.passed, line.rejected) == (1, 1, 1)
    expect line.verified == 4 and line.payable_unchecked == 17
  })
}

test "verified interviews end a watch, and a batch that was drawn in full stays so" {
  with_server(() => {
    work = start_fieldwork([quota_of("Otago", 200)])
    catch_iv7(work)
    first = work.deliver(work.kea, work_of("iv7", 20, first: 21))
    expect work.record_in(first, [(18, "verified"), (2, "unreachable")]) == "passed"
    expect work.owed_to(work.kea) == "720.00" and still_to_verify(work) == 12

    twelve = work.deliver(work.kea, work_of("iv7", 12, first: 41))
    twenty = work.deliver(work.kea, work_of("iv7", 20, first: 53))
    expect work.record_in(twelve, [(12, "verified")]) == "passed"
    expect not work.lines()[0].is_watched and still_to_verify(work) == 0
    expect work.open_checks().size == 20
      and sample_size(work.deliver(work.kea, work_of("iv7", 20, first: 73))) == 3

    // It still needs every result, and its failure doesn't start the watch again.
    expect work.record_in(twenty, [(18, "verified"), (1, "failed")]) == "checking"
    expect work.record_in(twenty, [(1, "verified")]) == "passed" and still_to_verify(work) == 0
  })
}

test "a batch that passes with a failure puts the number back, once it's decided" {
  with_server(() => {
    work = start_fieldwork([quota_of("Otago", 200)])
    catch_iv7(work)
    _ = work.record_in(work.deliver(work.kea, work_of("iv7", 20, first: 21)), [(20, "verified")])
    expect still_to_verify(work) == 10

    next = work.deliver(work.kea, work_of("iv7", 20, first: 41))
    _ = work.record_in(next, [(1, "failed"), (18, "verified")])
    expect still_to_verify(work) == 10
    expect work.record_in(next, [(1, "verified")]) == "passed" and still_to_verify(work) == 30
    expect work.owed_to(work.kea) == "1560.00"
  })
}

test "decisions count in the order in which they're made, and a repeated result counts once" {
  with_server(() => {
    work = start_fieldwork(plan: Plan { clear_after: 5 })
    catch_iv7(work)
    early = work.deliver(work.kea, work_of("iv7", 2, first: 21))
    late = work.deliver(work.kea, work_of("iv7", 1, first: 23))
    _ = work.record_in(work.deliver(work.kea, work_of("iv7", 3, first: 24)), [(3, "verified")])
    expect still_to_verify(work) == 2

    [verified, last, failed] = work.open_checks() else panic("those two are all that's open")
    expect failed.batch_id == late and last.batch_id == early
    for (check, state, left) in [
      (failed, "failed", 5),
      (verified, "verified", 5),
      (last, "verified", 3),
      (last, "verified", 3),
      (failed, "failed", 3),
    ] {
      expect work.record(check, state).status() == 200 and still_to_verify(work) == left
    }
  })
}

test "a batch that nobody could reach starts a watch, even after the close" {
  with_server(() => {
    work = start_fieldwork(tui_rate: "40.00")
    first = work.deliver(work.kea, work_of("iv7", 20))
    small = work.deliver(work.kea, work_of("iv7", 2, first: 21))
    _ = work.record_in(work.deliver(work.tui, work_of("t", 5)), [(3, "verified")])
    expect work.lines()[1].payable_unchecked == 0
    scenes.skip(241h)

    expect work.record_in(small, [(2, "unreachable")]) == "rejected" and sample_size(first) == 20
    expect work.record_in(first, [(2, "failed")]) == "rejected"
    expect work.owed_to(work.tui) == "200.00" and work.lines()[1].payable_unchecked == 2
    expect manager().get("/surveys/{work.survey}/quotas").int_at("quotas.0.open") == 15
  })
}

// ## New codes

test "a contractor's new code is watched while any of their interviewers is" {
  with_server(() => {
    work = start_fieldwork([quota_of("Otago", 200)], Plan { clear_after: 5 })
    _ = work.deliver(work.kea, work_of("iv8", 20))
    catch_iv7(work)
    iv8 = work.deliver(work.kea, work_of("iv8", 20, first: 21) + work_of("iv9", 20))
    iv9 = batch_of("iv9")
    expect sample_size(iv8) == 3 and sample_size(iv9) == 20
    expect sample_size(work.deliver(work.tui, work_of("iv9", 20))) == 3
    expect work.lines("?watched=true").map(line => (line.contractor_id, line.still_to_verify))
      == [(work.kea.id, 5), (work.kea.id, 5)]
    expect codes(work, "?watched=true") == ["iv7", "iv9"]

    _ = work.record_in(work.deliver(work.kea, work_of("iv7", 5, first: 21)), [(5, "verified")])
    expect codes(work, "?watched=true") == ["iv9"]

    _ = work.record_in(iv9, [(20, "verified")])
    expect sample_size(work.deliver(work.kea, work_of("iv10", 20))) == 3
  })
}

test "a code isn't new in another case, and a refused delivery doesn't make it old" {
  with_server(() => {
    work = start_fieldwork([quota_of("Otago", 200)])
    _ = work.deliver(work.kea, work_of("iv8", 1))
    refused = work_of("iv9", 1, region: "Nowhere")
    expect work.try_deliver(work.kea.client, refused).status() == 400
    catch_iv7(work)

    interviews = work_of("IV8", 20, first: 2) + work_of("iv9", 20) + work_of("iv10", 20)
    _ = work.deliver(work.kea, interviews)
    expect ["IV8", "iv9", "iv10"].map(code => sample_size(batch_of(code))) == [3, 20, 20]
  })
}

test "a watch in one survey doesn't reach a new code in another" {
  with_server(() => {
    work = start_fieldwork()
    catch_iv7(work)
    other = work.in_new_survey([quota_of("Otago", 1)])

    _ = scenes.add_contract(other.survey, work.kea)
    _ = other.deliver(work.kea, work_of("iv7", 20) + work_of("iv8", 20))
    expect other.open_checks().size == 6 and codes(other, "?watched=true") == []
  })
}

// ## Repeats and races

test "a repeated request with the same idempotency key doesn't start the watch again" {
  with_server(() => {
    work = start_fieldwork()
    batch = work.deliver(work.kea, work_of("iv7", 2))
    once = manager().with_header("idempotency-key", "tip-off")
    first = work.watch(work.kea, "iv7", once)
    _ = work.record_in(batch, [(2, "verified")])
    expect work.watch(work.kea, "iv7", once).body == first.body and still_to_verify(work) == 28
  })
}

test "a watch that starts as a batch gets its last check, and as more arrives, misses nothing" {
  is_by_manager = each(true, false)
  first = each(0..3)
  with_server(() => {
    work = start_fieldwork([quota_of("Otago", 200)])
    batch = work.deliver(work.kea, work_of("iv7", 20))
    doomed = work.deliver(work.kea, work_of("iv7", 1, first: 21))
    _ = work.record_in(batch, [(2, "verified")])
    [last, fatal] = work.open_checks() else panic("each batch has one open")
    expect fatal.batch_id == doomed

    statuses = tasks.map_index(3, at => match (first + at) % 3 {
      0 if is_by_manager => work.watch(work.kea, "iv7").status()
      0 => work.record(fatal, "failed").status()
      1 => work.record(last, "verified").status()
      else => work.try_deliver(work.kea.client, work_of("IV7", 10, first: 22)).status()
    })

    // The batch either passed before the watch, or is drawn in full and still waits.
    expect statuses.sorted() == [200, 200, 201] and still_to_verify(work) == 30
    expect (sample_size(batch), work.owed_to(work.kea)) is (3, "800.00") | (20, "0.00")
    expect work.open_checks().count(check => check.interviewer == "IV7") == 10
  })
}

test "batches that pass at once each come off the number" {
  with_server(() => {
    work = start_fieldwork()
    catch_iv7(work)
    for first in 21..25 { _ = work.deliver(work.kea, work_of("iv7", 1, first: first)) }
    open = work.open_checks()
    expect tasks.map_index(4, at => work.record(open[at], "verified").status()) == [200; 4]
    expect still_to_verify(work) == 26
  })
}
