import keys
import server/scenarios
import ./scenes { Line, manager, start_at_one_rate, with_server }

with scenarios
with keys.Keys, KeyChecks = scenes.test_keys()

test "each contractor's code has one line, as it was first spelled, in the order of first batches" {
  with_server(() => {
    work = start_at_one_rate()
    (kea, tui) = (work.kea.id, work.tui.id)
    expect work.lines() == []

    _ = work.send(work.tui, [("Zed", 2), ("iv7", 1), ("zED", 1)])
    _ = work.send(work.kea, [("IV7", 4)])
    _ = work.send(work.tui, [("amy", 1), ("ZED", 5)])

    other = scenes.order_survey([("Otago", 1)]).int_at("id")
    _ = scenes.add_contract(other, work.kea)
    expect scenes.deliver(work.kea.client, other, scenes.work_of("iv7", 9)).status() == 201

    expect work.lines() == [
      Line { contractor_id: tui, interviewer: "Zed", interviews: 8, checking: 2 },
      Line { contractor_id: tui, interviewer: "iv7", interviews: 1, checking: 1 },
      Line { contractor_id: kea, interviewer: "IV7", interviews: 4, checking: 1 },
      Line { contractor_id: tui, interviewer: "amy", interviews: 1, checking: 1 },
    ]

    next = manager().get("/surveys/{work.survey}/interviewers?limit=3").text_at("next")
    expect work.lines("?limit=3") == work.lines()[..3]
    expect work.lines("?after={next}") == work.lines()[3..]
  })
}

test "a line counts batches, every result so far, and what's payable without a check" {
  with_server(() => {
    work = start_at_one_rate(target: 200)
    [passes, waits, falls] =
      List.filled_by(3, _ => work.send(work.kea, [("iv7", 20)])) else panic("there are three")
    expect work.record_in(passes, [(1, "failed"), (1, "unreachable"), (5, "verified")]) == "passed"
    expect work.record_in(waits, [(1, "verified"), (1, "failed")]) == "checking"
    expect work.record_in(falls, [(1, "verified"), (1, "unreachable"), (2, "failed")]) == "rejected"

    line = work.lines()[0]
    expect (line.interviews, line.checking, line.passed, line.rejected) == (60, 1, 1, 1)
    expect (line.verified, line.failed, line.unreachable, line.payable_unchecked) == (7, 4, 2, 13)
  })
}

test "the filter on failures splits the lines, and combines with the one on watches" {
  with_server(() => {
    work = start_at_one_rate(target: 200)
    first = work.send(work.kea, [("iv7", 20), ("iv8", 20), ("iv9", 20)])
    expect work.record_in(first, [(3, "verified")]) == "passed"
    expect work.record_in(first + 1, [(1, "failed"), (5, "verified")]) == "passed"
    expect work.record_in(first + 2, [(2, "failed")]) == "rejected"

    [iv7, iv8, iv9] = work.lines() else panic("there are three")
    expect work.lines("?failed=true") == [iv8, iv9] and work.lines("?failed=false") == [iv7]
    expect work.lines("?failed=true&watched=false") == [iv8]
    expect work.lines("?failed=true&watched=true") == [iv9]
    expect manager().get("/surveys/{work.survey}/interviewers?failed=maybe").status() == 400
  })
}

test "only a manager reads the record" {
  with_server(() => {
    work = start_at_one_rate()
    for person in [work.kea, work.checker] {
      expect person.client.get("/surveys/{work.survey}/interviewers").status() == 403
    }

    expect manager().get("/surveys/99/interviewers").status() == 404
  })
}
