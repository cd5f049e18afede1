import keys
import server/scenarios
import ./scenes {
  Line, OwnLine, batch_of, manager, quota_of, start_fieldwork, with_server, work_of,
}

with scenarios
with keys.Keys, KeyChecks = scenes.test_keys()

test "each contractor's code has one line, as it was first spelled, in the order of first batches" {
  with_server(() => {
    work = start_fieldwork()
    (kea, tui) = (work.kea.id, work.tui.id)
    expect work.lines() == []

    _ = work.deliver(work.tui, work_of("Zed", 2) + work_of("iv7", 1) + work_of("zED", 1, first: 3))
    _ = work.deliver(work.kea, work_of("IV7", 4))
    _ = work.deliver(work.tui, work_of("amy", 1) + work_of("ZED", 5, first: 4))

    other = work.in_new_survey([quota_of("Otago", 1)])
    _ = scenes.add_contract(other.survey, work.kea)
    _ = other.deliver(work.kea, work_of("iv7", 9))

    expect work.lines() == [
      Line { contractor_id: tui, interviewer: "Zed", interviews: 8, checking: 2 },
      Line { contractor_id: tui, interviewer: "iv7", interviews: 1, checking: 1 },
      Line { contractor_id: kea, interviewer: "IV7", interviews: 4, checking: 1 },
      Line { contractor_id: tui, interviewer: "amy", interviews: 1, checking: 1 },
    ]

    next = manager().get("/surveys/{work.survey}/interviewers?limit=3").text_at("next")
    expect work.lines("?limit=3") == work.lines()[..3]
    expect work.lines("?after={next}") == work.lines()[3..]
  })
}

test "a line counts batches, every result so far, and what's payable without a check" {
  with_server(() => {
    work = start_fieldwork([quota_of("Otago", 200)])
    passes = work.deliver(work.kea, work_of("iv7", 20))
    waits = work.deliver(work.kea, work_of("iv7", 20, first: 21))
    falls = work.deliver(work.kea, work_of("iv7", 20, first: 41))
    expect work.record_in(passes, [(1, "failed"), (1, "unreachable"), (5, "verified")]) == "passed"
    expect work.record_in(waits, [(1, "verified"), (1, "failed")]) == "checking"
    expect work.record_in(falls, [(1, "verified"), (1, "unreachable"), (2, "failed")]) == "rejected"

    line = work.lines()[0]
    expect (line.interviews, line.checking, line.passed, line.rejected) == (60, 1, 1, 1)
    expect (line.verified, line.failed, line.unreachable, line.payable_unchecked) == (7, 4, 2, 13)
  })
}

test "the filter on failures splits the lines, and combines with the one on watches" {
  with_server(() => {
    work = start_fieldwork([quota_of("Otago", 200)])
    first = work.deliver(work.kea, work_of("iv7", 20) + work_of("iv8", 20) + work_of("iv9", 20))
    expect work.record_in(first, [(3, "verified")]) == "passed"
    expect work.record_in(batch_of("iv8"), [(1, "failed"), (5, "verified")]) == "passed"
    expect work.record_in(batch_of("iv9"), [(2, "failed")]) == "rejected"

    [iv7, iv8, iv9] = work.lines() else panic("there are three")
    expect work.lines("?failed=true") == [iv8, iv9] and work.lines("?failed=false") == [iv7]
    expect work.lines("?failed=true&watched=false") == [iv8]
    expect work.lines("?failed=true&watched=true") == [iv9]

    own = work.own_lines(work.kea)
    expect own.map(line => line.interviewer) == ["iv7", "iv8", "iv9"]
    expect work.own_lines(work.kea, "?failed=true") == own[1..]
    expect work.own_lines(work.kea, "?failed=false") == own[..1]
    for client in [manager(), work.kea.client] {
      expect client.get("/surveys/{work.survey}/interviewers?failed=maybe").status() == 400
    }
  })
}

// ## A contractor's own list

test "a contractor has a line for each of their interviewers, with nothing about a watch" {
  with_server(() => {
    work = start_fieldwork([quota_of("Otago", 200)])
    _ = work.record_in(work.deliver(work.kea, work_of("iv7", 20)), [(3, "verified")])
    _ = work.record_in(work.deliver(work.kea, work_of("iv8", 20)), [(2, "failed")])

    contractor_id = work.kea.id
    expect work.own_lines(work.kea) == [
      OwnLine { contractor_id, interviewer: "iv7", interviews: 20, passed: 1, verified: 3 },
      OwnLine { contractor_id, interviewer: "iv8", interviews: 20, rejected: 1, failed: 2 },
    ]
  })
}

test "a contractor's line adds up a code's batches, and can be read after the close" {
  with_server(() => {
    work = start_fieldwork([quota_of("Otago", 200)])
    first = work.deliver(work.kea, work_of("iv7", 20))
    expect work.record_in(first, [(1, "failed"), (1, "unreachable"), (5, "verified")]) == "passed"
    _ = work.record_in(work.deliver(work.kea, work_of("IV7", 10, first: 21)), [(3, "verified")])
    scenes.skip(241h)

    line = OwnLine {
      contractor_id: work.kea.id,
      interviewer: "iv7",
      interviews: 30,
      passed: 2,
      verified: 8,
      failed: 1,
      unreachable: 1,
    }

    expect work.own_lines(work.kea) == [line] and work.own_lines(work.kea, "?failed=true") == [line]
    expect work.own_lines(work.kea, "?failed=false") == []
  })
}

test "a contractor's line counts none of a rival's work under the same code" {
  with_server(() => {
    work = start_fieldwork([quota_of("Otago", 200)])
    (kea, tui, interviewer) = (work.kea.id, work.tui.id, "iv7")
    _ = work.record_in(work.deliver(work.tui, work_of("iv7", 20)), [(2, "failed")])
    _ = work.record_in(work.deliver(work.kea, work_of("iv7", 5)), [(3, "verified")])

    expect work.own_lines(work.kea)
      == [OwnLine { contractor_id: kea, interviewer, interviews: 5, passed: 1, verified: 3 }]
    expect work.own_lines(work.kea, "?failed=true") == []
    expect work.own_lines(work.tui)
      == [OwnLine { contractor_id: tui, interviewer, interviews: 20, rejected: 1, failed: 2 }]
    expect work.lines().map(line => (line.contractor_id, line.payable_unchecked))
      == [(tui, 0), (kea, 2)]
  })
}

test "a contractor's line and filter count a batch's results only once it's decided" {
  with_server(() => {
    work = start_fieldwork([quota_of("Otago", 200)])
    batch = work.deliver(work.kea, work_of("iv7", 20))
    before = work.own_lines(work.kea)
    expect work.record_in(batch, [(1, "failed"), (1, "unreachable"), (4, "verified")]) == "checking"
    expect work.own_lines(work.kea) == before
      and work.own_lines(work.kea, "?failed=false") == before
    expect work.own_lines(work.kea, "?failed=true") == [] and work.lines("?failed=true").size == 1

    expect work.record_in(batch, [(1, "verified")]) == "passed"
    expect work.own_lines(work.kea, "?failed=true")
        .map(line => (line.verified, line.failed, line.unreachable))
      == [(5, 1, 1)]
  })
}

test "a contractor's pages go through the lines that the filter keeps" {
  set_time_limit(2m)
  with_server(() => {
    work = start_fieldwork([quota_of("Otago", 200)])
    _ = work.deliver(work.tui, work_of("t", 1))
    interviews =
      List.filled_by(600, at => scenes.Interview { reference: "r{at}", interviewer: "k{at}" })
    last_batch = work.try_deliver(work.kea.client, interviews).int_at("batches.599.id")

    path = "/surveys/{work.survey}/interviewers"
    lines = interviews.map(each => OwnLine {
      contractor_id: work.kea.id,
      interviewer: each.interviewer,
      interviews: 1,
      checking: 1,
    })

    next = work.kea.client.get(path).text_at("next")
    expect work.own_lines(work.kea) == lines[..500]
    expect work.own_lines(work.kea, "?after={next}") == lines[500..]

    check = manager().get("/batches/{last_batch}/sample").int_at("items.0.interview_id")
    expect work.checker.client.put("/checks/{check}", `{"state":"failed"}`).text_at("batch_status")
      == "rejected"
    expect work.own_lines(work.kea, "?failed=true")
      == [OwnLine { ..copy lines[599], checking: 0, rejected: 1, failed: 1 }]

    next_kept = work.kea.client.get("{path}?failed=false").text_at("next")
    expect work.own_lines(work.kea, "?failed=false&after={next_kept}") == lines[500..599]
  })
}

test "only a manager or the survey's contractors read the record, and watches stay a manager's" {
  with_server(() => {
    work = start_fieldwork([quota_of("Otago", 200)])
    path = "/surveys/{work.survey}/interviewers"
    expect work.own_lines(work.kea) == []
    expect manager().get("/surveys/99/interviewers").status() == 404

    stranger = scenes.add_person("weka", "contractor")
    for query in ["", "?failed=true", "?watched=true"] {
      expect stranger.client.get("{path}{query}").status() == 404
    }

    for asked in [path, "{path}?failed=maybe", "/surveys/99/interviewers"] {
      expect work.checker.client.get(asked).status() == 403
    }

    _ = work.deliver(work.kea, work_of("iv7", 20))
    expect work.watch(work.kea, "iv7", work.kea.client).status() == 403
    for query in ["?watched=true", "?watched=false", "?failed=false&watched=true"] {
      expect work.kea.client.get("{path}{query}").status() == 403
    }
  })
}
