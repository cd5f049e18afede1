import json
import keys
import server/scenarios
import ./scenes { Fieldwork, manager, sample_size, start_at_one_rate, with_server }

with scenarios
with keys.Keys, KeyChecks = scenes.test_keys()

// What the first interviewer to deliver has still to verify.
fn still_to_verify(work: Fieldwork) -> Int { work.lines()[0].still_to_verify }

fn codes(work: Fieldwork, query: Str) -> List<Text> {
  work.lines(query).map(line => line.interviewer)
}

// ## A manager's watch

test "a manager's watch draws the rest of a batch, and replies with the interviewer's line" {
  with_server(() => {
    work = start_at_one_rate(target: 200)
    batch = work.send(work.kea, [("iv7", 20)])
    _ = work.record_in(batch, [(1, "verified")])

    reply = work.watch(work.kea, "IV7")
    expect reply.status() == 200 and reply.text_at("interviewer") == "iv7"
    expect reply.int_at("still_to_verify") == 30 and work.open_checks().size == 19
    expect reply.body == json.encode(work.lines()[0]) and work.lines()[0].is_watched
  })
}

test "a watch draws that interviewer's undecided and later work, and nothing else" {
  with_server(() => {
    work = start_at_one_rate(target: 200)
    [passed, first, second] =
      List.filled_by(3, _ => work.send(work.kea, [("iv7", 20)])) else panic("there are three")
    _ = work.record_in(passed, [(3, "verified")])
    (colleague, rival) = (work.send(work.kea, [("iv8", 20)]), work.send(work.tui, [("iv7", 20)]))

    other = scenes.order_survey([("Otago", 1)]).int_at("id")
    _ = scenes.add_contract(other, work.kea)
    elsewhere =
      scenes.deliver(work.kea.client, other, scenes.work_of("iv7", 20)).int_at("batches.0.id")

    _ = work.watch(work.kea, "iv7")
    expect [passed, first, second, colleague, rival, elsewhere].map(id => sample_size(id))
      == [3, 20, 20, 3, 3, 3]
    expect work.owed_to(work.kea) == "800.00"
    expect codes(work, "?watched=true") == ["iv7"]
      and codes(work, "?watched=false") == ["iv8", "iv7"]

    later = work.send(work.kea, [("IV7", 20), ("iv8", 20)])
    expect sample_size(later) == 20 and sample_size(later + 1) == 3
  })
}

test "a manager can start a watch after fieldwork closes" {
  with_server(() => {
    work = start_at_one_rate()
    batch = work.send(work.kea, [("iv7", 20)])
    scenes.skip(241h)
    expect work.watch(work.kea, "iv7").status() == 200 and sample_size(batch) == 20
  })
}

test "only a manager starts a watch, on a code that has delivered, and nobody ends one" {
  with_server(() => {
    work = start_at_one_rate()
    _ = work.send(work.kea, [("iv7", 20)])
    for person in [work.kea, work.checker] {
      expect work.watch(work.kea, "iv7", person.client).status() == 403
    }

    for (contractor, code) in [(work.tui, "iv7"), (work.kea, "iv8"), (work.checker, "iv7")] {
      expect work.watch(contractor, code).status() == 404
    }

    other = scenes.order_survey([("Otago", 1)]).int_at("id")
    for survey in [other, 99] {
      expect Fieldwork { ..copy work, survey }.watch(work.kea, "iv7").status() == 404
    }

    expect work.watch(work.kea, "iv 7").status() == 400 and still_to_verify(work) == 0
    expect manager().delete("/surveys/{work.survey}/watches").status() == 405
  })
}
