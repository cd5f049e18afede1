#!/usr/bin/env python3
# Sends the largest survey and deliveries that the limits allow, and decides the largest batch.
from service import (
    Client, add_contractor, add_person, interview, order_survey, record_sample, running,
    try_deliver, watch,
)

with running():
    manager = Client()
    _, checker = add_person("checker")
    quotas = [
        {"region": f"{n:04}" + "𠮷" * 96, "household_type": "𠮷" * 100, "target": 5}
        for n in range(1000)
    ]
    survey = order_survey(quotas, sample_percent=1, min_sample=2, clear_after=5000)
    contractor = add_contractor(survey, 10_000)

    def deliver(prefix, interviewer_of, count=5000, sender=contractor):
        interviews = [
            interview(f"{prefix}{n:063}", interviewer_of(n), quotas[n % 1000]) for n in range(count)
        ]
        return try_deliver(sender, survey, interviews)

    # The first batch takes every place. The second, and then 5000 batches of one, are surplus.
    [first] = deliver("a", lambda n: "a" * 64)[1]["batches"]
    [second] = deliver("b", lambda n: "b" * 64)[1]["batches"]
    assert len(deliver("c", lambda n: f"{n:064}")[1]["batches"]) == 5000
    assert deliver("d", lambda n: "d", count=5001)[0] == 400
    assert len(checker.list_all("/checks")) == 50 + 50 + 5000

    record_sample(checker, second, "verified")
    assert manager.call("GET", f"{survey}/payables")["total"] == 0

    assert record_sample(checker, first, "failed", count=2) == ["checking", "rejected"]

    moved_up = contractor.list_all(f"/batches/{second['id']}/interviews")
    assert [each["reference"] for each in moved_up] == [f"b{n:063}" for n in range(5000)]
    assert all(each["is_payable"] for each in moved_up)
    assert manager.call("GET", f"{survey}/payables")["total"] == 50_000_000
    progress = manager.call("GET", f"{survey}/progress")["quotas"]
    assert [quota["outlook"] for quota in progress] == ["secure"] * 1000
    assert all(quota["open"] == 0 for quota in contractor.call("GET", f"{survey}/quotas")["quotas"])

    # A rival sends the same references, and enough of their households are unreachable that all of
    # the batch is drawn.
    rival = add_contractor(survey, 10_000)
    [third] = deliver("b", lambda n: "b" * 64, sender=rival)[1]["batches"]
    assert deliver("B", lambda n: "b" * 64, sender=rival)[1]["code"] == "repeated_reference"
    assert record_sample(checker, third, "unreachable") == ["checking"] * 50

    sample = checker.sample_of(third)
    assert sorted(check["state"] for check in sample) == ["open"] * 4950 + ["unreachable"] * 50
    progress = manager.call("GET", f"{survey}/progress")["quotas"]
    assert sum(quota["checking"] for quota in progress) == 5000 + 4950

    # The first interviewer has been watched since their batch was rejected. So all of their next
    # batch is drawn, and each of 5000 new codes is watched too.
    [fourth] = deliver("e", lambda n: "A" * 64)[1]["batches"]
    assert len(checker.sample_of(fourth)) == 5000
    assert len(deliver("f", lambda n: f"f{n:063}")[1]["batches"]) == 5000
    lines = manager.list_all(f"{survey}/interviewers")
    assert [line["still_to_verify"] for line in lines] == [5000] + [0] * 5002 + [5000] * 5000
    assert lines[1]["payable_unchecked"] == 4950

    # Each contractor lists their own, and the rival's results are still in an undecided batch.
    own = contractor.list_all(f"{survey}/interviewers")
    assert [line["interviews"] for line in own] == [10_000, 5000] + [1] * 10_000
    assert contractor.list_all(f"{survey}/interviewers?failed=true") == own[:1]
    assert contractor.list_all(f"{survey}/interviewers?failed=false") == own[1:]
    assert [line["unreachable"] for line in rival.list_all(f"{survey}/interviewers")] == [0]

    # The rival has nobody watched, until a manager says so.
    [fifth] = deliver("g", lambda n: "g" * 64, sender=rival)[1]["batches"]
    assert len(checker.sample_of(fifth)) == 50
    assert watch(manager, fifth)["still_to_verify"] == 5000
    assert len(checker.sample_of(fifth)) == 5000
