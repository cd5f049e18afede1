#!/usr/bin/env python3
# Contractors and checkers work on one survey at once, through two copies of the server.
import random
from concurrent.futures import ThreadPoolExecutor

from service import (
    PORT, Client, add_contractor, add_person, interview, order_survey, running, try_deliver,
    try_record, watch,
)

QUOTAS = [{"region": region, "household_type": "single", "target": 40} for region in "ABC"]


def either_copy(client):
    return Client(client.token, PORT + random.randrange(2))


def finding(reference):
    if int(reference) % 5 == 0:
        return "failed"
    return "unreachable" if int(reference) % 7 < 2 else "verified"


with running(PORT), running(PORT + 1), ThreadPoolExecutor(8) as pool:
    survey = order_survey(QUOTAS)
    contractors = [add_contractor(survey, 40), add_contractor(survey, 40)]
    _, checker = add_person("checker")

    def deliver(number, contractor):
        references = range(number * 12, number * 12 + 12)
        interviews = [interview(str(n), f"i{n % 2}", QUOTAS[n % 3]) for n in references]
        return try_deliver(either_copy(contractor), survey, interviews)[0]

    def check_one(check):
        status, answer = try_record(either_copy(checker), check, finding(check["reference"]))
        assert status == 200 or answer["code"] == "withdrawn", answer

    # Each failure that's counted comes with a decision, however the reads fall among the results.
    def read_failures(contractor):
        for line in either_copy(contractor).call("GET", f"{survey}/interviewers?failed=true")["items"]:
            assert 0 < line["failed"] <= line["passed"] + 2 * line["rejected"], line

    # Both contractors send the same references, and each sends them twice, while the checks from
    # the earlier deliveries come in, a manager starts watches, and they read their own lists.
    for number in range(10):
        checks = [pool.submit(check_one, check) for check in checker.list_all("/checks")]
        checks += [pool.submit(read_failures, each) for each in contractors]
        if number % 3 == 2:
            suspect = random.choice(Client().list_all(f"{survey}/batches"))
            checks.append(pool.submit(watch, either_copy(Client()), suspect))
        sent = [[pool.submit(deliver, number, each) for _ in range(2)] for each in contractors]
        assert all(sorted(each.result() for each in pair) == [201, 409] for pair in sent)
        for check in checks:
            check.result()
    while checks := checker.list_all("/checks"):
        list(pool.map(check_one, checks))

    batches = Client().list_all(f"{survey}/batches")
    assert len(batches) == 40 and all(batch["status"] != "checking" for batch in batches)
    interviews = [each for b in batches for each in Client().list_all(f"/batches/{b['id']}/interviews")]
    interviews.sort(key=lambda each: each["id"])

    placed = 0
    for quota in QUOTAS:
        standings = [
            each["standing"] for each in interviews
            if each["region"] == quota["region"] and each["standing"] != "rejected"
        ]
        assert standings == ["placed" if at < 40 else "surplus" for at in range(len(standings))]
        placed += standings.count("placed")
    assert Client().call("GET", f"{survey}/payables")["total"] == placed * 40

    lines = Client().list_all(f"{survey}/interviewers")
    assert [(line["interviews"], line["passed"] + line["rejected"]) for line in lines] == [(60, 10)] * 4

    # Now that every batch is decided, each contractor has the same figures as a manager.
    own = [line for each in contractors for line in each.list_all(f"{survey}/interviewers")]
    assert len(own) == 4 and all(any(each.items() <= line.items() for line in lines) for each in own)

    # Nobody who was rejected has been cleared without 30 verified interviews.
    assert all(line["is_watched"] for line in lines if line["rejected"] and line["verified"] < 30)
