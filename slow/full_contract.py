#!/usr/bin/env python3
# Fills a contract to its limit of 200,000 interviews, in one quota and then in 1000, and prints any
# request that's slow. It needs PROGRAM, PORT and an empty database in DATABASE_URL.
import sys
from pathlib import Path

sys.path.insert(0, str(Path(__file__).resolve().parent.parent / "test"))
from service import Client, add_contractor, add_person, interview, order_survey, record, running

with running():
    _, checker = add_person("checker")
    for quota_count in [1, 1000]:
        quotas = [
            {"region": f"r{n}", "household_type": "single", "target": 100_000 // quota_count}
            for n in range(quota_count)
        ]
        survey = order_survey(quotas)
        contractor = add_contractor(survey, 10_000)

        def deliver(numbers):
            interviews = [interview(str(n), "a", quotas[n % quota_count]) for n in numbers]
            return contractor.send("POST", f"{survey}/batches", {"interviews": interviews})

        for start in range(0, 200_000, 5000):
            status, answer = deliver(range(start, start + 5000))
            assert status == 201, answer
        assert deliver([200_000])[1]["code"] == "too_many_interviews"

        batches = contractor.list_all(f"{survey}/batches")
        for check in checker.list_all(f"/batches/{batches[20]['id']}/sample"):
            assert record(checker, check, "verified")[0] == 200

        # This rejection starts a watch, which draws the rest of the other 38 batches.
        for check in checker.list_all(f"/batches/{batches[0]['id']}/sample")[:2]:
            assert record(checker, check, "failed")[0] == 200
        assert len(checker.list_all(f"/batches/{batches[39]['id']}/sample")) == 5000

        assert len(contractor.list_all(f"/batches/{batches[20]['id']}/interviews")) == 5000
        assert len(contractor.list_all(f"/batches/{batches[20]['id']}/sample")) == 500
        assert checker.call("GET", "/checks")["next"]
        for client in [Client(), contractor]:
            assert client.call("GET", f"{survey}/payables")["total"] == 50_000_000
            assert all(each["open"] == 0 for each in client.call("GET", f"{survey}/quotas")["quotas"])
        progress = Client().call("GET", f"{survey}/progress")["quotas"]
        assert sum(each["surplus"] for each in progress) == 95_000
