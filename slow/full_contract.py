#!/usr/bin/env python3
# Fills a contract to its limit of 200,000 interviews, in one quota and then in 1000, and prints any
# request that's slow. It needs PROGRAM, PORT and an empty database in DATABASE_URL.
import sys
from pathlib import Path

sys.path.insert(0, str(Path(__file__).resolve().parent.parent / "test"))
from service import (
    Client, add_contractor, add_person, deliver_batches, interview, order_survey, record_sample,
    regions, running, try_deliver,
)

with running():
    _, checker = add_person("checker")
    for quota_count in [1, 1000]:
        quotas = regions(quota_count, target=100_000 // quota_count)
        survey = order_survey(quotas)
        contractor = add_contractor(survey, 10_000)
        for start in range(0, 200_000, 5000):
            deliver_batches(contractor, survey, quotas, range(start, start + 5000), batch_size=5000)
        _, answer = try_deliver(contractor, survey, [interview("200000", "i0", quotas[0])])
        assert answer["code"] == "too_many_interviews"

        batches = contractor.list_all(f"{survey}/batches")
        record_sample(checker, batches[20], "verified")

        # This rejection starts a watch, which draws the rest of the other 38 batches.
        record_sample(checker, batches[0], "failed", count=2)
        assert len(checker.sample_of(batches[39])) == 5000

        assert len(contractor.list_all(f"/batches/{batches[20]['id']}/interviews")) == 5000
        assert len(contractor.sample_of(batches[20])) == 500
        assert checker.call("GET", "/checks")["next"]
        for client in [Client(), contractor]:
            assert client.call("GET", f"{survey}/payables")["total"] == 50_000_000
            assert all(each["open"] == 0 for each in client.call("GET", f"{survey}/quotas")["quotas"])
        progress = Client().call("GET", f"{survey}/progress")["quotas"]
        assert sum(each["surplus"] for each in progress) == 95_000
