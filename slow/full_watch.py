#!/usr/bin/env python3
# Watches an interviewer who has a whole contract's 200,000 interviews being checked, and then lists
# a contract with 200,000 interviewers. It prints any request that's slow, and needs PROGRAM, PORT
# and an empty database in DATABASE_URL.
import sys
from pathlib import Path

sys.path.insert(0, str(Path(__file__).resolve().parent.parent / "test"))
from service import (
    Client, add_contractor, deliver_batches, order_survey, regions, running, sql, watch,
)

with running():
    manager = Client()
    quotas = regions(1000, target=100)
    survey = order_survey(quotas, sample_percent=1)
    contractor = add_contractor(survey, 40)
    for start in range(0, 200_000, 5000):
        [batch] = deliver_batches(contractor, survey, quotas, range(start, start + 5000), 5000)
    assert watch(manager, batch)["interviews"] == 200_000
    assert sql("select count(*) from spot_check where state = 'open'") == "200000"
    assert contractor.list_all(f"{survey}/interviewers?failed=false")[0]["interviews"] == 200_000

    # The first code is watched, and so are all that are new after it.
    contractor = add_contractor(survey, 40)
    for start in range(0, 200_000, 5000):
        numbers = range(start, start + 5000)
        batches = deliver_batches(contractor, survey, quotas, numbers, 1, prefix=f"{start}-")
        if start == 0:
            watch(manager, batches[0])
    lines = manager.list_all(f"{survey}/interviewers")
    assert [line["is_watched"] for line in lines] == [True] * 2 + [False] * 4999 + [True] * 195_000
    assert len(manager.call("GET", f"{survey}/interviewers?watched=false")["items"]) == 500
    assert len(contractor.list_all(f"{survey}/interviewers")) == 200_000
    for client in [manager, contractor]:
        assert client.list_all(f"{survey}/interviewers?failed=true") == []
