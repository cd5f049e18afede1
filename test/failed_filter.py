#!/usr/bin/env python3
# Lists 15,000 new interviewers by whether a check has failed, while Postgres's statistics still
# describe a small earlier survey in which some did.
import time

from service import (
    Client, add_contractor, deliver_batches, fail_first_checks, freeze_statistics, order_survey,
    regions, running, update_statistics,
)

with running():
    freeze_statistics()
    quotas = regions(20, target=5000)
    earlier = order_survey(quotas)
    batches = deliver_batches(add_contractor(earlier, 40), earlier, quotas, range(1200), 20)
    fail_first_checks(batches[:10])
    update_statistics()

    survey = order_survey(quotas)
    tui = add_contractor(survey, 40)
    for start in range(0, 15_000, 5000):
        deliver_batches(tui, survey, quotas, range(start, start + 5000), 1, prefix=f"{start}-")
        for client in [Client(), tui]:
            asked_at = time.monotonic()
            assert client.list_all(f"{survey}/interviewers?failed=true") == []
            assert time.monotonic() - asked_at < 2
