#!/usr/bin/env python3
# Runs a survey with many quotas, in a database that holds a large earlier survey with few.
from service import (
    Client, add_contractor, add_person, deliver_batches, order_survey, record_sample, regions,
    running, update_statistics,
)

with running():
    _, checker = add_person("checker")
    quotas = regions(4, target=20_000)
    earlier = order_survey(quotas)
    contractor = add_contractor(earlier, 40)
    for start in range(0, 100_000, 5000):
        deliver_batches(contractor, earlier, quotas, range(start, start + 5000), batch_size=250)
    update_statistics()

    quotas = regions(1000, target=5)
    survey = order_survey(quotas, sample_percent=1)
    contractor = add_contractor(survey, 40)
    first, second = [
        deliver_batches(contractor, survey, quotas, range(start, start + 5000), batch_size=5000)[0]
        for start in [0, 5000]
    ]

    record_sample(checker, second, "verified")
    record_sample(checker, first, "failed", count=2)
    assert Client().call("GET", f"{survey}/payables")["total"] == 5000 * 40
