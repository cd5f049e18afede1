#!/usr/bin/env python3
# Checks all of the largest batch, in which only one household answers.
from service import (
    add_contractor, add_person, deliver_batches, order_survey, record_sample, regions, running,
)

with running():
    _, checker = add_person("checker")
    quotas = regions(1000, target=5)
    survey = order_survey(quotas)
    kea, tui = add_contractor(survey, 40), add_contractor(survey, 40)

    # Kea takes every place. Tui has the same references, and is surplus.
    [placed], [surplus] = [
        deliver_batches(each, survey, quotas, range(5000), batch_size=5000) for each in (kea, tui)
    ]
    record_sample(checker, surplus, "verified")

    record_sample(checker, placed, "unreachable")
    assert len(checker.list_all("/checks")) == 4500
    record_sample(checker, placed, "unreachable", count=4499)
    assert record_sample(checker, placed, "verified") == ["passed"]

    assert kea.call("GET", f"{survey}/payables")["total"] == 40
    assert tui.call("GET", f"{survey}/payables")["total"] == 4999 * 40
