#!/usr/bin/env python3
# Checks all of the largest batch, in which only one household answers.
from service import (
    add_contractor, add_person, deliver_batches, order_survey, record, regions, running,
)

with running():
    _, checker = add_person("checker")
    quotas = regions(1000, target=5)
    survey = order_survey(quotas)
    kea, tui = add_contractor(survey, 40), add_contractor(survey, 40)

    # Kea takes every place. Tui has the same references, and is surplus.
    [placed], [surplus] = [
        deliver_batches(each, survey, quotas, range(5000), batch_size=5000) for each in (kea, tui)
    ]
    for check in checker.list_all(f"/batches/{surplus['id']}/sample"):
        assert record(checker, check, "verified")[0] == 200

    for check in checker.list_all(f"/batches/{placed['id']}/sample"):
        assert record(checker, check, "unreachable")[0] == 200
    *rest, last = checker.list_all("/checks")
    assert len(rest) == 4499
    for check in rest:
        assert record(checker, check, "unreachable")[0] == 200
    assert record(checker, last, "verified")[1]["batch_status"] == "passed"

    assert kea.call("GET", f"{survey}/payables")["total"] == 40
    assert tui.call("GET", f"{survey}/payables")["total"] == 4999 * 40
