#!/usr/bin/env python3
# Kea sends eight of the largest deliveries just before the close, and Tui's have to wait for them.
import time
from concurrent.futures import ThreadPoolExecutor

from service import (
    Client, add_contractor, deliver_batches, interview, order_survey, regions, running, sleep_until,
    try_deliver,
)

with running(), ThreadPoolExecutor(9) as pool:
    quotas = regions(1, target=100_000)
    close = time.time() + 8
    survey = order_survey(quotas, close)
    kea, tui = add_contractor(survey, 40), add_contractor(survey, 40)

    sleep_until(close - 4)
    on_time = [
        pool.submit(deliver_batches, kea, survey, quotas, range(start, start + 5000), 20)
        for start in range(0, 40_000, 5000)
    ]
    sleep_until(close - 3)
    on_time.append(pool.submit(deliver_batches, tui, survey, quotas, range(20), 20))

    sleep_until(close + 0.01)
    status, answer = try_deliver(tui, survey, [interview("late", "i0", quotas[0])])
    assert (status, answer["code"]) == (409, "closed")

    assert [len(each.result()) for each in on_time] == [250] * 8 + [1]
    assert Client().call("GET", f"{survey}/quotas")["quotas"][0]["open"] == 59_980
