#!/usr/bin/env python3
# A manager starts a watch on 100,000 interviews just before the close, and a rival's delivery has
# to wait for it. It needs PROGRAM, PORT and an empty database in DATABASE_URL.
import sys
import time
from concurrent.futures import ThreadPoolExecutor
from pathlib import Path

sys.path.insert(0, str(Path(__file__).resolve().parent.parent / "test"))
from service import (
    Client, add_contractor, deliver_batches, order_survey, regions, running, sleep_until, watch,
)

with running(), ThreadPoolExecutor(1) as pool:
    quotas = regions(1, target=100_000)
    close = time.time() + 60
    survey = order_survey(quotas, close)
    kea, tui = add_contractor(survey, 40), add_contractor(survey, 40)
    for start in range(0, 100_000, 5000):
        [suspect] = deliver_batches(kea, survey, quotas, range(start, start + 5000), 5000)

    sleep_until(close - 3)
    watched = pool.submit(watch, Client(), suspect)
    sleep_until(close - 2)
    [batch] = deliver_batches(tui, survey, quotas, range(20), 20)
    assert time.time() > close, "the watch was too quick to test anything"
    assert watched.result()["interviews"] == 100_000
    assert len(Client().sample_of(batch)) == 3
