#!/usr/bin/env python3
# A manager ends a checker's token, and then replaces another's, while twelve callers record results
# with it in three surveys.
import time
from concurrent.futures import ThreadPoolExecutor

from service import (
    Client, add_contractor, add_person, deliver_batches, order_survey, regions, running, sql,
    try_record,
)


def draw_checks(checker):
    quotas = regions(1, target=100_000)
    survey = order_survey(quotas, sample_percent=100)
    [batch] = deliver_batches(add_contractor(survey, 40), survey, quotas, range(5000), 5000)
    return checker.sample_of(batch)


# Returns when each result was sent, and its check, up to the first that's refused.
def record_until_refused(checker, checks):
    recorded = []
    for check in checks:
        sent_at = time.monotonic()
        status, answer = try_record(checker, check, "verified")
        if status == 401:
            break
        assert status == 200, answer
        recorded.append((sent_at, check["interview_id"]))
    return recorded


with running(), ThreadPoolExecutor(12) as pool:
    for method, success in [("DELETE", 204), ("POST", 201)]:
        account, checker = add_person("checker")
        samples = [draw_checks(checker) for _ in range(3)]
        callers = [
            pool.submit(record_until_refused, checker, sample[at::4])
            for sample in samples for at in range(4)
        ]

        time.sleep(1)
        asked_at = time.monotonic()
        status, answer = Client().send(method, f"/accounts/{account}/token")
        ended_at = time.monotonic()
        assert status == success and ended_at - asked_at < 5, (status, ended_at - asked_at)
        assert checker.send("GET", "/checks")[0] == 401
        if method == "POST":
            Client(answer["token"]).call("GET", "/checks")

        recorded = [each for caller in callers for each in caller.result()]
        assert all(sent_at < ended_at for sent_at, _ in recorded)
        kept = sql(f"select interview_id from spot_check where checker_id = {account}")
        assert sorted(map(int, kept.split())) == sorted(check for _, check in recorded)
