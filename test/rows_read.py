#!/usr/bin/env python3
# The work that a survey costs follows its own size, whatever else the database holds. Postgres
# plans by statistics, which mostly describe earlier surveys. So this plays the same fieldwork after
# several histories, and counts the rows that Postgres read, which doesn't vary as time does.
import itertools
import time

from service import (
    Client, add_contractor, add_person, deliver_batches, fail_first_checks, freeze_statistics,
    order_survey, record_sample, regions, running, sql, update_statistics, watch,
)

# An earlier survey's quotas, interviews and batch size, and how many of its batches had a failure.
HISTORIES = [(2, 60, 6, 0), (2, 60, 6, 10), (1, 10_000, 5000, 0), (500, 10_000, 25, 0)]

# Postgres rightly scans a table of a few hundred rows in place of using its index.
MAX_READS_PER_INTERVIEW = 500


class Survey:
    def __init__(self, quotas):
        self.quotas = quotas
        self.path = order_survey(quotas)
        self.contractor = add_contractor(self.path, 40)
        self.size = 0

    def deliver(self, count, batch_size, prefix="i"):
        numbers = range(self.size, self.size + count)
        self.size += count
        return deliver_batches(self.contractor, self.path, self.quotas, numbers, batch_size, prefix)


def start_survey():
    survey = Survey(regions(300, target=5))
    survey.deliver(10, batch_size=10)
    return survey


def filter_by_failures(survey):
    for client, wanted in itertools.product([Client(), survey.contractor], ["true", "false"]):
        client.call("GET", f"{survey.path}/interviewers?failed={wanted}")


def play(survey):
    _, checker = add_person("checker")

    # After a few calls, a connection keeps the plans that it made while the tables were small.
    for _ in range(24):
        survey.deliver(1, batch_size=1)
        filter_by_failures(survey)

    large, usual, _ = [survey.deliver(2000, size)[0] for size in [2000, 20, 1]]
    [unanswered] = survey.deliver(20, batch_size=20)
    [suspect] = survey.deliver(500, batch_size=500, prefix="suspect")
    record_sample(checker, usual, "verified")
    record_sample(checker, unanswered, "unreachable")
    record_sample(checker, unanswered, "verified")
    record_sample(checker, large, "failed", count=2)

    # That rejection started a watch, so these new codes are watched. A manager watches an old one.
    survey.deliver(500, batch_size=2, prefix="new")
    watch(Client(), suspect)
    Client().call("GET", f"{survey.path}/interviewers?watched=true")

    filter_by_failures(survey)
    for client in [Client(), survey.contractor]:
        client.list_all(f"{survey.path}/interviewers")
        for report in ["payables", "quotas", "batches"]:
            client.call("GET", f"{survey.path}/{report}")
        for listing in ["interviews", "sample"]:
            client.call("GET", f"/batches/{large['id']}/{listing}")
    Client().call("GET", f"{survey.path}/progress")
    checker.call("GET", "/checks")


# A connection reports its counts as it closes, so call this once the server has stopped.
def rows_read():
    deadline = time.monotonic() + 60
    while sql("""
        select pid from pg_stat_activity
        where datname = current_database() and backend_type = 'client backend'
          and pid <> pg_backend_pid()
        """):
        assert time.monotonic() < deadline, "the server's connections didn't close"
        time.sleep(0.1)

    lines = sql("""
        select relname, seq_tup_read
          + (select coalesce(sum(idx_tup_read), 0) from pg_stat_user_indexes i where i.relid = t.relid)
        from pg_stat_user_tables t
        """).splitlines()
    return {table: int(count) for table, count in (line.split("|") for line in lines)}


def measure(history, is_in_statistics):
    sql("set client_min_messages = warning; drop schema public cascade; create schema public")
    with running():
        freeze_statistics()
        if history:
            quota_count, size, batch_size, failures = history
            earlier = Survey(regions(quota_count, target=size // quota_count // 2))
            while earlier.size < size:
                batches = earlier.deliver(min(size, 5000), batch_size)
            fail_first_checks(batches[:failures])
            survey = start_survey() if is_in_statistics else None
            update_statistics()

    before = rows_read()
    with running():
        if not is_in_statistics:
            survey = start_survey()
        play(survey)
    return {table: (count - before[table]) // survey.size for table, count in rows_read().items()}


assert not sql("select relname from pg_stat_user_tables"), "this would erase a database in use"

excesses = []
for history, is_in_statistics in [(None, False), *itertools.product(HISTORIES, [False, True])]:
    reads = measure(history, is_in_statistics)
    assert reads["interview"] >= 1, "Postgres isn't counting"
    excesses += [
        f"after {history}, {is_in_statistics=}: {count} rows of {table} for each interview"
        for table, count in reads.items() if count > MAX_READS_PER_INTERVIEW
    ]
assert not excesses, "\n" + "\n".join(excesses)
