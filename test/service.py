# Helpers for the scripts that run the built program.
import contextlib
import json
import os
import subprocess
import time
import urllib.error
import urllib.request
from dataclasses import dataclass
from datetime import datetime, timezone

ADMIN_TOKEN = "the-admin-token-for-scripts"
PORT = int(os.environ["PORT"])
TABLES = [
    "account", "survey", "quota", "contract", "interviewer", "batch", "interview", "spot_check",
]


@dataclass
class Client:
    token: str = ADMIN_TOKEN
    port: int = PORT

    def send(self, method, path, body=None):
        request = urllib.request.Request(
            f"http://127.0.0.1:{self.port}{path}",
            method=method,
            data=None if body is None else json.dumps(body, ensure_ascii=False).encode(),
            headers={"authorization": f"Bearer {self.token}", "content-type": "application/json"},
        )
        started = time.monotonic()
        try:
            reply = urllib.request.urlopen(request, timeout=300)
        except urllib.error.HTTPError as refusal:
            reply = refusal
        with reply:
            answer = reply.status, None if reply.status == 204 else json.load(reply)
        if (seconds := time.monotonic() - started) > 0.5:
            print(f"{method} {path} took {seconds:.1f} s", flush=True)
        return answer

    def call(self, method, path, body=None):
        status, answer = self.send(method, path, body)
        assert status in (200, 201), (method, path, status, answer)
        return answer

    def list_all(self, path):
        page = self.call("GET", path)
        items = page["items"]
        separator = "&" if "?" in path else "?"
        while page.get("next"):
            page = self.call("GET", f"{path}{separator}after={page['next']}")
            items += page["items"]
        return items

    def sample_of(self, batch):
        return self.list_all(f"/batches/{batch['id']}/sample")


@contextlib.contextmanager
def running(port=PORT):
    settings = {**os.environ, "PORT": str(port), "ADMIN_TOKEN": ADMIN_TOKEN}
    with open(f"server-{port}.log", "w") as log:
        server = subprocess.Popen([os.environ["PROGRAM"]], env=settings, stderr=log)
    try:
        deadline = time.monotonic() + 60
        while True:
            try:
                urllib.request.urlopen(f"http://127.0.0.1:{port}/healthz", timeout=5).close()
                break
            except OSError:
                assert server.poll() is None and time.monotonic() < deadline, "it didn't start"
                time.sleep(0.1)
        yield
    finally:
        server.terminate()
        server.wait()


def sql(statement):
    command = ["psql", os.environ["DATABASE_URL"], "-XAtq", "-c", statement]
    return subprocess.run(command, check=True, stdout=subprocess.PIPE, text=True).stdout.strip()


# Postgres does this by itself, about a minute after a table has grown by a tenth.
def update_statistics():
    sql(f"analyze {', '.join(TABLES)}")


# After this, only `update_statistics` changes them.
def freeze_statistics():
    for table in TABLES:
        sql(f"alter table {table} set (autovacuum_enabled = false)")


def add_person(role):
    account = Client().call("POST", "/accounts", {"name": role, "role": role})["id"]
    return account, Client(Client().call("POST", f"/accounts/{account}/token")["token"])


def sleep_until(moment):
    time.sleep(max(moment - time.time(), 0))


# `close` is a time as `time.time` gives it.
def order_survey(quotas, close=None, **plan):
    closes_at = "2999-01-01T00:00:00Z"
    if close:
        closes_at = datetime.fromtimestamp(close, timezone.utc).isoformat()
    body = {"name": "Housing", "closes_at": closes_at, "plan": plan, "quotas": quotas}
    return f"/surveys/{Client().call('POST', '/surveys', body)['id']}"


def regions(count, target):
    return [{"region": f"r{n}", "household_type": "single", "target": target} for n in range(count)]


def add_contractor(survey, rate):
    account, client = add_person("contractor")
    Client().call("POST", f"{survey}/contracts", {"contractor_id": account, "rate": rate})
    return client


def interview(reference, interviewer, quota):
    return {
        "reference": reference,
        "interviewer": interviewer,
        "region": quota["region"],
        "household_type": quota["household_type"],
    }


# Returns the status and the answer, whether or not it's taken.
def try_deliver(contractor, survey, interviews):
    return contractor.send("POST", f"{survey}/batches", {"interviews": interviews})


# Spreads interviews with these references over the quotas, and returns their batches.
def deliver_batches(contractor, survey, quotas, numbers, batch_size, prefix="i"):
    status, answer = try_deliver(contractor, survey, [
        interview(str(n), f"{prefix}{at // batch_size}", quotas[n % len(quotas)])
        for at, n in enumerate(numbers)
    ])
    assert status == 201, (status, answer)
    return answer["batches"]


# Returns the status and the answer, whether or not it's taken.
def try_record(checker, check, state):
    return checker.send("PUT", f"/checks/{check['interview_id']}", {"state": state})


# Records one result for each check that's now open in the batch's sample, or for the first `count`.
# Returns the batch's status after each.
def record_sample(checker, batch, state, count=None):
    checks = [check for check in checker.sample_of(batch) if check["state"] == "open"]
    statuses = []
    for check in checks[:count]:
        status, answer = try_record(checker, check, state)
        assert status == 200, (status, answer)
        statuses.append(answer["batch_status"])
    assert statuses, "the batch has no open check"
    return statuses


def fail_first_checks(batches):
    _, checker = add_person("checker")
    for batch in batches:
        record_sample(checker, batch, "failed", count=1)


def watch(manager, batch):
    body = {"contractor_id": batch["contractor_id"], "interviewer": batch["interviewer"]}
    return manager.call("POST", f"/surveys/{batch['survey_id']}/watches", body)
