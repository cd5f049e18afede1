# Helpers for the scripts that run the built program.
import contextlib
import json
import os
import subprocess
import time
import urllib.error
import urllib.request
from dataclasses import dataclass
from datetime import datetime, timezone

ADMIN_TOKEN = "the-admin-token-for-scripts"
PORT = int(os.environ["PORT"])
TABLES = [
    "account", "survey", "quota", "contract", "interviewer", "batch", "interview", "spot_check",
]


@dataclass
class Client:
    token: str = ADMIN_TOKEN
    port: int = PORT

    def send(self, method, path, body=None):
        request = urllib.request.Request(
            f"http://127.0.0.1:{self.port}{path}",
            method=method,
            data=None if body is None else json.dumps(body, ensure_ascii=False).encode(),
            headers={"authorization": f"Bearer {self.token}", "content-type": "application/json"},
        )
        started = time.monotonic()
        try:
            reply = urllib.request.urlopen(request, timeout=300)
        except urllib.error.HTTPError as refusal:
            reply = refusal
        with reply:
            answer = reply.status, None if reply.status == 204 else json.load(reply)
        if (seconds := time.monotonic() - started) > 0.5:
            print(f"{method} {path} took {seconds:.1f} s", flush=True)
        return answer

    def call(self, method, path, body=None):
        status, answer = self.send(method, path, body)
        assert status in (200, 201), (method, path, status, answer)
        return answer

    def list_all(self, path):
        page = self.call("GET", path)
        items = page["items"]
        while page.get("next"):
            page = self.call("GET", f"{path}?after={page['next']}")
            items += page["items"]
        return items


@contextlib.contextmanager
def running(port=PORT):
    settings = {**os.environ, "PORT": str(port), "ADMIN_TOKEN": ADMIN_TOKEN}
    with open(f"server-{port}.log", "w") as log:
        server = subprocess.Popen([os.environ["PROGRAM"]], env=settings, stderr=log)
    try:
        deadline = time.monotonic() + 60
        while True:
            try:
                urllib.request.urlopen(f"http://127.0.0.1:{port}/healthz", timeout=5).close()
                break
            except OSError:
                assert server.poll() is None and time.monotonic() < deadline, "it didn't start"
                time.sleep(0.1)
        yield
    finally:
        server.terminate()
        server.wait()


def sql(statement):
    command = ["psql", os.environ["DATABASE_URL"], "-XAtq", "-c", statement]
    return subprocess.run(command, check=True, stdout=subprocess.PIPE, text=True).stdout.strip()


# Postgres does this by itself, about a minute after a table has grown by a tenth.
def update_statistics():
    sql(f"analyze {', '.join(TABLES)}")


def add_person(role):
    account = Client().call("POST", "/accounts", {"name": role, "role": role})["id"]
    return account, Client(Client().call("POST", f"/accounts/{account}/token")["token"])


def sleep_until(moment):
    time.sleep(max(moment - time.time(), 0))


# `close` is a time as `time.time` gives it.
def order_survey(quotas, close=None, **plan):
    closes_at = "2999-01-01T00:00:00Z"
    if close:
        closes_at = datetime.fromtimestamp(close, timezone.utc).isoformat()
    body = {"name": "Housing", "closes_at": closes_at, "plan": plan, "quotas": quotas}
    return f"/surveys/{Client().call('POST', '/surveys', body)['id']}"


def regions(count, target):
    return [{"region": f"r{n}", "household_type": "single", "target": target} for n in range(count)]


def add_contractor(survey, rate):
    account, client = add_person("contractor")
    Client().call("POST", f"{survey}/contracts", {"contractor_id": account, "rate": rate})
    return client


def interview(reference, interviewer, quota):
    return {
        "reference": reference,
        "interviewer": interviewer,
        "region": quota["region"],
        "household_type": quota["household_type"],
    }


# Spreads interviews with these references over the quotas, and returns their batches.
def deliver_batches(contractor, survey, quotas, numbers, batch_size, prefix="i"):
    interviews = [
        interview(str(n), f"{prefix}{at // batch_size}", quotas[n % len(quotas)])
        for at, n in enumerate(numbers)
    ]
    return contractor.call("POST", f"{survey}/batches", {"interviews": interviews})["batches"]


def record(checker, check, state):
    return checker.send("PUT", f"/checks/{check['interview_id']}", {"state": state})


def watch(manager, batch):
    body = {"contractor_id": batch["contractor_id"], "interviewer": batch["interviewer"]}
    return manager.call("POST", f"/surveys/{batch['survey_id']}/watches", body)
