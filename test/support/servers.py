"""Runs two copies of the built program on one real database, and talks to both."""

import concurrent.futures
import json
import os
import secrets
import shutil
import subprocess
import time
import urllib.error
import urllib.request

ADMIN = secrets.token_hex(16)
PORTS = [int(os.environ["PORT"]), int(os.environ["PORT"]) + 1]


def send(token, method, path, body=None, copy=0):
    request = urllib.request.Request(
        f"http://127.0.0.1:{PORTS[copy % 2]}{path}",
        method=method,
        data=None if body is None else json.dumps(body).encode(),
        headers={"Authorization": f"Bearer {token}", "Content-Type": "application/json"},
    )
    try:
        reply = urllib.request.urlopen(request, timeout=60)
    except urllib.error.HTTPError as refusal:
        reply = refusal
    return reply.status, reply.read()


def call(token, method, path, body=None, status=200, copy=0):
    got, text = send(token, method, path, body, copy)
    assert got == status, f"{method} {path}: {got} {text[:200]}"
    return json.loads(text) if text else None


def timed(token, method, path, body=None, status=200):
    start = time.monotonic()
    reply = call(token, method, path, body, status)
    print(f"{time.monotonic() - start:6.3f} s  {method} {path}")
    return reply


def wait_until_up(copy):
    for _ in range(300):
        try:
            return call(ADMIN, "GET", "/accounts", copy=copy)
        except OSError:
            time.sleep(0.1)
    raise AssertionError("the server didn't start")


def at_once(action, items):
    with concurrent.futures.ThreadPoolExecutor(30) as pool:
        return list(pool.map(action, items))


def add_account(role):
    return call(ADMIN, "POST", "/accounts", {"name": role, "role": role}, 201)


def add_guardian(pupil):
    guardian = add_account("guardian")
    call(ADMIN, "PUT", f"/pupils/{pupil}/guardians/{guardian['id']}", status=204)
    return guardian["token"]


def walk(day, place):
    return {
        "starts_at": f"{day}T09:00:00Z",
        "ends_at": f"{day}T11:00:00Z",
        "kind": "walk",
        "title": "Tour",
        "place": place,
    }


class NoPsql(Exception):
    pass


def sql(statements):
    """Runs these on the database itself, and returns what they select."""
    if not shutil.which("psql"):
        raise NoPsql("the large schools need psql, which isn't on the PATH")
    psql = ["psql", "-qAt", "-v", "ON_ERROR_STOP=1", os.environ["DATABASE_URL"]]
    return subprocess.run(psql, input=statements, stdout=subprocess.PIPE, text=True, check=True).stdout


def with_servers(check):
    """Runs the check on a school that has just its first administrator, and a ratio of 30 for walks.
    Without psql, `stet test` is told that the rest was skipped, so do first what doesn't need it."""
    servers = [
        subprocess.Popen(
            [os.environ["PROGRAM"]],
            env={**os.environ, "PORT": str(port), "ADMIN_TOKEN": ADMIN},
        )
        for port in PORTS
    ]
    try:
        wait_until_up(0)
        wait_until_up(1)
        call(ADMIN, "PUT", "/activity-kinds/walk", {"pupils_per_adult": 30}, 204)
        check()
    except NoPsql as reason:
        if "SKIP_FILE" not in os.environ:
            raise
        with open(os.environ["SKIP_FILE"], "w") as skip_file:
            skip_file.write(str(reason))
    finally:
        for server in servers:
            server.terminate()
            server.wait()
