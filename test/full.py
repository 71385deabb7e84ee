#!/usr/bin/env python3
"""Fills the built server's memory with history, and sees that every read still gives its answer."""
import http.client
import json
import os
import re
import subprocess

TOKEN = "a-long-token-for-the-admin"

# One for each route that reads. The month is a quiet one, since a server that's short of memory
# refuses a large reply.
READS = [
    "/rankings",
    "/groups/atlas",
    "/groups/cms/charges/2025-01",
    "/sites",
    "/sites/s0",
    "/sites/s0/jobs/atlas-1970",
    "/sites/s0/delivery/2025-01",
    "/capacity/2025-01-01",
    "/keys",
    "/healthz",
]


def start(memory):
    settings = {"ADMIN_TOKENS": f"root:{TOKEN}", "CAPACITY": "1", "STET_MEMORY": memory}
    server = subprocess.Popen(
        [os.environ["PROGRAM"]], env=os.environ | settings, stdout=subprocess.PIPE
    )
    assert server.stdout.readline(), "the server didn't start"
    return server


def call(method, path, body=None):
    connection = http.client.HTTPConnection("127.0.0.1", int(os.environ["PORT"]), timeout=60)
    headers = {"authorization": f"Bearer {TOKEN}", "content-type": "application/json"}
    connection.request(method, path, body and json.dumps(body), headers)
    response = connection.getresponse()
    text = response.read()
    connection.close()
    return response.status, text


def succeed(method, path, body=None):
    status, text = call(method, path, body)
    assert status == 200, (method, path, status, text)


def year_long_job(group, year):
    return {
        "id": f"{group}-{year}",
        "group": group,
        "cores": 1,
        "memory_mb": 0,
        "started_at": f"{year}-01-01T00:00:00Z",
        "seconds": 365 * 86_400,
    }


def fill():
    for site in range(1000):
        succeed("PUT", f"/sites/s{site}/ratings/1970-01-01", {"speed": 1})
        succeed("PUT", f"/sites/s{site}/cores/1970-01-01", {"cores": 1})

    for group in ["atlas", "cms"]:
        succeed("PUT", f"/groups/{group}", {"share": 50})
        succeed("POST", "/sites/s0/jobs", {"jobs": [year_long_job(group, 2025)]})
        for site in range(1000):
            jobs = [year_long_job(group, year) for year in range(1970, 2020)]
            status, text = call("POST", f"/sites/s{site}/jobs", {"jobs": jobs})
            if status == 507:
                return
            assert status == 200, (status, text)
    assert False, "the memory never filled"


def read_all():
    # Midnight may pass during the test. All of the usage has long faded, and the allowances
    # have settled, so only the date moves.
    replies = {}
    for path in READS:
        status, text = call("GET", path)
        replies[path] = status, re.sub(rb'^\{"date":"[-0-9]+",', b"{", text)
    return replies


server = start("128M")
try:
    fill()
    when_full = read_all()

    server.kill()
    server.wait()
    server = start("1G")
    with_room = read_all()

    assert all(status == 200 for status, _ in with_room.values()), with_room
    wrong = {path: reply for path, reply in when_full.items() if reply != with_room[path]}
    assert not wrong, wrong
finally:
    server.kill()
