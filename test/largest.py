#!/usr/bin/env python3
"""Runs the built server at its limits, and kills it to see that everything was on the disk."""
import http.client
import json
import os
import subprocess
from datetime import date, datetime, timedelta, timezone
from decimal import Decimal

TOKEN = "a-long-token-for-the-admin"
GROUPS = SITES = 1000
RUNS = 100
CORES, SECONDS, SPEED = 1_000_000, 366 * 86_400, 10_000


def start():
    settings = {"ADMIN_TOKENS": f"root:{TOKEN}", "CAPACITY": "1", "DAILY_FADE": "0.01"}
    server = subprocess.Popen(
        [os.environ["PROGRAM"]], env=os.environ | settings, stdout=subprocess.PIPE
    )
    assert server.stdout.readline(), "the server didn't start"
    return server


def call(method, path, body=None):
    connection = http.client.HTTPConnection("127.0.0.1", int(os.environ["PORT"]), timeout=60)
    headers = {"authorization": f"Bearer {TOKEN}", "content-type": "application/json"}
    connection.request(method, path, body and json.dumps(body), headers)
    response = connection.getresponse()
    text = response.read()
    connection.close()
    assert response.status == 200, (method, path, response.status, text)
    return json.loads(text)


def receipt(recorded=0, repeated=0, reruns=()):
    return {"recorded": recorded, "repeated": repeated, "reruns": list(reruns)}


def largest_job(group, started_at):
    return {
        "id": str(group).zfill(200),
        "group": f"g{group}",
        "cores": CORES,
        "memory_mb": 2_000_000_000,
        "started_at": started_at.isoformat(),
        "seconds": SECONDS,
    }


started_at = datetime.now(timezone.utc) - timedelta(days=367)
report = {"jobs": [largest_job(group, started_at) for group in range(GROUPS)]}

server = start()
try:
    for group in range(GROUPS):
        call("PUT", f"/groups/g{group}", {"share": 0.1})
    for site in range(SITES):
        call("PUT", f"/sites/s{site}/ratings/1970-01-01", {"speed": SPEED})
    assert call("POST", "/sites/s0/jobs", report) == receipt(recorded=GROUPS)

    server.kill()
    server.wait()
    server = start()
    assert call("POST", "/sites/s0/jobs", report) == receipt(repeated=GROUPS)

    job = call("GET", "/sites/s0/jobs/" + report["jobs"][0]["id"])
    pieces = sum(Decimal(piece["charge"]) for piece in job["charges"])
    assert pieces == Decimal(job["total"]) == CORES * SECONDS * SPEED

    ranks = [group["rank"] for group in call("GET", "/rankings")["groups"]]
    assert ranks == [1] * GROUPS

    # Even this much usage fades at the slowest rate, though it takes centuries.
    assert 200_000 < call("GET", "/groups/g0")["days_to_recover"] < 400_000

    # The largest grid, for as long as a count can be dated.
    for site in range(SITES):
        call("PUT", f"/sites/s{site}/cores/1970-01-01", {"cores": CORES})
        call("PUT", f"/sites/s{site}/cores/9999-12-31", {"cores": 0})
    assert call("GET", "/capacity/9999-12-31")["capacity"] == "1.00"

    rankings = call("GET", "/rankings")
    assert Decimal(rankings["capacity"]) == SITES * CORES * SPEED
    hundredths = 86_400 * 100 * 10
    for _ in range((date.fromisoformat(rankings["date"]) - date(1970, 1, 1)).days + 1):
        hundredths = hundredths * 9999 // 10_000 + CORES * SPEED * 86_400 * 100
    assert {Decimal(group["allowance"]) * 100 for group in rankings["groups"]} == {hundredths}
    assert call("GET", "/groups/g0")["days_to_recover"] == 0

    # Every group ran at s0 for the whole of this month.
    delivery = call("GET", f"/sites/s0/delivery/{started_at + timedelta(days=100):%Y-%m}")
    offered = len(delivery["days"]) * CORES * SPEED * 86_400
    assert len(delivery["days"]) >= 28 and Decimal(delivery["offered"]) == offered
    assert Decimal(delivery["charged"]) == GROUPS * offered

    # The largest report again, when each of its ids has all but one of its runs already.
    for run in range(1, RUNS):
        earlier = {"started_at": (started_at - timedelta(hours=run)).isoformat(), "seconds": 60}
        call("POST", "/sites/s1/jobs", {"jobs": [job | earlier for job in report["jobs"]]})
    names = [f"{job['id']}~{RUNS}" for job in report["jobs"]]
    assert call("POST", "/sites/s1/jobs", report) == receipt(recorded=GROUPS, reruns=names)

    server.kill()
    server.wait()
    server = start()
    assert call("POST", "/sites/s1/jobs", report) == receipt(repeated=GROUPS)
    assert Decimal(call("GET", f"/sites/s1/jobs/{names[-1]}")["total"]) == CORES * SECONDS * SPEED

    listed, after = [], ""
    while after is not None:
        page = call("GET", f"/sites/s1/jobs?after={after}")
        listed += [run["id"] for run in page["jobs"]]
        after = page["next"]
    suffixes = [""] + [f"~{run}" for run in range(2, RUNS + 1)]
    assert listed == sorted(job["id"] + suffix for job in report["jobs"] for suffix in suffixes)

    server.terminate()
    assert server.wait(30) == 0, "the server didn't stop cleanly"
finally:
    server.kill()
