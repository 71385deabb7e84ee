#!/usr/bin/env python3
"""Runs the built server at its limits, and kills it to see that everything was on the disk."""
from datetime import date, datetime, timedelta, timezone
from decimal import Decimal
from built_server import running, succeed

SETTINGS = {"CAPACITY": "1", "DAILY_FADE": "0.01"}
GROUPS = SITES = 1000
RUNS = 100
CORES, SECONDS, SPEED = 1_000_000, 366 * 86_400, 10_000


def receipt(recorded=0, repeated=0, reruns=()):
    return {"recorded": recorded, "repeated": repeated, "reruns": list(reruns)}


def largest_job(group, started_at):
    return {
        "id": str(group).zfill(200),
        "group": f"g{group}",
        "cores": CORES,
        "memory_mb": 2_000_000_000,
        "started_at": started_at.isoformat(),
        "seconds": SECONDS,
    }


started_at = datetime.now(timezone.utc) - timedelta(days=367)
report = {"jobs": [largest_job(group, started_at) for group in range(GROUPS)]}

with running(**SETTINGS):
    for group in range(GROUPS):
        succeed("PUT", f"/groups/g{group}", {"share": 0.1})
    for site in range(SITES):
        succeed("PUT", f"/sites/s{site}/ratings/1970-01-01", {"speed": SPEED})
    assert succeed("POST", "/sites/s0/jobs", report) == receipt(recorded=GROUPS)

with running(**SETTINGS):
    assert succeed("POST", "/sites/s0/jobs", report) == receipt(repeated=GROUPS)

    job = succeed("GET", "/sites/s0/jobs/" + report["jobs"][0]["id"])
    pieces = sum(Decimal(piece["charge"]) for piece in job["charges"])
    assert pieces == Decimal(job["total"]) == CORES * SECONDS * SPEED

    ranks = [group["rank"] for group in succeed("GET", "/rankings")["groups"]]
    assert ranks == [1] * GROUPS

    # Even this much usage fades at the slowest rate, though it takes centuries.
    assert 200_000 < succeed("GET", "/groups/g0")["days_to_recover"] < 400_000

    # The largest grid, for as long as a count can be dated.
    for site in range(SITES):
        succeed("PUT", f"/sites/s{site}/cores/1970-01-01", {"cores": CORES})
        succeed("PUT", f"/sites/s{site}/cores/9999-12-31", {"cores": 0})
    assert succeed("GET", "/capacity/9999-12-31")["capacity"] == "1.00"

    rankings = succeed("GET", "/rankings")
    assert Decimal(rankings["capacity"]) == SITES * CORES * SPEED
    hundredths = 86_400 * 100 * 10
    for _ in range((date.fromisoformat(rankings["date"]) - date(1970, 1, 1)).days + 1):
        hundredths = hundredths * 9999 // 10_000 + CORES * SPEED * 86_400 * 100
    assert {Decimal(group["allowance"]) * 100 for group in rankings["groups"]} == {hundredths}
    assert succeed("GET", "/groups/g0")["days_to_recover"] == 0

    # Every group ran at s0 for the whole of this month.
    delivery = succeed("GET", f"/sites/s0/delivery/{started_at + timedelta(days=100):%Y-%m}")
    offered = len(delivery["days"]) * CORES * SPEED * 86_400
    assert len(delivery["days"]) >= 28 and Decimal(delivery["offered"]) == offered
    assert Decimal(delivery["charged"]) == GROUPS * offered

    # The largest report again, when each of its ids has all but one of its runs already.
    for run in range(1, RUNS):
        earlier = {"started_at": (started_at - timedelta(hours=run)).isoformat(), "seconds": 60}
        succeed("POST", "/sites/s1/jobs", {"jobs": [job | earlier for job in report["jobs"]]})
    names = [f"{job['id']}~{RUNS}" for job in report["jobs"]]
    assert succeed("POST", "/sites/s1/jobs", report) == receipt(recorded=GROUPS, reruns=names)

with running(**SETTINGS) as server:
    assert succeed("POST", "/sites/s1/jobs", report) == receipt(repeated=GROUPS)
    rerun = succeed("GET", f"/sites/s1/jobs/{names[-1]}")
    assert Decimal(rerun["total"]) == CORES * SECONDS * SPEED

    listed, after = [], ""
    while after is not None:
        page = succeed("GET", f"/sites/s1/jobs?after={after}")
        listed += [run["id"] for run in page["jobs"]]
        after = page["next"]
    suffixes = [""] + [f"~{run}" for run in range(2, RUNS + 1)]
    assert listed == sorted(job["id"] + suffix for job in report["jobs"] for suffix in suffixes)

    server.terminate()
    assert server.wait(30) == 0, "the server didn't stop cleanly"
