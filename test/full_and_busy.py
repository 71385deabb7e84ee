#!/usr/bin/env python3
"""Reads go on, whatever the callers of a full server do. The argument is a seed for what they do."""
import random
import sys
from concurrent.futures import ThreadPoolExecutor
from built_server import SITES, call, put_all, running, set_up_grid, succeed, year_long_job
from full_server import MONTHS, expect_replies, read_all

rng = random.Random(int(sys.argv[1]) if sys.argv[1:] else 2)
GROUPS = ["atlas", "cms"] + [f"{number:064}" for number in range(998)]
reports = []


# All of this work has long faded, so nothing below changes the reads' answers.
def draw_job(seconds):
    job = year_long_job(rng.choice(GROUPS), rng.randrange(1970, 2000))
    return job | {"id": rng.randbytes(100).hex(), "cores": 1_000_000, "seconds": seconds}


def draw_report(size, seconds):
    return f"/sites/{rng.choice(SITES[1:])}/jobs", {"jobs": [draw_job(seconds) for _ in range(size)]}


def at_once(method, requests):
    with ThreadPoolExecutor(rng.choice([1, 8, 64])) as pool:
        return [status for status, _ in pool.map(lambda it: call(method, *it), requests)]


# Dozens of large reports can't all be parsed at once in 128M. The runtime stops some, with 503 or
# 500, and they're safe to send again.
def send(some):
    statuses = at_once("POST", some)
    assert set(statuses) <= {200, 500, 503, 507}, statuses
    return statuses


def fill_up():
    statuses = []
    while 507 not in statuses:
        size = rng.choice([10, 50, 200])
        drawn = [draw_report(size, 365 * 86_400) for _ in range(64)]
        statuses = send(drawn)
        reports.extend(report for report, status in zip(drawn, statuses) if status == 200)


def resend():
    send(reports)


def read_jobs():
    paths = [f"{path}/{job['id']}" for path, report in reports for job in report["jobs"]]
    assert set(at_once("GET", [[path] for path in rng.sample(paths, 5000)])) == {200}


def list_jobs():
    for site in SITES:
        page = succeed("GET", f"/sites/{site}/jobs")
        while page["next"]:
            page = succeed("GET", f"/sites/{site}/jobs?after={page['next']}")


def withdraw():
    path, report = reports.pop(rng.randrange(len(reports)))
    assert set(at_once("DELETE", [[f"{path}/{job['id']}"] for job in report["jobs"]])) == {204}


def rate_again():
    dates = rng.sample(MONTHS, 10)
    put_all([f"/sites/{site}/ratings/{date}" for site in SITES[1:] for date in dates], {"speed": 1})


with running("1G"):
    set_up_grid(share=0.1)
    put_all([f"/groups/{group}" for group in GROUPS], {"share": 0.1})
    succeed("POST", "/sites/s0/jobs", {"jobs": [year_long_job("atlas", 1970)]})

    # These are more than the server can keep in its cache.
    reports += [draw_report(1000, 0) for _ in range(100)]
    assert set(send(reports)) == {200}
    with_room = read_all()

with running("128M"):
    fill_up()
    expect_replies(with_room)

# A restart empties the cache, and so makes room for more history.
with running("128M"):
    steps = [fill_up, resend, read_jobs, list_jobs, withdraw, rate_again]
    rng.shuffle(steps)
    for step in [fill_up, *steps]:
        print(step.__name__, flush=True)
        step()
        expect_replies(with_room)
