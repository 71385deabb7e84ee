#!/usr/bin/env python3
"""A retry gets its first receipt, however long, when the store will only keep a short reply."""
from built_server import call, running, set_up_grid, succeed, year_long_job
from full_server import fill


def runs_in(year):
    job = year_long_job("atlas", year) | {"seconds": 1}
    return {"jobs": [job | {"id": f"{n:0200}"} for n in range(1000)]}


with running("128M"):
    set_up_grid(share=10)
    fill()

# The history now takes a little over half of the limit.
with running("146M"):
    succeed("POST", "/sites/s0/jobs", runs_in(2020))
    receipt = succeed("POST", "/sites/s0/jobs", runs_in(2021), key="r1")
    assert receipt["reruns"] == [f"{n:0200}~2" for n in range(1000)]
    assert call("DELETE", f"/sites/s0/jobs/{receipt['reruns'][0]}")[0] == 204

with running("128M"):
    assert succeed("POST", "/sites/s0/jobs", runs_in(2021), key="r1") == receipt
    assert call("GET", f"/sites/s0/jobs/{receipt['reruns'][0]}")[0] == 404
