#!/usr/bin/env python3
"""A caller has no quota of idempotency keys, where the store's default is 100,000 a day."""
from built_server import put_all, running, set_up_grid, succeed, year_long_job

with running("128M"):
    set_up_grid(share=10)
    put_all(["/groups/atlas"] * 101_000, {"share": 10}, keyed=True)
    report = {"jobs": [year_long_job("atlas", 2025)]}
    for _ in range(2):
        assert succeed("POST", "/sites/s0/jobs", report, key="r1")["recorded"] == 1
