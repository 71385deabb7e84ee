#!/usr/bin/env python3
"""Fills the built server's memory with history, and sees that every read still gives its answer."""
from built_server import SITES, put_all, running, set_up_grid, succeed, year_long_job
from full_server import expect_replies, fill, read_all

with running("128M", CAPACITY="1"):
    set_up_grid(share=50)
    put_all([f"/sites/{site}/cores/1970-01-01" for site in SITES], {"cores": 1})
    for group in ["atlas", "cms"]:
        succeed("POST", "/sites/s0/jobs", {"jobs": [year_long_job(group, 2025)]})
    fill()
    when_full = read_all()

with running("1G", CAPACITY="1"):
    expect_replies(when_full)
