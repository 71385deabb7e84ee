#!/usr/bin/env python3
"""Reads go on when the memory is full and each site has ten years of monthly ratings."""
from full_server import *

with running("128M"):
    set_up_grid(share=10)
    put_all([f"/sites/{site}/ratings/{date}" for site in SITES for date in MONTHS], {"speed": 1})
    fill()
    when_full = read_all()
    assert succeed("GET", "/capacity/2027-01-07")["capacity"] == "1000.00"

for memory in ["128M", "1G"]:
    with running(memory):
        expect_replies(when_full)
