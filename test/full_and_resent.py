#!/usr/bin/env python3
"""Reads go on when the reports that filled the memory are sent again after a restart."""
from built_server import running, set_up_grid
from full_server import expect_replies, fill, read_all

with running("128M"):
    set_up_grid(share=20)
    stored = len(fill())

with running("128M"):
    receipts = fill()
    when_full = read_all()
    assert receipts[:stored] == [{"recorded": 0, "repeated": 50, "reruns": []}] * stored

with running("1G"):
    expect_replies(when_full)

# Before there was a limit of 62%, history could take three quarters of the memory, as this then does.
with running("154M"):
    fill()

with running("128M"):
    fill()
    expect_replies(when_full)
