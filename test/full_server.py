"""How the scripts fill the built server's memory, and see that its reads go on."""
import json
import re
from built_server import SITES, call, put_all, running, set_up_grid, succeed, year_long_job

MONTHS = [f"{year}-{month:02}-01" for year in range(2017, 2027) for month in range(1, 13)]

# One for each route that reads. The month is a quiet one, since a server that's short of memory
# refuses a large reply.
READS = [
    "/rankings",
    "/groups/atlas",
    "/groups/atlas/charges/2025-01",
    "/groups/cms/charges/2025-01",
    "/sites",
    "/sites/s0",
    "/sites/s0/jobs",
    "/sites/s0/jobs/atlas-1970",
    "/sites/s0/delivery/2025-01",
    "/capacity/2025-01-01",
    "/capacity/2027-01-07",
    "/keys",
    "/healthz",
]


def fill():
    """Sends the same reports each time, until one gets 507. Returns the others' receipts."""
    receipts = []
    for group in ["atlas", "cms"]:
        jobs = [year_long_job(group, year) for year in range(1970, 2020)]
        for site in SITES:
            status, text = call("POST", f"/sites/{site}/jobs", {"jobs": jobs})
            if status == 507:
                return receipts
            assert status == 200, (status, text)
            receipts.append(json.loads(text))
    assert False, "the memory never filled"


def read_all(paths=READS):
    # Midnight may pass during the test. All of the usage has long faded, and the allowances
    # have settled, so only the date moves.
    replies = {}
    for path in paths:
        status, text = call("GET", path)
        assert status == 200, (path, status, text)
        replies[path] = re.sub(rb'^\{"date":"[-0-9]+",', b"{", text)
    return replies


def expect_replies(replies):
    wrong = {path: text for path, text in read_all(replies).items() if text != replies[path]}
    assert not wrong, wrong


def check_full_with_monthly(kind, body, capacity):
    """Gives each site monthly "cores" or "ratings", fills the memory, and compares the reads."""
    with running("128M"):
        set_up_grid(share=10)
        put_all([f"/sites/{site}/{kind}/{date}" for site in SITES for date in MONTHS], body)
        fill()
        when_full = read_all()
        assert succeed("GET", "/capacity/2027-01-07")["capacity"] == capacity

    for memory in ["128M", "1G"]:
        with running(memory):
            expect_replies(when_full)
