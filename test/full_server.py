"""What the scripts that fill the built server's memory have in common."""
import contextlib
import http.client
import json
import os
import re
import socket
import subprocess
import uuid
from concurrent.futures import ThreadPoolExecutor

TOKEN = "a-long-token-for-the-admin"
PORT = int(os.environ["PORT"])
SITES = [f"s{number}" for number in range(1000)]
MONTHS = [f"{year}-{month:02}-01" for year in range(2017, 2027) for month in range(1, 13)]

# One for each route that reads. The month is a quiet one, since a server that's short of memory
# refuses a large reply.
READS = [
    "/rankings",
    "/groups/atlas",
    "/groups/atlas/charges/2025-01",
    "/groups/cms/charges/2025-01",
    "/sites",
    "/sites/s0",
    "/sites/s0/jobs",
    "/sites/s0/jobs/atlas-1970",
    "/sites/s0/delivery/2025-01",
    "/capacity/2025-01-01",
    "/capacity/2027-01-07",
    "/keys",
    "/healthz",
]


@contextlib.contextmanager
def running(memory, capacity=1000):
    """Runs the server with this memory limit, and then kills it."""
    settings = {"ADMIN_TOKENS": f"root:{TOKEN}", "CAPACITY": str(capacity), "STET_MEMORY": memory}
    with open("log", "w+") as log:
        server = subprocess.Popen(
            [os.environ["PROGRAM"]], env=os.environ | settings, stdout=subprocess.PIPE, stderr=log
        )
        try:
            assert server.stdout.readline(), "the server didn't start"
            yield
        except Exception:
            print(*[line for line in open("log") if " audit: " not in line][-40:], sep="")
            raise
        finally:
            server.kill()
            server.wait()


def call(method, path, body=None, key=None):
    connection = http.client.HTTPConnection("127.0.0.1", PORT, timeout=60)
    headers = {"authorization": f"Bearer {TOKEN}", "content-type": "application/json"}
    if key:
        headers["idempotency-key"] = key
    connection.request(method, path, body and json.dumps(body), headers)
    response = connection.getresponse()
    text = response.read()
    connection.close()
    return response.status, text


def succeed(method, path, body=None, key=None):
    status, text = call(method, path, body, key)
    assert status == 200, (method, path, status, text)
    return json.loads(text)


def put_all(paths, body, keyed=False):
    """Sends the requests without waiting for each reply, which is many times quicker."""
    text = json.dumps(body)
    headers = (
        f"host: 127.0.0.1\r\nauthorization: Bearer {TOKEN}\r\n"
        f"content-type: application/json\r\ncontent-length: {len(text)}\r\n"
    )

    def request(path):
        key = f"idempotency-key: {uuid.uuid4()}\r\n" if keyed else ""
        return f"PUT {path} HTTP/1.1\r\n{headers}{key}\r\n{text}"

    def put(some):
        requests = "".join(map(request, some))
        last = "GET /healthz HTTP/1.1\r\nhost: 127.0.0.1\r\nconnection: close\r\n\r\n"
        with socket.create_connection(("127.0.0.1", PORT), timeout=60) as connection:
            connection.sendall((requests + last).encode())
            replies = connection.makefile("rb").read()
        assert replies.count(b"HTTP/1.1 200 ") == len(some) + 1, replies[-500:]

    with ThreadPoolExecutor(32) as pool:
        list(pool.map(put, [paths[at : at + 100] for at in range(0, len(paths), 100)]))


def set_up_grid(share):
    for group in ["atlas", "cms"]:
        succeed("PUT", f"/groups/{group}", {"share": share})
    put_all([f"/sites/{site}/ratings/1970-01-01" for site in SITES], {"speed": 1})


def year_long_job(group, year):
    return {
        "id": f"{group}-{year}",
        "group": group,
        "cores": 1,
        "memory_mb": 0,
        "started_at": f"{year}-01-01T00:00:00Z",
        "seconds": 365 * 86_400,
    }


def fill():
    """Sends the same reports each time, until one gets 507. Returns the others' receipts."""
    receipts = []
    for group in ["atlas", "cms"]:
        jobs = [year_long_job(group, year) for year in range(1970, 2020)]
        for site in SITES:
            status, text = call("POST", f"/sites/{site}/jobs", {"jobs": jobs})
            if status == 507:
                return receipts
            assert status == 200, (status, text)
            receipts.append(json.loads(text))
    assert False, "the memory never filled"


def read_all(paths=READS):
    # Midnight may pass during the test. All of the usage has long faded, and the allowances
    # have settled, so only the date moves.
    replies = {}
    for path in paths:
        status, text = call("GET", path)
        assert status == 200, (path, status, text)
        replies[path] = re.sub(rb'^\{"date":"[-0-9]+",', b"{", text)
    return replies


def expect_replies(replies):
    wrong = {path: text for path, text in read_all(replies).items() if text != replies[path]}
    assert not wrong, wrong
