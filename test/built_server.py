"""How the scripts start the built server, call it, and give it a grid."""
import contextlib
import http.client
import json
import os
import socket
import subprocess
import uuid
from concurrent.futures import ThreadPoolExecutor

TOKEN = "a-long-token-for-the-admin"
PORT = int(os.environ["PORT"])
SITES = [f"s{number}" for number in range(1000)]


@contextlib.contextmanager
def running(memory=None, **settings):
    """Runs the server with this memory limit and these settings, and then kills it."""
    settings = {"ADMIN_TOKENS": f"root:{TOKEN}", "CAPACITY": "1000"} | settings
    if memory:
        settings["STET_MEMORY"] = memory
    with open("log", "w+") as log:
        server = subprocess.Popen(
            [os.environ["PROGRAM"]], env=os.environ | settings, stdout=subprocess.PIPE, stderr=log
        )
        try:
            assert server.stdout.readline(), "the server didn't start"
            yield server
        except Exception:
            print(*[line for line in open("log") if " audit: " not in line][-40:], sep="")
            raise
        finally:
            server.kill()
            server.wait()


def call(method, path, body=None, key=None):
    connection = http.client.HTTPConnection("127.0.0.1", PORT, timeout=60)
    headers = {"authorization": f"Bearer {TOKEN}", "content-type": "application/json"}
    if key:
        headers["idempotency-key"] = key
    connection.request(method, path, body and json.dumps(body), headers)
    response = connection.getresponse()
    text = response.read()
    connection.close()
    return response.status, text


def succeed(method, path, body=None, key=None):
    status, text = call(method, path, body, key)
    assert status == 200, (method, path, status, text)
    return json.loads(text)


def put_all(paths, body, keyed=False):
    """Sends the requests without waiting for each reply, which is many times quicker."""
    text = json.dumps(body)
    headers = (
        f"host: 127.0.0.1\r\nauthorization: Bearer {TOKEN}\r\n"
        f"content-type: application/json\r\ncontent-length: {len(text)}\r\n"
    )

    def request(path):
        key = f"idempotency-key: {uuid.uuid4()}\r\n" if keyed else ""
        return f"PUT {path} HTTP/1.1\r\n{headers}{key}\r\n{text}"

    def put(some):
        requests = "".join(map(request, some))
        last = "GET /healthz HTTP/1.1\r\nhost: 127.0.0.1\r\nconnection: close\r\n\r\n"
        with socket.create_connection(("127.0.0.1", PORT), timeout=60) as connection:
            connection.sendall((requests + last).encode())
            replies = connection.makefile("rb").read()
        assert replies.count(b"HTTP/1.1 200 ") == len(some) + 1, replies[-500:]

    with ThreadPoolExecutor(32) as pool:
        list(pool.map(put, [paths[at : at + 100] for at in range(0, len(paths), 100)]))


def set_up_grid(share):
    for group in ["atlas", "cms"]:
        succeed("PUT", f"/groups/{group}", {"share": share})
    put_all([f"/sites/{site}/ratings/1970-01-01" for site in SITES], {"speed": 1})


def year_long_job(group, year):
    return {
        "id": f"{group}-{year}",
        "group": group,
        "cores": 1,
        "memory_mb": 0,
        "started_at": f"{year}-01-01T00:00:00Z",
        "seconds": 365 * 86_400,
    }
