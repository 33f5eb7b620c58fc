"""Starts the built server and calls it, for the scripts in this folder."""
import contextlib
import json
import os
import subprocess
import time
import urllib.error
import urllib.request

PASSWORD = "a long password"
opener = urllib.request.build_opener(urllib.request.ProxyHandler({}))


@contextlib.contextmanager
def running(data, crashes=False):
    """Runs the server on a data folder. At the end it has to stop cleanly, unless it `crashes`,
    when it's killed with no warning."""
    settings = {"DATA": data, "ADMIN_NAME": "admin", "ADMIN_PASSWORD": PASSWORD}
    server = subprocess.Popen(
        [os.environ["PROGRAM"]], env=os.environ | settings, stdout=subprocess.PIPE
    )
    try:
        assert server.stdout.readline(), "the server didn't start"
        yield
        if not crashes:
            server.terminate()
            assert server.wait(20) == 0, "the server didn't stop cleanly"
    finally:
        server.kill()
        server.wait()


def call(path, body=None, token=None, status=200, method=None):
    """Sends a GET, or a POST if there's a body, and returns the reply's text."""
    headers = {"content-type": "application/json"}
    if token:
        headers["authorization"] = f"Bearer {token}"
    data = None if body is None else json.dumps(body, ensure_ascii=False).encode()
    request = urllib.request.Request(os.environ["URL"] + path, data, headers, method=method)
    began = time.monotonic()
    try:
        reply = opener.open(request, timeout=60)
    except urllib.error.HTTPError as refusal:
        reply = refusal
    text = reply.read().decode()
    print(f"{time.monotonic() - began:5.2f} s, {len(data or ''):,} bytes sent: {path}")
    assert reply.status == status, f"{path}: {reply.status} {text[:300]}"
    return text


def call_json(*args, **options):
    return json.loads(call(*args, **options))


def log_in(name="admin"):
    """Returns the reply, which has the account's `id` and a `token`."""
    return call_json("/login", {"name": name, "password": PASSWORD})


def release(token, batch, revision, status=201, product="bench"):
    path = f"/products/{product}/batches/{batch}"
    return call_json(path, {"revision": revision}, token, status, "PUT")
