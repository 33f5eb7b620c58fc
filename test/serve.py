#!/usr/bin/env python3
"""Drives the built server over real sockets and files."""
import json
import os
import subprocess
import urllib.error
import urllib.request

ADMIN = {"name": "admin", "password": "a long password"}
opener = urllib.request.build_opener(urllib.request.ProxyHandler({}))


def start():
    settings = {"ADMIN_NAME": ADMIN["name"], "ADMIN_PASSWORD": ADMIN["password"]}
    server = subprocess.Popen(
        [os.environ["PROGRAM"]], env=os.environ | settings, stdout=subprocess.PIPE
    )
    assert server.stdout.readline(), "the server didn't start"
    return server


def call(path, body=None, token=None, status=200):
    """Sends a GET, or a POST if there's a body, and returns the reply's text."""
    headers = {"content-type": "application/json"}
    if token:
        headers["authorization"] = f"Bearer {token}"
    data = None if body is None else json.dumps(body, ensure_ascii=False).encode()
    request = urllib.request.Request(os.environ["URL"] + path, data, headers)
    try:
        reply = opener.open(request, timeout=60)
    except urllib.error.HTTPError as refusal:
        reply = refusal
    text = reply.read().decode()
    assert reply.status == status, f"{path}: {reply.status} {text[:300]}"
    return text


server = start()
try:
    token = json.loads(call("/login", ADMIN))["token"]
    call("/products", {"id": "bench", "name": "Garden bench"}, token, 201)

    server.kill()
    server.wait()
    server = start()
    call("/products", {"id": "bench", "name": "Garden bench"}, token, 409)

    server.terminate()
    assert server.wait(20) == 0, "the server didn't stop cleanly"
finally:
    server.kill()
