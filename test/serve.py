#!/usr/bin/env python3
"""Drives the built server over real sockets and files, with the largest design that it takes,
and with data that an earlier build saved."""
import hashlib
import json
import os
import re
import subprocess
import tarfile
import time
import urllib.error
import urllib.request

ADMIN = {"name": "admin", "password": "a long password"}
opener = urllib.request.build_opener(urllib.request.ProxyHandler({}))


def start(data="data"):
    settings = {"DATA": data, "ADMIN_NAME": ADMIN["name"], "ADMIN_PASSWORD": ADMIN["password"]}
    server = subprocess.Popen(
        [os.environ["PROGRAM"]], env=os.environ | settings, stdout=subprocess.PIPE
    )
    assert server.stdout.readline(), "the server didn't start"
    return server


def restart_on(server, name):
    """Stops the server, and starts another on the data in one of this folder's archives."""
    server.terminate()
    assert server.wait(20) == 0, "the server didn't stop cleanly"
    with tarfile.open(os.path.join(os.path.dirname(__file__), f"{name}.tar.gz")) as archive:
        archive.extractall(name)
    return start(name)


def digest(text):
    return hashlib.sha256(text.encode()).hexdigest()


def call(path, body=None, token=None, status=200, method=None):
    """Sends a GET, or a POST if there's a body, and returns the reply's text."""
    headers = {"content-type": "application/json"}
    if token:
        headers["authorization"] = f"Bearer {token}"
    data = None if body is None else json.dumps(body, ensure_ascii=False).encode()
    request = urllib.request.Request(os.environ["URL"] + path, data, headers, method=method)
    began = time.monotonic()
    try:
        reply = opener.open(request, timeout=60)
    except urllib.error.HTTPError as refusal:
        reply = refusal
    text = reply.read().decode()
    print(f"{time.monotonic() - began:5.2f} s, {len(data or ''):,} bytes sent: {path}")
    assert reply.status == status, f"{path}: {reply.status} {text[:300]}"
    return text


def long_id(kind, number):
    return f"{kind}-{number}".rjust(64, "x")


def long_name(number):
    return {"name": str(number).rjust(120, "ế")}


def largest_design():
    """Fifty stacks of ten boards, with forty screws through the top eight of each."""
    name, note = "ế" * 120, "ộ" * 500
    parts, fasteners = {}, {}
    for number in range(500):
        x, z = number // 10 * 1000, number % 10 * 10
        blocks = [
            {"x": [x, x + 900], "y": [y, y + 10], "z": [z, z + 10]} for y in range(0, 160, 10)
        ]
        parts[long_id("board", number)] = {
            "name": name, "note": note, "direction": "down", "blocks": blocks,
        }
    for number in range(2000):
        stack = number // 40
        fasteners[long_id("screw", number)] = {
            "hardware": long_id("kind", number % 200),
            "tool": long_id("tool", number % 100),
            "joins": [long_id("board", stack * 10 + layer) for layer in range(2, 10)],
            "head": {"x": stack * 1000 + 20 + number % 40 * 20, "y": 80, "z": 100},
            "direction": "down",
            "note": note,
        }
    tool = {"length": 200, "width": 30}
    screw = {"length": 75, "diameter": 4, "count": 11, "spares": 1}
    return {
        "title": name,
        "parts": parts,
        "fasteners": fasteners,
        "tools": {long_id("tool", number): tool | long_name(number) for number in range(100)},
        "bag": {long_id("kind", number): screw | long_name(number) for number in range(200)},
        "steps": list(parts) + list(fasteners),
    }


def use_hardware(design, kinds):
    """Gives the first kinds in the bag these sizes, and packs what the fasteners use."""
    for number, sizes in enumerate(kinds):
        design["bag"][long_id("kind", number)] |= sizes
    for hardware in design["bag"].values():
        hardware["count"] = hardware["spares"]
    for fastener in design["fasteners"].values():
        for kind in [fastener["hardware"], *fastener.get("washers", [])]:
            design["bag"][kind]["count"] += 1
    return design | {"steps": []}


WASHER = {"length": 1, "diameter": 9}
HEAD = {"head_height": 4, "head_diameter": 8}


def largest_with_washers():
    """Every screw has a head and four washers, so there are the most blocks to compare."""
    design = largest_design()
    for number, screw in enumerate(design["fasteners"].values()):
        screw["hardware"] = long_id("kind", 4 + number % 196)
        screw["washers"] = [long_id("kind", kind) for kind in range(4)]
        screw["head"]["z"] += 4
    return use_hardware(design, [WASHER] * 4 + [HEAD | {"length": 79}] * 196)


def largest_with_tools_on_top():
    """Each tool is too wide to turn beside the next screw's head."""
    design = largest_with_washers()
    for tool in design["tools"].values():
        tool |= {"on_top": True, "width": 140}
    return design


def largest_with_nuts_and_dowels():
    """Each four screws become a dowel, a barrel nut, a bolt across the top board and its nut."""
    design = largest_design()
    washers = [long_id("kind", 0)] * 4
    for number in range(0, 2000, 4):
        ids = [long_id("screw", number + offset) for offset in range(4)]
        dowel, barrel, bolt, nut = (design["fasteners"][id] for id in ids)
        for kind, fastener in enumerate([dowel, barrel, bolt, nut], 1):
            fastener["hardware"] = long_id("kind", kind)
        lowest = [long_id("board", number // 40 * 10 + layer) for layer in range(2)]
        dowel |= {"receives": dowel["joins"], "joins": lowest}
        x = barrel["head"]["x"]
        bolt |= {"washers": washers, "barrel_nut": ids[1], "joins": bolt["joins"][-1:]}
        bolt |= {"head": {"x": x, "y": -4, "z": 95}, "direction": "backward"}
        nut |= {"washers": washers, "onto": ids[2]}
        nut |= {"head": {"x": x, "y": 169, "z": 95}, "direction": "forward"}
        del nut["joins"]
    kinds = [WASHER, {"length": 95}, {}, HEAD | {"length": 180}, {"length": 5, "diameter": 8}]
    return use_hardware(design, kinds)


def check_largest_hardware(token):
    call("/products", {"id": "fitted", "name": "Fitted bench"}, token, 201)
    for design in [largest_with_washers(), largest_with_nuts_and_dowels(), largest_with_tools_on_top()]:
        design["steps"] = json.loads(call("/checks", design, token))["suggested_steps"]
        revision = json.loads(call("/products/fitted/revisions", design, token, 201))["revision"]
        path = f"/products/fitted/revisions/{revision}"
        assert json.loads(call(path, token=token))["design"] == design
        assert json.loads(call(f"{path}/report", token=token))["can_release"]
        path = f"/products/fitted/batches/lot-{revision}"
        code = json.loads(call(path, {"revision": revision}, token, 201, "PUT"))["carton_code"]
        assert len(json.loads(call(f"/leaflets/{code}"))["leaflet"]["steps"]) == 2500
        assert call(f"/?code={code}").count("<li>") == 2500


def check_worst_cases(token):
    design = largest_design()
    design["steps"].reverse()
    saved = json.loads(call("/products/bench/revisions", design, token, 201))
    report = json.loads(call(f"/products/bench/revisions/{saved['revision']}/report", token=token))
    assert report == saved["report"] and not report["can_release"]

    design["steps"] = report["suggested_steps"]
    assert json.loads(call("/checks", design, token))["can_release"]

    for named in [*design["tools"].values(), *design["bag"].values()]:
        named["name"] = design["title"]
    problems = json.loads(call("/checks", design, token))["problems"]
    assert [problem["kind"] for problem in problems] == ["same_name"] * (199 + 99)

    # Everything is in everything else's way.
    for part in design["parts"].values():
        part["blocks"] = [{"x": [0, 90_000], "y": [0, 900], "z": [0, 900]}] * 16
    assert json.loads(call("/products/bench/revisions", design, token, 201))["report"]["deadlock"]

    design["parts"]["one-too-many"] = design["parts"][long_id("board", 0)]
    call("/checks", design, token, 400)


def check_earlier_data():
    """The build of commit 0263cbc saved this data. It has a second admin, bo, and the bench with
    all its hardware named "Screw" and its tools "Driver", which that build released as lot-1."""
    code = "TV35-B11V-6KAT"
    leaflet_as_it_was = "ccd60658ebebc9d6a793e904fcb136c58270f1d5b4e4844a2dc95d264d9e3b0a"
    assert digest(call(f"/leaflets/{code}")) == leaflet_as_it_was
    page = call(f"/?code={code}")
    assert "6 × 70 mm" in page and "1180 mm right, 200 mm back, 450 mm up" in page

    first, bo = (json.loads(call("/login", ADMIN | {"name": name})) for name in ["admin", "bo"])
    token = bo["token"]
    call(f"/staff/{first['id']}", token=token, status=204, method="DELETE")
    call("/staff", token=first["token"], status=401)

    assert code in call("/products/bench/batches/lot-1", {"revision": 1}, token, 200, "PUT")
    call("/products/bench/batches/lot-2", {"revision": 1}, token, 409, "PUT")
    assert call("/products/bench/revisions/1/report", token=token).count("same_name") == 2


SEAT_BLOCKS = (
    " <br>Block 1 measures 1320 × 400 × 30 mm, and its corner ends up 60 mm left, 420 mm up."
    " <br>Block 2 measures 30 × 400 × 90 mm, and its corner ends up 60 mm left, 330 mm up."
)
RIGHT_SKIRT = " <br>Block 3 measures 30 × 400 × 90 mm, and its corner ends up 1230 mm right, 330 mm up."


def without_blocks(page):
    """Takes the seat's blocks, and the paragraph about them, out of a bench's page."""
    rest, count = re.subn(r"<p>Where a part is shaped like several blocks[^<]*</p>", "", page)
    assert count == 1 and rest.count(SEAT_BLOCKS + RIGHT_SKIRT) == 1
    return rest.replace(SEAT_BLOCKS + RIGHT_SKIRT, "")


def check_plain_bench():
    """The build of commit 530afa6, which knew no washers, nuts or dowels, released the example
    bench as lot-1. The digests are of that build's replies."""
    code = "XN84-PWN0-KA4K"
    token = json.loads(call("/login", ADMIN))["token"]
    leaflet, page = call(f"/leaflets/{code}"), call(f"/?code={code}")
    revision = call("/products/bench/revisions/1", token=token)
    assert digest(leaflet) == "7b87fc7eeb6fab9a81341604a62ea6e4e5a11b99aa90313bd3b32ee1f872b352"
    assert digest(without_blocks(page)) == "59a5206bf614a395274950c3bb473e9cfd625aeabf9cabf0f95c9d2f35819cb4"
    assert digest(revision) == "eb2334fd4189d5a0e45bedc64caae2d0f2bbccc57802f1e8747cfab6b5573c68"

    report = json.loads(call("/products/bench/revisions/1/report", token=token))
    assert report == {"can_release": True, "problems": []}
    batch = json.loads(call("/products/bench/batches/lot-2", {"revision": 1}, token, 201, "PUT"))
    again = call(f"/leaflets/{batch['carton_code']}")
    assert json.loads(again)["leaflet"] == json.loads(leaflet)["leaflet"]


def check_headed_bench():
    """The build of commit 0585cd6, which knew no `on_top`, released the example bench as lot-1,
    with heads of 13 × 4 mm on its bolts. The digests are of that build's replies."""
    code = "JHDA-S9T4-WTYW"
    token = json.loads(call("/login", ADMIN))["token"]
    leaflet, page = call(f"/leaflets/{code}"), call(f"/?code={code}")
    revision = call("/products/bench/revisions/1", token=token)
    assert digest(leaflet) == "e38585518f745f9905087e44723f6c2263eae514a0d488866c0638aa252d77c9"
    assert page.count(", head 13 × 4 mm") == 1
    rest = without_blocks(page).replace(", head 13 × 4 mm", "")
    assert digest(rest) == "6b95e3f990eb11eaeb0fd70af546ef4d7be5528d4f4f84919a3b5deb253a45c7"
    assert digest(revision) == "e41083cb334b420f35de68f0ae46d33d7f559c07bf074365e0ee8d3fdce09aa3"

    design = json.loads(revision)["design"]
    design["tools"]["hex-key"]["on_top"] = True
    call("/products/bench/revisions", design, token, 201)
    batch = json.loads(call("/products/bench/batches/lot-2", {"revision": 2}, token, 201, "PUT"))
    new_code = batch["carton_code"]
    for carton, span in [(new_code, [-104, -4]), (code, [-104, 0])]:
        left_bolt = json.loads(call(f"/leaflets/{carton}"))["leaflet"]["steps"][2]
        assert left_bolt["fastening"]["tool_space"]["x"] == span
    assert call(f"/leaflets/{code}") == leaflet and call(f"/?code={code}") == page
    assert call(f"/?code={new_code}") == page.replace(code, new_code)


def check_four_benches():
    """The build of commit a447bb9 released revisions 1 to 4 as lot-1 to lot-4: the bench with a
    screw through its seat, with a nut on a brace, with that nut in a tight pocket, and with bolts
    whose heads differ. The digests are of that build's JSON."""
    cartons = {
        "0ZFM-0YH2-AZAH": "3dc3a00d47df67b29bd4e8bcb2ba42f7233dbc32d50cdbf5101adf47277cf6f7",
        "JR1H-JF4Z-MEM9": "5575a0c9254597834025de7816f2bbf6bb4a6c309ed81a6685c3a9606275c744",
        "KN7M-BE5V-HRD7": "a8444364e6fa651bcb0badf1cf72553e9a150eabbabfc1c74043ee03c2f2d702",
        "YMM4-QBSY-YY04": "fb73375d1ca5dac1d2a5e6b24f7e02f34a33a5b20e5e07552325dea969458adf",
    }
    token = json.loads(call("/login", ADMIN))["token"]

    def release(batch, revision, status):
        path = f"/products/bench/batches/{batch}"
        return json.loads(call(path, {"revision": revision}, token, status, "PUT"))

    for revision in [1, 3]:
        assert release(f"new-{revision}", revision, 409)["error"] == "has_problems"
    new_code = release("new-2", 2, 201)["carton_code"]
    for code, span in [(new_code, [240, 265]), ("JR1H-JF4Z-MEM9", [245, 265])]:
        nut = json.loads(call(f"/leaflets/{code}"))["leaflet"]["steps"][7]
        assert nut["fastening"]["tool_space"]["y"] == span
    release("new-4", 4, 201)

    for revision, (code, as_it_was) in enumerate(cartons.items(), 1):
        assert release(f"lot-{revision}", revision, 200)["carton_code"] == code
        assert digest(call(f"/leaflets/{code}")) == as_it_was
        assert SEAT_BLOCKS in call(f"/?code={code}")

    page = call("/?code=YMM4-QBSY-YY04")
    assert "6 × 70 mm, head 13 × 4 mm" in page and "6 × 70 mm, head 40 × 35 mm" in page


server = start()
try:
    token = json.loads(call("/login", ADMIN))["token"]
    call("/products", {"id": "bench", "name": "Garden bench"}, token, 201)
    call("/products/bench/revisions", largest_design(), token, 201)
    released = json.loads(call("/products/bench/batches/lot-1", {"revision": 1}, token, 201, "PUT"))
    code = released["carton_code"]
    leaflet = call(f"/leaflets/{code}")
    assert len(json.loads(leaflet)["leaflet"]["steps"]) == 2500
    check_worst_cases(token)
    check_largest_hardware(token)

    # The leaflet is really on the disk.
    server.kill()
    server.wait()
    server = start()
    assert call(f"/leaflets/{code}") == leaflet
    page = call(f"/?code={code}")
    assert page.count("<li>") == 2500 and page.count("<br>Block ") == 500 * 16
    assert json.loads(call("/products/bench/revisions/1", token=token))["design"] == largest_design()
    assert len(json.loads(call("/products/bench/revisions", token=token))["items"]) == 3

    server = restart_on(server, "earlier-data")
    check_earlier_data()
    server = restart_on(server, "plain-bench-data")
    check_plain_bench()
    server = restart_on(server, "headed-bench-data")
    check_headed_bench()
    server = restart_on(server, "four-benches-data")
    check_four_benches()
finally:
    server.kill()
