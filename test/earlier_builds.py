#!/usr/bin/env python3
"""Runs the built server on data that earlier builds saved."""
import hashlib
import json
import os
import re
import tarfile

from server import call, log_in, running


def digest(text):
    return hashlib.sha256(text.encode()).hexdigest()


def check_earlier_data():
    """The build of commit 0263cbc saved this data. It has a second admin, bo, and the bench with
    all its hardware named "Screw" and its tools "Driver", which that build released as lot-1."""
    code = "TV35-B11V-6KAT"
    leaflet_as_it_was = "ccd60658ebebc9d6a793e904fcb136c58270f1d5b4e4844a2dc95d264d9e3b0a"
    assert digest(call(f"/leaflets/{code}")) == leaflet_as_it_was
    page = call(f"/?code={code}")
    assert "6 × 70 mm" in page and "1180 mm right, 200 mm back, 450 mm up" in page

    first, bo = (log_in(name) for name in ["admin", "bo"])
    token = bo["token"]
    call(f"/staff/{first['id']}", token=token, status=204, method="DELETE")
    call("/staff", token=first["token"], status=401)

    assert code in call("/products/bench/batches/lot-1", {"revision": 1}, token, 200, "PUT")
    call("/products/bench/batches/lot-2", {"revision": 1}, token, 409, "PUT")
    assert call("/products/bench/revisions/1/report", token=token).count("same_name") == 2


SEAT_BLOCKS = (
    " <br>Block 1 measures 1320 × 400 × 30 mm, and its corner ends up 60 mm left, 420 mm up."
    " <br>Block 2 measures 30 × 400 × 90 mm, and its corner ends up 60 mm left, 330 mm up."
)
RIGHT_SKIRT = " <br>Block 3 measures 30 × 400 × 90 mm, and its corner ends up 1230 mm right, 330 mm up."


def without_blocks(page):
    """Takes the seat's blocks, and the paragraph about them, out of a bench's page."""
    rest, count = re.subn(r"<p>Where a part is shaped like several blocks[^<]*</p>", "", page)
    assert count == 1 and rest.count(SEAT_BLOCKS + RIGHT_SKIRT) == 1
    return rest.replace(SEAT_BLOCKS + RIGHT_SKIRT, "")


def check_plain_bench():
    """The build of commit 530afa6, which knew no washers, nuts or dowels, released the example
    bench as lot-1. The digests are of that build's replies."""
    code = "XN84-PWN0-KA4K"
    token = log_in()["token"]
    leaflet, page = call(f"/leaflets/{code}"), call(f"/?code={code}")
    revision = call("/products/bench/revisions/1", token=token)
    assert digest(leaflet) == "7b87fc7eeb6fab9a81341604a62ea6e4e5a11b99aa90313bd3b32ee1f872b352"
    assert digest(without_blocks(page)) == "59a5206bf614a395274950c3bb473e9cfd625aeabf9cabf0f95c9d2f35819cb4"
    assert digest(revision) == "eb2334fd4189d5a0e45bedc64caae2d0f2bbccc57802f1e8747cfab6b5573c68"

    report = json.loads(call("/products/bench/revisions/1/report", token=token))
    assert report == {"can_release": True, "problems": []}
    batch = json.loads(call("/products/bench/batches/lot-2", {"revision": 1}, token, 201, "PUT"))
    again = call(f"/leaflets/{batch['carton_code']}")
    assert json.loads(again)["leaflet"] == json.loads(leaflet)["leaflet"]


def check_headed_bench():
    """The build of commit 0585cd6, which knew no `on_top`, released the example bench as lot-1,
    with heads of 13 × 4 mm on its bolts. The digests are of that build's replies."""
    code = "JHDA-S9T4-WTYW"
    token = log_in()["token"]
    leaflet, page = call(f"/leaflets/{code}"), call(f"/?code={code}")
    revision = call("/products/bench/revisions/1", token=token)
    assert digest(leaflet) == "e38585518f745f9905087e44723f6c2263eae514a0d488866c0638aa252d77c9"
    assert page.count(", head 13 × 4 mm") == 1
    rest = without_blocks(page).replace(", head 13 × 4 mm", "")
    assert digest(rest) == "6b95e3f990eb11eaeb0fd70af546ef4d7be5528d4f4f84919a3b5deb253a45c7"
    assert digest(revision) == "e41083cb334b420f35de68f0ae46d33d7f559c07bf074365e0ee8d3fdce09aa3"

    design = json.loads(revision)["design"]
    design["tools"]["hex-key"]["on_top"] = True
    call("/products/bench/revisions", design, token, 201)
    batch = json.loads(call("/products/bench/batches/lot-2", {"revision": 2}, token, 201, "PUT"))
    new_code = batch["carton_code"]
    for carton, span in [(new_code, [-104, -4]), (code, [-104, 0])]:
        left_bolt = json.loads(call(f"/leaflets/{carton}"))["leaflet"]["steps"][2]
        assert left_bolt["fastening"]["tool_space"]["x"] == span
    assert call(f"/leaflets/{code}") == leaflet and call(f"/?code={code}") == page
    assert call(f"/?code={new_code}") == page.replace(code, new_code)


def check_four_benches():
    """The build of commit a447bb9 released revisions 1 to 4 as lot-1 to lot-4: the bench with a
    screw through its seat, with a nut on a brace, with that nut in a tight pocket, and with bolts
    whose heads differ. The digests are of that build's JSON."""
    cartons = {
        "0ZFM-0YH2-AZAH": "3dc3a00d47df67b29bd4e8bcb2ba42f7233dbc32d50cdbf5101adf47277cf6f7",
        "JR1H-JF4Z-MEM9": "5575a0c9254597834025de7816f2bbf6bb4a6c309ed81a6685c3a9606275c744",
        "KN7M-BE5V-HRD7": "a8444364e6fa651bcb0badf1cf72553e9a150eabbabfc1c74043ee03c2f2d702",
        "YMM4-QBSY-YY04": "fb73375d1ca5dac1d2a5e6b24f7e02f34a33a5b20e5e07552325dea969458adf",
    }
    token = log_in()["token"]

    def release(batch, revision, status):
        path = f"/products/bench/batches/{batch}"
        return json.loads(call(path, {"revision": revision}, token, status, "PUT"))

    for revision in [1, 3]:
        assert release(f"new-{revision}", revision, 409)["error"] == "has_problems"
    new_code = release("new-2", 2, 201)["carton_code"]
    for code, span in [(new_code, [240, 265]), ("JR1H-JF4Z-MEM9", [245, 265])]:
        nut = json.loads(call(f"/leaflets/{code}"))["leaflet"]["steps"][7]
        assert nut["fastening"]["tool_space"]["y"] == span
    release("new-4", 4, 201)

    for revision, (code, as_it_was) in enumerate(cartons.items(), 1):
        assert release(f"lot-{revision}", revision, 200)["carton_code"] == code
        assert digest(call(f"/leaflets/{code}")) == as_it_was
        assert SEAT_BLOCKS in call(f"/?code={code}")

    page = call("/?code=YMM4-QBSY-YY04")
    assert "6 × 70 mm, head 13 × 4 mm" in page and "6 × 70 mm, head 40 × 35 mm" in page


def main():
    for name, check in [
        ("earlier-data", check_earlier_data),
        ("plain-bench-data", check_plain_bench),
        ("headed-bench-data", check_headed_bench),
        ("four-benches-data", check_four_benches),
    ]:
        with tarfile.open(os.path.join(os.path.dirname(__file__), f"{name}.tar.gz")) as archive:
            archive.extractall(name)
        with running(name):
            check()


if __name__ == "__main__":
    main()
