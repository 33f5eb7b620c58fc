#!/usr/bin/env python3
"""Runs the built server on data that earlier builds saved. Each archive in archives/ is named for
the commit whose build saved it. To add one, list it in BUILDS."""
import hashlib
import os
import re
import tarfile
from typing import Callable, NamedTuple, Optional

from server import call, call_json, log_in, release, running


class Carton(NamedTuple):
    """Revision `number` of the bench, which was released as lot-`number`. The digests are of the
    earlier build's own replies, so they never change."""
    number: int
    code: str
    leaflet_digest: str
    revision_digest: Optional[str] = None
    page_digest: Optional[str] = None
    # Patterns for what its page has gained since. Each is there once, and isn't in the digest.
    page_gains: tuple = ()


class Build(NamedTuple):
    archive: str
    cartons: list
    # What's tried on this data alone. It's given the admin's token, and the cartons' codes.
    check: Callable
    admin: str = "admin"


ABOUT_BLOCKS = r"<p>Where a part is shaped like several blocks[^<]*</p>"
SEAT_AND_LEFT_SKIRT = re.escape(
    " <br>Block 1 measures 1320 × 400 × 30 mm, and its corner ends up 60 mm left, 420 mm up."
    " <br>Block 2 measures 30 × 400 × 90 mm, and its corner ends up 60 mm left, 330 mm up."
)
WHOLE_SEAT = SEAT_AND_LEFT_SKIRT + re.escape(
    " <br>Block 3 measures 30 × 400 × 90 mm, and its corner ends up 1230 mm right, 330 mm up."
)


def leaflet_of(code):
    return call_json(f"/leaflets/{code}")["leaflet"]


def page_of(code):
    return call(f"/?code={code}")


def tool_space(code, step):
    return leaflet_of(code)["steps"][step - 1]["fastening"]["tool_space"]


def check_same_names(token, code):
    """This has the bench with all its hardware named "Screw" and its tools "Driver". It also has a
    second admin, bo, whose token this is."""
    page = page_of(code)
    assert "6 × 70 mm" in page and "1180 mm right, 200 mm back, 450 mm up" in page

    first = log_in("admin")
    call(f"/staff/{first['id']}", token=token, status=204, method="DELETE")
    call("/staff", token=first["token"], status=401)

    release(token, "lot-2", 1, status=409)
    assert call("/products/bench/revisions/1/report", token=token).count("same_name") == 2


def check_plain_bench(token, code):
    """This has the example bench, from a build that knew no washers, nuts or dowels."""
    report = call_json("/products/bench/revisions/1/report", token=token)
    assert report == {"can_release": True, "problems": []}
    assert leaflet_of(release(token, "lot-2", 1)["carton_code"]) == leaflet_of(code)


def check_headed_bench(token, code):
    """This has the bench with heads of 13 × 4 mm on its bolts, from a build that knew no `on_top`."""
    design = call_json("/products/bench/revisions/1", token=token)["design"]
    design["tools"]["hex-key"]["on_top"] = True
    call("/products/bench/revisions", design, token, 201)
    new_code = release(token, "lot-2", 2)["carton_code"]
    assert tool_space(new_code, step=3)["x"] == [-104, -4]
    assert tool_space(code, step=3)["x"] == [-104, 0]
    assert page_of(new_code) == page_of(code).replace(code, new_code)


def check_four_benches(token, _screw_code, nut_code, _pocket_code, heads_code):
    """This has the bench with a screw through its seat, with a nut on a brace, with that nut in a
    tight pocket, and with bolts whose heads differ."""
    for revision in [1, 3]:
        assert release(token, f"new-{revision}", revision, status=409)["error"] == "has_problems"
    assert tool_space(release(token, "new-2", 2)["carton_code"], step=8)["y"] == [240, 265]
    assert tool_space(nut_code, step=8)["y"] == [245, 265]
    release(token, "new-4", 4)

    page = page_of(heads_code)
    assert "6 × 70 mm, head 13 × 4 mm" in page and "6 × 70 mm, head 40 × 35 mm" in page


BUILDS = [
    Build("0263cbc-same-names", admin="bo", check=check_same_names, cartons=[
        Carton(
            1, "TV35-B11V-6KAT",
            leaflet_digest="ccd60658ebebc9d6a793e904fcb136c58270f1d5b4e4844a2dc95d264d9e3b0a",
        ),
    ]),
    Build("530afa6-plain-bench", check=check_plain_bench, cartons=[
        Carton(
            1, "XN84-PWN0-KA4K",
            leaflet_digest="7b87fc7eeb6fab9a81341604a62ea6e4e5a11b99aa90313bd3b32ee1f872b352",
            revision_digest="eb2334fd4189d5a0e45bedc64caae2d0f2bbccc57802f1e8747cfab6b5573c68",
            page_digest="59a5206bf614a395274950c3bb473e9cfd625aeabf9cabf0f95c9d2f35819cb4",
            page_gains=(ABOUT_BLOCKS, WHOLE_SEAT),
        ),
    ]),
    Build("0585cd6-headed-bench", check=check_headed_bench, cartons=[
        Carton(
            1, "JHDA-S9T4-WTYW",
            leaflet_digest="e38585518f745f9905087e44723f6c2263eae514a0d488866c0638aa252d77c9",
            revision_digest="e41083cb334b420f35de68f0ae46d33d7f559c07bf074365e0ee8d3fdce09aa3",
            page_digest="6b95e3f990eb11eaeb0fd70af546ef4d7be5528d4f4f84919a3b5deb253a45c7",
            page_gains=(ABOUT_BLOCKS, WHOLE_SEAT, ", head 13 × 4 mm"),
        ),
    ]),
    Build("a447bb9-four-benches", check=check_four_benches, cartons=[
        Carton(number, code, leaflet_digest, page_gains=(SEAT_AND_LEFT_SKIRT,))
        for number, code, leaflet_digest in [
            (1, "0ZFM-0YH2-AZAH", "3dc3a00d47df67b29bd4e8bcb2ba42f7233dbc32d50cdbf5101adf47277cf6f7"),
            (2, "JR1H-JF4Z-MEM9", "5575a0c9254597834025de7816f2bbf6bb4a6c309ed81a6685c3a9606275c744"),
            (3, "KN7M-BE5V-HRD7", "a8444364e6fa651bcb0badf1cf72553e9a150eabbabfc1c74043ee03c2f2d702"),
            (4, "YMM4-QBSY-YY04", "fb73375d1ca5dac1d2a5e6b24f7e02f34a33a5b20e5e07552325dea969458adf"),
        ]
    ]),
]


def digest(text):
    return hashlib.sha256(text.encode()).hexdigest()


def without(page, gains):
    for gain in gains:
        page, count = re.subn(gain, "", page)
        assert count == 1, f"the page has {count} of {gain}"
    return page


def check_carton(token, carton):
    """Checks that the carton's replies are as they were, and returns its page."""
    repeat = release(token, f"lot-{carton.number}", carton.number, status=200)
    assert repeat["carton_code"] == carton.code

    page = page_of(carton.code)
    for reply, as_it_was in [
        (call(f"/leaflets/{carton.code}"), carton.leaflet_digest),
        (call(f"/products/bench/revisions/{carton.number}", token=token), carton.revision_digest),
        (without(page, carton.page_gains), carton.page_digest),
    ]:
        assert as_it_was is None or digest(reply) == as_it_was, f"{carton.code}: {reply[:300]}"
    return page


def check_build(build):
    path = os.path.join(os.path.dirname(__file__), "archives", f"{build.archive}.tar.gz")
    with tarfile.open(path) as archive:
        archive.extractall(build.archive)

    with running(build.archive):
        token = log_in(build.admin)["token"]
        pages = [check_carton(token, carton) for carton in build.cartons]
        build.check(token, *(carton.code for carton in build.cartons))

        # Nothing that today's build has saved since reaches the earlier cartons.
        assert [check_carton(token, carton) for carton in build.cartons] == pages


if __name__ == "__main__":
    for build in BUILDS:
        check_build(build)
