#!/usr/bin/env python3
"""Sends the largest designs that the limits allow through each route of the built server."""
import json

from server import call, call_json, log_in, release, running


def long_id(kind, number):
    return f"{kind}-{number}".rjust(64, "x")


def long_name(number):
    return {"name": str(number).rjust(120, "ế")}


def largest_design():
    """Fifty stacks of ten boards, with forty screws through the top eight of each."""
    name, note = "ế" * 120, "ộ" * 500
    parts, fasteners = {}, {}
    for number in range(500):
        x, z = number // 10 * 1000, number % 10 * 10
        blocks = [
            {"x": [x, x + 900], "y": [y, y + 10], "z": [z, z + 10]} for y in range(0, 160, 10)
        ]
        parts[long_id("board", number)] = {
            "name": name, "note": note, "direction": "down", "blocks": blocks,
        }
    for number in range(2000):
        stack = number // 40
        fasteners[long_id("screw", number)] = {
            "hardware": long_id("kind", number % 200),
            "tool": long_id("tool", number % 100),
            "joins": [long_id("board", stack * 10 + layer) for layer in range(2, 10)],
            "head": {"x": stack * 1000 + 20 + number % 40 * 20, "y": 80, "z": 100},
            "direction": "down",
            "note": note,
        }
    tool = {"length": 200, "width": 30}
    screw = {"length": 75, "diameter": 4, "count": 11, "spares": 1}
    return {
        "title": name,
        "parts": parts,
        "fasteners": fasteners,
        "tools": {long_id("tool", number): tool | long_name(number) for number in range(100)},
        "bag": {long_id("kind", number): screw | long_name(number) for number in range(200)},
        "steps": list(parts) + list(fasteners),
    }


def use_hardware(design, kinds):
    """Gives the first kinds in the bag these sizes, and packs what the fasteners use."""
    for number, sizes in enumerate(kinds):
        design["bag"][long_id("kind", number)] |= sizes
    for hardware in design["bag"].values():
        hardware["count"] = hardware["spares"]
    for fastener in design["fasteners"].values():
        for kind in [fastener["hardware"], *fastener.get("washers", [])]:
            design["bag"][kind]["count"] += 1
    return design | {"steps": []}


WASHER = {"length": 1, "diameter": 9}
HEAD = {"head_height": 4, "head_diameter": 8}


def largest_with_washers():
    """Every screw has a head and four washers, so there are the most blocks to compare."""
    design = largest_design()
    for number, screw in enumerate(design["fasteners"].values()):
        screw["hardware"] = long_id("kind", 4 + number % 196)
        screw["washers"] = [long_id("kind", kind) for kind in range(4)]
        screw["head"]["z"] += 4
    return use_hardware(design, [WASHER] * 4 + [HEAD | {"length": 79}] * 196)


def largest_with_tools_on_top():
    """Each tool is too wide to turn beside the next screw's head."""
    design = largest_with_washers()
    for tool in design["tools"].values():
        tool |= {"on_top": True, "width": 140}
    return design


def largest_with_nuts_and_dowels():
    """Each four screws become a dowel, a barrel nut, a bolt across the top board and its nut."""
    design = largest_design()
    washers = [long_id("kind", 0)] * 4
    for number in range(0, 2000, 4):
        ids = [long_id("screw", number + offset) for offset in range(4)]
        dowel, barrel, bolt, nut = (design["fasteners"][id] for id in ids)
        for kind, fastener in enumerate([dowel, barrel, bolt, nut], 1):
            fastener["hardware"] = long_id("kind", kind)
        lowest = [long_id("board", number // 40 * 10 + layer) for layer in range(2)]
        dowel |= {"receives": dowel["joins"], "joins": lowest}
        x = barrel["head"]["x"]
        bolt |= {"washers": washers, "barrel_nut": ids[1], "joins": bolt["joins"][-1:]}
        bolt |= {"head": {"x": x, "y": -4, "z": 95}, "direction": "backward"}
        nut |= {"washers": washers, "onto": ids[2]}
        nut |= {"head": {"x": x, "y": 169, "z": 95}, "direction": "forward"}
        del nut["joins"]
    kinds = [WASHER, {"length": 95}, {}, HEAD | {"length": 180}, {"length": 5, "diameter": 8}]
    return use_hardware(design, kinds)


def check_largest_hardware(token):
    call("/products", {"id": "fitted", "name": "Fitted bench"}, token, 201)
    for design in [largest_with_washers(), largest_with_nuts_and_dowels(), largest_with_tools_on_top()]:
        design["steps"] = call_json("/checks", design, token)["suggested_steps"]
        revision = call_json("/products/fitted/revisions", design, token, 201)["revision"]
        path = f"/products/fitted/revisions/{revision}"
        assert call_json(path, token=token)["design"] == design
        assert call_json(f"{path}/report", token=token)["can_release"]
        code = release(token, f"lot-{revision}", revision, product="fitted")["carton_code"]
        assert len(call_json(f"/leaflets/{code}")["leaflet"]["steps"]) == 2500
        assert call(f"/?code={code}").count("<li>") == 2500


def check_worst_cases(token):
    design = largest_design()
    design["steps"].reverse()
    saved = call_json("/products/bench/revisions", design, token, 201)
    report = call_json(f"/products/bench/revisions/{saved['revision']}/report", token=token)
    assert report == saved["report"] and not report["can_release"]

    design["steps"] = report["suggested_steps"]
    assert call_json("/checks", design, token)["can_release"]

    for named in [*design["tools"].values(), *design["bag"].values()]:
        named["name"] = design["title"]
    problems = call_json("/checks", design, token)["problems"]
    assert [problem["kind"] for problem in problems] == ["same_name"] * (199 + 99)

    # Everything is in everything else's way.
    for part in design["parts"].values():
        part["blocks"] = [{"x": [0, 90_000], "y": [0, 900], "z": [0, 900]}] * 16
    assert call_json("/products/bench/revisions", design, token, 201)["report"]["deadlock"]

    design["parts"]["one-too-many"] = design["parts"][long_id("board", 0)]
    call("/checks", design, token, 400)


def release_largest_design(token):
    """Returns its carton's code, and its leaflet's JSON."""
    call("/products", {"id": "bench", "name": "Garden bench"}, token, 201)
    call("/products/bench/revisions", largest_design(), token, 201)
    code = release(token, "lot-1", 1)["carton_code"]
    leaflet = call(f"/leaflets/{code}")
    assert len(json.loads(leaflet)["leaflet"]["steps"]) == 2500
    return code, leaflet


def check_it_was_saved(token, code, leaflet):
    assert call(f"/leaflets/{code}") == leaflet
    page = call(f"/?code={code}")
    assert page.count("<li>") == 2500 and page.count("<br>Block ") == 500 * 16
    assert call_json("/products/bench/revisions/1", token=token)["design"] == largest_design()
    assert len(call_json("/products/bench/revisions", token=token)["items"]) == 3


def main():
    with running("data", crashes=True):
        token = log_in()["token"]
        code, leaflet = release_largest_design(token)
        check_worst_cases(token)
        check_largest_hardware(token)

    with running("data"):
        check_it_was_saved(token, code, leaflet)


if __name__ == "__main__":
    main()
