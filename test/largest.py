#!/usr/bin/env python3
"""Fills a dive to every limit, through two copies of the built server and from eight technicians at
once. Then compares its report with a plain model's. A second full dive has the longest list to cut,
and many plans for its snags, which are copied with psql."""
import random
import time
from concurrent.futures import ThreadPoolExecutor

from harness import add_person, call, name, psql, two_servers

DIVE = "/dives/largest"


def largest_rig():
    """Returns one long string of items, which makes the longest chains. Most links are fourfold.
    Each release opens 100 attachments, and only the last 60 cut right through the string. They all
    open the last attachment."""
    rng = random.Random(1)
    items = [{"name": "hull", "grams": -100_000_000, "forward_mm": 0, "starboard_mm": 0}]
    for n in range(1, 500):
        grams = rng.choice([100_000_000, -100_000_000, rng.randint(-999, 999)])
        items.append({"name": name("item", n), "grams": grams, "forward_mm": 50_000,
                      "starboard_mm": rng.randint(-50_000, 50_000)})

    attachments = []
    for n in range(2000):
        ends = [items[n % 499]["name"], items[n % 499 + 1]["name"]]
        rng.shuffle(ends)
        attachments.append({"name": name("line", n), "kind": "line", "from": ends[0], "to": ends[1]})

    releases = []
    for n in range(200):
        cut = list(range(638 - n, 2000, 499)) if n >= 140 else []
        spare = [at for at in rng.sample(range(499, 1999), 110) if at not in cut]
        opens = [name("line", at) for at in (cut + [1999] + spare)[:100]]
        releases.append({"name": name("release", n), "opens": opens})
    return items, attachments, releases


def model(items, attachments, fired):
    """Returns the names of what's kept, and its load."""
    opened = {attachment for release in fired for attachment in release["opens"]}
    lines = [(line["from"], line["to"]) for line in attachments if line["name"] not in opened]
    kept, size = {"hull"}, 0
    while len(kept) > size:
        size = len(kept)
        for one, other in lines:
            if one in kept or other in kept:
                kept.update((one, other))

    aboard = [item for item in items if item["name"] in kept]
    return kept, {
        "kept_grams": sum(item["grams"] for item in aboard),
        "dropped_grams": sum(item["grams"] for item in items if item["name"] not in kept),
        "lift_grams": -sum(item["grams"] for item in aboard),
        "pitch_gram_mm": sum(item["grams"] * item["forward_mm"] for item in aboard),
        "roll_gram_mm": sum(item["grams"] * item["starboard_mm"] for item in aboard),
    }


def check_report(report, items, attachments, releases, snagged):
    floats = {item["name"] for item in items if item["grams"] < 0}
    assert report["starting_grams"] == sum(item["grams"] for item in items)
    assert len(report["steps"]) == len(report["failures"]) == len(releases)

    kept, load = model(items, attachments, [])
    assert report["start"] == load
    for at, release in enumerate(releases):
        before = kept
        kept, load = model(items, attachments, releases[: at + 1])
        assert report["steps"][at] == {"release": release["name"], "falls": sorted(before - kept),
                                       "floats_lost": sorted((before - kept) & floats), **load}

    for at, release in enumerate(releases):
        stuck, load = model(items, attachments, releases[:at] + releases[at + 1 :])
        assert report["failures"][at] == {
            "release": release["name"], "stays": sorted(stuck - kept),
            "still_snagged": sorted(stuck & snagged),
            "survives": load["lift_grams"] >= 1 and not stuck & snagged, **load}

    left, load = model(items, attachments, releases + [{"opens": report["to_cut"]}])
    assert report["after_cut"] == {
        "falls": sorted(kept - left), "floats_lost": sorted((kept - left) & floats),
        "enough_lift": load["lift_grams"] >= 1, **load}

    assert 1 < len(kept) < len(items)
    assert [held["item"] for held in report["still_held"]] == sorted(kept - {"hull"})
    assert len(report["still_held"][-1]["chain"]) == len(kept) - 1


def timed(label, *request, **options):
    began = time.monotonic()
    reply = call(*request, **options)
    print(f"{label}: {time.monotonic() - began:.2f} s")
    return reply


def fill(pool, technician, supervisor, dive, items, attachments, releases):
    call(supervisor, "POST", "/dives",
         {"name": dive.split("/")[-1], "hull_grams": items[0]["grams"], "required_lift_grams": 1})
    for path, rows in [("items", items[1:]), ("attachments", attachments), ("releases", releases)]:
        began = time.monotonic()
        list(pool.map(lambda row: call(technician, "POST", f"{dive}/{path}", row), rows))
        print(f"adding {len(rows)} {path}: {time.monotonic() - began:.2f} s")
        extra = call(technician, "POST", f"{dive}/{path}", {**rows[0], "name": "extra"}, [409])
        assert "at most" in extra["error"], extra
        assert call(technician, "POST", f"{dive}/{path}", rows[0], [409])["code"] == "name_taken"
        timed(f"listing {path}", technician, "GET", f"{dive}/{path}")


def fill_a_dive(pool, technician, supervisor):
    items, attachments, releases = largest_rig()
    fill(pool, technician, supervisor, DIVE, items, attachments, releases)
    plan = {"name": "all", "releases": [release["name"] for release in releases],
            "sheds": [item["name"] for item in items[1:]]}
    timed("adding the plan", supervisor, "POST", f"{DIVE}/plans", plan)
    report = timed("its report", supervisor, "GET", f"{DIVE}/plans/all/report")
    check_report(report, items, attachments, releases, set())
    assert report["to_cut"] == []

    caught = {**plan, "name": name("plan", 0), "snagged": plan["sheds"]}
    assert timed("adding it with all snagged", supervisor, "POST", f"{DIVE}/plans", caught) == caught
    report = timed("its report", supervisor, "GET", f"{DIVE}/plans/{caught['name']}/report")
    check_report(report, items, attachments, releases, set(caught["snagged"]))
    opened = {line for release in releases for line in release["opens"]}
    assert report["to_cut"] == [line["name"] for line in attachments
                                if "hull" in (line["from"], line["to"]) and line["name"] not in opened]

    draft, lists = name("plan", 1), {key: caught[key] for key in ["releases", "sheds", "snagged"]}
    call(supervisor, "POST", f"{DIVE}/plans", {"name": draft, "releases": []})
    corrected = timed("correcting a plan to that", supervisor, "PATCH", f"{DIVE}/plans/{draft}",
                      lists, expect=[200])
    assert corrected == {"name": draft, **lists}
    assert timed("its report", supervisor, "GET", f"{DIVE}/plans/{draft}/report") == {
        **report, "plan_version": 2}

    refusal = timed("refusing it", supervisor, "PUT", f"{DIVE}/plans/all/approval",
                    {"revision": report["revision"]}, [409])
    assert refusal["code"] == "plan_unsafe"

    refusal = timed("keeping an attachment", technician, "DELETE",
                    f"{DIVE}/attachments/{attachments[-1]['name']}", expect=[409])
    assert refusal["error"].endswith(": " + ", ".join(plan["releases"]) + "."), refusal
    timed("removing a release", technician, "DELETE", f"{DIVE}/releases/{releases[0]['name']}")


def bundled_rig():
    """Returns a string of items, which a bundle of 1,500 cables joins to the hull. Many releases
    open each cable."""
    items = [{"name": name("item", n) if n else "hull", "grams": 1 if n else -999,
              "forward_mm": 0, "starboard_mm": 0} for n in range(500)]
    ends = [(0, 1)] * 1500 + [(n % 498 + 1, n % 498 + 2) for n in range(500)]
    attachments = [{"name": name("cable", n), "kind": "cable", "from": items[one]["name"],
                    "to": items[other]["name"]} for n, (one, other) in enumerate(ends)]
    releases = [{"name": name("release", n),
                 "opens": [name("cable", n % 15 * 100 + at) for at in range(100)]} for n in range(200)]
    return items, attachments, releases


def snag_a_bundle(pool, technician, supervisor):
    dive, (items, attachments, releases) = "/dives/bundle", bundled_rig()
    fill(pool, technician, supervisor, dive, items, attachments, releases)
    gear = [item["name"] for item in items[1:]]
    call(supervisor, "POST", f"{dive}/plans", {"name": "none", "releases": [], "snagged": gear[:1]})
    report = timed("the bundle's report", supervisor, "GET", f"{dive}/plans/none/report")
    assert report["to_cut"] == [cable["name"] for cable in attachments[:1500]]
    assert report["after_cut"]["falls"] == gear and report["after_cut"]["lift_grams"] == 999

    # Nothing limits a dive's plans. These are 300 copies of the largest, each approved.
    plans = [name("plan", n) for n in range(300)]
    call(supervisor, "POST", f"{dive}/plans", {
        "name": plans[0], "releases": [release["name"] for release in releases],
        "sheds": gear, "snagged": gear})
    timed("approving the largest plan", supervisor, "PUT", f"{dive}/plans/{plans[0]}/approval",
          {"revision": report["revision"]})
    with psql() as ask:
        copies = f"unnest(array{plans[1:]}) as copy where dive = 'bundle'"
        assert ask(f"insert into plan select dive, copy, releases, sheds, snagged "
                   f"from plan, {copies} and name = '{plans[0]}'; "
                   f"insert into approval select dive, copy, revision, approved_by, approved_at "
                   f"from approval, {copies}; "
                   "select count(*) from approval where dive = 'bundle';") == "300"

    assert len(timed("listing plans", technician, "GET", f"{dive}/plans")["items"]) == 100
    snags = timed("listing snags", technician, "GET", f"{dive}/snags")
    assert snags == {"items": [{"item": item, "plans": plans} for item in gear]}

    # The longest list of what's caught, even with its commas escaped.
    for comma in [",", "%2C"]:
        path = f"{dive}/snags?caught={comma.join(reversed(gear))}"
        assert timed("listing them with all caught", technician, "GET", path) == snags

    timed("correcting an approved plan", supervisor, "PATCH", f"{dive}/plans/{plans[0]}", {"sheds": []})
    snags = call(technician, "GET", f"{dive}/snags")
    assert snags == {"items": [{"item": item, "plans": plans[1:]} for item in gear]}


def main():
    with two_servers(), ThreadPoolExecutor(8) as pool:
        crew = add_person("technician"), add_person("supervisor")
        fill_a_dive(pool, *crew)
        snag_a_bundle(pool, *crew)


main()
