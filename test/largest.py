#!/usr/bin/env python3
"""Fills a dive to every limit, through two copies of the built server and from eight technicians at
once. Then compares its report with a plain model's, and races approvals with changes. A second full
dive has the longest list to cut, and many plans for its snags. Some steps use psql, to hold a lock,
to make a repair by hand or to copy rows."""
import http.client
import json
import os
import random
import subprocess
import time
from concurrent.futures import ThreadPoolExecutor
from contextlib import contextmanager

ADMIN = "a token for this script alone"
PORTS = [int(os.environ["PORT"]), int(os.environ["PORT"]) + 1]
DIVE = "/dives/largest"


def call(token, method, path, body=None, expect=(200, 201, 204)):
    connection = http.client.HTTPConnection("127.0.0.1", random.choice(PORTS), timeout=60)
    headers = {"authorization": f"Bearer {token}", "content-type": "application/json"}
    connection.request(method, path, None if body is None else json.dumps(body), headers)
    reply = connection.getresponse()
    text = reply.read()
    connection.close()
    assert reply.status in expect, (method, path, reply.status, text[:300])
    return json.loads(text) if text else None


def wait_until_up(port):
    for _ in range(600):
        try:
            connection = http.client.HTTPConnection("127.0.0.1", port, timeout=5)
            connection.request("GET", "/healthz")
            if connection.getresponse().status == 200:
                return
        except OSError:
            pass
        time.sleep(0.1)
    raise SystemExit("the server didn't start")


def add_person(role):
    call(ADMIN, "POST", "/accounts", {"name": role, "role": role})
    return call(ADMIN, "POST", f"/accounts/{role}/token")["token"]


def name(kind, number):
    return f"{kind}-{number:04}".ljust(64, "x")


def largest_rig():
    """Returns one long string of items, which makes the longest chains. Most links are fourfold.
    Each release opens 100 attachments, and only the last 60 cut right through the string. They all
    open the last attachment."""
    rng = random.Random(1)
    items = [{"name": "hull", "grams": -100_000_000, "forward_mm": 0, "starboard_mm": 0}]
    for n in range(1, 500):
        grams = rng.choice([100_000_000, -100_000_000, rng.randint(-999, 999)])
        items.append({"name": name("item", n), "grams": grams, "forward_mm": 50_000,
                      "starboard_mm": rng.randint(-50_000, 50_000)})

    attachments = []
    for n in range(2000):
        ends = [items[n % 499]["name"], items[n % 499 + 1]["name"]]
        rng.shuffle(ends)
        attachments.append({"name": name("line", n), "kind": "line", "from": ends[0], "to": ends[1]})

    releases = []
    for n in range(200):
        cut = list(range(638 - n, 2000, 499)) if n >= 140 else []
        spare = [at for at in rng.sample(range(499, 1999), 110) if at not in cut]
        opens = [name("line", at) for at in (cut + [1999] + spare)[:100]]
        releases.append({"name": name("release", n), "opens": opens})
    return items, attachments, releases


def model(items, attachments, fired):
    """Returns the names of what's kept, and its load."""
    opened = {attachment for release in fired for attachment in release["opens"]}
    lines = [(line["from"], line["to"]) for line in attachments if line["name"] not in opened]
    kept, size = {"hull"}, 0
    while len(kept) > size:
        size = len(kept)
        for one, other in lines:
            if one in kept or other in kept:
                kept.update((one, other))

    aboard = [item for item in items if item["name"] in kept]
    return kept, {
        "kept_grams": sum(item["grams"] for item in aboard),
        "dropped_grams": sum(item["grams"] for item in items if item["name"] not in kept),
        "lift_grams": -sum(item["grams"] for item in aboard),
        "pitch_gram_mm": sum(item["grams"] * item["forward_mm"] for item in aboard),
        "roll_gram_mm": sum(item["grams"] * item["starboard_mm"] for item in aboard),
    }


def check_report(report, items, attachments, releases, snagged):
    floats = {item["name"] for item in items if item["grams"] < 0}
    assert report["starting_grams"] == sum(item["grams"] for item in items)
    assert len(report["steps"]) == len(report["failures"]) == len(releases)

    kept, load = model(items, attachments, [])
    assert report["start"] == load
    for at, release in enumerate(releases):
        before = kept
        kept, load = model(items, attachments, releases[: at + 1])
        assert report["steps"][at] == {"release": release["name"], "falls": sorted(before - kept),
                                       "floats_lost": sorted((before - kept) & floats), **load}

    for at, release in enumerate(releases):
        stuck, load = model(items, attachments, releases[:at] + releases[at + 1 :])
        assert report["failures"][at] == {
            "release": release["name"], "stays": sorted(stuck - kept),
            "still_snagged": sorted(stuck & snagged),
            "survives": load["lift_grams"] >= 1 and not stuck & snagged, **load}

    left, load = model(items, attachments, releases + [{"opens": report["to_cut"]}])
    assert report["after_cut"] == {
        "falls": sorted(kept - left), "floats_lost": sorted((kept - left) & floats),
        "enough_lift": load["lift_grams"] >= 1, **load}

    assert 1 < len(kept) < len(items)
    assert [held["item"] for held in report["still_held"]] == sorted(kept - {"hull"})
    assert len(report["still_held"][-1]["chain"]) == len(kept) - 1


def timed(label, *request, **options):
    began = time.monotonic()
    reply = call(*request, **options)
    print(f"{label}: {time.monotonic() - began:.2f} s")
    return reply


def fill(pool, technician, supervisor, dive, items, attachments, releases):
    call(supervisor, "POST", "/dives",
         {"name": dive.split("/")[-1], "hull_grams": items[0]["grams"], "required_lift_grams": 1})
    for path, rows in [("items", items[1:]), ("attachments", attachments), ("releases", releases)]:
        began = time.monotonic()
        list(pool.map(lambda row: call(technician, "POST", f"{dive}/{path}", row), rows))
        print(f"adding {len(rows)} {path}: {time.monotonic() - began:.2f} s")
        extra = call(technician, "POST", f"{dive}/{path}", {**rows[0], "name": "extra"}, [409])
        assert "at most" in extra["error"], extra
        assert call(technician, "POST", f"{dive}/{path}", rows[0], [409])["code"] == "name_taken"
        timed(f"listing {path}", technician, "GET", f"{dive}/{path}")


def fill_a_dive(pool, technician, supervisor):
    items, attachments, releases = largest_rig()
    fill(pool, technician, supervisor, DIVE, items, attachments, releases)
    plan = {"name": "all", "releases": [release["name"] for release in releases],
            "sheds": [item["name"] for item in items[1:]]}
    timed("adding the plan", supervisor, "POST", f"{DIVE}/plans", plan)
    report = timed("its report", supervisor, "GET", f"{DIVE}/plans/all/report")
    check_report(report, items, attachments, releases, set())
    assert report["to_cut"] == []

    caught = {**plan, "name": name("plan", 0), "snagged": plan["sheds"]}
    assert timed("adding it with all snagged", supervisor, "POST", f"{DIVE}/plans", caught) == caught
    report = timed("its report", supervisor, "GET", f"{DIVE}/plans/{caught['name']}/report")
    check_report(report, items, attachments, releases, set(caught["snagged"]))
    opened = {line for release in releases for line in release["opens"]}
    assert report["to_cut"] == [line["name"] for line in attachments
                                if "hull" in (line["from"], line["to"]) and line["name"] not in opened]

    draft, lists = name("plan", 1), {key: caught[key] for key in ["releases", "sheds", "snagged"]}
    call(supervisor, "POST", f"{DIVE}/plans", {"name": draft, "releases": []})
    corrected = timed("correcting a plan to that", supervisor, "PATCH", f"{DIVE}/plans/{draft}",
                      lists, expect=[200])
    assert corrected == {"name": draft, **lists}
    assert timed("its report", supervisor, "GET", f"{DIVE}/plans/{draft}/report") == {
        **report, "plan_version": 2}

    refusal = timed("refusing it", supervisor, "PUT", f"{DIVE}/plans/all/approval",
                    {"revision": report["revision"]}, [409])
    assert refusal["code"] == "plan_unsafe"

    refusal = timed("keeping an attachment", technician, "DELETE",
                    f"{DIVE}/attachments/{attachments[-1]['name']}", expect=[409])
    assert refusal["error"].endswith(": " + ", ".join(plan["releases"]) + "."), refusal
    timed("removing a release", technician, "DELETE", f"{DIVE}/releases/{releases[0]['name']}")


def bundled_rig():
    """Returns a string of items, which a bundle of 1,500 cables joins to the hull. Many releases
    open each cable."""
    items = [{"name": name("item", n) if n else "hull", "grams": 1 if n else -999,
              "forward_mm": 0, "starboard_mm": 0} for n in range(500)]
    ends = [(0, 1)] * 1500 + [(n % 498 + 1, n % 498 + 2) for n in range(500)]
    attachments = [{"name": name("cable", n), "kind": "cable", "from": items[one]["name"],
                    "to": items[other]["name"]} for n, (one, other) in enumerate(ends)]
    releases = [{"name": name("release", n),
                 "opens": [name("cable", n % 15 * 100 + at) for at in range(100)]} for n in range(200)]
    return items, attachments, releases


def snag_a_bundle(pool, technician, supervisor):
    dive, (items, attachments, releases) = "/dives/bundle", bundled_rig()
    fill(pool, technician, supervisor, dive, items, attachments, releases)
    gear = [item["name"] for item in items[1:]]
    call(supervisor, "POST", f"{dive}/plans", {"name": "none", "releases": [], "snagged": gear[:1]})
    report = timed("the bundle's report", supervisor, "GET", f"{dive}/plans/none/report")
    assert report["to_cut"] == [cable["name"] for cable in attachments[:1500]]
    assert report["after_cut"]["falls"] == gear and report["after_cut"]["lift_grams"] == 999

    # Nothing limits a dive's plans. These are 300 copies of the largest, each approved.
    plans = [name("plan", n) for n in range(300)]
    call(supervisor, "POST", f"{dive}/plans", {
        "name": plans[0], "releases": [release["name"] for release in releases],
        "sheds": gear, "snagged": gear})
    timed("approving the largest plan", supervisor, "PUT", f"{dive}/plans/{plans[0]}/approval",
          {"revision": report["revision"]})
    with psql() as ask:
        copies = f"unnest(array{plans[1:]}) as copy where dive = 'bundle'"
        assert ask(f"insert into plan select dive, copy, releases, sheds, snagged "
                   f"from plan, {copies} and name = '{plans[0]}'; "
                   f"insert into approval select dive, copy, revision, approved_by, approved_at "
                   f"from approval, {copies}; "
                   "select count(*) from approval where dive = 'bundle';") == "300"

    assert len(timed("listing plans", technician, "GET", f"{dive}/plans")["items"]) == 100
    snags = timed("listing snags", technician, "GET", f"{dive}/snags")
    assert snags == {"items": [{"item": item, "plans": plans} for item in gear]}

    # The longest list of what's caught, even with its commas escaped.
    for comma in [",", "%2C"]:
        path = f"{dive}/snags?caught={comma.join(reversed(gear))}"
        assert timed("listing them with all caught", technician, "GET", path) == snags

    timed("correcting an approved plan", supervisor, "PATCH", f"{dive}/plans/{plans[0]}", {"sheds": []})
    snags = call(technician, "GET", f"{dive}/snags")
    assert snags == {"items": [{"item": item, "plans": plans[1:]} for item in gear]}


def race_approvals(pool, technician, supervisor):
    """Each round, the hull is found to be too heavy while the supervisor is approving."""
    call(supervisor, "POST", "/dives", {"name": "race", "hull_grams": -9, "required_lift_grams": 1})
    call(supervisor, "POST", "/dives/race/plans", {"name": "up", "releases": []})
    hull, approval = "/dives/race/items/hull", "/dives/race/plans/up/approval"
    for _ in range(50):
        call(technician, "PATCH", hull, {"grams": -9})
        seen = {"revision": call(supervisor, "GET", "/dives/race")["revision"]}
        approving = pool.submit(call, supervisor, "PUT", approval, seen, [200, 409])
        call(technician, "PATCH", hull, {"grams": 9})
        reply = approving.result()
        assert reply.get("status") == "approved" or reply["code"] == "dive_changed", reply
        assert call(supervisor, "GET", approval)["status"] != "approved"


def race_corrections(pool, technician, supervisor):
    """Each round, a plan is made unsafe while the supervisor is approving it."""
    dive, plan = "/dives/draft", "/dives/draft/plans/up"
    call(supervisor, "POST", "/dives", {"name": "draft", "hull_grams": -9, "required_lift_grams": 1})
    call(technician, "POST", f"{dive}/items",
         {"name": "lamp", "grams": 0, "forward_mm": 0, "starboard_mm": 0})
    call(technician, "POST", f"{dive}/attachments",
         {"name": "tie", "kind": "line", "from": "hull", "to": "lamp"})
    call(supervisor, "POST", f"{dive}/plans", {"name": "up", "releases": []})
    for n in range(50):
        call(supervisor, "PATCH", plan, {"snagged": []})
        report = call(supervisor, "GET", f"{plan}/report")
        seen = {key: report[key] for key in ["revision", "plan_version"]}
        approving = pool.submit(call, supervisor, "PUT", f"{plan}/approval", seen, [200, 409])
        time.sleep(n / 10000)
        call(supervisor, "PATCH", plan, {"snagged": ["lamp"]})
        reply = approving.result()
        assert reply.get("status") == "approved" or reply["code"] == "plan_changed", reply
        assert call(supervisor, "GET", f"{plan}/approval")["status"] != "approved"
        assert call(supervisor, "GET", f"{dive}/snags") == {"items": [{"item": "lamp", "plans": []}]}


def race_withdrawals(pool, supervisor):
    """Each round, an approval is withdrawn while its request is being sent again, three times."""
    call(supervisor, "POST", "/dives", {"name": "veto", "hull_grams": -99, "required_lift_grams": 1})
    call(supervisor, "POST", "/dives/veto/plans", {"name": "up", "releases": []})
    approval = "/dives/veto/plans/up/approval"
    for lift in range(2, 52):
        dive = call(supervisor, "PATCH", "/dives/veto", {"required_lift_grams": lift})
        seen = {"revision": dive["revision"]}
        assert call(supervisor, "PUT", approval, seen)["status"] == "approved"
        repeats = [pool.submit(call, supervisor, "PUT", approval, seen, [200, 409]) for _ in range(3)]
        stale = call(supervisor, "DELETE", f"{approval}?revision={seen['revision'] - 1}", expect=[409])
        assert stale["code"] == "approval_changed", stale
        call(supervisor, "DELETE", approval)
        shown = call(supervisor, "GET", approval)
        for reply in [repeat.result() for repeat in repeats]:
            assert reply.get("status") == "approved" or reply["code"] == "approval_withdrawn", reply
        assert shown["status"] == "withdrawn" and call(supervisor, "GET", approval) == shown


def race_removals(pool, technician):
    """Each round, an attachment is removed while a release that opens it is being recorded."""
    dive = "/dives/race"
    call(technician, "POST", f"{dive}/items",
         {"name": "lamp", "grams": 0, "forward_mm": 0, "starboard_mm": 0})
    recorded = []
    for n in range(20):
        line, release = name("line", n), {"name": name("release", n), "opens": [name("line", n)]}
        call(technician, "POST", f"{dive}/attachments",
             {"name": line, "kind": "line", "from": "hull", "to": "lamp"})
        recording = pool.submit(call, technician, "POST", f"{dive}/releases", release, [201, 400])
        time.sleep(n / 4000)
        refusal = call(technician, "DELETE", f"{dive}/attachments/{line}", expect=[204, 409])
        if recording.result() == release:
            assert refusal and refusal["code"] == "attachment_in_use", refusal
            recorded.append(release)
        else:
            assert refusal is None, refusal
        assert call(technician, "GET", f"{dive}/releases")["items"] == recorded


@contextmanager
def psql():
    """Yields a function that sends statements, and returns the first line that they print. What
    isn't committed is rolled back at the end of the block."""
    command = ["psql", "-XqAt", os.environ["DATABASE_URL"]]
    pipes = {"stdin": subprocess.PIPE, "stdout": subprocess.PIPE}
    with subprocess.Popen(command, text=True, **pipes) as process:
        def ask(statements):
            print(statements, file=process.stdin, flush=True)
            return process.stdout.readline().strip()

        yield ask


class Mounting:
    """A dive and a payload of one name. The dive's plan is safe with that aboard at 1 gram, which
    it starts with, and not at 99."""

    def __init__(self, name, scientist, technician, supervisor):
        self.name, self.dive = name, f"/dives/{name}"
        self.technician, self.supervisor = technician, supervisor
        self.box = {"name": "box", "payload": name, "forward_mm": 0, "starboard_mm": 0}
        call(scientist, "POST", "/payloads", {"name": name, "grams": 1})
        call(supervisor, "POST", "/dives",
             {"name": name, "hull_grams": -9, "required_lift_grams": 1})
        call(supervisor, "POST", f"{self.dive}/plans", {"name": "up", "releases": []})

    def mount(self):
        call(self.technician, "POST", f"{self.dive}/items", self.box)

    def mount_by_hand(self, level):
        """Returns false if the database refuses."""
        row = f"('{self.name}', 'box', '{self.name}', null, 0, 0)"
        with psql() as ask:
            return ask(f"begin isolation level {level}; insert into item values {row}; commit; "
                       f"select count(*) from item where dive = '{self.name}';") == "2"

    def tie_and_approve(self):
        call(self.technician, "POST", f"{self.dive}/attachments",
             {"name": "tie", "kind": "line", "from": "hull", "to": "box"})
        seen = {"revision": call(self.supervisor, "GET", self.dive)["revision"]}
        reply = call(self.supervisor, "PUT", f"{self.dive}/plans/up/approval", seen)
        assert reply["status"] == "approved"

    def outcome(self):
        """Returns the payload's weight, and the approval's status."""
        return (call(self.supervisor, "GET", f"/payloads/{self.name}")["grams"],
                call(self.supervisor, "GET", f"{self.dive}/plans/up/approval")["status"])


def reweigh_while_mounting(pool, name, level, scientist, technician, supervisor):
    """A reweighing finds that one dive carries its payload, and is made to wait for that dive.
    Meanwhile another takes the payload aboard and is approved, at the old weight. That approval has
    to lapse. Given an isolation level, the mounting is first tried by hand at that level."""
    late, early = Mounting(name, scientist, technician, supervisor), f"z-{name}"
    call(supervisor, "POST", "/dives", {"name": early, "hull_grams": -9, "required_lift_grams": 1})
    call(technician, "POST", f"/dives/{early}/items", late.box)

    with psql() as ask:
        assert ask(f"begin; select name from dive where name = '{early}' for update;") == early
        reweighing = pool.submit(call, scientist, "PATCH", f"/payloads/{name}", {"grams": 99})
        while ask("select count(*) from pg_locks "
                  "where not granted and pg_backend_pid() = any(pg_blocking_pids(pid));") == "0":
            assert not reweighing.done(), "the reweighing didn't wait"
            time.sleep(0.01)

        if not (level and late.mount_by_hand(level)):
            assert level != "serializable", "that's the level at which a repair has to work"
            late.mount()
        late.tie_and_approve()

    assert reweighing.result()["grams"] == 99
    return late.outcome()


def reweigh_by_hand_while_mounting(name, level, *crew):
    """Someone reweighs a payload in psql, and hasn't yet committed when a dive takes it aboard and
    is approved. The old weight and the approval have to stand or fall together."""
    dive = Mounting(name, *crew)
    with psql() as ask:
        ask(f"begin isolation level {level}; "
            f"update payload set grams = 99 where name = '{name}'; \\echo")
        dive.mount()
        dive.tie_and_approve()
        ask("commit; \\echo")

    return dive.outcome()


def race_reweighings(pool, *crew):
    """Whoever reweighs and whoever mounts, and at any level, no approval outlasts the weight."""
    # Postgres notes which pages were read. So in a small table it sees conflicts between any two
    # dives, and those would hide a real one. These go between each race's two dives.
    with psql() as ask:
        assert ask("begin; insert into dive select 'x' || n, 1 from generate_series(1, 2000) n; "
                   "insert into item select 'x' || n, 'hull', null, 0, 0, 0 "
                   "from generate_series(1, 2000) n; "
                   "commit; analyze; select name from dive where name = 'x1';") == "x1"

    assert reweigh_while_mounting(pool, "late", None, *crew) == (99, "lapsed")

    wrong = []
    for at, level in enumerate(["read committed", "repeatable read", "serializable"]):
        outcome = reweigh_by_hand_while_mounting(f"reweighed-{at}", level, *crew)
        if outcome not in [(1, "approved"), (99, "lapsed")]:
            wrong.append(("reweighed", level, outcome))
        outcome = reweigh_while_mounting(pool, f"mounted-{at}", level, *crew)
        if outcome != (99, "lapsed"):
            wrong.append(("mounted", level, outcome))
    assert not wrong, wrong

    # With no race, a reweighing by hand works if it's serializable.
    with psql() as ask:
        assert ask("begin isolation level serializable; "
                   "update payload set grams = 5 where name = 'late'; commit; "
                   "select grams from payload where name = 'late';") == "5"


def main():
    servers = []
    try:
        for port in PORTS:
            settings = {**os.environ, "PORT": str(port), "ADMIN_TOKEN": ADMIN, "SQL_POOL": "8"}
            with open(f"server-{port}.log", "w") as log:
                servers.append(subprocess.Popen([os.environ["PROGRAM"]], env=settings, stderr=log))
        for port in PORTS:
            wait_until_up(port)

        crew = add_person("technician"), add_person("supervisor")
        with ThreadPoolExecutor(8) as pool:
            fill_a_dive(pool, *crew)
            snag_a_bundle(pool, *crew)
            race_approvals(pool, *crew)
            race_corrections(pool, *crew)
            race_withdrawals(pool, crew[1])
            race_removals(pool, crew[0])
            race_reweighings(pool, add_person("scientist"), *crew)
    finally:
        for server in servers:
            server.terminate()
            server.wait()


main()
