#!/usr/bin/env python3
"""Races approvals, corrections, withdrawals and reweighings on tiny dives, through two copies of the
built server. Some steps use psql, to hold a lock or to make a repair by hand."""
import time
from concurrent.futures import ThreadPoolExecutor

from harness import add_person, call, name, psql, two_servers


def race_approvals(pool, technician, supervisor):
    """Each round, the hull is found to be too heavy while the supervisor is approving."""
    call(supervisor, "POST", "/dives", {"name": "race", "hull_grams": -9, "required_lift_grams": 1})
    call(supervisor, "POST", "/dives/race/plans", {"name": "up", "releases": []})
    hull, approval = "/dives/race/items/hull", "/dives/race/plans/up/approval"
    for _ in range(50):
        call(technician, "PATCH", hull, {"grams": -9})
        seen = {"revision": call(supervisor, "GET", "/dives/race")["revision"]}
        approving = pool.submit(call, supervisor, "PUT", approval, seen, [200, 409])
        call(technician, "PATCH", hull, {"grams": 9})
        reply = approving.result()
        assert reply.get("status") == "approved" or reply["code"] == "dive_changed", reply
        assert call(supervisor, "GET", approval)["status"] != "approved"


def race_corrections(pool, technician, supervisor):
    """Each round, a plan is made unsafe while the supervisor is approving it."""
    dive, plan = "/dives/draft", "/dives/draft/plans/up"
    call(supervisor, "POST", "/dives", {"name": "draft", "hull_grams": -9, "required_lift_grams": 1})
    call(technician, "POST", f"{dive}/items",
         {"name": "lamp", "grams": 0, "forward_mm": 0, "starboard_mm": 0})
    call(technician, "POST", f"{dive}/attachments",
         {"name": "tie", "kind": "line", "from": "hull", "to": "lamp"})
    call(supervisor, "POST", f"{dive}/plans", {"name": "up", "releases": []})
    for n in range(50):
        call(supervisor, "PATCH", plan, {"snagged": []})
        report = call(supervisor, "GET", f"{plan}/report")
        seen = {key: report[key] for key in ["revision", "plan_version"]}
        approving = pool.submit(call, supervisor, "PUT", f"{plan}/approval", seen, [200, 409])
        time.sleep(n / 10000)
        call(supervisor, "PATCH", plan, {"snagged": ["lamp"]})
        reply = approving.result()
        assert reply.get("status") == "approved" or reply["code"] == "plan_changed", reply
        assert call(supervisor, "GET", f"{plan}/approval")["status"] != "approved"
        assert call(supervisor, "GET", f"{dive}/snags") == {"items": [{"item": "lamp", "plans": []}]}


def race_withdrawals(pool, supervisor):
    """Each round, an approval is withdrawn while its request is being sent again, three times."""
    call(supervisor, "POST", "/dives", {"name": "veto", "hull_grams": -99, "required_lift_grams": 1})
    call(supervisor, "POST", "/dives/veto/plans", {"name": "up", "releases": []})
    approval = "/dives/veto/plans/up/approval"
    for lift in range(2, 52):
        dive = call(supervisor, "PATCH", "/dives/veto", {"required_lift_grams": lift})
        seen = {"revision": dive["revision"]}
        assert call(supervisor, "PUT", approval, seen)["status"] == "approved"
        repeats = [pool.submit(call, supervisor, "PUT", approval, seen, [200, 409]) for _ in range(3)]
        stale = call(supervisor, "DELETE", f"{approval}?revision={seen['revision'] - 1}", expect=[409])
        assert stale["code"] == "approval_changed", stale
        call(supervisor, "DELETE", approval)
        shown = call(supervisor, "GET", approval)
        for reply in [repeat.result() for repeat in repeats]:
            assert reply.get("status") == "approved" or reply["code"] == "approval_withdrawn", reply
        assert shown["status"] == "withdrawn" and call(supervisor, "GET", approval) == shown


def race_removals(pool, technician):
    """Each round, an attachment is removed while a release that opens it is being recorded."""
    dive = "/dives/race"
    call(technician, "POST", f"{dive}/items",
         {"name": "lamp", "grams": 0, "forward_mm": 0, "starboard_mm": 0})
    recorded = []
    for n in range(20):
        line, release = name("line", n), {"name": name("release", n), "opens": [name("line", n)]}
        call(technician, "POST", f"{dive}/attachments",
             {"name": line, "kind": "line", "from": "hull", "to": "lamp"})
        recording = pool.submit(call, technician, "POST", f"{dive}/releases", release, [201, 400])
        time.sleep(n / 4000)
        refusal = call(technician, "DELETE", f"{dive}/attachments/{line}", expect=[204, 409])
        if recording.result() == release:
            assert refusal and refusal["code"] == "attachment_in_use", refusal
            recorded.append(release)
        else:
            assert refusal is None, refusal
        assert call(technician, "GET", f"{dive}/releases")["items"] == recorded


class Mounting:
    """A dive and a payload of one name. The dive's plan is safe with that aboard at 1 gram, which
    it starts with, and not at 99."""

    def __init__(self, name, scientist, technician, supervisor):
        self.name, self.dive = name, f"/dives/{name}"
        self.technician, self.supervisor = technician, supervisor
        self.box = {"name": "box", "payload": name, "forward_mm": 0, "starboard_mm": 0}
        call(scientist, "POST", "/payloads", {"name": name, "grams": 1})
        call(supervisor, "POST", "/dives",
             {"name": name, "hull_grams": -9, "required_lift_grams": 1})
        call(supervisor, "POST", f"{self.dive}/plans", {"name": "up", "releases": []})

    def mount(self):
        call(self.technician, "POST", f"{self.dive}/items", self.box)

    def mount_by_hand(self, level):
        """Returns false if the database refuses."""
        row = f"('{self.name}', 'box', '{self.name}', null, 0, 0)"
        with psql() as ask:
            return ask(f"begin isolation level {level}; insert into item values {row}; commit; "
                       f"select count(*) from item where dive = '{self.name}';") == "2"

    def tie_and_approve(self):
        call(self.technician, "POST", f"{self.dive}/attachments",
             {"name": "tie", "kind": "line", "from": "hull", "to": "box"})
        seen = {"revision": call(self.supervisor, "GET", self.dive)["revision"]}
        reply = call(self.supervisor, "PUT", f"{self.dive}/plans/up/approval", seen)
        assert reply["status"] == "approved"

    def outcome(self):
        """Returns the payload's weight, and the approval's status."""
        return (call(self.supervisor, "GET", f"/payloads/{self.name}")["grams"],
                call(self.supervisor, "GET", f"{self.dive}/plans/up/approval")["status"])


def reweigh_while_mounting(pool, name, level, scientist, technician, supervisor):
    """A reweighing finds that one dive carries its payload, and is made to wait for that dive.
    Meanwhile another takes the payload aboard and is approved, at the old weight. That approval has
    to lapse. Given an isolation level, the mounting is first tried by hand at that level."""
    late, early = Mounting(name, scientist, technician, supervisor), f"z-{name}"
    call(supervisor, "POST", "/dives", {"name": early, "hull_grams": -9, "required_lift_grams": 1})
    call(technician, "POST", f"/dives/{early}/items", late.box)

    with psql() as ask:
        assert ask(f"begin; select name from dive where name = '{early}' for update;") == early
        reweighing = pool.submit(call, scientist, "PATCH", f"/payloads/{name}", {"grams": 99})
        while ask("select count(*) from pg_locks "
                  "where not granted and pg_backend_pid() = any(pg_blocking_pids(pid));") == "0":
            assert not reweighing.done(), "the reweighing didn't wait"
            time.sleep(0.01)

        if not (level and late.mount_by_hand(level)):
            assert level != "serializable", "that's the level at which a repair has to work"
            late.mount()
        late.tie_and_approve()

    assert reweighing.result()["grams"] == 99
    return late.outcome()


def reweigh_by_hand_while_mounting(name, level, *crew):
    """Someone reweighs a payload in psql, and hasn't yet committed when a dive takes it aboard and
    is approved. The old weight and the approval have to stand or fall together."""
    dive = Mounting(name, *crew)
    with psql() as ask:
        ask(f"begin isolation level {level}; "
            f"update payload set grams = 99 where name = '{name}'; \\echo")
        dive.mount()
        dive.tie_and_approve()
        ask("commit; \\echo")

    return dive.outcome()


def race_reweighings(pool, *crew):
    """Whoever reweighs and whoever mounts, and at any level, no approval outlasts the weight."""
    # Postgres notes which pages were read. So in a small table it sees conflicts between any two
    # dives, and those would hide a real one. These go between each race's two dives.
    with psql() as ask:
        assert ask("begin; insert into dive select 'x' || n, 1 from generate_series(1, 2000) n; "
                   "insert into item select 'x' || n, 'hull', null, 0, 0, 0 "
                   "from generate_series(1, 2000) n; "
                   "commit; analyze; select name from dive where name = 'x1';") == "x1"

    assert reweigh_while_mounting(pool, "late", None, *crew) == (99, "lapsed")

    wrong = []
    for at, level in enumerate(["read committed", "repeatable read", "serializable"]):
        outcome = reweigh_by_hand_while_mounting(f"reweighed-{at}", level, *crew)
        if outcome not in [(1, "approved"), (99, "lapsed")]:
            wrong.append(("reweighed", level, outcome))
        outcome = reweigh_while_mounting(pool, f"mounted-{at}", level, *crew)
        if outcome != (99, "lapsed"):
            wrong.append(("mounted", level, outcome))
    assert not wrong, wrong

    # With no race, a reweighing by hand works if it's serializable.
    with psql() as ask:
        assert ask("begin isolation level serializable; "
                   "update payload set grams = 5 where name = 'late'; commit; "
                   "select grams from payload where name = 'late';") == "5"


def main():
    with two_servers(), ThreadPoolExecutor(8) as pool:
        crew = add_person("technician"), add_person("supervisor")
        race_approvals(pool, *crew)
        race_corrections(pool, *crew)
        race_withdrawals(pool, crew[1])
        race_removals(pool, crew[0])
        race_reweighings(pool, add_person("scientist"), *crew)


main()
