// Approving a plan, and what makes that lapse. src/withdrawals.tests has the withdrawing.
import server/scenarios { Reply, kill, start, wait }
import ./crews { Crew, add_person, approval_path, is_conflict, new_crew, race }
import ./fixtures {
  Change, all_releases, approved_crew, as_approved, basket_crew, far_lamp_crew, four_releases,
  lamp_crew, make, offers, ready_crew,
}
import ./main { with_server }

with main

test "a supervisor approves a safe plan, which outlasts a restart, and can withdraw that" {
  with_server(() => {
    crew = ready_crew()
    expect crew.add_plan("other", all_releases).status() == 201
      and crew.status("up") == "unapproved"
    expect crew.approve("up").text_at("approval.approved_by") == "sue"
    expect crew.status("other") == "unapproved"

    kill()
    start([])
    expect crew.status("up") == "approved"
    expect crew.withdraw("up").status() == 204 and crew.status("up") == "withdrawn"
  })
}

test "a plan is refused if one failed release leaves a gram less than the required lift" {
  with_server(() => {
    crew = ready_crew()
    _ = crew.supervisor.patch("/dives/d1", `{"required_lift_grams":20001}`)
    expect crew.approve("up").text_at("code") == "plan_unsafe"
    expect crew.status("up") == "unapproved"

    _ = crew.supervisor.patch("/dives/d1", `{"required_lift_grams":20000}`)
    expect crew.approve("up").text_at("status") == "approved"
  })
}

// ## Approving the lists that were read

// Sue has read the returned report of the plan called free. Since then, Sid has corrected that plan
// so that it's still safe, but has nothing snagged.
fn overtaken_crew() -> (Crew, Reply) {
  (crew, sid) = (basket_crew(), add_person("sid", :supervisor))
  expect crew.add_plan("free", ["spare", "drop", "latch", "cutter"], snagged: ["basket"]).status()
    == 201
  report = crew.report("free")
  correction = `{"releases":["drop","spare"],"snagged":[]}`
  expect sid.patch("/dives/d1/plans/free", correction).status() == 200
  (crew, report)
}

test "lists that were corrected after their report was read aren't approved unseen" {
  with_server(() => {
    (crew, first) = overtaken_crew()
    revision = first.int_at("revision")
    expect is_conflict(crew.approve("free", revision), "plan_changed")
    expect is_conflict(crew.approve("free", revision, version: 1), "plan_changed")
    expect crew.status("free") == "unapproved" and first.int_at("plan_version") == 1

    second = crew.report("free")
    version = second.int_at("plan_version")
    expect second.int_at("revision") == revision and version > 1
    expect crew.approve("free", revision, version).status() == 200

    expect crew.correct("free", `{}`).status() == 200 and crew.status("free") == "approved"
    expect crew.version("free") == version

    expect crew.add_plan("up", ["drop", "spare"]).status() == 201
    expect crew.approve("up", revision: revision).text_at("status") == "approved"
  })
}

test "an unseen version is refused after an unseen revision, and before an unsafe plan" {
  with_server(() => {
    (crew, _) = overtaken_crew()
    (revision, seen) = (crew.revision(), crew.version("free"))
    expect crew.approve("free", revision, seen).status() == 200

    expect crew.correct("free", `{"releases":[]}`).status() == 200
    unsafe = crew.version("free")
    expect is_conflict(crew.approve("free", revision, seen), "plan_changed")
    expect is_conflict(crew.approve("free", revision - 1, seen), "dive_changed")
    expect is_conflict(crew.approve("free", revision, unsafe), "plan_unsafe")

    first_lists = `{"releases":["spare","drop","latch","cutter"],"snagged":["basket"]}`
    expect crew.correct("free", first_lists).status() == 200
    current = crew.version("free")
    for version in [1, seen, current + 1, 0, -1] {
      expect is_conflict(crew.approve("free", revision, version), "plan_changed")
    }

    for version in [`"x"`, "null", "1.5"] {
      body = `{"revision":` + "{revision}" + `,"plan_version":` + version + "}"
      expect crew.supervisor.put("/dives/d1/plans/free/approval", body).status() == 400
    }

    expect crew.status("free") == "lapsed"
    expect crew.approve("free", revision, current).status() == 200
  })
}

// ## A change to the rig ends an approval

test "a change ends an approval, and the supervisor has to read the new report" {
  with_server(() => {
    crew = ready_crew()
    seen = crew.report("up").int_at("revision")
    expect crew.approve("up", revision: seen).status() == 200

    expect make(crew, :reweigh_payload).status() == 200 and crew.status("up") == "lapsed"
    expect crew.approve("up", revision: seen).text_at("code") == "dive_changed"
      and crew.status("up") == "lapsed"
    expect crew.approve("up").status() == 200 and crew.status("up") == "approved"

    expect make(crew, :attach).status() == 201 and crew.status("up") == "lapsed"
    expect crew.approve("up").text_at("code") == "plan_unsafe"
    expect make(crew, :detach).status() == 204 and crew.status("up") == "lapsed"
  })
}

test "moving an item sideways ends an approval, and moving it back doesn't restore that" {
  with_server(() => {
    crew = ready_crew()
    expect crew.approve("up").status() == 200
    for body in [`{"starboard_mm":501}`, `{"starboard_mm":500}`] {
      expect crew.technician.patch("/dives/d1/items/starboard", body).status() == 200
      expect crew.status("up") == "lapsed"
    }
  })
}

test "a change that's refused leaves the revision and the approval" {
  with_server(() => {
    crew = far_lamp_crew()
    revision = crew.revision()
    expect crew.approve("up").status() == 200
    for body in [`{"grams":null}`, `{"name":"torch"}`, `{"forward_mm":-50001}`] {
      expect crew.technician.patch("/dives/d1/items/lamp", body).status() == 400
    }

    expect crew.require_lift(100_000_001).status() == 400
    expect crew.revision() == revision and crew.status("up") == "approved"
  })
}

// Opens a dive whose plan, called up, fires nothing. It's safe with up to 40 kg aboard.
fn Crew.open_safe_dive(self, dive: Str) {
  expect @open_dive(dive).status() == 201
  expect @add_plan("up", [], dive: dive).status() == 201
}

fn Crew.carry(self, dive: Str, payload: Str) {
  expect @mount("box", payload, dive).status() == 201
  expect @attach("tie", "line", "hull", "box", dive).status() == 201
}

test "reweighing a payload ends the approvals of every dive that carries it, and no other's" {
  with_server(() => {
    crew = ready_crew()
    _ = crew.scientist.post("/payloads", `{"name":"water","grams":12000}`)
    for (dive, payload) in [("d2", "water"), ("d3", "rocks")] {
      crew.open_safe_dive(dive)
      crew.carry(dive, payload)
    }

    dives = ["d1", "d2", "d3"]
    for dive in dives { expect crew.approve("up", dive: dive).status() == 200 }

    expect make(crew, :reweigh_payload).status() == 200
    expect dives.map(dive => crew.status("up", dive: dive)) == ["lapsed", "approved", "lapsed"]
  })
}

// The worst order needs a lock to be held, so that one is in test/races_and_repairs.py.
test "a payload that's reweighed while it's mounted is never approved at its old weight" {
  set_time_limit(120s)

  // The other task sends four requests, so it needs a head start to win.
  delay = each(0ms, 3ms, 1s)
  with_server(() => {
    crew = new_crew()
    _ = crew.scientist.post("/payloads", `{"name":"rocks","grams":1}`)
    crew.open_safe_dive("d2")
    (reweighing, approval) = race(
      () => {
        wait(delay)
        crew.scientist.patch("/payloads/rocks", `{"grams":99000}`)
      },
      () => {
        crew.carry("d2", "rocks")
        crew.approve("up", dive: "d2")
      },
    )

    expect reweighing.status() == 200
    if approval.status() == 200 {
      expect crew.status("up", dive: "d2") == "lapsed"
    } else {
      expect approval.status() == 409 and crew.status("up", dive: "d2") == "unapproved"
    }
  })
}

test "an approval that races with a change never stands afterward" {
  set_time_limit(120s)
  change = each(Change.attach, Change.reweigh_payload, Change.require_more_lift)
  with_server(() => {
    crew = ready_crew()
    seen = crew.revision()
    (approval, changed) = race(() => crew.approve("up", revision: seen), () => make(crew, change))

    expect changed.status() < 300
    if approval.status() == 200 {
      expect crew.status("up") == "lapsed"
    } else {
      expect approval.text_at("code") == "dive_changed" and crew.status("up") == "unapproved"
    }
  })
}

// ## So does a correction to the plan

// With either of these, that plan is unsafe.
const unsafe_corrections: List<Str> = [`{"releases":["drop"]}`, `{"snagged":["ballast"]}`]

test "a correction ends the plan's approval, and undoing it doesn't bring that back" {
  safe = [four_releases, `{"sheds":["foam"]}`, `{"snagged":["basket","camera"]}`]
  with_server(() => {
    crew = approved_crew()
    revision = crew.revision()
    for body in unsafe_corrections + safe {
      approval = crew.scientist.get(approval_path).json_at("approval")
      for sent in [body, as_approved] {
        expect crew.correct("up", sent).status() == 200
        expect crew.status("up") == "lapsed" and offers(crew, "[]", "[]")
        expect crew.scientist.get(approval_path).json_at("approval") == approval
      }

      expect crew.approve("up", version: crew.version("up")).text_at("status") == "approved"
      expect crew.status("up") == "approved" and offers(crew, `["up"]`, `["up"]`)
    }

    expect crew.revision() == revision
  })
}

test "a correction that leaves the lists as they were leaves the approval too" {
  with_server(() => {
    crew = approved_crew()
    before = crew.scientist.get(approval_path).body
    for body in [`{}`, `{"sheds":[]}`, as_approved] {
      expect crew.correct("up", body).status() == 200
      expect crew.scientist.get(approval_path).body == before and offers(crew, `["up"]`, `["up"]`)
    }
  })
}

test "an approval that races with a correction never stands afterward, even if that's safe" {
  set_time_limit(120s)
  correction = each(`{"snagged":["lamp"]}`, `{"releases":["knife"]}`)
  with_server(() => {
    crew = lamp_crew()
    _ = crew.add_release("knife", ["mount"])
    seen = crew.revision()
    (approval, corrected) =
      race(() => crew.approve("up", revision: seen), () => crew.correct("up", correction))

    expect corrected.status() == 200
    expect crew.scientist.get("/dives/d1/snags").json_at("items") == `[{"item":"lamp","plans":[]}]`
    if approval.status() == 200 {
      expect crew.status("up") == "lapsed"
    } else {
      expect approval.text_at("code") == "plan_changed" and crew.status("up") == "unapproved"
    }
  })
}
