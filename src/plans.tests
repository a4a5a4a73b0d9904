import tasks
import server/scenarios { anonymous, kill, start }
import ./crews { Crew, add_person, admin, approval_path, race }
import ./fixtures {
  all_releases, basket_crew, far_lamp_crew, four_releases, freeing, lamp_crew, offers, rigged_crew,
}
import ./main { with_server }

with main

// ## Adding a plan

test "a plan names the dive's own releases and items, each once" {
  with_server(() => {
    crew = rigged_crew()
    expect crew.add_plan("up", ["latch", "cutter"]).text_at("field") == "releases[1]"
    expect crew.add_plan("up", ["latch"], sheds: ["rocks"]).text_at("field") == "sheds[0]"
    expect crew.add_plan("up", ["latch", "latch"]).status() == 400
    expect crew.add_plan("up", ["latch"], sheds: ["hull"]).status() == 400

    expect crew.add_plan("up", ["port-burn", "latch"], sheds: ["basket"]).status() == 201
    expect crew.add_plan("up", []).text_at("code") == "name_taken"
    expect crew.technician.get("/dives/d1/plans/up").body
      == `{"name":"up","releases":["port-burn","latch"],"sheds":["basket"],"snagged":[]}`
    expect crew.technician.get("/dives/d1/plans").int_at("items.size") == 1

    _ = crew.open_dive("d2")
    expect crew.technician.get("/dives/d2/plans/up").status() == 404
  })
}

test "a plan names the dive's own items as snagged, each once, and is shown as it was given" {
  with_server(() => {
    crew = basket_crew()
    expect crew.add_plan("up", [], snagged: ["hull"]).status() == 400
    expect crew.add_plan("up", [], snagged: ["foam", "foam"]).status() == 400
    unknown = crew.add_plan("up", [], snagged: ["nothing"])
    expect unknown.status() == 400 and unknown.text_at("field") == "snagged[0]"
    expect crew.scientist.get("/dives/d1/plans").json_at("items") == "[]"

    shown = `{"name":"up","releases":["knife"],"sheds":["foam"],"snagged":["foam","camera"]}`
    expect crew.add_plan("up", ["knife"], sheds: ["foam"], snagged: ["foam", "camera"]).body
      == shown
    expect crew.scientist.get("/dives/d1/plans/up").body == shown
    expect crew.scientist.get("/dives/d1/plans").json_at("items.0") == shown
  })
}

test "plans come 100 at a time, by name" {
  numbered = List.filled_by(99, n => "p{n.zero_pad(2)}")
  with_server(() => {
    crew = far_lamp_crew()
    expect crew.add_plan("cut", []).status() == 201
    for name in numbered { expect crew.add_plan(name, []).status() == 201 }

    page = crew.scientist.get("/dives/d1/plans")
    expect page.int_at("items.size") == 100 and page.text_at("items.0.name") == "cut"
    for at, name in numbered { expect page.text_at("items.{at + 1}.name") == name }
    expect crew.scientist.get("/dives/d1/plans?after={page.text_at("next")}").body
      == `{"items":[{"name":"up","releases":[],"sheds":[],"snagged":[]}]}`
  })
}

// ## Correcting a plan

// The plan called free leaves the basket snagged. Another dive has a plan of that name too.
fn drafting_crew() -> Crew {
  crew = basket_crew()
  replies = [
    crew.add_plan("free", ["drop", "latch"], snagged: ["basket"]),
    crew.open_dive("d2"),
    crew.supervisor.post("/dives/d2/plans", `{"name":"free","releases":[]}`),
  ]

  expect replies.all(reply => reply.status() == 201)
  crew
}

test "a corrected plan is shown, listed and reported as a new one with those lists would be" {
  with_server(() => {
    crew = drafting_crew()
    before = crew.report("free")
    expect before.json_at("to_cut") == `["clamp"]`

    shown = `{"name":"free","releases":["drop","latch","cutter"],"sheds":[],"snagged":["basket"]}`
    reply = crew.correct("free", `{"releases":["drop","latch","cutter"]}`)
    expect reply.status() == 200 and reply.body == shown and crew.plan("free") == shown
    expect crew.scientist.get("/dives/d1/plans").json_at("items") == "[{shown}]"

    report = crew.report("free")
    expect report.int_at("revision") == before.int_at("revision")
    expect report.int_at("steps.2.lift_grams") == 100_000 and report.json_at("to_cut") == "[]"
    expect report.json_at("objections")
      == `[{"code":"still_snagged_if_fails","release":"latch"},`
        + `{"code":"still_snagged_if_fails","release":"cutter"}]`

    expect crew.add_plan("new", ["drop", "latch", "cutter"], snagged: ["basket"]).status() == 201
    expect crew.report("new").body == report.body.replace(`"plan_version":2`, `"plan_version":1`)
    expect crew.add_plan("free", []).text_at("code") == "name_taken"
  })
}

test "any supervisor corrects a plan, and no other plan or approval changes" {
  with_server(() => {
    (crew, sid) = (drafting_crew(), add_person("sid", :supervisor))
    up = crew.add_plan("up", ["drop", "spare"]).body
    approval = crew.approve("up").body
    expect crew.approve("free", dive: "d2").status() == 200
    expect sid.patch("/dives/d1/plans/free", four_releases).status() == 200

    report = crew.report("free")
    expect report.json_at("objections") == "[]" and report.text_at("steps.0.release") == "spare"
    expect report.json_at("steps.0.falls") == `["basket","camera","foam"]`
    expect report.int_at("steps.0.lift_grams") == 40_000

    expect crew.status("up") == "approved" and sid.get(approval_path).body == approval
    expect sid.get("/dives/d1/plans").json_at("items") == "[{crew.plan("free")},{up}]"
    expect crew.plan("free", "d2") == `{"name":"free","releases":[],"sheds":[],"snagged":[]}`
    expect sid.get("/dives/d2/plans/free/approval").text_at("status") == "approved"
  })
}

test "a correction replaces just the lists that it has, and the snags go by those" {
  with_server(() => {
    crew = drafting_crew()
    expect crew.correct("free", four_releases).status() == 200
    shown = `{"name":"free","releases":["spare","drop","latch","cutter"],`
      + `"sheds":["ballast"],"snagged":["camera","basket"]}`
    expect crew.correct("free", `{"sheds":["ballast"],"snagged":["camera","basket"]}`).body == shown
    expect crew.plan("free") == shown

    for body in [`{"sheds":[]}`, `{}`] {
      reply = crew.correct("free", body)
      expect reply.status() == 200 and reply.body == shown.replace(`"ballast"`, "")
      expect crew.plan("free") == reply.body
    }

    expect crew.approve("free", version: crew.version("free")).status() == 200
    expect offers(crew, `["free"]`, `["free"]`)
  })
}

test "a correction gets a new plan's 400 for the same fault, and changes nothing" {
  faults = [
    `"snagged":["hull"]`,
    `"sheds":["hull"]`,
    `"releases":["drop","drop"]`,
    `"sheds":["foam","foam"]`,
    `"snagged":["foam","foam"]`,
    `"releases":["drop"],"sheds":["nothing"]`,
    `"releases":["drop","nothing"]`,
    `"snagged":["nothing"]`,
    `"snagged":["Foam"]`,
    `"releases":null`,
    `"sheds":null`,
    `"snagged":null`,
    `"sheds":"foam"`,
    `"version":9`,
  ]

  with_server(() => {
    crew = basket_crew()
    before = crew.add_plan("up", freeing, snagged: ["basket"]).body
    expect crew.approve("up").status() == 200
    for fault in faults {
      rest = if fault.contains("releases") { "" } else { `"releases":[],` }
      new = crew.supervisor.post("/dives/d1/plans", `{"name":"new",` + rest + fault + "}")
      reply = crew.correct("up", "\{{fault}}")
      expect reply.status() == 400 and reply.body == new.body
    }

    for body in [`{"name":"other"}`, `{"name":"up"}`, `{"name":null}`] {
      expect crew.correct("up", body).status() == 400
    }

    expect crew.plan("up") == before and crew.status("up") == "approved"
  })
}

test "only a supervisor corrects a plan, and only one that's there" {
  with_server(() => {
    crew = drafting_crew()
    before = crew.scientist.get("/dives/d1/plans").body
    for person in [crew.technician, crew.scientist, admin()] {
      expect person.patch("/dives/d1/plans/free", four_releases).status() == 403
    }

    expect anonymous().patch("/dives/d1/plans/free", four_releases).status() == 401
    for body in [four_releases, `{}`] {
      expect crew.correct("nothing", body).status() == 404
      expect crew.supervisor.patch("/dives/nothing/plans/free", body).status() == 404
    }

    expect crew.scientist.get("/dives/d1/plans").body == before
  })
}

test "a report that's read during a correction has the version of the lists that it shows" {
  set_time_limit(120s)
  with_server(() => {
    crew = lamp_crew()
    before = crew.report("up").body
    (report, corrected) =
      race(() => crew.report("up"), () => crew.correct("up", `{"sheds":["lamp"]}`))

    expect corrected.status() == 200
    expect report.body == before or report.body == crew.report("up").body
  })
}

test "of three corrections to different lists at once, none is lost" {
  set_time_limit(120s)
  bodies = [`{"releases":["knife"]}`, `{"sheds":["lamp"]}`, `{"snagged":["lamp"]}`]
  with_server(() => {
    crew = lamp_crew()
    _ = crew.add_release("knife", ["mount"])
    replies = simulate(only: [], () => tasks.map_index(3, i => crew.correct("up", bodies[i])))
    shown = `{"name":"up","releases":["knife"],"sheds":["lamp"],"snagged":["lamp"]}`
    expect replies.all(reply => reply.status() == 200) and crew.plan("up") == shown
    expect replies.count(reply => reply.body == shown) == 1
  })
}

test "whatever fails, a correction and the end of its approval are saved together or not at all" {
  set_time_limit(5m)
  with_server(() => {
    crew = lamp_crew()
    before = crew.plan("up")
    expect crew.approve("up").status() == 200
    reply = simulate(() => crew.correct("up", `{"sheds":["lamp"],"snagged":["lamp"]}`))

    kill()
    start([])
    if crew.plan("up") == before {
      expect crew.status("up") == "approved" and reply.end is not :status(200)
    } else {
      expect crew.plan("up") == `{"name":"up","releases":[],"sheds":["lamp"],"snagged":["lamp"]}`
      expect crew.status("up") == "lapsed"
    }
  })
}

// ## A plan that names what has been removed

test "a plan whose release has been removed has no report" {
  with_server(() => {
    crew = rigged_crew()
    _ = crew.add_plan("up", all_releases)
    expect crew.technician.delete("/dives/d1/releases/port-burn").status() == 204
    report = crew.report("up")
    expect report.text_at("code") == "plan_outdated" and report.text_at("field") == "releases[1]"
  })
}

fn Crew.remove_foam(self) {
  for path in ["releases/knife", "attachments/strap", "items/foam"] {
    expect @technician.delete("/dives/d1/{path}").status() == 204
  }
}

test "a plan is outdated while its snagged item is removed" {
  with_server(() => {
    crew = basket_crew()
    expect crew.add_plan("up", ["latch"], snagged: ["foam"]).status() == 201
    crew.remove_foam()
    for reply in [crew.report("up"), crew.approve("up")] {
      expect reply.status() == 409 and reply.text_at("code") == "plan_outdated"
      expect reply.text_at("field") == "snagged[0]"
    }

    expect crew.scientist.get("/dives/d1/snags").json_at("items")
      == `[{"item":"ballast","plans":[]},{"item":"basket","plans":[]},{"item":"camera","plans":[]}]`
    expect crew.add_item("foam", -10_000).status() == 201 and crew.report("up").status() == 200
  })
}

test "an outdated plan can be corrected, if that leaves out what was removed" {
  with_server(() => {
    crew = basket_crew()
    expect crew.add_plan("old", ["drop", "knife"]).status() == 201
    expect crew.remove_release("knife").status() == 204
    expect crew.report("old").text_at("code") == "plan_outdated"
    for body in [`{"sheds":["ballast"]}`, `{}`] {
      refusal = crew.correct("old", body)
      expect refusal.status() == 400 and refusal.text_at("field") == "releases[1]"
    }

    reply = crew.correct("old", `{"releases":["drop"]}`)
    expect reply.status() == 200 and reply.json_at("sheds") == "[]"
    report = crew.report("old")
    expect report.int_at("steps.0.lift_grams") == 78_000
    expect report.json_at("objections") == `[{"code":"too_little_lift_if_fails","release":"drop"}]`
    expect report.int_at("failures.0.lift_grams") == 18_000
  })
}
