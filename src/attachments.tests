import tasks
import ./crews { Crew, is_bad_field, is_in_use, new_crew }
import ./fixtures { rigged_crew, tethered_crew }
import ./main { with_server }
import ./report { Report }

with main

test "an attachment joins two items of its dive, and is never overwritten or lost with one" {
  with_server(() => {
    crew = new_crew()
    _ = (crew.add_item("lamp", 900), crew.open_dive("d2"))
    expect crew.attach("power", "cable", "hull", "lamb").text_at("field") == "to"
    expect crew.attach("power", "cable", "lamp", "hull", dive: "d2").text_at("field") == "from"
    expect crew.attach("power", "cable", "lamp", "lamp").status() == 400
    expect crew.attach("power", "cable", "hull", "lamp").status() == 201
    expect crew.attach("power", "line", "lamp", "hull").text_at("code") == "name_taken"
    expect crew.scientist.get("/dives/d1/attachments").json_at("items")
      == `[{"name":"power","kind":"cable","from":"hull","to":"lamp"}]`

    expect crew.technician.delete("/dives/d1/items/lamp").text_at("code") == "still_attached"
    expect crew.technician.delete("/dives/d2/attachments/power").status() == 404
    expect crew.technician.delete("/dives/d1/attachments/power").status() == 204
    expect crew.technician.delete("/dives/d1/items/lamp").status() == 204
  })
}

test "an attachment is one of the known kinds" {
  with_server(() => {
    crew = new_crew()
    _ = crew.add_item("lamp", 900)
    expect is_bad_field(crew.attach("tie", "rope", "hull", "lamp"), "kind")
    expect crew.attach("tie", "line", "hull", "lamp").status() == 201
  })
}

test "of two attachments recorded at once under one name, one is refused" {
  with_server(() => {
    crew = rigged_crew()
    ends = ["port", "starboard"]
    statuses = tasks.map_index(2, i => crew.attach("lanyard", "line", "hull", ends[i]).status())
    expect statuses.sorted() == [201, 409]
  })
}

// ## Correcting an attachment

fn Crew.expect_float_lost(self) {
  report = @report("up")
  expect report.json_at("steps.0.floats_lost") == `["float"]`
  expect report.int_at("steps.1.lift_grams") == -5_000
  expect report.json_at("objections")
    == `[{"code":"too_little_lift"},{"code":"too_little_lift_if_fails","release":"spare"}]`
  expect @approve("up").text_at("code") == "plan_unsafe"
}

test "removing and adding a float's tether doesn't hide that the cutter loses the float" {
  with_server(() => {
    crew = tethered_crew()
    before = crew.revision()
    (removal, _) = (crew.detach("tether"), crew.attach("tether", "cable", "hull", "float"))
    crew.expect_float_lost()
    expect is_in_use(removal, "cutter") and crew.revision() == before

    expect is_in_use(crew.detach("hook"), "cutter, spare")
    expect crew.detach("nothing").status() == 404
  })
}

test "an attachment is corrected by removing its releases first, and recording them again" {
  with_server(() => {
    crew = tethered_crew()
    before = crew.report("up")
    expect crew.remove_release("cutter").status() == 204
    expect crew.report("up").text_at("code") == "plan_outdated"
    expect crew.detach("tether").status() == 204
    expect crew.attach("tether", "cable", "hull", "float").status() == 201
    expect crew.add_release("cutter", ["hook", "tether"]).status() == 201

    after = crew.report("up")
    expect json.decode<Report>(after.body) == json.decode<Report>(before.body)
    expect after.int_at("revision") > before.int_at("revision")
    crew.expect_float_lost()
  })
}
