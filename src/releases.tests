import ./crews { is_in_use, new_crew, race }
import ./fixtures { far_lamp_crew }
import ./main { with_server }

with main

test "a release opens recorded attachments, and goes on opening them" {
  with_server(() => {
    crew = new_crew()
    _ = crew.add_item("lamp", 900)
    _ = (
      crew.attach("mount", "bracket", "hull", "lamp"),
      crew.attach("power", "cable", "hull", "lamp"),
    )
    expect crew.add_release("cutter", ["mount", "data"]).text_at("field") == "opens[1]"
    expect crew.add_release("cutter", ["mount", "mount"]).status() == 400
    expect crew.add_release("cutter", []).status() == 400
    expect crew.add_release("cutter", ["power", "mount"]).status() == 201
    expect crew.add_release("cutter", ["power"]).text_at("code") == "name_taken"
    expect crew.add_release("burn", ["power"]).status() == 201

    _ = crew.detach("power")
    _ = crew.attach("power", "cable", "hull", "lamp")
    expect crew.scientist.get("/dives/d1/releases").json_at("items")
      == `[{"name":"burn","opens":["power"]},{"name":"cutter","opens":["mount","power"]}]`
    expect crew.technician.delete("/dives/d1/releases/cutter").status() == 204
    expect crew.technician.delete("/dives/d1/releases/cutter").status() == 404
  })
}

test "a release opens at most 100 attachments, and any others are left to cut" {
  lines = List.filled_by(101, n => "t{n.zero_pad(3)}")
  with_server(() => {
    crew = far_lamp_crew()
    for line in lines {
      expect crew.attach(line, "line", "hull", "lamp").status() == 201
    }

    expect crew.add_release("knife", lines.map(line => line[..])).status() == 400
    expect crew.add_release("knife", lines[..100].map(line => line[..])).status() == 201

    expect crew.add_plan("cut", ["knife"], snagged: ["lamp"]).status() == 201
    report = crew.report("cut")
    expect report.json_at("to_cut") == `["t100","tie"]`
    expect report.json_at("after_cut.falls") == `["lamp"]`
    expect report.int_at("after_cut.lift_grams") == 100_000
  })
}

test "a release that's recorded while its attachment is removed is whole, or isn't there" {
  set_time_limit(120s)
  with_server(() => {
    crew = new_crew()
    _ = crew.add_item("lamp", 900)
    for name in ["mount", "power"] { _ = crew.attach(name, "cable", "hull", "lamp") }
    (removal, recording) =
      race(() => crew.detach("power"), () => crew.add_release("cut", ["mount", "power"]))

    stored = crew.scientist.get("/dives/d1/releases").json_at("items")
    if recording.status() == 201 {
      expect stored == `[{"name":"cut","opens":["mount","power"]}]`
      expect is_in_use(removal, "cut")
    } else {
      expect stored == "[]" and recording.text_at("field") == "opens[1]"
      expect removal.status() == 204
    }
  })
}
