import tasks
import ./crews { is_bad_field, is_conflict, new_crew }
import ./fixtures { basket_crew }
import ./main { with_server }

with main

test "a technician adds, corrects and removes an item, on one dive only" {
  with_server(() => {
    crew = new_crew()
    (tess, _) = (crew.technician, crew.open_dive("d2"))
    expect crew.add_item("ballast", 30_000, 5, 6).status() == 201
    expect tess.patch("/dives/d1/items/ballast", `{"grams":29000,"starboard_mm":-7}`).body
      == `{"name":"ballast","grams":29000,"forward_mm":5,"starboard_mm":-7}`
    expect tess.patch("/dives/d1/items/hull", `{"grams":-1}`).status() == 200
    expect tess.get("/dives/d2/items").int_at("items.0.grams") == -50_000

    expect tess.delete("/dives/d2/items/ballast").status() == 404
    expect tess.delete("/dives/d1/items/ballast").status() == 204
    expect tess.get("/dives/d1/items").int_at("items.size") == 1
  })
}

test "an item is at most 50 m from the reference point" {
  with_server(() => {
    crew = new_crew()
    expect is_bad_field(crew.add_item("lamp", 900, 50_001, 0), "forward_mm")
    expect is_bad_field(crew.add_item("lamp", 900, 0, -50_001), "starboard_mm")
    expect crew.add_item("lamp", 900, 50_000, -50_000).status() == 201
  })
}

test "a payload is aboard once, at the weight that its scientist gives" {
  with_server(() => {
    crew = new_crew()
    expect crew.mount("basket", "rocks").text_at("field") == "payload"
    _ = crew.scientist.post("/payloads", `{"name":"rocks","grams":12000}`)
    expect crew.mount("basket", "rocks").int_at("grams") == 12_000
    expect crew.mount("again", "rocks").text_at("code") == "already_aboard"

    expect crew.technician.patch("/dives/d1/items/basket", `{"grams":1}`).status() == 403
    _ = crew.scientist.patch("/payloads/rocks", `{"grams":13000}`)
    expect crew.technician.patch("/dives/d1/items/basket", `{"forward_mm":1}`).int_at("grams")
      == 13_000

    for weight in ["", `,"grams":1,"payload":"rocks"`] {
      body = `{"name":"x","forward_mm":0,"starboard_mm":0` + weight + "}"
      expect crew.technician.post("/dives/d1/items", body).status() == 400
    }
  })
}

test "a payload that's mounted again gets name_taken, unless the name is free" {
  with_server(() => {
    crew = basket_crew()
    _ = crew.scientist.post("/payloads", `{"name":"rocks","grams":12000}`)
    expect crew.mount("sample", "rocks").status() == 201
    (aboard, revision) = (crew.scientist.get("/dives/d1/items").body, crew.revision())
    expect is_conflict(crew.mount("sample", "rocks"), "name_taken")
    expect is_conflict(crew.mount("basket", "rocks"), "name_taken")
    expect is_conflict(crew.mount("other", "rocks"), "already_aboard")
    expect crew.scientist.get("/dives/d1/items").body == aboard and crew.revision() == revision
  })
}

test "a payload that's mounted again before the first reply gets name_taken too" {
  set_time_limit(120s)
  with_server(() => {
    crew = new_crew()
    _ = crew.scientist.post("/payloads", `{"name":"rocks","grams":12000}`)
    replies = simulate(only: [], () => tasks.map_index(2, _ => crew.mount("sample", "rocks")))
    expect replies.count(reply => reply.status() == 201) == 1
    expect replies.count(reply => is_conflict(reply, "name_taken")) == 1
  })
}
