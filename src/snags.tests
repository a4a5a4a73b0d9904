import server/scenarios { anonymous }
import ./crews { admin, new_crew, race }
import ./fixtures { approved_crew, basket_crew, freeing, offers }
import ./main { with_server }

with main

test "the snags offer a plan just while its approval stands" {
  with_server(() => {
    crew = basket_crew()
    _ = crew.add_plan("free", freeing, snagged: ["camera", "basket"])
    _ = crew.add_plan("alt", freeing.reversed(), sheds: ["basket"], snagged: ["basket"])
    _ = crew.add_plan("shed", ["drop", "latch", "cutter"], sheds: ["basket"])
    expect crew.approve("shed").status() == 200 and offers(crew, "[]", "[]")

    for plan in ["free", "alt"] {
      expect crew.report(plan).json_at("objections") == "[]"
      expect crew.approve(plan).status() == 200
    }

    expect offers(crew, `["alt","free"]`, `["free"]`)
    expect crew.withdraw("alt").status() == 204 and offers(crew, `["free"]`, `["free"]`)
    expect crew.require_lift(40_000).status() == 200 and offers(crew, "[]", "[]")
    expect crew.approve("free").status() == 200
    expect offers(crew, `["free"]`, `["free"]`)

    // A withdrawal only holds for its own revision.
    expect crew.approve("alt").status() == 200
    expect offers(crew, `["alt","free"]`, `["free"]`)
  })
}

test "anyone with a token reads the snags of a dive that's there" {
  with_server(() => {
    crew = new_crew()
    for person in [crew.scientist, crew.technician, crew.supervisor, admin()] {
      expect person.get("/dives/d1/snags").body == `{"items":[]}`
      expect person.get("/dives/nothing/snags").status() == 404
    }

    expect anonymous().get("/dives/d1/snags").status() == 401
  })
}

test "snags that are read while an approval ends are those of before or after" {
  set_time_limit(120s)
  is_withdrawn = each(true, false)
  with_server(() => {
    crew = basket_crew()
    _ = crew.add_plan("free", freeing, snagged: ["camera", "basket"])
    expect crew.approve("free").status() == 200
    before = crew.scientist.get("/dives/d1/snags").body
    (snags, ending) = race(
      () => crew.scientist.get("/dives/d1/snags"),
      () => if is_withdrawn { crew.withdraw("free") } else { crew.remove_release("spare") },
    )

    expect ending.status() == 204 and offers(crew, "[]", "[]")
    expect snags.body == before or snags.body == before.replace(`"free"`, "")
  })
}

// ## When the crew say what's caught

test "when two floats are caught, neither's own plan is offered, as firing both would sink" {
  with_server(() => {
    crew = new_crew()
    _ = crew.technician.patch("/dives/d1/items/hull", `{"grams":10000}`)
    _ = crew.require_lift(5_000)
    sides = [("port", "left"), ("starboard", "right")]
    for (side, plan) in sides {
      _ = (crew.add_item(side, -20_000), crew.attach(side, "line", "hull", side))
      _ = (crew.add_release(side, [side]), crew.add_release(plan, [side]))
      _ = crew.add_plan(plan, [side, plan], snagged: [side])
    }

    for (_, plan) in sides { expect crew.approve(plan).status() == 200 }
    expect crew.scientist.get("/dives/d1/snags").body
      == `{"items":[{"item":"port","plans":["left"]},{"item":"starboard","plans":["right"]}]}`
    expect crew.caught("starboard,port").body
      == `{"items":[{"item":"port","plans":[]},{"item":"starboard","plans":[]}]}`
    expect crew.caught("port").body == `{"items":[{"item":"port","plans":["left"]}]}`
  })
}

test "a plan is offered if it frees all that's caught, and just while its approval stands" {
  with_server(() => {
    crew = basket_crew()
    _ = crew.add_plan("pair", freeing, snagged: ["camera", "basket"])
    _ = crew.add_plan("free", freeing, snagged: ["basket"])
    for plan in ["pair", "free"] { expect crew.approve(plan).status() == 200 }
    expect crew.caught("basket").body == `{"items":[{"item":"basket","plans":["free","pair"]}]}`

    both = `{"items":[{"item":"basket","plans":["pair"]},{"item":"camera","plans":["pair"]}]}`
    for items in ["camera,basket", "basket%2Ccamera"] { expect crew.caught(items).body == both }
    expect crew.withdraw("pair").status() == 204
    expect crew.caught("camera,basket").body == both.replace(`"pair"`, "")
  })
}

test "what's caught has to be some of the dive's gear, in one list, each once" {
  faults = [
    "",
    "basket,basket",
    "hull",
    "basket,hull",
    "nothing",
    "basket,nothing",
    "basket,",
    ",",
    "Basket",
    "basket,%20camera",
    "basket&caught=camera",
    "basket&caught=",
  ]

  with_server(() => {
    crew = basket_crew()
    for items in faults { expect crew.caught(items).status() == 400 }
    expect crew.scientist.get("/dives/d1/snags?caught").status() == 400
    expect crew.scientist.get("/dives/nothing/snags?caught=basket").status() == 404
    expect anonymous().get("/dives/d1/snags?caught=basket").status() == 401
  })
}

test "a misspelled caught is ignored, as if it had been left out" {
  with_server(() => {
    crew = approved_crew()
    expect crew.scientist.get("/dives/d1/snags?cought=basket,foam").body
      == crew.scientist.get("/dives/d1/snags").body
  })
}
