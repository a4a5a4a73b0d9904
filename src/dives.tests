import ./crews { new_crew }
import ./fixtures { Change, all_releases, make, rigged_crew }
import ./main { with_server }

with main

test "a dive starts with its hull, keeps it, and needs some lift" {
  with_server(() => {
    crew = new_crew()
    expect crew.open_dive("d1").text_at("code") == "name_taken"
    expect crew.scientist.get("/dives/d1/items").json_at("items")
      == `[{"name":"hull","grams":-50000,"forward_mm":0,"starboard_mm":0}]`
    expect crew.technician.delete("/dives/d1/items/hull").text_at("code") == "is_hull"
    expect crew.add_item("hull", 1).text_at("code") == "name_taken"

    expect crew.supervisor.patch("/dives/d1", `{"required_lift_grams":0}`).status() == 400
    expect crew.supervisor.patch("/dives/d1", `{"required_lift_grams":1}`).status() == 200
    expect crew.scientist.get("/dives").int_at("items.0.required_lift_grams") == 1
    expect crew.supervisor.patch("/dives/d2", `{"required_lift_grams":1}`).status() == 404
    expect crew.scientist.get("/dives/d2/items").status() == 404
  })
}

// ## Revisions

test "each change to what a review reads raises the revision of that dive alone" {
  with_server(() => {
    crew = rigged_crew()
    _ = (crew.open_dive("d2"), crew.add_plan("up", all_releases))
    other = crew.revision("d2")
    for change in Change.all {
      before = crew.revision()
      expect make(crew, change).status() < 300 and crew.revision() > before
    }

    expect crew.revision("d2") == other and crew.report("up").int_at("revision") == crew.revision()
  })
}

test "a request that changes nothing leaves the revision alone" {
  with_server(() => {
    crew = rigged_crew()
    changes: List<Change> = [:reweigh_hull, :reweigh_payload, :require_more_lift]
    for change in changes { _ = make(crew, change) }
    before = crew.revision()
    for change in changes { expect make(crew, change).status() == 200 }
    expect crew.add_item("port", 1).status() == 409 and crew.add_plan("up", []).status() == 201
    expect crew.revision() == before
  })
}
