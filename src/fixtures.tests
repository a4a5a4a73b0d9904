// The rigs that tests start from. Each of these returns a crew who have rigged the dive d1.
import server/scenarios { Reply, TestClient, wait }
import ./crews { Crew, add_person, approval_path, new_crew }

// ## Two weights, and a basket with a forgotten cable

// The hull has 50 kg of lift, and needs 10. It carries two weights of 30 kg, and a basket of 12 kg
// with a float of 4 tied to it. The basket's latch doesn't open its cable.
pub fn rigged_crew() -> Crew {
  crew = new_crew()
  replies = [
    crew.scientist.post("/payloads", `{"name":"rocks","grams":12000}`),
    crew.mount("basket", "rocks"),
    crew.add_item("float", -4_000, 2_000, 100),
    crew.add_item("port", 30_000, 0, -500),
    crew.add_item("starboard", 30_000, 0, 500),
    crew.attach("basket-mount", "bracket", "hull", "basket"),
    crew.attach("camera-cable", "cable", "basket", "hull"),
    crew.attach("float-line", "line", "float", "basket"),
    crew.attach("port-hook", "bracket", "hull", "port"),
    crew.attach("starboard-hook", "bracket", "hull", "starboard"),
    crew.add_release("latch", ["basket-mount"]),
    crew.add_release("port-burn", ["port-hook"]),
    crew.add_release("starboard-burn", ["starboard-hook"]),
  ]

  expect replies.all(reply => reply.status() == 201)
  crew
}

pub const all_releases: List<Str> = ["latch", "port-burn", "starboard-burn"]

// Has the latch cut the basket's cable too.
pub fn mend_latch(crew: Crew) {
  expect crew.technician.delete("/dives/d1/releases/latch").status() == 204
  expect crew.add_release("latch", ["basket-mount", "camera-cable"]).status() == 201
}

// Returns a crew whose plan, called up, is safe.
pub fn ready_crew() -> Crew {
  crew = rigged_crew()
  mend_latch(crew)
  expect crew.add_plan("up", all_releases, sheds: ["basket"]).status() == 201
  crew
}

pub type Change =
  | add_item
  | move_forward
  | move_to_starboard
  | reweigh_item
  | reweigh_hull
  | remove_item
  | attach
  | detach
  | add_release
  | remove_release
  | reweigh_payload
  | require_more_lift

// Taken in order, each of these works on a `rigged_crew`.
pub fn make(crew: Crew, change: Change) -> Reply {
  match change {
    :add_item => crew.add_item("lamp", 900)
    :move_forward => crew.technician.patch("/dives/d1/items/lamp", `{"forward_mm":1}`)
    :move_to_starboard => crew.technician.patch("/dives/d1/items/lamp", `{"starboard_mm":1}`)
    :reweigh_item => crew.technician.patch("/dives/d1/items/lamp", `{"grams":901}`)
    :reweigh_hull => crew.technician.patch("/dives/d1/items/hull", `{"grams":-50001}`)
    :remove_item => crew.technician.delete("/dives/d1/items/lamp")
    :attach => crew.attach("lanyard", "line", "port", "hull")
    :detach => crew.technician.delete("/dives/d1/attachments/lanyard")
    :add_release => crew.add_release("cutter", ["camera-cable"])
    :remove_release => crew.technician.delete("/dives/d1/releases/cutter")
    :reweigh_payload => crew.scientist.patch("/payloads/rocks", `{"grams":12001}`)
    :require_more_lift => crew.supervisor.patch("/dives/d1", `{"required_lift_grams":10001}`)
  }
}

// ## A float on the cutter's tether

// The hull weighs 5 kg, and needs 10 of lift. The cutter drops the ballast, and with it the float.
pub fn tethered_crew() -> Crew {
  crew = new_crew()
  replies = [
    crew.technician.patch("/dives/d1/items/hull", `{"grams":5000}`),
    crew.add_item("float", -30_000),
    crew.add_item("ballast", 40_000),
    crew.attach("tether", "line", "hull", "float"),
    crew.attach("hook", "bracket", "hull", "ballast"),
    crew.add_release("cutter", ["hook", "tether"]),
    crew.add_release("spare", ["hook"]),
    crew.add_plan("up", ["cutter", "spare"]),
  ]

  expect replies.all(reply => reply.status() < 300)
  crew
}

// Sue has approved the plans up and other, and Sid has withdrawn her approval of up.
pub fn withdrawn_crew() -> (Crew, TestClient) {
  (crew, sid) = (tethered_crew(), add_person("sid", :supervisor))
  expect crew.remove_release("cutter").status() == 204
  expect crew.add_release("cutter", ["hook"]).status() == 201
  expect crew.add_plan("other", ["spare", "cutter"]).status() == 201
  for plan in ["up", "other"] {
    for at in 0..2 {
      expect crew.report(plan).int_at("failures.{at}.lift_grams") == 25_000
    }

    expect crew.approve(plan).status() == 200
  }

  (revision, report) = (crew.revision(), crew.report("up"))
  wait(1m)
  expect sid.delete(approval_path).status() == 204
  expect crew.revision() == revision and crew.report("up").body == report.body
  (crew, sid)
}

// ## A basket that can snag

// The hull has 100 kg of lift, and needs 20. It carries ballast, and a basket with foam and a
// camera on it. The camera's two cables lead to the hull.
pub fn basket_crew() -> Crew {
  crew = new_crew()
  replies = [
    crew.technician.patch("/dives/d1/items/hull", `{"grams":-100000}`),
    crew.require_lift(20_000),
    crew.add_item("ballast", 60_000),
    crew.add_item("basket", 30_000),
    crew.add_item("foam", -10_000),
    crew.add_item("camera", 2_000),
    crew.attach("hook", "bracket", "ballast", "hull"),
    crew.attach("pin", "bracket", "basket", "hull"),
    crew.attach("strap", "line", "foam", "basket"),
    crew.attach("clamp", "bracket", "camera", "basket"),
    crew.attach("power", "cable", "camera", "hull"),
    crew.attach("video", "cable", "camera", "hull"),
    crew.add_release("drop", ["hook"]),
    crew.add_release("latch", ["pin"]),
    crew.add_release("cutter", ["power", "video"]),
    crew.add_release("spare", ["pin", "power", "video"]),
    crew.add_release("knife", ["strap"]),
  ]

  expect replies.all(reply => reply.status() < 300)
  crew
}

pub const freeing: List<Str> = ["drop", "latch", "cutter", "spare"]

// Sue has approved the plan called up, which frees the camera and the basket.
pub fn approved_crew() -> Crew {
  crew = basket_crew()
  expect crew.add_plan("up", freeing, snagged: ["camera", "basket"]).status() == 201
  expect crew.approve("up").status() == 200
  crew
}

// Corrections for that plan. One sends the lists that it has, and the other a new order.
pub const as_approved: Str =
  `{"releases":["drop","latch","cutter","spare"],"sheds":[],"snagged":["camera","basket"]}`

pub const four_releases: Str = `{"releases":["spare","drop","latch","cutter"]}`

// The ballast and the foam never have a plan, though both fall.
pub fn offers(crew: Crew, basket: Str, camera: Str) -> Bool {
  crew.scientist.get("/dives/d1/snags").body
    == `{"items":[{"item":"ballast","plans":[]},{"item":"basket","plans":`
      + basket
      + `},{"item":"camera","plans":`
      + camera
      + `},{"item":"foam","plans":[]}]}`
}

// ## A lamp

// The smallest rig whose plan, called up, can be made unsafe. It lets a simulation try more orders.
pub fn lamp_crew() -> Crew {
  crew = new_crew()
  replies = [
    crew.add_item("lamp", 900),
    crew.attach("mount", "bracket", "hull", "lamp"),
    crew.add_plan("up", []),
  ]
  expect replies.all(reply => reply.status() == 201)
  crew
}

// The hull has 100 kg of lift, and needs 20. The lamp is as far forward and to port as it can be.
// The plan called up fires nothing.
pub fn far_lamp_crew() -> Crew {
  crew = new_crew()
  expect crew.technician.patch("/dives/d1/items/hull", `{"grams":-100000}`).status() == 200
  expect crew.require_lift(20_000).status() == 200
  replies = [
    crew.add_item("lamp", 900, 50_000, -50_000),
    crew.attach("tie", "line", "hull", "lamp"),
    crew.add_plan("up", []),
  ]
  expect replies.all(reply => reply.status() == 201)
  crew
}
