// Rules that hold of every route: who may call it, what it gives away, and that it never gets
// a 500.
import server/access_test { Customer }
import server/request_search
import server/scenarios { anonymous }
import server/two_worlds
import ./crews { Crew, add_person, admin, approval_path, one_field, send_around, with_new_token }
import ./fixtures { ready_crew }
import ./main { with_server }

with main

// The server has one team, so each call adds more people and another dive to it.
fn set_up_crew(name: Str) -> Customer {
  scientist = add_person("{name}-scientist", :scientist)
  technician = add_person("{name}-technician", :technician)
  supervisor = add_person("{name}-supervisor", :supervisor)
  dive = "/dives/{name}"
  replies = [
    scientist.post("/payloads", `{"name":"NAME","grams":5}`.replace("NAME", name)),
    scientist.patch("/payloads/{name}", `{"grams":4}`),
    supervisor.post(
      "/dives",
      `{"name":"NAME","hull_grams":-9,"required_lift_grams":1}`.replace("NAME", name),
    ),
    technician.post(
      "{dive}/items",
      `{"name":"box","payload":"NAME","forward_mm":1,"starboard_mm":2}`.replace("NAME", name),
    ),
    technician.post("{dive}/items", `{"name":"spare","grams":1,"forward_mm":1,"starboard_mm":2}`),
    technician.patch("{dive}/items/spare", `{"grams":2}`),
    technician.post(
      "{dive}/attachments",
      `{"name":"tape","kind":"line","from":"box","to":"spare"}`,
    ),
    technician.delete("{dive}/attachments/tape"),
    technician.delete("{dive}/items/spare"),
    technician.post("{dive}/attachments", `{"name":"tie","kind":"line","from":"hull","to":"box"}`),
    technician.post("{dive}/items", `{"name":"lid","grams":1,"forward_mm":1,"starboard_mm":2}`),
    technician.post("{dive}/attachments", `{"name":"pin","kind":"line","from":"lid","to":"box"}`),
    technician.post("{dive}/releases", `{"name":"burn","opens":["tie"]}`),
    technician.post("{dive}/releases", `{"name":"cut","opens":["tie","pin"]}`),
    supervisor.post(
      "{dive}/plans",
      `{"name":"up","releases":["burn","cut"],"sheds":["box","lid"]}`,
    ),
    supervisor.patch("{dive}/plans/up", `{"snagged":["lid","box"]}`),
  ]
  expect replies.all(reply => reply.status() < 300)

  (crew, approval) = (Crew { scientist, technician, supervisor }, "{dive}/plans/up/approval")
  expect crew.approve("up", version: 2, dive: name).status() == 200
  expect supervisor.delete(approval).status() == 204
  expect crew.require_lift(2, dive: name).status() == 200
  expect crew.approve("up", version: 2, dive: name).status() == 200

  rigging = "/dives/:dive/items/* /dives/:dive/attachments/* /dives/:dive/releases/*"
  Customer {
    people: [supervisor, technician, scientist],
    staff: [admin()],
    staff_only: ["/accounts/*"],
    refused: [
      (scientist, "POST PUT PATCH DELETE /* except /payloads/*"),
      (technician, "POST PUT PATCH DELETE /* except {rigging}"),
      (supervisor, "POST PUT PATCH DELETE /payloads/* {rigging}"),
      (admin(), "POST PUT PATCH DELETE /* except /accounts/*"),
    ],
  }
}

// This finds each route by itself, including any that's added later.
test "each role writes only what's theirs to write" {
  set_time_limit(5m)
  access_test.run(with_server, set_up_crew, [:shared("/*")])
}

// Who sends it, its method, its path and its body. In this order, each works on a `ready_crew`. One
// that takes no body still has one, so that it can be sent slowly.
const every_write: List<(Str, Str, Str, Str)> = [
  ("ann", "POST", "/accounts", `{"name":"bo","role":"admin"}`),
  ("ann", "POST", "/accounts/bo/token", `{}`),
  ("ann", "DELETE", "/accounts/bo/token", `{}`),
  ("sue", "PUT", approval_path, `{"revision":REVISION}`),
  ("sue", "DELETE", approval_path, `{}`),
  ("sue", "POST", "/dives", `{"name":"d2","hull_grams":-9,"required_lift_grams":1}`),
  ("sue", "PATCH", "/dives/d1", `{"required_lift_grams":1}`),
  ("sue", "POST", "/dives/d1/plans", `{"name":"other","releases":[]}`),
  ("sue", "PATCH", "/dives/d1/plans/other", `{"releases":["latch"]}`),
  ("sam", "POST", "/payloads", `{"name":"water","grams":1}`),
  ("sam", "PATCH", "/payloads/rocks", `{"grams":1}`),
  ("tess", "POST", "/dives/d1/items", `{"name":"lamp","grams":1,"forward_mm":0,"starboard_mm":0}`),
  ("tess", "PATCH", "/dives/d1/items/lamp", `{"grams":2}`),
  (
    "tess",
    "POST",
    "/dives/d1/attachments",
    `{"name":"tie","kind":"line","from":"hull","to":"lamp"}`,
  ),
  ("tess", "POST", "/dives/d1/releases", `{"name":"cutter","opens":["tie"]}`),
  ("tess", "DELETE", "/dives/d1/releases/cutter", `{}`),
  ("tess", "DELETE", "/dives/d1/attachments/tie", `{}`),
  ("tess", "DELETE", "/dives/d1/items/lamp", `{}`),
]

test "every write is refused if its token is revoked or replaced while it's being sent" {
  set_time_limit(120s)
  ending = each("DELETE", "POST")
  with_server(() => {
    _ = (ready_crew(), add_person("ann", :admin))
    var accepted = List<Text>()
    for (name, method, path, template) in every_write {
      body = template.replace("REVISION", "{admin().get("/dives/d1").int_at("revision")}")
      late = with_new_token(name).new_request(method, path, body)
      if send_around(late, () => admin().call(ending, "/accounts/{name}/token", "")).status()
          != 401 {
        accepted.push("{method} {path}")
      } else {
        // It was refused for its token alone.
        expect with_new_token(name).call(method, path, body).status() < 300
      }
    }

    expect accepted == []
  })
}

// The accounts are all that the crew may not read, and every role reads alike.
test "the crew can't tell who else has an account and a token" {
  set_time_limit(5m)
  two_worlds.run(with_server, worlds => {
    sue = add_person("sue", :supervisor)
    _ = sue.post("/dives", `{"name":"d1","hull_grams":-9,"required_lift_grams":1}`)
    _ = sue.post("/dives/d1/plans", `{"name":"up","releases":[]}`)
    seen = one_field("revision", sue.get("/dives/d1").int_at("revision"))
    expect sue.put(approval_path, seen).status() == 200
    _ = worlds.secretly(owner: admin(), outsiders: [sue, anonymous()], () => {
      _ = admin().post("/accounts", `{"name":"sal","role":"supervisor"}`)
      admin().post("/accounts/sal/token", "")
    })
  })
}

fn crew_alone(name: Str) -> Customer { Customer { people: set_up_crew(name).people } }

// Each seed takes a minute or two, so all 128 of the library's would take too long.
type FewSeeds = u8 where it < 8

test "no run of requests breaks a rule of the database, or gets a 500" (seed: FewSeeds) {
  set_time_limit(10m)

  // The admin is left out, or the search soon revokes the crew's tokens and gets no further.
  admin_routes = [
    "GET /accounts",
    "POST /accounts",
    "POST /accounts/:name/token",
    "DELETE /accounts/:name/token",
  ]
  request_search.run(with_server, seed, crew_alone, except: admin_routes, requests: 300)
}
