// The people who call the server in tests, and the requests that they send. A request is for the
// dive d1, unless it names another.
import json
import tasks
import server/scenarios { Call, Reply, TestClient, as_user, wait }
import ./access { Role }
import ./main { admin_token }

// ## People

pub fn with_token(name: Str, token: Str) -> TestClient {
  as_user(name).with_header("authorization", "Bearer {token}")
}

pub fn admin() -> TestClient { with_token("admin", admin_token) }

pub fn with_new_token(name: Str) -> TestClient {
  with_token(name, admin().post("/accounts/{name}/token", "").text_at("token"))
}

pub fn add_person(name: Str, role: Role) -> TestClient {
  body = json.object().text("name", name).text("role", role.name).finish()
  expect admin().post("/accounts", body).status() == 201
  with_new_token(name)
}

pub data Crew { scientist: TestClient, technician: TestClient, supervisor: TestClient }

// Returns a crew who have opened the dive d1.
pub fn new_crew() -> Crew {
  crew = Crew {
    scientist: add_person("sam", :scientist),
    technician: add_person("tess", :technician),
    supervisor: add_person("sue", :supervisor),
  }

  expect crew.open_dive("d1").status() == 201
  crew
}

// ## Rigging a dive

pub fn one_field(name: Str, value: Int) -> Text { json.object().int(name, value).finish() }

pub fn Crew.open_dive(self, name: Str) -> Reply {
  @supervisor.post(
    "/dives",
    json.object()
      .text("name", name)
      .int("hull_grams", -50_000)
      .int("required_lift_grams", 10_000)
      .finish(),
  )
}

pub fn Crew.revision(self, dive: Str = "d1") -> Int {
  @supervisor.get("/dives/{dive}").int_at("revision")
}

pub fn Crew.require_lift(self, grams: Int, dive: Str = "d1") -> Reply {
  @supervisor.patch("/dives/{dive}", one_field("required_lift_grams", grams))
}

pub fn Crew.add_item(
  self,
  name: Str,
  grams: Int,
  forward_mm: Int = 0,
  starboard_mm: Int = 0,
) -> Reply {
  body = json.object()
    .text("name", name)
    .int("grams", grams)
    .int("forward_mm", forward_mm)
    .int("starboard_mm", starboard_mm)
  @technician.post("/dives/d1/items", body.finish())
}

pub fn Crew.mount(self, name: Str, payload: Str, dive: Str = "d1") -> Reply {
  body = json.object()
    .text("name", name)
    .text("payload", payload)
    .int("forward_mm", 2_000)
    .int("starboard_mm", 0)
  @technician.post("/dives/{dive}/items", body.finish())
}

pub fn Crew.attach(self, name: Str, kind: Str, from: Str, to: Str, dive: Str = "d1") -> Reply {
  body = json.object().text("name", name).text("kind", kind).text("from", from).text("to", to)
  @technician.post("/dives/{dive}/attachments", body.finish())
}

pub fn Crew.detach(self, name: Str) -> Reply { @technician.delete("/dives/d1/attachments/{name}") }

pub fn Crew.add_release(self, name: Str, opens: [Str]) -> Reply {
  body = json.object().text("name", name).put("opens", opens)
  @technician.post("/dives/d1/releases", body.finish())
}

pub fn Crew.remove_release(self, name: Str) -> Reply {
  @technician.delete("/dives/d1/releases/{name}")
}

// ## Plans

// An empty `sheds` or `snagged` is left out of the request.
pub fn Crew.add_plan(
  self,
  name: Str,
  releases: [Str],
  sheds: [Str] = [],
  snagged: [Str] = [],
  dive: Str = "d1",
) -> Reply {
  var body = json.object().text("name", name).put("releases", releases)
  if not sheds.is_empty() { body = body.put("sheds", sheds) }
  if not snagged.is_empty() { body = body.put("snagged", snagged) }
  @supervisor.post("/dives/{dive}/plans", body.finish())
}

pub fn Crew.correct(self, plan: Str, body: Str) -> Reply {
  @supervisor.patch("/dives/d1/plans/{plan}", body)
}

pub fn Crew.plan(self, name: Str, dive: Str = "d1") -> Text {
  @scientist.get("/dives/{dive}/plans/{name}").body
}

pub fn Crew.report(self, plan: Str) -> Reply { @supervisor.get("/dives/d1/plans/{plan}/report") }

pub fn Crew.version(self, plan: Str) -> Int { @report(plan).int_at("plan_version") }

pub fn Crew.caught(self, items: Str) -> Reply { @scientist.get("/dives/d1/snags?caught={items}") }

// ## Approvals

pub const approval_path: Str = "/dives/d1/plans/up/approval"

// Sends the dive's current revision unless it's given another, and a version only if it's given
// one.
pub fn Crew.approve(
  self,
  plan: Str,
  revision: Int? = none,
  version: Int? = none,
  dive: Str = "d1",
) -> Reply {
  var body = json.object().int("revision", revision else @revision(dive))
  if version is some(sent) { body = body.int("plan_version", sent) }
  @supervisor.put("/dives/{dive}/plans/{plan}/approval", body.finish())
}

pub fn Crew.withdraw(self, plan: Str, revision: Int? = none, dive: Str = "d1") -> Reply {
  query = if revision is some(meant) { "?revision={meant}" } else { "" }
  @supervisor.delete("/dives/{dive}/plans/{plan}/approval{query}")
}

pub fn Crew.status(self, plan: Str, dive: Str = "d1") -> Text {
  @technician.get("/dives/{dive}/plans/{plan}/approval").text_at("status")
}

// ## Replies

pub fn is_conflict(reply: Reply, code: Str) -> Bool {
  reply.status() == 409 and reply.text_at("code") == code
}

pub fn is_bad_field(reply: Reply, field: Str) -> Bool {
  reply.status() == 400 and reply.text_at("field") == field
}

pub fn is_in_use(reply: Reply, releases: Str) -> Bool {
  reply.status() == 409
    and reply.text_at("code") == "attachment_in_use"
    and reply.text_at("error") == "First remove each release that opens it: {releases}."
}

// ## Races

// Runs the two at once, and returns their replies in that order. The test is run with each of them
// starting first, and with many orders of what follows.
pub fn race(one: concurrent fn() -> Reply, other: concurrent fn() -> Reply) -> (Reply, Reply) {
  task_of_one = each(0, 1)
  replies = simulate(only: [], () => tasks.map_index(2, task => {
    if task == task_of_one { one() } else { other() }
  }))

  (replies[task_of_one], replies[1 - task_of_one])
}

// Sends the request so slowly that `meanwhile` runs after its headers, and before its body ends.
pub fn send_around(take call: Call, meanwhile: concurrent fn() -> Reply) -> Reply {
  call.send_duration = 1s
  replies = tasks.map_index(2, i => {
    if i == 0 { return call.send() }
    wait(500ms)
    meanwhile()
  })

  expect replies[1].status() < 300
  replies[0]
}
