// The people who call the server in tests, and the requests that they send. A request is for the
// dive d1, unless it names another.
import json
import server/scenarios { Reply, TestClient, as_user }
import ./access { Role }
import ./main { admin_token }
import ./model { Action }

// ## People

pub fn with_token(name: Str, token: Str) -> TestClient {
  as_user(name).with_header("authorization", "Bearer {token}")
}

pub fn admin() -> TestClient { with_token("admin", admin_token) }

pub fn with_new_token(name: Str) -> TestClient {
  with_token(name, admin().post("/accounts/{name}/token", "").text_at("token"))
}

pub fn add_person(name: Str, role: Role) -> TestClient {
  body = json.object().text("name", name).text("role", role.name).finish()
  expect admin().post("/accounts", body).status() == 201
  with_new_token(name)
}

pub data Crew { scientist: TestClient, technician: TestClient, supervisor: TestClient }

// Returns a crew who have opened the dive d1.
pub fn new_crew() -> Crew {
  crew = Crew {
    scientist: add_person("sam", :scientist),
    technician: add_person("tess", :technician),
    supervisor: add_person("sue", :supervisor),
  }

  expect crew.open_dive("d1").status() == 201
  crew
}

// ## Rigging a dive

pub fn one_field(name: Str, value: Int) -> Text { json.object().int(name, value).finish() }

pub fn Crew.open_dive(self, name: Str) -> Reply {
  @supervisor.post(
    "/dives",
    json.object()
      .text("name", name)
      .int("hull_grams", -50_000)
      .int("required_lift_grams", 10_000)
      .finish(),
  )
}

pub fn Crew.revision(self, dive: Str = "d1") -> Int {
  @supervisor.get("/dives/{dive}").int_at("revision")
}

pub fn Crew.add_item(
  self,
  name: Str,
  grams: Int,
  forward_mm: Int = 0,
  starboard_mm: Int = 0,
) -> Reply {
  body = json.object()
    .text("name", name)
    .int("grams", grams)
    .int("forward_mm", forward_mm)
    .int("starboard_mm", starboard_mm)
  @technician.post("/dives/d1/items", body.finish())
}

pub fn Crew.mount(self, name: Str, payload: Str) -> Reply {
  body = json.object()
    .text("name", name)
    .text("payload", payload)
    .int("forward_mm", 2_000)
    .int("starboard_mm", 0)
  @technician.post("/dives/d1/items", body.finish())
}

pub fn Crew.attach(self, name: Str, kind: Str, from: Str, to: Str, dive: Str = "d1") -> Reply {
  body = json.object().text("name", name).text("kind", kind).text("from", from).text("to", to)
  @technician.post("/dives/{dive}/attachments", body.finish())
}

pub fn Crew.detach(self, name: Str) -> Reply { @technician.delete("/dives/d1/attachments/{name}") }

pub fn Crew.add_release(self, name: Str, opens: [Str]) -> Reply {
  body = json.object().text("name", name).put("opens", opens)
  @technician.post("/dives/d1/releases", body.finish())
}

pub fn Crew.remove_release(self, name: Str) -> Reply {
  @technician.delete("/dives/d1/releases/{name}")
}

// ## Plans

pub fn Crew.add_plan(self, name: Str, releases: [Str], sheds: [Str] = []) -> Reply {
  body = json.object().text("name", name).put("releases", releases).put("sheds", sheds)
  @supervisor.post("/dives/d1/plans", body.finish())
}

pub fn Crew.add_snag_plan(
  self,
  name: Str,
  releases: [Str],
  snagged: [Str],
  sheds: [Str] = [],
) -> Reply {
  body = json.object()
    .text("name", name)
    .put("releases", releases)
    .put("sheds", sheds)
    .put("snagged", snagged)
  @supervisor.post("/dives/d1/plans", body.finish())
}

pub fn Crew.correct(self, plan: Str, body: Str) -> Reply {
  @supervisor.patch("/dives/d1/plans/{plan}", body)
}

pub fn Crew.plan(self, name: Str, dive: Str = "d1") -> Text {
  @scientist.get("/dives/{dive}/plans/{name}").body
}

pub fn Crew.report(self, plan: Str) -> Reply { @supervisor.get("/dives/d1/plans/{plan}/report") }

pub fn Crew.caught(self, items: Str) -> Reply { @scientist.get("/dives/d1/snags?caught={items}") }

// ## Approvals

pub const approval_path: Str = "/dives/d1/plans/up/approval"

pub fn Crew.approve(self, revision: Int) -> Reply {
  @supervisor.put(approval_path, json.object().int("revision", revision).finish())
}

pub fn Crew.approve_version(
  self,
  plan: Str,
  revision: Int,
  version: Int? = none,
  dive: Str = "d1",
) -> Reply {
  var body = json.object().int("revision", revision)
  if version is some(sent) { body = body.int("plan_version", sent) }
  @supervisor.put("/dives/{dive}/plans/{plan}/approval", body.finish())
}

// Reads the plan's report, and approves just that.
pub fn Crew.approve_as_read(self, plan: Str) -> Reply {
  report = @report(plan)
  @approve_version(plan, report.int_at("revision"), report.int_at("plan_version"))
}

pub fn Crew.withdraw_revision(self, revision: Int) -> Reply {
  @supervisor.delete("{approval_path}?revision={revision}")
}

pub fn Crew.status(self, dive: Str = "d1") -> Text {
  @technician.get("/dives/{dive}/plans/up/approval").text_at("status")
}

pub fn Crew.status_of(self, plan: Str) -> Text {
  @technician.get("/dives/d1/plans/{plan}/approval").text_at("status")
}

pub fn Crew.send(self, dive: Str, action: Action) -> Reply {
  path = "/dives/{dive}"
  match action {
    :add_item(new) => {
      body = json.object()
        .text("name", new.name)
        .int("forward_mm", new.forward_mm)
        .int("starboard_mm", new.starboard_mm)
      weighed = match new.payload {
        some(payload) => body.text("payload", payload)
        none => body.int("grams", new.grams)
      }

      @technician.post("{path}/items", weighed.finish())
    }
    :correct_item(name, new) => @technician.patch("{path}/items/{name}", json.encode(new))
    :remove_item(name) => @technician.delete("{path}/items/{name}")
    :attach(new) => @technician.post("{path}/attachments", json.encode(new))
    :detach(name) => @technician.delete("{path}/attachments/{name}")
    :add_release(new) => @technician.post("{path}/releases", json.encode(new))
    :remove_release(name) => @technician.delete("{path}/releases/{name}")
    :reweigh_payload(name, grams) => @scientist.patch("/payloads/{name}", one_field("grams", grams))
    :require_lift(grams) => @supervisor.patch(path, one_field("required_lift_grams", grams))
    :add_plan(new) => @supervisor.post("{path}/plans", json.encode(new))
    :correct_plan(name, lists) => @supervisor.patch("{path}/plans/{name}", json.encode(lists))
    :approve(plan, offset, version) =>
      @approve_version(plan, @revision(dive) + offset, version, dive)
    :withdraw(plan, offset) => {
      address = "{path}/plans/{plan}/approval"
      distance = offset else return @supervisor.delete(address)
      shown = @supervisor.get(address)
      approved = if shown.contains("approved_by") { shown.int_at("approval.revision") } else { 1 }
      @supervisor.delete("{address}?revision={approved + distance}")
    }
  }
}

// ## Replies

pub fn is_conflict(reply: Reply, code: Str) -> Bool {
  reply.status() == 409 and reply.text_at("code") == code
}

pub fn is_in_use(reply: Reply, releases: Str) -> Bool {
  reply.status() == 409
    and reply.text_at("code") == "attachment_in_use"
    and reply.text_at("error") == "First remove each release that opens it: {releases}."
}
