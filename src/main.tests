// These tests run the real server beside an empty database, on a simulated network and clock.
import json
import server/scenarios { Reply }
import ./crews { Crew, is_conflict, is_in_use, new_crew, one_field }
import ./histories { Seed }
import ./model { Action, World }
import ./report { Report }

with main

// ## Drawn histories

fn Crew.send(self, dive: Str, action: Action) -> Reply {
  path = "/dives/{dive}"
  match action {
    :add_item(new) => {
      body = json.object()
        .text("name", new.name)
        .int("forward_mm", new.forward_mm)
        .int("starboard_mm", new.starboard_mm)
      weighed = match new.payload {
        some(payload) => body.text("payload", payload)
        none => body.int("grams", new.grams)
      }

      @technician.post("{path}/items", weighed.finish())
    }
    :correct_item(name, new) => @technician.patch("{path}/items/{name}", json.encode(new))
    :remove_item(name) => @technician.delete("{path}/items/{name}")
    :attach(new) => @technician.post("{path}/attachments", json.encode(new))
    :detach(name) => @technician.delete("{path}/attachments/{name}")
    :add_release(new) => @technician.post("{path}/releases", json.encode(new))
    :remove_release(name) => @technician.delete("{path}/releases/{name}")
    :reweigh_payload(name, grams) => @scientist.patch("/payloads/{name}", one_field("grams", grams))
    :require_lift(grams) => @require_lift(grams, dive)
    :add_plan(new) => @supervisor.post("{path}/plans", json.encode(new))
    :correct_plan(name, lists) => @supervisor.patch("{path}/plans/{name}", json.encode(lists))
    :approve(plan, offset, version) => @approve(plan, @revision(dive) + offset, version, dive)
    :withdraw(plan, offset) => {
      distance = offset else return @withdraw(plan, dive: dive)
      shown = @supervisor.get("{path}/plans/{plan}/approval")
      approved = if shown.contains("approved_by") { shown.int_at("approval.revision") } else { 1 }
      @withdraw(plan, approved + distance, dive)
    }
  }
}

// Takes the action on the server and in the model, which have to accept or refuse it alike.
fn Crew.act(self, edit world: World, dive: Size, action: Action) {
  refusal = world.act(dive, action)
  reply = @send(world.dives[dive].name, action)
  if refusal is some(reason) {
    expect reason == if reply.status() == 409 { reply.text_at("code") } else { "{reply.status()}" }
  } else {
    expect reply.status() < 300
  }

  // Whatever was created, the very same request now finds its name taken.
  if reply.status() == 201 {
    expect is_conflict(@send(world.dives[dive].name, action), "name_taken")
  }

  if action is :detach(name) and refusal == some("attachment_in_use") {
    expect is_in_use(reply, world.dives[dive].craft.openers(name).join(", "))
  }
}

// Compares all that can be read of a dive with the model, and returns its revision.
fn Crew.compare(self, dive: model.Dive) -> Int {
  (path, craft, revision) = ("/dives/{dive.name}", dive.craft, @revision(dive.name))
  expect @scientist.get("{path}/items").json_at("items") == json.encode(craft.items)
  expect @scientist.get("{path}/attachments").json_at("items") == json.encode(craft.attachments)
  expect @scientist.get("{path}/releases").json_at("items") == json.encode(craft.releases)
  expect @scientist.get("{path}/snags").json_at("items") == json.encode(dive.snags())
  expect @scientist.get("{path}/plans").json_at("items")
    == json.encode(dive.plans.map(each => each.0).sorted_by(plan => plan.name[..]))

  if dive.snags().any(snag => not snag.plans.is_empty()) { @compare_catches(dive) }

  for (plan, status) in dive.plans {
    standing = @scientist.get("{path}/plans/{plan.name}/approval")
    expect standing.text_at("status") == status.name
    expect standing.contains("withdrawal") == (status is :withdrawn)

    reply = @scientist.get("{path}/plans/{plan.name}/report")
    if not craft.fits(plan) {
      expect reply.text_at("code") == "plan_outdated" and status is not :approved
      continue
    }

    var shown = json.decode<Report>(reply.body)
    expect shown.still_held.all(held => craft.is_chain(plan, held))
    for edit held in shown.still_held { held.chain.clear() }
    expect shown == craft.report(plan) and reply.int_at("revision") == revision
    expect reply.int_at("plan_version") == dive.version(plan.name)

    // The harm that must never happen: an approval stands for a plan that isn't safe.
    expect shown.can_be_approved or status is not :approved
  }

  revision
}

fn Crew.compare_catches(self, dive: model.Dive) {
  for caught in dive.craft.catches() {
    reply = @scientist.get("/dives/{dive.name}/snags?caught={caught.join(",")}")
    shown = json.decode<List<model.Snag>>(reply.json_at("items"))

    // The harm that must never happen: the crew follow a plan that's offered, and can't rise.
    expect shown.all(snag => snag.plans.all(plan => dive.is_way_out(plan, caught)))
    expect shown == dive.snags_when(caught)
  }
}

fn Crew.open(self, world: World) {
  for name, grams in world.payloads {
    body = json.object().text("name", name).int("grams", grams)
    expect @scientist.post("/payloads", body.finish()).status() == 201
  }

  for dive in world.dives {
    body = json.object()
      .text("name", dive.name)
      .int("hull_grams", dive.craft.items[0].grams)
      .int("required_lift_grams", dive.craft.required_lift_grams)
    expect @supervisor.post("/dives", body.finish()).status() == 201
  }
}

test "two dives with the same names agree with a plain model after each step" (seed: Seed) {
  set_time_limit(5m)
  history = histories.of(seed)
  with_server(() => {
    crew = new_crew()
    var world = histories.start()
    crew.open(world)
    for (chosen, action) in history.opening { crew.act(edit world, chosen, action) }

    var revisions = world.dives.map(dive => crew.compare(dive))
    for (chosen, action) in history.steps {
      before = copy world
      crew.act(edit world, chosen, action)
      for at, dive in world.dives {
        (was, now) = (revisions[at], crew.compare(dive))
        expect if dive.craft == before.dives[at].craft { now == was } else { now > was }
        revisions[at] = now
      }
    }
  })
}
