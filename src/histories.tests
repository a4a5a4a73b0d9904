// Draws what a crew might do, and has both the server and the plain model do it. There are few
// names, so that they're used again, and on both dives.
import json
import random { Rng }
import server/scenarios { Reply }
import ./attachments { Attachment, Kind }
import ./crews { Crew, is_conflict, is_in_use, new_crew, one_field }
import ./items { Item }
import ./main { with_server }
import ./model { Action, Approval, Correction, Craft, Dive, Lists, PlanState, Withdrawal, World }
import ./names { Name }
import ./plans { Plan }
import ./releases { Release }
import ./report { Report }

with main

// ## Drawing them

// Some sort before the hull, and some after it. An item, an attachment and a release share "arm".
const item_names: List<Name> = ["hull", "weight", "arm", "lamp", "basket"]
const attachment_names: List<Name> = ["tie", "arm", "hook", "cord", "pin", "wire", "bolt"]
const release_names: List<Name> = ["latch", "arm", "cutter"]
const plan_names: List<Name> = ["up", "abort", "spare"]
const payload_names: List<Name> = ["rocks", "water"]
const hull_grams = -20

// Each takes a few seconds on the server.
const seeds = 32
type Seed = u8 where it < seeds

// Each action comes with the position of its dive.
data History { opening: List<(Size, Action)> = [], steps: List<(Size, Action)> = [] }

// Every history starts with two payloads, and two dives that have only their hulls.
fn start() -> World {
  hull = Item { name: "hull", payload: none, grams: hull_grams, forward_mm: 0, starboard_mm: 0 }
  craft = Craft { required_lift_grams: 10, items: [hull] }
  World {
    payloads: Map.of(payload_names, name => (Text(name), 3)),
    dives: [Dive { name: "east", craft }, Dive { name: "west", craft }],
  }
}

fn of(seed: Seed) -> History {
  var rng = random.new(seed), world = start(), history = History {}
  for dive in 0..2 {
    for action in opening(edit rng) {
      history.opening.push((dive, action))
      _ = world.act(dive, action)
    }
  }

  for _ in 0..64 {
    dive = rng.below(2)
    action = next(edit rng, world.dives[dive])
    var actions: List<Action> = [action]

    // An approval is often sent again just after it's withdrawn, which chance would seldom do.
    if action is :withdraw(Withdrawal { plan: name, .. }) and rng.below(2) == 0 {
      actions.push(:approve(Approval { plan: name, version: world.dives[dive].version(name) }))
    }

    // Likewise a plan is corrected just after it's approved, and may then be withdrawn. The
    // approval is sent again as it was, and then for the next version.
    if action is :approve(Approval { plan: name, version, .. }) and rng.below(4) == 0 {
      actions.push(correct_plan(edit rng, name, item_names[1..4]))
      if rng.below(2) == 0 { actions.push(withdraw(edit rng, name)) }
      actions.push(:approve(Approval { plan: name, version }))
      actions.push(:approve(Approval { plan: name, version: world.dives[dive].version(name) + 1 }))
    }

    // A new release may give two items each a way out, by a plan of its own.
    if action is :add_release(_) and rng.below(2) == 0 {
      for at, item in some_of(edit rng, item_names[1..4], 2, 2) {
        name = plan_names[at]
        actions.push(:correct_plan(name, Lists { releases: release_names, snagged: [item] }))
        actions.push(:approve(Approval {
          plan: name,
          version: world.dives[dive].version(name) + 1,
        }))
      }
    }

    // And the payload that both dives began with is reweighed while each has an approval.
    if world.dives.all(each => each.plans.any(state => state.status is :approved))
        and rng.below(8) == 0 {
      actions.push(:reweigh_payload(payload_names[0], grams(edit rng)))
    }

    for step in actions {
      history.steps.push((dive, step))
      _ = world.act(dive, step)
    }
  }

  history
}

fn pick<T: Copy>(edit rng: Rng, choices: [T]) -> T { choices[rng.below(choices.size)] }
fn grams(edit rng: Rng) -> Int { pick(edit rng, [-7, -1, 0, 0, 1, 2, 5, 9]) }
fn millimeters(edit rng: Rng) -> Int { rng.below(7) - 3 }
fn usually_zero(edit rng: Rng) -> Int { pick(edit rng, [0, 0, 0, 0, -1, 1]) }

fn some_of(edit rng: Rng, all: [Name], least: Size, most: Size) -> List<Name> {
  var shuffled = copy all
  rng.shuffle(edit shuffled)
  shuffled.first_items(least + rng.below(most - least + 1))
}

fn item(edit rng: Rng, name: Name, payload: Name?) -> Action {
  (forward_mm, starboard_mm) = (millimeters(edit rng), millimeters(edit rng))
  :add_item(Item { name, payload, grams: grams(edit rng), forward_mm, starboard_mm })
}

fn attachment(edit rng: Rng, name: Name, one: Name, other: Name) -> Action {
  (from, to) = if rng.below(2) == 0 { (one, other) } else { (other, one) }
  :attach(Attachment { name, kind: pick(edit rng, Kind.all), from, to })
}

fn plan(edit rng: Rng, name: Name, sheddable: [Name]) -> Plan {
  sheds = some_of(edit rng, sheddable, 0, pick(edit rng, [0, 1, 2]))
  snagged = some_of(edit rng, sheddable, 0, pick(edit rng, [0, 1, 2]))
  Plan { name, releases: some_of(edit rng, release_names, 0, 3), sheds, snagged }
}

// It has any of the three lists, or none.
fn correct_plan(edit rng: Rng, name: Name, sheddable: [Name]) -> Action {
  whole = plan(edit rng, name, sheddable)
  var sent = Lists {}
  if rng.below(2) == 0 { sent.releases = whole.releases }
  if rng.below(2) == 0 { sent.sheds = whole.sheds }
  if rng.below(2) == 0 { sent.snagged = whole.snagged }
  :correct_plan(name, sent)
}

fn withdraw(edit rng: Rng, name: Name) -> Action {
  :withdraw(Withdrawal {
    plan: name,
    revision_offset: if rng.below(3) == 0 { none } else { pick(edit rng, [0, 0, -1, 1]) },
  })
}

// Rigs a new dive, with the first payload aboard. Each dive gets the same names, joined otherwise.
fn opening(edit rng: Rng) -> List<Action> {
  var actions = List<Action>()
  for at in 1..4 {
    (name, holder) = (item_names[at], pick(edit rng, item_names[..at]))
    actions.push(item(edit rng, name, if at == 1 { payload_names[0] } else { none }))
    actions.push(attachment(edit rng, attachment_names[at], name, holder))
  }

  for name in release_names {
    actions.push(:add_release(Release {
      name,
      opens: some_of(edit rng, attachment_names[1..4], 1, 2),
    }))
  }

  for name in plan_names[..2] {
    actions.push(:add_plan(plan(edit rng, name, item_names[1..4])))
    actions.push(:approve(Approval { plan: name }))
  }

  actions
}

// Chooses a kind of action, and then usually looks for one of that kind that the dive would accept.
fn next(edit rng: Rng, dive: Dive) -> Action {
  kind = pick(edit rng, kinds)
  for _ in 0..pick(edit rng, [0, 8, 8]) {
    action = draw(edit rng, dive, kind)
    if dive.refusal(action) is none { return action }
  }

  draw(edit rng, dive, kind)
}

type ActionKind =
  | add_item
  | correct_item
  | remove_item
  | attach
  | detach
  | add_release
  | remove_release
  | reweigh_payload
  | require_lift
  | add_plan
  | correct_plan
  | approve
  | withdraw

// More is mended than is broken, so that a history keeps coming back to plans that can be approved.
const kinds: List<ActionKind> =
  ActionKind.all + [:correct_item, :attach, :attach, :add_release, :approve, :approve, :approve]

fn draw(edit rng: Rng, dive: Dive, kind: ActionKind) -> Action {
  (item_name, link_name) = (pick(edit rng, item_names), pick(edit rng, attachment_names))
  (release_name, plan_name) = (pick(edit rng, release_names), pick(edit rng, plan_names))
  payload = pick(edit rng, payload_names)
  match kind {
    :add_item => item(edit rng, item_name, if rng.below(2) == 0 { payload } else { none })
    :correct_item => :correct_item(item_name, correction(edit rng, item_name))
    :remove_item => :remove_item(item_name)
    :attach => attachment(edit rng, link_name, item_name, pick(edit rng, item_names))
    :detach => :detach(link_name)
    :add_release =>
      :add_release(Release { name: release_name, opens: some_of(edit rng, attachment_names, 1, 3) })
    :remove_release => :remove_release(release_name)
    :reweigh_payload => :reweigh_payload(payload, grams(edit rng))
    :require_lift => :require_lift(pick(edit rng, [1, 5, 10, 15, 19, 20, 21]))
    :add_plan => :add_plan(plan(edit rng, plan_name, item_names))
    :correct_plan => correct_plan(edit rng, plan_name, item_names)
    :approve => {
      version = dive.version(plan_name) + usually_zero(edit rng)
      :approve(Approval {
        plan: plan_name,
        revision_offset: usually_zero(edit rng),
        version: if rng.below(3) == 0 { none } else { version },
      })
    }
    :withdraw => withdraw(edit rng, plan_name)
  }
}

// It has any of the three fields, or none.
fn correction(edit rng: Rng, name: Str) -> Correction {
  var new = Correction {}
  if rng.below(3) == 0 {
    new.grams = grams(edit rng) + if name == "hull" { hull_grams } else { 0 }
  }

  if rng.below(3) == 0 { new.forward_mm = millimeters(edit rng) }
  if rng.below(3) == 0 { new.starboard_mm = millimeters(edit rng) }
  new
}

// ## What they reach

// Returns a word for each thing of note that a step did, or left in a report.
fn events(before: World, after: World) -> List<Text> {
  var found = List<Text>()
  for at, dive in after.dives {
    var has_lapse = false
    for now in dive.plans {
      if dive.craft.fits(now.plan) { found += report_events(dive.craft.report(now.plan)) }
      was = before.dives[at].state(now.plan.name) else continue
      if was.plan == now.plan {
        found += approval_events(was, now)
        if was.status is :approved and now.status is :lapsed { has_lapse = true }
      } else {
        found.push("corrected while {was.status}")
        if not dive.craft.fits(was.plan) { found.push("corrected while outdated") }
      }
    }

    if has_lapse {
      found.push(if found.has("lapse") { "lapse on both dives" } else { "lapse" })
    }

    for caught in dive.craft.catches().filter(list => list.size > 1) {
      if not dive.snags_when(caught)[0].plans.is_empty() {
        found.push("several freed by one plan")
      } else if caught.all(item => not dive.snags_when([item])[0].plans.is_empty()) {
        found.push("several freed only apart")
      }
    }
  }

  found
}

// These are for a plan whose lists the step left alone.
fn approval_events(was: PlanState, now: PlanState) -> List<Text> {
  var found = List<Text>()
  if was.status is :approved and not now.plan.snagged.is_empty() {
    found.push("snag plan {now.status}")
  }

  if was.status is :lapsed and now.status is :approved {
    found.push("approved again")
    if was.has_passed { found.push("approved again once corrected") }
  }

  if was.status is :lapsed and now.status is :withdrawn {
    found.push("withdrawn once lapsed")
    if now.is_barred { found.push("withdrawn once corrected") }
  }

  if was.status is :withdrawn and now.status is :approved {
    found.push("approved after a withdrawal")
  }

  found
}

fn report_events(report: Report) -> List<Text> {
  var found = report.objections.map(objection => objection.code)
  if report.to_cut.size > 1 { found.push("several to cut") }
  if not report.after_cut.floats_lost.is_empty() { found.push("float cut") }
  has_lift = not report.objections.any(objection => objection.code == "too_little_lift")
  if has_lift != report.after_cut.enough_lift {
    found.push(if has_lift { "lift lost by a cut" } else { "lift gained by a cut" })
  }

  if report.steps.any(step => not step.floats_lost.is_empty()) { found.push("float lost") }
  found
}

// Otherwise the comparison with the server could pass by trying too little.
test "the histories meet every refusal and objection, and approvals lapse in them" {
  var seen = Map<Text, Int>()
  for seed in 0..seeds {
    history = of(Seed(seed))
    var world = start()
    for (dive, action) in history.opening + history.steps {
      before = copy world
      if world.act(dive, action) is some(refusal) { seen.increment(refusal) }
      for event in events(before, world) { seen.increment(event) }
    }
  }

  wanted = [
    "400",
    "403",
    "404",
    "name_taken",
    "already_aboard",
    "is_hull",
    "still_attached",
    "attachment_in_use",
    "plan_outdated",
    "dive_changed",
    "plan_changed",
    "plan_unsafe",
    "approval_withdrawn",
    "approval_changed",
    "unattached",
    "not_shed",
    "too_little_lift",
    "too_little_lift_if_fails",
    "still_snagged",
    "still_snagged_if_fails",
    "several to cut",
    "float cut",
    "lift lost by a cut",
    "lift gained by a cut",
    "snag plan approved",
    "snag plan lapsed",
    "snag plan withdrawn",
    "several freed by one plan",
    "several freed only apart",
    "float lost",
    "lapse",
    "lapse on both dives",
    "approved again",
    "withdrawn once lapsed",
    "approved after a withdrawal",
    "corrected while unapproved",
    "corrected while approved",
    "corrected while lapsed",
    "corrected while withdrawn",
    "corrected while outdated",
    "withdrawn once corrected",
    "approved again once corrected",
  ]
  expect wanted.filter(event => not seen.has(event)).is_empty()
}

// ## Comparing the server with the model

fn Crew.send(self, dive: Str, action: Action) -> Reply {
  path = "/dives/{dive}"
  match action {
    :add_item(new) => {
      body = json.object()
        .text("name", new.name)
        .int("forward_mm", new.forward_mm)
        .int("starboard_mm", new.starboard_mm)
      weighed = match new.payload {
        some(payload) => body.text("payload", payload)
        none => body.int("grams", new.grams)
      }

      @technician.post("{path}/items", weighed.finish())
    }
    :correct_item(name, new) => @technician.patch("{path}/items/{name}", json.encode(new))
    :remove_item(name) => @technician.delete("{path}/items/{name}")
    :attach(new) => @technician.post("{path}/attachments", json.encode(new))
    :detach(name) => @technician.delete("{path}/attachments/{name}")
    :add_release(new) => @technician.post("{path}/releases", json.encode(new))
    :remove_release(name) => @technician.delete("{path}/releases/{name}")
    :reweigh_payload(name, grams) => @scientist.patch("/payloads/{name}", one_field("grams", grams))
    :require_lift(grams) => @require_lift(grams, dive)
    :add_plan(new) => @supervisor.post("{path}/plans", json.encode(new))
    :correct_plan(name, lists) => @supervisor.patch("{path}/plans/{name}", json.encode(lists))
    :approve(Approval { plan, revision_offset, version }) =>
      @approve(plan, @revision(dive) + revision_offset, version, dive)
    :withdraw(Withdrawal { plan, revision_offset }) => {
      offset = revision_offset else return @withdraw(plan, dive: dive)
      shown = @supervisor.get("{path}/plans/{plan}/approval")
      approved = if shown.contains("approved_by") { shown.int_at("approval.revision") } else { 1 }
      @withdraw(plan, approved + offset, dive)
    }
  }
}

// Takes the action on the server and in the model, which have to accept or refuse it alike.
fn Crew.act(self, edit world: World, dive: Size, action: Action) {
  refusal = world.act(dive, action)
  reply = @send(world.dives[dive].name, action)
  if refusal is some(reason) {
    expect reason == if reply.status() == 409 { reply.text_at("code") } else { "{reply.status()}" }
  } else {
    expect reply.status() < 300
  }

  // Whatever was created, the very same request now finds its name taken.
  if reply.status() == 201 {
    expect is_conflict(@send(world.dives[dive].name, action), "name_taken")
  }

  if action is :detach(name) and refusal == some("attachment_in_use") {
    expect is_in_use(reply, world.dives[dive].craft.openers(name).join(", "))
  }
}

// Compares all that can be read of a dive with the model, and returns its revision.
fn Crew.compare(self, dive: Dive) -> Int {
  (path, craft, revision) = ("/dives/{dive.name}", dive.craft, @revision(dive.name))
  expect @scientist.get("{path}/items").json_at("items") == json.encode(craft.items)
  expect @scientist.get("{path}/attachments").json_at("items") == json.encode(craft.attachments)
  expect @scientist.get("{path}/releases").json_at("items") == json.encode(craft.releases)
  expect @scientist.get("{path}/snags").json_at("items") == json.encode(dive.snags())
  expect @scientist.get("{path}/plans").json_at("items")
    == json.encode(dive.plans.map(state => state.plan).sorted_by(plan => plan.name[..]))

  if dive.snags().any(snag => not snag.plans.is_empty()) { @compare_catches(dive) }

  for state in dive.plans {
    (plan, status) = (state.plan, state.status)
    standing = @scientist.get("{path}/plans/{plan.name}/approval")
    expect standing.text_at("status") == status.name
    expect standing.contains("withdrawal") == (status is :withdrawn)

    reply = @scientist.get("{path}/plans/{plan.name}/report")
    if not craft.fits(plan) {
      expect reply.text_at("code") == "plan_outdated" and status is not :approved
      continue
    }

    var shown = json.decode<Report>(reply.body)
    expect shown.still_held.all(held => craft.is_chain(plan, held))
    for edit held in shown.still_held { held.chain.clear() }
    expect shown == craft.report(plan) and reply.int_at("revision") == revision
    expect reply.int_at("plan_version") == state.version

    // The harm that must never happen: an approval stands for a plan that isn't safe.
    expect shown.can_be_approved or status is not :approved
  }

  revision
}

fn Crew.compare_catches(self, dive: Dive) {
  for caught in dive.craft.catches() {
    reply = @scientist.get("/dives/{dive.name}/snags?caught={caught.join(",")}")
    shown = json.decode<List<model.Snag>>(reply.json_at("items"))

    // The harm that must never happen: the crew follow a plan that's offered, and can't rise.
    expect shown.all(snag => snag.plans.all(plan => dive.is_way_out(plan, caught)))
    expect shown == dive.snags_when(caught)
  }
}

fn Crew.open(self, world: World) {
  for name, grams in world.payloads {
    body = json.object().text("name", name).int("grams", grams)
    expect @scientist.post("/payloads", body.finish()).status() == 201
  }

  for dive in world.dives {
    body = json.object()
      .text("name", dive.name)
      .int("hull_grams", dive.craft.items[0].grams)
      .int("required_lift_grams", dive.craft.required_lift_grams)
    expect @supervisor.post("/dives", body.finish()).status() == 201
  }
}

test "two dives with the same names agree with a plain model after each step" (seed: Seed) {
  set_time_limit(5m)
  history = of(seed)
  with_server(() => {
    crew = new_crew()
    var world = start()
    crew.open(world)
    for (chosen, action) in history.opening { crew.act(edit world, chosen, action) }

    var revisions = world.dives.map(dive => crew.compare(dive))
    for (chosen, action) in history.steps {
      before = copy world
      crew.act(edit world, chosen, action)
      for at, dive in world.dives {
        (was, now) = (revisions[at], crew.compare(dive))
        expect if dive.craft == before.dives[at].craft { now == was } else { now > was }
        revisions[at] = now
      }
    }
  })
}
