// A plain model of the service, written from README.md and NOTES.md. It goes by names throughout,
// and has no revisions. It borrows the API's records, but must never call the program's functions.
import format { Flat }
import json { Json }
import ./attachments { Attachment }
import ./items { Item }
import ./names { Name }
import ./plans { DistinctNames, Plan }
import ./releases { Release }
import ./report { AfterCut, Failure, Held, Load, NamedObjection, Report, Step }

// All that an approval is given for. The lists are in the order that the API gives them.
pub data Craft {
  required_lift_grams: Int,
  items: List<Item>,
  attachments: List<Attachment> = [],
  releases: List<Release> = [],
}

// ## Reports

fn Craft.holding(self, fired: [Text]) -> List<Attachment> {
  @attachments.filter(link => {
    not @releases.any(release => fired.has(release.name) and release.opens.has(link.name))
  })
}

fn Craft.kept(self, fired: [Text]) -> List<Item> {
  var joined = Set<Text>()
  joined.add("hull")
  for _ in @items {
    for link in @holding(fired) {
      if joined.has(link.from) { joined.add(link.to) }
      if joined.has(link.to) { joined.add(link.from) }
    }
  }

  @items.filter(item => joined.has(item.name))
}

fn without(all: [Item], others: [Item]) -> List<Item> { all.filter(item => not others.has(item)) }
fn names_of(all: [Item]) -> List<Text> { all.map(item => Text(item.name)) }
fn weight(all: [Item]) -> Int { all.sum(item => Int(item.grams)) }

fn Craft.load(self, kept: [Item]) -> Load {
  Load {
    kept_grams: weight(kept),
    dropped_grams: weight(without(@items, kept)),
    lift_grams: -weight(kept),
    pitch_gram_mm: kept.sum(item => item.grams * item.forward_mm),
    roll_gram_mm: kept.sum(item => item.grams * item.starboard_mm),
  }
}

// Tries every set of the attachments that are left, for the shortest that drops the fewest items.
fn Craft.to_cut(self, fired: [Text], snagged: [Text]) -> List<Text> {
  var sets: List<List<Attachment>> = [[]]
  for link in @holding(fired) { sets += sets.map(set => set + [link]) }

  var best = List<Attachment>(), least = (Int.max_value(), 0)
  for set in sets {
    if set.size > least.0 { continue }
    kept = Craft { ..self, attachments: @attachments.filter(link => not set.has(link)) }.kept(fired)
    cost = (Int(set.size), @items.size - kept.size)
    if cost < least and not kept.any(item => snagged.has(item.name)) { (best, least) = (set, cost) }
  }

  best.map(link => Text(link.name)).sorted()
}

// What's cut is taken out of the craft.
fn Craft.after_cut(self, fired: [Text], cut: [Text]) -> AfterCut {
  kept =
    Craft { ..self, attachments: @attachments.filter(link => not cut.has(link.name)) }.kept(fired)
  falls = without(@kept(fired), kept)
  AfterCut {
    falls: names_of(falls),
    floats_lost: names_of(falls.filter(item => item.grams < 0)),
    enough_lift: -weight(kept) >= @required_lift_grams,
    load: Flat(@load(kept)),
  }
}

pub fn Craft.fits(self, plan: Plan) -> Bool {
  plan.releases.all(name => @releases.any(release => release.name == name))
    and (plan.sheds + plan.snagged).all(name => @items.any(item => item.name == name))
}

// The chains in `still_held` are left empty, since any one will do. `is_chain` checks those.
pub fn Craft.report(self, plan: Plan) -> Report {
  fired = plan.releases.map(name => Text(name))
  snagged = plan.snagged.map(name => Text(name))
  (start, end) = (@kept([]), @kept(fired))
  held = plan.sheds.filter(name => names_of(end).has(name))

  var objections =
    without(@items, start).map(item => NamedObjection { code: "unattached", item: Text(item.name) })
  objections += held.map(name => NamedObjection { code: "not_shed", item: Text(name) })
  if -weight(end) < @required_lift_grams {
    objections.push(NamedObjection { code: "too_little_lift" })
  }

  var steps = List<Step>(), failures = List<Failure>()
  for at, release in fired {
    after = @kept(fired[..at + 1])
    falls = without(@kept(fired[..at]), after)
    floats_lost = names_of(falls.filter(item => item.grams < 0))
    steps.push(Step { release, falls: names_of(falls), floats_lost, load: Flat(@load(after)) })

    stuck = @kept(fired[..at] + fired[at + 1..])
    (has_lift, stays) = (-weight(stuck) >= @required_lift_grams, names_of(without(stuck, end)))
    still_snagged = snagged.filter(name => names_of(stuck).has(name)).sorted()
    survives = has_lift and still_snagged.is_empty()
    failures.push(Failure { release, survives, stays, still_snagged, load: Flat(@load(stuck)) })
    if not has_lift {
      objections.push(NamedObjection { code: "too_little_lift_if_fails", release })
    }
  }

  for item in snagged {
    if names_of(end).has(item) {
      objections.push(NamedObjection { code: "still_snagged", item })
    }
  }

  for failure in failures {
    if failure.stays.any(name => snagged.has(name)) {
      objections.push(NamedObjection { code: "still_snagged_if_fails", release: failure.release })
    }
  }

  to_cut = @to_cut(fired, snagged)
  Report {
    can_be_approved: objections.is_empty(),
    objections,
    required_lift_grams: @required_lift_grams,
    starting_grams: weight(@items),
    start: @load(start),
    steps,
    still_held: held.map(name => Held { item: name, chain: [] }),
    to_cut,
    after_cut: @after_cut(fired, to_cut),
    failures,
  }
}

// Whether the chain leads from the hull to its item, by attachments that the plan leaves shut.
pub fn Craft.is_chain(self, plan: Plan, held: Held) -> Bool {
  holding = @holding(plan.releases.map(name => Text(name)))
  var reached: Text = "hull"
  for name in held.chain {
    link = holding.first_where(link => link.name == name) else return false
    if reached != link.from and reached != link.to { return false }
    reached = if reached == link.from { link.to } else { link.from }
  }

  reached == held.item
}

// ## Changes

pub data Correction is Json {
  grams: Int? = none,
  forward_mm: Int? = none,
  starboard_mm: Int? = none,
}

pub data Lists is Json {
  releases: DistinctNames? = none,
  sheds: DistinctNames? = none,
  snagged: DistinctNames? = none,
}

fn Lists.put_in(self, take plan: Plan) -> Plan {
  if @releases is some(sent) { plan.releases = sent }
  if @sheds is some(sent) { plan.sheds = sent }
  if @snagged is some(sent) { plan.snagged = sent }
  plan
}

// The model has no revisions, so this has how far the one that's sent is from the current one.
pub data Approval { plan: Text, revision_offset: Int = 0, version: Int? = none }

// If a revision is sent, this has how far that is from the one that was last approved.
pub data Withdrawal { plan: Text, revision_offset: Int? }

pub type Action =
  | add_item(Item)
  | correct_item(Text, Correction)
  | remove_item(Text)
  | attach(Attachment)
  | detach(Text)
  | add_release(Release)
  | remove_release(Text)
  | reweigh_payload(Text, Int)
  | require_lift(Int)
  | add_plan(Plan)
  | correct_plan(Text, Lists)
  | approve(Approval)
  | withdraw(Withdrawal)

pub type Status = unapproved | approved | lapsed | withdrawn

// A plan, and all that has happened to it.
pub data PlanState {
  plan: Plan,
  version: Int = 1,
  status: Status = :unapproved,
  // It has been approved for the craft as it is now, with whatever lists.
  has_passed: Bool = false,
  // That has been withdrawn.
  is_barred: Bool = false,
}

pub data Dive { name: Text, craft: Craft, plans: List<PlanState> = [] }

pub data World { payloads: Map<Text, Int>, dives: List<Dive> }

fn Craft.item(self, name: Str) -> Item? { @items.first_where(item => item.name == name) }
fn Craft.has_attachment(self, name: Str) -> Bool { @attachments.any(link => link.name == name) }
fn Craft.has_release(self, name: Str) -> Bool { @releases.any(release => release.name == name) }

pub fn Dive.state(self, plan: Str) -> edit PlanState? {
  @plans.first_where(state => state.plan.name == plan)
}

// A plan that isn't there yet will start at 1.
pub fn Dive.version(self, plan: Str) -> Int { @state(plan)?.version else 1 }

fn Craft.takes(self, plan: Plan) -> Bool {
  not plan.sheds.has("hull") and not plan.snagged.has("hull") and @fits(plan)
}

pub fn Craft.openers(self, attachment: Str) -> List<Text> {
  @releases
    .filter(release => release.opens.any(name => name == attachment))
    .map(release => Text(release.name))
}

pub data Snag is Json { item: Text, plans: List<Text> }

pub fn Dive.snags(self) -> List<Snag> {
  @craft.items.filter(item => item.name != "hull").map(item => Snag {
    item: item.name,
    plans: @plans
      .filter(state => state.status is :approved and state.plan.snagged.has(item.name))
      .map(state => Text(state.plan.name))
      .sorted(),
  })
}

// Returns every list of items that could be caught at once.
pub fn Craft.catches(self) -> List<List<Name>> {
  var lists: List<List<Name>> = [[]]
  for item in @items[1..] { lists += lists.map(list => [item.name] + list) }
  lists[1..]
}

// Those that are offered for all of the items are the ones that are offered for each.
pub fn Dive.snags_when(self, caught: [Name]) -> List<Snag> {
  each = @snags().filter(snag => caught.any(name => name == snag.item))
  plans = each[0].plans.filter(plan => each.all(snag => snag.plans.has(plan)))
  each.map(snag => Snag { item: snag.item, plans })
}

// Whether the plan is approved, and frees all of that with lift to rise, whichever release fails.
pub fn Dive.is_way_out(self, name: Str, caught: [Name]) -> Bool {
  state = @state(name) else return false
  state.status is :approved
    and @craft.report(Plan { ..state.plan, snagged: copy caught }).can_be_approved
}

// Returns the first reason to refuse the action, as an error's code or else its status.
pub fn Dive.refusal(self, action: Action) -> Text? {
  craft = @craft
  reasons: List<(Text, Bool)> = match action {
    :add_item(new) => [
      ("name_taken", craft.item(new.name) is not none),
      (
        "already_aboard",
        new.payload is not none and craft.items.any(item => item.payload == new.payload),
      ),
    ]
    :correct_item(name, new) => [
      ("404", craft.item(name) is none),
      ("403", craft.item(name)?.payload is not none and new.grams is not none),
    ]
    :remove_item(name) => [
      ("404", craft.item(name) is none),
      ("is_hull", name == "hull"),
      ("still_attached", craft.attachments.any(link => link.from == name or link.to == name)),
    ]
    :attach(new) => [
      ("400", new.from == new.to or craft.item(new.from) is none or craft.item(new.to) is none),
      ("name_taken", craft.has_attachment(new.name)),
    ]
    :detach(name) => [
      ("404", not craft.has_attachment(name)),
      ("attachment_in_use", not craft.openers(name).is_empty()),
    ]
    :add_release(new) => [
      ("400", new.opens.is_empty() or not new.opens.all(name => craft.has_attachment(name))),
      ("name_taken", craft.has_release(new.name)),
    ]
    :remove_release(name) => [("404", not craft.has_release(name))]
    :reweigh_payload(_, _) | :require_lift(_) => []
    :add_plan(new) => [("400", not craft.takes(new)), ("name_taken", @state(new.name) is not none)]
    :correct_plan(name, lists) => {
      state = @state(name) else return "404"
      [("400", not craft.takes(lists.put_in(state.plan)))]
    }
    :approve(sent) => {
      state = @state(sent.plan) else return "404"
      if not craft.fits(state.plan) { return "plan_outdated" }
      [
        ("dive_changed", sent.revision_offset != 0),
        ("plan_changed", (sent.version else 1) != state.version),
        ("plan_unsafe", not craft.report(state.plan).can_be_approved),
        ("approval_withdrawn", state.is_barred),
      ]
    }
    :withdraw(sent) => [
      ("404", @state(sent.plan)?.status is none | some(:unapproved | :withdrawn)),
      ("approval_changed", sent.revision_offset is some(offset) and offset != 0),
    ]
  }

  reasons.first_where(reason => reason.1).map(reason => reason.0)
}

// Takes the action, unless it has a refusal, and returns that. Whichever craft is different
// afterward loses its approvals.
pub fn World.act(edit self, dive: Size, action: Action) -> Text? {
  if @dives[dive].refusal(action) is some(refusal) { return refusal }

  before = @dives.map(each => each.craft)
  if action is :reweigh_payload(name, grams) { @payloads[name] = grams }
  @dives[dive].apply(action)

  for at, edit each in @dives {
    for edit item in each.craft.items {
      if item.payload is some(name) { item.grams = @payloads.get(name) else panic("unregistered") }
    }

    if each.craft == before[at] { continue }
    for edit state in each.plans {
      state.has_passed = false
      state.is_barred = false
      if state.status is :approved { state.status = :lapsed }
    }
  }

  none
}

// A release is only ever added or removed whole, so each opens just what it was recorded with.
fn Dive.apply(edit self, action: Action) {
  match action {
    :add_item(new) => @craft.items.push(new)
    :correct_item(name, new) => {
      edit item = @craft.items.first_where(item => item.name == name) else panic("refused")
      item.grams = new.grams else item.grams
      item.forward_mm = new.forward_mm else item.forward_mm
      item.starboard_mm = new.starboard_mm else item.starboard_mm
    }
    :remove_item(name) => @craft.items.retain(item => item.name != name)
    :attach(new) => @craft.attachments.push(new)
    :detach(name) => @craft.attachments.retain(link => link.name != name)
    :add_release(new) => @craft.releases.push(Release { ..new, opens: new.opens.sorted() })
    :remove_release(name) => @craft.releases.retain(release => release.name != name)
    :reweigh_payload(_, _) => {}
    :require_lift(grams) => @craft.required_lift_grams = grams
    :add_plan(new) => @plans.push(PlanState { plan: new })
    :correct_plan(name, lists) => {
      edit state = @state(name) else panic("refused")
      corrected = lists.put_in(state.plan)
      if corrected == state.plan { return }
      if state.status is :approved { state.status = :lapsed }
      state.plan = corrected
      state.version += 1
    }
    :approve(sent) => {
      edit state = @state(sent.plan) else panic("refused")
      state.has_passed = true
      state.status = :approved
    }
    :withdraw(sent) => {
      edit state = @state(sent.plan) else panic("refused")
      if state.has_passed { state.is_barred = true }
      state.status = :withdrawn
    }
  }

  @craft.items.sort_by(item => (item.name != "hull", item.name[..]))
  @craft.attachments.sort_by(link => link.name[..])
  @craft.releases.sort_by(release => release.name[..])
}
