// A plan's review as the supervisor sees it, with names in place of numbers.
import format { Flat }
import json { Json }
import ./cuts
import ./outcome { Outcome, lift_after, pitch_after, roll_after }
import ./review { Objection, Plan, Proposal, Review }
import ./rig { Rig }

pub data Report {
  can_be_approved: Bool,
  objections: List<NamedObjection>,
  required_lift_grams: Int,
  starting_grams: Int,
  start: Load,
  steps: List<Step>,
  still_held: List<Held>,
  to_cut: List<Text>,
  after_cut: AfterCut,
  failures: List<Failure>,
}

pub Report is Json

pub data NamedObjection { code: Text, item: Text? = none, release: Text? = none }

// The weights are totals since the start.
pub data Load {
  kept_grams: Int,
  dropped_grams: Int,
  lift_grams: Int,
  pitch_gram_mm: Int,
  roll_gram_mm: Int,
}

// `floats_lost` has those of `falls` that gave lift.
pub data Step { release: Text, falls: List<Text>, floats_lost: List<Text>, load: Flat<Load> }

// An item that the plan should have shed, with attachments that still lead to it from the hull.
pub data Held { item: Text, chain: List<Text> }

// How the plan ends if every release works, and `to_cut` is opened as well. `falls` has just what
// the cut drops.
pub data AfterCut {
  falls: List<Text>,
  floats_lost: List<Text>,
  enough_lift: Bool,
  load: Flat<Load>,
}

// How the plan ends if this release stays shut. `stays` has the items that would otherwise fall.
// `still_snagged` has every snagged item that's aboard, whether or not it would otherwise fall.
pub data Failure {
  release: Text,
  survives: Bool,
  stays: List<Text>,
  still_snagged: List<Text>,
  load: Flat<Load>,
}

// ## What a report has to say
// These go by `Rig.is_joined` alone, and call none of the code that makes a report.

// This is the load when what's aboard has this weight and these moments.
spec fn Load.is_for(self, rig: Rig, grams: Int, pitch: Int, roll: Int) -> Bool {
  @kept_grams == grams
    and @kept_grams + @dropped_grams == rig.items.sum(item => item.grams)
    and @lift_grams == -grams
    and @pitch_gram_mm == pitch
    and @roll_gram_mm == roll
}

spec fn Load.is_right(self, rig: Rig, fired: [Size]) -> Bool {
  @is_for(rig, -lift_after(rig, fired), pitch_after(rig, fired), roll_after(rig, fired))
}

// The items that are still joined to the hull if `one` has been fired, but not if `other` has.
spec fn joined_only(rig: Rig, one: [Size], other: [Size]) -> [Int] {
  range_list(0, rig.items.size)
    .filter(item => rig.is_joined(one, item) and not rig.is_joined(other, item))
}

spec fn snagged_after(proposal: Proposal, fired: [Size]) -> [Int] {
  range_list(0, proposal.rig.items.size)
    .filter(item => proposal.rig.is_joined(fired, item) and proposal.plan.snagged.has(item))
}

spec fn floats_among(rig: Rig, items: [Int]) -> [Text] {
  items.filter(item => rig.items[item].grams < 0).map(item => rig.items[item].name)
}

// This is the step at position `at` of the plan.
spec fn Step.is_right(self, proposal: Proposal, at: Int) -> Bool {
  (rig, planned) = (proposal.rig, proposal.plan.releases)
  if not 0 <= at < planned.size { return false }
  fallen = joined_only(rig, planned[..at], planned[..at + 1])
  @release == rig.releases[planned[at]].name
    and @falls == fallen.map(item => rig.items[item].name)
    and @floats_lost == floats_among(rig, fallen)
    and @load.value.is_right(rig, planned[..at + 1])
}

// This is how the plan ends if its release at position `at` stays shut.
spec fn Failure.is_right(self, proposal: Proposal, at: Int) -> Bool {
  (rig, planned) = (proposal.rig, proposal.plan.releases)
  stuck = planned.get(at) else return false
  worked = planned.filter(release => release != stuck)
  @release == rig.releases[stuck].name
    and @survives
      == (lift_after(rig, worked) >= proposal.required_lift_grams and proposal.comes_free(worked))
    and @still_snagged == snagged_after(proposal, worked).map(item => rig.items[item].name)
    and @stays == joined_only(rig, worked, planned).map(item => rig.items[item].name)
    and @load.value.is_right(rig, worked)
}

// It names this item, and attachments that lead to it from the hull and haven't been opened.
spec fn Held.is_right(self, rig: Rig, fired: [Size], item: Size) -> Bool {
  item < rig.items.size and @item == rig.items[item].name and any chain: [Size] {
    rig.is_chain_to(fired, chain, item) and @chain.size == chain.size and every at, link in chain {
      link < rig.attachments.size and @chain[at] == rig.attachments[link].name
    }
  }
}

spec fn are_all_held(shown: [Held], rig: Rig, plan: Plan) -> Bool {
  held = plan.sheds.filter(item => rig.is_joined(plan.releases, item))
  shown.size == held.size
    and every at, item in held { shown[at].is_right(rig, plan.releases, item) }
}

// It names attachments that haven't been opened, and that free all that's snagged. No fewer would.
spec fn are_fewest_to_cut(shown: [Text], rig: Rig, plan: Plan, cut: [Size]) -> Bool {
  cuts.is_fewest(rig, plan.releases, cut, plan.snagged)
    and shown.size == cut.size
    and every at, link in cut {
      link < rig.attachments.size
        and not rig.is_opened(plan.releases, link)
        and shown[at] == rig.attachments[link].name
    }
}

// This is how the plan ends if the attachments of `cut` are opened as well.
spec fn AfterCut.is_right(self, proposal: Proposal, cut: [Size]) -> Bool {
  (rig, planned, shown) = (proposal.rig, proposal.plan.releases, @load.value)
  fallen = range_list(0, rig.items.size)
    .filter(item => rig.is_joined(planned, item) and not cuts.is_held(rig, planned, cut, item))
  @falls == fallen.map(item => rig.items[item].name)
    and @floats_lost == floats_among(rig, fallen)
    and @enough_lift == (shown.lift_grams >= proposal.required_lift_grams)
    and shown.is_for(
      rig,
      cuts.held_grams(rig, planned, cut),
      cuts.held_pitch(rig, planned, cut),
      cuts.held_roll(rig, planned, cut),
    )
}

spec fn NamedObjection.stands_for(self, rig: Rig, objection: Objection) -> Bool {
  match objection {
    :unattached(item) => @code == "unattached" and @is_about_item(rig, item)
    :not_shed(item) => @code == "not_shed" and @is_about_item(rig, item)
    :too_little_lift => @code == "too_little_lift" and @item is none and @release is none
    :too_little_lift_if_fails(stuck) =>
      @code == "too_little_lift_if_fails" and @is_about_release(rig, stuck)
    :still_snagged(item) => @code == "still_snagged" and @is_about_item(rig, item)
    :still_snagged_if_fails(stuck) =>
      @code == "still_snagged_if_fails" and @is_about_release(rig, stuck)
  }
}

spec fn NamedObjection.is_about_item(self, rig: Rig, item: Size) -> Bool {
  item < rig.items.size and @item == some(rig.items[item].name) and @release is none
}

spec fn NamedObjection.is_about_release(self, rig: Rig, stuck: Size) -> Bool {
  @item is none and stuck < rig.releases.size and @release == some(rig.releases[stuck].name)
}

// The harm that must never happen: the supervisor reads that something falls, and it's still aboard
// later in the plan. So nothing is listed by two steps either.
pub proof fn what_falls_stays_off(rig: Rig, planned: [Size], at: Size, later: Size) {
  require at < later <= planned.size
  claim every item in joined_only(rig, planned[..at], planned[..at + 1]) {
    not rig.is_joined(planned[..later], item)
  }

  rig.firing_more_joins_nothing(planned[..at + 1], planned[..later])
}

// ## Making it

pub fn of(proposal: Proposal) -> Report {
  claim result.can_be_approved == proposal.is_safe()
  claim result.required_lift_grams == proposal.required_lift_grams
  claim result.starting_grams == proposal.rig.items.sum(item => item.grams)
  claim result.start.is_right(proposal.rig, [])
  claim result.steps.size == proposal.plan.releases.size == result.failures.size
  claim every at, shown in result.steps { shown.is_right(proposal, at) }
  claim every at, shown in result.failures { shown.is_right(proposal, at) }
  claim are_all_held(result.still_held, proposal.rig, proposal.plan)
  claim any cut: [Size] {
    are_fewest_to_cut(result.to_cut, proposal.rig, proposal.plan, cut)
      and result.after_cut.is_right(proposal, cut)
  }

  // It gives each objection that the plan deserves, and no other.
  claim every objection: Objection {
    if proposal.deserves(objection) {
      any shown in result.objections { shown.stands_for(proposal.rig, objection) }
    }
  }

  claim every shown in result.objections {
    any objection: Objection {
      proposal.deserves(objection) and shown.stands_for(proposal.rig, objection)
    }
  }

  // A plan is never offered for approval beside a failure that the craft doesn't survive.
  claim if result.can_be_approved {
    every shown in result.failures { shown.survives }
  }

  (rig, plan) = (proposal.rig, proposal.plan)
  review = proposal.review()
  cut = cuts.fewest(rig, plan.releases, plan.snagged)
  Report {
    can_be_approved: review.objections.is_empty(),
    objections: review.objections.map(objection => named(rig, objection)),
    required_lift_grams: proposal.required_lift_grams,
    starting_grams: rig.items.sum(item => Int(item.grams)),
    start: load(review.stages[0]),
    steps: List.filled_by(plan.releases.size, at => step(proposal, review, at)),
    still_held: still_held(rig, plan),
    to_cut: cut.map(link => rig.attachments[link].name),
    after_cut: after_cut(proposal, review, cut),
    failures: List.filled_by(plan.releases.size, at => failure(proposal, review, at)),
  }
}

fn step(proposal: Proposal, review: Review, at: Size) -> Step {
  proved require review.follows_from(proposal) and at < proposal.plan.releases.size
  claim result.is_right(proposal, at)

  (rig, after) = (proposal.rig, review.stages[at + 1])
  falls = kept_only_by(review.stages[at], after)
  Step {
    release: rig.releases[proposal.plan.releases[at]].name,
    falls: item_names(rig, falls),
    floats_lost: float_names(rig, falls),
    load: Flat(load(after)),
  }
}

fn failure(proposal: Proposal, review: Review, at: Size) -> Failure {
  proved require review.follows_from(proposal) and at < proposal.plan.releases.size
  claim result.is_right(proposal, at)

  (rig, planned) = (proposal.rig, proposal.plan.releases)
  stuck = review.failures[at]
  snagged = kept_among(stuck, proposal.plan.snagged)
  Failure {
    release: rig.releases[planned[at]].name,
    survives: snagged.is_empty() and proposal.has_enough_lift(stuck),
    stays: item_names(rig, kept_only_by(stuck, review.stages[planned.size])),
    still_snagged: item_names(rig, snagged),
    load: Flat(load(stuck)),
  }
}

fn kept_only_by(one: Outcome, other: Outcome) -> List<Size> {
  require one.is_kept.size == other.is_kept.size
  claim result
    == range_list(0, one.is_kept.size).filter(item => one.is_kept[item] and not other.is_kept[item])

  var items = List<Size>()
  for item in 0..one.is_kept.size {
    if one.keeps(item) and not other.keeps(item) { items.push(item) }
  }

  items
}

// They come in the rig's order, which is that of their names.
fn kept_among(outcome: Outcome, wanted: [Size]) -> List<Size> {
  claim result == range_list(0, outcome.is_kept.size)
    .filter(item => outcome.is_kept[item] and wanted.has(item))
  claim result.is_empty()
    == every item in wanted { not (item < outcome.is_kept.size and outcome.is_kept[item]) }

  var items = List<Size>()
  for item in 0..outcome.is_kept.size {
    if outcome.keeps(item) and wanted.has(item) { items.push(item) }
  }

  items
}

fn item_names(rig: Rig, items: [Size]) -> List<Text> { items.map(item => rig.items[item].name) }

fn float_names(rig: Rig, items: [Size]) -> List<Text> {
  require every item in items { item < rig.items.size }
  claim result == floats_among(rig, items)

  item_names(rig, items.filter(item => rig.items[item].grams < 0))
}

fn still_held(rig: Rig, plan: Plan) -> List<Held> {
  require every release in plan.releases { release < rig.releases.size }
  require every item in plan.sheds { item < rig.items.size }
  claim are_all_held(result, rig, plan)

  chains = rig.chains(plan.releases)
  plan.sheds.filter_map(item => {
    chain = try chains[item]
    Held { item: rig.items[item].name, chain: chain.map(link => rig.attachments[link].name) }
  })
}

fn after_cut(proposal: Proposal, review: Review, cut: [Size]) -> AfterCut {
  proved require review.follows_from(proposal)
  claim result.is_right(proposal, cut)

  // The harm that must never happen: the crew are told that the lift is enough, cut, and sink.
  claim if result.enough_lift {
    cuts.held_grams(proposal.rig, proposal.plan.releases, cut) < 0
  }

  (rig, planned) = (proposal.rig, proposal.plan.releases)
  left = cuts.left_by(rig, planned, cut)
  falls = kept_only_by(review.stages[planned.size], left)
  AfterCut {
    falls: item_names(rig, falls),
    floats_lost: float_names(rig, falls),
    enough_lift: proposal.has_enough_lift(left),
    load: Flat(load(left)),
  }
}

fn load(outcome: Outcome) -> Load {
  Load {
    kept_grams: outcome.kept_grams,
    dropped_grams: outcome.dropped_grams,
    lift_grams: outcome.lift_grams(),
    pitch_gram_mm: outcome.pitch_gram_mm,
    roll_gram_mm: outcome.roll_gram_mm,
  }
}

fn named(rig: Rig, objection: Objection) -> NamedObjection {
  claim result.stands_for(rig, objection)

  match objection {
    :unattached(item) => NamedObjection { code: "unattached", item: rig.items[item].name }
    :not_shed(item) => NamedObjection { code: "not_shed", item: rig.items[item].name }
    :too_little_lift => NamedObjection { code: "too_little_lift" }
    :too_little_lift_if_fails(release) => NamedObjection {
      code: "too_little_lift_if_fails",
      release: rig.releases[release].name,
    }
    :still_snagged(item) => NamedObjection { code: "still_snagged", item: rig.items[item].name }
    :still_snagged_if_fails(release) => NamedObjection {
      code: "still_snagged_if_fails",
      release: rig.releases[release].name,
    }
  }
}
