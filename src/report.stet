// A plan's review as the supervisor sees it, with names in place of numbers.
import format { Flat }
import json { Json }
import ./outcome { Outcome, lift_after }
import ./review { Objection, Plan, Proposal }
import ./rig { Rig }

pub data Report {
  can_be_approved: Bool,
  objections: List<NamedObjection>,
  required_lift_grams: Int,
  starting_grams: Int,
  start: Load,
  steps: List<Step>,
  still_held: List<Held>,
  failures: List<Failure>,
}

pub Report is Json

pub data NamedObjection { code: Text, item: Text? = none, release: Text? = none }

// The weights are totals since the start.
pub data Load {
  kept_grams: Int,
  dropped_grams: Int,
  lift_grams: Int,
  pitch_gram_mm: Int,
  roll_gram_mm: Int,
}

// `floats_lost` has those of `falls` that gave lift.
pub data Step { release: Text, falls: List<Text>, floats_lost: List<Text>, load: Flat<Load> }

// An item that the plan should have shed, with attachments that still lead to it from the hull.
pub data Held { item: Text, chain: List<Text> }

// How the plan ends if this release stays shut. `stays` has the items that would otherwise fall.
pub data Failure { release: Text, survives: Bool, stays: List<Text>, load: Flat<Load> }

spec fn Load.is_right(self, rig: Rig, fired: [Size]) -> Bool {
  @kept_grams + @dropped_grams == rig.items.sum(item => item.grams)
    and @lift_grams == -@kept_grams
    and @lift_grams == lift_after(rig, fired)
}

pub fn of(proposal: Proposal) -> Report {
  claim result.can_be_approved == proposal.is_safe()
  claim result.starting_grams == proposal.rig.items.sum(item => item.grams)
  claim result.start.is_right(proposal.rig, [])
  claim result.steps.size == proposal.plan.releases.size == result.failures.size
  claim every at, shown in result.steps {
    shown.load.value.is_right(proposal.rig, proposal.plan.releases[..at + 1])
  }

  claim every at, stuck in proposal.plan.releases {
    result.failures[at].load.value.is_right(
      proposal.rig,
      proposal.plan.releases.filter(release => release != stuck),
    )
  }

  (rig, plan) = (proposal.rig, proposal.plan)
  review = proposal.review()
  end = review.stages[plan.releases.size]

  var steps = List<Step>(), failures = List<Failure>()
  for at, fired in plan.releases {
    release = rig.releases[fired].name
    steps.push(step(rig, release, review.stages[at], review.stages[at + 1]))

    stuck = review.failures[at]
    failures.push(Failure {
      release,
      survives: proposal.has_enough_lift(stuck),
      stays: item_names(rig, kept_only_by(stuck, end)),
      load: Flat(load(stuck)),
    })
  }

  Report {
    can_be_approved: review.objections.is_empty(),
    objections: review.objections.map(objection => named(rig, objection)),
    required_lift_grams: proposal.required_lift_grams,
    starting_grams: rig.items.sum(item => Int(item.grams)),
    start: load(review.stages[0]),
    steps,
    still_held: still_held(rig, plan),
    failures,
  }
}

fn step(rig: Rig, release: Str, before: Outcome, after: Outcome) -> Step {
  falls = kept_only_by(before, after)
  Step {
    release,
    falls: item_names(rig, falls),
    floats_lost: item_names(rig, falls.filter(item => rig.items[item].grams < 0)),
    load: Flat(load(after)),
  }
}

fn kept_only_by(one: Outcome, other: Outcome) -> List<Size> {
  var items = List<Size>()
  for item in 0..one.is_kept.size {
    if one.keeps(item) and not other.keeps(item) { items.push(item) }
  }

  items
}

fn item_names(rig: Rig, items: [Size]) -> List<Text> { items.map(item => rig.items[item].name) }

fn still_held(rig: Rig, plan: Plan) -> List<Held> {
  chains = rig.chains(plan.releases)
  plan.sheds.filter_map(item => {
    chain = try chains[item]
    Held { item: rig.items[item].name, chain: chain.map(link => rig.attachments[link].name) }
  })
}

fn load(outcome: Outcome) -> Load {
  Load {
    kept_grams: outcome.kept_grams,
    dropped_grams: outcome.dropped_grams,
    lift_grams: outcome.lift_grams(),
    pitch_gram_mm: outcome.pitch_gram_mm,
    roll_gram_mm: outcome.roll_gram_mm,
  }
}

fn named(rig: Rig, objection: Objection) -> NamedObjection {
  match objection {
    :unattached(item) => NamedObjection { code: "unattached", item: rig.items[item].name }
    :not_shed(item) => NamedObjection { code: "not_shed", item: rig.items[item].name }
    :too_little_lift => NamedObjection { code: "too_little_lift" }
    :too_little_lift_if_fails(release) => NamedObjection {
      code: "too_little_lift_if_fails",
      release: rig.releases[release].name,
    }
  }
}
