// Plays a plan through, with every release working and then with each one failing in turn, and
// decides whether it may be approved.
import ./outcome { Outcome, lift_after }
import ./rig { Grams, Rig, hull }

// A craft with no lift to spare doesn't rise, so this can't be zero.
pub type RequiredLift = Grams where it > 0

pub data Plan {
  releases: List<Size>,      // in the order that they're fired
  sheds: List<Size>,         // the items that the plan is meant to be rid of
  snagged: List<Size> = [],  // the items that it supposes to be caught, all at once
}

// A plan, with all that it's judged by.
pub data Proposal { rig: Rig, plan: Plan, required_lift_grams: RequiredLift }
  where every release in plan.releases { release < rig.releases.size },
    every item in plan.sheds { item < rig.items.size },
    every item in plan.snagged { item != hull and item < rig.items.size }

pub type Objection =
  // This item has no recorded fastening, so its weight would wrongly be counted as dropped.
  | unattached(Size)
  | not_shed(Size)
  // Even with every release working. Firing one more can lose a float, so this needs its own test.
  | too_little_lift
  | too_little_lift_if_fails(Size)
  | still_snagged(Size)
  // This release's failure keeps a snagged item that would otherwise fall.
  | still_snagged_if_fails(Size)

pub data Review {
  stages: List<Outcome>,    // before any release, and then after each
  failures: List<Outcome>,  // at the end, if the plan's release at the same position stays shut
  objections: List<Objection>,
}

pub spec fn Proposal.is_safe(self) -> Bool {
  every item in 0..@rig.items.size { @rig.is_joined([], item) }
    and every item in @plan.sheds { not @rig.is_joined(@plan.releases, item) }
    and lift_after(@rig, @plan.releases) >= @required_lift_grams
    and every stuck in @plan.releases {
      lift_after(@rig, @plan.releases.filter(release => release != stuck)) >= @required_lift_grams
    }
    and @comes_free(@plan.releases)
    and every stuck in @plan.releases {
      @comes_free(@plan.releases.filter(release => release != stuck))
    }
}

pub spec fn Proposal.comes_free(self, fired: [Size]) -> Bool {
  every item in @plan.snagged { not @rig.is_joined(fired, item) }
}

pub spec fn Proposal.deserves(self, objection: Objection) -> Bool {
  planned = @plan.releases
  match objection {
    :unattached(item) => item < @rig.items.size and not @rig.is_joined([], item)
    :not_shed(item) => @plan.sheds.has(item) and @rig.is_joined(planned, item)
    :too_little_lift => lift_after(@rig, planned) < @required_lift_grams
    :too_little_lift_if_fails(stuck) => planned.has(stuck)
      and lift_after(@rig, planned.filter(release => release != stuck)) < @required_lift_grams
    :still_snagged(item) => @plan.snagged.has(item) and @rig.is_joined(planned, item)
    :still_snagged_if_fails(stuck) => planned.has(stuck) and any item in @plan.snagged {
      @rig.is_joined(planned.filter(release => release != stuck), item)
        and not @rig.is_joined(planned, item)
    }
  }
}

pub spec fn Review.follows_from(self, proposal: Proposal) -> Bool {
  (rig, planned) = (proposal.rig, proposal.plan.releases)
  @stages.size == planned.size + 1
    and @failures.size == planned.size
    and every done, stage in @stages { stage.follows_from(rig, planned[..done]) }
    and every at, stuck in planned {
      @failures[at].follows_from(rig, planned.filter(release => release != stuck))
    }
}

pub fn Proposal.review(self) -> Review {
  claim result.objections.is_empty() == @is_safe()
  claim every objection: Objection { result.objections.has(objection) == @deserves(objection) }
  claim result.follows_from(self)

  releases = @plan.releases
  stages = List.filled_by(releases.size + 1, done => outcome.after(@rig, releases[..done]))
  failures =
    releases.map(stuck => outcome.after(@rig, releases.filter(release => release != stuck)))

  objections = @objections(stages[0], stages[releases.size], failures)
  Review { stages, failures, objections }
}

// They come in the order of `Objection`'s cases.
fn Proposal.objections(self, start: Outcome, end: Outcome, failures: [Outcome]) -> List<Objection> {
  require failures.size == @plan.releases.size
  claim result.is_empty()
    == (every item in 0..@rig.items.size { start.keeps(item) }
      and every item in @plan.sheds { not end.keeps(item) }
      and @has_enough_lift(end)
      and every failure in failures { @has_enough_lift(failure) }
      and every item in @plan.snagged { not end.keeps(item) }
      and every failure in failures { not @keeps_another_snag(failure, end) })
  claim every objection: Objection {
    result.has(objection) == match objection {
      :unattached(item) => item < @rig.items.size and not start.keeps(item)
      :not_shed(item) => @plan.sheds.has(item) and end.keeps(item)
      :too_little_lift => not @has_enough_lift(end)
      :too_little_lift_if_fails(stuck) => any at, release in @plan.releases {
        release == stuck and not @has_enough_lift(failures[at])
      }
      :still_snagged(item) => @plan.snagged.has(item) and end.keeps(item)
      :still_snagged_if_fails(stuck) => any at, release in @plan.releases {
        release == stuck and @keeps_another_snag(failures[at], end)
      }
    }
  }

  planned = @plan.releases
  (items, steps) = (positions(@rig.items.size), positions(planned.size))
  sinking_steps = steps.filter(at => not @has_enough_lift(failures[at]))
  snagging_steps =
    steps.filter(at => @plan.snagged.any(item => failures[at].keeps(item) and not end.keeps(item)))
  sinking: List<Objection> = if @has_enough_lift(end) { [] } else { [:too_little_lift] }

  items.filter(item => not start.keeps(item)).map(item => Objection.unattached(item))
    + @plan.sheds.filter(item => end.keeps(item)).map(item => Objection.not_shed(item))
    + sinking
    + sinking_steps.map(at => Objection.too_little_lift_if_fails(planned[at]))
    + @plan.snagged.filter(item => end.keeps(item)).map(item => Objection.still_snagged(item))
    + snagging_steps.map(at => Objection.still_snagged_if_fails(planned[at]))
}

fn positions(size: Size) -> List<Size> { List.filled_by(size, at => Size(at)) }

spec fn Proposal.keeps_another_snag(self, failure: Outcome, end: Outcome) -> Bool {
  any item in @plan.snagged {
    failure.is_kept.get(item) == some(true) and end.is_kept.get(item) == some(false)
  }
}

pub fn Proposal.has_enough_lift(self, end: Outcome) -> Bool {
  end.lift_grams() >= @required_lift_grams
}

// The harm that must never happen: the crew fires a safe plan's releases, in any order and any
// number of times, no more than one of them sticks, and the craft can't rise, for want of lift
// or because it's still caught.
pub proof fn crew_is_never_stranded(proposal: Proposal, worked: [Size], stuck: Size) {
  require proposal.is_safe()
  require every release in worked { proposal.plan.releases.has(release) }
  require every release in proposal.plan.releases { release == stuck or worked.has(release) }
  claim lift_after(proposal.rig, worked) >= proposal.required_lift_grams > 0
  claim every item in proposal.plan.snagged { not proposal.rig.is_joined(worked, item) }

  planned = proposal.plan.releases
  if planned.has(stuck) and not worked.has(stuck) {
    order_is_ignored(proposal.rig, worked, planned.filter(release => release != stuck))
  } else {
    order_is_ignored(proposal.rig, worked, planned)
  }
}

proof fn order_is_ignored(rig: Rig, a: [Size], b: [Size]) {
  require every release in a { b.has(release) }, every release in b { a.has(release) }
  claim lift_after(rig, a) == lift_after(rig, b)
  claim every item in 0..rig.items.size { rig.is_joined(a, item) == rig.is_joined(b, item) }

  // Neither fires more than the other, so neither leaves an item joined that the other doesn't.
  rig.firing_more_joins_nothing(a, b)
  rig.firing_more_joins_nothing(b, a)
}
