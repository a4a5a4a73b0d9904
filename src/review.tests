import ./rig { Attachment, Item, Release }

// Each weight hangs from the hull, and release n frees item n + 1.
fn craft(hull_grams: Grams, weights: [Grams]) -> Rig {
  var all: List<Grams> = [hull_grams]
  all.extend(weights)
  Rig {
    items: all.map(grams => Item { name: "item", grams, forward_mm: 0, starboard_mm: 0 }),
    attachments: List.filled_by(weights.size, n => Attachment {
      name: "hook",
      from: hull,
      to: n + 1,
    }),
    releases: List.filled_by(weights.size, n => Release { name: "release", opens: [n] }),
  }
}

fn objections(
  rig: Rig,
  releases: [Size],
  lift: RequiredLift,
  sheds: [Size] = [],
  snagged: [Size] = [],
) -> List<Objection> {
  plan = Plan { releases, sheds, snagged }
  Proposal { rig, plan, required_lift_grams: lift }.review().objections
}

test "exactly the required lift is enough, and a gram less isn't" {
  rig = craft(-100, [60, 50])
  expect objections(rig, [0, 1], 40) == []
  expect objections(rig, [0, 1], 41) == [:too_little_lift_if_fails(0)]
}

test "a plan that loses too many floats is refused, though any one failure would save it" {
  expect objections(craft(0, [-50, -50]), [0, 1], 10) == [:too_little_lift]
}

test "a plan with no releases needs the lift from the start" {
  expect objections(craft(-100, [60]), [], 40) == []
  expect objections(craft(-100, [60]), [], 41) == [:too_little_lift]
}

test "firing a stuck release again doesn't open it" {
  expect objections(craft(-100, [100]), [0, 0], 1).has(:too_little_lift_if_fails(0))
}

test "a weight with no recorded fastening isn't trusted to fall" {
  rig = Rig { ..craft(-100, [500]), attachments: [], releases: [] }
  expect objections(rig, [], 1) == [:unattached(1)]
}

test "what the plan is meant to shed has to fall" {
  expect objections(craft(-100, [1, 1]), [0], 1, sheds: [1, 2]) == [:not_shed(2)]
}

test "what's snagged has to fall whichever release fails, and what's only shed needn't" {
  rig = craft(-100, [1, 1])
  expect objections(rig, [0], 1, sheds: [1]) == []
  expect objections(rig, [0], 1, snagged: [1]) == [:still_snagged_if_fails(0)]
  expect objections(rig, [0], 1, snagged: [2]) == [:still_snagged(2)]
}

// ## A plain model
// With so few items and releases, generated rigs have loops, doubled lines and shared releases.

type End = Size where it < 5
type Switch = Size where it < 4
type Weight = Int where -9 <= it <= 9
type Gear = End where it > 0
data Line { from: End, to: End, opened_by: List<Switch> }

fn model_kept(lines: [Line], fired: [Switch]) -> [Bool; 5] {
  var kept = [true, false, false, false, false]
  for _ in 0..5 {
    for line in lines {
      is_cut = line.opened_by.any(switch => fired.has(switch))
      if not is_cut and (kept[line.from] or kept[line.to]) {
        kept[line.from] = true
        kept[line.to] = true
      }
    }
  }

  kept
}

fn model_lift(weights: [Weight; 5], lines: [Line], fired: [Switch]) -> Int {
  var lift = 0
  for item, is_kept in model_kept(lines, fired) {
    if is_kept { lift -= weights[item] }
  }

  lift
}

// The plan sheds item 4, and needs 2 grams of lift.
fn model_objections(
  weights: [Weight; 5],
  lines: [Line],
  fired: [Switch],
  snagged: [Gear],
) -> List<Objection> {
  at_end = model_kept(lines, fired)
  var found = List<Objection>()
  for item, is_kept in model_kept(lines, []) {
    if not is_kept { found.push(:unattached(item)) }
  }

  if at_end[4] { found.push(:not_shed(4)) }
  if model_lift(weights, lines, fired) < 2 { found.push(:too_little_lift) }
  for stuck in fired {
    if model_lift(weights, lines, fired.filter(switch => switch != stuck)) < 2 {
      found.push(:too_little_lift_if_fails(stuck))
    }
  }

  for item in snagged {
    if at_end[item] { found.push(:still_snagged(item)) }
  }

  for stuck in fired {
    kept = model_kept(lines, fired.filter(switch => switch != stuck))
    if snagged.any(item => kept[item] and not at_end[item]) {
      found.push(:still_snagged_if_fails(stuck))
    }
  }

  found
}

test "objections match a plain model" (
  weights: [Weight; 5],
  lines: [Line],
  fired: [Switch],
  snagged: [Gear],
) {
  var releases = List.filled(4, Release { name: "release", opens: [] })
  for at, line in lines {
    for switch in line.opened_by { releases[switch].opens.push(at) }
  }

  rig = Rig {
    items: weights.map(grams => Item { name: "item", grams, forward_mm: 0, starboard_mm: 0 }),
    attachments: lines.map(line => Attachment { name: "line", from: line.from, to: line.to }),
    releases,
  }

  planned = fired.map(switch => Size(switch))
  for caught in [List<Gear>(), copy snagged] {
    expect objections(rig, planned, 2, sheds: [4], snagged: caught.map(item => Size(item)))
      == model_objections(weights, lines, fired, caught)
  }
}
