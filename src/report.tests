import ./rig { Attachment, Item, Release, hull }

// Both releases free the frame. On it are a tag that weighs nothing, and a float of one gram.
const craft = Rig {
  items: [
    Item { name: "hull", grams: -100, forward_mm: 0, starboard_mm: 0 },
    Item { name: "frame", grams: 61, forward_mm: 2, starboard_mm: -3 },
    Item { name: "tag", grams: 0, forward_mm: 5, starboard_mm: 7 },
    Item { name: "bead", grams: -1, forward_mm: 11, starboard_mm: 13 },
  ],
  attachments: [
    Attachment { name: "bracket", from: hull, to: 1 },
    Attachment { name: "tape", from: 2, to: 1 },
    Attachment { name: "thread", from: 2, to: 3 },
  ],
  releases: [Release { name: "burn", opens: [0] }, Release { name: "cutter", opens: [0] }],
}

fn report(releases: [Size], lift: review.RequiredLift = 1) -> Report {
  of(Proposal { rig: craft, plan: Plan { releases, sheds: [] }, required_lift_grams: lift })
}

test "an item of exactly 0 grams falls, and isn't a lost float" {
  first = report([0]).steps[0]
  expect first.falls == ["frame", "tag", "bead"] and first.floats_lost == ["bead"]
}

test "of two releases that free the same item, the first drops it and neither is missed" {
  both = report([1, 0])
  expect both.steps.map(shown => (shown.release, shown.falls.size)) == [("cutter", 3), ("burn", 0)]
  expect both.failures.all(shown => shown.stays.is_empty())
}

test "a failure keeps its items and their moments, and is survived with exactly the required lift" {
  stuck = report([0], lift: 40).failures[0]
  expect stuck.survives and stuck.stays == ["frame", "tag", "bead"]
  expect stuck.load.value is Load { lift_grams: 40, pitch_gram_mm: 111, roll_gram_mm: -196, .. }
  expect not report([0], lift: 41).failures[0].survives
}

test "an item that's still held has its chain from the hull outward, and an objection" {
  plan = Plan { releases: [], sheds: [3, 1] }
  shown = of(Proposal { rig: craft, plan, required_lift_grams: 41 })
  expect shown.still_held == [
    Held { item: "bead", chain: ["bracket", "tape", "thread"] },
    Held { item: "frame", chain: ["bracket"] },
  ]
  expect shown.objections == [
    NamedObjection { code: "not_shed", item: "bead" },
    NamedObjection { code: "not_shed", item: "frame" },
    NamedObjection { code: "too_little_lift" },
  ]
}
