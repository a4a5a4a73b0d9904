// Returns a rig of `size` items, in which release n opens attachment n.
pub fn linked(size: Size, links: [(Size, Size)]) -> Rig {
  Rig {
    items: List.filled(size, Item { name: "item", grams: 1, forward_mm: 0, starboard_mm: 0 }),
    attachments: links.map(((from, to)) => Attachment { name: "line", from, to }),
    releases: List.filled_by(links.size, n => Release { name: "release", opens: [n] }),
  }
}

fn held(rig: Rig, fired: [Size]) -> List<Bool> { rig.chains(fired).map(chain => chain is not none) }

test "a forgotten cable keeps a released basket, and its chain names the cable" {
  (bracket, arm_mount, cable) = (0, 1, 2)
  rig = linked(3, [(hull, 1), (hull, 2), (1, 2)])
  expect rig.chains([])[1] == some([bracket])
  expect rig.chains([bracket])[1] == some([arm_mount, cable])
  expect held(rig, [bracket, cable]) == [true, false, true]
}

test "items that only hold each other fall together" {
  rig = linked(4, [(hull, 1), (1, 2), (2, 3), (3, 1)])
  expect held(rig, [0]) == [true, false, false, false]
}

test "either of two releases opens an attachment, and one release may open several" {
  releases: List<Release> = [
    Release { name: "burn", opens: [0] },
    Release { name: "cutter", opens: [0, 1] },
  ]
  rig = Rig { ..linked(3, [(hull, 1), (2, hull)]), releases }
  expect held(rig, [0]) == [true, false, true]
  expect held(rig, [1]) == [true, false, false]
}

test "the hull stays, and an item that was never attached doesn't" {
  expect held(linked(2, []), []) == [true, false]
}
