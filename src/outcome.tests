import ./rig { Attachment, Item, Release, hull }

// Release 0 frees the frame, which carries a float, and release 1 frees the ballast.
const craft = Rig {
  items: [
    Item { name: "hull", grams: -20_000, forward_mm: 0, starboard_mm: 0 },
    Item { name: "frame", grams: 3_000, forward_mm: 1_000, starboard_mm: 0 },
    Item { name: "float", grams: -8_000, forward_mm: 1_500, starboard_mm: -200 },
    Item { name: "ballast", grams: 30_001, forward_mm: -100, starboard_mm: 50 },
  ],
  attachments: [
    Attachment { name: "bracket", from: hull, to: 1 },
    Attachment { name: "line", from: 2, to: 1 },
    Attachment { name: "hook", from: 3, to: hull },
  ],
  releases: [Release { name: "frame", opens: [0] }, Release { name: "ballast", opens: [2] }],
}

expect after(craft, []) is Outcome { kept_grams: 5_001, dropped_grams: 0, .. }
expect after(craft, []) is Outcome { pitch_gram_mm: -12_000_100, roll_gram_mm: 3_100_050, .. }
expect after(craft, [1]) is Outcome { pitch_gram_mm: -9_000_000, roll_gram_mm: 1_600_000, .. }

test "a float is lost with what it's tied to, and takes its lift with it" {
  expect after(craft, [1]).lift_grams() == 25_000
  both = after(craft, [1, 0])
  expect not both.keeps(2) and both.lift_grams() == 20_000 and both.dropped_grams == 25_001
}
