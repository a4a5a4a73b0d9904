import random
import ./rig { linked }

test "a string is cut next to the snagged item that's nearest the hull" {
  rig = linked(4, [(hull, 1), (2, 1), (2, 3)])
  expect fewest(rig, [], [3]) == [2]
  expect fewest(rig, [], [3, 2]) == [1]
}

test "one bracket is cut sooner than two cables, though more falls with it" {
  rig = linked(3, [(hull, 1), (1, 2), (2, 1)])
  expect fewest(rig, [], [2]) == [0]
  expect fewest(rig, [1], [2]) == [2]
}

test "nothing is cut for an item that has fallen, or was never attached" {
  rig = linked(4, [(hull, 1), (1, 2)])
  expect fewest(rig, [0], [2, 3]) == []
  expect fewest(rig, [], []) == []
}

test "the shortest chain doesn't hide two longer ones that it crosses" {
  // The shortest is 0-1-2-3. The others are 0-1-4-5-3 and 0-6-7-2-3.
  rig = linked(8, [(0, 1), (1, 2), (2, 3), (1, 4), (4, 5), (5, 3), (0, 6), (6, 7), (7, 2)])
  expect fewest(rig, [], [3]) == [2, 5]
}

test "the check refuses a flow that leaks, is too large, or goes through an open attachment" {
  (rig, shut) = (linked(3, [(hull, 1), (2, 1)]), [false, false])
  expect amount(rig, shut, [2], [-1, 1]) == some(1)
  expect amount(rig, shut, [2], [-1, 0]) is none
  expect amount(rig, shut, [2], [-2, 2]) is none
  expect amount(rig, [false, true], [2], [-1, 1]) is none
}

// Tries every set of attachments. Returns each that's shortest and then drops the fewest items.
fn best_of_all(rig: Rig, fired: [Size], snagged: [Size]) -> List<List<Size>> {
  all = List.filled_by(rig.attachments.size, n => Size(n))
  var best = List<List<Size>>(), least = (Int.max_value(), 0)
  for bits in 0..1 << all.size {
    cut = all.filter(n => (bits >> n) & 1 == 1)
    chains = rig.chains(fired + cut)
    if snagged.any(item => chains[item] is not none) { continue }
    cost = (Int(cut.size), Int(chains.count(chain => chain is none)))
    if cost < least { (best, least) = (List<List<Size>>(), cost) }
    if cost == least { best.push(cut) }
  }

  best
}

test "the cut is the one best of all that could be tried" (seed: u16) {
  var rng = random.new(seed), links = List<(Size, Size)>()
  size = 2 + rng.below(6)
  for _ in 0..size + rng.below(4) {
    from = rng.below(size)
    links.push((from, (from + 1 + rng.below(size - 1)) % size))
  }

  rig = linked(size, links)
  fired = List.filled_by(rng.below(3), _ => Size(rng.below(links.size)))
  snagged = List.filled_by(1 + rng.below(3), _ => Size(1 + rng.below(size - 1)))
  expect [fewest(rig, fired, snagged)] == best_of_all(rig, fired, snagged)
}
