// Finds the fewest attachments that still have to be opened to free what's snagged, and what's left
// once they are. That's a minimum cut: if each attachment can carry one unit, it's as large as the
// greatest flow from the snagged items to the hull.
import graph { Flow, Network }
import ./outcome { Outcome }
import ./rig { Release, Rig, hull }

// A chain of any length, so that a proof can always add a link.
spec data Route { chain: List<Size> }

spec fn Route.holds(self, rig: Rig, fired: [Size], cut: [Size], item: Int) -> Bool {
  rig.is_chain_to(fired, @chain, item) and every link in @chain { not cut.has(link) }
}

// A chain still holds the item when the attachments of `cut` have been opened as well.
pub spec fn is_held(rig: Rig, fired: [Size], cut: [Size], item: Int) -> Bool {
  any route: Route { route.holds(rig, fired, cut, item) }
}

spec fn frees(rig: Rig, fired: [Size], cut: [Size], snagged: [Size]) -> Bool {
  every item in snagged { not is_held(rig, fired, cut, item) }
}

pub spec fn is_fewest(rig: Rig, fired: [Size], cut: [Size], snagged: [Size]) -> Bool {
  frees(rig, fired, cut, snagged) and every other: [Size] {
    if frees(rig, fired, other, snagged) { cut.size <= other.size }
  }
}

// ## What it leaves

spec fn held_weight(rig: Rig, fired: [Size], cut: [Size], item: Int) -> Int {
  if 0 <= item < rig.items.size and is_held(rig, fired, cut, item) {
    rig.items[item].grams
  } else {
    0
  }
}

// The weight of just those items that a chain still holds, and their moments.
pub spec fn held_grams(rig: Rig, fired: [Size], cut: [Size]) -> Int {
  range_list(0, rig.items.size).sum(at => held_weight(rig, fired, cut, at))
}

pub spec fn held_pitch(rig: Rig, fired: [Size], cut: [Size]) -> Int {
  range_list(0, rig.items.size)
    .sum(at => held_weight(rig, fired, cut, at) * rig.items[at].forward_mm)
}

pub spec fn held_roll(rig: Rig, fired: [Size], cut: [Size]) -> Int {
  range_list(0, rig.items.size)
    .sum(at => held_weight(rig, fired, cut, at) * rig.items[at].starboard_mm)
}

// Cutting is like firing one more release.
pub fn left_by(rig: Rig, fired: [Size], cut: [Size]) -> Outcome {
  require every release in fired { release < rig.releases.size }
  require every link in cut { link < rig.attachments.size }
  claim result.is_kept.size == rig.items.size
  claim every item in 0..rig.items.size { result.is_kept[item] == is_held(rig, fired, cut, item) }
  claim result.kept_grams == held_grams(rig, fired, cut)
  claim result.kept_grams + result.dropped_grams == rig.items.sum(item => item.grams)
  claim result.pitch_gram_mm == held_pitch(rig, fired, cut)
  claim result.roll_gram_mm == held_roll(rig, fired, cut)

  with_knife = Rig { ..rig, releases: rig.releases + [Release { name: "knife", opens: cut }] }
  all_fired = fired + [rig.releases.size]
  left = outcome.after(with_knife, all_fired)

  proof nothing_that_falls_is_held(rig, fired, cut, left.is_kept.map(is_kept => not is_kept))
  prove every item in 0..rig.items.size {
    every chain: [Size] {
      if with_knife.is_chain_to(all_fired, chain, item) {
        Route { chain }.holds(rig, fired, cut, item)
      }
    }
  } by {
    chain_is_not_cut(rig, fired, cut, with_knife, all_fired, chain, item)
  }

  left
}

proof fn chain_is_not_cut(
  rig: Rig,
  fired: [Size],
  cut: [Size],
  with_knife: Rig,
  all_fired: [Size],
  chain: [Size],
  item: Int,
) {
  require with_knife.attachments == rig.attachments
  require every link in 0..rig.attachments.size {
    with_knife.is_opened(all_fired, link) == (rig.is_opened(fired, link) or is_in(cut, link))
  }

  claim if with_knife.is_chain_to(all_fired, chain, item) {
    rig.is_chain_to(fired, chain, item) and every link in chain { not cut.has(link) }
  }

  if chain.last() is some(last) and last < rig.attachments.size {
    (link, rest) = (rig.attachments[last], chain[..chain.size - 1])
    chain_is_not_cut(rig, fired, cut, with_knife, all_fired, rest, link.from)
    chain_is_not_cut(rig, fired, cut, with_knife, all_fired, rest, link.to)
  }
}

// ## Finding it

// The attachments come in the rig's order. This drops just the items that more could still flow to.
// Every shortest list drops those, so no other drops as few.
pub fn fewest(rig: Rig, fired: [Size], snagged: [Size]) -> List<Size> {
  require every release in fired { release < rig.releases.size }
  require every item in snagged { item != hull and item < rig.items.size }
  claim is_fewest(rig, fired, result, snagged)
  claim every link in result {
    link < rig.attachments.size and not rig.is_opened(fired, link)
  }

  if snagged.is_empty() { return [] }
  is_open = rig.open_flags(fired)
  flow = greatest_flow(rig, is_open, snagged)
  falls = flow.is_source_side

  var cut = List<Size>()
  for attachment, link in rig.attachments {
    if not is_open[attachment] and falls[link.from] != falls[link.to] { cut.push(attachment) }
  }

  // The library's flow isn't proved, so it's checked.
  carried = List.filled_by(rig.attachments.size, n => {
    Int(flow.edge_flows[2 * n]) - Int(flow.edge_flows[2 * n + 1])
  })

  if falls[hull] or not snagged.all(item => falls[item]) {
    panic("a cut parts a snag from the hull")
  }

  if amount(rig, is_open, snagged, carried) != some(Int(cut.size)) {
    panic("a cut is as large as its flow")
  }

  proof nothing_that_falls_is_held(rig, fired, cut, falls)
  prove every other: [Size] {
    if frees(rig, fired, other, snagged) { cut.size <= other.size }
  } by {
    no_cut_is_less_than_a_flow(rig, fired, other, snagged, carried)
  }

  cut
}

// Attachment n is edge 2n one way, and edge 2n + 1 the other. The flow starts at one more node,
// whose edges to the snagged items can carry more than all of the attachments.
fn greatest_flow(rig: Rig, is_open: [Bool], snagged: [Size]) -> Flow {
  seabed = rig.items.size
  var edges = List<(Int, Int)>(), capacities = List<u32>()
  for attachment, link in rig.attachments {
    edges.extend([(link.from, link.to), (link.to, link.from)])
    capacities.grow_by(2, if is_open[attachment] { 0 } else { 1 })
  }

  for item in snagged {
    edges.push((seabed, item))
    capacities.push(u32(rig.attachments.size + 1))
  }

  network = Network.from_edges(seabed + 1, edges) else panic("each edge ends at an item of the rig")
  network.max_flow(seabed, hull, capacities)
}

// ## Checking it
// `carried` has what flows through each attachment toward its `to` end, which may be negative.

spec fn brought(rig: Rig, carried: [Int], attachment: Int, item: Int) -> Int {
  if not 0 <= attachment < min(rig.attachments.size, carried.size) { return 0 }
  (link, units) = (rig.attachments[attachment], carried[attachment])
  (if link.to == item { units } else { 0 }) - (if link.from == item { units } else { 0 })
}

spec fn gain(rig: Rig, carried: [Int], item: Int) -> Int {
  range_list(0, carried.size).sum(attachment => brought(rig, carried, attachment, item))
}

// Returns how much reaches the hull. Returns none if an attachment carries more than it can, or if
// an item that isn't snagged doesn't pass on just what it gets.
fn amount(rig: Rig, is_open: [Bool], snagged: [Size], carried: [Int]) -> Int? {
  require is_open.size == rig.attachments.size == carried.size
  claim if result is some(total) {
    total == gain(rig, carried, hull)
      and every at, units in carried { -1 <= units <= 1 and (units == 0 or not is_open[at]) }
      and every item in 1..rig.items.size { snagged.has(item) or gain(rig, carried, item) == 0 }
  }

  var gains = List.filled(rig.items.size, 0)
  for attachment, link in rig.attachments {
    invariant gains.size == rig.items.size and every item in 0..gains.size {
      gains[item] == range_list(0, attachment).sum(at => brought(rig, carried, at, item))
    }

    units = carried[attachment]
    if units.abs() > if is_open[attachment] { 0 } else { 1 } { return none }
    gains[link.to] += units
    gains[link.from] -= units
  }

  for item in 1..rig.items.size {
    if gains[item] != 0 and not snagged.has(item) { return none }
  }

  gains[hull]
}

// ## Why that's enough

// The hull doesn't fall, and only the cut leads from what falls to what doesn't.
spec fn parts(rig: Rig, fired: [Size], cut: [Size], falls: [Bool]) -> Bool {
  falls.size >= rig.items.size and not falls[hull] and every at, link in rig.attachments {
    rig.is_opened(fired, at) or cut.has(at) or falls[link.from] == falls[link.to]
  }
}

proof fn nothing_that_falls_is_held(rig: Rig, fired: [Size], cut: [Size], falls: [Bool]) {
  require parts(rig, fired, cut, falls)
  claim every item in 0..rig.items.size {
    if falls[item] { not is_held(rig, fired, cut, item) }
  }

  prove every item in 0..rig.items.size {
    every route: Route { not (falls[item] and route.holds(rig, fired, cut, item)) }
  } by {
    chain_is_cut(rig, fired, cut, falls, route.chain, item)
  }
}

proof fn chain_is_cut(
  rig: Rig,
  fired: [Size],
  cut: [Size],
  falls: [Bool],
  chain: [Size],
  item: Int,
) {
  require parts(rig, fired, cut, falls), 0 <= item < rig.items.size
  claim if falls[item] and rig.is_chain_to(fired, chain, item) {
    any link in chain { cut.has(link) }
  }

  if chain.last() is some(last) and last < rig.attachments.size {
    chain_is_cut(rig, fired, cut, falls, chain[..chain.size - 1], rig.attachments[last].from)
    chain_is_cut(rig, fired, cut, falls, chain[..chain.size - 1], rig.attachments[last].to)
  }
}

// All that the hull gains has come into the items that are still held, and so through the cut.
proof fn no_cut_is_less_than_a_flow(
  rig: Rig,
  fired: [Size],
  cut: [Size],
  snagged: [Size],
  carried: [Int],
) {
  require frees(rig, fired, cut, snagged), carried.size == rig.attachments.size
  require every at, units in carried {
    -1 <= units <= 1 and (units == 0 or not rig.is_opened(fired, at))
  }

  require every item in 1..rig.items.size { snagged.has(item) or gain(rig, carried, item) == 0 }
  claim gain(rig, carried, hull) <= cut.size

  prove Route { chain: [] }.holds(rig, fired, cut, hull)
  prove every at in 0..carried.size {
    across(rig, fired, cut, carried, at) <= Int(is_in(cut, at))
  } by {
    both_ends_are_held(rig, fired, cut, at)
  }

  items = range_list(0, rig.items.size)
  sum_differs_at(
    items,
    hull,
    item => if is_held(rig, fired, cut, item) { gain(rig, carried, item) } else { 0 },
    _ => 0,
  )
  gains_come_across(rig, fired, cut, carried)
  few_are_in(cut, carried.size)
}

proof fn both_ends_are_held(rig: Rig, fired: [Size], cut: [Size], at: Size) {
  require at < rig.attachments.size
  claim rig.is_opened(fired, at)
    or cut.has(at)
    or is_held(rig, fired, cut, rig.attachments[at].from)
      == is_held(rig, fired, cut, rig.attachments[at].to)

  link = rig.attachments[at]
  if not rig.is_opened(fired, at) and not cut.has(at) {
    prove every route: Route {
      if route.holds(rig, fired, cut, link.from) or route.holds(rig, fired, cut, link.to) {
        is_held(rig, fired, cut, link.from) and is_held(rig, fired, cut, link.to)
      }
    } by {
      longer = Route { chain: route.chain + [at] }
      prove longer.chain[..route.chain.size] == route.chain
      prove if route.holds(rig, fired, cut, link.from) { longer.holds(rig, fired, cut, link.to) }
      prove if route.holds(rig, fired, cut, link.to) { longer.holds(rig, fired, cut, link.from) }
    }
  }
}

// What an attachment brings to the items that are held, taken together.
spec fn across(rig: Rig, fired: [Size], cut: [Size], carried: [Int], attachment: Int) -> Int {
  if not 0 <= attachment < min(rig.attachments.size, carried.size) { return 0 }
  (link, units) = (rig.attachments[attachment], carried[attachment])
  (if is_held(rig, fired, cut, link.to) { units } else { 0 })
    - (if is_held(rig, fired, cut, link.from) { units } else { 0 })
}

proof fn gains_come_across(rig: Rig, fired: [Size], cut: [Size], carried: [Int]) {
  require carried.size == rig.attachments.size
  claim range_list(0, rig.items.size)
      .sum(item => if is_held(rig, fired, cut, item) { gain(rig, carried, item) } else { 0 })
    == range_list(0, carried.size).sum(at => across(rig, fired, cut, carried, at))

  items = range_list(0, rig.items.size)
  prove every at in 0..carried.size {
    across(rig, fired, cut, carried, at) == items.sum(item => if is_held(rig, fired, cut, item) {
      brought(rig, carried, at, item)
    } else {
      0
    })
  } by {
    both_ends_count(rig, fired, cut, carried, at, rig.items.size)
  }

  sum_by_rows_or_columns(
    items,
    range_list(0, carried.size),
    (item, at) => if is_held(rig, fired, cut, item) { brought(rig, carried, at, item) } else { 0 },
    item => if is_held(rig, fired, cut, item) { gain(rig, carried, item) } else { 0 },
    at => across(rig, fired, cut, carried, at),
  )
}

// Of the first `n` items, an attachment only brings anything to its own two ends.
proof fn both_ends_count(rig: Rig, fired: [Size], cut: [Size], carried: [Int], at: Int, n: Size) {
  require carried.size == rig.attachments.size, 0 <= at < carried.size

  spec link = rig.attachments[at]
  claim range_list(0, n)
      .sum(item => if is_held(rig, fired, cut, item) { brought(rig, carried, at, item) } else { 0 })
    == (if link.to < n and is_held(rig, fired, cut, link.to) { carried[at] } else { 0 })
      - (if link.from < n and is_held(rig, fired, cut, link.from) { carried[at] } else { 0 })

  if n > 0 { both_ends_count(rig, fired, cut, carried, at, n - 1) }
}

spec fn is_in(cut: [Size], attachment: Int) -> Bool {
  any link in cut { link == attachment }
}

proof fn few_are_in(cut: [Size], n: Int) {
  require n >= 0
  claim range_list(0, n).sum(at => Int(is_in(cut, at))) <= cut.size

  pigeonhole(range_list(0, n).filter(at => is_in(cut, at)), at => at, cut.map(at => Int(at)))
}
