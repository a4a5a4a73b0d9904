// Finds the fewest attachments that still have to be opened to free what's snagged. That's a
// minimum cut: if each attachment can carry one unit, it's as large as the greatest flow from the
// snagged items to the hull. src/cuts_proof.stet proves that no cut is shorter than a flow, and
// src/cuts_left.stet works out what's left after a cut.
part cuts_left, cuts_proof

import graph { Flow, Network }
import ./rig { Rig, hull }

// The attachments come in the rig's order. This drops just the items that more could still flow to.
// Every shortest list drops those, so no other drops as few.
pub fn fewest(rig: Rig, fired: [Size], snagged: [Size]) -> List<Size> {
  require every release in fired { release < rig.releases.size }
  require every item in snagged { item != hull and item < rig.items.size }
  claim is_fewest(rig, fired, result, snagged)
  claim every link in result {
    link < rig.attachments.size and not rig.is_opened(fired, link)
  }

  if snagged.is_empty() { return [] }
  is_open = rig.open_flags(fired)
  flow = greatest_flow(rig, is_open, snagged)
  falls = flow.is_source_side

  var cut = List<Size>()
  for attachment, link in rig.attachments {
    if not is_open[attachment] and falls[link.from] != falls[link.to] { cut.push(attachment) }
  }

  // The library's flow isn't proved, so it's checked.
  carried = List.filled_by(rig.attachments.size, n => {
    Int(flow.edge_flows[2 * n]) - Int(flow.edge_flows[2 * n + 1])
  })

  if falls[hull] or not snagged.all(item => falls[item]) {
    panic("a cut parts a snag from the hull")
  }

  if amount(rig, is_open, snagged, carried) != some(Int(cut.size)) {
    panic("a cut is as large as its flow")
  }

  proof nothing_that_falls_is_held(rig, fired, cut, falls)
  prove every other: [Size] {
    if frees(rig, fired, other, snagged) { cut.size <= other.size }
  } by {
    no_cut_is_less_than_a_flow(rig, fired, other, snagged, carried)
  }

  cut
}

// Attachment n is edge 2n one way, and edge 2n + 1 the other. The flow starts at one more node,
// whose edges to the snagged items can carry more than all of the attachments.
fn greatest_flow(rig: Rig, is_open: [Bool], snagged: [Size]) -> Flow {
  seabed = rig.items.size
  var edges = List<(Int, Int)>(), capacities = List<u32>()
  for attachment, link in rig.attachments {
    edges.extend([(link.from, link.to), (link.to, link.from)])
    capacities.grow_by(2, if is_open[attachment] { 0 } else { 1 })
  }

  for item in snagged {
    edges.push((seabed, item))
    capacities.push(u32(rig.attachments.size + 1))
  }

  network = Network.from_edges(seabed + 1, edges) else panic("each edge ends at an item of the rig")
  network.max_flow(seabed, hull, capacities)
}

// ## What "fewest" means

// A chain of any length, so that a proof can always add a link.
spec data Route { chain: List<Size> }

spec fn Route.holds(self, rig: Rig, fired: [Size], cut: [Size], item: Int) -> Bool {
  rig.is_chain_to(fired, @chain, item) and every link in @chain { not cut.has(link) }
}

// A chain still holds the item when the attachments of `cut` have been opened as well.
pub spec fn is_held(rig: Rig, fired: [Size], cut: [Size], item: Int) -> Bool {
  any route: Route { route.holds(rig, fired, cut, item) }
}

spec fn frees(rig: Rig, fired: [Size], cut: [Size], snagged: [Size]) -> Bool {
  every item in snagged { not is_held(rig, fired, cut, item) }
}

pub spec fn is_fewest(rig: Rig, fired: [Size], cut: [Size], snagged: [Size]) -> Bool {
  frees(rig, fired, cut, snagged) and every other: [Size] {
    if frees(rig, fired, other, snagged) { cut.size <= other.size }
  }
}

// ## Checking the flow
// `carried` has what flows through each attachment toward its `to` end, which may be negative.

spec fn brought(rig: Rig, carried: [Int], attachment: Int, item: Int) -> Int {
  if not 0 <= attachment < min(rig.attachments.size, carried.size) { return 0 }
  (link, units) = (rig.attachments[attachment], carried[attachment])
  (if link.to == item { units } else { 0 }) - (if link.from == item { units } else { 0 })
}

spec fn gain(rig: Rig, carried: [Int], item: Int) -> Int {
  range_list(0, carried.size).sum(attachment => brought(rig, carried, attachment, item))
}

// Returns how much reaches the hull. Returns none if an attachment carries more than it can, or if
// an item that isn't snagged doesn't pass on just what it gets.
fn amount(rig: Rig, is_open: [Bool], snagged: [Size], carried: [Int]) -> Int? {
  require is_open.size == rig.attachments.size == carried.size
  claim if result is some(total) {
    total == gain(rig, carried, hull)
      and every at, units in carried { -1 <= units <= 1 and (units == 0 or not is_open[at]) }
      and every item in 1..rig.items.size { snagged.has(item) or gain(rig, carried, item) == 0 }
  }

  var gains = List.filled(rig.items.size, 0)
  for attachment, link in rig.attachments {
    invariant gains.size == rig.items.size and every item in 0..gains.size {
      gains[item] == range_list(0, attachment).sum(at => brought(rig, carried, at, item))
    }

    units = carried[attachment]
    if units.abs() > if is_open[attachment] { 0 } else { 1 } { return none }
    gains[link.to] += units
    gains[link.from] -= units
  }

  for item in 1..rig.items.size {
    if gains[item] != 0 and not snagged.has(item) { return none }
  }

  gains[hull]
}
