// Why the checks in `fewest` are enough: its cut frees what's snagged, and no cut is shorter than a
// flow.
part of cuts

// ## What a cut parts from the hull is free

// The hull doesn't fall, and only the cut leads from what falls to what doesn't.
spec fn parts(rig: Rig, fired: [Size], cut: [Size], falls: [Bool]) -> Bool {
  falls.size >= rig.items.size and not falls[hull] and every at, link in rig.attachments {
    rig.is_opened(fired, at) or cut.has(at) or falls[link.from] == falls[link.to]
  }
}

proof fn nothing_that_falls_is_held(rig: Rig, fired: [Size], cut: [Size], falls: [Bool]) {
  require parts(rig, fired, cut, falls)
  claim every item in 0..rig.items.size {
    if falls[item] { not is_held(rig, fired, cut, item) }
  }

  prove every item in 0..rig.items.size {
    every route: Route { not (falls[item] and route.holds(rig, fired, cut, item)) }
  } by {
    chain_is_cut(rig, fired, cut, falls, route.chain, item)
  }
}

proof fn chain_is_cut(
  rig: Rig,
  fired: [Size],
  cut: [Size],
  falls: [Bool],
  chain: [Size],
  item: Int,
) {
  require parts(rig, fired, cut, falls), 0 <= item < rig.items.size
  claim if falls[item] and rig.is_chain_to(fired, chain, item) {
    any link in chain { cut.has(link) }
  }

  if chain.last() is some(last) and last < rig.attachments.size {
    chain_is_cut(rig, fired, cut, falls, chain[..chain.size - 1], rig.attachments[last].from)
    chain_is_cut(rig, fired, cut, falls, chain[..chain.size - 1], rig.attachments[last].to)
  }
}

// ## No cut is shorter than a flow

// All that the hull gains has come into the items that are still held, and so through the cut.
proof fn no_cut_is_less_than_a_flow(
  rig: Rig,
  fired: [Size],
  cut: [Size],
  snagged: [Size],
  carried: [Int],
) {
  require frees(rig, fired, cut, snagged), carried.size == rig.attachments.size
  require every at, units in carried {
    -1 <= units <= 1 and (units == 0 or not rig.is_opened(fired, at))
  }

  require every item in 1..rig.items.size { snagged.has(item) or gain(rig, carried, item) == 0 }
  claim gain(rig, carried, hull) <= cut.size

  prove Route { chain: [] }.holds(rig, fired, cut, hull)
  prove every at in 0..carried.size {
    across(rig, fired, cut, carried, at) <= Int(cut.has(at))
  } by {
    both_ends_are_held(rig, fired, cut, at)
  }

  items = range_list(0, rig.items.size)
  sum_differs_at(
    items,
    hull,
    item => if is_held(rig, fired, cut, item) { gain(rig, carried, item) } else { 0 },
    _ => 0,
  )
  gains_come_across(rig, fired, cut, carried)
  few_are_in(cut, carried.size)
}

proof fn both_ends_are_held(rig: Rig, fired: [Size], cut: [Size], at: Size) {
  require at < rig.attachments.size
  claim rig.is_opened(fired, at)
    or cut.has(at)
    or is_held(rig, fired, cut, rig.attachments[at].from)
      == is_held(rig, fired, cut, rig.attachments[at].to)

  link = rig.attachments[at]
  if not rig.is_opened(fired, at) and not cut.has(at) {
    prove every route: Route {
      if route.holds(rig, fired, cut, link.from) or route.holds(rig, fired, cut, link.to) {
        is_held(rig, fired, cut, link.from) and is_held(rig, fired, cut, link.to)
      }
    } by {
      longer = Route { chain: route.chain + [at] }
      prove longer.chain[..route.chain.size] == route.chain
      prove if route.holds(rig, fired, cut, link.from) { longer.holds(rig, fired, cut, link.to) }
      prove if route.holds(rig, fired, cut, link.to) { longer.holds(rig, fired, cut, link.from) }
    }
  }
}

// What an attachment brings to the items that are held, taken together.
spec fn across(rig: Rig, fired: [Size], cut: [Size], carried: [Int], attachment: Int) -> Int {
  if not 0 <= attachment < min(rig.attachments.size, carried.size) { return 0 }
  (link, units) = (rig.attachments[attachment], carried[attachment])
  (if is_held(rig, fired, cut, link.to) { units } else { 0 })
    - (if is_held(rig, fired, cut, link.from) { units } else { 0 })
}

proof fn gains_come_across(rig: Rig, fired: [Size], cut: [Size], carried: [Int]) {
  require carried.size == rig.attachments.size
  claim range_list(0, rig.items.size)
      .sum(item => if is_held(rig, fired, cut, item) { gain(rig, carried, item) } else { 0 })
    == range_list(0, carried.size).sum(at => across(rig, fired, cut, carried, at))

  items = range_list(0, rig.items.size)
  prove every at in 0..carried.size {
    across(rig, fired, cut, carried, at) == items.sum(item => if is_held(rig, fired, cut, item) {
      brought(rig, carried, at, item)
    } else {
      0
    })
  } by {
    both_ends_count(rig, fired, cut, carried, at, rig.items.size)
  }

  sum_by_rows_or_columns(
    items,
    range_list(0, carried.size),
    (item, at) => if is_held(rig, fired, cut, item) { brought(rig, carried, at, item) } else { 0 },
    item => if is_held(rig, fired, cut, item) { gain(rig, carried, item) } else { 0 },
    at => across(rig, fired, cut, carried, at),
  )
}

// Of the first `n` items, an attachment only brings anything to its own two ends.
proof fn both_ends_count(rig: Rig, fired: [Size], cut: [Size], carried: [Int], at: Int, n: Size) {
  require carried.size == rig.attachments.size, 0 <= at < carried.size

  spec link = rig.attachments[at]
  claim range_list(0, n)
      .sum(item => if is_held(rig, fired, cut, item) { brought(rig, carried, at, item) } else { 0 })
    == (if link.to < n and is_held(rig, fired, cut, link.to) { carried[at] } else { 0 })
      - (if link.from < n and is_held(rig, fired, cut, link.from) { carried[at] } else { 0 })

  if n > 0 { both_ends_count(rig, fired, cut, carried, at, n - 1) }
}

proof fn few_are_in(cut: [Size], n: Size) {
  claim range_list(0, n).sum(at => Int(cut.has(at))) <= cut.size

  pigeonhole(range_list(0, n).filter(at => cut.has(at)), at => at, cut.map(at => Int(at)))
}
