// Finds the fewest attachments that still have to be opened to free what's snagged. That's a
// minimum cut: if each attachment can carry one unit, it's as large as the greatest flow from the
// snagged items to the hull.
import graph { Flow, Network }
import ./rig { Rig, hull }

// The attachments come in the rig's order. Of the shortest lists, this one drops the fewest items,
// since it only parts from the hull those that more could still flow to, and any of them has to.
pub fn fewest(rig: Rig, fired: [Size], snagged: [Size]) -> List<Size> {
  require every release in fired { release < rig.releases.size }
  require every item in snagged { item != hull and item < rig.items.size }

  if snagged.is_empty() { return [] }
  is_open = rig.open_flags(fired)
  falls = greatest_flow(rig, is_open, snagged).is_source_side

  var cut = List<Size>()
  for attachment, link in rig.attachments {
    if not is_open[attachment] and falls[link.from] != falls[link.to] { cut.push(attachment) }
  }

  cut
}

// Attachment n is edge 2n one way, and edge 2n + 1 the other. The flow starts at one more node,
// whose edges to the snagged items can carry more than all of the attachments.
fn greatest_flow(rig: Rig, is_open: [Bool], snagged: [Size]) -> Flow {
  seabed = rig.items.size
  var edges = List<(Int, Int)>(), capacities = List<u32>()
  for attachment, link in rig.attachments {
    edges.extend([(link.from, link.to), (link.to, link.from)])
    capacities.grow_by(2, if is_open[attachment] { 0 } else { 1 })
  }

  for item in snagged {
    edges.push((seabed, item))
    capacities.push(u32(rig.attachments.size + 1))
  }

  network = Network.from_edges(seabed + 1, edges) else panic("each edge ends at an item of the rig")
  network.max_flow(seabed, hull, capacities)
}
