// A rig is what's aboard for one dive, and what holds it there. This module follows its attachments
// to find what's still joined to the hull. The parts refer to each other by their positions.

// A weight in water, of up to 100 tonnes either way. A float's is negative.
pub type Grams = Int where -100_000_000 <= it <= 100_000_000

// A distance from the craft's reference point, of up to 50 m either way.
pub type Millimeters = Int where -50_000 <= it <= 50_000

pub data Item { name: Text, grams: Grams, forward_mm: Millimeters, starboard_mm: Millimeters }

// A bracket, a line or a cable between two items. It holds in both directions.
pub data Attachment { name: Text, from: Size, to: Size }

// Several releases may open the same attachment, and then any one of them is enough.
pub data Release { name: Text, opens: List<Size> }

// The hull is the first item.
pub const hull = 0

pub data Rig { items: List<Item>, attachments: List<Attachment>, releases: List<Release> }
  where items.size > 0,
    every attachment in attachments { attachment.from < items.size and attachment.to < items.size },
    every release in releases {
      every opened in release.opens { opened < attachments.size }
    }

// Attachments that lead from the hull to an item, in that order.
pub type Chain = List<Size>

// ## What "joined to the hull" means

pub spec fn Rig.is_opened(self, fired: [Size], attachment: Int) -> Bool {
  any release in fired {
    release < @releases.size and any opened in @releases[release].opens { opened == attachment }
  }
}

pub spec fn Rig.is_chain_to(self, fired: [Size], chain: [Size], item: Int) -> Bool {
  last = chain.last() else return item == hull
  if last >= @attachments.size or @is_opened(fired, last) { return false }
  (link, rest) = (@attachments[last], chain[..chain.size - 1])
  (link.to == item and @is_chain_to(fired, rest, link.from))
    or (link.from == item and @is_chain_to(fired, rest, link.to))
}

pub spec fn Rig.is_joined(self, fired: [Size], item: Int) -> Bool {
  any chain: [Size] { @is_chain_to(fired, chain, item) }
}

// ## Finding it

// Returns, for each item, a chain that still holds it once the releases in `fired` have opened, or
// none if it falls. The search is breadth first, so each chain is a shortest one.
pub fn Rig.chains(self, fired: [Size]) -> List<Chain?> {
  require every release in fired { release < @releases.size }
  claim result.size == @items.size
  claim every item in 0..@items.size { (result[item] is not none) == @is_joined(fired, item) }
  claim every item in 0..@items.size {
    if result[item] is some(chain) { @is_chain_to(fired, chain, item) }
  }

  // This follows from the claims above, but only by a long search. `outcome.after` passes it on.
  claim @is_closed(fired, result)

  holding = @holding_attachments(fired)
  var chains = List<Chain?>.filled(@items.size, none), queue: List<Size> = [hull], done = 0
  chains[hull] = Chain()
  while done < queue.size {
    invariant 0 <= done <= queue.size and @is_search(fired, chains, queue)
    invariant every at in 0..done { @are_found(chains, holding[queue[at]]) }

    item = queue[done]
    chain = copy chains[item] else panic("an item is queued only once it has a chain")
    for next, attachment in holding[item] {
      invariant done < queue.size and queue[done] == item and @is_search(fired, chains, queue)
      invariant every at in 0..done { @are_found(chains, holding[queue[at]]) }
      invariant @are_found(chains, holding[item][..next])

      link = @attachments[attachment]
      other = if link.from == item { link.to } else { link.from }
      if chains[other] is none {
        chains[other] = chain + [attachment]
        queue.push(other)
      }
    }

    done += 1
  }

  proof @nothing_is_missed(fired, chains)
  chains
}

// Returns, for each item, the attachments on it that haven't been opened.
fn Rig.holding_attachments(self, fired: [Size]) -> List<List<Size>> {
  require every release in fired { release < @releases.size }
  claim result.size == @items.size
  claim every item in 0..result.size {
    every attachment in result[item] { @holds_item(fired, attachment, item) }
  }

  claim every attachment, link in @attachments {
    @is_opened(fired, attachment)
      or (result[link.from].has(attachment) and result[link.to].has(attachment))
  }

  is_open = @open_flags(fired)
  var holding = List.filled(@items.size, List<Size>())
  for attachment, link in @attachments {
    if is_open[attachment] { continue }
    holding[link.from].push(attachment)
    holding[link.to].push(attachment)
  }

  holding
}

pub fn Rig.open_flags(self, fired: [Size]) -> List<Bool> {
  require every release in fired { release < @releases.size }
  claim result.size == @attachments.size
  claim every attachment in 0..result.size { result[attachment] == @is_opened(fired, attachment) }

  var is_open = List.filled(@attachments.size, false)
  for release in fired {
    for attachment in @releases[release].opens { is_open[attachment] = true }
  }

  is_open
}

// ## Why the search is right

spec fn Rig.holds_item(self, fired: [Size], attachment: Size, item: Int) -> Bool {
  attachment < @attachments.size
    and not @is_opened(fired, attachment)
    and (@attachments[attachment].from == item or @attachments[attachment].to == item)
}

// Each chain that has been found is a real one, and the queue lists the items that have one.
spec fn Rig.is_search(self, fired: [Size], chains: [Chain?], queue: [Size]) -> Bool {
  chains.size == @items.size
    and chains[hull] is not none
    and every item in queue { item < chains.size and chains[item] is not none }
    and every item in 0..chains.size {
      if chains[item] is some(chain) { queue.has(item) and @is_chain_to(fired, chain, item) }
    }
}

spec fn Rig.are_found(self, chains: [Chain?], attachments: [Size]) -> Bool {
  chains.size == @items.size and every attachment in attachments {
    attachment < @attachments.size
      and chains[@attachments[attachment].from] is not none
      and chains[@attachments[attachment].to] is not none
  }
}

// The hull has been found, and no attachment that still holds leads out of what has been found.
spec fn Rig.is_closed(self, fired: [Size], chains: [Chain?]) -> Bool {
  chains.size == @items.size
    and chains[hull] is not none
    and every attachment, link in @attachments {
      @is_opened(fired, attachment) or (chains[link.from] is none) == (chains[link.to] is none)
    }
}

proof fn Rig.chain_ends_inside(self, fired: [Size], chains: [Chain?], chain: [Size], item: Int) {
  require @is_closed(fired, chains), 0 <= item < chains.size
  claim if @is_chain_to(fired, chain, item) { chains[item] is not none }

  if chain.last() is some(last) and last < @attachments.size {
    @chain_ends_inside(fired, chains, chain[..chain.size - 1], @attachments[last].from)
    @chain_ends_inside(fired, chains, chain[..chain.size - 1], @attachments[last].to)
  }
}

proof fn Rig.nothing_is_missed(self, fired: [Size], chains: [Chain?]) {
  require @is_closed(fired, chains)
  claim every item in 0..chains.size {
    if @is_joined(fired, item) { chains[item] is not none }
  }

  prove every item in 0..chains.size {
    every chain: [Size] {
      if @is_chain_to(fired, chain, item) { chains[item] is not none }
    }
  } by {
    @chain_ends_inside(fired, chains, chain, item)
  }
}

// ## What has fallen never comes back

pub proof fn Rig.firing_more_joins_nothing(self, fewer: [Size], more: [Size]) {
  require every release in fewer { more.has(release) }
  claim every item in 0..@items.size {
    if @is_joined(more, item) { @is_joined(fewer, item) }
  }

  prove every item in 0..@items.size {
    every chain: [Size] {
      if @is_chain_to(more, chain, item) { @is_chain_to(fewer, chain, item) }
    }
  } by {
    @chain_held_before(fewer, more, chain, item)
  }
}

proof fn Rig.chain_held_before(self, fewer: [Size], more: [Size], chain: [Size], item: Int) {
  require every release in fewer { more.has(release) }
  claim if @is_chain_to(more, chain, item) { @is_chain_to(fewer, chain, item) }

  if chain.last() is some(last) and last < @attachments.size {
    @chain_held_before(fewer, more, chain[..chain.size - 1], @attachments[last].from)
    @chain_held_before(fewer, more, chain[..chain.size - 1], @attachments[last].to)
  }
}
