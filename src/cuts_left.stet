// What's left aboard once a cut is opened, as well as the releases that have fired.
part of cuts

import ./outcome { Outcome }
import ./rig { Release }

// Cutting is like firing one more release.
pub fn left_by(rig: Rig, fired: [Size], cut: [Size]) -> Outcome {
  require every release in fired { release < rig.releases.size }
  require every link in cut { link < rig.attachments.size }
  claim result.is_kept.size == rig.items.size
  claim every item in 0..rig.items.size { result.is_kept[item] == is_held(rig, fired, cut, item) }
  claim result.kept_grams == held_grams(rig, fired, cut)
  claim result.kept_grams + result.dropped_grams == rig.items.sum(item => item.grams)
  claim result.pitch_gram_mm == held_pitch(rig, fired, cut)
  claim result.roll_gram_mm == held_roll(rig, fired, cut)

  with_knife = Rig { ..rig, releases: rig.releases + [Release { name: "knife", opens: cut }] }
  all_fired = fired + [rig.releases.size]
  left = outcome.after(with_knife, all_fired)

  proof nothing_that_falls_is_held(rig, fired, cut, left.is_kept.map(is_kept => not is_kept))
  prove every item in 0..rig.items.size {
    every chain: [Size] {
      if with_knife.is_chain_to(all_fired, chain, item) {
        Route { chain }.holds(rig, fired, cut, item)
      }
    }
  } by {
    chain_is_not_cut(rig, fired, cut, with_knife, all_fired, chain, item)
  }

  left
}

spec fn held_weight(rig: Rig, fired: [Size], cut: [Size], item: Int) -> Int {
  if 0 <= item < rig.items.size and is_held(rig, fired, cut, item) {
    rig.items[item].grams
  } else {
    0
  }
}

// The weight of just those items that a chain still holds, and their moments.
pub spec fn held_grams(rig: Rig, fired: [Size], cut: [Size]) -> Int {
  range_list(0, rig.items.size).sum(at => held_weight(rig, fired, cut, at))
}

pub spec fn held_pitch(rig: Rig, fired: [Size], cut: [Size]) -> Int {
  range_list(0, rig.items.size)
    .sum(at => held_weight(rig, fired, cut, at) * rig.items[at].forward_mm)
}

pub spec fn held_roll(rig: Rig, fired: [Size], cut: [Size]) -> Int {
  range_list(0, rig.items.size)
    .sum(at => held_weight(rig, fired, cut, at) * rig.items[at].starboard_mm)
}

proof fn chain_is_not_cut(
  rig: Rig,
  fired: [Size],
  cut: [Size],
  with_knife: Rig,
  all_fired: [Size],
  chain: [Size],
  item: Int,
) {
  require with_knife.attachments == rig.attachments
  require every link in 0..rig.attachments.size {
    with_knife.is_opened(all_fired, link) == (rig.is_opened(fired, link) or cut.has(link))
  }

  claim if with_knife.is_chain_to(all_fired, chain, item) {
    rig.is_chain_to(fired, chain, item) and every link in chain { not cut.has(link) }
  }

  if chain.last() is some(last) and last < rig.attachments.size {
    (link, rest) = (rig.attachments[last], chain[..chain.size - 1])
    chain_is_not_cut(rig, fired, cut, with_knife, all_fired, rest, link.from)
    chain_is_not_cut(rig, fired, cut, with_knife, all_fired, rest, link.to)
  }
}
