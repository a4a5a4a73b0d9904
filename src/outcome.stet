// What's left aboard once some releases have fired, and what that does to buoyancy and balance.
import ./rig { Rig, hull }

pub data Outcome {
  // For each item. A review holds hundreds of outcomes, so the chains themselves aren't kept.
  is_kept: List<Bool>,
  kept_grams: Int,
  dropped_grams: Int,
  // The moments of what's kept about the reference point. They're positive if they press the bow or
  // the starboard side down. A center of gravity would mean little, as the net weight nears zero.
  pitch_gram_mm: Int,
  roll_gram_mm: Int,
}

pub fn Outcome.keeps(self, item: Size) -> Bool { @is_kept[item] }

// The craft rises if this is positive.
pub fn Outcome.lift_grams(self) -> Int { -@kept_grams }

pub spec fn kept_weight(rig: Rig, fired: [Size], item: Int) -> Int {
  if 0 <= item < rig.items.size and rig.is_joined(fired, item) { rig.items[item].grams } else { 0 }
}

// The lift of just those items that a chain still joins to the hull.
pub spec fn lift_after(rig: Rig, fired: [Size]) -> Int {
  -range_list(0, rig.items.size).sum(item => kept_weight(rig, fired, item))
}

pub spec fn pitch_after(rig: Rig, fired: [Size]) -> Int {
  range_list(0, rig.items.size).sum(at => kept_weight(rig, fired, at) * rig.items[at].forward_mm)
}

pub spec fn roll_after(rig: Rig, fired: [Size]) -> Int {
  range_list(0, rig.items.size).sum(at => kept_weight(rig, fired, at) * rig.items[at].starboard_mm)
}

pub spec fn Outcome.follows_from(self, rig: Rig, fired: [Size]) -> Bool {
  @is_kept.size == rig.items.size
    and every item in 0..rig.items.size { @is_kept[item] == rig.is_joined(fired, item) }
    and -@kept_grams == lift_after(rig, fired)
    and @kept_grams + @dropped_grams == rig.items.sum(item => item.grams)
    and @pitch_gram_mm == pitch_after(rig, fired)
    and @roll_gram_mm == roll_after(rig, fired)
}

pub fn after(rig: Rig, fired: [Size]) -> Outcome {
  require every release in fired { release < rig.releases.size }
  claim result.follows_from(rig, fired)

  // The hull is kept, and an attachment that's shut has both of its ends kept or neither. From
  // this, `cuts.left_by` proves that no chain holds what's dropped, without a long search.
  claim result.is_kept[hull] and every at, link in rig.attachments {
    rig.is_opened(fired, at) or result.is_kept[link.from] == result.is_kept[link.to]
  }

  is_kept = rig.chains(fired).map(chain => chain is not none)
  var kept_grams = 0, dropped_grams = 0, pitch_gram_mm = 0, roll_gram_mm = 0
  for at, item in rig.items {
    if not is_kept[at] {
      dropped_grams += item.grams
    } else {
      kept_grams += item.grams
      pitch_gram_mm += item.grams * item.forward_mm
      roll_gram_mm += item.grams * item.starboard_mm
    }
  }

  Outcome { is_kept, kept_grams, dropped_grams, pitch_gram_mm, roll_gram_mm }
}
