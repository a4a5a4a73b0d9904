// Turns a dive's rows, which refer to each other by name, into the numbered form that's reviewed.
import server/db { Tx }
import ./attachments
import ./dives { Dive }
import ./items
import ./names { Name }
import ./plans
import ./releases
import ./review { Plan, Proposal }
import ./rig { Attachment, Item, Release, Rig, hull }

// A plan names a release or an item that the dive doesn't have, in a field such as "sheds[2]".
pub data UnknownName { field: Text }

// ## What a rig has to say of its rows
// Nothing is left out or added, and each number leads to the name that the row had.

spec fn has_items(rig: Rig, rows: [items.Item]) -> Bool {
  rig.items.size == rows.size and rig.items[hull].name == names.hull and every at, row in rows {
    item = rig.items[at]
    item.name == row.name
      and item.grams == row.grams
      and item.forward_mm == row.forward_mm
      and item.starboard_mm == row.starboard_mm
  }
}

spec fn has_attachments(rig: Rig, rows: [attachments.Attachment]) -> Bool {
  rig.attachments.size == rows.size and every at, row in rows {
    link = rig.attachments[at]
    link.name == row.name
      and rig.items[link.from].name == row.from
      and rig.items[link.to].name == row.to
  }
}

spec fn has_releases(rig: Rig, rows: [releases.Release]) -> Bool {
  rig.releases.size == rows.size and every at, row in rows {
    rig.releases[at].name == row.name
      and stand_for(rig.releases[at].opens, row.opens, rig.attachments.map(link => link.name))
  }
}

// Each of `numbers` is the position in `all` of the name that `wanted` has in its place.
spec fn stand_for(numbers: [Size], wanted: [Name], all: [Text]) -> Bool {
  numbers.size == wanted.size
    and every at, number in numbers { number < all.size and all[number] == wanted[at] }
}

// The rig is made from the rows that were read for this dive.
spec fn was_read_for(rig: Rig, dive: Name) -> Bool {
  any items.all(_, of) returned rows { of == dive and has_items(rig, rows) }
    and any attachments.all(_, of) returned rows { of == dive and has_attachments(rig, rows) }
    and any releases.all(_, of) returned rows { of == dive and has_releases(rig, rows) }
}

// ## Reading it

// Reads the rig as it is now. Fails with UnknownName if the plan doesn't fit it.
pub fn load(edit tx: Tx, dive: Dive, named: plans.Plan) -> Proposal {
  claim if succeeds {
    was_read_for(result.rig, dive.name)
      and stand_for(
        result.plan.releases,
        named.releases,
        result.rig.releases.map(release => release.name),
      )
      and stand_for(result.plan.sheds, named.sheds, result.rig.items.map(item => item.name))
      and stand_for(result.plan.snagged, named.snagged, result.rig.items.map(item => item.name))
      and result.required_lift_grams == dive.required_lift_grams
  }

  // A plan whose names are all there is never turned away.
  claim every load_rig(_, _) returned rig {
    succeeds
      == (every name in named.releases { rig.releases.any(release => release.name == name) }
        and every name in named.sheds { rig.items.any(item => item.name == name) }
        and every name in named.snagged { rig.items.any(item => item.name == name) })
  }

  rig = load_rig(edit tx, dive.name)
  item_numbers = number(rig.items.map(item => item.name))
  plan = Plan {
    releases: look_up(
      "releases",
      named.releases,
      number(rig.releases.map(release => release.name)),
    ),
    sheds: look_up("sheds", named.sheds, item_numbers),
    snagged: look_up("snagged", named.snagged, item_numbers),
  }

  // allow(slow-guard): it checks the numbering once for each request.
  Proposal { rig, plan, required_lift_grams: dive.required_lift_grams }
}

fn load_rig(edit tx: Tx, dive: Name) -> Rig {
  claim if succeeds { was_read_for(result, dive) }

  rig_of(items.all(edit tx, dive), attachments.all(edit tx, dive), releases.all(edit tx, dive))
}

fn rig_of(
  item_rows: [items.Item],
  attachment_rows: [attachments.Attachment],
  release_rows: [releases.Release],
) -> Rig {
  claim has_items(result, item_rows)
  claim has_attachments(result, attachment_rows)
  claim has_releases(result, release_rows)

  if item_rows[hull].name != names.hull { panic("a dive's items begin with its hull") }

  item_numbers = number(item_rows.map(row => Text(row.name)))
  attachment_numbers = number(attachment_rows.map(row => Text(row.name)))

  // allow(slow-guard): it checks the numbering once for each request.
  Rig {
    items: item_rows.map(row => Item {
      name: row.name,
      grams: row.grams,
      forward_mm: row.forward_mm,
      starboard_mm: row.starboard_mm,
    }),
    attachments: attachment_rows.map(row => Attachment {
      name: row.name,
      from: follow_key(row.from, item_numbers),
      to: follow_key(row.to, item_numbers),
    }),
    releases: release_rows.map(row => Release {
      name: row.name,
      opens: row.opens.map(name => follow_key(name, attachment_numbers)),
    }),
  }
}

fn number(all: [Text]) -> Map<Text, Size> {
  claim every name, at in result { at < all.size and all[at] == name }
  claim every name in all { result.has(name) }

  var numbers = Map<Text, Size>()
  for at, name in all { numbers[name] = at }
  numbers
}

fn follow_key(name: Str, numbers: Map<Text, Size>) -> Size {
  numbers.get(name) else panic("a foreign key keeps the row that this one refers to")
}

fn look_up(field: Str, wanted: [Name], numbers: Map<Text, Size>) -> List<Size> {
  claim succeeds == every name in wanted { numbers.has(name) }
  claim if succeeds {
    result.size == wanted.size
      and every at, name in wanted { numbers.get(name) == some(result[at]) }
  }

  var found = List<Size>()
  for at, name in wanted {
    found.push(numbers.get(name) else fail UnknownName { field: "{field}[{at}]" })
  }

  found
}
