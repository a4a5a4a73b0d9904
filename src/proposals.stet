// Turns a dive's rows, which refer to each other by name, into the numbered form that's reviewed.
import server/db { Tx }
import ./attachments
import ./dives { Dive }
import ./items
import ./names { Name }
import ./releases
import ./review { Plan, Proposal }
import ./rig { Attachment, Item, Release, Rig }

// A plan names a release or an item that the dive doesn't have, in a field such as "sheds[2]".
pub data UnknownName { field: Text }

// Reads the rig as it is now. Fails with UnknownName if the plan doesn't fit it.
pub fn load(edit tx: Tx, dive: Dive, fired: [Name], sheds: [Name]) -> Proposal {
  rig = load_rig(edit tx, dive.name)
  plan = Plan {
    releases: look_up("releases", fired, number(rig.releases.map(release => release.name))),
    sheds: look_up("sheds", sheds, number(rig.items.map(item => item.name))),
  }

  // allow(slow-guard): it checks the numbering once for each request.
  Proposal { rig, plan, required_lift_grams: dive.required_lift_grams }
}

fn load_rig(edit tx: Tx, dive: Name) -> Rig {
  item_rows = items.all(edit tx, dive)
  attachment_rows = attachments.all(edit tx, dive)
  release_rows = releases.all(edit tx, dive)
  if item_rows[rig.hull].name != names.hull { panic("a dive's items begin with its hull") }

  item_numbers = number(item_rows.map(row => Text(row.name)))
  attachment_numbers = number(attachment_rows.map(row => Text(row.name)))

  // allow(slow-guard): it checks the numbering once for each request.
  Rig {
    items: item_rows.map(row => Item {
      name: row.name,
      grams: row.grams,
      forward_mm: row.forward_mm,
      starboard_mm: row.starboard_mm,
    }),
    attachments: attachment_rows.map(row => Attachment {
      name: row.name,
      from: follow_key(row.from, item_numbers),
      to: follow_key(row.to, item_numbers),
    }),
    releases: release_rows.map(row => Release {
      name: row.name,
      opens: row.opens.map(name => follow_key(name, attachment_numbers)),
    }),
  }
}

fn number(all: [Text]) -> Map<Text, Size> {
  var numbers = Map<Text, Size>()
  for at, name in all { numbers[name] = at }
  numbers
}

fn follow_key(name: Str, numbers: Map<Text, Size>) -> Size {
  numbers.get(name) else panic("a foreign key keeps the row that this one refers to")
}

fn look_up(field: Str, wanted: [Name], numbers: Map<Text, Size>) -> List<Size> {
  var found = List<Size>()
  for at, name in wanted {
    found.push(numbers.get(name) else fail UnknownName { field: "{field}[{at}]" })
  }

  found
}
