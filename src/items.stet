// Technicians record what's aboard for a dive: payloads, ballast, floats, frames and the like.
import error
import json { Json }
import sql { Row }
import server/db { Tx }
import server/http { Created, SignedIn }
import server/verbs { Verbs }
import ./access { Bearer, Technician }
import ./dives
import ./names { Name }
import ./payloads
import ./rig { Grams, Millimeters }

pub fn add_routes(edit router: http.Router<Bearer>) {
  router.query("GET /dives/:dive/items", list_items)
  router.change("POST /dives/:dive/items", add_item)
  router.change("PATCH /dives/:dive/items/:name", correct_item)
  router.change("DELETE /dives/:dive/items/:name", remove_item)
}

pub data Item {
  name: Name,
  payload: Name?,
  grams: Grams,
  forward_mm: Millimeters,
  starboard_mm: Millimeters,
}

pub Item is Json
pub Item is Row { keyed_by = ["name"] }

// A payload's weight isn't copied to its item, so it's always the one that its scientist last gave.
fn weighed(dive: Name) -> sql.Rows<Item> {
  """
    select item.name, item.payload, coalesce(item.grams, payload.grams) as grams,
      item.forward_mm, item.starboard_mm
    from {access.items(dive)} left join {access.payloads()} on payload.name = item.payload
    """
}

// The hull comes first.
pub fn all(edit tx: Tx, dive: Name) -> List<Item> {
  tx.all<Item>("select * from {weighed(dive)} order by name <> {names.hull}, name")
}

pub fn find(edit tx: Tx, dive: Name, name: Name) -> Item? { tx.find<Item>(weighed(dive), name) }

data ItemList is Json { items: List<Item> }

fn list_items(_: SignedIn<Bearer>, edit tx: Tx, dive: Name) -> ItemList {
  _ = dives.find(edit tx, dive)
  ItemList { items: all(edit tx, dive) }
}

data NewItem is Json {
  name: Name,
  payload: Name?,
  grams: Grams?,
  forward_mm: Millimeters,
  starboard_mm: Millimeters,
}

fn add_item(technician: Technician, edit tx: Tx, dive: Name, new: NewItem) -> Created<Item> {
  _ = dives.find(edit tx, dive)
  error.check((new.payload is none) != (new.grams is none), "Give either payload or grams.")
  if new.payload is some(payload) {
    _ = error.check_field("payload", payloads.find(edit tx, payload), "isn't registered")

    // This comes first, since a request that's sent again finds its payload aboard too.
    if find(edit tx, dive, new.name) is not none { fail names.taken() }
    if tx.one<Text>("select name from {access.items(dive)} where payload = {payload}") is not none {
      fail error.conflict("That payload is already aboard.", code: "already_aboard")
    }
  }

  added = tx.execute_and_count("""
    insert into {access.items_to_change(technician, dive)}
      (dive, name, payload, grams, forward_mm, starboard_mm)
    values ({dive}, {new.name}, {new.payload}, {new.grams}, {new.forward_mm}, {new.starboard_mm})
    on conflict (dive, name) do nothing
    """)
  if added == 0 { fail names.taken() }

  Created(error.found(find(edit tx, dive, new.name)))
}

data Correction { grams: Grams?, forward_mm: Millimeters?, starboard_mm: Millimeters? }
Correction is Json { null_is_none = false }

fn correct_item(
  technician: Technician,
  edit tx: Tx,
  dive: Name,
  name: Name,
  new: Correction,
) -> Item {
  item = error.found(find(edit tx, dive, name))
  if item.payload is not none and new.grams is not none {
    fail error.forbidden("Only the scientist who registered a payload may change its weight.")
  }

  tx.must_change("""
    update {access.items_to_change(technician, dive)}
    set grams = coalesce({new.grams}, grams),
      forward_mm = coalesce({new.forward_mm}, forward_mm),
      starboard_mm = coalesce({new.starboard_mm}, starboard_mm)
    where name = {name}
    """)
  error.found(find(edit tx, dive, name))
}

fn remove_item(technician: Technician, edit tx: Tx, dive: Name, name: Name) {
  _ = error.found(find(edit tx, dive, name))
  if name == names.hull {
    fail error.conflict("The hull can't be removed.", code: "is_hull")
  }

  attachment = tx.one<Name>(
    "select name from {access.attachments(dive)} where {name} in (from_item, to_item) limit 1"
  )
  if attachment is not none {
    fail error.conflict("Remove the item's attachments first.", code: "still_attached")
  }

  tx.must_change("delete from {access.items_to_change(technician, dive)} where name = {name}")
}
