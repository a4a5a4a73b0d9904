// Technicians record each bracket, line and cable that joins two items.
import error
import json { Json }
import sql { Row }
import server/db { Tx }
import server/http { Created, SignedIn }
import server/verbs { Verbs }
import ./access { Bearer, Technician }
import ./dives
import ./items
import ./names { Name }

pub fn add_routes(edit router: http.Router<Bearer>) {
  router.query("GET /dives/:dive/attachments", list_attachments)
  router.change("POST /dives/:dive/attachments", add_attachment)
  router.with_errors(
    name_releases,
    group => group.change("DELETE /dives/:dive/attachments/:name", remove_attachment),
  )
}

// This is for people to read. Every kind holds alike, however thin it is.
pub type Kind = bracket | line | cable
pub Kind is Row

pub data Attachment { name: Name, kind: Kind, from: Name, to: Name }
pub Attachment is Json

pub Attachment is Row {
  from as "from_item"
  to as "to_item"
}

pub fn all(edit tx: Tx, dive: Name) -> List<Attachment> {
  tx.all<Attachment>("select * from {access.attachments(dive)} order by name")
}

data AttachmentList is Json { items: List<Attachment> }

fn list_attachments(_: SignedIn<Bearer>, edit tx: Tx, dive: Name) -> AttachmentList {
  _ = dives.find(edit tx, dive)
  AttachmentList { items: all(edit tx, dive) }
}

fn add_attachment(
  technician: Technician,
  edit tx: Tx,
  dive: Name,
  new: Attachment,
) -> Created<Attachment> {
  _ = dives.find(edit tx, dive)
  _ = error.check_field("from", items.find(edit tx, dive, new.from), "isn't an item of this dive")
  _ = error.check_field("to", items.find(edit tx, dive, new.to), "isn't an item of this dive")

  // That would be a slip of the pen, which hides where the attachment really leads.
  error.check(new.from != new.to, "An attachment has to join two different items.")

  Created(
    tx.execute_one<Attachment>("""
      insert into {access.attachments_to_change(technician, dive)}
        (dive, name, kind, from_item, to_item)
      values ({dive}, {new.name}, {new.kind}, {new.from}, {new.to})
      on conflict (dive, name) do nothing returning *
      """)
      else fail names.taken()
  )
}

fn remove_attachment(technician: Technician, edit tx: Tx, dive: Name, name: Name) {
  openers = tx.all<Text>(
    "select release from {access.openings(dive)} where attachment = {name} order by release"
  )
  if not openers.is_empty() {
    fail error.with_sentence(
      error.conflict("A release opens it.", code: "attachment_in_use"),
      `First remove each release that opens it: {releases}.`,
      [("releases", openers.join(", "))],
    )
  }

  tx.must_change("delete from {access.attachments_to_change(technician, dive)} where name = {name}")
}

// An error's own message is logged, so it can't have names in it. This sends its sentence instead.
fn name_releases(_: http.Request, failure: error.Error) -> http.Response {
  (sentence, values) = failure.sentence() else fail failure
  var message = sentence
  for (name, value) in values { message = message.replace("\{{name}}", value) }
  http.json(
    failure.status,
    json.object().text("error", message).text("code", failure.code).finish(),
  )
}
