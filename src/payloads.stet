// Scientists register their payloads, which technicians can then mount for any dive.
import error
import json { Json }
import sql { Row }
import server/db { Page, Tx }
import server/http { Created, SignedIn }
import server/owned
import server/verbs { Verbs }
import ./access { Bearer, Scientist }
import ./names { Name }
import ./rig { Grams }

pub fn add_routes(edit router: http.Router<Bearer>) {
  router.read("GET /payloads", list_payloads)
  router.read("GET /payloads/:name", show_payload)
  router.change("POST /payloads", register)
  router.change("PATCH /payloads/:name", reweigh)
}

pub data Payload { name: Name, grams: Grams, registered_by: Name }
pub Payload is Json
pub Payload is Row { keyed_by = ["name"] }

pub fn find(edit tx: Tx, name: Name) -> Payload? { tx.find<Payload>(access.payloads(), name) }

fn list_payloads(_: SignedIn<Bearer>, paging: owned.Wanted<100>) -> Page<Payload> {
  db.page<Payload>(access.payloads(), "name", paging.page())
}

fn show_payload(_: SignedIn<Bearer>, name: Name) -> Payload {
  error.found(db.one<Payload>("select * from {access.payloads()} where name = {name}"))
}

data NewPayload is Json { name: Name, grams: Grams }

fn register(scientist: Scientist, edit tx: Tx, new: NewPayload) -> Created<Payload> {
  Created(
    tx.execute_one<Payload>("""
      insert into {access.own_payloads(scientist)} (name, grams, registered_by)
      values ({new.name}, {new.grams}, {scientist.name})
      on conflict (name) do nothing returning *
      """)
      else fail names.taken()
  )
}

data Weight is Json { grams: Grams }

fn reweigh(scientist: Scientist, edit tx: Tx, name: Name, weight: Weight) -> Payload {
  _ = error.found(find(edit tx, name))
  tx.execute_one<Payload>("""
    update {access.own_payloads(scientist)} set grams = {weight.grams} where name = {name}
    returning *
    """)
    else fail error.forbidden("Only the scientist who registered a payload may change it.")
}
