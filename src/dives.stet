// A supervisor opens a dive, with the weight of its hull and the lift that it needs to come back.
import error
import json { Json }
import sql { Row }
import server/db { Page, Tx }
import server/http { Created, SignedIn }
import server/owned
import server/verbs { Verbs }
import ./access { Bearer, Supervisor }
import ./names { Name }
import ./review { RequiredLift }
import ./rig { Grams }

pub fn add_routes(edit router: http.Router<Bearer>) {
  router.read("GET /dives", list_dives)
  router.query("GET /dives/:dive", show_dive)
  router.change("POST /dives", add_dive)
  router.change("PATCH /dives/:dive", set_required_lift)
}

// The database raises `revision` whenever anything changes that a review depends on.
pub data Dive { name: Name, required_lift_grams: RequiredLift, revision: Int }
pub Dive is Json
pub Dive is Row { keyed_by = ["name"] }

// Fails with 404 if there's no such dive.
pub fn find(edit tx: Tx, dive: Name) -> Dive { error.found(tx.find<Dive>(access.dives(), dive)) }

fn list_dives(_: SignedIn<Bearer>, paging: owned.Wanted<100>) -> Page<Dive> {
  db.page<Dive>(access.dives(), "name", paging.page())
}

fn show_dive(_: SignedIn<Bearer>, edit tx: Tx, dive: Name) -> Dive { find(edit tx, dive) }

data NewDive is Json { name: Name, hull_grams: Grams, required_lift_grams: RequiredLift }

fn add_dive(supervisor: Supervisor, edit tx: Tx, new: NewDive) -> Created<Dive> {
  added = tx.execute_and_count("""
    insert into {access.dives_to_change(supervisor)} (name, required_lift_grams)
    values ({new.name}, {new.required_lift_grams}) on conflict (name) do nothing
    """)
  if added == 0 { fail names.taken() }

  tx.execute(access.add_hull(supervisor, new.name, new.hull_grams))
  Created(find(edit tx, new.name))
}

data Requirement is Json { required_lift_grams: RequiredLift }

fn set_required_lift(supervisor: Supervisor, edit tx: Tx, dive: Name, new: Requirement) -> Dive {
  tx.must_change("""
    update {access.dives_to_change(supervisor)} set required_lift_grams = {new.required_lift_grams}
    where name = {dive}
    """)
  find(edit tx, dive)
}
