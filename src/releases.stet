// Technicians record each release, such as a burn wire, a latch or a cutter, and what it opens.
import error
import json { Json }
import sql { Row }
import server/db { Tx }
import server/http { Created, SignedIn }
import server/verbs { Verbs }
import ./access { Bearer, Technician }
import ./dives
import ./names { Name }

pub fn add_routes(edit router: http.Router<Bearer>) {
  router.query("GET /dives/:dive/releases", list_releases)
  router.change("POST /dives/:dive/releases", add_release)
  router.change("DELETE /dives/:dive/releases/:name", remove_release)
}

// `opens` can be empty, if an earlier build let its attachments be removed.
pub data Release { name: Name, opens: List<Name> }
pub Release is Json
pub Release is Row

pub fn all(edit tx: Tx, dive: Name) -> List<Release> {
  tx.all<Release>("""
    select name, array(
      select attachment from {access.openings(dive)}
      where opening.release = release.name order by attachment
    ) as opens
    from {access.releases(dive)} order by name
    """)
}

data ReleaseList is Json { items: List<Release> }

fn list_releases(_: SignedIn<Bearer>, edit tx: Tx, dive: Name) -> ReleaseList {
  _ = dives.find(edit tx, dive)
  ReleaseList { items: all(edit tx, dive) }
}

type Opens = List<Name>
  where 1 <= it.size <= 100 and names.are_distinct(it), "must name 1 to 100 attachments, each once"

data NewRelease is Json { name: Name, opens: Opens }
data Opening is Row { dive: Name, release: Name, attachment: Name }

fn add_release(
  technician: Technician,
  edit tx: Tx,
  dive: Name,
  new: NewRelease,
) -> Created<NewRelease> {
  _ = dives.find(edit tx, dive)
  known = tx.all<Name>("select name from {access.attachments(dive)} where name = any({new.opens})")
  for at, attachment in new.opens {
    _ = error.check_field("opens[{at}]", known.find(attachment), "isn't an attachment of this dive")
  }

  added = tx.execute_and_count("""
    insert into {access.releases_to_change(technician, dive)} (dive, name)
    values ({dive}, {new.name}) on conflict (dive, name) do nothing
    """)
  if added == 0 { fail names.taken() }

  openings = new.opens.map(attachment => Opening { dive, release: new.name, attachment })
  _ = tx.insert_all(access.openings_to_change(technician, dive), openings)
  Created(new)
}

fn remove_release(technician: Technician, edit tx: Tx, dive: Name, name: Name) {
  tx.must_change("delete from {access.releases_to_change(technician, dive)} where name = {name}")
}
