// The database's own rules. These tests go around the routes, as a repair by hand or a mistake in a
// new route would.
import error
import sql
import server/db { Db }
import server/test_db
import ./crews { new_crew }
import ./fixtures {
  approved_crew, make, offers, ready_crew, rigged_crew, tethered_crew, withdrawn_crew,
}
import ./main { with_server }

with main

fn by_hand(statement: Sql) {
  with db.Pool = db.new_pool(), Db = test_db.of_scene() {
    db.transaction(tx => tx.execute(db.unchecked(statement)))
  }
}

// Any other failure, such as a slip in the statement, fails the test.
fn is_refused(statement: Sql) -> Bool {
  by_hand(statement) catch error.Error(e) {
    expect e.code == "23R01" or e.code == "23514"  // a step from db_rules, or a check
    return true
  }

  false
}

// ## Accounts, rigs and plans

test "the database stores no token that would outlast a change of ADMIN_TOKEN" {
  with_server(() => {
    expect is_refused("update account set token_hash = sha256('spare') where name = 'admin'")
  })
}

test "the database keeps an attachment that a release opens" {
  with_server(() => {
    _ = tethered_crew()
    expect by_hand("delete from attachment where name = 'tether'") fails error.Error {
      cause: :foreign_key(_),
      ..,
    }
  })
}

// A cascade would change what a technician recorded, with nobody having asked for that.
test "no foreign key changes a row, except to remove a release's openings along with it" {
  with_server(() => {
    cascades = test_db.rows("""
      select conrelid::regclass || ' follows ' || confrelid::regclass from pg_constraint
      where contype = 'f' and not starts_with(conrelid::regclass::text, 'st_')
        and (confdeltype not in ('a', 'r') or confupdtype not in ('a', 'r'))
      order by 1
      """)
    expect cascades.map(row => row[0] else "") == ["opening follows release"]
  })
}

test "the database takes no plan whose hull is snagged" {
  with_server(() => {
    _ = new_crew()
    expect is_refused(
      "insert into plan values ('d1', 'up', array[]::text[], array[]::text[], array['hull'])"
    )
  })
}

// ## Approvals and withdrawals

test "the database takes only a supervisor's approval, of the current revision" {
  with_server(() => {
    crew = ready_crew()
    expect is_refused(
      "insert into approval select name, 'up', revision + 1, 'sue', now() from dive"
    )
    expect is_refused(
      "insert into approval select name, 'up', revision - 1, 'sue', now() from dive"
    )
    expect is_refused("insert into approval select name, 'up', revision, 'tess', now() from dive")
    expect crew.status("up") == "unapproved"

    by_hand("insert into approval select name, 'up', revision, 'sue', now() from dive")
    expect is_refused("update approval set revision = revision + 1")
    expect is_refused("update approval set approved_by = 'admin'")
    expect crew.status("up") == "approved"
  })
}

test "the database takes an approval only of a plan's current version" {
  with_server(() => {
    crew = ready_crew()
    by_hand("update plan set sheds = array['port']")
    expect is_refused("insert into approval select name, 'up', revision, 'sue', now(), 1 from dive")
    expect is_refused("insert into approval select name, 'up', revision, 'sue', now(), 3 from dive")
    by_hand("insert into approval select name, 'up', revision, 'sue', now(), 2 from dive")
    expect is_refused("update approval set plan_version = 3")
    expect crew.status("up") == "approved"
  })
}

test "the database keeps a withdrawal, and takes no approval of its revision" {
  with_server(() => {
    (crew, _) = withdrawn_crew()
    expect is_refused("update withdrawal set revision = 0")
    expect is_refused("delete from withdrawal")
    expect by_hand("truncate withdrawal") fails error.Error { code: "55000", .. }
    expect is_refused("update approval set approved_at = now() where plan = 'up'")
    expect crew.status("up") == "withdrawn"

    by_hand("delete from approval where plan = 'up'")
    expect is_refused("insert into approval select name, 'up', revision, 'sue', now() from dive")
    expect crew.approve("up").text_at("code") == "approval_withdrawn"
  })
}

// ## Revisions and versions

test "a change by hand to a plan's lists ends its approval, and its version can't be taken back" {
  changes: List<Sql> = [
    "update plan set releases = array['spare', 'drop', 'latch', 'cutter']",
    "update plan set sheds = array['ballast']",
    "update plan set snagged = array['basket', 'camera']",
  ]

  with_server(() => {
    crew = approved_crew()
    for change in changes {
      expect crew.approve("up", version: crew.version("up")).text_at("status") == "approved"
      expect crew.status("up") == "approved" and offers(crew, `["up"]`, `["up"]`)
      by_hand(change)
      expect crew.status("up") == "lapsed" and offers(crew, "[]", "[]")
      by_hand("update plan set version = (select plan_version from approval)")
      expect crew.status("up") == "lapsed"
    }
  })
}

test "the database keeps a plan's name and dive, and never takes a revision back" {
  with_server(() => {
    crew = ready_crew()
    _ = crew.open_dive("d2")
    expect is_refused("update plan set name = 'other'")
    expect is_refused("update plan set dive = 'd2'")
    expect crew.approve("up").status() == 200
    expect make(crew, :reweigh_payload).status() == 200

    before = crew.revision()
    by_hand("update dive set revision = (select revision from approval)")
    expect crew.revision() > before and crew.status("up") == "lapsed"
  })
}

test "a change by hand that no route can make raises the revision too" {
  changes: List<Sql> = [
    "update attachment set kind = 'line' where name = 'port-hook'",
    "update attachment set from_item = 'basket' where name = 'port-hook'",
    "update item set payload = null, grams = 12000 where name = 'basket'",
    "insert into release values ('d1', 'spare')",
    "update release set name = 'other' where name = 'spare'",
    "insert into opening values ('d1', 'other', 'port-hook')",
    "update opening set attachment = 'float-line' where release = 'other'",
    "delete from opening where release = 'other'",
    "delete from release where name = 'other'",
  ]

  with_server(() => {
    crew = rigged_crew()
    for change in changes {
      before = crew.revision()
      by_hand(change)
      expect crew.revision() > before
    }
  })
}

test "a plan isn't still approved once its releases open nothing" {
  with_server(() => {
    crew = ready_crew()
    expect crew.approve("up").status() == 200
    by_hand("truncate opening")
    expect crew.report("up").json_at("can_be_approved") == "false" and crew.status("up") == "lapsed"
  })
}

// This finds each table by itself, including any that's added later.
test "no approval stands once any table has been emptied" {
  with_server(() => {
    crew = ready_crew()
    expect crew.approve("up").status() == 200

    // Each is undone by the error that's raised after it. The other error is from db_rules, which
    // refuses to empty a table that a rule reads.
    by_hand("""
      do $$
      declare
        emptied text;
        missed text[] := array[]::text[];
      begin
        for emptied in select tablename from pg_tables
          where schemaname = 'public' and not starts_with(tablename, 'st_') order by tablename
        loop
          begin
            execute format('truncate %I cascade', emptied);
            if exists (select 1 from approval join dive
              on dive.name = approval.dive and dive.revision = approval.revision)
            then
              missed := missed || emptied;
            end if;
            raise check_violation;
          exception when check_violation or object_not_in_prerequisite_state then null;
          end;
        end loop;
        create table missed as select unnest(missed) as name;
      end $$
      """)
    expect test_db.rows("select name from missed").map(row => row[0] else "") == []
  })
}

// If this fails, does a review read the new table or column? Then changing it has to raise the
// revision, or the plan's version. So give it a trigger and a case in the tests above before you
// list it here.
test "no table or column has been added without thought for the revision" {
  with_server(() => {
    columns = test_db.rows("""
      select table_name || ': ' || string_agg(column_name, ' ' order by ordinal_position)
      from information_schema.columns
      where table_schema = 'public' and not starts_with(table_name, 'st_')
      group by table_name order by table_name
      """)
    expect columns.map(row => row[0] else "") == [
      "account: name role token_hash",
      "approval: dive plan revision approved_by approved_at plan_version",
      "attachment: dive name kind from_item to_item",
      "dive: name required_lift_grams revision",
      "item: dive name payload grams forward_mm starboard_mm",
      "opening: dive release attachment",
      "payload: name grams registered_by",
      "plan: dive name releases sheds snagged version",
      "release: dive name",
      "withdrawal: dive plan revision withdrawn_by withdrawn_at",
    ]
  })
}
