// These tests run the real server beside an empty database, on a simulated network and clock.
import error
import json
import sql
import server/db { Schema }
import server/scenarios { Reply }
import server/test_db
import ./crews {
  Crew, add_person, approval_path, is_conflict, is_in_use, new_crew, one_field, with_new_token,
  with_token,
}
import ./fixtures {
  approved_crew, make, offers, ready_crew, rigged_crew, tethered_crew, withdrawn_crew,
}
import ./histories { Seed }
import ./model { Action, World }
import ./report { Report }

with main

// ## The database's own rules
// These go around the routes, as a repair by hand or a mistake in a new route would.

fn by_hand(statement: Sql) {
  with db.Pool = db.new_pool(), Db = test_db.of_scene() {
    db.transaction(tx => tx.execute(db.unchecked(statement)))
  }
}

// Any other failure, such as a slip in the statement, fails the test.
fn is_refused(statement: Sql) -> Bool {
  by_hand(statement) catch error.Error(e) {
    expect e.code == "23R01" or e.code == "23514"  // a step from db_rules, or a check
    return true
  }

  false
}

test "the database takes only a supervisor's approval, of the current revision" {
  with_server(() => {
    crew = ready_crew()
    expect is_refused(
      "insert into approval select name, 'up', revision + 1, 'sue', now() from dive"
    )
    expect is_refused(
      "insert into approval select name, 'up', revision - 1, 'sue', now() from dive"
    )
    expect is_refused("insert into approval select name, 'up', revision, 'tess', now() from dive")
    expect crew.status("up") == "unapproved"

    by_hand("insert into approval select name, 'up', revision, 'sue', now() from dive")
    expect is_refused("update approval set revision = revision + 1")
    expect is_refused("update approval set approved_by = 'admin'")
    expect crew.status("up") == "approved"
  })
}

test "the database stores no token that would outlast a change of ADMIN_TOKEN" {
  with_server(() => {
    expect is_refused("update account set token_hash = sha256('spare') where name = 'admin'")
  })
}

test "a token that an earlier build stored for admin ends, and nobody else's does" {
  spare: Sql = "update account set token_hash = sha256('a spare token for admin')"
  ann: Sql = "insert into account values ('ann', 'admin', sha256('a token that ann has'))"
  test_db.run(main, database.Migrations.steps[..16], inserts: [spare, ann], () => {
    expect with_token("admin", "a spare token for admin").get("/dives").status() == 401
    expect with_token("ann", "a token that ann has").get("/dives").status() == 200
  })
}

// As an earlier build could leave it: one release opens nothing, and the plan is approved.
const old_dive: Sql = """
  insert into account values ('sue', 'supervisor', null), ('tess', 'technician', null);
  with opened as (insert into dive values ('d1', 1))
    insert into item values ('d1', 'hull', null, -9, 0, 0), ('d1', 'lamp', null, 1, 0, 0);
  insert into attachment values ('d1', 'mount', 'bracket', 'hull', 'lamp');
  insert into release values ('d1', 'burn'), ('d1', 'cutter');
  insert into opening values ('d1', 'cutter', 'mount');
  insert into plan values ('d1', 'up', array['burn', 'cutter'], array['lamp']);
  insert into approval select name, 'up', revision, 'sue', now() from dive
  """

fn with_old_dive(scene: fn(Crew)) {
  test_db.run(main, database.Migrations.steps[..20], inserts: [old_dive], () => {
    scene(Crew {
      scientist: add_person("sam", :scientist),
      technician: with_new_token("tess"),
      supervisor: with_new_token("sue"),
    })
  })
}

test "releases that an earlier build stored stay as they are, even one that opens nothing" {
  with_old_dive(crew => {
    expect is_in_use(crew.detach("mount"), "cutter")
    expect crew.scientist.get("/dives/d1/releases").json_at("items")
      == `[{"name":"burn","opens":[]},{"name":"cutter","opens":["mount"]}]`
    expect crew.report("up").json_at("steps.0.falls") == "[]" and crew.status("up") == "approved"
  })
}

// Beside the approved plan, one's approval has been withdrawn and another's has lapsed.
const old_approvals: Sql = """
  insert into plan values ('d1', 'barred', array['cutter'], array[]::text[]),
    ('d1', 'stale', array['cutter'], array[]::text[]);
  insert into approval select name, 'stale', revision, 'sue', now() from dive;
  update dive set revision = 50;
  update approval set revision = 50 where plan = 'up';
  insert into approval values ('d1', 'barred', 50, 'sue', now());
  insert into withdrawal values ('d1', 'barred', 50, 'sue', now())
  """

test "plans that an earlier build stored have nothing snagged, and stand as they did" {
  test_db.run(main, database.Migrations.steps[..26], inserts: [old_dive, old_approvals], () => {
    sue = with_new_token("sue")
    expect sue.get("/dives/d1").int_at("revision") == 50
    for (plan, status) in [("up", "approved"), ("barred", "withdrawn"), ("stale", "lapsed")] {
      expect sue.get("/dives/d1/plans/{plan}").json_at("snagged") == "[]"
      expect sue.get("/dives/d1/plans/{plan}/approval").text_at("status") == status
    }

    // This is what keeps that build from starting again.
    blocks = test_db.rows("select name from st_step where blocks_rollback")
    expect blocks.any(row => row[0] == "add_plan_snagged")
    expect blocks.any(row => row[0] == "add_approval_plan_version")
  })
}

// The earlier build knew of snags, but not of corrections.
test "an approval that an earlier build stored stands until its plan is corrected" {
  test_db.run(main, database.Migrations.steps[..27], inserts: [old_dive, old_approvals], () => {
    sue = with_new_token("sue")
    expect sue.get("/dives/d1").int_at("revision") == 50
    cases = [
      ("up", "approved", "lapsed"),
      ("barred", "withdrawn", "withdrawn"),
      ("stale", "lapsed", "lapsed"),
    ]
    for (plan, before, after) in cases {
      path = "/dives/d1/plans/{plan}"
      expect sue.get("{path}/approval").text_at("status") == before
      expect sue.patch(path, `{"releases":["cutter","burn"]}`).status() == 200
      expect sue.get("{path}/approval").text_at("status") == after
    }

    expect sue.put(approval_path, `{"revision":50,"plan_version":2}`).text_at("status")
      == "approved"
  })
}

// The earlier build knew of corrections, but didn't show versions.
test "a plan that an earlier build corrected keeps its approval, and its version" {
  corrected: Sql = """
    update plan set releases = array['cutter', 'burn'];
    update approval set plan_version = 2
    """
  test_db.run(main, database.Migrations.steps[..31], inserts: [old_dive, corrected], () => {
    sue = with_new_token("sue")
    report = sue.get("/dives/d1/plans/up/report")
    expect report.int_at("plan_version") == 2
    expect is_conflict(
      sue.put(approval_path, one_field("revision", report.int_at("revision"))),
      "plan_changed",
    )
    expect sue.get(approval_path).text_at("status") == "approved"
  })
}

test "the database takes no plan whose hull is snagged" {
  with_server(() => {
    _ = new_crew()
    expect is_refused(
      "insert into plan values ('d1', 'up', array[]::text[], array[]::text[], array['hull'])"
    )
  })
}

test "the database keeps an attachment that a release opens" {
  with_server(() => {
    _ = tethered_crew()
    expect by_hand("delete from attachment where name = 'tether'") fails error.Error {
      cause: :foreign_key(_),
      ..,
    }
  })
}

test "an approval that an earlier build stored can be withdrawn, for good" {
  with_old_dive(crew => {
    expect crew.withdraw("up").status() == 204 and crew.status("up") == "withdrawn"
    expect crew.approve("up").text_at("code") == "approval_withdrawn"
  })
}

test "the database keeps a withdrawal, and takes no approval of its revision" {
  with_server(() => {
    (crew, _) = withdrawn_crew()
    expect is_refused("update withdrawal set revision = 0")
    expect is_refused("delete from withdrawal")
    expect by_hand("truncate withdrawal") fails error.Error { code: "55000", .. }
    expect is_refused("update approval set approved_at = now() where plan = 'up'")
    expect crew.status("up") == "withdrawn"

    by_hand("delete from approval where plan = 'up'")
    expect is_refused("insert into approval select name, 'up', revision, 'sue', now() from dive")
    expect crew.approve("up").text_at("code") == "approval_withdrawn"
  })
}

test "a change by hand to a plan's lists ends its approval, and its version can't be taken back" {
  changes: List<Sql> = [
    "update plan set releases = array['spare', 'drop', 'latch', 'cutter']",
    "update plan set sheds = array['ballast']",
    "update plan set snagged = array['basket', 'camera']",
  ]

  with_server(() => {
    crew = approved_crew()
    for change in changes {
      expect crew.approve("up", version: crew.version("up")).text_at("status") == "approved"
      expect crew.status("up") == "approved" and offers(crew, `["up"]`, `["up"]`)
      by_hand(change)
      expect crew.status("up") == "lapsed" and offers(crew, "[]", "[]")
      by_hand("update plan set version = (select plan_version from approval)")
      expect crew.status("up") == "lapsed"
    }
  })
}

test "the database takes an approval only of a plan's current version" {
  with_server(() => {
    crew = ready_crew()
    by_hand("update plan set sheds = array['port']")
    expect is_refused("insert into approval select name, 'up', revision, 'sue', now(), 1 from dive")
    expect is_refused("insert into approval select name, 'up', revision, 'sue', now(), 3 from dive")
    by_hand("insert into approval select name, 'up', revision, 'sue', now(), 2 from dive")
    expect is_refused("update approval set plan_version = 3")
    expect crew.status("up") == "approved"
  })
}

test "the database keeps a plan's name and dive, and never takes a revision back" {
  with_server(() => {
    crew = ready_crew()
    _ = crew.open_dive("d2")
    expect is_refused("update plan set name = 'other'")
    expect is_refused("update plan set dive = 'd2'")
    expect crew.approve("up").status() == 200
    expect make(crew, :reweigh_payload).status() == 200

    before = crew.revision()
    by_hand("update dive set revision = (select revision from approval)")
    expect crew.revision() > before and crew.status("up") == "lapsed"
  })
}

test "a change by hand that no route can make raises the revision too" {
  changes: List<Sql> = [
    "update attachment set kind = 'line' where name = 'port-hook'",
    "update attachment set from_item = 'basket' where name = 'port-hook'",
    "update item set payload = null, grams = 12000 where name = 'basket'",
    "insert into release values ('d1', 'spare')",
    "update release set name = 'other' where name = 'spare'",
    "insert into opening values ('d1', 'other', 'port-hook')",
    "update opening set attachment = 'float-line' where release = 'other'",
    "delete from opening where release = 'other'",
    "delete from release where name = 'other'",
  ]

  with_server(() => {
    crew = rigged_crew()
    for change in changes {
      before = crew.revision()
      by_hand(change)
      expect crew.revision() > before
    }
  })
}

test "a plan isn't still approved once its releases open nothing" {
  with_server(() => {
    crew = ready_crew()
    expect crew.approve("up").status() == 200
    by_hand("truncate opening")
    expect crew.report("up").json_at("can_be_approved") == "false" and crew.status("up") == "lapsed"
  })
}

// This finds each table by itself, including any that's added later.
test "no approval stands once any table has been emptied" {
  with_server(() => {
    crew = ready_crew()
    expect crew.approve("up").status() == 200

    // Each is undone by the error that's raised after it. The other error is from db_rules, which
    // refuses to empty a table that a rule reads.
    by_hand("""
      do $$
      declare
        emptied text;
        missed text[] := array[]::text[];
      begin
        for emptied in select tablename from pg_tables
          where schemaname = 'public' and not starts_with(tablename, 'st_') order by tablename
        loop
          begin
            execute format('truncate %I cascade', emptied);
            if exists (select 1 from approval join dive
              on dive.name = approval.dive and dive.revision = approval.revision)
            then
              missed := missed || emptied;
            end if;
            raise check_violation;
          exception when check_violation or object_not_in_prerequisite_state then null;
          end;
        end loop;
        create table missed as select unnest(missed) as name;
      end $$
      """)
    expect test_db.rows("select name from missed").map(row => row[0] else "") == []
  })
}

// A cascade would change what a technician recorded, with nobody having asked for that.
test "no foreign key changes a row, except to remove a release's openings along with it" {
  with_server(() => {
    cascades = test_db.rows("""
      select conrelid::regclass || ' follows ' || confrelid::regclass from pg_constraint
      where contype = 'f' and not starts_with(conrelid::regclass::text, 'st_')
        and (confdeltype not in ('a', 'r') or confupdtype not in ('a', 'r'))
      order by 1
      """)
    expect cascades.map(row => row[0] else "") == ["opening follows release"]
  })
}

// If this fails, does a review read the new table or column? Then changing it has to raise the
// revision, or the plan's version. So give it a trigger and a case in the tests above before you
// list it here.
test "no table or column has been added without thought for the revision" {
  with_server(() => {
    columns = test_db.rows("""
      select table_name || ': ' || string_agg(column_name, ' ' order by ordinal_position)
      from information_schema.columns
      where table_schema = 'public' and not starts_with(table_name, 'st_')
      group by table_name order by table_name
      """)
    expect columns.map(row => row[0] else "") == [
      "account: name role token_hash",
      "approval: dive plan revision approved_by approved_at plan_version",
      "attachment: dive name kind from_item to_item",
      "dive: name required_lift_grams revision",
      "item: dive name payload grams forward_mm starboard_mm",
      "opening: dive release attachment",
      "payload: name grams registered_by",
      "plan: dive name releases sheds snagged version",
      "release: dive name",
      "withdrawal: dive plan revision withdrawn_by withdrawn_at",
    ]
  })
}

// ## Drawn histories

fn Crew.send(self, dive: Str, action: Action) -> Reply {
  path = "/dives/{dive}"
  match action {
    :add_item(new) => {
      body = json.object()
        .text("name", new.name)
        .int("forward_mm", new.forward_mm)
        .int("starboard_mm", new.starboard_mm)
      weighed = match new.payload {
        some(payload) => body.text("payload", payload)
        none => body.int("grams", new.grams)
      }

      @technician.post("{path}/items", weighed.finish())
    }
    :correct_item(name, new) => @technician.patch("{path}/items/{name}", json.encode(new))
    :remove_item(name) => @technician.delete("{path}/items/{name}")
    :attach(new) => @technician.post("{path}/attachments", json.encode(new))
    :detach(name) => @technician.delete("{path}/attachments/{name}")
    :add_release(new) => @technician.post("{path}/releases", json.encode(new))
    :remove_release(name) => @technician.delete("{path}/releases/{name}")
    :reweigh_payload(name, grams) => @scientist.patch("/payloads/{name}", one_field("grams", grams))
    :require_lift(grams) => @require_lift(grams, dive)
    :add_plan(new) => @supervisor.post("{path}/plans", json.encode(new))
    :correct_plan(name, lists) => @supervisor.patch("{path}/plans/{name}", json.encode(lists))
    :approve(plan, offset, version) => @approve(plan, @revision(dive) + offset, version, dive)
    :withdraw(plan, offset) => {
      distance = offset else return @withdraw(plan, dive: dive)
      shown = @supervisor.get("{path}/plans/{plan}/approval")
      approved = if shown.contains("approved_by") { shown.int_at("approval.revision") } else { 1 }
      @withdraw(plan, approved + distance, dive)
    }
  }
}

// Takes the action on the server and in the model, which have to accept or refuse it alike.
fn Crew.act(self, edit world: World, dive: Size, action: Action) {
  refusal = world.act(dive, action)
  reply = @send(world.dives[dive].name, action)
  if refusal is some(reason) {
    expect reason == if reply.status() == 409 { reply.text_at("code") } else { "{reply.status()}" }
  } else {
    expect reply.status() < 300
  }

  // Whatever was created, the very same request now finds its name taken.
  if reply.status() == 201 {
    expect is_conflict(@send(world.dives[dive].name, action), "name_taken")
  }

  if action is :detach(name) and refusal == some("attachment_in_use") {
    expect is_in_use(reply, world.dives[dive].craft.openers(name).join(", "))
  }
}

// Compares all that can be read of a dive with the model, and returns its revision.
fn Crew.compare(self, dive: model.Dive) -> Int {
  (path, craft, revision) = ("/dives/{dive.name}", dive.craft, @revision(dive.name))
  expect @scientist.get("{path}/items").json_at("items") == json.encode(craft.items)
  expect @scientist.get("{path}/attachments").json_at("items") == json.encode(craft.attachments)
  expect @scientist.get("{path}/releases").json_at("items") == json.encode(craft.releases)
  expect @scientist.get("{path}/snags").json_at("items") == json.encode(dive.snags())
  expect @scientist.get("{path}/plans").json_at("items")
    == json.encode(dive.plans.map(each => each.0).sorted_by(plan => plan.name[..]))

  if dive.snags().any(snag => not snag.plans.is_empty()) { @compare_catches(dive) }

  for (plan, status) in dive.plans {
    standing = @scientist.get("{path}/plans/{plan.name}/approval")
    expect standing.text_at("status") == status.name
    expect standing.contains("withdrawal") == (status is :withdrawn)

    reply = @scientist.get("{path}/plans/{plan.name}/report")
    if not craft.fits(plan) {
      expect reply.text_at("code") == "plan_outdated" and status is not :approved
      continue
    }

    var shown = json.decode<Report>(reply.body)
    expect shown.still_held.all(held => craft.is_chain(plan, held))
    for edit held in shown.still_held { held.chain.clear() }
    expect shown == craft.report(plan) and reply.int_at("revision") == revision
    expect reply.int_at("plan_version") == dive.version(plan.name)

    // The harm that must never happen: an approval stands for a plan that isn't safe.
    expect shown.can_be_approved or status is not :approved
  }

  revision
}

fn Crew.compare_catches(self, dive: model.Dive) {
  for caught in dive.craft.catches() {
    reply = @scientist.get("/dives/{dive.name}/snags?caught={caught.join(",")}")
    shown = json.decode<List<model.Snag>>(reply.json_at("items"))

    // The harm that must never happen: the crew follow a plan that's offered, and can't rise.
    expect shown.all(snag => snag.plans.all(plan => dive.is_way_out(plan, caught)))
    expect shown == dive.snags_when(caught)
  }
}

fn Crew.open(self, world: World) {
  for name, grams in world.payloads {
    body = json.object().text("name", name).int("grams", grams)
    expect @scientist.post("/payloads", body.finish()).status() == 201
  }

  for dive in world.dives {
    body = json.object()
      .text("name", dive.name)
      .int("hull_grams", dive.craft.items[0].grams)
      .int("required_lift_grams", dive.craft.required_lift_grams)
    expect @supervisor.post("/dives", body.finish()).status() == 201
  }
}

test "two dives with the same names agree with a plain model after each step" (seed: Seed) {
  set_time_limit(5m)
  history = histories.of(seed)
  with_server(() => {
    crew = new_crew()
    var world = histories.start()
    crew.open(world)
    for (chosen, action) in history.opening { crew.act(edit world, chosen, action) }

    var revisions = world.dives.map(dive => crew.compare(dive))
    for (chosen, action) in history.steps {
      before = copy world
      crew.act(edit world, chosen, action)
      for at, dive in world.dives {
        (was, now) = (revisions[at], crew.compare(dive))
        expect if dive.craft == before.dives[at].craft { now == was } else { now > was }
        revisions[at] = now
      }
    }
  })
}
