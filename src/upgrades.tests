// The server starts on a database that an earlier build left.
import sql
import server/test_db
import ./crews {
  Crew, add_person, approval_path, is_conflict, is_in_use, one_field, with_new_token, with_token,
}
import ./main { with_older_database }

with main

// Each earlier build is named for what it lacked, and has how many of the migration steps it ran.
table Build                             | steps: Size {
  before_admin_token_was_only_a_setting | 16
  before_releases_kept_attachments      | 20
  before_snags                          | 26
  before_corrections                    | 27
  before_reports_showed_versions        | 31
}

fn upgrade(from: Build, rows: [Sql], scene: fn()) { with_older_database(from.steps, rows, scene) }

test "a token that an earlier build stored for admin ends, and nobody else's does" {
  spare: Sql = "update account set token_hash = sha256('a spare token for admin')"
  ann: Sql = "insert into account values ('ann', 'admin', sha256('a token that ann has'))"
  upgrade(:before_admin_token_was_only_a_setting, [spare, ann], () => {
    expect with_token("admin", "a spare token for admin").get("/dives").status() == 401
    expect with_token("ann", "a token that ann has").get("/dives").status() == 200
  })
}

// As an earlier build could leave it: one release opens nothing, and the plan is approved.
const old_dive: Sql = """
  insert into account values ('sue', 'supervisor', null), ('tess', 'technician', null);
  with opened as (insert into dive values ('d1', 1))
    insert into item values ('d1', 'hull', null, -9, 0, 0), ('d1', 'lamp', null, 1, 0, 0);
  insert into attachment values ('d1', 'mount', 'bracket', 'hull', 'lamp');
  insert into release values ('d1', 'burn'), ('d1', 'cutter');
  insert into opening values ('d1', 'cutter', 'mount');
  insert into plan values ('d1', 'up', array['burn', 'cutter'], array['lamp']);
  insert into approval select name, 'up', revision, 'sue', now() from dive
  """

fn with_old_dive(scene: fn(Crew)) {
  upgrade(:before_releases_kept_attachments, [old_dive], () => {
    scene(Crew {
      scientist: add_person("sam", :scientist),
      technician: with_new_token("tess"),
      supervisor: with_new_token("sue"),
    })
  })
}

test "releases that an earlier build stored stay as they are, even one that opens nothing" {
  with_old_dive(crew => {
    expect is_in_use(crew.detach("mount"), "cutter")
    expect crew.scientist.get("/dives/d1/releases").json_at("items")
      == `[{"name":"burn","opens":[]},{"name":"cutter","opens":["mount"]}]`
    expect crew.report("up").json_at("steps.0.falls") == "[]" and crew.status("up") == "approved"
  })
}

test "an approval that an earlier build stored can be withdrawn, for good" {
  with_old_dive(crew => {
    expect crew.withdraw("up").status() == 204 and crew.status("up") == "withdrawn"
    expect crew.approve("up").text_at("code") == "approval_withdrawn"
  })
}

// Beside the approved plan, one's approval has been withdrawn and another's has lapsed.
const old_approvals: Sql = """
  insert into plan values ('d1', 'barred', array['cutter'], array[]::text[]),
    ('d1', 'stale', array['cutter'], array[]::text[]);
  insert into approval select name, 'stale', revision, 'sue', now() from dive;
  update dive set revision = 50;
  update approval set revision = 50 where plan = 'up';
  insert into approval values ('d1', 'barred', 50, 'sue', now());
  insert into withdrawal values ('d1', 'barred', 50, 'sue', now())
  """

test "plans that an earlier build stored have nothing snagged, and stand as they did" {
  upgrade(:before_snags, [old_dive, old_approvals], () => {
    sue = with_new_token("sue")
    expect sue.get("/dives/d1").int_at("revision") == 50
    for (plan, status) in [("up", "approved"), ("barred", "withdrawn"), ("stale", "lapsed")] {
      expect sue.get("/dives/d1/plans/{plan}").json_at("snagged") == "[]"
      expect sue.get("/dives/d1/plans/{plan}/approval").text_at("status") == status
    }

    // This is what keeps that build from starting again.
    blocks = test_db.rows("select name from st_step where blocks_rollback")
    expect blocks.any(row => row[0] == "add_plan_snagged")
    expect blocks.any(row => row[0] == "add_approval_plan_version")
  })
}

test "an approval that an earlier build stored stands until its plan is corrected" {
  upgrade(:before_corrections, [old_dive, old_approvals], () => {
    sue = with_new_token("sue")
    expect sue.get("/dives/d1").int_at("revision") == 50
    cases = [
      ("up", "approved", "lapsed"),
      ("barred", "withdrawn", "withdrawn"),
      ("stale", "lapsed", "lapsed"),
    ]
    for (plan, before, after) in cases {
      path = "/dives/d1/plans/{plan}"
      expect sue.get("{path}/approval").text_at("status") == before
      expect sue.patch(path, `{"releases":["cutter","burn"]}`).status() == 200
      expect sue.get("{path}/approval").text_at("status") == after
    }

    expect sue.put(approval_path, `{"revision":50,"plan_version":2}`).text_at("status")
      == "approved"
  })
}

test "a plan that an earlier build corrected keeps its approval, and its version" {
  corrected: Sql = """
    update plan set releases = array['cutter', 'burn'];
    update approval set plan_version = 2
    """
  upgrade(:before_reports_showed_versions, [old_dive, corrected], () => {
    sue = with_new_token("sue")
    report = sue.get("/dives/d1/plans/up/report")
    expect report.int_at("plan_version") == 2
    expect is_conflict(
      sue.put(approval_path, one_field("revision", report.int_at("revision"))),
      "plan_changed",
    )
    expect sue.get(approval_path).text_at("status") == "approved"
  })
}
