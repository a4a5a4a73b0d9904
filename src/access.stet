// Who is calling, and which rows they may reach. A statement takes each table from one of these
// functions, so a handler can't write to a table without the role that it needs.

import error
import json { Json }
import keys
import sql { Row }
import server/auth
import server/http { SignedIn, Staff }
import server/tables
import server/verbs { NoDatabase }
import ./names { Name }
import ./rig { Grams }

// ## Callers

// The library takes a role's position as a rank, but only admin, which has to be last, is used so.
pub type Role = scientist | technician | supervisor | admin
pub Role is Json
pub Role is Row

// The first migration adds this account.
const admin_name: Str = "admin"

data TokenOwner is Row { name: Text, role: Role }

// The admin's token is a setting. Every other is stored, as its hash.
pub fn sign_in(request: http.SignInRequest, admin_token: keys.Key) -> auth.SignIn<Text> {
  proof = auth.verify_key("ADMIN_TOKEN", request.bearer(), admin_token) catch e {
    return auth.key_unavailable(e)
  }

  if proof is not none {
    return auth.by_proof_lookup(proof, _ => :found(copy admin_name, Int(Role.admin)))
  }

  auth.by_hash(request.bearer(), hash => {
    owner = Accounts.whole().find_by_token<TokenOwner>("token_hash", hash) else return :unknown
    :found(owner.name, Int(owner.role))
  })
}

// Roles don't include each other, so even an admin can't stand in for one of the crew.
fn require_role(caller: SignedIn<Text>, role: Role) {
  if caller.role != Int(role) { fail error.forbidden("Only a {role} may do that.") }
}

pub check Scientist { pub name: Text }

pub Scientist is verbs.Caller<Text> {
  checks = ["scientist"]
  fn admit(take by: SignedIn<Text>, _given: (), edit _tx: NoDatabase) -> Scientist {
    claim succeeds == (old by.role == Int(Role.scientist))
    claim if succeeds { result.name == old by.id }

    require_role(by, :scientist)
    Scientist { name: by.id }
  }
}

pub check Technician {}

pub Technician is verbs.Caller<Text> {
  checks = ["technician"]
  fn admit(take by: SignedIn<Text>, _given: (), edit _tx: NoDatabase) -> Technician {
    claim succeeds == (old by.role == Int(Role.technician))

    require_role(by, :technician)
    Technician {}
  }
}

pub check Supervisor { pub name: Text }

pub Supervisor is verbs.Caller<Text> {
  checks = ["supervisor"]
  fn admit(take by: SignedIn<Text>, _given: (), edit _tx: NoDatabase) -> Supervisor {
    claim succeeds == (old by.role == Int(Role.supervisor))
    claim if succeeds { result.name == old by.id }

    require_role(by, :supervisor)
    Supervisor { name: by.id }
  }
}

// ## Tables
// The server has one team, whose members may read everything but the accounts.

pub type Accounts {}

Accounts is tables.Shared {
  name = "account"
  fixed = ["name", "role"]
}

pub fn accounts(_: Staff<Text>) -> sql.Writable<Accounts, sql.Everyone> { Accounts.rows() }

pub type Payloads {}

Payloads is tables.Shared {
  name = "payload"
  fixed = ["name", "registered_by"]
}

pub fn payloads() -> sql.Rows<Payloads> { Payloads.rows().read_only() }

pub fn own_payloads(scientist: Scientist) -> sql.Writable<Payloads, sql.Everyone> {
  Payloads.rows().restrict_to("registered_by = {scientist.name}")
}

pub type Dives {}

Dives is tables.Shared {
  name = "dive"
  fixed = ["name", "revision"]
}

pub fn dives() -> sql.Rows<Dives> { Dives.rows().read_only() }
pub fn dives_to_change(_: Supervisor) -> sql.Writable<Dives, sql.Everyone> { Dives.rows() }

pub type Items {}

Items is tables.Shared {
  name = "item"
  fixed = ["dive", "name", "payload"]
}

pub fn items(dive: Name) -> sql.Rows<Items> { Items.rows().where("dive = {dive}").read_only() }

pub fn items_to_change(_: Technician, dive: Name) -> sql.Writable<Items, sql.Everyone> {
  Items.rows().restrict_to("dive = {dive}")
}

// The hull is the only item that a supervisor adds. It starts at the reference point.
pub fn add_hull(_: Supervisor, dive: Name, grams: Grams) -> sql.Statement {
  """
    insert into {Items.rows()} (dive, name, grams, forward_mm, starboard_mm)
    values ({dive}, {names.hull}, {grams}, 0, 0)
    """
}

pub type Attachments {}

Attachments is tables.Shared {
  name = "attachment"
  fixed = ["dive", "name"]
}

pub fn attachments(dive: Name) -> sql.Rows<Attachments> {
  Attachments.rows().where("dive = {dive}").read_only()
}

pub fn attachments_to_change(_: Technician, dive: Name) -> sql.Writable<Attachments, sql.Everyone> {
  Attachments.rows().restrict_to("dive = {dive}")
}

pub type Releases {}

Releases is tables.Shared {
  name = "release"
  fixed = ["dive", "name"]
}

pub fn releases(dive: Name) -> sql.Rows<Releases> {
  Releases.rows().where("dive = {dive}").read_only()
}

pub fn releases_to_change(_: Technician, dive: Name) -> sql.Writable<Releases, sql.Everyone> {
  Releases.rows().restrict_to("dive = {dive}")
}

// Each row says that a release opens an attachment.
pub type Openings {}

Openings is tables.Shared {
  name = "opening"
  fixed = ["dive"]
}

pub fn openings(dive: Name) -> sql.Rows<Openings> {
  Openings.rows().where("dive = {dive}").read_only()
}

pub fn openings_to_change(_: Technician, dive: Name) -> sql.Writable<Openings, sql.Everyone> {
  Openings.rows().restrict_to("dive = {dive}")
}

pub type Plans {}

Plans is tables.Shared {
  name = "plan"
  fixed = ["dive", "name", "releases", "sheds"]
}

pub fn plans(dive: Name) -> sql.Rows<Plans> { Plans.rows().where("dive = {dive}").read_only() }

pub fn plans_to_change(_: Supervisor, dive: Name) -> sql.Writable<Plans, sql.Everyone> {
  Plans.rows().restrict_to("dive = {dive}")
}

pub type Approvals {}

Approvals is tables.Shared {
  name = "approval"
  fixed = ["dive", "plan"]
}

pub fn approvals(dive: Name) -> sql.Rows<Approvals> {
  Approvals.rows().where("dive = {dive}").read_only()
}

pub fn approvals_to_change(_: Supervisor, dive: Name) -> sql.Writable<Approvals, sql.Everyone> {
  Approvals.rows().restrict_to("dive = {dive}")
}
