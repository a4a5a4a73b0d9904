// Who is calling, and which rows they may reach. A statement takes each table from one of these
// functions, so a handler can't write to a table without the role that it needs.

import error
import json { Json }
import keys
import sql { Row }
import server/auth
import server/db { Tx }
import server/http { SignedIn, Staff }
import server/tables
import server/verbs
import ./names { Name }
import ./rig { Grams }

// ## Callers

// The library takes a role's position as a rank, but only admin, which has to be last, is used so.
pub type Role = scientist | technician | supervisor | admin
pub Role is Json
pub Role is Row

// The first migration adds this account.
pub const admin_name: Str = "admin"

data TokenOwner is Row { name: Text, role: Role }

// Whoever signed in, and the stored token that they did it with. That's none for ADMIN_TOKEN.
pub type Bearer { name: Text, token_hash: [u8; 32]? }

// The admin's token is a setting. Every other is stored, as its hash.
pub fn sign_in(request: http.SignInRequest, admin_token: keys.Key) -> auth.SignIn<Bearer> {
  proof = auth.verify_key("ADMIN_TOKEN", request.bearer(), admin_token) catch e {
    return auth.key_unavailable(e)
  }

  if proof is not none {
    return auth.by_proof_lookup_with_id(
      proof,
      _ => :found(Bearer { name: admin_name, token_hash: none }, Int(Role.admin)),
      bearer => bearer.name,
    )
  }

  auth.by_hash_with_id(
    request.bearer(),
    hash => {
      owner = Accounts.whole().find_by_token<TokenOwner>("token_hash", hash) else return :unknown
      :found(Bearer { name: owner.name, token_hash: hash }, Int(owner.role))
    },
    bearer => bearer.name,
  )
}

fn still_has_token(edit tx: Tx, bearer: Bearer) -> Bool {
  hash = bearer.token_hash else return true
  tx.one<Text>("select name from {Accounts.rows()} where token_hash = {hash}") is not none
}

// Signing in comes before the request's body, which can be held back until the token has been
// revoked. So a write looks the token up again, in its own transaction.
fn let_in(edit tx: Tx, caller: SignedIn<Bearer>, role: Role) {
  claim is_right_answer(succeeds, caller.id, caller.role == Int(role))

  // Roles don't include each other, so even an admin can't stand in for one of the crew.
  if caller.role != Int(role) { fail error.forbidden("Only a {role} may do that.") }
  if not still_has_token(edit tx, caller.id) {
    fail error.new(401, "That token has been revoked or replaced.")
  }
}

// Whoever has the role has their token looked up, and is let in exactly if it's still there.
spec fn is_right_answer(is_let_in: Bool, bearer: Bearer, has_role: Bool) -> Bool {
  is_let_in == (has_role and last still_has_token(_, bearer) returned true)
    and (not has_role or still_has_token(_, bearer) called)
}

pub check Scientist { pub name: Text }

pub Scientist is verbs.Caller<Bearer> {
  checks = ["scientist"]
  fn admit(take by: SignedIn<Bearer>, _given: (), edit tx: Tx) -> Scientist {
    claim is_right_answer(succeeds, old by.id, old by.role == Int(Role.scientist))
    claim if succeeds { result.name == old by.id.name }

    let_in(edit tx, by, :scientist)
    Scientist { name: by.id.name }
  }
}

pub check Technician {}

pub Technician is verbs.Caller<Bearer> {
  checks = ["technician"]
  fn admit(take by: SignedIn<Bearer>, _given: (), edit tx: Tx) -> Technician {
    claim is_right_answer(succeeds, old by.id, old by.role == Int(Role.technician))

    let_in(edit tx, by, :technician)
    Technician {}
  }
}

pub check Supervisor { pub name: Text }

pub Supervisor is verbs.Caller<Bearer> {
  checks = ["supervisor"]
  fn admit(take by: SignedIn<Bearer>, _given: (), edit tx: Tx) -> Supervisor {
    claim is_right_answer(succeeds, old by.id, old by.role == Int(Role.supervisor))
    claim if succeeds { result.name == old by.id.name }

    let_in(edit tx, by, :supervisor)
    Supervisor { name: by.id.name }
  }
}

pub check Admin {}

pub Admin is verbs.Caller<Bearer> {
  checks = ["admin"]
  fn admit(take by: Staff<Bearer>, _given: (), edit tx: Tx) -> Admin {
    claim is_right_answer(succeeds, old by.id, old by.role == Int(Role.admin))

    let_in(edit tx, http.caller_of_staff(by), :admin)
    Admin {}
  }
}

// ## Tables
// The server has one team, whose members may read everything but the accounts.

pub type Accounts {}

Accounts is tables.Shared {
  name = "account"
  fixed = ["name", "role"]
}

pub fn accounts(_: Admin) -> sql.Writable<Accounts, sql.Everyone> { Accounts.rows() }

pub type Payloads {}

Payloads is tables.Shared {
  name = "payload"
  fixed = ["name", "registered_by"]
}

pub fn payloads() -> sql.Rows<Payloads> { Payloads.rows().read_only() }

pub fn own_payloads(scientist: Scientist) -> sql.Writable<Payloads, sql.Everyone> {
  Payloads.rows().restrict_to("registered_by = {scientist.name}")
}

pub type Dives {}

Dives is tables.Shared {
  name = "dive"
  fixed = ["name", "revision"]
}

pub fn dives() -> sql.Rows<Dives> { Dives.rows().read_only() }
pub fn dives_to_change(_: Supervisor) -> sql.Writable<Dives, sql.Everyone> { Dives.rows() }

pub type Items {}

Items is tables.Shared {
  name = "item"
  fixed = ["dive", "name", "payload"]
}

pub fn items(dive: Name) -> sql.Rows<Items> { Items.rows().where("dive = {dive}").read_only() }

pub fn items_to_change(_: Technician, dive: Name) -> sql.Writable<Items, sql.Everyone> {
  Items.rows().restrict_to("dive = {dive}")
}

// The hull is the only item that a supervisor adds. It starts at the reference point.
pub fn add_hull(_: Supervisor, dive: Name, grams: Grams) -> sql.Statement {
  """
    insert into {Items.rows()} (dive, name, grams, forward_mm, starboard_mm)
    values ({dive}, {names.hull}, {grams}, 0, 0)
    """
}

pub type Attachments {}

Attachments is tables.Shared {
  name = "attachment"
  fixed = ["dive", "name"]
}

pub fn attachments(dive: Name) -> sql.Rows<Attachments> {
  Attachments.rows().where("dive = {dive}").read_only()
}

pub fn attachments_to_change(_: Technician, dive: Name) -> sql.Writable<Attachments, sql.Everyone> {
  Attachments.rows().restrict_to("dive = {dive}")
}

pub type Releases {}

Releases is tables.Shared {
  name = "release"
  fixed = ["dive", "name"]
}

pub fn releases(dive: Name) -> sql.Rows<Releases> {
  Releases.rows().where("dive = {dive}").read_only()
}

pub fn releases_to_change(_: Technician, dive: Name) -> sql.Writable<Releases, sql.Everyone> {
  Releases.rows().restrict_to("dive = {dive}")
}

// Each row says that a release opens an attachment.
pub type Openings {}

Openings is tables.Shared {
  name = "opening"
  fixed = ["dive"]
}

pub fn openings(dive: Name) -> sql.Rows<Openings> {
  Openings.rows().where("dive = {dive}").read_only()
}

pub fn openings_to_change(_: Technician, dive: Name) -> sql.Writable<Openings, sql.Everyone> {
  Openings.rows().restrict_to("dive = {dive}")
}

pub type Plans {}

Plans is tables.Shared {
  name = "plan"
  fixed = ["dive", "name", "version"]
}

pub fn plans(dive: Name) -> sql.Rows<Plans> { Plans.rows().where("dive = {dive}").read_only() }

pub fn plans_to_change(_: Supervisor, dive: Name) -> sql.Writable<Plans, sql.Everyone> {
  Plans.rows().restrict_to("dive = {dive}")
}

pub type Approvals {}

Approvals is tables.Shared {
  name = "approval"
  fixed = ["dive", "plan"]
}

pub fn approvals(dive: Name) -> sql.Rows<Approvals> {
  Approvals.rows().where("dive = {dive}").read_only()
}

pub fn approvals_to_change(_: Supervisor, dive: Name) -> sql.Writable<Approvals, sql.Everyone> {
  Approvals.rows().restrict_to("dive = {dive}")
}

pub type Withdrawals {}

Withdrawals is tables.Shared {
  name = "withdrawal"
  fixed = ["dive", "plan", "revision", "withdrawn_by", "withdrawn_at"]
}

pub fn withdrawals(dive: Name) -> sql.Rows<Withdrawals> {
  Withdrawals.rows().where("dive = {dive}").read_only()
}

pub fn withdrawals_to_change(_: Supervisor, dive: Name) -> sql.Writable<Withdrawals, sql.Everyone> {
  Withdrawals.rows().restrict_to("dive = {dive}")
}
