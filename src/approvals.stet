// A supervisor approves one version of a plan, for one revision of its dive. The approval lapses
// with either. A withdrawal is for one revision and every version, and is kept for good.
import error
import json { Json }
import sql { Row }
import server/db { Tx }
import server/http { SignedIn }
import server/row
import server/verbs { Verbs }
import ./access { Bearer, Supervisor }
import ./dives { Dive }
import ./names { Name }
import ./plans
import ./review { Proposal }

pub fn add_routes(edit router: http.Router<Bearer>) {
  router.query("GET /dives/:dive/plans/:plan/approval", show_approval)
  router.with(
    plans.reviewing,
    group => group.change("PUT /dives/:dive/plans/:plan/approval", approve),
  )
  router.change("DELETE /dives/:dive/plans/:plan/approval", withdraw)
}

data Approval is Row { revision: Int, approved_by: Name, approved_at: Moment }
data Withdrawal is Row { withdrawn_by: Name, withdrawn_at: Moment }

// A plan's latest approval as it's stored: what's shown of it, and the version that it was given
// for.
data Saved is Row { approval: Approval, plan_version: Int }

fn latest(edit tx: Tx, dive: Name, plan: Name) -> Saved? {
  tx.one<Saved>("select * from {access.approvals(dive)} where plan = {plan}")
}

fn withdrawal_of(edit tx: Tx, dive: Name, plan: Name, revision: Int) -> Withdrawal? {
  tx.one<Withdrawal>(
    "select * from {access.withdrawals(dive)} where plan = {plan} and revision = {revision}"
  )
}

pub type Status = unapproved | approved | lapsed | withdrawn
data Standing is Json { status: Status, approval: Approval? = none, withdrawal: Withdrawal? = none }

// One revision of a dive's rig, with one version of a plan's lists. An approval is for just one.
pub data Edition { revision: Int, plan_version: Int }
pub Edition is Row

// `withdrawn_at` is from the withdrawal of the revision that was approved, if there is one.
pub fn status(approved: Edition, current: Edition, withdrawn_at: Moment?) -> Status {
  if withdrawn_at is not none { return :withdrawn }
  if approved == current { :approved } else { :lapsed }
}

fn standing(dive: Dive, version: Int, saved: Saved, take withdrawal: Withdrawal?) -> Standing {
  claim (result.status is :approved)
    == (saved.approval.revision == dive.revision
      and saved.plan_version == version
      and old withdrawal is none)

  approved = Edition { revision: saved.approval.revision, plan_version: saved.plan_version }
  current = Edition { revision: dive.revision, plan_version: version }
  Standing {
    status: status(approved, current, withdrawal?.withdrawn_at),
    approval: saved.approval,
    withdrawal,
  }
}

fn show_approval(_: SignedIn<Bearer>, edit tx: Tx, dive: Name, plan: Name) -> Standing {
  // The harm that must never happen: the crew are told that a withdrawn approval stands.
  claim if succeeds and result.status is :approved {
    last dives.find(_, dive) returned found
      and last withdrawal_of(_, dive, plan, found.revision) returned none
  }

  // Or that a plan is approved, when that was for lists which it no longer has.
  claim if succeeds and result.status is :approved {
    last latest(_, dive, plan) returned some(saved)
      and last plans.find_version(_, dive, plan) returned version
      and version == saved.plan_version
  }

  found = dives.find(edit tx, dive)
  version = plans.find_version(edit tx, dive, plan)
  saved = latest(edit tx, dive, plan) else return Standing { status: :unapproved }
  standing(found, version, saved, withdrawal_of(edit tx, dive, plan, saved.approval.revision))
}

// The report that the supervisor read, so that they never approve a rig or a plan's lists unseen.
data Seen is Json { revision: Int, plan_version: Int = 1 }

fn approve(supervisor: Supervisor, edit tx: Tx, dive: Name, plan: Name, seen: Seen) -> Standing {
  // It approves what was asked for, in the caller's name, and only for what they've seen.
  claim before save(_, by, found, stored, _) {
    by.name == supervisor.name
      and dives.find(_, dive) returned found
      and plans.find(_, found.name, plan) returned stored
      and found.revision == seen.revision
      and stored.version == seen.plan_version
  }

  claim after plans.find(_, _, _) returned _ { plans.proposal called }

  claim every plans.proposal(_, found, given) returned proposal {
    is_fit = proposal.is_safe()
      and found.revision == seen.revision
      and last plans.find(_, found.name, plan) returned stored
      and stored.version == seen.plan_version
    (withdrawal_of called) == is_fit
      and (save called)
        == (is_fit and last withdrawal_of(_, found.name, given.name, found.revision) returned none)
  }

  found = dives.find(edit tx, dive)
  stored = plans.find(edit tx, found.name, plan)
  proposal = plans.proposal(edit tx, found, stored.plan)
  if seen.revision != found.revision {
    fail error.conflict("The dive has changed. Read the report again.", code: "dive_changed")
  }

  if seen.plan_version != stored.version {
    fail error.conflict("The plan has changed. Read the report again.", code: "plan_changed")
  }

  if not proposal.review().objections.is_empty() {
    fail error.conflict("The plan's report has objections.", code: "plan_unsafe")
  }

  if withdrawal_of(edit tx, found.name, stored.plan.name, found.revision) is not none {
    fail error.conflict("That revision's approval was withdrawn.", code: "approval_withdrawn")
  }

  standing(found, stored.version, save(edit tx, supervisor, found, stored, proposal), none)
}

// This is the only place where an approval is written.
fn save(
  edit tx: Tx,
  supervisor: Supervisor,
  dive: Dive,
  stored: plans.Stored,
  proposal: Proposal,
) -> Saved {
  proved require proposal.is_safe()

  row.required(tx.execute_one<Saved>("""
    insert into {access.approvals_to_change(supervisor, dive.name)}
      (dive, plan, revision, plan_version, approved_by, approved_at)
    values ({dive.name}, {stored.plan.name}, {dive.revision}, {stored.version},
      {supervisor.name}, now())
    on conflict (dive, plan) do update
    set revision = excluded.revision, plan_version = excluded.plan_version,
      approved_by = excluded.approved_by, approved_at = excluded.approved_at
    returning *
    """))
}

// The revision of the approval that the supervisor means. Without it, they mean the latest.
data Meant { revision: Int? }
Meant is http.Query { null_is_none = false }

// Fails with 404 if there's no approval, or if it has been withdrawn already.
fn withdraw(supervisor: Supervisor, edit tx: Tx, dive: Name, plan: Name, meant: Meant) {
  // The harm that must never happen: an approval is withdrawn that the supervisor didn't mean.
  claim before save_withdrawal(_, by, of, name, revision) {
    by.name == supervisor.name
      and of == dive
      and name == plan
      and last latest(_, dive, plan) returned some(saved)
      and revision == saved.approval.revision
      and (meant.revision is none or meant.revision == some(revision))
  }

  // Withdrawing stays easy: nothing else keeps an approval from being withdrawn.
  claim after latest(_, _, _) returned some(saved) {
    revision = saved.approval.revision
    withdrawal_of(_, dive, plan, revision) called
      and (save_withdrawal called)
        == (last withdrawal_of(_, dive, plan, revision) returned none
          and (meant.revision is none or meant.revision == some(revision)))
  }

  approval = error.found(latest(edit tx, dive, plan)).approval
  if withdrawal_of(edit tx, dive, plan, approval.revision) is not none { fail error.not_found() }
  if meant.revision is some(revision) and revision != approval.revision {
    fail error.conflict("The approval is for another revision.", code: "approval_changed")
  }

  save_withdrawal(edit tx, supervisor, dive, plan, approval.revision)
}

fn save_withdrawal(edit tx: Tx, supervisor: Supervisor, dive: Name, plan: Name, revision: Int) {
  tx.must_change("""
    insert into {access.withdrawals_to_change(supervisor, dive)}
      (dive, plan, revision, withdrawn_by, withdrawn_at)
    values ({dive}, {plan}, {revision}, {supervisor.name}, now())
    on conflict (dive, plan, revision) do nothing
    """)
}
