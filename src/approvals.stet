// A supervisor approves a plan for one revision of its dive. The approval lapses with that
// revision.
import error
import json { Json }
import sql { Row }
import server/db { Tx }
import server/http { SignedIn }
import server/row
import server/verbs { Verbs }
import ./access { Bearer, Supervisor }
import ./dives { Dive }
import ./names { Name }
import ./plans
import ./review { Proposal }

pub fn add_routes(edit router: http.Router<Bearer>) {
  router.query("GET /dives/:dive/plans/:plan/approval", show_approval)
  router.with(
    plans.reviewing,
    group => group.change("PUT /dives/:dive/plans/:plan/approval", approve),
  )
  router.change("DELETE /dives/:dive/plans/:plan/approval", withdraw)
}

data Approval is Row { revision: Int, approved_by: Name, approved_at: Moment }

type Status = unapproved | approved | lapsed
data Standing is Json { status: Status, approval: Approval? }

fn standing(dive: Dive, take approval: Approval?) -> Standing {
  claim (result.status is :approved)
    == (old approval is some(given) and given.revision == dive.revision)

  given = approval else return Standing { status: :unapproved, approval: none }
  Standing {
    status: if given.revision == dive.revision { :approved } else { :lapsed },
    approval: given,
  }
}

fn show_approval(_: SignedIn<Bearer>, edit tx: Tx, dive: Name, plan: Name) -> Standing {
  found = dives.find(edit tx, dive)
  _ = plans.find(edit tx, dive, plan)
  standing(found, tx.one<Approval>("select * from {access.approvals(dive)} where plan = {plan}"))
}

// The revision of the report that the supervisor read, so that they never approve a rig unseen.
data Seen is Json { revision: Int }

fn approve(supervisor: Supervisor, edit tx: Tx, dive: Name, plan: Name, seen: Seen) -> Standing {
  // It approves what was asked for, in the caller's name, and only if that's what they've seen.
  claim before save(_, by, found, name, _) {
    by.name == supervisor.name
      and name == plan
      and dives.find(_, dive) returned found
      and found.revision == seen.revision
  }

  claim every plans.proposal(_, found, _) returned proposal {
    (save called) == (proposal.is_safe() and found.revision == seen.revision)
  }

  found = dives.find(edit tx, dive)
  proposal = plans.proposal(edit tx, found, plan)
  if seen.revision != found.revision {
    fail error.conflict("The dive has changed. Read the report again.", code: "dive_changed")
  }

  if not proposal.review().objections.is_empty() {
    fail error.conflict("The plan's report has objections.", code: "plan_unsafe")
  }

  standing(found, save(edit tx, supervisor, found, plan, proposal))
}

// This is the only place where an approval is written.
fn save(
  edit tx: Tx,
  supervisor: Supervisor,
  dive: Dive,
  plan: Name,
  proposal: Proposal,
) -> Approval {
  proved require proposal.is_safe()

  row.required(tx.execute_one<Approval>("""
    insert into {access.approvals_to_change(supervisor, dive.name)}
      (dive, plan, revision, approved_by, approved_at)
    values ({dive.name}, {plan}, {dive.revision}, {supervisor.name}, now())
    on conflict (dive, plan) do update set revision = excluded.revision,
      approved_by = excluded.approved_by, approved_at = excluded.approved_at
    returning *
    """))
}

fn withdraw(supervisor: Supervisor, edit tx: Tx, dive: Name, plan: Name) {
  tx.must_change("delete from {access.approvals_to_change(supervisor, dive)} where plan = {plan}")
}
