// Shows, for each item of a dive, which approved plans free it if it snags.
import json { Json }
import sql { Row }
import server/db { Tx }
import server/http { SignedIn }
import server/verbs { Verbs }
import ./access { Bearer }
import ./approvals
import ./dives { Dive }
import ./items { Item }
import ./names { Name }

pub fn add_routes(edit router: http.Router<Bearer>) {
  // Nothing limits a dive's plans, and a thousand of the largest would be near the usual limit.
  router.with(http.Options { cpu: 2s }, group => group.query("GET /dives/:dive/snags", list_snags))
}

// A plan, with the revision that it was last approved for, and what has happened to it since.
data Candidate is Row {
  name: Name,
  snagged: List<Name>,
  revision: Int,
  is_corrected: Bool,
  is_withdrawn: Bool,
}

// Plans that were approved for earlier revisions pile up, so they aren't read.
fn candidates(edit tx: Tx, dive: Dive) -> List<Candidate> {
  tx.all<Candidate>("""
    select plan.name, plan.snagged, approval.revision,
      approval.plan_version <> plan.version as is_corrected,
      withdrawal.plan is not null as is_withdrawn
    from {access.plans(dive.name)}
    join {access.approvals(dive.name)} on approval.plan = plan.name
    left join {access.withdrawals(dive.name)}
      on withdrawal.plan = plan.name and withdrawal.revision = approval.revision
    where approval.revision = {dive.revision} order by plan.name
    """)
}

data Snag { item: Name, plans: List<Name> }
data SnagList is Json { items: List<Snag> }

// The plans that have this item in `snagged`, and whose approval stands.
spec fn offered(plans: [Candidate], dive: Dive, item: Name) -> [Name] {
  plans
    .filter(
      plan => plan.snagged.has(item)
        and plan.revision == dive.revision
        and not plan.is_corrected
        and not plan.is_withdrawn
    )
    .map(plan => plan.name)
}

spec fn are_right(shown: [Snag], dive: Dive, aboard: [Item], plans: [Candidate]) -> Bool {
  gear = aboard.filter(item => item.name != names.hull)
  shown.size == gear.size and every at, snag in shown {
    snag.item == gear[at].name and snag.plans == offered(plans, dive, snag.item)
  }
}

fn list_snags(_: SignedIn<Bearer>, edit tx: Tx, dive: Name) -> SnagList {
  claim if succeeds {
    last dives.find(_, dive) returned found
      and last items.all(_, dive) returned aboard
      and last candidates(_, found) returned plans
      and are_right(result.items, found, aboard, plans)
  }

  found = dives.find(edit tx, dive)
  SnagList { items: snags(found, items.all(edit tx, dive), candidates(edit tx, found)) }
}

fn snags(dive: Dive, aboard: [Item], plans: [Candidate]) -> List<Snag> {
  claim are_right(result, dive, aboard, plans)

  // The harm that must never happen: the crew are sent to a plan whose approval has ended.
  claim every snag in result {
    every name in snag.plans {
      any plan in plans {
        plan.name == name
          and plan.revision == dive.revision
          and not plan.is_corrected
          and not plan.is_withdrawn
      }
    }
  }

  var listed =
    aboard.filter(item => item.name != names.hull).map(item => Snag { item: item.name, plans: [] })
  for plan in plans {
    if approvals.status(dive, plan.revision, plan.is_corrected, plan.is_withdrawn) is :approved {
      offer(edit listed, plan)
    }
  }

  listed
}

fn offer(edit listed: List<Snag>, plan: Candidate) {
  claim listed.size == old listed.size and every at, was in old listed {
    listed[at].item == was.item
      and listed[at].plans
        == if plan.snagged.has(was.item) { was.plans + [plan.name] } else { was.plans }
  }

  snagged = Set.of(plan.snagged)
  for edit snag in listed {
    if snagged.has(snag.item) { snag.plans.push(plan.name) }
  }
}
