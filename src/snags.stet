// Shows, for each item of a dive, which approved plans free it if it snags. If the crew say what's
// caught, it shows just those items, and just the plans that free them all.
import error
import json { Json }
import sql { Row }
import server/db { Tx }
import server/http { SignedIn }
import server/verbs { Verbs }
import ./access { Bearer }
import ./approvals { Edition }
import ./dives { Dive }
import ./items { Item }
import ./names { Name }

pub fn add_routes(edit router: http.Router<Bearer>) {
  // Nothing limits a dive's plans, and a thousand of the largest would be near the usual limit.
  router.with(http.Options { cpu: 2s }, group => group.query("GET /dives/:dive/snags", list_snags))
}

// A plan, with what it was last approved for, and when that was withdrawn if it has been.
data Candidate is Row {
  name: Name,
  snagged: List<Name>,
  version: Int,
  approved: Edition,
  withdrawn_at: Moment?,
}

// Plans that were approved for earlier revisions pile up, so they aren't read.
fn candidates(edit tx: Tx, dive: Dive) -> List<Candidate> {
  tx.all<Candidate>("""
    select plan.name, plan.snagged, plan.version, approval.revision, approval.plan_version,
      withdrawal.withdrawn_at
    from {access.plans(dive.name)}
    join {access.approvals(dive.name)} on approval.plan = plan.name
    left join {access.withdrawals(dive.name)}
      on withdrawal.plan = plan.name and withdrawal.revision = approval.revision
    where approval.revision = {dive.revision} order by plan.name
    """)
}

data Snag { item: Name, plans: List<Name> }
data SnagList is Json { items: List<Snag> }

// The plans that have this item and all that's caught in `snagged`, and whose approval stands.
spec fn offered(plans: [Candidate], dive: Dive, item: Name, caught: [Name]) -> [Name] {
  plans
    .filter(
      plan => plan.snagged.has(item)
        and every name in caught { plan.snagged.has(name) }
        and plan.approved.revision == dive.revision
        and plan.approved.plan_version == plan.version
        and plan.withdrawn_at is none
    )
    .map(plan => plan.name)
}

spec fn are_right(
  shown: [Snag],
  dive: Dive,
  aboard: [Item],
  plans: [Candidate],
  caught: [Name],
) -> Bool {
  gear =
    aboard.filter(item => item.name != names.hull and (caught.is_empty() or caught.has(item.name)))
  shown.size == gear.size and every at, snag in shown {
    snag.item == gear[at].name and snag.plans == offered(plans, dive, snag.item, caught)
  }
}

// `caught` has names with commas between them.
data Asked { caught: Text? }
Asked is http.Query { null_is_none = false }

// Returns nothing if the crew haven't said what's caught.
fn caught_among(aboard: [Item], asked: Asked) -> List<Name> {
  list = asked.caught else return []
  var caught = List<Name>()
  for name in list.split(',') {
    item = aboard.first_where(item => item.name == name)
    caught.push(error.check_field("caught", item?.name, "must name only items of this dive"))
  }

  error.check(not caught.has(names.hull), "The hull can't be caught.")
  error.check(names.are_distinct(caught), "An item can't be caught twice.")
  caught
}

fn list_snags(_: SignedIn<Bearer>, edit tx: Tx, dive: Name, asked: Asked) -> SnagList {
  claim if succeeds {
    last dives.find(_, dive) returned found
      and last items.all(_, dive) returned aboard
      and last caught_among(aboard, asked) returned caught
      and last candidates(_, found) returned plans
      and are_right(result.items, found, aboard, plans, caught)
  }

  found = dives.find(edit tx, dive)
  aboard = items.all(edit tx, dive)
  caught = caught_among(aboard, asked)
  SnagList { items: snags(found, aboard, candidates(edit tx, found), caught) }
}

fn snags(dive: Dive, aboard: [Item], plans: [Candidate], caught: [Name]) -> List<Snag> {
  claim are_right(result, dive, aboard, plans, caught)

  // The harm that must never happen: the crew are sent to a plan whose approval has ended, or that
  // wasn't judged with all that's caught.
  claim every snag in result {
    every name in snag.plans {
      any plan in plans {
        plan.name == name
          and plan.approved.revision == dive.revision
          and plan.approved.plan_version == plan.version
          and plan.withdrawn_at is none
          and every item in caught { plan.snagged.has(item) }
      }
    }
  }

  var listed = aboard
    .filter(item => item.name != names.hull and (caught.is_empty() or caught.has(item.name)))
    .map(item => Snag { item: item.name, plans: [] })
  for plan in plans {
    current = Edition { revision: dive.revision, plan_version: plan.version }
    if approvals.status(plan.approved, current, plan.withdrawn_at) is :approved {
      offer(edit listed, plan, caught)
    }
  }

  listed
}

fn offer(edit listed: List<Snag>, plan: Candidate, caught: [Name]) {
  spec frees_all = every name in caught { plan.snagged.has(name) }
  claim listed.size == old listed.size and every at, was in old listed {
    listed[at].item == was.item
      and listed[at].plans
        == if frees_all and plan.snagged.has(was.item) {
          was.plans + [plan.name]
        } else {
          was.plans
        }
  }

  snagged = Set.of(plan.snagged)
  if not caught.all(name => snagged.has(name)) { return }
  for edit snag in listed {
    if snagged.has(snag.item) { snag.plans.push(plan.name) }
  }
}
