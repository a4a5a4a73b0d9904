// A supervisor writes plans: which releases to fire, in order, what they're meant to shed, and what
// they suppose to be snagged. A plan is never renamed or deleted, but its lists can change.
import error
import format { Flat }
import json { Json }
import sql { Row }
import server/db { Page, Tx }
import server/http { Created, SignedIn }
import server/owned
import server/verbs { Verbs }
import ./access { Bearer, Supervisor }
import ./dives { Dive }
import ./names { Name }
import ./proposals { UnknownName }
import ./report { Report }
import ./review { Proposal }

// Reviewing the largest plan takes about 0.1 s, which is too near the usual limit on a slow
// machine.
pub const reviewing = http.Options { cpu: 2s }

// The largest plan has 1,198 names, which take 80 KB.
const long_body = http.Options { max_body: 131_072 }

pub fn add_routes(edit router: http.Router<Bearer>) {
  router.query("GET /dives/:dive/plans", list_plans)
  router.query("GET /dives/:dive/plans/:name", show_plan)
  router.with(long_body, group => {
    group.change("POST /dives/:dive/plans", add_plan)
    group.change("PATCH /dives/:dive/plans/:name", correct_plan)
  })

  router.with(reviewing, group => group.query("GET /dives/:dive/plans/:name/report", show_report))
}

pub type DistinctNames = List<Name> where names.are_distinct(it), "can't have a name twice"

// These names have no foreign keys, since a plan must never stop a technician from recording that a
// release or an item has gone.
pub data Plan {
  name: Name,
  releases: DistinctNames,
  sheds: DistinctNames = [],
  snagged: DistinctNames = [],
}

pub Plan is Json
pub Plan is Row { keyed_by = ["name"] }

// The database raises `version` whenever the plan's lists change.
pub data Stored { plan: Plan, version: Int }
pub Stored is Row { keyed_by = ["name"] }

// Fails with 404 if there's no such plan.
pub fn find(edit tx: Tx, dive: Name, name: Name) -> Stored {
  error.found(tx.find<Stored>(access.plans(dive), name))
}

// Like `find`, for a caller that has no use for the lists, which can take 80 KB.
pub fn find_version(edit tx: Tx, dive: Name, name: Name) -> Int {
  error.found(tx.one<Int>("select version from {access.plans(dive)} where name = {name}"))
}

// Returns the plan with the dive's rig as it is now.
pub fn proposal(edit tx: Tx, dive: Dive, plan: Plan) -> Proposal {
  claim before proposals.load(_, of, given) { of == dive and given == plan }
  claim proposals.load called
  claim if succeeds { last proposals.load returned loaded and loaded == result }
  claim every proposals.load(_, _, _) returned _ { succeeds }

  proposals.load(edit tx, dive, plan) catch UnknownName { field } {
    outdated =
      error.conflict("The plan names something that's been removed.", code: "plan_outdated")
    fail error.with_field(outdated, field)
  }
}

fn list_plans(
  _: SignedIn<Bearer>,
  edit tx: Tx,
  dive: Name,
  paging: owned.Wanted<100>,
) -> Page<Plan> {
  _ = dives.find(edit tx, dive)
  tx.page<Plan>(access.plans(dive), "name", paging.page())
}

fn show_plan(_: SignedIn<Bearer>, edit tx: Tx, dive: Name, name: Name) -> Plan {
  find(edit tx, dive, name).plan
}

// Fails with 400 unless the dive can have this plan. Objections don't count.
fn check_fit(edit tx: Tx, dive: Dive, plan: Plan) {
  claim succeeds
    == (not plan.sheds.has(names.hull)
      and not plan.snagged.has(names.hull)
      and proposals.load(_, dive, plan) returned _)

  error.check(not plan.sheds.has(names.hull), "The hull can't be shed.")
  error.check(not plan.snagged.has(names.hull), "The hull can't be snagged.")
  _ = proposals.load(edit tx, dive, plan) catch UnknownName { field } {
    fail error.with_field(error.bad_request("The dive has nothing of that name."), field)
  }
}

fn add_plan(supervisor: Supervisor, edit tx: Tx, dive: Name, new: Plan) -> Created<Plan> {
  check_fit(edit tx, dives.find(edit tx, dive), new)
  Created(
    tx.execute_one<Plan>("""
      insert into {access.plans_to_change(supervisor, dive)} (dive, name, releases, sheds, snagged)
      values ({dive}, {new.name}, {new.releases}::text[], {new.sheds}::text[], {new.snagged}::text[])
      on conflict (dive, name) do nothing returning *
      """)
      else fail names.taken()
  )
}

data Correction { releases: DistinctNames?, sheds: DistinctNames?, snagged: DistinctNames? }
Correction is Json { null_is_none = false }

fn correct_plan(
  supervisor: Supervisor,
  edit tx: Tx,
  dive: Name,
  name: Name,
  new: Correction,
) -> Plan {
  // Each list that's sent replaces the stored one, and the others stay.
  claim before check_fit(_, of, whole) {
    last dives.find(_, dive) returned of
      and last find(_, dive, name) returned stored
      and whole.name == stored.plan.name
      and whole.releases == (new.releases else stored.plan.releases)
      and whole.sheds == (new.sheds else stored.plan.sheds)
      and whole.snagged == (new.snagged else stored.plan.snagged)
  }

  // The harm that must never happen: lists are saved that were refused, or were never checked.
  claim before save_lists(_, _, of, whole) { of == dive and last check_fit(_, _, whole) returned _ }

  claim after find(_, _, _) returned _ { check_fit called }
  claim after check_fit(_, _, whole) returned _ { save_lists(_, _, dive, whole) called }
  claim if succeeds { last save_lists(_, _, dive, result) returned _ }

  found = dives.find(edit tx, dive)
  plan = find(edit tx, dive, name).plan
  corrected = Plan {
    name: plan.name,
    releases: new.releases else plan.releases,
    sheds: new.sheds else plan.sheds,
    snagged: new.snagged else plan.snagged,
  }

  check_fit(edit tx, found, corrected)
  save_lists(edit tx, supervisor, dive, corrected)
  corrected
}

// If they differ from the stored ones, the plan's version rises, which ends its approval.
fn save_lists(edit tx: Tx, supervisor: Supervisor, dive: Name, plan: Plan) {
  tx.must_change("""
    update {access.plans_to_change(supervisor, dive)}
    set releases = {plan.releases}::text[], sheds = {plan.sheds}::text[],
      snagged = {plan.snagged}::text[]
    where name = {plan.name}
    """)
}

data DatedReport is Json { revision: Int, plan_version: Int, report: Flat<Report> }

fn show_report(_: SignedIn<Bearer>, edit tx: Tx, dive: Name, name: Name) -> DatedReport {
  // The revision and the version that the supervisor will approve are those that this is about.
  claim if succeeds {
    last dives.find(_, dive) returned found
      and result.revision == found.revision
      and last find(_, dive, name) returned stored
      and result.plan_version == stored.version
      and last proposal(_, found, stored.plan) returned made
      and last report.of(made) returned shown
      and result.report.value == shown
  }

  claim after find(_, _, _) returned _ { proposal called }

  found = dives.find(edit tx, dive)
  stored = find(edit tx, dive, name)
  DatedReport {
    revision: found.revision,
    plan_version: stored.version,
    report: Flat(report.of(proposal(edit tx, found, stored.plan))),
  }
}
