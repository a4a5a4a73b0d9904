# What Drops When Released

A research submersible has to be able to shed weight or snagged equipment, but one forgotten cable
can keep a released basket attached. This HTTP service follows the brackets, lines and releases that
hold a craft's equipment, and keeps them in Postgres.

Scientists register their payloads, and technicians record a dive's *rig*, which is every item,
attachment and release aboard. A supervisor writes a *plan* of releases to fire. Its *report* shows
what falls at each step, which floats are lost, the lift and balance that are left, and whether the
craft can still rise if any one release stays shut. Only a plan that's safe can be approved.

## An example: a forgotten cable
Run these in bash, from the project's folder. They need Stet, Postgres, openssl and curl 7.82 or
later. First build the server, and start it on a new development database.

    stet build
    export ADMIN_TOKEN=$(openssl rand -hex 16)
    DATA=$(mktemp -d) kit/bin/with-database tmp/main 2> server.log &
    curl -s --retry 30 --retry-delay 1 --retry-connrefused 127.0.0.1:8080/healthz; echo

The admin gives each of the crew an account and a token.

    api() { curl -s -H "Authorization: Bearer $1" -X "$2" "127.0.0.1:8080$3" ${4:+--json "$4"}; echo; }
    hire() {
      api $ADMIN_TOKEN POST /accounts "{\"name\":\"$1\",\"role\":\"$2\"}" >&2
      api $ADMIN_TOKEN POST /accounts/$1/token | cut -d'"' -f4
    }
    sam=$(hire sam scientist) tess=$(hire tess technician) sue=$(hire sue supervisor)

The crew rig a basket of rocks, which is held by a bracket and by a camera's cable. The plan is to
shed the basket, but its latch opens only the bracket.

    api $sam POST /payloads '{"name":"rocks","grams":45000}'
    api $sue POST /dives '{"name":"d1","hull_grams":-40000,"required_lift_grams":10000}'
    api $tess POST /dives/d1/items '{"name":"basket","payload":"rocks","forward_mm":2000,"starboard_mm":0}'
    api $tess POST /dives/d1/attachments '{"name":"mount","kind":"bracket","from":"hull","to":"basket"}'
    api $tess POST /dives/d1/attachments '{"name":"camera","kind":"cable","from":"hull","to":"basket"}'
    api $tess POST /dives/d1/releases '{"name":"latch","opens":["mount"]}'
    api $sue POST /dives/d1/plans '{"name":"up","releases":["latch"],"sheds":["basket"]}'
    api $sue GET /dives/d1/plans/up/report

The report has `"can_be_approved":false` and `"still_held":[{"item":"basket","chain":["camera"]}]`.
One cutter would free the basket, but it might fail, so a plan that can be approved needs two:

    api $tess POST /dives/d1/releases '{"name":"cutter","opens":["mount","camera"]}'
    api $tess POST /dives/d1/releases '{"name":"spare","opens":["mount","camera"]}'
    api $sue PATCH /dives/d1/plans/up '{"releases":["cutter","spare"]}'
    api $sue GET /dives/d1/plans/up/report
    api $sue PUT /dives/d1/plans/up/approval '{"revision":13,"plan_version":2}'

The report has no objections now, so the last request gets `"status":"approved"`. Its two numbers
are the ones in the report. When you've finished, stop the server.

    kill $!

## What a report has
Weights are whole grams **in water**, so a float's is less than 0, and lift is minus the weight
that's kept. Positions are millimeters forward and to starboard of a reference point that you
choose. Every dive has an item called `hull`, and an item falls when no chain of attachments joins
it to that.

A plan has three lists. Its `releases` are fired in order, its `sheds` are the items that must fall,
and its `snagged` are the items that it supposes to be caught, all at once. One of those is still
snagged if a chain joins it to the hull at the plan's end, and then the craft doesn't rise, whatever
its lift.

- `revision` rises whenever the dive's rig or its required lift changes. `plan_version` starts at 1,
  and rises by one whenever the plan's lists change.
- `can_be_approved` says whether the plan is safe. If it isn't, `objections` gives the reasons:
  - `unattached` names an item that has no chain to the hull to begin with.
  - `not_shed` names an item of `sheds` that doesn't fall when every release works.
  - `too_little_lift` means that the required lift isn't left when every release works.
  - `too_little_lift_if_fails` names a release whose failure leaves too little.
  - `still_snagged` names a snagged item that doesn't fall when every release works.
  - `still_snagged_if_fails` names a release whose failure keeps one that would otherwise fall.
- `starting_grams` is the weight of everything, and `start` is the load before any release. A *load*
  is `kept_grams`, `dropped_grams`, `lift_grams`, and the moments `pitch_gram_mm` and
  `roll_gram_mm`, which are positive when they press the bow or the starboard side down.
- `steps` shows for each release what `falls`, the `floats_lost` among those, and the load after it.
- `failures` shows for each release how the plan ends if that one alone stays shut. It has what
  `stays` that would have fallen, what's `still_snagged`, the final load, and whether the plan
  `survives`, which takes the required lift and nothing still snagged.
- `still_held` has each item of `sheds` that doesn't fall, with one `chain` that holds it. There may
  be others.
- `to_cut` has the fewest attachments that would have to be opened as well, when every release
  works, to free all that's snagged. They may be of any kind, even if no release opens them. Of the
  shortest lists, it's the one that drops the fewest items. **It takes no account of lift,** so
  cutting them may lose a float that the craft needs. Read `after_cut` first.
- `after_cut` shows how things end if every release works and `to_cut` is opened as well. It has
  what `falls` by the cut, beyond what the releases dropped, the `floats_lost` among those, the
  load, and `enough_lift`, which says whether the required lift is left. It raises no objection.

**A failed release is taken to stay wholly shut.** One that opens early or halfway isn't covered, so
an approved plan could still sink if a release freed a float and not the weight that goes with it.
And no check can know of a cable that nobody recorded.

## Approving, correcting and withdrawing
A supervisor approves a plan by sending the `revision` and `plan_version` of the report that they
read. An approval's `status` is `unapproved`, `approved`, `lapsed` or `withdrawn`. Any later change
to the rig, to the weight of a payload on it, to the required lift or to the plan makes it `lapsed`.

Correcting a plan replaces each list that's sent, and keeps the others. The whole plan is then
checked as a new one is. If any list has changed, even in its order, the plan's approval lapses, and
it has to be approved again. That raises the plan's version, and changes no revision, other plan or
other approval. Approving any but the current version gets 409 `plan_changed`, even if the lists
have been put back as they were. Read the report again, and approve that.

A supervisor can also withdraw an approval. That changes no revision, report or other approval. The
status stays `withdrawn` until the plan is approved again, even if the rig changes. Until then
`approval` shows the one that was withdrawn, and `withdrawal` has `withdrawn_by` and `withdrawn_at`.
Approving that plan for that revision gets 409 `approval_withdrawn`, whoever asks and however the
plan is corrected. A later revision can be approved as usual, and so can a new plan with the same
releases.

A withdrawal may say which approval it means, by adding that approval's revision to its address, as
in `?revision=13`. If it would withdraw one for any other revision, it gets 409 `approval_changed`.
**Only a withdrawal with a revision is safe to send again.** One without takes whichever approval is
the latest when it arrives. **A misspelled `?revision=` is ignored,** as if it had been left out.

## When something snags
`GET /dives/:dive/snags` says which plan to use when something snags. Its `items` has every item but
the hull, by name and on one page, each as `{"item":"basket","plans":["free"]}`. Those are the plans
that have the item in `snagged` and are now `approved`, so an empty list shows gear that has no
approved way out. A plan that only sheds or drops the item isn't listed.

**Each plan is judged alone, from the whole rig, so plans can't be combined or used one after
another.** Two that each leave enough lift may sink the craft together. So if several things are
caught, name them all, as in `GET /dives/:dive/snags?caught=port,starboard`. That lists just those
items, by name, each with only the approved plans whose `snagged` has all of them. An empty list, a
repeated name, the hull or an unknown item gets 400. **A misspelled `?caught=` is ignored,** as if
it had been left out, so check that the reply has just the items that you named.

## The API
Send your token as `Authorization: Bearer TOKEN`. An admin is trusted with every account's token,
and could therefore act as a supervisor.

| Who | Request | Body |
|-|-|-|
| admin | `GET /accounts`, which gives each one's `name`, `role` and `has_token` | |
| admin | `POST /accounts` | `name`, `role` |
| admin | `POST` or `DELETE /accounts/:name/token` | |
| scientist | `POST /payloads` | `name`, `grams` |
| its scientist | `PATCH /payloads/:name` | `grams` |
| supervisor | `POST /dives` | `name`, `hull_grams`, `required_lift_grams` |
| supervisor | `PATCH /dives/:dive` | `required_lift_grams` |
| technician | `POST /dives/:dive/items` | `name`, `payload` or `grams`, `forward_mm`, `starboard_mm` |
| technician | `PATCH /dives/:dive/items/:name` | any of `grams`, `forward_mm`, `starboard_mm` |
| technician | `POST /dives/:dive/attachments` | `name`, `kind` (`bracket`, `line` or `cable`), `from`, `to` |
| technician | `POST /dives/:dive/releases` | `name`, `opens` (attachments) |
| technician | `DELETE /dives/:dive/items/:name`, and so for attachments and releases | |
| supervisor | `POST /dives/:dive/plans` | `name`, `releases` (in order), optional `sheds` (items that must fall) and `snagged` (items that are caught) |
| supervisor | `PATCH /dives/:dive/plans/:plan` | any of `releases`, `sheds`, `snagged` |
| supervisor | `PUT /dives/:dive/plans/:plan/approval` | the report's `revision` and `plan_version` (1 if it's left out) |
| supervisor | `DELETE /dives/:dive/plans/:plan/approval`, with an optional `?revision=` | |

Anyone with a token can `GET` the lists of payloads, dives, and a dive's items, attachments,
releases, plans and snags, as well as one payload, dive or plan, and a plan's `/report` and
`/approval`. Accounts, payloads, dives and plans come by name, 100 at a time: pass a page's `next`
as `?after=`.

### Refusals
An error has an `error`, and may have a `code` or the `field` at fault.

Creating something under a name that's taken gets 409 `name_taken`, as when a request is sent again.
Mounting a payload that's already on the dive, under a name that's free, gets 409 `already_aboard`.

Removing an attachment that a release opens gets 409 `attachment_in_use`, whose `error` names every
such release. To correct the attachment, remove those releases first, and then record them again.

### Limits
- A name is 1 to 64 of `a-z`, `0-9`, `-` and `_`.
- A weight is at most 100 tonnes either way, and a position at most 50 m. The required lift is from
  1 gram to 100 tonnes.
- A dive has at most 500 items (with the hull), 2,000 attachments and 200 releases. A release opens
  1 to 100 attachments.
- A request's body is at most 64 KiB, or 128 KiB for a plan or its correction. Its address and
  headers together are at most 64 KiB, so that `caught` can name every item.

At those limits, a report takes about 0.2 s, or up to 2 s until Postgres has analyzed the new rows.
Nothing limits a dive's plans. Its snags took about 1 s with 2,000 approved plans that each name
every item, even with all of them caught. With 3,000 of those, they exceed a request's memory and
get a 507.

## Running it for a crew
Give the server a Postgres database (14 or later) by setting DATABASE_URL, as in
`DATABASE_URL=postgres://user:password@localhost/dives tmp/main`. It makes its own tables. It won't
start without an ADMIN_TOKEN of at least 16 bytes. It listens on 127.0.0.1:8080, unless you set HOST
and PORT. Set HOSTS to the names that it's reached by.

**`/healthz` needs no token, and doesn't look at the database.** So it answers 200 even while the
database is down.

**Restoring a backup brings back withdrawn approvals and revoked tokens.** So replace the tokens
afterward, and look over the approvals.

**Stop every copy of the old build before you upgrade.** These two kinds would mislead the crew:
- A build from before commit b61d744 doesn't know of corrections, and an older one may not know of
  snags or withdrawals. It could show an approval as standing once it's withdrawn or its plan is
  corrected, or approve a plan that leaves the craft snagged. It refuses to start on the upgraded
  database, but a copy that's running goes on.
- A build from before commit 8900e01 has no `plan_version` in its reports. It approves lists that
  nobody has read, and ignores `?caught=` and `?revision=`. Nothing keeps it from starting.

An upgrade keeps what an earlier build stored, even a release that opens nothing. A plan from before
snags has nothing snagged. One whose approval was withdrawn before withdrawals were recorded is
`unapproved`, and can be approved again.

## What's proved, and what's tested
A supervisor relies on these promises, which are proved for every rig and plan:
1. An item is reported as dropped exactly when no chain of attachments joins it to the hull.
2. Kept and dropped weights add up exactly to the starting weight.
3. A plan is approved only if it frees all that's snagged and leaves the required lift, both when
   every release works and when any one stays shut.
4. A plan is approved only for the revision and the version that the supervisor sent, and only if
   those are the current ones.

Reading and saving the right rows is only tested, and so is the lapse of an approval when the rig
changes. The rest of this page gives the details.

The proofs begin with the rows that the queries return, and end with the record that's sent as JSON
or handed to the statement that saves it. They don't see what SQL does. Nor do they show that every
good request is answered. A slip could refuse one before its rig is read, and it could still panic
or time out.

### Proved of reports
These hold for every rig and plan.
- A report is made from just the items, weights, positions, attachments, releases and plan that were
  read for its dive, and has the revision and the version that were read with them. Once they're
  read, a plan is called outdated only if it names something that isn't there.
- An item counts as dropped exactly when no chain of unopened attachments joins it to the hull.
- In every load of a report, kept and dropped weights add up exactly to the starting weight. The
  lift and both moments are those of just the items that are still joined.
- `falls` lists exactly the items that a step parts from the hull, and none of those is aboard
  later. `floats_lost` is those of them that weigh less than 0 grams.
- For each failed release, `stays` lists exactly the items that would otherwise fall, and
  `still_snagged` exactly the snagged items that are still joined. `survives` is true exactly when
  nothing is still snagged and the required lift is left.
- `still_held` lists exactly the items of `sheds` that don't fall, each with a chain that does hold
  it.
- `after_cut` is for the very attachments that `to_cut` names. It keeps exactly what a chain still
  joins to the hull once they're opened too, and its `falls` is exactly what they part from it.
  `enough_lift` is true exactly when the required lift is left, so never when the craft would sink.
- A report gives each objection that applies, and no other. It says that a plan can be approved
  exactly when the plan is **safe**, which takes all of these:
  - Every item starts out attached.
  - All of `sheds` falls when every release works.
  - All of `snagged` falls and the required lift is left, both when every release works and when any
    one stays shut.
- A safe plan frees all of `snagged` and leaves the required lift in whatever order its releases are
  fired, as long as no more than one stays shut.

### Proved of approvals, corrections and roles
- The server approves only a safe plan, and only for the dive, revision and lists that it has just
  reviewed, in the same transaction.
- Once its rig is read, the plan that was asked for is approved, in the caller's name, exactly when
  it's safe, the revision and the version that were sent are the current ones, and no withdrawal is
  found for that revision.
- A plan is never shown as `approved` if a withdrawal is found for the current revision, or if its
  version isn't the one that was approved. (The database raises a plan's version when its lists
  change.) That a change to the rig makes it show as `lapsed` is only partly proved, and is tested.
- The list of snags has each item but the hull, or just those that are caught. Of the plans that are
  found, it offers exactly those that have the item and all that's caught in `snagged`, were
  approved for the current revision and their current version, and aren't found to be withdrawn.
  Reading the names from `caught`, and refusing a bad list, are only tested.
- A correction saves, and replies with, just the lists that were sent and the stored ones for the
  rest. Once the rig is read, it's saved exactly when every name is in the rig and the hull isn't
  shed or snagged. Refusing a repeated name or a `null`, and that each 400 is the one that a new
  plan gets, are only tested.
- Once a plan's latest approval is found, it's withdrawn, in the caller's name, exactly when no
  withdrawal of it is found, and the request names its revision or none.
- A write that's for one role lets its caller in exactly when they signed in with that role, and
  their token is found to be still valid when the write begins.

Wherever those say "found", the finding is only tested. So is recording a withdrawal.

### Checked on every report
Opening the attachments of `to_cut` as well frees every snagged item, and no shorter list would. The
check is proved to be enough, and a list that failed it would get a 500. That the search always
passes it, and picks the list that drops the fewest items, is only tested, by trying every set of
attachments on small rigs.

### Checked by the database
It checks these at each write, even one that's made by hand.
- A change to the rig, to a payload's weight or to the required lift raises the dive's revision,
  which ends its approvals. A revision never falls.
- A payload is reweighed or mounted only in a serializable transaction, since otherwise a race could
  leave an approval standing. So start a repair by hand with `begin isolation level serializable`.
- A change to a plan's lists raises its version, which ends its approval. A version never falls.
- An approval is a supervisor's, and is for the dive's current revision and the plan's current
  version.
- A plan keeps its name and its dive, and never has the hull in `snagged`.
- A withdrawal is never edited or deleted, and no approval is saved for its plan and revision.
- An attachment can't be removed while a release opens it.
- Names are unique, an attachment joins two items of its own dive, and a dive has a hull and not
  too many items, attachments or releases.

Those catch slips, and not someone who sets out to get around them, as by deleting a payload and
adding it again in one statement. Only the server checks that a weight or a position is in range.

### Only tested
- The statements read and write the right rows and columns, the JSON is right, and objections and
  names come in order. Two dives with the same names and payloads are taken through 32 drawn
  histories of adding, correcting, removing, approving and withdrawing. After each step their items,
  attachments, releases, plans, reports, approvals and snags are compared with the plain model in
  src/model.tests. While a plan is on offer, so are the snags for every set of caught items.
- A corrected plan has a new plan's report but for its version, and a correction changes no
  revision, other plan or other approval. Corrections to different lists at once are all kept, and a
  report's version goes with its lists even during one.
- The right refusal is given when several apply, and a creation that's sent again gets `name_taken`.
- An upgrade leaves revisions, approvals and withdrawals as they were.
- A release goes on opening just what it was recorded with, even if requests race.
- A withdrawal holds through races, crashes, restarts and corrections.
- The database's triggers cover every change, and end an approval even if the two race.
- Tokens are looked up rightly, each route asks for the right role, and only its own scientist
  reweighs a payload. Every route is tried with every role, and every write with a token that's
  revoked or replaced while the request is being sent.
- A supervisor or a stranger can't tell from a reply whether someone else has an account, until that
  person registers a payload, approves a plan or withdraws an approval.

`stet prove` checks the proofs, and `stet test --scripts` runs the tests. Two scripts use two copies
of the built server, and need `psql`. `test/largest.py` fills two dives to every limit, and
`test/races_and_repairs.py` races requests with each other and with repairs by hand.
