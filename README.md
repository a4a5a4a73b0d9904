# What Drops When Released

An HTTP service, on Postgres, that follows the brackets, lines and releases holding a submersible's
equipment. For a plan of releases, it shows what falls at each step, which floats are lost, the lift
and balance that are left, and whether the craft can still rise if any one release stays shut.

## Running it
Build it with `stet build`, and give it a Postgres database (14 or later). It makes its own tables.

    export ADMIN_TOKEN=$(openssl rand -hex 16)
    DATABASE_URL=postgres://user:password@localhost/dives tmp/main

`kit/bin/with-database tmp/main` starts it on a development database instead. It listens on
127.0.0.1:8080, unless you set HOST and PORT. Set HOSTS to the names that it's reached by.

## A forgotten cable
In another shell, with the same ADMIN_TOKEN:

    api() { curl -s -H "Authorization: Bearer $1" -X "$2" "127.0.0.1:8080$3" ${4:+--json "$4"}; echo; }
    hire() {
      api $ADMIN_TOKEN POST /accounts "{\"name\":\"$1\",\"role\":\"$2\"}" >&2
      api $ADMIN_TOKEN POST /accounts/$1/token | cut -d'"' -f4
    }
    sam=$(hire sam scientist) tess=$(hire tess technician) sue=$(hire sue supervisor)

    api $sam POST /payloads '{"name":"rocks","grams":45000}'
    api $sue POST /dives '{"name":"d1","hull_grams":-40000,"required_lift_grams":10000}'
    api $tess POST /dives/d1/items '{"name":"basket","payload":"rocks","forward_mm":2000,"starboard_mm":0}'
    api $tess POST /dives/d1/attachments '{"name":"mount","kind":"bracket","from":"hull","to":"basket"}'
    api $tess POST /dives/d1/attachments '{"name":"camera","kind":"cable","from":"hull","to":"basket"}'
    api $tess POST /dives/d1/releases '{"name":"latch","opens":["mount"]}'
    api $sue POST /dives/d1/plans '{"name":"first","releases":["latch"],"sheds":["basket"]}'
    api $sue GET /dives/d1/plans/first/report

The report has `"can_be_approved":false` and `"still_held":[{"item":"basket","chain":["camera"]}]`.
One cutter would free the basket, but it might fail, so a plan that can be approved needs two:

    api $tess POST /dives/d1/releases '{"name":"cutter","opens":["mount","camera"]}'
    api $tess POST /dives/d1/releases '{"name":"spare","opens":["mount","camera"]}'
    api $sue POST /dives/d1/plans '{"name":"second","releases":["cutter","spare"],"sheds":["basket"]}'
    api $sue GET /dives/d1/plans/second/report
    api $sue PUT /dives/d1/plans/second/approval '{"revision":13}'

The revision is the one in the report. Any later change to the rig, to the weight of a payload on it
or to the required lift makes the approval `lapsed`.

## The API
Weights are whole grams **in water**, so a float's is negative, and lift is minus the weight that's
kept. Positions are millimeters forward and to starboard of a reference point that you choose. Every
dive has an item called `hull`. A name is 1 to 64 of `a-z`, `0-9`, `-` and `_`.

| Who | Request | Body |
|-|-|-|
| admin | `POST /accounts` | `name`, `role` |
| admin | `POST` or `DELETE /accounts/:name/token` | |
| scientist | `POST /payloads` | `name`, `grams` |
| its scientist | `PATCH /payloads/:name` | `grams` |
| supervisor | `POST /dives` | `name`, `hull_grams`, `required_lift_grams` |
| supervisor | `PATCH /dives/:dive` | `required_lift_grams` |
| technician | `POST /dives/:dive/items` | `name`, `payload` or `grams`, `forward_mm`, `starboard_mm` |
| technician | `PATCH /dives/:dive/items/:name` | any of `grams`, `forward_mm`, `starboard_mm` |
| technician | `POST /dives/:dive/attachments` | `name`, `kind` (`bracket`, `line` or `cable`), `from`, `to` |
| technician | `POST /dives/:dive/releases` | `name`, `opens` (attachments) |
| technician | `DELETE /dives/:dive/items/:name`, and so for attachments and releases | |
| supervisor | `POST /dives/:dive/plans` | `name`, `releases` (in order), optional `sheds` (items that must fall) |
| supervisor | `PUT /dives/:dive/plans/:plan/approval` | `revision` |
| supervisor | `DELETE /dives/:dive/plans/:plan/approval` | |

Anyone with a token can `GET` the lists of payloads, dives, and a dive's items, attachments, releases
and plans, as well as one payload, dive or plan, and a plan's `/report` and `/approval`. Payloads,
dives and plans come 100 at a time: pass a page's `next` as `?after=`. An error has an `error`, and
may have a `code` or the `field` at fault.

A report has:
- `can_be_approved`, and the `objections` if it can't: `unattached` (an item has no chain to the hull
  to begin with), `not_shed`, `too_little_lift`, or `too_little_lift_if_fails` with the release.
- `starting_grams`, and the load at the `start`. A load is `kept_grams`, `dropped_grams`,
  `lift_grams`, and the moments `pitch_gram_mm` and `roll_gram_mm`, which are positive when they
  press the bow or the starboard side down.
- `steps`: for each release, what `falls`, the `floats_lost` among those, and the load after it.
- `still_held`: each item of `sheds` that doesn't fall, with one `chain` that holds it. There may be
  others.
- `failures`: for each release, if it alone stays shut, what `stays` that would have fallen, the
  final load, and whether the plan `survives` with the required lift.

## What's proved, and what's tested
Proved for every rig and plan, once they've been read from the database:
- An item counts as dropped exactly when no chain of unopened attachments joins it to the hull.
- In every load of a report, kept and dropped weights add up exactly to the starting weight, and the
  lift is that of just the items that are still joined.
- A report says that a plan can be approved exactly when every item starts out attached, all of
  `sheds` falls, and the required lift is left both when all releases work and when any one fails.
  The function that saves an approval is only ever called with such a plan.
- Such a plan ends with the required lift, which is more than zero, in whatever order its releases
  are fired, as long as no more than one sticks.

Only tested:
- Reading a rig from its rows, saving an approval against the right plan and revision, and the JSON.
- The rest of a report: its lists of names, its moments, `survives` and which objections it gives.
  Most of these are compared with a plain model.
- That a change ends an approval, even if the two race. Triggers in the database see to that.
- Who may write what. Every route is tried with every role.

`test/largest.py` fills a dive to every limit through two copies of the built server. That dive's
report takes about 0.1 s. No check can know of a cable that nobody recorded.
