# Reviews

## 2027-01-09, at 0db226b
**No bug was found.** Three gaps that README.md names could hurt a user, and are for the owner to
decide. Each was seen on the built server.

### For the owner, worst first
1. **A supervisor can approve lists that they never saw** (NOTES.md's question 3). On the ticket's
   dive `d`, plan `free` fires `spare`, `drop`, `latch` and `cutter`, with `basket` snagged. Sue
   reads its report, at revision 25: the basket comes free whichever release fails. Sol corrects it
   with `{"releases":["drop","spare"],"snagged":[]}`. Sue sends `{"revision":25}`, and gets 200
   `approved`, in her name, with no sign of the change. The plan still has the required lift, but
   if `spare` sticks, a snagged basket now holds the craft down. Sending an earlier approval again
   does the same, and undoes the lapse that the correction caused. The same change to the rig would
   get 409 `dive_changed`. Should this be refused too?
2. **Cutting what `to_cut` lists can sink the craft.** The hull is 10,000 g. `frame` (1,000 g) is
   joined to it by `bolt`, and carries `foam` (-30,000 g) by one line and `net` (100 g) by two. With
   no releases and `net` snagged, `to_cut` is `bolt`. That takes the lift from 18,900 g to -10,000 g,
   where cutting the net's two lines would leave 19,000 g. The owner asked for a list that ignores
   lift, and a plan that opened `bolt` would be refused. But the report doesn't warn someone who
   cuts it by hand. Should it also show the lift that's left after `to_cut`?
3. **Too many approved plans take away a dive's whole list of snags.** With 499 items whose names
   have 64 characters, all snagged in every plan, 2,500 approved plans were listed in 1.1 s. At
   3,000 the reply is 507 "ask for less at a time", and there's no way to ask for less. A real dive
   is unlikely to get there.

The owner has already accepted the other gaps that were tried: a release that opens halfway, too
little lift between steps, and a lopsided balance. Such plans are approved, as NOTES.md says.

### What was tried
All on two copies of the built server, with one database.
- 300 random rigs, each through 40 corrections, approvals, withdrawals or changes of the required
  lift. Loads, steps, failures, `to_cut`, approvals and snags agreed with a model written afresh.
- Faulty corrections beside the same faults in new plans, an outdated plan, malformed JSON, bodies
  at the limit and a byte over, odd numbers, and names such as `null`, `-` and `report`.
- Correcting as each role, as a stranger, and with a token that's revoked while the body is sent.
- 600 races of an approval with three corrections, and 12 `kill -9`s around a correction. None lost
  a list or left an unsafe plan approved. Of 600 items sent 32 at a time, just those that fit got in.
- Three shapes of dive at every limit, whose reports of up to 15 MB took under 0.1 s, and 40 reports
  at once. Reweighing a payload on 3,000 approved dives lapsed them all.
- Changes by hand that README.md says the database refuses or undoes.

Not tried: an upgrade from an older build, or a database whose locale isn't C.

## 2027-01-09, second review, at 63530b6
**No bug was found.** This one looked where the first didn't. The first's three gaps are still open,
and here are three more for the owner to decide. Each was seen on the built server.

### For the owner, worst first
1. **If two things snag, following the plan that's offered for each can sink the craft.** The hull
   is 10,000 g, and needs 5,000 g of lift. The floats `port` and `starboard` are -20,000 g each, and
   each hangs by one line that two releases open. One plan frees `port` and another `starboard`.
   Each leaves 10,000 g of lift and is approved, and the snags offer both. Firing both leaves
   -10,000 g, and a single plan that does so gets 409 `plan_unsafe`. That's as specified, since each
   plan is judged from the whole rig. But README.md says that the snags show "which plan to use when
   something snags", and nothing warns that plans can't be combined, or used one after another.
   Should it say so, or should the snags show which items a plan frees together?
2. **A withdrawal that's sent again withdraws a later approval.** Sol withdraws the approval of
   `free` for revision 26. The required lift changes, and Sue approves it for revision 28. Sol's
   `DELETE` is sent again and gets 204. The snags then have no plan for `basket`, and approving for
   28 gets 409 `approval_withdrawn`, so it takes a new plan or revision. That errs on the safe side.
   But a `DELETE` can't say which approval it means: a body of `{"revision":1}` is ignored, and the
   current one is withdrawn. Should it name the revision, as approving does?
3. **Restoring a backup silently brings back withdrawn approvals and revoked tokens.** After a
   `pg_dump`, Sol withdrew an approval and Sue's token was revoked. After `pg_restore`, her token
   worked, and the plan was `approved` and offered for its snag. Any restore loses what came later,
   but README.md says nothing of backups. Should it say to replace tokens and approve afresh?

One small mismatch, which an owner could fairly want: mounting a payload again with the very same
request gets 409 `already_aboard`, though NOTES.md says that a taken name gets `name_taken`. Nothing
is added twice, and the tests' model lists both reasons. Neither page mentions `already_aboard`.

### What was tried
- Upgrades from five older builds (d31b785, 88301fc, dd7ca08, 585c150 and 41051b3), each directly
  and all in turn, with three new copies starting at once. Rigs, revisions, reports, approvals and
  withdrawals were kept, old plans could be corrected, and each old build then refused to start.
- 267 names that sort differently, under four ICU collations (English, English that ignores
  punctuation, Czech and Danish). Pages of 1, 7 and 100 missed and repeated nothing, and reports,
  approvals and snags were those under C, apart from the order of names.
- 3,000 writes while the database's connections were cut 812 times, 142 of them at a commit's reply.
  Each success was saved, each refusal changed nothing, and none was half done. Every 503 whose
  write had been saved said that it might have been. With the database away, reads get 503, though
  `/healthz` still says `ok`.
- A database of 20,000 small dives and 60 of the largest. A new largest dive was reported in 1 s
  before `analyze` and 0.05 s after, and reweighing a payload on 20,000 dives took 0.2 s.
- Pages of 100 of the largest plans, 32 at a time. Approving and correcting the largest plan while
  eight crews changed other dives through two copies, with no 503.
- Odd `after`, `limit`, paths, methods and headers, and misspelled or repeated fields. A token
  revoked while its write waited for a lock got 401.
- The triggers after a dump and restore, and README.md's example as it's written.

Not tried: a pooler, a failover, a Postgres other than 15, or a database that was created with
another locale. The development role can't create one, so the collations were set on the columns.
