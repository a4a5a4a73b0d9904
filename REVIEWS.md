# Reviews

## 2027-01-09, at 0db226b
**No bug was found.** Three gaps that README.md names could hurt a user, and are for the owner to
decide. Each was seen on the built server.

### For the owner, worst first
1. **A supervisor can approve lists that they never saw** (NOTES.md's question 3). On the ticket's
   dive `d`, plan `free` fires `spare`, `drop`, `latch` and `cutter`, with `basket` snagged. Sue
   reads its report, at revision 25: the basket comes free whichever release fails. Sol corrects it
   with `{"releases":["drop","spare"],"snagged":[]}`. Sue sends `{"revision":25}`, and gets 200
   `approved`, in her name, with no sign of the change. The plan still has the required lift, but
   if `spare` sticks, a snagged basket now holds the craft down. Sending an earlier approval again
   does the same, and undoes the lapse that the correction caused. The same change to the rig would
   get 409 `dive_changed`. Should this be refused too?
2. **Cutting what `to_cut` lists can sink the craft.** The hull is 10,000 g. `frame` (1,000 g) is
   joined to it by `bolt`, and carries `foam` (-30,000 g) by one line and `net` (100 g) by two. With
   no releases and `net` snagged, `to_cut` is `bolt`. That takes the lift from 18,900 g to -10,000 g,
   where cutting the net's two lines would leave 19,000 g. The owner asked for a list that ignores
   lift, and a plan that opened `bolt` would be refused. But the report doesn't warn someone who
   cuts it by hand. Should it also show the lift that's left after `to_cut`?
3. **Too many approved plans take away a dive's whole list of snags.** With 499 items whose names
   have 64 characters, all snagged in every plan, 2,500 approved plans were listed in 1.1 s. At
   3,000 the reply is 507 "ask for less at a time", and there's no way to ask for less. A real dive
   is unlikely to get there.

The owner has already accepted the other gaps that were tried: a release that opens halfway, too
little lift between steps, and a lopsided balance. Such plans are approved, as NOTES.md says.

### What was tried
All on two copies of the built server, with one database.
- 300 random rigs, each through 40 corrections, approvals, withdrawals or changes of the required
  lift. Loads, steps, failures, `to_cut`, approvals and snags agreed with a model written afresh.
- Faulty corrections beside the same faults in new plans, an outdated plan, malformed JSON, bodies
  at the limit and a byte over, odd numbers, and names such as `null`, `-` and `report`.
- Correcting as each role, as a stranger, and with a token that's revoked while the body is sent.
- 600 races of an approval with three corrections, and 12 `kill -9`s around a correction. None lost
  a list or left an unsafe plan approved. Of 600 items sent 32 at a time, just those that fit got in.
- Three shapes of dive at every limit, whose reports of up to 15 MB took under 0.1 s, and 40 reports
  at once. Reweighing a payload on 3,000 approved dives lapsed them all.
- Changes by hand that README.md says the database refuses or undoes.

Not tried: an upgrade from an older build, or a database whose locale isn't C.
