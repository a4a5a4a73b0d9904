# Notes

## Open questions about the spec
None.

## Rules that must always hold
1. An item falls away when no chain of attachments joins it to the hull, and only then. One
   forgotten cable is enough to keep it.
2. Kept and dropped weights add up exactly to the starting weight, in grams.
3. A plan can't be approved if one failed release leaves less than the required lift, or if the
   plan leaves too little when every release works.
4. An approval is for the one dive, plan and revision that were found safe, and never outlasts them.
   Any change to the rig, to the weight of a payload on it or to the required lift ends it, on every
   dive that carries that payload. So does any change to the plan's own lists.
5. Only a supervisor corrects or approves a plan, only a technician records the rigging, and only
   the scientist who registered a payload changes its weight.
6. A report agrees with rules 1 to 3 and 11 in all that it says falls, stays or survives.
7. Only an admin can learn of an account that has registered, approved and withdrawn nothing.
8. A write is saved only if its caller's token still stands when its transaction begins, however
   long before that the request was opened. Otherwise it's refused.
9. A release opens just the attachments that it was recorded with, for as long as it's there,
   whatever requests come and in whatever order.
10. Once an approval is withdrawn, that plan is never again approved for that revision, even if the
    requests race, the server restarts or the plan is corrected.
11. A plan is never approved unless every snagged item comes free and the required lift is left,
    both when all its releases work and when any one fails.
12. Opening the attachments of `to_cut` as well frees every snagged item, and no shorter list would.
13. The list of snags never offers a plan whose approval has lapsed or been withdrawn.
14. A corrected plan has the same report as a new plan with the same lists, but for `plan_version`.
15. A correction that's refused changes nothing.
16. Correcting a plan doesn't change the dive's revision, any other plan, or any other plan's
    approval.
17. A plan is approved only if its rig and its lists are still those of the report that the request
    names.
18. `after_cut` keeps exactly what a chain still joins to the hull, and its kept and dropped weights
    add up to the starting weight.
19. When the crew say what's caught, they're offered only plans that are approved now, and that free
    all of it whichever one release fails.
20. A withdrawal that names a revision never withdraws an approval for any other.

## Other rules
- One server is for one team. Roles don't include each other and never change, so someone with two
  jobs has two accounts. An admin only manages accounts, and reads.
- An admin is trusted with every account's token.
- Only an admin lists the accounts. `admin` always has a token, and no token or hash is listed.
- The account `admin` has ADMIN_TOKEN and no other token. Revoking or replacing it by a request gets
  409 `token_is_setting`: change the setting, and restart every copy of the server.
- A read that had been opened when its token was revoked may still be answered.
- A weight is at most 100 tonnes either way, and a position at most 50 m. The required lift is at
  least 1 gram.
- A dive has at most 500 items (with the hull), 2,000 attachments and 200 releases. A release opens
  1 to 100 attachments.
- A request's body is at most 64 KiB, or 128 KiB for a plan or its correction. Its address and
  headers together are at most 64 KiB, so that `caught` can name every item.
- An item of exactly 0 grams falls like any other, and isn't a float.
- An attachment weighs nothing and never breaks. Record a heavy cable as an item with two of them.
- If several releases open an attachment, any one is enough. For two that must both work, record two
  attachments side by side.
- Creating something under a name that's taken overwrites nothing. So it can't be added twice by a
  retry, and the `idempotency-key` header is ignored. Any 400 comes before `name_taken`.
- A payload can be on many dives, but on each only once. A dive is never frozen, and uses its
  payloads' latest weights. So changing one also rewrites the reports, and lapses the approvals, of
  past dives that carried it.
- The hull starts at the reference point. A technician can move or reweigh it, but not remove it.
- An item can't be removed while it has attachments.
- A release that lost attachments under an earlier build stays as it is, even if it opens nothing.
- An item that's unattached at the start counts as dropped from the start, and blocks approval.
- A release that fails stays wholly shut.
- An item of `sheds` has to fall only when every release works. If a failure would keep it aboard,
  the report says so, but that's no objection unless the item is in `snagged` too.
- Being snagged changes no weight, lift or moment, nor what falls.
- `caught` is one list. Giving it twice, or with a comma at its end, gets 400.
- A plan that an earlier build stored has nothing snagged.
- The required lift is needed only at the plan's end, and not between its releases.
- Balance is reported, and never refuses a plan.
- A plan names each release once, and each item once in a list. The hull can't be shed or snagged.
- Plans, dives and payloads are never deleted, and a plan is never renamed.
- A correction that leaves every list as it was leaves the approval too. A new order is a change.
- A plan's version rises by one with each correction that changes it, even under an earlier build.
- A plan's earlier lists aren't kept, nor who corrected it. Of two corrections to one list, the
  later wins.
- The order of names is the database's, in every list. Its locale decides where `-` and `_` go.
- If a release or an item that a plan names has been removed, its report and any attempt to approve
  it get 409 `plan_outdated`, until something of that name is recorded again, or the plan is
  corrected to leave it out. A correction that leaves it in gets 400, even `{}`.
- Approving gets 409 `dive_changed` if the revision isn't the current one, or else `plan_changed` if
  the version isn't, or else `plan_unsafe` if the report has objections, or else
  `approval_withdrawn`. A `plan_version` of `null` gets 400. Revisions rise, but not one at a time.
- Undoing a change doesn't bring an approval back. Only a plan's latest approval is kept, and
  several plans of a dive may be approved at once.
- A lapsed approval can be withdrawn, which bars only the revision that it was for. If it lapsed by
  a correction, that may be the current one. Withdrawing one that's already withdrawn, or was never
  given, gets 404 and changes nothing, whatever revision is named.
- A withdrawal's `?revision=` is compared with the approval's, and not the dive's. It covers every
  version of the plan. An empty one gets 400, so that a blank can't withdraw a later approval.
- A withdrawal doesn't change the dive's revision, any report, or another plan's approval.
- Whoever withdraws an approval becomes known to the crew by it, as whoever approves does.
- An earlier build kept no record of a withdrawal, so such a plan is `unapproved`, and isn't barred.
