# Notes

## Open questions about the spec
None.

## Rules that must always hold
1. An item falls away when no chain of attachments joins it to the hull, and only then. One
   forgotten cable is enough to keep it.
2. Kept and dropped weights add up exactly to the starting weight, in grams.
3. A plan is never approved unless every snagged item comes free and the required lift is left,
   both when all its releases work and when any one fails.
4. A report agrees with rules 1 to 3 in all that it says falls, stays or survives, `after_cut`
   included.
5. Opening the attachments of `to_cut` as well frees every snagged item, and no shorter list would.
6. An approval is for just the rig and the lists that were found safe, which are those of the report
   that its request names, and never outlasts them. Any change to the plan's own lists ends it. So
   does any change to the rig, to the required lift or to the weight of a payload on it, on every
   dive that carries that payload.
7. Once an approval is withdrawn, that plan is never again approved for that revision, even if the
   requests race, the server restarts or the plan is corrected.
8. A withdrawal that names a revision never withdraws an approval for any other.
9. The snags offer only plans that are approved now, and never one whose approval has lapsed or been
   withdrawn. Each frees all that the crew say is caught, whichever one release fails.
10. A corrected plan has the same report as a new plan with the same lists, but for `plan_version`.
    A correction changes only that plan and its approval, and one that's refused changes nothing.
11. A release opens just the attachments that it was recorded with, for as long as it's there,
    whatever requests come and in whatever order.
12. Only a supervisor corrects or approves a plan, only a technician records the rigging, and only
    the scientist who registered a payload changes its weight.
13. A write is saved only if its caller's token still stands when its transaction begins, however
    long before that the request was opened. Otherwise it's refused.
14. Only an admin can learn of an account that has registered, approved and withdrawn nothing.

## Other rules
### Accounts and requests
- One server is for one team. Roles don't include each other and never change, so someone with two
  jobs has two accounts. An admin only manages accounts, and reads.
- The account `admin` always has ADMIN_TOKEN, and no other token. Revoking or replacing it by a
  request gets 409 `token_is_setting`: change the setting, and restart every copy of the server.
- No token or hash is listed.
- A read that had been opened when its token was revoked may still be answered.
- Creating something under a name that's taken overwrites nothing, so the `idempotency-key` header
  is ignored. Any 400 comes before `name_taken`.
- The order of names is the database's, in every list. Its locale decides where `-` and `_` go.
- Plans, dives and payloads are never deleted.

### Rigs
- An attachment weighs nothing and never breaks. Record a heavy cable as an item with two of them.
- If several releases open an attachment, any one is enough. For two that must both work, record two
  attachments side by side.
- A payload can be on many dives. A dive is never frozen, and uses its payloads' latest weights. So
  changing one also rewrites the reports, and lapses the approvals, of past dives that carried it.
- The hull starts at the reference point. A technician can move or reweigh it, but not remove it.
- An item can't be removed while it has attachments.
- Revisions rise, but not one at a time.

### Plans and reports
- A plan names each release once, and each item once in a list.
- An item that's unattached at the start counts as dropped from the start.
- The required lift is needed only at the plan's end, and not between its releases.
- Balance is reported, and never refuses a plan.
- A plan's earlier lists aren't kept, nor who corrected it. Of two corrections to one list, the
  later wins.
- If a release or an item that a plan names has been removed, its report and any attempt to approve
  it get 409 `plan_outdated`, until something of that name is recorded again, or the plan is
  corrected to leave it out. A correction that leaves it in gets 400, even `{}`.
- `caught` is one list. Giving it twice, or with a comma at its end, gets 400.

### Approvals and withdrawals
- Approving gets 409 `dive_changed` if the revision isn't the current one, or else `plan_changed` if
  the version isn't, or else `plan_unsafe` if the report has objections, or else
  `approval_withdrawn`. A `plan_version` of `null` gets 400.
- A correction that leaves every list as it was doesn't end an approval, but undoing a change
  doesn't bring one back.
- Only a plan's latest approval is kept, and several plans of a dive may be approved at once.
- A lapsed approval can be withdrawn, which bars only the revision that it was for. If it lapsed by
  a correction, that may be the current one. Withdrawing one that's already withdrawn, or was never
  given, gets 404 and changes nothing, whatever revision is named.
- A withdrawal's `?revision=` covers every version of the plan. An empty one gets 400, so that a
  blank can't withdraw a later approval.
