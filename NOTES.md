# Notes

## Open questions about the spec
- **Must snagged gear still fall when a release fails?** The spec only asks for lift then. So an
  item that the plan is meant to shed has to fall when every release works. If a failure would keep
  it aboard, the report says so, but only the lift decides approval.
- **Does balance limit approval?** The spec says only that the supervisor sees it, and gives no
  limit. It's reported, and never refuses a plan.
- **Is the required lift needed between releases?** It's taken to be needed only once the whole plan
  has been fired, since the craft starts out too heavy. Each step's lift is reported.
- **Can a release fail by opening early, or halfway?** A failed release is taken to stay shut, and
  to open none of its attachments. So a plan can be approved whose one release frees a weight and a
  float together, though the craft would sink if it freed only the float.
- **Should an attachment that a release opens be removable?** It is, and the release then no longer
  opens it, with no warning. That's also the only way to correct one. So if a float's line is
  recorded again as a cable, the report keeps a float that the real cutter would lose, and the plan
  can be approved. The alternative is to refuse until the release has been removed.
- **Should a finished dive be frozen?** The spec has no end to a dive. So weighing a payload for the
  next one rewrites the reports of past dives that carried it, and lapses their approvals.
- **Should a withdrawal hold?** It leaves no record. A late or repeated request to approve the same
  revision brings the approval back, even if another supervisor withdrew it.
- **Is an admin trusted to act as anyone?** An admin can issue a token for a supervisor, and approve
  in their name. No route lists the accounts, so one that an admin added is found only in the
  database.

## Rules that must always hold
1. An item falls away when no chain of attachments joins it to the hull, and only then. One
   forgotten cable is enough to keep it.
2. Kept and dropped weights add up exactly to the starting weight, in grams.
3. A plan can't be approved if one failed release leaves less than the required lift, or if the
   plan leaves too little when every release works.
4. An approval is for the one dive, plan and revision that were found safe, and never outlasts them.
   Any change to the rig, to the weight of a payload on it or to the required lift ends it, on every
   dive that carries that payload.
5. Only a supervisor approves a plan, only a technician records the rigging, and only the scientist
   who registered a payload changes its weight.
6. A report agrees with rules 1 to 3 in all that it says falls, stays or survives.
7. Only an admin can learn of an account that has registered and approved nothing.
8. A write is saved only if its caller's token still stands when its transaction begins, however
   long before that the request was opened. Otherwise it's refused.

## Other rules
- One server is for one team. Roles don't include each other and never change, so someone with two
  jobs has two accounts. An admin only manages accounts, and reads.
- The account `admin` has ADMIN_TOKEN and no other token. Revoking or replacing it by a request gets
  409 `token_is_setting`: change the setting, and restart every copy of the server.
- A read that had been opened when its token was revoked may still be answered.
- A weight is at most 100 tonnes either way, and a position at most 50 m. The required lift is at
  least 1 gram.
- A dive has at most 500 items (with the hull), 2,000 attachments and 200 releases. A release opens
  1 to 100 attachments.
- An item of exactly 0 grams falls like any other, and isn't a float.
- An attachment weighs nothing and never breaks. Record a heavy cable as an item with two of them.
- If several releases open an attachment, any one is enough. For two that must both work, record two
  attachments side by side.
- Creating something under a name that's taken gets 409 `name_taken`, and overwrites nothing. So it
  can't be added twice by a retry, and the `idempotency-key` header is ignored.
- A payload can be on many dives, but on each only once. They all use its latest weight, so changing
  that also lapses the approvals of past dives that carried it.
- The hull starts at the reference point. A technician can move or reweigh it, but not remove it.
- An item can't be removed while it has attachments. Removing an attachment takes it out of the
  releases that opened it, and adding it again doesn't put it back.
- An item that's unattached at the start counts as dropped from the start, and blocks approval.
- A plan names each release once, and can't shed the hull. Plans, dives and payloads are never
  deleted, and a plan is never edited.
- If a release or an item that a plan names has been removed, its report and any attempt to approve
  it get 409 `plan_outdated`, until something of that name is recorded again.
- Approving gets 409 `dive_changed` if the revision isn't the current one, and 409 `plan_unsafe` if
  the report has objections. Revisions rise, but not one at a time.
- An approval's `status` is `unapproved`, `approved` or `lapsed`. Undoing a change doesn't bring one
  back. Only a plan's latest approval is kept, and several plans of a dive may be approved at once.
