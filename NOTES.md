# Notes

## Open questions about the spec
- **Must snagged gear still fall when a release fails?** The spec only asks for lift then. So an
  item that the plan is meant to shed has to fall when every release works. If a failure would keep
  it aboard, the report says so, but only the lift decides approval.
- **Does balance limit approval?** The spec says only that the supervisor sees it, and gives no
  limit. It's reported, and never refuses a plan.
- **Is the required lift needed between releases?** It's taken to be needed only once the whole plan
  has been fired, since the craft starts out too heavy. Each step's lift is reported.
- **Can a release fail by opening early, or halfway?** A failed release is taken to stay shut, and
  to open none of its attachments.

## Rules that must always hold
1. An item falls away when no chain of attachments joins it to the hull, and only then. One
   forgotten cable is enough to keep it.
2. Kept and dropped weights add up exactly to the starting weight, in grams.
3. A plan can't be approved if one failed release leaves less than the required lift, or if the
   plan leaves too little when every release works.
4. An approval never outlasts what it was given for. Any change to the rig, to the weight of a
   payload on it or to the required lift ends it.
5. Only a supervisor approves a plan, only a technician records the rigging, and only the scientist
   who registered a payload changes its weight.
