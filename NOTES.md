# Notes

## Open questions

SPEC.md is a brief, and leaves these open. Each has the answer that the program goes by.

- **What is an assigned duty?** One that a member looks after or is learning. Knowing how to do a
  duty uses none of their limit, so a member can be qualified for more than they're assigned.
- **What if a member's new dates mean that a successor no longer stays longer?** The dates are
  accepted, since they're facts, and the handover is called off. Its confirmed practice is kept.
- **What if a member lowers their limit below what they have?** It's refused until they drop a duty.
- **Does a skill make someone capable?** No. Members state their own skills, so a skill only makes
  them a possible successor.

## Rules that must always hold

1. My successor is staying longer than I am. The same last day isn't longer.
2. A handover counts only after all of its practice, watching first and then performing, has been
   confirmed by someone who was already qualified.
3. I'm never assigned more duties than the limit that I stated.
4. Nobody is scheduled during their exams, after they've left, or on a day when the duty doesn't
   happen.
5. We're never told that a duty is covered on a day when too few qualified people will be here.
6. Only our members see or change our club, and only I state my dates, skills and limit.
