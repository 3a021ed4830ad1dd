# Notes

## Open questions

The tickets leave this open. It has the answer that the program goes by.

- **May agreeing one proposal withdraw another duty's, and its flag?** It may, though rule 15 is worded
  against it. Room is shared out afresh in each plan. So if a club agrees only some of its proposals, a
  duty that was `awaiting_practice` only because the person chosen for it had to begin early can lose that
  person. It has no flag while someone else with room could begin after the plan's last day, though another
  waiting duty may be counting on that room. No worse flag goes this way, and none does once all of the
  proposals are agreed. The alternative is to flag a duty whenever anyone who could take it has to begin,
  which would flag many that aren't flagged today.

## Settled by the owner

- **What is an assigned duty?** One that a member looks after or is learning. Knowing how to do a
  duty uses none of their limit, so a member can be qualified for more than they're assigned.
- **What if a member's new dates mean that a successor no longer stays longer?** The dates are
  accepted, since they're facts, and the handover is called off. Its confirmed practice is kept.
- **What if a member lowers their limit below what they have?** It's refused until they drop a duty.
- **Does a skill make someone capable?** No. Members state their own skills, so a skill only makes
  them a possible successor. Officers say who is qualified when they list a duty, and after that only
  a handover qualifies anyone. To correct that list, or restart a lost duty, remove it and list it again.
- **Should a club that has its 2,000 handovers get proposals?** It does, and its flags count on them,
  though agreeing a new one is refused until a member or a duty that has some is removed.
- **Is it a secret that a club exists?** Not from someone who has its id. By applying, they can tell that
  it does, and whether it has room for more applications.
- **Should the last chances leave any slack?** They don't, and a plan may give one person unbooked sessions
  of several duties on one day. Practice can be booked, done and confirmed at any earlier occurrence.
- **Does access end on the leaving date?** No. After it, a member isn't capable and can't be given a
  duty, but keeps their role and can confirm earlier practice until they leave the club or are removed.
- **Is there a rate limit on changing a club?** No, except that a large club's changes are slowed, as
  README.md says, so that they can't fill the disk.
- **Does a duty that needs several people get a further successor as well as its other proposals?** Only
  if it would still run out with the agreed successor once those are counted. But when further successors
  take someone whom another such duty was counting on, every duty is judged by its agreed handovers alone.
- **May a duty be left running out, so that another needn't be short?** It may. It takes a second choice
  who stays past the plan's last day, however briefly, and is then flagged `about_to_be_lost`.
- **What if a booking names a teacher who isn't a member?** It gets 409 `not_qualified`, in that rule's turn.
- **Does a booking bring its duty's flag forward?** No. A place that could wait still can, so a gap that
  a late booking leaves after the plan's last day is flagged only once the place is due. Until then the
  handover just shows as `late`.
- **How do names sort, in booking them all and in the agenda?** Character by character, so "Zip" comes
  before "apt".
- **What if reopening a done handover would break rule 1 or 3?** Dates and limits may have changed since.
  The confirmation is still taken back, so that the forecast is true, but the handover is `called_off` if
  its successor no longer stays longer, or has dropped the duty and has no room for it. A leaver who has no
  room isn't assigned the duty.
- **What becomes of what a successor did while they were wrongly qualified?** Later practice that they
  confirmed has to be taken back before they can be unqualified. A handover that replaces them goes on:
  finishing it releases them, which calls off their own, and taking that back assigns them the duty, even
  though they aren't qualified.

## Rules that must always hold

1. My successor is staying longer than I am. The same last day isn't longer.
2. A handover counts only after all of its practice, watching first and then performing, has been
   confirmed by someone who was already qualified. A confirmation is accepted only from someone who
   was qualified when the day of that practice began.
3. I'm never assigned more duties than the limit that I stated.
4. Nobody is scheduled during their exams, after they've left, or on a day when the duty doesn't
   happen.
5. We're never told that a duty is covered on a day when too few qualified people will be here.
6. Only our members see or change our club, and only I state my dates, skills and limit.
7. Nobody is put down to teach on a day before they'd be qualified.
8. We're never told that a duty only awaits practice, or is only short, while it's running out.
9. Nobody is booked for two of our duties on one day.
10. Whatever changes, nobody stays booked during their exams, after leaving, on a day when the duty
    doesn't happen, or without a qualified teacher.
11. A booking qualifies nobody, and the plan never counts on a day that passed unconfirmed.
12. Only an officer takes back a confirmation, and one request takes back only the one that it names.
13. Nothing else alters confirmed practice, except removing its successor, its duty or the club.
14. Taking back never unqualifies someone while later practice rests on their word, and an officer can
    always undo a chain from its end.
15. Agreeing a proposal never makes a flag vanish while its duty is no safer. The open question above
    has the one exception that's known.
16. Who joined first never decides which leavers our agreed successors cover.
17. However fast a full club changes, its data stays under 500 MB, and ordinary clubs aren't held back.

## Other rules

- Today is the date in UTC. It still counts as a chance, and as a day that someone leaving today is here.
- Exams keep someone from being scheduled, but not from counting as capable or confirming practice.
- Skills match whatever their case, and a successor needs all of a duty's when the handover is agreed.
- A monthly or yearly duty falls on the last day of a month that's too short for it.
- Each practice takes a later occurrence than the one before, so a yearly duty takes two years or more.
- Practice may be dated before the handover was agreed, but not in the future, or after either person left.
- Someone who qualified by a handover teaches, and confirms, only practice dated after the day of their
  own last one. Any other gets 403 `not_capable`. Those listed with the duty have no such first day.
- A confirmation that's saved stays until it's taken back, whenever its confirmer qualified.
- Taking back reopens a done handover even if its successor has since dropped the duty, been replaced or
  passed their leaving date. Any booking in which they teach lapses. An `:on` that isn't a date gets 404.
- A leaver who gets a duty back, but is neither qualified nor learning it, may be proposed as its successor.
  Like anyone else, they then need room for one more duty.
- A handover keeps the amount of practice that its duty required when it was first agreed.
- A handover that's done assigns the duty to the successor and releases the leaver, who stays qualified.
- A handover may replace nobody only while its duty is short, or once the leaver has been removed.
- Dropping a duty that one is learning calls its handover off. Agreeing it again keeps its practice.
- Removing a member removes their qualifications and their own handovers, but not their confirmations.
- Several successors may be booked for one duty on one day, even with the same teacher.
- A confirmation uses up a booking's first session, whatever its day or teacher, and even if the booking
  has lapsed. Someone who taught only that session can then no longer delete the booking.
- A session whose day has passed still has to keep the other rules, so an exam added on it lapses its booking.
- Agreeing a handover that's already open keeps its booking, even if it then replaces someone else.
- A removed teacher stays null in a booking, even if they join again.
- In booking them all, the days are chosen first, with any qualified teacher, and then who teaches. Both
  lists are in the order that the handovers chose in. An `overdue` booking is left alone, and is in neither.
- The plan replaces only those whose leaving makes a duty short, whoever is assigned to it.
- Of several agreed successors for one leaver, the place goes to one whom qualified people teach, then to
  whoever outstays the most of the duty's leavers, then to whoever finishes first, and then by name.
- Of leavers who go on the same day, a place is held by whoever is assigned the duty, and then by one who
  has an agreed successor. After that it goes by name, or by who joined last if no agreed handover has dates.
- An agreed successor is *spare* if the person they replace holds no place, or has another successor. One
  whose leaver has left takes an empty place as their own. A spare one fills someone else's only if they
  stay longer, and their sessions end by that person's last day, or as soon as they or any possible
  successor to that person could finish, whatever that one's room. A successor who can fill an earlier
  place in this way moves to it, if that frees their own for a spare one.
- Practice that doesn't fit with qualified teachers alone may also be taught by an agreed successor whose
  own does, from the day after their last session. They teach only on a day when nobody qualified is free.
- If the last to know a duty that's running out would be an agreed successor, the plan proposes one further
  successor who outstays them, to replace the qualified member who stays longest. That competes for room as
  a duty lost on the agreed successor's last day, and if it's unfilled, they are its `leaver`.
- A successor who is only proposed gets no further one, and nor does one who leaves on the same day as
  someone qualified. A further successor takes one of the duty's own places instead, if it would be unfilled.
- When room is scarce, duties that would be lost come first, and then the places that empty soonest.
- It prefers a successor who can finish on time, then one who hasn't had that handover called off, and
  then whoever stays longest. It takes a second choice if that lets another place be filled, but never
  loses a duty sooner within its days for the sake of one that's only short.
- A place that can wait gets a share of the room that's left over, and is proposed and flagged once the
  person chosen for it has to begin. With nobody to choose, it waits while a newcomer would have time.
  But if everyone who could take it on time is at their limit, each of them has to have time too. Once
  it has an agreed successor, that's asked only of those who are learning another duty.
- A duty is *running out* if a newcomer who is always free, and begins after the plan's last day, couldn't
  finish its practice, even with every planned successor teaching from the day after their last session.
  It's then `about_to_be_lost`, unless it's `lost`.
- A late handover makes a duty `short` only if too few would be capable on some day up to its last session.
- A flag counts a successor from the day after their last session. Someone who leaves on the plan's last
  day counts as leaving within it.
- The forecast leaves out a system that has no duties, and a system that has some can't be removed.
- The last officer can't step down or leave, and an account that's in a club can't be deleted.
- Every member of a club sees every other's profile.
- A club has at most 300 members, 300 applications, 100 systems, 500 duties and 2,000 handovers. An
  account is in or has applied to at most 20 clubs.
- A profile has at most 30 skills, 50 exam periods, a limit of 1,000 and a leaving date within ten
  years. A plan looks at most ten years ahead.
- A duty is listed with at most 20 qualified members, and needs 1 to 5 each of people, watches and
  performances. A name has at most 80 characters, a skill 40 and notes 1,000.
