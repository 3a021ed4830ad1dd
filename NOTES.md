# Notes

README.md explains the terms that are used here. No question about the spec is open.

## Rules that must always hold

1. My successor is staying longer than I am. The same last day isn't longer.
2. A handover counts only after all of its practice, watching first and then performing, has been
   confirmed by someone who was already qualified. A confirmation is accepted only from someone who
   was qualified when the day of that practice began.
3. I'm never assigned more duties than the limit that I stated.
4. Nobody is scheduled during their exams, after they've left, or on a day when the duty doesn't
   happen.
5. We're never told that a duty is covered on a day when too few qualified people will be here.
6. Only our members see or change our club, and only I state my dates, skills and limit.
7. Nobody is put down to teach on a day before they'd be qualified.
8. We're never told that a duty only awaits practice, or is only short, while it's running out.
9. Nobody is booked for two of our duties on one day.
10. Whatever changes, nobody stays booked during their exams, after leaving, on a day when the duty
    doesn't happen, or without a qualified teacher.
11. A booking qualifies nobody, and the plan never counts on a day that passed unconfirmed.
12. Only an officer takes back a confirmation, and one request takes back only the one that it names.
13. Nothing else alters confirmed practice, except removing its successor, its duty or the club.
14. Taking back never unqualifies someone while later practice rests on their word, and an officer can
    always undo a chain from its end.
15. Agreeing all of a plan's proposals clears no flag, and agreeing only some clears none but another
    duty's `awaiting_practice`.
16. Who joined first never decides which leavers our agreed successors cover.
17. However fast a full club changes, its data stays under 500 MB, and ordinary clubs aren't held back.

## Other rules

### Days

- Today is the date in UTC. It still counts as a chance, and as a day that someone leaving today is here.
  Someone who leaves on the plan's last day counts as leaving within it.
- A monthly or yearly duty falls on the last day of a month that's too short for it.
- Exams keep someone from being scheduled, but not from counting as capable or confirming practice.

### Members

- Every member of a club sees every other's profile.
- After their leaving date a member can't be assigned a duty, but keeps their role and can confirm earlier
  practice, until they leave the club or are removed.
- A member can't lower their limit below what they're assigned. They have to drop a duty first.
- Removing a member removes their qualifications and their own handovers, but not their confirmations.
- The last officer can't step down or leave, and an account that's in a club can't be deleted.
- Someone who has a club's id can tell, by applying, that it exists and whether it has room for more
  applications.

### Systems and duties

- A skill only makes someone a possible successor. Skills match whatever their case, and a successor needs
  all of a duty's when the handover is agreed.
- To correct who was listed as qualified, or to restart a lost duty, remove the duty and list it again.
- The forecast leaves out a system that has no duties, and a system that has some can't be removed.

### Handovers and practice

- A handover may replace nobody only while its duty is short, or once the leaver has been removed.
- A handover keeps the amount of practice that its duty required when it was first agreed.
- A handover is called off when its successor drops the duty, or when either person's new leaving date means
  that the successor no longer stays longer. Its practice is kept, and counts if it's agreed again.
- Practice may be dated before the handover was agreed, but not in the future, or after either person left.
- Someone who qualified by a handover teaches, and confirms, only practice dated after the day of their
  own last one. Any other gets 403 `not_capable`. Those listed with the duty have no such first day.
- A handover that's done assigns the duty to the successor and releases the leaver, who stays qualified.

### Taking back

- A request names the day of a handover's latest practice, and gets the handover back. It gets 404 if `:on`
  isn't a date or has no practice, and 409 `not_latest` if there's a later one.
- A done handover's last practice gets 409 `relied_on` while the duty has later-dated practice that its
  successor confirmed, in a handover of any status. The message names someone whose practice has to be taken
  back first.
- The step is left to do again, and the handover's booking is removed.
- If the handover was done, its successor is no longer qualified, and any booking in which they teach lapses.
  It's open again, even if they've since dropped the duty, been replaced or passed their leaving date. But
  it's `called_off` if they no longer stay longer, or have dropped the duty and have no room for it. Either
  way, its leaver is assigned the duty if they're here and have room.
- A handover that replaces that successor goes on. Finishing it releases them, which calls off their own, and
  taking that back assigns them the duty though they aren't qualified. They may then be proposed as its
  successor, if they have room for one more duty.

### Bookings

- A booking is refused with 409 and the first of these that applies to any session: `not_open`, `wrong_count`,
  `in_the_past`, `not_a_duty_day`, `too_soon` (not in a later occurrence than the practice before it),
  `not_qualified` (the teacher isn't a member, or wasn't qualified before that day), `not_free` (exams, or
  having left) and `double_booked` (either person, for another of the club's duties).
- Several successors may be booked for one duty on one day, even with the same teacher.
- A booking never blocks a change. It goes when its handover is done or called off. Agreeing a handover that's
  already open keeps its booking, even if it then replaces someone else.
- Each confirmation uses up the first session, whatever its day or teacher, and even if the booking has lapsed.
  Someone who taught only that session can then no longer delete the booking.
- An `overdue` booking still holds its days, and a session whose day has passed still has to keep the other
  rules. So an exam that's added on that day lapses the booking.
- A `lapsed` booking holds no days, and stays so until it's replaced or deleted. A teacher who is removed stays
  null in it, even if they join again.
- In booking them all, the rarest duties choose first, and then it goes by the duty's name and the successor's.
  Both lists are in that order. An `overdue` booking is left alone, and is in neither.
- In booking them all, each handover takes its last chances by both `finish_by` and the leaver's last day, or
  else its first chances if they end by `finish_by`. The days are chosen first, with any qualified teacher,
  and the leaver then teaches when they can.
- In booking them all and in the agenda, names sort character by character, so "Zip" comes before "apt".

### The plan's dates

- A handover that's `booked` keeps its days, and is `on_time` if they end by the leaver's last day. The others
  are dated without regard to who is booked when, and one person may have sessions of several on one day.
- The last chances leave no slack, but practice can be done and confirmed at any earlier occurrence.
- Practice that doesn't fit with qualified teachers alone may also be taught by an agreed successor whose
  own does, from the day after their last session. They teach only on a day when nobody qualified is free.
  A successor who is only proposed teaches nobody.

### Places and their agreed successors

- Of leavers who go on the same day, a place is held by whoever is assigned the duty, and then by one who
  has an agreed successor. After that it goes by name, or by who joined last if no agreed handover has dates.
- An agreed successor takes their leaver's place, or an empty one once that person has left. Of several for
  one leaver, it goes to one whom qualified people teach, then to whoever outstays the most of the duty's
  leavers, then to whoever finishes first, and then by name.
- Any other agreed successor is *spare*. A spare one fills someone else's place only if they stay longer,
  and their sessions end by that person's last day, or as soon as they or any possible successor to that
  person could finish, whatever that one's room. A successor who can fill an earlier place in this way moves
  to it, if that frees their own for a spare one.

### Proposals

- When room is scarce, duties that would be lost come first, and then the places that empty soonest.
- The plan prefers a successor who can finish on time, then one who hasn't had that handover called off, and
  then whoever stays longest. It takes a second choice if that lets another place be filled. For the sake of
  a duty that's only short, it never loses another sooner within its days, but it may leave one running out
  with a second choice who stays only just past them.
- A place that can wait gets a share of the room that's left over, and is proposed and flagged once the
  person chosen for it has to begin. With nobody to choose, it waits while a newcomer would have time.
  But if everyone who could take it on time is at their limit, each of them has to have time too. Once
  it has an agreed successor, that's asked only of those who are learning another duty.
- A club that has its 2,000 handovers still gets proposals, and its flags count on them, though a new one
  can't be agreed until a member or a duty that has some is removed.

### Further successors

- If the last to know a duty that's running out would be an agreed successor, the plan proposes one further
  successor who outstays them, to replace the qualified member who stays longest. A successor who is only
  proposed gets none, and nor does one who leaves on the same day as someone qualified.
- That's judged once the duty's other proposals are counted. But when further successors take someone whom
  another such duty was counting on, every duty is judged by its agreed handovers alone.
- The further place competes for room as a duty lost on the agreed successor's last day, and if it's
  unfilled, they are its `leaver`. Whoever is chosen takes one of the duty's own places instead, if that
  would be unfilled.

### Flags

- A flag counts a successor from the day after their last session. So a late handover makes a duty `short`
  only if too few would be capable on some day up to that session.
- A gap that a late booking leaves after the plan's last day is flagged only once its place can't wait.
  Until then the handover just shows as `late`.

### Pacing

- A club is large if it could take over 500 KB, counting its text twice. That takes about 200 duties with the
  longest ASCII notes, or 1,000 finished handovers. No other club's changes are slowed or limited in rate.
- Large clubs' changes go one at a time, and after each 100 MB of them they wait while the store is compacted,
  which for the fullest club is every six or seven changes. One that waits 10 s for its turn, or for that
  compaction, gets its 429 with a `Retry-After`, and changes nothing.

### Sizes

- A club has at most 300 members, 300 applications, 100 systems, 500 duties and 2,000 handovers. An
  account is in or has applied to at most 20 clubs.
- A profile has at most 30 skills, 50 exam periods, a limit of 1,000 and a leaving date within ten
  years. A plan looks at most ten years ahead.
- A duty is listed with at most 20 qualified members, and needs 1 to 5 each of people, watches and
  performances. A name has at most 80 characters, a skill 40 and notes 1,000.
