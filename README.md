# Handover Before Graduation

A student club loses knowledge each time its members graduate. This HTTP service predicts when the club's
systems will lose their last capable maintainer. It then proposes who should learn each job and on which
days, around everyone's exams, and flags the knowledge that's about to be lost.

## The ideas

A **duty** is a job that one of the club's systems needs each day, week, month or year, such as renewing a
certificate. Officers list the duties, and say who is already **qualified** for each. A qualified member is
**capable** of the duty until they leave.

Each member states their skills, exams, leaving date and duty limit. The limit counts the duties that they're
**assigned**, which are those that they look after or are learning. Merely knowing a duty doesn't count.

A duty has a **place** for each person that it needs. The capable members who stay longest hold its places,
whoever is assigned it, so the duty goes short only when one of them leaves.

A **handover** passes a duty from such a leaver to a successor who stays longer. Once a duty is listed, it's
the only way to become qualified. An officer agrees it, and the successor then watches the duty and performs
it. Each of those **sessions** takes a separate occurrence of the duty, so a yearly one takes two years to
learn. Someone qualified confirms each session afterward, and an officer can take back a mistaken confirmation.

The **forecast** says when each duty will go short, and when it will be lost, if no handover is done. The
**plan** proposes the handovers that can't wait, dates each at its last chances, and flags the duties at risk.

A **booking** sets aside a day and a teacher for each session that a handover has left, so that the club
needn't wait for the last chances. It **lapses** if a later change, such as a new exam, makes it impossible.

## Getting a plan

Build the server and start it:

    stet build
    tmp/main

It listens on 127.0.0.1:8080 and keeps its data in data/. Set `HOST`, `PORT` and `DATA` to change those, and
`HOSTS` to the names that it's reached by.

Then run this in another terminal, with bash, curl and jq. Only Ann can renew the certificate, which is done
between April 10 and 14. She leaves in June of the year after next, and Bo has exams from April 12 that year.

```bash
api() { curl -sS -X "$2" "127.0.0.1:8080$3" -H "Authorization: Bearer $1" ${4:+--json "$4"}; }
join() { curl -sS 127.0.0.1:8080/join --json '{"name":"'$1'","password":"a long password"}'; }
year=$(date +%Y)

# Ann founds the club, and admits Bo.
read ann ann_id < <(join ann | jq -r '.token + " " + .id')
read bo bo_id < <(join bo | jq -r '.token + " " + .id')
club=/clubs/$(api $ann POST /clubs '{"name": "Computing Society",
  "profile": {"leaves_on": "'$((year + 2))'-06-15", "duty_limit": 3}}' | jq -r .id)
api $bo PUT $club/application '{"leaves_on": "'$((year + 4))'-06-15", "duty_limit": 2, "skills": ["tls"],
  "exams": [{"from": "'$((year + 2))'-04-12", "through": "'$((year + 2))'-04-30"}]}' > /dev/null
api $ann POST $club/applications/$bo_id/admit

# She lists the duty, and asks for a plan of the next two years.
system=$(api $ann POST $club/systems '{"name": "Mail server"}' | jq -r .id)
duty=$club/duties/$(api $ann POST $club/duties '{"system_id": "'$system'",
  "name": "Renew the certificate", "skills": ["tls"], "qualified": ["'$ann_id'"],
  "schedule": {"every": "year", "first_on": "2025-04-10", "window_days": 5}}' | jq -r .id)
api $ann GET "$club/plan?days=730" | jq -r '
  (.handovers[] | "\(.standing): \(.successor.name) replaces \(.replaces.name)",
    (.sessions[] | "  \(.step) on \(.on) with \(.teacher.name)")),
  (.flags[] | "\(.duty.name): \(.risk)")'

# She agrees the handover. Bo has in fact watched once already, and she confirms that.
api $ann PUT $duty/handovers/$bo_id '{"replaces": "'$ann_id'"}' > /dev/null
api $ann POST $duty/handovers/$bo_id/practice '{"step": "watch", "on": "2026-04-10"}' |
  jq -r '"The handover is \(.status), with \(.practice | length) session confirmed."'
```

In 2027 it prints this:

    proposed: bo replaces ann
      watch on 2028-04-14 with ann
      perform on 2029-04-11 with ann
    Renew the certificate: awaiting_practice
    The handover is open, with 1 session confirmed.

## Reading a plan

A plan has every agreed handover, and proposes those that can't wait for `days` days. Each has dated
`sessions` with a teacher, and one of these for its `timing`:

- It's `on_time` if it can take the last chances before the leaver goes.
- It's `late` if it can't finish by then, or fills a place that's already empty. It takes the first chances.
- It's `stalled` if it was agreed, but the rest of its practice no longer fits.

The plan's `flags` come worst first, and each has one of these for its `risk`:

- A duty is `lost` if nobody who is here can do it.
- It's `about_to_be_lost` if that will happen even though the plan is followed, or if it's **running out**.
  That means that a newcomer who is always free, and began after the plan's last day, couldn't finish its
  practice, even with every planned successor teaching.
- It's `short` if it will have too few people for a time.
- It's `awaiting_practice` if the plan keeps it covered, as long as the sessions are done and confirmed.

Each place that stays `unfilled` has a `reason`, which is `nobody_to_teach`, `too_few_chances`,
`no_successor`, `no_common_days` or `successors_taken`.

The plan has four limits that an officer should know of:

1. If a duty would run out with its agreed successor, the plan looks for a further successor to follow them,
   but that person's exams don't bring their proposal forward. So a yearly duty can show `awaiting_practice`
   while their last chance to begin goes by. Ask for a longer plan, such as `days=730`, and agree what it
   proposes.
2. Nobody is proposed to follow an agreed successor whose leaving would only make a duty short. A plan that
   reaches that day flags it `short`. Agree another successor who stays longer, to replace the same leaver,
   and book their days if need be.
3. A `late` handover keeps its place, even from someone who could be on time. Call it off to see who is
   proposed instead, or agree that person as well.
4. Each plan shares out the room under the members' limits afresh. So if you agree only some of its proposals,
   the next plan may drop another duty's proposal, along with its `awaiting_practice`. Agree all of one plan's
   proposals before you ask for the next, or ask for a longer plan.

## How sure it is

### What is proved

These hold of whatever any route saves, assuming that the library's store works as its authors say and that
its sign-in finds the right person:

- Nobody is assigned more duties than their limit.
- While a handover is open, its successor is staying longer than the person it replaces.
- Once a duty is listed, someone new is qualified for it only by all of the practice that it required
  when their handover was first agreed, with the watching before the performing.
- A session is confirmed only by the caller, who was qualified before its day. That day has come, both people
  were here then, and it's in a later occurrence of the duty than the last session. This is judged only when
  it's confirmed, so the session still counts if its confirmer has since gone.
- Only an officer takes back a confirmation, one at a time, and only the latest of its handover. That never
  unqualifies someone who confirmed later-dated practice of the duty.
- Otherwise confirmed practice is never altered, and a qualification or a handover goes only when its member,
  its duty or its club is removed.
- Only an open handover has a booking. Unless that has lapsed, each session is on a day of the duty, when
  both people are here and out of exams, with a teacher who qualified before that day.
- Only an officer or the successor books a handover. While it's open, only they or one of its teachers
  deletes its booking, though other members' changes can use up a session or make it lapse.
- Only members change a club, and it always has an officer. Only an officer admits or removes others,
  changes roles, systems or duties, assigns a duty, agrees a handover or closes the club.
- An ordinary member can take a duty from you, or call off your handover, in only two ways. They confirm your
  successor's last session, or you're their successor and they state a leaving date no earlier than yours.
- Only you write your profile or your application, and you're admitted with the profile that you applied
  with. Only you or an officer removes your application.

These are proved of the functions that the routes call:

- A club accepts an agreement, a confirmation or an assignment exactly when its rules and limits allow it, and
  then records it. Someone who is admitted is an ordinary member. Dropping a duty, or calling off its
  handover, unassigns it and leaves no handover of it open for that member.
- A club takes back a confirmation exactly when it's the handover's latest, and doesn't qualify someone who
  confirmed later practice of the duty. That removes the handover's booking and no other practice, and a
  refusal changes nothing. A handover that was done reopens exactly when its successor stays longer and has
  room, and its leaver is assigned the duty if they're here and have room. Any other keeps its status.
- Booking qualifies nobody. No other change leaves someone booked for two of a club's duties on one day,
  lapsed bookings aside.
- A duty happens on just the days that its schedule gives.
- The forecast lists every duty. A duty's two dates are exactly the last days on which enough qualified people,
  and any, are here. A system's is exactly the last on which each of its duties has someone.
- The plan flags every duty that would go short or be lost within its days if no handover were done, and gives
  its forecast dates. A flag says `lost` exactly when nobody can do the duty today. Counting each planned
  successor from the day after their last session, a duty that's `awaiting_practice` has enough people on
  each of those days, and one that's `short` has at least one. Neither is running out.
- A route can read a club only for one of its members, and its applications only for an officer. An outsider
  who tries to read it is refused as if it didn't exist.

### What is checked on every call

A booking is refused if it would put someone down for two duties on one day, and the limits on an account's
clubs and a club's applications are checked before each save. A plan gets a 500 unless all of this is true:

- It has every open handover once, as it was agreed, and each proposal has a successor whom the club's rules
  allow. Successors stay longer, and are within their limits.
- A handover's sessions are all of the practice that's left, with the watching first, unless it's agreed and
  `stalled`. Any other is `on_time` exactly when it ends by the leaver's last day.
- A handover is `booked` exactly when it has a booking that hasn't lapsed, none of whose days has passed. It
  then has that booking's days and teachers.
- Each session is today or later, in an occurrence of its own, when both people are here and out of exams.
- Each teacher is qualified before that day, or is an agreed successor whose own sessions are all earlier,
  with qualified teachers.

### What is only tested

The plan's choice of people and days isn't proved. Nothing says that it proposes a successor whenever it could,
and its four limits show that it sometimes doesn't.

- Plans of random clubs are compared with a day-by-day model. That tests their dates, their unfilled places and
  reasons, what they leave for later, their further successors, and that a duty with no flag isn't running out.
  It also tests which flags stay once all of a plan's proposals are agreed, or any one of them.
- Random clubs are booked and changed beside another model. That tests which bookings are refused, when one is
  used up, lapses or goes, and the order, days and teachers in booking them all.
- Examples test who is preferred as a successor, the four limits and the agenda. They also test today's date,
  the order of lists, the JSON, the codes of refusals, and that a route passes on what was asked for and lets
  in everyone it should. That taking back leaves people their other duties isn't proved.
- Simulations test that no reply leaks a profile or an application, and cover simultaneous requests, crashes
  and disk faults. Other tests cover a club's size limits, data that earlier releases saved, and pacing.

`stet prove --thorough` runs the proofs, and `stet test --thorough --scripts` runs the tests.

## The API

`POST /join` and `POST /login` take a `name` and a `password`, and return an `id` and the bearer
`token` that other routes need. There are also `POST /logout`, `DELETE /me` and `GET /healthz`.
`POST /clubs` takes a `name` and your `profile`, and makes you its officer. `GET /clubs` lists yours.
A refusal is a 4xx with an `error` code and a `message`.

The other routes are under `/clubs/:club`, which lists the members. An officer may `DELETE` it.

| Route | Who | Body |
|-|-|-|
| `GET /forecast`, `/plan?days=365`, `/agenda` | members | |
| `GET /systems`, `/duties`, `/handovers` | members | |
| `PUT /profile` | a member, for themselves | a profile |
| `PUT /application` | anyone who has the club's id | a profile |
| `GET /applications`, `POST /applications/:id/admit` | officers | |
| `DELETE /applications/:id`, `/members/:id` | officers, or that person | |
| `PUT /members/:id/role` | officers | `role`: `officer` or `member` |
| `POST /systems`, `PUT` or `DELETE /systems/:id` | officers | `name`, `notes` |
| `POST /duties`, `PUT` or `DELETE /duties/:id` | officers | a duty, and in a POST the ids of those `qualified` |
| `PUT /duties/:id/assigned/:member` | officers | |
| `PUT /duties/:id/handovers/:successor` | officers | `replaces`: a member's id |
| `DELETE` either of those two | officers, or that person | |
| `POST /duties/:id/handovers/:successor/practice` | someone who was qualified before that day | `step`: `watch` or `perform`, and `on` |
| `DELETE /duties/:id/handovers/:successor/practice/:on` | officers | |
| `PUT /duties/:id/handovers/:successor/booking` | officers, or that person | `sessions`: an `on` and a `teacher` for each step that's left |
| `DELETE` that | the same, or one of its teachers | |
| `POST /bookings` | officers | `finish_by`: a date |

**A profile** has `leaves_on`, which is the member's last day, and `duty_limit`. It may have `skills`
and `exams`.

**A duty** has a `system_id`, a `name` and a `schedule`, whose `every` is `day`, `week`, `month` or
`year`. It can be done on any of `window_days` days (1) from `first_on` and from each repeat of it.
A duty may also have `notes`, the `skills` that a successor needs, `people_needed` (1) and `practice`
(`{"watches": 1, "performs": 1}`).

**The forecast** gives each duty's `covered_through`, the last day on which it has enough capable
people, and `known_through`, the last on which it has any. Each is null if that's already over. A
system is known until the first of its duties is lost.

**A booking** is shown in its handover, with its `sessions` and a `status`. That's `booked` while all is well,
`overdue` once its first session's day has passed unconfirmed, and `lapsed` once a change has left it breaking
a rule. **`POST /bookings`** books each open handover that has no booking or a lapsed one, to end by
`finish_by`, and returns them as `booked` and `unbooked`.

**The agenda** has the `sessions` that you learn or teach in any booking, by day, with that booking's `status`.

**A large club's changes are paced,** so that they can't fill the disk. One that waits too long gets 429
`too_many_changes`, and can be sent again. In a club that's filled to its limits, as slow/largest.stet does,
the plan takes up to about three seconds, booking all of the handovers about 0.4 s, and another change up to
about 0.13 s. Through 2,000 agreements and 4,000 confirmations, its data stayed under 120 MB.

NOTES.md has the finer rules, such as those for bookings and taking back, and the limits on sizes.
