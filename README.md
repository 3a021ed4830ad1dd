# Handover Before Graduation

An HTTP service that predicts when a student club's systems will lose their last capable maintainer,
and schedules handovers around exams and departures.

Officers list systems and their duties, and members state their skills, exams, duty limit and
leaving date. The service proposes a successor for each leaver, picks the last chances for them to
watch the duty and then perform it, and flags the knowledge that's about to be lost. Members can
book earlier days, and each has an agenda of their booked sessions.

## Running it

    stet build
    tmp/main

It listens on 127.0.0.1:8080 and keeps its data in data/. Set `HOST`, `PORT` and `DATA` to change
those, and `HOSTS` to the names that it's reached by.

Each change saves the whole of its club, so large clubs are paced to keep their data under 500 MB. A club is
large if it could take over 500 KB, counting its text twice. That takes about 200 duties with the longest
ASCII notes, or 1,000 finished handovers. Large clubs' changes go one at a time, and after each 100 MB of them
they wait while the store is compacted, which for the fullest club is every six or seven changes. One that
waits 10 s for its turn, or for that compaction, gets 429 `too_many_changes` with a `Retry-After`, and
changes nothing. Other clubs are never paced.

## An example

This needs bash, curl and jq. Only Ann can renew the certificate, which is done each April, and she
leaves in June of the year after next. Bo has exams in the last days of her last renewal.

```bash
api() { curl -sS -X "$2" "127.0.0.1:8080$3" -H "Authorization: Bearer $1" ${4:+--json "$4"}; }
join() { curl -sS 127.0.0.1:8080/join --json '{"name":"'$1'","password":"a long password"}'; }
year=$(date +%Y)

read ann ann_id < <(join ann | jq -r '.token + " " + .id')
read bo bo_id < <(join bo | jq -r '.token + " " + .id')

club=/clubs/$(api $ann POST /clubs '{"name": "Computing Society",
  "profile": {"leaves_on": "'$((year + 2))'-06-15", "duty_limit": 3}}' | jq -r .id)
api $bo PUT $club/application '{"leaves_on": "'$((year + 4))'-06-15", "duty_limit": 2,
  "skills": ["tls"], "exams": [{"from": "'$((year + 2))'-04-12", "through": "'$((year + 2))'-04-30"}]}'
api $ann POST $club/applications/$bo_id/admit

system=$(api $ann POST $club/systems '{"name": "Mail server"}' | jq -r .id)
duty=$club/duties/$(api $ann POST $club/duties '{"system_id": "'$system'",
  "name": "Renew the certificate", "skills": ["tls"], "qualified": ["'$ann_id'"],
  "schedule": {"every": "year", "first_on": "2025-04-10", "window_days": 5}}' | jq -r .id)

# It proposes that Bo watches on April 14 next year, and performs on April 11 the year after.
api $ann GET "$club/plan?days=730" | jq

# Ann agrees the handover. Bo has in fact watched once already, and she confirms that.
api $ann PUT $duty/handovers/$bo_id '{"replaces": "'$ann_id'"}'
api $ann POST $duty/handovers/$bo_id/practice '{"step": "watch", "on": "2026-04-10"}'
api $ann GET $club/forecast | jq
```

## Routes

`POST /join` and `POST /login` take a `name` and a `password`, and return an `id` and the bearer
`token` that other routes need. There are also `POST /logout`, `DELETE /me` and `GET /healthz`.
`POST /clubs` takes a `name` and your `profile`, and makes you its officer. `GET /clubs` lists yours.
A refusal is a 4xx with an `error` code and a `message`.

These are under `/clubs/:club`, which lists the members. An officer may `DELETE` it.

| Route | Who | Body |
|-|-|-|
| `GET /forecast`, `/plan?days=365`, `/agenda` | members | |
| `GET /systems`, `/duties`, `/handovers` | members | |
| `PUT /profile` | a member, for themselves | a profile |
| `PUT /application` | anyone who has the club's id | a profile |
| `GET /applications`, `POST /applications/:id/admit` | officers | |
| `DELETE /applications/:id`, `/members/:id` | officers, or that person | |
| `PUT /members/:id/role` | officers | `role`: `officer` or `member` |
| `POST /systems`, `PUT` or `DELETE /systems/:id` | officers | `name`, `notes` |
| `POST /duties`, `PUT` or `DELETE /duties/:id` | officers | a duty, and in a POST the ids of those `qualified` |
| `PUT /duties/:id/assigned/:member` | officers | |
| `PUT /duties/:id/handovers/:successor` | officers | `replaces`: a member's id |
| `DELETE` either of those two | officers, or that person | |
| `POST /duties/:id/handovers/:successor/practice` | someone who was qualified before that day | `step`: `watch` or `perform`, and `on` |
| `DELETE /duties/:id/handovers/:successor/practice/:on` | officers | |
| `PUT /duties/:id/handovers/:successor/booking` | officers, or that person | `sessions`: an `on` and a `teacher` for each step that's left |
| `DELETE` that | the same, or one of its teachers | |
| `POST /bookings` | officers | `finish_by`: a date |

**A profile** has `leaves_on`, which is the member's last day, and `duty_limit`. It may have `skills`
and `exams`.

**A duty** has a `system_id`, a `name` and a `schedule`, whose `every` is `day`, `week`, `month` or
`year`. It can be done on any of `window_days` days (1) from `first_on` and from each repeat of it.
A duty may also have `notes`, the `skills` that a successor needs, `people_needed` (1) and `practice`
(`{"watches": 1, "performs": 1}`).

**The forecast** gives each duty's `covered_through`, the last day on which it has enough capable
people, and `known_through`, the last on which it has any. Each is null if that's already over. A
system is known until the first of its duties is lost.

**The plan** has every agreed handover, and proposes those that can't wait for `days` days. Each has
dated `sessions` with a teacher, and one of these for its `timing`:

- `on_time`: it takes the last chances before the person being replaced leaves.
- `late`: it can't finish by then, or fills a place that's already empty, so it takes the first chances.
- `stalled`: it was agreed, but the rest of its practice no longer fits.

A handover is `booked` while its booking has that status. It then has its booked days and teachers, and
is `on_time` if they end by the leaver's last day, and otherwise `late`. The others are dated without
regard to who is booked when.

Its `flags` come worst first, with a `risk` of `lost`, `about_to_be_lost` even if the plan is
followed, `short` of people for a time, or `awaiting_practice`. Each place that stays `unfilled` has
a `reason`: `nobody_to_teach`, `too_few_chances`, `no_successor`, `no_common_days` or
`successors_taken`.

A duty is *running out* if a newcomer who is always free, and began after the plan's last day, couldn't
finish its practice, even with every planned successor teaching. It's then `about_to_be_lost`, unless it's
`lost`. If it would run out with an agreed successor, the plan looks for a *further successor* to follow them.

**The plan has four limits** that an officer should know of:

- A further successor's exams don't bring their proposal forward. So a yearly duty can show
  `awaiting_practice` while their last chance to begin goes by. Ask for a longer plan, such as `days=730`,
  and agree what it proposes.
- Nobody is proposed to follow an agreed successor whose leaving would only make a duty short. A plan that
  reaches that day flags it `short`. Agree another successor who stays longer, to replace the same leaver,
  and book their days if need be.
- A `late` handover keeps its place, even from someone who could be on time. Call it off to see who is
  proposed instead, or agree that person as well.
- Each plan shares out the members' room afresh. So if you agree only some of its proposals, the next plan
  may drop another duty's early proposal, along with its `awaiting_practice`. Agree all of one plan's
  proposals before you ask for the next, or ask for a longer plan.

**Taking back a confirmation** removes a handover's latest practice, whose day is `:on`. NOTES.md says when
that's refused, and what it does to a handover that was done.

**A booking** is shown in its handover, with its `sessions` and a `status`. One is refused with 409 and
the first of these that applies to any session: `not_open`, `wrong_count`, `in_the_past`,
`not_a_duty_day`, `too_soon` (not in a later occurrence than the practice before it), `not_qualified`
(the teacher, before that day), `not_free` (exams, or having left) and `double_booked` (either person, for
another of the club's duties). Each confirmation uses up its first session, and it goes when its handover
is done or called off. It never blocks a change.

- `booked`: all is well.
- `overdue`: its first session's day has passed unconfirmed. It still holds its days.
- `lapsed`: a change left it breaking a rule. It holds no days, and stays so until it's replaced or deleted.

**`POST /bookings`** books each open handover that has no booking or a lapsed one, and returns them as
`booked` and `unbooked`. The rarest duties choose first, and then it goes by the duty's name and the
successor's. Each takes its last chances by both `finish_by` and the leaver's last day, or else its first
chances if they end by `finish_by`. The leaver teaches when they can.

**The agenda** has the `sessions` that you learn or teach in any booking, by day, with that booking's `status`.

NOTES.md has the finer rules and the limits.

## How sure it is

### Proved of whatever any route saves

- Nobody is assigned more duties than their limit, counting those that they're learning.
- While a handover is open, its successor is staying longer than the person it replaces.
- Once a duty is listed, someone new is qualified for it only by all of the practice that it required
  when their handover was first agreed, with the watching before the performing.
- Each practice is confirmed by the caller, who was listed with the duty or had finished their own
  practice before that day. Its day has come, both people were here then, and it's a day of the duty, in
  an occurrence that began after the last practice. That's judged only when it's confirmed, so a saved
  practice still counts if its confirmer has been removed, or was unqualified by an earlier release.
- Only an officer takes back a confirmation. One request takes back at most one in a club, and only the
  latest of its handover. It never unqualifies someone who confirmed later-dated practice of that duty.
- Apart from that, confirmed practice is never altered, and a qualification or a handover goes only when
  its member, its duty or its club is removed.
- Only an open handover has a booking. Unless that has lapsed, each session is on a day of the duty, when
  both people are here and out of exams, with a teacher who qualified before that day.
- Only an officer or the successor books a day or a teacher for a handover. While it's open, only they or
  one of its teachers deletes its booking. Other members' changes can still use up a session or make the
  booking lapse. That those happen only when they should is only tested.
- Only members change a club, and it always has an officer. Only an officer admits or removes others,
  changes roles, systems or duties, assigns a duty, agrees a handover or closes the club.
- Another ordinary member can take a duty from you, or call off your handover, in only two ways. They
  confirm the last practice of your successor, or you're their successor and they state a leaving date
  that's no earlier than yours.
- Only you change your profile, and you're admitted with the one that you applied with. Only you write
  your application, and only you or an officer removes it.

These assume that the library's store works as its authors say, and that its sign-in finds the right
person. The rules about a change are in `State.rules`, which also checks them before each save.

### Proved of one function

- **Valid changes are accepted.** A club accepts an agreement, a confirmation or an assignment exactly
  when its rules and limits allow it, and then records it. That the route passes on what was asked for,
  and lets in everyone it should, is only tested.
- **Accepted changes take effect.** Someone who is admitted is an ordinary member. Dropping a duty, or
  calling off its handover, unassigns it and leaves no handover of it open for that member.
- **Taking back.** A club accepts it exactly when the request names the day of the handover's latest
  practice, and that isn't `relied_on`. So a duty's latest practice can always be taken back. A refusal
  changes nothing. It removes the handover's booking and that practice, and no other practice. Each
  refusal's code, whom it names, and what becomes of other bookings, are only tested.
- **Reopening.** After taking back, a handover that was done is open again exactly when its successor
  stays longer and has room. Its leaver is assigned the duty if they're here and have room. That those
  two keep their other duties isn't proved. A handover that was open or called off stays so.
- **Bookings.** Nobody is booked for two of a club's duties on one day, leaving aside lapsed bookings.
  That's checked whenever sessions are booked, and proved of every other change. Booking qualifies nobody.
- **Schedules.** A duty happens on just the days in the windows that start at `first_on` and its repeats.
- **The forecast** lists every duty. A duty's two dates are exactly the last days on which enough
  qualified people, and any, are here. A system's is exactly the last on which each of its duties has
  someone.
- **Warnings.** Every duty that would go short or be lost within the plan's days, if no handover were
  done, is flagged with its forecast dates. It's `lost` exactly when nobody can do it today. Counting
  each planned successor from the day after their last session, a duty that's `awaiting_practice` has
  enough people on every one of those days, and one that's `short` has at least one. Neither is running
  out. That a duty with no flag isn't running out is only tested.
- **Privacy.** A route can read a club only for one of its members, and its applications only for an
  officer. An outsider who tries to read it is refused as if it didn't exist, though by applying to it
  they can tell that it does.

The proofs of the forecast and the warnings cover the dates and risks that go into the reply. Working out
today and the plan's last day, the order of the lists, their other fields and the JSON are only tested.
No proof or check says that the plan proposes a successor whenever it could. It sometimes doesn't, as its
four limits show.

### Checked as it runs

Each plan is checked before it's sent, and one that fails gets a 500:

- It has every open handover as it was agreed, and none twice.
- Successors stay longer and are within their limits. A proposed one is here, has the skills and isn't
  yet qualified, and replaces someone who is or fills a duty that's short.
- A handover is `booked` exactly when it has a booking that hasn't lapsed, none of whose days has passed.
  It then has that booking's days and teachers.
- A handover's sessions are all of the practice that's left, with the watching first. Only an agreed one
  can be `stalled`. Any other is `on_time` exactly when it ends by the leaver's last day.
- Each session is today or later, in an occurrence of its own, on a day when its successor and its
  teacher are both here and out of exams.
- Each teacher is qualified before that day, or is an agreed successor whose own sessions are all
  earlier, with qualified teachers.

The limits on an account's clubs and a club's applications are checked before each save.

### Only tested

Random clubs are compared with a day-by-day model, to test that plans pass their check, that unbooked
sessions are the last chances, that a `stalled` handover really doesn't fit, that nobody could fill an
`unfilled` place, that each `reason` is true, and that a plan can be carried out. They also test
that the places left for later can all wait at once, and that a duty that's only short never makes the plan
lose a one-person duty sooner within its days. And they test just when a duty is `about_to_be_lost`, and
when it gets a further successor or has a successor as a `leaver`.

They test that each leaver within the plan's days has a successor or an `unfilled` place, that who joined
first doesn't decide whom the agreed successors cover, and that a duty whose places are filled is `short`
only if too few would be capable. Agreeing all of a plan's proposals is tested to clear no flag. Agreeing
just one can clear another duty's `awaiting_practice`, which is the plan's fourth limit.
Examples test who is preferred as a successor, how a further one competes for room, and the four limits.

Random clubs are also booked and changed as days pass, beside a slow model. That tests which bookings are
accepted and the code of each refusal, that a booking is used up, lapses or goes just when it should, and
the order, days and teachers in booking them all. Examples test the agenda and the `overdue` status.

Scenes with and without a secret test that no reply shows an applicant a profile, or an ordinary member
an application. Other tests cover keeping clubs apart, a club's size limits, simultaneous requests,
crashes and disk faults during a confirmation, taking one back or booking them all, and opening clubs that
earlier releases saved. test/bursts.stet tests that bursts of changes to a large club don't fill the disk.
slow/largest.stet fills a club with as many members, duties and handovers as it may have, in the longest
four-byte text. Its plan then takes up to about three seconds, booking all of its handovers about 0.4 s, and
another change up to about 0.13 s. Through 2,000 agreements and 4,000 confirmations, its data stayed under
120 MB.
