# Handover Before Graduation

An HTTP service that predicts when a student club's systems will lose their last capable maintainer,
and schedules handovers around exams and departures.

Officers list systems and their duties, and members state their skills, exams, duty limit and
leaving date. The service proposes a successor for each leaver, picks the last chances for them to
watch the duty and then perform it, and flags the knowledge that's about to be lost.

## Running it

    stet build
    tmp/main

It listens on 127.0.0.1:8080 and keeps its data in data/. Set `HOST`, `PORT` and `DATA` to change
those, and `HOSTS` to the names that it's reached by.

## An example

This needs bash, curl and jq. Only Ann can renew the certificate, which is done each April, and she
leaves in June of the year after next. Bo has exams in the last days of her last renewal.

```bash
api() { curl -sS -X "$2" "127.0.0.1:8080$3" -H "Authorization: Bearer $1" ${4:+--json "$4"}; }
join() { curl -sS 127.0.0.1:8080/join --json '{"name":"'$1'","password":"a long password"}'; }
year=$(date +%Y)

read ann ann_id < <(join ann | jq -r '.token + " " + .id')
read bo bo_id < <(join bo | jq -r '.token + " " + .id')

club=/clubs/$(api $ann POST /clubs '{"name": "Computing Society",
  "profile": {"leaves_on": "'$((year + 2))'-06-15", "duty_limit": 3}}' | jq -r .id)
api $bo PUT $club/application '{"leaves_on": "'$((year + 4))'-06-15", "duty_limit": 2,
  "skills": ["tls"], "exams": [{"from": "'$((year + 2))'-04-12", "through": "'$((year + 2))'-04-30"}]}'
api $ann POST $club/applications/$bo_id/admit

system=$(api $ann POST $club/systems '{"name": "Mail server"}' | jq -r .id)
duty=$club/duties/$(api $ann POST $club/duties '{"system_id": "'$system'",
  "name": "Renew the certificate", "skills": ["tls"], "qualified": ["'$ann_id'"],
  "schedule": {"every": "year", "first_on": "2025-04-10", "window_days": 5}}' | jq -r .id)

# It proposes that Bo watches on April 14 next year, and performs on April 11 the year after.
api $ann GET "$club/plan?days=730" | jq

# Ann agrees the handover. Bo has in fact watched once already, and she confirms that.
api $ann PUT $duty/handovers/$bo_id '{"replaces": "'$ann_id'"}'
api $ann POST $duty/handovers/$bo_id/practice '{"step": "watch", "on": "2026-04-10"}'
api $ann GET $club/forecast | jq
```

## Routes

`POST /join` and `POST /login` take a `name` and a `password`, and return an `id` and the bearer
`token` that other routes need. There are also `POST /logout`, `DELETE /me` and `GET /healthz`.
`POST /clubs` takes a `name` and your `profile`, and makes you its officer. `GET /clubs` lists yours.
A refusal is a 4xx with an `error` code and a `message`.

These are under `/clubs/:club`, which lists the members. An officer may `DELETE` it.

| Route | Who | Body |
|-|-|-|
| `GET /forecast`, `/plan?days=365` | members | |
| `GET /systems`, `/duties`, `/handovers` | members | |
| `PUT /profile` | a member, for themselves | a profile |
| `PUT /application` | anyone who has the club's id | a profile |
| `GET /applications`, `POST /applications/:id/admit` | officers | |
| `DELETE /applications/:id`, `/members/:id` | officers, or that person | |
| `PUT /members/:id/role` | officers | `role`: `officer` or `member` |
| `POST /systems`, `PUT` or `DELETE /systems/:id` | officers | `name`, `notes` |
| `POST /duties`, `PUT` or `DELETE /duties/:id` | officers | a duty, and in a POST the ids of those `qualified` |
| `PUT /duties/:id/assigned/:member` | officers | |
| `PUT /duties/:id/handovers/:successor` | officers | `replaces`: a member's id |
| `DELETE` either of those two | officers, or that person | |
| `POST /duties/:id/handovers/:successor/practice` | someone qualified | `step`: `watch` or `perform`, and `on` |

**A profile** has `leaves_on`, which is the member's last day, and `duty_limit`. It may have `skills`
and `exams`.

**A duty** has a `system_id`, a `name` and a `schedule`, whose `every` is `day`, `week`, `month` or
`year`. It can be done on any of `window_days` days (1) from `first_on` and from each repeat of it.
A duty may also have `notes`, the `skills` that a successor needs, `people_needed` (1) and `practice`
(`{"watches": 1, "performs": 1}`).

**The forecast** gives each duty's `covered_through`, the last day on which it has enough capable
people, and `known_through`, the last on which it has any. Each is null if that's already over. A
system is known until the first of its duties is lost.

**The plan** has every agreed handover, and proposes those that can't wait for `days` days. Each has
dated `sessions` with a teacher, and one of these for its `timing`:

- `on_time`: it takes the last chances before the person being replaced leaves.
- `late`: it can't finish by then, or fills a place that's already empty, so it takes the first chances.
- `stalled`: it was agreed, but the rest of its practice no longer fits.

Its `flags` come worst first, with a `risk` of `lost`, `about_to_be_lost` even if the plan is
followed, `short` of people for a time, or `awaiting_practice`. Each place that stays `unfilled` has
a `reason`: `nobody_to_teach`, `too_few_chances`, `no_successor`, `no_common_days` or
`successors_taken`. NOTES.md has the finer rules and the limits.

## How sure it is

**Proved,** for every change that can be made to a club:

- Nobody is assigned more duties than their limit, counting those that they're learning.
- While a handover is open, its successor is staying longer than the person it replaces.
- Once a duty is listed, someone new is qualified for it only by all of a handover's practice. The
  watching comes before the performing, and each practice is confirmed by someone who was already
  qualified. That it falls on a day of the duty, in an occurrence of its own, is only tested.
- A club always has an officer.

It's also proved that a duty's two forecast dates are exactly the last days on which enough qualified
people, and any, are here. A system's date and the JSON are only tested. And the function that opens
a club for a caller is proved to let in only its members, and only its officers where a route asks
for that. That each route asks for the right thing is only tested.

**Checked as it runs.** Each plan is checked before it's sent: successors stay longer and are within
their limits, and each session is on a day of the duty when its successor and a qualified teacher are
both here and out of exams. Each change is checked before it's saved: only members change a club, and
nobody edits another's profile or confirms practice in another's name.

**Only tested.** Random clubs are compared with a day-by-day model, to test that sessions are the last
chances, that nobody who could fill a place is overlooked, and that following a plan goes no worse
than its flags said. Other tests cover schedules, keeping clubs apart, simultaneous requests, and
crashes and disk faults during a confirmation. slow/largest.stet fills a club with as many members,
duties and handovers as it may have. Its plan then takes about a second, and a change about 25 ms.
