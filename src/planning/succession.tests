// What a plan says of a yearly duty whose successor leaves soon after its keeper.
import /src/club { Club }
import /src/duty { Duty }
import /src/handover { Practice }
import /src/helpers { date, leaving, new_club, period, weekly_duty }
import /src/profile { Profile }
import /src/schedule { Schedule }
import ./forecast
import ./plan

const today = date("2027-01-08")
const until = date("2028-01-08")

fn each_april() -> Duty {
  Duty { ..weekly_duty(), schedule: Schedule { every: :year, first_on: date("2025-04-10") } }
}

// Only Ann can do the duty, and Bo leaves a week after her. Nothing is agreed.
fn a_week_apart() -> Club {
  var club = new_club([("ann", leaving("2028-06-15")), ("bo", leaving("2028-06-22"))])
  club.add_duty("renewal", each_april(), ["ann"])
  club
}

// Ann leaves this June. Bo is her agreed successor, and watched last April.
fn with_bo_to_perform(others: [(Str, Profile)]) -> Club {
  var club = new_club([("ann", leaving("2027-06-15"))])
  for (name, profile) in others { club.admit(name, name, profile) }
  club.add_duty("renewal", each_april(), ["ann"])
  club.agree_handover("renewal", "bo", "ann", today)
  watch = Practice { step: :watch, on: date("2026-04-10"), confirmed_by: "ann" }
  club.confirm_practice("renewal", "bo", watch, today)
  club
}

fn away_in_april(year: Int, last_day: Str) -> Profile {
  Profile { ..leaving(last_day), exams: [period("{year}-04-01", "{year}-04-30")] }
}

// The first flag's risk, its last day if the plan is followed, and its unfilled places.
fn flag(club: Club) -> Text {
  raised = plan.make(club, today, until).flags[0]
  last_day = raised.known_through_if_planned else return raised.risk.name
  unfilled = raised.unfilled.map(place => ", {place.holder else "nobody"} {place.obstacle.name}")
  "{raised.risk.name} {last_day}{unfilled.join("")}"
}

test "a duty that runs out with its proposed successor is about to be lost" {
  expect flag(a_week_apart()) == "about_to_be_lost 2028-06-22"
}

test "a duty that's running out isn't only short" {
  var club = a_week_apart()
  club.edit_duty("renewal", Duty { ..each_april(), people_needed: 2 })
  expect flag(club) == "about_to_be_lost 2028-06-22, ann successors_taken"
}

test "a duty only awaits practice if a newcomer could learn it from the agreed successor" {
  (bo, expected) = each(
    (leaving("2029-06-15"), "awaiting_practice 2029-06-15"),
    (leaving("2029-04-10"), "awaiting_practice 2029-04-10"),
    (leaving("2029-04-09"), "about_to_be_lost 2029-04-09"),
    (leaving("2028-06-15"), "about_to_be_lost 2028-06-15"),
    (away_in_april(2029, "2029-06-15"), "about_to_be_lost 2029-06-15"),
  )
  expect flag(with_bo_to_perform([("bo", bo)])).starts_with(expected)
}

// Each is like "agreed ann to bo, on_time: perform 2027-04-10 ann".
fn handovers(club: Club) -> List<Text> {
  plan.make(club, today, until).handovers.sorted_by(it => it.successor_id).map(it => {
    sessions = it.sessions.map(session => " {session.step} {session.on} {session.teacher}")
    "{it.standing.name} {it.replaces else "nobody"} to {it.successor_id}, {it.timing.name}:{sessions.join(",")}"
  })
}

const bo_performs = "ann to bo, on_time: perform 2027-04-10 ann"
const bo_teaches_cy = "ann to cy, late: watch 2027-04-10 ann, perform 2028-04-10 bo"

test "an agreed successor teaches the next one, until his own handover is called off" {
  bo = ("bo", leaving("2028-06-15"))
  cy = ("cy", leaving("2030-06-15"))
  var club = with_bo_to_perform(each([bo, cy], [cy, bo]))
  club.agree_handover("renewal", "cy", "ann", today)
  expect handovers(club) == ["agreed {bo_performs}", "agreed {bo_teaches_cy}"]
  expect flag(club) == "awaiting_practice 2030-06-15"

  club.call_off_handover("renewal", "bo")
  expect handovers(club) == ["proposed {bo_performs}", "agreed ann to cy, stalled:"]
  expect flag(club) == "about_to_be_lost 2028-06-15"
}

test "a handover that fits with qualified teachers keeps its dates, and another is timed as usual" {
  (anns_exams_end, expected) = each(
    ("2027-06-13", "on_time: watch 2027-01-18 ann, perform 2027-06-14 ann"),
    ("2027-06-15", "on_time: watch 2027-05-31 bo, perform 2027-06-07 bo"),
  )
  var club = new_club([
    ("ann", Profile { ..leaving("2027-06-15"), exams: [period("2027-01-19", anns_exams_end)] }),
    ("bo", Profile { ..leaving("2030-06-15"), exams: [period("2027-06-08", "2027-06-15")] }),
    ("cy", Profile { ..leaving("2030-06-15"), exams: [period("2027-01-08", "2027-01-17")] }),
  ])
  club.add_duty("backup", weekly_duty(), ["ann"])
  for id in ["bo", "cy"] { club.agree_handover("backup", id, "ann", today) }
  expect handovers(club)[1] == "agreed ann to cy, {expected}"
}

test "a further successor learns beside an agreed one who leaves a week after the keeper" {
  var club = a_week_apart()
  club.agree_handover("renewal", "bo", "ann", today)
  sessions = "on_time: watch 2027-04-10 ann, perform 2028-04-10 ann"
  expect handovers(a_week_apart()) == ["proposed ann to bo, {sessions}"]
  expect flag(club) == "about_to_be_lost 2028-06-22, bo no_successor"

  club.admit("cy", "cy", leaving("2031-06-15", duty_limit: 0))
  expect flag(club) == "about_to_be_lost 2028-06-22, bo successors_taken"

  club.set_profile("cy", leaving("2031-06-15"))
  expect handovers(club) == ["agreed ann to bo, {sessions}", "proposed ann to cy, {sessions}"]
  expect flag(club) == "awaiting_practice 2031-06-15"
}

test "a further successor is proposed before their last chance to watch passes" {
  club = with_bo_to_perform([("bo", leaving("2028-06-15")), ("cy", leaving("2030-06-15"))])
  expect handovers(club) == ["agreed {bo_performs}", "proposed {bo_teaches_cy}"]
  expect flag(club) == "awaiting_practice 2030-06-15"
  expect forecast.cover(club, "renewal", today).known_through == date("2027-06-15")
}

test "no further successor is proposed while a newcomer would have time, or if none would do" {
  (bo, cy, expected) = each(
    (leaving("2029-06-15"), leaving("2030-06-15"), "awaiting_practice 2029-06-15"),
    (
      away_in_april(2028, "2028-06-15"),
      leaving("2030-06-15"),
      "about_to_be_lost 2028-06-15, bo too_few_chances",
    ),
    (
      leaving("2028-06-15"),
      away_in_april(2028, "2030-06-15"),
      "about_to_be_lost 2028-06-15, bo no_common_days",
    ),
    (leaving("2028-06-15"), leaving("2028-06-15"), "about_to_be_lost 2028-06-15, bo no_successor"),
  )
  club = with_bo_to_perform([("bo", bo), ("cy", cy)])
  expect handovers(club) == ["agreed {bo_performs}"]
  expect flag(club) == expected
}

test "a plan looks no further than one further successor" {
  club = with_bo_to_perform([
    ("bo", leaving("2028-06-15")),
    ("cy", leaving("2028-06-29")),
    ("di", leaving("2028-06-22")),
  ])
  expect handovers(club) == ["agreed {bo_performs}", "proposed {bo_teaches_cy}"]
  expect flag(club) == "about_to_be_lost 2028-06-29"
}

// Each is like "renewal: ann to cy".
fn proposals(club: Club) -> List<Text> {
  proposed = plan.make(club, today, until).handovers.filter(it => it.standing is :proposed)
  proposed.map(it => "{it.duty_id}: {it.replaces else "nobody"} to {it.successor_id}")
}

test "a further successor competes for room as of the agreed one's last day" {
  (dis_last_day, expected) =
    each(("2028-06-14", "audit: di to cy"), ("2028-06-16", "renewal: ann to cy"))
  var club = with_bo_to_perform([
    ("bo", leaving("2028-06-15", duty_limit: 1)),
    ("cy", leaving("2030-06-15", duty_limit: 1)),
    ("di", leaving(dis_last_day, duty_limit: 0)),
    ("ed", leaving("2031-06-15", duty_limit: 0)),
  ])
  club.add_duty("short", Duty { ..weekly_duty(), people_needed: 2 }, ["ed"])
  club.add_duty("audit", each_april(), ["di"])
  expect proposals(club).filter(it => it.ends_with("cy")) == [expected]
}

test "a further successor may be late, so that another duty isn't lost" {
  var club = new_club([
    ("ann", leaving("2027-04-30")),
    ("bo", leaving("2027-08-31")),
    ("cy", Profile { ..leaving("2030-06-15", duty_limit: 1), skills: ["dns"] }),
    ("di", Profile { ..leaving("2031-06-15"), exams: [period("2027-01-01", "2027-04-30")] }),
    ("ed", leaving("2027-12-15", duty_limit: 0)),
  ])
  club.add_duty("backup", weekly_duty(), ["ann"])
  club.agree_handover("backup", "bo", "ann", today)
  expect proposals(club) == ["backup: ann to cy"]
  club.add_duty("zones", Duty { ..weekly_duty(), skills: ["dns"] }, ["ed"])
  expect proposals(club) == ["backup: ann to di", "zones: ed to cy"]
}

test "whoever fills another of the duty's places serves as its further successor, if they stay longer" {
  in_exams = Profile { ..leaving("2031-06-15"), exams: [period("2027-01-01", "2027-03-31")] }
  (cy, dis_last_day, expected) = each(
    (leaving("2031-06-15"), "2030-06-15", "backup: al to cy"),
    (in_exams, "2030-06-15", "backup: al to di"),
    (in_exams, "2027-07-31", "backup: al to di, backup: ann to cy"),
    (in_exams, "2027-01-31", "backup: al to cy"),
  )
  var club = new_club([
    ("ann", leaving("2027-06-15")),
    ("al", leaving("2027-03-31")),
    ("bo", leaving("2027-08-31")),
    ("cy", cy),
    ("di", leaving(dis_last_day)),
  ])
  club.add_duty("backup", Duty { ..weekly_duty(), people_needed: 2 }, ["ann", "al"])
  club.agree_handover("backup", "bo", "ann", today)
  expect proposals(club).join(", ") == expected
}

test "a duty competes for a further successor once another has taken the person that it counted on" {
  var club = new_club([
    ("ann", leaving("2027-06-15")),
    ("bo", leaving("2027-08-31", duty_limit: 1)),
    ("cy", leaving("2030-06-15", duty_limit: 1)),
    ("di", leaving("2027-09-30", duty_limit: 1)),
  ])
  club.add_duty("sooner", Duty { ..weekly_duty(), people_needed: 2 }, ["ann"])
  club.add_duty("later", weekly_duty(), ["ann"])
  club.agree_handover("sooner", "bo", "ann", today)
  club.agree_handover("later", "di", "ann", today)
  expect proposals(club) == ["sooner: nobody to cy"]
}
