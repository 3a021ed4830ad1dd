// What a plan says of a yearly duty whose successor leaves soon after its keeper.
import /src/club { Club }
import /src/duty { Duty }
import /src/handover { Practice }
import /src/helpers { date, leaving, new_club, period, weekly_duty }
import /src/profile { Profile }
import /src/schedule { Schedule }
import ./plan

const today = date("2027-01-08")
const until = date("2028-01-08")

fn each_april() -> Duty {
  Duty { ..weekly_duty(), schedule: Schedule { every: :year, first_on: date("2025-04-10") } }
}

// Only Ann can do the duty, and Bo leaves a week after her. Nothing is agreed.
fn a_week_apart() -> Club {
  var club = new_club([("ann", leaving("2028-06-15")), ("bo", leaving("2028-06-22"))])
  club.add_duty("renewal", each_april(), ["ann"])
  club
}

// Ann leaves this June. Bo is her agreed successor, and watched last April.
fn with_bo_to_perform(others: [(Str, Profile)]) -> Club {
  var club = new_club([("ann", leaving("2027-06-15"))])
  for (name, profile) in others { club.admit(name, name, profile) }
  club.add_duty("renewal", each_april(), ["ann"])
  club.agree_handover("renewal", "bo", "ann", today)
  watch = Practice { step: :watch, on: date("2026-04-10"), confirmed_by: "ann" }
  club.confirm_practice("renewal", "bo", watch, today)
  club
}

fn away_in_april(year: Int, last_day: Str) -> Profile {
  Profile { ..leaving(last_day), exams: [period("{year}-04-01", "{year}-04-30")] }
}

// The first flag's risk, its last day if the plan is followed, and its unfilled places.
fn flag(club: Club) -> Text {
  raised = plan.make(club, today, until).flags[0]
  last_day = raised.known_through_if_planned else return raised.risk.name
  unfilled = raised.unfilled.map(place => ", {place.holder else "nobody"} {place.obstacle.name}")
  "{raised.risk.name} {last_day}{unfilled.join("")}"
}

test "a duty that runs out with its proposed successor is about to be lost" {
  expect flag(a_week_apart()) == "about_to_be_lost 2028-06-22"
}

test "a duty that's running out isn't only short" {
  var club = a_week_apart()
  club.edit_duty("renewal", Duty { ..each_april(), people_needed: 2 })
  expect flag(club) == "about_to_be_lost 2028-06-22, ann successors_taken"
}

test "a duty only awaits practice if a newcomer could learn it from the agreed successor" {
  (bo, expected) = each(
    (leaving("2029-06-15"), "awaiting_practice 2029-06-15"),
    (leaving("2029-04-10"), "awaiting_practice 2029-04-10"),
    (leaving("2029-04-09"), "about_to_be_lost 2029-04-09"),
    (leaving("2028-06-15"), "about_to_be_lost 2028-06-15"),
    (away_in_april(2029, "2029-06-15"), "about_to_be_lost 2029-06-15"),
  )
  expect flag(with_bo_to_perform([("bo", bo)])).starts_with(expected)
}

// Each is like "agreed ann to bo, on_time: perform 2027-04-10 ann".
fn handovers(club: Club) -> List<Text> {
  plan.make(club, today, until).handovers.sorted_by(it => it.successor_id).map(it => {
    sessions = it.sessions.map(session => " {session.step} {session.on} {session.teacher}")
    "{it.standing.name} {it.replaces else "nobody"} to {it.successor_id}, {it.timing.name}:{sessions.join(",")}"
  })
}

const bo_performs = "ann to bo, on_time: perform 2027-04-10 ann"
const bo_teaches_cy = "ann to cy, late: watch 2027-04-10 ann, perform 2028-04-10 bo"

test "an agreed successor teaches the next one, until his own handover is called off" {
  bo = ("bo", leaving("2028-06-15"))
  cy = ("cy", leaving("2030-06-15"))
  var club = with_bo_to_perform(each([bo, cy], [cy, bo]))
  club.agree_handover("renewal", "cy", "ann", today)
  expect handovers(club) == ["agreed {bo_performs}", "agreed {bo_teaches_cy}"]
  expect flag(club) == "awaiting_practice 2030-06-15"

  club.call_off_handover("renewal", "bo")
  expect handovers(club) == ["proposed {bo_performs}", "agreed ann to cy, stalled:"]
  expect flag(club) == "about_to_be_lost 2028-06-15"
}

test "a handover that fits with qualified teachers keeps its dates, and another is timed as usual" {
  (anns_exams_end, expected) = each(
    ("2027-06-13", "on_time: watch 2027-01-18 ann, perform 2027-06-14 ann"),
    ("2027-06-15", "on_time: watch 2027-05-31 bo, perform 2027-06-07 bo"),
  )
  var club = new_club([
    ("ann", Profile { ..leaving("2027-06-15"), exams: [period("2027-01-19", anns_exams_end)] }),
    ("bo", Profile { ..leaving("2030-06-15"), exams: [period("2027-06-08", "2027-06-15")] }),
    ("cy", Profile { ..leaving("2030-06-15"), exams: [period("2027-01-08", "2027-01-17")] }),
  ])
  club.add_duty("backup", weekly_duty(), ["ann"])
  for id in ["bo", "cy"] { club.agree_handover("backup", id, "ann", today) }
  expect handovers(club)[1] == "agreed ann to cy, {expected}"
}
