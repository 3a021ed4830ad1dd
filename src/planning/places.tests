// Which of a duty's places are due, and which of them its agreed successors fill.
import /src/duty { Duty, Headcount }
import /src/helpers { date, leaving, new_club, period, weekly_duty }
import /src/profile { Period, Profile }
import /src/schedule { Interval, Schedule }
import ./plan

const today = date("2027-01-08")

fn duty_from(first_on: Str, interval: Interval, people_needed: Headcount = 1) -> Duty {
  schedule = Schedule { every: interval, first_on: date(first_on) }
  Duty { ..weekly_duty(), schedule, people_needed }
}

// The plan's handovers by successor, like "agreed di to bo, on_time: 2028-06-02 2028-06-09", and
// then its flags, like "updates short, ann successors_taken".
fn summary(club: Club, days: Int = 365) -> List<Text> {
  planned = plan.make(club, today, today.plus_days(days) else panic("it's in range"))
  handovers = planned.handovers.sorted_by(it => it.successor_id).map(it => {
    sessions = it.sessions.map(session => " {session.on}").join("")
    "{it.standing.name} {it.replaces else "nobody"} to {it.successor_id}, {it.timing.name}:{sessions}"
  })

  handovers + planned.flags.map(flag => {
    unfilled = flag.unfilled.map(place => ", {place.holder else "nobody"} {place.obstacle.name}")
    "{flag.duty_id} {flag.risk.name}{unfilled.join("")}"
  })
}

// Only Ann can do either of two yearly duties, and Bo has room for one.
fn two_duties(bos_exams: List<Period>) -> Club {
  bo = Profile { ..leaving("2031-06-15", duty_limit: 1), exams: bos_exams }
  var club = new_club([("ann", leaving("2029-06-15")), ("bo", bo)])
  if each(false, true) { club.admit("cy", "cy", leaving("2031-06-15", duty_limit: 0)) }
  for id in ["certificate", "domain"] { club.add_duty(id, duty_from("2025-04-10", :year), ["ann"]) }
  club
}

test "a duty keeps its flag when its successor's room goes to another" {
  var club = two_duties([period("2029-04-01", "2029-04-30")])
  proposed = summary(club)
  expect proposed == [
    "proposed ann to bo, on_time: 2027-04-10 2028-04-10",
    "certificate awaiting_practice",
    "domain about_to_be_lost, ann successors_taken",
  ]

  club.agree_handover("certificate", "bo", "ann", today)
  expect summary(club) == proposed.map(it => it.replace("proposed", "agreed"))
}

test "a duty whose successors have no room waits while each of them could begin later" {
  var club = two_duties([])
  club.agree_handover("certificate", "bo", "ann", today)
  expect summary(club) == ["agreed ann to bo, on_time: 2028-04-10 2029-04-10"]
}
