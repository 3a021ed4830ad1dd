// Which of a duty's places are due, and which of them its agreed successors fill.
import /src/duty { Duty, Headcount }
import /src/handover { Practice }
import /src/helpers { book, date, leaving, new_club, period, weekly_duty }
import /src/profile { Period, Profile }
import /src/schedule { Interval, Schedule }
import ./plan

const today = date("2027-01-08")

fn duty_from(first_on: Str, interval: Interval, people_needed: Headcount = 1) -> Duty {
  schedule = Schedule { every: interval, first_on: date(first_on) }
  Duty { ..weekly_duty(), schedule, people_needed }
}

// The plan's handovers by successor, like "agreed di to bo, on_time: 2028-06-02 2028-06-09", and
// then its flags, like "updates short, ann successors_taken".
fn summary(club: Club, days: Int = 365) -> List<Text> {
  planned = plan.make(club, today, today.plus_days(days) else panic("it's in range"))
  handovers = planned.handovers.sorted_by(it => it.successor_id).map(it => {
    sessions = it.sessions.map(session => " {session.on}").join("")
    "{it.standing.name} {it.replaces else "nobody"} to {it.successor_id}, {it.timing.name}:{sessions}"
  })

  handovers + planned.flags.map(flag => {
    unfilled = flag.unfilled.map(place => ", {place.holder else "nobody"} {place.obstacle.name}")
    "{flag.duty_id} {flag.risk.name}{unfilled.join("")}"
  })
}

// Only Ann can do either of two yearly duties, and Bo has room for one.
fn two_duties(bos_exams: List<Period>) -> Club {
  bo = Profile { ..leaving("2031-06-15", duty_limit: 1), exams: bos_exams }
  var club = new_club([("ann", leaving("2029-06-15")), ("bo", bo)])
  if each(false, true) { club.admit("cy", "cy", leaving("2031-06-15", duty_limit: 0)) }
  for id in ["certificate", "domain"] { club.add_duty(id, duty_from("2025-04-10", :year), ["ann"]) }
  club
}

test "a duty keeps its flag when its successor's room goes to another" {
  var club = two_duties([period("2029-04-01", "2029-04-30")])
  proposed = summary(club)
  expect proposed == [
    "proposed ann to bo, on_time: 2027-04-10 2028-04-10",
    "certificate awaiting_practice",
    "domain about_to_be_lost, ann successors_taken",
  ]

  club.agree_handover("certificate", "bo", "ann", today)
  expect summary(club) == proposed.map(it => it.replace("proposed", "agreed"))
}

test "a duty whose successors have no room waits while each of them could begin later" {
  var club = two_duties([])
  club.agree_handover("certificate", "bo", "ann", today)
  expect summary(club) == ["agreed ann to bo, on_time: 2028-04-10 2029-04-10"]
}

test "an agreed handover that can wait keeps its flag when another's room goes to a proposal" {
  var club = two_duties([period("2029-04-01", "2029-04-30")])
  club.admit("di", "di", leaving("2031-06-15", duty_limit: 1))
  club.agree_handover("domain", "di", "ann", today)
  expect summary(club).has("domain awaiting_practice")
  club.agree_handover("certificate", "bo", "ann", today)
  expect summary(club).has("domain awaiting_practice")
}

test "an agreed handover that can wait isn't flagged for the exams of someone who takes no duties" {
  var club = two_duties([])
  club.agree_handover("certificate", "bo", "ann", today)
  exams: List<Period> = [period("2029-04-01", "2029-04-30")]
  club.admit("di", "di", Profile { ..leaving("2031-06-15", duty_limit: 0), exams })
  expect summary(club)[1..] == ["domain about_to_be_lost, ann successors_taken"]
}

test "of two who leave together, whoever is assigned the duty is replaced, or else who joined last" {
  var club = new_club([
    ("ann", leaving("2027-06-15")),
    ("di", leaving("2027-06-15")),
    ("bo", leaving("2029-06-15")),
  ])
  club.add_duty("updates", duty_from("2026-12-04", :week), ["ann", "di"])
  leaver = each("di", "ann")
  if leaver == "ann" { club.assign("updates", "ann", today) }
  expect summary(club)[0] == "proposed {leaver} to bo, on_time: 2027-06-04 2027-06-11"
  expect plan.make(club, today, date("2028-01-08")).handovers[0].sessions
    .all(it => it.teacher == leaver)
}

// Only Ann and Di can do the duty, which needs them both. The people are in the order that they
// join.
fn two_person_club(people: [(Str, Str)], first_on: Str, interval: Interval) -> Club {
  var club = new_club(people.map(((name, last_day)) => (name, leaving(last_day))))
  club.add_duty("updates", duty_from(first_on, interval, 2), ["ann", "di"])
  club
}

// Bo and Cy both replace Di, who leaves a year after Ann.
fn with_two_for_di() -> Club {
  people = [("ann", "2027-06-15"), ("di", "2028-06-15"), ("bo", "2029-06-15"), ("cy", "2030-06-15")]
  var club = two_person_club(people, "2026-12-04", :week)
  for id in ["bo", "cy"] { club.agree_handover("updates", id, "di", today) }
  club
}

test "a spare successor doesn't fill a place that empties long before they're ready" {
  var club = with_two_for_di()
  agreed = ["bo", "cy"].map(id => "agreed di to {id}, on_time: 2028-06-02 2028-06-09")
  expect summary(club) == agreed + ["updates short, ann successors_taken"]

  club.admit("ed", "ed", leaving("2030-06-15"))
  expect summary(club)
    == agreed + ["proposed ann to ed, on_time: 2027-06-04 2027-06-11", "updates awaiting_practice"]
}

test "a spare successor doesn't fill a place that empties sooner, even once nobody has the skills" {
  var club = with_two_for_di()
  club.edit_duty("updates", Duty { ..club.duties["updates"], skills: ["apt"] })
  expect summary(club)[2..] == ["updates short, ann no_successor"]
}

test "either of two successors for one leaver covers an earlier leaver, if they're ready in time" {
  var club = with_two_for_di()
  club.admit("ed", "ed", leaving("2030-06-15"))
  book(edit club, "updates", each("bo", "cy"), [("2027-06-04", "di"), ("2027-06-11", "di")], today)
  expect summary(club)[2..] == ["updates awaiting_practice"]
}

test "a spare successor who is late fills a place only if nobody could finish sooner" {
  people = [
    ("ann", "2027-06-15"),
    ("di", "2029-06-15"),
    ("bo", "2031-06-15"),
    ("cy", "2031-06-15"),
    ("ed", "2031-06-15"),
  ]
  var club = two_person_club(people, "2025-04-10", :year)
  for id in ["bo", "cy"] { club.agree_handover("updates", id, "di", today) }
  expect summary(club)[2..] == ["proposed ann to ed, late: 2027-04-10 2028-04-10", "updates short"]

  book(edit club, "updates", each("bo", "cy"), [("2027-04-10", "di"), ("2028-04-10", "di")], today)
  expect summary(club)[2..] == ["updates short"]
}

test "a late successor isn't spare just because their leaver has gone" {
  people = [("ann", "2027-06-15"), ("di", "2031-06-15"), ("bo", "2031-06-15"), ("ed", "2031-06-15")]
  var club = two_person_club(people, "2026-12-04", :week)
  club.agree_handover("updates", "bo", "ann", today)
  club.set_profile("bo", Profile {
    ..leaving("2031-06-15"),
    exams: [period("2027-01-01", "2027-01-31")],
  })

  club.set_profile("ann", leaving(each("2027-01-08", "2027-01-07")))
  expect summary(club) == ["agreed ann to bo, late: 2027-02-05 2027-02-12", "updates short"]
}

test "a successor who leaves before the next leaver frees nobody to cover her" {
  bo = ("bo", "2028-12-15")
  cy = ("cy", "2031-06-15")
  people = [("ann", "2028-06-15"), ("di", "2029-06-15"), ("ed", "2031-06-15")][..]
    + each([bo, cy], [cy, bo])
  var club = two_person_club(people, "2025-04-10", :year)
  for id in ["bo", "cy"] { club.agree_handover("updates", id, "ann", today) }
  expect summary(club, days: 730)[2..]
    == ["proposed di to ed, on_time: 2028-04-10 2029-04-10", "updates awaiting_practice"]
}

test "a late successor doesn't take a place from one who is on time" {
  bo = ("bo", "2031-06-15")
  cy = ("cy", "2031-06-15")
  people = [("ann", "2028-06-15"), ("di", "2031-01-15")][..] + each([bo, cy], [cy, bo])
  var club = two_person_club(people, "2026-12-04", :week)
  club.set_profile("bo", Profile {
    ..leaving("2031-06-15"),
    exams: [period("2027-01-01", "2028-12-31")],
  })

  for id in ["bo", "cy"] { club.agree_handover("updates", id, "ann", today) }
  expect summary(club)[2..].is_empty()
}

// Bo is to replace Di, and has watched. Cy can't finish before Ann leaves.
fn with_bo_ahead(dis_last_day: Str) -> Club {
  people = [("ann", "2028-06-15"), ("di", dis_last_day), ("bo", "2031-06-15"), ("cy", "2031-06-15")]
  var club = two_person_club(people, "2025-10-01", :year)
  club.agree_handover("updates", "bo", "di", today)
  watch = Practice { step: :watch, on: date("2026-10-01"), confirmed_by: "di" }
  club.confirm_practice("updates", "bo", watch, today)
  club
}

const cy_is_late = "ann to cy, late: 2027-10-01 2028-10-01"

test "a late successor doesn't make a duty short while another is ready early" {
  var club = with_bo_ahead("2028-12-15")
  expect summary(club)
    == ["agreed di to bo, on_time: 2028-10-01", "proposed {cy_is_late}", "updates short"]

  book(edit club, "updates", "bo", [("2027-10-01", "di")], today)
  expect summary(club) == [
    "agreed di to bo, on_time: 2027-10-01",
    "proposed {cy_is_late}",
    "updates awaiting_practice",
  ]

  club.agree_handover("updates", "cy", "ann", today)
  expect summary(club)[1..] == ["agreed {cy_is_late}", "updates awaiting_practice"]
}

test "a late successor counts from the day after their last session" {
  (dis_last_day, risk) = each(("2028-09-30", "short"), ("2028-10-01", "awaiting_practice"))
  var club = with_bo_ahead(dis_last_day)
  book(edit club, "updates", "bo", [("2027-10-01", "di")], today)
  expect summary(club)[1..] == ["proposed {cy_is_late}", "updates {risk}"]
}

// The next four are the limits that README.md gives, each with what an officer can do.

// Ann leaves this June. Bo is her agreed successor, and has only to perform this April.
fn with_bo_to_perform(bos_last_day: Str, cy: Profile, people_needed: Headcount) -> Club {
  var club = new_club([("ann", leaving("2027-06-15")), ("bo", leaving(bos_last_day)), ("cy", cy)])
  var qualified: List<Text> = ["ann"]
  if people_needed > 1 {
    club.admit("di", "di", leaving("2031-06-15"))
    qualified.push("di")
  }

  club.add_duty("updates", duty_from("2025-04-10", :year, people_needed), qualified)
  club.agree_handover("updates", "bo", "ann", today)
  watch = Practice { step: :watch, on: date("2026-04-10"), confirmed_by: "ann" }
  club.confirm_practice("updates", "bo", watch, today)
  club
}

test "a further successor's exams don't bring their proposal forward, but a longer plan has it" {
  cy = Profile { ..leaving("2031-06-15"), exams: [period("2028-04-01", "2028-04-30")] }
  club = with_bo_to_perform("2029-06-15", cy, 1)
  expect summary(club)[1..] == ["updates awaiting_practice"]
  expect summary(club, days: 730)[1] == "proposed ann to cy, late: 2027-04-10 2029-04-10"
}

test "nobody is proposed to follow a successor who'd leave a duty short, but one can be agreed" {
  var club = with_bo_to_perform("2028-06-15", leaving("2031-06-15"), 2)
  expect summary(club, days: 730)[1..] == ["updates short"]
  club.agree_handover("updates", "cy", "ann", today)
  expect summary(club, days: 730)[1..]
    == ["agreed ann to cy, late: 2027-04-10 2028-04-10", "updates awaiting_practice"]
}

test "a late handover keeps its place, until it's called off or another is agreed" {
  people = [("ann", "2027-06-15"), ("di", "2031-06-15"), ("bo", "2031-06-15"), ("ed", "2031-06-15")]
  var club = two_person_club(people, "2026-12-04", :week)
  club.agree_handover("updates", "bo", "ann", today)
  club.set_profile("bo", Profile {
    ..leaving("2031-06-15"),
    exams: [period("2027-01-01", "2027-12-31")],
  })

  expect summary(club)[1..] == ["updates short"]

  if each(true, false) {
    club.call_off_handover("updates", "bo")
  } else {
    club.agree_handover("updates", "ed", "ann", today)
  }

  [.., eds, flag] = summary(club) else panic("it has a handover and a flag")
  expect eds.ends_with("ann to ed, on_time: 2027-06-04 2027-06-11")
    and flag == "updates awaiting_practice"
}

test "agreeing only some proposals can withdraw another duty's, but a longer plan has one" {
  di = Profile {
    ..leaving("2030-06-15", duty_limit: 1),
    exams: [period("2029-04-01", "2029-04-30")],
  }

  var club = new_club([
    ("ann", leaving("2029-06-15")),
    ("bo", leaving("2032-06-15", duty_limit: 1)),
    ("cy", leaving("2031-06-15", duty_limit: 1)),
    ("di", di),
  ])
  club.add_duty("mail", duty_from("2025-04-10", :year, 2), ["ann"])
  club.add_duty("web", duty_from("2025-04-10", :year), ["ann"])
  bo_for_mail = "nobody to bo, late: 2027-04-10 2028-04-10"
  di_for_ann = "ann to di, on_time: 2027-04-10 2028-04-10"
  expect summary(club)
    == ["proposed {bo_for_mail}", "proposed {di_for_ann}", "mail short", "web awaiting_practice"]

  club.agree_handover("mail", "bo", none, today)
  expect summary(club) == ["agreed {bo_for_mail}", "proposed {di_for_ann}", "mail short"]
  expect summary(club, days: 730)[1] == "proposed ann to cy, on_time: 2028-04-10 2029-04-10"

  club.agree_handover("web", "di", "ann", today)
  expect summary(club).has("web awaiting_practice")
}
