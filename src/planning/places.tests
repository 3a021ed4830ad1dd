// Which of a duty's places are due, and which of them its agreed successors fill.
import /src/duty { Duty }
import /src/handover { Practice }
import /src/helpers { book, date, duty_from, in_exams, leaving, new_club, period, yearly_duty }
import /src/profile { Period, Profile }
import ./examples { summary, today, with_bo_to_perform }

const each_friday = duty_from("2026-12-04", :week)

// Only Ann can do either of two yearly duties, and Bo has room for one.
fn two_duties(bos_exams: List<Period>) -> Club {
  bo = Profile { ..leaving("2031-06-15", duty_limit: 1), exams: bos_exams }
  var club = new_club([("ann", leaving("2029-06-15")), ("bo", bo)])
  if each(false, true) { club.admit("cy", "cy", leaving("2031-06-15", duty_limit: 0)) }
  for id in ["certificate", "domain"] { club.add_duty(id, yearly_duty(), ["ann"]) }
  club
}

const next_two_aprils = "watch 2027-04-10 ann, perform 2028-04-10 ann"
const domain_is_unfilled = "domain about_to_be_lost 2029-06-15, ann successors_taken"

test "a duty keeps its flag when its successor's room goes to another" {
  var club = two_duties([period("2029-04-01", "2029-04-30")])
  flags: List<Text> = ["certificate awaiting_practice 2031-06-15", domain_is_unfilled]
  expect summary(club).handovers == ["proposed ann to bo, on_time: {next_two_aprils}"]
  expect summary(club).flags == flags

  club.agree_handover("certificate", "bo", "ann", today)
  expect summary(club).handovers == ["agreed ann to bo, on_time: {next_two_aprils}"]
  expect summary(club).flags == flags
}

test "a duty whose successors have no room waits while each of them could begin later" {
  var club = two_duties([])
  club.agree_handover("certificate", "bo", "ann", today)
  expect summary(club).handovers
    == ["agreed ann to bo, on_time: watch 2028-04-10 ann, perform 2029-04-10 ann"]
  expect summary(club).flags.is_empty()
}

test "an agreed handover that can wait keeps its flag when another's room goes to a proposal" {
  var club = two_duties([period("2029-04-01", "2029-04-30")])
  club.admit("di", "di", leaving("2031-06-15", duty_limit: 1))
  club.agree_handover("domain", "di", "ann", today)
  expect summary(club).flags.has("domain awaiting_practice 2031-06-15")
  club.agree_handover("certificate", "bo", "ann", today)
  expect summary(club).flags.has("domain awaiting_practice 2031-06-15")
}

test "an agreed handover that can wait isn't flagged for the exams of someone who takes no duties" {
  var club = two_duties([])
  club.agree_handover("certificate", "bo", "ann", today)
  di = Profile { ..in_exams("2031-06-15", "2029-04-01", "2029-04-30"), duty_limit: 0 }
  club.admit("di", "di", di)
  expect_flags_alone(club, [domain_is_unfilled])
}

// The plan has these flags, and proposes nobody.
fn expect_flags_alone(club: Club, flags: [Text], days: Int = 365) {
  expect summary(club, days).proposals.is_empty()
  expect summary(club, days).flags == flags
}

// Each person is given by their name and their last day, in the order that they join.
fn club_of(people: [(Str, Str)]) -> Club {
  new_club(people.map(((name, last_day)) => (name, leaving(last_day))))
}

test "of two who leave together, whoever is assigned the duty is replaced, or else who joined last" {
  var club = club_of([("ann", "2027-06-15"), ("di", "2027-06-15"), ("bo", "2029-06-15")])
  club.add_duty("updates", each_friday, ["ann", "di"])
  leaver = each("di", "ann")
  if leaver == "ann" { club.assign("updates", "ann", today) }
  expect summary(club).handovers
    == ["proposed {leaver} to bo, on_time: watch 2027-06-04 {leaver}, perform 2027-06-11 {leaver}"]
}

// Only Ann and Di can do the duty, which needs them both.
fn two_person_club(people: [(Str, Str)], duty: Duty) -> Club {
  var club = club_of(people)
  club.add_duty("updates", Duty { ..duty, people_needed: 2 }, ["ann", "di"])
  club
}

// Bo and Cy both replace Di, who leaves a year after Ann.
fn with_two_for_di() -> Club {
  people = [("ann", "2027-06-15"), ("di", "2028-06-15"), ("bo", "2029-06-15"), ("cy", "2030-06-15")]
  var club = two_person_club(people, each_friday)
  for id in ["bo", "cy"] { club.agree_handover("updates", id, "di", today) }
  club
}

const ed_is_on_time = "ann to ed, on_time: watch 2027-06-04 ann, perform 2027-06-11 ann"

test "a spare successor doesn't fill a place that empties long before they're ready" {
  var club = with_two_for_di()
  agreed =
    ["bo", "cy"].map(id => "agreed di to {id}, on_time: watch 2028-06-02 di, perform 2028-06-09 di")
  expect summary(club).handovers == agreed
  expect summary(club).flags == ["updates short 2030-06-15, ann successors_taken"]

  club.admit("ed", "ed", leaving("2030-06-15"))
  expect summary(club).handovers == agreed + ["proposed {ed_is_on_time}"]
  expect summary(club).flags == ["updates awaiting_practice 2030-06-15"]
}

test "a spare successor doesn't fill a place that empties sooner, even once nobody has the skills" {
  var club = with_two_for_di()
  club.edit_duty("updates", Duty { ..club.duties["updates"], skills: ["apt"] })
  expect_flags_alone(club, ["updates short 2030-06-15, ann no_successor"])
}

test "either of two successors for one leaver covers an earlier leaver, if they're ready in time" {
  var club = with_two_for_di()
  club.admit("ed", "ed", leaving("2030-06-15"))
  book(edit club, "updates", each("bo", "cy"), [("2027-06-04", "di"), ("2027-06-11", "di")], today)
  expect_flags_alone(club, ["updates awaiting_practice 2030-06-15"])
}

test "a spare successor who is late fills a place only if nobody could finish sooner" {
  people = [
    ("ann", "2027-06-15"),
    ("di", "2029-06-15"),
    ("bo", "2031-06-15"),
    ("cy", "2031-06-15"),
    ("ed", "2031-06-15"),
  ]
  var club = two_person_club(people, yearly_duty())
  for id in ["bo", "cy"] { club.agree_handover("updates", id, "di", today) }
  expect summary(club).handovers[2..]
    == ["proposed ann to ed, late: watch 2027-04-10 ann, perform 2028-04-10 di"]
  expect summary(club).flags == ["updates short 2031-06-15"]

  book(edit club, "updates", each("bo", "cy"), [("2027-04-10", "di"), ("2028-04-10", "di")], today)
  expect_flags_alone(club, ["updates short 2031-06-15"])
}

// Bo is to replace Ann, who leaves this June, but has exams through this day. Ed is free.
fn with_bo_in_exams(through: Str) -> Club {
  people = [("ann", "2027-06-15"), ("di", "2031-06-15"), ("bo", "2031-06-15"), ("ed", "2031-06-15")]
  var club = two_person_club(people, each_friday)
  club.agree_handover("updates", "bo", "ann", today)
  club.set_profile("bo", in_exams("2031-06-15", "2027-01-01", through))
  club
}

test "a late successor isn't spare just because their leaver has gone" {
  var club = with_bo_in_exams(through: "2027-01-31")
  club.set_profile("ann", leaving(each("2027-01-08", "2027-01-07")))
  expect summary(club).handovers
    == ["agreed ann to bo, late: watch 2027-02-05 di, perform 2027-02-12 di"]
  expect summary(club).flags == ["updates short 2031-06-15"]
}

test "a successor who leaves before the next leaver frees nobody to cover her" {
  bo = ("bo", "2028-12-15")
  cy = ("cy", "2031-06-15")
  people = [("ann", "2028-06-15"), ("di", "2029-06-15"), ("ed", "2031-06-15")][..]
    + each([bo, cy], [cy, bo])
  var club = two_person_club(people, yearly_duty())
  for id in ["bo", "cy"] { club.agree_handover("updates", id, "ann", today) }
  expect summary(club, days: 730).handovers[2..]
    == ["proposed di to ed, on_time: watch 2028-04-10 di, perform 2029-04-10 di"]
  expect summary(club, days: 730).flags == ["updates awaiting_practice 2031-06-15"]
}

test "a late successor doesn't take a place from one who is on time" {
  bo = ("bo", "2031-06-15")
  cy = ("cy", "2031-06-15")
  people = [("ann", "2028-06-15"), ("di", "2031-01-15")][..] + each([bo, cy], [cy, bo])
  var club = two_person_club(people, each_friday)
  club.set_profile("bo", in_exams("2031-06-15", "2027-01-01", "2028-12-31"))
  for id in ["bo", "cy"] { club.agree_handover("updates", id, "ann", today) }
  expect_flags_alone(club, [])
}

// Bo is to replace Di, and has watched. Cy can't finish before Ann leaves.
fn with_bo_ahead(dis_last_day: Str) -> Club {
  people = [("ann", "2028-06-15"), ("di", dis_last_day), ("bo", "2031-06-15"), ("cy", "2031-06-15")]
  var club = two_person_club(people, duty_from("2025-10-01", :year))
  club.agree_handover("updates", "bo", "di", today)
  watch = Practice { step: :watch, on: date("2026-10-01"), confirmed_by: "di" }
  club.confirm_practice("updates", "bo", watch, today)
  club
}

const cy_is_late = "ann to cy, late: watch 2027-10-01 ann, perform 2028-10-01"

test "a late successor doesn't make a duty short while another is ready early" {
  var club = with_bo_ahead("2028-12-15")
  expect summary(club).handovers
    == ["agreed di to bo, on_time: perform 2028-10-01 di", "proposed {cy_is_late} di"]
  expect summary(club).flags == ["updates short 2031-06-15"]

  book(edit club, "updates", "bo", [("2027-10-01", "di")], today)
  expect summary(club).handovers
    == ["agreed di to bo, on_time: perform 2027-10-01 di", "proposed {cy_is_late} di"]
  expect summary(club).flags == ["updates awaiting_practice 2031-06-15"]

  club.agree_handover("updates", "cy", "ann", today)
  expect summary(club).handovers[1..] == ["agreed {cy_is_late} di"]
  expect summary(club).flags == ["updates awaiting_practice 2031-06-15"]
}

test "a late successor counts from the day after their last session" {
  (dis_last_day, teacher, risk) =
    each(("2028-09-30", "bo", "short"), ("2028-10-01", "di", "awaiting_practice"))
  var club = with_bo_ahead(dis_last_day)
  book(edit club, "updates", "bo", [("2027-10-01", "di")], today)
  expect summary(club).handovers[1..] == ["proposed {cy_is_late} {teacher}"]
  expect summary(club).flags == ["updates {risk} 2031-06-15"]
}

// The next four are the limits that README.md gives, each with what an officer can do.

test "a further successor's exams don't bring their proposal forward, but a longer plan has it" {
  cy = in_exams("2031-06-15", "2028-04-01", "2028-04-30")
  club = with_bo_to_perform([("bo", leaving("2029-06-15")), ("cy", cy)])
  expect_flags_alone(club, ["renewal awaiting_practice 2029-06-15"])
  expect summary(club, days: 730).handovers[1]
    == "proposed ann to cy, late: watch 2027-04-10 ann, perform 2029-04-10 bo"
}

test "nobody is proposed to follow a successor who'd leave a duty short, but one can be agreed" {
  (bo, staying) = (leaving("2028-06-15"), leaving("2031-06-15"))
  var club = with_bo_to_perform([("bo", bo), ("cy", staying), ("di", staying)], ["ann", "di"])
  expect_flags_alone(club, ["renewal short 2031-06-15"], days: 730)

  club.agree_handover("renewal", "cy", "ann", today)
  expect summary(club, days: 730).handovers[1..]
    == ["agreed ann to cy, late: watch 2027-04-10 ann, perform 2028-04-10 di"]
  expect summary(club, days: 730).flags == ["renewal awaiting_practice 2031-06-15"]
}

test "a late handover keeps its place, until it's called off or another is agreed" {
  var club = with_bo_in_exams(through: "2027-12-31")
  expect_flags_alone(club, ["updates short 2031-06-15"])

  standing = each("proposed", "agreed")
  if standing == "proposed" {
    club.call_off_handover("updates", "bo")
  } else {
    club.agree_handover("updates", "ed", "ann", today)
  }

  expect summary(club).handovers.last() == "{standing} {ed_is_on_time}"
  expect summary(club).flags == ["updates awaiting_practice 2031-06-15"]
}

// Only Ann knows two yearly duties, and Mail needs two people. The others have room for one each,
// and Di's exams mean that she has to begin this April.
fn mail_and_web() -> Club {
  var club = new_club([
    ("ann", leaving("2029-06-15")),
    ("bo", leaving("2032-06-15", duty_limit: 1)),
    ("cy", leaving("2031-06-15", duty_limit: 1)),
    ("di", Profile { ..in_exams("2030-06-15", "2029-04-01", "2029-04-30"), duty_limit: 1 }),
  ])
  club.add_duty("mail", Duty { ..yearly_duty(), people_needed: 2 }, ["ann"])
  club.add_duty("web", yearly_duty(), ["ann"])
  club
}

test "agreeing only some proposals can withdraw another duty's, but a longer plan has one" {
  var club = mail_and_web()
  bo_is_late = "nobody to bo, late: {next_two_aprils}"
  di_is_proposed = "proposed ann to di, on_time: {next_two_aprils}"
  flags: List<Text> = ["mail short 2032-06-15", "web awaiting_practice 2030-06-15"]
  expect summary(club).proposals == ["mail: nobody to bo", "web: ann to di"]
  expect summary(club).handovers == ["proposed {bo_is_late}", di_is_proposed]
  expect summary(club).flags == flags

  club.agree_handover("mail", "bo", none, today)
  expect summary(club).proposals == ["mail: ann to di"]
  expect summary(club).handovers == ["agreed {bo_is_late}", di_is_proposed]
  expect summary(club).flags == ["mail short 2032-06-15"]
  expect summary(club, days: 730).proposals.has("web: ann to cy")
  expect summary(club, days: 730).handovers[1]
    == "proposed ann to cy, on_time: watch 2028-04-10 ann, perform 2029-04-10 ann"

  club.agree_handover("web", "di", "ann", today)
  expect summary(club).flags == flags
}
