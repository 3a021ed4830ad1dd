// What a plan says of a yearly duty whose successor leaves soon after its keeper.
import /src/club { Club }
import /src/duty { Duty }
import /src/helpers { date, in_exams, leaving, new_club, weekly_duty, yearly_duty }
import /src/profile { Profile }
import ./examples { summary, today, with_bo_to_perform }
import ./forecast

// Only Ann can do the duty, and Bo leaves a week after her. Nothing is agreed.
fn a_week_apart() -> Club {
  var club = new_club([("ann", leaving("2028-06-15")), ("bo", leaving("2028-06-22"))])
  club.add_duty("renewal", yearly_duty(), ["ann"])
  club
}

fn away_in_april(year: Int, last_day: Str) -> Profile {
  in_exams(last_day, "{year}-04-01", "{year}-04-30")
}

test "a duty that runs out with its proposed successor is about to be lost" {
  expect summary(a_week_apart()).flags == ["renewal about_to_be_lost 2028-06-22"]
}

test "a duty that's running out isn't only short" {
  var club = a_week_apart()
  club.edit_duty("renewal", Duty { ..yearly_duty(), people_needed: 2 })
  expect summary(club).flags == ["renewal about_to_be_lost 2028-06-22, ann successors_taken"]
}

test "a duty only awaits practice if a newcomer could learn it from the agreed successor" {
  (bo, expected) = each(
    (leaving("2029-06-15"), "awaiting_practice 2029-06-15"),
    (leaving("2029-04-10"), "awaiting_practice 2029-04-10"),
    (leaving("2029-04-09"), "about_to_be_lost 2029-04-09"),
    (leaving("2028-06-15"), "about_to_be_lost 2028-06-15"),
    (away_in_april(2029, "2029-06-15"), "about_to_be_lost 2029-06-15"),
  )
  expect summary(with_bo_to_perform([("bo", bo)])).flags[0].starts_with("renewal {expected}")
}

const bo_performs = "ann to bo, on_time: perform 2027-04-10 ann"
const bo_teaches_cy = "ann to cy, late: watch 2027-04-10 ann, perform 2028-04-10 bo"

test "an agreed successor teaches the next one, until his own handover is called off" {
  bo = ("bo", leaving("2028-06-15"))
  cy = ("cy", leaving("2030-06-15"))
  var club = with_bo_to_perform(each([bo, cy], [cy, bo]))
  club.agree_handover("renewal", "cy", "ann", today)
  expect summary(club).handovers == ["agreed {bo_performs}", "agreed {bo_teaches_cy}"]
  expect summary(club).flags == ["renewal awaiting_practice 2030-06-15"]

  club.call_off_handover("renewal", "bo")
  expect summary(club).handovers == ["proposed {bo_performs}", "agreed ann to cy, stalled:"]
  expect summary(club).flags == ["renewal about_to_be_lost 2028-06-15"]
}

test "a handover that fits with qualified teachers keeps its dates, and another is timed as usual" {
  (anns_exams_end, expected) = each(
    ("2027-06-13", "on_time: watch 2027-01-18 ann, perform 2027-06-14 ann"),
    ("2027-06-15", "on_time: watch 2027-05-31 bo, perform 2027-06-07 bo"),
  )
  var club = new_club([
    ("ann", in_exams("2027-06-15", "2027-01-19", anns_exams_end)),
    ("bo", in_exams("2030-06-15", "2027-06-08", "2027-06-15")),
    ("cy", in_exams("2030-06-15", "2027-01-08", "2027-01-17")),
  ])
  club.add_duty("backup", weekly_duty(), ["ann"])
  for id in ["bo", "cy"] { club.agree_handover("backup", id, "ann", today) }
  expect summary(club).handovers[1] == "agreed ann to cy, {expected}"
}

test "a further successor learns beside an agreed one who leaves a week after the keeper" {
  var club = a_week_apart()
  club.agree_handover("renewal", "bo", "ann", today)
  sessions = "on_time: watch 2027-04-10 ann, perform 2028-04-10 ann"
  expect summary(a_week_apart()).handovers == ["proposed ann to bo, {sessions}"]
  expect summary(club).flags == ["renewal about_to_be_lost 2028-06-22, bo no_successor"]

  club.admit("cy", "cy", leaving("2031-06-15", duty_limit: 0))
  expect summary(club).flags == ["renewal about_to_be_lost 2028-06-22, bo successors_taken"]

  club.set_profile("cy", leaving("2031-06-15"))
  expect summary(club).handovers
    == ["agreed ann to bo, {sessions}", "proposed ann to cy, {sessions}"]
  expect summary(club).flags == ["renewal awaiting_practice 2031-06-15"]
}

test "a further successor is proposed before their last chance to watch passes" {
  club = with_bo_to_perform([("bo", leaving("2028-06-15")), ("cy", leaving("2030-06-15"))])
  expect summary(club).handovers == ["agreed {bo_performs}", "proposed {bo_teaches_cy}"]
  expect summary(club).flags == ["renewal awaiting_practice 2030-06-15"]
  expect forecast.cover(club, "renewal", today).known_through == date("2027-06-15")
}

test "no further successor is proposed while a newcomer would have time, or if none would do" {
  (bo, cy, expected) = each(
    (leaving("2029-06-15"), leaving("2030-06-15"), "awaiting_practice 2029-06-15"),
    (
      away_in_april(2028, "2028-06-15"),
      leaving("2030-06-15"),
      "about_to_be_lost 2028-06-15, bo too_few_chances",
    ),
    (
      leaving("2028-06-15"),
      away_in_april(2028, "2030-06-15"),
      "about_to_be_lost 2028-06-15, bo no_common_days",
    ),
    (leaving("2028-06-15"), leaving("2028-06-15"), "about_to_be_lost 2028-06-15, bo no_successor"),
  )
  club = with_bo_to_perform([("bo", bo), ("cy", cy)])
  expect summary(club).handovers == ["agreed {bo_performs}"]
  expect summary(club).flags == ["renewal {expected}"]
}

test "a plan looks no further than one further successor" {
  club = with_bo_to_perform([
    ("bo", leaving("2028-06-15")),
    ("cy", leaving("2028-06-29")),
    ("di", leaving("2028-06-22")),
  ])
  expect summary(club).handovers == ["agreed {bo_performs}", "proposed {bo_teaches_cy}"]
  expect summary(club).flags == ["renewal about_to_be_lost 2028-06-29"]
}

test "a further successor competes for room as of the agreed one's last day" {
  (dis_last_day, expected) =
    each(("2028-06-14", "audit: di to cy"), ("2028-06-16", "renewal: ann to cy"))
  var club = with_bo_to_perform([
    ("bo", leaving("2028-06-15", duty_limit: 1)),
    ("cy", leaving("2030-06-15", duty_limit: 1)),
    ("di", leaving(dis_last_day, duty_limit: 0)),
    ("ed", leaving("2031-06-15", duty_limit: 0)),
  ])
  club.add_duty("short", Duty { ..weekly_duty(), people_needed: 2 }, ["ed"])
  club.add_duty("audit", yearly_duty(), ["di"])
  expect summary(club).proposals.filter(it => it.ends_with("cy")) == [expected]
}

test "a further successor may be late, so that another duty isn't lost" {
  var club = new_club([
    ("ann", leaving("2027-04-30")),
    ("bo", leaving("2027-08-31")),
    ("cy", Profile { ..leaving("2030-06-15", duty_limit: 1), skills: ["dns"] }),
    ("di", in_exams("2031-06-15", "2027-01-01", "2027-04-30")),
    ("ed", leaving("2027-12-15", duty_limit: 0)),
  ])
  club.add_duty("backup", weekly_duty(), ["ann"])
  club.agree_handover("backup", "bo", "ann", today)
  expect summary(club).proposals == ["backup: ann to cy"]
  club.add_duty("zones", Duty { ..weekly_duty(), skills: ["dns"] }, ["ed"])
  expect summary(club).proposals == ["backup: ann to di", "zones: ed to cy"]
}

test "whoever fills another of the duty's places serves as its further successor, if they stay longer" {
  busy = in_exams("2031-06-15", "2027-01-01", "2027-03-31")
  (cy, dis_last_day, expected) = each(
    (leaving("2031-06-15"), "2030-06-15", "backup: al to cy"),
    (busy, "2030-06-15", "backup: al to di"),
    (busy, "2027-07-31", "backup: al to di, backup: ann to cy"),
    (busy, "2027-01-31", "backup: al to cy"),
  )
  var club = new_club([
    ("ann", leaving("2027-06-15")),
    ("al", leaving("2027-03-31")),
    ("bo", leaving("2027-08-31")),
    ("cy", cy),
    ("di", leaving(dis_last_day)),
  ])
  club.add_duty("backup", Duty { ..weekly_duty(), people_needed: 2 }, ["ann", "al"])
  club.agree_handover("backup", "bo", "ann", today)
  expect summary(club).proposals.join(", ") == expected
}

test "a duty competes for a further successor once another has taken the person that it counted on" {
  var club = new_club([
    ("ann", leaving("2027-06-15")),
    ("bo", leaving("2027-08-31", duty_limit: 1)),
    ("cy", leaving("2030-06-15", duty_limit: 1)),
    ("di", leaving("2027-09-30", duty_limit: 1)),
  ])
  club.add_duty("sooner", Duty { ..weekly_duty(), people_needed: 2 }, ["ann"])
  club.add_duty("later", weekly_duty(), ["ann"])
  club.agree_handover("sooner", "bo", "ann", today)
  club.agree_handover("later", "di", "ann", today)
  expect summary(club).proposals == ["sooner: nobody to cy"]
}
