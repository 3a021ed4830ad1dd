import /src/duty { Duty }
import /src/handover { Practice, Step }
import /src/helpers { date, leaving, new_club, period, weekly_duty }
import /src/profile { Profile, Skills }
import /src/schedule { Schedule }

const today = date("2027-03-01")
const in_a_year = date("2028-03-01")

fn in_exams(last_day: Str, from: Str, through: Str) -> Profile {
  Profile { ..leaving(last_day), exams: [period(from, through)] }
}

// It can be done from April 10 through April 14.
fn yearly_duty() -> Duty {
  schedule = Schedule { every: :year, first_on: date("2026-04-10"), window_days: 5 }
  Duty { ..weekly_duty(), schedule }
}

// Bo has agreed to take the duty over from Ann.
fn ann_to_bo(duty: Duty, ann: Profile, bo: Profile) -> Club {
  var club = new_club([("ann", ann), ("bo", bo)])
  club.add_duty("backup", duty, ["ann"])
  club.agree_handover("backup", "bo", "ann", today)
  club
}

fn DatedHandover.summary(self) -> Text {
  sessions = @sessions.map(session => " {session.step} {session.on} {session.teacher}")
  "{@timing.name}:{sessions.join(",")}"
}

fn first_handover(club: Club) -> Text { make(club, today, in_a_year).handovers[0].summary() }

test "a handover takes the last chances, around both people's exams" {
  ann = in_exams("2027-06-15", "2027-06-07", "2027-06-13")
  bo = in_exams("2029-06-15", "2027-05-24", "2027-05-31")
  expect first_handover(ann_to_bo(weekly_duty(), ann, bo))
    == "on_time: watch 2027-05-17 ann, perform 2027-06-14 ann"
}

test "a yearly duty takes one year to watch and another to perform" {
  bo = in_exams("2030-06-15", "2028-04-12", "2028-04-30")
  expect first_handover(ann_to_bo(yearly_duty(), leaving("2028-06-15"), bo))
    == "on_time: watch 2027-04-14 ann, perform 2028-04-11 ann"
  expect first_handover(ann_to_bo(yearly_duty(), leaving("2027-06-15"), bo)) == "stalled:"
}

test "confirmed practice isn't planned again, and nor is the rest of its occurrence" {
  var club = ann_to_bo(yearly_duty(), leaving("2027-06-15"), leaving("2030-06-15"))
  (watched, expected) =
    each(("2026-04-10", "on_time: perform 2027-04-14 ann"), ("2027-04-10", "stalled:"))
  now = date("2027-04-10")
  club.confirm_practice(
    "backup",
    "bo",
    Practice { step: :watch, on: date(watched), confirmed_by: "ann" },
    now,
  )
  expect make(club, now, in_a_year).handovers[0].summary() == expected
}

test "someone else who is qualified finishes a handover that's too late for the leaver" {
  var club = new_club([
    ("cy", leaving("2029-06-15")),
    ("ann", leaving("2027-06-15")),
    ("bo", leaving("2030-06-15")),
  ])
  club.add_duty("backup", yearly_duty(), ["ann", "cy"])
  club.agree_handover("backup", "bo", "ann", today)
  expect first_handover(club) == "late: watch 2027-04-10 ann, perform 2028-04-10 cy"
}

test "someone who finished their handover today teaches from tomorrow" {
  daily = Duty { ..weekly_duty(), schedule: Schedule { every: :day, first_on: date("2027-01-04") } }
  (free, busy) = (leaving("2027-03-01"), in_exams("2027-03-01", "2027-03-01", "2027-03-01"))
  (ann, bos_last_day, expected) = each(
    (free, "2027-03-02", "on_time: watch 2027-03-01 ann, perform 2027-03-02 bo"),
    (busy, "2027-03-02", "stalled:"),
    (busy, "2027-03-03", "on_time: watch 2027-03-02 bo, perform 2027-03-03 bo"),
  )
  var club = ann_to_bo(daily, ann, leaving(bos_last_day))
  for (step, on) in [(Step.watch, date("2027-02-28")), (Step.perform, today)] {
    club.confirm_practice("backup", "bo", Practice { step, on, confirmed_by: "ann" }, today)
  }

  club.admit("cy", "cy", leaving("2030-06-15"))
  club.agree_handover("backup", "cy", "bo", today)
  expect first_handover(club) == expected
}

// Each is like "backup: ann to bo".
fn proposals(club: Club) -> List<Text> {
  proposed =
    make(club, today, in_a_year).handovers.filter(handover => handover.standing is :proposed)
  proposed.map(it => "{it.duty_id}: {it.replaces else "nobody"} to {it.successor_id}")
}

fn skilled(last_day: Str, skills: Skills) -> Profile {
  Profile { ..leaving(last_day, duty_limit: 1), skills }
}

test "the successor is whoever stays longest, of those with the skills and the room" {
  var club = new_club([
    ("ann", leaving("2027-06-15")),
    ("bo", skilled("2028-06-15", ["ZFS"])),
    ("cy", skilled("2029-06-15", ["zfs"])),
    ("di", skilled("2030-06-15", [])),
    ("ed", Profile { ..skilled("2030-06-15", ["zfs"]), duty_limit: 0 }),
  ])
  club.add_duty("backup", Duty { ..weekly_duty(), skills: ["zfs"] }, ["ann"])
  expect proposals(club) == ["backup: ann to cy"]

  club.agree_handover("backup", "cy", "ann", today)
  expect proposals(club).is_empty()
  club.call_off_handover("backup", "cy")
  expect proposals(club) == ["backup: ann to bo"]
}

test "the only person who could take one duty isn't used up on another" {
  var club = new_club([
    ("ann", leaving("2027-06-15")),
    ("bo", skilled("2030-06-15", ["dns"])),
    ("cy", skilled("2029-06-15", [])),
  ])
  club.add_duty("backup", weekly_duty(), ["ann"])
  club.add_duty("zones", Duty { ..weekly_duty(), skills: ["dns"] }, ["ann"])
  expect proposals(club) == ["backup: ann to cy", "zones: ann to bo"]
}

test "a duty that would be lost comes before one that would go short sooner" {
  var club = new_club([
    ("ann", leaving("2027-06-15")),
    ("bo", leaving("2027-12-15")),
    ("cy", leaving("2030-06-15", duty_limit: 0)),
    ("di", skilled("2030-06-15", [])),
  ])
  club.add_duty("short", Duty { ..weekly_duty(), people_needed: 2 }, ["ann", "cy"])
  club.add_duty("lost", weekly_duty(), ["bo"])
  club.set_profile("bo", leaving("2027-12-15", duty_limit: 0))
  expect proposals(club) == ["lost: bo to di"]
}

test "a duty takes its second choice for one that's only short, unless it would then be lost" {
  (bos_last_day, expected) =
    each(("2028-03-01", "lost: ann to cy"), ("2028-03-02", "lost: ann to bo, short: nobody to cy"))
  var club = new_club([
    ("ann", leaving("2027-06-15")),
    ("bo", skilled(bos_last_day, [])),
    ("cy", skilled("2030-06-15", ["dns"])),
    ("di", leaving("2030-06-15", duty_limit: 0)),
  ])
  club.add_duty("lost", weekly_duty(), ["ann"])
  club.add_duty("short", Duty { ..weekly_duty(), people_needed: 2, skills: ["dns"] }, ["di"])
  expect proposals(club).join(", ") == expected
}

test "one successor for two places takes the one that empties first" {
  var club = new_club([
    ("ann", leaving("2027-06-15")),
    ("bo", leaving("2027-12-15")),
    ("cy", leaving("2030-06-15")),
  ])
  (people_needed, expected) = each((2, "backup: ann to cy"), (3, "backup: nobody to cy"))
  club.add_duty("backup", Duty { ..weekly_duty(), people_needed }, ["ann", "bo"])
  expect proposals(club) == [expected]
}

test "a yearly duty is proposed as soon as its first session can't wait" {
  var club = new_club([("ann", leaving("2029-06-15")), ("bo", leaving("2031-06-15"))])
  club.add_duty("renewal", yearly_duty(), ["ann"])
  expect proposals(club).is_empty()

  club.set_profile("bo", in_exams("2031-06-15", "2029-04-01", "2029-04-30"))
  expect first_handover(club) == "on_time: watch 2027-04-14 ann, perform 2028-04-14 ann"
}

// Ann leaves in June 2029. Cy's exams take that April, so Cy has to watch a yearly duty this one.
fn with_cy_to_begin_now(bos_last_day: Str) -> Club {
  var club = new_club([
    ("ann", leaving("2029-06-15")),
    ("bo", leaving(bos_last_day, duty_limit: 1)),
    ("cy", in_exams("2031-06-15", "2029-04-01", "2029-04-30")),
  ])
  club.add_duty("renewal", yearly_duty(), ["ann"])
  club
}

test "two duties don't both wait for someone who has room for one" {
  var club = with_cy_to_begin_now(bos_last_day: "2032-06-15")
  expect proposals(club).is_empty()
  club.add_duty("audit", yearly_duty(), ["ann"])
  expect proposals(club) == ["audit: ann to cy"]
}

test "the best successor's last chance doesn't pass because a worse one could wait" {
  expect proposals(with_cy_to_begin_now(bos_last_day: "2029-06-22")) == ["renewal: ann to cy"]
}

test "a stalled handover doesn't keep another successor from being proposed" {
  var club = ann_to_bo(
    weekly_duty(),
    leaving("2027-06-15"),
    in_exams("2030-06-15", "2027-01-01", "2027-12-31"),
  )
  club.admit("cy", "cy", leaving("2029-06-15"))
  expect proposals(club) == ["backup: ann to cy"]
}

// Only Ann can do the duty. Returns its risk and its obstacles, or "" if it has no flag.
fn flag_for(duty: Duty, ann: Profile, bo: Profile) -> Text {
  var club = new_club([("ann", ann), ("bo", bo)])
  club.add_duty("backup", duty, ["ann"])
  flag = make(club, today, in_a_year).flags.first() else return ""
  flag.risk.name + flag.unfilled.map(place => " {place.obstacle.name}").join("")
}

test "knowledge that's about to be lost is flagged, with the reason" {
  (weekly, ann, bo) = (weekly_duty(), leaving("2027-06-15"), leaving("2030-06-15"))
  busy = in_exams("2030-06-15", "2027-03-02", "2027-06-30")
  expect flag_for(weekly, leaving("2027-02-28"), bo) == "lost nobody_to_teach"
  expect flag_for(yearly_duty(), ann, bo) == "about_to_be_lost too_few_chances"
  expect flag_for(weekly, ann, ann) == "about_to_be_lost no_successor"
  expect flag_for(weekly, ann, busy) == "about_to_be_lost no_common_days"
  expect flag_for(weekly, ann, Profile { ..bo, duty_limit: 0 })
    == "about_to_be_lost successors_taken"
}

test "a successor who has agreed to one of a duty's places is taken for the other" {
  var club = new_club([("ann", leaving("2027-06-15")), ("bo", leaving("2030-06-15"))])
  club.add_duty("backup", Duty { ..weekly_duty(), people_needed: 2 }, ["ann"])
  club.agree_handover("backup", "bo", none, today)
  expect make(club, today, in_a_year).flags[0].unfilled[0].obstacle == :successors_taken

  // Bo goes on learning, but couldn't be chosen now.
  club.edit_duty("backup", Duty { ..weekly_duty(), people_needed: 2, skills: ["zfs"] })
  expect make(club, today, in_a_year).flags[0].unfilled[0].obstacle == :no_successor
}

test "a duty stays flagged while its handover is only planned" {
  (weekly, ann, bo) = (weekly_duty(), leaving("2027-06-15"), leaving("2030-06-15"))
  expect flag_for(weekly, ann, bo) == "awaiting_practice"
  expect flag_for(Duty { ..weekly, people_needed: 2 }, ann, bo) == "short successors_taken"
  expect flag_for(weekly, leaving("2029-06-15"), bo) == ""
}

test "a duty stays flagged once its handover is agreed, though a newcomer could start later" {
  bo = in_exams("2031-06-15", "2029-04-01", "2029-04-30")
  club = ann_to_bo(yearly_duty(), leaving("2029-06-15"), bo)
  expect make(club, today, in_a_year).flags.map(flag => flag.risk) == [:awaiting_practice]
}

test "an agreed handover that needn't begin yet raises no flag" {
  club = ann_to_bo(yearly_duty(), leaving("2029-06-15"), leaving("2031-06-15"))
  expect make(club, today, in_a_year).flags.is_empty()
}

test "a successor who leaves a week later doesn't make a duty safe" {
  expect flag_for(weekly_duty(), leaving("2027-06-15"), leaving("2027-06-22")) == "about_to_be_lost"
}

test "a yearly duty is flagged over a year before its keeper leaves" {
  ann = leaving("2028-06-15")
  expect flag_for(yearly_duty(), ann, ann) == "about_to_be_lost no_successor"
  expect flag_for(weekly_duty(), ann, ann) == ""
}

test "a duty is short between one successor's leaving and the next one's finishing" {
  var club = new_club([
    ("ann", leaving("2027-06-15")),
    ("bo", leaving("2029-06-15")),
    ("cy", leaving("2027-09-15")),
    ("di", leaving("2030-06-15")),
  ])
  club.add_duty("backup", Duty { ..weekly_duty(), people_needed: 2 }, ["ann", "bo"])
  club.agree_handover("backup", "cy", "ann", today)
  club.agree_handover("backup", "di", "bo", today)
  expect make(club, today, in_a_year).flags[0].risk == :short
}

test "a handover that ends on the leaver's last day leaves no gap" {
  expect flag_for(weekly_duty(), leaving("2027-06-14"), leaving("2030-06-15"))
    == "awaiting_practice"
}

test "a successor has to stay long enough after the plan's last day to teach a newcomer" {
  (weekly, ann) = (weekly_duty(), leaving("2027-06-15"))
  too_soon = each("2028-03-01", "2028-03-02", "2028-03-12")
  expect flag_for(weekly, ann, leaving(too_soon)) == "about_to_be_lost"
  expect flag_for(weekly, ann, leaving("2028-03-13")) == "awaiting_practice"
}
