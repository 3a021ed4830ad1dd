import /src/duty { Duty }
import /src/handover { Practice, Step }
import /src/helpers { date, duty_from, in_exams, leaving, new_club, weekly_duty, yearly_duty }
import /src/profile { Profile, Skills }
import ./examples { Summary, summary }

const today = date("2027-03-01")

// The plan's last day is 2028-03-01.
fn plan_of(club: Club) -> Summary { summary(club, days: 366, from: today) }

// It can be done from April 10 through April 14.
const renewal = yearly_duty(window_days: 5)

// Bo has agreed to take the duty over from Ann.
fn ann_to_bo(duty: Duty, ann: Profile, bo: Profile) -> Club {
  var club = new_club([("ann", ann), ("bo", bo)])
  club.add_duty("backup", duty, ["ann"])
  club.agree_handover("backup", "bo", "ann", today)
  club
}

test "a handover takes the last chances, around both people's exams" {
  ann = in_exams("2027-06-15", "2027-06-07", "2027-06-13")
  bo = in_exams("2029-06-15", "2027-05-24", "2027-05-31")
  expect plan_of(ann_to_bo(weekly_duty(), ann, bo)).handovers
    == ["agreed ann to bo, on_time: watch 2027-05-17 ann, perform 2027-06-14 ann"]
}

test "a yearly duty takes one year to watch and another to perform" {
  bo = in_exams("2030-06-15", "2028-04-12", "2028-04-30")
  expect plan_of(ann_to_bo(renewal, leaving("2028-06-15"), bo)).handovers
    == ["agreed ann to bo, on_time: watch 2027-04-14 ann, perform 2028-04-11 ann"]
  expect plan_of(ann_to_bo(renewal, leaving("2027-06-15"), bo)).handovers
    == ["agreed ann to bo, stalled:"]
}

test "confirmed practice isn't planned again, and nor is the rest of its occurrence" {
  var club = ann_to_bo(renewal, leaving("2027-06-15"), leaving("2030-06-15"))
  (watched, expected) =
    each(("2026-04-10", "on_time: perform 2027-04-14 ann"), ("2027-04-10", "stalled:"))
  now = date("2027-04-10")
  club.confirm_practice(
    "backup",
    "bo",
    Practice { step: :watch, on: date(watched), confirmed_by: "ann" },
    now,
  )
  expect summary(club, from: now).handovers == ["agreed ann to bo, {expected}"]
}

test "someone else who is qualified finishes a handover that's too late for the leaver" {
  var club = new_club([
    ("cy", leaving("2029-06-15")),
    ("ann", leaving("2027-06-15")),
    ("bo", leaving("2030-06-15")),
  ])
  club.add_duty("backup", renewal, ["ann", "cy"])
  club.agree_handover("backup", "bo", "ann", today)
  expect plan_of(club).handovers
    == ["agreed ann to bo, late: watch 2027-04-10 ann, perform 2028-04-10 cy"]
}

test "someone who finished their handover today teaches from tomorrow" {
  daily = duty_from("2027-01-04", :day)
  (free, busy) = (leaving("2027-03-01"), in_exams("2027-03-01", "2027-03-01", "2027-03-01"))
  (ann, bos_last_day, expected) = each(
    (free, "2027-03-02", "on_time: watch 2027-03-01 ann, perform 2027-03-02 bo"),
    (busy, "2027-03-02", "stalled:"),
    (busy, "2027-03-03", "on_time: watch 2027-03-02 bo, perform 2027-03-03 bo"),
  )
  var club = ann_to_bo(daily, ann, leaving(bos_last_day))
  for (step, on) in [(Step.watch, date("2027-02-28")), (Step.perform, today)] {
    club.confirm_practice("backup", "bo", Practice { step, on, confirmed_by: "ann" }, today)
  }

  club.admit("cy", "cy", leaving("2030-06-15"))
  club.agree_handover("backup", "cy", "bo", today)
  expect plan_of(club).handovers == ["agreed bo to cy, {expected}"]
}

fn skilled(last_day: Str, skills: Skills) -> Profile {
  Profile { ..leaving(last_day, duty_limit: 1), skills }
}

test "the successor is whoever stays longest, of those with the skills and the room" {
  var club = new_club([
    ("ann", leaving("2027-06-15")),
    ("bo", skilled("2028-06-15", ["ZFS"])),
    ("cy", skilled("2029-06-15", ["zfs"])),
    ("di", skilled("2030-06-15", [])),
    ("ed", Profile { ..skilled("2030-06-15", ["zfs"]), duty_limit: 0 }),
  ])
  club.add_duty("backup", Duty { ..weekly_duty(), skills: ["zfs"] }, ["ann"])
  expect plan_of(club).proposals == ["backup: ann to cy"]

  club.agree_handover("backup", "cy", "ann", today)
  expect plan_of(club).proposals.is_empty()
  club.call_off_handover("backup", "cy")
  expect plan_of(club).proposals == ["backup: ann to bo"]
}

test "the only person who could take one duty isn't used up on another" {
  var club = new_club([
    ("ann", leaving("2027-06-15")),
    ("bo", skilled("2030-06-15", ["dns"])),
    ("cy", skilled("2029-06-15", [])),
  ])
  club.add_duty("backup", weekly_duty(), ["ann"])
  club.add_duty("zones", Duty { ..weekly_duty(), skills: ["dns"] }, ["ann"])
  expect plan_of(club).proposals == ["backup: ann to cy", "zones: ann to bo"]
}

test "a duty that would be lost comes before one that would go short sooner" {
  var club = new_club([
    ("ann", leaving("2027-06-15")),
    ("bo", leaving("2027-12-15")),
    ("cy", leaving("2030-06-15", duty_limit: 0)),
    ("di", skilled("2030-06-15", [])),
  ])
  club.add_duty("short", Duty { ..weekly_duty(), people_needed: 2 }, ["ann", "cy"])
  club.add_duty("lost", weekly_duty(), ["bo"])
  club.set_profile("bo", leaving("2027-12-15", duty_limit: 0))
  expect plan_of(club).proposals == ["lost: bo to di"]
}

test "a duty takes its second choice for one that's only short, unless it would then be lost" {
  (bos_last_day, expected) =
    each(("2028-03-01", "lost: ann to cy"), ("2028-03-02", "lost: ann to bo, short: nobody to cy"))
  var club = new_club([
    ("ann", leaving("2027-06-15")),
    ("bo", skilled(bos_last_day, [])),
    ("cy", skilled("2030-06-15", ["dns"])),
    ("di", leaving("2030-06-15", duty_limit: 0)),
  ])
  club.add_duty("lost", weekly_duty(), ["ann"])
  club.add_duty("short", Duty { ..weekly_duty(), people_needed: 2, skills: ["dns"] }, ["di"])
  expect plan_of(club).proposals.join(", ") == expected
}

test "one successor for two places takes the one that empties first" {
  var club = new_club([
    ("ann", leaving("2027-06-15")),
    ("bo", leaving("2027-12-15")),
    ("cy", leaving("2030-06-15")),
  ])
  (people_needed, expected) = each((2, "backup: ann to cy"), (3, "backup: nobody to cy"))
  club.add_duty("backup", Duty { ..weekly_duty(), people_needed }, ["ann", "bo"])
  expect plan_of(club).proposals == [expected]
}

test "a yearly duty is proposed as soon as its first session can't wait" {
  var club = new_club([("ann", leaving("2029-06-15")), ("bo", leaving("2031-06-15"))])
  club.add_duty("renewal", renewal, ["ann"])
  expect plan_of(club).proposals.is_empty()

  club.set_profile("bo", in_exams("2031-06-15", "2029-04-01", "2029-04-30"))
  expect plan_of(club).handovers
    == ["proposed ann to bo, on_time: watch 2027-04-14 ann, perform 2028-04-14 ann"]
}

// Ann leaves in June 2029. Cy's exams take that April, so Cy has to watch a yearly duty this one.
fn with_cy_to_begin_now(bos_last_day: Str) -> Club {
  var club = new_club([
    ("ann", leaving("2029-06-15")),
    ("bo", leaving(bos_last_day, duty_limit: 1)),
    ("cy", in_exams("2031-06-15", "2029-04-01", "2029-04-30")),
  ])
  club.add_duty("renewal", renewal, ["ann"])
  club
}

test "two duties don't both wait for someone who has room for one" {
  var club = with_cy_to_begin_now(bos_last_day: "2032-06-15")
  expect plan_of(club).proposals.is_empty()
  club.add_duty("audit", renewal, ["ann"])
  expect plan_of(club).proposals == ["audit: ann to cy"]
}

test "the best successor's last chance doesn't pass because a worse one could wait" {
  expect plan_of(with_cy_to_begin_now(bos_last_day: "2029-06-22")).proposals
    == ["renewal: ann to cy"]
}

test "a stalled handover doesn't keep another successor from being proposed" {
  var club = ann_to_bo(
    weekly_duty(),
    leaving("2027-06-15"),
    in_exams("2030-06-15", "2027-01-01", "2027-12-31"),
  )
  club.admit("cy", "cy", leaving("2029-06-15"))
  expect plan_of(club).proposals == ["backup: ann to cy"]
}

// Only Ann can do the duty, and nothing is agreed.
fn flags_for(duty: Duty, ann: Profile, bo: Profile) -> List<Text> {
  var club = new_club([("ann", ann), ("bo", bo)])
  club.add_duty("backup", duty, ["ann"])
  plan_of(club).flags
}

test "knowledge that's about to be lost is flagged, with the reason" {
  (weekly, ann, bo) = (weekly_duty(), leaving("2027-06-15"), leaving("2030-06-15"))
  busy = in_exams("2030-06-15", "2027-03-02", "2027-06-30")
  expect flags_for(weekly, leaving("2027-02-28"), bo) == ["backup lost, nobody nobody_to_teach"]

  with_ann = "backup about_to_be_lost 2027-06-15, ann"
  expect flags_for(renewal, ann, bo) == ["{with_ann} too_few_chances"]
  expect flags_for(weekly, ann, ann) == ["{with_ann} no_successor"]
  expect flags_for(weekly, ann, busy) == ["{with_ann} no_common_days"]
  expect flags_for(weekly, ann, Profile { ..bo, duty_limit: 0 }) == ["{with_ann} successors_taken"]
}

test "a successor who has agreed to one of a duty's places is taken for the other" {
  var club = new_club([("ann", leaving("2027-06-15")), ("bo", leaving("2030-06-15"))])
  club.add_duty("backup", Duty { ..weekly_duty(), people_needed: 2 }, ["ann"])
  club.agree_handover("backup", "bo", none, today)
  expect plan_of(club).flags == ["backup short 2030-06-15, ann successors_taken"]

  // Bo goes on learning, but couldn't be chosen now.
  club.edit_duty("backup", Duty { ..weekly_duty(), people_needed: 2, skills: ["zfs"] })
  expect plan_of(club).flags == ["backup short 2030-06-15, ann no_successor"]
}

test "a duty stays flagged while its handover is only planned" {
  (weekly, ann, bo) = (weekly_duty(), leaving("2027-06-15"), leaving("2030-06-15"))
  expect flags_for(weekly, ann, bo) == ["backup awaiting_practice 2030-06-15"]
  expect flags_for(Duty { ..weekly, people_needed: 2 }, ann, bo)
    == ["backup short 2030-06-15, ann successors_taken"]
  expect flags_for(weekly, leaving("2029-06-15"), bo).is_empty()
}

test "a duty stays flagged once its handover is agreed, though a newcomer could start later" {
  bo = in_exams("2031-06-15", "2029-04-01", "2029-04-30")
  club = ann_to_bo(renewal, leaving("2029-06-15"), bo)
  expect plan_of(club).flags == ["backup awaiting_practice 2031-06-15"]
}

test "an agreed handover that needn't begin yet raises no flag" {
  club = ann_to_bo(renewal, leaving("2029-06-15"), leaving("2031-06-15"))
  expect plan_of(club).flags.is_empty()
}

test "a successor who leaves a week later doesn't make a duty safe" {
  expect flags_for(weekly_duty(), leaving("2027-06-15"), leaving("2027-06-22"))
    == ["backup about_to_be_lost 2027-06-22"]
}

test "a yearly duty is flagged over a year before its keeper leaves" {
  ann = leaving("2028-06-15")
  expect flags_for(renewal, ann, ann) == ["backup about_to_be_lost 2028-06-15, ann no_successor"]
  expect flags_for(weekly_duty(), ann, ann).is_empty()
}

test "a duty is short between one successor's leaving and the next one's finishing" {
  var club = new_club([
    ("ann", leaving("2027-06-15")),
    ("bo", leaving("2029-06-15")),
    ("cy", leaving("2027-09-15")),
    ("di", leaving("2030-06-15")),
  ])
  club.add_duty("backup", Duty { ..weekly_duty(), people_needed: 2 }, ["ann", "bo"])
  club.agree_handover("backup", "cy", "ann", today)
  club.agree_handover("backup", "di", "bo", today)
  expect plan_of(club).flags == ["backup short 2030-06-15"]
}

test "a handover that ends on the leaver's last day leaves no gap" {
  expect flags_for(weekly_duty(), leaving("2027-06-14"), leaving("2030-06-15"))
    == ["backup awaiting_practice 2030-06-15"]
}

test "a successor has to stay long enough after the plan's last day to teach a newcomer" {
  (weekly, ann) = (weekly_duty(), leaving("2027-06-15"))
  too_soon = each("2028-03-01", "2028-03-02", "2028-03-12")
  expect flags_for(weekly, ann, leaving(too_soon)) == ["backup about_to_be_lost {too_soon}"]
  expect flags_for(weekly, ann, leaving("2028-03-13")) == ["backup awaiting_practice 2028-03-13"]
}
