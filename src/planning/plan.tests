import /src/duty { Duty, RequiredPractice }
import /src/handover { Practice }
import /src/helpers { date, leaving, new_club, period, weekly_duty }
import /src/profile { Period, Profile }
import /src/schedule { Schedule }

const today = date("2027-03-01")

fn in_exams(last_day: Str, from: Str, through: Str) -> Profile {
  Profile { ..leaving(last_day), exams: [period(from, through)] }
}

// It can be done from April 10 through April 14.
fn yearly_duty() -> Duty {
  schedule = Schedule { every: :year, first_on: date("2026-04-10"), window_days: 5 }
  Duty { ..weekly_duty(), schedule }
}

// Bo has agreed to take the duty over from Ann.
fn ann_to_bo(duty: Duty, ann: Profile, bo: Profile) -> Club {
  var club = new_club([("ann", ann), ("bo", bo)])
  club.add_duty("backup", duty, ["ann"])
  club.agree_handover("backup", "bo", "ann", today)
  club
}

fn DatedHandover.summary(self) -> Text {
  sessions = @sessions.map(session => " {session.step} {session.on} {session.teacher}")
  "{@timing.name}:{sessions.join(",")}"
}

fn first_handover(club: Club) -> Text { make(club, today).handovers[0].summary() }

test "a handover takes the last chances, around both people's exams" {
  ann = in_exams("2027-06-15", "2027-06-07", "2027-06-13")
  bo = in_exams("2029-06-15", "2027-05-24", "2027-05-31")
  expect first_handover(ann_to_bo(weekly_duty(), ann, bo))
    == "on_time: watch 2027-05-17 ann, perform 2027-06-14 ann"
}

test "a yearly duty takes one year to watch and another to perform" {
  bo = in_exams("2030-06-15", "2028-04-12", "2028-04-30")
  expect first_handover(ann_to_bo(yearly_duty(), leaving("2028-06-15"), bo))
    == "on_time: watch 2027-04-14 ann, perform 2028-04-11 ann"
  expect first_handover(ann_to_bo(yearly_duty(), leaving("2027-06-15"), bo)) == "stalled:"
}

test "confirmed practice isn't planned again, and nor is the rest of its occurrence" {
  var club = ann_to_bo(yearly_duty(), leaving("2027-06-15"), leaving("2030-06-15"))
  (watched, expected) =
    each(("2026-04-10", "on_time: perform 2027-04-14 ann"), ("2027-04-10", "stalled:"))
  now = date("2027-04-10")
  club.confirm_practice(
    "backup",
    "bo",
    Practice { step: :watch, on: date(watched), confirmed_by: "ann" },
    now,
  )
  expect make(club, now).handovers[0].summary() == expected
}

test "someone else who is qualified finishes a handover that's too late for the leaver" {
  var club = new_club([
    ("cy", leaving("2029-06-15")),
    ("ann", leaving("2027-06-15")),
    ("bo", leaving("2030-06-15")),
  ])
  club.add_duty("backup", yearly_duty(), ["ann", "cy"])
  club.agree_handover("backup", "bo", "ann", today)
  expect first_handover(club) == "late: watch 2027-04-10 ann, perform 2028-04-10 cy"
}

test "the check refuses a session in an exam, off schedule, repeated or without a teacher" {
  bo = in_exams("2029-06-15", "2027-05-24", "2027-05-31")
  club = ann_to_bo(weekly_duty(), leaving("2027-06-15"), bo)
  var handover = make(club, today).handovers[0]
  (on, teacher) = each(
    ("2027-05-24", "ann"),
    ("2027-06-08", "ann"),
    ("2027-06-14", "ann"),
    ("2027-02-22", "ann"),
    ("2027-06-07", "bo"),
  )
  handover.sessions[0] = Session { step: :watch, on: date(on), teacher }
  expect not soundness.is_sound(club, today, [handover])
}
