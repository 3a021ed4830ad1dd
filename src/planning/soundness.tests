// Each test spoils a sound plan in one way, which the planner never does.
import /src/duty { Duty, RequiredPractice }
import /src/handover { Practice }
import /src/helpers { book, date, leaving, new_club, period, weekly_duty }
import /src/profile { Profile }
import ./dating { Session, Standing }
import ./plan

const today = date("2027-03-01")

// Ann and Cy can do the weekly duty. Cy is still here to teach once Ann has left.
fn club_with(standing: Standing) -> Club {
  var club = new_club([
    ("ann", leaving("2027-06-14")),
    ("bo", leaving("2030-06-15")),
    ("cy", leaving("2029-06-15")),
    ("di", leaving("2028-06-15")),
  ])
  club.add_duty("backup", weekly_duty(), ["ann", "cy"])
  if standing is :agreed { club.agree_handover("backup", "bo", "ann", today) }
  club
}

fn session_on(step: Step, on: Str) -> Session { Session { step, on: date(on), teacher: "cy" } }

fn ann_to_bo(standing: Standing) -> DatedHandover {
  DatedHandover {
    duty_id: "backup",
    successor_id: "bo",
    replaces: "ann",
    standing,
    timing: :on_time,
    sessions: [session_on(:watch, "2027-06-07"), session_on(:perform, "2027-06-14")],
  }
}

fn passes(standing: Standing, spoil: fn(edit DatedHandover)) -> Bool {
  var handover = ann_to_bo(standing)
  spoil(edit handover)
  is_sound(club_with(standing), today, [handover])
}

// Only Ann can do the duty, and Bo is to replace her.
fn planned_for(bo: Profile, standing: Standing) -> (Club, List<DatedHandover>) {
  var club = new_club([("ann", leaving("2027-06-15")), ("bo", bo)])
  club.add_duty("backup", weekly_duty(), ["ann"])
  if standing is :agreed { club.agree_handover("backup", "bo", "ann", today) }
  handovers = plan.make(club, today, date("2028-03-01")).handovers
  (club, handovers)
}

test "the check refuses a session in an exam, off schedule, repeated or without a teacher" {
  bo = Profile { ..leaving("2029-06-15"), exams: [period("2027-05-24", "2027-05-31")] }
  (club, handovers) = planned_for(bo, :agreed)
  (on, teacher) = each(
    ("2027-05-24", "ann"),
    ("2027-06-08", "ann"),
    ("2027-06-14", "ann"),
    ("2027-02-22", "ann"),
    ("2027-06-07", "bo"),
  )
  var handover = handovers[0]
  handover.sessions[0] = Session { step: :watch, on: date(on), teacher }
  expect not is_sound(club, today, [handover])
}

test "the check refuses a successor who is over their limit, or doesn't stay longer" {
  var (club, handovers) = planned_for(leaving("2029-06-15"), :proposed)
  club.set_profile("bo", each(leaving("2029-06-15", duty_limit: 0), leaving("2027-06-15")))
  expect not is_sound(club, today, handovers)
}

test "a handover has just the practice that's required, with the watching first" {
  standing = each(Standing.all)
  expect passes(standing, _ => {})
  expect not passes(standing, it => it.sessions.truncate(each(0, 1)))
  expect not passes(standing, it => it.sessions.insert(0, session_on(:watch, "2027-05-31")))
  expect not passes(standing, it => {
    it.sessions = [session_on(:perform, "2027-06-07"), session_on(:watch, "2027-06-14")]
  })
}

test "a handover goes on from its confirmed practice, as it was first agreed" {
  var club = club_with(:agreed), handover = ann_to_bo(:agreed)
  club.confirm_practice(
    "backup",
    "bo",
    Practice { step: :watch, on: today, confirmed_by: "ann" },
    today,
  )
  club.edit_duty("backup", Duty { ..weekly_duty(), practice: RequiredPractice { watches: 2 } })
  expect not is_sound(club, today, [handover])

  handover.sessions = [session_on(:perform, "2027-03-01")]
  expect not is_sound(club, today, [handover])
  handover.sessions = [session_on(:perform, "2027-03-08")]
  expect is_sound(club, today, [handover])
}

test "a handover is on time just if it ends by the leaver's last day" {
  standing = each(Standing.all)
  expect not passes(standing, it => it.timing = :late)
  expect not passes(standing, it => it.sessions[1].on = date("2027-06-21"))
  expect passes(standing, it => {
    it.timing = :late
    it.sessions[1].on = date("2027-06-21")
  })
}

test "only an agreed handover is stalled, and it then has no sessions" {
  standing = each(Standing.all)
  expect not passes(standing, it => it.timing = :stalled)
  stalled = DatedHandover { ..ann_to_bo(standing), timing: :stalled, sessions: [] }
  expect is_sound(club_with(standing), today, [stalled]) == (standing is :agreed)
}

test "a proposal is one that the club could agree" {
  expect not passes(:proposed, it => it.successor_id = "cy")
  expect not passes(:proposed, it => it.replaces = "di")
  expect not passes(:proposed, it => {
    it.replaces = none
    it.timing = :late
  })

  var club = club_with(:proposed)
  club.edit_duty("backup", Duty { ..weekly_duty(), skills: ["zfs"] })
  expect not is_sound(club, today, [ann_to_bo(:proposed)])
}

test "each agreed handover is listed once, as it was agreed" {
  expect not is_sound(club_with(:agreed), today, List.filled(each(0, 2), ann_to_bo(:agreed)))
  expect not passes(:agreed, it => it.replaces = "cy")
  expect not passes(:agreed, it => it.standing = :proposed)
  expect not passes(:proposed, it => it.standing = :agreed)
}

// The successor watches with Cy, and then performs on this day.
fn finishing(successor_id: Str, standing: Standing, on: Str, teacher: Str = "cy") -> DatedHandover {
  sessions: List<Session> = [
    session_on(:watch, "2027-06-07"),
    Session { step: :perform, on: date(on), teacher },
  ]
  DatedHandover { ..ann_to_bo(standing), successor_id, timing: :late, sessions }
}

test "a successor teaches only if they're agreed, free and past their own last session" {
  standing = each(Standing.all)
  var club = club_with(:agreed)
  club.set_profile("di", Profile {
    ..leaving("2028-06-15"),
    exams: [period("2027-07-12", "2027-07-12")],
  })

  if standing is :agreed { club.agree_handover("backup", "di", "ann", today) }

  on = each("2027-06-21", "2027-06-28", "2027-07-05", "2027-07-12", "2028-06-19")
  handovers = [finishing("di", standing, "2027-06-28"), finishing("bo", :agreed, on, teacher: "di")]
  expect is_sound(club, today, handovers) == (standing is :agreed and on == "2027-07-05")
}

test "a successor who needs another to teach them teaches nobody" {
  var club = club_with(:agreed)
  club.admit("ed", "ed", leaving("2030-06-15"))
  club.agree_handover("backup", "di", "ann", today)
  teacher = each("di", "bo")
  handovers = [
    finishing("di", :agreed, "2027-06-28"),
    finishing("bo", :agreed, "2027-07-05", teacher: "di"),
    finishing("ed", :proposed, "2027-07-12", teacher),
  ]
  expect is_sound(club, today, handovers) == (teacher == "di")
}

test "a handover is booked just while its booking is, and then has that booking's sessions" {
  expect not passes(each(Standing.all), it => it.is_booked = true)

  var club = club_with(:agreed)
  (first_day, teacher) = (each("2027-06-07", "2027-03-01"), each("cy", "ann"))
  book(edit club, "backup", "bo", [(first_day, "cy"), ("2027-06-14", teacher)], today)
  booked = DatedHandover { ..ann_to_bo(:agreed), is_booked: true }
  expect is_sound(club, today, [booked]) == (first_day == "2027-06-07" and teacher == "cy")
  expect not is_sound(club, today, [ann_to_bo(:agreed)])
  expect is_sound(club, date("2027-03-02"), [ann_to_bo(:agreed)]) == (first_day == "2027-03-01")
}
