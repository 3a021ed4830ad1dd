import ./handover { Handover }
import ./helpers { date, leaving, new_club, weekly_duty }

const today = date("2027-03-01")

// Only Ann can do the duty "backup", and Bo stays two years longer.
fn ann_and_bo() -> Club {
  var club =
    new_club([("ann", leaving("2027-06-15")), ("bo", leaving("2029-06-15", duty_limit: 1))])
  club.add_duty("backup", weekly_duty(), ["ann"])
  club
}

fn with_handover() -> Club {
  var club = ann_and_bo()
  club.agree_handover("backup", "bo", "ann", today)
  club
}

// Returns the code that the change is refused with, or "" if it isn't.
fn refusal(change: fn() fails error.Error) -> Text {
  change() catch e { return e.client_code() }
  ""
}

fn Club.bos_handover(self) -> Handover { @members["bo"].handovers["backup"] }

test "a successor must be staying longer" {
  var club = ann_and_bo()
  club.set_profile("bo", leaving(each("2027-06-14", "2027-06-15")))
  expect refusal(() => club.agree_handover("backup", "bo", "ann", today)) == "not_staying_longer"
  expect refusal(() => club.agree_handover("backup", "bo", none, today)) == "no_empty_place"
  club.set_profile("bo", leaving("2027-06-16"))
  club.agree_handover("backup", "bo", "ann", today)
}

test "a successor is here, has the skills and isn't yet qualified, and replaces someone who is" {
  var club = ann_and_bo()
  expect refusal(() => club.agree_handover("backup", "ann", "ann", today)) == "already_qualified"
  expect refusal(() => club.agree_handover("backup", "bo", "bo", today)) == "not_qualified"
  expect refusal(() => club.agree_handover("backup", "bo", "ann", date("2029-06-16"))) == "has_left"
  club.edit_duty("backup", Duty { ..weekly_duty(), skills: ["zfs"] })
  expect refusal(() => club.agree_handover("backup", "bo", "ann", today)) == "lacks_skills"
}

test "a duty that's short takes a successor who replaces nobody" {
  var club = ann_and_bo()
  club.edit_duty("backup", Duty { ..weekly_duty(), people_needed: 2 })
  club.agree_handover("backup", "bo", none, today)
  expect club.bos_handover().is_open()
}

test "a duty that's being learned counts toward the limit, until it's called off" {
  var club = with_handover()
  club.add_duty("dns", weekly_duty(), ["ann"])
  expect refusal(() => club.agree_handover("dns", "bo", "ann", today)) == "over_limit"
  club.agree_handover("backup", "bo", "ann", today)

  if each(true, false) {
    club.call_off_handover("backup", "bo")
  } else {
    club.release("backup", "bo")
  }

  expect club.bos_handover().status() is :called_off
  club.agree_handover("dns", "bo", "ann", today)
}

test "either person's new leaving date can call a handover off" {
  var club = with_handover()
  club.set_profile("ann", leaving("2028-06-15"))
  club.set_profile("bo", leaving("2028-06-16"))
  expect club.bos_handover().is_open()

  (id, last_day) = each(("ann", "2028-06-16"), ("bo", "2028-06-15"))
  club.set_profile(id, leaving(last_day, duty_limit: 0))
  expect club.bos_handover().status() is :called_off and club.members["bo"].assigned.is_empty()
}

test "a handover goes on when the person being replaced is removed" {
  var club = with_handover()
  club.set_role("bo", :officer)
  club.remove_member("ann")
  expect club.bos_handover().is_open() and club.bos_handover().replaces is none
}

test "a duty is removed with its handovers" {
  var club = with_handover()
  club.remove_duty("backup")
  expect club.members["bo"].handovers.is_empty() and club.members["bo"].room() == 1
}
