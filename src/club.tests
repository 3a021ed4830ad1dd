import random
import ./handover { Handover, Step }
import ./duty { RequiredPractice }
import ./helpers { date, leaving, new_club, weekly_duty }
import ./schedule { Schedule }

const today = date("2027-03-01")

// Only Ann can do the duty "backup", and Bo stays two years longer.
fn ann_and_bo() -> Club {
  var club =
    new_club([("ann", leaving("2027-06-15")), ("bo", leaving("2029-06-15", duty_limit: 1))])
  club.add_duty("backup", weekly_duty(), ["ann"])
  club
}

fn with_handover() -> Club {
  var club = ann_and_bo()
  club.agree_handover("backup", "bo", "ann", today)
  club
}

// Returns the code that the change is refused with, or "" if it isn't.
fn refusal(change: fn() fails error.Error) -> Text {
  // A 404 has no code of its own, and mustn't look like a change that was accepted.
  change() catch e {
    return if e.status == 404 { "not_found" } else { e.client_code() }
  }

  ""
}

fn Club.bos_handover(self) -> Handover { @members["bo"].handovers["backup"] }

test "a successor must be staying longer" {
  var club = ann_and_bo()
  club.set_profile("bo", leaving(each("2027-06-14", "2027-06-15")))
  expect refusal(() => club.agree_handover("backup", "bo", "ann", today)) == "not_staying_longer"
  expect refusal(() => club.agree_handover("backup", "bo", none, today)) == "no_empty_place"
  club.set_profile("bo", leaving("2027-06-16"))
  club.agree_handover("backup", "bo", "ann", today)
}

test "a successor is here, has the skills and isn't yet qualified, and replaces someone who is" {
  var club = ann_and_bo()
  expect refusal(() => club.agree_handover("backup", "ann", "ann", today)) == "already_qualified"
  expect refusal(() => club.agree_handover("backup", "bo", "bo", today)) == "not_qualified"
  expect refusal(() => club.agree_handover("backup", "bo", "ann", date("2029-06-16"))) == "has_left"
  club.edit_duty("backup", Duty { ..weekly_duty(), skills: ["zfs"] })
  expect refusal(() => club.agree_handover("backup", "bo", "ann", today)) == "lacks_skills"
}

test "a duty that's short takes a successor who replaces nobody" {
  var club = ann_and_bo()
  club.edit_duty("backup", Duty { ..weekly_duty(), people_needed: 2 })
  club.agree_handover("backup", "bo", none, today)
  expect club.bos_handover().is_open()
}

test "a duty that's being learned counts toward the limit, until it's called off" {
  var club = with_handover()
  club.add_duty("dns", weekly_duty(), ["ann"])
  expect refusal(() => club.agree_handover("dns", "bo", "ann", today)) == "over_limit"
  club.agree_handover("backup", "bo", "ann", today)

  if each(true, false) {
    club.call_off_handover("backup", "bo")
  } else {
    club.release("backup", "bo")
  }

  expect club.bos_handover().status() is :called_off
  club.agree_handover("dns", "bo", "ann", today)
}

test "either person's new leaving date can call a handover off" {
  var club = with_handover()
  club.set_profile("ann", leaving("2028-06-15"))
  club.set_profile("bo", leaving("2028-06-16"))
  expect club.bos_handover().is_open()

  (id, last_day) = each(("ann", "2028-06-16"), ("bo", "2028-06-15"))
  club.set_profile(id, leaving(last_day, duty_limit: 0))
  expect club.bos_handover().status() is :called_off and club.members["bo"].assigned.is_empty()
}

test "a handover goes on when the person being replaced is removed" {
  var club = with_handover()
  club.set_role("bo", :officer)
  club.remove_member("ann")
  expect club.bos_handover().is_open() and club.bos_handover().replaces is none
}

test "a duty is removed with its handovers" {
  var club = with_handover()
  club.remove_duty("backup")
  expect club.members["bo"].handovers.is_empty() and club.members["bo"].room() == 1
}

// Confirms Bo's practice on 2027-07-01, and returns the code that it's refused with, or "".
fn Club.confirm(edit self, by: Str, step: Step, on: Str) -> Text {
  practice = Practice { step, on: date(on), confirmed_by: by }
  refusal(() => @confirm_practice("backup", "bo", practice, date("2027-07-01")))
}

test "a handover counts only once all of its practice is confirmed" {
  var club = ann_and_bo()
  club.edit_duty("backup", Duty { ..weekly_duty(), practice: RequiredPractice { watches: 2 } })
  club.assign("backup", "ann", today)
  club.agree_handover("backup", "bo", "ann", today)
  club.edit_duty("backup", weekly_duty())

  expect club.confirm("ann", :watch, "2027-03-01") == ""
  expect club.confirm("ann", :perform, "2027-03-08") == "wrong_step"
  expect club.confirm("ann", :watch, "2027-03-08") == ""
  expect not club.members["bo"].is_qualified("backup")
    and club.members["ann"].assigned.has("backup")

  expect club.confirm("ann", :perform, "2027-03-15") == ""
  expect club.members_who(member => member.is_qualified("backup")) == ["ann", "bo"]
  expect club.members_who(member => member.assigned.has("backup")) == ["bo"]
  expect club.confirm("ann", :perform, "2027-03-22") == "not_open"
}

test "only someone who is qualified, and was here that day, confirms practice" {
  var club = with_handover()
  club.admit("cy", "cy", leaving("2030-06-15"))
  club.set_role("cy", :officer)
  expect club.confirm(each("bo", "cy"), :watch, "2027-03-01") == "not_capable"
  expect club.confirm("ann", :watch, "2027-06-21") == "not_capable"
  expect club.confirm("ann", :watch, "2027-06-14") == ""
}

test "practice can't be dated after the successor has left" {
  var club = ann_and_bo()
  club.edit_duty("backup", Duty { ..weekly_duty(), people_needed: 2 })
  club.set_profile("bo", leaving("2027-03-08"))
  club.agree_handover("backup", "bo", none, today)
  expect club.confirm("ann", :watch, "2027-03-15") == "has_left"
  expect club.confirm("ann", :watch, "2027-03-08") == ""
}

test "each practice takes its own occurrence, which has already come" {
  var club = with_handover()
  club.set_profile("ann", leaving("2028-06-15"))
  schedule = Schedule { every: :year, first_on: date("2026-04-10"), window_days: 5 }
  club.edit_duty("backup", Duty { ..weekly_duty(), schedule })
  expect club.confirm("ann", :watch, "2026-04-15") == "not_a_duty_day"
  expect club.confirm("ann", :watch, "2028-04-10") == "in_the_future"
  expect club.confirm("ann", :watch, "2027-04-11") == ""
  expect club.confirm("ann", :perform, each("2026-04-10", "2027-04-11", "2027-04-12")) == "too_soon"
}

test "practice is kept when a handover is called off and agreed again" {
  var club = with_handover()
  expect club.confirm("ann", :watch, "2027-03-01") == ""
  club.call_off_handover("backup", "bo")
  expect club.confirm("ann", :perform, "2027-03-08") == "not_open"
  club.agree_handover("backup", "bo", "ann", today)
  expect club.confirm("ann", :perform, "2027-03-08") == "" and club.bos_handover().is_done()
}

// Takes back Bo's practice today, and returns the code that it's refused with, or "".
fn Club.take_back(edit self, on: Str) -> Text {
  refusal(() => @take_back_practice("backup", "bo", date(on), today))
}

fn Club.assignees(self) -> List<Text> { @members_who(member => member.assigned.has("backup")) }

fn handed_over() -> Club {
  var club = with_handover()
  expect club.confirm("ann", :watch, "2027-01-04") == ""
  expect club.confirm("ann", :perform, "2027-01-11") == ""
  club
}

test "practice is taken back latest first, and can be confirmed again" {
  var club = handed_over()
  expect club.take_back("2027-01-04") == "not_latest"
  expect club.take_back(each("2026-12-28", "2027-01-05", "2027-01-18")) == "not_found"
  expect club == handed_over()

  for on in ["2027-01-11", "2027-01-04"] {
    expect club.take_back(on) == "" and club.take_back(on) == "not_found"
    expect club.bos_handover().is_open() and not club.members["bo"].is_qualified("backup")
  }

  expect club.confirm("ann", :watch, "2027-01-04") == ""
  expect club.confirm("ann", :perform, "2027-01-11") == "" and club == handed_over()
}

test "a reopened handover assigns its leaver the duty, through her last day" {
  var club = handed_over()
  day = each("2027-06-15", "2027-06-16", "2029-06-16")
  club.take_back_practice("backup", "bo", date("2027-01-11"), date(day))
  expect club.bos_handover().is_open()
  expect club.members["ann"].assigned.has("backup") == (day == "2027-06-15")
}

test "a successor who had dropped the duty is back to learning it" {
  var club = handed_over()
  club.release("backup", "bo")
  expect club.take_back("2027-01-11") == ""
  expect club.bos_handover().is_open() and club.assignees() == ["ann", "bo"]
}

test "taking back calls off a handover whose successor no longer stays longer, or has no room" {
  var club = handed_over()
  match each(0..3) {
    0 => club.set_profile("ann", leaving("2029-06-15"))
    1 => club.set_profile("bo", leaving("2027-06-14"))
    else => {
      club.release("backup", "bo")
      club.add_duty("dns", weekly_duty(), ["bo"])
      club.assign("dns", "bo", today)
    }
  }

  expect club.take_back("2027-01-11") == ""
  expect club.bos_handover().status() is :called_off and club.bos_handover().practice.size == 1
  expect club.assignees() == ["ann"]
}

test "taking back doesn't put the leaver over her limit" {
  var club = handed_over()
  club.set_profile("ann", leaving("2027-06-15", duty_limit: 0))
  expect club.take_back("2027-01-11") == ""
  expect club.bos_handover().is_open() and club.assignees() == ["bo"]
}

test "a successor is unqualified only once what he confirmed is taken back, and confirms no more" {
  var club = handed_over()
  club.admit("cy", "cy", leaving("2030-06-15"))
  club.agree_handover("backup", "cy", "bo", today)
  watch = Practice { step: :watch, on: date("2027-01-18"), confirmed_by: "bo" }
  club.confirm_practice("backup", "cy", watch, today)
  expect club.take_back("2027-01-11") == "relied_on"

  club.take_back_practice("backup", "cy", watch.on, today)
  cy = club.members["cy"]
  expect club.take_back("2027-01-11") == "" and club.members["cy"] == cy
  expect refusal(() => club.confirm_practice("backup", "cy", watch, today)) == "not_capable"
}

// All of the duty's practice, each with its successor.
fn Club.practice(self) -> List<(Text, Practice)> {
  @members.keys().flat_map(id => {
    @members[id].handovers.values().flat_map(handover => handover.practice.map(it => (id, it)))
  })
}

test "all practice has a qualified confirmer, and can be undone latest first" (seed: u64) {
  var rng = random.new(seed), club = ann_and_bo()
  for id in ["cy", "di", "ed"] { club.admit(id, id, leaving("2030-06-15")) }
  ids = club.members.keys()
  for _ in 0..300 {
    (id, other) = (ids[rng.below(5)], ids[rng.below(5)])
    on = date("2027-01-04").plus_days(7 * rng.below(9)) else panic("it's in range")
    practice = Practice { step: Step.all[rng.below(2)], on, confirmed_by: other }
    _ = refusal(() => match rng.below(20) {
      0 => club.call_off_handover("backup", id)
      1..=3 => club.agree_handover("backup", id, other, today)
      4..=7 => club.take_back_practice("backup", id, on, today)
      else => club.confirm_practice("backup", id, practice, today)
    })

    for (_, it) in club.practice() {
      expect club.members[it.confirmed_by].is_qualified_on("backup", it.on)
    }
  }

  for (id, it) in reverse club.practice().sorted_by(((_, it)) => it.on) {
    club.take_back_practice("backup", id, it.on, today)
  }

  expect club.members_who(member => member.is_qualified("backup")) == ["ann"]
}

test "a club takes members, systems, duties and handovers up to each limit, and no more" {
  var club = new_club([("ann", leaving("2027-06-15"))])
  (junior, wiki) = (leaving("2029-06-15", duty_limit: 1_000), System { name: "Wiki" })
  for i in 0..299 { club.admit("{i}", "Bo", junior) }
  for i in 0..99 { club.add_system("{i}", wiki) }
  for i in 0..500 { club.add_duty("{i}", weekly_duty(), ["ann"]) }
  for i in 0..2_000 { club.agree_handover("{i % 500}", "{i / 500}", "ann", today) }

  expect refusal(() => club.admit("more", "Bo", junior)) == "club_is_full"
  expect refusal(() => club.add_system("more", wiki)) == "club_is_full"
  expect refusal(() => club.add_duty("more", weekly_duty(), [])) == "club_is_full"
  expect refusal(() => club.agree_handover("0", "4", "ann", today)) == "club_is_full"
  expect refusal(() => club.agree_handover("0", "0", "ann", today)) == ""
}
