// These tests break each rule in `State.rules` on purpose, since the routes never do.
import error
import ./duty { Duty, RequiredPractice, System }
import ./handover { Practice, Step }
import ./helpers { book, date, leaving, weekly_duty }
import ./schedule { Schedule }

fn anns_club() -> Club {
  var club = Club("Hackers", "ann", "Ann", leaving("2027-06-15"))
  club.admit("bo", "Bo", leaving("2029-06-15"))
  club
}

fn State.apply(edit self, club_id: Str, id: Str) {
  application = Application { name: id, profile: leaving("2029-06-15") }
  @applications.put((club_id, id), Private(club_id, application))
}

const monday = date("2027-03-01")

// Returns the rule that `user_id` breaks by making this edit on Monday, or "" if they break none.
fn broken_by(user_id: Str, before: State, make_edit: fn(edit State)) -> Text {
  var after = copy before, tx = saved_state.fake_tx(user_id, monday.start_of_day())
  make_edit(edit after)
  saved_state.run_rules(before, after, edit tx)
  if tx.broken_rule is some(rule) { "{rule}" } else { "" }
}

fn state_with(club: Club) -> State {
  var state = State {}
  state.add_club("club", club)
  state
}

// Returns whether the rules let `user_id` make this edit to a State that has Ann's club.
fn is_allowed(user_id: Str, make_edit: fn(edit State)) -> Bool {
  broken_by(user_id, state_with(anns_club()), make_edit) == ""
}

// Returns the rule that `user_id` breaks by saving `now` over `was`, or "".
fn saving(user_id: Str, was: Club, now: Club) -> Text {
  broken_by(user_id, state_with(was), state => state.save_club("club", now))
}

test "only its members can change a club" {
  expect is_allowed("ann", state => state.clubs.remove("club"))
  expect not is_allowed("zed", state => state.clubs.remove("club"))
  expect saving("zed", anns_club(), with_duty([])).contains("only its members")
}

test "a member can change only their own profile" {
  var club = anns_club()
  club.set_profile("bo", leaving("2029-06-15", duty_limit: 9))
  expect is_allowed("bo", state => state.save_club("club", club))
  expect not is_allowed("ann", state => state.save_club("club", club))
}

test "nobody applies for someone else" {
  expect is_allowed("cy", state => state.apply("club", "cy"))
  expect not is_allowed("ann", state => state.apply("club", "cy"))
}

test "only an officer closes a club, or drops another's application" {
  var before = state_with(anns_club())
  before.apply("club", "cy")
  expect broken_by("bo", before, state => state.clubs.remove("club")).contains("closes a club")

  user_id = each("ann", "bo", "cy", "zed")
  broken = broken_by(user_id, before, state => state.applications.remove(("club", "cy")))
  expect (broken == "") == (user_id is "ann" | "cy")
}

test "a new member has the profile that they applied with" {
  var before = state_with(anns_club()), club = anns_club()
  before.apply("club", "cy")
  (id, duty_limit) = (each("cy", "di"), each(5, 9))
  club.admit(id, id, leaving("2029-06-15", duty_limit))
  broken = broken_by("ann", before, state => state.save_club("club", club))
  expect (broken == "") == (id == "cy" and duty_limit == 5)
  expect not is_allowed("ann", state => state.add_club("new", anns_club()))
}

test "an account is in or has applied to at most 20 clubs" {
  alone = Club("Hackers", "ann", "Ann", leaving("2027-06-15"))
  expect is_allowed("ann", state => for i in 1..20 { state.add_club("{i}", alone) })
  expect not is_allowed("ann", state => for i in 1..21 { state.add_club("{i}", alone) })
  expect not is_allowed("ann", state => for i in 1..21 { state.apply("{i}", "ann") })
}

test "a club has at most 300 applications" {
  waiting = each(299, 300)
  var before = State {}, tx = saved_state.fake_tx("cy", Moment.epoch())
  for i in 0..waiting { before.apply("club", "{i}") }
  var after = copy before
  after.apply("club", "cy")
  saved_state.run_rules(before, after, edit tx)
  expect (tx.broken_rule is none) == (waiting == 299)
}

test "a club can't be saved where the rules can't read it" {
  expect not is_allowed("ann", state => state.clubs.put("club", Private("other", anns_club())))
}

fn with_duty(qualified: [Text], duty: Duty = weekly_duty()) -> Club {
  var club = anns_club()
  club.add_system("mail", System { name: "Mail" })
  club.add_duty("backup", duty, qualified)
  club
}

// Bo is taking the duty over from Ann, who has confirmed this practice.
fn with_practice(practice: [(Step, Str)], duty: Duty = weekly_duty()) -> Club {
  var club = with_duty(["ann"], duty)
  club.agree_handover("backup", "bo", "ann", monday)
  for (step, day) in practice {
    on = date(day)
    club.confirm_practice("backup", "bo", Practice { step, on, confirmed_by: "ann" }, on)
  }

  club
}

fn watched() -> Club { with_practice([(:watch, "2027-02-22")]) }

fn handed_over() -> Club {
  with_practice([(:watch, "2027-02-22"), (:perform, "2027-03-01")])
}

test "nobody confirms practice in another's name" {
  expect saving("ann", with_practice([]), watched()) == ""
  expect saving("bo", with_practice([]), watched()).contains("the caller confirmed it")
}

test "practice that's in the future or off the duty's days isn't saved" {
  expect saving("ann", with_practice([]), with_practice([(:watch, "2027-03-08")]))
    .contains("is valid today")

  daily = Duty { ..weekly_duty(), schedule: Schedule { every: :day, first_on: date("2027-01-04") } }
  expect saving("ann", with_practice([]), with_practice([(:watch, "2027-02-23")], daily))
    .contains("is valid today")
}

test "not even an officer qualifies someone by skipping, lessening or rewriting practice" {
  expect saving("ann", watched(), handed_over()) == ""

  demanding = Duty { ..weekly_duty(), practice: RequiredPractice { performs: 2 } }
  (was, now) = each(
    (with_duty(["ann"]), with_duty(["ann", "bo"])),
    (with_duty(["ann"]), watched()),
    (with_practice([]), handed_over()),
    (with_duty(["ann"], demanding), with_practice([])),
    (with_practice([], demanding), with_practice([])),
    (watched(), with_practice([(:watch, "2027-02-15")])),
  )
  expect saving("ann", was, now).contains("only confirmed practice qualifies")
}

test "only an officer takes back a confirmation" {
  (was, now) = each((watched(), with_practice([])), (handed_over(), watched()))
  expect saving("ann", was, now) == ""
  expect saving("bo", was, now).contains("only an officer takes one back")
}

test "a change that unqualifies someone whose word later practice rests on isn't saved" {
  var was = with_practice([(:watch, "2027-02-15"), (:perform, "2027-02-22")])
  was.admit("cy", "Cy", leaving("2030-06-15"))
  was.agree_handover("backup", "cy", "ann", monday)
  confirmed_by = each("ann", "bo")
  was.confirm_practice("backup", "cy", Practice { step: :watch, on: monday, confirmed_by }, monday)

  // Bo starts again, and gets as far as his watch.
  var now = copy was
  now.remove_member("bo")
  now.admit("bo", "Bo", leaving("2029-06-15"))
  now.agree_handover("backup", "bo", "ann", monday)
  watch = Practice { step: :watch, on: date("2027-02-15"), confirmed_by: "ann" }
  now.confirm_practice("backup", "bo", watch, monday)
  broken = saving("ann", was, now)
  expect if confirmed_by == "bo" {
    broken.contains("later practice rests on")
  } else {
    broken == ""
  }
}

// Bo is learning a second duty too. He has watched both, or neither.
fn learning_two(has_watched: Bool) -> Club {
  var club = if has_watched { watched() } else { with_practice([]) }
  club.add_duty("dns", weekly_duty(), ["ann"])
  club.agree_handover("dns", "bo", "ann", monday)
  watch = Practice { step: :watch, on: monday, confirmed_by: "ann" }
  if has_watched { club.confirm_practice("dns", "bo", watch, monday) }
  club
}

test "a change takes back one confirmation at most, and then alters no other record" {
  demanding = Duty { ..weekly_duty(), practice: RequiredPractice { watches: 2 } }
  watched_twice = with_practice([(:watch, "2027-02-15"), (:watch, "2027-02-22")], demanding)
  (was, now) = each(
    (handed_over(), with_practice([])),
    (learning_two(has_watched: true), learning_two(has_watched: false)),
    (watched_twice, with_practice([(:watch, "2027-02-22")], demanding)),
    (watched_twice, with_practice([(:watch, "2027-02-15")])),
  )
  expect saving("ann", was, now).contains("only an officer takes one back")
}

test "a qualification or a handover goes only with its member or its duty" {
  (was, now) = each(
    (with_duty(["ann"]), with_duty([])),
    (watched(), with_duty(["ann"])),
    (handed_over(), with_duty(["ann"])),
  )
  expect saving("ann", was, now).contains("no qualification or handover is dropped")

  var removed = copy was
  if each(true, false) { removed.remove_member("bo") } else { removed.remove_duty("backup") }
  expect saving("ann", was, removed) == ""
}

// Ann looks after the duty that Bo is learning, Cy knows it too, and Di's handover was called off.
fn busy_club() -> Club {
  var club = anns_club()
  club.admit("cy", "Cy", leaving("2028-06-15"))
  club.admit("di", "Di", leaving("2030-06-15"))
  club.add_system("mail", System { name: "Mail" })
  club.add_duty("backup", weekly_duty(), ["ann", "cy"])
  club.add_duty("dns", weekly_duty(), ["ann"])
  club.assign("backup", "ann", monday)
  for id in ["bo", "di"] { club.agree_handover("backup", id, "ann", monday) }
  club.call_off_handover("backup", "di")
  club
}

fn expect_only_for_officers(change: fn(edit Club) fails error.Error) {
  var club = busy_club()
  change(edit club)
  expect saving("ann", busy_club(), club) == ""
  expect saving("cy", busy_club(), club).contains("only an officer manages")
}

test "only an officer manages the club's people and duties" {
  expect_only_for_officers(club => club.set_role("cy", :officer))
  expect_only_for_officers(club => club.remove_member("di"))
  expect_only_for_officers(club => club.edit_system("mail", System { name: "Post" }))
  expect_only_for_officers(club => club.add_duty("new", weekly_duty(), ["cy"]))
  expect_only_for_officers(club => club.remove_duty("dns"))
  expect_only_for_officers(club => club.assign("backup", "cy", monday))
  expect_only_for_officers(club => club.release("backup", "ann"))
  expect_only_for_officers(club => club.call_off_handover("backup", "bo"))
  expect_only_for_officers(club => club.agree_handover("dns", "cy", "ann", monday))
  expect_only_for_officers(club => club.agree_handover("backup", "di", "ann", monday))
  expect_only_for_officers(club => club.agree_handover("backup", "bo", "cy", monday))
}

fn booked_with(teacher: Str) -> Club {
  var club = busy_club()
  book(edit club, "backup", "bo", [("2027-03-08", teacher), ("2027-03-15", teacher)], monday)
  club
}

test "only an officer or the successor makes a booking, though its teacher may delete it" {
  var lapsed = booked_with("cy")
  for last_day in ["2027-03-01", "2028-06-15"] { lapsed.set_profile("cy", leaving(last_day)) }

  user_id = each("ann", "bo", "cy", "di")
  was = each(busy_club(), booked_with("ann"), lapsed)
  expect (saving(user_id, was, booked_with("cy")) == "") == (user_id is "ann" | "bo")
  expect (saving(user_id, booked_with("cy"), busy_club()) == "") == (user_id != "di")
}
