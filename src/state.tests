// These tests break each rule in `State.rules` on purpose, since the routes never do.
import ./duty { System }
import ./handover { Practice }
import ./helpers { date, leaving, weekly_duty }

fn anns_club() -> Club {
  var club = Club("Hackers", "ann", "Ann", leaving("2027-06-15"))
  club.admit("bo", "Bo", leaving("2029-06-15"))
  club
}

fn State.apply(edit self, club_id: Str, id: Str) {
  application = Application { name: id, profile: leaving("2029-06-15") }
  @applications.put((club_id, id), Private(club_id, application))
}

// Returns whether the rules let `user_id` make this edit to a State that has Ann's club.
fn is_allowed(user_id: Str, make_edit: fn(edit State)) -> Bool {
  var before = State {}
  before.save_club("club", anns_club())
  var after = copy before, tx = saved_state.fake_tx(user_id, Moment.epoch())
  make_edit(edit after)
  saved_state.run_rules(before, after, edit tx)
  tx.broken_rule is none
}

test "only its members can change a club" {
  expect is_allowed("ann", state => state.clubs.remove("club"))
  expect not is_allowed("zed", state => state.clubs.remove("club"))
}

test "a member can change only their own profile" {
  var club = anns_club()
  club.set_profile("bo", leaving("2029-06-15", duty_limit: 9))
  expect is_allowed("bo", state => state.save_club("club", club))
  expect not is_allowed("ann", state => state.save_club("club", club))
}

test "nobody applies for someone else" {
  expect is_allowed("cy", state => state.apply("club", "cy"))
  expect not is_allowed("ann", state => state.apply("club", "cy"))
}

test "an account is in or has applied to at most 20 clubs" {
  expect is_allowed("ann", state => for i in 1..20 { state.save_club("{i}", anns_club()) })
  expect not is_allowed("ann", state => for i in 1..21 { state.save_club("{i}", anns_club()) })
  expect not is_allowed("ann", state => for i in 1..21 { state.apply("{i}", "ann") })
}

test "a club has at most 300 applications" {
  waiting = each(299, 300)
  var before = State {}, tx = saved_state.fake_tx("cy", Moment.epoch())
  for i in 0..waiting { before.apply("club", "{i}") }
  var after = copy before
  after.apply("club", "cy")
  saved_state.run_rules(before, after, edit tx)
  expect (tx.broken_rule is none) == (waiting == 299)
}

test "nobody confirms practice in another's name" {
  var club = anns_club()
  monday = date("2027-03-01")
  club.add_system("mail", System { name: "Mail" })
  club.add_duty("backup", weekly_duty(), ["ann"])
  club.agree_handover("backup", "bo", "ann", monday)
  club.confirm_practice(
    "backup",
    "bo",
    Practice { step: :watch, on: monday, confirmed_by: "ann" },
    monday,
  )
  expect is_allowed("ann", state => state.save_club("club", club))
  expect not is_allowed("bo", state => state.save_club("club", club))
}
