// These tests break each rule in `State.rules` on purpose, since the routes never do.
import ./helpers { leaving }

fn anns_club() -> Club { Club("Hackers", "ann", "Ann", leaving("2027-06-15")) }

fn State.save(edit self, id: Str, club: Club) { @clubs.put(id, Private(id, club)) }

// Returns whether the rules let `user_id` make this edit to a State that has Ann's club.
fn is_allowed(user_id: Str, make_edit: fn(edit State)) -> Bool {
  var before = State {}
  before.save("club", anns_club())
  var after = copy before, tx = saved_state.fake_tx(user_id, Moment.epoch())
  make_edit(edit after)
  saved_state.run_rules(before, after, edit tx)
  tx.broken_rule is none
}

test "only its members can change a club" {
  expect is_allowed("ann", state => state.clubs.remove("club"))
  expect not is_allowed("zed", state => state.clubs.remove("club"))
}

test "an account can't found a club once it's in 20" {
  expect is_allowed("ann", state => for i in 1..20 { state.save("{i}", anns_club()) })
  expect not is_allowed("ann", state => for i in 1..21 { state.save("{i}", anns_club()) })
}
