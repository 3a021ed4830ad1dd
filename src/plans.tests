// The plan through the real server, at the edges of its dates. Each scene is on Friday 2027-01-08.
import server/scenarios
import ./duty { Duty }
import ./helpers { duty_from, leaving }
import ./people { Person, sign_up }
import ./scenes { on_friday }

// The club and its duty are given by their paths.
data Pair { ann: Person, bo: Person, club: Text, duty: Text }

// Only Ann can do a duty that's done each Friday, and nothing is agreed.
fn new_pair(anns_last_day: Str) -> Pair {
  ann = sign_up("ann")
  club = ann.found_club(leaving(anns_last_day))
  bo = ann.recruit(club, "bo", leaving("2029-06-15"))
  each_friday = Duty { ..duty_from("2026-12-04", :week), system_id: ann.add_system(club) }
  Pair { ann, bo, club, duty: ann.add_duty(club, each_friday, [ann]) }
}

test "a plan looks from no days to ten years ahead" with scenarios {
  on_friday(() => {
    Pair { ann, bo, club, .. } = new_pair("2027-06-15")
    shortest = ann.get("{club}/plan?days=0")
    expect shortest.text_at("until") == "2027-01-08"
    expect shortest.int_at("handovers.size") == 0 and shortest.int_at("flags.size") == 0

    longest = ann.get("{club}/plan?days=3653")
    expect longest.text_at("until") == "2037-01-08"
    expect longest.text_at("handovers.0.standing") == "proposed"
    expect longest.text_at("handovers.0.successor.id") == bo.id
    expect longest.text_at("handovers.0.sessions.0.on") == "2027-06-04"
    expect longest.text_at("handovers.0.sessions.1.on") == "2027-06-11"
    expect longest.text_at("flags.0.risk") == "about_to_be_lost"
    expect longest.int_at("flags.0.unfilled.size") == 0

    expect ann.get("{club}/plan?days=3654").status() == 400
  })
}

test "someone who has left saves a lost duty by confirming practice from her last days"
    with scenarios {
  on_friday(() => {
    Pair { ann, bo, club, duty } = new_pair("2027-01-01")
    _ = ann.agree(duty, bo)
    assigning = ann.assign(duty, ann)
    expect assigning.status() == 409 and assigning.text_at("error") == "not_capable"

    lost = ann.get("{club}/plan")
    expect lost.text_at("handovers.0.timing") == "stalled"
      and lost.text_at("flags.0.risk") == "lost"
    expect lost.json_at("flags.0.unfilled") == `[{"leaver":null,"reason":"nobody_to_teach"}]`

    expect ann.confirm(duty, bo, "watch", "2026-12-25").status() == 201
    too_late = ann.confirm(duty, bo, "perform", "2027-01-08")
    expect too_late.status() == 403 and too_late.text_at("error") == "not_capable"
    finished = ann.confirm(duty, bo, "perform", "2027-01-01")
    expect finished.status() == 201 and finished.text_at("status") == "done"

    saved = ann.get("{club}/plan")
    expect saved.int_at("handovers.size") == 0 and saved.int_at("flags.size") == 0
  })
}
