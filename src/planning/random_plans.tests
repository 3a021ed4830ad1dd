// Plans random clubs, and compares each plan with the slow model.
import time { Date }
import /src/club { Club }
import /src/duty { Duty, Headcount }
import /src/handover { Practice }
import /src/helpers { weekly_duty }
import /src/profile { Profile }
import ./calendar { Calendar }
import ./dating { DatedHandover, DutyPlanner }
import ./forecast
import ./model {
  afterward, can_be_left, could_learn, deadlines, goes_short_by, is_true_of, most_filled,
  newcomer_has_time, planned_days, runs_out_with_agreed, sessions_needed, standing_in,
  successors_in, successors_to_teach, unmentioned_places, usable_days, with_time_from,
}
import ./places { assess }
import ./plan { Plan }
import ./random_clubs {
  any_club, book_some, club_with_handovers, hurried_club, in_days, overlapping_club, relay_club,
  staggered_club, stretched_club, today, until,
}

// The seniors have all left by then, and so have some juniors.
const much_later = in_days(450)

fn agree_proposals(edit club: Club, planned: Plan) {
  for handover in planned.handovers {
    if handover.standing is :proposed {
      club.agree_handover(handover.duty_id, handover.successor_id, handover.replaces, today)
    }
  }
}

// Dates.

test "each handover takes its booked days, its last chances, or else its first" (seed: u64) {
  club = club_with_handovers(seed)
  for handover in plan.make(club, today, until).handovers {
    DatedHandover { duty_id, successor_id, replaces, .. } = handover
    successors = successors_to_teach(club, duty_id, successor_id)
    expect (handover.timing, handover.sessions.map(session => session.on))
      == planned_days(successors, club, duty_id, successor_id, replaces)
  }
}

fn confirm_sessions(edit club: Club, planned: Plan, day: Date) {
  for handover in planned.handovers {
    for session in handover.sessions {
      if session.on != day { continue }
      practice = Practice { step: session.step, on: day, confirmed_by: session.teacher }
      club.confirm_practice(handover.duty_id, handover.successor_id, practice, day)
    }
  }
}

fn expect_no_worse_than_flagged(seed: u64) {
  var club = club_with_handovers(seed)
  planned = plan.make(club, today, until)
  agree_proposals(edit club, planned)
  for day in today.through(in_days(16 * 45)) {
    for duty_id, duty in club.duties {
      if day > until { break }
      capable =
        club.members.count((_, it) => it.is_qualified(duty_id) and day <= it.profile.leaves_on)
      match planned.flags.first_where(flag => flag.duty_id == duty_id)?.risk {
        none | some(:awaiting_practice) => expect capable >= duty.people_needed
        some(:short) => expect capable >= 1
        some(:about_to_be_lost) | some(:lost) => {}
      }
    }

    confirm_sessions(edit club, planned, day)
  }

  for flag in planned.flags {
    expect forecast.cover(club, flag.duty_id, today).known_through == flag.known_through_if_planned
  }
}

test "a plan can be carried out, and then nothing is worse than its flag said" (seed: u64) {
  expect_no_worse_than_flagged(seed)
}

test "the club whose gap a later successor once hid is flagged" {
  expect_no_worse_than_flagged(6_488_069)
}

// Filling places.

fn expect_each_leaver_answered(club: Club) {
  planned = plan.make(club, today, much_later)
  for flag in planned.flags {
    var leaving = deadlines(club, flag.duty_id).filter(day => today <= day <= much_later)
    for place in flag.unfilled {
      if leaving.find(club.last_day(place.holder else continue)) is some(at) {
        _ = leaving.remove(at)
      }
    }

    candidates = leaving.map(deadline => standing_in(club, planned, flag.duty_id, deadline))
    expect most_filled(candidates, []) == leaving.size
  }
}

test "each leaver within the plan's days has someone to stand in, or is unfilled" (seed: u64) {
  expect_each_leaver_answered(club_with_handovers(seed))
}

test "each leaver has a stand-in or is unfilled, though one has several successors" (seed: u64) {
  var club = overlapping_club(seed)
  if each(false, true) { book_some(edit club, seed) }
  expect_each_leaver_answered(club)
}

// Each place's holder, the agreed successor who fills it, and whether it's due.
fn cover_by_agreed(club: Club) -> List<(Text?, Text?, Bool)> {
  calendar = Calendar(club, today)
  planner = DutyPlanner(club, calendar, "0")
  agreed = planner.agreed_handovers()
  if agreed.all(it => it.timing is :stalled) { return [] }
  no_skills = club.members.map((_, _) => Set<Text>())
  assess(planner, agreed, no_skills, until)
    .map(place => (place.holder, place.handover?.successor_id, place.is_due))
}

test "who joined first never decides whom the agreed successors cover" (seed: u64) {
  is_booked = each(false, true)
  covers = List.filled_by(4, order => {
    var club = overlapping_club(seed, u64(order))
    if is_booked { book_some(edit club, seed) }
    cover_by_agreed(club)
  })

  for cover in covers { expect cover == covers[0] }
}

test "no place is left unfilled while someone with room could take it" (seed: u64) {
  club = club_with_handovers(seed)
  planned = plan.make(club, today, until)

  // The proposals use up room, but their successors aren't teachers.
  var busier = copy club
  agree_proposals(edit busier, planned)
  for flag in planned.flags {
    for place in flag.unfilled {
      for id, member in busier.members {
        is_spare = could_learn(club, flag.duty_id, member)
          and place.holder.map(holder => club.last_day(id) > club.last_day(holder)) != false
        if is_spare {
          expect usable_days(club, flag.duty_id, id, club.last_day(id)).size
            < sessions_needed(club, flag.duty_id, id)
        }
      }
    }
  }
}

test "the reason that a place is unfilled is true" (seed: u64) {
  var club = any_club(seed)
  if each(false, true) { agree_proposals(edit club, plan.make(club, today, until)) }
  for flag in plan.make(club, today, until).flags {
    for place in flag.unfilled {
      expect is_true_of(place.obstacle, club, flag.duty_id, place.holder)
    }
  }
}

// The duties that need one person and are lost by `much_later` even if the plan is followed, each
// with its last day.
fn planned_losses(club: Club) -> List<(Text, Date)> {
  plan.make(club, today, much_later).flags.filter_map(flag => {
    last_day = try flag.known_through_if_planned
    is_lost = club.duties[flag.duty_id].people_needed == 1 and last_day <= much_later
    if is_lost { (flag.duty_id, last_day) } else { none }
  })
}

test "a duty that's only short never makes the plan lose one person's duty sooner" (seed: u64) {
  var club = stretched_club(seed, each(1..=4))
  club.admit("gil", "gil", Profile { leaves_on: in_days(900), duty_limit: 0 })
  without = planned_losses(club)
  people_needed = Headcount(each(2..=4))
  club.add_duty("short", Duty { ..weekly_duty(), people_needed, skills: ["dns"] }, ["gil"])
  expect planned_losses(club) == without
}

// Leaving places for later.

test "a club that leaves an unflagged duty until after the plan misses no last chance" (seed: u64) {
  club = club_with_handovers(seed)
  planned = plan.make(club, today, until)
  for duty_id, _ in club.duties {
    if planned.flags.any(flag => flag.duty_id == duty_id) { continue }
    for deadline in deadlines(club, duty_id) {
      expect with_time_from(club, duty_id, afterward, deadline).is_empty()
        == with_time_from(club, duty_id, today, deadline).is_empty()
    }
  }
}

test "the places that a plan leaves for later can all wait at once" (seed: u64) {
  var club = stretched_club(seed, each(1..=4))
  planned = plan.make(club, today, until)
  agree_proposals(edit club, planned)
  places = unmentioned_places(club, planned)
  now = places.map(((duty_id, deadline)) => with_time_from(club, duty_id, today, deadline))
  later = places.map(((duty_id, deadline)) => with_time_from(club, duty_id, afterward, deadline))
  expect most_filled(later, []) == most_filled(now, [])
}

test "a duty that's left for later can still go to whoever stays longest" (seed: u64) {
  club = stretched_club(seed, 1)
  if not plan.make(club, today, until).flags.is_empty() { return }
  deadline = deadlines(club, "0").last() else panic("a senior knows the duty")
  expect with_time_from(club, "0", afterward, deadline).map(id => club.last_day(id)).max()
    == with_time_from(club, "0", today, deadline).map(id => club.last_day(id)).max()
}

// Further successors.

// With the tests of unfilled places, this means that a further successor is proposed if one can be.
test "a successor is a leaver just if they're agreed, and the duty runs out with them" (seed: u64) {
  var club = any_club(seed)
  if each(false, true) { agree_proposals(edit club, plan.make(club, today, until)) }
  planned = plan.make(club, today, until)
  for flag in planned.flags {
    leavers = flag.unfilled
      .filter_map(place => place.holder)
      .filter(id => not club.members[id].is_qualified(flag.duty_id))
    expect leavers.size <= 1 and leavers.all(id => club.members[id].assigned.has(flag.duty_id))
    expect leavers.first().map(id => club.last_day(id))
      == runs_out_with_agreed(club, flag.duty_id, planned.handovers)
  }
}

test "a one-person duty that has its successor gets another only if it's running out" (seed: u64) {
  club = relay_club(seed)
  handovers = plan.make(club, today, until).handovers
  agreed = handovers.filter(it => it.standing is :agreed)
  for duty_id, duty in club.duties {
    deadline = deadlines(club, duty_id).last() else panic("Ann knows the duty")
    has_successor = successors_in(agreed, duty_id).any(((id, _)) => club.last_day(id) > deadline)
    proposed = handovers.filter(it => it.duty_id == duty_id and it.standing is :proposed)
    if duty.people_needed > 1 or not has_successor or proposed.is_empty() { continue }
    expect proposed.size == 1 and proposed[0].replaces.map(id => club.last_day(id)) == deadline
    expect runs_out_with_agreed(club, duty_id, agreed) is some(last_day)
      and club.last_day(proposed[0].successor_id) > last_day
  }
}

// Flags.

test "a duty that's running out is flagged as lost or about to be" (seed: u64) {
  club = any_club(seed)
  planned = plan.make(club, today, until)
  for duty_id, _ in club.duties {
    if newcomer_has_time(club, duty_id, successors_in(planned.handovers, duty_id), afterward) {
      continue
    }

    risk = planned.flags.first_where(flag => flag.duty_id == duty_id)?.risk
    expect risk is some(:lost) | some(:about_to_be_lost)
  }
}

test "a duty not running out is about to be lost just if its last place is unfilled" (seed: u64) {
  var club = any_club(seed)
  if each(false, true) { agree_proposals(edit club, plan.make(club, today, until)) }
  planned = plan.make(club, today, until)
  for flag in planned.flags {
    successors = successors_in(planned.handovers, flag.duty_id)
    if not newcomer_has_time(club, flag.duty_id, successors, afterward) { continue }
    last_days = flag.unfilled.map(place => place.holder.map(id => club.last_day(id)))
    expect (flag.risk is :about_to_be_lost) == last_days.has(flag.known_through_if_planned)
    expect flag.risk is not :short or club.duties[flag.duty_id].people_needed > 1
  }
}

test "a late handover makes a duty short just if too few are capable before it ends" (seed: u64) {
  club = staggered_club(seed)
  planned = plan.make(club, today, until)
  flag = planned.flags.first() else return
  if flag.risk is :about_to_be_lost or not flag.unfilled.is_empty() { return }

  // A booking doesn't bring a flag forward, so a gap that it leaves may not be flagged yet.
  late = planned.handovers.filter(it => it.timing is :late)
  if late.any(it => it.is_booked and it.replaces.map(id => club.last_day(id) > until) == true) {
    return
  }

  last_day = max(successors_in(late, "0").map(((_, last)) => last).max() else afterward, afterward)
  expect (flag.risk is :short)
    == goes_short_by(club, "0", successors_in(planned.handovers, "0"), last_day)
}

test "a duty whose places are filled is short only if too few would be capable" (seed: u64) {
  club = any_club(seed)
  planned = plan.make(club, today, until)
  for flag in planned.flags {
    if flag.risk is not :short or not flag.unfilled.is_empty() { continue }
    successors = successors_in(planned.handovers, flag.duty_id)
    last_session = successors.map(((_, last)) => last).max() else afterward
    expect goes_short_by(club, flag.duty_id, successors, max(last_session, afterward))
  }
}

fn flagged(club: Club) -> Set<Text> {
  Set.of(plan.make(club, today, until).flags.map(flag => flag.duty_id))
}

fn expect_flags_to_stay(club: Club) {
  planned = plan.make(club, today, until)
  var with_all = copy club
  agree_proposals(edit with_all, planned)
  expect flagged(with_all).has_all(flagged(club))

  for it in planned.handovers {
    if it.standing is :agreed { continue }
    var with_one = copy club
    with_one.agree_handover(it.duty_id, it.successor_id, it.replaces, today)
    still_flagged = flagged(with_one)
    expect still_flagged.has(it.duty_id)

    // The room is shared out afresh, which may withdraw another proposal that could have waited.
    for flag in planned.flags {
      expect still_flagged.has(flag.duty_id)
        or (flag.risk is :awaiting_practice and can_be_left(with_one, flag.duty_id))
    }
  }
}

test "agreeing proposals clears no flag, unless another that can wait is withdrawn" (seed: u64) {
  expect_flags_to_stay(any_club(seed))
}

test "agreeing a hurried club's proposals clears no flag but one that can wait" (seed: u64) {
  expect_flags_to_stay(hurried_club(seed))
}
