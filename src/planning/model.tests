// Plans random clubs, and compares each plan with a day-by-day reading of the spec.
import random { Rng }
import time { Date }
import /src/club { Club }
import /src/duty { Duty, Headcount, RequiredPractice, Times }
import /src/handover { Practice, Step }
import /src/helpers { date, new_club, weekly_duty }
import /src/member { Member }
import /src/profile { DutyLimit, Period, Profile, Skills }
import /src/schedule { Interval, Schedule }
import ./calendar { Calendar }
import ./dating { DatedHandover, DutyPlanner, Timing }
import ./diary
import ./forecast
import ./places { assess, Obstacle }
import ./plan { Plan }

const today = date("2027-03-01")
const until = date("2027-09-01")
const afterward = date("2027-09-02")
pub const names: [Str; 6] = ["ann", "bo", "cy", "di", "ed", "flo"]

fn in_days(days: Int) -> Date { today.plus_days(days) else panic("it's in range") }

fn random_skills(edit rng: Rng, one_in: Int) -> Skills {
  if rng.below(one_in) == 0 { ["dns"] } else { [] }
}

// Leaving dates are 45 days apart, so that many are the same, and some are past.
pub fn random_profile(edit rng: Rng) -> Profile {
  var profile = Profile {
    leaves_on: in_days(45 * (rng.below(18) - 1)),
    duty_limit: DutyLimit(rng.below(4)),
    skills: random_skills(edit rng, 2),
  }

  for _ in 0..rng.below(4) {
    first = rng.below(500) - 30
    profile.exams.push(Period { from: in_days(first), through: in_days(first + rng.below(90)) })
  }

  profile
}

pub fn random_duty(edit rng: Rng) -> Duty {
  interval = Interval.all[rng.below(4)]
  window_days = 1 + rng.below(min(interval.shortest, 20))
  Duty {
    ..weekly_duty(),
    schedule: Schedule { every: interval, first_on: in_days(rng.below(500) - 400), window_days },
    skills: random_skills(edit rng, 4),
    people_needed: Headcount(1 + rng.below(3)),
    practice: RequiredPractice {
      watches: Times(1 + rng.below(2)),
      performs: Times(1 + rng.below(2)),
    },
  }
}

// It also has handovers that are agreed, begun or called off. Many tries at those are refused.
fn random_club(seed: u64) -> Club {
  var rng = random.new(seed)
  var club = new_club(List.filled_by(names.size, i => (names[i], random_profile(edit rng))))
  for i in 0..4 {
    club.add_duty(
      "{i}",
      random_duty(edit rng),
      List.filled_by(1 + rng.below(3), _ => "{names[rng.below(6)]}"),
    )
  }

  for _ in 0..rng.below(10) {
    (duty_id, successor, other) = ("{rng.below(4)}", names[rng.below(6)], names[rng.below(6)])
    watch = Practice { step: :watch, on: in_days(-rng.below(7)), confirmed_by: other }
    {
      club.agree_handover(duty_id, successor, if rng.below(4) == 0 { none } else { other }, today)
      if rng.below(4) == 0 { club.set_profile(successor, random_profile(edit rng)) }
      club.confirm_practice(duty_id, successor, watch, today)
    } catch _ {}
  }

  club
}

// A random club that has been busy since. Most of these changes are refused too.
fn busier_club(seed: u64) -> Club {
  var club = random_club(seed), rng = random.new(~seed)
  for _ in 0..80 {
    change_at_random(edit club, edit rng) catch _ {}
  }

  club
}

fn change_at_random(edit club: Club, edit rng: Rng) {
  (duty_id, id, other) = ("{rng.below(4)}", names[rng.below(6)], names[rng.below(6)])
  match rng.below(100) {
    0 => club.remove_member(id)
    1..=4 => club.set_profile(id, random_profile(edit rng))
    5..=8 => club.edit_duty(duty_id, random_duty(edit rng))
    9..=14 => club.call_off_handover(duty_id, id)
    15..=34 => {
      // Each day of a recent stretch is tried, so that some handovers are begun and some finished.
      for on in in_days(-rng.below(60)).through(today) {
        for step in Step.all {
          club.confirm_practice(
            duty_id,
            id,
            Practice { step, on, confirmed_by: other },
            today,
          ) catch _ {}
        }
      }
    }
    else => club.agree_handover(duty_id, id, other, today)
  }
}

fn quiet_or_busy_club(seed: u64) -> Club {
  if each(true, false) { random_club(seed) } else { busier_club(seed) }
}

// Two seniors know the duties. The juniors have room for one each, and half have long exams soon.
fn stretched_club(seed: u64, duty_count: Int) -> Club {
  var rng = random.new(seed)
  var club = new_club(List.filled_by(names.size, i => {
    (names[i], if i < 2 { random_senior(edit rng) } else { random_junior(edit rng) })
  }))

  for i in 0..duty_count {
    duty = Duty { ..random_duty(edit rng), people_needed: Headcount(1 + rng.below(2)) }
    club.add_duty("{i}", duty, List.filled_by(duty.people_needed, _ => "{names[rng.below(2)]}"))
  }

  club
}

fn random_senior(edit rng: Rng) -> Profile {
  Profile { leaves_on: in_days(45 * (2 + rng.below(8))), duty_limit: 0 }
}

fn random_junior(edit rng: Rng) -> Profile {
  Profile {
    leaves_on: in_days(45 * (3 + rng.below(12))),
    duty_limit: 1,
    skills: random_skills(edit rng, 2),
    exams: List.filled(rng.below(2), Period { from: in_days(150), through: in_days(450) }),
  }
}

// The seniors leave well after the plan's last day, but most juniors have exams from then on, and
// have to begin early. They have little room, and some of it is agreed already.
fn hurried_club(seed: u64) -> Club {
  var rng = random.new(seed)
  var club = new_club(List.filled_by(3 + rng.below(4), i => {
    if i < 2 {
      return (names[i], Profile { leaves_on: in_days(360 + 45 * rng.below(3)), duty_limit: 0 })
    }

    exams = Period { from: in_days(150), through: in_days(380 + rng.below(150)) }
    junior = Profile {
      ..random_junior(edit rng),
      leaves_on: in_days(45 * (9 + rng.below(8))),
      duty_limit: DutyLimit(rng.below(3)),
      exams: List.filled(min(rng.below(3), 1), exams),
    }

    (names[i], junior)
  }))

  for i in 0..2 + rng.below(3) {
    duty = Duty { ..random_duty(edit rng), people_needed: Headcount(1 + rng.below(2)) }
    club.add_duty("{i}", duty, ["ann", "{names[rng.below(2)]}"])
    club.agree_handover("{i}", names[rng.below(6)], names[rng.below(3)], today) catch _ {}
  }

  club
}

// The members leave roughly in turn, around the plan's last day. The first two know the duties,
// which are monthly, and some of the others have agreed to take them over.
fn relay_club(seed: u64) -> Club {
  var rng = random.new(seed)
  var club = new_club(List.filled_by(names.size, i => {
    leaves_on = in_days(30 * (2 + i + rng.below(4 + 2 * i)))
    (names[i], Profile { ..random_profile(edit rng), leaves_on })
  }))

  for i in 0..3 {
    schedule = Schedule {
      every: :month,
      first_on: in_days(-rng.below(30)),
      window_days: 1 + rng.below(3),
    }

    duty = Duty { ..random_duty(edit rng), schedule, people_needed: Headcount(1 + rng.below(2)) }
    club.add_duty("{i}", duty, ["ann", "{names[rng.below(2)]}"])
    for _ in 0..3 {
      successor = names[1 + rng.below(4)]
      watch = Practice { step: :watch, on: schedule.first_on, confirmed_by: "ann" }
      {
        club.agree_handover("{i}", successor, names[rng.below(2)], today)
        if rng.below(2) == 0 { club.confirm_practice("{i}", successor, watch, today) }
      } catch _ {}
    }
  }

  club
}

// Books most of the open handovers, each to finish by its own day. Some are already overdue.
fn book_some(edit club: Club, seed: u64) {
  var rng = random.new(seed)
  for id in diary.waiting(club) {
    if rng.below(3) == 0 { continue }
    (booked_on, finish_by) = (in_days(-20), in_days(rng.below(300)))
    club.book(diary.choose_sessions(club, [id], booked_on, finish_by), booked_on)
  }
}

// A busy club that has since taken back the latest practice of about half of its handovers.
fn corrected_club(seed: u64) -> Club {
  busy = busier_club(seed)
  var club = copy busy, rng = random.new(seed)
  for id, member in busy.members {
    for duty_id, handover in member.handovers {
      latest = handover.practice.last() else continue
      if rng.below(2) > 0 { continue }
      club.take_back_practice(duty_id, id, latest.on, today) catch refusal {
        expect refusal.client_code() == "relied_on"
      }
    }
  }

  club
}

fn overlapping_junior(edit rng: Rng) -> Profile {
  duty_limit = DutyLimit(min(rng.below(8), 1))
  Profile { ..random_profile(edit rng), leaves_on: in_days(45 * (3 + rng.below(12))), duty_limit }
}

// The seniors know its one duty, and several of the juniors have agreed to replace the same one.
// Some of those have begun. `order` decides only who joined first.
fn overlapping_club(seed: u64, order: u64 = 0) -> Club {
  var rng = random.new(seed), joining = random.new(order)
  seniors: List<Text> = ["ann", "bo", "cy"]
  juniors = ["di", "ed", "flo", "gil"]
  var people = seniors.map(id => (id[..], random_senior(edit rng)))
    + juniors.map(id => (id, overlapping_junior(edit rng)))
  joining.shuffle(edit people)
  var club = new_club(people)

  people_needed = Headcount([1, 2, 2, 3, 3][rng.below(5)])
  duty = Duty { ..random_duty(edit rng), skills: [], people_needed }
  club.add_duty("0", duty, seniors[rng.below(2)..])
  recent = in_days(-60).through(today).filter(on => duty.schedule.occurrence_on(on) is not none)
  favorite = 1 + rng.below(2)
  for id in juniors {
    leaver = seniors.get(if rng.below(2) == 0 { favorite } else { rng.below(4) })
    {
      club.agree_handover("0", id, leaver, today)
      if rng.below(3) == 0 and recent.first() is some(on) {
        club.confirm_practice("0", id, Practice { step: :watch, on, confirmed_by: "cy" }, today)
      }
    } catch _ {}
  }

  club
}

fn club_with_handovers(seed: u64) -> Club {
  var club = match each(0..4) {
    0 => quiet_or_busy_club(seed)
    1 => relay_club(seed)
    2 => overlapping_club(seed)
    else => corrected_club(seed)
  }

  if each(false, true) { book_some(edit club, seed) }
  club
}

fn any_club(seed: u64) -> Club {
  if each(true, false) { club_with_handovers(seed) } else { stretched_club(seed, 4) }
}

pub fn is_free(profile: Profile, day: Date) -> Bool {
  day <= profile.leaves_on and profile.exams.all(exam => day < exam.from or day > exam.through)
}

fn has_qualified_teacher(club: Club, duty_id: Str, day: Date) -> Bool {
  club.members.any((_, it) => {
    it.is_qualified(duty_id)
      and is_free(it.profile, day)
      and it.handovers.get(duty_id)?.practice.any(practice => practice.on >= day) != true
  })
}

// Each of them, with the day of their last session.
type Successors = List<(Text, Date)>

fn has_teacher(club: Club, duty_id: Str, successors: Successors, day: Date) -> Bool {
  has_qualified_teacher(club, duty_id, day)
    or successors.any(((id, last)) => last < day and is_free(club.members[id].profile, day))
}

// For each occurrence that the member could still use by the deadline, the days that would do.
fn days_with(
  successors: Successors,
  club: Club,
  duty_id: Str,
  id: Str,
  deadline: Date,
) -> List<List<Date>> {
  schedule = club.duties[duty_id].schedule
  practiced = club.members[id].handovers.get(duty_id)?.practice.last()?.on
  used = if practiced is some(day) { schedule.occurrence_on(day) } else { none }
  var days = Map<Int, List<Date>>()
  for day in today.through(deadline) {
    occurrence = schedule.occurrence_on(day) else continue
    is_taught = has_teacher(club, duty_id, successors, day)
    if is_taught and is_free(club.members[id].profile, day) and occurrence != used {
      days.get_or_insert(occurrence, []).push(day)
    }
  }

  days.values()
}

pub fn sessions_needed(club: Club, duty_id: Str, id: Str) -> Int {
  required = club.members[id].handovers.get(duty_id)?.required else club.duties[duty_id].practice
  required.watches
    + required.performs
    - (club.members[id].handovers.get(duty_id)?.practice.size else 0)
}

fn best_days(
  successors: Successors,
  club: Club,
  duty_id: Str,
  id: Str,
  replaces: Text?,
) -> (Timing, List<Date>) {
  needed = sessions_needed(club, duty_id, id)
  deadline = replaces.map(leaver => club.last_day(leaver)) else in_days(-1)
  in_time = days_with(successors, club, duty_id, id, deadline)
  ever = days_with(successors, club, duty_id, id, club.last_day(id))
  if in_time.size >= needed {
    (:on_time, in_time.last_items(needed).map(days => days[days.size - 1]))
  } else if ever.size >= needed {
    (:late, ever.first_items(needed).map(days => days[0]))
  } else {
    (:stalled, [])
  }
}

// A handover keeps its booked days, as long as none of them has passed.
fn planned_days(
  successors: Successors,
  club: Club,
  duty_id: Str,
  id: Str,
  replaces: Text?,
) -> (Timing, List<Date>) {
  if club.booking(duty_id, id) is some(it) and not it.is_lapsed and it.sessions[0].on >= today {
    days = it.sessions.map(session => session.on)
    ends_in_time = replaces is some(leaver) and days[days.size - 1] <= club.last_day(leaver)
    return (if ends_in_time { :on_time } else { :late }, days)
  }

  best_days(successors, club, duty_id, id, replaces)
}

// The agreed successors whose practice fits with qualified teachers alone.
fn agreed_teachers(club: Club, duty_id: Str) -> Successors {
  club.members.filter_map((id, member) => {
    agreed = try member.handovers.get(duty_id)
    if not agreed.is_open() { return none }
    (id, try planned_days([], club, duty_id, id, agreed.replaces).1.last())
  })
}

// They teach only someone whose own practice doesn't.
fn successors_to_teach(club: Club, duty_id: Str, id: Str) -> Successors {
  if best_days([], club, duty_id, id, none).0 is :stalled {
    agreed_teachers(club, duty_id)
  } else {
    []
  }
}

fn usable_days(club: Club, duty_id: Str, id: Str, deadline: Date) -> List<List<Date>> {
  days_with(successors_to_teach(club, duty_id, id), club, duty_id, id, deadline)
}

test "each handover takes its booked days, its last chances, or else its first" (seed: u64) {
  club = club_with_handovers(seed)
  for handover in plan.make(club, today, until).handovers {
    DatedHandover { duty_id, successor_id, replaces, .. } = handover
    successors = successors_to_teach(club, duty_id, successor_id)
    expect (handover.timing, handover.sessions.map(session => session.on))
      == planned_days(successors, club, duty_id, successor_id, replaces)
  }
}

fn agree_proposals(edit club: Club, planned: Plan) {
  for handover in planned.handovers {
    if handover.standing is :proposed {
      club.agree_handover(handover.duty_id, handover.successor_id, handover.replaces, today)
    }
  }
}

fn flagged(club: Club) -> Set<Text> {
  Set.of(plan.make(club, today, until).flags.map(flag => flag.duty_id))
}

// Someone who has room could do all of the practice for each of its places after the plan's last
// day.
fn can_be_left(club: Club, duty_id: Str) -> Bool {
  deadlines(club, duty_id).all(deadline => {
    not with_time_from(club, duty_id, afterward, deadline).is_empty()
      or club.members.any((_, member) => member.handovers.get(duty_id)?.is_open() == true)
  })
}

fn expect_flags_to_stay(club: Club) {
  planned = plan.make(club, today, until)
  var with_all = copy club
  agree_proposals(edit with_all, planned)
  expect flagged(with_all).has_all(flagged(club))

  for it in planned.handovers {
    if it.standing is :agreed { continue }
    var with_one = copy club
    with_one.agree_handover(it.duty_id, it.successor_id, it.replaces, today)
    still_flagged = flagged(with_one)
    expect still_flagged.has(it.duty_id)

    // The room is shared out afresh, which may withdraw another proposal that could have waited.
    for flag in planned.flags {
      expect still_flagged.has(flag.duty_id)
        or (flag.risk is :awaiting_practice and can_be_left(with_one, flag.duty_id))
    }
  }
}

test "agreeing proposals clears no flag, unless another that can wait is withdrawn" (seed: u64) {
  expect_flags_to_stay(any_club(seed))
}

test "nor does it in a club whose successors have to begin early" (seed: u64) {
  expect_flags_to_stay(hurried_club(seed))
}

fn could_learn(club: Club, duty_id: Str, member: Member) -> Bool {
  member.assigned.size < member.profile.duty_limit
    and not member.is_qualified(duty_id)
    and member.handovers.get(duty_id)?.status() != :open
    and club.duties[duty_id].skills.all(skill => member.profile.skills.has(skill))
}

// Those who outstay the deadline, and could do all of their practice from `start` to then.
fn with_time_from(club: Club, duty_id: Str, start: Date, deadline: Date) -> List<Text> {
  club.members.keys().filter(id => {
    could_learn(club, duty_id, club.members[id])
      and club.last_day(id) > deadline
      and usable_days(club, duty_id, id, deadline).count(days => days.any(day => day >= start))
        >= sessions_needed(club, duty_id, id)
  })
}

// The last days of those whose leaving makes the duty short.
fn deadlines(club: Club, duty_id: Str) -> List<Date> {
  last_days = club.members_who(it => it.is_qualified(duty_id)).map(id => club.last_day(id))
  copy last_days.sorted().last_items(club.duties[duty_id].people_needed)
}

test "a club that leaves an unflagged duty until after the plan misses no last chance" (seed: u64) {
  club = club_with_handovers(seed)
  planned = plan.make(club, today, until)
  for duty_id, _ in club.duties {
    if planned.flags.any(flag => flag.duty_id == duty_id) { continue }
    for deadline in deadlines(club, duty_id) {
      expect with_time_from(club, duty_id, afterward, deadline).is_empty()
        == with_time_from(club, duty_id, today, deadline).is_empty()
    }
  }
}

// The duty and the deadline of each place that the plan says nothing of.
fn unmentioned_places(club: Club, planned: Plan) -> List<(Text, Date)> {
  var places = List<(Text, Date)>()
  for duty_id, _ in club.duties {
    for deadline in deadlines(club, duty_id) { places.push((duty_id, deadline)) }
  }

  mentioned = planned.handovers.map(it => (it.duty_id, it.replaces))
    + planned.flags.flat_map(flag => flag.unfilled.map(place => (flag.duty_id, place.holder)))
  for (duty_id, holder) in mentioned {
    place = (duty_id, club.last_day(holder else continue))
    _ = places.remove(places.find(place) else panic("a plan is only about a duty's places"))
  }

  places
}

// The most places that can each have one of their candidates, if nobody takes two.
fn most_filled(candidates: [List<Text>], taken: [Text]) -> Int {
  first = candidates.first() else return 0
  var most = most_filled(candidates[1..], taken)
  for id in first {
    if not taken.has(id) {
      most = max(most, 1 + most_filled(candidates[1..], taken + [id]))
    }
  }

  most
}

// The soonest that anyone who outstays the deadline could finish, whatever their room.
fn soonest_finish(club: Club, duty_id: Str, deadline: Date) -> Date? {
  club.members
    .filter_map((id, member) => {
      has_skills = club.duties[duty_id].skills.all(skill => member.profile.skills.has(skill))
      if member.is_qualified(duty_id) or not has_skills or club.last_day(id) <= deadline {
        return none
      }

      best_days(successors_to_teach(club, duty_id, id), club, duty_id, id, none).1.last()
    })
    .min()
}

// Those who are planned to replace someone who leaves then, or who could do so in time, or as soon
// as anyone.
fn standing_in(club: Club, planned: Plan, duty_id: Str, deadline: Date) -> List<Text> {
  in_time = max(deadline, soonest_finish(club, duty_id, deadline) else in_days(9_999))
  planned.handovers.filter_map(it => {
    last = try it.sessions.last()
    is_theirs = it.replaces.map(id => club.last_day(id)) == deadline
    is_spare = last.on <= in_time and club.last_day(it.successor_id) > deadline
    if it.duty_id == duty_id and (is_theirs or is_spare) { it.successor_id } else { none }
  })
}

// The seniors have all left by then.
const much_later = in_days(450)

fn expect_each_leaver_answered(club: Club) {
  planned = plan.make(club, today, much_later)
  for flag in planned.flags {
    var leaving = deadlines(club, flag.duty_id).filter(day => today <= day <= much_later)
    for place in flag.unfilled {
      if leaving.find(club.last_day(place.holder else continue)) is some(at) {
        _ = leaving.remove(at)
      }
    }

    candidates = leaving.map(deadline => standing_in(club, planned, flag.duty_id, deadline))
    expect most_filled(candidates, []) == leaving.size
  }
}

test "each leaver within the plan's days has someone to stand in, or is unfilled" (seed: u64) {
  expect_each_leaver_answered(club_with_handovers(seed))
}

test "so does each in a club with several successors for one leaver" (seed: u64) {
  var club = overlapping_club(seed)
  if each(false, true) { book_some(edit club, seed) }
  expect_each_leaver_answered(club)
}

// Each place's holder, the agreed successor who fills it, and whether it's due.
fn cover_by_agreed(club: Club) -> List<(Text?, Text?, Bool)> {
  calendar = Calendar(club, today)
  planner = DutyPlanner(club, calendar, "0")
  agreed = planner.agreed_handovers()
  if agreed.all(it => it.timing is :stalled) { return [] }
  no_skills = club.members.map((_, _) => Set<Text>())
  assess(planner, agreed, no_skills, until)
    .map(place => (place.holder, place.handover?.successor_id, place.is_due))
}

test "who joined first never decides whom the agreed successors cover" (seed: u64) {
  is_booked = each(false, true)
  covers = List.filled_by(4, order => {
    var club = overlapping_club(seed, u64(order))
    if is_booked { book_some(edit club, seed) }
    cover_by_agreed(club)
  })

  for cover in covers { expect cover == covers[0] }
}

test "the places that a plan leaves for later can all wait at once" (seed: u64) {
  var club = stretched_club(seed, each(1..=4))
  planned = plan.make(club, today, until)
  agree_proposals(edit club, planned)
  places = unmentioned_places(club, planned)
  now = places.map(((duty_id, deadline)) => with_time_from(club, duty_id, today, deadline))
  later = places.map(((duty_id, deadline)) => with_time_from(club, duty_id, afterward, deadline))
  expect most_filled(later, []) == most_filled(now, [])
}

test "a duty that's left for later can still go to whoever stays longest" (seed: u64) {
  club = stretched_club(seed, 1)
  if not plan.make(club, today, until).flags.is_empty() { return }
  deadline = deadlines(club, "0").last() else panic("a senior knows the duty")
  expect with_time_from(club, "0", afterward, deadline).map(id => club.last_day(id)).max()
    == with_time_from(club, "0", today, deadline).map(id => club.last_day(id)).max()
}

test "no place is left unfilled while someone with room could take it" (seed: u64) {
  club = club_with_handovers(seed)
  planned = plan.make(club, today, until)

  // The proposals use up room, but their successors aren't teachers.
  var busier = copy club
  agree_proposals(edit busier, planned)
  for flag in planned.flags {
    for place in flag.unfilled {
      for id, member in busier.members {
        is_spare = could_learn(club, flag.duty_id, member)
          and place.holder.map(holder => club.last_day(id) > club.last_day(holder)) != false
        if is_spare {
          expect usable_days(club, flag.duty_id, id, club.last_day(id)).size
            < sessions_needed(club, flag.duty_id, id)
        }
      }
    }
  }
}

// The duties that need one person and are lost within 450 days even if the plan is followed, each
// with its last day. The seniors have left by then, and so have some juniors.
fn planned_losses(club: Club) -> List<(Text, Date)> {
  plan.make(club, today, in_days(450)).flags.filter_map(flag => {
    last_day = try flag.known_through_if_planned
    is_lost = club.duties[flag.duty_id].people_needed == 1 and last_day <= in_days(450)
    if is_lost { (flag.duty_id, last_day) } else { none }
  })
}

test "a duty that's only short never makes the plan lose one person's duty sooner" (seed: u64) {
  var club = stretched_club(seed, each(1..=4))
  club.admit("gil", "gil", Profile { leaves_on: in_days(900), duty_limit: 0 })
  without = planned_losses(club)
  people_needed = Headcount(each(2..=4))
  club.add_duty("short", Duty { ..weekly_duty(), people_needed, skills: ["dns"] }, ["gil"])
  expect planned_losses(club) == without
}

// Whether someone who is always free, and begins on `start`, could do all of the practice.
fn newcomer_has_time(club: Club, duty_id: Str, successors: Successors, start: Date) -> Bool {
  duty = club.duties[duty_id]
  taught = start.through(in_days(16 * 45)).filter_map(day => {
    if has_teacher(club, duty_id, successors, day) {
      duty.schedule.occurrence_on(day)
    } else {
      none
    }
  })

  Set.of(taught).size >= duty.practice.watches + duty.practice.performs
}

fn is_true_of(obstacle: Obstacle, club: Club, duty_id: Str, holder: Text?) -> Bool {
  duty = club.duties[duty_id]
  teachers = club.members_who(it => it.is_qualified(duty_id) and it.profile.leaves_on >= today)
  successors = club.members_who(it => {
    not it.is_qualified(duty_id)
      and duty.skills.all(skill => it.profile.skills.has(skill))
      and it.profile.leaves_on > (holder.map(id => club.last_day(id)) else in_days(-1))
  })

  someone_has_time = successors.any(id => {
    usable_days(club, duty_id, id, club.last_day(id)).size >= sessions_needed(club, duty_id, id)
  })

  match obstacle {
    :nobody_to_teach => teachers.is_empty()
    :too_few_chances => not newcomer_has_time(club, duty_id, agreed_teachers(club, duty_id), today)
    :no_successor => successors.is_empty()
    :no_common_days => not successors.is_empty() and not someone_has_time
    :successors_taken => someone_has_time
  }
}

test "the reason that a place is unfilled is true" (seed: u64) {
  var club = any_club(seed)
  if each(false, true) { agree_proposals(edit club, plan.make(club, today, until)) }
  for flag in plan.make(club, today, until).flags {
    for place in flag.unfilled {
      expect is_true_of(place.obstacle, club, flag.duty_id, place.holder)
    }
  }
}

fn successors_in(handovers: [DatedHandover], duty_id: Str) -> Successors {
  handovers
    .filter(it => it.duty_id == duty_id)
    .filter_map(it => (it.successor_id, (try it.sessions.last()).on))
}

test "a duty that's running out is flagged as lost or about to be" (seed: u64) {
  club = any_club(seed)
  planned = plan.make(club, today, until)
  for duty_id, _ in club.duties {
    if newcomer_has_time(club, duty_id, successors_in(planned.handovers, duty_id), afterward) {
      continue
    }

    risk = planned.flags.first_where(flag => flag.duty_id == duty_id)?.risk
    expect risk is some(:lost) | some(:about_to_be_lost)
  }
}

test "any other is about to be lost only if the last to know it has no successor" (seed: u64) {
  var club = any_club(seed)
  if each(false, true) { agree_proposals(edit club, plan.make(club, today, until)) }
  planned = plan.make(club, today, until)
  for flag in planned.flags {
    successors = successors_in(planned.handovers, flag.duty_id)
    if not newcomer_has_time(club, flag.duty_id, successors, afterward) { continue }
    last_days = flag.unfilled.map(place => place.holder.map(id => club.last_day(id)))
    expect (flag.risk is :about_to_be_lost) == last_days.has(flag.known_through_if_planned)
    expect flag.risk is not :short or club.duties[flag.duty_id].people_needed > 1
  }
}

// Whether too few would be capable on some day from today through `last_day`.
fn goes_short_by(club: Club, duty_id: Str, successors: Successors, last_day: Date) -> Bool {
  today.through(last_day).any(day => {
    qualified =
      club.members.count((_, it) => it.is_qualified(duty_id) and day <= it.profile.leaves_on)
    ready = successors.count(((id, last)) => last < day <= club.last_day(id))
    qualified + ready < club.duties[duty_id].people_needed
  })
}

// Each of those who know its one duty has an agreed successor. Their exams make some of them late,
// and bookings make some early.
fn staggered_club(seed: u64) -> Club {
  var rng = random.new(seed)
  var club = new_club(List.filled_by(names.size, i => {
    if i < 3 { return (names[i], random_senior(edit rng)) }
    exams: List<Period> = [Period { from: today, through: in_days(rng.below(250)) }]
    (names[i], Profile { leaves_on: in_days(700), duty_limit: 1, exams })
  }))

  people_needed = Headcount(2 + rng.below(2))
  duty = Duty { ..random_duty(edit rng), skills: [], people_needed }
  club.add_duty("0", duty, names[..people_needed].map(id => "{id}"))
  for i in 0..people_needed { club.agree_handover("0", names[3 + i], names[i], today) }
  book_some(edit club, seed)
  club
}

test "a late handover makes a duty short just if too few are capable before it ends" (seed: u64) {
  club = staggered_club(seed)
  planned = plan.make(club, today, until)
  flag = planned.flags.first() else return
  if flag.risk is :about_to_be_lost or not flag.unfilled.is_empty() { return }

  // A booking doesn't bring a flag forward, so a gap that it leaves may not be flagged yet.
  late = planned.handovers.filter(it => it.timing is :late)
  if late.any(it => it.is_booked and it.replaces.map(id => club.last_day(id) > until) == true) {
    return
  }

  last_day = max(successors_in(late, "0").map(((_, last)) => last).max() else afterward, afterward)
  expect (flag.risk is :short)
    == goes_short_by(club, "0", successors_in(planned.handovers, "0"), last_day)
}

test "a duty whose places are filled is short only if too few would be capable" (seed: u64) {
  club = any_club(seed)
  planned = plan.make(club, today, until)
  for flag in planned.flags {
    if flag.risk is not :short or not flag.unfilled.is_empty() { continue }
    successors = successors_in(planned.handovers, flag.duty_id)
    last_session = successors.map(((_, last)) => last).max() else afterward
    expect goes_short_by(club, flag.duty_id, successors, max(last_session, afterward))
  }
}

// The last day of the agreed successor with whom the duty would run out, given these handovers.
fn runs_out_with_agreed(club: Club, duty_id: Str, handovers: [DatedHandover]) -> Date? {
  successors = successors_in(handovers, duty_id)
  if newcomer_has_time(club, duty_id, successors, afterward) { return none }
  agreed = successors_in(handovers.filter(it => it.standing is :agreed), duty_id)
  last_day = try agreed.map(((id, _)) => club.last_day(id)).max()
  is_last = deadlines(club, duty_id).all(day => day < last_day)
    and successors.all(((id, _)) => club.last_day(id) <= last_day)
  if is_last { last_day } else { none }
}

// With the tests of unfilled places, this means that a further successor is proposed if one can be.
test "a successor is a leaver just if they're agreed, and the duty runs out with them" (seed: u64) {
  var club = any_club(seed)
  if each(false, true) { agree_proposals(edit club, plan.make(club, today, until)) }
  planned = plan.make(club, today, until)
  for flag in planned.flags {
    leavers = flag.unfilled
      .filter_map(place => place.holder)
      .filter(id => not club.members[id].is_qualified(flag.duty_id))
    expect leavers.size <= 1 and leavers.all(id => club.members[id].assigned.has(flag.duty_id))
    expect leavers.first().map(id => club.last_day(id))
      == runs_out_with_agreed(club, flag.duty_id, planned.handovers)
  }
}

test "a one-person duty that has its successor gets another only if it's running out" (seed: u64) {
  club = relay_club(seed)
  handovers = plan.make(club, today, until).handovers
  agreed = handovers.filter(it => it.standing is :agreed)
  for duty_id, duty in club.duties {
    deadline = deadlines(club, duty_id).last() else panic("Ann knows the duty")
    has_successor = successors_in(agreed, duty_id).any(((id, _)) => club.last_day(id) > deadline)
    proposed = handovers.filter(it => it.duty_id == duty_id and it.standing is :proposed)
    if duty.people_needed > 1 or not has_successor or proposed.is_empty() { continue }
    expect proposed.size == 1 and proposed[0].replaces.map(id => club.last_day(id)) == deadline
    expect runs_out_with_agreed(club, duty_id, agreed) is some(last_day)
      and club.last_day(proposed[0].successor_id) > last_day
  }
}

fn confirm_sessions(edit club: Club, planned: Plan, day: Date) {
  for handover in planned.handovers {
    for session in handover.sessions {
      if session.on != day { continue }
      practice = Practice { step: session.step, on: day, confirmed_by: session.teacher }
      club.confirm_practice(handover.duty_id, handover.successor_id, practice, day)
    }
  }
}

fn expect_no_worse_than_flagged(seed: u64) {
  var club = club_with_handovers(seed)
  planned = plan.make(club, today, until)
  agree_proposals(edit club, planned)
  for day in today.through(in_days(16 * 45)) {
    for duty_id, duty in club.duties {
      if day > until { break }
      capable =
        club.members.count((_, it) => it.is_qualified(duty_id) and day <= it.profile.leaves_on)
      match planned.flags.first_where(flag => flag.duty_id == duty_id)?.risk {
        none | some(:awaiting_practice) => expect capable >= duty.people_needed
        some(:short) => expect capable >= 1
        some(:about_to_be_lost) | some(:lost) => {}
      }
    }

    confirm_sessions(edit club, planned, day)
  }

  for flag in planned.flags {
    expect forecast.cover(club, flag.duty_id, today).known_through == flag.known_through_if_planned
  }
}

test "a plan can be carried out, and then nothing is worse than its flag said" (seed: u64) {
  expect_no_worse_than_flagged(seed)
}

test "the club whose gap a later successor once hid is flagged" {
  expect_no_worse_than_flagged(6_488_069)
}

test "the random clubs reach every timing, risk and obstacle" {
  var seen = Set<Text>()
  for seed in 0..300 {
    planned = plan.make(random_club(u64(seed)), today, until)
    for handover in planned.handovers { seen.add("{handover.standing} {handover.timing}") }
    for flag in planned.flags {
      seen.add(flag.risk.name)
      for place in flag.unfilled { seen.add(place.obstacle.name) }
    }
  }

  // A proposal is never stalled, so there are five kinds of handover.
  expect seen.size == 5 + 4 + 5
}

test "the relay clubs reach each way that a successor teaches, or has nobody to follow them" {
  var seen = Set<Text>()
  for seed in 0..1_000 {
    club = relay_club(u64(seed))
    planned = plan.make(club, today, until)
    for handover in planned.handovers {
      if not handover.has_qualified_teachers(club) { seen.add(handover.standing.name) }
    }

    for flag in planned.flags {
      for place in flag.unfilled {
        if not club.members[place.holder else continue].is_qualified(flag.duty_id) {
          seen.add(place.obstacle.name)
        }
      }
    }
  }

  // Someone teaches a successor, so the obstacle is never that nobody can.
  expect seen.keys().sorted().join(" ")
    == "agreed no_common_days no_successor proposed successors_taken too_few_chances"
}

test "the busier clubs reach every state of a handover" {
  var seen = Set<Text>()
  for seed in 0..300 {
    for _, member in busier_club(u64(seed)).members {
      for _, handover in member.handovers {
        seen.add("{handover.status()} {handover.practice.is_empty()}")
      }
    }
  }

  // One that's open or called off may have practice or not.
  expect seen.size == 2 + 2 + 1
}

test "the corrected clubs reopen and call off done handovers, and unqualify leavers" {
  var seen = Set<Text>()
  for seed in 0..1_000 {
    (busy, club) = (busier_club(u64(seed)), corrected_club(u64(seed)))
    for id, member in club.members {
      for duty_id, handover in member.handovers {
        if busy.members[id].is_qualified(duty_id) { seen.add(handover.status().name) }
        leaver = club.members[handover.replaces else continue]
        if handover.is_open() and not leaver.is_qualified(duty_id) {
          seen.add("unqualified_leaver")
        }
      }
    }
  }

  expect seen.keys().sorted().join(" ") == "called_off done open unqualified_leaver"
}
