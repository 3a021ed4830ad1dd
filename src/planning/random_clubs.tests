// Makes the random clubs that the planner is tested on. Each kind crowds into a corner that the
// others seldom reach, and the tests at the end check that they get there.
import random { Rng }
import time { Date }
import /src/club { Club }
import /src/duty { Duty, Headcount, RequiredPractice, Times }
import /src/handover { Practice, Step }
import /src/helpers { date, new_club, weekly_duty }
import /src/profile { DutyLimit, Period, Profile, Skills }
import /src/schedule { Interval, Schedule }
import ./diary
import ./plan

pub const today = date("2027-03-01")
pub const until = date("2027-09-01")  // The last day of most of their plans.
pub const names: [Str; 6] = ["ann", "bo", "cy", "di", "ed", "flo"]

pub fn in_days(days: Int) -> Date { today.plus_days(days) else panic("it's in range") }

// Members, duties and changes.

fn random_skills(edit rng: Rng, one_in: Int) -> Skills {
  if rng.below(one_in) == 0 { ["dns"] } else { [] }
}

// Leaving dates are 45 days apart, so that many are the same, and some are past.
pub fn random_profile(edit rng: Rng) -> Profile {
  var profile = Profile {
    leaves_on: in_days(45 * (rng.below(18) - 1)),
    duty_limit: DutyLimit(rng.below(4)),
    skills: random_skills(edit rng, 2),
  }

  for _ in 0..rng.below(4) {
    first = rng.below(500) - 30
    profile.exams.push(Period { from: in_days(first), through: in_days(first + rng.below(90)) })
  }

  profile
}

fn random_senior(edit rng: Rng) -> Profile {
  Profile { leaves_on: in_days(45 * (2 + rng.below(8))), duty_limit: 0 }
}

fn random_junior(edit rng: Rng) -> Profile {
  Profile {
    leaves_on: in_days(45 * (3 + rng.below(12))),
    duty_limit: 1,
    skills: random_skills(edit rng, 2),
    exams: List.filled(rng.below(2), Period { from: in_days(150), through: in_days(450) }),
  }
}

fn overlapping_junior(edit rng: Rng) -> Profile {
  duty_limit = DutyLimit(min(rng.below(8), 1))
  Profile { ..random_profile(edit rng), leaves_on: in_days(45 * (3 + rng.below(12))), duty_limit }
}

pub fn random_duty(edit rng: Rng) -> Duty {
  interval = Interval.all[rng.below(4)]
  window_days = 1 + rng.below(min(interval.shortest, 20))
  Duty {
    ..weekly_duty(),
    schedule: Schedule { every: interval, first_on: in_days(rng.below(500) - 400), window_days },
    skills: random_skills(edit rng, 4),
    people_needed: Headcount(1 + rng.below(3)),
    practice: RequiredPractice {
      watches: Times(1 + rng.below(2)),
      performs: Times(1 + rng.below(2)),
    },
  }
}

fn change_at_random(edit club: Club, edit rng: Rng) {
  (duty_id, id, other) = ("{rng.below(4)}", names[rng.below(6)], names[rng.below(6)])
  match rng.below(100) {
    0 => club.remove_member(id)
    1..=4 => club.set_profile(id, random_profile(edit rng))
    5..=8 => club.edit_duty(duty_id, random_duty(edit rng))
    9..=14 => club.call_off_handover(duty_id, id)
    15..=34 => {
      // Each day of a recent stretch is tried, so that some handovers are begun and some finished.
      for on in in_days(-rng.below(60)).through(today) {
        for step in Step.all {
          club.confirm_practice(
            duty_id,
            id,
            Practice { step, on, confirmed_by: other },
            today,
          ) catch _ {}
        }
      }
    }
    else => club.agree_handover(duty_id, id, other, today)
  }
}

// Books most of the open handovers, each to finish by its own day. Some are already overdue.
pub fn book_some(edit club: Club, seed: u64) {
  var rng = random.new(seed)
  for id in diary.waiting(club) {
    if rng.below(3) == 0 { continue }
    (booked_on, finish_by) = (in_days(-20), in_days(rng.below(300)))
    club.book(diary.choose_sessions(club, [id], booked_on, finish_by), booked_on)
  }
}

// The kinds of club.

// Six members and four duties, with handovers that are agreed, begun or called off. Many tries at
// those are refused.
fn random_club(seed: u64) -> Club {
  var rng = random.new(seed)
  var club = new_club(List.filled_by(names.size, i => (names[i], random_profile(edit rng))))
  for i in 0..4 {
    club.add_duty(
      "{i}",
      random_duty(edit rng),
      List.filled_by(1 + rng.below(3), _ => "{names[rng.below(6)]}"),
    )
  }

  for _ in 0..rng.below(10) {
    (duty_id, successor, other) = ("{rng.below(4)}", names[rng.below(6)], names[rng.below(6)])
    watch = Practice { step: :watch, on: in_days(-rng.below(7)), confirmed_by: other }
    {
      club.agree_handover(duty_id, successor, if rng.below(4) == 0 { none } else { other }, today)
      if rng.below(4) == 0 { club.set_profile(successor, random_profile(edit rng)) }
      club.confirm_practice(duty_id, successor, watch, today)
    } catch _ {}
  }

  club
}

// A random club that has been busy since. Most of these changes are refused too.
fn busier_club(seed: u64) -> Club {
  var club = random_club(seed), rng = random.new(~seed)
  for _ in 0..80 {
    change_at_random(edit club, edit rng) catch _ {}
  }

  club
}

// A busy club that has since taken back the latest practice of about half of its handovers.
fn corrected_club(seed: u64) -> Club {
  busy = busier_club(seed)
  var club = copy busy, rng = random.new(seed)
  for id, member in busy.members {
    for duty_id, handover in member.handovers {
      latest = handover.practice.last() else continue
      if rng.below(2) > 0 { continue }
      club.take_back_practice(duty_id, id, latest.on, today) catch refusal {
        expect refusal.client_code() == "relied_on"
      }
    }
  }

  club
}

// Two seniors know the duties. The juniors have room for one each, and half have long exams soon.
pub fn stretched_club(seed: u64, duty_count: Int) -> Club {
  var rng = random.new(seed)
  var club = new_club(List.filled_by(names.size, i => {
    (names[i], if i < 2 { random_senior(edit rng) } else { random_junior(edit rng) })
  }))

  for i in 0..duty_count {
    duty = Duty { ..random_duty(edit rng), people_needed: Headcount(1 + rng.below(2)) }
    club.add_duty("{i}", duty, List.filled_by(duty.people_needed, _ => "{names[rng.below(2)]}"))
  }

  club
}

// The seniors leave well after the plan's last day, but most juniors have exams from then on, and
// have to begin early. They have little room, and some of it is agreed already.
pub fn hurried_club(seed: u64) -> Club {
  var rng = random.new(seed)
  var club = new_club(List.filled_by(3 + rng.below(4), i => {
    if i < 2 {
      return (names[i], Profile { leaves_on: in_days(360 + 45 * rng.below(3)), duty_limit: 0 })
    }

    exams = Period { from: in_days(150), through: in_days(380 + rng.below(150)) }
    junior = Profile {
      ..random_junior(edit rng),
      leaves_on: in_days(45 * (9 + rng.below(8))),
      duty_limit: DutyLimit(rng.below(3)),
      exams: List.filled(min(rng.below(3), 1), exams),
    }

    (names[i], junior)
  }))

  for i in 0..2 + rng.below(3) {
    duty = Duty { ..random_duty(edit rng), people_needed: Headcount(1 + rng.below(2)) }
    club.add_duty("{i}", duty, ["ann", "{names[rng.below(2)]}"])
    club.agree_handover("{i}", names[rng.below(6)], names[rng.below(3)], today) catch _ {}
  }

  club
}

// The members leave roughly in turn, around the plan's last day. The first two know the duties,
// which are monthly, and some of the others have agreed to take them over.
pub fn relay_club(seed: u64) -> Club {
  var rng = random.new(seed)
  var club = new_club(List.filled_by(names.size, i => {
    leaves_on = in_days(30 * (2 + i + rng.below(4 + 2 * i)))
    (names[i], Profile { ..random_profile(edit rng), leaves_on })
  }))

  for i in 0..3 {
    schedule = Schedule {
      every: :month,
      first_on: in_days(-rng.below(30)),
      window_days: 1 + rng.below(3),
    }

    duty = Duty { ..random_duty(edit rng), schedule, people_needed: Headcount(1 + rng.below(2)) }
    club.add_duty("{i}", duty, ["ann", "{names[rng.below(2)]}"])
    for _ in 0..3 {
      successor = names[1 + rng.below(4)]
      watch = Practice { step: :watch, on: schedule.first_on, confirmed_by: "ann" }
      {
        club.agree_handover("{i}", successor, names[rng.below(2)], today)
        if rng.below(2) == 0 { club.confirm_practice("{i}", successor, watch, today) }
      } catch _ {}
    }
  }

  club
}

// The seniors know its one duty, and several of the juniors have agreed to replace the same one.
// Some of those have begun. `order` decides only who joined first.
pub fn overlapping_club(seed: u64, order: u64 = 0) -> Club {
  var rng = random.new(seed), joining = random.new(order)
  seniors: List<Text> = ["ann", "bo", "cy"]
  juniors = ["di", "ed", "flo", "gil"]
  var people = seniors.map(id => (id[..], random_senior(edit rng)))
    + juniors.map(id => (id, overlapping_junior(edit rng)))
  joining.shuffle(edit people)
  var club = new_club(people)

  people_needed = Headcount([1, 2, 2, 3, 3][rng.below(5)])
  duty = Duty { ..random_duty(edit rng), skills: [], people_needed }
  club.add_duty("0", duty, seniors[rng.below(2)..])
  recent = in_days(-60).through(today).filter(on => duty.schedule.occurrence_on(on) is not none)
  favorite = 1 + rng.below(2)
  for id in juniors {
    leaver = seniors.get(if rng.below(2) == 0 { favorite } else { rng.below(4) })
    {
      club.agree_handover("0", id, leaver, today)
      if rng.below(3) == 0 and recent.first() is some(on) {
        club.confirm_practice("0", id, Practice { step: :watch, on, confirmed_by: "cy" }, today)
      }
    } catch _ {}
  }

  club
}

// Each of those who know its one duty has an agreed successor. Their exams make some of them late,
// and bookings make some early.
pub fn staggered_club(seed: u64) -> Club {
  var rng = random.new(seed)
  var club = new_club(List.filled_by(names.size, i => {
    if i < 3 { return (names[i], random_senior(edit rng)) }
    exams: List<Period> = [Period { from: today, through: in_days(rng.below(250)) }]
    (names[i], Profile { leaves_on: in_days(700), duty_limit: 1, exams })
  }))

  people_needed = Headcount(2 + rng.below(2))
  duty = Duty { ..random_duty(edit rng), skills: [], people_needed }
  club.add_duty("0", duty, names[..people_needed].map(id => "{id}"))
  for i in 0..people_needed { club.agree_handover("0", names[3 + i], names[i], today) }
  book_some(edit club, seed)
  club
}

// Mixes of those. A test that calls one runs once for each kind in it.

fn quiet_or_busy_club(seed: u64) -> Club {
  if each(true, false) { random_club(seed) } else { busier_club(seed) }
}

pub fn club_with_handovers(seed: u64) -> Club {
  var club = match each(0..4) {
    0 => quiet_or_busy_club(seed)
    1 => relay_club(seed)
    2 => overlapping_club(seed)
    else => corrected_club(seed)
  }

  if each(false, true) { book_some(edit club, seed) }
  club
}

pub fn any_club(seed: u64) -> Club {
  if each(true, false) { club_with_handovers(seed) } else { stretched_club(seed, 4) }
}

// What the clubs reach.

test "the random clubs reach every timing, risk and obstacle" {
  var seen = Set<Text>()
  for seed in 0..300 {
    planned = plan.make(random_club(u64(seed)), today, until)
    for handover in planned.handovers { seen.add("{handover.standing} {handover.timing}") }
    for flag in planned.flags {
      seen.add(flag.risk.name)
      for place in flag.unfilled { seen.add(place.obstacle.name) }
    }
  }

  // A proposal is never stalled, so there are five kinds of handover.
  expect seen.size == 5 + 4 + 5
}

test "the busier clubs reach every state of a handover" {
  var seen = Set<Text>()
  for seed in 0..300 {
    for _, member in busier_club(u64(seed)).members {
      for _, handover in member.handovers {
        seen.add("{handover.status()} {handover.practice.is_empty()}")
      }
    }
  }

  // One that's open or called off may have practice or not.
  expect seen.size == 2 + 2 + 1
}

test "the corrected clubs reopen and call off done handovers, and unqualify leavers" {
  var seen = Set<Text>()
  for seed in 0..1_000 {
    (busy, club) = (busier_club(u64(seed)), corrected_club(u64(seed)))
    for id, member in club.members {
      for duty_id, handover in member.handovers {
        if busy.members[id].is_qualified(duty_id) { seen.add(handover.status().name) }
        leaver = club.members[handover.replaces else continue]
        if handover.is_open() and not leaver.is_qualified(duty_id) {
          seen.add("unqualified_leaver")
        }
      }
    }
  }

  expect seen.keys().sorted().join(" ") == "called_off done open unqualified_leaver"
}

test "the relay clubs reach each way that a successor teaches, or has nobody to follow them" {
  var seen = Set<Text>()
  for seed in 0..1_000 {
    club = relay_club(u64(seed))
    planned = plan.make(club, today, until)
    for handover in planned.handovers {
      if not handover.has_qualified_teachers(club) { seen.add(handover.standing.name) }
    }

    for flag in planned.flags {
      for place in flag.unfilled {
        if not club.members[place.holder else continue].is_qualified(flag.duty_id) {
          seen.add(place.obstacle.name)
        }
      }
    }
  }

  // Someone teaches a successor, so the obstacle is never that nobody can.
  expect seen.keys().sorted().join(" ")
    == "agreed no_common_days no_successor proposed successors_taken too_few_chances"
}
