// A slow, day-by-day reading of the spec, which random_plans.tests compares plans with. It uses
// none of the planner's functions, so that a mistake in one isn't made here too.
import time { Date }
import /src/club { Club }
import /src/member { Member }
import /src/profile { Profile }
import ./dating { DatedHandover, Timing }
import ./places { Obstacle }
import ./plan { Plan }
import ./random_clubs { in_days, today, until }

// The day after the plan's last.
pub const afterward = until.plus_days(1) else panic("it's in range")

// Who can teach, and on which days a handover falls.

pub fn is_free(profile: Profile, day: Date) -> Bool {
  day <= profile.leaves_on and profile.exams.all(exam => day < exam.from or day > exam.through)
}

fn has_qualified_teacher(club: Club, duty_id: Str, day: Date) -> Bool {
  club.members.any((_, it) => {
    it.is_qualified(duty_id)
      and is_free(it.profile, day)
      and it.handovers.get(duty_id)?.practice.any(practice => practice.on >= day) != true
  })
}

// Each of them, with the day of their last session.
pub type Successors = List<(Text, Date)>

pub fn successors_in(handovers: [DatedHandover], duty_id: Str) -> Successors {
  handovers
    .filter(it => it.duty_id == duty_id)
    .filter_map(it => (it.successor_id, (try it.sessions.last()).on))
}

fn has_teacher(club: Club, duty_id: Str, successors: Successors, day: Date) -> Bool {
  has_qualified_teacher(club, duty_id, day)
    or successors.any(((id, last)) => last < day and is_free(club.members[id].profile, day))
}

// For each occurrence that the member could still use by the deadline, the days that would do.
fn days_with(
  successors: Successors,
  club: Club,
  duty_id: Str,
  id: Str,
  deadline: Date,
) -> List<List<Date>> {
  schedule = club.duties[duty_id].schedule
  practiced = club.members[id].handovers.get(duty_id)?.practice.last()?.on
  used = if practiced is some(day) { schedule.occurrence_on(day) } else { none }
  var days = Map<Int, List<Date>>()
  for day in today.through(deadline) {
    occurrence = schedule.occurrence_on(day) else continue
    is_taught = has_teacher(club, duty_id, successors, day)
    if is_taught and is_free(club.members[id].profile, day) and occurrence != used {
      days.get_or_insert(occurrence, []).push(day)
    }
  }

  days.values()
}

pub fn sessions_needed(club: Club, duty_id: Str, id: Str) -> Int {
  required = club.members[id].handovers.get(duty_id)?.required else club.duties[duty_id].practice
  required.watches
    + required.performs
    - (club.members[id].handovers.get(duty_id)?.practice.size else 0)
}

fn best_days(
  successors: Successors,
  club: Club,
  duty_id: Str,
  id: Str,
  replaces: Text?,
) -> (Timing, List<Date>) {
  needed = sessions_needed(club, duty_id, id)
  deadline = replaces.map(leaver => club.last_day(leaver)) else in_days(-1)
  in_time = days_with(successors, club, duty_id, id, deadline)
  ever = days_with(successors, club, duty_id, id, club.last_day(id))
  if in_time.size >= needed {
    (:on_time, in_time.last_items(needed).map(days => days[days.size - 1]))
  } else if ever.size >= needed {
    (:late, ever.first_items(needed).map(days => days[0]))
  } else {
    (:stalled, [])
  }
}

// A handover keeps its booked days, as long as none of them has passed.
pub fn planned_days(
  successors: Successors,
  club: Club,
  duty_id: Str,
  id: Str,
  replaces: Text?,
) -> (Timing, List<Date>) {
  if club.booking(duty_id, id) is some(it) and not it.is_lapsed and it.sessions[0].on >= today {
    days = it.sessions.map(session => session.on)
    ends_in_time = replaces is some(leaver) and days[days.size - 1] <= club.last_day(leaver)
    return (if ends_in_time { :on_time } else { :late }, days)
  }

  best_days(successors, club, duty_id, id, replaces)
}

// The agreed successors whose practice fits with qualified teachers alone.
fn agreed_teachers(club: Club, duty_id: Str) -> Successors {
  club.members.filter_map((id, member) => {
    agreed = try member.handovers.get(duty_id)
    if not agreed.is_open() { return none }
    (id, try planned_days([], club, duty_id, id, agreed.replaces).1.last())
  })
}

// They teach only someone whose own practice doesn't.
pub fn successors_to_teach(club: Club, duty_id: Str, id: Str) -> Successors {
  if best_days([], club, duty_id, id, none).0 is :stalled {
    agreed_teachers(club, duty_id)
  } else {
    []
  }
}

pub fn usable_days(club: Club, duty_id: Str, id: Str, deadline: Date) -> List<List<Date>> {
  days_with(successors_to_teach(club, duty_id, id), club, duty_id, id, deadline)
}

// Who could take a place, and whether it can wait.

// The last days of those whose leaving makes the duty short.
pub fn deadlines(club: Club, duty_id: Str) -> List<Date> {
  last_days = club.members_who(it => it.is_qualified(duty_id)).map(id => club.last_day(id))
  copy last_days.sorted().last_items(club.duties[duty_id].people_needed)
}

pub fn could_learn(club: Club, duty_id: Str, member: Member) -> Bool {
  member.assigned.size < member.profile.duty_limit
    and not member.is_qualified(duty_id)
    and member.handovers.get(duty_id)?.status() != :open
    and club.duties[duty_id].skills.all(skill => member.profile.skills.has(skill))
}

// Those who outstay the deadline, and could do all of their practice from `start` to then.
pub fn with_time_from(club: Club, duty_id: Str, start: Date, deadline: Date) -> List<Text> {
  club.members.keys().filter(id => {
    could_learn(club, duty_id, club.members[id])
      and club.last_day(id) > deadline
      and usable_days(club, duty_id, id, deadline).count(days => days.any(day => day >= start))
        >= sessions_needed(club, duty_id, id)
  })
}

// Someone who has room could do all of the practice for each of its places after the plan's last
// day.
pub fn can_be_left(club: Club, duty_id: Str) -> Bool {
  deadlines(club, duty_id).all(deadline => {
    not with_time_from(club, duty_id, afterward, deadline).is_empty()
      or club.members.any((_, member) => member.handovers.get(duty_id)?.is_open() == true)
  })
}

// The duty and the deadline of each place that the plan says nothing of.
pub fn unmentioned_places(club: Club, planned: Plan) -> List<(Text, Date)> {
  var places = List<(Text, Date)>()
  for duty_id, _ in club.duties {
    for deadline in deadlines(club, duty_id) { places.push((duty_id, deadline)) }
  }

  mentioned = planned.handovers.map(it => (it.duty_id, it.replaces))
    + planned.flags.flat_map(flag => flag.unfilled.map(place => (flag.duty_id, place.holder)))
  for (duty_id, holder) in mentioned {
    place = (duty_id, club.last_day(holder else continue))
    _ = places.remove(places.find(place) else panic("a plan is only about a duty's places"))
  }

  places
}

// The most places that can each have one of their candidates, if nobody takes two.
pub fn most_filled(candidates: [List<Text>], taken: [Text]) -> Int {
  first = candidates.first() else return 0
  var most = most_filled(candidates[1..], taken)
  for id in first {
    if not taken.has(id) {
      most = max(most, 1 + most_filled(candidates[1..], taken + [id]))
    }
  }

  most
}

// The soonest that anyone who outstays the deadline could finish, whatever their room.
fn soonest_finish(club: Club, duty_id: Str, deadline: Date) -> Date? {
  club.members
    .filter_map((id, member) => {
      has_skills = club.duties[duty_id].skills.all(skill => member.profile.skills.has(skill))
      if member.is_qualified(duty_id) or not has_skills or club.last_day(id) <= deadline {
        return none
      }

      best_days(successors_to_teach(club, duty_id, id), club, duty_id, id, none).1.last()
    })
    .min()
}

// Those who are planned to replace someone who leaves then, or who could do so in time, or as soon
// as anyone.
pub fn standing_in(club: Club, planned: Plan, duty_id: Str, deadline: Date) -> List<Text> {
  in_time = max(deadline, soonest_finish(club, duty_id, deadline) else in_days(9_999))
  planned.handovers.filter_map(it => {
    last = try it.sessions.last()
    is_theirs = it.replaces.map(id => club.last_day(id)) == deadline
    is_spare = last.on <= in_time and club.last_day(it.successor_id) > deadline
    if it.duty_id == duty_id and (is_theirs or is_spare) { it.successor_id } else { none }
  })
}

// What a flag should say.

// Whether someone who is always free, and begins on `start`, could do all of the practice.
pub fn newcomer_has_time(club: Club, duty_id: Str, successors: Successors, start: Date) -> Bool {
  duty = club.duties[duty_id]
  taught = start.through(in_days(16 * 45)).filter_map(day => {
    if has_teacher(club, duty_id, successors, day) {
      duty.schedule.occurrence_on(day)
    } else {
      none
    }
  })

  Set.of(taught).size >= duty.practice.watches + duty.practice.performs
}

// The last day of the agreed successor with whom the duty would run out, given these handovers.
pub fn runs_out_with_agreed(club: Club, duty_id: Str, handovers: [DatedHandover]) -> Date? {
  successors = successors_in(handovers, duty_id)
  if newcomer_has_time(club, duty_id, successors, afterward) { return none }
  agreed = successors_in(handovers.filter(it => it.standing is :agreed), duty_id)
  last_day = try agreed.map(((id, _)) => club.last_day(id)).max()
  is_last = deadlines(club, duty_id).all(day => day < last_day)
    and successors.all(((id, _)) => club.last_day(id) <= last_day)
  if is_last { last_day } else { none }
}

// Whether too few would be capable on some day from today through `last_day`.
pub fn goes_short_by(club: Club, duty_id: Str, successors: Successors, last_day: Date) -> Bool {
  today.through(last_day).any(day => {
    qualified =
      club.members.count((_, it) => it.is_qualified(duty_id) and day <= it.profile.leaves_on)
    ready = successors.count(((id, last)) => last < day <= club.last_day(id))
    qualified + ready < club.duties[duty_id].people_needed
  })
}

pub fn is_true_of(obstacle: Obstacle, club: Club, duty_id: Str, holder: Text?) -> Bool {
  duty = club.duties[duty_id]
  teachers = club.members_who(it => it.is_qualified(duty_id) and it.profile.leaves_on >= today)
  successors = club.members_who(it => {
    not it.is_qualified(duty_id)
      and duty.skills.all(skill => it.profile.skills.has(skill))
      and it.profile.leaves_on > (holder.map(id => club.last_day(id)) else in_days(-1))
  })

  someone_has_time = successors.any(id => {
    usable_days(club, duty_id, id, club.last_day(id)).size >= sessions_needed(club, duty_id, id)
  })

  match obstacle {
    :nobody_to_teach => teachers.is_empty()
    :too_few_chances => not newcomer_has_time(club, duty_id, agreed_teachers(club, duty_id), today)
    :no_successor => successors.is_empty()
    :no_common_days => not successors.is_empty() and not someone_has_time
    :successors_taken => someone_has_time
  }
}
