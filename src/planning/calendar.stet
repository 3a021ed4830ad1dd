// Finds the days on which a successor can practice a duty.
import time { Date }
import /src/club { Club }
import /src/handover { Handover, Step }
import /src/member { MemberId }
import /src/profile { Profile }

// Who is free on each day, from today until the last member leaves. Days are counted from today.
pub type Calendar { today: Date, free: Map<MemberId, List<Bool>> }

pub fn Calendar.new(club: Club, today: Date) -> Calendar {
  var free = Map<MemberId, List<Bool>>()
  for id, member in club.members { free[id] = free_days(member.profile, today) }
  Calendar { today, free }
}

// The list ends on the member's last day.
fn free_days(profile: Profile, today: Date) -> List<Bool> {
  var is_free = List.filled(max(time.days_between(today, profile.leaves_on) + 1, 0), true)
  for exam in profile.exams {
    first = max(time.days_between(today, exam.from), 0)
    end = min(time.days_between(today, exam.through) + 1, is_free.size)
    for day in first..end { is_free[day] = false }
  }

  is_free
}

// A day on which the duty can be done, and someone qualified is free to teach it.
pub data Chance { on: Date, days_from_today: Int, occurrence: Int }

pub fn Calendar.chances(self, club: Club, duty_id: Str) -> List<Chance> {
  var can_teach = List<Bool>()
  for id in club.members_who(member => member.is_qualified(duty_id)) {
    finished_on = club.members[id].finished_on(duty_id)
    first = if finished_on is some(last) { time.days_between(@today, last) + 1 } else { 0 }
    can_teach.grow_to(@free[id].size, false)
    for day, is_free in @free[id] {
      if is_free and day >= first { can_teach[day] = true }
    }
  }

  schedule = club.duties[duty_id].schedule
  var chances = List<Chance>()
  for days_from_today, has_teacher in can_teach {
    if not has_teacher { continue }
    on = @today.plus_days(days_from_today) else panic("it's no later than someone's last day")
    occurrence = schedule.occurrence_on(on) else continue
    chances.push(Chance { on, days_from_today, occurrence })
  }

  chances
}

// The practice that one member still needs for one duty.
pub data Learner { id: MemberId, steps: List<Step>, first_occurrence: Int }

pub fn Learner.new(club: Club, duty_id: Str, id: Str) -> Learner {
  duty = club.duties[duty_id]
  handover = club.members[id].handovers.get(duty_id) else Handover(duty.practice)
  Learner {
    id,
    steps: handover.steps_left(),
    first_occurrence: handover.next_occurrence(duty.schedule),
  }
}

// The soonest day for each of the learner's steps, or none if they don't all fit.
pub fn Calendar.first_days(self, chances: [Chance], learner: Learner) -> List<Date>? {
  is_free = @free[learner.id]
  var days = List<Date>(), next = learner.first_occurrence
  for chance in chances {
    if chance.occurrence < next or is_free.get(chance.days_from_today) != true { continue }
    days.push(chance.on)
    if days.size == learner.steps.size { return days }
    next = chance.occurrence + 1
  }

  none
}

// The latest day for each of the learner's steps, or none if they don't all fit by the deadline.
pub fn Calendar.last_days(
  self,
  chances: [Chance],
  learner: Learner,
  deadline: Date,
) -> List<Date>? {
  is_free = @free[learner.id]
  var days = List<Date>(), taken: Int? = none
  for chance in reverse chances[..chances.partition_point(chance => chance.on <= deadline)] {
    if chance.occurrence < learner.first_occurrence { break }
    if chance.occurrence == taken or is_free.get(chance.days_from_today) != true { continue }
    days.push(chance.on)
    if days.size == learner.steps.size { return days.reversed() }
    taken = chance.occurrence
  }

  none
}
