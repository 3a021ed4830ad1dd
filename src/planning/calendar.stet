// Finds the days on which a successor can practice a duty.
import time { Date }
import /src/club { Club }
import /src/duty { Duty }
import /src/handover { Handover, Step }
import /src/member { MemberId }
import /src/profile { Profile }
import /src/schedule { Schedule }

// Who is free on each day, from today until the last member leaves. Days are counted from today.
pub type Calendar { pub readonly today: Date, pub readonly free: Map<MemberId, List<Bool>> }

spec fn Calendar.is_free(self, id: Str, day: Date) -> Bool {
  @free.get(id)?.get(time.days_between(@today, day)) == true
}

// Whoever it has down as free is here, and out of exams.
pub spec fn Calendar.is_true_of(self, club: Club) -> Bool {
  every id: Text {
    every day: Date {
      if @is_free(id, day) { club.members.get(id)?.profile.is_free(day) == true }
    }
  }
}

pub fn Calendar.new(club: Club, today: Date) -> Calendar {
  claim result.is_true_of(club)

  var free = Map<MemberId, List<Bool>>()
  for id, member in club.members { free[id] = free_days(member.profile, today) }
  Calendar { today, free }
}

// The list ends on the member's last day.
fn free_days(profile: Profile, today: Date) -> List<Bool> {
  claim every day: Date {
    if result.get(time.days_between(today, day)) == true { profile.is_free(day) }
  }

  var is_free = List.filled(max(time.days_between(today, profile.leaves_on) + 1, 0), true)
  for exam in profile.exams {
    first = max(time.days_between(today, exam.from), 0)
    end = min(time.days_between(today, exam.through) + 1, is_free.size)
    for day in first..end { is_free[day] = false }
  }

  is_free
}

// Someone who can teach a duty. A successor can from the day after their last session.
pub data Teacher { id: MemberId, last_session: Date? }

pub fn Teacher.is_ready_on(self, day: Date) -> Bool { day > (@last_session else return true) }

pub spec fn Calendar.has_teacher(self, teachers: [Teacher], day: Date) -> Bool {
  any teacher in teachers {
    @is_free(teacher.id, day) and not (teacher.last_session is some(last) and day <= last)
  }
}

// Whether any of them can teach on each day.
fn Calendar.teaching_days(self, teachers: [Teacher]) -> List<Bool> {
  claim every day: Date {
    if result.get(time.days_between(@today, day)) == true { @has_teacher(teachers, day) }
  }

  var can_teach = List<Bool>()
  for Teacher { id, last_session } in teachers {
    first = if last_session is some(last) { time.days_between(@today, last) + 1 } else { 0 }
    can_teach.grow_to(@free[id].size, false)
    for day, is_free in @free[id] {
      if is_free and day >= first { can_teach[day] = true }
    }
  }

  can_teach
}

// A day on which the duty can be done, and someone is free to teach it.
pub data Chance { on: Date, days_from_today: Int, occurrence: Int }

fn Calendar.chance_on(self, schedule: Schedule, days_from_today: Int) -> Chance? {
  on = @today.plus_days(days_from_today) else panic("it's no later than someone's last day")
  Chance { on, days_from_today, occurrence: try schedule.occurrence_on(on) }
}

pub fn Calendar.chances(self, schedule: Schedule, teachers: [Teacher]) -> List<Chance> {
  var chances = List<Chance>()
  for day, has_teacher in @teaching_days(teachers) {
    if has_teacher and @chance_on(schedule, day) is some(chance) { chances.push(chance) }
  }

  chances
}

// There's one day for each of the duty's steps, and each is in a later occurrence than the last.
pub spec fn is_full_practice(duty: Duty, days: [Date]) -> Bool {
  days.size == duty.practice.watches + duty.practice.performs and are_in_turn(duty.schedule, days)
}

spec fn are_in_turn(schedule: Schedule, days: [Date]) -> Bool {
  every i, day in days {
    schedule.occurrence_on(day) is some(occurrence)
      and (i == 0
        or (schedule.occurrence_on(days[i - 1]) is some(earlier) and earlier < occurrence))
  }
}

pub spec fn Calendar.can_teach_newcomer(
  self,
  duty: Duty,
  teachers: [Teacher],
  until: Date,
) -> Bool {
  any days: List<Date> { @can_teach_on(days, duty, teachers, until) }
}

spec fn Calendar.can_teach_on(
  self,
  days: [Date],
  duty: Duty,
  teachers: [Teacher],
  until: Date,
) -> Bool {
  is_full_practice(duty, days) and every day in days { day > until and @has_teacher(teachers, day) }
}

proof fn these_days_will_do(
  days: List<Date>,
  calendar: Calendar,
  duty: Duty,
  teachers: [Teacher],
  until: Date,
) {
  require calendar.can_teach_on(days, duty, teachers, until)
  claim calendar.can_teach_newcomer(duty, teachers, until)
}

// Whether a newcomer who is always free, and begins after `until`, couldn't finish their practice.
// Every plan asks this of many duties, so it looks no further ahead than it has to.
pub fn Calendar.is_running_out(self, duty: Duty, teachers: [Teacher], until: Date) -> Bool {
  claim result or @can_teach_newcomer(duty, teachers, until)

  can_teach = @teaching_days(teachers)
  var days = List<Date>(), next = 0
  for day in max(time.days_between(@today, until) + 1, 0)..can_teach.size {
    invariant are_in_turn(duty.schedule, days)
    invariant every on in days { on > until and @has_teacher(teachers, on) }
    invariant if days.last() is some(last) { duty.schedule.occurrence_on(last) == next - 1 }

    if not can_teach[day] { continue }
    chance = @chance_on(duty.schedule, day) else continue
    if chance.occurrence < next { continue }
    days.push(chance.on)
    if days.size == duty.practice.total() {
      proof these_days_will_do(days, self, duty, teachers, until)
      return false
    }

    next = chance.occurrence + 1
  }

  true
}

// The practice that one member still needs for one duty.
pub data Learner { id: MemberId, steps: List<Step>, first_occurrence: Int }

pub fn Learner.new(club: Club, duty_id: Str, id: Str) -> Learner {
  duty = club.duties[duty_id]
  handover = club.members[id].handovers.get(duty_id) else Handover(duty.practice)
  Learner {
    id,
    steps: handover.steps_left(),
    first_occurrence: handover.next_occurrence(duty.schedule),
  }
}

// The soonest day for each of the learner's steps, or none if they don't all fit.
pub fn Calendar.first_days(self, chances: [Chance], learner: Learner) -> List<Date>? {
  is_free = @free[learner.id]
  var days = List<Date>(), next = learner.first_occurrence
  for chance in chances {
    if chance.occurrence < next or is_free.get(chance.days_from_today) != true { continue }
    days.push(chance.on)
    if days.size == learner.steps.size { return days }
    next = chance.occurrence + 1
  }

  none
}

// The latest day for each of the learner's steps, or none if they don't all fit by the deadline.
pub fn Calendar.last_days(
  self,
  chances: [Chance],
  learner: Learner,
  deadline: Date,
) -> List<Date>? {
  is_free = @free[learner.id]
  var days = List<Date>(), taken: Int? = none
  for chance in reverse chances[..chances.partition_point(chance => chance.on <= deadline)] {
    if chance.occurrence < learner.first_occurrence { break }
    if chance.occurrence == taken or is_free.get(chance.days_from_today) != true { continue }
    days.push(chance.on)
    if days.size == learner.steps.size { return days.reversed() }
    taken = chance.occurrence
  }

  none
}
