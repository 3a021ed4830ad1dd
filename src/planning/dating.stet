// Puts dates on one duty's handovers.
import time { Date }
import /src/club { Club }
import /src/duty { DutyId }
import /src/handover { Step }
import /src/member { MemberId }
import ./calendar { Calendar, Chance, Learner, Teacher }

pub data Session { step: Step, on: Date, teacher: MemberId }

// A booked handover keeps its own days, and is on time if they end before the leaver has gone.
pub type Timing =
  | on_time  // It takes the last chances before the person being replaced leaves.
  | late     // That can't be done, or the place is already empty, so it takes the first chances.
  | stalled  // The practice that's left doesn't fit at all, so it has no sessions.

pub type Standing = agreed | proposed

pub data DatedHandover {
  duty_id: DutyId,
  successor_id: MemberId,
  replaces: MemberId?,
  standing: Standing,
  timing: Timing,
  sessions: List<Session>,
  is_booked: Bool = false,
}

pub fn DatedHandover.has_qualified_teachers(self, club: Club) -> Bool {
  @sessions.all(session => club.members[session.teacher].is_qualified(@duty_id))
}

// Those who are qualified for the duty, and then those who will be if these handovers are done.
pub fn teachers(club: Club, duty_id: Str, handovers: [DatedHandover]) -> List<Teacher> {
  qualified = club.members.filter_map((id, member) => {
    if not member.is_qualified(duty_id) { return none }
    Teacher { id, last_session: member.finished_on(duty_id) }
  })

  qualified + handovers.filter_map(handover => {
    if handover.duty_id != duty_id { return none }
    Teacher { id: handover.successor_id, last_session: (try handover.sessions.last()).on }
  })
}

pub type DutyPlanner {
  pub club: read Club,
  pub duty_id: DutyId,
  pub calendar: read Calendar,
  qualified_chances: List<Chance>,  // Those on which someone qualified can teach.

  // These also count each agreed successor whose own practice fits with qualified teachers alone.
  all_teachers: List<Teacher>,
  chances_with_successors: List<Chance>?,  // This is none if there's no such successor.
}

pub fn DutyPlanner.new(club: Club, calendar: Calendar, duty_id: Str) -> DutyPlanner {
  schedule = club.duties[duty_id].schedule
  qualified = teachers(club, duty_id, [])
  qualified_chances = calendar.chances(schedule, qualified)
  var planner = DutyPlanner {
    club,
    calendar,
    duty_id,
    qualified_chances,
    all_teachers: qualified,
    chances_with_successors: none,
  }

  // No successor is a teacher yet, so a handover that needs one is stalled here, and adds nobody.
  planner.all_teachers = teachers(club, duty_id, planner.agreed_handovers())
  if planner.all_teachers.size > qualified.size {
    planner.chances_with_successors = calendar.chances(schedule, planner.all_teachers)
  }

  planner
}

fn DutyPlanner.all_chances(self) -> [Chance] { @chances_with_successors else @qualified_chances }

pub fn DutyPlanner.agreed_handovers(self) -> List<DatedHandover> {
  @club.members.filter_map((id, member) => {
    handover = try member.handovers.get(@duty_id)
    if handover.is_open() { @put_dates(id, handover.replaces, :agreed) } else { none }
  })
}

pub fn DutyPlanner.put_dates(
  self,
  successor_id: Str,
  replaces: MemberId?,
  standing: Standing,
) -> DatedHandover {
  if @booked_sessions(successor_id) is some(sessions) {
    is_on_time = replaces is some(id) and sessions.all(it => it.on <= @club.last_day(id))
    return DatedHandover {
      duty_id: @duty_id,
      successor_id,
      replaces,
      standing,
      timing: if is_on_time { :on_time } else { :late },
      sessions,
      is_booked: true,
    }
  }

  learner = Learner(@club, @duty_id, successor_id)
  (timing, days) = @choose_days(learner, replaces)
  var sessions = List<Session>()
  for i, on in days {
    sessions.push(Session { step: learner.steps[i], on, teacher: @teacher(on, replaces) })
  }

  DatedHandover { duty_id: @duty_id, successor_id, replaces, standing, timing, sessions }
}

// The plan doesn't count on a booking that's overdue or has lapsed.
fn DutyPlanner.booked_sessions(self, successor_id: Str) -> List<Session>? {
  booking = try @club.booking(@duty_id, successor_id)
  if booking.status(@calendar.today) is not :booked { return none }
  booking.steps(@club.members[successor_id].handovers[@duty_id]).map(it => {
    Session { step: it.step, on: it.on, teacher: it.teacher else panic("it would have lapsed") }
  })
}

fn DutyPlanner.choose_days(self, learner: Learner, replaces: MemberId?) -> (Timing, List<Date>) {
  if replaces is some(id) and @last_days(learner, @club.last_day(id)) is some(days) {
    return (:on_time, days)
  }

  if @first_days(learner) is some(days) { (:late, days) } else { (:stalled, []) }
}

// These two use a successor's teaching only for practice that doesn't fit without it.
fn DutyPlanner.first_days(self, learner: Learner) -> List<Date>? {
  // A search that fails is slow, so the wider one comes first.
  with_successors = try @calendar.first_days(@all_chances(), learner)
  @calendar.first_days(@qualified_chances, learner) else with_successors
}

pub fn DutyPlanner.last_days(self, learner: Learner, deadline: Date) -> List<Date>? {
  needs_successors = @calendar.first_days(@qualified_chances, learner) is none
  chances = if needs_successors { @all_chances() } else { @qualified_chances }
  @calendar.last_days(chances, learner, deadline)
}

// Returns none if their practice doesn't fit.
pub fn DutyPlanner.soonest_finish(self, learner: Learner) -> Date? { @first_days(learner)?.last() }

// Whether a newcomer who is always free could do all of the practice, with any of the teachers.
pub fn DutyPlanner.has_enough_chances(self) -> Bool { @are_enough(@all_chances(), _ => true) }

// Whether those who are qualified could teach them all of it after `until`, and by the deadline.
pub fn DutyPlanner.has_time_between(self, until: Date, deadline: Date) -> Bool {
  @are_enough(@qualified_chances, day => until < day <= deadline)
}

fn DutyPlanner.are_enough(self, chances: [Chance], is_wanted: fn(Date) -> Bool) -> Bool {
  var occurrences =
    chances.filter_map(chance => if is_wanted(chance.on) { chance.occurrence } else { none })
  occurrences.dedup()
  occurrences.size >= @club.duties[@duty_id].practice.total()
}

// The person being replaced teaches if they're free, and a successor only if nobody qualified is.
fn DutyPlanner.teacher(self, on: Date, replaces: MemberId?) -> MemberId {
  if replaces is some(id) and @club.members[id].can_teach(@duty_id, on) { return id }
  for it in @all_teachers {
    if it.is_ready_on(on) and @club.members[it.id].profile.is_free(on) { return it.id }
  }

  panic("every chance has a teacher")
}
