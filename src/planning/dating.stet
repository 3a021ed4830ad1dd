// Puts dates on one duty's handovers.
import time { Date }
import /src/club { Club }
import /src/duty { DutyId }
import /src/handover { Step }
import /src/member { MemberId }
import ./calendar { Calendar, Chance, Learner, Teacher }

pub data Session { step: Step, on: Date, teacher: MemberId }

pub type Timing =
  | on_time  // It takes the last chances before the person being replaced leaves.
  | late     // That can't be done, or the place is already empty, so it takes the first chances.
  | stalled  // The practice that's left doesn't fit at all, so it has no sessions.

pub type Standing = agreed | proposed

pub data DatedHandover {
  duty_id: DutyId,
  successor_id: MemberId,
  replaces: MemberId?,
  standing: Standing,
  timing: Timing,
  sessions: List<Session>,
}

// Everyone who is qualified for the duty, or will be if these handovers are done.
pub fn teachers(club: Club, duty_id: Str, handovers: [DatedHandover]) -> List<Teacher> {
  qualified = club.members.filter_map((id, member) => {
    if not member.is_qualified(duty_id) { return none }
    Teacher { id, last_session: member.finished_on(duty_id) }
  })

  qualified + handovers.filter_map(handover => {
    if handover.duty_id != duty_id { return none }
    Teacher { id: handover.successor_id, last_session: (try handover.sessions.last()).on }
  })
}

pub type DutyPlanner {
  pub club: read Club,
  pub duty_id: DutyId,
  calendar: read Calendar,
  chances: List<Chance>,
}

pub fn DutyPlanner.new(club: Club, calendar: Calendar, duty_id: Str) -> DutyPlanner {
  chances = calendar.chances(club.duties[duty_id].schedule, teachers(club, duty_id, []))
  DutyPlanner { club, calendar, duty_id, chances }
}

pub fn DutyPlanner.agreed_handovers(self) -> List<DatedHandover> {
  @club.members.filter_map((id, member) => {
    handover = try member.handovers.get(@duty_id)
    if handover.is_open() { @put_dates(id, handover.replaces, :agreed) } else { none }
  })
}

pub fn DutyPlanner.put_dates(
  self,
  successor_id: Str,
  replaces: MemberId?,
  standing: Standing,
) -> DatedHandover {
  learner = Learner(@club, @duty_id, successor_id)
  (timing, days) = @choose_days(learner, replaces)
  var sessions = List<Session>()
  for i, on in days {
    sessions.push(Session { step: learner.steps[i], on, teacher: @teacher(on, replaces) })
  }

  DatedHandover { duty_id: @duty_id, successor_id, replaces, standing, timing, sessions }
}

fn DutyPlanner.choose_days(self, learner: Learner, replaces: MemberId?) -> (Timing, List<Date>) {
  if replaces is some(id) and @last_days(learner, @club.last_day(id)) is some(days) {
    return (:on_time, days)
  }

  if @first_days(learner) is some(days) { (:late, days) } else { (:stalled, []) }
}

pub fn DutyPlanner.first_days(self, learner: Learner) -> List<Date>? {
  @calendar.first_days(@chances, learner)
}

pub fn DutyPlanner.last_days(self, learner: Learner, deadline: Date) -> List<Date>? {
  @calendar.last_days(@chances, learner, deadline)
}

// Whether a newcomer who is always free could do all of the practice on days that are wanted.
pub fn DutyPlanner.has_enough_chances(self, is_wanted: fn(Date) -> Bool) -> Bool {
  var occurrences =
    @chances.filter_map(chance => if is_wanted(chance.on) { chance.occurrence } else { none })
  occurrences.dedup()
  occurrences.size >= @club.duties[@duty_id].practice.total()
}

// The person being replaced teaches if they're free.
fn DutyPlanner.teacher(self, on: Date, replaces: MemberId?) -> MemberId {
  if replaces is some(id) and @club.members[id].can_teach(@duty_id, on) { return id }
  for id, member in @club.members {
    if member.can_teach(@duty_id, on) { return id }
  }

  panic("every chance has a teacher")
}
