// Puts dates on a club's handovers.
import time { Date }
import /src/club { Club }
import /src/duty { DutyId }
import /src/handover { Step }
import /src/member { MemberId }
import ./calendar { Calendar, Chance, Learner }
import ./soundness

pub data Session { step: Step, on: Date, teacher: MemberId }

pub type Timing =
  | on_time  // It takes the last chances before the person being replaced leaves.
  | late     // That can't be done, or the place is already empty, so it takes the first chances.
  | stalled  // The practice that's left doesn't fit at all, so it has no sessions.

pub data DatedHandover {
  duty_id: DutyId,
  successor_id: MemberId,
  replaces: MemberId?,
  timing: Timing,
  sessions: List<Session>,
}

pub data Plan { handovers: List<DatedHandover> }

pub fn make(club: Club, today: Date) -> Plan {
  claim soundness.is_sound(club, today, result.handovers)

  calendar = Calendar(club, today)
  handovers = club.duties.keys().flat_map(id => DutyPlanner(club, calendar, id).agreed_handovers())
  if not soundness.is_sound(club, today, handovers) { panic("a plan broke a rule") }
  Plan { handovers }
}

type DutyPlanner {
  club: read Club,
  calendar: read Calendar,
  duty_id: DutyId,
  chances: List<Chance>,
}

fn DutyPlanner.new(club: Club, calendar: Calendar, duty_id: Str) -> DutyPlanner {
  DutyPlanner { club, calendar, duty_id, chances: calendar.chances(club, duty_id) }
}

fn DutyPlanner.agreed_handovers(self) -> List<DatedHandover> {
  @club.members.filter_map((id, member) => {
    handover = try member.handovers.get(@duty_id)
    if handover.is_open() { @put_dates(id, handover.replaces) } else { none }
  })
}

fn DutyPlanner.put_dates(self, successor_id: Str, replaces: MemberId?) -> DatedHandover {
  learner = Learner(@club, @duty_id, successor_id)
  (timing, days) = @choose_days(learner, replaces)
  var sessions = List<Session>()
  for i, on in days {
    sessions.push(Session { step: learner.steps[i], on, teacher: @teacher(on, replaces) })
  }

  DatedHandover { duty_id: @duty_id, successor_id, replaces, timing, sessions }
}

fn DutyPlanner.choose_days(self, learner: Learner, replaces: MemberId?) -> (Timing, List<Date>) {
  if replaces is some(id)
      and @calendar.last_days(@chances, learner, @club.last_day(id)) is some(days) {
    return (:on_time, days)
  }

  if @calendar.first_days(@chances, learner) is some(days) { (:late, days) } else { (:stalled, []) }
}

// The person being replaced teaches if they're free.
fn DutyPlanner.teacher(self, on: Date, replaces: MemberId?) -> MemberId {
  if replaces is some(id) and @club.members[id].can_teach(@duty_id, on) { return id }
  for id, member in @club.members {
    if member.can_teach(@duty_id, on) { return id }
  }

  panic("every chance has a teacher")
}
