// A club's forecast, its plan and each member's agenda. They're worked out on each request, so
// they're never out of date.
import json { Json }
import time { Date }
import server/http { Request, SignedIn }
import server/verbs { Verbs }
import /src/access
import /src/booking { BookingStatus }
import /src/club { Club }
import /src/handover { Step }
import /src/member { MemberId }
import /src/planning/dating { DatedHandover, Standing, Timing }
import /src/planning/flags { Flag, Risk }
import /src/planning/forecast { Cover }
import /src/planning/places { Obstacle }
import /src/planning/plan
import /src/state { database }

pub fn add_routes(edit router: http.Router<Text>) {
  router.read("GET /clubs/:club_id/forecast", show_forecast)
  router.read("GET /clubs/:club_id/agenda", show_agenda)

  // The largest club's plan takes up to a few seconds.
  router.with(http.Options { cpu: 10s }, group => group.read("GET /clubs/:club_id/plan", show_plan))
}

data Named { id: Text, name: Text }

fn person(club: Club, id: MemberId) -> Named { Named { id, name: club.members[id].name } }

data DutyForecast {
  id: Text,
  name: Text,
  people_needed: Int,
  capable: List<Named>,
  covered_through: Date?,
  known_through: Date?,
}

DutyForecast is Json { writes_null = true }

// A system can be maintained until the first of its duties is lost.
data SystemForecast { id: Text, name: Text, known_through: Date?, duties: List<DutyForecast> }
SystemForecast is Json { writes_null = true }

data Forecast is Json { today: Date, systems: List<SystemForecast> }

fn show_forecast(caller: SignedIn<Text>, request: Request, club_id: Str) -> Forecast {
  today = time.date(Clock.now())
  database.read(request, state => {
    forecast_view(access.club_for(state, caller, club_id), today)
  })
}

fn forecast_view(club: Club, today: Date) -> Forecast {
  claim every system in result.systems { system.is_exact(club, today) }
  claim every _, duty in club.duties { result.systems.any(system => system.id == duty.system_id) }

  var systems = club.systems.filter_map((id, _) => system_forecast(club, id, today))
  systems.sort_by(system => urgency(system.known_through))
  Forecast { today, systems }
}

// It's known on just those days when someone can do each of its duties, which are all listed.
spec fn SystemForecast.is_exact(self, club: Club, today: Date) -> Bool {
  (every day: Date {
    if day >= today {
      (@known_through is some(last) and day <= last) == is_maintained(club, @id, day)
    }
  })
    and (every listed in @duties { listed.is_exact(club, today) })
    and every id, duty in club.duties {
      if duty.system_id == @id { @duties.any(listed => listed.id == id) }
    }
}

spec fn is_maintained(club: Club, system_id: Str, day: Date) -> Bool {
  every id, duty in club.duties {
    if duty.system_id == system_id { forecast.capable_on(club, id, day) >= 1 }
  }
}

spec fn DutyForecast.is_exact(self, club: Club, today: Date) -> Bool {
  Cover { covered_through: @covered_through, known_through: @known_through }.is_exact(
    club, @id, today,
  )
}

// Returns none for a system with no duties, which has nothing to lose.
fn system_forecast(club: Club, system_id: Str, today: Date) -> SystemForecast? {
  claim if result is some(system) {
    system.id == system_id and system.is_exact(club, today)
  } else {
    every _, duty in club.duties { duty.system_id != system_id }
  }

  var duties = club.duties.filter_map((id, duty) => {
    if duty.system_id == system_id { duty_forecast(club, id, today) } else { none }
  })

  duties.sort_by(duty => urgency(duty.known_through))
  known_through = (try duties.first()).known_through

  // The list has just this system's duties, and none of them is lost before the first.
  prove every listed in duties {
    listed.is_exact(club, today) and club.duties.get(listed.id)?.system_id == system_id
  }

  prove every id, duty in club.duties {
    if duty.system_id == system_id { duties.any(listed => listed.id == id) }
  }

  prove every listed in duties { urgency(known_through) <= urgency(listed.known_through) }

  SystemForecast { id: system_id, name: club.systems[system_id].name, known_through, duties }
}

fn duty_forecast(club: Club, id: Str, today: Date) -> DutyForecast {
  claim result.id == id and result.is_exact(club, today)

  duty = club.duties[id]
  cover = forecast.cover(club, id, today)
  DutyForecast {
    id,
    name: duty.name,
    people_needed: duty.people_needed,
    capable: club.members_who(member => member.is_capable(id, today)).map(who => person(club, who)),
    covered_through: cover.covered_through,
    known_through: cover.known_through,
  }
}

// A key that sorts what has already ended first, and then what ends soonest.
fn urgency(through: Date?) -> Int { through?.day_number() else Int.min_value() }

data DutyName { id: Text, name: Text, system: Text }

fn duty_name(club: Club, id: Str) -> DutyName {
  duty = club.duties[id]
  DutyName { id, name: duty.name, system: club.systems[duty.system_id].name }
}

data SessionView { step: Step, on: Date, teacher: Named }

data HandoverView {
  duty: DutyName,
  successor: Named,
  replaces: Named?,
  standing: Standing,
  timing: Timing,
  booked: Bool,
  sessions: List<SessionView>,
}

HandoverView is Json { writes_null = true }

fn handover_view(club: Club, handover: DatedHandover) -> HandoverView {
  HandoverView {
    duty: duty_name(club, handover.duty_id),
    successor: person(club, handover.successor_id),
    replaces: handover.replaces.map(id => person(club, id)),
    standing: handover.standing,
    timing: handover.timing,
    booked: handover.is_booked,
    sessions: handover.sessions.map(session => {
      SessionView { step: session.step, on: session.on, teacher: person(club, session.teacher) }
    }),
  }
}

data UnfilledView { leaver: Named?, reason: Obstacle }
UnfilledView is Json { writes_null = true }

data FlagView {
  duty: DutyName,
  risk: Risk,
  covered_through: Date?,
  known_through: Date?,
  known_through_if_planned: Date?,
  unfilled: List<UnfilledView>,
}

FlagView is Json { writes_null = true }

fn flag_view(club: Club, flag: Flag) -> FlagView {
  FlagView {
    duty: duty_name(club, flag.duty_id),
    risk: flag.risk,
    covered_through: flag.cover.covered_through,
    known_through: flag.cover.known_through,
    known_through_if_planned: flag.known_through_if_planned,
    unfilled: flag.unfilled.map(place => {
      UnfilledView { leaver: place.holder.map(id => person(club, id)), reason: place.obstacle }
    }),
  }
}

type Days = Int where 0 <= it <= 3_653
data Horizon is http.Query { days: Days = 365 }

data PlanView is Json {
  today: Date,
  until: Date,
  handovers: List<HandoverView>,
  flags: List<FlagView>,
}

fn show_plan(caller: SignedIn<Text>, request: Request, club_id: Str, horizon: Horizon) -> PlanView {
  today = time.date(Clock.now())
  until = today.plus_days(horizon.days) else panic("the clock is before the year 9989")
  database.read(request, state => {
    plan_view(access.club_for(state, caller, club_id), today, until)
  })
}

fn plan_view(club: Club, today: Date, until: Date) -> PlanView {
  // No warning is dropped or softened on its way to the reply.
  claim every duty_id, _ in club.duties {
    forecast.stays_covered(club, duty_id, today, until)
      or result.flags.any(flag => flag.duty.id == duty_id)
  }

  claim if plan.make(club, today, until) returns made {
    every flag in result.flags {
      Cover { covered_through: flag.covered_through, known_through: flag.known_through }.is_exact(
        club, flag.duty.id, today,
      ) and flag.risk.warns_enough(club, flag.duty.id, made.handovers, today, until)
    }
  }

  planned = plan.make(club, today, until)
  var handovers = planned.handovers.map(handover => handover_view(club, handover))
  handovers.sort_by(handover => urgency(handover.sessions.first()?.on))
  var raised = planned.flags.map(flag => flag_view(club, flag))
  raised.sort_by(flag => (Int(flag.risk), urgency(flag.known_through)))
  PlanView { today, until, handovers, flags: raised }
}

data AgendaSession {
  on: Date,
  step: Step,
  status: BookingStatus,
  duty: DutyName,
  successor: Named,
  teacher: Named?,
}

AgendaSession is Json { writes_null = true }

data Agenda is Json { sessions: List<AgendaSession> }

fn show_agenda(caller: SignedIn<Text>, request: Request, club_id: Str) -> Agenda {
  today = time.date(Clock.now())
  database.read(request, state => agenda(access.club_for(state, caller, club_id), caller.id, today))
}

fn agenda(club: Club, member_id: Str, today: Date) -> Agenda {
  var sessions = List<AgendaSession>()
  for id, booking in club.bookings {
    steps = club.members[id.successor_id].handovers[id.duty_id].steps_left()
    for i, session in booking.sessions {
      if id.successor_id != member_id and session.teacher != member_id { continue }
      sessions.push(AgendaSession {
        on: session.on,
        step: steps[i],
        status: booking.status(today),
        duty: duty_name(club, id.duty_id),
        successor: person(club, id.successor_id),
        teacher: session.teacher.map(teacher_id => person(club, teacher_id)),
      })
    }
  }

  sessions.sort_by(it => (it.on, it.duty.name[..], it.successor.name[..]))
  Agenda { sessions }
}
