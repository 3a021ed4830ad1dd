// A club's plan of handovers. It's worked out on each request, so it's never out of date.
import json { Json }
import time { Date }
import server/http { Request, SignedIn }
import server/verbs { Verbs }
import /src/access
import /src/club { Club }
import /src/handover { Step }
import /src/planning/dating { DatedHandover, Standing, Timing }
import /src/planning/flags { Flag, Risk }
import /src/planning/forecast { Cover, urgency }
import /src/planning/places { Obstacle }
import /src/planning/plan
import /src/state { database }
import ./names { duty_name, DutyName, Named, person }

pub fn add_routes(edit router: http.Router<Text>) {
  // The largest club's plan takes up to a few seconds.
  router.with(http.Options { cpu: 10s }, group => group.read("GET /clubs/:club_id/plan", show_plan))
}

data PlannedSession { step: Step, on: Date, teacher: Named }

data PlannedHandover {
  duty: DutyName,
  successor: Named,
  replaces: Named?,
  standing: Standing,
  timing: Timing,
  booked: Bool,
  sessions: List<PlannedSession>,
}

PlannedHandover is Json { writes_null = true }

fn planned_handover(club: Club, handover: DatedHandover) -> PlannedHandover {
  PlannedHandover {
    duty: duty_name(club, handover.duty_id),
    successor: person(club, handover.successor_id),
    replaces: handover.replaces.map(id => person(club, id)),
    standing: handover.standing,
    timing: handover.timing,
    booked: handover.is_booked,
    sessions: handover.sessions.map(session => {
      PlannedSession { step: session.step, on: session.on, teacher: person(club, session.teacher) }
    }),
  }
}

data UnfilledView { leaver: Named?, reason: Obstacle }
UnfilledView is Json { writes_null = true }

data FlagView {
  duty: DutyName,
  risk: Risk,
  covered_through: Date?,
  known_through: Date?,
  known_through_if_planned: Date?,
  unfilled: List<UnfilledView>,
}

FlagView is Json { writes_null = true }

fn flag_view(club: Club, flag: Flag) -> FlagView {
  FlagView {
    duty: duty_name(club, flag.duty_id),
    risk: flag.risk,
    covered_through: flag.cover.covered_through,
    known_through: flag.cover.known_through,
    known_through_if_planned: flag.known_through_if_planned,
    unfilled: flag.unfilled.map(place => {
      UnfilledView { leaver: place.holder.map(id => person(club, id)), reason: place.obstacle }
    }),
  }
}

type Days = Int where 0 <= it <= 3_653
data Horizon is http.Query { days: Days = 365 }

data PlanView is Json {
  today: Date,
  until: Date,
  handovers: List<PlannedHandover>,
  flags: List<FlagView>,
}

fn show_plan(caller: SignedIn<Text>, request: Request, club_id: Str, horizon: Horizon) -> PlanView {
  today = time.date(Clock.now())
  until = today.plus_days(horizon.days) else panic("the clock is before the year 9989")
  database.read(request, state => {
    plan_view(access.club_for(state, caller, club_id), today, until)
  })
}

fn plan_view(club: Club, today: Date, until: Date) -> PlanView {
  // No warning is dropped or softened on its way to the reply.
  claim every duty_id, _ in club.duties {
    forecast.stays_covered(club, duty_id, today, until)
      or result.flags.any(flag => flag.duty.id == duty_id)
  }

  claim if plan.make(club, today, until) returns made {
    every flag in result.flags {
      Cover { covered_through: flag.covered_through, known_through: flag.known_through }.is_exact(
        club, flag.duty.id, today,
      ) and flag.risk.warns_enough(club, flag.duty.id, made.handovers, today, until)
    }
  }

  planned = plan.make(club, today, until)
  var handovers = planned.handovers.map(handover => planned_handover(club, handover))
  handovers.sort_by(handover => urgency(handover.sessions.first()?.on))
  var raised = planned.flags.map(flag => flag_view(club, flag))
  raised.sort_by(flag => (Int(flag.risk), urgency(flag.known_through)))
  PlanView { today, until, handovers, flags: raised }
}
