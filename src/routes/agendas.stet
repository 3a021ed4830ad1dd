// The booked sessions that a member learns or teaches in.
import json { Json }
import time { Date }
import server/http { Request, SignedIn }
import server/verbs { Verbs }
import /src/access
import /src/booking { BookingStatus }
import /src/club { Club }
import /src/handover { Step }
import /src/state { database }
import ./names { duty_name, DutyName, Named, person }

pub fn add_routes(edit router: http.Router<Text>) {
  router.read("GET /clubs/:club_id/agenda", show_agenda)
}

data AgendaSession {
  on: Date,
  step: Step,
  status: BookingStatus,
  duty: DutyName,
  successor: Named,
  teacher: Named?,
}

AgendaSession is Json { writes_null = true }

data Agenda is Json { sessions: List<AgendaSession> }

fn show_agenda(caller: SignedIn<Text>, request: Request, club_id: Str) -> Agenda {
  today = time.date(Clock.now())
  database.read(request, state => agenda(access.club_for(state, caller, club_id), caller.id, today))
}

fn agenda(club: Club, member_id: Str, today: Date) -> Agenda {
  var sessions = List<AgendaSession>()
  for id, booking in club.bookings {
    is_learner = id.successor_id == member_id
    if not is_learner and not booking.has_teacher(member_id) { continue }
    for session in booking.steps(club.members[id.successor_id].handovers[id.duty_id]) {
      if not is_learner and session.teacher != member_id { continue }
      sessions.push(AgendaSession {
        on: session.on,
        step: session.step,
        status: booking.status(today),
        duty: duty_name(club, id.duty_id),
        successor: person(club, id.successor_id),
        teacher: session.teacher.map(teacher_id => person(club, teacher_id)),
      })
    }
  }

  sessions.sort_by(it => (it.on, it.duty.name[..], it.successor.name[..]))
  Agenda { sessions }
}
