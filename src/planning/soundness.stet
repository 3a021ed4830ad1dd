// Checks a finished plan against the club's rules. It reads the members' own dates, and none of the
// planner's tables.
import time { Date }
import /src/booking { BookedSession }
import /src/club { Club }
import /src/duty { DutyId }
import /src/handover { Handover, Step }
import /src/member { MemberId }
import ./dating { DatedHandover }

pub fn is_sound(club: Club, today: Date, handovers: [DatedHandover]) -> Bool {
  last_sessions = last_sessions_of_teachers(club, handovers)
  within_limits(club, handovers)
    and lists_each_agreement_once(club, handovers)
    and handovers.all(handover => {
      stays_longer(club, handover)
        and has_its_standing(club, today, handover)
        and follows_its_booking(club, today, handover)
        and has_the_steps_left(club, handover)
        and has_its_timing(club, handover)
        and sessions_are_possible(club, today, handover)
        and has_its_teachers(club, last_sessions, handover)
    })
}

// No handover comes twice, and none that's open is left out.
fn lists_each_agreement_once(club: Club, handovers: [DatedHandover]) -> Bool {
  listed = Set.of(handovers.map(handover => (handover.duty_id, handover.successor_id)))
  listed.size == handovers.size
    and club.members.all((id, member) => member.handovers.all((duty_id, agreed) => {
      not agreed.is_open() or listed.has((duty_id, id))
    }))
}

// Whether everyone would be within their limit if all of these handovers were agreed.
fn within_limits(club: Club, handovers: [DatedHandover]) -> Bool {
  club.members.all((id, member) => {
    var duties = Set<Text>()
    duties.add_all(member.assigned)
    for handover in handovers {
      if handover.successor_id == id { duties.add(handover.duty_id) }
    }

    duties.size <= member.profile.duty_limit
  })
}

fn stays_longer(club: Club, handover: DatedHandover) -> Bool {
  replaced_id = handover.replaces else return true
  club.last_day(handover.successor_id) > club.last_day(replaced_id)
}

// What the club has saved of this handover, if it was ever agreed.
fn record_of(club: Club, handover: DatedHandover) -> read Handover? {
  club.members[handover.successor_id].handovers.get(handover.duty_id)
}

// An agreed handover is as it was agreed, and a proposed one is one that the club could agree.
fn has_its_standing(club: Club, today: Date, handover: DatedHandover) -> Bool {
  if record_of(club, handover) is some(agreed) and agreed.is_open() {
    return handover.standing is :agreed and handover.replaces == agreed.replaces
  }

  club.check_agreement(handover.duty_id, handover.successor_id, handover.replaces, today) catch _ {
    return false
  }

  handover.standing is :proposed
}

// It's booked just when it has a booking that hasn't lapsed, none of whose days has passed.
fn follows_its_booking(club: Club, today: Date, handover: DatedHandover) -> Bool {
  booking = club.booking(handover.duty_id, handover.successor_id) else return not handover.is_booked
  if booking.is_lapsed or booking.sessions.any(it => it.on < today) {
    return not handover.is_booked
  }

  shown = handover.sessions.map(it => BookedSession { on: it.on, teacher: it.teacher })
  handover.is_booked and shown == booking.sessions
}

// The sessions are all of the practice that's left, with the watching first.
fn has_the_steps_left(club: Club, handover: DatedHandover) -> Bool {
  if handover.timing is :stalled { return handover.sessions.is_empty() }

  record = record_of(club, handover)
  required = record?.required else club.duties[handover.duty_id].practice
  steps = List.filled(required.watches, Step.watch) + List.filled(required.performs, Step.perform)
  handover.sessions.map(session => session.step) == steps[(record?.practice.size else 0)..]
}

fn has_its_timing(club: Club, handover: DatedHandover) -> Bool {
  ends_in_time = handover.replaces is some(id)
    and handover.sessions.all(session => session.on <= club.last_day(id))
  match handover.timing {
    :on_time => ends_in_time
    :late => not ends_in_time
    :stalled => handover.standing is :agreed
  }
}

fn sessions_are_possible(club: Club, today: Date, handover: DatedHandover) -> Bool {
  schedule = club.duties[handover.duty_id].schedule
  var next = record_of(club, handover)?.next_occurrence(schedule) else 0
  for session in handover.sessions {
    occurrence = schedule.occurrence_on(session.on) else return false
    is_possible = session.on >= today
      and occurrence >= next
      and club.members[handover.successor_id].profile.is_free(session.on)
    if not is_possible { return false }
    next = occurrence + 1
  }

  true
}

type LastSessions = Map<(DutyId, MemberId), Date>

// A successor may go on to teach if their handover is agreed, and only qualified people teach them.
fn last_sessions_of_teachers(club: Club, handovers: [DatedHandover]) -> LastSessions {
  var last_sessions: LastSessions = Map()
  for handover in handovers {
    last = handover.sessions.last() else continue
    if handover.standing is :agreed and handover.has_qualified_teachers(club) {
      last_sessions[(handover.duty_id, handover.successor_id)] = last.on
    }
  }

  last_sessions
}

fn has_its_teachers(club: Club, last_sessions: LastSessions, handover: DatedHandover) -> Bool {
  handover.sessions.all(session => {
    teacher = club.members[session.teacher]
    teacher.can_teach(handover.duty_id, session.on)
      or (last_sessions.get((handover.duty_id, session.teacher)) is some(last)
        and last < session.on
        and teacher.profile.is_free(session.on))
  })
}
