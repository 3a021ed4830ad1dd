// The days that are set aside for a handover's practice, and the rules that they have to keep.
import time { Date }
import ./duty { Duty, DutyId }
import ./member { Member, MemberId }
import ./schedule { Schedule }

// The teacher is none once they've been removed from the club.
pub data BookedSession { on: Date, teacher: MemberId? }

// It has a session for each step that its handover has left.
pub data Booking { sessions: List<BookedSession>, is_lapsed: Bool = false }

pub data HandoverId { duty_id: DutyId, successor_id: MemberId }

pub fn HandoverId.is_open(self, members: Map<MemberId, Member>) -> Bool {
  members.get(@successor_id)?.handovers.get(@duty_id)?.is_open() == true
}

pub type Bookings = Map<HandoverId, Booking>

pub type BookingStatus = booked | overdue | lapsed

// Being overdue isn't stored, since it comes about with no change to the club.
pub fn Booking.status(self, today: Date) -> BookingStatus {
  if @is_lapsed { return :lapsed }
  if @sessions.first() is some(first) and first.on < today { :overdue } else { :booked }
}

pub fn Booking.has_teacher(self, id: Str) -> Bool {
  @sessions.any(session => session.teacher == id)
}

// Whether it books nobody for any day that `earlier` didn't.
pub fn Booking.is_left_of(self, earlier: Booking) -> Bool {
  (@is_lapsed or not earlier.is_lapsed) and @sessions.all(session => {
    earlier.sessions.any(it => {
      it.on == session.on and (session.teacher is none or it.teacher == session.teacher)
    })
  })
}

// A booking is refused with the first of these that applies to any of its sessions.
pub table Refusal | message: Literal {
  not_open        | "the handover isn't open"
  wrong_count     | "it needs one session for each step that's left"
  in_the_past     | "a session's day has passed"
  not_a_duty_day  | "the duty doesn't happen on a session's day"
  too_soon        | "each session has to be in a later occurrence than the practice before it"
  not_qualified   | "each teacher has to have qualified before their session's day"
  not_free        | "someone has exams on a session's day, or will have left"
  double_booked   | "someone is booked for another duty on a session's day"
}

// Checks the rules that a later change to the club could break.
pub fn broken_rule(
  id: HandoverId,
  sessions: [BookedSession],
  schedule: Schedule,
  members: Map<MemberId, Member>,
) -> Refusal? {
  successor = members[id.successor_id]
  if not sessions.all(session => schedule.occurrence_on(session.on) is not none) {
    return :not_a_duty_day
  }

  if not are_in_turn(
    sessions,
    schedule,
    successor.handovers[id.duty_id].next_occurrence(schedule),
  ) {
    return :too_soon
  }

  if not sessions.all(it => it.teacher_in(members)?.is_qualified_on(id.duty_id, it.on) == true) {
    return :not_qualified
  }

  are_free = sessions.all(it => {
    successor.profile.is_free(it.on) and it.teacher_in(members)?.profile.is_free(it.on) == true
  })

  if are_free { none } else { :not_free }
}

fn BookedSession.teacher_in(self, members: Map<MemberId, Member>) -> read Member? {
  members.get(try @teacher)
}

fn are_in_turn(sessions: [BookedSession], schedule: Schedule, first_occurrence: Int) -> Bool {
  var next = first_occurrence
  for session in sessions {
    occurrence = schedule.occurrence_on(session.on) else return false
    if occurrence < next { return false }
    next = occurrence + 1
  }

  true
}

pub fn is_anyone_double_booked(bookings: Bookings) -> Bool {
  var held = Map<(MemberId, Date), DutyId>()
  for id, booking in bookings {
    if booking.is_lapsed { continue }
    for BookedSession { on, teacher } in booking.sessions {
      if held.get_or_insert((id.successor_id, on), id.duty_id) != id.duty_id { return true }
      if held.get_or_insert((teacher else continue, on), id.duty_id) != id.duty_id { return true }
    }
  }

  false
}

// A handover loses its booking when it's done, called off or removed.
pub fn drop_closed(edit bookings: Bookings, members: Map<MemberId, Member>) {
  bookings.retain((id, _) => id.is_open(members))
}

// A booking never blocks a change to the club, so this follows any that could break one.
pub fn lapse_broken(
  edit bookings: Bookings,
  members: Map<MemberId, Member>,
  duties: Map<DutyId, Duty>,
) {
  for id, edit booking in bookings {
    for edit session in booking.sessions {
      if session.teacher_in(members) is none { session.teacher = none }
    }

    if broken_rule(id, booking.sessions, duties[id.duty_id].schedule, members) is not none {
      booking.is_lapsed = true
    }
  }
}
