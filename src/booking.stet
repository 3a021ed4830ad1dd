// The days that are set aside for a handover's practice, and the rules that they have to keep.
import json { Json }
import time { Date }
import ./club { Club }
import ./duty { Duty, DutyId }
import ./handover { Handover, Step }
import ./member { Member, MemberId }
import ./schedule { Schedule }

// The teacher is none once they've been removed from the club.
pub data BookedSession { on: Date, teacher: MemberId? }

// It has a session for each step that its handover has left.
pub data Booking { sessions: List<BookedSession>, is_lapsed: Bool = false }

type Members = Map<MemberId, Member>

pub data HandoverId { duty_id: DutyId, successor_id: MemberId }

pub fn HandoverId.is_open(self, members: Members) -> Bool {
  members.get(@successor_id)?.handovers.get(@duty_id)?.is_open() == true
}

pub type Bookings = Map<HandoverId, Booking>

pub type BookingStatus = booked | overdue | lapsed

// Being overdue isn't stored, since it comes about with no change to the club.
pub fn Booking.status(self, today: Date) -> BookingStatus {
  if @is_lapsed { return :lapsed }
  if @sessions.first() is some(first) and first.on < today { :overdue } else { :booked }
}

// A booked session, with the step that it's for.
pub data BookedStep { step: Step, on: Date, teacher: MemberId? }
pub BookedStep is Json { writes_null = true }

pub fn Booking.steps(self, handover: Handover) -> List<BookedStep> {
  steps = handover.steps_left()
  List.filled_by(steps.size, i => {
    BookedStep { step: steps[i], on: @sessions[i].on, teacher: @sessions[i].teacher }
  })
}

pub fn Booking.has_teacher(self, id: Str) -> Bool {
  @sessions.any(session => session.teacher == id)
}

// Whether it books nobody for any day that `earlier` didn't.
pub fn Booking.is_left_of(self, earlier: Booking) -> Bool {
  (@is_lapsed or not earlier.is_lapsed) and @sessions.all(session => {
    earlier.sessions.any(it => {
      it.on == session.on and (session.teacher is none or it.teacher == session.teacher)
    })
  })
}

// The duty happens that day, the teacher is already qualified, and both people are free.
pub spec fn BookedSession.is_possible(
  self,
  id: HandoverId,
  schedule: Schedule,
  members: Members,
) -> Bool {
  schedule.occurrence_on(@on) is not none
    and members.get(id.successor_id) is some(successor)
    and successor.profile.is_free(@on)
    and @teacher is some(teacher_id)
    and members.get(teacher_id) is some(teacher)
    and teacher.is_qualified_on(id.duty_id, @on)
    and teacher.profile.is_free(@on)
}

spec fn Booking.is_lapsed_or_possible(
  self,
  id: HandoverId,
  schedule: Schedule,
  members: Members,
) -> Bool {
  opaque
  @is_lapsed or every session in @sessions { session.is_possible(id, schedule, members) }
}

// Each booking is of an open handover, and has lapsed unless all of its sessions are possible.
pub spec fn are_possible(bookings: Bookings, members: Members, duties: Map<DutyId, Duty>) -> Bool {
  opaque
  every id, booking in bookings {
    id.is_open(members)
      and duties.get(id.duty_id) is some(duty)
      and booking.is_lapsed_or_possible(id, duty.schedule, members)
  }
}

// A change needs no `review` if it takes nothing from any member, and alters no duty.
pub proof fn stay_possible(before: Club, members: Members, duties: Map<DutyId, Duty>) {
  require every id, was in before.members {
    members.get(id) is some(now) and now.loses_nothing(was)
  }

  require every id, was in before.duties { duties.get(id)?.schedule == was.schedule }
  claim are_possible(before.bookings, members, duties)

  prove every id, booking in before.bookings {
    duties.get(id.duty_id) is some(duty)
      and booking.is_lapsed_or_possible(id, duty.schedule, members)
  } by {
    one_stays_possible(booking, id, before.duties[id.duty_id].schedule, before.members, members)
  }
}

proof fn one_stays_possible(
  booking: Booking,
  id: HandoverId,
  schedule: Schedule,
  earlier: Members,
  members: Members,
) {
  require every member_id, was in earlier {
    members.get(member_id) is some(now) and now.loses_nothing(was)
  }

  require booking.is_lapsed_or_possible(id, schedule, earlier)
  claim booking.is_lapsed_or_possible(id, schedule, members)
}

spec fn Booking.holds(self, id: HandoverId, person: Text, day: Date) -> Bool {
  not @is_lapsed and any session in @sessions {
    session.on == day and (id.successor_id == person or session.teacher == person)
  }
}

// Nobody is booked for two duties on one day.
pub spec fn are_apart(bookings: Bookings) -> Bool {
  opaque
  every id, booking in bookings {
    every other_id, other in bookings {
      every person: Text {
        every day: Date {
          if booking.holds(id, person, day) and other.holds(other_id, person, day) {
            id.duty_id == other_id.duty_id
          }
        }
      }
    }
  }
}

// Nothing new is booked, and no open handover has lost its booking.
pub spec fn are_left_of(bookings: Bookings, earlier: Bookings, members: Members) -> Bool {
  opaque
  (every id, booking in bookings { earlier.get(id) is some(was) and booking.is_left_of(was) })
    and every id, _ in earlier { bookings.has(id) or not id.is_open(members) }
}

pub proof fn what_is_left_stays_apart(bookings: Bookings, earlier: Bookings, members: Members) {
  require are_left_of(bookings, earlier, members)
  claim if are_apart(earlier) { are_apart(bookings) }
}

pub proof fn left_after_two_changes(
  last: Bookings,
  middle: Bookings,
  first: Bookings,
  members: Members,
) {
  require are_left_of(last, middle, members) and are_left_of(middle, first, members)
  claim are_left_of(last, first, members)
  claim if are_apart(first) { are_apart(last) }
}

// A booking is refused with the first of these that applies to any of its sessions.
pub table Refusal | message: Literal {
  not_open        | "the handover isn't open"
  wrong_count     | "it needs one session for each step that's left"
  in_the_past     | "a session's day has passed"
  not_a_duty_day  | "the duty doesn't happen on a session's day"
  too_soon        | "each session has to be in a later occurrence than the practice before it"
  not_qualified   | "each teacher has to have qualified before their session's day"
  not_free        | "someone has exams on a session's day, or will have left"
  double_booked   | "someone is booked for another duty on a session's day"
}

// Checks the rules that a later change to the club could break.
pub fn broken_rule(
  id: HandoverId,
  sessions: [BookedSession],
  schedule: Schedule,
  members: Members,
) -> Refusal? {
  claim if result is none {
    every session in sessions { session.is_possible(id, schedule, members) }
  }

  successor = members[id.successor_id]
  if not sessions.all(session => schedule.occurrence_on(session.on) is not none) {
    return :not_a_duty_day
  }

  if not are_in_turn(
    sessions,
    schedule,
    successor.handovers[id.duty_id].next_occurrence(schedule),
  ) {
    return :too_soon
  }

  if not sessions.all(it => it.teacher_in(members)?.is_qualified_on(id.duty_id, it.on) == true) {
    return :not_qualified
  }

  are_free = sessions.all(it => {
    successor.profile.is_free(it.on) and it.teacher_in(members)?.profile.is_free(it.on) == true
  })

  if are_free { none } else { :not_free }
}

fn BookedSession.teacher_in(self, members: Members) -> read Member? { members.get(try @teacher) }

fn are_in_turn(sessions: [BookedSession], schedule: Schedule, first_occurrence: Int) -> Bool {
  var next = first_occurrence
  for session in sessions {
    occurrence = schedule.occurrence_on(session.on) else return false
    if occurrence < next { return false }
    next = occurrence + 1
  }

  true
}

// The duty that each person is booked for on each day.
type HeldDays = Map<(MemberId, Date), DutyId>

pub fn is_anyone_double_booked(bookings: Bookings) -> Bool {
  claim result or are_apart(bookings)

  var held: HeldDays = Map()
  for id, booking in bookings {
    invariant every done_id, done in bookings { _rest.has(done_id) or done.is_in(held, done_id) }

    if not booking.add_days(id, edit held) { return true }
  }

  false
}

spec fn Booking.is_in(self, held: HeldDays, id: HandoverId) -> Bool {
  every person: Text {
    every day: Date {
      if @holds(id, person, day) { held.get((person, day)) == id.duty_id }
    }
  }
}

// Returns false if one of them is held for another duty.
fn Booking.add_days(self, id: HandoverId, edit held: HeldDays) -> Bool {
  claim every key, duty_id in old held { held.get(key) == duty_id }
  claim if result { @is_in(held, id) }

  if @is_lapsed { return true }
  for i, session in @sessions {
    invariant every done in @sessions[..i] { held.get((id.successor_id, done.on)) == id.duty_id }

    invariant every done in @sessions[..i] {
      if done.teacher is some(teacher) { held.get((teacher, done.on)) == id.duty_id }
    }

    if held.get_or_insert((id.successor_id, session.on), id.duty_id) != id.duty_id { return false }
    teacher = session.teacher else continue
    if held.get_or_insert((teacher, session.on), id.duty_id) != id.duty_id { return false }
  }

  true
}

pub fn use_up_session(edit bookings: Bookings, id: HandoverId) {
  claim every members: Members { are_left_of(bookings, old bookings, members) }

  if edit bookings.get(id) is some(booking) { _ = booking.sessions.remove(0) }
}

pub fn remove(edit bookings: Bookings, id: HandoverId) {
  claim not bookings.has(id)
  claim if are_apart(old bookings) { are_apart(bookings) }

  bookings.swap_remove(id)
}

// A booking never blocks a change to the club, so this follows any that could affect one. A
// handover that's done, called off or removed loses its booking, and one that breaks a rule lapses.
pub fn review(edit bookings: Bookings, members: Members, duties: Map<DutyId, Duty>) {
  claim are_possible(bookings, members, duties)
  claim are_left_of(bookings, old bookings, members)
  claim if are_apart(old bookings) { are_apart(bookings) }

  bookings.retain((id, _) => id.is_open(members))
  for id, edit booking in bookings { booking.review(id, duties[id.duty_id].schedule, members) }
  proof what_is_left_stays_apart(bookings, old bookings, members)
}

fn Booking.review(edit self, id: HandoverId, schedule: Schedule, members: Members) {
  claim @is_lapsed_or_possible(id, schedule, members)
  claim @is_left_of(old self)

  for edit session in @sessions {
    if session.teacher is some(teacher) and not members.has(teacher) { session.teacher = none }
  }

  if broken_rule(id, @sessions, schedule, members) is not none { @is_lapsed = true }
}
