// Booking handovers' practice ahead.
part of club

pub fn Club.booking(self, duty_id: Str, successor_id: Str) -> read Booking? {
  @bookings.get(HandoverId { duty_id, successor_id })
}

// Each of these replaces its handover's earlier booking. If one is refused, they all are.
pub fn Club.book(edit self, wanted: Map<HandoverId, List<BookedSession>>, today: Date) {
  claim every user_id: Text {
    if every id, _ in wanted { id.successor_id == user_id } {
      roles.is_open_to(old self, self, user_id)
    }
  }

  // A booking qualifies nobody.
  claim identical(@members, old @members)

  var bookings = copy @bookings
  for id, sessions in wanted {
    @check_sessions(id, sessions, today)
    bookings[id] = Booking { sessions }
  }

  if booking.is_anyone_double_booked(bookings) { fail refused(:double_booked) }
  @bookings = bookings
}

fn Club.check_sessions(self, id: HandoverId, sessions: [BookedSession], today: Date) {
  claim if succeeds {
    id.is_open(@members) and @duties.get(id.duty_id) is some(duty) and every session in sessions {
      session.on >= today and session.is_possible(id, duty.schedule, @members)
    }
  }

  duty = @duties.get(id.duty_id) else fail no_such("duty")
  successor = @members.get(id.successor_id) else fail no_such("member")
  handover = successor.handovers.get(id.duty_id) else fail no_such("handover")
  if not handover.is_open() { fail refused(:not_open) }
  if sessions.size != handover.steps_left().size { fail refused(:wrong_count) }
  if sessions.any(session => session.on < today) { fail refused(:in_the_past) }
  if booking.broken_rule(id, sessions, duty.schedule, @members) is some(rule) { fail refused(rule) }
}

fn refused(refusal: Refusal) -> error.Error {
  error.conflict("{refusal.message}", code: "{refusal}")
}

pub fn Club.delete_booking(edit self, duty_id: Str, successor_id: Str) {
  claim every user_id: Text {
    if user_id == successor_id
        or (old self).booking(duty_id, successor_id)?.has_teacher(user_id) == true {
      roles.is_open_to(old self, self, user_id)
    }
  }

  id = HandoverId { duty_id, successor_id }
  if not @bookings.has(id) { fail no_such("booking") }
  @bookings.swap_remove(id)
}
