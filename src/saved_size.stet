// How many bytes a club can take when it's saved, which backlog.stet paces its changes by. The
// estimate has to be cheap, since each change works it out, and must never be too low.
//
// Each record that has an allowance is taken apart in full, so a field that's added to one won't
// compile until it's listed here. Count its text by `text_bytes`, and each item of a collection by
// one of the allowances. A number, a date or a case fits in that of its record.
import ./booking { BookedSession, Booking }
import ./club { Club }
import ./duty { Duty, System }
import ./handover { Handover, Practice }
import ./member { Member }
import ./profile { Profile, Skill }

// An id takes up to 33 bytes, and a number, a date or a case only a few. The allowances round those
// up, to leave room for the format's own bytes.
const item_bytes = 50           // One id, or a pair of dates.
const small_record_bytes = 100  // One id, and a few other fields.
const large_record_bytes = 200  // Two ids and a few other fields, or one and many.

// A line break is escaped, and so takes two bytes.
fn text_bytes(text: Str) -> Size { 2 * text.size }

// A list of skills has one more byte for the length of each, which may be escaped too.
fn skills_bytes(skills: [Skill]) -> Size { skills.sum(skill => text_bytes(skill) + 2) }

pub fn estimate(club: Club) -> Size {
  Club { name, members, systems, duties, bookings } = club
  var bytes = small_record_bytes + text_bytes(name)
  for _, system in systems { bytes += system_bytes(system) }
  for _, duty in duties { bytes += duty_bytes(duty) }
  for _, member in members { bytes += member_bytes(member) }
  for _, booking in bookings { bytes += booking_bytes(booking) }
  bytes
}

fn system_bytes(system: System) -> Size {
  System { name, notes } = system
  small_record_bytes + text_bytes(name) + text_bytes(notes)
}

fn duty_bytes(duty: Duty) -> Size {
  Duty { name, notes, skills, system_id: _, schedule: _, people_needed: _, practice: _ } = duty
  large_record_bytes + text_bytes(name) + text_bytes(notes) + skills_bytes(skills)
}

fn member_bytes(member: Member) -> Size {
  Member { name, profile, knew, assigned, handovers, role: _ } = member
  Profile { skills, exams, leaves_on: _, duty_limit: _ } = profile
  var bytes = large_record_bytes + text_bytes(name) + skills_bytes(skills)
  bytes += item_bytes * (exams.size + knew.size + assigned.size)
  for _, handover in handovers { bytes += handover_bytes(handover) }
  bytes
}

fn handover_bytes(handover: Handover) -> Size {
  Handover { practice, replaces: _, required: _, is_called_off: _ } = handover
  large_record_bytes
    + practice.sum((Practice { step: _, on: _, confirmed_by: _ }) => small_record_bytes)
}

fn booking_bytes(booking: Booking) -> Size {
  Booking { sessions, is_lapsed: _ } = booking
  large_record_bytes + sessions.sum((BookedSession { on: _, teacher: _ }) => small_record_bytes)
}
