// Checks a finished plan against the club's rules. It reads the members' own dates, and none of the
// planner's tables.
import time { Date }
import /src/club { Club }
import ./dating { DatedHandover }

pub fn is_sound(club: Club, today: Date, handovers: [DatedHandover]) -> Bool {
  within_limits(club, handovers)
    and handovers.all(
      handover => stays_longer(club, handover) and sessions_are_possible(club, today, handover)
    )
}

// Whether everyone would be within their limit if all of these handovers were agreed.
fn within_limits(club: Club, handovers: [DatedHandover]) -> Bool {
  club.members.all((id, member) => {
    var duties = Set<Text>()
    duties.add_all(member.assigned)
    for handover in handovers {
      if handover.successor_id == id { duties.add(handover.duty_id) }
    }

    duties.size <= member.profile.duty_limit
  })
}

fn stays_longer(club: Club, handover: DatedHandover) -> Bool {
  replaced_id = handover.replaces else return true
  club.last_day(handover.successor_id) > club.last_day(replaced_id)
}

fn sessions_are_possible(club: Club, today: Date, handover: DatedHandover) -> Bool {
  var next = 0
  for session in handover.sessions {
    occurrence = club.duties[handover.duty_id].schedule.occurrence_on(session.on) else return false
    is_possible = session.on >= today
      and occurrence >= next
      and club.members[handover.successor_id].profile.is_free(session.on)
      and club.members[session.teacher].can_teach(handover.duty_id, session.on)
    if not is_possible { return false }
    next = occurrence + 1
  }

  true
}
