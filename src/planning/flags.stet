// Says how much danger a duty is in, once its handovers have been planned.
import time { Date }
import /src/club { Club }
import /src/duty { DutyId }
import ./dating { DatedHandover }
import ./forecast { Cover }
import ./places { Place }

// The worst comes first.
pub type Risk =
  | lost               // Nobody who is here can do it.
  | about_to_be_lost   // That will be so even if every planned handover is done.
  | short              // Someone will know it, but for a time too few will.
  | awaiting_practice  // The plan keeps it covered, as long as its practice is done and confirmed.

pub data Flag {
  duty_id: DutyId,
  risk: Risk,
  cover: Cover,
  known_through_if_planned: Date?,
  unfilled: List<Place>,
}

// Returns none if the duty needs nothing by `until`. `due` is its places that can't wait.
pub fn flag(
  club: Club,
  duty_id: Str,
  due: [Place],
  handovers: [DatedHandover],
  today: Date,
  until: Date,
) -> Flag? {
  if due.is_empty() { return none }

  cover = forecast.cover(club, duty_id, today)
  successors = handovers.filter(it => it.timing is not :stalled).map(it => it.successor_id)
  everyone = club.members_who(member => member.is_qualified(duty_id)) + successors
  last_days = everyone.map(id => club.last_day(id))
  known_through_if_planned = forecast.last_day_with(1, last_days, today)
  covered_through_if_planned =
    forecast.last_day_with(club.duties[duty_id].people_needed, last_days, today)

  // Either all who'd know it leave by `until`, or the last of them is due and has no successor.
  goes_with_a_holder =
    due.any(place => place.holder.map(id => club.last_day(id)) == known_through_if_planned)
  risk: Risk = if cover.known_through is none {
    :lost
  } else if goes_with_a_holder or not outlasts(known_through_if_planned, until) {
    :about_to_be_lost
  } else if not outlasts(covered_through_if_planned, until)
      or due.any(place => has_gap(club, place)) {
    :short
  } else {
    :awaiting_practice
  }

  Flag {
    duty_id,
    risk,
    cover,
    known_through_if_planned,
    unfilled: due.filter(place => place.handover is none),
  }
}

fn outlasts(through: Date?, day: Date) -> Bool { through is some(last) and last > day }

// Whether the place will stand empty for a time.
fn has_gap(club: Club, place: Place) -> Bool {
  holder = place.holder else return true
  last_session = place.handover?.sessions.last() else return true
  last_session.on > club.last_day(holder)
}
