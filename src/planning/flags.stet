// Says how much danger a duty is in, once its handovers have been planned.
import time { Date }
import /src/club { Club }
import /src/duty { DutyId }
import ./dating { DatedHandover }
import ./forecast { Cover }
import ./places { Place }

// The worst comes first.
pub type Risk =
  | lost               // Nobody who is here can do it.
  | about_to_be_lost   // That will be so even if every planned handover is done.
  | short              // Someone will know it, but for a time too few will.
  | awaiting_practice  // The plan keeps it covered, as long as its practice is done and confirmed.

pub data Flag {
  duty_id: DutyId,
  risk: Risk,
  cover: Cover,
  known_through_if_planned: Date?,
  unfilled: List<Place>,
}

// Returns none if the duty needs nothing by `until`. `due` is its places that can't wait.
pub fn flag(
  club: Club,
  duty_id: Str,
  due: [Place],
  handovers: [DatedHandover],
  today: Date,
  until: Date,
) -> Flag? {
  if due.is_empty() { return none }

  cover = forecast.cover(club, duty_id, today)
  stays = planned_stays(club, duty_id, handovers)
  known_through_if_planned = forecast.last_day_with(1, stays.map(stay => stay.last_day), today)

  // Either all who'd know it leave by `until`, or the last of them is due and has no successor.
  goes_with_a_holder =
    due.any(place => place.holder.map(id => club.last_day(id)) == known_through_if_planned)
  risk: Risk = if cover.known_through is none {
    :lost
  } else if goes_with_a_holder or not keeps_enough(1, stays, today, until) {
    :about_to_be_lost
  } else if not keeps_enough(club.duties[duty_id].people_needed, stays, today, until)
      or due.any(place => has_gap(club, place)) {
    :short
  } else {
    :awaiting_practice
  }

  Flag {
    duty_id,
    risk,
    cover,
    known_through_if_planned,
    unfilled: due.filter(place => place.handover is none),
  }
}

// When one person can do the duty. A successor can from the day after their last session.
data Stay { last_session: Date?, last_day: Date }

fn Stay.includes(self, day: Date) -> Bool {
  not forecast.reaches(@last_session, day) and day <= @last_day
}

fn Stay.includes_day_after(self, day: Date) -> Bool {
  not outlasts(@last_session, day) and day < @last_day
}

// Everyone who is qualified, or will be if these handovers are done.
fn planned_stays(club: Club, duty_id: Str, handovers: [DatedHandover]) -> List<Stay> {
  var stays = forecast.last_days_of_qualified(club, duty_id)
    .map(last_day => Stay { last_session: none, last_day })
  for handover in handovers {
    last = handover.sessions.last() else continue
    stays.push(Stay { last_session: last.on, last_day: club.last_day(handover.successor_id) })
  }

  stays
}

// Whether there are enough people today, and still enough after each one who leaves by `until`.
fn keeps_enough(needed: Int, stays: [Stay], today: Date, until: Date) -> Bool {
  stays.count(stay => stay.includes(today)) >= needed and stays.all(leaver => {
    not (today <= leaver.last_day <= until)
      or stays.count(stay => stay.includes_day_after(leaver.last_day)) >= needed
  })
}

fn outlasts(through: Date?, day: Date) -> Bool { through is some(last) and last > day }

// Whether the place will stand empty for a time.
fn has_gap(club: Club, place: Place) -> Bool {
  holder = place.holder else return true
  last_session = place.handover?.sessions.last() else return true
  last_session.on > club.last_day(holder)
}
