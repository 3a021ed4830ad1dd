// Says how much danger a duty is in, once its handovers have been planned.
import time { Date }
import /src/club { Club }
import /src/duty { DutyId }
import ./calendar { Calendar, is_full_practice }
import ./dating { DatedHandover }
import ./forecast { Cover }
import ./places { Place }

// The worst comes first.
pub type Risk =
  | lost               // Nobody who is here can do it.
  | about_to_be_lost   // That will be so even if every planned handover is done.
  | short              // Someone will know it, but for a time too few will.
  | awaiting_practice  // The plan keeps it covered, as long as its practice is done and confirmed.

pub data Flag {
  duty_id: DutyId,
  risk: Risk,
  cover: Cover,
  known_through_if_planned: Date?,
  unfilled: List<Place>,
}

// How many people can do the duty on `day`, if every session before that day is done and confirmed.
spec fn capable_if_planned(club: Club, duty_id: Str, handovers: [DatedHandover], day: Date) -> Int {
  forecast.capable_on(club, duty_id, day)
    + handovers.count(handover => has_taken_over(club, duty_id, handover, day))
}

spec fn has_taken_over(club: Club, duty_id: Str, handover: DatedHandover, day: Date) -> Bool {
  handover.duty_id == duty_id
    and handover.sessions.last() is some(last)
    and club.members.get(handover.successor_id) is some(successor)
    and last.on < day <= successor.profile.leaves_on
}

// Someone who is qualified, or has taken the duty over, is here and out of exams.
spec fn can_be_taught(club: Club, duty_id: Str, handovers: [DatedHandover], day: Date) -> Bool {
  (any _, member in club.members { member.can_teach(duty_id, day) }) or any handover in handovers {
    has_taken_over(club, duty_id, handover, day)
      and club.members.get(handover.successor_id)?.profile.is_free(day) == true
  }
}

// The duty isn't running out: a newcomer could be taught all of its practice after `until`.
spec fn can_be_passed_on(
  club: Club,
  duty_id: Str,
  handovers: [DatedHandover],
  until: Date,
) -> Bool {
  opaque
  club.duties.get(duty_id) is some(duty) and any days: List<Date> {
    is_full_practice(duty, days)
      and every day in days { day > until and can_be_taught(club, duty_id, handovers, day) }
  }
}

// Through `until`, the duty is never in more danger than this risk says, and only the worst two are
// given to a duty that's running out.
pub spec fn Risk.warns_enough(
  self,
  club: Club,
  duty_id: Str,
  handovers: [DatedHandover],
  today: Date,
  until: Date,
) -> Bool {
  club.duties.get(duty_id) is some(duty)
    and (self is :lost) == (forecast.capable_on(club, duty_id, today) == 0)
    and (self is :lost | :about_to_be_lost or can_be_passed_on(club, duty_id, handovers, until))
    and every day: Date {
      if today <= day <= until {
        capable_if_planned(club, duty_id, handovers, day) >= match self {
          :lost | :about_to_be_lost => 0
          :short => 1
          :awaiting_practice => duty.people_needed
        }
      }
    }
}

// Returns none if the duty needs nothing by `until`. `due` is its places that can't wait, and
// `handovers` is the whole plan's.
pub fn flag(
  club: Club,
  calendar: Calendar,
  duty_id: Str,
  due: [Place],
  handovers: [DatedHandover],
  today: Date,
  until: Date,
) -> Flag? {
  require club.duties.has(duty_id)
  proved require calendar.is_true_of(club)
  claim if result is some(raised) {
    raised.duty_id == duty_id
      and raised.cover.is_exact(club, duty_id, today)
      and raised.risk.warns_enough(club, duty_id, handovers, today, until)
  } else {
    forecast.stays_covered(club, duty_id, today, until)
  }

  cover = forecast.cover(club, duty_id, today)
  if due.is_empty() and cover.has_enough_after(until) { return none }

  needed = club.duties[duty_id].people_needed
  stays = planned_stays(club, duty_id, handovers)
  known_through_if_planned = forecast.last_day_with(1, stays.map(stay => stay.last_day), today)

  // The last who'd know it is due and has no successor, or leaves by `until`, or too soon after it.
  goes_with_a_holder = due.any(place => place.held_through == known_through_if_planned)
  risk: Risk = if cover.known_through is none {
    :lost
  } else if goes_with_a_holder
      or not keeps_enough(1, stays, today, until)
      or is_running_out(club, calendar, duty_id, handovers, until) {
    :about_to_be_lost
  } else if not keeps_enough(needed, stays, today, until)
      or due.any(place => leaves_short(place, needed, stays, today)) {
    :short
  } else {
    :awaiting_practice
  }

  Flag {
    duty_id,
    risk,
    cover,
    known_through_if_planned,
    unfilled: due.filter(place => place.handover is none),
  }
}

fn is_running_out(
  club: Club,
  calendar: Calendar,
  duty_id: Str,
  handovers: [DatedHandover],
  until: Date,
) -> Bool {
  proved require calendar.is_true_of(club)
  claim result or can_be_passed_on(club, duty_id, handovers, until)

  teachers = dating.teachers(club, duty_id, handovers)

  // The calendar's teachers are real ones.
  prove every day: Date {
    if calendar.has_teacher(teachers, day) { can_be_taught(club, duty_id, handovers, day) }
  }

  calendar.is_running_out(club.duties[duty_id], teachers, until)
}

// When one person can do the duty. A successor can from the day after their last session.
data Stay { last_session: Date?, last_day: Date }

fn Stay.includes(self, day: Date) -> Bool {
  day <= @last_day and day > (@last_session else return true)
}

fn Stay.includes_day_after(self, day: Date) -> Bool {
  day < @last_day and day >= (@last_session else return true)
}

// Everyone who is qualified, or will be if these handovers are done.
fn planned_stays(club: Club, duty_id: Str, handovers: [DatedHandover]) -> List<Stay> {
  claim every day: Date {
    result.count(stay => stay.includes(day)) == capable_if_planned(club, duty_id, handovers, day)
  }

  var stays = forecast.last_days_of_qualified(club, duty_id)
    .map(last_day => Stay { last_session: none, last_day })
  for i, handover in handovers {
    invariant every day: Date {
      stays.count(stay => stay.includes(day))
        == capable_if_planned(club, duty_id, handovers[..i], day)
    }

    if handover.duty_id != duty_id { continue }
    last = handover.sessions.last() else continue
    stays.push(Stay { last_session: last.on, last_day: club.last_day(handover.successor_id) })
  }

  stays
}

// Whether there are enough people today, and still enough after each one who leaves by `until`.
fn keeps_enough(needed: Int, stays: [Stay], today: Date, until: Date) -> Bool {
  claim every day: Date {
    if result and today <= day <= until { stays.count(stay => stay.includes(day)) >= needed }
  } by {
    only_leaving_lowers_the_count(stays, today, day)
  }

  stays.count(stay => stay.includes(today)) >= needed and stays.all(leaver => {
    not (today <= leaver.last_day <= until)
      or stays.count(stay => stay.includes_day_after(leaver.last_day)) >= needed
  })
}

proof fn only_leaving_lowers_the_count(stays: [Stay], today: Date, day: Date) {
  require today <= day
  claim stays.count(stay => stay.includes(day)) >= stays.count(stay => stay.includes(today))
    or any leaver in stays {
      today <= leaver.last_day < day
        and stays.count(stay => stay.includes(day))
          >= stays.count(stay => stay.includes_day_after(leaver.last_day))
    }

  if last_to_leave_before(stays, day) is some(leaver) and today <= leaver.last_day {
    prove every stay in stays {
      if stay.includes_day_after(leaver.last_day) { stay.includes(day) }
    }

    prove stays.count(stay => stay.includes(day))
      >= stays.count(stay => stay.includes_day_after(leaver.last_day))
  } else {
    prove every stay in stays {
      if stay.includes(today) { stay.includes(day) }
    }

    prove stays.count(stay => stay.includes(day)) >= stays.count(stay => stay.includes(today))
  }
}

spec fn last_to_leave_before(stays: [Stay], day: Date) -> Stay? {
  claim if result is some(leaver) { stays.has(leaver) and leaver.last_day < day }
  claim every stay in stays {
    if stay.last_day < day { result is some(leaver) and stay.last_day <= leaver.last_day }
  }

  stay = stays.last() else return none
  other = last_to_leave_before(stays[..stays.size - 1], day)
  if stay.last_day >= day or (other is some(leaver) and leaver.last_day > stay.last_day) {
    other
  } else {
    stay
  }
}

// Whether the place is empty or has no successor, or its successor is late and too few are capable
// on some day up to their last session.
fn leaves_short(place: Place, needed: Int, stays: [Stay], today: Date) -> Bool {
  held_through = place.held_through else return true
  last_session = place.handover?.sessions.last() else return true
  if last_session.on <= held_through { return false }

  // Someone who leaves on the day of that session is still here for it.
  day_before = last_session.on.plus_days(-1) else panic("it's after the holder's last day")
  not keeps_enough(needed, stays, today, day_before)
}
