// When each duty runs out of people. Only those who are qualified today count, and no handover does
// until it's done.
import time { Date }
import /src/club { Club }
import /src/duty { Headcount }

// Each is the last day that it holds, or none if it doesn't hold even today.
pub data Cover {
  covered_through: Date?,  // The duty has as many capable people as it needs.
  known_through: Date?,    // It has at least one.
}

pub fn Cover.has_enough_after(self, day: Date) -> Bool {
  @covered_through is some(last) and last > day
}

// A key that sorts what has already ended first, and then what ends soonest.
pub fn urgency(through: Date?) -> Int { through?.day_number() else Int.min_value() }

pub spec fn capable_on(club: Club, duty_id: Str, day: Date) -> Int {
  club.members.values()
    .count(member => member.is_qualified(duty_id) and day <= member.profile.leaves_on)
}

// The duty has enough people on every day through `until`, even if no handover is done.
pub spec fn stays_covered(club: Club, duty_id: Str, today: Date, until: Date) -> Bool {
  club.duties.get(duty_id) is some(duty) and every day: Date {
    if today <= day <= until { capable_on(club, duty_id, day) >= duty.people_needed }
  }
}

// `through` is the last day, from today on, on which the duty has `needed` capable people.
pub spec fn is_last_day_with(
  through: Date?,
  needed: Int,
  club: Club,
  duty_id: Str,
  today: Date,
) -> Bool {
  (if through is some(last) { last >= today } else { true }) and every day: Date {
    if day >= today {
      (through is some(last) and day <= last) == (capable_on(club, duty_id, day) >= needed)
    }
  }
}

pub spec fn Cover.is_exact(self, club: Club, duty_id: Str, today: Date) -> Bool {
  club.duties.get(duty_id) is some(duty)
    and is_last_day_with(@covered_through, duty.people_needed, club, duty_id, today)
    and is_last_day_with(@known_through, 1, club, duty_id, today)
}

pub fn cover(club: Club, duty_id: Str, today: Date) -> Cover {
  require club.duties.has(duty_id)
  claim result.is_exact(club, duty_id, today)

  last_days = last_days_of_qualified(club, duty_id)
  Cover {
    covered_through: last_day_with(club.duties[duty_id].people_needed, last_days, today),
    known_through: last_day_with(1, last_days, today),
  }
}

pub fn last_days_of_qualified(club: Club, duty_id: Str) -> List<Date> {
  claim every day: Date {
    result.count(last => day <= last) == capable_on(club, duty_id, day)
  }

  var last_days = List<Date>()
  for i in 0..club.members.size {
    invariant every day: Date {
      last_days.count(last => day <= last) == club.members.values()[..i]
        .count(member => member.is_qualified(duty_id) and day <= member.profile.leaves_on)
    }

    member = club.members.value_at(i)
    if member.is_qualified(duty_id) { last_days.push(member.profile.leaves_on) }
  }

  last_days
}

// The last day, from today on, on which at least `needed` of these people are still here.
pub fn last_day_with(needed: Headcount, last_days: [Date], today: Date) -> Date? {
  claim if result is some(last) { last >= today }
  claim every day: Date {
    if day >= today {
      (result is some(through) and day <= through)
        == (last_days.count(last => day <= last) >= needed)
    }
  }

  in_order = last_days.sorted()
  if in_order.size < needed { return none }
  at = in_order.size - needed
  prove every day: Date {
    (day <= in_order[at]) == (in_order.count(last => day <= last) >= needed)
  } by {
    count_from(in_order, at, day)
  }

  if in_order[at] >= today { in_order[at] } else { none }
}

proof fn count_from(in_order: [Date], at: Int, day: Date) {
  require 0 <= at < in_order.size
  require every i in 0..in_order.size {
    every j in i..in_order.size { in_order[i] <= in_order[j] }
  }

  claim (day <= in_order[at]) == (in_order.count(last => day <= last) >= in_order.size - at)

  if day <= in_order[at] {
    // Everyone from `at` on is still here.
    prove in_order[at..].count(last => day <= last) == in_order.size - at
  } else {
    // Everyone up to `at` has left.
    prove in_order[..at + 1].count(last => day <= last) == 0
  }
}
