// Values that several modules' tests build on.
import time { Date }
import ./booking { BookedSession, HandoverId }
import ./club { Club }
import ./duty { Duty, System }
import ./profile { DutyLimit, Period, Profile }
import ./schedule { Interval, Schedule }

pub fn date(text: Str) -> Date { Date.parse(text) else panic("a test's date is valid") }

pub fn period(from: Str, through: Str) -> Period {
  Period { from: date(from), through: date(through) }
}

pub fn leaving(last_day: Str, duty_limit: DutyLimit = 5) -> Profile {
  Profile { leaves_on: date(last_day), duty_limit }
}

pub fn in_exams(last_day: Str, from: Str, through: Str) -> Profile {
  Profile { ..leaving(last_day), exams: [period(from, through)] }
}

// The first person is its officer, each person's id is their name, and its one system is "mail".
pub fn new_club(people: [(Str, Profile)]) -> Club {
  (founder, founders_profile) = people[0]
  var club = Club("Hackers", founder, founder, founders_profile)
  for (name, profile) in people[1..] { club.admit(name, name, profile) }
  club.add_system("mail", System { name: "Mail" })
  club
}

pub fn duty_from(first_on: Str, interval: Interval, window_days: Int = 1) -> Duty {
  schedule = Schedule { every: interval, first_on: date(first_on), window_days }
  Duty { system_id: "mail", name: "Test the backups", schedule }
}

// It happens every Monday.
pub fn weekly_duty() -> Duty { duty_from("2027-01-04", :week) }

// It can be done from each April 10.
pub fn yearly_duty(window_days: Int = 1) -> Duty { duty_from("2025-04-10", :year, window_days) }

// Each session is a day and its teacher.
pub fn book(edit club: Club, duty_id: Str, successor_id: Str, sessions: [(Str, Str)], today: Date) {
  wanted = sessions.map(((on, teacher)) => BookedSession { on: date(on), teacher })
  club.book(Map.of_pairs([(HandoverId { duty_id, successor_id }, wanted)]), today)
}
