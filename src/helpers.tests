// Values that several modules' tests build on.
import time { Date }
import ./profile { DutyLimit, Period, Profile }

pub fn date(text: Str) -> Date { Date.parse(text) else panic("a test's date is valid") }

pub fn period(from: Str, through: Str) -> Period {
  Period { from: date(from), through: date(through) }
}

pub fn leaving(last_day: Str, duty_limit: DutyLimit = 5) -> Profile {
  Profile { leaves_on: date(last_day), duty_limit }
}
