// When a duty happens. Each time that it does is an occurrence, which is one chance to practice it.
import time { Date }

// `shortest` is the fewest days from one occurrence to the next.
pub table Interval | shortest: Int {
  day              | 1
  week             | 7
  month            | 28
  year             | 365
}

// The duty can be done on any of `window_days` days, from `first_on` and from the same day of each
// later week, month or year. In a month that's too short for that day, it's from the last one.
pub data Schedule { every: Interval, first_on: Date, window_days: Int = 1 }
  where 1 <= window_days <= every.shortest,
    "needs a window of at least a day, that ends before the next"

// Occurrences are numbered from 0. The calendar has fewer than four million days.
spec fn Schedule.start_of(self, number: Int) -> Date? {
  if not (0 <= number < 4_000_000) { return none }
  match @every {
    :day => @first_on.plus_days(number)
    :week => @first_on.plus_days(7 * number)
    :month => @first_on.plus_months(number)
    :year => @first_on.plus_months(12 * number)
  }
}

spec fn Schedule.is_in_window(self, number: Int, day: Date) -> Bool {
  @start_of(number) is some(start) and 0 <= time.days_between(start, day) < @window_days
}

// Returns none if the duty can't be done that day.
pub fn Schedule.occurrence_on(self, day: Date) -> Int? {
  claim never panics
  claim if result is some(number) {
    @is_in_window(number, day)
  } else {
    every number: Int { not @is_in_window(number, day) }
  }

  if day < @first_on { return none }
  (number, start) = @latest_begun(day)
  if time.days_between(start, day) < @window_days { number } else { none }
}

// Returns the number of the first occurrence that begins after `day`.
pub fn Schedule.first_after(self, day: Date) -> Int {
  claim never panics
  claim every number: Int {
    if @start_of(number) is some(start) { (number >= result) == (start > day) }
  }

  if day < @first_on { 0 } else { @latest_begun(day).0 + 1 }
}

// These return the number and the first day of the last occurrence to have begun by `day`.
fn Schedule.latest_begun(self, day: Date) -> (Int, Date) {
  require @first_on <= day
  claim never panics
  claim @start_of(result.0) == result.1 and result.1 <= day
  claim every number: Int {
    if @start_of(number) is some(start) {
      if number <= result.0 { start <= result.1 } else { start > day }
    }
  }

  match @every {
    :day | :week => @latest_by_days(day, @every.shortest)
    :month => @latest_by_months(day, 1)
    :year => @latest_by_months(day, 12)
  }
}

fn Schedule.latest_by_days(self, day: Date, step: Int) -> (Int, Date) {
  number = time.days_between(@first_on, day) / step
  (number, @first_on.plus_days(number * step) else panic("it's between two dates"))
}

fn Schedule.latest_by_months(self, day: Date, step: Int) -> (Int, Date) {
  number = @first_on.year_month().months_until(day.year_month()) / step
  start = @months_on(number * step)
  if start <= day { (number, start) } else { (number - 1, @months_on((number - 1) * step)) }
}

fn Schedule.months_on(self, months: Int) -> Date {
  @first_on.plus_months(months) else panic("its month is between two dates")
}
