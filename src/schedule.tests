import ./helpers { date }

test "a yearly duty's window can run into the next year" {
  renewal = Schedule { every: :year, first_on: date("2026-12-30"), window_days: 4 }
  expect renewal.occurrence_on(date(each("2026-12-30", "2027-01-02"))) == 0
  expect renewal.occurrence_on(date("2028-01-01")) == 1
  expect renewal.occurrence_on(date(each("2025-12-30", "2027-01-03", "2027-12-29"))) is none
}

test "a day that a month lacks becomes its last, and the next month goes back to it" {
  monthly = Schedule { every: :month, first_on: date("2027-01-31") }
  expect monthly.occurrence_on(date("2027-02-28")) == 1
  expect monthly.occurrence_on(date("2027-03-28")) is none
  expect monthly.occurrence_on(date("2027-03-31")) == 2

  leap = Schedule { every: :year, first_on: date("2028-02-29") }
  expect leap.occurrence_on(date("2029-02-28")) == 1 and leap.occurrence_on(date("2032-02-29")) == 4
}

test "the first and last days of the calendar are handled" (schedule: Schedule) {
  _ = schedule.occurrence_on(date(each("0000-01-01", "9999-12-31")))
}

type DayInFourYears = Int where 0 <= it < 1_461

test "a schedule agrees with listing each occurrence's days" (
  interval: Interval,
  offset: DayInFourYears,
  window: u16,
) {
  first_on = date("2026-01-01").plus_days(offset) else panic("it's in range")
  schedule = Schedule { every: interval, first_on, window_days: 1 + window % interval.shortest }
  var listed = Map<Date, Int>()
  for number in 0..=2_200 / interval.shortest {
    start = match interval {
      :day => first_on.plus_days(number)
      :week => first_on.plus_days(7 * number)
      :month => first_on.plus_months(number)
      :year => first_on.plus_months(12 * number)
    }

    for i in 0..schedule.window_days {
      day = start?.plus_days(i) else panic("it's in range")
      expect listed.put(day, number) is none
    }
  }

  for day in date("2025-12-01").through(date("2031-12-31")) {
    expect schedule.occurrence_on(day) == listed.get(day)
  }
}
