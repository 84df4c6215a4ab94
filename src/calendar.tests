fn date(text: Str) -> Date { Date.parse(text) else panic("that's a date") }

// Nine to five on weekdays, from Thursday, with the next Monday off.
fn office() -> Calendar {
  Calendar {
    first_day: date("2027-02-11"),
    weekdays: Set.of(Weekday.all[..5]),
    hours: Hours { start: 9 * 60, end: 17 * 60 },
    closed: Set.of([date("2027-02-15")]),
  }
}

test "weekends and closed days aren't working days" {
  expect office().working_days(3) == [date("2027-02-11"), date("2027-02-12"), date("2027-02-16")]
}

test "only the working hours before a time count" {
  expect office().minutes_before(date("2027-02-10"), 20 * 60) == 0
  expect office().minutes_before(date("2027-02-11"), 8 * 60) == 0
  expect office().minutes_before(date("2027-02-12"), 10 * 60 + 30) == 480 + 90
  expect office().minutes_before(date("2027-02-12"), 20 * 60) == 960
  expect office().minutes_before(date("2027-02-15"), 12 * 60) == 960
}

test "many times may be asked about at once, in any order" {
  times: [(Date, ClockTime); 4] = [
    (date("2027-02-16"), 10 * 60),
    (date("2026-02-16"), 10 * 60),
    (date("2027-02-11"), 24 * 60),
    (date("2027-02-16"), 0),
  ]

  expect office().minutes_before_each(times) == [1020, 0, 480, 960]
  expect office().minutes_before_each([]) == []
}

test "the calendar ends with the year 9999" {
  last_days = Calendar { ..office(), first_day: date("9999-12-30") }
  expect last_days.working_days(2) == [date("9999-12-30"), date("9999-12-31")]
  expect last_days.working_days(3) is none
}

test "a finish is within the minutes before a time just if the clock says so" (
  hours: Hours,
  finish: u16,
  days_to_opening: u8,
  clock: ClockTime,
) {
  calendar = Calendar { ..office(), hours }
  opening = calendar.first_day.plus_days(days_to_opening) else panic("that's within a year")
  minutes = u32(1 + Int(finish) % (100 * hours.minutes()))

  day = hours.day_of(minutes)
  dates = calendar.working_days(day + 1) else panic("that's within a year")
  finish_clock = hours.start + Int(minutes) - day * hours.minutes()
  is_in_time = dates[day] < opening or (dates[day] == opening and finish_clock <= clock)
  expect (minutes <= calendar.minutes_before(opening, clock)) == is_in_time
}
