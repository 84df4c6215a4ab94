test "working hours run forward within a day" {
  expect hours("10:00-17:00") == Hours { start: 600, end: 1020 }
  expect hours("00:00 - 24:00") == Hours { start: 0, end: 1440 }
  expect hours(each("17:00-10:00", "10:00-10:00", "10:00", "9-5", "10:00:30-17:00", "10:00-24:01"))
    is none
}

test "opening needs a real date and a time" {
  expect date_and_time("2027-03-19 19:30") is some((Date { year: 2027, month: 3, day: 19 }, 1170))
  expect date_and_time(each("2027-03-19", "2027-02-29 19:30", "2027-03-19 07:30 pm")) is none
}

test "days and dates are read from a list, unless one is wrong or a day is repeated" {
  expect weekdays("Mon, tue SAT") == Set.of([Weekday.monday, :tuesday, :saturday])
  expect weekdays(each("", "Mon Funday", "Mon-Fri", "Mon Tue tue Thu")) is none
  expect dates("2027-02-15, 2027-03-26")?.size == 2
  expect dates("2027-02-15 soon") is none
}
