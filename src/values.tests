const seven_hours = Hours { start: 10 * 60, end: 17 * 60 }

fn minutes(text: Str) -> u32? { duration(text, seven_hours) }

test minutes {
  "0"           => 0
  "45m"         => 45
  "2h"          => 120
  "1d"          => 420
  "1.5d"        => 630
  "1h30m"       => 90
  "2d 1h 5m"    => 905
  "0.33h"       => 20
  ".5d"         => 210
  "2d .4h"      => 864
  "2d0.4h"      => 864
  "2d4h"        => 1080
  "4294967295m" => 4_294_967_295
}

test "a duration that's unclear or too large isn't read" {
  text =
    each("", "5", "h", "-1h", "1w", "1h 30", "30m 1h", "1h 1h", "1..5h", "1,5h", "2 days", "1é")
  expect minutes(text) is none
  expect minutes(each("4294967296m", "1h 4294967295m", "9000000000000d", "{"9".repeat(30)}m"))
    is none
}

test "a point is never read in place of a space, or after the last unit" {
  amounts = ["", "0", "4", "30", "1.5", ".5", "2."]
  var parts = List<Text>()
  for unit in ["d", "h", "m"] {
    amount = amounts[each(0..7)]
    if not amount.is_empty() { parts.push("{amount}{unit}") }
  }

  for at in 1..=parts.size {
    (before, after) = (parts[..at].join(" "), parts[at..].join(" "))
    expect minutes("{before} {after}") is not none
    expect minutes("{before}.{after}") is none
    expect minutes("{before}. {after}") is none
  }
}

test "working hours run forward within a day" {
  expect hours("10:00-17:00") == seven_hours
  expect hours("00:00 - 24:00") == Hours { start: 0, end: 1440 }
  expect hours(each("17:00-10:00", "10:00-10:00", "10:00", "9-5", "10:00:30-17:00", "10:00-24:01"))
    is none
}

test "opening needs a real date and a time" {
  expect date_and_time("2027-03-19 19:30") is some((Date { year: 2027, month: 3, day: 19 }, 1170))
  expect date_and_time(each("2027-03-19", "2027-02-29 19:30", "2027-03-19 07:30 pm")) is none
}

test "lists of days and dates" {
  expect weekdays("Mon, tue SAT") == Set.of([Weekday.monday, :tuesday, :saturday])
  expect weekdays(each("", "Mon Funday", "Mon-Fri", "Mon Tue tue Thu")) is none
  expect dates("2027-02-15, 2027-03-26")?.size == 2
  expect dates("2027-02-15 soon") is none
}
