const seven_hours = Hours { start: 10 * 60, end: 17 * 60 }

fn minutes(text: Str) -> u32? { parse_duration(text, seven_hours) }

test minutes {
  "0"           => 0
  "45m"         => 45
  "2h"          => 120
  "1d"          => 420
  "1.5d"        => 630
  "1h30m"       => 90
  "2d 1h 5m"    => 905
  "0.33h"       => 20
  ".5d"         => 210
  "2d .4h"      => 864
  "2d0.4h"      => 864
  "2d4h"        => 1080
  "4294967295m" => 4_294_967_295
}

test "a duration that's unclear or too large isn't read" {
  text =
    each("", "5", "h", "-1h", "1w", "1h 30", "30m 1h", "1h 1h", "1..5h", "1,5h", "2 days", "1é")
  expect minutes(text) is none
  expect minutes(each("4294967296m", "1h 4294967295m", "9000000000000d", "{"9".repeat(30)}m"))
    is none
}

test "a point is never read in place of a space, or after the last unit" {
  amounts = ["", "0", "4", "30", "1.5", ".5", "2."]
  var parts = List<Text>()
  for unit in ["d", "h", "m"] {
    amount = amounts[each(0..7)]
    if not amount.is_empty() { parts.push("{amount}{unit}") }
  }

  for at in 1..=parts.size {
    (before, after) = (parts[..at].join(" "), parts[at..].join(" "))
    expect minutes("{before} {after}") is not none
    expect minutes("{before}.{after}") is none
    expect minutes("{before}. {after}") is none
  }
}

test "a duration in the report reads back as the same minutes" (minutes: u32, hours: Hours) {
  expect parse_duration(duration_text(minutes, hours), hours) == minutes
}
