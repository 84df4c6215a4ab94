// Durations as people write them, such as 2d 4h: how one is read, refused and written back.
import ./calendar { Hours }
import ./draws { Estimate }
import ./outline { mistake }

type Amount = Decimal(6)

const number_chars = ascii_set("0123456789.")

// Reads a duration such as 45m, 1.5d or 2h 30m, as minutes. A day is a working day. The units have
// to go from large to small, and each part is rounded to the nearest minute.
pub fn parse_duration(text: Str, hours: Hours) -> u32? {
  if text == "0" { return 0 }
  if text.is_empty() { return none }

  var rest = text, total: u32 = 0
  for (unit, unit_minutes) in [("d", hours.minutes()), ("h", 60), ("m", 1)] {
    number_end = rest.skip(0, number_chars)
    after_unit = rest[number_end..].strip_prefix(unit) else continue
    if after_unit.starts_with(".") { return none }  // 2d.4h is likelier 2d 4h than 2d 0.4h.

    amount = try Amount.read(rest[..number_end])
    minutes = try amount.mul_div(unit_minutes, 1, :half_up)
    total = try u32.of(Int(total) + minutes.to_int(:half_up))
    rest = after_unit.trim_start()
  }

  if rest.is_empty() { total } else { none }
}

// What to tell the user about a text that `parse_duration` can't read.
pub fn duration_problem(text: Str) -> Text {
  "can't use \"{text}\" as a duration. Write one such as 45m, 1.5d or 2h 30m"
}

// As a production file would have it, such as 2d 4h.
pub fn duration_text(minutes: Size, hours: Hours) -> Text {
  if minutes == 0 { return "0" }
  rest = minutes % hours.minutes()
  parts = [(minutes / hours.minutes(), "d"), (rest / 60, "h"), (rest % 60, "m")]
  parts.filter(part => part.0 > 0).map(((count, unit)) => "{count}{unit}").join(" ")
}

// Reads a shortest, a likeliest and a longest duration from this line of the file.
pub fn read_estimate(line: Int, texts: [Str; 3], hours: Hours) -> Estimate {
  shortest = read_duration(line, texts[0], hours)
  likeliest = read_duration(line, texts[1], hours)
  longest = read_duration(line, texts[2], hours)
  if not (shortest <= likeliest <= longest) {
    fail mistake(line, "the durations have to be in the order shortest, likeliest, longest")
  }

  Estimate { shortest, likeliest, longest }
}

fn read_duration(line: Int, text: Str, hours: Hours) -> u32 {
  parse_duration(text, hours) else fail mistake(line, duration_problem(text))
}
