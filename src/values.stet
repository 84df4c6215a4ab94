// Reads the values in a production file. Each function returns none for text that it can't read.
import time { Date }
import ./calendar { ClockTime, Hours, Weekday }

// Reads HH:MM, from 00:00 to 24:00.
fn clock_time(text: Str) -> ClockTime? {
  if text == "24:00" { return 24 * 60 }
  if text.size != 5 { return none }
  clock = try time.TimeOfDay.parse(text)
  clock.hour * 60 + clock.minute
}

// Reads a range within one day, such as 09:00-17:00.
pub fn hours(text: Str) -> Hours? {
  (from, some(to)) = text.cut('-') else return none
  (start, end) = (try clock_time(from.trim()), try clock_time(to.trim()))
  if start < end { Hours { start, end } } else { none }
}

// Reads a date and a time, such as 2027-03-19 19:30.
pub fn date_and_time(text: Str) -> (Date, ClockTime)? {
  [date, clock] = text.words().list() else return none
  (try Date.parse(date), try clock_time(clock))
}

// Reads one or more days, such as Mon Tue Sat. A day that's there twice is a slip for another.
pub fn weekdays(text: Str) -> Set<Weekday>? {
  var days = Set<Weekday>()
  for word in list_items(text) {
    day = try Weekday.all.first_where(known => known.short_name.equals_no_case_ascii(word))
    if days.has(day) { return none }
    days.add(day)
  }

  if days.is_empty() { none } else { days }
}

// Reads any number of dates, such as 2027-02-15 2027-03-26.
pub fn dates(text: Str) -> List<Date>? {
  var all = List<Date>()
  for word in list_items(text) { all.push(try Date.parse(word)) }
  all
}

// What follows the text's first word, if that's this word in any case.
pub fn after_word(text: Str, word: Str) -> Str? {
  first = try text.words().first()
  if not first.equals_no_case_ascii(word) { return none }
  text.trim_start()[first.size..].trim_start()
}

// Items are separated by spaces, commas or both.
fn list_items(text: Str) -> List<Str> {
  text.split(',').list().flat_map(part => part.words().list())
}
