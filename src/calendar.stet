// The company's working time. The simulation counts only working minutes, and this module converts
// between those and dates.
import time { Date }

pub table Weekday | short_name: Str {
  monday          | "Mon"
  tuesday         | "Tue"
  wednesday       | "Wed"
  thursday        | "Thu"
  friday          | "Fri"
  saturday        | "Sat"
  sunday          | "Sun"
}

pub fn weekday_of(date: Date) -> Weekday { Weekday.all[date.weekday() - 1] }

// Minutes since midnight, up to 24:00.
pub type ClockTime = Int where 0 <= it <= 24 * 60

pub data Hours { start: ClockTime, end: ClockTime } where start < end

pub fn Hours.minutes(self) -> Int { @end - @start }

// Working days are numbered from 0. A job that ends as the day does is finished on that day.
pub fn Hours.day_of(self, finish: u32) -> Size {
  claim finish <= (result + 1) * @minutes()
  claim result == 0 or finish > result * @minutes()

  max(Int(finish) - 1, 0) / @minutes()
}

// Working time counts from `first_day`.
pub data Calendar { first_day: Date, weekdays: Set<Weekday>, hours: Hours, closed: Set<Date> }

fn Calendar.is_working_day(self, date: Date) -> Bool {
  @weekdays.has(weekday_of(date)) and not @closed.has(date)
}

// Whether closing on this date takes away a working day, from `first` to `last`.
fn Calendar.is_worked_if_open(self, date: Date, first: Date, last: Date) -> Bool {
  first <= date <= last and @weekdays.has(weekday_of(date))
}

// The closed dates that take away a working day up to `last`, in order.
pub fn Calendar.closures(self, last: Date) -> List<Date> {
  claim every date: Date {
    result.has(date) == (@closed.has(date) and @is_worked_if_open(date, @first_day, last))
  }

  @closed.keys().filter(date => @is_worked_if_open(date, @first_day, last)).sorted()
}

// Of these closed dates, those that take away no working day from `first` to `last`. A repeat is
// one of them.
pub fn Calendar.needless_closures(self, dates: [Date], first: Date, last: Date) -> List<Date> {
  var seen = Set<Date>(), needless = List<Date>()
  for date in dates {
    is_repeat = not seen.add(date)
    if is_repeat or not @is_worked_if_open(date, first, last) { needless.push(date) }
  }

  needless
}

// The working minutes from the first day until this time on this date.
pub spec fn Calendar.time_until(self, date: Date, clock: ClockTime) -> Int {
  opaque

  claim result >= 0

  if date.day_number() < @first_day.day_number() { return 0 }
  @whole_days_until(date.day_number()) + @minutes_on(date, clock)
}

spec fn Calendar.whole_days_until(self, number: time.DayNumber) -> Int {
  decreases max(number - @first_day.day_number(), 0)
  claim result >= 0

  if number <= @first_day.day_number() { return 0 }
  @whole_days_until(number - 1) + @minutes_on(Date.from_day_number(number - 1), @hours.end)
}

// How many minutes can be worked before this time on this date.
pub fn Calendar.minutes_before(self, date: Date, clock: ClockTime) -> Size {
  claim result == @time_until(date, clock)

  @minutes_before_each([(date, clock)])[0]
}

// The same for many times, with just one walk through the days.
pub fn Calendar.minutes_before_each(self, times: [(Date, ClockTime)]) -> List<Size> {
  claim result.size == times.size
  claim every at, when in times { result[at] == @time_until(when.0, when.1) }

  first = @first_day.day_number()
  last = times.map(((date, _)) => date.day_number()).max() else first

  // The minutes before each day begins.
  var before_day: List<Size> = [0]
  for number in first..last {
    invariant every day, minutes in before_day { minutes == @whole_days_until(first + day) }

    whole_day = @minutes_on(Date.from_day_number(number), @hours.end)
    before_day.push(before_day[number - first] + whole_day)
  }

  times.map(((date, clock)) => {
    day = date.day_number() - first
    if day < 0 { 0 } else { before_day[day] + @minutes_on(date, clock) }
  })
}

// How many minutes of this one day can be worked before this time.
fn Calendar.minutes_on(self, date: Date, clock: ClockTime) -> Size {
  if @is_working_day(date) { clock.clamp(@hours.start, @hours.end) - @hours.start } else { 0 }
}

const last_date = Date { year: 9999, month: 12, day: 31 }

// The dates of the first `count` working days, or none if they go past the year 9999.
pub fn Calendar.working_days(self, count: Size) -> List<Date>? {
  claim if result is some(dates) {
    dates.size == count and every date in dates { date.day_number() >= @first_day.day_number() }
  }

  var days = List<Date>()
  for number in @first_day.day_number()..=last_date.day_number() {
    if days.size == count { break }
    day = Date.from_day_number(number)
    if @is_working_day(day) { days.push(day) }
  }

  if days.size == count { days } else { none }
}
