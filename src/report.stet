// The report that the production manager reads.
import printf
import time { Date }
import unicode
import ./calendar { ClockTime, Weekday, weekday_of }
import ./durations { duration_text }
import ./odds { Share }
import ./production { Production }
import ./tally { Tally }

// Lists every job if `all_jobs` is set, and otherwise just the worst threats.
pub fn write(show: Production, tally: Tally, seed: u64, all_jobs: Bool) -> Text {
  var sections: List<Text> = [
    heading(show, tally, seed) + what_if_lines(show),
    calendar_used(show),
    readiness(tally),
    finish_dates(show, tally),
    threats(show, tally, all_jobs),
  ]
  if not show.holds.is_empty() { sections.push(critical_dates(show, tally)) }
  sections.push(footnote)
  sections.join("\n")
}

const footnote: Text = """
  Each range is a 95% confidence interval. It covers only the luck of the draw, which more
  trials reduce, and not any error in the estimates.

  """

fn heading(show: Production, tally: Tally, seed: u64) -> Text {
  clock = clock_time_text(show.opens_at)
  """
    {printf.replace_control_chars(show.title)} opens on {long_date(show.opens_on)} at {clock}.
    {job_count(show)}, {counted(tally.trials(), "trial")}, seed {seed}

    """
}

fn job_count(show: Production) -> Text {
  jobs = counted(show.job_names.written.size, "job")
  if show.today is none { return jobs }

  done = show.statuses.count(status => status is :done)
  under_way = show.statuses.count(status => status is :left(_))
  "{jobs} ({done.with_commas()} done, {under_way.with_commas()} under way)"
}

fn what_if_lines(show: Production) -> Text {
  var text = ""
  for what_if in show.what_ifs {
    name = printf.replace_control_chars(show.job_names.written[what_if.job])
    text += "What if: {name} takes {duration_text(what_if.minutes, show.calendar.hours)}\n"
  }

  text
}

fn calendar_used(show: Production) -> Text {
  hours = show.calendar.hours
  days = Weekday.all.filter(day => show.calendar.weekdays.has(day)).map(day => day.short_name)
  closed = if show.closures.is_empty() { "none" } else { show.closures.map(long_date).join(", ") }
  today = if show.today is some(date) { "  Today: {long_date(date)}\n" } else { "" }
  begins = if show.calendar.first_day > show.starts { "resumes" } else { "begins" }
  """
    CALENDAR
    {today}  Work {begins}: {long_date(show.dates[0])}
      Working week: {days.join(" ")}, {clock_time_text(hours.start)}-{clock_time_text(hours.end)}
      Closed: {closed}
      Working time before opening: {duration_text(show.model.deadline, hours)}

    """
}

fn readiness(tally: Tally) -> Text {
  ready = Share { count: tally.on_time, total: tally.trials() }
  """
    ODDS OF BEING READY: {ready.percent()} (range {ready.range()})
    {counted(tally.on_time, "trial")} on time, {tally.late.with_commas()} late

    """
}

const max_chart_rows = 20
const bar_width = 30

fn finish_dates(show: Production, tally: Tally) -> Text {
  var text = "LIKELY FINISH\n"
  for percent in [10, 50, 80, 95] {
    text += "  {percent}% chance by {long_date(show.dates[tally.day_reaching(percent)])}\n"
  }

  "{text}\n{finish_chart(show, tally)}"
}

// Leaves out the earliest and latest 1% of trials. If the rest are spread over many days, each row
// stands for several.
fn finish_chart(show: Production, tally: Tally) -> Text {
  (first, last) = (tally.day_reaching(1), tally.day_reaching(99))
  step = (last - first + 1).ceil_div(max_chart_rows)
  days = List.filled_by((last - first) / step + 1, row => last - row * step).reversed()
  counts = days.map(day => tally.finished_by(day) - tally.finished_by(day - step))
  tallest = counts.max() else panic("the chart has a row")

  var rows: List<List<Text>> = [["  Done by the end of", "Chance", "Range"]]
  for row, day in days {
    done = Share { count: tally.finished_by(day), total: tally.trials() }
    date = show.dates[day]

    // The opening day is late too, if the curtain rises before that day's work ends.
    is_late = (day + 1) * show.calendar.hours.minutes() > show.model.deadline
    note = if is_late { "late" } else if date == show.opens_on { "opening" } else { "" }
    bar = "#".repeat((counts[row] * bar_width).ceil_div(tallest))
    rows.push(["  {long_date(date)}", done.percent(), done.range(), note, bar])
  }

  unicode.format_table(rows, [:left, :right, :right])
}

const max_threats = 20

// Ranks the jobs by how often they're critical in late trials, or in all trials if none was late.
// Of jobs that tie, as those in one chain do, the one that could overrun by more comes first.
fn threats(show: Production, tally: Tally, all_jobs: Bool) -> Text {
  counts = tally.jobs.map(job => if tally.late > 0 { job.when_late } else { job.when_on_time })
  overruns = show.model.estimates.map(estimate => Int(estimate.longest - estimate.likeliest))
  ranked = show.unfinished_jobs().sorted_by(job => (-counts[job], -overruns[job]))
  ever_critical = ranked.filter(job => counts[job] > 0)
  listed = if all_jobs { ranked[..] } else { worst_threats(ever_critical, overruns) }

  var rows: List<List<Text>> = [
    ["  Job", "When late", "Range", "When on time", "Range", "May overrun"],
  ]
  for job in listed {
    var row: List<Text> = ["  {show.job_names.written[job]}"]
    row.append(critical_cells(tally, job))
    row.push(duration_text(overruns[job], show.calendar.hours))
    rows.push(row)
  }

  var text = "HOW OFTEN EACH JOB IS ON THE CRITICAL PATH\n"
  text += unicode.format_table(rows, [:left, :right, :right, :right, :right, :right])
  if listed.size < ranked.size {
    text += "  Add --all to see the other {counted(ranked.size - listed.size, "job")}.\n"
  }

  text
}

// The ranked jobs, as far as the last place. A job that can't overrun uses up no place.
fn worst_threats(ranked: [Int], overruns: [Int]) -> [Int] {
  require every job in ranked { 0 <= job < overruns.size }

  // A job is listed just if the jobs above it that may overrun leave a place.
  claim result.size <= ranked.size and result == ranked[..result.size]
  claim every at in 0..ranked.size {
    (at < result.size) == (ranked[..at].count(job => overruns[job] > 0) < max_threats)
  }

  // The same jobs that may overrun are listed as if there were no others.
  claim result.filter(job => overruns[job] > 0)
    == ranked.filter(job => overruns[job] > 0).first_items(max_threats)

  var places_used = 0
  for at, job in ranked {
    if overruns[job] > 0 { places_used += 1 }
    if places_used == max_threats { return ranked[..at + 1] }
  }

  ranked
}

fn critical_dates(show: Production, tally: Tally) -> Text {
  var rows: List<List<Text>> = [
    ["  Job", "Not before", "When late", "Range", "When on time", "Range"],
  ]
  for at, hold in show.holds {
    clock = if hold.until.clock is some(given) { " {clock_time_text(given)}" } else { "" }
    var row: List<Text> = [
      "  {show.job_names.written[hold.job]}",
      "{long_date(hold.until.date)}{clock}",
    ]
    row.append(critical_cells(tally, show.hold_number(at)))
    rows.push(row)
  }

  "HOW OFTEN EACH DATE IS ON THE CRITICAL PATH\n"
    + unicode.format_table(rows, [:left, :left, :right, :right, :right, :right])
}

// How often a job or a hold is critical when late, and when on time.
fn critical_cells(tally: Tally, job: Size) -> List<Text> {
  share_cells(tally.jobs[job].when_late, tally.late)
    + share_cells(tally.jobs[job].when_on_time, tally.on_time)
}

// A share and its range, or dashes if there were no such trials.
fn share_cells(count: Size, total: Size) -> List<Text> {
  if total == 0 { return ["-", "-"] }
  share = Share { count, total }
  [share.percent(), share.range()]
}

fn counted(count: Int, noun: Str) -> Text {
  "{count.with_commas()} {noun}{if count == 1 { "" } else { "s" }}"
}

// As in 09:00, or 24:00 for the end of the day.
fn clock_time_text(clock: ClockTime) -> Text {
  "{(clock / 60).zero_pad(2)}:{(clock % 60).zero_pad(2)}"
}

// As in Fri 19 Mar 2027.
fn long_date(date: Date) -> Text {
  "{weekday_of(date).short_name} {date.day} {time.month_names[date.month - 1][..3]} {date.year}"
}
