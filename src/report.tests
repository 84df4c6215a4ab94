import random
import ./calendar { ClockTime, Hours }
import ./helpers { clock_text, nth_date }
import ./simulation
import ./tally { Criticality }

// It starts on a Monday, and opens on the Friday.
fn show_with(jobs: Str) -> Production {
  Production.parse("starts: 2027-02-01\nopens: 2027-02-05 19:30\n{jobs}")
}

test "finish dates skip the weekend, and mark opening" {
  finishes = Map.of_pairs([(5, 30), (2, 10), (4, 60)])
  expect finish_dates(show_with("A | 1d | 5d | 9d"), Tally {
    on_time: 70,
    late: 30,
    finishes,
    jobs: [],
  }) == """
    LIKELY FINISH
      10% chance by Wed 3 Feb 2027
      50% chance by Fri 5 Feb 2027
      80% chance by Mon 8 Feb 2027
      95% chance by Mon 8 Feb 2027

      Done by the end of  Chance        Range
      Wed 3 Feb 2027       10.0%    5.5-17.5%           #####
      Thu 4 Feb 2027       10.0%    5.5-17.5%
      Fri 5 Feb 2027       70.0%   60.4-78.2%  opening  ##############################
      Mon 8 Feb 2027        100%  96.3-100.0%  late     ###############

    """
}

test "the chart stays short, and ends with the last finish, however far apart they are" {
  show = show_with("A | 1d | 5d | 500d")
  last = each(0, 19, 20, 21, 39, 40, 499)
  var tally = Tally { on_time: 1, late: 1, finishes: Map.of_pairs([(0, 1)]), jobs: [] }
  tally.finishes.increment(last)
  rows = finish_chart(show, tally).lines().map(row => "{row}")
  expect rows.size <= 1 + max_chart_rows
  expect rows[1].contains("#")
  expect rows[rows.size - 1].starts_with("  {long_date(show.dates[last])}")
}

const four_jobs =
  "Hang | 1h | 2h | 3h\nSew | 1d | 2d | 4d 90m\nPaint | 1d | 1d | 1d\nBuy | 0 | 0 | 9d"

fn critical_in(counts: [(Size, Size)]) -> List<Criticality> {
  counts.map(((when_late, when_on_time)) => Criticality { when_late, when_on_time })
}

test "jobs are ranked by late trials, and then by how far they may overrun" {
  jobs = critical_in([(10, 900), (10, 0), (100, 90), (0, 900)])
  tally = Tally { on_time: 900, late: 100, jobs }
  expect threats(show_with(four_jobs), tally, all_jobs: false) == """
    HOW OFTEN EACH JOB IS ON THE CRITICAL PATH
      Job    When late        Range  When on time        Range  May overrun
      Paint       100%  96.3-100.0%         10.0%    8.2-12.2%            0
      Sew        10.0%    5.5-17.5%            0%     0.0-0.5%    2d 1h 30m
      Hang       10.0%    5.5-17.5%          100%  99.5-100.0%           1h
      Add --all to see the other 1 job.

    """

  expect threats(show_with(four_jobs), tally, all_jobs: true).lines()[5].words().list()
    == ["Buy", "0%", "0.0-3.7%", "100%", "99.5-100.0%", "9d"]
}

test "if no trial is late, jobs are ranked by the trials that are on time" {
  tally = Tally { on_time: 100, jobs: critical_in([(0, 30), (0, 0), (0, 70), (0, 0)]) }
  expect threats(show_with(four_jobs), tally, all_jobs: false) == """
    HOW OFTEN EACH JOB IS ON THE CRITICAL PATH
      Job    When late  Range  When on time       Range  May overrun
      Paint          -      -         70.0%  60.4-78.2%            0
      Hang           -      -         30.0%  21.8-39.6%           1h
      Add --all to see the other 2 jobs.

    """
}

// The words of each row of threats, and of any line below them.
fn threat_rows(show: Production, tally: Tally, all_jobs: Bool) -> List<List<Text>> {
  threats(show, tally, all_jobs).lines()[2..].map(row => row.words().map(word => "{word}"))
}

test "the threats are the top of --all's list, down to the 20th that may overrun" (seed: u32) {
  var rng = random.new(seed)
  var lines = List<Text>(), jobs = List<Criticality>()
  for job in 0..each(0, 19, 20, 21, 45) {
    lines.push("Risk{job} | 1h | 1h | {61 + rng.below(3)}m")
    jobs.push(Criticality { when_late: 1 + rng.below(5), when_on_time: 1 + rng.below(5) })
  }

  // These can't overrun, or are never critical.
  for job in 0..1 + rng.below(60) {
    (estimate, most) = [("0 | 0 | 0", 7), ("1h | 2h | 2h", 7), ("0 | 1h | 9d", 1)][rng.below(3)]
    at = rng.below(lines.size + 1)
    lines.insert(at, "Other{job} | {estimate}")
    jobs.insert(at, Criticality { when_late: rng.below(most), when_on_time: rng.below(most) })
  }

  (late, share_column) = each((10, 1), (0, 3))
  (show, tally) = (show_with(lines.join("\n")), Tally { on_time: 10, late, jobs })
  var expected = List<List<Text>>()
  for row in threat_rows(show, tally, all_jobs: true) {
    if row[share_column] == "0%" or expected.count(above => above[0].starts_with("Risk")) == 20 {
      break
    }

    expected.push(row)
  }

  others = lines.size - expected.size
  if others > 0 {
    last_line = "Add --all to see the other {others} {if others == 1 { "job" } else { "jobs" }}."
    expected.push(last_line.words().map(word => "{word}"))
  }

  expect threat_rows(show, tally, all_jobs: false) == expected
}

test "a job that's done is never listed or counted, even if the tally has it as critical" {
  show = show_with("""
    today: 2027-02-02
    Cut | 1d | 2d | 9d | | done
    Sew | 1d | 2d | 9d | Cut | left 0, 1h, 3h
    Buy | 0 | 0 | 0
    """)

  tally = Tally { late: 100, jobs: critical_in([(100, 0), (100, 0), (0, 0)]) }
  expect threats(show, tally, all_jobs: false) == """
    HOW OFTEN EACH JOB IS ON THE CRITICAL PATH
      Job  When late        Range  When on time  Range  May overrun
      Sew       100%  96.3-100.0%             -      -           2h
      Add --all to see the other 1 job.

    """

  rows = threats(show, tally, all_jobs: true).lines()[2..].map(row => "{row[2..5]}")
  expect rows == ["Sew", "Buy"]
}

test "a date is shown as it's given, even at midnight" {
  show = show_with("""
    A | 1d | 1d | 1d | | not before 2027-02-03 00:00
    B | 1d | 1d | 1d | | not before 2027-02-01 24:00
    """)

  tally = Tally { on_time: 100, jobs: critical_in([(0, 0), (0, 0), (0, 100), (0, 0)]) }
  expect critical_dates(show, tally) == """
    HOW OFTEN EACH DATE IS ON THE CRITICAL PATH
      Job  Not before            When late  Range  When on time        Range
      A    Wed 3 Feb 2027 00:00          -      -          100%  96.3-100.0%
      B    Mon 1 Feb 2027 24:00          -      -            0%     0.0-3.7%

    """
}

test "for a matinee, being done by the end of opening day is late" {
  show = Production.parse("starts: 2027-02-01\nopens: 2027-02-05 14:00\nA | 1d | 5d | 9d")
  tally = Tally { on_time: 10, late: 90, finishes: Map.of_pairs([(3, 10), (4, 90)]), jobs: [] }
  expect finish_chart(show, tally) == """
      Done by the end of  Chance        Range
      Thu 4 Feb 2027       10.0%    5.5-17.5%        ####
      Fri 5 Feb 2027        100%  96.3-100.0%  late  ##############################

    """
}

test "no row that isn't marked late has a better chance than the show's odds" (
  hours: Hours,
  opens_at: ClockTime,
  seed: u32,
) {
  var rng = random.new(seed)
  longest = [6, 60][rng.below(2)]  // At 60 days, each row stands for several.
  show = Production.parse("""
    starts: 2027-02-01
    opens: 2027-02-{(2 + rng.below(8)).zero_pad(2)} {clock_text(opens_at)}
    hours: {clock_text(hours.start)}-{clock_text(hours.end)}
    A | 0 | 3d | {longest}d
    """)

  tally = simulation.simulate(show.model, seed, 200)
  odds_of_being_ready = Share { count: tally.on_time, total: 200 }.percent()
  for row in finish_chart(show, tally).lines()[1..] {
    day = show.dates.find_where(date => row.contains(long_date(date))) else panic("it has a date")
    expect row.contains("late") == ((show.dates[day], hours.end) > (show.opens_on, opens_at))
    expect row.contains("late") or tally.finished_by(day) <= tally.on_time
    if row.contains("opening") { expect row.words().get(4) == odds_of_being_ready }
  }
}

// This walks the real days, and uses nothing from the calendar module but the days' names.
test "the calendar in the report is the file's, and the one behind its odds" (
  hours: Hours,
  opens_at: ClockTime,
  seed: u32,
) {
  var rng = random.new(seed)
  (starts, opens) = (rng.below(7), 7 + rng.below(21))
  today: Int? = each(none, some(rng.below(14)))
  first = max(starts, today else 0)
  weekdays = Set.of(List.filled_by(1 + rng.below(9), _ => rng.below(7))).keys()
  closed = List.filled_by(rng.below(20), _ => rng.below(40))
  worked = List.filled_by(400, day => day).filter(day => day >= first and weekdays.has(day % 7))
  open = worked.filter(day => not closed.has(day))
  on_opening_day = if open.has(opens) {
    (opens_at - hours.start).clamp(0, hours.minutes())
  } else {
    0
  }

  allowed = open.count(day => day < opens) * hours.minutes() + on_opening_day

  minutes = each(1, allowed, allowed + 1, allowed + 5 * hours.minutes())
  show = Production.parse("""
    starts: {nth_date(starts)}
    {if today is some(day) { "today: {nth_date(day)}" } else { "" }}
    opens: {nth_date(opens)} {clock_text(opens_at)}
    days: {weekdays.map(day => Weekday.all[day].short_name.upper_ascii()).join(",")}
    hours: {clock_text(hours.start)} - {clock_text(hours.end)}
    closed: {closed.map(day => "{nth_date(day)}").join(" ")}
    Build | {minutes}m | {minutes}m | {minutes}m
    """) catch _ {
    expect allowed == 0
    return
  }

  finish = open[(minutes - 1) / hours.minutes()]
  week = weekdays.sorted().map(day => Weekday.all[day].short_name).join(" ")
  lost = worked.filter(day => closed.has(day) and day <= max(opens, finish))
  listed = lost.map(day => long_date(nth_date(day))).join(", ")
  text = write(show, simulation.simulate(show.model, 1, 1), 1, false)
  expect text.contains("50% chance by {long_date(nth_date(finish))}\n")
  expect text.contains("""
    seed 1

    CALENDAR{if today is some(day) { "\n  Today: {long_date(nth_date(day))}" } else { "" }}
      Work {if first > starts { "resumes" } else { "begins" }}: {long_date(nth_date(open[0]))}
      Working week: {week}, {clock_text(hours.start)}-{clock_text(hours.end)}
      Closed: {if lost.is_empty() { "none" } else { listed }}
      Working time before opening: {duration_text(allowed, hours)}

    ODDS OF BEING READY: {if minutes <= allowed { 100 } else { 0 }}%
    """)
}
