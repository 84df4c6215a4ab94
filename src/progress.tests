import random
import time { Date }
import ./calendar { Weekday }
import ./helpers { clock_text, nth_date }
import ./pilot
import ./plain
import ./production { Production }
import ./sample_files { with_today }
import ./simulation
import ./tally { Criticality }
import ./what_ifs

test "a job waits for the later of its date and its waits, in working time from today" {
  (date, start) = each(
    ("2027-02-01", 60),
    ("2027-02-02 10:01", 61),
    ("2027-02-03", 480),
    ("2027-02-05 19:00", 4 * 480),
    ("2027-02-07 12:00", 4 * 480),
    ("2027-02-08 09:30", 4 * 480 + 30),
  )

  model =
    Production.parse("{with_today}A | 1h | 1h | 1h\nB | 5m | 5m | 5m | A | not before {date}").model
  longest = model.estimates.map(estimate => estimate.longest)
  expect plain.schedule(model.plan, longest).earliest_finish[..2] == [60, start + 5]
}

test "a job that's done is off the critical path, so the shortcut needn't draw it" {
  model = Production.parse("""
    {with_today}Cut | 1h | 2h | 3h | | done
    Sew | 1h | 2h | 3h | Cut | done
    Fit | 1h | 2h | 3h | Sew
    """).model

  sampler = draws.Sampler.new(model.estimates, 1)
  expect pilot.choose(model.plan, model.estimates, sampler, 320) == [false, false, true]
}

// The rest of this file compares generated files with a slow model that works through the wall
// clock's minutes. It has no holds, plan or calendar, and finds what's critical by trying one more
// minute on it.

// Days are numbered from a Monday. They're ten minutes long, so that ties are common.
data When { day: Int, clock: Int }

When is Ordered

const day_start = 9 * 60
const day_end = day_start + 10

fn When.written(self) -> Text { "{nth_date(@day)} {clock_text(@clock)}" }

fn any_when(edit rng: random.Rng, day: Int) -> When {
  When { day, clock: [0, day_start - 2 + rng.below(15), 24 * 60][rng.below(3)] }
}

data Job {
  planned: Estimate,
  waits: List<Int>,
  is_done: Bool,
  left: Estimate?,
  not_before: When?,
  what_if: Int? = none,
}

// A file's text, its jobs, and when each of its working minutes begins.
data Show { text: Text, jobs: List<Job>, minutes: List<When>, opens: When }

fn any_jobs(edit rng: random.Rng) -> List<Job> {
  waits_for = helpers.any_waits(edit rng, 2 + rng.below(7))
  planned = helpers.any_estimates(edit rng, waits_for.size, 12)
  var jobs = List.filled_by(waits_for.size, job => Job {
    planned: planned[job],
    waits: waits_for[job],
    is_done: false,
    left: none,
    not_before: none,
  })

  // Each step finishes or begins a job that's ready. There are too few to finish them all.
  for _ in 0..rng.below(jobs.size) {
    ready = List
      .filled_by(jobs.size, job => job)
      .filter(job => not jobs[job].is_done and jobs[job].waits.all(other => jobs[other].is_done))
    edit job = jobs[ready[rng.below(ready.size)]]
    job.is_done = rng.below(3) > 0
    job.left = if job.is_done { none } else { helpers.any_estimates(edit rng, 1, 12)[0] }
  }

  for edit job in jobs {
    if job.is_done or job.left is not none or job.planned.shortest == 0 { continue }
    day = rng.below(12)
    if rng.below(3) > 0 { job.not_before = any_when(edit rng, day) }
  }

  jobs
}

fn durations_text(estimate: Estimate, between: Str) -> Text {
  "{estimate.shortest}m{between}{estimate.likeliest}m{between}{estimate.longest}m"
}

fn Job.status_text(self) -> Text {
  if @is_done { return "done" }
  if @left is some(left) { return "left {durations_text(left, ", ")}" }
  when = @not_before else return ""
  "not before {when.written().trim_suffix(" 00:00")}"
}

fn any_show(edit rng: random.Rng) -> Show {
  (starts, today, opening_day) = (rng.below(5), rng.below(7), 10 + rng.below(6))
  (day_off, closed) = (rng.below(7), 1 + rng.below(12))
  (opens, jobs) = (any_when(edit rng, opening_day), any_jobs(edit rng))
  var text: Text = """
    starts: {nth_date(starts)}
    today: {nth_date(today)}
    opens: {opens.written()}
    days: {Weekday.all.filter(day => Int(day) != day_off).map(day => day.short_name).join(" ")}
    hours: {clock_text(day_start)}-{clock_text(day_end)}
    closed: {nth_date(closed)}
    """

  for number, job in jobs {
    waits = job.waits.map(earlier => "Job {earlier}").join(", ")
    text += "\nJob {number} | {durations_text(job.planned, " | ")} | {waits} | {job.status_text()}"
  }

  var minutes = List<When>()
  for day in max(starts, today)..30 {
    if day % 7 == day_off or day == closed { continue }
    for clock in day_start..day_end { minutes.push(When { day, clock }) }
  }

  Show { text, jobs, minutes, opens }
}

// Gives about half of the unfinished jobs a what-if, and returns those as options, in any order.
fn Show.add_what_ifs(edit self, edit rng: random.Rng) -> List<Text> {
  var options = List<Text>()
  for number, edit job in @jobs {
    if job.is_done or rng.below(2) == 0 { continue }
    estimate = job.left else job.planned
    minutes = Int(estimate.shortest) + rng.below(Int(estimate.longest - estimate.shortest) + 1)
    job.what_if = minutes
    options.push("job {number}={minutes}m")
  }

  rng.shuffle(edit options)
  options
}

// Each job has the random bits that it would have if there were no statuses or what-ifs.
fn Show.durations(self, seed: u64, trial: Size) -> List<Int> {
  bits = helpers.plain_bits(seed, trial, @jobs.size)
  List.filled_by(@jobs.size, number => {
    job = @jobs[number]
    if job.what_if is some(minutes) { return minutes }
    if job.is_done { 0 } else { Int((job.left else job.planned).duration(bits[number])) }
  })
}

// The first working minute in which each job's date lets it start.
fn Show.releases(self) -> List<Int> {
  @jobs.map(job => if job.not_before is some(when) { @minutes.count(at => at < when) } else { 0 })
}

// How many working minutes pass before every job is done.
fn Show.finish(self, durations: [Int], releases: [Int]) -> Int {
  var ends = List.filled(@jobs.size, 0)
  for _ in @jobs {
    for number, job in @jobs {
      ready = job.waits.map(earlier => ends[earlier]).max() else 0
      ends[number] = max(ready, releases[number]) + durations[number]
    }
  }

  ends.max() else panic("there's a job")
}

fn one_minute_more(minutes: [Int], job: Int) -> List<Int> {
  List.filled_by(minutes.size, other => minutes[other] + Int(other == job))
}

fn count_one(edit counts: Criticality, is_late: Bool) {
  if is_late { counts.when_late += 1 } else { counts.when_on_time += 1 }
}

test "with progress, dates and what-ifs, every count is what the wall clock gives" (seed: u32) {
  var rng = random.new(seed)
  var show = any_show(edit rng)
  options: List<Text> = if each(false, true) { show.add_what_ifs(edit rng) } else { [] }
  (releases, trials) = (show.releases(), 70)

  var late = 0, finishes = Map<Date, Int>()
  var jobs = show.jobs.map(_ => Criticality {}), dates = show.jobs.map(_ => Criticality {})
  for trial in 0..trials {
    durations = show.durations(seed, trial)
    finish = show.finish(durations, releases)
    last_minute = show.minutes[max(finish - 1, 0)]
    is_late = finish > 0 and last_minute >= show.opens
    late += Int(is_late)
    finishes.increment(nth_date(last_minute.day))
    for job in 0..show.jobs.size {
      if show.finish(one_minute_more(durations, job), releases) > finish {
        count_one(edit jobs[job], is_late)
      }

      if show.finish(durations, one_minute_more(releases, job)) > finish {
        count_one(edit dates[job], is_late)
      }
    }
  }

  parsed = what_ifs.apply(Production.parse(show.text), options)
  expect parsed.what_ifs.map(what_if => "job {what_if.job}={what_if.minutes}m") == options

  tally = simulation.simulate(parsed.model, seed, trials, check: true)
  expect tally.late == late and tally.on_time == trials - late
  expect Map.of_pairs(tally.finishes.map((day, count) => (parsed.dates[day], count))) == finishes

  numbers = List.filled_by(show.jobs.size, job => job)
  expect parsed.unfinished_jobs() == numbers.filter(job => not show.jobs[job].is_done)
  for job in parsed.unfinished_jobs() { expect tally.jobs[job] == jobs[job] }

  held = numbers.filter(job => releases[job] > 0)
  expect parsed.holds.map(hold => Int(hold.job)) == held
  expect tally.jobs[show.jobs.size..] == held.map(job => dates[job])
}
