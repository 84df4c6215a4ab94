// Production files, and what becomes of them, for the tests of several modules.
import random
import ./draws { Estimate }
import ./helpers
import ./production { Production }
import ./report
import ./simulation

// From a Monday to noon on the Friday. These are a file's first two lines.
pub const opens_friday = "starts: 2027-02-01\nopens: 2027-02-05 12:00\n"

// The same with a third line, which makes today the Tuesday.
pub const with_today = "{opens_friday}today: 2027-02-02\n"

// Why a file is refused, which is nothing if it's accepted.
pub fn problems(text: Str) -> List<Text> {
  _ = Production.parse(text) catch refusal { return refusal.problems }
  []
}

// The odds that a file gets, as its whole report, or none if it's refused.
pub fn report_for(text: Str) -> Text? {
  show = Production.parse(text) catch _ { return none }
  report.write(show, simulation.simulate(show.model, 1, 20), 1, true)
}

// A job's cells, as someone might write them: in any case, and in any mix of units.
fn job_cells(
  edit rng: random.Rng,
  job: Int,
  estimate: Estimate,
  waits: [Int],
  day: Int,
) -> List<Text> {
  var cells: List<Text> = ["Job {job}"]
  for minutes in [estimate.shortest, estimate.likeliest, estimate.longest] {
    cells.push(match rng.below(3) {
      0 => "{minutes}m"
      1 => "{minutes / 60}h{minutes % 60}m"
      else => "{Int(minutes) / day}d {Int(minutes) % day}m"
    })
  }

  cells.push(waits.map(earlier => "{["job", "JOB", " Job"][rng.below(3)]} {earlier}").join(","))
  cells
}

pub data AnyFile { waits_for: List<List<Int>>, estimates: List<Estimate>, jobs: List<List<Text>> }

pub fn any_file(edit rng: random.Rng, day: Int) -> AnyFile {
  waits_for = helpers.any_waits(edit rng, 2 + rng.below(12))
  estimates = helpers.any_estimates(edit rng, waits_for.size, 3000)
  jobs = List.filled_by(
    waits_for.size,
    job => job_cells(edit rng, job, estimates[job], waits_for[job], day),
  )
  AnyFile { waits_for, estimates, jobs }
}

pub fn job_lines(jobs: [List<Text>]) -> Text { jobs.map(cells => cells.join(" | ")).join("\n") }

// The lines of a file with every setting, and a comment above each job.
pub fn any_lines(edit rng: random.Rng) -> List<Text> {
  var lines: List<Text> = [
    "show: Lear",
    "starts: 2027-02-01",
    "opens: 2027-02-19 19:30",
    "days: Mon Tue Thu",
    "hours: 10:00-17:00",
    "closed: 2027-02-02",
    "today: 2027-02-04",
  ]
  rng.shuffle(edit lines)
  for job in any_file(edit rng, 7 * 60).jobs { lines.append(["// Next", job.join(" | ")]) }
  lines
}
