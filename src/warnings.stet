// Lines for the user about what does nothing, and so may be a typo for something that would.
import time { Date }
import unicode
import ./outline { JobLine, Outline }
import ./status { Status }

// They come by kind, and then in the order of the file's lines.
pub fn find_warnings(
  file: Outline,
  statuses: [Status],
  starts: Date,
  today: Date?,
  needless_closures: [Date],
) -> List<Text> {
  closure_warnings(file, needless_closures)
    + file.jobs.flat_map(wait_warnings)
    + date_warnings(file.jobs, statuses, starts)
    + today_warnings(file, statuses, starts, today)
}

// A company may paste in all its holidays, so these get just one line.
fn closure_warnings(file: Outline, needless: [Date]) -> List<Text> {
  if needless.is_empty() { return [] }
  line = file.line_of(:closed) else panic("by default no date is closed")
  listed = needless.map(date => "{date}").join(", ")
  ["line {line}: check these closed dates, which change nothing: {listed}"]
}

fn wait_warnings(job: JobLine) -> List<Text> {
  var seen = Set<Text>(), warnings = List<Text>()
  for name in job.waits_for {
    if not seen.add(unicode.name_key(name)) {
      warnings.push("line {job.line}: check this job's waits, which name \"{name}\" again")
    }
  }

  warnings
}

fn date_warnings(jobs: [JobLine], statuses: [Status], starts: Date) -> List<Text> {
  var warnings = List<Text>()
  for job, status in statuses {
    if status is :not_before(until) and until.date < starts {
      problem = "which is earlier than \"starts\": {until.date}"
      warnings.push("line {jobs[job].line}: check this job's \"not before\", {problem}")
    }
  }

  warnings
}

// Work may begin ahead of the start, but it's likelier that one of the two dates is wrong.
fn today_warnings(file: Outline, statuses: [Status], starts: Date, today: Date?) -> List<Text> {
  date = today else return []
  if date >= starts or not statuses.any(status => status.has_begun()) { return [] }

  line = file.line_of(:today) else panic("today has no default")
  ["line {line}: check \"today\", which is earlier than \"starts\" though work has begun: {date}"]
}
