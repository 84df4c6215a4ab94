// What-ifs, each of which fixes one job's time for a run, without a change to the file.
import unicode
import ./production { Production }
import ./progress { exactly }
import ./report { duration_text }
import ./simulation { Model }
import ./values

// The job takes exactly this long. If it's under way, that's the time remaining.
pub data WhatIf { job: Size, minutes: u32 }

// A what-if as it was given, and why it can't be used.
pub data Unusable { given: Text, reason: Text }

// Changes only those jobs' estimates. So every job keeps its number, which chooses its draws, and
// the calendar and the warnings are still the file's.
pub fn apply(take show: Production, texts: [Text]) -> Production {
  what_ifs = read_all(show, texts)
  var estimates = copy show.model.estimates
  for what_if in what_ifs { estimates[what_if.job] = exactly(what_if.minutes) }

  Production { ..show, model: Model { ..show.model, estimates }, what_ifs }
}

// Reads what-ifs such as "Build the revolve=7d 4h", and fails at the first that can't be used.
fn read_all(show: Production, texts: [Text]) -> List<WhatIf> {
  if texts.is_empty() { return [] }

  var numbers = Map<Text, Size>()
  for job, name in show.job_names { numbers[unicode.name_key(name)] = job }

  var what_ifs = List<WhatIf>(), seen = Set<Size>()
  for given in texts {
    what_if = read_one(show, numbers, given)
    if not seen.add(what_if.job) {
      fail Unusable { given, reason: "\"{show.job_names[what_if.job]}\" already has a what-if" }
    }

    if range_problem(show, what_if) is some(reason) { fail Unusable { given, reason } }
    what_ifs.push(what_if)
  }

  what_ifs
}

fn read_one(show: Production, numbers: Map<Text, Size>, given: Str) -> WhatIf {
  (name, some(rest)) = given.cut_last('=')
    else fail Unusable { given, reason: `it has no "=". Write it as in "Build the revolve=7d 4h"` }

  job = numbers.get(unicode.name_key(name))
    else fail Unusable { given, reason: "there's no job named \"{unicode.trim(name)}\"" }

  duration = unicode.trim(rest)
  minutes = values.duration(duration, show.model.hours)
    else fail Unusable { given, reason: production.duration_problem(duration) }

  WhatIf { job, minutes }
}

// No job ever takes less than its shortest or more than its longest. The file was only checked for
// such schedules: that each has a finish date, and that a job with a date takes some time.
fn range_problem(show: Production, what_if: WhatIf) -> Text? {
  (estimate, hours) = (show.model.estimates[what_if.job], show.model.hours)
  if estimate.shortest <= what_if.minutes <= estimate.longest { return none }

  name = show.job_names[what_if.job]
  range = "{duration_text(estimate.shortest, hours)} to {duration_text(estimate.longest, hours)}"
  match show.statuses[what_if.job] {
    :done => "\"{name}\" is done, so it takes no more time"
    :left(_) => "it's outside the time that \"{name}\" has left, which is {range}"
    :not_begun | :not_before(_) => "it's outside the estimates for \"{name}\", which are {range}"
  }
}
