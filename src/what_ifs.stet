// What-ifs, each of which fixes one job's time for a run, without a change to the file.
import unicode
import ./chains
import ./draws { drawn, exactly }
import ./durations { duration_problem, duration_text, parse_duration }
import ./model { Model, has_room }
import ./production { Production, WhatIf }
import ./status { keeps_to_statuses }

// A what-if as it was given, and why it can't be used.
pub data Unusable { given: Text, reason: Text }

// Changes only those jobs' estimates. So every job keeps its number, which chooses its draws, and
// the calendar and the warnings are still the file's.
pub fn apply(take show: Production, texts: [Text]) -> Production {
  claim if succeeds { are_given(result.what_ifs, texts, old show) }
  claim if succeeds { changes_only_estimates(result, old show) }
  claim if succeeds { draws_as_shown(result, old show) }

  // What was checked of the file's schedules still holds.
  claim if succeeds and has_room((old show).model, (old show).dates.size) {
    has_room(result.model, result.dates.size)
  }

  claim if succeeds
      and keeps_to_statuses((old show).model, (old show).statuses, (old show).calendar) {
    keeps_to_statuses(result.model, result.statuses, result.calendar)
  }

  // Without the option, nothing is refused.
  claim succeeds or not texts.is_empty()

  what_ifs = read_all(show, texts)
  var estimates = copy show.model.estimates
  for at, what_if in what_ifs {
    invariant every seen in 0..at {
      estimates[what_ifs[seen].job] == exactly(what_ifs[seen].minutes)
    }

    invariant every job, estimate in estimates {
      estimate == show.model.estimates[job] or any seen in 0..at { what_ifs[seen].job == job }
    }

    estimates[what_if.job] = exactly(what_if.minutes)
  }

  Production { ..show, model: Model { ..show.model, estimates }, what_ifs }
}

// There's a what-if for each text, in order, with the job and the duration that it gives.
pub spec fn are_given(what_ifs: [WhatIf], texts: [Text], show: Production) -> Bool {
  what_ifs.size == texts.size
    and every at, what_if in what_ifs { is_given(what_if, texts[at], show) }
}

spec fn is_given(what_if: WhatIf, text: Str, show: Production) -> Bool {
  what_if.job < show.job_names.written.size
    and text.cut_last('=') is (name, some(duration))
    and unicode.name_key(name) == unicode.name_key(show.job_names.written[what_if.job])
    and parse_duration(unicode.trim(duration), show.calendar.hours) == what_if.minutes
}

// The plan, the calendar, the statuses and the warnings are all the file's.
pub spec fn changes_only_estimates(show: Production, planned: Production) -> Bool {
  identical(show.model.plan, planned.model.plan)
    and show.model.deadline == planned.model.deadline
    and show.model.hours == planned.model.hours
    and show.model.estimates.size == planned.model.estimates.size
    and identical(planned, Production { ..show, model: planned.model, what_ifs: planned.what_ifs })
}

// In every trial, each what-if's job takes just that long, and every other job or date takes what
// it would without the option. None is outside the file's estimate.
pub spec fn draws_as_shown(show: Production, planned: Production) -> Bool {
  every seed: u64 {
    every trial: Size {
      durations = drawn(show.model.estimates, seed, trial)
      draws.are_within(durations, planned.model.estimates)
        and (every what_if in show.what_ifs {
          chains.minutes_of(durations, what_if.job) == what_if.minutes
        })
        and every job, minutes in drawn(planned.model.estimates, seed, trial) {
          durations[job] == minutes or any what_if in show.what_ifs { what_if.job == job }
        }
    }
  }
}

// Reads what-ifs such as "Build the revolve=7d 4h", and fails at the first that can't be used.
fn read_all(show: Production, texts: [Text]) -> List<WhatIf> {
  claim if succeeds { are_given(result, texts, show) }
  claim if succeeds { are_usable(result, show) }
  claim succeeds or not texts.is_empty()

  var what_ifs = List<WhatIf>(), seen = Set<Size>()
  for at, given in texts {
    invariant are_given(what_ifs, texts[..at], show) and are_usable(what_ifs, show)
    invariant every what_if in what_ifs { seen.has(what_if.job) }

    what_if = read_one(show, given)
    if not seen.add(what_if.job) {
      name = show.job_names.written[what_if.job]
      fail Unusable { given, reason: "\"{name}\" already has a what-if" }
    }

    if range_problem(show, what_if) is some(reason) { fail Unusable { given, reason } }
    what_ifs.push(what_if)
  }

  what_ifs
}

// Each is within its job's estimate, and no two are for the same job.
spec fn are_usable(what_ifs: [WhatIf], show: Production) -> Bool {
  every at, what_if in what_ifs {
    what_if.job < show.job_names.written.size
      and show.model.estimates[what_if.job].shortest <= what_if.minutes
      and what_if.minutes <= show.model.estimates[what_if.job].longest
      and every earlier in 0..at { what_ifs[earlier].job != what_if.job }
  }
}

fn read_one(show: Production, given: Str) -> WhatIf {
  claim if succeeds { is_given(result, given, show) }

  (name, some(rest)) = given.cut_last('=')
    else fail Unusable { given, reason: `it has no "=". Write it as in "Build the revolve=7d 4h"` }

  job = show.job_names.find(name)
    else fail Unusable { given, reason: "there's no job named \"{unicode.trim(name)}\"" }

  duration = unicode.trim(rest)
  minutes = parse_duration(duration, show.calendar.hours)
    else fail Unusable { given, reason: duration_problem(duration) }

  WhatIf { job, minutes }
}

// No job ever takes less than its shortest or more than its longest. The file was only checked for
// such schedules: that each has a finish date, and that a job with a date takes some time.
fn range_problem(show: Production, what_if: WhatIf) -> Text? {
  (estimate, hours) = (show.model.estimates[what_if.job], show.calendar.hours)
  if estimate.shortest <= what_if.minutes <= estimate.longest { return none }

  name = show.job_names.written[what_if.job]
  range = "{duration_text(estimate.shortest, hours)} to {duration_text(estimate.longest, hours)}"
  match show.statuses[what_if.job] {
    :done => "\"{name}\" is done, so it takes no more time"
    :left(_) => "it's outside the time that \"{name}\" has left, which is {range}"
    :not_begun | :not_before(_) => "it's outside the estimates for \"{name}\", which are {range}"
  }
}
