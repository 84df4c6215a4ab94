// odds FILE
//
// Reads a production file, simulates its schedule many times, and prints the odds of opening on
// time.
import cli
import io
import printf
import ./model { has_room }
import ./production { Production }
import ./questions { Question }
import ./recount { Recount }
import ./report
import ./simulation { TrialCount }
import ./status { keeps_to_statuses }
import ./what_ifs

// Estimates the odds that a production is ready by opening night, and which jobs threaten that.
data Options {
  file: cli.File,                // the production's calendar and jobs
  trials: TrialCount = 200_000,  // how many schedules to simulate
  seed: u64 = 1,                 // the same seed gives the same report
  all: Bool,                     // list every job, and not just the 20 worst threats
  check: Bool,                   // confirm each trial and count, by working it out without vectors
  what_if: List<cli.AnyText>,    // have a job take just this long, as in "Build the revolve=7d 4h"
}

Options is cli.Cli {
  file as "FILE", trials as "-n --trials", what_if as "--what-if JOB=TIME"
}

fn main() -> u8 {
  // A report is only written for a file that wasn't refused, from just the trials that were asked
  // for.
  claim before report.write(show, tally, seed, _) {
    (last Production.parse returned parsed and what_ifs.changes_only_estimates(show, parsed))
      and any cli.read<Options>(_, _, _, _, _) returned asked {
        seed == asked.seed and every question: Question {
          tally.count(question) == show.model.count(seed, question, 0, asked.trials)
        }
      }
  }

  // It shows just the what-ifs that were asked for, and they're all that changes its trials.
  claim before report.write(show, _, _, _) {
    last Production.parse returned parsed
      and what_ifs.draws_as_shown(show, parsed)
      and any cli.read<Options>(_, _, _, _, _) returned asked {
        what_ifs.are_given(show.what_ifs, asked.what_if.map(given => given.text()), parsed)
      }
  }

  // With what-ifs too, every trial has a finish date, and keeps to the file's dates and progress.
  claim before report.write(show, _, _, _) {
    has_room(show.model, show.dates.size)
      and keeps_to_statuses(show.model, show.statuses, show.calendar)
  }

  // With --check, there's no report until the plain version's recount has confirmed its tally.
  claim before report.write(_, tally, _, _) {
    every cli.read<Options>(_, _, _, _, _) returned asked {
      not asked.check
        or any Recount.confirms(_, confirmed, trials) returned true {
          identical(confirmed, tally) and trials == asked.trials
        }
    }
  }

  options = cli.read<Options>("odds") catch e { return cli.report(e) }
  text = io.read_text(options.file.path()) catch e { return io.report(2, "odds: {e}") }
  planned = Production.parse(text) catch refusal {
    for problem in refusal.problems { print_about(options.file, problem) }
    return 1
  }

  for warning in planned.warnings { print_about(options.file, "warning: {warning}") }

  show = what_ifs.apply(planned, options.what_if.map(given => given.text())) catch e {
    io.print_error(printf.replace_control_chars("odds: --what-if \"{e.given}\": {e.reason}"))
    return 2
  }

  tally = simulation.simulate(show.model, options.seed, options.trials, options.check)
  if options.check {
    io.print_error("odds: every trial agrees with the plain version")
  }

  io.write_stdout(report.write(show, tally, options.seed, options.all)) catch e {
    return io.report(3, "odds: the report is incomplete: {e}")
  }

  0
}

fn print_about(file: cli.File, message: Str) {
  io.print_error(printf.replace_control_chars("odds: {file.text()}: {message}"))
}
