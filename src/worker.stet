// What one core does with its part of a run. Each trial goes through the shortcut, or else through
// the queue for the full passes.
import ./counts { Counts }
import ./questions { Question, count_first }
import ./queue { Queue }
import ./recount { Recount }
import ./run { Run }
import ./shortcut { Batch, Shortcut, TrialSet, every_trial, lane_limit, width }
import ./tally { Tally, about_arcs }

part proofs/worker

// Counts the trials `first..end`. The recount is empty, unless the run is checked.
pub fn tally_part(run: Run, first: Size, end: Size) -> (Tally, Recount) {
  proved require run.is_sound()
  claim result.0.jobs.size == run.model.estimates.size
  claim every question: Question { result.0.count(question) == run.count(question, first, end) }

  var tally = Tally.new(run.model.estimates.size), queue = Queue.new(run.model.estimates.size)
  var recount = Recount.new()
  if run.shortcut is some(shortcut) {
    take_shortcut(run, shortcut, first, end, edit queue, edit tally, edit recount)
  } else {
    for trial in first..end {
      invariant every question: Question {
        queue.taken(run, tally, question) == run.count(question, first, trial)
      }

      queue.add(trial, run, edit tally, edit recount)
      proof run.one_more_trial(first, trial)
    }
  }

  if queue.count > 0 { queue.flush(run, edit tally, edit recount) }
  (tally, recount)
}

// Counts the trials that the shortcut is sure of, and queues the rest.
fn take_shortcut(
  run: Run,
  shortcut: Shortcut,
  first: Size,
  end: Size,
  edit queue: Queue,
  edit tally: Tally,
  edit recount: Recount,
) {
  proved require run.is_sound(), run.has_made(shortcut)
  claim tally.jobs.size == old tally.jobs.size
  claim every question: Question {
    queue.taken(run, tally, question)
      == (old queue).taken(run, old tally, question) + run.count(question, first, end)
  }

  var batch = Batch.new(shortcut)
  var counts = Counts.new(batch.critical.size, run.model.deadline, run.model.hours)
  var first_trial = first
  while first_trial < end {
    invariant every question: Question {
      queue.taken(run, tally, question) + counts.count(about_arcs(question, shortcut.arc_of))
        == (old queue).taken(run, old tally, question) + run.count(question, first, first_trial)
    }

    batch.run(shortcut, first_trial)

    // The last batch may have trials that nobody asked for.
    count = min(end - first_trial, width)
    wanted = every_trial >> (width - count)
    (sure, unsure) = (wanted & ~batch.unsure, wanted & batch.unsure)
    proof divide_batch(run, shortcut, batch, counts, first, first_trial, count, sure, unsure)
    counts.add(sure, batch.finish, batch.critical)
    if run.check {
      recount.check_shortcut(run, shortcut, batch, first_trial, sure)
    }

    queue.add_all(first_trial, unsure, run, edit tally, edit recount)
    first_trial += count
  }

  tally.add_counts(counts, shortcut.arc_of)
}
