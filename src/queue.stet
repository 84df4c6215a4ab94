// Trials that are waiting until there are enough to fill a batch of the full passes.
import masks
import ./draws { drawn }
import ./passes { Passes, Row, lanes }
import ./questions { Question }
import ./recount { Recount }
import ./run { Run }
import ./shortcut { TrialSet }
import ./tally { Tally, count_lanes, lane_answer }

part proofs/queue

pub type Queue {
  trials: [Size; lanes],
  pub readonly count: Size,
  durations: List<Row>,
  batch: Passes,
}

pub fn Queue.new(job_count: Size) -> Queue {
  durations = List.filled(job_count, [u32(0); lanes])
  Queue { trials: [0; lanes], count: 0, durations, batch: Passes.new(job_count) }
}

// The count for the trials that are in the tally, or are waiting in the queue.
pub spec fn Queue.taken(self, run: Run, tally: Tally, question: Question) -> Int {
  tally.count(question) + count_waiting(run, @trials, @count, question)
}

pub inline fn Queue.add(
  edit self,
  trial: Size,
  run: Run,
  edit tally: Tally,
  edit recount: Recount,
) {
  proved require run.is_sound()
  claim tally.jobs.size == old tally.jobs.size
  claim every question: Question {
    @taken(run, tally, question)
      == (old self).taken(run, old tally, question) + Int(run.answer(trial, question))
  }

  @trials[@count] = trial
  @count += 1
  proof one_more_waiting(run, @trials, old @trials, old @count)
  if @count == lanes { @flush(run, edit tally, edit recount) }
}

pub inline fn Queue.add_all(
  edit self,
  first_trial: Size,
  trials: TrialSet,
  run: Run,
  edit tally: Tally,
  edit recount: Recount,
) {
  proved require run.is_sound()
  claim tally.jobs.size == old tally.jobs.size
  claim every question: Question {
    @taken(run, tally, question)
      == (old self).taken(run, old tally, question) + run.count_among(first_trial, trials, question)
  }

  var left = trials
  while left != 0 {
    invariant every question: Question {
      @taken(run, tally, question) + run.count_among(first_trial, left, question)
        == (old self).taken(run, old tally, question)
          + run.count_among(first_trial, trials, question)
    }

    (lane, rest) = (masks.first_set_bit(left), masks.clear_first_set_bit(left))
    @add(first_trial + lane, run, edit tally, edit recount)
    proof run.one_fewer_among(first_trial, left, rest, lane)
    left = rest
  }
}

// Works out the trials that are waiting, with every job drawn, and counts them.
pub fn Queue.flush(edit self, run: Run, edit tally: Tally, edit recount: Recount) {
  proved require run.is_sound()
  claim @count == 0 and tally.jobs.size == old tally.jobs.size
  claim every question: Question {
    tally.count(question) == (old self).taken(run, old tally, question)
  }

  run.sampler.draw(@trials, edit @durations)
  @batch.run(run.model.plan, @durations)
  tally.add_batch(run.model, @batch, @count)
  proof lanes_are_trials(run, @batch, @durations, @trials, @count)
  if run.check {
    recount.check_passes(run.model, @trials[..@count], @durations, @batch)
  }

  @count = 0
}
