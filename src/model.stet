// What's simulated, and what the right counts for it are, however they're worked out.
import ./calendar { Hours }
import ./chains { finish_of }
import ./draws { Estimate, are_within, drawn }
import ./plan { Plan }
import ./questions { Question }

pub data Model {
  plan: Plan,
  estimates: List<Estimate>,
  // The working minutes before opening.
  deadline: Size,
  hours: Hours,
} where estimates.size == plan.job_count()

// A question's answer for one trial, from its durations' longest chains.
pub spec fn Model.answer(self, seed: u64, trial: Int, question: Question) -> Bool {
  opaque
  (durations, job) = (drawn(@estimates, seed, trial), question.job())
  is_critical = @plan.has_job(job) and chains.is_critical(@plan, durations, job)
  question.answer(finish_of(@plan, durations), is_critical, @deadline, @hours)
}

// In how many of the trials `first..end` the answer is yes.
pub spec fn Model.count(self, seed: u64, question: Question, first: Int, end: Int) -> Int {
  opaque

  claim first < end or result == 0

  range_list(first, end).count(trial => @answer(seed, trial, question))
}

pub proof fn Model.is_on_time_or_late(self, seed: u64, trials: Int) {
  require trials >= 0
  claim @count(seed, :on_time, 0, trials) + @count(seed, :late, 0, trials) == trials
}

// Every trial's finish fits in a lane of the full passes, and within this many working days.
pub spec fn has_room(model: Model, days: Int) -> Bool {
  every durations: [u32] {
    if are_within(durations, model.estimates) {
      finish_of(model.plan, durations) <= min(u32.max_value(), days * model.hours.minutes())
    }
  }
}
