// One run of a model from one seed, and what the right counts are for some of its trials.
import ./draws { Sampler }
import ./model { Model }
import ./questions { Question }
import ./shortcut { Shortcut, TrialSet, width }

// What every core needs to know about a run.
pub data Run { model: read Model, sampler: Sampler, shortcut: Shortcut?, check: Bool }

// The sampler and the shortcut were made from the run's model, and from one seed.
pub spec fn Run.is_sound(self) -> Bool {
  @sampler.estimates == @model.estimates
    and (@shortcut is none or (@shortcut is some(shortcut) and @has_made(shortcut)))
}

pub spec fn Run.has_made(self, shortcut: Shortcut) -> Bool {
  identical(shortcut.plan, @model.plan)
    and shortcut.estimates == @model.estimates
    and shortcut.seed == @sampler.seed
}

pub spec fn Run.answer(self, trial: Int, question: Question) -> Bool {
  @model.answer(@sampler.seed, trial, question)
}

pub spec fn Run.count(self, question: Question, first: Int, end: Int) -> Int {
  @model.count(@sampler.seed, question, first, end)
}

// The count for some of a batch's trials.
pub spec fn Run.count_among(self, first_trial: Int, trials: TrialSet, question: Question) -> Int {
  opaque

  claim trials != 0 or result == 0

  range_list(0, width).count(k => has_bit(trials, k) and @answer(first_trial + k, question))
}

pub proof fn Run.one_more_trial(self, first: Int, trial: Int) {
  require first <= trial
  claim every question: Question {
    @count(question, first, trial + 1)
      == @count(question, first, trial) + Int(@answer(trial, question))
  }
}

pub proof fn Run.more_trials(self, question: Question, first: Int, middle: Int, count: Int) {
  require first <= middle, count >= 0
  claim @count(question, first, middle + count)
    == @count(question, first, middle)
      + range_list(0, count).count(k => @answer(middle + k, question))

  if count > 0 {
    @more_trials(question, first, middle, count - 1)
    @one_more_trial(first, middle + count - 1)
  }
}

pub proof fn Run.one_fewer_among(
  self,
  first_trial: Int,
  trials: TrialSet,
  rest: TrialSet,
  lane: Int,
) {
  require has_bit(trials, lane),
    every k in 0..width { has_bit(rest, k) == (has_bit(trials, k) and k != lane) }
  claim every question: Question {
    @count_among(first_trial, trials, question)
      == @count_among(first_trial, rest, question) + Int(@answer(first_trial + lane, question))
  } by {
    count_differs_at(
      range_list(0, width),
      lane,
      k => has_bit(trials, k) and @answer(first_trial + k, question),
      k => has_bit(rest, k) and @answer(first_trial + k, question),
    )
  }
}
