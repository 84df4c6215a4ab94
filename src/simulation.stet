// Divides a run's trials among the cores, and adds up what they count.
import cores
import ./draws { Sampler }
import ./model { Model }
import ./pilot
import ./questions { Question }
import ./recount { Recount }
import ./run { Run }
import ./shortcut { Shortcut, width }
import ./tally { Tally }
import ./worker { tally_part }

part proofs/simulation

// The largest counts that a float holds exactly, as the margins of error need.
pub type TrialCount = Int where 1 <= it <= 1 << 53

// These keep the cores evenly busy to the end, and the list of parts short. The result doesn't
// depend on them.
const min_parts = 32
const max_parts = 1 << 16
const usual_part_size = 1 << 18

// The model's longest possible schedule has to fit in a u32. With `check`, each trial is also
// worked out and counted in the plain way, and any difference is a panic, since only a bug can
// cause one.
pub fn simulate(model: Model, seed: u64, trials: TrialCount, check: Bool = false) -> Tally {
  // Every count is what it would be if each trial were worked out by itself, once.
  claim result.jobs.size == model.estimates.size
  claim every question: Question {
    result.count(question) == model.count(seed, question, 0, trials)
  }

  // So no trial is lost or counted twice.
  claim result.on_time + result.late == trials by { model.is_on_time_or_late(seed, trials) }

  sampler = Sampler.new(model.estimates, seed)

  // A longer pilot run chooses better, but it runs on one core.
  is_drawn = pilot.choose(model.plan, model.estimates, sampler, trials.isqrt())

  // allow(slow-guard): the drawn jobs are checked once in a run.
  shortcut = is_drawn.map(jobs => Shortcut.new(model.plan, model.estimates, jobs, seed))
  tally_on_all_cores(Run { model, sampler, shortcut, check }, trials)
}

// The sum of the parts that are done.
type Total { tally: Tally, recount: Recount, parts: ProofOnly<List<Tally>> }
  claim every question: Question {
    @tally.count(question) == @parts.sum(part => part.count(question))
  }

fn Total.add(edit self, part: Tally, recount: Recount) {
  claim identical(@parts, old @parts + [part]) and @tally.jobs.size == part.jobs.size

  @tally.add_tally(part)
  @recount.merge(recount)
  @parts = proof_only(@parts + [part])
}

// Adds the parts in order, since a proof can't follow a fold that takes them as they finish.
fn tally_on_all_cores(run: Run, trials: TrialCount) -> Tally {
  proved require run.is_sound()
  claim result.jobs.size == run.model.estimates.size
  claim every question: Question { result.count(question) == run.count(question, 0, trials) }

  parts = divide(trials)
  total = cores.fold(
    parts,
    :in_order,
    Total {
      tally: Tally.new(run.model.estimates.size),
      recount: Recount.new(),
      parts: proof_only([]),
    },
    part => tally_part(run, part.first, part.end),
    (edit total, take done) => total.add(done.0, done.1),
  )

  if run.check and not total.recount.confirms(total.tally, trials) {
    panic("the counts differ from the plain version's")
  }

  prove every question: Question {
    total.tally.count(question) == run.count(question, 0, trials)
  } by {
    parts_add_up(run, parts, total.parts, question, parts.size)
  }

  take total.tally
}

// The trials `first..end`.
data Part { first: Size, end: Size }

fn divide(trials: TrialCount) -> List<Part> {
  claim are_end_to_end(result) and end_of(result, result.size) == trials

  largest = max(usual_part_size, trials.ceil_div(max_parts))
  size = min(trials.ceil_div(min_parts), largest).round_up(width)
  var parts = List<Part>(), first: Size = 0
  while first < trials {
    end = min(first + size, trials)
    parts.push(Part { first, end })
    first = end
  }

  parts
}
