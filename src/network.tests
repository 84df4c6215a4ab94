import random
import ./helpers
import ./plain

// Works through the arcs one at a time, and compares what it finds with the plan's plain schedule.
fn expect_plain_results(plan: Plan, network: Network, durations: [u32], is_drawn: [Bool]) {
  var lengths = network.arcs.map(arc => Int(arc.guessed_minutes else 0))
  for job, place in network.arc_of {
    expect (place is not none) == is_drawn[job]
    if place is some(arc) { lengths[arc] += durations[job] }
  }

  var times = List.filled(network.event_count(), 0)
  for at, arc in network.arcs {
    times[arc.to] = max(times[arc.to], times[arc.from] + lengths[at])
  }

  var critical_events = Set.of([u32(network.event_count() - 1)]), critical_arcs = Set<Int>()
  for at, arc in reverse network.arcs {
    if critical_events.has(arc.to) and times[arc.from] + lengths[at] == times[arc.to] {
      critical_events.add(arc.from)
      critical_arcs.add(at)
    }
  }

  expected = plain.schedule(plan, durations)
  expect times.last() == expected.finish

  var is_guess_critical = false
  for job, place in network.arc_of {
    if place is some(arc) {
      expect critical_arcs.has(arc) == expected.is_critical(job)
    } else if expected.is_critical(job) {
      is_guess_critical = true
    }
  }

  expect critical_arcs.any(at => network.arcs[at].guessed_minutes is not none) == is_guess_critical
}

test "a network has its plan's finish and critical jobs, whichever are drawn" (seed: u32) {
  var rng = random.new(seed)
  job_count = rng.below(40)
  plan = Plan.new(helpers.any_waits(edit rng, job_count))

  // Tiny durations make ties and jobs of no length common.
  estimates = helpers.any_estimates(edit rng, job_count, [3, 500][rng.below(2)])
  for quarters_drawn in 0..=4 {
    is_drawn = List.filled_by(job_count, _ => rng.below(4) < quarters_drawn)
    durations = List.filled_by(job_count, job => {
      Estimate { shortest, longest, .. } = estimates[job]
      if is_drawn[job] { shortest + u32(rng.below(longest - shortest + 1)) } else { longest }
    })

    expect_plain_results(plan, Network.new(plan, estimates, is_drawn), durations, is_drawn)
  }
}

const up_to_ten = Estimate { shortest: 0, likeliest: 5, longest: 10 }

test "a chain is one arc, and guessed jobs side by side are another" {
  plan = Plan.new([[], [0], [1], [], [], [3, 4]])
  network = Network.new(plan, [up_to_ten; 6], [true, false, true, false, false, false])
  expect network.arcs.map(arc => (arc.from, arc.to, arc.guessed_minutes))
    == [(0, 1, 20), (0, 1, 10)]
  expect network.arc_of == [1, none, 1, none, none, none]
}

test "jobs that wait for the same things share an event" {
  expect Network.new(Plan.new([[], [], [0, 1], [1, 0]]), [up_to_ten; 4], [true; 4]).event_count()
    == 5
}

test "jobs that wait for the same things by way of guessed jobs share an event" {
  plan = Plan.new([[], [], [0, 1], [0, 1], [3]])
  expect Network.new(plan, [up_to_ten; 5], [true, true, true, false, true]).event_count() == 5
}

test "a guessed job that waits for very many drawn ones ends their paths" {
  count = each(max_open_paths, max_open_paths + 1)
  var waits_for = List.filled(count, List<Int>())
  waits_for.push(List.filled_by(count, job => job))
  (plan, is_drawn) = (Plan.new(waits_for), List.filled_by(count + 1, job => job < count))
  network = Network.new(plan, List.filled(count + 1, up_to_ten), is_drawn)
  expect network.arcs.size == count + Int(count > max_open_paths)
  expect_plain_results(plan, network, List.filled(count + 1, u32(10)), is_drawn)
}

test "a guessed job is dropped if a drawn one beside it always takes longer, but not if they can tie" {
  (shortest, arc_count) = each((11, 1), (10, 2))
  drawn = Estimate { shortest: u32(shortest), likeliest: 20, longest: 30 }
  expect Network.new(Plan.new([[], []]), [drawn, up_to_ten], [true, false]).arcs.size == arc_count
}

test "a plan with more arcs than are searched still has its finish and critical jobs" {
  var rng = random.new(1)
  plan = Plan.new(helpers.any_waits(edit rng, 800))
  estimates = helpers.any_estimates(edit rng, 800, 50)
  is_drawn = estimates.map(_ => rng.below(4) > 0)
  network = Network.new(plan, estimates, is_drawn)
  expect network.arcs.size > 2 * max_arcs_searched

  durations = List.filled_by(800, job => {
    if is_drawn[job] { estimates[job].shortest } else { estimates[job].longest }
  })

  expect_plain_results(plan, network, durations, is_drawn)
}

test "a tangle of mostly guessed jobs doesn't have more arcs than jobs and waits" {
  var rng = random.new(1)
  waits_for = helpers.any_waits(edit rng, 800)
  is_drawn = waits_for.map(_ => rng.below(10) == 0)
  network = Network.new(Plan.new(waits_for), [up_to_ten; 800], is_drawn)
  expect network.arcs.size <= 800 + waits_for.sum(jobs => jobs.size)
}
