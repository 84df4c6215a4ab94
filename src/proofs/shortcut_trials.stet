// Why a trial that the shortcut is sure of has the right finish and critical jobs.
part of shortcut

// A trial's durations, with each job that isn't drawn at its longest.
spec fn Shortcut.guessing(self, trial: Int) -> [u32] {
  opaque

  claim result.size == @estimates.size
  claim every job in 0..@estimates.size {
    result[job]
      == if @draws_job(job) {
        drawn(@estimates, @seed, trial)[job]
      } else {
        @estimates[job].longest
      }
  }

  range_list(0, @estimates.size).map(job => {
    if @draws_job(job) { drawn(@estimates, @seed, trial)[job] } else { @estimates[job].longest }
  })
}

spec fn Shortcut.draws_job(self, job: Int) -> Bool { 0 <= job < @is_drawn.size and @is_drawn[job] }

spec fn Shortcut.trials(self, first_trial: Int) -> Trials {
  opaque

  claim identical(result.network, @network)
  claim every k in 0..width { result.lane(k) == unmarked(@guessing(first_trial + k)) }

  Trials {
    network: @network,
    markings: range_list(0, width).map(k => unmarked(@guessing(first_trial + k))),
  }
}

spec fn has_guesses(guesses: [TrialSet], net: Network) -> Bool {
  guesses.size == net.arcs.size
    and every at, arc in net.arcs { arc.guessed_minutes is none or guesses[at] == every_trial }
}

// The lane has room, and none of the first `count` arcs is critical in it and has a guess.
spec fn is_sure(
  guesses: [TrialSet],
  critical: [TrialSet],
  finish: Minutes,
  k: Int,
  count: Int,
) -> Bool {
  0 <= k < width
    and finish[k] < lane_limit
    and every arc in 0..count { not (has_arc(guesses, arc, k) and has_arc(critical, arc, k)) }
}

proof fn drawn_on_has_minutes(
  arc_of: [u32?],
  marking: Marking,
  durations: [u32],
  arc: Int,
  count: Int,
) {
  require every job, place in arc_of {
    place is none or marking.job(job).minutes == chains.minutes_of(durations, job)
  }

  claim network.drawn_on(arc_of, marking, arc, count).minutes
    == drawn_minutes(arc_of, durations, arc, count)

  if count > 0 {
    drawn_on_has_minutes(arc_of, marking, durations, arc, count - 1)
  }
}

proof fn drawn_on_has_marks(arc_of: [u32?], marking: Marking, arc: Int, count: Int) {
  claim network.drawn_on(arc_of, marking, arc, count).is_marked
    == any job in 0..count { is_on(arc_of, job, arc) and marking.has(job) }

  if count > 0 { drawn_on_has_marks(arc_of, marking, arc, count - 1) }
}

proof fn Shortcut.lengths_are_drawn(self, lengths: [Minutes], first_trial: Int) {
  require lengths.size == @sources.size
  require every arc, row in lengths { @is_length(row, first_trial, arc, @arc_of.size) }

  spec trials = @trials(first_trial)
  claim trials.have_lengths(lengths)

  prove every arc, row in lengths {
    every k in 0..width {
      row[k] == capped(@network.length(trials.lane(k), arc).minutes)
    }
  } by {
    drawn_on_has_minutes(
      @arc_of,
      trials.lane(k),
      drawn(@estimates, @seed, first_trial + k),
      arc,
      @arc_of.size,
    )
  }
}

// Marks change no times.
proof fn same_lengths(net: Network, a: Marking, b: Marking, arc: Int) {
  require a.durations == b.durations, 0 <= arc < net.arcs.size
  claim net.length(a, arc).minutes == net.length(b, arc).minutes

  drawn_on_has_minutes(net.arc_of, a, a.durations, arc, net.arc_of.size)
  drawn_on_has_minutes(net.arc_of, b, a.durations, arc, net.arc_of.size)
}

proof fn same_times(net: Network, a: Marking, b: Marking, event: Int) {
  require a.durations == b.durations, 0 <= event < net.ends.size
  decreases event
  claim net.happens(a, event).minutes == net.happens(b, event).minutes

  net.happens_after_arcs(a, event)
  net.happens_after_arcs(b, event)
  prove every at, arc in net.arcs {
    if arc.to == event { net.arrival(a, at).minutes == net.arrival(b, at).minutes }
  } by {
    same_times(net, a, b, arc.from)
    same_lengths(net, a, b, at)
  }
}

proof fn Trials.is_last_when(self, marking: Marking, arc: Int, k: Int) {
  require marking.durations == @lane(k).durations, 0 <= arc < @network.arcs.size
  claim @is_last(arc, k)
    == (capped(@network.arrival(marking, arc).minutes)
      == capped(@network.happens(marking, @network.arcs[arc].to).minutes))

  same_times(@network, marking, @lane(k), @network.arcs[arc].from)
  same_times(@network, marking, @lane(k), @network.arcs[arc].to)
  same_lengths(@network, marking, @lane(k), arc)
}

// The span isn't after the finish, and the finish has its mark, if it has one.
spec fn carries_to(span: Span, finish: Span) -> Bool {
  span.minutes <= finish.minutes and (finish.is_marked or not span.is_marked)
}

// If the finish fits in 16 bits, then so does every critical event, and an arc that seems to be the
// last there really is. So its mark carries through.
proof fn Trials.mark_carries(
  self,
  events: [TrialSet],
  arcs: [TrialSet],
  marking: Marking,
  arc: Int,
  k: Int,
) {
  require @is_traced(events, arcs, 0, 0, k), marking.durations == @lane(k).durations

  spec finish = @network.happens(marking, @network.ends.size - 1)

  require finish.minutes < lane_limit, 0 <= arc < @network.arcs.size, has_arc(arcs, arc, k)
  decreases max(@network.ends.size - @network.arcs[arc].to, 0)

  claim carries_to(@network.arrival(marking, arc), finish)

  spec event = Int(@network.arcs[arc].to)
  prove every at, next in @network.arcs {
    if next.from == event and has_bit(arcs[at], k) {
      carries_to(@network.happens(marking, event), finish)
    }
  } by {
    @mark_carries(events, arcs, marking, at, k)
  }

  @is_last_when(marking, arc, k)
  @network.happens_after_arcs(marking, event)
}

spec fn has_marked_arc(net: Network, arcs: [TrialSet], marking: Marking, k: Int) -> Bool {
  any arc in 0..net.arcs.size { has_arc(arcs, arc, k) and net.length(marking, arc).is_marked }
}

// A critical event's mark comes from a critical arc.
proof fn Trials.mark_has_arc(
  self,
  events: [TrialSet],
  arcs: [TrialSet],
  marking: Marking,
  event: Int,
  k: Int,
) {
  require @is_traced(events, arcs, 0, 0, k), marking.durations == @lane(k).durations
  require 0 <= event < @network.ends.size,
    has_arc(events, event, k),
    @network.happens(marking, event).is_marked
  decreases event
  claim has_marked_arc(@network, arcs, marking, k)

  @network.happens_after_arcs(marking, event)
  prove every at, arc in @network.arcs {
    if arc.to == event and @network.arrival(marking, at) == @network.happens(marking, event) {
      has_marked_arc(@network, arcs, marking, k)
    }
  } by {
    @is_last_when(marking, at, k)

    if not @network.length(marking, at).is_marked {
      @mark_has_arc(events, arcs, marking, arc.from, k)
    }
  }
}

// The passes have found these critical arcs in lane k, and its finish fits in 16 bits.
spec fn Shortcut.has_traced(
  self,
  events: [TrialSet],
  arcs: [TrialSet],
  first_trial: Int,
  k: Int,
) -> Bool {
  0 <= k < width
    and @trials(first_trial).is_traced(events, arcs, 0, 0, k)
    and @trials(first_trial).time(@ends.size - 1, k) < lane_limit
}

// Some marked job is critical in the plan just if some marked arc is in the network.
proof fn Shortcut.marks_agree(
  self,
  events: [TrialSet],
  arcs: [TrialSet],
  first_trial: Int,
  k: Int,
  marking: Marking,
) {
  require @has_traced(events, arcs, first_trial, k), marking.durations == @guessing(first_trial + k)
  require every job in 0..@estimates.size {
    @draws_job(job) or marking.has(job) == marking.marks_guesses
  }

  spec trials = @trials(first_trial)
  spec last = @ends.size - 1
  claim chains.finish_of(@plan, marking.durations) == trials.time(last, k)
  claim has_marked_arc(@network, arcs, marking, k) == any job in 0..@plan.order.size {
    marking.has(job) and chains.is_critical(@plan, marking.durations, job)
  }

  prove network.suits(marking, @estimates, @is_drawn)

  same_times(@network, marking, trials.lane(k), last)
  if marking.finish(@plan).is_marked { trials.mark_has_arc(events, arcs, marking, last, k) }
  prove every arc in 0..@network.arcs.size {
    if has_arc(arcs, arc, k) and @network.length(marking, arc).is_marked {
      marking.finish(@plan).is_marked
    }
  } by {
    trials.mark_carries(events, arcs, marking, arc, k)
  }
}

// Mark the guessed jobs: none of them is critical if no arc with a guess is.
proof fn Shortcut.guesses_have_slack(
  self,
  events: [TrialSet],
  arcs: [TrialSet],
  finish: Minutes,
  first_trial: Int,
  k: Int,
) {
  require @has_traced(events, arcs, first_trial, k),
    is_sure(@guesses, arcs, finish, k, @sources.size)

  spec durations = @guessing(first_trial + k)
  claim chains.finish_of(@plan, durations) == @trials(first_trial).time(@ends.size - 1, k)
  claim every job in 0..@estimates.size {
    @draws_job(job) or not chains.is_critical(@plan, durations, job)
  }

  spec marking = Marking {
    durations,
    marks: @is_drawn.map(drawn => not drawn),
    marks_guesses: true,
  }

  @marks_agree(events, arcs, first_trial, k, marking)
  prove has_bit(every_trial, k)
  prove every arc in 0..@network.arcs.size {
    if has_arc(arcs, arc, k) { not @network.length(marking, arc).is_marked }
  } by {
    drawn_on_has_marks(@arc_of, marking, arc, @arc_of.size)
  }
}

// Mark one drawn job: it's critical just if its arc is.
proof fn Shortcut.job_follows_arc(
  self,
  events: [TrialSet],
  arcs: [TrialSet],
  first_trial: Int,
  k: Int,
  job: Int,
) {
  require @has_traced(events, arcs, first_trial, k), 0 <= job < @arc_of.size, @draws_job(job)

  spec durations = @guessing(first_trial + k)
  claim (@arc_of[job] is some(arc) and has_arc(arcs, arc, k))
    == chains.is_critical(@plan, durations, job)

  spec marks = range_list(0, @estimates.size).map(other => other == job)
  spec marking = Marking { durations, marks, marks_guesses: false }
  @marks_agree(events, arcs, first_trial, k, marking)
  prove every arc in 0..@network.arcs.size {
    @network.length(marking, arc).is_marked == is_on(@arc_of, job, arc)
  } by {
    drawn_on_has_marks(@arc_of, marking, arc, @arc_of.size)
  }
}

proof fn Shortcut.sure_trial_is_right(
  self,
  events: [TrialSet],
  arcs: [TrialSet],
  finish: Minutes,
  first_trial: Int,
  k: Int,
) {
  spec trials = @trials(first_trial)

  require trials.are_traced_back_to(events, arcs, 1), trials.happen_at(finish, @ends.size - 1)
  require is_sure(@guesses, arcs, finish, k, @sources.size)

  claim @is_right(finish, arcs, first_trial, k)

  spec (real, guessed) = (drawn(@estimates, @seed, first_trial + k), @guessing(first_trial + k))
  @guesses_have_slack(events, arcs, finish, first_trial, k)
  chains.slack_is_harmless(@plan, real, guessed)
  prove every job, place in @arc_of {
    (place is some(arc) and has_arc(arcs, arc, k)) == chains.is_critical(@plan, guessed, job)
  } by {
    if @draws_job(job) { @job_follows_arc(events, arcs, first_trial, k, job) }
  }
}
