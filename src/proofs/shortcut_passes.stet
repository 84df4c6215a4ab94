// Why the 16-bit passes find each event's time, up to `lane_limit`, and trace the critical arcs.
part of shortcut

// The trials in a batch, with each job that isn't drawn at its longest.
spec data Trials { network: Network, markings: List<Marking> }

spec fn Trials.lane(self, k: Int) -> Marking {
  opaque
  if 0 <= k < @markings.size { @markings[k] } else { unmarked([]) }
}

spec fn unmarked(durations: [u32]) -> Marking {
  Marking { durations, marks: [], marks_guesses: false }
}

spec fn has_arcs(sources: [u32], ends: [u32], net: Network) -> Bool {
  ends == net.ends
    and sources.size == net.arcs.size
    and every at, arc in net.arcs { sources[at] == arc.from }
}

spec fn Trials.have_lengths(self, lengths: [Minutes]) -> Bool {
  opaque
  lengths.size == @network.arcs.size and every arc, row in lengths {
    every k in 0..width { row[k] == capped(@network.length(@lane(k), arc).minutes) }
  }
}

spec fn Trials.time(self, event: Int, k: Int) -> Int {
  capped(@network.happens(@lane(k), event).minutes)
}

spec fn Trials.arrival(self, arc: Int, k: Int) -> Int {
  opaque
  if 0 <= arc < @network.arcs.size { capped(@network.arrival(@lane(k), arc).minutes) } else { 0 }
}

spec fn Trials.happen_at(self, row: Minutes, event: Int) -> Bool {
  opaque
  every k in 0..width { row[k] == @time(event, k) }
}

spec fn Trials.arrive_at(self, row: Minutes, arc: Int) -> Bool {
  opaque
  every k in 0..width { row[k] == @arrival(arc, k) }
}

// The row has the last arrival of the arcs `first..end`.
spec fn Trials.last_arrive_at(self, row: Minutes, first: Int, end: Int) -> Bool {
  opaque
  every k in 0..width {
    (every arc in first..end { @arrival(arc, k) <= row[k] })
      and any arc in first..end { @arrival(arc, k) == row[k] }
  }
}

proof fn Trials.start_at_zero(self, row: Minutes) {
  require is_constant(row, 0)
  claim @happen_at(row, 0)

  prove every k in 0..width { @time(0, k) == 0 } by { @network.happens_after_arcs(@lane(k), 0) }
}

proof fn Trials.arrive_by_adding(self, row: Minutes, start: Minutes, lengths: [Minutes], arc: Int) {
  require 0 <= arc < @network.arcs.size, arc < lengths.size, @have_lengths(lengths)
  require @happen_at(start, @network.arcs[arc].from)
  require every k in 0..width { row[k] == capped(start[k] + lengths[arc][k]) }
  claim @arrive_at(row, arc)
}

proof fn Trials.first_arrives_last(self, row: Minutes, arc: Int) {
  require @arrive_at(row, arc)
  claim @last_arrive_at(row, arc, arc + 1)
}

// In 16 bits too, an event happens when the last of its arcs arrives.
proof fn Trials.time_is_last(self, event: Int, k: Int) {
  require 1 <= event < @network.ends.size

  spec (first, end) = (Int(@network.ends[event - 1]), Int(@network.ends[event]))
  claim every arc in first..end { @arrival(arc, k) <= @time(event, k) }
  claim any arc in first..end { @arrival(arc, k) == @time(event, k) }

  @network.happens_after_arcs(@lane(k), event)
}

proof fn Trials.happen_with_last(self, row: Minutes, event: Int) {
  require 1 <= event < @network.ends.size
  require @last_arrive_at(row, @network.ends[event - 1], @network.ends[event])
  claim @happen_at(row, event)

  prove every k in 0..width { row[k] == @time(event, k) } by { @time_is_last(event, k) }
}

// The arc is the last to arrive at its event, as far as 16 bits can tell.
spec fn Trials.is_last(self, arc: Int, k: Int) -> Bool {
  opaque
  0 <= arc < @network.arcs.size and @arrival(arc, k) == @time(@network.arcs[arc].to, k)
}

proof fn Trials.only_arc_is_last(self, arc: Int) {
  require 0 <= arc < @network.arcs.size

  spec event = Int(@network.arcs[arc].to)

  require 1 <= event < @network.ends.size,
    @network.ends[event - 1] == arc,
    @network.ends[event] == arc + 1

  claim every k in 0..width { @is_last(arc, k) } by { @time_is_last(event, k) }
}

proof fn Trials.are_last_if_equal(self, last: TrialSet, arrives: Minutes, time: Minutes, arc: Int) {
  require 0 <= arc < @network.arcs.size,
    @arrive_at(arrives, arc),
    @happen_at(time, @network.arcs[arc].to)
  require every k in 0..width { has_bit(last, k) == (arrives[k] == time[k]) }
  claim every k in 0..width { has_bit(last, k) == @is_last(arc, k) }
}

// The backward pass has been through the arcs into later events, and those before `end` into this.
spec fn Trials.is_done(self, arc: Int, event: Int, end: Int) -> Bool {
  0 <= arc < @network.arcs.size
    and (@network.arcs[arc].to > event or (@network.arcs[arc].to == event and arc < end))
}

// In one lane, an arc that's done is critical just if it's last at a critical event. An event is
// critical just if it's the finish, or such an arc comes from it.
spec fn Trials.is_traced(
  self,
  events: [TrialSet],
  arcs: [TrialSet],
  event: Int,
  end: Int,
  k: Int,
) -> Bool {
  opaque
  events.size == @network.ends.size
    and arcs.size == @network.arcs.size
    and (every at, arc in @network.arcs {
      if @is_done(at, event, end) {
        has_bit(arcs[at], k) == (@is_last(at, k) and has_arc(events, arc.to, k))
      }
    })
    and every other, set in events {
      has_bit(set, k)
        == (other == events.size - 1 or any at, arc in @network.arcs {
          arc.from == other and @is_done(at, event, end) and has_bit(arcs[at], k)
        })
    }
}

spec fn Trials.are_traced_into(
  self,
  events: [TrialSet],
  arcs: [TrialSet],
  event: Int,
  end: Int,
) -> Bool {
  every k in 0..width { @is_traced(events, arcs, event, end, k) }
}

// The arcs into this event and later ones are all done.
spec fn Trials.are_traced_back_to(self, events: [TrialSet], arcs: [TrialSet], event: Int) -> Bool {
  @are_traced_into(events, arcs, event - 1, 0)
}

proof fn Trials.trace_none(self, events: [TrialSet], arcs: [TrialSet]) {
  require events.size == @network.ends.size, arcs.size == @network.arcs.size
  require every event, set in events {
    set == if event == events.size - 1 { every_trial } else { 0 }
  }

  claim @are_traced_back_to(events, arcs, events.size)
}

proof fn Trials.begin_event(self, events: [TrialSet], arcs: [TrialSet], event: Int) {
  require 1 <= event < @network.ends.size, @are_traced_back_to(events, arcs, event + 1)
  claim every k in 0..width { @is_traced(events, arcs, event, @network.ends[event - 1], k) }
}

proof fn Trials.end_event(self, events: [TrialSet], arcs: [TrialSet], event: Int) {
  require 1 <= event < @network.ends.size,
    @are_traced_into(events, arcs, event, @network.ends[event])
  claim every k in 0..width { @is_traced(events, arcs, event - 1, 0, k) }
}

proof fn Trials.trace_one_more(
  self,
  events: [TrialSet],
  arcs: [TrialSet],
  events_before: [TrialSet],
  arcs_before: [TrialSet],
  event: Int,
  arc: Int,
) {
  require events.size == @network.ends.size, events_before.size == events.size
  require arcs.size == @network.arcs.size, arcs_before.size == arcs.size, 0 <= arc < arcs.size

  spec from = Int(@network.arcs[arc].from)

  require from < event < events.size, @network.arcs[arc].to == event
  require @are_traced_into(events_before, arcs_before, event, arc)
  require every k in 0..width {
    has_bit(arcs[arc], k) == (has_bit(events_before[event], k) and @is_last(arc, k))
  }

  require events[from] == events_before[from] | arcs[arc]
  require every other, set in events { other == from or set == events_before[other] }
  require every other, set in arcs { other == arc or set == arcs_before[other] }

  claim every k in 0..width { @is_traced(events, arcs, event, arc + 1, k) } by {
    prove has_bit(events[from], k) == (has_bit(events_before[from], k) or has_bit(arcs[arc], k))
  }
}
