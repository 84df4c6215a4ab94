// What paths mean, and why each step that rearranges them keeps the moment at which they arrive.
part of network

// A span for each link and each event. The claims are about any Times that fit the network so far.
// Nothing in a network changes once it's added, so Times that fit it also fit what it was before.
spec data Times { marking: Marking, links: List<Span>, events: List<Span> }

spec fn Times.event(self, event: Int) -> Span {
  if 0 <= event < @events.size { @events[event] } else { Span {} }
}

spec fn Times.link(self, link: Int) -> Span {
  if 0 <= link < @links.size { @links[link] } else { Span {} }
}

spec fn Times.drawn(self, last: u32?) -> Span {
  if last is some(link) { @link(link) } else { Span {} }
}

spec fn guess_span(marking: Marking, minutes: Size?) -> Span {
  Span { minutes: minutes else 0, is_marked: minutes is not none and marking.marks_guesses }
}

spec fn Times.arrival(self, path: Path) -> Span {
  @event(path.from).plus(guess_span(@marking, path.guessed_minutes)).plus(@drawn(path.last_drawn))
}

spec fn Arc.path(self) -> Path {
  Path { from: @from, guessed_minutes: @guessed_minutes, last_drawn: @last_drawn }
}

// The last of these paths arrives with this span.
spec fn Times.arrive_at(self, paths: [Path], span: Span) -> Bool {
  opaque
  (every path in paths { @arrival(path).is_within(span) })
    and any path in paths { @arrival(path) == span }
}

spec fn Times.fit(self, arcs: [Arc], event_count: Int, links: [Link]) -> Bool {
  opaque
  @event(0) == Span {} and @fit_links(links) and @fit_arcs(arcs, event_count)
}

spec fn Times.fit_links(self, links: [Link]) -> Bool {
  opaque
  every at, link in links {
    @link(at) == @drawn(link.previous).plus(@marking.job(link.job))
      and @link(at).minutes >= link.shortest
  }
}

spec fn Times.fit_arcs(self, arcs: [Arc], event_count: Int) -> Bool {
  opaque
  (every arc in arcs { @arrival(arc.path()).is_within(@event(arc.to)) })
    and every event in 1..event_count { @has_last_arc(arcs, event) }
}

spec fn Times.has_last_arc(self, arcs: [Arc], event: Int) -> Bool {
  any arc in arcs { arc.to == event and @arrival(arc.path()) == @event(event) }
}

spec fn Builder.fits(self, times: Times) -> Bool { times.fit(@arcs, @ends.size, @links) }

spec fn is_below(position: u32?, count: Int) -> Bool {
  if position is some(at) { at < count } else { true }
}

spec fn least_on(links: [Link], last: u32?) -> Int {
  if last is some(link) and link < links.size { links[link].shortest } else { 0 }
}

spec fn know_their_shortest(arcs: [Arc], links: [Link]) -> Bool {
  opaque
  every arc in arcs {
    is_below(arc.last_drawn, links.size)
      and arc.shortest == (arc.guessed_minutes else 0) + least_on(links, arc.last_drawn)
  }
}

// If each path gets longer by the same span, so does the last.
proof fn Times.arrive_later(self, paths: [Path], longer: [Path], span: Span, more: Span) {
  require @arrive_at(paths, span), longer.size == paths.size
  require every at in 0..paths.size { @arrival(longer[at]) == @arrival(paths[at]).plus(more) }
  claim @arrive_at(longer, span.plus(more))
}

// Whether `path` has the other's route, and no more of a guess.
spec fn Path.gives_way_to(self, other: Path) -> Bool {
  @from == other.from
    and @last_drawn == other.last_drawn
    and (@guessed_minutes else -1) <= (other.guessed_minutes else -1)
}

spec fn are_longest_of(kept: [Path], paths: [Path]) -> Bool {
  opaque
  (every path in kept { paths.has(path) }) and every path in paths {
    any other in kept { path.gives_way_to(other) }
  }
}

spec fn is_sorted_by_route(paths: [Path]) -> Bool {
  every at in 1..paths.size {
    if paths[at].route() == paths[at - 1].route() { paths[at].gives_way_to(paths[at - 1]) }
  }
}

proof fn first_of_each_route_is_longest(paths: [Path]) {
  require is_sorted_by_route(paths)
  decreases paths.size
  claim are_longest_of(paths.deduped_by(path => path.route()), paths)

  if paths.size > 0 {
    rest = paths[..paths.size - 1]
    first_of_each_route_is_longest(rest)
  }
}

// From each event since `oldest`, it's at least `least` minutes until the span ends.
spec fn Times.are_in_time(self, least: [Int], oldest: Int, span: Span) -> Bool {
  every at, minutes in least {
    minutes < 0 or @event(oldest + at).minutes + minutes <= span.minutes
  }
}

proof fn Builder.arcs_are_long_enough(self, times: Times) {
  require @fits(times)
  claim every arc in @arcs {
    times.event(arc.from).minutes + arc.shortest <= times.event(arc.to).minutes
  }
}
