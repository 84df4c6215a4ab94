// Why a network's new links and events leave what it already had alone.
part of network

spec fn Builder.extends(self, earlier: Builder) -> Bool {
  every times: Times {
    if @fits(times) { earlier.fits(times) }
  }
}

spec fn Times.fit_events(self, events: Map<List<Path>, u32>) -> Bool {
  every paths, event in events { @arrive_at(paths, @event(event)) }
}

// A drawn job takes at least its shortest. Any other takes its longest, and is marked as a guess.
spec fn suits_job(marking: Marking, job: Int, estimate: Estimate, is_drawn: Bool) -> Bool {
  if is_drawn { return marking.job(job).minutes >= estimate.shortest }
  marking.job(job) == Span { minutes: estimate.longest, is_marked: marking.marks_guesses }
}

spec fn adds_link(links: [Link], before: [Link], job: u32, shortest: u32) -> Bool {
  links.size == before.size + 1
    and links[..before.size] == before
    and links[before.size].job == job
    and is_below(links[before.size].previous, before.size)
    and links[before.size].shortest == least_on(before, links[before.size].previous) + shortest
}

spec fn adds_arcs(arcs: [Arc], before: [Arc], paths: [Path], event: Int, links: [Link]) -> Bool {
  arcs.size == before.size + paths.size
    and (every at in 0..before.size { arcs[at] == before[at] })
    and every at in before.size..arcs.size {
      arcs[at].to == event
        and arcs[at].path() == paths[at - before.size]
        and is_below(arcs[at].last_drawn, links.size)
        and arcs[at].shortest
          == (arcs[at].guessed_minutes else 0) + least_on(links, arcs[at].last_drawn)
    }
}

proof fn Times.fit_one_more_event(
  self,
  arcs: [Arc],
  before: [Arc],
  ends: [u32],
  paths: [Path],
  links: [Link],
) {
  require are_laid_out(before, ends), adds_arcs(arcs, before, paths, ends.size, links)
  require @fit(arcs, ends.size + 1, links)
  claim @fit(before, ends.size, links)
  claim @arrive_at(paths, @event(ends.size))
}

// The last of all these jobs' paths arrives with this span. With no jobs, that's the start.
spec fn Times.all_arrive_at(self, jobs: [u32], paths_to: [List<Path>], span: Span) -> Bool {
  opaque
  if jobs.size == 0 { return span == Span {} }
  (every job in jobs {
    job < paths_to.size and every path in paths_to[job] { @arrival(path).is_within(span) }
  }) and any job in jobs { @arrive_at(paths_to[job], span) }
}
