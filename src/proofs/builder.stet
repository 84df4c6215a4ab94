// Why a network's new links and events leave what it already had alone.
part of network

spec fn Builder.extends(self, earlier: Builder) -> Bool {
  every times: Times {
    if @fits(times) { earlier.fits(times) }
  }
}

spec fn Times.fit_events(self, events: Map<List<Path>, u32>) -> Bool {
  every paths, event in events { @arrive_at(paths, @event(event)) }
}

// A drawn job takes at least its shortest. Any other takes its longest, and is marked as a guess.
spec fn suits_job(marking: Marking, job: Int, estimate: Estimate, is_drawn: Bool) -> Bool {
  if is_drawn { return marking.job(job).minutes >= estimate.shortest }
  marking.job(job) == Span { minutes: estimate.longest, is_marked: marking.marks_guesses }
}

spec fn adds_link(links: [Link], before: [Link], job: u32, shortest: u32) -> Bool {
  links.size == before.size + 1
    and links[..before.size] == before
    and links[before.size].job == job
    and is_link(links[before.size].previous, before.size)
    and links[before.size].shortest == least_on(before, links[before.size].previous) + shortest
}

proof fn one_more_link(arcs: [Arc], event_count: Int, before: [Link], links: [Link]) {
  require links.size == before.size + 1, links[..before.size] == before
  require know_their_shortest(arcs, before)
  claim know_their_shortest(arcs, links)
  claim every times: Times {
    if times.fit(arcs, event_count, links) { times.fit(arcs, event_count, before) }
  } by {
    unfold times.fit(arcs, event_count, links)
    unfold times.fit_links(links)
    prove times.fit_links(before)
  }
}

spec fn adds_arcs(arcs: [Arc], before: [Arc], paths: [Path], event: Int, links: [Link]) -> Bool {
  arcs.size == before.size + paths.size
    and (every at in 0..before.size { arcs[at] == before[at] })
    and every at in before.size..arcs.size {
      arcs[at].to == event
        and arcs[at].path() == paths[at - before.size]
        and is_link(arcs[at].last_drawn, links.size)
        and arcs[at].shortest
          == (arcs[at].guessed_minutes else 0) + least_on(links, arcs[at].last_drawn)
    }
}

proof fn one_more_event(
  arcs: [Arc],
  before: [Arc],
  ends: [u32],
  ends_before: [u32],
  paths: [Path],
  links: [Link],
) {
  require are_laid_out(before, ends_before), know_their_shortest(before, links)
  require adds_arcs(arcs, before, paths, ends_before.size, links)
  require paths.size > 0, every path in paths { path.from < ends_before.size }
  require ends.size == ends_before.size + 1,
    ends[..ends_before.size] == ends_before,
    ends[ends_before.size] == arcs.size
  claim are_laid_out(arcs, ends)
  claim know_their_shortest(arcs, links)

  unfold are_laid_out(before, ends_before)
  unfold know_their_shortest(before, links)
}

proof fn Times.fit_one_more_event(
  self,
  arcs: [Arc],
  before: [Arc],
  ends: [u32],
  paths: [Path],
  links: [Link],
) {
  require are_laid_out(before, ends), adds_arcs(arcs, before, paths, ends.size, links)
  require @fit(arcs, ends.size + 1, links)
  claim @fit(before, ends.size, links)
  claim @arrive_at(paths, @event(ends.size))

  prove ends.size > 0 and every arc in before { arc.to < ends.size } by {
    unfold are_laid_out(before, ends)
  }

  unfold @fit(arcs, ends.size + 1, links)
  unfold @fit_arcs(arcs, ends.size + 1)
  prove every event in 1..ends.size { @has_last_arc(before, event) } by {
    prove @has_last_arc(arcs, event)
  }

  prove @fit_arcs(before, ends.size)
  prove @has_last_arc(arcs, ends.size)
  prove every at, path in paths { @arrival(path).is_within(@event(ends.size)) } by {
    prove arcs[before.size + at].path() == path
  }
}

// The last of all these jobs' paths arrives with this span. With no jobs, that's the start.
spec fn Times.all_arrive_at(self, jobs: [u32], paths_to: [List<Path>], span: Span) -> Bool {
  opaque
  if jobs.size == 0 { return span == Span {} }
  (every job in jobs {
    job < paths_to.size and every path in paths_to[job] { @arrival(path).is_within(span) }
  }) and any job in jobs { @arrive_at(paths_to[job], span) }
}

proof fn Times.arrive_together(self, jobs: [u32], paths_to: [List<Path>], all: [Path], span: Span) {
  require jobs.size > 0, every job in jobs { job < paths_to.size }
  require @all_arrive_at(jobs, paths_to, span)
  require every path in all {
    any job in jobs { paths_to[job].has(path) }
  }

  require every job in jobs {
    every path in paths_to[job] { all.has(path) }
  }

  claim @arrive_at(all, span)
}
