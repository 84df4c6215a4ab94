// Why the finished network stands for its plan.
part of network

// The paths to each of the first `count` jobs in the order arrive just as that job is done.
spec fn Times.follow(self, plan: Plan, paths_to: [List<Path>], count: Int) -> Bool {
  opaque
  paths_to.size == plan.order.size and every job, paths in paths_to {
    if plan.turn(job) < count { @arrive_at(paths, @marking.up_to(plan, job)) }
  }
}

proof fn Times.all_follow(
  self,
  plan: Plan,
  paths_to: [List<Path>],
  count: Int,
  jobs: [u32],
  span: Span,
) {
  require @follow(plan, paths_to, count), @marking.is_last_of(plan, jobs, span)
  require every job in jobs { plan.has_job(job) and plan.turn(job) < count }
  claim @all_arrive_at(jobs, paths_to, span)
}

spec fn has_last_jobs(plan: Plan, last_jobs: [u32], count: Int) -> Bool {
  opaque
  (every job in last_jobs { plan.has_job(job) }) and every job in 0..plan.order.size {
    if plan.turn(job) < count and spans.is_last_job(plan, job) { last_jobs.has(u32(job)) }
  }
}

proof fn one_more_last_job(plan: Plan, last_jobs: [u32], before: [u32], followers: [u32], at: Int) {
  require 0 <= at < plan.order.size, has_last_jobs(plan, before, at)
  require plan.lists_followers(followers, plan.order[at])
  require last_jobs == if followers.size == 0 { before + [plan.order[at]] } else { before }
  claim has_last_jobs(plan, last_jobs, at + 1)

  prove if followers.size > 0 { plan.needs(followers[0], plan.order[at]) }
}

proof fn Times.follow_to_finish(self, plan: Plan, paths_to: [List<Path>], last_jobs: [u32]) {
  require @follow(plan, paths_to, plan.order.size), has_last_jobs(plan, last_jobs, plan.order.size)
  claim @all_arrive_at(last_jobs, paths_to, @marking.finish(plan))

  @marking.ends_with(plan, last_jobs)
}

spec fn lead_back(links: [Link]) -> Bool {
  every at, link in links { is_below(link.previous, at) }
}

spec fn are_drawn(links: [Link], estimates: [Estimate], is_drawn: [Bool]) -> Bool {
  opaque

  claim if result { lead_back(links) }

  every at, link in links {
    link.job < is_drawn.size
      and link.job < estimates.size
      and is_drawn[link.job]
      and is_below(link.previous, at)
      and link.shortest == least_on(links, link.previous) + estimates[link.job].shortest
  }
}

// The drawn jobs on a path, found by its links.
spec fn linked(links: [Link], marking: Marking, last: u32?) -> Span {
  if last is some(link) { up_to_link(links, marking, link) } else { Span {} }
}

spec fn up_to_link(links: [Link], marking: Marking, at: Int) -> Span {
  opaque

  decreases max(at, 0)

  if at < 0 or at >= links.size { return Span {} }
  own = marking.job(links[at].job)
  if links[at].previous is some(previous) and previous < at {
    up_to_link(links, marking, previous).plus(own)
  } else {
    own
  }
}

// Each job that has a place is on one of the first `count` arcs, and has a link.
spec fn are_placed(arc_of: [u32?], links: [Link], count: Int) -> Bool {
  every job, place in arc_of {
    is_below(place, count) and (place is none or any link in links { link.job == job })
  }
}

spec fn have_their_jobs(arc_of: [u32?], arcs: [Arc], links: [Link], count: Int) -> Bool {
  every marking: Marking {
    every at, arc in arcs {
      at >= count
        or drawn_on(arc_of, marking, at, arc_of.size) == linked(links, marking, arc.last_drawn)
    }
  }
}

proof fn one_more_drawn_on(
  arc_of: [u32?],
  before: [u32?],
  marking: Marking,
  job: Int,
  arc: Int,
  count: Int,
) {
  require 0 <= job < before.size, before[job] is none, arc_of.size == before.size
  require every other, place in before { other == job or arc_of[other] == place }

  spec rest = drawn_on(before, marking, arc, count)
  claim drawn_on(arc_of, marking, arc, count)
    == if job < count and is_on(arc_of, job, arc) { rest.plus(marking.job(job)) } else { rest }

  if count > 0 {
    one_more_drawn_on(arc_of, before, marking, job, arc, count - 1)
  }
}

proof fn place_one_more(
  arc_of: [u32?],
  before: [u32?],
  arcs: [Arc],
  links: [Link],
  link: u32,
  at: Int,
) {
  require link < links.size, lead_back(links), have_their_jobs(before, arcs, links, at)

  spec job = Int(links[link].job)

  require job < before.size, before[job] is none, arc_of.size == before.size, is_on(arc_of, job, at)
  require every other, place in before { other == job or arc_of[other] == place }

  claim have_their_jobs(arc_of, arcs, links, at)
  claim every marking: Marking {
    drawn_on(arc_of, marking, at, arc_of.size).plus(linked(links, marking, links[link].previous))
      == drawn_on(before, marking, at, before.size).plus(up_to_link(links, marking, link))
  } by {
    one_more_drawn_on(arc_of, before, marking, job, at, arc_of.size)
  }
}

proof fn links_are_long_enough(
  links: [Link],
  marking: Marking,
  estimates: [Estimate],
  is_drawn: [Bool],
  at: Int,
) {
  require are_drawn(links, estimates, is_drawn),
    suits(marking, estimates, is_drawn),
    0 <= at < links.size
  decreases at
  claim up_to_link(links, marking, at).minutes >= links[at].shortest

  if links[at].previous is some(previous) {
    links_are_long_enough(links, marking, estimates, is_drawn, previous)
  }
}

pub spec fn Network.arrival(self, marking: Marking, arc: Int) -> Span {
  require 0 <= arc < @arcs.size

  @happens(marking, @arcs[arc].from).plus(@length(marking, arc))
}

pub proof fn Network.happens_after_arcs(self, marking: Marking, event: Int) {
  claim every at, arc in @arcs {
    if arc.to == event { @arrival(marking, at).is_within(@happens(marking, event)) }
  }

  claim if event == 0 { @happens(marking, event) == Span {} }
  claim if 1 <= event < @ends.size {
    any at, arc in @arcs {
      arc.to == event and @arrival(marking, at) == @happens(marking, event)
    }
  }

  @last_arrival_is_last(marking, event, @arcs.size)
  if 1 <= event < @ends.size { prove @arcs[@ends[event - 1]].to == event }
}

proof fn Network.last_arrival_is_last(self, marking: Marking, event: Int, count: Int) {
  require 0 <= count <= @arcs.size

  spec last = @last_arrival(marking, event, count)
  claim every at in 0..count {
    if @arcs[at].from < @arcs[at].to == event { @arrival(marking, at).is_within(last) }
  }

  claim last == Span {} or any at in 0..count {
    @arcs[at].from < @arcs[at].to == event and @arrival(marking, at) == last
  }

  if count > 0 { @last_arrival_is_last(marking, event, count - 1) }
}

// The Times that really fit the network.
spec fn Network.times(self, links: [Link], marking: Marking) -> Times {
  opaque

  claim result.marking == marking
  claim every at in 0..links.size { result.link(at) == up_to_link(links, marking, at) }
  claim every event in 0..@ends.size { result.event(event) == @happens(marking, event) }

  Times {
    marking,
    links: range_list(0, links.size).map(at => up_to_link(links, marking, at)),
    events: range_list(0, @ends.size).map(event => @happens(marking, event)),
  }
}

proof fn Network.times_fit(
  self,
  links: [Link],
  marking: Marking,
  estimates: [Estimate],
  is_drawn: [Bool],
) {
  require are_drawn(links, estimates, is_drawn), suits(marking, estimates, is_drawn)
  require know_their_shortest(@arcs, links), have_their_jobs(@arc_of, @arcs, links, @arcs.size)

  spec times = @times(links, marking)
  claim times.fit(@arcs, @ends.size, links)

  prove every at, link in links {
    times.link(at) == times.drawn(link.previous).plus(marking.job(link.job))
      and times.link(at).minutes >= link.shortest
  } by {
    links_are_long_enough(links, marking, estimates, is_drawn, at)
  }

  prove every arc in @arcs { times.arrival(arc.path()).is_within(times.event(arc.to)) } by {
    @happens_after_arcs(marking, arc.to)
  }

  prove every event in 1..@ends.size { times.has_last_arc(@arcs, event) } by {
    @happens_after_arcs(marking, event)
  }

  @happens_after_arcs(marking, 0)
}

proof fn Network.is_built(
  self,
  links: [Link],
  plan: Plan,
  estimates: [Estimate],
  is_drawn: [Bool],
) {
  require @arc_of.size == plan.order.size, is_drawn.size == plan.order.size
  require are_drawn(links, estimates, is_drawn), know_their_shortest(@arcs, links)
  require are_placed(@arc_of, links, @arcs.size), have_their_jobs(@arc_of, @arcs, links, @arcs.size)
  require every times: Times {
    if times.fit(@arcs, @ends.size, links) and suits(times.marking, estimates, is_drawn) {
      times.event(@ends.size - 1) == times.marking.finish(plan)
    }
  }

  claim @stands_for(plan, estimates, is_drawn)

  prove every marking: Marking {
    if suits(marking, estimates, is_drawn) {
      @happens(marking, @ends.size - 1) == marking.finish(plan)
    }
  } by {
    @times_fit(links, marking, estimates, is_drawn)
  }
}
