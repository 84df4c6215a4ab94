// A plan boiled down to a few events and the arcs between them, for the shortcut to work through.
//
// Only some jobs are drawn. Each of the rest is *guessed* to take its longest, so it's a constant.
// Jobs that follow one another share an arc, and an event is a moment at which arcs meet or part.
// Given the same durations, the network has the plan's finish, and a drawn job is critical just
// when its arc is.
import ./draws { Estimate }
import ./plan { Plan }
import ./spans { Marking, Span }

part proofs/paths, proofs/builder, proofs/network

// Its length is its guessed minutes plus the durations of the drawn jobs on it, and is never less
// than `shortest`.
pub data Arc { from: u32, to: u32, guessed_minutes: Size?, shortest: Size, last_drawn: u32? }

// Event 0 is the start, and the last is the finish. An event happens when the last of its arcs
// arrives, and each arc comes from an earlier event.
pub type Network {
  pub readonly arcs: List<Arc>,
  // The arcs that lead to event e are `ends[e - 1]..ends[e]`.
  pub readonly ends: List<u32>,
  // Which arc each job is on, if it's drawn.
  pub readonly arc_of: List<u32?>,
}
  claim are_laid_out(@arcs, @ends) and @ends.size >= 2
  claim every place in @arc_of { is_below(place, @arcs.size) }

// Each event after the start has its own stretch of one or more arcs, all from earlier events.
pub spec fn are_laid_out(arcs: [Arc], ends: [u32]) -> Bool {
  opaque
  ends.size > 0
    and ends[0] == 0
    and ends[ends.size - 1] == arcs.size
    and (every at, arc in arcs {
      arc.from < arc.to < ends.size and ends[arc.to - 1] <= at < ends[arc.to]
    })
    and every event in 1..ends.size {
      ends[event - 1] < ends[event] <= arcs.size
        and every at in Int(ends[event - 1])..Int(ends[event]) { arcs[at].to == event }
    }
}

pub fn Network.event_count(self) -> Size { @ends.size }

pub proof fn Network.arcs_into(self, event: Int) {
  require 1 <= event < @ends.size
  claim @ends[event - 1] < @ends[event] <= @arcs.size
  claim every at, arc in @arcs {
    arc.from < arc.to < @ends.size and (arc.to == event) == (@ends[event - 1] <= at < @ends[event])
  }
}

// The drawn jobs on an arc, counting only the first `count` jobs.
pub spec fn drawn_on(arc_of: [u32?], marking: Marking, arc: Int, count: Int) -> Span {
  claim result.minutes >= 0

  if count <= 0 { return Span {} }
  (job, rest) = (count - 1, drawn_on(arc_of, marking, arc, count - 1))
  if is_on(arc_of, job, arc) { rest.plus(marking.job(job)) } else { rest }
}

pub spec fn is_on(arc_of: [u32?], job: Int, arc: Int) -> Bool {
  0 <= job < arc_of.size and arc_of[job] is some(place) and place == arc
}

pub spec fn Network.length(self, marking: Marking, arc: Int) -> Span {
  require 0 <= arc < @arcs.size

  guess_span(marking, @arcs[arc].guessed_minutes)
    .plus(drawn_on(@arc_of, marking, arc, @arc_of.size))
}

// An event happens when the last of its arcs arrives.
pub spec fn Network.happens(self, marking: Marking, event: Int) -> Span {
  opaque

  claim result.minutes >= 0

  @last_arrival(marking, event, @arcs.size)
}

// The same, counting only the first `count` arcs.
spec fn Network.last_arrival(self, marking: Marking, event: Int, count: Int) -> Span {
  decreases (max(event, 0), count)
  claim result.minutes >= 0

  if count <= 0 or count > @arcs.size { return Span {} }
  (arc, rest) = (@arcs[count - 1], @last_arrival(marking, event, count - 1))
  if not (arc.from < arc.to == event) { return rest }
  arrival = @last_arrival(marking, arc.from, @arcs.size).plus(@length(marking, count - 1))
  if arrival.is_within(rest) { rest } else { arrival }
}

// Only drawn jobs are on arcs. And however those are drawn, and whichever jobs are marked, the
// network has the plan's finish, and has a marked critical path just if the plan does.
pub spec fn Network.stands_for(self, plan: Plan, estimates: [Estimate], is_drawn: [Bool]) -> Bool {
  opaque
  @arc_of.size == plan.order.size
    and is_drawn.size == plan.order.size
    and (every job, place in @arc_of { place is none or is_drawn[job] })
    and every marking: Marking {
      if suits(marking, estimates, is_drawn) {
        @happens(marking, @ends.size - 1) == marking.finish(plan)
      }
    }
}

pub spec fn suits(marking: Marking, estimates: [Estimate], is_drawn: [Bool]) -> Bool {
  opaque
  is_drawn.size == estimates.size
    and every job, estimate in estimates { suits_job(marking, job, estimate, is_drawn[job]) }
}

// An arc that doesn't lead to an event yet, so it can still take more jobs. `last_drawn` is the
// position of a Link.
data Path { from: u32, guessed_minutes: Size? = none, last_drawn: u32? = none }

// A drawn job, and the link for the one before it on its path. Together, all those on the path so
// far never take less than `shortest`.
data Link { job: u32, previous: u32?, shortest: Size }

// A network so far. Nothing in it changes once it's added.
type Builder {
  arcs: List<Arc> = [],
  ends: List<u32> = [0],
  links: List<Link> = [],
  // The event that each set of paths has ended at.
  events: Map<List<Path>, u32> = Map(),
}
  claim are_laid_out(@arcs, @ends)
  claim know_their_shortest(@arcs, @links)
  claim every times: Times {
    if times.fit(@arcs, @ends.size, @links) { times.fit_events(@events) }
  }

// These two limits keep the time linear in the size of the plan. Past them, a network just has more
// arcs than it needs.
const max_open_paths = 8
const max_arcs_searched = 500

// With more, the copies usually add more arcs than an event would.
const max_copied_paths = 3

pub fn Network.new(plan: Plan, estimates: [Estimate], is_drawn: [Bool]) -> Network {
  require estimates.size == plan.job_count(), is_drawn.size == plan.job_count()
  claim result.arc_of.size == estimates.size
  claim result.stands_for(plan, estimates, is_drawn)

  var builder = Builder {}, last_jobs = List<u32>()

  // A job is done when the last of its paths arrives.
  var paths_to = List.filled(estimates.size, List<Path>())
  for at, job in plan.order {
    invariant are_drawn(builder.links, estimates, is_drawn)

    // The paths to each job so far arrive just as it's done.
    invariant every times: Times {
      if builder.fits(times) and suits(times.marking, estimates, is_drawn) {
        times.follow(plan, paths_to, at)
      }
    }

    spec last_before = last_jobs
    waits = plan.waits_for(job)
    paths = builder.paths_after(waits, paths_to)
    prove every times: Times {
      if builder.fits(times) and suits(times.marking, estimates, is_drawn) {
        times.arrive_at(paths, times.marking.before(plan, job))
      }
    } by {
      times.marking.follows_waits(plan, waits, job)
      times.all_follow(plan, paths_to, at, waits, times.marking.before(plan, job))
    }

    followers = plan.followers_of(job)
    paths_to[job] = builder.add_job(paths, job, estimates[job], is_drawn[job], followers.size)
    if followers.is_empty() { last_jobs.push(job) }
    proof one_more_last_job(plan, last_jobs, last_before, followers, at)
  }

  last_paths = builder.paths_after(last_jobs, paths_to)
  prove every times: Times {
    if builder.fits(times) and suits(times.marking, estimates, is_drawn) {
      times.arrive_at(last_paths, times.marking.finish(plan))
    }
  } by {
    times.follow_to_finish(plan, paths_to, last_jobs)
  }

  _ = builder.add_event(last_paths)
  arc_of = place_jobs(builder.arcs, builder.links, estimates.size)
  spec links = builder.links
  network = Network { arcs: builder.arcs, ends: builder.ends, arc_of }
  proof network.is_built(links, plan, estimates, is_drawn)
  network
}

// Takes the paths to a job's start, and returns those to its end.
fn Builder.add_job(
  edit self,
  take paths: List<Path>,
  job: u32,
  estimate: Estimate,
  is_drawn: Bool,
  followers: Size,
) -> List<Path> {
  claim @extends(old self)
  claim if is_drawn {
    adds_link(@links, old @links, job, estimate.shortest)
  } else {
    @links == old @links
  }

  claim every times: Times {
    every span: Span {
      if @fits(times)
          and suits_job(times.marking, job, estimate, is_drawn)
          and times.arrive_at(paths, span) {
        times.arrive_at(result, span.plus(times.marking.job(job)))
      }
    }
  }

  if paths.size > (if is_drawn { 1 } else { max_open_paths }) { paths = @join(paths) }
  if is_drawn {
    paths = @add_drawn(paths, job, estimate.shortest)
  } else {
    add_guess(edit paths, estimate.longest)
  }

  // Each follower gets its own copy of the paths. So they end first if there are many, or if they
  // have a drawn job, which can only be on one arc.
  has_drawn = paths.any(path => path.last_drawn is not none)
  if followers > 1 and (has_drawn or paths.size > max_copied_paths) { @join(paths) } else { paths }
}

fn Builder.add_drawn(edit self, paths: [Path], job: u32, shortest: u32) -> List<Path> {
  require paths.size == 1
  claim @extends(old self)
  claim adds_link(@links, old @links, job, shortest)
  claim every times: Times {
    every span: Span {
      if @fits(times) and times.arrive_at(paths, span) {
        times.arrive_at(result, span.plus(times.marking.job(job)))
      }
    }
  }

  (link, previous) = (u32(@links.size), paths[0].last_drawn)
  @links.push(Link { job, previous, shortest: least_drawn(@links, previous) + shortest })
  [Path { ..paths[0], last_drawn: link }]
}

fn add_guess(edit paths: [Path], minutes: u32) {
  claim every times: Times {
    every span: Span {
      if times.arrive_at(old paths, span) {
        times.arrive_at(paths, span.plus(Span { minutes, is_marked: times.marking.marks_guesses }))
      }
    }
  }

  for edit path in paths {
    path.guessed_minutes = (path.guessed_minutes else 0) + minutes
  }
}

fn least_drawn(links: [Link], last: u32?) -> Size {
  if last is some(link) { links[link].shortest } else { 0 }
}

fn Path.shortest(self, links: [Link]) -> Size {
  (@guessed_minutes else 0) + least_drawn(links, @last_drawn)
}

// The paths that can decide when all these jobs are done.
fn Builder.paths_after(self, jobs: [u32], paths_to: [List<Path>]) -> List<Path> {
  claim every times: Times {
    every span: Span {
      if @fits(times) and times.all_arrive_at(jobs, paths_to, span) {
        times.arrive_at(result, span)
      }
    }
  }

  if jobs.is_empty() { return [Path { from: 0 }] }

  var paths = jobs.flat_map(job => copy paths_to[job])
  spec all = paths
  prove every times: Times {
    every span: Span {
      if times.all_arrive_at(jobs, paths_to, span) { times.arrive_at(all, span) }
    }
  }

  if paths.size == 1 { return paths }

  keep_longest(edit paths)
  @drop_outrun(edit paths)
  paths
}

// Of the paths with the same route, only the longest matters. A guess wins a tie, since the
// shortcut has to know whenever one is critical.
fn keep_longest(edit paths: List<Path>) {
  claim are_longest_of(paths, old paths)

  paths.sort_by(path => (path.route(), -(path.guessed_minutes else -1)))
  spec sorted = paths
  proof first_of_each_route_is_longest(paths)
  paths.dedup_by(path => path.route())
  proof unfold are_longest_of(paths, sorted)
}

// Paths with the same route differ by a constant.
fn Path.route(self) -> (u32, Int) { (@from, @last_drawn.map(link => Int(link)) else -1) }

// Drops each constant path for which another way from the same event is always longer.
fn Builder.drop_outrun(self, edit paths: List<Path>) {
  claim every times: Times {
    every span: Span {
      if @fits(times) and times.arrive_at(old paths, span) { times.arrive_at(paths, span) }
    }
  }

  recent = @arcs.last_items(max_arcs_searched)
  oldest = if recent.size == @arcs.size { 0 } else { Int(recent[0].to) }

  // For each event since `oldest`, the least time from there until all the paths have arrived. It's
  // negative if none of them comes after that event.
  var least = List.filled(@ends.size - oldest, -1)
  for path in paths {
    if path.from < oldest { continue }
    least[path.from - oldest] = max(least[path.from - oldest], path.shortest(@links))
    prove every times: Times {
      every span: Span {
        if @fits(times) and times.arrive_at(paths, span) { times.are_in_time(least, oldest, span) }
      }
    }
  }

  for arc in reverse recent {
    rest = least[arc.to - oldest]
    if arc.from < oldest or rest < 0 { continue }
    least[arc.from - oldest] = max(least[arc.from - oldest], arc.shortest + rest)
    prove every times: Times {
      every span: Span {
        if @fits(times) and times.arrive_at(paths, span) { times.are_in_time(least, oldest, span) }
      }
    } by {
      @arcs_are_long_enough(times)
    }
  }

  paths.retain(path => {
    path.last_drawn is not none
      or path.from < oldest
      or (path.guessed_minutes else 0) >= least[path.from - oldest]
  })
}

// Ends these paths at an event, and returns the one path that leads on from there. Jobs that wait
// for the same paths share an event.
fn Builder.join(edit self, take paths: List<Path>) -> List<Path> {
  claim @extends(old self) and @links == old @links
  claim every times: Times {
    every span: Span {
      if @fits(times) and times.arrive_at(paths, span) { times.arrive_at(result, span) }
    }
  }

  guessed_minutes = remove_common_guess(edit paths)
  if not @events.has(paths) {
    event = @add_event(paths)
    @events[paths] = event
  }

  from = @events[paths]
  prove every times: Times {
    if @fits(times) { times.arrive_at(paths, times.event(from)) }
  }

  [Path { from, guessed_minutes }]
}

// If every path has a guess, takes the least of those off them all, and returns it. It can as well
// come after their event, and then more jobs share that.
fn remove_common_guess(edit paths: [Path]) -> Size? {
  claim every times: Times {
    every span: Span {
      if times.arrive_at(paths, span) {
        times.arrive_at(old paths, span.plus(guess_span(times.marking, result)))
      }
    }
  } by {
    times.arrive_later(paths, old paths, span, guess_span(times.marking, result))
  }

  if paths.any(path => path.guessed_minutes is none) { return none }

  common = try paths.map(path => path.guessed_minutes else 0).min()
  for edit path in paths {
    guess = path.guessed_minutes else 0
    path.guessed_minutes = if guess == common { none } else { guess - common }
  }

  common
}

fn Builder.add_event(edit self, paths: [Path]) -> u32 {
  require paths.size > 0, every path in paths { path.from < @ends.size }
  claim @extends(old self) and @links == old @links
  claim result == old @ends.size and @ends.size == result + 1
  claim every times: Times {
    if @fits(times) { times.arrive_at(paths, times.event(result)) }
  }

  event = u32(@ends.size)
  for path in paths {
    Path { from, guessed_minutes, last_drawn } = path
    shortest = path.shortest(@links)
    @arcs.push(Arc { from, to: event, guessed_minutes, shortest, last_drawn })
  }

  @ends.push(u32(@arcs.size))
  prove every times: Times {
    if times.fit(@arcs, @ends.size, @links) {
      times.fit(old @arcs, event, @links) and times.arrive_at(paths, times.event(event))
    }
  } by {
    times.fit_one_more_event(@arcs, old @arcs, old @ends, paths, @links)
  }

  event
}

// Which arc each job is on.
fn place_jobs(arcs: [Arc], links: [Link], job_count: Size) -> List<u32?> {
  proved require lead_back(links)
  claim result.size == job_count
  claim are_placed(result, links, arcs.size)
  claim have_their_jobs(result, arcs, links, arcs.size)

  var arc_of = List<u32?>.filled(job_count, none)
  for at, arc in arcs {
    prove every marking: Marking { drawn_on(arc_of, marking, at, job_count) == Span {} }

    var next = arc.last_drawn
    while next is some(link) {
      invariant are_placed(arc_of, links, at + 1) and have_their_jobs(arc_of, arcs, links, at)
      invariant every marking: Marking {
        drawn_on(arc_of, marking, at, job_count).plus(linked(links, marking, next))
          == linked(links, marking, arc.last_drawn)
      }

      Link { job, previous, .. } = links[link]
      if arc_of[job] is not none { panic("a drawn job is on only one arc") }
      spec before = arc_of
      arc_of[job] = u32(at)
      proof place_one_more(arc_of, before, arcs, links, link, at)
      next = previous
    }
  }

  arc_of
}
