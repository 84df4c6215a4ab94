// A plan boiled down to a few events and the arcs between them, for the shortcut to work through.
//
// Only some jobs are drawn. Each of the rest is *guessed* to take its longest, so it's a constant.
// Jobs that follow one another share an arc, and an event is a moment at which arcs meet or part.
// Given the same durations, the network has the plan's finish, and a drawn job is critical just
// when its arc is.
import ./draws { Estimate }
import ./plan { Plan }

// Its length is its guessed minutes plus the durations of the drawn jobs on it, and is never less
// than `shortest`.
pub data Arc { from: u32, to: u32, guessed_minutes: Size?, shortest: Size }

pub type Network {
  // Event 0 is the start, and the last is the finish. An event happens when the last of its arcs
  // arrives, and each arc comes from an earlier event.
  pub readonly event_count: Size = 1,
  // These are in order of `to`.
  pub readonly arcs: List<Arc> = [],
  // Which arc each job is on, if it's drawn.
  pub readonly arc_of: List<u32?>,
}

// An arc that doesn't lead to an event yet, so it can still take more jobs.
data Path { from: u32, guessed_minutes: Size? = none, shortest: Size = 0, first_drawn: u32? = none }

// These two limits keep the time linear in the size of the plan. Past them, a network just has more
// arcs than it needs.
const max_open_paths = 8
const max_arcs_searched = 500

// With more, the copies usually add more arcs than an event would.
const max_copied_paths = 3

pub fn Network.new(plan: Plan, estimates: [Estimate], is_drawn: [Bool]) -> Network {
  require estimates.size == plan.job_count(), is_drawn.size == plan.job_count()

  var network = Network { arc_of: List.filled(estimates.size, none) }
  var events = Map<List<Path>, u32>(), last_jobs = List<u32>()

  // For each drawn job, the first on its path. Only that one learns its arc when the path ends.
  var leaders = List<u32?>.filled(estimates.size, none)

  // A job is done when the last of its paths arrives.
  var paths_to = List.filled(estimates.size, List<Path>())
  for job in plan.order {
    var paths = network.paths_after(plan.waits_for(job), paths_to)
    if paths.size > (if is_drawn[job] { 1 } else { max_open_paths }) {
      paths = network.join(paths, edit events)
    }

    for edit path in paths {
      if is_drawn[job] {
        path.first_drawn = path.first_drawn else job
        leaders[job] = path.first_drawn
        path.shortest += estimates[job].shortest
      } else {
        path.guessed_minutes = (path.guessed_minutes else 0) + estimates[job].longest
        path.shortest += estimates[job].longest
      }
    }

    // Each follower gets its own copy of the paths. So they end first if there are many, or if they
    // have a drawn job, which can only be on one arc.
    followers = plan.followers_of(job).size
    has_drawn = paths.any(path => path.first_drawn is not none)
    if followers > 1 and (has_drawn or paths.size > max_copied_paths) {
      paths = network.join(paths, edit events)
    }

    if followers == 0 { last_jobs.push(job) }
    paths_to[job] = paths
  }

  _ = network.add_event(network.paths_after(last_jobs, paths_to))
  for job, leader in leaders {
    if leader is some(first) { network.arc_of[job] = network.arc_of[first] }
  }

  network
}

// The paths that can decide when all these jobs are done.
fn Network.paths_after(self, jobs: [u32], paths_to: [List<Path>]) -> List<Path> {
  if jobs.is_empty() { return [Path { from: 0 }] }

  var paths = jobs.flat_map(job => copy paths_to[job])
  if paths.size == 1 { return paths }

  // Of the constant paths from one event, only the longest matters. A guess wins a tie, since the
  // shortcut has to know whenever one is critical.
  paths.sort_by(path => (path.route(), -(path.guessed_minutes else -1)))
  paths.dedup_by(path => path.route())
  @drop_outrun(edit paths)
  paths
}

// Paths with the same route differ by a constant.
fn Path.route(self) -> (u32, Int) { (@from, @first_drawn.map(job => Int(job)) else -1) }

// Drops each constant path for which another way from the same event is always longer.
fn Network.drop_outrun(self, edit paths: List<Path>) {
  recent = @arcs.last_items(max_arcs_searched)
  oldest = if recent.size == @arcs.size { 0 } else { Int(recent[0].to) }

  // For each event since `oldest`, the least time from there until all the paths have arrived. It's
  // negative if none of them comes after that event.
  var least = List.filled(@event_count - oldest, -1)
  for path in paths {
    if path.from < oldest { continue }
    least[path.from - oldest] = max(least[path.from - oldest], path.shortest)
  }

  for arc in reverse recent {
    rest = least[arc.to - oldest]
    if arc.from < oldest or rest < 0 { continue }
    least[arc.from - oldest] = max(least[arc.from - oldest], arc.shortest + rest)
  }

  paths.retain(path => {
    path.first_drawn is not none or path.from < oldest or path.shortest == least[path.from - oldest]
  })
}

// Ends these paths at an event, and returns the one path that leads on from there. Jobs that wait
// for the same paths share an event.
fn Network.join(
  edit self,
  take paths: List<Path>,
  edit events: Map<List<Path>, u32>,
) -> List<Path> {
  guessed_minutes = remove_common_guess(edit paths)
  if not events.has(paths) { events[paths] = @add_event(paths) }
  [Path { from: events[paths], guessed_minutes, shortest: guessed_minutes else 0 }]
}

// If every path has a guess, takes the least of those off them all, and returns it. It can as well
// come after their event, and then more jobs share that.
fn remove_common_guess(edit paths: [Path]) -> Size? {
  guesses = paths.filter_map(path => path.guessed_minutes)
  if guesses.size < paths.size { return none }

  common = try guesses.min()
  for at, guess in guesses {
    paths[at].guessed_minutes = if guess == common { none } else { guess - common }
    paths[at].shortest -= common
  }

  common
}

fn Network.add_event(edit self, paths: [Path]) -> u32 {
  event = u32(@event_count)
  @event_count += 1
  for path in paths {
    Path { from, guessed_minutes, shortest, first_drawn } = path
    if first_drawn is some(job) { @arc_of[job] = u32(@arcs.size) }
    @arcs.push(Arc { from, to: event, guessed_minutes, shortest })
  }

  event
}
