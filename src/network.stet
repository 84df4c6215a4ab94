// A plan boiled down to a few events and the arcs between them, for the shortcut to work through.
//
// Only some jobs are drawn. Each of the rest is *guessed* to take its longest, so it's a constant.
// Jobs that follow one another share an arc, and an event is a moment at which arcs meet or part.
// Given the same durations, the network has the plan's finish, and a drawn job is critical just
// when its arc is.
import ./draws { Estimate }
import ./plan { Plan }

// Its length is its guessed minutes plus the durations of the drawn jobs on it.
pub data Arc { from: u32, to: u32, guessed_minutes: Size? }

pub type Network {
  // Event 0 is the start, and the last is the finish. An event happens when the last of its arcs
  // arrives, and each arc comes from an earlier event.
  pub readonly event_count: Size = 1,
  // These are in order of `to`.
  pub readonly arcs: List<Arc> = [],
  // Which arc each job is on, if it's drawn.
  pub readonly arc_of: List<u32?>,
}

// An arc that doesn't lead to an event yet, so it can still take more jobs.
data Path { from: u32, guessed_minutes: Size? = none, last_drawn: u32? = none }

type Builder {
  network: Network,
  // For each drawn job, the one before it on its path.
  drawn_before: List<u32?>,
  // Jobs that wait for the same things start from the same event.
  events: Map<List<Path>, u32> = Map(),
}

// Every path is carried through each guessed job, so without a limit that could take quadratic
// time.
const max_open_paths = 8

pub fn Network.new(plan: Plan, estimates: [Estimate], is_drawn: [Bool]) -> Network {
  require estimates.size == plan.job_count(), is_drawn.size == plan.job_count()

  nowhere = List<u32?>.filled(estimates.size, none)
  var builder = Builder { network: Network { arc_of: nowhere }, drawn_before: nowhere }

  // A job is done when the last of its paths arrives.
  var paths_to = List.filled(estimates.size, List<Path>()), last_jobs = List<u32>()
  for job in plan.order {
    var paths = paths_after(plan.waits_for(job), paths_to)
    if paths.size > (if is_drawn[job] { 1 } else { max_open_paths }) { paths = builder.join(paths) }
    for edit path in paths {
      if is_drawn[job] {
        builder.drawn_before[job] = replace(edit path.last_drawn, job)
      } else {
        path.guessed_minutes = (path.guessed_minutes else 0) + estimates[job].longest
      }
    }

    // A drawn job can only be on one arc, so its path has to end before it forks.
    followers = plan.followers_of(job).size
    if followers > 1 and paths.any(path => path.last_drawn is not none) {
      paths = builder.join(paths)
    }

    if followers == 0 { last_jobs.push(job) }
    paths_to[job] = paths
  }

  _ = builder.add_event(paths_after(last_jobs, paths_to))
  take builder.network
}

// The paths that decide when all these jobs are done.
fn paths_after(jobs: [u32], paths_to: [List<Path>]) -> List<Path> {
  if jobs.is_empty() { return [Path { from: 0 }] }

  var paths = jobs.flat_map(job => copy paths_to[job])
  paths.sort_by(path => (path.route(), -(path.guessed_minutes else -1)))

  // Of the constant paths from one event, only the longest matters. A guess wins a tie, since the
  // shortcut has to know whenever one is critical.
  paths.dedup_by(path => path.route())
  paths
}

// Paths with the same route differ by a constant.
fn Path.route(self) -> (u32, Int) { (@from, @last_drawn.map(job => Int(job)) else -1) }

// Ends these paths at an event, and returns the one path that leads on from there.
fn Builder.join(edit self, paths: List<Path>) -> List<Path> {
  if not @events.has(paths) { @events[paths] = @add_event(paths) }
  [Path { from: @events[paths] }]
}

fn Builder.add_event(edit self, paths: [Path]) -> u32 {
  event = u32(@network.event_count)
  @network.event_count += 1
  for path in paths {
    var drawn = path.last_drawn
    while drawn is some(job) {
      @network.arc_of[job] = u32(@network.arcs.size)
      drawn = @drawn_before[job]
    }

    @network.arcs.push(Arc { from: path.from, to: event, guessed_minutes: path.guessed_minutes })
  }

  event
}
