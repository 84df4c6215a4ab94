// How each job stands, and the work that this leaves to simulate.
import ./draws { Estimate }

pub type Status =
  | not_begun
  | done
  | left(Estimate)  // It's under way, with this much time remaining.

pub fn Status.has_begun(self) -> Bool { self is :done | :left(_) }

// A job that's done keeps its place among the estimates, since a job's place chooses its draws.
pub fn Status.time_left(self, planned: Estimate) -> Estimate {
  match self {
    :not_begun => planned
    :done => exactly(0)
    :left(remaining) => remaining
  }
}

fn exactly(minutes: u32) -> Estimate {
  Estimate { shortest: minutes, likeliest: minutes, longest: minutes }
}
