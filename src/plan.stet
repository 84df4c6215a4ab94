// Which jobs wait for which, and an order to work through them in. A job is known here only by its
// number, which is its position in the production's list.
import graph { Graph }

part proofs/plan

// Jobs that all wait on each other. In `ring`, each job waits for the next, and the last waits for
// the first. `others` has the rest of the jobs that both wait for that ring and hold it up.
pub data Circle { ring: List<Int>, others: List<Int> }

pub data Circular { circles: List<Circle> }

pub type Plan {
  // Every job, each after all that it waits for.
  pub readonly order: List<u32>,
  waits: Graph,
  followers: Graph,
  // What each job waits for, just as the plan was told.
  given: ProofOnly<List<List<Int>>>,
}
  claim @waits.node_count == @order.size and @followers.node_count == @order.size
  claim is_in_order(@order, @given)
  claim are_waits(@waits, @given)
  claim are_followers(@followers, @given)

// Whether `job` was said to wait for `earlier`. Every claim about a schedule is in these terms.
pub spec fn Plan.needs(self, job: Int, earlier: Int) -> Bool {
  opaque

  claim if result {
    @has_job(job) and @has_job(earlier) and @turn(earlier) < @turn(job)
  } by {
    unfold is_in_order(@order, @given)
    unfold @turn(job)
    unfold @turn(earlier)
  }

  is_given(@given, job, earlier)
}

pub spec fn Plan.has_job(self, job: Int) -> Bool { 0 <= job < @order.size }

// The job's position in the order.
pub spec fn Plan.turn(self, job: Int) -> Int {
  opaque

  claim 0 <= result <= @order.size
  claim if @has_job(job) { result < @order.size and @order[result] == job } by {
    unfold is_in_order(@order, @given)
  }

  position(@order, job)
}

// The order has nothing but jobs, and none of them twice.
pub proof fn Plan.turn_of(self, at: Int) {
  require 0 <= at < @order.size
  claim @has_job(@order[at]) and @turn(@order[at]) == at
}

// Takes the jobs that each job waits for. Fails with every circle among them.
pub fn Plan.new(waits_for: [List<Int>]) -> Plan {
  require every jobs in waits_for {
    every job in jobs { 0 <= job < waits_for.size }
  }

  // No wait is lost, and none is made up.
  claim if succeeds { result.job_count() == waits_for.size }
  claim if succeeds {
    every job, jobs in waits_for {
      every earlier: Int { result.needs(job, earlier) == jobs.has(earlier) }
    }
  }

  pairs = wait_pairs(waits_for)
  waits = Graph.from_edges(waits_for.size, pairs) else panic("there are under 2^30 waits")
  reverse_pairs = pairs.map(pair => (pair.1, pair.0))
  followers = Graph.from_edges(waits_for.size, reverse_pairs) else panic("there are as many")
  order = waits.reverse_toposort() catch _ { fail Circular { circles: find_circles(waits) } }

  proof {
    graphs_are_given(waits, followers, pairs, reverse_pairs, waits_for)
    sorted_is_in_order(order, waits, waits_for)
  }

  Plan { order, waits, followers, given: proof_only(waits_for) }
}

// Each job, paired with each that it waits for.
fn wait_pairs(waits_for: [List<Int>]) -> List<(Int, Int)> {
  claim every pair in result { is_given(waits_for, pair.0, pair.1) }
  claim every job, jobs in waits_for {
    every earlier in jobs { result.has((job, earlier)) }
  }

  var pairs = List<(Int, Int)>()
  for job, jobs in waits_for {
    for earlier in jobs { pairs.push((job, earlier)) }
  }

  pairs
}

pub inline fn Plan.job_count(self) -> Size { @waits.node_count }

// The jobs that have to finish before this one starts.
pub inline fn Plan.waits_for(self, job: Size) -> [u32] {
  claim @lists_waits(result, job)

  @waits.successors(job)
}

// The jobs that can't start until this one finishes.
pub inline fn Plan.followers_of(self, job: Size) -> [u32] {
  claim @lists_followers(result, job)

  @followers.successors(job)
}

pub spec fn Plan.lists_waits(self, jobs: [u32], job: Int) -> Bool {
  (every earlier in jobs { @needs(job, earlier) }) and every earlier in 0..@order.size {
    if @needs(job, earlier) { jobs.has(u32(earlier)) }
  }
}

pub spec fn Plan.lists_followers(self, jobs: [u32], job: Int) -> Bool {
  (every later in jobs { @needs(later, job) }) and every later in 0..@order.size {
    if @needs(later, job) { jobs.has(u32(later)) }
  }
}

spec fn is_given(given: [List<Int>], job: Int, earlier: Int) -> Bool {
  0 <= job < given.size and given[job].has(earlier)
}

spec fn position(order: [u32], job: Int) -> Int {
  opaque

  claim 0 <= result <= order.size
  claim result == order.size or order[result] == job
  claim every at in 0..result { order[at] != job }

  order.find_where(other => other == job) else order.size
}

// The order has each job once, after all that it waits for.
spec fn is_in_order(order: [u32], given: [List<Int>]) -> Bool {
  opaque
  order.size == given.size
    and (every job in 0..given.size { position(order, job) < order.size })
    and (every at, job in order { job < given.size and position(order, job) == at })
    and every job, jobs in given {
      every earlier in jobs {
        0 <= earlier < given.size and position(order, earlier) < position(order, job)
      }
    }
}

spec fn are_waits(waits: Graph, given: [List<Int>]) -> Bool {
  opaque
  every job in 0..waits.node_count {
    every earlier: u32 {
      leads_to(waits, job, earlier) == is_given(given, job, earlier)
    }
  }
}

spec fn are_followers(followers: Graph, given: [List<Int>]) -> Bool {
  opaque
  every job in 0..followers.node_count {
    every later: u32 {
      leads_to(followers, job, later) == is_given(given, later, job)
    }
  }
}

spec fn leads_to(edges: Graph, from: Int, to: u32) -> Bool { edges.has_edge(from, to) }

// A job that only waits for a circle, without holding it up, isn't part of it.
fn find_circles(waits: Graph) -> List<Circle> {
  components = waits.strongly_connected_components()
  var circles = List<Circle>()
  for members in components.to_lists() {
    first = members.min() else panic("a component has a member")
    if not waits.is_on_cycle(components, first) { continue }
    path = waits.shortest_path(first, job => job == first) else panic("the job is on a cycle")
    ring = copy path[..path.size - 1]
    on_ring = Set.of(ring)
    circles.push(Circle { ring, others: members.filter(job => not on_ring.has(job)).sorted() })
  }

  circles.sorted_by(circle => circle.ring[0])
}
