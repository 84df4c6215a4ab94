// Which jobs wait for which, and an order to work through them in. A job is known here only by its
// number, which is its position in the production's list.
import graph { Graph }

// Jobs that all wait on each other. In `ring`, each job waits for the next, and the last waits for
// the first. `others` has the rest of the jobs that both wait for that ring and hold it up.
pub data Circle { ring: List<Int>, others: List<Int> }

pub data Circular { circles: List<Circle> }

pub type Plan {
  // Every job, each after all that it waits for.
  pub readonly order: List<u32>,
  waits: Graph,
  followers: Graph,
}
  claim every job in 0..@waits.node_count { @order.has(u32(job)) }
  claim every at, job in @order {
    job < @waits.node_count
      and every earlier in @waits.successors(job) { @order[..at].has(earlier) }
  }

// Takes the jobs that each job waits for. Fails with every circle among them.
pub fn Plan.new(waits_for: [List<Int>]) -> Plan {
  require every jobs in waits_for {
    every job in jobs { 0 <= job < waits_for.size }
  }

  waits = Graph.of_lists(waits_for)
  order = waits.reverse_toposort() catch _ { fail Circular { circles: find_circles(waits) } }
  Plan { order, followers: waits.reversed(), waits }
}

pub inline fn Plan.job_count(self) -> Size { @waits.node_count }

// The jobs that have to finish before this one starts.
pub inline fn Plan.waits_for(self, job: Size) -> [u32] { @waits.successors(job) }

// The jobs that can't start until this one finishes.
pub inline fn Plan.followers_of(self, job: Size) -> [u32] { @followers.successors(job) }

// A job that only waits for a circle, without holding it up, isn't part of it.
fn find_circles(waits: Graph) -> List<Circle> {
  components = waits.strongly_connected_components()
  var circles = List<Circle>()
  for members in components.to_lists() {
    first = members.min() else panic("a component has a member")
    if not waits.is_on_cycle(components, first) { continue }
    path = waits.shortest_path(first, job => job == first) else panic("the job is on a cycle")
    ring = copy path[..path.size - 1]
    on_ring = Set.of(ring)
    circles.push(Circle { ring, others: members.filter(job => not on_ring.has(job)).sorted() })
  }

  circles.sorted_by(circle => circle.ring[0])
}
