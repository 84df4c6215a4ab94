// Why the graphs and the order that the library makes are what a Plan claims.
part of plan

proof fn graphs_are_given(
  waits: Graph,
  followers: Graph,
  pairs: [(Int, Int)],
  reverse_pairs: [(Int, Int)],
  given: [List<Int>],
) {
  require every pair in pairs { is_given(given, pair.0, pair.1) }
  require every job, jobs in given {
    every earlier in jobs { pairs.has((job, earlier)) }
  }

  require reverse_pairs.size == pairs.size
  require every at, pair in pairs { reverse_pairs[at] == (pair.1, pair.0) }
  require every from in 0..waits.node_count {
    every to: u32 { leads_to(waits, from, to) == pairs.has((from, Int(to))) }
  }

  require every from in 0..followers.node_count {
    every to: u32 {
      leads_to(followers, from, to) == reverse_pairs.has((from, Int(to)))
    }
  }

  claim are_waits(waits, given)
  claim are_followers(followers, given)
}

proof fn sorted_is_in_order(order: [u32], waits: Graph, given: [List<Int>]) {
  require order.size == given.size, waits.node_count == given.size, are_waits(waits, given)
  require every jobs in given {
    every job in jobs { 0 <= job < given.size }
  }

  require every job in 0..given.size { order.has(u32(job)) }
  require every at, job in order {
    job < given.size and every earlier: u32 {
      if leads_to(waits, job, earlier) { order[..at].has(earlier) }
    }
  }

  claim is_in_order(order, given)

  // There are only as many places as jobs, so no job has two.
  pigeonhole_in_range(range_list(0, given.size), job => position(order, job), 0, order.size)
  prove every job, jobs in given {
    every earlier in jobs { position(order, earlier) < position(order, job) }
  } by {
    prove leads_to(waits, job, u32(earlier))
  }
}
