fn circles_in(waits_for: [List<Int>]) -> List<Circle> {
  _ = Plan.new(waits_for) catch refusal { return refusal.circles }
  []
}

test "a job comes after those that it waits for, wherever it's listed" {
  plan = Plan.new([[2], [], [1]])
  expect plan.order == [1, 2, 0]
  expect plan.waits_for(0) == [2]
  expect plan.followers_of(1) == [2]
}

test "a job that waits for itself is a circle" {
  expect circles_in([[], [1]]) == [Circle { ring: [1], others: [] }]
}

test "each circle is found, without the jobs that come before, between or after" {
  expect circles_in([[], [0, 2], [3], [1], [3], [4, 6], [5], [6]])
    == [Circle { ring: [1, 2, 3], others: [] }, Circle { ring: [5, 6], others: [] }]
}

test "circles that share a job are reported together" {
  expect circles_in([[1], [0, 2], [3], [1]]) == [Circle { ring: [0, 1], others: [2, 3] }]
}

const few = 6
type FewJobs = Int where 0 <= it < few

// Whether the job comes back to itself by following what it waits for.
fn waits_on_itself(waits_for: [List<Int>], job: Int) -> Bool {
  var reached = Set.of(waits_for[job])
  for _ in 0..waits_for.size {
    for other in reached.keys() { reached.extend(waits_for[other]) }
  }

  reached.has(job)
}

test "exactly the jobs in circles are named, and any other plan is put in order" (
  waits: List<(FewJobs, FewJobs)>,
) {
  var waits_for = List.filled(few, List<Int>())
  for (job, earlier) in waits { waits_for[job].push(earlier) }
  in_circles = List.filled_by(few, job => job).filter(job => waits_on_itself(waits_for, job))

  circles = circles_in(waits_for)
  expect circles.flat_map(circle => circle.ring + circle.others).sorted() == in_circles
  for circle in circles {
    for at, job in circle.ring {
      expect waits_for[job].has(circle.ring[(at + 1) % circle.ring.size])
    }
  }

  if in_circles.is_empty() {
    order = Plan.new(waits_for).order
    expect order.sorted() == [0, 1, 2, 3, 4, 5]
    for at, job in order {
      expect waits_for[job].all(earlier => order[..at].has(u32(earlier)))
    }
  }
}
