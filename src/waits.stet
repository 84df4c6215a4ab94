// Makes a plan from the names that each job's line waits for, or says why there can't be one.
import unicode
import ./job_names { JobNames }
import ./outline { JobLine, Refusal, mistake }
import ./plan { Circle, Plan }

// A job waits for just the jobs that its line names, apart from any that are left out.
pub spec fn follows_lines(plan: Plan, jobs: [JobLine], is_left_out: fn(JobLine) -> Bool) -> Bool {
  every job, line in jobs {
    every earlier, other in jobs {
      plan.needs(job, earlier)
        == (not is_left_out(other)
          and any name in line.waits_for { unicode.name_key(name) == unicode.name_key(other.name) })
    }
  }
}

pub fn make_plan(jobs: [JobLine], names: JobNames) -> Plan {
  proved require names.are_of(jobs)
  claim if succeeds { follows_lines(result, jobs, _ => false) }

  waits_for = jobs.map(job => job.waits_for.map(name => {
    earlier =
      names.find(name) else fail mistake(job.line, "there's no job named \"{name}\" to wait for")
    Int(earlier)
  }))

  // allow(slow-guard): the job numbers are checked once in a run.
  Plan.new(waits_for) catch e {
    fail Refusal { problems: e.circles.map(circle => describe_circle(circle, jobs)) }
  }
}

fn describe_circle(circle: Circle, jobs: [JobLine]) -> Text {
  first = jobs[circle.ring[0]]
  var text = "jobs wait on each other in a circle: {first.name_and_line()} waits for "
  for job in circle.ring[1..] { text += "{jobs[job].name_and_line()}, which waits for " }
  text += "\"{first.name}\""
  if not circle.others.is_empty() {
    text += ". Also caught in it: {circle.others.map(job => jobs[job].name_and_line()).join(", ")}"
  }

  text
}
