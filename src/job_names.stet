// The jobs' names, and which job someone means by a name in a wait or a what-if.
import unicode
import ./outline { JobLine, mistake }

pub type JobNames {
  // Each job's name, as its own line spells it.
  pub readonly written: List<Text>,
  numbers: Map<Text, Size>,
}
  claim every job, name in @written { @numbers.get(unicode.name_key(name)) == job }
  claim every key, job in @numbers {
    job < @written.size and key == unicode.name_key(@written[job])
  }

// Refuses a job that's repeated.
pub fn JobNames.new(jobs: [JobLine]) -> JobNames {
  claim if succeeds { result.are_of(jobs) }

  var numbers = Map<Text, Size>()
  for number, job in jobs {
    invariant every seen in 0..number { numbers.get(unicode.name_key(jobs[seen].name)) == seen }
    invariant every key, seen in numbers {
      seen < number and key == unicode.name_key(jobs[seen].name)
    }

    first = numbers.get_or_insert(unicode.name_key(job.name), number)
    if first != number {
      fail mistake(job.line, "\"{job.name}\" is already on line {jobs[first].line}")
    }
  }

  JobNames { written: jobs.map(job => "{job.name}"), numbers }
}

pub spec fn JobNames.are_of(self, jobs: [JobLine]) -> Bool {
  @written.size == jobs.size and every job, line in jobs { @written[job] == line.name }
}

// The job that has this name, however it's spelled.
pub fn JobNames.find(self, name: Str) -> Size? {
  claim if result is some(job) { job < @written.size }
  claim every job, written in @written {
    (result == job) == (unicode.name_key(name) == unicode.name_key(written))
  }

  @numbers.get(unicode.name_key(name))
}
