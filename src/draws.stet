// Random durations, from a triangular distribution. Only integers are used, so a seed gives the
// same durations on every processor.
import ./generators { Generators, first_state }
import ./passes { Row, column, lanes }

// How long a job may take, in working minutes.
pub data Estimate { shortest: u32, likeliest: u32, longest: u32 }
  where shortest <= likeliest <= longest

pub fn exactly(minutes: u32) -> Estimate {
  Estimate { shortest: minutes, likeliest: minutes, longest: minutes }
}

// Turns 32 random bits into a duration, to the nearest minute.
//
// If u and v are uniform, then c * max(u, v) + (1 - c) * min(u, v) is triangular with its peak at c
// (Stein and Keblis, 2009). Unlike the usual method, that needs no square root. Here u and v are
// the two halves of `bits`, counted in 65,536ths. Each stands for the middle of its step, which
// adds half of the spread, and the 32,768 rounds the result.
pub inline fn Estimate.duration(self, bits: u32) -> u32 {
  claim @shortest <= result <= @longest

  (u, v) = (Int(bits >> 16), Int(bits & 0xffff))
  (rise, fall) = (Int(@likeliest - @shortest), Int(@longest - @likeliest))
  @shortest + u32((rise * max(u, v) + fall * min(u, v) + (rise + fall) / 2 + 32_768) >> 16)
}

// The durations in one trial. Each job has the next of that trial's random numbers.
pub spec fn drawn(estimates: [Estimate], seed: u64, trial: Int) -> [u32] {
  opaque

  claim result.size == estimates.size
  claim every job in 0..estimates.size {
    result[job] == estimates[job].duration(bits_for(seed, trial, job))
  }

  claim every job in 0..estimates.size {
    estimates[job].shortest <= result[job] <= estimates[job].longest
  }

  if estimates.size == 0 { return [] }
  last = estimates.size - 1
  drawn(estimates[..last], seed, trial) + [estimates[last].duration(bits_for(seed, trial, last))]
}

// Each job takes a time within its estimate, as it does in every trial.
pub spec fn are_within(durations: [u32], estimates: [Estimate]) -> Bool {
  durations.size == estimates.size
    and every job, estimate in estimates { estimate.shortest <= durations[job] <= estimate.longest }
}

pub spec fn bits_for(seed: u64, trial: Int, job: Int) -> u32 {
  opaque
  first_state(seed, trial).after(job).number()
}

// An estimate in the form that's quickest to draw from. Rise and fall are the high and low halves
// of `slopes`, and `offset` is the part of the sum that doesn't depend on the bits.
pub type Triangle { slopes: u32, offset: u32 }

// Whether the estimate has a Triangle. Any job of up to 68 days of eight hours does.
pub inline fn Estimate.is_narrow(self) -> Bool {
  @longest < 65_536 and @likeliest - @shortest < 32_768 and @longest - @likeliest < 32_768
}

pub inline fn Estimate.triangle(self) -> Triangle {
  require @is_narrow()

  (rise, fall) = (@likeliest - @shortest, @longest - @likeliest)
  Triangle {
    slopes: rise * 65_536 + fall,
    offset: @shortest * 65_536 + (rise + fall) * 32_768 + (rise + fall) / 2 + 32_768,
  }
}

// Has the duration in its high half. It's written so that one instruction multiplies both halves of
// a word and adds the products. That instruction is signed, so u and v are each lowered by 32,768,
// which the offset makes up for.
pub inline fn Triangle.scaled_duration(self, bits: u32) -> u32 {
  sorted = sort_halves(bits)
  low = i32(i16.wrap(sorted)) * i32(i16.wrap(@slopes))
  high = i32(i16.wrap(sorted >> 16)) * i32(i16.wrap(@slopes >> 16))
  u32.wrap(low +% high) +% @offset
}

// Puts the greater half on top, and lowers both to fit an i16.
inline fn sort_halves(bits: u32) -> u32 {
  claim Int(i16.wrap(result >> 16)) == Int(max(bits >> 16, bits & 0xffff)) - 32_768 by bits
  claim Int(i16.wrap(result)) == Int(min(bits >> 16, bits & 0xffff)) - 32_768 by bits

  max(bits, bits.rotate_left(16)) ^ 0x8000_8000
}

// The 32-bit form gives the same minutes as the 64-bit one.
pub proof fn both_forms_agree(estimate: Estimate, bits: u32) {
  require estimate.is_narrow()
  claim estimate.triangle().scaled_duration(bits) >> 16 == estimate.duration(bits)

  rise = Int(estimate.likeliest - estimate.shortest)
  fall = Int(estimate.longest - estimate.likeliest)
  triangle = estimate.triangle()
  prove Int(i16.wrap(triangle.slopes)) == fall
  prove Int(i16.wrap(triangle.slopes >> 16)) == rise
}

pub spec fn stands_for(triangle: Triangle, estimate: Estimate) -> Bool {
  estimate.is_narrow() and triangle == estimate.triangle()
}

// Draws every job's duration. Its Triangles are made ahead of time, since the compiler only finds
// their instruction if it reads them from memory.
pub type Sampler {
  pub readonly seed: u64,
  jobs: List<Shape>,
  pub readonly estimates: ProofOnly<List<Estimate>>,
}
  claim @jobs.size == @estimates.size
  claim every job, shape in @jobs { is_shape_of(shape, @estimates[job]) }

type Shape = narrow(Triangle) | wide(Estimate)

spec fn is_shape_of(shape: Shape, estimate: Estimate) -> Bool {
  match shape {
    :narrow(triangle) => stands_for(triangle, estimate)
    :wide(same) => same == estimate
  }
}

pub fn Sampler.new(estimates: [Estimate], seed: u64) -> Sampler {
  claim result.estimates == estimates and result.seed == seed

  jobs =
    estimates.map(job => if job.is_narrow() { Shape.narrow(job.triangle()) } else { :wide(job) })
  Sampler { seed, jobs, estimates: proof_only(estimates) }
}

pub simd fn Sampler.draw(self, trials: [Size; lanes], edit durations: [Row]) {
  require durations.size == @jobs.size
  claim every k in 0..lanes { column(durations, k) == drawn(@estimates, @seed, trials[k]) }

  var generators = Generators.new(@seed, trials)
  for job, shape in @jobs {
    invariant every k in 0..lanes {
      generators.lane(k) == first_state(@seed, trials[k]).after(job)
    }

    invariant every done in 0..job {
      every k in 0..lanes {
        durations[done][k] == drawn(@estimates, @seed, trials[k])[done]
      }
    }

    bits = generators.bits()
    prove every k in 0..lanes { bits[k] == bits_for(@seed, trials[k], job) }
    generators.step()
    var row = [u32(0); lanes]
    match shape {
      :narrow(triangle) => {
        for k in 0..lanes { row[k] = triangle.scaled_duration(bits[k]) >> 16 }
        prove every k in 0..lanes { row[k] == @estimates[job].duration(bits[k]) } by {
          both_forms_agree(@estimates[job], bits[k])
        }

        durations[job] = row
      }
      :wide(estimate) => {
        for k in 0..lanes { row[k] = estimate.duration(bits[k]) }
        durations[job] = row
      }
    }
  }
}

// The numbers of `n` trials in a row.
pub inline fn trials_from<n>(first: Size) -> [Size; n] {
  claim every k in 0..n { result[k] == first + k }

  var trials = [Size(0); n]
  for k in 0..n { trials[k] = first + k }
  trials
}
