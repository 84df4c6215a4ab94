// Random durations, from a triangular distribution. Only integers are used, so a seed gives the
// same durations on every processor.
import ./generators { Generators }
import ./passes { Row, lanes }

// How long a job may take, in working minutes.
pub data Estimate { shortest: u32, likeliest: u32, longest: u32 }
  where shortest <= likeliest <= longest

// Turns 32 random bits into a duration, to the nearest minute.
//
// If u and v are uniform, then c * max(u, v) + (1 - c) * min(u, v) is triangular with its peak at c
// (Stein and Keblis, 2009). Unlike the usual method, that needs no square root. Here u and v are
// the two halves of `bits`, counted in 65,536ths. Each stands for the middle of its step, which
// adds half of the spread, and the 32,768 rounds the result.
inline fn Estimate.duration(self, bits: u32) -> u32 {
  claim @shortest <= result <= @longest

  (u, v) = (Int(bits >> 16), Int(bits & 0xffff))
  (rise, fall) = (Int(@likeliest - @shortest), Int(@longest - @likeliest))
  @shortest + u32((rise * max(u, v) + fall * min(u, v) + (rise + fall) / 2 + 32_768) >> 16)
}

// Whether `duration`'s sum fits in 32 bits. It does for a spread of up to 136 days of eight hours.
inline fn Estimate.is_narrow(self) -> Bool { @longest - @shortest < 65_536 }

// `duration` in 32-bit arithmetic, of which a vector holds twice as much.
inline fn Estimate.narrow_duration(self, bits: u32) -> u32 {
  require @is_narrow()
  claim result == @duration(bits)

  (u, v) = (bits >> 16, bits & 0xffff)
  (rise, fall) = (@likeliest - @shortest, @longest - @likeliest)
  @shortest + ((rise * max(u, v) + fall * min(u, v) + (rise + fall) / 2 + 32_768) >> 16)
}

// Draws each job's duration for the batch of trials that begins with `first_trial`.
pub simd fn draw(estimates: [Estimate], seed: u64, first_trial: Size, edit durations: [Row]) {
  require durations.size == estimates.size

  var trials = [Size(0); lanes]
  for k in 0..lanes { trials[k] = first_trial + k }
  var generators = Generators.new(seed, trials)
  for job, estimate in estimates {
    bits = generators.bits()
    generators.step()
    var row = [u32(0); lanes]
    if estimate.is_narrow() {
      for k in 0..lanes { row[k] = estimate.narrow_duration(bits[k]) }
    } else {
      for k in 0..lanes { row[k] = estimate.duration(bits[k]) }
    }

    durations[job] = row
  }
}
