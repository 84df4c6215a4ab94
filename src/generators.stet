// A xoshiro128++ generator for each of `n` trials (prng.di.unimi.it), side by side in vector lanes.
// The random library's generator has 64-bit words, and makes one number at a time.
import splitmix

// One generator, as its authors wrote it. The claims below hold every lane to this.
pub spec data Xoshiro { a: u32, b: u32, c: u32, d: u32 }

pub spec fn Xoshiro.number(self) -> u32 { (@a +% @d).rotate_left(7) +% @a }

pub spec fn Xoshiro.next(self) -> Xoshiro {
  (c, d) = (@c ^ @a, @d ^ @b)
  Xoshiro { a: @a ^ d, b: @b ^ c, c: c ^ (@b <<% 9), d: d.rotate_left(11) }
}

pub spec fn Xoshiro.after(self, steps: Int) -> Xoshiro {
  if steps <= 0 { self } else { @after(steps - 1).next() }
}

pub proof fn Xoshiro.steps_add_up(self, first: Int, more: Int) {
  require first >= 0, more >= 0
  claim @after(first).after(more) == @after(first + more)

  if more > 0 { @steps_add_up(first, more - 1) }
}

// The state that a trial starts from.
pub spec fn first_state(seed: u64, trial: Int) -> Xoshiro {
  opaque
  (first, second) = first_words(seed, trial)
  Xoshiro { a: u32.wrap(first), b: u32(first >> 32), c: u32.wrap(second), d: u32(second >> 32) }
}

spec fn first_words(seed: u64, trial: Int) -> (u64, u64) {
  opaque
  var state = splitmix.mix(seed) +% u64(2 * trial.clamp(0, 1 << 56)) *% splitmix.increment
  first = splitmix.next(edit state)
  second = splitmix.next(edit state)
  (first, second)
}

// The usual state is four words, a to d. In place of c this keeps the value that b will have after
// the next step, which is a ^ b ^ c. The numbers are the same, but with AVX-512's three-way xor a
// step takes five instructions and not six, and two steps together take nine.
pub type Generators<n> { a: [u32; n], b: [u32; n], next_b: [u32; n], d: [u32; n] }

pub spec fn Generators.lane<n>(self, k: Int) -> Xoshiro {
  require 0 <= k < n

  Xoshiro { a: @a[k], b: @b[k], c: @next_b[k] ^ @a[k] ^ @b[k], d: @d[k] }
}

// Each trial starts from its own two numbers in the seed's SplitMix64 sequence, so its durations
// don't depend on which batch, lane or core it's in. Those two differ, so they can't both be zero.
pub inline fn Generators.new<n>(seed: u64, trials: [Size; n]) -> Generators<n> {
  claim every k in 0..n { result.lane(k) == first_state(seed, trials[k]) }

  var first = [u64(0); n], second = [u64(0); n]
  start = splitmix.mix(seed)
  for k in 0..n {
    invariant every done in 0..k {
      (first[done], second[done]) == first_words(seed, trials[done])
    }

    var state = start +% u64(2 * trials[k]) *% splitmix.increment
    (first[k], second[k]) = (splitmix.next(edit state), splitmix.next(edit state))
  }

  var a = [u32(0); n], b = [u32(0); n], next_b = [u32(0); n], d = [u32(0); n]
  for k in 0..n {
    (a[k], b[k], d[k]) = (u32.wrap(first[k]), u32(first[k] >> 32), u32(second[k] >> 32))
    next_b[k] = a[k] ^ b[k] ^ u32.wrap(second[k])
    prove next_b[k] ^ a[k] ^ b[k] == u32.wrap(second[k]) by bits
    proof unfold first_state(seed, trials[k])
  }

  Generators { a, b, next_b, d }
}

// Each trial's current random number.
pub inline fn Generators.bits<n>(self) -> [u32; n] {
  claim every k in 0..n { result[k] == @lane(k).number() }

  var bits = [u32(0); n]
  for k in 0..n { bits[k] = (@a[k] +% @d[k]).rotate_left(7) +% @a[k] }
  bits
}

// Moves on to the next number.
pub inline fn Generators.step<n>(edit self) {
  claim every k in 0..n { @lane(k) == (old self).lane(k).next() }

  for k in 0..n {
    mixed = @b[k] ^ @d[k]
    @a[k] ^= mixed
    @d[k] = mixed.rotate_left(11)
    (@b[k], @next_b[k]) = (@next_b[k], (@b[k] <<% 9) ^ @b[k] ^ @a[k])
  }
}

// Takes this many steps.
pub inline fn Generators.advance<n>(edit self, steps: u32) {
  claim every k in 0..n { @lane(k) == (old self).lane(k).after(steps) }

  for pairs in 0..steps / 2 {
    invariant every k in 0..n { @lane(k) == (old self).lane(k).after(2 * pairs) }

    @step_twice()
  }

  if steps % 2 == 1 { @step() }
}

// Does without the value that `a` has between the two steps.
inline fn Generators.step_twice<n>(edit self) {
  claim every k in 0..n { @lane(k) == (old self).lane(k).next().next() }

  for k in 0..n {
    (last_b, first) = ((@b[k] <<% 9) ^ @a[k] ^ @d[k], @b[k] ^ @d[k])
    @b[k] = last_b
    second = first.rotate_left(11) ^ @next_b[k]
    @a[k] = @a[k] ^ first ^ second
    @d[k] = second.rotate_left(11)
    @next_b[k] = (@next_b[k] <<% 9) ^ @next_b[k] ^ @a[k]
  }
}
