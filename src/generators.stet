// A xoshiro128++ generator for each of `n` trials (prng.di.unimi.it), side by side in vector lanes.
// The random library's generator has 64-bit words, and makes one number at a time.
import splitmix

// The usual state is four words, a to d. In place of c this keeps the value that b will have after
// the next step, which is a ^ b ^ c. The numbers are the same, but with AVX-512's three-way xor a
// step takes five instructions and not six, and two steps together take nine.
pub type Generators<n> { a: [u32; n], b: [u32; n], next_b: [u32; n], d: [u32; n] }

// Each trial starts from its own two numbers in the seed's SplitMix64 sequence, so its durations
// don't depend on which batch, lane or core it's in. Those two differ, so they can't both be zero.
pub inline fn Generators.new<n>(seed: u64, trials: [Size; n]) -> Generators<n> {
  var first = [u64(0); n], second = [u64(0); n]
  start = splitmix.mix(seed)
  for k in 0..n {
    var state = start +% u64(2 * trials[k]) *% splitmix.increment
    (first[k], second[k]) = (splitmix.next(edit state), splitmix.next(edit state))
  }

  var a = [u32(0); n], b = [u32(0); n], next_b = [u32(0); n], d = [u32(0); n]
  for k in 0..n {
    (a[k], b[k], d[k]) = (u32.wrap(first[k]), u32(first[k] >> 32), u32(second[k] >> 32))
    next_b[k] = a[k] ^ b[k] ^ u32.wrap(second[k])
  }

  Generators { a, b, next_b, d }
}

// Each trial's current random number.
pub inline fn Generators.bits<n>(self) -> [u32; n] {
  var bits = [u32(0); n]
  for k in 0..n { bits[k] = (@a[k] +% @d[k]).rotate_left(7) +% @a[k] }
  bits
}

// Moves on to the next number.
pub inline fn Generators.step<n>(edit self) {
  for k in 0..n {
    mixed = @b[k] ^ @d[k]
    @a[k] ^= mixed
    @d[k] = mixed.rotate_left(11)
    (@b[k], @next_b[k]) = (@next_b[k], (@b[k] <<% 9) ^ @b[k] ^ @a[k])
  }
}

// Takes this many steps.
pub inline fn Generators.advance<n>(edit self, steps: u32) {
  for _ in 0..steps / 2 { @step_twice() }
  if steps % 2 == 1 { @step() }
}

// Does without the value that `a` has between the two steps.
inline fn Generators.step_twice<n>(edit self) {
  for k in 0..n {
    (last_b, first) = ((@b[k] <<% 9) ^ @a[k] ^ @d[k], @b[k] ^ @d[k])
    @b[k] = last_b
    second = first.rotate_left(11) ^ @next_b[k]
    @a[k] = @a[k] ^ first ^ second
    @d[k] = second.rotate_left(11)
    @next_b[k] = (@next_b[k] <<% 9) ^ @next_b[k] ^ @a[k]
  }
}
