// Why different seeds and indexes give different draws, why a seed's words don't repeat, and why
// draws can be taken in any batches.

part of noise

pub proof fn draws_add_up(noise: Noise, first: Int, second: Int) {
  require first >= 0, second >= 0
  decreases second

  claim noise.after(first).after(second) == noise.after(first + second)

  if second > 0 { draws_add_up(noise, first, second - 1) }
}

proof fn draws_step_by_gamma(noise: Noise, count: Size) {
  decreases count

  spec halves = count + if noise.is_half_used { 1 } else { 0 }
  claim noise.after(count) == Noise {
    ..noise,
    state: noise.state +% u64(halves / 2) *% gamma,
    is_half_used: halves % 2 == 1,
  }

  if count > 0 { draws_step_by_gamma(noise, count - 1) }
}

// Each of `scramble`'s steps can be undone.
proof fn shifts_undo(n: u64) {
  spec (by_30, by_27, by_31) = (n ^ (n >> 30), n ^ (n >> 27), n ^ (n >> 31))
  claim by_30 ^ (by_30 >> 30) ^ (by_30 >> 60) == n
  claim by_27 ^ (by_27 >> 27) ^ (by_27 >> 54) == n
  claim by_31 ^ (by_31 >> 31) ^ (by_31 >> 62) == n
}

proof fn product_undoes(n: u64, factor: u64, inverse: u64) {
  require factor * inverse % (1 << 64) == 1

  claim (n *% factor) *% inverse == n
}

spec fn unscramble(word: u64) -> u64 {
  second = (word ^ (word >> 31) ^ (word >> 62)) *% 0x3196_42b2_d24d_8ec3
  first = (second ^ (second >> 27) ^ (second >> 54)) *% 0x96de_1b17_3f11_9089
  first ^ (first >> 30) ^ (first >> 60)
}

proof fn scramble_undoes(state: u64) {
  claim unscramble(scramble(state)) == state

  spec first = (state ^ (state >> 30)) *% 0xbf58_476d_1ce4_e5b9
  spec second = (first ^ (first >> 27)) *% 0x94d0_49bb_1331_11eb
  shifts_undo(second)
  product_undoes(first ^ (first >> 27), 0x94d0_49bb_1331_11eb, 0x3196_42b2_d24d_8ec3)
  shifts_undo(first)
  product_undoes(state ^ (state >> 30), 0xbf58_476d_1ce4_e5b9, 0x96de_1b17_3f11_9089)
  shifts_undo(state)  // The steps are undone from the last to the first.
}

proof fn scramble_is_one_to_one(a: u64, b: u64) {
  require a != b

  claim scramble(a) != scramble(b)

  scramble_undoes(a)
  scramble_undoes(b)
}

pub spec fn starts_differently(a: Noise, b: Noise) -> Bool {
  a.peek() != b.peek() or a.after(1).peek() != b.after(1).peek()
}

// No bit of a seed is ignored.
pub proof fn seeds_differ(a: u64, b: u64) {
  require a != b

  claim starts_differently(Noise.new(a), Noise.new(b))

  scramble_is_one_to_one(a, b)
  scramble_is_one_to_one(scramble(a) +% gamma, scramble(b) +% gamma)
}

// Nor is any bit of an index.
pub proof fn streams_differ(noise: Noise, a: u64, b: u64) {
  require a != b

  claim starts_differently(noise.stream(a), noise.stream(b))

  seeds_differ(scramble(noise.key +% gamma) +% a, scramble(noise.key +% gamma) +% b)
}

proof fn words_step_by_gamma(seed: u64, words: u64) {
  decreases words

  spec first = Noise.new(seed)
  claim first.after(2 * Int(words)) == Noise { ..first, state: first.state +% words *% gamma }

  if words > 0 { words_step_by_gamma(seed, words - 1) }
}

// No two of a seed's first 2^64 words are the same. There are only that many words, so each comes
// up once, and over that period every value of the noise comes up equally often.
pub proof fn words_never_repeat(seed: u64, a: u64, b: u64) {
  require a != b

  spec first = Noise.new(seed)
  claim starts_differently(first.after(2 * Int(a)), first.after(2 * Int(b)))

  words_step_by_gamma(seed, a)
  words_step_by_gamma(seed, b)
  product_undoes(a, gamma, 0xf1de_83e1_9937_733d)
  product_undoes(b, gamma, 0xf1de_83e1_9937_733d)
  scramble_is_one_to_one(first.state +% a *% gamma +% gamma, first.state +% b *% gamma +% gamma)
}

pub proof fn streams_ignore_draws(noise: Noise, count: Int, index: u64) {
  decreases max(count, 0)

  claim noise.after(count).stream(index) == noise.stream(index)

  if count > 0 { streams_ignore_draws(noise, count - 1, index) }
}
