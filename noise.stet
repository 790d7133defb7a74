// The random bits for stochastic rounding.
//
// The generator is SplitMix64, and each of its words makes two draws, low half first. A word
// depends only on the key and its position, so a vector can work out several at once.

part proofs/noise

// SplitMix64's increment, which is 2^64 divided by the golden ratio.
const gamma: u64 = 0x9e37_79b9_7f4a_7c15

// The state is SplitMix64's, after the words that have been used up. A saved field holds these.
pub data Noise { key: u64, state: u64, is_half_used: Bool }

// The seed is scrambled, so that seeds which are related don't give overlapping sequences.
pub fn Noise.new(seed: u64) -> Noise {
  key = scramble(seed)
  Noise { key, state: key, is_half_used: false }
}

// Returns an independent generator, which depends on this one's key but not on what it has drawn.
// The streams' seeds count up from this one's first word, which has no simple relation to its seed.
// Scrambling the index as the seed was would let the two cancel, or trade places.
pub fn Noise.stream(self, index: u64) -> Noise { Noise.new(scramble(@key +% gamma) +% index) }

// The draw that comes next.
pub spec fn Noise.peek(self) -> u32 {
  word = scramble(@state +% gamma)
  u32(if @is_half_used { word / (1 << 32) } else { word % (1 << 32) })
}

// The generator after this many more draws.
pub spec fn Noise.after(self, count: Int) -> Noise {
  decreases max(count, 0)

  if count <= 0 { return self }
  last = @after(count - 1)
  if last.is_half_used {
    Noise { ..last, state: last.state +% gamma, is_half_used: false }
  } else {
    Noise { ..last, is_half_used: true }
  }
}

pub inline fn Noise.next(edit self) -> u32 {
  claim result == (old self).peek() and self == (old self).after(1)

  word = scramble(@state +% gamma)
  half = if @is_half_used { word >> 32 } else { word }
  @state +%= if @is_half_used { gamma } else { 0 }
  @is_half_used = not @is_half_used
  u32.wrap(half)
}

// Returns the generator after this many more draws, without making them.
pub fn Noise.skipped(self, count: Size) -> Noise {
  claim result == @after(count)

  proof draws_step_by_gamma(self, count)
  halves = count + if @is_half_used { 1 } else { 0 }
  Noise { ..self, state: @state +% u64(halves / 2) *% gamma, is_half_used: halves % 2 == 1 }
}

// Gives the same draws as calling `next` for each item.
pub inline fn Noise.fill(edit self, edit draws: [u32]) {
  claim every at in 0..draws.size { draws[at] == (old self).after(at).peek() }
  claim self == (old self).after(draws.size)

  start = if @is_half_used and not draws.is_empty() { 1 } else { 0 }
  if start == 1 { draws[0] = @next() }

  words = (draws.size - start) / 2
  edit pairs = draws[start..start + 2 * words]
  var state = @state
  for at in 0..words {
    // Each word is two of `next`'s draws.
    invariant Noise { ..self, state } == (old self).after(start + 2 * at)

    // The pairs that are filled so far hold those draws, in order.
    invariant every done in 0..2 * at { pairs[done] == (old self).after(start + done).peek() }

    state +%= gamma
    word = scramble(state)
    pairs[2 * at] = u32.wrap(word)
    pairs[2 * at + 1] = u32.wrap(word >> 32)
  }

  @state = state
  if start + 2 * words < draws.size { draws[draws.size - 1] = @next() }
}

inline fn scramble(state: u64) -> u64 {
  first = (state ^ (state >> 30)) *% 0xbf58_476d_1ce4_e5b9
  second = (first ^ (first >> 27)) *% 0x94d0_49bb_1331_11eb
  second ^ (second >> 31)
}
