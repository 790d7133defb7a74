fn draws(take noise: Noise, count: Size) -> List<u32> {
  var found = List<u32>()
  for _ in 0..count { found.push(noise.next()) }
  found
}

test "seed 0 gives the halves of SplitMix64's reference words" {
  expected: List<u32> = [
    0x7b1d_cdaf, 0xe220_a839, 0xa1b9_65f4, 0x6e78_9e6a, 0x8009_454f, 0x06c4_5d18,
  ]
  expect draws(Noise.new(0), 6) == expected
}

// A change here would change the results of every run that someone has saved a seed for.
test "a wide seed and a wide index give the draws that a Python SplitMix64 gave" {
  root = Noise.new(0x0123_4567_89ab_cdef)
  from_root: List<u32> = [0xf885_0a31, 0xdf8c_00a5, 0xbe36_30a6, 0xa3e6_63ed]
  from_stream: List<u32> = [0xc172_c1e7, 0x6a4e_4528, 0x3bea_d001, 0x0aff_e8b4]
  expect draws(root, 4) == from_root
  expect draws(root.stream(0xfedc_ba98_7654_3210), 4) == from_stream
}

test "nearby seeds and their streams share no run of draws" {
  var seen = Set<(u32, u32)>(), count = 0
  for seed in 0..8 {
    root = Noise.new(u64(seed))
    var family: List<Noise> = [root]
    for index in 0..8 {
      family.push(root.stream(u64(index)))
      for inner in 0..8 { family.push(root.stream(u64(index)).stream(u64(inner))) }
    }

    for noise in family {
      drawn = draws(noise, 32)
      for at in 1..drawn.size {
        seen.add((drawn[at - 1], drawn[at]))
        count += 1
      }
    }
  }

  expect seen.size == count
}

// The seeds or indexes that someone might count out from a base, by ones or by the golden ratio.
fn related(base: u64) -> List<u64> {
  var found = List<u64>()
  for leaps in -2..=2 {
    for steps in -2..=2 {
      found.push(base +% u64.wrap(leaps) *% gamma +% u64.wrap(steps))
    }
  }

  found
}

test "related seeds and indexes all give different generators" (anywhere: u64) {
  numbers = related(each(0, 1 << 63, anywhere))
  var family = List<Noise>()
  for seed in numbers {
    root = Noise.new(seed)
    family.push(root)
    for index in numbers {
      family.extend([root.stream(index), root.stream(index).stream(seed)])
    }
  }

  expect Set.of(family.map(noise => draws(noise, 2))).size == family.size
}

test "a stream doesn't depend on what its parent has drawn" (seed: u64, index: u64) {
  var parent = Noise.new(seed)
  _ = parent.next()
  expect draws(parent.stream(index), 4) == draws(Noise.new(seed).stream(index), 4)
}

test "filling gives the single draws from any state" (start: Noise, count: u8) {
  var bulk = copy start, single = copy start
  var filled = List.filled(count, u32(0))
  bulk.fill(edit filled)
  for draw in filled { expect draw == single.next() }
  expect bulk == single
}

test "skipping leaves the generator as drawing does" (start: Noise, count: u8) {
  var single = copy start
  for _ in 0..Int(count) { _ = single.next() }
  expect start.skipped(count) == single
}

// A count of the draws would wrap here, and `fill` and `next` once disagreed about what came next.
test "filling gives the single draws across the 2^64th" {
  var bulk = Noise { key: 1, state: 1 +% 0x7fff_ffff_ffff_ffff *% gamma, is_half_used: false }
  expected = draws(bulk, 4)
  var filled = List.filled(4, u32(0))
  bulk.fill(edit filled)
  expect filled == expected
}
