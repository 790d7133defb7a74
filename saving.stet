// A field as bytes. README.md has the layout.

part of smallfloat

// "SFLD", as a little-endian number.
const signature: u32 = 0x444c_4653
const layout_version: u8 = 1
const header_size = 48
const checksum_size = 4

pub type LoadError =
  | cut_short
  | not_a_field
  | unknown_version
  | runs_on
  | damaged
  | impossible_fit
  | impossible_rounding

LoadError is Shown {
  fn text(self) -> LogLine {
    match self {
      :cut_short => "the saved field is shorter than it should be"
      :not_a_field => "these bytes aren't a saved field"
      :unknown_version => "the saved field has a layout that this version doesn't know"
      :runs_on => "the saved field is longer than it should be"
      :damaged => "the saved field doesn't match its checksum"
      :impossible_fit => "the saved field has a fit that no span or magnitudes could give"
      :impossible_rounding => "the saved field's rounding is neither nearest nor seeded"
    }
  }
}

// What's saved for a nearest field, in place of a generator.
const no_noise = Noise { key: 0, state: 0, is_half_used: false }

// The bytes have a signature, a version, the cells that they count and a checksum to match.
pub spec fn is_whole(bytes: [u8]) -> Bool {
  end = bytes.size - checksum_size
  end >= header_size
    and bytes.load_le32(0) == signature
    and bytes[4] == layout_version
    and end == header_size + 2 * bytes.load_le64(8)
    and bytes.load_le32(end) == crc.crc32_of(0, bytes[..end])
}

pub spec fn Field.is_saved_as(self, bytes: [u8]) -> Bool {
  is_whole(bytes)
    and @has_header(bytes)
    and every at, cell in @cells { bytes.load_le16(header_size + 2 * at) == cell.bits }
}

spec fn Field.has_header(self, bytes: [u8]) -> Bool {
  noise = @rounder.noise else no_noise
  bytes.size >= header_size
    and bytes.load_le32(0) == signature
    and bytes[4] == layout_version
    and bytes[5] == @fit.format.exponent_bits
    and bytes[6] == u8(@rounder.noise is not none)
    and bytes[7] == u8(noise.is_half_used)
    and bytes.load_le64(8) == @cells.size
    and bytes.load_le64(16) == @fit.offset.bits()
    and bytes.load_le64(24) == @fit.scale.bits()
    and bytes.load_le64(32) == noise.key
    and bytes.load_le64(40) == noise.state
}

// Returns all that's needed to carry on, as bytes that are the same on every machine.
pub fn Field.save(self) -> List<u8> {
  claim @is_saved_as(result)
  claim never panics

  var bytes = @header()
  bytes.reserve(2 * @cells.size + checksum_size)
  spec header = bytes
  for at, cell in @cells {
    invariant bytes.size == header_size + 2 * at and bytes[..header_size] == header
    invariant every done in 0..at { bytes.load_le16(header_size + 2 * done) == @cells[done].bits }

    bytes.put_le16(cell.bits)
  }

  bytes.put_le32(crc.crc32(0, bytes))
  bytes
}

fn Field.header(self) -> List<u8> {
  claim result.size == header_size and @has_header(result)

  noise = @rounder.noise else no_noise
  var bytes = List<u8>()
  bytes.put_le32(signature)
  bytes.push(layout_version)
  bytes.push(u8(@fit.format.exponent_bits))
  bytes.push(u8(@rounder.noise is not none))
  bytes.push(u8(noise.is_half_used))
  bytes.put_le64(u64(@cells.size))
  bytes.put_le64(@fit.offset.bits())
  bytes.put_le64(@fit.scale.bits())
  bytes.put_le64(noise.key)
  bytes.put_le64(noise.state)
  bytes
}

// Returns the field that was saved, at the same place in its draws.
pub fn Field.load(bytes: [u8]) -> Field fails LoadError {
  claim if succeeds { is_whole(bytes) }
  claim never panics

  count = check_whole(bytes)
  (offset, scale) = (F64.from_bits(bytes.load_le64(16)), F64.from_bits(bytes.load_le64(24)))
  fit = Fit.from_parts(bytes[5], offset, scale) else fail :impossible_fit
  rounder = Rounder { format: fit.format, noise: load_noise(bytes) }
  cells = List.filled_by(count, at => Small { bits: bytes.load_le16(header_size + 2 * at) })
  Field { fit, rounder, cells }
}

// Checks that the bytes are just as they were saved, and returns the number of cells.
fn check_whole(bytes: [u8]) -> Size fails LoadError {
  claim succeeds == is_whole(bytes)
  claim if succeeds { bytes.size == header_size + 2 * result + checksum_size }

  end = bytes.size - checksum_size
  if end < header_size { fail :cut_short }
  if bytes.load_le32(0) != signature { fail :not_a_field }
  if bytes[4] != layout_version { fail :unknown_version }

  expected_end = header_size + 2 * i128(bytes.load_le64(8))
  if end < expected_end { fail :cut_short }
  if end > expected_end { fail :runs_on }
  if bytes.load_le32(end) != crc.crc32(0, bytes[..end]) { fail :damaged }
  (end - header_size) / 2
}

// Every key has a seed, and its draws pass through every state, so any pair of them is possible.
fn load_noise(header: [u8]) -> Noise? fails LoadError {
  require header.size >= header_size

  noise = Noise {
    key: header.load_le64(32),
    state: header.load_le64(40),
    is_half_used: header[7] == 1,
  }

  match (header[6], header[7]) {
    (0, 0) if noise == no_noise => none
    (1, 0 | 1) => noise
    else => fail :impossible_rounding
  }
}
