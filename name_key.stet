// Turns a name into the few words that a table hashes and compares in place of its text.
//
// No processor can predict the size of the next name, and a wrong guess costs more than a lookup.
// So nothing here branches on the size of a short name, on its way into a key or back out of one.

// A key holds all of a name of up to this many bytes. For a longer one, compare the text as well.
pub const max_short_size = 15

// `low` and `high` are sixteen bytes: a short name, padded with zeros, and last of all its size.
// For a long name, `low` is a digest of its text, and `high` is `long_mark`.
pub data NameKey { low: u64, high: u64, namespace: u32 }

pub const long_mark: u64 = 1 << 63

const zeros: [u8] = [0; 8]
const tiny_masks: [u64; 16] = [0, 0xff, 0xffff, 0xff_ffff, 0, 0, 0, 0, 0, 0, 0, 0, 0, 0, 0, 0]

// Reads the name in three ways, for 1 to 3 bytes, 4 to 7 and 8 to 15. Two of them give zero.
pub inline fn short_key(namespace: u32, name: [u8]) -> NameKey {
  require 0 < name.size <= max_short_size

  size = name.size
  bytes = u64(name[0]) | (u64(name[size / 2]) << 8) | (u64(name[size - 1]) << 16)

  halves = if size >= 4 { name } else { zeros[..4] }
  at = min(halves.size, 8) - 4
  joined = u64(halves.load_le32(0)) | (u64(halves.load_le32(at)) << (at * 8))

  words = if size >= 8 { name } else { zeros[..8] }
  rest = (words.load_le64(words.size - 8) >> 8) >> ((max_short_size - words.size) * 8)
  NameKey {
    low: (bytes & tiny_masks[size]) | joined | words.load_le64(0),
    high: rest | (u64(size) << 56),
    namespace,
  }
}

// Written like this, it stays in registers. Two calls of `store_le64` would stall the next load.
inline fn NameKey.bytes(self) -> [u8; 16] {
  var bytes = [u8(0); 16]
  for k in 0..16 {
    bytes[k] = u8.wrap((if k < 8 { @low } else { @high }) >> (k % 8 * 8))
  }

  bytes
}

// Returns the name if it's short and ASCII, by copying all sixteen bytes and then cutting them.
pub inline fn NameKey.ascii_text(self) -> Text? {
  bytes = @bytes()
  var text: Text = (try bytes.ascii()).as_str()
  text.truncate(Int(@high >> 56))
  text
}

pub fn NameKey.short_text(self) -> Text {
  bytes = @bytes()
  bytes[..Int(@high >> 56)].utf8() else panic("a short name's key was made from its text")
}

// These are digits of pi, so that the default seed of 0 still gives words with well-mixed bits.
const low_salt: u64 = 0x243f_6a88_85a3_08d3
const high_salt: u64 = 0x1319_8a2e_0370_7344
const final_salt: u64 = 0xa409_3822_299f_31d1

pub data Hasher { low_mask: u64, high_mask: u64 }

pub fn Hasher.new(seed: u64) -> Hasher {
  Hasher {
    low_mask: low_salt ^ fold(seed, final_salt),
    high_mask: high_salt ^ fold(seed, low_salt),
  }
}

pub inline fn Hasher.key(self, namespace: u32, name: [u8]) -> NameKey {
  if 0 < name.size <= max_short_size { return short_key(namespace, name) }
  if name.is_empty() { return NameKey { low: 0, high: 0, namespace } }
  NameKey { low: @digest(name), high: long_mark, namespace }
}

// The top bits of a hash are the best mixed, so choose a slot by those.
pub inline fn Hasher.hash(self, key: NameKey) -> u64 {
  (fold(key.low ^ @low_mask, key.high ^ @high_mask) ^ key.namespace) *% final_salt
}

// Three pieces of sixteen bytes cover any name of up to 48, so only a longer one needs the loop.
fn Hasher.digest(self, name: [u8]) -> u64 {
  require name.size > max_short_size

  var state = u64(name.size) +% @low_mask, rest = name
  while rest.size > 48 {
    state = @mix(state, rest, 0)
    rest = rest[16..]
  }

  last = rest.size - 16
  @mix(@mix(@mix(state, rest, 0), rest, last / 2), rest, last)
}

inline fn Hasher.mix(self, state: u64, bytes: [u8], at: Int) -> u64 {
  fold(
    bytes.load_le64(at) ^ @low_mask,
    bytes.load_le64(at + 8) ^ @high_mask ^ (state *% final_salt),
  )
}

// Combines the two halves of a 128-bit product.
inline fn fold(a: u64, b: u64) -> u64 { (a *% b) ^ a.mul_high(b) }
