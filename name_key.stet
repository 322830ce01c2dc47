// Turns a name into the few words that a table hashes and compares in place of its text.

// A key determines a name of up to this many bytes. For a longer one, compare the text as well.
pub const max_exact_size = 16

// `first` and `last` are the name's first and last eight bytes, and overlap in a name of 9 to 15.
// A name of up to eight bytes is all in `first`, padded with zeros.
pub data NameKey { first: u64, last: u64, size: Size, namespace: u32, hash: u32 }

// These are digits of pi, so that the default seed of 0 still gives words with well-mixed bits.
const first_salt: u64 = 0x243f_6a88_85a3_08d3
const last_salt: u64 = 0x1319_8a2e_0370_7344
const final_salt: u64 = 0xa409_3822_299f_31d1

pub type Hasher { first_mask: u64, last_mask: u64 }

pub fn Hasher.new(seed: u64) -> Hasher {
  Hasher {
    first_mask: first_salt ^ fold(seed, final_salt),
    last_mask: last_salt ^ fold(seed, first_salt),
  }
}

pub inline fn Hasher.key(self, namespace: u32, name: [u8]) -> NameKey {
  first = name.load_le64_padded()
  last = if name.size > 8 { name.load_le64(name.size - 8) } else { 0 }

  var state = fold(first ^ @first_mask, last ^ @last_mask)
  if name.size > max_exact_size { state = @mix_middle(state, name) }

  // One product leaves patterns in the low bits, which choose the slot, so this takes a second.
  shape = u64(name.size) ^ (u64(namespace) << 32)
  hash = u32.wrap(fold(state ^ shape, final_salt))
  NameKey { first, last, size: name.size, namespace, hash }
}

// Adds the bytes that are in neither `first` nor `last` to a hash.
fn Hasher.mix_middle(self, start: u64, name: [u8]) -> u64 {
  var state = start, at = 8
  while at < name.size - 8 {
    state = fold(name.load_le64(at) ^ @first_mask, state ^ @last_mask)
    at += 8
  }

  state
}

// Combines the two halves of a 128-bit product.
fn fold(a: u64, b: u64) -> u64 { (a *% b) ^ a.mul_high(b) }
