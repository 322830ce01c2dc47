// Turns a name into the few words that a table hashes and compares in place of its text.
//
// No processor can predict the size of the next name, and a wrong guess costs more than a lookup.
// So nothing here branches on the size of a short name, on its way into a key or back out of one.

const max_short_size = 15

// A key holds all of a short name. For any other, even an empty one, compare the text as well.
pub inline fn is_short(name: [u8]) -> Bool { 0 < name.size <= max_short_size }

// `low` and `high` are sixteen bytes: a short name, padded with zeros, and last of all its size.
// For a long name, `low` is a digest of its text, and `high` has `long_mark` set. The rest of
// `high` can say where the text is kept.
pub data NameKey { low: u64, high: u64, namespace: u32 }

const long_mark: u64 = 1 << 63

const zeros: [u8] = [0; 8]
const tiny_masks: [u64; 16] = [0, 0xff, 0xffff, 0xff_ffff, 0, 0, 0, 0, 0, 0, 0, 0, 0, 0, 0, 0]

// Reads a name of 1 to 3 bytes a byte at a time, the first eight of any other in two halves that
// may overlap, and the rest from its end. A load that's too wide for the name reads zeros instead.
// The choices test bits of the size, since the compiler makes a branch of `size >= 4` and
// `size > 8`.
pub inline fn short_key(namespace: u32, name: [u8]) -> NameKey {
  require is_short(name)
  claim result.holds(name) by { cases name.size }  // Each size takes its own loads.
  claim result.namespace == namespace
  claim never panics

  size = name.size
  bytes = u64(name[0]) | (u64(name[size / 2]) << 8) | (u64(name[size - 1]) << 16)
  head = if size & 12 != 0 { name } else { zeros[..4] }
  at = min(head.size, 8) - 4
  halves = u64(head.load_le32(0)) | (u64(head.load_le32(at)) << (at * 8))
  tail = if (size - 1) & 8 != 0 { name[size - 8..] } else { zeros[..8] }

  spec low = (bytes & tiny_masks[size]) | halves
  spec high = (tail.load_le64(0) >> ((-8 * size) & 63)) | (u64(size) << 56)
  prove every k in 0..8 {
    (low >> (k * 8)) & 255 == if k < size { name[k] } else { 0 }
  } by {
    cases size
  }

  prove every k in 8..15 {
    (high >> ((k - 8) * 8)) & 255 == if k < size { name[k] } else { 0 }
  } by {
    cases size  // This makes the shift a constant.
  }

  // The shift is 8 * (16 - size) if there's a tail, and otherwise it doesn't matter.
  NameKey {
    low: (bytes & tiny_masks[size]) | halves,
    high: (tail.load_le64(0) >> ((-8 * size) & 63)) | (u64(size) << 56),
    namespace,
  }
}

pub fn NameKey.is_long(self) -> Bool { @high >= long_mark }

pub fn NameKey.text_position(self) -> Size { Size(@high - long_mark) }

pub fn NameKey.with_text_position(self, position: Size) -> NameKey {
  NameKey { ..self, high: long_mark + u64(position) }
}

// One bit of 64, for a rough set of names. It needs no seed, since a clash only costs a lookup.
pub inline fn NameKey.bit(self) -> u64 { u64(1) << ((@low *% final_salt) >> 58) }

inline fn NameKey.size(self) -> Size { Size(@high >> 56) }

// Written like this, it stays in registers. Two calls of `store_le64` would stall the next load.
inline fn NameKey.bytes(self) -> [u8; 16] {
  claim every k in 0..16 { result[k] == @byte(k) }

  var bytes = [u8(0); 16]
  for k in 0..16 {
    bytes[k] = u8.wrap((if k < 8 { @low } else { @high }) >> (k % 8 * 8))
  }

  bytes
}

// Returns the name if it's short and ASCII, by copying all sixteen bytes and then cutting them.
pub inline fn NameKey.ascii_text(self) -> Text? {
  claim if result is some(text) { not @is_long() and text == @spelling() }

  bytes = @bytes()
  var text: Text = (try bytes.ascii()).as_str()
  text.truncate(@size())
  text
}

pub fn NameKey.short_text(self) -> Text {
  claim result == @spelling()

  bytes = @bytes()
  bytes[..@size()].utf8() else panic("a short name's key was made from its text")
}

// These are digits of pi, so that the default seed of 0 still gives words with well-mixed bits.
const low_salt: u64 = 0x243f_6a88_85a3_08d3
const high_salt: u64 = 0x1319_8a2e_0370_7344
const final_salt: u64 = 0xa409_3822_299f_31d1

pub data Hasher { low_mask: u64, high_mask: u64 }

pub fn Hasher.new(seed: u64) -> Hasher {
  Hasher {
    low_mask: low_salt ^ fold(seed, final_salt),
    high_mask: high_salt ^ fold(seed, low_salt),
  }
}

// Makes the key that suits a name, and gives it to one of two functions. Code that treats the two
// kinds differently goes through this, since asking a finished key costs a lookup a second test.
pub inline fn Hasher.with_key<R>(
  self,
  namespace: u32,
  name: [u8],
  if_short: fn(NameKey) -> R,
  if_long: fn(NameKey) -> R,
) -> R {
  if is_short(name) { return if_short(short_key(namespace, name)) }
  if_long(@long_key(namespace, name))
}

pub inline fn Hasher.key(self, namespace: u32, name: [u8]) -> NameKey {
  @with_key(namespace, name, key => key, key => key)
}

pub inline fn Hasher.long_key(self, namespace: u32, name: [u8]) -> NameKey {
  require not is_short(name)
  claim never panics

  NameKey { low: @digest(name), high: long_mark, namespace }
}

// A long name's key has to have a text position of 0.
pub inline fn Hasher.hash(self, key: NameKey) -> u32 {
  u32(((fold(key.low ^ @low_mask, key.high ^ @high_mask) ^ key.namespace) *% final_salt) >> 32)
}

// Three pieces of sixteen bytes cover any name of up to 48, so only a longer one needs the loop.
// Unless it's inlined, the loop of a pass over the source loses its version for newer processors.
inline fn Hasher.digest(self, name: [u8]) -> u64 {
  require not is_short(name)
  claim never panics
  claim terminates

  if name.is_empty() { return 0 }

  var state = u64(name.size) +% @low_mask, rest = name
  while rest.size > 48 {
    state = @mix(state, rest, 0)
    rest = rest[16..]
  }

  last = rest.size - 16
  @mix(@mix(@mix(state, rest, 0), rest, last / 2), rest, last)
}

inline fn Hasher.mix(self, state: u64, bytes: [u8], at: Int) -> u64 {
  fold(
    bytes.load_le64(at) ^ @low_mask,
    bytes.load_le64(at + 8) ^ @high_mask ^ (state *% final_salt),
  )
}

// Combines the two halves of a 128-bit product.
inline fn fold(a: u64, b: u64) -> u64 { (a *% b) ^ a.mul_high(b) }

spec fn NameKey.byte(self, k: Int) -> Int {
  require 0 <= k < 16

  (if k < 8 { @low >> (k * 8) } else { @high >> ((k - 8) * 8) }) & 255
}

// Whether this is the key of a short name: its bytes, then zeros, and then its size.
pub spec fn NameKey.holds(self, name: [u8]) -> Bool {
  0 < name.size <= max_short_size and @high >> 56 == name.size and every k in 0..15 {
    @byte(k) == if k < name.size { name[k] } else { 0 }
  }
}

pub spec fn NameKey.spelling(self) -> [u8] {
  range_list(0, 16).map(k => u8(@byte(k)))[..min(Int(@high >> 56), 16)]
}

pub spec fn NameKey.without_position(self) -> NameKey {
  if @is_long() { NameKey { ..self, high: long_mark } } else { self }
}
