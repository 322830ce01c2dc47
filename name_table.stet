// The open-addressed table, which gives each name a number and keeps what it means now.
//
// A name stays here when its scope closes, since the next function is likely to declare it again.
// So undoing a declaration is one store, and linear probing needs no tombstones. When the table is
// full, it forgets the names that are idle, and only grows if that doesn't free enough of it.

import ./name_key { Hasher, NameKey, is_short, short_key }

// Stands for no use, or no depth.
pub const nothing = u32.max_value()

// The clock ticks whenever a scope opens. So something happened inside a scope that's still open
// exactly if its time is at least the scope's `opened_at`, and no use has to visit the scopes.
pub type Time = Size

// What a declaration made of a name. For a name that isn't visible, the value is none and the depth
// is `nothing`. An optional Binding would be plainer, but a test of its depth would need a branch.
// `last_touched` is when it was declared or last resolved. In this order, the fields pack tightly.
pub data Binding<T: Owned> {
  last_touched: Time = 0,
  value: T? = none,
  is_used: Bool = false,
  is_escaping: Bool = false,
  depth: u32 = nothing,
}

// `binding` is the name's innermost declaration, and `newest_use` is the last deferred use that's
// waiting for it. A name with neither is idle, and its number may go to another at the next `add`.
// The other fields are those of its key, but a long name's `high` also has the position of its
// text.
pub type Name<T: Owned> {
  low: u64,
  high: u64,
  namespace: u32,
  pub newest_use: u32 = nothing,
  pub binding: Binding<T> = Binding {},
}

fn Name.is_idle(self) -> Bool { (@binding.depth & @newest_use) == nothing }

inline fn Name.key(self) -> NameKey { NameKey { low: @low, high: @high, namespace: @namespace } }

inline fn Name.new(key: NameKey) -> Name<T> {
  Name { low: key.low, high: key.high, namespace: key.namespace }
}

// An empty slot has this number, and so does any name that isn't in the table. It's always idle.
pub const unknown: u32 = 0

// No name has this key, whose size is out of range.
const blank_key = NameKey { low: 0, high: 127 << 56, namespace: 0 }

// `capacity` is how many names it can have, and the number of slots is a power of two. `free` has
// the numbers of forgotten names.
pub type NameTable<T: Owned> {
  pub readonly hasher: Hasher,
  slots: List<u32>,
  capacity: Size,
  names: List<Name<T>>,
  free: List<u32> = [],
  long_texts: List<Text> = [],
}

const first_capacity = 16

// A small table grows in large steps, since most of its life would otherwise go on rebuilding it.
fn next_capacity(capacity: Size) -> Size {
  capacity * (if capacity < 1024 { 8 } else { 2 })
}

fn slots_for(capacity: Size) -> Size { capacity * 4 }

// Where a name is in the table, or where it would go. It's good until the next `add`.
pub type Place { pub readonly key: NameKey, slot: Size, pub readonly number: u32 }

pub fn NameTable.new(seed: u64) -> NameTable<T> {
  var names = List<Name<T>>()
  names.reserve_exact(first_capacity)
  names.push(Name.new(blank_key))
  NameTable {
    hasher: Hasher.new(seed),
    slots: List.filled(slots_for(first_capacity), unknown),
    capacity: first_capacity,
    names,
  }
}

// Every name's number is less than this.
pub fn NameTable.size(self) -> u32 { u32(@names.size) }

// Frees the slots. After this, a name can only be reached by its number.
pub fn NameTable.end_lookups(edit self) { @slots = [] }

pub inline fn NameTable.at(self, number: u32) -> edit Name<T> { @names[number] }

pub inline fn NameTable.find(self, namespace: u32, name: Str) -> Place {
  if is_short(name) { return @find_short(short_key(namespace, name)) }

  key = @hasher.long_key(namespace, name)
  slot = @slot_of_long_name(key, name)
  Place { key, slot, number: @slots[slot] }
}

pub inline fn NameTable.find_short(self, key: NameKey) -> Place {
  @probe(key, other => other == key)
}

// Whether a lookup is likely to wait for memory, first for the slot and then for the name.
pub fn NameTable.is_large(self) -> Bool { @names.size > names_in_cache }

const names_in_cache = 8192

pub inline fn NameTable.prefetch_slot(self, key: NameKey) { @slots.prefetch(@first_slot(key)) }

pub inline fn NameTable.prefetch_name(self, key: NameKey) {
  @names.prefetch(@slots[@first_slot(key)])
}

inline fn NameTable.first_slot(self, key: NameKey) -> Size {
  Int(@hasher.hash(key)) & (@slots.size - 1)
}

// This returns no more than fits in a register, or a short name's Place would go through memory
// too.
fn NameTable.slot_of_long_name(self, key: NameKey, name: Str) -> Size {
  @probe(key, other => {
    other.low == key.low
      and other.namespace == key.namespace
      and other.is_long()
      and @long_texts[other.text_position()] == name
  }).slot
}

inline fn NameTable.probe(self, key: NameKey, is_match: fn(NameKey) -> Bool) -> Place {
  var slot = @first_slot(key)
  var number = @slots[slot]
  while not is_match(@names[number].key()) and number != unknown {
    slot = (slot + 1) & (@slots.size - 1)
    number = @slots[slot]
  }

  Place { key, slot, number }
}

// Returns the number of the name that `find` has just returned a place for, adding it if it's new.
// Only a long name needs its text.
pub inline fn NameTable.add(edit self, place: Place, name: Str = "") -> u32 {
  if place.number != unknown { return place.number }

  var key = place.key, slot = place.slot
  if @free.is_empty() and @names.size == @capacity {
    @make_room()
    slot = @empty_slot(key)
  }

  if key.is_long() { key = key.with_text_position(@keep_text(name)) }

  number = @free.pop() else u32(@names.size)
  if number == @names.size { @names.push(Name.new(key)) } else { @names[number] = Name.new(key) }
  @slots[slot] = number
  number
}

fn NameTable.keep_text(edit self, take text: Text) -> Size {
  @long_texts.push(text)
  @long_texts.size - 1
}

inline fn NameTable.empty_slot(self, key: NameKey) -> Size {
  var slot = @first_slot(key)
  while @slots[slot] != unknown { slot = (slot + 1) & (@slots.size - 1) }
  slot
}

// Forgets the idle names, and makes sure that at least half of the table's capacity is free.
fn NameTable.make_room(edit self) {
  if @names.count(name => not name.is_idle()) * 2 > @capacity {
    @capacity = next_capacity(@capacity)
  }

  @slots = List.filled(slots_for(@capacity), unknown)
  @names.reserve_exact(@capacity - @names.size)

  var old_texts = @long_texts.take()
  for number in 1..@names.size {
    if @names[number].is_idle() {
      @free.push(u32(number))
      continue
    }

    var key = @names[number].key()
    if key.is_long() {
      position = @keep_text(replace(edit old_texts[key.text_position()], ""))
      @names[number].high = key.with_text_position(position).high
      key = key.with_text_position(0)
    }

    @slots[@empty_slot(key)] = u32(number)
  }
}

pub inline fn NameTable.namespace_of(self, number: u32) -> u32 { @names[number].namespace }

pub inline fn NameTable.text_of(self, number: u32) -> Text {
  key = @names[number].key()
  key.ascii_text() else @unusual_text(key)
}

fn NameTable.unusual_text(self, key: NameKey) -> Text {
  if key.is_long() { @long_texts[key.text_position()] } else { key.short_text() }
}
