// The open-addressed table, which gives each name a number and keeps what it means now.
//
// A name stays here when its scope closes, since the next function is likely to declare it again.
// So undoing a declaration is one store, and linear probing needs no tombstones. When the table is
// full, it forgets the names that are idle, and only grows if that doesn't free enough of it.

import ./name_key { Hasher, NameKey, long_mark, max_short_size }

// Stands for no binding, or no use.
pub const nothing = u32.max_value()

// `binding` is the name's innermost declaration, and `newest_use` is the last deferred use that's
// waiting for it. A name with neither is idle, and its number may go to another at the next `add`.
// A long name's `key.high` also has the position of its text.
pub type Name { key: NameKey, pub binding: u32 = nothing, pub newest_use: u32 = nothing }

fn Name.is_idle(self) -> Bool { (@binding & @newest_use) == nothing }

// An empty slot has this number, and so does any name that isn't in the table. It's always idle.
pub const unknown: u32 = 0

// No name has this key, whose size is out of range.
const blank = Name { key: NameKey { low: 0, high: 127 << 56, namespace: 0 } }

const initial_slots = 64

// `slots` has a power of two of items, and a hash that's shifted by `shift` chooses one.
// `free` has the numbers of forgotten names.
pub type NameTable {
  hasher: Hasher,
  slots: List<u32>,
  shift: Shift,
  names: List<Name>,
  free: List<u32> = [],
  long_texts: List<Text> = [],
}

type Shift = Int where 0 <= it < 64

// Where a name is in the table, or where it would go. It's good until the next `add`.
pub type Place { key: NameKey, slot: Size, pub readonly number: u32 }

pub fn NameTable.new(seed: u64) -> NameTable {
  var names = List<Name>()
  names.reserve(capacity_of(initial_slots))
  names.push(blank)
  NameTable {
    hasher: Hasher.new(seed),
    slots: List.filled(initial_slots, unknown),
    shift: shift_for(initial_slots),
    names,
  }
}

fn shift_for(slot_count: Size) -> Shift { 64 - slot_count.trailing_zeros() }

// Returns how many names a table can have.
fn capacity_of(slot_count: Size) -> Size { slot_count / 4 }

pub inline fn NameTable.at(self, number: u32) -> edit Name { @names[number] }

pub inline fn NameTable.find(self, namespace: u32, name: Str) -> Place {
  key = @hasher.key(namespace, name)
  if name.size > max_short_size { return @find_long(key, name) }
  @probe(key, other => {
    (other.low ^ key.low) | (other.high ^ key.high) | (other.namespace ^ key.namespace) == 0
  })
}

fn NameTable.find_long(self, key: NameKey, name: Str) -> Place {
  @probe(key, other => {
    other.low == key.low
      and other.namespace == key.namespace
      and other.high >= long_mark
      and @long_texts[other.high - long_mark] == name
  })
}

inline fn NameTable.probe(self, key: NameKey, is_match: fn(NameKey) -> Bool) -> Place {
  var slot = Int.wrap(@hasher.hash(key) >> @shift)
  loop {
    number = @slots[slot]
    if is_match(@names[number].key) or number == unknown { return Place { key, slot, number } }
    slot = (slot + 1) & (@slots.size - 1)
  }
}

// Returns the number of the name that `find` has just returned a place for, adding it if it's new.
pub inline fn NameTable.add(edit self, place: Place, name: Str) -> u32 {
  if place.number != unknown { place.number } else { @add_new(place.key, place.slot, name) }
}

fn NameTable.add_new(edit self, take key: NameKey, take slot: Size, name: Str) -> u32 {
  if @free.is_empty() and @names.size == capacity_of(@slots.size) {
    @make_room()
    slot = @empty_slot(key)
  }

  if name.size > max_short_size {
    key.high = long_mark + u64(@long_texts.size)
    @long_texts.push(name)
  }

  number = @free.pop() else u32(@names.size)
  if number == @names.size { @names.push(Name { key }) } else { @names[number] = Name { key } }
  @slots[slot] = number
  number
}

inline fn NameTable.empty_slot(self, key: NameKey) -> Size {
  var slot = Int.wrap(@hasher.hash(NameKey { ..key, high: min(key.high, long_mark) }) >> @shift)
  while @slots[slot] != unknown { slot = (slot + 1) & (@slots.size - 1) }
  slot
}

// Forgets the idle names, and makes sure that at least half of the table's capacity is free.
fn NameTable.make_room(edit self) {
  var slot_count = @slots.size
  if @names.count(name => not name.is_idle()) * 2 > @names.size { slot_count *= 4 }
  @slots = List.filled(slot_count, unknown)
  @shift = shift_for(slot_count)
  @names.reserve_exact(capacity_of(slot_count) - @names.size)

  var old_texts = @long_texts.take()
  for number in 1..@names.size {
    if @names[number].is_idle() {
      @free.push(u32(number))
      continue
    }

    key = @names[number].key
    @slots[@empty_slot(key)] = u32(number)
    if key.high >= long_mark {
      @names[number].key.high = long_mark + u64(@long_texts.size)
      @long_texts.push(replace(edit old_texts[key.high - long_mark], ""))
    }
  }
}

pub inline fn NameTable.namespace_of(self, number: u32) -> u32 { @names[number].key.namespace }

pub inline fn NameTable.text_of(self, number: u32) -> Text {
  key = @names[number].key
  key.ascii_text() else @unusual_text(key)
}

fn NameTable.unusual_text(self, key: NameKey) -> Text {
  if key.high >= long_mark { @long_texts[key.high - long_mark] } else { key.short_text() }
}
