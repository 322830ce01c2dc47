// A stack of named entries, in which one lookup finds the newest entry that has a given name.
//
// An open-addressed table has a slot for each distinct name, which points to its newest entry. That
// entry remembers the one that it hides, so popping it is one store to a slot that it already
// knows.
//
// Linear probing usually needs tombstones, since emptying a slot cuts off the names that were
// pushed past it. Here those names are always newer, and so have been popped already. That holds as
// long as names enter the table in the stack's order, which `grow` has to keep.

import ./name_key { Hasher, NameKey, max_short_size }

// Entries are numbered from the bottom of the stack, and none of them has this number.
const no_entry = u32.max_value()
const initial_slots = 64

// With the hash beside it, a probe rarely reads an entry that it isn't looking for.
data Slot { hash: u32, entry: u32 }

const empty_slot = Slot { hash: 0, entry: no_entry }

type Entry<T: Owned> {
  key: NameKey,
  hash: u32,
  text_start: Size,
  size: Size,
  slot: u32,
  hidden: u32,
  value: T,
}

// `text` has the distinct names end to end, oldest first, and `name_count` says how many there are.
// The number of slots is a power of two, and at most a quarter of them are in use. They're small
// beside the entries, and the newest names, which are looked up most, have the longest probes.
pub type NameStack<T: Owned> {
  hasher: Hasher,
  slots: List<Slot>,
  entries: List<Entry<T>>,
  text: Text,
  name_count: Size,
}

// Where a name is in the table, or where it would go. It's good until the next push or pop.
pub type Place { key: NameKey, hash: u32, slot: Size, entry: u32 }

// Returns the position of the name's newest entry, if it has one.
pub fn Place.newest(self) -> u32? {
  if @entry == no_entry { none } else { @entry }
}

pub fn NameStack.new(seed: u64) -> NameStack<T> {
  NameStack {
    hasher: Hasher.new(seed),
    slots: List.filled(initial_slots, empty_slot),
    entries: [],
    text: "",
    name_count: 0,
  }
}

pub fn NameStack.size(self) -> Size { @entries.size }

pub fn NameStack.at(self, position: Int) -> edit T { @entries[position].value }

pub fn NameStack.namespace_at(self, position: Int) -> u32 { @entries[position].key.namespace }

pub fn NameStack.name_at(self, position: Int) -> Str {
  entry = @entries[position]
  @text[entry.text_start..entry.text_start + entry.size]
}

pub inline fn NameStack.text_at(self, position: Int) -> Text {
  @entries[position].key.ascii_text() else @name_at(position)
}

pub inline fn NameStack.find(self, namespace: u32, name: Str) -> Place {
  key = @hasher.key(namespace, name)
  @probe(key, u32(@hasher.hash(key) >> 32), name)
}

inline fn NameStack.probe(self, key: NameKey, hash: u32, name: Str) -> Place {
  mask = @slots.size - 1
  var at = Int(hash) & mask
  loop {
    slot = @slots[at]
    if slot.entry == no_entry or (slot.hash == hash and @has_name(slot.entry, key, name)) {
      return Place { key, hash, slot: at, entry: slot.entry }
    }

    at = (at + 1) & mask
  }
}

inline fn NameStack.has_name(self, position: Int, key: NameKey, name: Str) -> Bool {
  @entries[position].key == key and (name.size <= max_short_size or @name_at(position) == name)
}

// Adds an entry for a name, at the place that `find` has just returned for it.
pub inline fn NameStack.push(edit self, place: Place, name: Str, take value: T) {
  require @entries.size < no_entry

  var text_start = @text.size
  if place.newest() is some(hidden) {
    text_start = @entries[hidden].text_start
  } else {
    @text.add(name)
    @name_count += 1
  }

  @slots[place.slot] = Slot { hash: place.hash, entry: u32(@entries.size) }
  @entries.push(Entry {
    key: place.key,
    hash: place.hash,
    text_start,
    size: name.size,
    slot: u32(place.slot),
    hidden: place.entry,
    value,
  })

  if @name_count * 4 > @slots.size { @grow() }
}

// Pops entries until `size` are left, and uncovers those that they hid.
pub fn NameStack.truncate(edit self, size: Size) {
  require size <= @entries.size

  var text_size = @text.size
  for entry in reverse @entries[size..] {
    @slots[entry.slot].entry = entry.hidden
    if entry.hidden == no_entry {
      text_size = entry.text_start
      @name_count -= 1
    }
  }

  @text.truncate(text_size)
  @entries.truncate(size)
}

// Doubles the table, by replaying the pushes from the bottom of the stack.
fn NameStack.grow(edit self) {
  @slots = List.filled(@slots.size * 2, empty_slot)
  for position in 0..@entries.size {
    hash = @entries[position].hash
    hidden = @entries[position].hidden
    slot = if hidden == no_entry { free_slot(@slots, hash) } else { @entries[hidden].slot }
    @entries[position].slot = slot
    @slots[slot] = Slot { hash, entry: u32(position) }
  }
}

fn free_slot(slots: [Slot], hash: u32) -> u32 {
  mask = slots.size - 1
  var at = Int(hash) & mask
  while slots[at].entry != no_entry { at = (at + 1) & mask }
  u32(at)
}
