// The open-addressed table, which gives each name a number and keeps what it means now.
//
// A name stays here when its scope closes, since the next function is likely to declare it again.
// So undoing a declaration is one store, and linear probing needs no tombstones. When the table is
// full, it forgets the names that are idle, and only grows if that doesn't free enough of it.

part proofs/name_table

import ./name_key { Hasher, NameKey, is_short, short_key }

// A name's position in the table. In this module, a plain `number` is always one of these.
pub type NameNumber = u32

// A deferred use's position among all that were made, which deferred.stet keeps.
pub type UseNumber = u32

// Stands for no use, or no depth.
pub const nothing = u32.max_value()

// The clock ticks whenever a scope opens. So something happened inside a scope that's still open
// exactly if its time is at least the scope's `opened_at`, and no use has to visit the scopes.
pub type Time = Size

// What a declaration made of a name. For a name that isn't visible, the value is none and the depth
// is `nothing`. An optional Binding would be plainer, but a test of its depth would need a branch.
// `last_touched` is when it was declared or last resolved. In this order, the fields pack tightly.
// For proofs, `position` says which of the open declarations it is.
pub data Binding<T: Owned> {
  last_touched: Time = 0,
  value: T? = none,
  is_used: Bool = false,
  is_escaping: Bool = false,
  depth: u32 = nothing,
  position: ProofOnly<Int> = proof_only(-1),
}

// `binding` is the name's innermost declaration, and `newest_use` is the last deferred use that's
// waiting for it. A name with neither is idle, and its number may go to another at the next `add`.
// The other fields are those of its key, but a long name's `high` also has the position of its
// text.
type Name<T: Owned> {
  low: u64,
  high: u64,
  namespace: u32,
  newest_use: UseNumber = nothing,
  binding: Binding<T> = Binding {},
}

// Whether both fields are `nothing`, which has every bit set. Two tests would need a branch between
// them, and `make_room` asks this of every name, in no order that a processor could predict.
fn Name.is_idle(self) -> Bool { (@binding.depth & @newest_use) == nothing }

inline fn Name.key(self) -> NameKey { NameKey { low: @low, high: @high, namespace: @namespace } }

inline fn Name.new(key: NameKey) -> Name<T> {
  Name { low: key.low, high: key.high, namespace: key.namespace }
}

// An empty slot has this number, and so does any name that isn't in the table. It's always idle.
pub const unknown: NameNumber = 0

// No name has this key, whose size is out of range.
const blank_key = NameKey { low: 0, high: 127 << 56, namespace: 0 }

// `capacity` is how many names it can have, and the number of slots is a power of two. `free` has
// the numbers of forgotten names. For proofs, `ids` says which name has each number, if any does,
// and `slot_of` says where it is.
pub type NameTable<T: Owned> {
  pub readonly hasher: Hasher,
  slots: List<NameNumber>,
  capacity: Size,
  names: List<Name<T>>,
  free: List<NameNumber> = [],
  long_texts: List<Text> = [],
  ids: ProofOnly<List<NameId?>> = proof_only([none]),
  slot_of: ProofOnly<List<Size>> = proof_only([0]),
}
  claim is_power_of_two(@capacity) and (@slots.is_empty() or is_power_of_two(@slots.size))
  claim are_stored(@ids, @names, @long_texts)
  claim are_distinct(@ids) and @slot_of.size == @ids.size
  claim are_free(@ids, @free)
  claim @slots.is_empty() or are_reachable(@ids, @ids.size, @hasher, @slots, @slot_of)

  // Most slots are empty, so every probe comes to one.
  claim max(@names.size, first_capacity) <= @capacity
  claim @slots.is_empty()
    or (@slots.size >= 2 * @capacity and taken_count(@slots) + @free.size < @names.size)

const first_capacity = 16

// A small table grows in large steps, since most of its life would otherwise go on rebuilding it.
fn next_capacity(capacity: Size) -> Size {
  capacity * (if capacity < 1024 { 8 } else { 2 })
}

fn slots_for(capacity: Size) -> Size { capacity * 4 }

// Where a name is in the table, or where it would go. It's good until the next `add`.
pub type Place { pub readonly key: NameKey, slot: Size, pub readonly name_number: NameNumber }

pub fn NameTable.new(seed: u64) -> NameTable<T> {
  claim result.hasher == Hasher.new(seed)
  claim every number: NameNumber { result.binding(number).is_blank() }

  var names = List<Name<T>>()
  names.reserve_exact(first_capacity)
  names.push(Name.new(blank_key))
  NameTable {
    hasher: Hasher.new(seed),
    slots: List.filled(slots_for(first_capacity), unknown),
    capacity: first_capacity,
    names,
  }
}

// Every name's number is less than this.
pub fn NameTable.size(self) -> u32 { u32(@names.size) }

// Frees the slots. After this, a name can only be reached by its number.
pub fn NameTable.end_lookups(edit self) { @slots = [] }

// Only these two parts of a name are lent, so no other module can disturb its key.
pub inline fn NameTable.binding_of(self, number: NameNumber) -> edit Binding<T> {
  @names[number].binding
}

pub inline fn NameTable.newest_use_of(self, number: NameNumber) -> edit UseNumber {
  @names[number].newest_use
}

pub inline fn NameTable.find(self, namespace: u32, name: Str) -> Place {
  claim @is_place_of(@id_for(namespace, name), result)

  @hasher.with_key(namespace, name, if_short: key => @find_short(key), if_long: key => {
    slot = @slot_of_long_name(key, name)
    Place { key, slot, name_number: @slots[slot] }
  })
}

internal inline fn NameTable.find_short(self, key: NameKey) -> Place {
  proved require not key.is_long()
  claim @is_place_of(NameId { key, text: [] }, result)

  @probe(key, other => other == key)
}

// Whether a lookup is likely to wait for memory, first for the slot and then for the name.
pub fn NameTable.is_large(self) -> Bool { @names.size > names_in_cache }

const names_in_cache = 8192

pub inline fn NameTable.prefetch_slot(self, key: NameKey) { @slots.prefetch(@first_slot(key)) }

pub inline fn NameTable.prefetch_name(self, key: NameKey) {
  @names.prefetch(@slots[@first_slot(key)])
}

inline fn NameTable.first_slot(self, key: NameKey) -> Size { first_slot(@hasher, @slots, key) }

inline fn first_slot(hasher: Hasher, slots: [NameNumber], key: NameKey) -> Size {
  claim result == home(hasher, slots.size, key)

  Int(hasher.hash(key)) & (slots.size - 1)
}

inline fn next_slot(slots: [NameNumber], slot: Size) -> Size {
  claim if is_power_of_two(slots.size) and slot < slots.size {
    result == if slot + 1 < slots.size { slot + 1 } else { 0 }
  }

  (slot + 1) & (slots.size - 1)
}

// This returns no more than fits in a register, or a short name's Place would go through memory
// too.
fn NameTable.slot_of_long_name(self, key: NameKey, name: Str) -> Size {
  proved require key.is_long() and key == key.without_position()
  claim result < @slots.size
    and @is_place_of(
      NameId { key, text: name },
      Place { key, slot: result, name_number: @slots[result] },
    )

  @probe(key, other => {
    other.low == key.low
      and other.namespace == key.namespace
      and other.is_long()
      and @long_texts[other.text_position()] == name
  }).slot
}

inline fn NameTable.probe(self, key: NameKey, is_match: fn(NameKey) -> Bool) -> Place {
  spec first = home(@hasher, @slots.size, key)

  claim result.key == key
    and result.slot < @slots.size
    and result.name_number == @slots[result.slot]
  claim result.name_number == unknown or is_match(@names[result.name_number].key())
  claim every at in 0..@slots.size {
    if is_on_way(first, at, result.slot) {
      @slots[at] != unknown and not is_match(@names[@slots[at]].key())
    }
  }

  claim terminates

  var slot = @first_slot(key)
  var number = @slots[slot]
  while not is_match(@names[number].key()) and number != unknown {
    decreases steps_to_gap(@slots, slot)

    // Every slot that it has passed holds some other name.
    invariant slot < @slots.size and number == @slots[slot]
    invariant every at in 0..@slots.size {
      if is_on_way(first, at, slot) {
        @slots[at] != unknown and not is_match(@names[@slots[at]].key())
      }
    }

    slot = next_slot(@slots, slot)
    number = @slots[slot]
  }

  Place { key, slot, name_number: number }
}

// Returns the number of the name that `find` has just returned a place for, adding it if it's new.
// Only a long name needs its text.
internal inline fn NameTable.add(edit self, place: Place, name: Str = "") -> NameNumber {
  spec id = NameId.of(place.key, name)

  proved require @is_place_of(id, place)
  claim @id(result) == id
  claim @keeps_bindings_of(old self)

  if place.name_number != unknown { return place.name_number }

  var key = place.key, slot = place.slot
  if @free.is_empty() and @names.size == @capacity {
    @make_room()
    slot = empty_slot(@hasher, @slots, key)
  }

  if key.is_long() {
    key = key.with_text_position(keep_text(edit @long_texts, name))
  }

  number = @free.pop() else u32(@names.size)
  if number == @names.size { @names.push(Name.new(key)) } else { @names[number] = Name.new(key) }
  proof placing(@ids, @ids.size, @hasher, @slots, @slot_of, id, number, slot)
  @slots[slot] = number
  @ids = proof_only(put(@ids, number, some(id)))
  @slot_of = proof_only(put(@slot_of, number, slot))
  number
}

fn keep_text(edit texts: List<Text>, take text: Text) -> Size {
  texts.push(text)
  texts.size - 1
}

inline fn empty_slot(hasher: Hasher, slots: [NameNumber], key: NameKey) -> Size {
  proved require is_power_of_two(slots.size) and taken_count(slots) < slots.size
  claim terminates
  claim is_reached(hasher, slots, key, result) and slots[result] == unknown

  var slot = first_slot(hasher, slots, key)
  while slots[slot] != unknown {
    decreases steps_to_gap(slots, slot)

    slot = next_slot(slots, slot)
  }

  slot
}

// Forgets the idle names, and makes sure that at least half of the table's capacity is free.
fn NameTable.make_room(edit self) {
  proved require @free.is_empty()
  claim @hasher == old @hasher and not @slots.is_empty()
  claim not @free.is_empty() or @names.size < @capacity
  claim every number: NameNumber { identical(@binding(number), (old self).binding(number)) }
  claim every number: NameNumber {
    @id(number) == (old self).id(number)
      or (@id(number) is none and @binding(number).depth == nothing)
  }

  // If there's nothing to forget, it grows.
  prove if (every n in 1..@names.size { not @names[n].is_idle() }) {
    @names[1..].count(name => not name.is_idle()) == @names.size - 1
      and @names.count(name => not name.is_idle()) >= @names.size - 1
  }

  if @names.count(name => not name.is_idle()) * 2 > @capacity {
    @capacity = next_capacity(@capacity)
  }

  @slots = List.filled(slots_for(@capacity), unknown)
  @names.reserve_exact(@capacity - @names.size)

  var old_texts = @long_texts.take()
  for number in 1..@names.size {
    invariant @names.size == old @names.size and @ids.size == @names.size

    // No binding changes.
    invariant every n in 0..@names.size { identical(@names[n].binding, (old @names)[n].binding) }

    // The names still to come are untouched, and only those that aren't visible are forgotten.
    invariant every n in number..@names.size { identical(@names[n], (old @names)[n]) }
    invariant every n in 0..@names.size {
      @ids[n] == (old @ids)[n]
        or (n < number and @ids[n] is none and @names[n].binding.depth == nothing)
    }

    invariant every n in 0..number { is_stored(@ids[n], @names[n], @long_texts) }
    invariant every n in number..@names.size { is_stored(@ids[n], @names[n], old_texts) }
    invariant have_own_texts(@ids, @names, number)
    invariant taken_count(@slots) + @free.size < number
    invariant if @free.is_empty() {
      every n in 1..number { not (old @names)[n].is_idle() }
    }

    invariant are_reachable(@ids, number, @hasher, @slots, @slot_of)

    if @names[number].is_idle() {
      @free.push(u32(number))
      @ids = proof_only(@ids.with_item_at(number, none))
      continue
    }

    var key = @names[number].key()
    if key.is_long() {
      position = keep_text(edit @long_texts, replace(edit old_texts[key.text_position()], ""))
      @names[number].high = key.with_text_position(position).high
      key = key.with_text_position(0)
    }

    slot = empty_slot(@hasher, @slots, key)
    @slots[slot] = u32(number)
    @slot_of = proof_only(put(@slot_of, number, slot))
  }
}

pub inline fn NameTable.namespace_of(self, number: NameNumber) -> u32 {
  claim if @id(number) is some(id) { result == id.key.namespace }

  @names[number].namespace
}

pub inline fn NameTable.text_of(self, number: NameNumber) -> Text {
  claim if @id(number) is some(id) { result == id.spelling() }

  key = @names[number].key()
  key.ascii_text() else @unusual_text(key)
}

fn NameTable.unusual_text(self, key: NameKey) -> Text {
  if key.is_long() { @long_texts[key.text_position()] } else { key.short_text() }
}

// The claims above are written in these terms, and in those of proofs/name_table.stet.

// What tells one name from another: its key, with no text position, and its text if it's long.
pub spec data NameId { key: NameKey, text: List<u8> }

pub spec fn NameId.of(key: NameKey, name: [u8]) -> NameId {
  NameId { key, text: if key.is_long() { name } else { [] } }
}

pub spec fn NameId.spelling(self) -> [u8] {
  if @key.is_long() { @text } else { @key.spelling() }
}

// This makes its own choice of key, so that a slip in `Hasher.with_key` would fail a proof.
pub spec fn id_for(hasher: Hasher, namespace: u32, name: [u8]) -> NameId {
  opaque

  // An id gives back its name, so no two names share one.
  claim result.key.namespace == namespace and result.spelling() == name

  // A proof's list may be longer than any that code can take.
  if name.size > Size.max_items() { return NameId.of(hasher.long_key(namespace, []), name) }

  NameId.of(
    if is_short(name) { short_key(namespace, name) } else { hasher.long_key(namespace, name) },
    name,
  )
}

pub spec fn NameTable.id_for(self, namespace: u32, name: [u8]) -> NameId {
  id_for(@hasher, namespace, name)
}

pub spec fn NameTable.id(self, number: NameNumber) -> NameId? {
  if number < @ids.size { @ids[number] } else { none }
}

pub spec fn NameTable.binding(self, number: NameNumber) -> Binding<T> {
  if number < @names.size { @names[number].binding } else { Binding {} }
}

pub spec fn Binding.is_blank(self) -> Bool { identical(self, Binding {}) }

// The place has the name's number, or else no number is the name's and the place is where it goes.
pub spec fn NameTable.is_place_of(self, id: NameId, place: Place) -> Bool {
  place.key == id.key
    and id.key == id.key.without_position()
    and if place.name_number != unknown {
      @id(place.name_number) == id
    } else {
      (every number: NameNumber { @id(number) != id })
        and is_reached(@hasher, @slots, id.key, place.slot)
        and @slots[place.slot] == unknown
    }
}

// Each name that was visible has the same number and binding, and no other has become visible.
pub spec fn NameTable.keeps_bindings_of(self, before: NameTable<T>) -> Bool {
  @hasher == before.hasher and every number: NameNumber {
    if before.id(number) is not none and before.binding(number).depth != nothing {
      @id(number) == before.id(number) and identical(@binding(number), before.binding(number))
    } else {
      @binding(number).is_blank() or identical(@binding(number), before.binding(number))
    }
  }
}
