// The uses of names that are waiting to learn what they refer to.
//
// Uses are numbered in order, and those that wait for one name form a chain, newest first. A
// declaration covers the uses from some number on, so it settles them by cutting off the front of
// that chain. A use stays where it is however many scopes close around it.

import ./name_key { NameKey }
import ./name_table { NameNumber, NameTable, UseNumber, nothing }
import ./push_if { push_if }

// `function_depth` is the depth of the innermost function around the use, or `nothing` once it's
// settled. A table keeps all of its uses, so they leave out the name, which their chain tells.
pub type Use { pub readonly site: Int, pub readonly function_depth: u32, previous: UseNumber }

fn Use.is_waiting(self) -> Bool { @function_depth != nothing }

type NamedUse { use_number: UseNumber, name_number: NameNumber }

// `earliest` has, for each open function in turn, the uses that were the only ones in it to be
// waiting for their name. `unlinked` has the names of the last few uses, if they're in no chain
// yet.
pub type DeferredUses {
  uses: List<Use> = [],
  earliest: List<NamedUse> = [],
  unlinked: List<NameKey> = [],
}
  claim every key in @unlinked { not key.is_long() }

const max_unlinked = 32

// Where a function's part of `uses` and of `earliest` begins.
pub type FunctionStart { first_use: UseNumber, first_earliest: Size }

pub const outermost_start = FunctionStart { first_use: 0, first_earliest: 0 }

// Whether a link in a chain leads to a use that's numbered `first` or more. `nothing` wraps to 0.
pub inline fn is_since(link: UseNumber, first: UseNumber) -> Bool { link +% 1 > first }

pub fn DeferredUses.new() -> DeferredUses { DeferredUses {} }

// Returns the number that the next use will get.
pub fn DeferredUses.count(self) -> UseNumber { u32(@uses.size) }

// Adds a use of the name that has this number. There can't be any unlinked ones.
pub inline fn DeferredUses.add<T: Owned>(
  edit self,
  edit names: NameTable<T>,
  name_number: NameNumber,
  site: Int,
  function_depth: u32,
  start: FunctionStart,
) {
  claim names.keeps_bindings_of(old names)

  previous = @join_chain(edit names, NamedUse { use_number: @count(), name_number }, start)
  @uses.push(Use { site, function_depth, previous })
}

// Adds a use of a short name, and only starts to look it up. `link` finishes that, and
// `SymbolTable.link_uses` says when it has to.
internal inline fn DeferredUses.add_unlinked<T: Owned>(
  edit self,
  edit names: NameTable<T>,
  key: NameKey,
  site: Int,
  function_depth: u32,
  start: FunctionStart,
) {
  proved require not key.is_long()
  claim names.keeps_bindings_of(old names)

  names.prefetch_slot(key)
  @unlinked.push(key)
  @uses.push(Use { site, function_depth, previous: nothing })
  if @unlinked.size == max_unlinked { @link(edit names, start) }
}

// Puts any unlinked uses in their chains. Their lookups wait for memory together, and not in turn.
pub inline fn DeferredUses.link<T: Owned>(
  edit self,
  edit names: NameTable<T>,
  start: FunctionStart,
) {
  claim names.keeps_bindings_of(old names)

  if not @unlinked.is_empty() { @link_all(edit names, start) }
}

fn DeferredUses.link_all<T: Owned>(edit self, edit names: NameTable<T>, start: FunctionStart) {
  claim names.keeps_bindings_of(old names)

  for key in @unlinked { names.prefetch_name(key) }

  first = @uses.size - @unlinked.size
  for at in 0..@unlinked.size {
    name_number = names.add(names.find_short(@unlinked[at]))
    previous =
      @join_chain(edit names, NamedUse { use_number: UseNumber(first + at), name_number }, start)
    @uses[first + at].previous = previous
  }

  @unlinked.clear()
}

// Puts a use at the front of its name's chain, and returns the one that was there.
inline fn DeferredUses.join_chain<T: Owned>(
  edit self,
  edit names: NameTable<T>,
  use: NamedUse,
  start: FunctionStart,
) -> UseNumber {
  require use.use_number < nothing
  claim names.keeps_bindings_of(old names)

  previous = replace(edit names.newest_use_of(use.name_number), use.use_number)
  push_if(edit @earliest, use, not is_since(previous, start.first_use))
  previous
}

// Visits the uses of a name that are waiting and are numbered `first` or more, newest first. They
// then wait no longer.
pub inline fn DeferredUses.settle(
  edit self,
  edit newest_use: UseNumber,
  first: UseNumber,
  visit: fn(Use),
) {
  while is_since(newest_use, first) {
    edit use = @uses[newest_use]
    visit(use)
    use.function_depth = nothing
    newest_use = use.previous
  }
}

// The part of a chain from `link` back to the use that's numbered `first`.
pub data Chain { link: UseNumber, first: UseNumber }

// About this many uses stay in a core's own cache, and gain nothing from `preload`.
pub const uses_in_cache = 16_384

// Brings the uses in some chains into the cache, and empties the list. Following one chain waits
// for memory at each link, but following many side by side overlaps those waits.
pub fn DeferredUses.preload(self, edit chains: List<Chain>) {
  while not chains.is_empty() {
    var kept: Size = 0
    for at in 0..chains.size {
      chain = chains[at]
      chains[kept] = chain
      kept += Int(is_since(chain.link, chain.first))
    }

    chains.truncate(kept)
    for edit chain in chains { chain.link = @uses[chain.link].previous }
  }
}

pub fn DeferredUses.function_start(self) -> FunctionStart {
  FunctionStart { first_use: @count(), first_earliest: @earliest.size }
}

// Returns the oldest use of each name that a closing function still waits for, as `convert` makes
// it from the name and the site. Any function around it, which began at `outer`, then waits for
// those names too.
pub inline fn DeferredUses.leave_function<R>(
  edit self,
  start: FunctionStart,
  outer: FunctionStart?,
  convert: fn(NameNumber, Int) -> R,
) -> List<R> {
  var waiting = List<R>(), kept = start.first_earliest
  waiting.reserve_exact(@earliest.size - start.first_earliest)
  for at in start.first_earliest..@earliest.size {
    named = @earliest[at]
    use = @uses[named.use_number]
    if not use.is_waiting() { continue }

    waiting.push(convert(named.name_number, use.site))
    @earliest[kept] = named
    if outer is some(function) { kept += Int(not is_since(use.previous, function.first_use)) }
  }

  @earliest.truncate(kept)
  waiting
}

// Returns each use that's still waiting, oldest first, as `convert` makes it.
pub fn DeferredUses.all_waiting<T: Owned, R>(
  self,
  names: NameTable<T>,
  convert: fn(NameNumber, Int) -> R,
) -> List<R> {
  var waiting = List<NamedUse>()
  for name_number in 0..names.size() {
    var use_number = names.newest_use_of(name_number)
    while use_number != nothing {
      waiting.push(NamedUse { use_number, name_number })
      use_number = @uses[use_number].previous
    }
  }

  waiting.sort_by_int(use => use.use_number)
  waiting.map(use => convert(use.name_number, @uses[use.use_number].site))
}
