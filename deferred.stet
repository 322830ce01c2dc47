// The uses of names that are waiting to learn what they refer to.
//
// Uses are numbered in order, and those that wait for one name form a chain, newest first. A
// declaration covers the uses from some number on, so it settles them by cutting off the front of
// that chain. A use stays where it is however many scopes close around it.

import ./name_stack { NameStack }

// `site` and `function` are the caller's. `name` is a position in `names`.
pub type Use {
  pub readonly site: Int,
  pub readonly function: Size,
  name: u32,
  previous: u32?,
  is_waiting: Bool = true,
}

// `names` has one entry for each name, which holds the front of its chain. `earliest` has, for each
// open function in turn, the uses that were the only ones in it to be waiting for their name.
pub type DeferredUses { names: NameStack<u32?>, uses: List<Use> = [], earliest: List<u32> = [] }

// Where a function's part of `uses` and of `earliest` begins.
pub type FunctionStart { first_use: u32, first_earliest: Size }

pub const outermost_start = FunctionStart { first_use: 0, first_earliest: 0 }

// Whether no older use inside the function is waiting for the same name.
fn Use.is_earliest_since(self, start: FunctionStart) -> Bool {
  previous = @previous else return true
  previous < start.first_use
}

pub fn DeferredUses.new(seed: u64) -> DeferredUses { DeferredUses { names: NameStack.new(seed) } }

// Returns the number that the next use will get.
pub fn DeferredUses.count(self) -> u32 { u32(@uses.size) }

pub fn DeferredUses.add(
  edit self,
  namespace: u32,
  name: Str,
  site: Int,
  function: Size,
  start: FunctionStart,
) {
  place = @names.find(namespace, name)
  position = place.newest() else u32(@names.size())
  if place.newest() is none { @names.push(place, name, none) }

  number = @count()
  previous = replace(edit @names.at(position), number)
  use = Use { site, function, name: position, previous }
  if use.is_earliest_since(start) { @earliest.push(number) }
  @uses.push(use)
}

// Visits the uses of a name that are waiting and are numbered `first` or more, newest first. They
// then wait no longer.
pub fn DeferredUses.settle(edit self, namespace: u32, name: Str, first: u32, visit: fn(Use)) {
  position = @names.find(namespace, name).newest() else return
  while @names.at(position) is some(number) and number >= first {
    @uses[number].is_waiting = false
    visit(@uses[number])
    @names.at(position) = @uses[number].previous
  }
}

pub fn DeferredUses.function_start(self) -> FunctionStart {
  FunctionStart { first_use: @count(), first_earliest: @earliest.size }
}

// Visits the namespace, name and site of the oldest use of each name that a closing function still
// waits for. The function around it, which began at `outer`, then waits for those names too.
pub fn DeferredUses.leave_function(
  edit self,
  start: FunctionStart,
  outer: FunctionStart,
  visit: fn(u32, Str, Int),
) {
  var kept = start.first_earliest
  for at in start.first_earliest..@earliest.size {
    number = @earliest[at]
    use = @uses[number]
    if not use.is_waiting { continue }

    visit(@names.namespace_at(use.name), @names.name_at(use.name), use.site)
    if use.is_earliest_since(outer) {
      @earliest[kept] = number
      kept += 1
    }
  }

  @earliest.truncate(kept)
}

// Visits the namespace, name and site of each use that's still waiting, oldest first.
pub fn DeferredUses.each_waiting(self, visit: fn(u32, Str, Int)) {
  for use in @uses {
    if use.is_waiting {
      visit(@names.namespace_at(use.name), @names.name_at(use.name), use.site)
    }
  }
}
