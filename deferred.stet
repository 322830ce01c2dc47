// The uses of names that are waiting to learn what they refer to.
//
// Uses are numbered in order, and those that wait for one name form a chain, newest first. A
// declaration covers the uses from some number on, so it settles them by cutting off the front of
// that chain. A use stays where it is however many scopes close around it.

import ./name_stack { NameStack }

// `site` and `function` are the caller's. `name` is a position in `names`.
pub type Use {
  pub readonly site: Int,
  pub readonly function: Size,
  name: u32,
  previous: u32?,
  is_waiting: Bool = true,
}

// `names` has one entry for each name, which holds the front of its chain.
pub type DeferredUses { names: NameStack<u32?>, uses: List<Use> = [] }

pub fn DeferredUses.new(seed: u64) -> DeferredUses { DeferredUses { names: NameStack.new(seed) } }

// Returns the number that the next use will get.
pub fn DeferredUses.count(self) -> u32 { u32(@uses.size) }

pub fn DeferredUses.add(edit self, namespace: u32, name: Str, site: Int, function: Size) {
  place = @names.find(namespace, name)
  position = place.newest() else u32(@names.size())
  if place.newest() is none { @names.push(place, name, none) }

  number = @count()
  previous = replace(edit @names.at(position), number)
  @uses.push(Use { site, function, name: position, previous })
}

// Visits the uses of a name that are waiting and are numbered `first` or more, newest first. They
// then wait no longer.
pub fn DeferredUses.settle(edit self, namespace: u32, name: Str, first: u32, visit: fn(Use)) {
  position = @names.find(namespace, name).newest() else return
  while @names.at(position) is some(number) and number >= first {
    @uses[number].is_waiting = false
    visit(@uses[number])
    @names.at(position) = @uses[number].previous
  }
}

// Visits the namespace, name and site of each use that's still waiting, oldest first.
pub fn DeferredUses.each_waiting(self, visit: fn(u32, Str, Int)) {
  for use in @uses {
    if use.is_waiting {
      visit(@names.namespace_at(use.name), @names.name_at(use.name), use.site)
    }
  }
}
