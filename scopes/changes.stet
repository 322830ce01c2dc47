// Changing a name's value, and bringing it back when the scope that changed it closes. Until then,
// the earlier value is in SavedValues (saved_values.stet).

part of scopes

// Gives a new value to the declaration that `peek` finds, and returns what `peek` would have. If
// that's none, it changes nothing. This isn't a use. If the declaration is in an outer scope, the
// change only holds until the innermost one closes.
pub fn SymbolTable.change(
  edit self,
  namespace: Namespace,
  name: Str,
  take value: T,
) -> Meaning<T>? {
  claim if (old self).is_valid() { identical(result, (old self).meaning_of(namespace, name)) }
  claim if result is none { identical(self, old self) }
  claim terminates

  // One declaration has the new value, and so does its module's member if it's one.
  claim if (old self).is_valid() and (old self).position_of(namespace, name) is some(at) {
    identical(@declarations, with_value(old @declarations, at, value))
  }

  claim if result is some(found) {
    @has_changed_member(old self, found.depth, namespace, name, value)
  }

  // It's no use: it adds no capture or deferred use, and marks no name as used or escaping.
  claim @captures == old @captures and identical(@deferred, old @deferred)
  claim every name_number: NameNumber {
    binding = @names.binding(name_number)
    identical(binding, Binding { ..(old @names).binding(name_number), value: binding.value })
  }

  name_number = @find(namespace, name).name_number
  binding = @names.binding_of(name_number)
  if binding.value is none { return none }

  before = meaning_in(binding, @function.depth)
  if before.depth < @depth() and not @saved.has(name_number, @depth()) {
    @saved.push(SavedValue {
      name_number,
      value: before.value,
      depth: @depth(),
      position: binding.position,
    })
  }

  @set_value(name_number, namespace, name, value)
  before
}

// Gives a value to a visible name's declaration, and to its lasting copy if it's a member.
inline fn SymbolTable.set_value(
  edit self,
  name_number: NameNumber,
  namespace: Namespace,
  name: Str,
  take value: T,
) {
  claim @has_changed_member(
    old self,
    (old @names).binding(name_number).depth,
    namespace,
    name,
    value,
  )

  edit binding = @names.binding_of(name_number)
  if edit @modules is some(known) { known.change(binding.depth, namespace, name, value) }
  @declarations = proof_only(with_value(@declarations, binding.position, value))
  binding.value = some(value)
}

// Undoes the changes to outer names of the scope that has just closed. Its own declarations have
// gone, so each of those names is visible again.
fn SymbolTable.restore_values(edit self) {
  spec was_ready = (old self).is_ready_to_restore()

  claim @only_set_values(old self)
  claim if was_ready {
    @has_restored_some(old self) and @has_right_saved_values(@depth())
  }

  while @saved.has_any_inside(@depth()) {
    invariant @only_set_values(old self)
    invariant if was_ready { @has_restored_some(old self) }

    saved = @saved.pop()
    namespace = Namespace(@names.namespace_of(saved.name_number))
    name = @names.text_of(saved.name_number)
    prove if was_ready {
      @names.binding(saved.name_number).position == saved.position
        and @declarations[saved.position].namespace == namespace
        and @declarations[saved.position].name == name
    }

    spec before = self
    @set_value(saved.name_number, namespace, name, saved.value)
    prove if was_ready { @has_members_in_step(before) }
  }
}

// Claims are written in these terms.

// What the declaration at this position will be once the scopes inside `depth` have closed.
pub spec fn SymbolTable.declaration_at(self, position: Int, depth: Int) -> Declaration<T>? {
  now = try @declarations.get(position)
  Declaration { ..now, value: @saved.value_for(position, depth) else now.value }
}

// Closing the scope at any depth up to `deepest` would bring back what it would have before.
spec fn SymbolTable.keeps_outer_values_of(self, before: SymbolTable<T>, deepest: Int) -> Bool {
  every depth in 0..deepest {
    every at in 0..before.declarations.size {
      if before.declarations[at].depth <= depth {
        identical(@declaration_at(at, depth), before.declaration_at(at, depth))
      }
    }
  }
}

// If the open scope at this depth is a module with this member, the member has the new value. No
// other member has changed.
spec fn SymbolTable.has_changed_member(
  self,
  before: SymbolTable<T>,
  depth: Int,
  namespace: Namespace,
  name: Str,
  value: T,
) -> Bool {
  every module: Module {
    every other_space: Namespace {
      every other: Text {
        (now, was) =
          (@member_of(module, other_space, other), before.member_of(module, other_space, other))
        if @is_open_at(module, depth)
            and other_space == namespace
            and other == name
            and was is some(member) {
          identical(now, some(Declaration { ..member, value }))
        } else {
          identical(now, was)
        }
      }
    }
  }
}

// No member is new, and those of closed modules are as they were. Each member that was the same as
// its open declaration still is.
spec fn SymbolTable.has_members_in_step(self, before: SymbolTable<T>) -> Bool {
  every module: Module {
    every namespace: Namespace {
      every name: Text {
        (now, was) =
          (@member_of(module, namespace, name), before.member_of(module, namespace, name))
        identical(now, was) or (was is not none and any depth: Int { @is_open_at(module, depth) })
      }
    }
  }
    and every module: Module {
      every at in 0..min(@declarations.size, before.declarations.size) {
        was = before.declarations[at]
        if @is_open_at(module, was.depth)
            and identical(before.member_of(module, was.namespace, was.name), some(was)) {
          identical(@member_of(module, was.namespace, was.name), some(@declarations[at]))
        }
      }
    }
}

spec fn with_value<T: Copy + Owned>(all: [Declaration<T>], at: Int, value: T) -> [Declaration<T>] {
  if 0 <= at < all.size { all.with_item_at(at, Declaration { ..all[at], value }) } else { all }
}

// Giving back values only changes bindings, declarations, members and what's saved.
spec fn SymbolTable.only_set_values(self, before: SymbolTable<T>) -> Bool {
  identical(self, SymbolTable {
    ..before,
    names: @names,
    declarations: @declarations,
    modules: @modules,
    saved: @saved,
  })
    and @names.hasher == before.names.hasher
    and @declarations.size == before.declarations.size
    and (every at in 0..@declarations.size {
      identical(@declarations[at], Declaration {
        ..before.declarations[at],
        value: @declarations[at].value,
      })
    })
    and if before.modules is some(earlier) {
      @modules is some(known) and known.has_only_new_values(earlier)
    } else {
      @modules is none
    }
}

// A scope has closed, and all that's left is to give back the values that it saved.
spec fn SymbolTable.is_ready_to_restore(self) -> Bool {
  @has_right_bindings()
    and @has_right_saved_values(@depth() + 1)
    and (every each in @declarations { each.depth <= @depth() })
    and if @modules is some(known) { known.is_valid(@depth()) }
}

// A scope has closed, and some of the values that it saved have been given back.
spec fn SymbolTable.has_restored_some(self, before: SymbolTable<T>) -> Bool {
  @has_right_bindings()
    and @has_right_saved_values(@depth() + 1)
    and @keeps_outer_values_of(before, @depth() + 1)
    and @has_members_in_step(before)
}
