// Laws about several calls. Each is a function that makes them, and is only here to be proved.
// `meaning_of` is what `peek` and `resolve` are proved to return, in any table that is valid.

import ./scopes { AlreadyResolved, Declaration, Duplicate, Meaning, Module, Namespace, SymbolTable }

// test/laws.sh proves this file again in a program that imports the package, with a record here.
pub type Value = Int

pub type Call =
  | open_block
  | open_function
  | close
  | declare(Namespace, Text, Value)
  | hoist(Namespace, Text, Value)
  | defer(Namespace, Text, Int)
  | resolve(Namespace, Text)
  | peek(Namespace, Text)
  | change(Namespace, Text, Value)
  | open_module
  | resolve_member(Module, Namespace, Text)
  | peek_member(Module, Namespace, Text)
  | members(Module)
  | import_member(Module, Namespace, Text, Text)
  | import_all(Module)
  | hoist_import(Module, Namespace, Text, Text)
  | hoist_import_all(Module)

pub type ScopeKind = block | function | module

inline fn open(edit table: SymbolTable<Value>, kind: ScopeKind) {
  match kind {
    :block => table.open_block()
    :function => table.open_function()
    :module => _ = table.open_module()
  }
}

// Makes a call, unless it would close the scope whose depth is `floor`.
inline fn make(edit table: SymbolTable<Value>, call: Call, floor: Size) {
  match call {
    :open_block => table.open_block()
    :open_function => table.open_function()
    :close => if table.depth() > floor { table.close() }
    :declare(namespace, name, value) => table.declare(namespace, name, value) catch _ {}
    :hoist(namespace, name, value) => table.hoist(namespace, name, value) catch _ {}
    :defer(namespace, name, site) => table.defer(namespace, name, site)
    :resolve(namespace, name) => _ = table.resolve(namespace, name)
    :peek(namespace, name) => _ = table.peek(namespace, name)
    :change(namespace, name, value) => _ = table.change(namespace, name, value)
    :open_module => _ = table.open_module()
    :resolve_member(module, namespace, name) => _ = table.resolve_member(module, namespace, name)
    :peek_member(module, namespace, name) => _ = table.peek_member(module, namespace, name)
    :members(module) => _ = table.members(module)
    :import_member(module, namespace, name, new_name) => table.import_member(
      module, namespace, name, new_name,
    ) catch _ {}
    :import_all(module) => _ = table.import_all(module)
    :hoist_import(module, namespace, name, new_name) => table.hoist_import(
      module, namespace, name, new_name,
    ) catch _ {}
    :hoist_import_all(module) => _ = table.hoist_import_all(module)
  }
}

// The table has all that `outer` has, and anything else is in scopes that have opened since.
spec fn is_inside(table: SymbolTable<Value>, outer: SymbolTable<Value>) -> Bool {
  table.is_valid()
    and outer.is_outer_part_of(table, outer.depth())
    and outer.is_function.is_prefix_of(table.is_function)
}

// Whatever happens in a scope, closing it restores exactly the meanings from before it opened.
pub fn visit_scope(edit table: SymbolTable<Value>, kind: ScopeKind, calls: [Call]) {
  proved require table.is_valid()
  claim table.is_valid()
  claim every namespace: Namespace {
    every name: Text {
      table.meaning_of(namespace, name) == (old table).meaning_of(namespace, name)
    }
  }

  open(edit table, kind)
  depth = table.depth()
  for call in calls {
    invariant table.depth() >= depth and is_inside(table, old table)

    make(edit table, call, depth)
  }

  while table.depth() >= depth {
    invariant table.depth() >= depth - 1 and is_inside(table, old table)

    table.close()
  }
}

// A name that's changed has the new value and the same depth, and every other name keeps its
// meaning.
pub fn change_name(edit table: SymbolTable<Value>, namespace: Namespace, name: Str, value: Value) {
  proved require table.is_valid()
  claim table.is_valid()
  claim table.meaning_of(namespace, name)
    == (old table).meaning_of(namespace, name).map(was => Meaning { ..was, value })

  claim every other_space: Namespace {
    every other: Text {
      (other_space == namespace and other == name)
        or table.meaning_of(other_space, other) == (old table).meaning_of(other_space, other)
    }
  }

  _ = table.change(namespace, name, value)
}

// A name that's accepted has its new meaning, and every other name keeps the one that it had.
pub fn add_name(
  edit table: SymbolTable<Value>,
  namespace: Namespace,
  name: Str,
  value: Value,
  is_hoisted: Bool,
) {
  proved require table.is_valid()
  claim table.is_valid()
  claim if succeeds {
    table.meaning_of(namespace, name) == Meaning { value, depth: table.depth(), is_captured: false }
  }

  claim every other_space: Namespace {
    every other: Text {
      (other_space == namespace and other == name)
        or table.meaning_of(other_space, other) == (old table).meaning_of(other_space, other)
    }
  }

  if is_hoisted {
    table.hoist(namespace, name, value)
  } else {
    table.declare(namespace, name, value)
  }
}

// Whatever has happened in a scope, `hoist` accepts a name that isn't a duplicate exactly if
// `resolve` hasn't answered for it, there or further in, with a declaration from outside.
pub fn hoist_after(
  take table: SymbolTable<Value>,
  kind: ScopeKind,
  calls: [Call],
  namespace: Namespace,
  name: Str,
  value: Value,
) -> Bool {
  proved require table.is_valid()
  claim result

  spec outer = table
  spec position = table.position_of(namespace, name) else -1
  open(edit table, kind)
  depth = table.depth()
  var was_answered = false
  for call in calls {
    invariant table.depth() >= depth and is_inside(table, outer)
    invariant was_answered == table.was_resolved_in(depth, position)

    proof outer_name_is_found(table, outer, namespace, name)
    if call == :resolve(namespace, name) {
      if table.resolve(namespace, name) is some(found) and found.depth < depth {
        was_answered = true
      }
    } else {
      make(edit table, call, depth)
    }
  }

  while table.depth() > depth {
    invariant table.depth() >= depth and is_inside(table, outer)
    invariant was_answered == table.was_resolved_in(depth, position)

    table.close()
  }

  is_duplicate = table.peek(namespace, name)?.depth == depth
  table.hoist(namespace, name, value) catch e {
    return match e {
      Duplicate(_) => is_duplicate
      AlreadyResolved(_) => was_answered
    }
  }

  not is_duplicate and not was_answered
}

// Looking inside a module finds exactly what was declared or hoisted directly in it, whatever has
// opened, closed or been imported since it opened. The calls may close it, and the scopes around
// it. A change that finds a member gives it the new value, and when a scope inside the module
// closes, the member is as it was when that scope opened.
pub fn look_inside(
  take table: SymbolTable<Value>,
  calls: [Call],
  namespace: Namespace,
  name: Str,
) -> Bool {
  proved require table.is_valid()
  claim result

  module = table.open_module()
  depth = table.depth()
  var is_open = true, declared: Declaration<Value>? = none
  var before_inner_scopes = List<Declaration<Value>?>()
  spec var position = 0
  for call in calls {
    invariant table.is_valid() and table.has_opened(module)
    invariant if is_open { table.depth() == depth + before_inner_scopes.size }
    invariant every at: Int { table.is_open_at(module, at) == (is_open and at == depth) }
    invariant table.member_of(module, namespace, name) == declared
    invariant if is_open and declared is not none { table.declarations.get(position) == declared }
    invariant if declared is some(member) { member.depth == depth }
    invariant if is_open {
      every inner, before in before_inner_scopes {
        before
          == if declared is none { none } else { table.declaration_at(position, depth + inner) }
      }
    }

    if call is :declare(space, text, value) | :hoist(space, text, value) {
      if call is :hoist(_, _, _) {
        table.hoist(space, text, value) catch _ { continue }
      } else {
        table.declare(space, text, value) catch _ { continue }
      }

      if is_open and table.depth() == depth and space == namespace and text == name {
        declared = Declaration { namespace, name, value, depth }
        spec position = table.declarations.size - 1
      }
    } else if call is :change(space, text, value) and space == namespace and text == name {
      proof hidden_name_is_shallower(table, position, namespace, name)
      if table.change(namespace, name, value)?.depth == depth and is_open {
        declared = declared.map(member => Declaration { ..member, value })
      }
    } else {
      make(edit table, call, 0)
      if table.depth() < depth { is_open = false }
      if not is_open { continue }

      if call is :open_block | :open_function | :open_module {
        before_inner_scopes.push(declared)
      } else if call is :close {
        declared = before_inner_scopes.remove(before_inner_scopes.size - 1)
      }
    }
  }

  table.peek_member(module, namespace, name) == declared
    and table.resolve_member(module, namespace, name) == declared
}

// A name that no inner scope has declared still has the declaration that it had outside them.
proof fn outer_name_is_found(
  table: SymbolTable<Value>,
  outer: SymbolTable<Value>,
  namespace: Namespace,
  name: Str,
) {
  require outer.is_outer_part_of(table, outer.depth())
  claim table.position_of(namespace, name) == outer.position_of(namespace, name)
    or (table.position_of(namespace, name) is some(at)
      and table.declarations[at].depth > outer.depth())
}

// Any of a name's declarations is either the one that's found, or is further out than that.
proof fn hidden_name_is_shallower(
  table: SymbolTable<Value>,
  position: Int,
  namespace: Namespace,
  name: Str,
) {
  require table.is_valid()
  claim if table.declarations.get(position) is some(each)
      and each.namespace == namespace
      and each.name == name {
    table.position_of(namespace, name) is some(at)
      and (at == position or table.declarations[at].depth > each.depth)
  }
}
