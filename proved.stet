// Laws about several calls. Each is a function that makes them, and is only here to be proved.
// `meaning_of` is what `peek` and `resolve` are proved to return, in any table that is valid.

import ./scopes { Namespace, SymbolTable, are_outer_part }

pub type Call =
  | open_block
  | open_function
  | close
  | declare(Namespace, Text, Int)
  | hoist(Namespace, Text, Int)
  | defer(Namespace, Text, Int)
  | resolve(Namespace, Text)

// Makes a call, unless it would close the scope whose depth is `floor`.
inline fn make(edit table: SymbolTable<Int>, call: Call, floor: Size) {
  match call {
    :open_block => table.open_block()
    :open_function => table.open_function()
    :close => if table.depth() > floor { table.close() }
    :declare(namespace, name, value) => table.declare(namespace, name, value) catch _ {}
    :hoist(namespace, name, value) => table.hoist(namespace, name, value) catch _ {}
    :defer(namespace, name, site) => table.defer(namespace, name, site)
    :resolve(namespace, name) => _ = table.resolve(namespace, name)
  }
}

// The table has all that `outer` has, and anything else is in scopes that have opened since.
spec fn is_inside(table: SymbolTable<Int>, outer: SymbolTable<Int>) -> Bool {
  table.is_valid()
    and are_outer_part(outer.declarations, table.declarations, outer.depth())
    and outer.is_function.is_prefix_of(table.is_function)
}

// Whatever happens in a scope, closing it restores exactly the meanings from before it opened.
pub fn visit_scope(edit table: SymbolTable<Int>, is_function: Bool, calls: [Call]) {
  proved require table.is_valid()
  claim table.is_valid()
  claim every namespace: Namespace {
    every name: Text {
      table.meaning_of(namespace, name) == (old table).meaning_of(namespace, name)
    }
  }

  if is_function { table.open_function() } else { table.open_block() }
  depth = table.depth()
  for call in calls {
    invariant table.depth() >= depth and is_inside(table, old table)

    make(edit table, call, depth)
  }

  while table.depth() >= depth {
    invariant table.depth() >= depth - 1 and is_inside(table, old table)

    table.close()
  }

  prove table.declarations == old table.declarations and table.is_function == old table.is_function
}

// A name that's accepted has its new meaning, and every other name keeps the one that it had.
pub fn add_name(
  edit table: SymbolTable<Int>,
  namespace: Namespace,
  name: Str,
  value: Int,
  is_hoisted: Bool,
) {
  proved require table.is_valid()
  claim table.is_valid()
  claim if succeeds {
    table.meaning_of(namespace, name)
      == scopes.Meaning { value, depth: table.depth(), is_captured: false }
  }

  claim every other_space: Namespace {
    every other: Text {
      (other_space == namespace and other == name)
        or table.meaning_of(other_space, other) == (old table).meaning_of(other_space, other)
    }
  }

  if is_hoisted {
    table.hoist(namespace, name, value)
  } else {
    table.declare(namespace, name, value)
  }
}
