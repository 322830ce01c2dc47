// Modules and imports, as a caller sees them. model.tests tries them in random orders.

import scopes { Declaration, Module, Namespace, SymbolTable }

const values = Namespace(0)
const types = Namespace(1)

fn declared(name: Str, value: Int, depth: Size, namespace: Namespace = values) -> Declaration<Int> {
  Declaration { namespace, name, value, depth }
}

test "a module's members are its own declarations, whatever surrounds it or hides them" {
  var table = SymbolTable<Int>.new()
  table.declare(values, "around", 1)
  outer = table.open_module()
  table.declare(values, "x", 2)
  inner = table.open_module()
  table.declare(values, "x", 3)
  table.open_block()
  table.declare(values, "local", 4)
  expect table.peek_member(outer, values, "x") == declared("x", 2, 1)
  table.close()
  table.close()
  table.hoist(types, "x", 5)
  table.declare(values, "x", 6) catch _ {}
  table.close()

  table.open_block()
  table.declare(values, "later", 7)
  expect table.members(outer) == [declared("x", 2, 1), declared("x", 5, 1, types)]
  expect table.members(inner) == [declared("x", 3, 2)]
  for name in ["around", "local", "later"] { expect table.peek_member(inner, values, name) is none }
  expect table.peek(values, "x") is none
}

type Symbol = number(Int) | module(Module)

test "a handle can be compared, be a key, and be kept in a name's value" {
  var table = SymbolTable<Symbol>.new()
  geometry = table.open_module()
  shapes = table.open_module()
  table.declare(values, "sides", :number(4))
  table.close()
  table.declare(values, "shapes", :module(shapes))
  table.close()

  expect geometry != shapes and Set.of([geometry, shapes, geometry]).size == 2
  expect table.peek_member(geometry, values, "shapes")?.value is some(:module(found))
    and table.peek_member(found, values, "sides")?.value == :number(4)
}
