// Modules and imports, as a caller sees them. model.tests tries them in random orders.

import scopes { Declaration, Module, Namespace, Report, SymbolTable, UnusedMember }

const values = Namespace(0)
const types = Namespace(1)

fn declared(name: Str, value: Int, depth: Size, namespace: Namespace = values) -> Declaration<Int> {
  Declaration { namespace, name, value, depth }
}

// Returns each unused member's module and name.
fn unused_members(report: Report<Int>) -> List<(Module, Text)> {
  report.unused_members.map(each => (each.module, each.member.name))
}

test "a module's members are its own declarations, whatever surrounds it or hides them" {
  var table = SymbolTable<Int>.new()
  table.declare(values, "around", 1)
  outer = table.open_module()
  table.declare(values, "x", 2)
  inner = table.open_module()
  table.declare(values, "x", 3)
  table.open_block()
  table.declare(values, "local", 4)
  expect table.peek_member(outer, values, "x") == declared("x", 2, 1)
  table.close()
  table.close()
  table.hoist(types, "x", 5)
  table.declare(values, "x", 6) catch _ {}
  table.close()

  table.open_block()
  table.declare(values, "later", 7)
  expect table.members(outer) == [declared("x", 2, 1), declared("x", 5, 1, types)]
  expect table.members(inner) == [declared("x", 3, 2)]
  for name in ["around", "local", "later"] { expect table.peek_member(inner, values, name) is none }
  expect table.peek(values, "x") is none
}

type Symbol = number(Int) | module(Module)

test "a handle can be compared, be a key, and be kept in a name's value" {
  var table = SymbolTable<Symbol>.new()
  geometry = table.open_module()
  shapes = table.open_module()
  table.declare(values, "sides", :number(4))
  table.close()
  table.declare(values, "shapes", :module(shapes))
  table.close()

  expect geometry != shapes and Set.of([geometry, shapes, geometry]).size == 2
  expect table.peek_member(geometry, values, "shapes")?.value is some(:module(found))
    and table.peek_member(found, values, "sides")?.value == :number(4)
}

test "a closed module keeps its members, and only the final report says which are unused" {
  var table = SymbolTable<Int>.new()
  table.declare(values, "pi", 1)
  g = table.open_module()
  table.declare(values, "area", 2)
  table.hoist(types, "area", 3)
  table.open_block()
  table.declare(values, "tmp", 4)
  expect table.close() == Report { unused: [declared("tmp", 4, 2)] }
  expect table.close() == Report {}

  expect table.resolve(values, "area") is none
  expect table.resolve_member(g, values, "area") == declared("area", 2, 1)
  expect table.peek_member(g, types, "area") == declared("area", 3, 1, types)
  for name in ["pi", "tmp"] { expect table.resolve_member(g, values, name) is none }
  expect table.members(g) == [declared("area", 2, 1), declared("area", 3, 1, types)]
  expect table.finish() == Report {
    unused: [declared("pi", 1, 0)],
    unused_members: [UnusedMember { module: g, member: declared("area", 3, 1, types) }],
  }
}

test "a use through the handle captures nothing, and doesn't stop a hoist" {
  var table = SymbolTable<Int>.new()
  m = table.open_module()
  table.declare(values, "x", 1)
  table.open_function()
  table.declare(values, "x", 2)
  expect table.resolve_member(m, values, "x") == declared("x", 1, 1)
  expect table.resolve_member(m, values, "y") is none
  expect table.close() == Report { unused: [declared("x", 2, 2)] }

  table.open_block()
  expect table.resolve_member(m, values, "x") == declared("x", 1, 1)
  expect table.hoist(values, "x", 3) succeeds
  table.close()
  table.declare(values, "y", 4)
  expect table.peek_member(m, values, "y") == declared("y", 4, 1)
  expect table.close() == Report {}
  expect unused_members(table.finish()) == [(m, "y")]
}

test "unused members are in order of opening, even if an inner module declared its own first" {
  var table = SymbolTable<Int>.new()
  outer = table.open_module()
  table.declare(values, "z", 1)
  inner = table.open_module()
  table.declare(values, "m", 2)
  table.close()
  table.declare(values, "a", 3)
  table.close()
  expect unused_members(table.finish()) == [(outer, "z"), (outer, "a"), (inner, "m")]
}
