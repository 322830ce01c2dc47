// Modules and imports, as a caller sees them. model.tests tries them in random orders.

import scopes {
  AlreadyResolved, Declaration, DeferredUse, Duplicate, Module, NoSuchMember, Report, SymbolTable,
  UnusedMember,
}
import ./helpers { closed_module, declared, meaning, settled, types, unused_members, values }

test "a module's members are its own declarations, whatever surrounds it or hides them" {
  var table = SymbolTable<Int>.new()
  table.declare(values, "around", 1)
  outer = table.open_module()
  table.declare(values, "x", 2)
  inner = table.open_module()
  table.declare(values, "x", 3)
  table.open_block()
  table.declare(values, "local", 4)
  expect table.peek_member(outer, values, "x") == declared("x", 2, 1)
  table.close()
  table.close()
  table.hoist(types, "x", 5)
  table.declare(values, "x", 6) catch _ {}
  table.close()

  table.open_block()
  table.declare(values, "later", 7)
  expect table.members(outer) == [declared("x", 2, 1), declared("x", 5, 1, types)]
  expect table.members(inner) == [declared("x", 3, 2)]
  for name in ["around", "local", "later"] { expect table.peek_member(inner, values, name) is none }
  expect table.peek(values, "x") is none
}

type Symbol = number(Int) | module(Module)

test "a handle can be compared, be a key, and be kept in a name's value" {
  var table = SymbolTable<Symbol>.new()
  geometry = table.open_module()
  shapes = table.open_module()
  table.declare(values, "sides", :number(4))
  table.close()
  table.declare(values, "shapes", :module(shapes))
  table.close()

  expect geometry != shapes and Set.of([geometry, shapes, geometry]).size == 2
  expect table.peek_member(geometry, values, "shapes")?.value is some(:module(found))
    and table.peek_member(found, values, "sides")?.value == :number(4)
}

test "a closed module keeps its members, and only the final report says which are unused" {
  var table = SymbolTable<Int>.new()
  table.declare(values, "pi", 1)
  g = table.open_module()
  table.declare(values, "area", 2)
  table.hoist(types, "area", 3)
  table.open_block()
  table.declare(values, "tmp", 4)
  expect table.close() == Report { unused: [declared("tmp", 4, 2)] }
  expect table.close() == Report {}

  expect table.resolve(values, "area") is none
  expect table.resolve_member(g, values, "area") == declared("area", 2, 1)
  expect table.peek_member(g, types, "area") == declared("area", 3, 1, types)
  for name in ["pi", "tmp"] { expect table.resolve_member(g, values, name) is none }
  expect table.members(g) == [declared("area", 2, 1), declared("area", 3, 1, types)]
  expect table.finish() == Report {
    unused: [declared("pi", 1, 0)],
    unused_members: [UnusedMember { module: g, member: declared("area", 3, 1, types) }],
  }
}

test "a use through the handle captures nothing, and doesn't stop a hoist" {
  var table = SymbolTable<Int>.new()
  m = table.open_module()
  table.declare(values, "x", 1)
  table.open_function()
  table.declare(values, "x", 2)
  expect table.resolve_member(m, values, "x") == declared("x", 1, 1)
  expect table.resolve_member(m, values, "y") is none
  expect table.close() == Report { unused: [declared("x", 2, 2)] }

  table.open_block()
  expect table.resolve_member(m, values, "x") == declared("x", 1, 1)
  expect table.hoist(values, "x", 3) succeeds
  table.close()
  table.declare(values, "y", 4)
  expect table.peek_member(m, values, "y") == declared("y", 4, 1)
  expect table.close() == Report {}
  expect unused_members(table.finish()) == [(m, "y")]
}

test "unused members are in order of opening, even if an inner module declared its own first" {
  var table = SymbolTable<Int>.new()
  outer = table.open_module()
  table.declare(values, "z", 1)
  inner = table.open_module()
  table.declare(values, "m", 2)
  table.close()
  table.declare(values, "a", 3)
  table.close()
  expect unused_members(table.finish()) == [(outer, "z"), (outer, "a"), (inner, "m")]
}

test "an import is an ordinary declaration of its scope, and a use of it uses the member" {
  var table = SymbolTable<Int>.new()
  m = closed_module(edit table, [("a", 1), ("b", 2)])
  table.declare(values, "c", 3)
  table.open_block()
  table.import_member(m, values, "a", new_name: "c")
  table.import_member(m, values, "b")
  expect table.import_member(m, values, "z", new_name: "c") fails NoSuchMember { name: "z", .. }
  table.import_member(m, values, "z") catch e { expect "{e}" == "the module has no member named z" }
  expect table.import_member(m, values, "b", new_name: "c") fails Duplicate {
    earlier: Declaration { name: "c", value: 1, depth: 1, .. },
  }

  table.open_function()
  expect table.resolve(values, "c") == meaning(1, 1, is_captured: true)
  expect table.close() == Report { captures: [declared("c", 1, 1)] }
  expect table.close() == Report { unused: [declared("b", 2, 1)], escaping: [declared("c", 1, 1)] }
  expect table.peek(values, "c")?.value == 3

  report = table.finish()
  expect report.unused == [declared("c", 3, 0)] and unused_members(report) == [(m, "b")]
}

test "an import answers only the uses that are deferred after it" {
  var table = SymbolTable<Int>.new()
  m = closed_module(edit table, [("f", 1)])
  table.open_block()
  table.defer(values, "f", site: 10)
  table.import_member(m, values, "f")
  table.defer(values, "f", site: 20)
  expect table.close() == Report { settled: [settled(20, 1, 1)] }
  expect table.finish()
    == Report { undeclared: [DeferredUse { namespace: values, name: "f", site: 10 }] }
}

test "a module's imports aren't its members, and nor are those of a module inside it" {
  var table = SymbolTable<Int>.new()
  p = closed_module(edit table, [("a", 1)])
  q = table.open_module()
  table.import_member(p, values, "a")
  table.defer(values, "g", site: 10)
  table.hoist(values, "g", 2)
  r = closed_module(edit table, [("deep", 3)])
  expect table.close() == Report { unused: [declared("a", 1, 1)], settled: [settled(10, 2, 1)] }

  expect table.members(q) == [declared("g", 2, 1)]
  for name in ["a", "deep"] { expect table.resolve_member(q, values, name) is none }
  expect table.peek_member(r, values, "deep") == declared("deep", 3, 2)
  expect unused_members(table.finish()) == [(p, "a"), (r, "deep")]
}

test "a use of an import in the outermost scope uses the member" {
  var table = SymbolTable<Int>.new()
  m = closed_module(edit table, [("resolved", 1), ("deferred", 2), ("idle", 3)])
  for member in table.members(m) { table.import_member(m, values, member.name) }
  _ = table.resolve(values, "resolved")
  table.defer(values, "deferred", site: 10)
  report = table.finish()
  expect report.unused == [declared("idle", 3, 0)] and unused_members(report) == [(m, "idle")]
}

test "importing all skips the names that the scope has, and is reported if it came to nothing" {
  var table = SymbolTable<Int>.new()
  p = closed_module(edit table, [("a", 1), ("b", 2)])
  q = closed_module(edit table, [("b", 3), ("c", 4)])
  table.open_block()
  expect table.import_all(p) == []
  expect table.import_all(q) == [declared("b", 2, 1)]
  expect table.declare(values, "a", 5) fails Duplicate {
    earlier: Declaration { name: "a", value: 1, .. },
  }

  expect table.resolve(values, "b")?.value == 2
  expect table.close() == Report { unused_imports: [q] }
  expect unused_members(table.finish()) == [(p, "a"), (q, "b"), (q, "c")]
}

test "importing all of an open module brings in its members so far" {
  var table = SymbolTable<Int>.new()
  m = table.open_module()
  table.declare(values, "a", 1)
  table.open_block()
  expect table.import_all(m) == []
  expect table.close() == Report { unused_imports: [m] }

  table.declare(values, "b", 2)
  table.open_block()
  expect table.import_all(m) == []
  expect table.resolve(values, "b") == meaning(2, 2)
  expect table.close() == Report {} and table.close() == Report {}
  expect unused_members(table.finish()) == [(m, "a")]
}

test "each call that imports all is judged alone, even if it brings in nothing" {
  var table = SymbolTable<Int>.new()
  empty = closed_module(edit table, [])
  m = table.open_module()
  table.declare(types, "a", 1)
  expect table.import_all(m) == [declared("a", 1, 1, types)]
  expect table.close() == Report { unused_imports: [m] }

  for module in [empty, m, m, empty] { _ = table.import_all(module) }
  table.open_function()
  table.defer(types, "a", site: 10)
  expect table.close().unused_imports == []
  report = table.finish()
  expect report.unused_imports == [empty, m, empty] and report.unused_members == []
  expect report.escaping == [declared("a", 1, 0, types)]
}

test "a hoisted import answers the uses that were deferred since its scope opened" {
  var table = SymbolTable<Int>.new()
  table.declare(values, "x", 1)
  m = closed_module(edit table, [("x", 2)])
  table.defer(values, "x", site: 10)
  table.open_block()
  table.open_function()
  table.defer(values, "x", site: 20)
  table.close()
  if each(false, true) {
    table.hoist_import(m, values, "x")
  } else {
    expect table.hoist_import_all(m) == []
  }

  expect table.close()
    == Report { escaping: [declared("x", 2, 1)], settled: [settled(20, 2, 1, is_captured: true)] }

  expect table.finish() == Report { settled: [settled(10, 1, 0)] }
}

test "an ordinary import leaves an earlier use to the outer name" {
  var table = SymbolTable<Int>.new()
  table.declare(values, "x", 1)
  m = closed_module(edit table, [("x", 2)])
  table.open_block()
  table.defer(values, "x", site: 10)
  table.import_member(m, values, "x")
  expect table.close() == Report { unused: [declared("x", 2, 1)] }
  expect table.finish() == Report {
    settled: [settled(10, 1, 0)],
    unused_members: [UnusedMember { module: m, member: declared("x", 2, 1) }],
  }
}

test "an import isn't hoisted over a use that has had its answer" {
  var table = SymbolTable<Int>.new()
  table.declare(values, "a", 1)
  m = closed_module(edit table, [("a", 2), ("b", 3), ("c", 4)])
  table.open_block()
  _ = table.resolve(values, "a")
  table.declare(values, "b", 5)
  table.defer(values, "c", site: 10)
  expect table.hoist_import(m, values, "a") fails AlreadyResolved {
    outer: Declaration { name: "a", value: 1, depth: 0, .. },
  }

  expect table.hoist_import(m, values, "b") fails Duplicate {
    earlier: Declaration { name: "b", value: 5, .. },
  }

  expect table.hoist_import(m, values, "z", new_name: "a") fails NoSuchMember { name: "z", .. }
  expect table.hoist_import_all(m) == [declared("a", 1, 0), declared("b", 5, 1)]
  expect table.peek(values, "a")?.value == 1
  expect table.close() == Report { unused: [declared("b", 5, 1)], settled: [settled(10, 4, 1)] }

  report = table.finish()
  expect report.unused == [] and unused_members(report) == [(m, "a"), (m, "b")]
}

test "a hoisted import covers its new name, and only that name can stop it" {
  var table = SymbolTable<Int>.new()
  for name in ["a", "b"] { table.declare(values, name, 1) }
  m = closed_module(edit table, [("a", 2), ("c", 3)])
  table.open_block()
  _ = table.resolve(values, "a")
  table.defer(values, "b", site: 10)
  expect table.hoist_import(m, values, "c", new_name: "a") fails AlreadyResolved { .. }
  expect table.hoist_import(m, values, "a", new_name: "b") succeeds
  expect table.close() == Report { settled: [settled(10, 2, 1)] }
  expect unused_members(table.finish()) == [(m, "c")]
}

test "a module can hoist imports of its own members, which don't become members" {
  var table = SymbolTable<Int>.new()
  m = table.open_module()
  table.declare(values, "a", 1)
  table.defer(values, "b", site: 10)
  expect table.hoist_import(m, values, "a", new_name: "b") succeeds
  expect table.hoist_import_all(m) == [declared("a", 1, 1)]
  expect table.close() == Report { settled: [settled(10, 1, 1)], unused_imports: [m] }
  expect table.members(m) == [declared("a", 1, 1)]
  expect table.finish() == Report {}
}

test "a resolve that found nothing neither stops a hoisted import nor uses it" {
  var table = SymbolTable<Int>.new()
  m = closed_module(edit table, [("f", 1)])
  table.open_block()
  expect table.resolve(values, "f") is none
  expect table.hoist_import(m, values, "f") succeeds
  expect table.close() == Report { unused: [declared("f", 1, 1)] }
  expect table.finish()
    == Report { unused_members: [UnusedMember { module: m, member: declared("f", 1, 1) }] }
}
