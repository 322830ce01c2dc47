// Changing a name's value, as a caller sees it. model.tests tries changes in random orders.

import scopes { AlreadyResolved, Declaration, Duplicate, Report, SymbolTable, UnusedMember }
import ./helpers { closed_module, declared, meaning, settled, types, values }

test "a change returns the old meaning, and touches no other name or namespace" {
  var table = SymbolTable<Int>.new()
  table.declare(values, "x", 1)
  table.declare(types, "x", 2)
  expect table.change(values, "x", 3) == meaning(1, 0)
  expect table.peek(values, "x")?.value == 3 and table.peek(types, "x")?.value == 2
  expect table.change(values, "x", 4)?.value == 3
  expect table.change(values, "y", 5) is none and table.peek(values, "y") is none
  expect table.declare(values, "x", 6) fails Duplicate {
    earlier: Declaration { name: "x", value: 4, depth: 0, .. },
  }

  expect table.finish() == Report { unused: [declared("x", 4, 0), declared("x", 2, 0, types)] }
}

test "a change leaves alone the name that's hidden" {
  var table = SymbolTable<Int>.new()
  table.declare(values, "x", 1)
  table.open_block()
  table.declare(values, "x", 2)
  expect table.change(values, "x", 3) == meaning(2, 1)
  table.open_function()
  expect table.resolve(values, "x") == meaning(3, 1, is_captured: true)
  expect table.close() == Report { captures: [declared("x", 3, 1)] }
  expect table.close() == Report { escaping: [declared("x", 3, 1)] }
  expect table.peek(values, "x")?.value == 1
  expect table.finish() == Report { unused: [declared("x", 1, 0)] }
}

test "a deferred use gets the value that its declaration has when it's settled" {
  var table = SymbolTable<Int>.new()
  table.open_block()
  table.defer(values, "f", site: 10)
  table.hoist(values, "f", 1)
  expect table.resolve(values, "f")?.value == 1
  expect table.change(values, "f", 2) == meaning(1, 1)
  table.defer(values, "f", site: 20)
  expect table.close() == Report { settled: [10, 20].map(site => settled(site, 2, 1)) }
}

test "a member's change is seen inside its module and by later imports, but not by earlier ones" {
  var table = SymbolTable<Int>.new()
  m = table.open_module()
  table.declare(values, "a", 1)
  table.import_member(m, values, "a", new_name: "b")
  expect table.change(values, "a", 2) == meaning(1, 1)
  expect table.peek_member(m, values, "a")?.value == 2 and table.peek(values, "b")?.value == 1
  expect table.close() == Report { unused: [declared("b", 1, 1)] }

  expect table.change(values, "a", 3) is none
  expect table.members(m) == [declared("a", 2, 1)]
  table.import_member(m, values, "a")
  expect table.peek(values, "a") == meaning(2, 0)
  expect table.finish() == Report {
    unused: [declared("a", 2, 0)],
    unused_members: [UnusedMember { module: m, member: declared("a", 2, 1) }],
  }
}

test "changing an import changes only that import, and doesn't use it" {
  var table = SymbolTable<Int>.new()
  m = table.open_module()
  table.declare(values, "a", 1)
  table.close()
  table.open_block()
  expect table.import_all(m) == []
  expect table.change(values, "a", 2) == meaning(1, 1)
  expect table.peek(values, "a")?.value == 2 and table.peek_member(m, values, "a")?.value == 1
  expect table.close() == Report { unused_imports: [m] }
  expect table.finish()
    == Report { unused_members: [UnusedMember { module: m, member: declared("a", 1, 1) }] }
}

test "a change to an outer name ends with the inner scope, and is no use of the name" {
  var table = SymbolTable<Int>.new()
  table.declare(values, "x", 1)
  table.open_function()
  expect table.change(values, "x", 2) == meaning(1, 0, is_captured: true)
  expect table.hoist(values, "x", 3) succeeds
  expect table.close() == Report { unused: [declared("x", 3, 1)] }
  expect table.finish() == Report { unused: [declared("x", 1, 0)] }
}

test "a change doesn't undo a use, whose refusal and reports have the value of their moment" {
  var table = SymbolTable<Int>.new()
  table.declare(values, "x", 1)
  table.open_function()
  _ = table.resolve(values, "x")
  _ = table.change(values, "x", 2)
  expect table.hoist(values, "x", 3) fails AlreadyResolved { outer: Declaration { value: 2, .. } }
  report = table.close()
  _ = table.change(values, "x", 4)
  expect report == Report { captures: [declared("x", 2, 0)] }
  expect table.finish() == Report { escaping: [declared("x", 4, 0)] }
}

test "a member can be changed from a module inside its own, unless an import hides it" {
  var table = SymbolTable<Int>.new()
  outer = table.open_module()
  table.declare(values, "a", 1)
  table.open_function()
  inner = table.open_module()
  expect table.change(values, "a", 2) == meaning(1, 1, is_captured: true)
  table.import_member(outer, values, "a")
  expect table.change(values, "a", 3) == meaning(2, 3)
  expect table.members(outer) == [declared("a", 2, 1)] and table.members(inner) == []
}

test "each scope that closes brings back the value from when it opened, after its own report" {
  var table = SymbolTable<Int>.new()
  table.declare(values, "x", 1)
  table.open_block()
  _ = table.change(values, "x", 2)
  table.open_function()
  expect table.change(values, "x", 3)?.value == 2 and table.change(values, "x", 4)?.value == 3
  expect table.resolve(values, "x") == meaning(4, 0, is_captured: true)
  expect table.close() == Report { captures: [declared("x", 4, 0)] }
  expect table.peek(values, "x")?.value == 2
  table.close()
  expect table.peek(values, "x")?.value == 1

  _ = table.change(values, "x", 5)
  _ = table.open_module()
  _ = table.change(values, "x", 6)
  table.close()
  expect table.peek(values, "x")?.value == 5
  expect table.finish() == Report { escaping: [declared("x", 5, 0)] }
}

test "a value comes back for a deferred use, and even if the scope went on to hide the name" {
  var table = SymbolTable<Int>.new()
  table.declare(values, "x", 1)
  table.open_block()
  _ = table.change(values, "x", 2)
  table.defer(values, "x", site: 10)
  table.close()

  table.open_block()
  _ = table.change(values, "x", 3)
  expect table.hoist(values, "x", 4) succeeds
  expect table.change(values, "x", 5) == meaning(4, 1)
  expect table.close() == Report { unused: [declared("x", 5, 1)] }
  expect table.peek(values, "x")?.value == 1
  expect table.finish() == Report { settled: [settled(10, 1, 0)] }
}

test "an open module's member follows its name's value both ways" {
  var table = SymbolTable<Int>.new()
  m = table.open_module()
  table.declare(values, "a", 1)
  table.open_block()
  _ = table.change(values, "a", 2)
  expect table.peek_member(m, values, "a")?.value == 2
  table.import_member(m, values, "a", new_name: "b")
  expect table.close() == Report { unused: [declared("b", 2, 2)] }
  expect table.peek_member(m, values, "a")?.value == 1 and table.members(m) == [declared("a", 1, 1)]

  _ = table.change(values, "a", 3)
  table.close()
  expect table.peek_member(m, values, "a")?.value == 3
  expect table.finish()
    == Report { unused_members: [UnusedMember { module: m, member: declared("a", 3, 1) }] }
}

test "a name's value can be changed to none and back" {
  var table = SymbolTable<Int?>.new()
  table.declare(values, "x", 1)
  expect table.change(values, "x", none) is some(first) and first.value == 1
  expect table.change(values, "x", 2) is some(second) and second.value is none
  expect table.peek(values, "x") is some(found) and found.value == 2
}

test "a value of none comes back when a scope closes" {
  var table = SymbolTable<Int?>.new()
  table.declare(values, "x", none)
  table.open_block()
  _ = table.change(values, "x", 1)
  table.close()
  expect table.peek(values, "x") is some(found) and found.value is none
}

test "a hoisted import hides a name that its scope has changed, and each keeps its own value" {
  var table = SymbolTable<Int>.new()
  table.declare(values, "x", 1)
  m = closed_module(edit table, [("x", 2)])
  table.open_block()
  _ = table.change(values, "x", 3)
  table.defer(values, "x", site: 10)
  expect table.hoist_import(m, values, "x") succeeds
  expect table.change(values, "x", 4) == meaning(2, 1)
  expect table.close() == Report { settled: [settled(10, 4, 1)] }
  expect table.peek(values, "x")?.value == 1 and table.peek_member(m, values, "x")?.value == 2
  expect table.finish() == Report { unused: [declared("x", 1, 0)] }
}

test "a change to an outer scope's import ends with the inner scope, and leaves the member alone" {
  var table = SymbolTable<Int>.new()
  m = closed_module(edit table, [("a", 1)])
  expect table.import_all(m) == []
  table.open_block()
  expect table.change(values, "a", 2) == meaning(1, 0)
  expect table.peek(values, "a")?.value == 2 and table.peek_member(m, values, "a")?.value == 1
  expect table.close() == Report {}
  expect table.peek(values, "a")?.value == 1
  expect table.finish() == Report {
    unused_imports: [m],
    unused_members: [UnusedMember { module: m, member: declared("a", 1, 1) }],
  }
}

test "a copy of a table brings back its values without disturbing the original's" {
  var table = SymbolTable<Int>.new()
  m = table.open_module()
  table.declare(values, "x", 1)
  table.open_block()
  _ = table.change(values, "x", 2)

  var other = copy table
  other.close()
  expect other.peek(values, "x")?.value == 1 and other.peek_member(m, values, "x")?.value == 1
  expect table.peek(values, "x")?.value == 2 and table.peek_member(m, values, "x")?.value == 2
  table.close()
  expect table.peek(values, "x")?.value == 1 and table.peek_member(m, values, "x")?.value == 1
}
