import sim
import tasks
import ./name_key { Hasher }
import ./tests/helpers { closed_module, declared, settled, types, unused_members, values }

test "an inner declaration hides an outer one until its scope closes" {
  var table = SymbolTable<Text>.new()
  table.declare(values, "x", "outer")
  table.open_block()
  expect table.resolve(values, "x")?.value == "outer"
  table.declare(values, "x", "inner")
  table.declare(values, "y", "inner")
  expect table.resolve(values, "x")?.value == "inner"
  table.close()
  expect table.resolve(values, "x")?.value == "outer" and table.resolve(values, "y") is none
}

test "a second declaration in one scope is refused, and identifies the first" {
  var table = SymbolTable<Int>.new()
  table.declare(values, "x", 1)
  table.open_block()
  table.declare(values, "x", 2)
  expect table.declare(values, "x", 3) fails Duplicate {
    earlier: Declaration { name: "x", value: 2, depth: 1, .. },
  }

  expect table.resolve(values, "x")?.value == 2
}

test "namespaces don't hide or clash with each other" {
  var table = SymbolTable<Int>.new()
  table.declare(values, "list", 1)
  expect table.resolve(types, "list") is none
  table.declare(types, "list", 2)
  expect table.resolve(values, "list")?.value == 1 and table.resolve(types, "list")?.value == 2
}

test "the table's growth in an inner scope doesn't disturb the outer one" {
  var table = SymbolTable<Int>.new()
  for n in 0..20 { table.declare(values, "name{n}", n) }
  table.open_block()
  for n in 10..2000 { table.declare(values, "name{n}", -n) }
  table.close()
  for n in 0..2000 {
    expect table.resolve(values, "name{n}")?.value == if n < 20 { n } else { none }
  }
}

fn names_of(declarations: [Declaration<Int>]) -> List<Text> { declarations.map(each => each.name) }

test "a scope reports its own unused names, in order" {
  var table = SymbolTable<Int>.new()
  table.declare(values, "hidden", 1)
  table.open_block()
  for name in ["z", "hidden", "a", "peeked"] { table.declare(values, name, 2) }
  expect table.resolve(values, "hidden")?.value == 2 and table.peek(values, "peeked")?.value == 2
  expect names_of(table.close().unused) == ["z", "a", "peeked"]
  expect names_of(table.finish().unused) == ["hidden"]
}

test "only a use across a function boundary is a capture" {
  var table = SymbolTable<Int>.new()
  table.declare(values, "near", 1)
  table.declare(values, "far", 2)
  table.open_block()
  expect table.resolve(values, "near") == Meaning { value: 1, depth: 0, is_captured: false }
  table.open_function()
  table.declare(values, "parameter", 3)
  table.open_block()
  expect table.resolve(values, "far") == Meaning { value: 2, depth: 0, is_captured: true }
  expect table.resolve(values, "parameter") == Meaning { value: 3, depth: 2, is_captured: false }
  expect table.close().captures == []
  expect names_of(table.close().captures) == ["far"]
  expect table.close().captures == []
  expect names_of(table.finish().escaping) == ["far"]
}

test "a function captures what the functions inside it need, once each" {
  var table = SymbolTable<Int>.new()
  for name in ["a", "b"] { table.declare(values, name, 0) }
  table.open_function()
  table.declare(values, "local", 0)
  _ = table.resolve(values, "b")
  for _ in 0..2 {
    table.open_function()
    for name in ["a", "local", "b", "a"] { _ = table.resolve(values, name) }
    expect names_of(table.close().captures) == ["a", "local", "b"]
  }

  report = table.close()
  expect names_of(report.captures) == ["b", "a"] and names_of(report.escaping) == ["local"]
}

// Returns each settled use's site, and the value that it refers to.
fn answers_of(report: Report<Int>) -> List<(Int, Int)> {
  report.settled.map(each => (each.site, each.meaning.value))
}

test "functions can call each other before they're declared" {
  var table = SymbolTable<Int>.new()
  for n, (name, callee) in [("even", "odd"), ("odd", "even")] {
    table.hoist(values, name, n)
    table.open_function()
    table.defer(values, callee, site: 10 + n)
    table.close()
  }

  report = table.finish()
  expect answers_of(report) == [(11, 0), (10, 1)] and report.unused == []
  expect names_of(report.escaping) == ["even", "odd"] and report.undeclared == []
}

test "a hoisted name takes its scope's earlier uses from an outer one" {
  var table = SymbolTable<Int>.new()
  table.declare(values, "f", 1)
  table.defer(values, "f", site: 10)
  table.open_block()
  table.defer(values, "f", site: 11)
  table.hoist(values, "f", 2)
  table.defer(values, "f", site: 12)
  expect answers_of(table.close()) == [(11, 2), (12, 2)]
  expect answers_of(table.finish()) == [(10, 1)]
}

test "neither a later plain declaration nor a later scope answers a use" {
  var table = SymbolTable<Int>.new()
  table.defer(values, "f", site: 10)
  table.open_block()
  table.hoist(values, "f", 1)
  expect names_of(table.close().unused) == ["f"]
  table.declare(values, "f", 2)
  report = table.finish()
  expect report.undeclared == [DeferredUse { namespace: values, name: "f", site: 10 }]
  expect names_of(report.unused) == ["f"]
}

test "uses that share a site each get an answer" {
  site = each(Int.min_value(), 0, Int.max_value())
  var table = SymbolTable<Int>.new()
  table.open_function()
  for name in ["f", "f", "missing", "missing"] { table.defer(values, name, site) }
  expect table.close().deferred_captures.map(use => use.site) == [site, site]
  table.hoist(values, "f", 1)
  report = table.finish()
  expect answers_of(report) == [(site, 1), (site, 1)]
  expect report.undeclared.map(use => use.site) == [site, site]
}

test "a name can't be hoisted over a use that has had its answer" {
  var table = SymbolTable<Int>.new()
  table.declare(values, "f", 1)
  table.open_block()
  _ = table.resolve(values, "f")
  expect table.hoist(values, "f", 2) fails AlreadyResolved { outer: Declaration { value: 1, .. } }
  table.hoist(values, "f", 2) catch e {
    expect "{e}" == "f has already been used in this scope with its outer meaning"
  }

  expect table.resolve(values, "f")?.value == 1
  table.open_block()
  expect table.hoist(values, "f", 3) succeeds
  expect table.hoist(values, "f", 4) fails Duplicate { earlier: Declaration { value: 3, .. } }
}

test "a function reports the outer names that it's still waiting for, once each" {
  var table = SymbolTable<Int>.new()
  table.open_function()
  table.open_function()
  for site, name in ["far", "near", "own", "far"] { table.defer(values, name, site) }
  table.hoist(values, "own", 1)
  expect table.close().deferred_captures.map(use => use.site) == [0, 1]
  table.hoist(values, "near", 2)
  table.defer(values, "far", site: 4)
  expect table.close().deferred_captures
    == [DeferredUse { namespace: values, name: "far", site: 0 }]
  table.hoist(values, "far", 3)
  expect answers_of(table.finish()) == [(0, 3), (3, 3), (4, 3)]
}

test "a name that's both deferred and resolved is in both lists of captures, and escapes once" {
  var table = SymbolTable<Int>.new()
  table.declare(values, "x", 1)
  table.open_function()
  table.defer(values, "x", site: 10)
  _ = table.resolve(values, "x")
  expect table.close() == Report {
    captures: [declared("x", 1, 0)],
    deferred_captures: [DeferredUse { namespace: values, name: "x", site: 10 }],
  }

  expect table.finish()
    == Report { settled: [settled(10, 1, 0, is_captured: true)], escaping: [declared("x", 1, 0)] }
}

test "a large scope settles its many uses in order, and leaves those that came too early" {
  var table = SymbolTable<Int>.new()
  (name_count, use_count) = (300, uses_in_cache + 300)
  for site in 0..use_count { table.defer(values, "f{site % name_count}", site) }
  table.declare(values, "f0", 0)
  for n in 1..name_count { table.hoist(values, "f{n}", n) }

  var expected = List<(Int, Int)>()
  for n in 1..name_count {
    for site in n..use_count by name_count { expected.push((site, n)) }
  }

  report = table.finish()
  expect answers_of(report) == expected and names_of(report.unused) == ["f0"]
  expect report.undeclared.size == use_count - expected.size
}

test "a name can mean none, and still be declared" {
  var table = SymbolTable<Int?>.new()
  table.declare(values, "x", none)
  table.open_block()
  table.declare(values, "x", 1)
  table.close()
  expect table.resolve(values, "x") is some(found) and found.value is none
  expect table.declare(values, "x", 2) fails Duplicate { .. }
}

// The sizes of the lists that grow as scopes open and declare, and so have to shrink as they close.
fn SymbolTable.list_sizes(self) -> List<Size> {
  [@stack.size, @hidden.size, @scopes.size, @outer_functions.size, @captures.size, @saved.all.size]
}

test "closing a scope gives back all the room that it took" {
  name_count = each(1, batch_size + 1)
  var table = SymbolTable<Int>.new()
  for n in 0..name_count { table.declare(values, "outer{n}", n) }
  expect table.hidden.size == 1  // They hide nothing, so they share one blank binding.
  if each(false, true) { table.open_function() }
  for n in 0..name_count { _ = table.resolve(values, "outer{n}") }

  sizes = table.list_sizes()
  for round in 0..40 {
    if round % 2 == 0 { table.open_function() } else { table.open_block() }
    for n in 0..name_count {
      _ = table.resolve(values, "outer{n}")
      _ = table.change(values, "outer{n}", round)
      table.declare(values, "outer{n}", n)
      table.defer(values, "inner{round}_{n}", site: n)
      table.hoist(values, "inner{round}_{n}", n)
    }

    table.close()
    expect table.list_sizes() == sizes
  }

  // It has seen 41 names for each outer one, but never more than two at once.
  expect table.names.size() <= 16 * name_count
}

test "the imports of a closed scope take no room" {
  var table = SymbolTable<Int>.new()
  module = table.open_module()
  for n in 0..10 { table.declare(values, "member{n}", n) }
  if each(false, true) { table.close() }
  _ = table.resolve_member(module, values, "member0")

  before = (table.list_sizes(), table.modules)
  for round in 0..200 {
    if round % 2 == 0 { table.open_function() } else { table.open_block() }
    table.import_member(module, values, "member1", new_name: "alias{round}")
    for _ in 0..2 { _ = table.import_all(module) }
    _ = table.resolve(values, "member0")
    table.close()
    expect (table.list_sizes(), table.modules) == before
  }

  expect table.names.size() <= 128
}

test "using a name again, or being refused, takes no more room" {
  var table = SymbolTable<Int>.new()
  table.declare(values, "outer", 1)
  table.open_function()
  table.declare(values, "inner", 2)
  _ = table.resolve(values, "outer")

  sizes = (table.list_sizes(), table.names.size())
  for name in ["outer", "inner", "missing"] { _ = table.resolve(values, name) }
  expect table.declare(values, "inner", 3) fails Duplicate { .. }
  expect table.hoist(values, "outer", 3) fails AlreadyResolved { .. }
  expect (table.list_sizes(), table.names.size()) == sizes
}

test "a change takes no room, unless it's a scope's first of an outer name" {
  var table = SymbolTable<Int>.new()
  _ = table.open_module()
  table.declare(values, "x", 1)
  table.open_block()
  table.declare(values, "closed", 2)
  table.close()
  table.open_function()
  table.defer(values, "waiting", site: 10)
  table.declare(values, "own", 2)
  _ = table.change(values, "x", 1)
  expect table.saved.all.size == 1

  before = (table.list_sizes(), table.names.size(), table.modules)
  for name in ["missing", "closed", "waiting"] { expect table.change(values, name, 3) is none }
  expect (table.list_sizes(), table.names.size(), table.modules) == before
  for value in reverse 1..100 {
    for name in ["x", "own"] { _ = table.change(values, name, value) }

    // An inner scope saves the name too, which mustn't make this one save it again.
    table.open_block()
    _ = table.change(values, "x", 0)
    table.close()
  }

  expect (table.list_sizes(), table.names.size(), table.modules) == before
}

test "a table hashes with the whole of its seed, even after it has grown" (seed: u64) {
  var table = SymbolTable<Int>.new(seed)
  for n in 0..20 { table.declare(values, "name{n}", n) }
  expect table.names.hasher == Hasher.new(seed)
  _ = table.open_module()
  expect table.known_modules().hasher == Hasher.new(seed)
}

test "closing the outermost scope, or finishing inside another, panics" {
  sim.allow_panics(1)
  (is_nested, should_finish) = (each(false, true), each(false, true))
  did_return = tasks.isolated(() => {
    var table = SymbolTable<Int>.new()
    if is_nested { table.open_block() }
    _ = if should_finish { table.finish() } else { table.close() }
    true
  }) catch _ {
    false
  }

  expect did_return == (is_nested != should_finish)
}

test "finishing a table that's used again reports on a copy of it, as of that moment" {
  var table = SymbolTable<Int>.new()
  m = closed_module(edit table, [("x", 1)])
  first = table.finish()
  expect table.resolve_member(m, values, "x") == declared("x", 1, 1)
  expect unused_members(first) == [(m, "x")] and table.finish() == Report {}
}

test "a use that one finish calls undeclared can be settled by the next" {
  var table = SymbolTable<Int>.new()
  table.defer(values, "f", site: 10)
  expect table.finish()
    == Report { undeclared: [DeferredUse { namespace: values, name: "f", site: 10 }] }
  table.hoist(values, "f", 1)
  expect table.finish() == Report { settled: [settled(10, 1, 0)] }
}
