// Runs the table on a million names, and a million scopes deep. If a lookup paid for its depth,
// or a closing scope for the names or uses around it, this would take hours instead of seconds.

import scopes { Module, Namespace, SymbolTable }

const values = Namespace(0)
const million = 1_000_000

fn check(holds: Bool, what: Str) {
  if not holds {
    Log.line("wrong: {what}")
    panic("a check failed")
  }
}

fn deep_functions() {
  var table = SymbolTable<Int>.new()
  table.declare(values, "global", -1)
  table.declare(values, "x", 0)
  for depth in 1..=million {
    table.open_function()
    check(table.resolve(values, "global")?.value == -1, "the outermost name is found")
    check(table.resolve(values, "x")?.value == depth - 1, "the innermost x is found")
    table.declare(values, "x", depth)
    table.defer(values, "later", site: depth)
  }

  for depth in reverse 1..=million {
    report = table.close()
    check(report.captures.map(each => each.value) == [-1, depth - 1], "a function's captures")
    check(report.deferred_captures.map(use => use.site) == [depth], "its deferred captures")
    check(table.peek(values, "x")?.value == depth - 1, "x is restored")
  }

  table.hoist(values, "later", -2)
  check(table.finish().settled.size == million, "every deferred use is settled")
}

fn many_names() {
  var table = SymbolTable<Int>.new()
  for n in 0..million {
    table.declare(values, "name{n}", n)
    table.defer(values, "missing", site: n)
  }

  for n in 0..million {
    table.open_block()
    table.hoist(values, "missing", 0)
    table.declare(values, "name{n}", -1)
    table.defer(values, "name{n}", site: n)
    report = table.close()
    check(report.unused.size == 1 and report.settled.size == 1, "a small scope's report")
    if n % 2 == 0 {
      check(table.resolve(values, "name{n}")?.value == n, "a name is restored")
    }
  }

  report = table.finish()
  check(report.unused.size == million / 2, "half of the names are unused")
  check(
    report.unused.all(each => each.value % 2 == 1 and each.name == "name{each.value}"),
    "which half",
  )
  check(report.undeclared.size == million, "every use of the missing name is reported")
}

// A large scope fetches its names' uses ahead of time, and has to stop at those from before it. If
// it didn't, it would take hundreds of times as long here.
fn large_scopes() {
  check(time_to_close(10 * million) < time_to_close(0) * 20, "earlier uses cost a scope nothing")
}

// Returns the best of many times, so that a busy machine doesn't matter.
fn time_to_close(earlier_use_count: Int) -> Duration {
  var table = SymbolTable<Int>.new(), best = 1h
  for n in 0..earlier_use_count { table.defer(values, "f0", site: n) }
  for _ in 0..100 {
    table.open_block()
    for n in 0..200 { table.hoist(values, "f{n}", n) }
    for n in 0..20_000 { table.defer(values, "f0", site: n) }
    start = Clock.monotonic()
    check(table.close().settled.size == 20_000, "a large scope settles only its own uses")
    best = min(best, Clock.monotonic() - start)
  }

  best
}

// The table forgets these as it fills. If it did that too often, each time would cost all it holds.
fn passing_names() {
  var table = SymbolTable<Int>.new()
  kept_count = 131_070  // This leaves room for one more.
  for n in 0..kept_count { table.declare(values, "kept{n}", n) }
  for n in 0..million {
    name = if n % 2 == 0 { "t{n}" } else { "a_long_temporary_{n}" }
    table.open_block()
    table.declare(values, name, n)
    check(table.close().unused.map(each => each.name) == [name], "a passing name is reported")
    check(table.peek(values, name) is none, "and is then gone")
  }

  check(table.finish().unused.all(each => each.name == "kept{each.value}"), "the others are kept")
}

// Every module has the same names, and all are open at once. So the members of each are far apart.
fn nested_modules() {
  var table = SymbolTable<Int>.new(), modules = List<Module>()
  for n in 0..million {
    modules.push(table.open_module())
    table.declare(values, "first", n)
  }

  for n in reverse 0..million {
    check(table.resolve_member(modules[0], values, "first")?.value == 0, "a hidden member is found")
    table.declare(values, "last", -n)
    check(table.close().unused.is_empty(), "a module reports no member")
  }

  for n, module in modules {
    check(table.members(module).map(each => each.value) == [n, -n], "a module's members")
    check(table.peek_member(module, values, "last")?.value == -n, "one member among its namesakes")
    table.open_block()
    table.import_member(module, values, "first")
    check(table.import_all(module).map(each => each.value) == [n], "the imported name is skipped")
    check(table.resolve(values, "last")?.value == -n, "the other name is imported")
    check(table.close().unused.map(each => each.value) == [n], "the first import is unused")
  }

  unused = table.finish().unused_members
  check(unused.size == million - 1, "the first member of every module but one is unused")
  for n, each in unused {
    check(each.module == modules[n + 1] and each.member.value == n + 1, "they're in order")
  }
}

// Neither one member nor a small scope pays for a large module, or for the imports around it.
fn large_module() {
  var table = SymbolTable<Int>.new()
  empty = table.open_module()
  table.close()
  module = table.open_module()
  for n in 0..million { table.declare(values, "name{n}", n) }
  table.close()
  check(table.import_all(module).is_empty(), "a million names are imported")
  for n in 0..million {
    _ = table.import_all(empty)
    table.open_block()
    table.import_member(module, values, "name{n}", new_name: "alias")
    if n % 2 == 0 {
      check(table.resolve(values, "alias")?.value == n, "an import has its value")
    }

    check(table.close().unused.size == n % 2, "a small scope's report")
  }

  report = table.finish()
  check(report.unused.is_empty() and report.unused_imports.size == million + 1, "unused imports")
  check(report.unused_members.size == million / 2, "half of the members are unused")
  check(report.unused_members.all(each => each.member.value % 2 == 1), "which half")
}

// A hoisted import doesn't pay for the uses that were deferred in its scope, or before it.
fn hoisted_imports() {
  var table = SymbolTable<Int>.new()
  module = table.open_module()
  for n in 0..million { table.declare(values, "name{n}", n) }
  table.close()
  for n in 0..million { table.defer(values, "name{n}", site: -1) }

  for is_one_at_a_time in [false, true] {
    table.open_function()
    for n in 0..million { table.defer(values, "name{n}", site: n) }
    if is_one_at_a_time {
      for n in 0..million { table.hoist_import(module, values, "name{n}") }
    } else {
      check(table.hoist_import_all(module).is_empty(), "a million imports are hoisted")
    }

    settled = table.close().settled
    check(settled.size == million, "they settle the uses in their scope")
    check(settled.all(use => use.site == use.meaning.value), "each with its own member")
  }

  report = table.finish()
  check(report.undeclared.size == million, "they settle no use from before it")
  check(report.unused_members.is_empty(), "every member is used")
}

// A change doesn't search for its name's module or member, among those inside it or around it.
fn deep_changes() {
  var table = SymbolTable<Int>.new(), modules = List<Module>()
  for n in 0..million {
    modules.push(table.open_module())
    table.declare(values, "name{n}", n)
  }

  for n in 0..million {
    check(table.change(values, "name{n}", -n)?.value == n, "a change returns the old value")
  }

  for n, module in modules {
    check(table.members(module).map(each => each.value) == [-n], "a member follows its change")
  }

  // A scope doesn't pay for the changes of the scopes around it.
  for n in 0..million {
    table.open_block()
    check(table.change(values, "name{n}", 0)?.value == -n, "an outer scope's change holds")
    table.close()
    check(table.peek(values, "name{n}")?.value == -n, "and comes back")
  }

  for _ in modules { table.close() }
  for n, module in modules {
    expected = if n == million - 1 { -n } else { n }
    check(table.members(module).map(each => each.value) == [expected], "only its own change lasts")
  }

  check(table.finish().unused_members.size == million, "no change was a use")
}

// A module doesn't pay for the blocks around it, however often one opens there.
fn modules_in_deep_blocks() {
  var table = SymbolTable<Int>.new()
  table.declare(values, "count", 0)
  for _ in 0..million { table.open_block() }
  for n in 0..million {
    _ = table.open_module()
    check(table.change(values, "count", n + 1)?.value == 0, "a change ends with its scope")
    table.close()
  }
}

// Every scope changes the same name, and doesn't search the values that the others have saved.
fn nested_changes() {
  var table = SymbolTable<Int>.new()
  table.declare(values, "x", 0)
  for depth in 1..=million {
    table.open_block()
    for value in [-depth, depth] { _ = table.change(values, "x", value) }
  }

  for depth in reverse 0..million {
    table.close()
    check(table.peek(values, "x")?.value == depth, "each scope has its own value back")
  }
}

fn main() {
  start = Clock.monotonic()
  deep_functions()
  many_names()
  large_scopes()
  passing_names()
  nested_modules()
  large_module()
  hoisted_imports()
  deep_changes()
  modules_in_deep_blocks()
  nested_changes()
  Console.print("passed in {Clock.monotonic() - start}")
}
