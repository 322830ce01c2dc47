// Times the table on a made-up program, beside the usual stack of Maps, and then times lookups at
// several depths and sizes. Each line ends with a checksum, so that no work can be left out.

import random
import scopes { Module, Namespace, SymbolTable }

const values = Namespace(0)

const local_names = [
  "i", "n", "key", "node", "count", "result", "is_done", "left_child", "remaining_capacity",
]

type Step = open_block | open_function | close | declare(Str) | resolve(Str)

// Each global is a function with three nested blocks. Four uses in five are of a local name.
fn made_up_program(globals: [Text]) -> List<Step> {
  var rng = random.new(1), steps = List<Step>()
  for name in globals { steps.push(:declare(name)) }
  for _ in globals {
    for level in 0..4 {
      steps.push(if level == 0 { :open_function } else { :open_block })
      for name in local_names[level * 2..level * 2 + 3] { steps.push(:declare(name)) }
      for _ in 0..20 {
        is_local = rng.chance(0.8)
        steps.push(
          :resolve(
            if is_local {
              local_names[rng.below(level * 2 + 3)]
            } else {
              globals[rng.below(globals.size)]
            }
          )
        )
      }
    }

    for _ in 0..4 { steps.push(:close) }
  }

  steps
}

fn run_table(steps: [Step]) -> Int {
  var table = SymbolTable<Int>.new(), sum = 0
  for at, step in steps {
    match step {
      :open_block => table.open_block()
      :open_function => table.open_function()
      :close => sum += table.close().unused.size
      :declare(name) => table.declare(values, name, at)
      :resolve(name) => sum += table.resolve(values, name)?.value else panic("it's declared")
    }
  }

  sum
}

data Local { value: Int, is_used: Bool = false }

// This does less than the table, since it has no namespaces or captures and only counts unused
// names.
fn run_maps(steps: [Step]) -> Int {
  var maps = [Map<Text, Local>()].list(), sum = 0
  for at, step in steps {
    match step {
      :open_block | :open_function => maps.push(Map())
      :close => sum += maps.remove(maps.size - 1).count((_, local) => not local.is_used)
      :declare(name) => maps[maps.size - 1].put(name, Local { value: at })
      :resolve(name) => for level in reverse 0..maps.size {
        edit local = maps[level].get(name) else continue
        local.is_used = true
        sum += local.value
        break
      }
    }
  }

  sum
}

fn global_names(count: Size) -> List<Text> { List.filled_by(count, n => "global_{n}") }

// Prints the best of five runs.
fn time<E>(title: Str, count: Int, work: fn() -> Int fails E) fails E {
  var best = F64.infinity(), checksum = 0
  for _ in 0..5 {
    start = Clock.monotonic()
    checksum = work()
    best = min(best, (Clock.monotonic() - start).float_seconds())
  }

  nanoseconds = (best * 1e9 / F64(count)).to_fixed(1)
  Console.print("{title.pad_end(58)}{nanoseconds.pad_start(6)} ns  ({checksum})")
}

fn time_program(function_count: Size) {
  globals = global_names(function_count)
  steps = made_up_program(globals)
  title = "a step in {function_count.with_commas()} functions"
  time("{title}, table", steps.size, () => run_table(steps))
  time("{title}, stack of Maps", steps.size, () => run_maps(steps))
}

// Times lookups of the outermost names, from inside `depth` functions that each declare a name.
fn time_lookups(name_count: Size, depth: Size) {
  var table = SymbolTable<Int>.new(), names = global_names(name_count), rng = random.new(1)
  for n, name in names { table.declare(values, name, n) }
  for _ in 0..depth {
    table.open_function()
    table.declare(values, "local", 0)
  }

  rng.shuffle(edit names)
  rounds = 5_000_000 / name_count
  time(
    "a lookup among {name_count.with_commas()} names at depth {depth.with_commas()}",
    rounds * name_count,
    () => {
      var sum = 0
      for _ in 0..rounds {
        for name in names {
          sum += table.resolve(values, name)?.value else panic("it's declared")
        }
      }

      sum
    },
  )
}

// Each function calls ten others, and half of those come later.
fn time_deferred(function_count: Size) {
  names = global_names(function_count)
  time("a deferred call in {function_count.with_commas()} functions", function_count * 10, () => {
    var table = SymbolTable<Int>.new(), rng = random.new(1)
    for n, name in names {
      table.hoist(values, name, n)
      table.open_function()
      for _ in 0..10 { table.defer(values, names[rng.below(names.size)], site: n) }
      table.close()
    }

    table.finish().settled.size
  })
}

// Makes a table for next to nothing, as a calculator might for each line.
fn time_tiny_tables() {
  time("a table of three names, from new to finish", 100_000, () => {
    var sum = 0
    for n in 0..100_000 {
      var table = SymbolTable<Int>.new()
      for name in local_names[..3] { table.declare(values, name, n) }
      sum += table.resolve(values, local_names[n % 3])?.value else panic("it's declared")
      sum += table.finish().unused.size
    }

    sum
  })
}

// No name ever comes back, as in generated code. Each is declared, used and then reported.
fn time_fresh_names(prefix: Str) {
  names = List.filled_by(1_000_000, n => "{prefix}{n}")
  time("a name that's never seen again, like {names[99]}", names.size, () => {
    var table = SymbolTable<Int>.new(), sum = 0
    for group in names.chunks(10) {
      table.open_block()
      for n, name in group { table.declare(values, name, n) }
      table.open_function()
      for name in group {
        sum += table.resolve(values, name)?.value else panic("it's declared")
      }

      sum += table.close().captures.size + table.close().escaping.size
    }

    sum
  })
}

// Every module has the same nine names.
fn time_modules(module_count: Size) {
  var table = SymbolTable<Int>.new(), rng = random.new(1)
  var modules = List<Module>()
  for n in 0..module_count {
    modules.push(table.open_module())
    for name in local_names { table.declare(values, name, n) }
    table.close()
  }

  rng.shuffle(edit modules)
  rounds = 100_000 / module_count
  count = rounds * module_count * local_names.size
  time("a member of one of {module_count.with_commas()} modules", count, () => {
    var sum = 0
    for _ in 0..rounds {
      for name in local_names {
        for module in modules {
          sum += table.resolve_member(module, values, name)?.value else panic("it's a member")
        }
      }
    }

    sum
  })

  time("a name from importing all of one of them", count, () => {
    var sum = 0
    for _ in 0..rounds {
      for module in modules {
        table.open_block()
        sum += table.import_all(module).size + table.close().unused_imports.size
      }
    }

    sum
  })
}

// Changes the outermost names, or a module's members, from inside `depth` functions.
fn time_changes(depth: Size, is_in_module: Bool) {
  var table = SymbolTable<Int>.new(), names = global_names(1000), rng = random.new(1)
  if is_in_module { _ = table.open_module() }
  for n, name in names { table.declare(values, name, n) }
  for _ in 0..depth { table.open_function() }

  rng.shuffle(edit names)
  kind = if is_in_module { "members" } else { "names" }
  time("a change among 1,000 {kind} at depth {depth.with_commas()}", 5000 * names.size, () => {
    var sum = 0
    for round in 0..5000 {
      for name in names {
        sum += table.change(values, name, round)?.value else panic("it's declared")
      }
    }

    sum
  })
}

// Each block changes ten outer names, which get their values back as it closes.
fn time_undone_changes() {
  var table = SymbolTable<Int>.new(), names = global_names(1000), rng = random.new(1)
  for n, name in names { table.declare(values, name, n) }

  rng.shuffle(edit names)
  time("a change to an outer name, with bringing its value back", 5000 * names.size, () => {
    var sum = 0
    for round in 0..5000 {
      for group in names.chunks(10) {
        table.open_block()
        for name in group {
          sum += table.change(values, name, round)?.value else panic("it's declared")
        }

        table.close()
      }
    }

    sum
  })
}

fn main() {
  for function_count in [1000, 100_000] { time_program(function_count) }
  for depth in [0, 10, 1000, 1_000_000] { time_lookups(1000, depth) }
  time_lookups(1_000_000, 10)
  for function_count in [1000, 100_000] { time_deferred(function_count) }
  time_tiny_tables()
  for prefix in ["t", "größe", "a_long_temporary_"] { time_fresh_names(prefix) }
  for module_count in [100, 100_000] { time_modules(module_count) }
  for is_in_module in [false, true] {
    for depth in [0, 1_000_000] { time_changes(depth, is_in_module) }
  }

  time_undone_changes()
}
