// Makes the same calls on the real table and the plain one, and compares every answer.

import random
import scopes { AlreadyResolved, Duplicate, Module, Namespace, NoSuchMember, SymbolTable }
import ../bench/project { Kind, Project }
import ./plain { PlainTable }

// A name is a number here. Neighbors have the same spelling in two namespaces. A module is counted
// back from the newest.
type Step =
  | open_block
  | open_function
  | close
  | declare(u8)
  | hoist(u8)
  | defer(u8)
  | resolve(u8)
  | peek(u8)
  | change(u8)
  | open_module
  | with_module(u8, ModuleStep)

type ModuleStep =
  | list
  | peek(u8)
  | resolve(u8)
  | import_one(u8, u8?)
  | import_all
  | hoist_one(u8, u8?)
  | hoist_all

fn namespace_of(name: Int) -> Namespace { Namespace(u32(name % 2)) }

fn spelling_of(name: Int) -> Text {
  number = name / 2
  match number % 5 {
    0 | 2 => "x{number}"
    1 | 3 => "the_long_{number}_name_of_something"
    else => "é".repeat(number / 5)  // This is empty at first, and later long.
  }
}

// A site is any number, so these are in no order, and half are negative. No two are alike.
fn site_of(step: Int) -> Int { Int.wrap(u64(step) *% 0x9e37_79b9_7f4a_7c15) }

// Each value that's declared or changed to is the number of its step, so no two are alike.
type Pair {
  real: SymbolTable<Int>,
  plain: PlainTable,
  step_count: Int = 0,
  modules: List<Module> = [],
}

// The plain table has neither a seed nor a number, so neither may affect an answer.
fn Pair.new(seed: u64) -> Pair {
  Pair { real: SymbolTable.new(seed, number: u32.wrap(seed)), plain: PlainTable.new() }
}

// A table that has held many names at once puts off the lookups of some deferred uses.
fn Pair.large() -> Pair {
  var pair = Pair.new(0)
  pair.real.open_block()
  for n in 0..8192 {
    pair.real.declare(Namespace(u32(n)), "filler", 0) catch _ { panic("it's new") }
  }

  pair.real.close()
  pair
}

fn Pair.take_step(edit self, step: Step) {
  match step {
    :open_block => @call(:open_block)
    :open_function => @call(:open_function)
    :close => if @plain.depth() > 0 { @call(:close) }
    :declare(name) => @call(:declare, namespace_of(name), spelling_of(name))
    :hoist(name) => @call(:hoist, namespace_of(name), spelling_of(name))
    :defer(name) => @call(:defer, namespace_of(name), spelling_of(name))
    :resolve(name) => @call(:resolve, namespace_of(name), spelling_of(name))
    :peek(name) => {
      (namespace, text) = (namespace_of(name), spelling_of(name))
      expect @real.peek(namespace, text) == @plain.peek(namespace, text)
    }
    :change(name) => {
      @step_count += 1
      (namespace, text) = (namespace_of(name), spelling_of(name))
      expect @real.change(namespace, text, @step_count)
        == @plain.change(namespace, text, @step_count)
    }
    :open_module => {
      module = @real.open_module()
      expect not @modules.has(module)
      @modules.push(module)
      @plain.open_module(module)
    }
    :with_module(back, inner) => if not @modules.is_empty() {
      @take_module_step(@modules[@modules.size - 1 - back % @modules.size], inner)
    }
  }
}

fn Pair.take_module_step(edit self, module: Module, step: ModuleStep) {
  match step {
    :list => expect @real.members(module) == @plain.members_of(module)
    :peek(name) => {
      (namespace, text) = (namespace_of(name), spelling_of(name))
      expect @real.peek_member(module, namespace, text)
        == @plain.peek_member(module, namespace, text)
    }
    :resolve(name) => {
      (namespace, text) = (namespace_of(name), spelling_of(name))
      expect @real.resolve_member(module, namespace, text)
        == @plain.resolve_member(module, namespace, text)
    }
    :import_all => expect @real.import_all(module) == @plain.import_all(module, is_hoisted: false)
    :hoist_all =>
      expect @real.hoist_import_all(module) == @plain.import_all(module, is_hoisted: true)
    :import_one(name, new_name) => {
      (namespace, text) = (namespace_of(name), spelling_of(name))
      new_text = new_name.map(each => spelling_of(each))
      expect refusal_of(() => @real.import_member(module, namespace, text, new_text)) == refusal_of(
        () => @plain.import_member(module, namespace, text, new_text, is_hoisted: false)
      )
    }
    :hoist_one(name, new_name) => {
      (namespace, text) = (namespace_of(name), spelling_of(name))
      new_text = new_name.map(each => spelling_of(each))
      expect refusal_of(() => @real.hoist_import(module, namespace, text, new_text)) == refusal_of(
        () => @plain.import_member(module, namespace, text, new_text, is_hoisted: true)
      )
    }
  }
}

fn Pair.call(edit self, kind: Kind, namespace: Namespace = Namespace(0), name: Str = "") {
  @step_count += 1
  match kind {
    :open_block => {
      @real.open_block()
      @plain.open(is_function: false)
    }
    :open_function => {
      @real.open_function()
      @plain.open(is_function: true)
    }
    :close => expect @real.close() == @plain.close()
    :declare => expect refusal_of(() => @real.declare(namespace, name, @step_count))
      == refusal_of(() => @plain.declare(namespace, name, @step_count))
    :hoist => expect refusal_of(() => @real.hoist(namespace, name, @step_count))
      == refusal_of(() => @plain.hoist(namespace, name, @step_count))
    :defer => {
      @real.defer(namespace, name, site_of(@step_count))
      @plain.defer(namespace, name, site_of(@step_count))
    }
    :resolve => expect @real.resolve(namespace, name) == @plain.resolve(namespace, name)
  }

  expect @real.depth() == @plain.depth()
}

type Refusal =
  | duplicate(Duplicate<Int>)
  | already_resolved(AlreadyResolved<Int>)
  | no_such_member(NoSuchMember)

fn refusal_of(
  declare: fn() fails Duplicate<Int> | AlreadyResolved<Int> | NoSuchMember,
) -> Refusal? {
  declare() catch e {
    return match e {
      Duplicate(duplicate) => :duplicate(duplicate)
      AlreadyResolved(resolved) => :already_resolved(resolved)
      NoSuchMember(missing) => :no_such_member(missing)
    }
  }

  none
}

fn Pair.finish(edit self) {
  while @plain.depth() > 0 { @take_step(:close) }
  for module in @modules { expect @real.members(module) == @plain.members_of(module) }
  expect @real.finish() == @plain.close()
}

// With few names, most steps meet each other. With many, the table has to grow.
fn random_step(edit rng: random.Rng, name_count: Int) -> Step {
  name = u8(rng.below(name_count))
  match rng.below(16) {
    0 => :open_block
    1 => :open_function
    2 | 3 => :close
    4..=6 => :declare(name)
    7 | 8 => :hoist(name)
    9..=11 => :defer(name)
    12 => :peek(name)
    else => :resolve(name)
  }
}

// The newest modules are the likeliest to be open, so half of the choices are among those.
fn random_step_with_modules(edit rng: random.Rng, name_count: Int) -> Step {
  back = u8(rng.below(if rng.chance(0.5) { 3 } else { 256 }))
  name = u8(rng.below(name_count))
  match rng.below(32) {
    0 | 1 => :open_module
    2 | 3 => :close
    4 => :with_module(back, :list)
    5 => :with_module(back, :peek(name))
    6 => :with_module(back, :resolve(name))
    7 | 8 => :with_module(back, :import_one(name, none))
    9 => :with_module(back, :import_one(name, u8(rng.below(name_count))))
    10 | 11 => :with_module(back, :import_all)
    else => random_step(edit rng, name_count)
  }
}

fn random_hoisted_import(edit rng: random.Rng, name_count: Int) -> Step {
  (back, name) = (u8(rng.below(8)), u8(rng.below(name_count)))
  match rng.below(3) {
    0 => :with_module(back, :hoist_one(name, none))
    1 => :with_module(back, :hoist_one(name, u8(rng.below(name_count))))
    else => :with_module(back, :hoist_all)
  }
}

test "any few steps agree with the plain table" (steps: List<Step>) {
  var pair = Pair.new(0)
  for step in steps { pair.take_step(step) }
  pair.finish()
}

test "long runs agree with the plain table" (seed: u64) {
  var rng = random.new(seed)
  for name_count in [1, 4, 20, 256] {
    var pair = Pair.new(seed)
    for _ in 0..400 { pair.take_step(random_step(edit rng, name_count)) }
    pair.finish()
  }
}

test "long runs agree with the plain table once the real one is large" (seed: u64) {
  var rng = random.new(seed), pair = Pair.large()
  for name_count in [1, 4, 20, 256] {
    for _ in 0..300 { pair.take_step(random_step(edit rng, name_count)) }
    while pair.plain.depth() > 0 { pair.take_step(:close) }
  }

  pair.finish()
}

test "long runs with modules agree with the plain table" (seed: u64, is_large: Bool) {
  var rng = random.new(seed)
  for name_count in [1, 4, 20, 256] {
    var pair = if is_large and name_count == 4 { Pair.large() } else { Pair.new(seed) }
    for _ in 0..300 {
      pair.take_step(random_step_with_modules(edit rng, name_count))
    }

    pair.finish()
  }
}

test "long runs with changes agree with the plain table" (seed: u64, is_large: Bool) {
  var rng = random.new(seed)
  for name_count in [1, 4, 20, 256] {
    var pair = if is_large and name_count == 4 { Pair.large() } else { Pair.new(seed) }
    for _ in 0..300 {
      pair.take_step(random_step_with_modules(edit rng, name_count))
      if rng.chance(0.25) { pair.take_step(:change(u8(rng.below(name_count)))) }
    }

    pair.finish()
  }
}

test "long runs with hoisted imports agree with the plain table" (seed: u64, is_large: Bool) {
  var rng = random.new(seed)
  for name_count in [1, 4, 20, 256] {
    var pair = if is_large and name_count == 4 { Pair.large() } else { Pair.new(seed) }
    for _ in 0..250 {
      pair.take_step(random_step_with_modules(edit rng, name_count))
      if rng.chance(0.15) { pair.take_step(random_hoisted_import(edit rng, name_count)) }
      if rng.chance(0.1) { pair.take_step(:change(u8(rng.below(name_count)))) }
    }

    pair.finish()
  }
}

test "a large table agrees with the plain one on an import that's hoisted over a use just before" {
  var pair = Pair.large()
  for step in [Step.open_module, :declare(0), :close, :open_function, :open_block, :defer(0)] {
    pair.take_step(step)
  }

  pair.take_step(:with_module(0, each(ModuleStep.hoist_one(0, none), ModuleStep.hoist_all)))
  pair.finish()
}

test "a large table agrees with the plain one on a function that defers many uses in a row" {
  var pair = Pair.large()
  pair.call(:open_function)
  for n in 0..100 { pair.call(:defer, Namespace(0), "f{n % 40}") }
  pair.call(each(Kind.declare, Kind.hoist), Namespace(0), "f19")
  pair.call(:defer, Namespace(0), "f19")
  pair.finish()
}

test "the benchmark's files agree with the plain table, at the top or in a block" {
  var project = Project.new(each(1..=3))
  var pair = if each(false, true) { Pair.large() } else { Pair.new(0) }
  if each(false, true) { pair.call(:open_block) }
  project.file(each(20, 150))
    .each_token((_, kind, namespace, name) => { pair.call(kind, namespace, name) })

  pair.finish()
}
