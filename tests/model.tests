// Makes the same calls on the real table and the plain one, and compares every answer.

import random
import scopes { AlreadyResolved, Duplicate, Module, Namespace, NoSuchMember, SymbolTable }
import ../bench/project { Kind, Project }
import ./plain { PlainTable }

// A module is counted back from the newest.
type Call =
  | open_block
  | open_function
  | open_module
  | close
  | declare
  | hoist
  | defer
  | resolve
  | peek
  | change
  | with_module(u8, ModuleCall)

// An import may have a new name.
type ModuleCall = list | peek | resolve | import_one(u8?) | import_all | hoist_one(u8?) | hoist_all

// A name is a number here. Neighbors have the same spelling in two namespaces.
type Step { call: Call, name: u8 = 0 }

fn namespace_of(name: Int) -> Namespace { Namespace(u32(name % 2)) }

fn spelling_of(name: Int) -> Text {
  number = name / 2
  match number % 5 {
    0 | 2 => "x{number}"
    1 | 3 => "the_long_{number}_name_of_something"
    else => "é".repeat(number / 5)  // This is empty at first, and later long.
  }
}

// A site is any number, so these are in no order, and half are negative. No two are alike.
fn site_of(step: Int) -> Int { Int.wrap(u64(step) *% 0x9e37_79b9_7f4a_7c15) }

// Each value that's declared or changed to is the number of its step, so no two are alike.
type Pair {
  real: SymbolTable<Int>,
  plain: PlainTable,
  step_count: Int = 0,
  modules: List<Module> = [],
}

// The plain table has neither a seed nor a number, so neither may affect an answer.
fn Pair.new(seed: u64) -> Pair {
  Pair { real: SymbolTable.new(seed, number: u32.wrap(seed)), plain: PlainTable.new() }
}

// A table that has held many names at once puts off the lookups of some deferred uses.
fn Pair.large() -> Pair {
  var pair = Pair.new(0)
  pair.real.open_block()
  for n in 0..8192 {
    pair.real.declare(Namespace(u32(n)), "filler", 0) catch _ { panic("it's new") }
  }

  pair.real.close()
  pair
}

// Every call goes through here. One that takes no name ignores the name that it's given.
fn Pair.call(edit self, call: Call, namespace: Namespace = Namespace(0), name: Str = "") {
  @step_count += 1
  match call {
    :open_block => {
      @real.open_block()
      @plain.open(is_function: false)
    }
    :open_function => {
      @real.open_function()
      @plain.open(is_function: true)
    }
    :open_module => {
      module = @real.open_module()
      expect not @modules.has(module)
      @modules.push(module)
      @plain.open_module(module)
    }
    :close => if @plain.depth() > 0 { expect @real.close() == @plain.close() }
    :declare => expect refusal_of(() => @real.declare(namespace, name, @step_count))
      == refusal_of(() => @plain.declare(namespace, name, @step_count))
    :hoist => expect refusal_of(() => @real.hoist(namespace, name, @step_count))
      == refusal_of(() => @plain.hoist(namespace, name, @step_count))
    :defer => {
      @real.defer(namespace, name, site_of(@step_count))
      @plain.defer(namespace, name, site_of(@step_count))
    }
    :resolve => expect @real.resolve(namespace, name) == @plain.resolve(namespace, name)
    :peek => expect @real.peek(namespace, name) == @plain.peek(namespace, name)
    :change => expect @real.change(namespace, name, @step_count)
      == @plain.change(namespace, name, @step_count)
    :with_module(back, inner) => if not @modules.is_empty() {
      @call_with_module(@modules[@modules.size - 1 - back % @modules.size], inner, namespace, name)
    }
  }

  expect @real.depth() == @plain.depth()
}

fn Pair.call_with_module(
  edit self,
  module: Module,
  call: ModuleCall,
  namespace: Namespace,
  name: Str,
) {
  match call {
    :list => expect @real.members(module) == @plain.members_of(module)
    :peek => expect @real.peek_member(module, namespace, name)
      == @plain.peek_member(module, namespace, name)
    :resolve => expect @real.resolve_member(module, namespace, name)
      == @plain.resolve_member(module, namespace, name)
    :import_all => expect @real.import_all(module) == @plain.import_all(module, is_hoisted: false)
    :hoist_all =>
      expect @real.hoist_import_all(module) == @plain.import_all(module, is_hoisted: true)
    :import_one(new_name) => {
      new_text = new_name.map(each => spelling_of(each))
      expect refusal_of(() => @real.import_member(module, namespace, name, new_text)) == refusal_of(
        () => @plain.import_member(module, namespace, name, new_text, is_hoisted: false)
      )
    }
    :hoist_one(new_name) => {
      new_text = new_name.map(each => spelling_of(each))
      expect refusal_of(() => @real.hoist_import(module, namespace, name, new_text)) == refusal_of(
        () => @plain.import_member(module, namespace, name, new_text, is_hoisted: true)
      )
    }
  }
}

fn Pair.take_step(edit self, step: Step) {
  @call(step.call, namespace_of(step.name), spelling_of(step.name))
}

type Refusal =
  | duplicate(Duplicate<Int>)
  | already_resolved(AlreadyResolved<Int>)
  | no_such_member(NoSuchMember)

fn refusal_of(
  declare: fn() fails Duplicate<Int> | AlreadyResolved<Int> | NoSuchMember,
) -> Refusal? {
  declare() catch e {
    return match e {
      Duplicate(duplicate) => :duplicate(duplicate)
      AlreadyResolved(resolved) => :already_resolved(resolved)
      NoSuchMember(missing) => :no_such_member(missing)
    }
  }

  none
}

fn Pair.finish(edit self) {
  while @plain.depth() > 0 { @call(:close) }
  for module in @modules { expect @real.members(module) == @plain.members_of(module) }
  expect @real.finish() == @plain.close()
}

// With few names, most steps meet each other. With many, the table has to grow.
const name_counts = [1, 4, 20, 256]

fn random_name(edit rng: random.Rng, name_count: Int) -> u8 { u8(rng.below(name_count)) }

fn random_call(edit rng: random.Rng) -> Call {
  match rng.below(16) {
    0 => :open_block
    1 => :open_function
    2 | 3 => :close
    4..=6 => :declare
    7 | 8 => :hoist
    9..=11 => :defer
    12 => :peek
    else => :resolve
  }
}

// The newest modules are the likeliest to be open, so half of the choices are among those.
fn random_call_with_modules(edit rng: random.Rng, name_count: Int) -> Call {
  back = u8(rng.below(if rng.chance(0.5) { 3 } else { 256 }))
  match rng.below(32) {
    0 | 1 => :open_module
    2 | 3 => :close
    4 => :with_module(back, :list)
    5 => :with_module(back, :peek)
    6 => :with_module(back, :resolve)
    7 | 8 => :with_module(back, :import_one(none))
    9 => :with_module(back, :import_one(random_name(edit rng, name_count)))
    10 | 11 => :with_module(back, :import_all)
    else => random_call(edit rng)
  }
}

fn random_hoisted_import(edit rng: random.Rng, name_count: Int) -> Call {
  back = u8(rng.below(8))
  match rng.below(3) {
    0 => :with_module(back, :hoist_one(none))
    1 => :with_module(back, :hoist_one(random_name(edit rng, name_count)))
    else => :with_module(back, :hoist_all)
  }
}

// What a long run is made of. Each round makes one call, and may add a hoisted import and a change.
type Mix {
  round_count: Int = 300,
  has_modules: Bool = false,
  hoisted_import_chance: F64 = 0.0,
  change_chance: F64 = 0.0,
}

fn Pair.run(edit self, edit rng: random.Rng, mix: Mix, name_count: Int) {
  for _ in 0..mix.round_count {
    var calls: List<Call> = [
      if mix.has_modules {
        random_call_with_modules(edit rng, name_count)
      } else {
        random_call(edit rng)
      },
    ]

    if rng.chance(mix.hoisted_import_chance) {
      calls.push(random_hoisted_import(edit rng, name_count))
    }

    if rng.chance(mix.change_chance) { calls.push(:change) }
    for call in calls {
      @take_step(Step { call, name: random_name(edit rng, name_count) })
    }
  }
}

// Makes a run on a new pair for each count of names. If `is_large`, one of those pairs is large.
fn compare_long_runs(seed: u64, is_large: Bool, mix: Mix) {
  var rng = random.new(seed)
  for name_count in name_counts {
    var pair = if is_large and name_count == 4 { Pair.large() } else { Pair.new(seed) }
    pair.run(edit rng, mix, name_count)
    pair.finish()
  }
}

test "any few steps agree with the plain table" (steps: List<Step>) {
  var pair = Pair.new(0)
  for step in steps { pair.take_step(step) }
  pair.finish()
}

test "long runs agree with the plain table" (seed: u64) {
  compare_long_runs(seed, is_large: false, mix: Mix { round_count: 400 })
}

test "long runs agree with the plain table once the real one is large" (seed: u64) {
  var rng = random.new(seed), pair = Pair.large()
  for name_count in name_counts {
    pair.run(edit rng, Mix {}, name_count)
    while pair.plain.depth() > 0 { pair.call(:close) }
  }

  pair.finish()
}

test "long runs with modules agree with the plain table" (seed: u64, is_large: Bool) {
  compare_long_runs(seed, is_large, Mix { has_modules: true })
}

test "long runs with changes agree with the plain table" (seed: u64, is_large: Bool) {
  compare_long_runs(seed, is_large, Mix { has_modules: true, change_chance: 0.25 })
}

test "long runs with hoisted imports agree with the plain table" (seed: u64, is_large: Bool) {
  mix = Mix { round_count: 250, has_modules: true, hoisted_import_chance: 0.15, change_chance: 0.1 }
  compare_long_runs(seed, is_large, mix)
}

test "a large table agrees with the plain one on an import that's hoisted over a use just before" {
  var pair = Pair.large()
  hoist = Call.with_module(0, each(ModuleCall.hoist_one(none), ModuleCall.hoist_all))
  for call in [Call.open_module, :declare, :close, :open_function, :open_block, :defer, hoist] {
    pair.take_step(Step { call })
  }

  pair.finish()
}

test "a large table agrees with the plain one on a function that defers many uses in a row" {
  var pair = Pair.large()
  pair.call(:open_function)
  for n in 0..100 { pair.call(:defer, Namespace(0), "f{n % 40}") }
  pair.call(each(Call.declare, Call.hoist), Namespace(0), "f19")
  pair.call(:defer, Namespace(0), "f19")
  pair.finish()
}

table call_for(kind: Kind) -> Call {
  :open_block    => :open_block
  :open_function => :open_function
  :close         => :close
  :declare       => :declare
  :hoist         => :hoist
  :resolve       => :resolve
  :defer         => :defer
}

test "the benchmark's files agree with the plain table, at the top or in a block" {
  var project = Project.new(each(1..=3))
  var pair = if each(false, true) { Pair.large() } else { Pair.new(0) }
  if each(false, true) { pair.call(:open_block) }
  project.file(each(20, 150))
    .each_token((_, kind, namespace, name) => { pair.call(call_for(kind), namespace, name) })

  pair.finish()
}
