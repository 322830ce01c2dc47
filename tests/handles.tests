// Handles in a program that has several tables.

import scopes { Module, Namespace, SymbolTable }
import sim
import tasks

const values = Namespace(0)

// Every call that takes a handle.
type Call =
  | resolve_member
  | peek_member
  | members
  | import_member
  | import_all
  | hoist_import
  | hoist_import_all

// A refusal counts as an answer.
fn gets_answer(take table: SymbolTable<Int>, call: Call, module: Module, name: Str) -> Bool {
  sim.allow_panics(1)
  tasks.isolated(() => {
    var own = copy table
    match call {
      :resolve_member => _ = own.resolve_member(module, values, name)
      :peek_member => _ = own.peek_member(module, values, name)
      :members => _ = own.members(module)
      :import_member => own.import_member(module, values, name) catch _ {}
      :import_all => _ = own.import_all(module)
      :hoist_import => own.hoist_import(module, values, name) catch _ {}
      :hoist_import_all => _ = own.hoist_import_all(module)
    }

    true
  }) catch _ {
    false
  }
}

fn module_with_x(edit table: SymbolTable<Int>, value: Int) -> Module {
  module = table.open_module()
  table.declare(values, "x", value)
  table.close()
  module
}

test "a handle only works in a table with its own table's number" {
  var a = SymbolTable<Int>.new(), b = SymbolTable<Int>.new(number: 4_294_967_295)
  (from_a, from_b) = (module_with_x(edit a, 1), module_with_x(edit b, 2))
  expect from_a != from_b
  expect a.resolve_member(from_a, values, "x")?.value == 1
  expect b.resolve_member(from_b, values, "x")?.value == 2

  other = if each(false, true) { b } else { SymbolTable<Int>.new(number: 7) }
  expect not gets_answer(other, each(Call.all), from_a, "x")
}
