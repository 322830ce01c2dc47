// Handles in a program that has several tables.

import scopes { Module, SymbolTable }
import sim
import tasks
import ./helpers { closed_module, values }

// Every call that takes a handle.
type Call =
  | resolve_member
  | peek_member
  | members
  | import_member
  | import_all
  | hoist_import
  | hoist_import_all

// A refusal counts as an answer.
fn gets_answer(take table: SymbolTable<Int>, call: Call, module: Module, name: Str) -> Bool {
  sim.allow_panics(1)
  tasks.isolated(() => {
    var own = copy table
    match call {
      :resolve_member => _ = own.resolve_member(module, values, name)
      :peek_member => _ = own.peek_member(module, values, name)
      :members => _ = own.members(module)
      :import_member => own.import_member(module, values, name) catch _ {}
      :import_all => _ = own.import_all(module)
      :hoist_import => own.hoist_import(module, values, name) catch _ {}
      :hoist_import_all => _ = own.hoist_import_all(module)
    }

    true
  }) catch _ {
    false
  }
}

test "a handle only works in a table with its own table's number" {
  var a = SymbolTable<Int>.new(), b = SymbolTable<Int>.new(number: 4_294_967_295)
  (from_a, from_b) = (closed_module(edit a, [("x", 1)]), closed_module(edit b, [("x", 2)]))
  expect from_a != from_b
  expect a.resolve_member(from_a, values, "x")?.value == 1
  expect b.resolve_member(from_b, values, "x")?.value == 2

  other = if each(false, true) { b } else { SymbolTable<Int>.new(number: 7) }
  expect not gets_answer(other, each(Call.all), from_a, "x")
}

// The other table's number differs in any one bit, or in many. It may have fewer modules than the
// handle's table or more, and the name may be a member or not.
test "no call answers for a handle from a table with any other number" (
  number: u32,
  drawn: u32,
  bit: u8,
  module_counts: (u8, u8),
  call: Call,
  is_member: Bool,
) {
  name = if is_member { "x" } else { "y" }
  var own = SymbolTable<Int>.new(number: number)
  for n in 0..module_counts.0 % 3 { _ = closed_module(edit own, [("x", n)]) }
  handle = closed_module(edit own, [("x", -1)])
  expect gets_answer(own, call, handle, name)

  for other_number in [number ^ (u32(1) << (bit % 32)), drawn] {
    var other = SymbolTable<Int>.new(number: other_number)
    handles = List.filled_by(module_counts.1 % 4, n => closed_module(edit other, [("x", n)]))
    if other_number != number {
      expect not gets_answer(other, call, handle, name) and not handles.has(handle)
    }
  }
}
