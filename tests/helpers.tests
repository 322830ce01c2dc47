// What the tests of a table's calls share.

import scopes { Declaration, Meaning, Module, Namespace, Report, Settled, SymbolTable }

pub const values = Namespace(0)
pub const types = Namespace(1)

pub fn declared(
  name: Str,
  value: Int,
  depth: Size,
  namespace: Namespace = values,
) -> Declaration<Int> {
  Declaration { namespace, name, value, depth }
}

pub fn meaning(value: Int, depth: Size, is_captured: Bool = false) -> Meaning<Int> {
  Meaning { value, depth, is_captured }
}

pub fn settled(site: Int, value: Int, depth: Size, is_captured: Bool = false) -> Settled<Int> {
  Settled { site, meaning: meaning(value, depth, is_captured) }
}

// Opens a module, declares these names in it, and closes it.
pub fn closed_module(edit table: SymbolTable<Int>, members: [(Str, Int)]) -> Module {
  module = table.open_module()
  for (name, value) in members { table.declare(values, name, value) }
  table.close()
  module
}

// Returns each unused member's module and name.
pub fn unused_members(report: Report<Int>) -> List<(Module, Text)> {
  report.unused_members.map(each => (each.module, each.member.name))
}
