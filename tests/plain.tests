// A slow, obvious symbol table, written from the spec's words. It shares only the types of its
// answers with the real one.

import scopes { Declaration, Duplicate, Meaning, Namespace, Report }

// `used` has what each use inside the scope referred to, even a use in a scope that has closed.
// `captured` has what was used from across a function boundary.
data PlainScope {
  is_function: Bool = false,
  declarations: List<Declaration<Int>> = [],
  used: List<Declaration<Int>> = [],
  captured: List<Declaration<Int>> = [],
}

// The outermost scope comes first.
pub type PlainTable { scopes: List<PlainScope> }

pub fn PlainTable.new() -> PlainTable { PlainTable { scopes: [PlainScope {}] } }

pub fn PlainTable.depth(self) -> Size { @scopes.size - 1 }

pub fn PlainTable.open(edit self, is_function: Bool) { @scopes.push(PlainScope { is_function }) }

pub fn PlainTable.close(edit self) -> Report<Int> {
  scope = @scopes.remove(@depth())
  Report {
    unused: scope.declarations.filter(each => not scope.used.has(each)),
    escaping: scope.declarations.filter(each => scope.captured.has(each)),
    captures: scope.used.filter(each => scope.is_function and each.depth < @scopes.size),
  }
}

pub fn PlainTable.declare(edit self, namespace: Namespace, name: Str, value: Int) {
  depth = @depth()
  if @scopes[depth].find(namespace, name) is some(earlier) { fail Duplicate { earlier } }
  @scopes[depth].declarations.push(Declaration { namespace, name, value, depth })
}

pub fn PlainTable.resolve(edit self, namespace: Namespace, name: Str) -> Meaning<Int>? {
  found = try @innermost(namespace, name)
  for edit scope in @scopes { scope.used.push_unique(found) }
  if @has_function_inside(found.depth) { @scopes[found.depth].captured.push(found) }
  @peek(namespace, name)
}

pub fn PlainTable.peek(self, namespace: Namespace, name: Str) -> Meaning<Int>? {
  found = try @innermost(namespace, name)
  Meaning { value: found.value, depth: found.depth, is_captured: @has_function_inside(found.depth) }
}

fn PlainTable.has_function_inside(self, depth: Size) -> Bool {
  @scopes[depth + 1..].any(scope => scope.is_function)
}

fn PlainTable.innermost(self, namespace: Namespace, name: Str) -> Declaration<Int>? {
  for scope in reverse @scopes {
    if scope.find(namespace, name) is some(found) { return found }
  }

  none
}

fn PlainScope.find(self, namespace: Namespace, name: Str) -> Declaration<Int>? {
  @declarations.first_where(each => each.namespace == namespace and each.name == name)
}
