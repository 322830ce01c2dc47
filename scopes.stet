// A compiler's symbol table. It finds the innermost meaning of a name in one lookup, and leaves a
// scope by undoing only that scope's own declarations.

pub module

import ./name_stack { NameStack }

// Names in different namespaces never hide or clash with each other. Number them as you like, as in
// `const types = Namespace(1)`.
pub type Namespace = distinct u32

// `value` is what the caller declared the name to mean. `depth` counts the scopes around the one
// that declares it, so it's 0 in the outermost.
pub data Declaration<T: Copy + Owned> { namespace: Namespace, name: Text, value: T, depth: Size }

// What a use of a name refers to.
pub data Meaning<T: Copy + Owned> { value: T, depth: Size }

// What a scope reports as it closes.
pub data Report<T: Copy + Owned> {
  // The scope's declarations that nothing used, in the order that they were made.
  unused: List<Declaration<T>> = [],
}

// The scope has already declared this name.
pub data Duplicate<T: Copy + Owned> { earlier: Declaration<T> }

Duplicate<T> is Shown {
  fn text(self) -> Text { "{@earlier.name} is already declared in this scope" }
}

type Binding<T: Copy + Owned> { value: T, depth: u32, is_used: Bool = false }

// An open scope owns the bindings from `first_binding` up to where the next scope's begin.
type Scope { first_binding: Size }

// T is what a name means to the caller. Each answer has a copy of it, so keep it small, such as an
// index into your own list of declarations.
pub type SymbolTable<T: Copy + Owned> { bindings: NameStack<Binding<T>>, scopes: List<Scope> }

// Returns a table whose outermost scope is open. If the names come from someone who might choose
// them to collide, pass a random seed. It only affects speed.
pub fn SymbolTable.new(seed: u64 = 0) -> SymbolTable<T> {
  SymbolTable { bindings: NameStack.new(seed), scopes: [] }
}

// Returns how many scopes are open inside the outermost one.
pub fn SymbolTable.depth(self) -> Size { @scopes.size }

pub fn SymbolTable.open_block(edit self) { @scopes.push(Scope { first_binding: @bindings.size() }) }

// Closes the innermost scope, which can't be the outermost one.
pub fn SymbolTable.close(edit self) -> ignorable Report<T> {
  require @depth() > 0

  @leave(@scopes.remove(@scopes.size - 1))
}

// Closes the outermost scope, once all the others have been closed.
pub fn SymbolTable.finish(take self) -> Report<T> {
  require @depth() == 0

  @leave(Scope { first_binding: 0 })
}

fn SymbolTable.leave(edit self, scope: Scope) -> Report<T> {
  var report = Report<T> {}
  for position in scope.first_binding..@bindings.size() {
    if not @bindings.at(position).is_used { report.unused.push(@declaration_at(position)) }
  }

  @bindings.truncate(scope.first_binding)
  report
}

// Gives a name a meaning from here to the end of the innermost scope.
pub fn SymbolTable.declare(edit self, namespace: Namespace, name: Str, take value: T)
    fails Duplicate<T> {
  place = @bindings.find(u32(namespace), name)
  if place.newest() is some(visible) and @bindings.at(visible).depth == @depth() {
    fail Duplicate { earlier: @declaration_at(visible) }
  }

  @bindings.push(place, name, Binding { value, depth: u32(@depth()) })
}

// Uses a name, and returns what it means here, or none if no open scope has declared it.
pub fn SymbolTable.resolve(edit self, namespace: Namespace, name: Str) -> Meaning<T>? {
  position = try @bindings.find(u32(namespace), name).newest()
  @bindings.at(position).is_used = true
  @meaning_at(position)
}

// Returns what `resolve` would, without counting as a use. It suits a warning about shadowing.
pub fn SymbolTable.peek(self, namespace: Namespace, name: Str) -> Meaning<T>? {
  @meaning_at(try @bindings.find(u32(namespace), name).newest())
}

fn SymbolTable.meaning_at(self, position: Int) -> Meaning<T> {
  binding = @bindings.at(position)
  Meaning { value: binding.value, depth: binding.depth }
}

fn SymbolTable.declaration_at(self, position: Int) -> Declaration<T> {
  binding = @bindings.at(position)
  Declaration {
    namespace: Namespace(@bindings.namespace_at(position)),
    name: @bindings.name_at(position),
    value: binding.value,
    depth: binding.depth,
  }
}
