// A compiler's symbol table. It finds the innermost meaning of a name in one lookup, and leaves a
// scope by undoing only that scope's own declarations.

pub module

import ./name_stack { NameStack }

// Names in different namespaces never hide or clash with each other. Number them as you like, as in
// `const types = Namespace(1)`.
pub type Namespace = distinct u32

// `value` is what the caller declared the name to mean. `depth` counts the scopes around the one
// that declares it, so it's 0 in the outermost.
pub data Declaration<T: Copy + Owned> { namespace: Namespace, name: Text, value: T, depth: Size }

// What a use of a name refers to.
pub data Meaning<T: Copy + Owned> { value: T, depth: Size }

// The scope has already declared this name.
pub data Duplicate<T: Copy + Owned> { earlier: Declaration<T> }

Duplicate<T> is Shown {
  fn text(self) -> Text { "{@earlier.name} is already declared in this scope" }
}

type Binding<T: Copy + Owned> { value: T, depth: u32 }

// An open scope owns the bindings from `first_binding` up to where the next scope's begin.
type Scope { first_binding: Size }

// T is what a name means to the caller. Each answer has a copy of it, so keep it small, such as an
// index into your own list of declarations.
pub type SymbolTable<T: Copy + Owned> { bindings: NameStack<Binding<T>>, scopes: List<Scope> }

// Returns a table whose outermost scope is open. If the names come from someone who might choose
// them to collide, pass a random seed. It only affects speed.
pub fn SymbolTable.new(seed: u64 = 0) -> SymbolTable<T> {
  SymbolTable { bindings: NameStack.new(seed), scopes: [] }
}

// Returns how many scopes are open inside the outermost one.
pub fn SymbolTable.depth(self) -> Size { @scopes.size }

pub fn SymbolTable.open_block(edit self) { @scopes.push(Scope { first_binding: @bindings.size() }) }

// Closes the innermost scope, which can't be the outermost one.
pub fn SymbolTable.close(edit self) {
  require @depth() > 0

  scope = @scopes.remove(@scopes.size - 1)
  @bindings.truncate(scope.first_binding)
}

// Gives a name a meaning from here to the end of the innermost scope.
pub fn SymbolTable.declare(edit self, namespace: Namespace, name: Str, take value: T)
    fails Duplicate<T> {
  place = @bindings.find(u32(namespace), name)
  if place.newest() is some(visible) and @bindings.at(visible).depth == @depth() {
    fail Duplicate { earlier: @declaration_at(visible) }
  }

  @bindings.push(place, name, Binding { value, depth: u32(@depth()) })
}

// Returns what a name means here, or none if no open scope has declared it.
pub fn SymbolTable.resolve(self, namespace: Namespace, name: Str) -> Meaning<T>? {
  binding = @bindings.at(try @bindings.find(u32(namespace), name).newest())
  Meaning { value: binding.value, depth: binding.depth }
}

fn SymbolTable.declaration_at(self, position: Int) -> Declaration<T> {
  binding = @bindings.at(position)
  Declaration {
    namespace: Namespace(@bindings.namespace_at(position)),
    name: @bindings.name_at(position),
    value: binding.value,
    depth: binding.depth,
  }
}
