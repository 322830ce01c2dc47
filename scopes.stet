// A compiler's symbol table. It finds the innermost meaning of a name in one lookup, and leaves a
// scope by undoing only that scope's own declarations.

pub module

import ./deferred { DeferredUses, FunctionStart, outermost_start }
import ./name_stack { NameStack, Place }

// Names in different namespaces never hide or clash with each other. Number them as you like, as in
// `const types = Namespace(1)`.
pub type Namespace = distinct u32

// `value` is what the caller declared the name to mean. `depth` counts the scopes around the one
// that declares it, so it's 0 in the outermost.
pub data Declaration<T: Copy + Owned> { namespace: Namespace, name: Text, value: T, depth: Size }

// What a use of a name refers to. It's captured if the use is in a function and the declaration is
// outside that function.
pub data Meaning<T: Copy + Owned> { value: T, depth: Size, is_captured: Bool }

// A use that was passed to `defer`.
pub data DeferredUse { namespace: Namespace, name: Text, site: Int }

// The answer to the deferred use at `site`.
pub data Settled<T: Copy + Owned> { site: Int, meaning: Meaning<T> }

// What a scope reports as it closes.
pub data Report<T: Copy + Owned> {
  // The scope's declarations that nothing used, in the order that they were made.
  unused: List<Declaration<T>> = [],

  // The scope's declarations that a function inside it captured, in the same order.
  escaping: List<Declaration<T>> = [],

  // For a function, the outer declarations that were resolved inside it, even in a nested function.
  // Each is listed once, in the order of first use.
  captures: List<Declaration<T>> = [],

  // For a function, the first deferred use of each name that it left unanswered. Those names can
  // only come from outside it, and a later report settles each of these sites or finds it
  // undeclared.
  deferred_captures: List<DeferredUse> = [],

  // The deferred uses that refer to the scope's declarations, in order of declaration and then of
  // use.
  settled: List<Settled<T>> = [],

  // For the outermost scope, the deferred uses that refer to nothing, in order.
  undeclared: List<DeferredUse> = [],
}

// The scope has already declared this name.
pub data Duplicate<T: Copy + Owned> { earlier: Declaration<T> }

Duplicate<T> is Shown {
  fn text(self) -> Text { "{@earlier.name} is already declared in this scope" }
}

// Hoisting the name would change the meaning of a use that `resolve` has answered with `outer`.
pub data AlreadyResolved<T: Copy + Owned> { outer: Declaration<T> }

AlreadyResolved<T> is Shown {
  fn text(self) -> Text {
    "{@outer.name} has already been used in this scope with its outer meaning"
  }
}

// The table's clock ticks whenever a scope opens. So something happened inside a scope that's still
// open exactly if its time is at least the scope's `opened_at`, and no use has to visit the scopes.
type Time = Size

const never_used: Time = 0

// A binding covers the deferred uses from `first_deferred` on, unless an inner one settles them
// first.
type Binding<T: Copy + Owned> {
  value: T,
  depth: u32,
  first_deferred: u32,
  is_escaping: Bool = false,
  last_used: Time = never_used,
}

// An open scope owns the bindings from `first_binding` up to where the next scope's begin.
type Scope { opened_at: Time, first_binding: Size, first_deferred: u32 }

// An open function owns captures in the same way. The outermost scope counts as a function.
type Function { scope: Scope, first_capture: Size, deferred: FunctionStart }

// A function's first use of an outer binding, and when that binding had last been used until then.
type Capture { position: u32, used_before: Time }

const outermost = Scope { opened_at: 1, first_binding: 0, first_deferred: 0 }

// T is what a name means to the caller. Each answer has a copy of it, so keep it small, such as an
// index into your own list of declarations.
pub type SymbolTable<T: Copy + Owned> {
  bindings: NameStack<Binding<T>>,
  deferred: DeferredUses,
  now: Time = outermost.opened_at,
  scopes: List<Scope> = [],
  function: Function = Function { scope: outermost, first_capture: 0, deferred: outermost_start },
  outer_functions: List<Function> = [],
  captures: List<Capture> = [],
}

// Returns a table whose outermost scope is open. If the names come from someone who might choose
// them to collide, pass a random seed. It only affects speed.
pub fn SymbolTable.new(seed: u64 = 0) -> SymbolTable<T> {
  tested claim result.depth() == 0

  SymbolTable { bindings: NameStack.new(seed), deferred: DeferredUses.new(seed) }
}

// Returns how many scopes are open inside the outermost one.
pub fn SymbolTable.depth(self) -> Size { @scopes.size }

pub fn SymbolTable.open_block(edit self) {
  tested claim @depth() == (old self).depth() + 1

  @now += 1
  @scopes.push(Scope {
    opened_at: @now,
    first_binding: @bindings.size(),
    first_deferred: @deferred.count(),
  })
}

// Opens a scope that's also a function boundary, so that it captures the outer names that it uses.
pub fn SymbolTable.open_function(edit self) {
  tested claim @depth() == (old self).depth() + 1

  @open_block()
  @outer_functions.push(@function)
  @function = Function {
    scope: @innermost(),
    first_capture: @captures.size,
    deferred: @deferred.function_start(),
  }
}

fn SymbolTable.innermost(self) -> Scope { @scopes.last() else outermost }

// Closes the innermost scope, which can't be the outermost one.
pub fn SymbolTable.close(edit self) -> ignorable Report<T> {
  require @depth() > 0
  tested claim @depth() == (old self).depth() - 1

  scope = @scopes.remove(@scopes.size - 1)
  var report = @leave(scope)
  if scope.opened_at == @function.scope.opened_at { @leave_function(edit report) }
  report
}

// Closes the outermost scope, once all the others have been closed.
pub fn SymbolTable.finish(take self) -> Report<T> {
  require @depth() == 0

  var report = @leave(outermost)
  @deferred.each_waiting((namespace, name, site) => {
    report.undeclared.push(DeferredUse { namespace: Namespace(namespace), name, site })
  })

  report
}

fn SymbolTable.leave(edit self, scope: Scope) -> Report<T> {
  var report = Report<T> {}
  for position in scope.first_binding..@bindings.size() {
    if @bindings.at(position).first_deferred < @deferred.count() {
      @settle(position, scope, edit report.settled)
    }

    binding = @bindings.at(position)
    if binding.last_used == never_used { report.unused.push(@declaration_at(position)) }
    if binding.is_escaping { report.escaping.push(@declaration_at(position)) }
  }

  @bindings.truncate(scope.first_binding)
  report
}

// Answers the deferred uses that a binding of the closing scope covers.
fn SymbolTable.settle(edit self, position: Int, scope: Scope, edit settled: List<Settled<T>>) {
  Binding { value, depth, first_deferred, .. } = @bindings.at(position)
  (namespace, name) = (@bindings.namespace_at(position), @bindings.name_at(position))
  start = settled.size
  @deferred.settle(namespace, name, first_deferred, use => {
    meaning = Meaning { value, depth, is_captured: use.function > scope.opened_at }
    settled.push(Settled { site: use.site, meaning })
  })

  settled[start..].reverse()
  edit binding = @bindings.at(position)
  for answer in settled[start..] {
    binding.last_used = @now
    if answer.meaning.is_captured { binding.is_escaping = true }
  }
}

// Reports the innermost function's captures. The function around it inherits those that are outside
// it too, unless it has them already. Doing that here keeps a lookup from visiting each function.
fn SymbolTable.leave_function(edit self, edit report: Report<T>) {
  closing = replace(edit @function, @outer_functions.remove(@outer_functions.size - 1))

  report.captures.reserve(@captures.size - closing.first_capture)
  var kept = closing.first_capture
  for at in closing.first_capture..@captures.size {
    capture = @captures[at]
    report.captures.push(@declaration_at(capture.position))
    if @function.is_new_capture(capture) {
      @captures[kept] = capture
      kept += 1
    }
  }

  @captures.truncate(kept)
  @deferred.leave_function(closing.deferred, @function.deferred, (namespace, name, site) => {
    report.deferred_captures.push(DeferredUse { namespace: Namespace(namespace), name, site })
  })
}

fn Function.is_new_capture(self, capture: Capture) -> Bool {
  capture.used_before < @scope.opened_at and capture.position < @scope.first_binding
}

// Gives a name a meaning from here to the end of the innermost scope.
pub fn SymbolTable.declare(edit self, namespace: Namespace, name: Str, take value: T)
    fails Duplicate<T> {
  tested claim fails == (old self).is_declared_here(namespace, name)
  tested claim if fails Duplicate(refusal) {
    (old self).is_visible(namespace, name, refusal.earlier)
  }

  tested claim if fails { identical(self, old self) }

  place = @place_to_declare(namespace, name)
  @bindings.push(place, name, Binding {
    value,
    depth: u32(@depth()),
    first_deferred: @deferred.count(),
  })
}

// Gives a name a meaning in the whole of the innermost scope, including the uses that have been
// deferred since it opened.
pub fn SymbolTable.hoist(edit self, namespace: Namespace, name: Str, take value: T)
    fails Duplicate<T> | AlreadyResolved<T> {
  tested claim (fails Duplicate(_)) == (old self).is_declared_here(namespace, name)
  tested claim if fails Duplicate(refusal) {
    (old self).is_visible(namespace, name, refusal.earlier)
  }

  tested claim if fails { identical(self, old self) }

  place = @place_to_declare(namespace, name)
  scope = @innermost()
  if place.newest() is some(outer) and @bindings.at(outer).last_used >= scope.opened_at {
    fail AlreadyResolved { outer: @declaration_at(outer) }
  }

  @bindings.push(place, name, Binding {
    value,
    depth: u32(@depth()),
    first_deferred: scope.first_deferred,
  })
}

inline fn SymbolTable.place_to_declare(self, namespace: Namespace, name: Str) -> Place {
  place = @bindings.find(u32(namespace), name)
  if place.newest() is some(visible) and @bindings.at(visible).depth == @depth() {
    fail Duplicate { earlier: @declaration_at(visible) }
  }

  place
}

// Uses a name that may be hoisted later. The answer is in the report of the scope that declares it,
// or else in the `undeclared` list from `finish`. `site` is any number by which you'll know this
// use.
pub fn SymbolTable.defer(edit self, namespace: Namespace, name: Str, site: Int) {
  @deferred.add(u32(namespace), name, site, @function.scope.opened_at, @function.deferred)
}

// Uses a name, and returns what it means here, or none if no open scope has declared it yet.
pub fn SymbolTable.resolve(edit self, namespace: Namespace, name: Str) -> Meaning<T>? {
  tested claim identical(result, (old self).peek(namespace, name))

  position = try @bindings.find(u32(namespace), name).newest()
  edit binding = @bindings.at(position)
  capture = Capture { position, used_before: replace(edit binding.last_used, @now) }
  if @function.is_new_capture(capture) {
    binding.is_escaping = true
    @captures.push(capture)
  }

  @meaning_at(position)
}

// Returns what `resolve` would, without counting as a use. It suits a warning about shadowing.
pub fn SymbolTable.peek(self, namespace: Namespace, name: Str) -> Meaning<T>? {
  @meaning_at(try @bindings.find(u32(namespace), name).newest())
}

fn SymbolTable.meaning_at(self, position: Int) -> Meaning<T> {
  binding = @bindings.at(position)
  is_captured = position < @function.scope.first_binding
  Meaning { value: binding.value, depth: binding.depth, is_captured }
}

fn SymbolTable.declaration_at(self, position: Int) -> Declaration<T> {
  binding = @bindings.at(position)
  Declaration {
    namespace: Namespace(@bindings.namespace_at(position)),
    name: @bindings.text_at(position),
    value: binding.value,
    depth: binding.depth,
  }
}

// The claims above describe a refusal in terms of what `peek` would have found.

spec fn SymbolTable.is_declared_here(self, namespace: Namespace, name: Str) -> Bool {
  @peek(namespace, name) is some(meaning) and meaning.depth == @depth()
}

spec fn SymbolTable.is_visible(
  self,
  namespace: Namespace,
  name: Str,
  declaration: Declaration<T>,
) -> Bool {
  @peek(namespace, name) is some(meaning)
    and identical(meaning.value, declaration.value)
    and meaning.depth == declaration.depth
}
