// A compiler's symbol table. It finds the innermost meaning of a name in one lookup, and leaves a
// scope by undoing only that scope's own declarations.

pub module

part scopes/changes
part scopes/members
part scopes/imports
part scopes/blocks
part scopes/functions
part proofs/scopes

import ./deferred { Chain, DeferredUses, FunctionStart, is_since, outermost_start, uses_in_cache }
import ./modules { Link, Modules, Origin }
import ./name_key { Hasher, is_short, short_key }
import ./name_table { Binding, NameId, NameTable, Place, Time, nothing }
import ./push_if { push_if }
import ./saved_values { SavedValue, SavedValues }

// Names in different namespaces never hide or clash with each other. Number them as you like, as in
// `const types = Namespace(1)`.
pub type Namespace = distinct u32

// `value` is what the caller declared the name to mean, or last changed it to. `depth` counts the
// scopes around the one that declares it, so it's 0 in the outermost.
pub data Declaration<T: Copy + Owned> { namespace: Namespace, name: Text, value: T, depth: Size }

// What a use of a name refers to. It's captured if the use is in a function and the declaration is
// outside that function.
pub data Meaning<T: Copy + Owned> { value: T, depth: Size, is_captured: Bool }

// A use that was passed to `defer`.
pub data DeferredUse { namespace: Namespace, name: Text, site: Int }

// The answer to the deferred use at `site`.
pub data Settled<T: Copy + Owned> { site: Int, meaning: Meaning<T> }

// The scope has already declared this name.
pub data Duplicate<T: Copy + Owned> { earlier: Declaration<T> }

Duplicate<T> is Shown {
  fn text(self) -> Text { "{@earlier.name} is already declared in this scope" }
}

// Hoisting the name would change the meaning of a use that `resolve` has answered with `outer`.
pub data AlreadyResolved<T: Copy + Owned> { outer: Declaration<T> }

AlreadyResolved<T> is Shown {
  fn text(self) -> Text {
    "{@outer.name} has already been used in this scope with its outer meaning"
  }
}

// The stack has one of these for each declaration. `name` is a number in the table of names, and
// `hidden` is the position of the binding that it had before. The declaration covers the deferred
// uses from `first_deferred` on, unless an inner one settles them first.
type Undo { name: u32, hidden: u32, first_deferred: u32 }

// T is what a name means to the caller. Each answer has a copy of it, so keep it small, such as an
// index into your own list of declarations.
//
// `hidden[0]` always has no value, and is what a declaration hides if it hides nothing.
pub type SymbolTable<T: Copy + Owned> {
  number: u32,
  names: NameTable<T>,
  stack: List<Undo> = [],
  hidden: List<Binding<T>> = [Binding {}],
  deferred: DeferredUses,
  now: Time = outermost.opened_at,
  scopes: List<Scope> = [],
  function: Function = Function {
    opened_at: outermost.opened_at,
    depth: 0,
    first_capture: 0,
    deferred: outermost_start,
  },
  outer_functions: List<Function> = [],
  captures: List<Capture> = [],
  saved: SavedValues<T>,

  // This is made when the first module opens, since even an empty one would slow a small table.
  modules: Box<Modules<T>>? = none,

  // For proofs, what the open scopes have declared, oldest first, and which of `scopes` are
  // functions.
  pub readonly declarations: ProofOnly<List<Declaration<T>>> = proof_only([]),
  pub readonly is_function: ProofOnly<List<Bool>> = proof_only([]),

  // When each of `declarations` was made or last resolved.
  touched_at: ProofOnly<List<Time>> = proof_only([]),
}
  // A new table is valid, so every table that a caller can have is.
  claim every pub method {
    if (old self).is_valid() { @is_valid() }
  }

  // Nothing but declaring, importing or changing a name or closing a scope changes what's declared.
  claim every pub method except [
    declare,
    hoist,
    import_member,
    import_all,
    hoist_import,
    hoist_import_all,
    change,
    close,
  ] { identical(@declarations, old @declarations) }

  // No call changes what any scope that's still open would bring back by closing.
  claim every pub method {
    if (old self).is_valid() {
      @keeps_outer_values_of(old self, min(@depth(), (old self).depth()))
    }
  }

  // Nothing but opening or closing a scope changes which are open.
  claim every pub method except [open_block, open_function, open_module, close] {
    @depth() == (old self).depth() and @is_function == old @is_function
  }

  // Nothing but `resolve` changes what has been resolved in a scope.
  claim every pub method except [resolve] {
    if (old self).is_valid() { @has_only_resolved(old self, none) }
  }

  // Nothing but declaring, hoisting or changing a name, or closing a scope, changes any module's
  // members.
  claim every pub method except [declare, hoist, change, close] {
    every module: Module {
      every namespace: Namespace {
        every name: Text {
          identical(
            @member_of(module, namespace, name),
            (old self).member_of(module, namespace, name),
          )
        }
      }
    }
  }

  // Nothing but opening a module or closing a scope changes which modules are open.
  claim every pub method except [open_module, close] {
    every module: Module {
      every depth: Int {
        @is_open_at(module, depth) == (old self).is_open_at(module, depth)
      }
    }
  }

  // A handle stays good.
  claim every pub method {
    every module: Module {
      if (old self).has_opened(module) { @has_opened(module) }
    }
  }

  // A table keeps its seed and its number.
  claim every pub method {
    @names.hasher == old @names.hasher and @number == old @number
  }

// Returns a table whose outermost scope is open. If the names come from someone who might choose
// them to collide, pass a random seed. It only affects speed. Give each table its own number, so
// that none can take another's handle for its own.
pub fn SymbolTable.new(seed: u64 = 0, number: u32 = 0) -> SymbolTable<T> {
  claim result.depth() == 0
  claim result.is_valid() and result.declarations.is_empty()
  claim result.names.hasher == Hasher.new(seed) and result.number == number

  SymbolTable {
    number,
    names: NameTable.new(seed),
    deferred: DeferredUses.new(),
    saved: SavedValues.new(),
  }
}

// Returns how many scopes are open inside the outermost one.
pub fn SymbolTable.depth(self) -> Size { @scopes.size }

// Gives a name a meaning from here to the end of the innermost scope.
pub fn SymbolTable.declare(edit self, namespace: Namespace, name: Str, take value: T)
    fails Duplicate<T> {
  claim if (old self).is_valid() { fails == (old self).is_declared_here(namespace, name) }
  claim if fails { identical(self, old self) }
  claim if (old self).is_valid() and fails Duplicate(refusal) {
    identical(some(refusal.earlier), (old self).visible(namespace, name))
  }

  claim if succeeds { @has_added(old self, namespace, name, value) }
  claim if (old self).is_valid() and succeeds { @has_offered(old self, namespace, name, value) }
  claim terminates

  place = @place_to_declare(namespace, name)
  @offer_member(namespace, name, value)
  @bind(place, name, value, @deferred.count())
}

// Gives a name a meaning in the whole of the innermost scope, including the uses that have been
// deferred since it opened.
pub fn SymbolTable.hoist(edit self, namespace: Namespace, name: Str, take value: T)
    fails Duplicate<T> | AlreadyResolved<T> {
  claim if (old self).is_valid() {
    (fails Duplicate(_)) == (old self).is_declared_here(namespace, name)
  }

  claim if fails { identical(self, old self) }
  claim if (old self).is_valid() and fails Duplicate(refusal) {
    identical(some(refusal.earlier), (old self).visible(namespace, name))
  }

  claim if succeeds { @has_added(old self, namespace, name, value) }
  claim if (old self).is_valid() and succeeds { @has_offered(old self, namespace, name, value) }
  claim terminates

  // It refuses any other name only if `resolve` has answered for it since this scope opened.
  claim if (old self).is_valid() {
    (fails AlreadyResolved(_)) == (old self).has_outer_answer(namespace, name)
  }

  claim if (old self).is_valid() and fails AlreadyResolved(refusal) {
    identical(some(refusal.outer), (old self).visible(namespace, name))
  }

  place = @place_to_hoist(namespace, name)
  @offer_member(namespace, name, value)
  @bind(place, name, value, @innermost().first_deferred)
  @link_uses()
}

inline fn SymbolTable.find(self, namespace: Namespace, name: Str) -> Place {
  claim @names.is_place_of(@names.id_for(u32(namespace), name), result)
  claim @names.id_for(u32(namespace), name) == NameId.of(result.key, name)
  claim if @is_valid() {
    @names.binding(result.number).position == (@position_of(namespace, name) else -1)
  }

  @names.find(u32(namespace), name)
}

inline fn SymbolTable.place_to_declare(self, namespace: Namespace, name: Str) -> Place {
  place = @find(namespace, name)
  if @names.binding_of(place.number).depth == @depth() {
    fail Duplicate { earlier: @declaration_of(place.number) }
  }

  place
}

inline fn SymbolTable.place_to_hoist(self, namespace: Namespace, name: Str) -> Place {
  place = @place_to_declare(namespace, name)
  if @names.binding_of(place.number).last_touched >= @innermost().opened_at {
    fail AlreadyResolved { outer: @declaration_of(place.number) }
  }

  place
}

inline fn SymbolTable.bind(edit self, place: Place, name: Str, take value: T, first_deferred: u32) {
  spec namespace = Namespace(place.key.namespace)

  proved require @names.is_place_of(NameId.of(place.key, name), place)
  proved require NameId.of(place.key, name) == @names.id_for(u32(namespace), name)
  proved require @names.binding(place.number).depth != @depth()
  claim if (old self).is_valid() { @is_valid() }
  claim @has_added(old self, namespace, name, value) and @names.hasher == old @names.hasher
  claim @touched_at == old @touched_at + [@now]

  @function.declared |= place.key.bit()
  number = @names.add(place, name)
  @touched_at = proof_only(@touched_at + [@now])
  @declarations =
    proof_only(@declarations + [Declaration { namespace, name, value, depth: @depth() }])
  hidden = replace(edit @names.binding_of(number), Binding {
    value,
    last_touched: @now,
    depth: u32(@depth()),
    position: proof_only(@stack.size),
  })

  is_hiding = hidden.depth != nothing
  @stack.push(Undo { name: number, hidden: u32(@hidden.size) * u32(is_hiding), first_deferred })
  push_if(edit @hidden, hidden, is_hiding)
}

// Uses a name that may be hoisted later. The answer is in the report of the scope that declares it,
// or else in the `undeclared` list from `finish`. `site` is any number by which you'll know this
// use.
pub fn SymbolTable.defer(edit self, namespace: Namespace, name: Str, site: Int) {
  claim terminates

  // In a large table, the lookup is put off if nothing in this function can settle the use. Only a
  // name that the function has declared could, or one that it hoists later, and hoisting sees to
  // that.
  if @names.is_large() and @function.depth > 0 and is_short(name) {
    key = short_key(u32(namespace), name)
    if @function.declared & key.bit() == 0 {
      return @deferred.add_unlinked(edit @names, key, site, @function.depth, @function.deferred)
    }
  }

  @link_uses()
  number = @names.add(@names.find(u32(namespace), name), name)
  @deferred.add(edit @names, number, site, @function.depth, @function.deferred)
}

inline fn SymbolTable.link_uses(edit self) {
  claim if (old self).has_right_bindings() { @has_right_bindings() }

  @deferred.link(edit @names, @function.deferred)
}

// Uses a name, and returns what it means here, or none if no open scope has declared it yet.
pub fn SymbolTable.resolve(edit self, namespace: Namespace, name: Str) -> Meaning<T>? {
  claim if (old self).is_valid() { identical(result, (old self).meaning_of(namespace, name)) }
  claim if (old self).is_valid() {
    @has_only_resolved(old self, (old self).position_of(namespace, name))
  }

  claim terminates

  number = @find(namespace, name).number
  edit binding = @names.binding_of(number)
  if binding.value is none { return none }

  // If the function had declared the name or used it already, it would have been touched since.
  used_before = replace(edit binding.last_touched, @now)
  binding.is_used = true
  @touched_at = proof_only(with_time(@touched_at, binding.position, @now))
  is_new = used_before < @function.opened_at
  push_if(edit @captures, Capture { name: number, used_before }, is_new)
  meaning_in(binding, @function.depth)
}

// Returns what `resolve` would, without counting as a use. It suits a warning about shadowing.
pub fn SymbolTable.peek(self, namespace: Namespace, name: Str) -> Meaning<T>? {
  // It finds the innermost declaration of this name in this namespace, if there's any.
  claim if @is_valid() { identical(result, @meaning_of(namespace, name)) }

  // It never misses a declaration, or passes over one for another that's further out.
  claim if @is_valid() {
    every each in @declarations {
      if each.namespace == namespace and each.name == name {
        result is some(found)
          and (found.depth > each.depth
            or (found.depth == each.depth and identical(found.value, each.value)))
      }
    }
  }

  claim terminates

  binding = @names.binding_of(@find(namespace, name).number)
  if binding.value is none { return none }
  meaning_in(binding, @function.depth)
}

// Returns what the binding means to a use whose innermost function is at this depth.
inline fn meaning_in<T: Copy + Owned>(binding: Binding<T>, function_depth: u32) -> Meaning<T> {
  Meaning {
    value: binding.value else panic("it's visible"),
    depth: binding.depth,
    is_captured: binding.depth < function_depth,
  }
}

inline fn SymbolTable.declaration_of(self, number: u32) -> Declaration<T> {
  declaration(@names, number, @names.binding_of(number))
}

inline fn declaration<T: Copy + Owned>(
  names: NameTable<T>,
  number: u32,
  binding: Binding<T>,
) -> Declaration<T> {
  Declaration {
    namespace: Namespace(names.namespace_of(number)),
    name: names.text_of(number),
    value: binding.value else panic("it's visible"),
    depth: binding.depth,
  }
}

inline fn deferred_use<T: Owned>(names: NameTable<T>, number: u32, site: Int) -> DeferredUse {
  DeferredUse {
    namespace: Namespace(names.namespace_of(number)),
    name: names.text_of(number),
    site,
  }
}

// The claims above are written in these terms. proofs/scopes.stet says what makes a table valid.
// None of them may call `peek`, or an importer can't prove the package's claims again.

// Scopes nest, so a name's newest declaration that's still open is its innermost.
pub spec fn SymbolTable.position_of(self, namespace: Namespace, name: Str) -> Int? {
  @declarations.find_last_where(each => each.namespace == namespace and each.name == name)
}

pub spec fn SymbolTable.visible(self, namespace: Namespace, name: Str) -> Declaration<T>? {
  @declarations[try @position_of(namespace, name)]
}

pub spec fn SymbolTable.meaning_of(self, namespace: Namespace, name: Str) -> Meaning<T>? {
  found = try @visible(namespace, name)
  Meaning {
    value: found.value,
    depth: found.depth,
    is_captured: any inner in found.depth..@is_function.size { @is_function[inner] },
  }
}

// Whether a declaration from outside the open scope at this depth has been resolved inside it.
pub spec fn SymbolTable.was_resolved_in(self, depth: Int, position: Int) -> Bool {
  0 <= position < min(@declarations.size, @touched_at.size)
    and @declarations[position].depth < depth <= @scopes.size
    and @touched_at[position] >= @scopes[depth - 1].opened_at
}

// Each scope that's still open has resolved what it had before, and the declaration at `used`.
spec fn SymbolTable.has_only_resolved(self, before: SymbolTable<T>, used: Int?) -> Bool {
  every depth in 1..=min(@depth(), before.depth()) {
    every at in 0..before.declarations.size {
      @was_resolved_in(depth, at)
        == (before.was_resolved_in(depth, at)
          or (used == at and before.declarations[at].depth < depth))
    }
  }
}

spec fn SymbolTable.has_outer_answer(self, namespace: Namespace, name: Str) -> Bool {
  @position_of(namespace, name) is some(position) and @was_resolved_in(@depth(), position)
}

// The table has what it had before, and this declaration in its innermost scope.
spec fn SymbolTable.has_added(
  self,
  before: SymbolTable<T>,
  namespace: Namespace,
  name: Str,
  value: T,
) -> Bool {
  @depth() == before.depth()
    and identical(
      @declarations,
      before.declarations + [Declaration { namespace, name, value, depth: @depth() }],
    )
}

spec fn SymbolTable.is_declared_here(self, namespace: Namespace, name: Str) -> Bool {
  @visible(namespace, name) is some(found) and found.depth == @depth()
}
