// Declaring a name in the innermost scope, either from here on or for the whole of it.

part of scopes

// The scope has already declared this name.
pub data Duplicate<T: Copy + Owned> { earlier: Declaration<T> }

Duplicate<T> is Shown {
  fn text(self) -> Text { "{@earlier.name} is already declared in this scope" }
}

// Hoisting the name would change the meaning of a use that `resolve` has answered with `outer`.
pub data AlreadyResolved<T: Copy + Owned> { outer: Declaration<T> }

AlreadyResolved<T> is Shown {
  fn text(self) -> Text {
    "{@outer.name} has already been used in this scope with its outer meaning"
  }
}

// How much of its scope a declaration covers. A hoisted one covers the uses deferred before it too.
type Coverage = from_here | whole_scope

// Where a name goes that the innermost scope has accepted, and what it was accepted to cover. Every
// declaration or import gets one from `vacancy_to_declare` or `vacancy_to_hoist`, which refuse
// before anything has changed, and then gives it to `bind`.
type Vacancy { place: Place, coverage: Coverage }

// The stack has one of these for each declaration. `hidden` is the position of the binding that its
// name had before. The declaration covers the deferred uses from `first_deferred` on, unless an
// inner one settles them first.
type Undo { name_number: NameNumber, hidden: u32, first_deferred: UseNumber }

// Gives a name a meaning from here to the end of the innermost scope.
pub fn SymbolTable.declare(edit self, namespace: Namespace, name: Str, take value: T)
    fails Duplicate<T> {
  claim if (old self).is_valid() { fails == (old self).is_declared_here(namespace, name) }
  claim if fails { identical(self, old self) }
  claim if (old self).is_valid() and fails Duplicate(refusal) {
    identical(some(refusal.earlier), (old self).visible(namespace, name))
  }

  claim if succeeds { @has_added(old self, namespace, name, value) }
  claim if (old self).is_valid() and succeeds { @has_offered(old self, namespace, name, value) }
  claim terminates

  vacancy = @vacancy_to_declare(namespace, name)
  @offer_member(namespace, name, value)
  @bind(vacancy, name, value)
}

// Gives a name a meaning in the whole of the innermost scope, including the uses that have been
// deferred since it opened.
pub fn SymbolTable.hoist(edit self, namespace: Namespace, name: Str, take value: T)
    fails Duplicate<T> | AlreadyResolved<T> {
  claim if (old self).is_valid() {
    (fails Duplicate(_)) == (old self).is_declared_here(namespace, name)
  }

  claim if fails { identical(self, old self) }
  claim if (old self).is_valid() and fails Duplicate(refusal) {
    identical(some(refusal.earlier), (old self).visible(namespace, name))
  }

  claim if succeeds { @has_added(old self, namespace, name, value) }
  claim if (old self).is_valid() and succeeds { @has_offered(old self, namespace, name, value) }
  claim terminates

  // It refuses any other name only if `resolve` has answered for it since this scope opened.
  claim if (old self).is_valid() {
    (fails AlreadyResolved(_)) == (old self).has_outer_answer(namespace, name)
  }

  claim if (old self).is_valid() and fails AlreadyResolved(refusal) {
    identical(some(refusal.outer), (old self).visible(namespace, name))
  }

  vacancy = @vacancy_to_hoist(namespace, name)
  @offer_member(namespace, name, value)
  @bind(vacancy, name, value)
}

inline fn SymbolTable.vacancy_to_declare(self, namespace: Namespace, name: Str) -> Vacancy {
  place = @find(namespace, name)
  if @names.binding_of(place.name_number).depth == @depth() {
    fail Duplicate { earlier: @declaration_of(place.name_number) }
  }

  Vacancy { place, coverage: :from_here }
}

inline fn SymbolTable.vacancy_to_hoist(self, namespace: Namespace, name: Str) -> Vacancy {
  place = @vacancy_to_declare(namespace, name).place
  if @names.binding_of(place.name_number).last_touched >= @innermost().opened_at {
    fail AlreadyResolved { outer: @declaration_of(place.name_number) }
  }

  Vacancy { place, coverage: :whole_scope }
}

inline fn SymbolTable.bind(edit self, vacancy: Vacancy, name: Str, take value: T) {
  spec namespace = Namespace(vacancy.place.key.namespace)

  proved require @is_vacant(vacancy.place, name)
  claim if (old self).is_valid() { @is_valid() }
  claim @has_added(old self, namespace, name, value) and @names.hasher == old @names.hasher
  claim @touched_at == old @touched_at + [@now]

  first_deferred = match vacancy.coverage {
    :from_here => @deferred.count()
    :whole_scope => @innermost().first_deferred
  }

  @function.declared |= vacancy.place.key.bit()
  name_number = @names.add(vacancy.place, name)
  @touched_at = proof_only(@touched_at + [@now])
  @declarations =
    proof_only(@declarations + [Declaration { namespace, name, value, depth: @depth() }])
  hidden = replace(edit @names.binding_of(name_number), Binding {
    value,
    last_touched: @now,
    depth: u32(@depth()),
    position: proof_only(@stack.size),
  })

  // The declarations that hide nothing all share the blank binding at position 0.
  is_hiding = hidden.depth != nothing
  hidden_at = if is_hiding { u32(@hidden.size) } else { 0 }
  @stack.push(Undo { name_number, hidden: hidden_at, first_deferred })
  push_if(edit @hidden, hidden, is_hiding)

  // It may cover uses whose lookups were put off.
  if vacancy.coverage is :whole_scope { @link_uses() }
}

// Claims are written in these terms.

// Whether this is the name's place, and the innermost scope hasn't declared it.
spec fn SymbolTable.is_vacant(self, place: Place, name: Str) -> Bool {
  @names.is_place_of(NameId.of(place.key, name), place)
    and NameId.of(place.key, name) == @names.id_for(place.key.namespace, name)
    and @names.binding(place.name_number).depth != @depth()
}

spec fn SymbolTable.is_declared_here(self, namespace: Namespace, name: Str) -> Bool {
  @visible(namespace, name) is some(found) and found.depth == @depth()
}

spec fn SymbolTable.has_outer_answer(self, namespace: Namespace, name: Str) -> Bool {
  @position_of(namespace, name) is some(position) and @was_resolved_in(@depth(), position)
}

// The table has what it had before, and this declaration in its innermost scope.
spec fn SymbolTable.has_added(
  self,
  before: SymbolTable<T>,
  namespace: Namespace,
  name: Str,
  value: T,
) -> Bool {
  @depth() == before.depth()
    and identical(
      @declarations,
      before.declarations + [Declaration { namespace, name, value, depth: @depth() }],
    )
}
