// Importing a module's members. An import is an ordinary declaration, with a Link (modules.stet) by
// which a use of it reaches the member.

part of scopes

// The module has no such member, or none so far if it's still open.
pub data NoSuchMember { module: Module, namespace: Namespace, name: Text }

NoSuchMember is Shown {
  fn text(self) -> Text { "the module has no member named {@name}" }
}

// Declares a module's member in the innermost scope, under `new_name` if there's one. This isn't a
// use of the member, but a use of the import is.
pub fn SymbolTable.import_member(
  edit self,
  module: Module,
  namespace: Namespace,
  name: Str,
  new_name: Str? = none,
) fails NoSuchMember | Duplicate<T> {
  spec member = (old self).member_of(module, namespace, name)

  claim if (old self).is_valid() { module.is_from(@table_number) }
  claim (fails NoSuchMember(_)) == (member is none)
  claim if (old self).is_valid() and member is not none {
    fails == (old self).is_declared_here(namespace, new_name else name)
  }

  claim if (old self).is_valid() and fails Duplicate(refusal) {
    identical(some(refusal.earlier), (old self).visible(namespace, new_name else name))
  }

  claim if succeeds {
    member is some(found) and @has_added(old self, namespace, new_name else name, found.value)
  }

  claim if fails { identical(self, old self) }
  claim terminates

  member_number = @known_modules().find(module, namespace, name)
    else fail NoSuchMember { module, namespace, name }
  vacancy = @vacancy_to_declare(namespace, new_name else name)
  @bind_import(vacancy, new_name else name, member_number, :imported)
}

// Imports as `import_member` does, but for the whole of the innermost scope, including the uses
// that have been deferred since it opened.
pub fn SymbolTable.hoist_import(
  edit self,
  module: Module,
  namespace: Namespace,
  name: Str,
  new_name: Str? = none,
) fails NoSuchMember | Duplicate<T> | AlreadyResolved<T> {
  spec member = (old self).member_of(module, namespace, name)

  claim if (old self).is_valid() { module.is_from(@table_number) }
  claim (fails NoSuchMember(_)) == (member is none)
  claim if (old self).is_valid() and member is not none {
    (fails Duplicate(_)) == (old self).is_declared_here(namespace, new_name else name)
      and (fails AlreadyResolved(_)) == (old self).has_outer_answer(namespace, new_name else name)
  }

  claim if (old self).is_valid() and fails Duplicate(refusal) {
    identical(some(refusal.earlier), (old self).visible(namespace, new_name else name))
  }

  claim if (old self).is_valid() and fails AlreadyResolved(refusal) {
    identical(some(refusal.outer), (old self).visible(namespace, new_name else name))
  }

  claim if succeeds {
    member is some(found) and @has_added(old self, namespace, new_name else name, found.value)
  }

  claim if fails { identical(self, old self) }
  claim terminates

  member_number = @known_modules().find(module, namespace, name)
    else fail NoSuchMember { module, namespace, name }
  vacancy = @vacancy_to_hoist(namespace, new_name else name)
  @bind_import(vacancy, new_name else name, member_number, :imported)
}

// Imports each member that the module has now, in order. It skips any name that the innermost scope
// already has, and returns the earlier declaration of each.
pub fn SymbolTable.import_all(edit self, module: Module) -> List<Declaration<T>> {
  claim if (old self).is_valid() { module.is_from(@table_number) }
  claim @has_only_added(old self)
  claim terminates

  @import_each(module, :from_here)
}

// Imports as `import_all` does, but for the whole of the innermost scope. It also skips any name
// that `hoist` would refuse as already resolved, and returns its outer declaration among the
// others.
pub fn SymbolTable.hoist_import_all(edit self, module: Module) -> List<Declaration<T>> {
  claim if (old self).is_valid() { module.is_from(@table_number) }
  claim @has_only_added(old self)
  claim terminates

  @import_each(module, :whole_scope)
}

inline fn SymbolTable.import_each(
  edit self,
  module: Module,
  coverage: Coverage,
) -> List<Declaration<T>> {
  member_numbers = copy @known_modules().member_numbers_of(module)
  origin = @known_modules().add_bulk_import(module, @depth())
  var skipped = List<Declaration<T>>()
  for member_number in member_numbers {
    invariant @has_only_added(old self) and @names.hasher == old @names.hasher
    invariant @keeps_members_of(old self)
    invariant @scopes == old @scopes and @is_function == old @is_function
    invariant if (old self).is_valid() {
      @is_valid() and (old @touched_at).is_prefix_of(@touched_at)
    }

    member = @known_modules().declaration(member_number)
    vacancy = match coverage {
      :from_here => @vacancy_to_declare(member.namespace, member.name)
      :whole_scope => @vacancy_to_hoist(member.namespace, member.name)
    } catch e {
      skipped.push(match e {
        Duplicate(duplicate) => duplicate.earlier
        AlreadyResolved(resolved) => resolved.outer
      })

      continue
    }

    @bind_import(vacancy, member.name, member_number, origin)
  }

  skipped
}

inline fn SymbolTable.bind_import(
  edit self,
  vacancy: Vacancy,
  name: Str,
  member_number: MemberNumber,
  origin: Origin,
) {
  spec namespace = Namespace(vacancy.place.key.namespace)

  proved require @is_vacant(vacancy.place, name)
  claim if (old self).is_valid() { @is_valid() }
  claim @has_added(old self, namespace, name, (old self).known_modules().value_of(member_number))
  claim @keeps_members_of(old self)
  claim @touched_at == old @touched_at + [@now]
  claim @names.hasher == old @names.hasher
    and @scopes == old @scopes
    and @is_function == old @is_function

  @known_modules().add_link(Link { position: @stack.size, member_number, origin })
  @bind(vacancy, name, @known_modules().value_of(member_number))
}

// Claims are written in these terms.

// The table has what it had before, and anything new is in its innermost scope.
spec fn SymbolTable.has_only_added(self, before: SymbolTable<T>) -> Bool {
  before.declarations.size <= @declarations.size
    and identical(@declarations[..before.declarations.size], before.declarations)
    and every at in before.declarations.size..@declarations.size {
      @declarations[at].depth == @depth()
    }
}

spec fn SymbolTable.keeps_members_of(self, before: SymbolTable<T>) -> Bool {
  if before.modules is some(earlier) {
    @modules is some(known) and known.keeps_members_of(earlier)
  } else {
    @modules is none
  }
}
