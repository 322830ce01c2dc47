// Opening a module, and looking inside one. Its members outlast it in Modules (modules.stet).

part of scopes

// A handle to a module. It's good in the table that gave it. Every call that takes one panics in a
// table with a different number.
pub type Module = modules.Module

// A member of `module` that nothing used, by any route.
pub data UnusedMember<T: Copy + Owned> { module: Module, member: Declaration<T> }

// Opens a block whose own declarations are its members. The handle reaches them from anywhere, both
// while it's open and after it has closed.
pub fn SymbolTable.open_module(edit self) -> Module {
  claim @depth() == (old self).depth() + 1
  claim @is_function == old @is_function + [false]
  claim terminates

  // The module is a new one, and has no members yet.
  claim @has_opened(result) and not (old self).has_opened(result)
  claim if (old self).is_valid() { result.is_from(@table_number) }
  claim if (old self).is_valid() {
    every namespace: Namespace {
      every name: Text { @member_of(result, namespace, name) is none }
    }
  }

  claim if (old self).is_valid() {
    every module: Module {
      every depth: Int {
        @is_open_at(module, depth)
          == ((old self).is_open_at(module, depth) or (module == result and depth == @depth()))
      }
    }
  }

  @open_block()
  if @modules is none { @modules = Box.of(Modules.new(@names.hasher, @table_number)) }
  @known_modules().enter(@depth())
}

// Every call that takes a handle starts here. A table that has opened no module has given out no
// handle, so this panic is how it refuses another table's, even one with the same number. In any
// other table, `Modules.module_number_of` does the refusing.
inline fn SymbolTable.known_modules(self) -> edit Modules<T> {
  (@modules else panic("this table has opened no module")).value
}

// If the innermost scope is a module, makes a member of the declaration that's about to be bound.
inline fn SymbolTable.offer_member(edit self, namespace: Namespace, name: Str, value: T) {
  if @modules?.open_at(@depth()) is some(module_number) {
    @known_modules()
      .add(module_number, Declaration { namespace, name, value, depth: @depth() }, @stack.size)
  }
}

// Uses a module's member, and returns it, or none if the module has no such member yet. Wherever
// this use is, it's no capture, and doesn't stop a later `hoist`.
pub fn SymbolTable.resolve_member(
  edit self,
  module: Module,
  namespace: Namespace,
  name: Str,
) -> Declaration<T>? {
  claim if (old self).is_valid() { module.is_from(@table_number) }
  claim identical(result, (old self).member_of(module, namespace, name))
  claim terminates

  member_number = try @known_modules().find(module, namespace, name)
  @known_modules().mark_used(member_number)
  @known_modules().declaration(member_number)
}

// Returns what `resolve_member` would, without counting as a use.
pub fn SymbolTable.peek_member(
  self,
  module: Module,
  namespace: Namespace,
  name: Str,
) -> Declaration<T>? {
  claim if @is_valid() { module.is_from(@table_number) }
  claim identical(result, @member_of(module, namespace, name))
  claim terminates

  @known_modules().declaration(try @known_modules().find(module, namespace, name))
}

// Returns a module's members so far, in order of declaration. This uses none of them.
pub fn SymbolTable.members(self, module: Module) -> List<Declaration<T>> {
  claim if @is_valid() { module.is_from(@table_number) }
  claim terminates

  @known_modules()
    .member_numbers_of(module)
    .map(member_number => @known_modules().declaration(member_number))
}

// Tells the modules which of the innermost scope's declarations were used, and returns its
// `unused_imports`. This comes just before `leave`, so that a table without modules doesn't have to
// ask about each declaration.
fn SymbolTable.leave_modules(edit self) -> List<Module> {
  claim identical(self, SymbolTable { ..old self, names: @names, modules: @modules })
  claim @names.hasher == old @names.hasher
  claim if (old self).has_right_bindings() { @has_right_bindings() }

  (depth, first) = (@depth(), @innermost().first_undo)
  edit known = @modules else return []
  known.leave(depth, first, link => {
    invariant if (old self).has_right_bindings() { @has_right_bindings() }

    undo = @stack[link.position]
    is_used = @names.binding_of(undo.name_number).is_used
      or is_since(@names.newest_use_of(undo.name_number), undo.first_deferred)

    // This keeps it out of the scope's list of unused names, where only a single import belongs.
    if link.origin is not :imported { @names.binding_of(undo.name_number).is_used = true }
    is_used
  })
}

// Claims are written in these terms.

// What `peek_member` and `resolve_member` return.
pub spec fn SymbolTable.member_of(
  self,
  module: Module,
  namespace: Namespace,
  name: Str,
) -> Declaration<T>? {
  (try @modules).member_of(module, namespace, name)
}

pub spec fn SymbolTable.has_opened(self, module: Module) -> Bool {
  @modules is some(known) and known.has(module)
}

// Whether the module is the open scope at this depth.
pub spec fn SymbolTable.is_open_at(self, module: Module, depth: Int) -> Bool {
  @modules is some(known) and known.is_open_at(module, depth)
}

// If the innermost scope is a module, it has this new member. No other member has changed.
spec fn SymbolTable.has_offered(
  self,
  before: SymbolTable<T>,
  namespace: Namespace,
  name: Str,
  value: T,
) -> Bool {
  every module: Module {
    every other_space: Namespace {
      every other: Text {
        if @is_open_at(module, @depth()) and other_space == namespace and other == name {
          identical(
            @member_of(module, other_space, other),
            some(Declaration { namespace, name, value, depth: @depth() }),
          )
        } else {
          identical(
            @member_of(module, other_space, other),
            before.member_of(module, other_space, other),
          )
        }
      }
    }
  }
}
