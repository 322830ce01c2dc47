// A compiler's symbol table. It finds the innermost meaning of a name in one lookup, and leaves a
// scope by undoing only that scope's own declarations.
//
// This file has the table itself, and each feature is a part in scopes/, with its types and its
// calls. A spec function is at the end of the part that it's about, unless it says what makes a
// table valid, which is all that proofs/scopes.stet has. No spec function may call `peek`, or an
// importer can't prove the package's claims again.

pub module

part scopes/declaring  // declare, hoist
part scopes/lookups    // resolve, peek
part scopes/blocks     // open_block, close, finish
part scopes/functions  // open_function
part scopes/deferring  // defer
part scopes/changes    // change
part scopes/members    // open_module, resolve_member, peek_member, members
part scopes/imports    // import_member, hoist_import, import_all, hoist_import_all
part proofs/scopes

import ./deferred { Chain, DeferredUses, FunctionStart, is_since, outermost_start, uses_in_cache }
import ./modules { Link, MemberNumber, Modules, Origin }
import ./name_key { Hasher, is_short, short_key }
import ./name_table { Binding, NameId, NameNumber, NameTable, Place, Time, UseNumber, nothing }
import ./push_if { push_if }
import ./saved_values { SavedValue, SavedValues }

// Names in different namespaces never hide or clash with each other. Number them as you like, as in
// `const types = Namespace(1)`.
pub type Namespace = distinct u32

// `value` is what the caller declared the name to mean, or last changed it to. `depth` counts the
// scopes around the one that declares it, so it's 0 in the outermost.
pub data Declaration<T: Copy + Owned> { namespace: Namespace, name: Text, value: T, depth: Size }

// T is what a name means to the caller. Each answer has a copy of it, so keep it small, such as an
// index into your own list of declarations.
//
// `hidden[0]` always has no value, and is what a declaration hides if it hides nothing.
pub type SymbolTable<T: Copy + Owned> {
  table_number: u32,
  names: NameTable<T>,
  stack: List<Undo> = [],
  hidden: List<Binding<T>> = [Binding {}],
  deferred: DeferredUses,
  now: Time = outermost.opened_at,
  scopes: List<Scope> = [],
  function: Function = Function {
    opened_at: outermost.opened_at,
    depth: 0,
    first_capture: 0,
    deferred: outermost_start,
  },
  outer_functions: List<Function> = [],
  captures: List<Capture> = [],
  saved: SavedValues<T>,

  // This is made when the first module opens, since even an empty one would slow a small table.
  modules: Box<Modules<T>>? = none,

  // For proofs, what the open scopes have declared, oldest first, and which of `scopes` are
  // functions.
  pub readonly declarations: ProofOnly<List<Declaration<T>>> = proof_only([]),
  pub readonly is_function: ProofOnly<List<Bool>> = proof_only([]),

  // When each of `declarations` was made or last resolved.
  touched_at: ProofOnly<List<Time>> = proof_only([]),
}
  // A new table is valid, so every table that a caller can have is.
  claim every pub method {
    if (old self).is_valid() { @is_valid() }
  }

  // Nothing but declaring, importing or changing a name or closing a scope changes what's declared.
  claim every pub method except [
    declare,
    hoist,
    import_member,
    import_all,
    hoist_import,
    hoist_import_all,
    change,
    close,
  ] { identical(@declarations, old @declarations) }

  // No call changes what any scope that's still open would bring back by closing.
  claim every pub method {
    if (old self).is_valid() {
      @keeps_outer_values_of(old self, min(@depth(), (old self).depth()))
    }
  }

  // Nothing but opening or closing a scope changes which are open.
  claim every pub method except [open_block, open_function, open_module, close] {
    @depth() == (old self).depth() and @is_function == old @is_function
  }

  // Nothing but `resolve` changes what has been resolved in a scope.
  claim every pub method except [resolve] {
    if (old self).is_valid() { @has_only_resolved(old self, none) }
  }

  // Nothing but declaring, hoisting or changing a name, or closing a scope, changes any module's
  // members.
  claim every pub method except [declare, hoist, change, close] {
    every module: Module {
      every namespace: Namespace {
        every name: Text {
          identical(
            @member_of(module, namespace, name),
            (old self).member_of(module, namespace, name),
          )
        }
      }
    }
  }

  // Nothing but opening a module or closing a scope changes which modules are open.
  claim every pub method except [open_module, close] {
    every module: Module {
      every depth: Int {
        @is_open_at(module, depth) == (old self).is_open_at(module, depth)
      }
    }
  }

  // A handle stays good.
  claim every pub method {
    every module: Module {
      if (old self).has_opened(module) { @has_opened(module) }
    }
  }

  // A table keeps its seed and its number.
  claim every pub method {
    @names.hasher == old @names.hasher and @table_number == old @table_number
  }

// Returns a table whose outermost scope is open. If the names come from someone who might choose
// them to collide, pass a random seed. It only affects speed. Give each table its own number, so
// that none can take another's handle for its own.
pub fn SymbolTable.new(seed: u64 = 0, number: u32 = 0) -> SymbolTable<T> {
  claim result.depth() == 0
  claim result.is_valid() and result.declarations.is_empty()
  claim result.names.hasher == Hasher.new(seed) and result.table_number == number

  SymbolTable {
    table_number: number,
    names: NameTable.new(seed),
    deferred: DeferredUses.new(),
    saved: SavedValues.new(),
  }
}

// Returns how many scopes are open inside the outermost one.
pub fn SymbolTable.depth(self) -> Size { @scopes.size }
