// Opening and closing scopes, and what a closing one reports. Functions and modules are blocks too,
// and their own parts have what they add.

part of scopes

// What a scope reports as it closes.
pub data Report<T: Copy + Owned> {
  // The scope's declarations that nothing used, in the order that they were made. It never has a
  // module's members, since a use of one may still come, or the names from `import_all`.
  unused: List<Declaration<T>> = [],

  // The module of each `import_all` in the scope that brought in no name that was then used, in
  // order.
  unused_imports: List<Module> = [],

  // The scope's declarations that a function inside it captured, in the same order.
  escaping: List<Declaration<T>> = [],

  // For a function, the outer declarations that were resolved inside it, even in a nested function.
  // Each is listed once, in the order of first use.
  captures: List<Declaration<T>> = [],

  // For a function, the first deferred use of each name that it left unanswered. Those names can
  // only come from outside it, and a later report settles each of these sites or finds it
  // undeclared.
  deferred_captures: List<DeferredUse> = [],

  // The deferred uses that refer to the scope's declarations, in order of declaration and then of
  // use.
  settled: List<Settled<T>> = [],

  // For the outermost scope, the deferred uses that refer to nothing, in order.
  undeclared: List<DeferredUse> = [],

  // For the outermost scope, the members that nothing used, in the order that their modules opened
  // and then in order of declaration.
  unused_members: List<UnusedMember<T>> = [],
}

// An open scope owns each stack from its position there up to where the next scope's part begins.
type Scope { opened_at: Time, first_undo: u32, first_hidden: u32, first_deferred: UseNumber }

const outermost = Scope { opened_at: 1, first_undo: 0, first_hidden: 1, first_deferred: 0 }

pub fn SymbolTable.open_block(edit self) {
  claim @depth() == (old self).depth() + 1
  claim @is_function == old @is_function + [false]
  claim terminates

  // A depth is kept in 32 bits, and the last of those numbers is reserved.
  if @depth() + 1 >= nothing { panic("too many scopes are open") }

  @now += 1
  @is_function = proof_only(@is_function + [false])
  @scopes.push(Scope {
    opened_at: @now,
    first_undo: u32(@stack.size),
    first_hidden: u32(@hidden.size),
    first_deferred: @deferred.count(),
  })
}

fn SymbolTable.innermost(self) -> Scope { @scopes.last() else outermost }

// Closes the innermost scope, which can't be the outermost one. The outer names that it changed get
// back their values, though its report still has the changed ones.
pub fn SymbolTable.close(edit self) -> ignorable Report<T> {
  require @depth() > 0
  claim @depth() == (old self).depth() - 1

  // It removes the innermost scope's declarations, and no others, and undoes that scope's changes.
  claim if (old self).is_valid() { @is_outer_part_of(old self, @depth()) }
  claim if (old self).is_valid() { @has_members_in_step(old self) }
  claim if (old self).is_valid() { @is_function == (old @is_function)[..@depth()] }
  claim if (old self).is_valid() {
    every module: Module {
      every depth: Int {
        @is_open_at(module, depth) == ((old self).is_open_at(module, depth) and depth <= @depth())
      }
    }
  }

  var report = Report<T> {}
  if @modules is not none { report.unused_imports = @leave_modules() }
  scope = @scopes.pop() else never
  @leave(scope, edit report)
  if scope.opened_at == @function.opened_at { @leave_function(edit report) }
  @is_function = proof_only(cut_to(@is_function, @scopes.size))
  if @saved.has_any_inside(@depth()) { @restore_values() }
  report
}

// Closes the outermost scope, once all the others have been closed. If the caller uses the table
// again, this reports on a copy of it, as of this moment.
pub fn SymbolTable.finish(take self) -> Report<T> {
  require @depth() == 0

  // This report is the largest, and memory is at its peak while it's made.
  @names.end_lookups()
  var report = Report<T> {}
  if @modules is not none {
    report.unused_imports = @leave_modules()
    report.unused_members = @known_modules().unused()
  }

  @leave(outermost, edit report)
  report.undeclared =
    @deferred.all_waiting(@names, (name_number, site) => deferred_use(@names, name_number, site))
  report
}

inline fn SymbolTable.leave(edit self, scope: Scope, edit report: Report<T>) {
  claim @names.hasher == old @names.hasher
  claim identical(self, SymbolTable {
    ..old self,
    names: @names,
    stack: @stack,
    hidden: @hidden,
    deferred: @deferred,
    declarations: @declarations,
    touched_at: @touched_at,
  })

  claim if (old self).is_undone_to(scope, scope.first_undo) {
    @has_right_bindings()
      and @stack == (old @stack)[..scope.first_undo]
      and identical(@declarations, (old @declarations)[..scope.first_undo])
      and @touched_at == (old @touched_at)[..scope.first_undo]
      and @hidden.size == scope.first_hidden
  }

  if @stack.size - scope.first_undo < batch_size {
    @undo(scope, scope.first_undo, @stack.size, edit report)
  } else {
    @undo_in_batches(scope, edit report)
  }

  @stack.truncate(scope.first_undo)
  @hidden.truncate(scope.first_hidden)
  @declarations = proof_only(cut_to(@declarations, scope.first_undo))
  @touched_at = proof_only(cut_to(@touched_at, scope.first_undo))
}

const batch_size = 128

// Undoes a large scope's declarations. Their deferred uses are likely to be far apart in memory, so
// those of a whole batch are fetched together.
fn SymbolTable.undo_in_batches(edit self, scope: Scope, edit report: Report<T>) {
  spec was_ready = (old self).is_undone_to(scope, scope.first_undo)

  claim @only_undid(old self)
  claim if was_ready { @is_undone_to(scope, @stack.size) }

  use_count = Int(@deferred.count() - scope.first_deferred)

  // These are guesses that save copying the lists as they grow. Room that isn't used isn't touched.
  count = @stack.size - scope.first_undo
  report.settled.reserve_exact(min(use_count, count * 8))
  report.escaping.reserve_exact(count)

  var chains = List<Chain>()
  spec var done = Int(scope.first_undo)
  for start in Int(scope.first_undo)..@stack.size by batch_size {
    // Each batch begins where the last one ended.
    invariant if was_ready {
      done == min(start, @stack.size) and @is_undone_to(scope, done)
    }

    end = min(start + batch_size, @stack.size)
    if use_count > uses_in_cache {
      for undo in @stack[start..end] {
        chains.push(Chain {
          link: @names.newest_use_of(undo.name_number),
          first: undo.first_deferred,
        })
      }

      @deferred.preload(edit chains)
    }

    @undo(scope, start, end, edit report)
    spec done = end
  }
}

// Reports the declarations in part of the stack, and gives their names back what they hid. A scope
// has each name only once, so this can go in the report's order. Only proofs read `_scope`.
inline fn SymbolTable.undo(edit self, _scope: Scope, from: Size, to: Size, edit report: Report<T>) {
  spec was_ready = (old self).is_undone_to(_scope, from)

  claim @only_undid(old self)
  claim if was_ready { @is_undone_to(_scope, to) }

  for done, undo in @stack[from..to] {
    invariant if was_ready { @is_undone_to(_scope, from + done) }

    var binding = replace(
      edit @names.binding_of(undo.name_number),
      replace(edit @hidden[undo.hidden], Binding {}),
    )
    if is_since(@names.newest_use_of(undo.name_number), undo.first_deferred) {
      start = report.settled.size
      @deferred.settle(edit @names.newest_use_of(undo.name_number), undo.first_deferred, use => {
        meaning = meaning_in(binding, use.function_depth)
        binding.is_escaping = binding.is_escaping | meaning.is_captured
        report.settled.push(Settled { site: use.site, meaning })
      })

      report.settled[start..].reverse()
      binding.is_used = true
    }

    if not binding.is_used {
      report.unused.push(declaration(@names, undo.name_number, binding))
    }

    if binding.is_escaping {
      report.escaping.push(declaration(@names, undo.name_number, binding))
    }
  }
}

// Claims are written in these terms.

// The table's declarations are just those that `inner` will have once its scopes inside `depth`
// have closed.
pub spec fn SymbolTable.is_outer_part_of(self, inner: SymbolTable<T>, depth: Int) -> Bool {
  @declarations.size <= inner.declarations.size and every at in 0..inner.declarations.size {
    (at < @declarations.size) == (inner.declarations[at].depth <= depth)
      and if at < @declarations.size {
        identical(some(@declarations[at]), inner.declaration_at(at, depth))
      }
  }
}

// A scope is closing, and its declarations before `next` have given back what they hid.
spec fn SymbolTable.is_undone_to(self, scope: Scope, next: Int) -> Bool {
  first = Int(scope.first_undo)
  @has_right_stack()
    and @divides_stacks(scope)
    and first <= next <= @stack.size
    and (every at in first..@stack.size { @declarations[at].depth == @scopes.size + 1 })
    and (every at in 0..@stack.size { first <= at < next or @keeps_hidden(at) })
    and every name_number: NameNumber {
      at = @names.binding(name_number).position
      @is_newest(@names.binding(name_number), name_number, first)
        or (next <= at < @stack.size and @stack[at].name_number == name_number)
    }
}

// Undoing declarations only changes bindings and deferred uses.
spec fn SymbolTable.only_undid(self, before: SymbolTable<T>) -> Bool {
  identical(self, SymbolTable { ..before, names: @names, hidden: @hidden, deferred: @deferred })
    and @names.hasher == before.names.hasher
}

spec fn cut_to<Item: Exact>(items: [Item], size: Size) -> [Item] { items[..min(size, items.size)] }
