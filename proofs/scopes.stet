// What makes a SymbolTable valid: how its stacks and bindings stand for its plain list of
// declarations. This has only `is_valid` and its pieces.

part of scopes

pub spec fn SymbolTable.is_valid(self) -> Bool {
  @has_right_bindings()
    and @has_right_scopes()
    and @has_right_times()
    and @has_right_functions()
    and @has_right_saved_values(@scopes.size)
    and @hidden.size <= @stack.size + 1
    and if @modules is some(known) {
      known.is_valid(@scopes.size) and known.table_number == @table_number
    }
}

// Whether this is the binding of a name's newest declaration before `end`, or blank if it has none.
spec fn SymbolTable.is_newest(
  self,
  binding: Binding<T>,
  name_number: NameNumber,
  end: Int,
) -> Bool {
  at = binding.position
  -1 <= at < end
    and end <= @stack.size
    and end <= @declarations.size
    and end <= @touched_at.size
    and (every later in at + 1..end { @stack[later].name_number != name_number })
    and if at < 0 {
      binding.is_blank()
    } else {
      @stack[at].name_number == name_number
        and identical(binding.value, some(@declarations[at].value))
        and binding.depth == @declarations[at].depth
        and binding.depth != nothing
        and binding.last_touched == @touched_at[at]
    }
}

// Whether the declaration at this position has kept the binding that it hid.
spec fn SymbolTable.keeps_hidden(self, at: Int) -> Bool {
  0 <= at < @stack.size
    and @stack[at].hidden < @hidden.size
    and @is_newest(@hidden[@stack[at].hidden], @stack[at].name_number, at)
}

// The stack has each declaration's name. No two share a hidden binding, or a name and a scope.
spec fn SymbolTable.has_right_stack(self) -> Bool {
  @stack.size == @declarations.size
    and @stack.size == @touched_at.size
    and @hidden.size > 0
    and @hidden[0].is_blank()
    and (every at in 0..@stack.size {
      @names.id(@stack[at].name_number)
        == @names.id_for(u32(@declarations[at].namespace), @declarations[at].name)
    })
    and every j in 0..@stack.size {
      every i in 0..j {
        (@stack[j].hidden == 0 or @stack[i].hidden != @stack[j].hidden)
          and (@stack[i].name_number != @stack[j].name_number
            or @declarations[i].depth < @declarations[j].depth)
      }
    }
}

spec fn SymbolTable.has_right_bindings(self) -> Bool {
  @has_right_stack()
    and (every name_number: NameNumber {
      @is_newest(@names.binding(name_number), name_number, @stack.size)
    })
    and every at in 0..@stack.size { @keeps_hidden(at) }
}

// Each scope's positions divide the stacks between it and the scopes around it.
spec fn SymbolTable.has_right_scopes(self) -> Bool {
  @scopes.size < nothing
    and (every at in 0..@declarations.size { @declarations[at].depth <= @scopes.size })
    and (every depth in 0..@scopes.size {
      @divides_stacks(@scopes[depth]) and every at in 0..@declarations.size {
        (at < @scopes[depth].first_undo) == (@declarations[at].depth <= depth)
      }
    })
    and every inner in 0..@scopes.size {
      every outer in 0..inner {
        @scopes[outer].first_undo <= @scopes[inner].first_undo
          and @scopes[outer].first_hidden <= @scopes[inner].first_hidden
      }
    }
}

spec fn SymbolTable.divides_stacks(self, scope: Scope) -> Bool {
  scope.first_undo <= @stack.size
    and 0 < scope.first_hidden <= @hidden.size
    and scope.first_hidden <= scope.first_undo + 1
    and every at in 0..Int(scope.first_undo) { @stack[at].hidden < scope.first_hidden }
}

// No time is in the future, and no two open scopes opened at the same one.
spec fn SymbolTable.has_right_times(self) -> Bool {
  outermost.opened_at <= @now
    and (every at in 0..@touched_at.size { @touched_at[at] <= @now })
    and every inner in 0..@scopes.size {
      outermost.opened_at < @scopes[inner].opened_at <= @now
        and every outer in 0..inner { @scopes[outer].opened_at < @scopes[inner].opened_at }
    }
}

// `function` is the innermost function, and each of `outer_functions` is the one around the next.
spec fn SymbolTable.has_right_functions(self) -> Bool {
  @is_function.size == @scopes.size
    and @is_function_at(@function, @scopes.size)
    and every at in 0..@outer_functions.size {
      next = if at + 1 < @outer_functions.size { @outer_functions[at + 1] } else { @function }
      @is_function_at(@outer_functions[at], Int(next.depth) - 1)
        and @outer_functions[at].depth < @function.depth
        and every outer in 0..at { @outer_functions[outer].depth < @outer_functions[at].depth }
    }
}

// Whether this is the innermost function for code at this depth.
spec fn SymbolTable.is_function_at(self, function: Function, depth: Int) -> Bool {
  function.depth <= depth <= min(@scopes.size, @is_function.size)
    and (every inner in Int(function.depth)..depth { not @is_function[inner] })
    and if function.depth == 0 {
      function.opened_at == outermost.opened_at
    } else {
      @is_function[function.depth - 1]
        and function.opened_at == @scopes[function.depth - 1].opened_at
    }
}

// Each saved value is of the declaration that its name had outside the scope that saved it, which
// is no deeper than `depth`. They're in the scopes' order, and no scope has saved a name twice.
spec fn SymbolTable.has_right_saved_values(self, depth: Int) -> Bool {
  (every saved in @saved.all {
    0 <= saved.position < min(@stack.size, @declarations.size)
      and @stack[saved.position].name_number == saved.name_number
      and @declarations[saved.position].depth < saved.depth <= depth
      and every later in saved.position + 1..min(@stack.size, @declarations.size) {
        @stack[later].name_number != saved.name_number or @declarations[later].depth >= saved.depth
      }
  }) and @saved.is_in_order()
}
