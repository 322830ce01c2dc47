// Function boundaries, and the outer names that a function captures. `resolve` notes each capture,
// and the function reports them as it closes.

part of scopes

// An open function owns captures in the same way. The outermost scope counts as a function.
// `declared` has the bit of each name that the function or its blocks have declared.
type Function {
  opened_at: Time,
  depth: u32,
  first_capture: Size,
  deferred: FunctionStart,
  declared: u64 = 0,
}

// A function's first use of an outer name, and when its binding had last been touched until then.
type Capture { name_number: NameNumber, used_before: Time }

// Opens a scope that's also a function boundary, so that it captures the outer names that it uses.
pub fn SymbolTable.open_function(edit self) {
  claim @depth() == (old self).depth() + 1
  claim @is_function == old @is_function + [true]
  claim terminates

  @link_uses()
  @open_block()
  @is_function = proof_only(@is_function.with_item_at(@is_function.size - 1, true))
  @outer_functions.push(@function)
  @function = Function {
    opened_at: @now,
    depth: u32(@depth()),
    first_capture: @captures.size,
    deferred: @deferred.function_start(),
  }
}

// Reports the innermost function's captures. The function around it inherits those that are outside
// it too, unless it has them already. Doing that here keeps a lookup from visiting each function.
fn SymbolTable.leave_function(edit self, edit report: Report<T>) {
  claim old @outer_functions == @outer_functions + [@function]
  claim if (old self).has_right_bindings() { @has_right_bindings() }

  @link_uses()
  outer = @outer_functions.pop() else panic("a function is open")
  closing = replace(edit @function, outer)

  var kept = closing.first_capture
  report.captures = List.filled_by(@captures.size - closing.first_capture, n => {
    invariant if (old self).has_right_bindings() { @has_right_bindings() }

    capture = @captures[closing.first_capture + n]
    @captures[kept] = capture
    kept += Int(capture.used_before < outer.opened_at)
    @names.binding_of(capture.name_number).is_escaping = true
    @declaration_of(capture.name_number)
  })

  @captures.truncate(kept)
  report.deferred_captures = @deferred.leave_function(
    closing.deferred,
    if outer.depth > 0 { outer.deferred } else { none },
    (name_number, site) => deferred_use(@names, name_number, site),
  )
}
