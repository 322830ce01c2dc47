// Finding what a name means now, which is its Binding in the NameTable (name_table.stet).

part of scopes

// What a use of a name refers to. It's captured if the use is in a function and the declaration is
// outside that function.
pub data Meaning<T: Copy + Owned> { value: T, depth: Size, is_captured: Bool }

// Uses a name, and returns what it means here, or none if no open scope has declared it yet.
pub fn SymbolTable.resolve(edit self, namespace: Namespace, name: Str) -> Meaning<T>? {
  claim if (old self).is_valid() { identical(result, (old self).meaning_of(namespace, name)) }
  claim if (old self).is_valid() {
    @has_only_resolved(old self, (old self).position_of(namespace, name))
  }

  claim terminates

  name_number = @find(namespace, name).name_number
  edit binding = @names.binding_of(name_number)
  if binding.value is none { return none }

  // If the function had declared the name or used it already, it would have been touched since.
  used_before = replace(edit binding.last_touched, @now)
  binding.is_used = true
  @touched_at = proof_only(with_time(@touched_at, binding.position, @now))
  is_new = used_before < @function.opened_at
  push_if(edit @captures, Capture { name_number, used_before }, is_new)
  meaning_in(binding, @function.depth)
}

// Returns what `resolve` would, without counting as a use. It suits a warning about shadowing.
pub fn SymbolTable.peek(self, namespace: Namespace, name: Str) -> Meaning<T>? {
  // It finds the innermost declaration of this name in this namespace, if there's any.
  claim if @is_valid() { identical(result, @meaning_of(namespace, name)) }

  // It never misses a declaration, or passes over one for another that's further out.
  claim if @is_valid() {
    every each in @declarations {
      if each.namespace == namespace and each.name == name {
        result is some(found)
          and (found.depth > each.depth
            or (found.depth == each.depth and identical(found.value, each.value)))
      }
    }
  }

  claim terminates

  binding = @names.binding_of(@find(namespace, name).name_number)
  if binding.value is none { return none }
  meaning_in(binding, @function.depth)
}

inline fn SymbolTable.find(self, namespace: Namespace, name: Str) -> Place {
  claim @names.is_place_of(@names.id_for(u32(namespace), name), result)
  claim @names.id_for(u32(namespace), name) == NameId.of(result.key, name)
  claim if @is_valid() {
    @names.binding(result.name_number).position == (@position_of(namespace, name) else -1)
  }

  @names.find(u32(namespace), name)
}

// Returns what the binding means to a use whose innermost function is at this depth.
inline fn meaning_in<T: Copy + Owned>(binding: Binding<T>, function_depth: u32) -> Meaning<T> {
  Meaning {
    value: binding.value else panic("it's visible"),
    depth: binding.depth,
    is_captured: binding.depth < function_depth,
  }
}

inline fn SymbolTable.declaration_of(self, name_number: NameNumber) -> Declaration<T> {
  declaration(@names, name_number, @names.binding_of(name_number))
}

inline fn declaration<T: Copy + Owned>(
  names: NameTable<T>,
  name_number: NameNumber,
  binding: Binding<T>,
) -> Declaration<T> {
  Declaration {
    namespace: Namespace(names.namespace_of(name_number)),
    name: names.text_of(name_number),
    value: binding.value else panic("it's visible"),
    depth: binding.depth,
  }
}

// Claims are written in these terms.

// Scopes nest, so a name's newest declaration that's still open is its innermost.
pub spec fn SymbolTable.position_of(self, namespace: Namespace, name: Str) -> Int? {
  @declarations.find_last_where(each => each.namespace == namespace and each.name == name)
}

pub spec fn SymbolTable.visible(self, namespace: Namespace, name: Str) -> Declaration<T>? {
  @declarations[try @position_of(namespace, name)]
}

pub spec fn SymbolTable.meaning_of(self, namespace: Namespace, name: Str) -> Meaning<T>? {
  found = try @visible(namespace, name)
  Meaning {
    value: found.value,
    depth: found.depth,
    is_captured: any inner in found.depth..@is_function.size { @is_function[inner] },
  }
}

// Whether a declaration from outside the open scope at this depth has been resolved inside it.
pub spec fn SymbolTable.was_resolved_in(self, depth: Int, position: Int) -> Bool {
  0 <= position < min(@declarations.size, @touched_at.size)
    and @declarations[position].depth < depth <= @scopes.size
    and @touched_at[position] >= @scopes[depth - 1].opened_at
}

// Each scope that's still open has resolved what it had before, and the declaration at `used`.
spec fn SymbolTable.has_only_resolved(self, before: SymbolTable<T>, used: Int?) -> Bool {
  every depth in 1..=min(@depth(), before.depth()) {
    every at in 0..before.declarations.size {
      @was_resolved_in(depth, at)
        == (before.was_resolved_in(depth, at)
          or (used == at and before.declarations[at].depth < depth))
    }
  }
}

spec fn with_time(times: [Time], at: Int, time: Time) -> [Time] {
  if 0 <= at < times.size { times.with_item_at(at, time) } else { times }
}
