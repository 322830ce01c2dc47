// Using a name that may be declared later. The use waits in DeferredUses (deferred.stet), until
// `undo` settles it as the scope of its declaration closes.

part of scopes

// A use that was passed to `defer`.
pub data DeferredUse { namespace: Namespace, name: Text, site: Int }

// The answer to the deferred use at `site`.
pub data Settled<T: Copy + Owned> { site: Int, meaning: Meaning<T> }

// Uses a name that may be hoisted later. The answer is in the report of the scope that declares it,
// or else in the `undeclared` list from `finish`. `site` is any number by which you'll know this
// use.
pub fn SymbolTable.defer(edit self, namespace: Namespace, name: Str, site: Int) {
  claim terminates

  // In a large table, the lookup is put off if nothing in this function can settle the use. Only a
  // name that the function has declared could, or one that it hoists later. See `link_uses`.
  if @names.is_large() and @function.depth > 0 and is_short(name) {
    key = short_key(u32(namespace), name)
    if @function.declared & key.bit() == 0 {
      return @deferred.add_unlinked(edit @names, key, site, @function.depth, @function.deferred)
    }
  }

  @link_uses()
  name_number = @names.add(@names.find(u32(namespace), name), name)
  @deferred.add(edit @names, name_number, site, @function.depth, @function.deferred)
}

// Does the lookups that `defer` has put off. Until then, those uses are in no name's chain, so a
// closing scope would miss them. This has to be called:
// - before `function` changes, as one opens or closes, since they're linked as that function's
//   uses.
// - before `defer` adds a use that it doesn't put off, since they have to be the newest.
// - after `bind` hoists a name, which may cover them. It can't come earlier, since a lookup may add
//   a name, and so spoil the place that `bind` was given.
//
// Nothing else needs it. Any other declaration covers only later uses, which aren't put off, and
// no use is put off outside a function.
inline fn SymbolTable.link_uses(edit self) {
  claim if (old self).has_right_bindings() { @has_right_bindings() }

  @deferred.link(edit @names, @function.deferred)
}

inline fn deferred_use<T: Owned>(
  names: NameTable<T>,
  name_number: NameNumber,
  site: Int,
) -> DeferredUse {
  DeferredUse {
    namespace: Namespace(names.namespace_of(name_number)),
    name: names.text_of(name_number),
    site,
  }
}
