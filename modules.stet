// What a table knows about its modules, which it keeps until it's finished.
//
// While a module is open, its members are also ordinary declarations, which come and go as a
// block's do. This has a lasting copy of each, so a plain lookup never has to know about modules.

import ./name_key { Hasher }
import ./scopes { Declaration, Namespace, UnusedMember }

// A table's modules are numbered in the order that they open.
pub type ModuleNumber = Size

// A member's position in `members` and `is_used`, which have the members of all a table's modules.
pub type MemberNumber = Size

// `table_number` is the number that the caller gave to `SymbolTable.new`.
pub type Module { table_number: u32, module_number: ModuleNumber }

pub Module is Equal

// `hash` is only here to bring the table's seed into the Map's own hash.
type MemberKey { module_number: ModuleNumber, namespace: Namespace, name: Text, hash: u32 }

type Member<T: Copy + Owned> { value: T, depth: Size }

// Ties the open declaration at `position` in the table's stack to the member that it stands for.
pub data Link { position: Size, member_number: MemberNumber, origin: Origin }

// A name that came from importing all has the position of that call in `bulk_imports`.
pub type Origin = declared | imported | bulk_imported(Size)

// A call that imported all of a module into the open scope at `depth`.
type BulkImport { module: Module, depth: Size, is_used: Bool = false }

// `by_module` has each module's members in order. A use by name only reaches `is_used` when the
// scope that has the name closes. `open` has the open module at each depth, if any. It isn't cut
// back as scopes close, or each module that opens would pay for its depth.
pub type Modules<T: Copy + Owned> {
  pub readonly hasher: Hasher,
  pub readonly table_number: u32,
  members: Map<MemberKey, Member<T>> = Map(),
  is_used: List<Bool> = [],
  by_module: List<List<MemberNumber>> = [],
  open: List<ModuleNumber?> = [],
  links: List<Link> = [],
  bulk_imports: List<BulkImport> = [],
}

pub fn Modules.new(hasher: Hasher, table_number: u32) -> Modules<T> {
  Modules { hasher, table_number }
}

inline fn Modules.handle(self, module_number: ModuleNumber) -> Module {
  Module { table_number: @table_number, module_number }
}

// Read a caller's handle only through this, since another table has its own module with the same
// `module_number`.
inline fn Modules.module_number_of(self, module: Module) -> ModuleNumber {
  if module.table_number != @table_number {
    panic("the handle is from a table with a different number")
  }

  module.module_number
}

// Adds a module, which is the scope that has just opened at this depth.
pub fn Modules.enter(edit self, depth: Size) -> Module {
  module = @handle(@by_module.size)
  @by_module.push([])
  @open.grow_to(depth + 1, none)
  @open[depth] = module.module_number
  module
}

// Returns the module that's the open scope at this depth, if that scope is one.
pub inline fn Modules.open_at(self, depth: Size) -> ModuleNumber? { try @open.get(depth) }

// Forgets the scope that's closing at this depth, whose declarations are those from `first` on.
// `release` is given the link of each that stands for a member, and returns whether it was used.
// Returns the module of each of the scope's bulk imports that came to nothing.
pub inline fn Modules.leave(
  edit self,
  depth: Size,
  first: Size,
  release: fn(Link) -> Bool,
) -> List<Module> {
  while @links.last() is some(link) and link.position >= first {
    if release(link) {
      @is_used[link.member_number] = true
      if link.origin is :bulk_imported(at) { @bulk_imports[at].is_used = true }
    }

    _ = @links.pop()
  }

  if @open_at(depth) is not none { @open[depth] = none }

  var unused = List<Module>()
  while @bulk_imports.last() is some(call) and call.depth == depth {
    if not call.is_used { unused.push(call.module) }
    _ = @bulk_imports.pop()
  }

  unused.reverse()
  unused
}

fn Modules.key(self, module_number: ModuleNumber, namespace: Namespace, name: Str) -> MemberKey {
  claim result.module_number == module_number
    and result.namespace == namespace
    and result.name == name
  claim never panics

  key = @hasher.key(u32(namespace), name)
  MemberKey { module_number, namespace, name, hash: @hasher.hash(key) }
}

// Adds a member whose name the module doesn't have yet. `position` is its place in the table's
// stack.
pub fn Modules.add(
  edit self,
  module_number: ModuleNumber,
  declaration: Declaration<T>,
  position: Size,
) {
  @links.push(Link { position, member_number: @members.size, origin: :declared })
  @is_used.push(false)
  @by_module[module_number].push(@members.size)
  @members.put(@key(module_number, declaration.namespace, declaration.name), Member {
    value: declaration.value,
    depth: declaration.depth,
  })
}

pub fn Modules.add_link(edit self, link: Link) { @links.push(link) }

// Notes that all of a module is being imported at this depth, and returns its names' origin.
pub fn Modules.add_bulk_import(edit self, module: Module, depth: Size) -> Origin {
  @bulk_imports.push(BulkImport { module, depth })
  :bulk_imported(@bulk_imports.size - 1)
}

// Returns the module's member that has this name.
pub fn Modules.find(self, module: Module, namespace: Namespace, name: Str) -> MemberNumber? {
  @members.position(@key(@module_number_of(module), namespace, name))
}

// Gives a new value to the lasting copy of an open declaration at this depth, if it's a member. A
// scope has each name only once, so an import never has the name of one of its module's members.
pub fn Modules.change(edit self, depth: Size, namespace: Namespace, name: Str, value: T) {
  // It marks no member or import as used.
  claim identical(self, Modules { ..old self, members: @members })

  module_number = @open_at(depth) else return
  if edit @members.get(@key(module_number, namespace, name)) is some(member) {
    member.value = value
  }
}

pub fn Modules.mark_used(edit self, member_number: MemberNumber) { @is_used[member_number] = true }

pub fn Modules.member_numbers_of(self, module: Module) -> [MemberNumber] {
  @by_module[@module_number_of(module)]
}

pub fn Modules.value_of(self, member_number: MemberNumber) -> T {
  @members.value_at(member_number).value
}

pub fn Modules.declaration(self, member_number: MemberNumber) -> Declaration<T> {
  key = @members.key_at(member_number)
  member = @members.value_at(member_number)
  Declaration { namespace: key.namespace, name: key.name, value: member.value, depth: member.depth }
}

// Returns the members that nothing used. Every scope has to have been left.
pub fn Modules.unused(self) -> List<UnusedMember<T>> {
  var unused = List<UnusedMember<T>>()
  for module_number, member_numbers in @by_module {
    for member_number in member_numbers {
      if not @is_used[member_number] {
        unused.push(UnusedMember {
          module: @handle(module_number),
          member: @declaration(member_number),
        })
      }
    }
  }

  unused
}

// SymbolTable's claims are written in these terms.

pub spec fn Modules.member_of(
  self,
  module: Module,
  namespace: Namespace,
  name: Str,
) -> Declaration<T>? {
  if not module.is_from(@table_number) { return none }

  member = try @members.get(@key(module.module_number, namespace, name))
  Declaration { namespace, name, value: member.value, depth: member.depth }
}

pub spec fn Module.is_from(self, table_number: u32) -> Bool { @table_number == table_number }

pub spec fn Modules.has(self, module: Module) -> Bool {
  module.is_from(@table_number) and module.module_number < @by_module.size
}

pub spec fn Modules.is_open_at(self, module: Module, depth: Int) -> Bool {
  module.is_from(@table_number) and 0 <= depth < @open.size and @open[depth] == module.module_number
}

// `depth` is that of the innermost scope.
pub spec fn Modules.is_valid(self, depth: Int) -> Bool {
  (every key, _ in @members { key.module_number < @by_module.size }) and every at in 0..@open.size {
    if @open[at] is some(module_number) {
      module_number < @by_module.size
        and at <= depth
        and every outer in 0..at { @open[outer] != module_number }
    }
  }
}

// It has the same modules and members as before, and the same modules are open.
pub spec fn Modules.keeps_members_of(self, before: Modules<T>) -> Bool {
  @hasher == before.hasher
    and @table_number == before.table_number
    and identical(@members, before.members)
    and @by_module == before.by_module
    and @open == before.open
}

// It's the same as before, apart from the values of members.
pub spec fn Modules.has_only_new_values(self, before: Modules<T>) -> Bool {
  identical(self, Modules { ..before, members: @members })
    and every key, _ in @members { before.members.has(key) }
}
