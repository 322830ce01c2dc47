// A slow, obvious symbol table, written from the spec's words. It shares only the types of its
// answers with the real one. It needs each deferred use to have its own site.

import scopes {
  AlreadyResolved, Declaration, DeferredUse, Duplicate, Meaning, Module, Namespace, NoSuchMember,
  Report, Settled, UnusedMember,
}

// A declaration's position in the list of all that were ever made.
type Id = Int

// A deferred use that's in a scope, or was in one inside it. `visible` is what this scope had
// declared its name to be when it was made.
data Waiting { use: DeferredUse, visible: Id?, is_in_inner_function: Bool }

// A call that imported all of a module, and the declarations that it made.
data PlainImport { module: Module, brought: List<Id> }

// `used` has what each use inside the scope resolved to, even a use in a scope that has closed.
// `captured` has what was resolved from across a function boundary. `values_before` has the value
// that every earlier declaration had when the scope opened.
data PlainScope {
  values_before: List<Int> = [],
  is_function: Bool = false,
  module: Module? = none,
  declarations: List<Id> = [],
  hoisted: List<Id> = [],
  imports_of_all: List<PlainImport> = [],
  used: List<Id> = [],
  captured: List<Id> = [],
  waiting: List<Waiting> = [],
}

data PlainMember { module: Module, id: Id }

// The outermost scope comes first. `sources` has the member that each import came from, and
// `answers` has each declaration that a use came to.
pub type PlainTable {
  all: List<Declaration<Int>> = [],
  scopes: List<PlainScope>,
  modules: List<Module> = [],
  members: List<PlainMember> = [],
  sources: Map<Id, Id> = Map(),
  answers: Set<Id> = Set(),
}

pub fn PlainTable.new() -> PlainTable { PlainTable { scopes: [PlainScope {}] } }

pub fn PlainTable.depth(self) -> Size { @scopes.size - 1 }

pub fn PlainTable.open(edit self, is_function: Bool) {
  @scopes.push(PlainScope { values_before: @all.map(each => each.value), is_function })
}

// Only the real table can make a handle.
pub fn PlainTable.open_module(edit self, module: Module) {
  @modules.push(module)
  @open(is_function: false)
  @scopes[@depth()].module = module
}

pub fn PlainTable.close(edit self) -> Report<Int> {
  depth = @depth()
  scope = @scopes.remove(depth)
  var report = Report<Int> {}
  for id in scope.declarations {
    declaration = @all[id]
    uses = scope.waiting.filter(each => @answer(scope, each) == id)
    is_used = @has_used(scope, id)
    if is_used { @answers.add(@sources.get(id) else id) }
    is_member = scope.module is not none and not @sources.has(id)
    is_from_all = scope.imports_of_all.any(call => call.brought.has(id))
    if not is_used and not is_member and not is_from_all { report.unused.push(declaration) }
    if scope.captured.has(id) or uses.any(each => each.is_in_inner_function) {
      report.escaping.push(declaration)
    }

    for each in uses {
      meaning = Meaning { value: declaration.value, depth, is_captured: each.is_in_inner_function }
      report.settled.push(Settled { site: each.use.site, meaning })
      for edit outer in @scopes { outer.waiting.retain(other => other.use != each.use) }
    }
  }

  for call in scope.imports_of_all {
    if not call.brought.any(id => @has_used(scope, id)) { report.unused_imports.push(call.module) }
  }

  unanswered = scope.waiting.filter(each => @answer(scope, each) is none).map(each => each.use)
  if depth == 0 {
    report.undeclared = unanswered
    for module in @modules {
      for id in @member_ids(module) {
        if not @answers.has(id) {
          report.unused_members.push(UnusedMember { module, member: @all[id] })
        }
      }
    }
  }

  if scope.is_function {
    report.captures = @declarations(scope.used).filter(each => each.depth < depth)
    for use in unanswered {
      is_listed = report.deferred_captures.any(
        each => each.namespace == use.namespace and each.name == use.name
      )
      if not is_listed { report.deferred_captures.push(use) }
    }
  }

  for id, value in scope.values_before { @all[id].value = value }
  report
}

fn PlainTable.has_used(self, scope: PlainScope, id: Id) -> Bool {
  scope.used.has(id) or scope.waiting.any(each => @answer(scope, each) == id)
}

fn PlainTable.answer(self, scope: PlainScope, waiting: Waiting) -> Id? {
  waiting.visible else @find(scope.hoisted, waiting.use.namespace, waiting.use.name)
}

pub fn PlainTable.declare(edit self, namespace: Namespace, name: Str, value: Int) {
  @refuse_duplicate(namespace, name)
  id = @add(namespace, name, value)
  if @scopes[@depth()].module is some(module) { @members.push(PlainMember { module, id }) }
}

pub fn PlainTable.hoist(edit self, namespace: Namespace, name: Str, value: Int) {
  depth = @depth()
  @refuse_duplicate(namespace, name)
  @refuse_resolved(namespace, name)
  id = @add(namespace, name, value)
  @scopes[depth].hoisted.push(id)
  if @scopes[depth].module is some(module) { @members.push(PlainMember { module, id }) }
}

fn PlainTable.refuse_duplicate(self, namespace: Namespace, name: Str) {
  if @find(@scopes[@depth()].declarations, namespace, name) is some(id) {
    fail Duplicate { earlier: @all[id] }
  }
}

fn PlainTable.refuse_resolved(self, namespace: Namespace, name: Str) {
  outer_uses = @scopes[@depth()].used.filter(id => @all[id].depth < @depth())
  if @find(outer_uses, namespace, name) is some(id) { fail AlreadyResolved { outer: @all[id] } }
}

fn PlainTable.add(edit self, namespace: Namespace, name: Str, value: Int) -> Id {
  (id, depth) = (@all.size, @depth())
  @all.push(Declaration { namespace, name, value, depth })
  @scopes[depth].declarations.push(id)
  id
}

pub fn PlainTable.import_member(
  edit self,
  module: Module,
  namespace: Namespace,
  name: Str,
  new_name: Str?,
  is_hoisted: Bool,
) {
  member = @find(@member_ids(module), namespace, name)
    else fail NoSuchMember { module, namespace, name }
  _ = @add_import(member, new_name else name, is_hoisted)
}

pub fn PlainTable.import_all(
  edit self,
  module: Module,
  is_hoisted: Bool,
) -> List<Declaration<Int>> {
  var skipped = List<Declaration<Int>>(), brought = List<Id>()
  for member in @member_ids(module) {
    brought.push(@add_import(member, @all[member].name, is_hoisted)) catch e {
      skipped.push(match e {
        Duplicate(duplicate) => duplicate.earlier
        AlreadyResolved(resolved) => resolved.outer
      })
    }
  }

  @scopes[@depth()].imports_of_all.push(PlainImport { module, brought })
  skipped
}

fn PlainTable.add_import(edit self, member: Id, name: Str, is_hoisted: Bool) -> Id {
  @refuse_duplicate(@all[member].namespace, name)
  if is_hoisted { @refuse_resolved(@all[member].namespace, name) }
  id = @add(@all[member].namespace, name, @all[member].value)
  if is_hoisted { @scopes[@depth()].hoisted.push(id) }
  @sources[id] = member
  id
}

pub fn PlainTable.defer(edit self, namespace: Namespace, name: Str, site: Int) {
  for depth in 0..@scopes.size {
    @scopes[depth].waiting.push(Waiting {
      use: DeferredUse { namespace, name, site },
      visible: @find(@scopes[depth].declarations, namespace, name),
      is_in_inner_function: @has_function_inside(depth),
    })
  }
}

pub fn PlainTable.resolve(edit self, namespace: Namespace, name: Str) -> Meaning<Int>? {
  id = try @innermost(namespace, name)
  depth = @all[id].depth
  for edit scope in @scopes { scope.used.push_unique(id) }
  if @has_function_inside(depth) { @scopes[depth].captured.push(id) }
  @peek(namespace, name)
}

pub fn PlainTable.peek(self, namespace: Namespace, name: Str) -> Meaning<Int>? {
  found = @all[try @innermost(namespace, name)]
  Meaning { value: found.value, depth: found.depth, is_captured: @has_function_inside(found.depth) }
}

pub fn PlainTable.change(edit self, namespace: Namespace, name: Str, value: Int) -> Meaning<Int>? {
  before = @peek(namespace, name)
  @all[try @innermost(namespace, name)].value = value
  before
}

pub fn PlainTable.members_of(self, module: Module) -> List<Declaration<Int>> {
  @declarations(@member_ids(module))
}

fn PlainTable.member_ids(self, module: Module) -> List<Id> {
  @members.filter(each => each.module == module).map(each => each.id)
}

pub fn PlainTable.resolve_member(
  edit self,
  module: Module,
  namespace: Namespace,
  name: Str,
) -> Declaration<Int>? {
  id = try @find(@member_ids(module), namespace, name)
  @answers.add(id)
  @all[id]
}

pub fn PlainTable.peek_member(
  self,
  module: Module,
  namespace: Namespace,
  name: Str,
) -> Declaration<Int>? {
  @all[try @find(@member_ids(module), namespace, name)]
}

fn PlainTable.has_function_inside(self, depth: Size) -> Bool {
  @scopes[depth + 1..].any(scope => scope.is_function)
}

fn PlainTable.innermost(self, namespace: Namespace, name: Str) -> Id? {
  for scope in reverse @scopes {
    if @find(scope.declarations, namespace, name) is some(id) { return id }
  }

  none
}

fn PlainTable.find(self, ids: [Id], namespace: Namespace, name: Str) -> Id? {
  ids.first_where(id => @all[id].namespace == namespace and @all[id].name == name)
}

fn PlainTable.declarations(self, ids: [Id]) -> List<Declaration<Int>> { ids.map(id => @all[id]) }
