// A slow, obvious symbol table, written from the spec's words. It shares only the types of its
// answers with the real one. It needs each declaration to have its own value, which only its
// imports share, and each deferred use its own site.

import scopes {
  AlreadyResolved, Declaration, DeferredUse, Duplicate, Meaning, Module, Namespace, NoSuchMember,
  Report, Settled, UnusedMember,
}

// A deferred use that's in a scope, or was in one inside it. `visible` is what this scope had
// declared its name to be when it was made.
data Waiting { use: DeferredUse, visible: Declaration<Int>?, is_in_inner_function: Bool }

// A call that imported all of a module, and the declarations that it made.
data PlainImport { module: Module, brought: List<Declaration<Int>> }

// `used` has what each use inside the scope resolved to, even a use in a scope that has closed.
// `captured` has what was resolved from across a function boundary.
data PlainScope {
  is_function: Bool = false,
  module: Module? = none,
  declarations: List<Declaration<Int>> = [],
  hoisted: List<Declaration<Int>> = [],
  imported: List<Declaration<Int>> = [],
  imports_of_all: List<PlainImport> = [],
  used: List<Declaration<Int>> = [],
  captured: List<Declaration<Int>> = [],
  waiting: List<Waiting> = [],
}

data PlainMember { module: Module, declaration: Declaration<Int> }

// The outermost scope comes first. `answers` has the value that each use was found to have.
pub type PlainTable {
  scopes: List<PlainScope>,
  modules: List<Module> = [],
  members: List<PlainMember> = [],
  answers: Set<Int> = Set(),
}

pub fn PlainTable.new() -> PlainTable { PlainTable { scopes: [PlainScope {}] } }

pub fn PlainTable.depth(self) -> Size { @scopes.size - 1 }

pub fn PlainTable.open(edit self, is_function: Bool) { @scopes.push(PlainScope { is_function }) }

// Only the real table can make a handle.
pub fn PlainTable.open_module(edit self, module: Module) {
  @modules.push(module)
  @scopes.push(PlainScope { module })
}

pub fn PlainTable.close(edit self) -> Report<Int> {
  depth = @depth()
  scope = @scopes.remove(depth)
  var report = Report<Int> {}
  for declaration in scope.declarations {
    uses = scope.waiting.filter(each => scope.answer(each) == declaration)
    is_used = scope.has_used(declaration)
    if is_used { @answers.add(declaration.value) }
    is_member = scope.module is not none and not scope.imported.has(declaration)
    is_from_all = scope.imports_of_all.any(call => call.brought.has(declaration))
    if not is_used and not is_member and not is_from_all { report.unused.push(declaration) }
    if scope.captured.has(declaration) or uses.any(each => each.is_in_inner_function) {
      report.escaping.push(declaration)
    }

    for each in uses {
      meaning = Meaning { value: declaration.value, depth, is_captured: each.is_in_inner_function }
      report.settled.push(Settled { site: each.use.site, meaning })
      for edit outer in @scopes { outer.waiting.retain(other => other.use != each.use) }
    }
  }

  for call in scope.imports_of_all {
    if not call.brought.any(each => scope.has_used(each)) {
      report.unused_imports.push(call.module)
    }
  }

  unanswered = scope.waiting.filter(each => scope.answer(each) is none).map(each => each.use)
  if depth == 0 {
    report.undeclared = unanswered
    for module in @modules {
      for member in @members_of(module) {
        if not @answers.has(member.value) {
          report.unused_members.push(UnusedMember { module, member })
        }
      }
    }
  }

  if scope.is_function {
    report.captures = scope.used.filter(each => each.depth < depth)
    for use in unanswered {
      is_listed = report.deferred_captures.any(
        each => each.namespace == use.namespace and each.name == use.name
      )
      if not is_listed { report.deferred_captures.push(use) }
    }
  }

  report
}

fn PlainScope.has_used(self, declaration: Declaration<Int>) -> Bool {
  @used.has(declaration) or @waiting.any(each => @answer(each) == declaration)
}

fn PlainScope.answer(self, waiting: Waiting) -> Declaration<Int>? {
  waiting.visible else find(@hoisted, waiting.use.namespace, waiting.use.name)
}

pub fn PlainTable.declare(edit self, namespace: Namespace, name: Str, value: Int) {
  depth = @depth()
  edit scope = @scopes[depth]
  if find(scope.declarations, namespace, name) is some(earlier) { fail Duplicate { earlier } }
  declaration = Declaration { namespace, name, value, depth }
  scope.declarations.push(declaration)
  if scope.module is some(module) { @members.push(PlainMember { module, declaration }) }
}

pub fn PlainTable.hoist(edit self, namespace: Namespace, name: Str, value: Int) {
  depth = @depth()
  edit scope = @scopes[depth]
  if find(scope.declarations, namespace, name) is some(earlier) { fail Duplicate { earlier } }
  if find(scope.used.filter(each => each.depth < depth), namespace, name) is some(outer) {
    fail AlreadyResolved { outer }
  }

  declaration = Declaration { namespace, name, value, depth }
  scope.declarations.push(declaration)
  scope.hoisted.push(declaration)
  if scope.module is some(module) { @members.push(PlainMember { module, declaration }) }
}

pub fn PlainTable.import_member(
  edit self,
  module: Module,
  namespace: Namespace,
  name: Str,
  new_name: Str?,
) {
  member = @peek_member(module, namespace, name) else fail NoSuchMember { module, namespace, name }
  declaration = Declaration { ..member, name: new_name else name, depth: @depth() }
  edit scope = @scopes[declaration.depth]
  if find(scope.declarations, namespace, declaration.name) is some(earlier) {
    fail Duplicate { earlier }
  }

  scope.declarations.push(declaration)
  scope.imported.push(declaration)
}

pub fn PlainTable.import_all(edit self, module: Module) -> List<Declaration<Int>> {
  depth = @depth()
  var skipped = List<Declaration<Int>>(), brought = List<Declaration<Int>>()
  for member in @members_of(module) {
    if find(@scopes[depth].declarations, member.namespace, member.name) is some(earlier) {
      skipped.push(earlier)
    } else {
      brought.push(Declaration { ..member, depth })
    }
  }

  edit scope = @scopes[depth]
  scope.declarations.extend(brought)
  scope.imported.extend(brought)
  scope.imports_of_all.push(PlainImport { module, brought })
  skipped
}

pub fn PlainTable.defer(edit self, namespace: Namespace, name: Str, site: Int) {
  for depth in 0..@scopes.size {
    @scopes[depth].waiting.push(Waiting {
      use: DeferredUse { namespace, name, site },
      visible: find(@scopes[depth].declarations, namespace, name),
      is_in_inner_function: @has_function_inside(depth),
    })
  }
}

pub fn PlainTable.resolve(edit self, namespace: Namespace, name: Str) -> Meaning<Int>? {
  found = try @innermost(namespace, name)
  for edit scope in @scopes { scope.used.push_unique(found) }
  if @has_function_inside(found.depth) { @scopes[found.depth].captured.push(found) }
  @peek(namespace, name)
}

pub fn PlainTable.peek(self, namespace: Namespace, name: Str) -> Meaning<Int>? {
  found = try @innermost(namespace, name)
  Meaning { value: found.value, depth: found.depth, is_captured: @has_function_inside(found.depth) }
}

pub fn PlainTable.members_of(self, module: Module) -> List<Declaration<Int>> {
  @members.filter(each => each.module == module).map(each => each.declaration)
}

pub fn PlainTable.resolve_member(
  edit self,
  module: Module,
  namespace: Namespace,
  name: Str,
) -> Declaration<Int>? {
  found = try @peek_member(module, namespace, name)
  @answers.add(found.value)
  found
}

pub fn PlainTable.peek_member(
  self,
  module: Module,
  namespace: Namespace,
  name: Str,
) -> Declaration<Int>? {
  find(@members_of(module), namespace, name)
}

fn PlainTable.has_function_inside(self, depth: Size) -> Bool {
  @scopes[depth + 1..].any(scope => scope.is_function)
}

fn PlainTable.innermost(self, namespace: Namespace, name: Str) -> Declaration<Int>? {
  for scope in reverse @scopes {
    if find(scope.declarations, namespace, name) is some(found) { return found }
  }

  none
}

fn find(declarations: [Declaration<Int>], namespace: Namespace, name: Str) -> Declaration<Int>? {
  declarations.first_where(each => each.namespace == namespace and each.name == name)
}
