#!/bin/sh
# Releases a program that imports the package and proves proved.stet's laws for itself. They make
# every call, so this fails if any call has a claim that only the package's own project can prove.
set -e
. test/setup/importer.sh
sed -e 's|^import ./scopes|import local/scopes|' -e '/^pub type Value = /d' \
  "$package/proved.stet" > src/main.stet
cat >> src/main.stet <<'END'

pub data Value { line: Int = 1, type_name: Text? = none }

fn main() {
  var table = SymbolTable<Value>.new()
  add_name(edit table, Namespace(0), "x", Value {}, is_hoisted: false)
  change = Call.change(Namespace(0), "x", Value { line: 3 })
  visit_scope(edit table, :function, [:resolve(Namespace(0), "x"), change])
  Console.print("{table.peek(Namespace(0), "x")?.value == Value {}}")
  change_name(edit table, Namespace(0), "x", Value { line: 2 })
  Console.print("{hoist_after(table, :function, [], Namespace(0), "x", Value {})}")
  Console.print("{look_inside(table, [:declare(Namespace(0), "x", Value {})], Namespace(0), "x")}")
}
END
stet release
test "$(out/main)" = "true
true
true"
