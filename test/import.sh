#!/bin/sh
# Releases a program that imports the package, with values of a type that the proofs here don't use.
# A `proved require` on any `pub` function would make that release prove the table all over again.
set -e
. test/setup/importer.sh
cat > src/main.stet <<'END'
import local/scopes { Namespace, SymbolTable }

fn main() {
  var table = SymbolTable<Text>.new()
  table.declare(Namespace(0), "x", "outer")
  table.open_function()
  table.defer(Namespace(0), "x", site: 1)
  table.hoist(Namespace(0), "x", "inner")
  inner = table.close().settled[0].meaning.value
  outer = table.resolve(Namespace(0), "x")?.value else "missing"
  module = table.open_module()
  table.declare(Namespace(0), "y", "member")
  table.close()
  report = table.finish()
  Console.print("{inner} {outer} {report.unused.size} {report.unused_members[0].module == module}")
}
END
stet release
test "$(out/main)" = "inner outer 0 true"

# A claim on a function that calls the table has the release prove the package's claims again.
cat > src/main.stet <<'END'
import local/scopes { Namespace, SymbolTable }

fn count_new(edit table: SymbolTable<Text>, names: [Text]) -> Size {
  claim result <= names.size

  var count: Size = 0
  for name in names {
    table.declare(Namespace(0), name, "") catch _ { continue }
    count += 1
  }

  count
}

fn main() {
  var table = SymbolTable<Text>.new()
  Console.print("{count_new(edit table, ["x", "y", "x"])}")
}
END
stet release
test "$(out/main)" = 2
