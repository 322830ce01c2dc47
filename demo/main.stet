// Checks the names in a small language, in one pass over its source. A variable has to be declared
// before it's used, but a function can be called anywhere in the scope that declares it.

import scan { Scanner }
import scopes { AlreadyResolved, Duplicate, Namespace, Report, SymbolTable }

const sample: Str = embed "sample.txt"

const variables = Namespace(0)
const functions = Namespace(1)
const name_bytes = ascii_set_where(c => c is 'a'..='z' | 'A'..='Z' | '_')

data Remark { line: Int, message: Text }

// Here a name's meaning is just the line that declares it, and a deferred use's site is its line.
type Checker {
  source: Scanner,
  lines: scan.LineIndex,
  table: SymbolTable<Int>,
  remarks: List<Remark> = [],
}

fn check(source: Str) -> List<Remark> {
  var checker = Checker {
    source: scan.new(source),
    lines: scan.LineIndex.new(source),
    table: SymbolTable.new(),
  }

  while checker.source.skip_to_token() is not none { checker.step() }
  if checker.table.depth() > 0 { fail checker.source.error("expected }") }

  checker.remarks.append(remarks_on(checker.table.finish(), checker.line()))
  checker.remarks.sorted_by(remark => remark.line)
}

fn Checker.step(edit self) {
  match @source.eat_word(name_bytes) {
    "" => @punctuation()
    "let" => @declare_variable()
    "fn" => @open_function()
    name if @source.eat("(") => @table.defer(functions, name, site: @line())
    name => if @table.resolve(variables, name) is none { @remark("{name} isn't declared") }
  }
}

fn Checker.punctuation(edit self) {
  match @source.next() {
    '{' => @table.open_block()
    '}' if @table.depth() == 0 => fail @source.error("unexpected }")
    '}' => @remarks.append(remarks_on(@table.close(), @line()))
    else => {}  // Numbers and operators have no names in them.
  }
}

fn Checker.declare_variable(edit self) {
  name = @name()
  @table.declare(variables, name, @line()) catch e { @remark("{e}, on line {e.earlier.value}") }
}

fn Checker.open_function(edit self) {
  name = @name()
  @table.hoist(functions, name, @line()) catch e {
    match e {
      Duplicate(duplicate) => @remark("{duplicate}, on line {duplicate.earlier.value}")
      AlreadyResolved(_) => panic("calls are always deferred")
    }
  }

  // The parameters and the body share one scope.
  @table.open_function()
  @source.expect_token("(")
  while not @source.eat_token(")") {
    @declare_variable()
    _ = @source.eat_token(",")
  }

  @source.expect_token("\{")
}

fn Checker.name(edit self) -> Text {
  name = @source.eat_word(name_bytes)
  if name.is_empty() { fail @source.error("expected a name") }
  name
}

fn Checker.line(self) -> Int { @lines.line_at(@source.offset()) }

fn Checker.remark(edit self, take message: Text) {
  @remarks.push(Remark { line: @line(), message })
}

// `line` is where the scope ends.
fn remarks_on(report: Report<Int>, line: Int) -> List<Remark> {
  var remarks = List<Remark>()
  for each in report.unused {
    remarks.push(Remark { line: each.value, message: "{each.name} is never used" })
  }

  for each in report.captures {
    remarks.push(Remark {
      line,
      message: "this function captures {each.name}, from line {each.value}",
    })
  }

  for each in report.deferred_captures {
    remarks.push(Remark { line, message: "this function needs {each.name} from outside" })
  }

  for each in report.settled {
    remarks.push(Remark {
      line: each.site,
      message: "this calls the function on line {each.meaning.value}",
    })
  }

  for each in report.undeclared {
    remarks.push(Remark { line: each.site, message: "{each.name} isn't declared" })
  }

  remarks
}

fn main() {
  remarks = check(sample)
  for index, text in sample.lines() {
    Console.print("{"{index + 1}".pad_start(2)} | {text}")
    for remark in remarks {
      if remark.line == index + 1 { Console.print("   |     ^ {remark.message}") }
    }
  }
}
