// Checks the names in a small language, in one pass over its source. A variable has to be declared
// before it's used, but a function can be called anywhere in the scope that declares it.

import scan { Scanner }
import scopes { AlreadyResolved, Duplicate, Namespace, Report, SymbolTable }
import unicode

const sample: Str = embed "sample.txt"

const variables = Namespace(0)
const functions = Namespace(1)

data Remark { line: Int, message: Text }

// Here a name's meaning is just the line that declares it, and a deferred use's site is its line.
type Checker {
  source: Scanner,
  lines: scan.LineIndex,
  table: SymbolTable<Int>,
  remarks: List<Remark> = [],
}

fn check(source: Str) -> List<Remark> {
  var checker = Checker {
    source: scan.new(source),
    lines: scan.LineIndex.new(source),
    table: SymbolTable.new(),
  }

  while checker.source.skip_to_token() is not none { checker.step() }
  if checker.table.depth() > 0 { fail checker.source.error("expected }") }

  checker.remarks.append(remarks_on(checker.table.finish(), checker.line()))
  checker.remarks.sorted_by(remark => remark.line)
}

fn Checker.step(edit self) {
  line = @line()
  match @word() {
    "" => @punctuation()
    "let" => @declare_variable()
    "fn" => @open_function()
    number if number[0].is_digit() => {}
    name if @source.eat_token("(") => @table.defer(functions, name, site: line)
    name => if @table.resolve(variables, name) is none { @remark(line, "{name} isn't declared") }
  }
}

fn Checker.punctuation(edit self) {
  match @source.next() {
    '{' => @table.open_block()
    '}' if @table.depth() == 0 => fail @source.error("unexpected }")
    '}' => @remarks.append(remarks_on(@table.close(), @line()))
    else => {}  // Operators have no names in them.
  }
}

fn Checker.declare_variable(edit self) {
  name = @name()
  @table.declare(variables, name, @line()) catch e {
    @remark(@line(), "{e}, on line {e.earlier.value}")
  }
}

fn Checker.open_function(edit self) {
  name = @name()
  @table.hoist(functions, name, @line()) catch e {
    match e {
      Duplicate(duplicate) => @remark(@line(), "{duplicate}, on line {duplicate.earlier.value}")
      AlreadyResolved(_) => panic("calls are always deferred")
    }
  }

  // The parameters and the body share one scope.
  @table.open_function()
  @source.expect_token("(")
  while not @source.eat_token(")") {
    @declare_variable()
    _ = @source.eat_token(",")
  }

  @source.expect_token("\{")
}

fn Checker.name(edit self) -> Text {
  name = @word()
  if name.is_empty() or name[0].is_digit() { fail @source.error("expected a name") }
  name
}

// Reads a keyword, a name or a number.
fn Checker.word(edit self) -> Text {
  _ = @source.skip_to_token()
  @source.eat_chars_while(
    c => c == '_' or not (c.is_space() or unicode.is_punctuation_or_symbol(c))
  )
}

fn Checker.line(self) -> Int { @lines.line_at(@source.offset()) }

fn Checker.remark(edit self, line: Int, take message: Text) {
  @remarks.push(Remark { line, message })
}

// `line` is where the scope ends.
fn remarks_on(report: Report<Int>, line: Int) -> List<Remark> {
  var remarks = List<Remark>()
  for each in report.unused {
    remarks.push(Remark { line: each.value, message: "{each.name} is never used" })
  }

  for each in report.captures {
    remarks.push(Remark {
      line,
      message: "this function captures {each.name}, from line {each.value}",
    })
  }

  for each in report.deferred_captures {
    remarks.push(Remark { line, message: "this function needs {each.name} from outside" })
  }

  for each in report.settled {
    remarks.push(Remark {
      line: each.site,
      message: "this calls the function on line {each.meaning.value}",
    })
  }

  for each in report.undeclared {
    remarks.push(Remark { line: each.site, message: "{each.name} isn't declared" })
  }

  remarks
}

fn main() {
  remarks = check(sample)
  for index, text in sample.lines() {
    Console.print("{"{index + 1}".pad_start(2)} | {text}")
    for remark in remarks {
      if remark.line == index + 1 { Console.print("   |     ^ {remark.message}") }
    }
  }
}
