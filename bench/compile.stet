// Times a compiler's pass over a large project: 2,000 ordinary files, and one that's a whole
// program joined together. Each line ends with a checksum of every answer, which tuning mustn't
// change.
//
// The first argument is the number of passes, which is 10 unless you give one. To profile just one
// part, follow it with `ordinary` or `joined`.

import scopes { AlreadyResolved, Declaration, DeferredUse, Duplicate, Meaning, Report, SymbolTable }
import ./project { File, Project }

type Checksum { total: u64 = 0 }

fn Checksum.add(edit self, n: Int) { @total = @total.rotate_left(1) +% u64.wrap(n) }

fn Checksum.add_name(edit self, name: Str) {
  @add(name.size + Int(name[0]) * 256 + Int(name[name.size - 1]) * 65_536)
}

fn Checksum.add_meaning(edit self, meaning: Meaning<Int>) {
  @add(meaning.value + meaning.depth + Int(meaning.is_captured))
}

fn Checksum.add_declaration(edit self, declaration: Declaration<Int>) {
  @add_name(declaration.name)
  @add(declaration.value + declaration.depth + u32(declaration.namespace))
}

fn Checksum.add_use(edit self, use: DeferredUse) {
  @add_name(use.name)
  @add(use.site + u32(use.namespace))
}

fn Checksum.add_report(edit self, report: Report<Int>) {
  for each in report.unused { @add_declaration(each) }
  for each in report.escaping { @add_declaration(each) }
  for each in report.captures { @add_declaration(each) }
  for use in report.deferred_captures { @add_use(use) }
  for use in report.undeclared { @add_use(use) }
  for use in report.settled {
    @add(use.site)
    @add_meaning(use.meaning)
  }
}

fn check_file(file: File) -> u64 {
  var table = SymbolTable<Int>.new(), sum = Checksum {}
  file.each_token((number, kind, namespace, name) => {
    match kind {
      :open_block => table.open_block()
      :open_function => table.open_function()
      :close => sum.add_report(table.close())
      :defer => table.defer(namespace, name, site: number)
      :resolve => if table.resolve(namespace, name) is some(meaning) {
        sum.add_meaning(meaning)
      } else {
        sum.add(-1)
      }
      :declare => table.declare(namespace, name, number) catch e { sum.add_declaration(e.earlier) }
      :hoist => table.hoist(namespace, name, number) catch e {
        match e {
          Duplicate(duplicate) => sum.add_declaration(duplicate.earlier)
          AlreadyResolved(resolved) => sum.add_declaration(resolved.outer)
        }
      }
    }
  })

  sum.add_report(table.finish())
  sum.total
}

// Prints the best time of several passes over the files.
fn time(title: Str, files: [File], pass_count: Int) {
  var best = F64.infinity(), checksum: u64 = 0
  for _ in 0..pass_count {
    start = Clock.monotonic()
    checksum = 0
    for file in files { checksum +%= check_file(file) }
    best = min(best, (Clock.monotonic() - start).float_seconds())
  }

  calls = files.sum(file => file.tokens.size)
  times =
    "{(best * 1e3).to_fixed(1).pad_start(7)} ms, {(best * 1e9 / F64(calls)).to_fixed(1)} ns a call"
  Console.print("{title.pad_end(30)}{times}  ({checksum.hex(16)})")
}

fn main() {
  args = Env.args()
  pass_count = args.get(0)?.to_int() else 10
  var project = Project.new(1)
  joined = project.file(100_000)
  if args.get(1) != "joined" {
    time("2,000 ordinary files", List.filled_by(2000, _ => project.ordinary_file()), pass_count)
  }

  if args.get(1) != "ordinary" { time("one file of 100,000 names", [joined], pass_count) }
}
