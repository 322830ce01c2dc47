// Makes up the source files of a large project, as a lexer would hand them to a compiler's pass.

import random
import scopes { Namespace }

pub type Kind = open_block | open_function | close | declare | hoist | resolve | defer

// A token's name is the next `size` bytes of its file's text.
pub data Token { kind: Kind, namespace: u8, size: u8 }
pub data File { text: Text = "", tokens: List<Token> = [] }

// Visits each token's number, kind, namespace and name.
pub inline fn File.each_token(self, visit: fn(Int, Kind, Namespace, Str)) {
  var at: Size = 0
  for number, token in @tokens {
    visit(number, token.kind, Namespace(u32(token.namespace)), @text[at..at + token.size])
    at += token.size
  }
}

data Name { namespace: u8, text: Text }

const values: u8 = 0
const types: u8 = 1
const labels: u8 = 2

const built_in_count = 150
const local_name_count = 500
const uses_per_function = 40
const letters = "abcdefghijklmnopqrstuvwxyz_ABCDEFGHIJKLMNOPQRSTUVWXYZ"

// All of a project's files share its built-in names, and draw on the same names for their locals.
pub type Project { rng: random.Rng, built_ins: List<Name>, local_names: List<Name> }

pub fn Project.new(seed: Int) -> Project {
  var rng = random.new(seed), taken = Set<Text>()
  built_ins = List.filled_by(built_in_count, n => {
    new_name(edit rng, edit taken, if n % 3 == 0 { types } else { values })
  })

  local_names = List.filled_by(local_name_count, n => {
    new_name(edit rng, edit taken, if n % 20 == 19 { labels } else { values })
  })

  Project { rng, built_ins, local_names }
}

fn new_name(edit rng: random.Rng, edit taken: Set<Text>, namespace: u8) -> Name {
  loop {
    size = if rng.chance(0.05) { 17 + rng.below(24) } else { 1 + rng.below(13) }
    var text = ""
    for _ in 0..size {
      at = rng.below(letters.size)
      text.add(letters[at..at + 1])
    }

    if not taken.has(text) {
      taken.add(text)
      return Name { namespace, text }
    }
  }
}

// Returns a number below `count`. The chance of n is about proportional to 1 / (n + 1).
fn skewed(edit rng: random.Rng, count: Size) -> Int {
  F64(count + 1).pow(rng.float()).to_int_clamped(1, count) - 1
}

// Returns a file with 20 to 2,000 names at its top, and about 100 on average.
pub fn Project.ordinary_file(edit self) -> File {
  @file((20.0 * (1.0 - 0.9874 * @rng.float()).pow(-1.0 / 0.95)).to_int_clamped(20, 2000))
}

pub fn Project.file(edit self, top_count: Size) -> File {
  var taken = Set.of(@built_ins.map(name => name.text))
  var writer = Writer {
    rng: random.new(@rng.next()),
    local_names: copy @local_names,
    globals: copy @built_ins,
  }

  writer.rng.shuffle(edit writer.globals)
  for name in @built_ins { writer.file.add(:declare, name) }
  writer.functions =
    List.filled_by(top_count - top_count / 8, _ => { new_name(edit @rng, edit taken, values) })

  for n in 0..top_count {
    if n % 8 == 7 {
      writer.global(:declare, new_name(edit @rng, edit taken, @rng.choice([values, types]) else 0))
    } else {
      writer.global(:hoist, writer.functions[writer.functions_done])
      writer.functions_done += 1
      writer.function(uses_per_function, has_closure: writer.rng.chance(0.1))
    }
  }

  take writer.file
}

fn File.add(edit self, kind: Kind, name: Name = Name { namespace: 0, text: "" }) {
  @tokens.push(Token { kind, namespace: name.namespace, size: u8(name.text.size) })
  @text.add(name.text)
}

// `globals` are those declared so far. `locals` are positions in `local_names`, and `scopes` says
// where each open scope's part of them begins.
type Writer {
  rng: random.Rng,
  local_names: List<Name>,
  globals: List<Name>,
  functions: List<Name> = [],
  functions_done: Size = 0,
  locals: List<Int> = [],
  scopes: List<Size> = [],
  file: File = File {},
}

fn Writer.global(edit self, kind: Kind, take name: Name) {
  @declare(kind, name)
  @globals.push(name)
}

fn Writer.declare(edit self, kind: Kind, name: Name) {
  @file.add(kind, name)
  if @rng.chance(0.01) { @file.add(kind, name) }
}

type Part = use | local | bracket | closure

// Writes a function whose locals, uses and nested blocks come in a random order.
fn Writer.function(edit self, use_count: Size, has_closure: Bool) {
  @open(:open_function)
  for _ in 0..1 + @rng.below(4) { @local() }

  block_count = if use_count == uses_per_function { 1 + @rng.below(6) } else { 0 }
  var parts = List.filled(use_count, Part.use), bracket_count = 0
  parts.grow_by(use_count / 8 + @rng.below(2), :local)
  parts.grow_by(block_count * 2, :bracket)
  if has_closure { parts.push(:closure) }
  @rng.shuffle(edit parts)

  for part in parts {
    match part {
      :use => @use()
      :local => @local()
      // allow(may-not-terminate): a closure has no closure of its own.
      :closure => @function(uses_per_function / 5, has_closure: false)
      :bracket => {
        if bracket_count < block_count { @open(:open_block) } else { @close() }
        bracket_count += 1
      }
    }
  }

  @close()
}

fn Writer.open(edit self, kind: Kind) {
  @file.add(kind)
  @scopes.push(@locals.size)
}

fn Writer.close(edit self) {
  @file.add(:close)
  @locals.truncate(@scopes.remove(@scopes.size - 1))
}

fn Writer.local(edit self) {
  var choice = skewed(edit @rng, local_name_count)
  while @locals[@scopes[@scopes.size - 1]..].has(choice) {
    choice = skewed(edit @rng, local_name_count)
  }

  @locals.push(choice)
  @declare(:declare, @local_names[choice])
}

fn Writer.use(edit self) {
  roll = @rng.below(10)
  kind: Kind = if roll == 0 { :defer } else { :resolve }
  later_count = @functions.size - @functions_done
  if @rng.chance(0.01) {
    @file.add(kind, Name { namespace: values, text: "no{@rng.below(100_000)}" })
  } else if roll >= 3 {
    @file.add(kind, @local_names[@locals[@rng.below(@locals.size)]])
  } else if roll >= 1 {
    @file.add(kind, @globals[skewed(edit @rng, @globals.size)])
  } else if later_count > 0 and @rng.chance(0.5) {
    @file.add(kind, @functions[@functions_done + @rng.below(later_count)])
  } else {
    @file.add(kind, @functions[@rng.below(@functions_done)])
  }
}
