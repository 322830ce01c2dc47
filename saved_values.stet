// The values that outer names had before the open scopes changed them.
//
// These are kept apart from the bindings, so that a table that changes nothing doesn't pay for
// them.

import ./name_table { NameNumber }

// The name with this number had `value` when the scope at `depth` opened. For proofs, `position`
// says which of the open declarations had it.
pub data SavedValue<T: Owned> {
  name_number: NameNumber,
  value: T,
  depth: Size,
  position: ProofOnly<Int>,
}

// `all` is a stack. `newest` has the position in it of each name's newest value, by the name's
// number, and `previous` has what that was before each value was pushed.
pub type SavedValues<T: Owned> {
  pub readonly all: List<SavedValue<T>> = [],
  newest: List<Int> = [],
  previous: List<Int> = [],
}
  claim every name_number in 0..@newest.size {
    is_newest(@all, @newest[name_number], name_number, @all.size)
  }
  claim @previous.size == @all.size and every at in 0..@all.size {
    @all[at].name_number < @newest.size and is_newest(@all, @previous[at], @all[at].name_number, at)
  }

const nowhere = -1

pub fn SavedValues.new() -> SavedValues<T> { SavedValues {} }

// Whether the innermost scope, which is at this depth, has saved a value of this name.
pub inline fn SavedValues.has(self, name_number: NameNumber, depth: Size) -> Bool {
  at = @newest.get(name_number) else nowhere
  at != nowhere and @all[at].depth == depth
}

pub fn SavedValues.push(edit self, take saved: SavedValue<T>) {
  @newest.grow_to(Int(saved.name_number) + 1, nowhere)
  @previous.push(replace(edit @newest[saved.name_number], @all.size))
  @all.push(saved)
}

// Whether a scope that's deeper than this has saved a value.
pub inline fn SavedValues.has_any_inside(self, depth: Size) -> Bool {
  @all.last() is some(saved) and saved.depth > depth
}

pub fn SavedValues.pop(edit self) -> SavedValue<T> {
  saved = @all.pop() else panic("a value was saved")
  @newest[saved.name_number] = @previous.pop() else never
  saved
}

// Whether `at` is the position of the name's last value before `end`, or `nowhere` if it has none.
spec fn is_newest<T: Owned>(all: [SavedValue<T>], at: Int, name_number: Int, end: Int) -> Bool {
  nowhere <= at < end
    and end <= all.size
    and (at == nowhere or all[at].name_number == name_number)
    and every later in at + 1..end { all[later].name_number != name_number }
}

// The values are in the order of their scopes, and no scope has saved a name twice.
pub spec fn SavedValues.is_in_order(self) -> Bool {
  every j in 0..@all.size {
    every i in 0..j {
      @all[i].depth < @all[j].depth
        or (@all[i].depth == @all[j].depth and @all[i].name_number != @all[j].name_number)
    }
  }
}

// The value that the declaration at this position gets back when the scopes inside `depth` close.
pub spec fn SavedValues.value_for<T: Copy + Owned>(self, position: Int, depth: Int) -> T? {
  @all[try @all.find_where(each => each.position == position and each.depth > depth)].value
}
