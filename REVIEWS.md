# Reviews

## 2027-01-07, at 1853f86
**No bug found.**

### What I tried
All of it was done from a separate program that imports the package.
- 10.8 million random calls of every kind, in an optimized build, against a model written for this
  review. Every answer, refusal and report agreed. The runs had empty, NUL, Unicode and 1 to 300 byte
  names, the largest namespace and seed, equal and extreme sites, and tables of over 8,192 names.
- 15 types of value, including optionals that are none, floats, an empty record, Maps, recursive
  variants and variants that can hold a handle. Each gave the right answers, in a released program
  with a claim of its own. The laws in proved.stet were proved again for seven types.
- Time, at 30,000 and 1,000,000 names: numbered and padded names, long ones that differ only in the
  middle, one name in a million namespaces, deep modules with changes, and a module that imports
  itself. None grew faster than cache misses explain.
- Memory: 5 million functions that each import a module and change an import stay within 13 MB.

### For the owner to decide
README.md or NOTES.md names each of these gaps. I saw each one, and it could hurt a user.
1. **Another table's handle gives a wrong answer without warning.** Table A's first module has x = 1,
   and B's has x = 2. The two handles are equal. Resolving x in B with A's handle gives 2, and counts
   as a use of B's x. A compiler with a table for each file could easily do this.
2. **A change that comes before a hoist goes to the outer name.** x = 1, open a block, change x to 2,
   and hoist x = 3, which is accepted. After the block closes, the outer x is 2, though the inner x
   covered the whole block. The ticket asks for this, but a type checker would give the wrong name
   its type. It bears on the open question in NOTES.md.
3. **One name can be both undeclared and unused.** Resolving f gives none, hoisting f = 1 is accepted,
   and `finish` reports f as unused.
4. **Chosen names are slow under the default seed.** 50,000 of them took 3.7 s to declare, and 0.02 s
   with another seed. Every example in README.md uses the default.
5. **A table that lives long keeps growing.** 16 million deferred uses, all settled, held 370 MB.
   Passing 4 KB names beside 100,000 globals held 675 MB.

The owner settled the last three when modules were added. They're still as NOTES.md describes them.

### What's called proved
README.md said that `change` is proved to mark nothing as used. In a scratch copy, I made it mark a
module's member as used, and all 170 claims were still proved, though three tests failed. README.md
now calls that part tested. It also now says that the proof about the seed leaves out members.

## 2027-01-07, at 5ba71be
**No bug found.** This one looked where the review above didn't.

### What I tried
- Known answers: the 237,716 scopes of 11,643 real Python files, with each scope's steps shuffled.
  `escaping` had exactly the variables that CPython keeps in cells, and `deferred_captures` had all
  that it calls free. I left out `__class__`, which Python treats specially.
- Every order of 7 calls from 15 kinds, and of 9 calls from 7 kinds, on one or two names. All 70
  million agreed with tests/plain.tests. So did a scratch copy with tiny thresholds, in which such
  short runs reach the code for large tables.
- Other builds: optimized, development, JavaScript and WebAssembly. Each agreed with a new model on
  6.4 million random calls, with Text values, and with the table copied and later put back. Copies
  in four tasks didn't affect each other.
- Extremes: captures and a refused hoist after more than 2^32 scopes, and names of 512 MB.
- Time: namespaces in 30 strides, new names beside a table that's just half full or full, and a
  million deferred uses in four shapes of nesting. None was slow.
- Memory: 2 million functions with values that own memory, refusals and copies of the table stay
  within 13 MB. Names, uses, modules and members take about what README.md says.
- The demo: 2 million random sources with no panic, odd text, and 300,000 nested functions.

### For the owner to decide
These follow from what README.md or NOTES.md says, and aren't in the list above. I saw each one.
1. **A change meant for a closed module's member goes to an outer name.** a = 1, open module M,
   a = 2, close M, and change a to 3. The outer a is now 3, and M's is still 2. No call can change
   M's, so a type checker that learns a field's type after its record closes needs a second table.
2. **An import doesn't cover the uses that were deferred before it.** x = 1, and M has x = 2. Open a
   block, defer x, import M's x, and close. The use is settled with the outer x, and both the import
   and M's x are reported as unused. For a language whose imports cover their whole scope, as Rust's
   do, a one-pass compiler gets the wrong declaration without warning.
3. **A table that's put back from a copy reuses handles.** Copy a table, open module A with x = 1,
   go back to the copy, and open B with x = 2. A's handle equals B's, and gives 2. This is the first
   gap above, but a parser that backtracks could meet it with what looks like one table.
4. **`finish` doesn't end a table.** Finish a table whose member x is unused, resolve x through its
   handle, and finish again. That compiles with no warning, since the first `finish` gets a copy.
   So x is reported as unused, and is then used. README.md only says that a handle is good until
   its table is finished.
