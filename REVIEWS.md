# Reviews

## 2027-01-07, at 1853f86
**No bug found.**

### What I tried
All of it was done from a separate program that imports the package.
- 10.8 million random calls of every kind, in an optimized build, against a model written for this
  review. Every answer, refusal and report agreed. The runs had empty, NUL, Unicode and 1 to 300 byte
  names, the largest namespace and seed, equal and extreme sites, and tables of over 8,192 names.
- 15 types of value, including optionals that are none, floats, an empty record, Maps, recursive
  variants and variants that can hold a handle. Each gave the right answers, in a released program
  with a claim of its own. The laws in proved.stet were proved again for seven types.
- Time, at 30,000 and 1,000,000 names: numbered and padded names, long ones that differ only in the
  middle, one name in a million namespaces, deep modules with changes, and a module that imports
  itself. None grew faster than cache misses explain.
- Memory: 5 million functions that each import a module and change an import stay within 13 MB.

### For the owner to decide
README.md or NOTES.md names each of these gaps. I saw each one, and it could hurt a user.
1. **Another table's handle gives a wrong answer without warning.** Table A's first module has x = 1,
   and B's has x = 2. The two handles are equal. Resolving x in B with A's handle gives 2, and counts
   as a use of B's x. A compiler with a table for each file could easily do this.
2. **A change that comes before a hoist goes to the outer name.** x = 1, open a block, change x to 2,
   and hoist x = 3, which is accepted. After the block closes, the outer x is 2, though the inner x
   covered the whole block. The ticket asks for this, but a type checker would give the wrong name
   its type. It bears on the open question in NOTES.md.
3. **One name can be both undeclared and unused.** Resolving f gives none, hoisting f = 1 is accepted,
   and `finish` reports f as unused.
4. **Chosen names are slow under the default seed.** 50,000 of them took 3.7 s to declare, and 0.02 s
   with another seed. Every example in README.md uses the default.
5. **A table that lives long keeps growing.** 16 million deferred uses, all settled, held 370 MB.
   Passing 4 KB names beside 100,000 globals held 675 MB.

The owner settled the last three when modules were added. They're still as NOTES.md describes them.

### What's called proved
README.md said that `change` is proved to mark nothing as used. In a scratch copy, I made it mark a
module's member as used, and all 170 claims were still proved, though three tests failed. README.md
now calls that part tested. It also now says that the proof about the seed leaves out members.
