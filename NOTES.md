# Notes

## Open questions about the spec
- **What does a closing scope report as "captured from outside"?** It could be the outer names that
  the scope used, or its own names that an inner function used. A compiler needs both, so the report
  has both. Only crossing a function boundary counts: a block that uses an outer name captures nothing.
- **How is a name used before it's declared?** We took it that the caller may read its source only
  once. So a use can be deferred, a declaration can be hoisted to the start of its scope, and the
  use gets its answer when the scope that declares the name closes.
- **Does a function boundary hide names?** We took it that it doesn't. Each answer says whether it
  crossed one, so a language that forbids that, as most do for labels, can report it.
- **Should `hoist` refuse a name that `resolve` failed to find earlier in the scope?** Now it accepts
  it, and that `resolve` wasn't a use. So a caller who should have deferred can call one name both
  undeclared and unused. To refuse it, the table would have to remember each name that it missed.
- **Should a function have one list of captures?** Now a name that's both resolved and deferred in it
  is in `captures` and in `deferred_captures`, so a caller who joins them has to merge the two.
- **Should a table free what closed scopes leave behind?** We took it that a table lasts for one
  compilation. So it keeps every deferred use (16 million take 250 to 370 MB), and the text of long
  names until it next fills (650 MB of 4 KB names, beside 100,000 globals). A table that lives as long
  as a REPL would need both freed sooner.
- **Should `new` insist on a seed?** Now the default is 0, with which 50,000 names that were chosen to
  collide take 3 seconds to declare, in place of 0.03. For the package to draw a seed itself, it
  would need the Random port.

## Rules that must always hold
1. A name resolves to its innermost visible declaration, and never to one with another spelling or
   in another namespace.
2. Closing a scope restores exactly the meanings that held before it opened.
3. Declaring a name twice in one scope is refused. The refusal identifies the earlier declaration,
   and changes nothing.
4. A name that was used is never reported as unused, and every other name is.
5. A function reports each outer name that it or a function inside it used, and no others. Neither
   of its lists of captures has a name twice.
6. Every use that comes before its declaration gets exactly one answer: the innermost declaration
   that covers it, or that there is none.
7. A lookup costs the same at any depth, and closing a scope doesn't pay for the names around it.
8. A table's memory doesn't grow with the scopes that have closed, apart from their deferred uses, and
   the names that it hasn't yet forgotten, which its capacity limits.
9. Every bit of the seed affects where names go in the table, and none affects an answer.
10. A program that imports the package can be released, even if it has claims of its own.

## Other rules
- Names are compared byte for byte, with no case folding or Unicode normalization. Any text is a
  name, even an empty one.
- Any use counts, so a function that only calls itself isn't reported as unused.
- A name is declared in the innermost scope, even by `hoist`. Nothing lifts it out to the function, as
  JavaScript's `var` does.
- A function's parameters and its body share a scope, unless the caller opens a block for the body.
