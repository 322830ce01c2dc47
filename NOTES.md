# Notes

## Open questions about the spec
- **What does a closing scope report as "captured from outside"?** It could be the outer names that
  the scope used, or its own names that an inner function used. A compiler needs both, so the report
  has both. Only crossing a function boundary counts: a block that uses an outer name captures nothing.
- **How is a name used before it's declared?** We took it that the caller may read its source only
  once. So a use can be deferred, a declaration can be hoisted to the start of its scope, and the
  use gets its answer when the scope that declares the name closes.
- **Does a function boundary hide names?** We took it that it doesn't. Each answer says whether it
  crossed one, so a language that forbids that, as most do for labels, can report it.

## Rules that must always hold
1. A name resolves to its innermost visible declaration, and never to one with another spelling or
   in another namespace.
2. Closing a scope restores exactly the meanings that held before it opened.
3. Declaring a name twice in one scope is refused. The refusal identifies the earlier declaration,
   and changes nothing.
4. A name that was used is never reported as unused, and every other name is.
5. A function reports each outer name that it or a function inside it used, once, and no others.
6. Every use that comes before its declaration gets exactly one answer: the innermost declaration
   that covers it, or that there is none.
7. A lookup costs the same at any depth, and closing a scope doesn't pay for the names around it.
8. A table's memory doesn't grow with the scopes that have closed, apart from their deferred uses.
9. Every bit of the seed affects where names go in the table, and none affects an answer.

## Other rules
- Names are compared byte for byte, with no case folding or Unicode normalization. Any text is a
  name, even an empty one.
- Any use counts, so a function that only calls itself isn't reported as unused.
- A `resolve` that finds nothing isn't remembered. If the name is hoisted later, that wasn't a use.
- A name is declared in the innermost scope, even by `hoist`. Nothing lifts it out to the function, as
  JavaScript's `var` does.
- A function's parameters and its body share a scope, unless the caller opens a block for the body.
- If a name is both resolved and deferred in a function, it's in both of its lists of captures.
