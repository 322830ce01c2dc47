# Notes

## Rules that must always hold
1. A name resolves to its innermost visible declaration, and never to one with another spelling or
   in another namespace.
2. Closing a scope of any kind restores exactly the meanings that held before it opened, values
   included. So a change lasts if it's made in the declaration's own scope, and otherwise holds until
   the scope that made it closes. Each answer, report or refusal has the value of the moment when
   it's made, and a scope's own report is made before its changes end. A member has the value of its
   declaration while its module is open, and then keeps its last one.
3. A change gives a new value to the declaration that a peek finds, and returns what that peek would
   have. If there's none, it changes nothing. The declaration keeps its depth and its place in every
   list. No other name's value changes, whether that name is in another namespace, is hidden by this
   one, was imported from it, or is the member that this one imports.
4. Declaring a name twice in one scope is refused, and so is importing one name that the scope has.
   The refusal identifies the earlier declaration, and changes nothing.
5. A declaration is used when `resolve` or a deferred use comes to it. A member is also used by
   `resolve_member`, or by a use of an import of it, but a use of a member doesn't use its imports.
   Nothing else is a use. So peeking, listing, importing and changing make nothing used, captured or
   escaping, and don't count against a later hoist.
6. What was used is never reported as unused, and everything else is, exactly once. `finish` reports
   a member, and any other name is reported by its scope. The names that a call to import all brought
   in are judged together: their scope reports that call exactly if none of them was used, even if
   there were none.
7. A function reports each outer name that it or a function inside it used, and no others. Neither
   of its lists of captures has a name twice. A use through a module's handle is never a capture.
8. Every use that comes before its declaration gets exactly one answer: the innermost declaration
   that covers it, imports included, or that there is none.
9. Looking inside a module finds exactly what was declared or hoisted directly in it, whatever has
   opened, closed or been imported since.
10. A handle never gets an answer from a table with a different number, and never equals one of that
    table's handles. The number affects no other answer.
11. A lookup or a change costs the same at any depth, and closing a scope doesn't pay for the names
    around it. Finding a member costs the same however many modules have its name. Listing a module
    or importing all of it pays only for its own members.
12. A table's memory doesn't grow with the scopes that have closed or with their imports, apart from
    modules and their members, deferred uses, and the names that it hasn't yet forgotten, which its
    capacity limits. Many changes of one outer name in a scope take no more room than one.
13. Every bit of the seed affects where names go in the table, and none affects an answer.
14. A program that imports the package can be released, even if it has claims of its own.

## Other rules
- Names are compared byte for byte, with no case folding or Unicode normalization. Any text is a
  name, even an empty one.
- A function that only calls itself isn't reported as unused.
- A name is declared in the innermost scope, even by `hoist`. Nothing lifts it out to the function, as
  JavaScript's `var` does.
- A function's parameters and its body share a scope, unless the caller opens a block for the body.
- A function boundary hides no names. Each answer says whether it crossed one, so a language that
  forbids that, as most do for labels, can report it.
- A hoist, of a name or an import, accepts a name that `resolve` failed to find earlier in the scope,
  and that `resolve` wasn't a use. So a caller who should have deferred can call one name both
  undeclared and unused.
- A name that's both resolved and deferred in a function is in `captures` and in `deferred_captures`,
  so a caller who joins them has to merge the two.
- A change goes by name, so it can't reach a declaration that's hidden or not yet hoisted, or a member
  of a module that has closed.
