# Notes

## Open questions about the spec
None.

## Rules that must always hold
1. A name resolves to its innermost visible declaration, and never to one with another spelling or
   in another namespace.
2. Closing a scope restores exactly the meanings that held before it opened, even if it's a module
   or has imports. A meaning includes its value, whatever was changed inside the scope.
3. Declaring a name twice in one scope is refused, and so is importing one name that the scope has.
   The refusal identifies the earlier declaration, and changes nothing.
4. A name that was used is never reported as unused, and every other name is. Its scope reports it,
   unless it's a member (rule 12) or came from importing all (rule 13).
5. A function reports each outer name that it or a function inside it used, and no others. Neither
   of its lists of captures has a name twice. A use through a module's handle is never a capture.
6. Every use that comes before its declaration gets exactly one answer: the innermost declaration
   that covers it, imports included, or that there is none.
7. A lookup or a change costs the same at any depth, and closing a scope doesn't pay for the names
   around it. Finding a member costs the same however many modules have its name. Listing a module
   or importing all of it pays only for its own members.
8. A table's memory doesn't grow with the scopes that have closed or with their imports, apart from
   modules and their members, deferred uses, and the names that it hasn't yet forgotten, which its
   capacity limits. Many changes of one outer name in a scope take no more room than one.
9. Every bit of the seed affects where names go in the table, and none affects an answer.
10. A program that imports the package can be released, even if it has claims of its own.
11. Looking inside a module finds exactly what was declared or hoisted directly in it, whatever has
    opened, closed or been imported since. While the module is open, a member has the value of its
    declaration, both when that's changed and when it comes back. Then it keeps its last one.
12. A member that nothing used is reported exactly once, by `finish`. One that was used never is,
    whether by its name, by an import of it or through the handle. Importing alone isn't a use.
13. A scope reports each call that imported all of a module into it, exactly if none of the names
    that the call brought in was used.
14. A change gives a new value to the declaration that a peek finds, and returns what that peek would
    have. If there's none, it changes nothing. The declaration keeps its depth and its place in every
    list, and each answer, report or refusal has the value of the moment when it's made. A change
    that's made in the declaration's own scope lasts. One that's made in an inner scope holds until
    that scope closes, and that scope's own report still has it.
15. Changing one name's value changes no other name's, whether in another namespace, hidden by it or
    imported from it. Changing an import changes only that import.
16. A change is never a use. It makes nothing used, captured or escaping, and doesn't stop a later
    hoist.
17. A handle never gets an answer from a table with a different number, and never equals one of that
    table's handles. The number affects no other answer.

## Other rules
- Names are compared byte for byte, with no case folding or Unicode normalization. Any text is a
  name, even an empty one.
- Any use counts, so a function that only calls itself isn't reported as unused.
- A name is declared in the innermost scope, even by `hoist`. Nothing lifts it out to the function, as
  JavaScript's `var` does.
- A function's parameters and its body share a scope, unless the caller opens a block for the body.
- A report has both senses of "captured from outside": the outer names that a function used, and a
  scope's own names that an inner function used. Only crossing a function boundary counts.
- The caller may read its source only once. So a use can be deferred, a declaration can be hoisted to
  the start of its scope, and the use gets its answer when the scope that declares the name closes.
- A function boundary hides no names. Each answer says whether it crossed one, so a language that
  forbids that, as most do for labels, can report it.
- `hoist` and `hoist_import` refuse a name that `resolve` has answered with an outer declaration since
  the scope opened, and `hoist_import_all` skips it.
- `hoist` accepts a name that `resolve` failed to find earlier in the scope, and that `resolve` wasn't
  a use. So a caller who should have deferred can call one name both undeclared and unused. The same
  goes for a hoisted import.
- A name that's both resolved and deferred in a function is in `captures` and in `deferred_captures`,
  so a caller who joins them has to merge the two.
- Using a member through the handle, or by another import, doesn't use an import of it.
- Importing all of a module that's empty, or whose names are all skipped, is importing it for nothing.
- A change goes by name, so it can't reach a declaration that's hidden or not yet hoisted, or a member
  of a module that has closed.
- Limit: a table lasts for one compilation. It keeps every deferred use (16 million take 250 to
  370 MB), and the text of long names until it next fills (650 MB of 4 KB names, beside 100,000
  globals). So it doesn't suit a REPL that runs for long.
- Limit: the seed is optional, and is 0 by default. With that one, 50,000 names that were chosen to
  collide take 3 seconds to declare, in place of 0.03.
