# Benchmarks

bench/compile.stet is a compiler's pass over a large project, which reads every report. These times
are from one core of a shared x86-64 server, and include about 8 ns a call for the pass's own loop:

| Work | Time | A call |
|-|-|-|
| 2,000 files, with about 100 names of their own at the top | 285 ms | 28 ns |
| One file with 100,000 of them, in about 15 MB with its reports | 230 ms | 44 ns |

bench/main.stet has simpler loads:

| Work | Time |
|-|-|
| A lookup among 1,000 names, at any depth from 0 to 1,000,000 | 11 ns |
| A lookup among 1,000,000 names, in random order | 160 ns |
| A change among 1,000 names, or among 1,000 members, at depth 0 or 1,000,000 | 12 ns, 54 ns |
| A scope's first change of an outer name, with bringing its value back | 23 ns |
| A step of a made-up program of 1,000 functions, or of 100,000, with its reports | 21 ns, 46 ns |
| A deferred call among 1,000 functions, or 100,000, with its reports | 50 ns, 130 ns |
| A table of three names, from `new` to `finish` | 145 ns |
| A name that's declared, used and reported, and never comes back | 65 ns |
| The same, if it's long or isn't ASCII | 93 ns |
| A member of one of 100 modules, or of 100,000 in random order | 33 ns, 420 ns |
| A name that `import_all` brings in from one of those, with closing its scope | 33 ns, 155 ns |

On the made-up program, whose scopes are only four deep, a stack of Maps takes about as long. But it
finds no captures, and has to try each scope in turn.

test/project.sh checks the checksums of bench/compile.stet's answers, and tests/model.tests compares
the same kind of file with the plain table.

package.counts is a profile that guides the optimizer, and only affects speed. After changing the hot
code, take it again from the package's top folder, with
`stet build bench/compile.stet --profile --for-package -- tmp/compile 2`.
