# Notes

## Open questions
None.

## Rules that must always hold
1. In every graph that I'm shown, each read takes its value from exactly one write to the same
   location, or from its initial value.
2. A barrier is called unnecessary only if removing it alone still excludes the forbidden result.
3. The outcomes that are listed are exactly those that my model allows. None is missed, and none is
   made up.
4. A graph that's shown as offending really gives the forbidden result, and my model really allows
   it.
5. A misspelled name in my test or my model is an error, and never a quiet "all is well".
6. I'm warned that no graph gives the forbidden result exactly when none of my test's candidate
   graphs does, so that even a model with no rules would exclude it.
7. A run exits with 0, or calls a barrier unnecessary, only if some candidate graph gives the
   forbidden result, my model rejects every such graph, and my model allows some other graph.
8. The test that `--cheapest` prints works, costs what it says, and differs from mine only in its
   barriers and layout. To work is to exit with 0 when it's checked under my model.
9. No working placement costs less than the one that's printed, or than my test when I'm told that
   nothing cheaper works. I'm told that no placement works only if none does.
10. I'm told that a barrier never runs only if it's in no graph of my test that my model allows.
11. A test whose barriers all run prints just what it did before rows could say `never runs`, apart
    from the warnings on alternatives and on each `if`, and from how a lone CR is read.
12. LF, CR LF and CR line ends give the same report, and the same errors, in tests and in models.
13. Whether an alternative or an `if` is warned of depends on my test's candidate graphs, and never
    on my model's rules or my barriers.

## Other rules
- Outcomes are sorted by value. They show every register, and the locations that `forbid` names.
- A test has one `forbid`, at its end. Registers and locations all have different names, even in
  different threads.
- A name is ASCII letters, digits, `_` and `-`, and doesn't begin with a digit or `-`. A value is a
  decimal number that fits in a signed 64 bits.
- `if` and `after` may name only a register that the same thread is sure to have read by then.
- A swap's mark and dependencies are on both its read and its write. It's atomic only if the model
  says so.
- Each initial value is first in `co`, is outside `po`, and counts as a thread of its own.
- A model can't define a name twice, or use one before it's defined.
- If several barriers are unnecessary, the report names a set that can go at once. It's found by
  trying them from the last to the first, so it may not be the largest.
- If several graphs offend, the one that's drawn may be any of them.
- A barrier's row ends with `, never runs` whenever it's in none of the graphs that my model allows
  for my test as written. That doesn't change its number, its verdict or its part in the advice.
- A barrier that keeps its own branch from running is `necessary … never runs`, if the result is
  allowed without it. It keeps its picture, and stays out of the advice.
- Barriers aren't judged while the forbidden result is allowed.
- A model that allows no graph gets a warning in place of the outcomes. The warning that no graph
  gives the forbidden result comes after all the others.
- A run that checks nothing ends by saying that its barriers aren't judged, or that it has none.
- A comparison in `forbid` that no write could satisfy gets a warning, and so does an `if` that
  every write would send the same way, even if no graph reaches it.
- Any other `if` gets a warning if some candidate graph reaches it, and all that do go the same way.
  That gives the line of the word `if`, and the comparison that's never true there.
- Both warnings for an `if` apply whatever its branches hold.
- An alternative of an `or` gets a warning if no candidate graph makes both it and every part that
  contains it true. `(a or b) or c` has three. Only the outermost such alternatives are named. One
  that contains a comparison that's warned of is skipped, with all that's inside it, and all are
  skipped if no graph gives the whole result.
- The warnings on comparisons come first, then those on alternatives, then those on each `if`, each
  kind in written order. Only a comparison's can be printed twice. They appear whether the result is
  allowed or excluded, and change no verdict, placement or exit code.
- Parentheses, brackets or branches that are nested about 200 deep are refused.
- A `forbid` that's a hard puzzle, or has an alternative that is, may be slow. The answer is exact,
  and there's no time limit.
- A barrier is unnecessary even if the model allows no graph without it.
- A barrier's cost is a whole number from 1 to 1000000, and is 1 if it's left out. A test's cost is
  the sum over its barriers as written, whichever branches run, and a swap's mark counts once.
- A placement is my test without its barriers, and with any of the model's put in. A read, a write
  or a swap may have one mark. Each place where a fence can be written may have each kind once, in
  the model's order.
- A barrier that's named by a keyword of tests, such as `read`, can't be written in a test, so it's
  in no placement.
- With `--cheapest`, a run that checks nothing prints what it does without it. Any other prints the
  ALLOWED or EXCLUDED line, the warnings and the answer. The exit code is about my test as written.
- Of several equally cheap placements, any may be printed, but it's the same on every run. It keeps
  every `if` and `else`, even empty ones, and has no comments or blank lines.
- `--cheapest` with `--all` is bad input.
- Under the supplied models, with any costs, `--cheapest` takes a few seconds at most on a dozen
  accesses that are checked in a moment. Under a model like the Linux kernel's, it's about as quick
  with `(prop \ id) & int` as with `prop & (po | po^-1)`. Under other models it may be slow, but is
  still exact.
