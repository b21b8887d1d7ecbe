# Notes

## Open questions
None.

## Rules that must always hold
1. In every graph that I'm shown, each read takes its value from exactly one write to the same
   location, or from its initial value.
2. A barrier is called unnecessary only if removing it alone still excludes the forbidden result.
3. The outcomes that are listed are exactly those that my model allows. None is missed, and none is
   made up.
4. A graph that's shown as offending really gives the forbidden result, and my model really allows
   it.
5. A misspelled name in my test or my model is an error, and never a quiet "all is well".
6. I'm warned that no graph gives the forbidden result exactly when none of my test's candidate
   graphs does, so that even a model with no rules would exclude it.
7. A run exits with 0, or calls a barrier unnecessary, only if some candidate graph gives the
   forbidden result, my model rejects every such graph, and my model allows some other graph.
8. The test that `--cheapest` prints works, costs what it says, and differs from mine only in its
   barriers and layout. To work is to exit with 0 when it's checked under my model.
9. No working placement costs less than the one that's printed, or than my test when I'm told that
   nothing cheaper works. I'm told that no placement works only if none does.
10. A barrier's row says `never runs` exactly when it's in no graph that my model allows for my test
    as written. That doesn't change its number, its verdict, its picture or its part in the advice.
11. LF, CR LF and CR line ends give the same report, and the same errors, in tests and in models.
12. Whether an alternative or an `if` is warned of depends on my test's candidate graphs, and never
    on my model's rules or my barriers.

## Other rules
- A test has one `forbid`, at its end. Registers and locations all have different names, even in
  different threads.
- A name is ASCII letters, digits, `_` and `-`, and doesn't begin with a digit or `-`.
- `if` and `after` may name only a register that the same thread is sure to have read by then.
- A swap's mark and dependencies are on both its read and its write. It's atomic only if the model
  says so.
- Each initial value is first in `co`, is outside `po`, and counts as a thread of its own.
- A model can't define a name twice, or use one before it's defined.
- Outcomes are sorted by value. They show every register, and the locations that `forbid` names.
- If several graphs offend, the one that's drawn may be any of them.
- If several barriers are unnecessary, the set that can go at once is found by trying them from the
  last to the first, so it may not be the largest.
- In a run that checks nothing, the warning that the model allows no graph takes the place of the
  outcomes, and the one that no graph gives the result comes after all the others. The run ends by
  saying that its barriers aren't judged, or that it has none.
- Warnings of slips appear whether the result is allowed or excluded, each kind in written order,
  and only a comparison's can be printed twice. `(a or b) or c` has three alternatives, and one
  that's skipped for a comparison that's warned of is skipped with all that's inside it. An `if` is
  warned of whatever its branches hold, and its line is that of the word `if`. One that every write
  would send the same way is warned of even if no graph reaches it.
- A barrier that's named by a keyword of tests, such as `read`, can't be written in a test, so it's
  in no placement.
- Of several equally cheap placements, any may be printed, but it's the same on every run. It keeps
  every `if` and `else`, even empty ones, and has no comments or blank lines.
- Under the supplied models, with any costs, `--cheapest` takes a few seconds at most on a dozen
  accesses that are checked in a moment. Under a model like the Linux kernel's, it's about as quick
  with `(prop \ id) & int` as with `prop & (po | po^-1)`.
