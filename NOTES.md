# Notes

## Open questions
- **Is it acceptable that a `forbid` that's a hard puzzle is slow?** Rule 6 asks for an exact
  answer, and a `forbid` can state any satisfiability problem, so no known method is quick for all
  of them. The exact answer wins, and there's no time limit. README.md says how large a puzzle has
  to be.
- **Is a barrier unnecessary if the model allows no graph at all without it?** It's called so, since
  the result is still excluded, and rule 7 is about the test as it's written. Only a model that
  demands a barrier can do this.

## Rules that must always hold
1. In every graph that I'm shown, each read takes its value from exactly one write to the same
   location, or from its initial value.
2. A barrier is called unnecessary only if removing it alone still excludes the forbidden result.
3. The outcomes that are listed are exactly those that my model allows. None is missed, and none is
   made up.
4. A graph that's shown as offending really gives the forbidden result, and my model really allows
   it.
5. A misspelled name in my test or my model is an error, and never a quiet "all is well".
6. I'm warned that no graph gives the forbidden result exactly when none of my test's candidate
   graphs does, so that even a model with no rules would exclude it.
7. A run exits with 0, or calls a barrier unnecessary, only if some candidate graph gives the
   forbidden result, my model rejects every such graph, and my model allows some other graph.

## Other rules
- Outcomes are sorted by value. They show every register, and the locations that `forbid` names.
- A test has one `forbid`, at its end. Registers and locations all have different names, even in
  different threads.
- A name is ASCII letters, digits, `_` and `-`, and doesn't begin with a digit or `-`. A value is a
  decimal number that fits in a signed 64 bits.
- `if` and `after` may name only a register that the same thread is sure to have read by then.
- A swap's mark and dependencies are on both its read and its write. It's atomic only if the model
  says so.
- Each initial value is first in `co`, is outside `po`, and counts as a thread of its own.
- A model can't define a name twice, or use one before it's defined.
- If several barriers are unnecessary, the report names a set that can go at once. It's found by
  trying them from the last to the first, so it may not be the largest.
- If several graphs offend, the one that's drawn may be any of them.
- Barriers aren't judged while the forbidden result is allowed.
- A model that allows no graph gets a warning in place of the outcomes. The warning that no graph
  gives the forbidden result comes after all the others.
- A run that checks nothing ends by saying that its barriers aren't judged, or that it has none.
- A comparison in `forbid` that no write could satisfy gets a warning, and so does an `if` that
  every write would send the same way. By themselves, these don't change the verdicts or the exit
  code.
- Parentheses, brackets or branches that are nested about 200 deep are refused.
