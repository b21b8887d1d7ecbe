# Notes

## Open questions
- **Which barriers are needed when the forbidden result is allowed with all of them in place?**
  SPEC.md doesn't say. None is judged, since there's no guarantee for a barrier to be needed for.
- **Should a write be able to store a value that was read?** Here it stores a constant. An invented
  model may allow a cycle of copied values, which could then be any number at all, and no list of
  outcomes would be complete. A test says `after r0` or `if r0 == 1` to depend on a read.

## Rules that must always hold
1. In every graph that I'm shown, each read takes its value from exactly one write to the same
   location, or from its initial value.
2. A barrier is called unnecessary only if removing it alone still excludes the forbidden result.
3. The outcomes that are listed are exactly those that my model allows. None is missed, and none is
   made up.
4. A graph that's shown as offending really gives the forbidden result, and my model really allows
   it.
5. A misspelled name in my test or my model is an error, and never a quiet "all is well".
