# Reviews

## 2027-01-07, at fa7ab5d

One minor bug, a missing warning. I saw no wrong outcome, verdict, placement or exit code, and no
panic.

### What I tried
- 3,920 random tests under random models, against a brute-force checker of my own: outcomes, counts
  of graphs, exit codes, verdicts, `never runs` and the advice. On 626 of them I also compared
  `--cheapest` with trying every placement. All agreed. I counted the pictures, but didn't compare
  their arrows.
- `--cheapest` on 15,000 random tests of a dozen accesses, under phone.model and tso.model with
  random costs. Each took under a second, and each placement passed when it was fed back. Another
  624 runs on shapes with many branches, and a search for slow cases, found none over 1.1 seconds.
- A test and a model cut short at every byte, swapped or empty files, a model given twice over, a
  link, a pipe, a full disk, a byte-order mark, CR LF, NUL, bad UTF-8, the ends of 64 bits, names
  that begin like keywords, twin fences on one line, no threads, nesting of 199, 200 and 5,000, and
  a rule with 100,000 operands.

### Bug
1. **Minor: an `if` with nothing in its branches gets no warning that it always goes one way.**
   Under phone.model, with or without `--cheapest`:

       shared x
       thread t { write x 1  r = read x  if r == 11 { } }
       forbid r == 0

   NOTES.md says that "an `if` that every write would send the same way" gets a warning, so this
   should print `Warning: an 'if' always goes the same way, since no write makes r == 11 true.`
   It prints none. With `fence mb` between the braces it does warn, and `--cheapest` then prints the
   test above as its answer, so saving that answer keeps the typing mistake and loses the warning.

### For the owner to decide
README.md or NOTES.md names or implies each of these gaps, but each could hurt a user.

1. **A slip in one side of an `or` has needed barriers called unnecessary, with no warning.** Under
   phone.model, with `ready == 0` typed for `got == 0`:

       shared data, flag
       thread a { write data 1  fence wmb  write flag 1  own = read data }
       thread b { ready = read flag  fence rmb  got = read data }
       forbid ready == 1 and ready == 0 or own == 0

   Both fences are unnecessary and "can all go at once". Without the slip, both are necessary. Only
   a whole result or a single comparison is checked for being impossible. Should each alternative be?
2. **`--cheapest` can take many minutes on four accesses,** where README.md says "seconds". Add
   `empty [acquire] ; (rf | rf^-1 | co^-1) as odd` to phone.model, and give it:

       shared x, y
       thread a { write x 1  r = read y }
       thread b { write y 1  s = read x }
       forbid r == 1 and s == 1

   It had printed nothing when I stopped it after nine minutes. The rule is contrived, and NOTES.md
   lets such a model be slow.
3. **`rf \ rfi` for `rfe` costs minutes on a dozen accesses.** Take one thread that does
   `write x N  rN = read x` for N from 1 to 6, with `forbid r1 == 0`. Under
   `acyclic po | rfi | rf \ rfi | co | fr as sc` it takes 63 seconds, and seven pairs didn't finish
   in 150. With `rfe`, seven take under 0.01. The program gives no hint of why it's slow.
4. **Each `if` doubles the time, even when the model allows only one graph.** Under phone.model,
   take one thread that does `write x 1`, and then `rN = read x  if rN != 1 { write y 1 }` many
   times, with `forbid y == 1`. Sixteen take 4 seconds, and twenty take two minutes.
5. **`No placement works.` can be printed when fences in another order would work.** Take the model
   `fences a, b  acyclic po ; [b] ; po ; [a] ; po | rf | co | fr as o`. That's the answer for
   `shared x  thread t { write x 1  r = read x }  forbid r == 0`, which passes with
   `fence b  fence a` between its accesses. The ticket asked for the model's order only.

The open question in NOTES.md behaves as it says: the row is `necessary … never runs`. Calling that
barrier unnecessary would break SPEC.md.
