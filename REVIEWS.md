# Reviews

## 2027-01-07, at fa7ab5d

One minor bug, a missing warning. I saw no wrong outcome, verdict, placement or exit code, and no
panic.

### What I tried
- 3,920 random tests under random models, against a brute-force checker of my own: outcomes, counts
  of graphs, exit codes, verdicts, `never runs` and the advice. On 626 of them I also compared
  `--cheapest` with trying every placement. All agreed. I counted the pictures, but didn't compare
  their arrows.
- `--cheapest` on 15,000 random tests of a dozen accesses, under phone.model and tso.model with
  random costs. Each took under a second, and each placement passed when it was fed back. Another
  624 runs on shapes with many branches, and a search for slow cases, found none over 1.1 seconds.
- A test and a model cut short at every byte, swapped or empty files, a model given twice over, a
  link, a pipe, a full disk, a byte-order mark, CR LF, NUL, bad UTF-8, the ends of 64 bits, names
  that begin like keywords, twin fences on one line, no threads, nesting of 199, 200 and 5,000, and
  a rule with 100,000 operands.

### Bug
1. **Minor: an `if` with nothing in its branches gets no warning that it always goes one way.**
   Under phone.model, with or without `--cheapest`:

       shared x
       thread t { write x 1  r = read x  if r == 11 { } }
       forbid r == 0

   NOTES.md says that "an `if` that every write would send the same way" gets a warning, so this
   should print `Warning: an 'if' always goes the same way, since no write makes r == 11 true.`
   It prints none. With `fence mb` between the braces it does warn, and `--cheapest` then prints the
   test above as its answer, so saving that answer keeps the typing mistake and loses the warning.

### For the owner to decide
README.md or NOTES.md names or implies each of these gaps, but each could hurt a user.

1. **A slip in one side of an `or` has needed barriers called unnecessary, with no warning.** Under
   phone.model, with `ready == 0` typed for `got == 0`:

       shared data, flag
       thread a { write data 1  fence wmb  write flag 1  own = read data }
       thread b { ready = read flag  fence rmb  got = read data }
       forbid ready == 1 and ready == 0 or own == 0

   Both fences are unnecessary and "can all go at once". Without the slip, both are necessary. Only
   a whole result or a single comparison is checked for being impossible. Should each alternative be?
2. **`--cheapest` can take many minutes on four accesses,** where README.md says "seconds". Add
   `empty [acquire] ; (rf | rf^-1 | co^-1) as odd` to phone.model, and give it:

       shared x, y
       thread a { write x 1  r = read y }
       thread b { write y 1  s = read x }
       forbid r == 1 and s == 1

   It had printed nothing when I stopped it after nine minutes. The rule is contrived, and NOTES.md
   lets such a model be slow.
3. **`rf \ rfi` for `rfe` costs minutes on a dozen accesses.** Take one thread that does
   `write x N  rN = read x` for N from 1 to 6, with `forbid r1 == 0`. Under
   `acyclic po | rfi | rf \ rfi | co | fr as sc` it takes 63 seconds, and seven pairs didn't finish
   in 150. With `rfe`, seven take under 0.01. The program gives no hint of why it's slow.
4. **Each `if` doubles the time, even when the model allows only one graph.** Under phone.model,
   take one thread that does `write x 1`, and then `rN = read x  if rN != 1 { write y 1 }` many
   times, with `forbid y == 1`. Sixteen take 4 seconds, and twenty take two minutes.
5. **`No placement works.` can be printed when fences in another order would work.** Take the model
   `fences a, b  acyclic po ; [b] ; po ; [a] ; po | rf | co | fr as o`. That's the answer for
   `shared x  thread t { write x 1  r = read x }  forbid r == 0`, which passes with
   `fence b  fence a` between its accesses. The ticket asked for the model's order only.

The open question in NOTES.md behaves as it says: the row is `necessary … never runs`. Calling that
barrier unnecessary would break SPEC.md.

## 2027-01-08, at ad2384b

No new bug, and four more gaps for the owner, of which the first matters most. The code hasn't
changed since the review above, so its findings still stand.

### What I tried
I looked where that review didn't. Besides the supplied models, I used my own short versions of
ARMv8's, POWER's, RISC-V's, C11's and the Linux kernel's.
- Pictures and `--all`: 24,163 pictures from 14,657 random tests, read back by a checker of my own.
  3,034 were for a removed barrier, and 560 had over 64 events, up to 256. Each had the right events,
  values and `rf`, `co` and `fr` arrows, gave the forbidden result, and was allowed by the model.
  `--all` drew as many as the table counts, and none twice. Each barrier's line number was right.
- `--cheapest` on 20,100 tests of a dozen accesses that forbid up to 300 outcomes that only
  reordering gives, under the three supplied models, with tied, close and lopsided costs. None took
  over 0.4 seconds. On 2,286 under my models, the slowest took 9, but for the kernel's (below).
- 2,620 more of its answers. Each differed from its test only in barriers and layout, was the same
  on a second run, cost the same with the threads reversed, and got `Nothing cheaper works.` in turn.
- A thousand locations, 200 fences in a row, a `forbid` of 50,000 comparisons, a spin unrolled 60
  times, ten writers of one location, odd numbers and options, and a file name that isn't UTF-8.

### For the owner to decide
1. **Under a model like the Linux kernel's, `--cheapest` takes minutes on six accesses.** The model:

       fences mb = 10, rmb = 4, wmb = 3  marks acquire = 5, release = 6
       let strong = [M] ; po ; [mb] ; po ; [M]
       let cumul = rfe? ; (strong | [M] ; po ; [W & release]) | [W] ; po ; [wmb] ; po ; [W]
       let prop = (coe | fre)? ; cumul* ; rfe?
       let hb = cumul | [R] ; po ; [rmb] ; po ; [R] | [R & acquire] ; po | rfe | (prop \ id) & int
       acyclic po-loc | rf | co | fr as coherence
       acyclic hb as happens-before
       acyclic prop ; strong ; hb* as propagation

   The test:

       shared x, y
       thread a { write x 1 }  thread b { write y 1 }
       thread c { p = read x  q = read y }  thread d { r = read y  s = read x }
       forbid p == 1 and q == 0 and r == 1 and s == 0

   The answer, which costs 20, takes two minutes. Store buffering round three threads had none after
   five. With `prop & (po | po^-1)` for `(prop \ id) & int`, which means the same, each takes under
   0.01 seconds. NOTES.md lets other models be slow, which is the only reason that I don't call this
   a bug. But the slow spelling is the kernel's own, so this program's users are likely to write it.
   README.md doesn't warn of it: barriers can't leave this model with no graph, and it has no `rf`,
   `co` or `fr` to the right of a `\`.
2. **Two more slips have needed barriers called unnecessary, with no warning.** Under phone.model,
   with `ready == 0` typed for `got == 0`:

       shared data, flag, bad
       thread a { write data 1  fence wmb  write flag 1
                  own = read data  if own == 0 { write bad 1 } }
       thread b { ready = read flag  fence rmb  got = read data
                  if ready == 1 { if ready == 0 { write bad 1 } } }
       forbid bad == 1

   Both fences are unnecessary and "can all go at once". Without the slip, both are necessary. The
   inner `if` always goes the same way, whatever the model. There's no `or` here, so checking each
   alternative, as the review above suggests, wouldn't catch it. The same happens in that review's
   test with `forbid ready == 1 and data == 0 or own == 0`, though `data` is always overwritten, so
   that `data == 0` is never true even by itself. NOTES.md promises warnings for "an `if` that every
   write would send the same way" and a comparison "that no write could satisfy". Do these count?
3. **`--all` can use many gigabytes before it prints anything.** Take four threads that each write
   `x`, read it, write it and read it, with a new value in each write, and forbid the first register
   to be other than 0. Under phone.model, the report says `Offending graph 1 of 5189880 (--all draws
   the others)`. With `--all`, it had taken 10 GB and printed nothing when I stopped it at 30 seconds.
4. **A comment swallows the rest of a file whose lines end in CR alone.** Such files are rare, but
   aren't refused. Under phone.model, with `\r` for CR, this is EXCLUDED and exits with 0. With LF
   it's ALLOWED and exits with 1.

       shared x\rthread t { write x 1  r = read x }\rforbid r == 0 # stale\ror r == 1\r
