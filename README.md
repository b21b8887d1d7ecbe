# barriers

This command tells you which memory barriers a tiny concurrent program needs. It's for kernel
developers who have to reason about processors that let memory operations appear out of order.

You give it two files. A *test* has a few short threads, and a result that they must never give. A
*model* says which ordering relations may never form cycles. The command builds the test's candidate
*graphs*, each of which links every read to a write that it could see, and puts each location's
writes in order. It keeps the graphs that the model allows, and lists their outcomes. If one gives
the forbidden result, it draws that graph. If none does, it removes each barrier in turn and looks
again. It can also find the cheapest barriers that work.

## Checking a test

This test is in examples/message-passing.litmus:

```text
# A reader that sees the flag must see the data too.
shared data, flag

thread writer {
  write data 42
  fence wmb
  write.release flag 1
}

thread reader {
  ready = read flag
  fence rmb
  got = read data
}

forbid ready == 1 and got == 0
```

Build the command, and check the test under the model of an invented phone:

    stet build
    tmp/main examples/message-passing.litmus models/phone.model

That prints this report:

```text
Allowed outcomes: 3
  ready  got  (graphs)
      0    0         1
      0   42         1
      1   42         1

The forbidden result is EXCLUDED: ready == 1 and got == 0

Barriers, each removed alone:
  1  unnecessary  fence wmb             line 6, in thread writer
  2  unnecessary  write.release flag 1  line 7, in thread writer
  3  necessary    fence rmb             line 12, in thread reader

Careful: an unnecessary barrier may be needed once another is gone.
The result is still excluded if you remove barrier 2 and keep the rest.

Without barrier 3, the model allows this graph:
                                   rf  rf  co  co  fr
  initially
    e1 data = 0 ·······················●···●
    e2 flag = 0 ·······················│···│···●
  thread writer                        │   │   │
    e3 write data 42 ··················│···▼···│···▲
    e4 fence wmb                       │       │   │
    e5 write.release flag 1 ·······●···│·······▼   │
  thread reader                    │   │           │
    e6 ready = read flag, sees 1 ··▼   │           │
    e7 got = read data, sees 0 ········▼···········●

An arrow runs down or up its own column, from ● to ▼ or ▲.
  rf  from a write to a read that sees it
  co  from a write to the next one that reaches the same location
  fr  from a read to the write that overwrites what it saw
```

So the reader needs its fence, and the writer needs just one of its two barriers. A barrier is
*unnecessary* if the result is still excluded when it alone is removed, even if that's because the
model then allows no graph.

If the forbidden result is allowed, the barriers aren't judged. The report draws a graph that gives
the result, and `--all` makes it draw every one.

| Exit code | What it means |
|-|-|
| 0 | The forbidden result is excluded. |
| 1 | The forbidden result is allowed. |
| 2 | The input is bad. |
| 3 | The output couldn't be written. |
| 4 | The run checks nothing. |

A run *checks nothing* if no graph of the test gives the forbidden result, whatever the model, or if
the model allows no graph at all. Either is likely to be a typing mistake, so you get a warning, and
the barriers aren't judged.

examples/ has more tests, and models/ also has sequential consistency and x86's order.

## Writing a test

This sample has every kind of instruction:

```text
shared data, flag = 0           # locations, which start at 0 unless you say otherwise

thread writer {
  write data 42                 # a write stores a constant
  fence wmb                     # a barrier, of a kind that the model declares
  old = swap.release flag 1     # an atomic exchange. A mark after a dot is a barrier too
}

thread reader {
  ready = read.acquire flag     # each read has a register of its own
  if ready == 1 {
    got = read data after ready # its address is worked out from `ready`
  } else {
    write flag 2
  }
}

# The data mustn't be stale, and a write that the swap saw mustn't outlast it.
forbid got != 42 or (old == 2 and flag == 2)
```

In `forbid`, a location stands for its final value. A register whose read was skipped is listed as
`-`, and no comparison with it is true. To remove a barrier is to delete a fence, or to take the
mark off a read, a write or a swap.

In a test or a model, a line may end in LF, CR LF or CR, and a comment runs to the end of its line.

## Writing a model

The language is a small part of herd's `cat`, with declarations for the barriers.

```text
fences mb = 10, wmb = 3         # each name is also the set of the events that have it
marks acquire, release          # a barrier's cost is 1 if it's left out

let ordered = po ; [mb] ; po | [W] ; po ; [wmb] ; po ; [W] | [acquire] ; po | po ; [release]

acyclic po-loc | rf | co | fr as coherence
acyclic ordered | dep | rfe | co | fr as ordering
empty rmw & (fre ; coe) as atomic-swap
```

A graph is allowed if it meets every rule. A rule is `acyclic`, `irreflexive` or `empty`. Nothing is
taken for granted, so without a rule like `coherence`, a read may even see its thread's later write.

| Built in | What it holds |
|-|-|
| `R`, `W`, `M`, `F`, `IW` | Sets: reads, writes, both, fences, and initial values, which are in `W` too |
| `po`, `po-loc` | Each event and the later ones in its thread, or just those at the same location |
| `rf` | A write, and each read that sees it |
| `co` | A write, and those that reach its location later |
| `fr` | A read, and the writes that come after the one that it sees |
| `rfe`, `coe`, `fre`, `rfi`, `coi`, `fri` | Those three between threads, and within one |
| `loc`, `int`, `ext`, `id` | Events at the same location, in the same thread, in different ones, and each with itself |
| `dep` | A read, and each event that names its register with `after` |
| `ctrl` | A read, and each event inside an `if` or `else` that tests it, up to the closing brace |
| `rmw` | A swap's read, and its write |

The operators, loosest first, are `a | b` (either), `a ; b` (one and then the other), `a \ b` (the
first but not the second) and `a & b` (both), and then `a+` (one or more steps), `a*` (any number),
`a?` (one or none) and `a^-1` (backward). `[S]` relates each member of a set to itself.

## Warnings of typing slips

A slip can shut out a part of the forbidden result, or a branch, and so make a barrier that you need
look unnecessary. These warnings come after the ALLOWED or EXCLUDED line, in this order:

```text
Warning: got == 7 is never true, since no write gives it such a value.

Warning: ready == 1 and ready == 0 can never give the forbidden result.

Warning: an 'if' always goes the same way, since no write makes ready == 11 true.

Warning: the 'if' on line 5 always goes the same way, since ready == 0 is never true there.
```

1. The first is about a comparison in `forbid` that no write could satisfy.
2. The second is about an alternative of an `or`, at any depth: no graph makes both it and every
   part that contains it true. Only the outermost is named, and not if it has a comparison that's
   warned of, or if no graph gives the whole result.
3. The third is about an `if` that every write would send the same way.
4. The last is about any other `if` that some graph reaches, where all that do go the same way.

The two kinds for an `if` come together, in written order. The warnings depend on all of your test's
graphs, and never on your model or your barriers. They change no verdict, placement or exit code.

## Barriers that never run

A barrier never runs if it's in none of the graphs that the model allows for your test as written.
Either no write could send its thread into that branch, or the model rejects every graph that goes
there. Its row says so:

```text
Barriers, each removed alone:
  1  unnecessary  was = swap.acquire lock 1    line 3, in thread owner
  2  unnecessary  fence mb                     line 7, in thread owner, never runs
  3  unnecessary  again = swap.acquire lock 2  line 8, in thread owner, never runs
```

This test never reaches barriers 2 and 3, so it can't tell you whether real code that does reach
them needs them. They still count in the advice on which barriers can go at once.

A barrier that never runs is `necessary` if removing it alone allows the forbidden result. That can
happen when the barrier is itself why the model rejects the graphs that take its branch.

## Finding the cheapest barriers

With `--cheapest`, the command chooses the barriers for you, by the costs that the model declares:

    tmp/main --cheapest examples/message-passing.litmus models/phone.model

```text
The forbidden result is EXCLUDED: ready == 1 and got == 0

The test's barriers cost 13. The cheapest that work cost 7:

shared data, flag
thread writer {
  write data 42
  fence wmb
  write flag 1
}
thread reader {
  ready = read flag
  fence rmb
  got = read data
}
forbid ready == 1 and got == 0
```

`--cheapest` removes your barriers, and considers every placement of the model's: one mark or none
on each read, write or swap, and each kind of fence once, in the model's order, wherever a fence
can be written. That includes before an `if`, at the end of a branch and in an empty one. A
placement works if checking it would exit with 0. It costs the sum of its barriers as written,
whichever branches run, and a swap's mark counts once.

After the ALLOWED or EXCLUDED line and any warnings, you get the cheapest placement as a test that
you can save, or `Nothing cheaper works.` if yours passes and can't be beaten, or
`No placement works.` The exit code is still about your test as written. A run that checks nothing
prints what it does without the option, and it's bad input to give `--all` as well.

## Limits

There's no time limit, and a slow run's answer is still exact.

These limits are on what you can write:
- A value is a decimal number that fits in a signed 64 bits.
- A barrier's cost is a whole number from 1 to 1000000.
- Parentheses, brackets or branches that are nested about 200 deep are refused.

These are on time and memory:
- The time depends on how many graphs the model allows, which grows very quickly. A lock that five
  threads try takes a few seconds. Three threads of three writes and three reads take under a second
  if they use three locations, and over ten seconds if they all use one.
- Each `if` can double the time. Sixteen in a row take about five seconds, and twenty about two
  minutes.
- `--all` prints nothing until it has drawn every graph, which takes gigabytes if millions offend.
- A rule with `rf`, `co` or `fr` to the right of a `\` is only tested on finished graphs, which can
  turn a moment into minutes. So write `rfe`, and not `rf \ rfi`. It also helps to put the rule that
  rejects most first.
- Finding out whether any graph gives the forbidden result, and what to warn of, adds next to
  nothing, unless `forbid` or one of its alternatives is a hard puzzle in itself. That's then solved
  for each way through the branches. Asking for eleven different values in ten registers takes under
  a second, and thirteen in twelve takes a few. Two thousand different `or`s that are joined by
  `and` take up to two seconds.

These are on `--cheapest`:
- `No placement works.` covers only fences in the model's order, each kind once in a place. Another
  order may work. For example, a model may declare `fences a, b`, and order two accesses only by
  `po ; [b] ; po ; [a] ; po`. Then `fence b  fence a` between them would work, but it isn't tried.
- Under the supplied models, or one like the Linux kernel's, a dozen accesses usually take under a
  second, whatever the costs, and whether or not any placement works. Under other models it may have
  to try placements one by one, which can take minutes even for four accesses. That can happen if
  barriers can leave your model with no graph in a way that depends on `rf` or `co`, or on which
  branches run, or if it has a `;` that goes through fences to the right of a `\`.

## What's proved, and what's tested

The forbidden result is *excluded* if the model allows no graph that gives it. A test *passes* if
its result is excluded, some graph would give it but for the model, and the model allows some other.

These things are proved, for every test and model once they've been read:
- In every graph, each read has exactly one source, which is a write to the same location or its
  initial value, and each write reaches memory once. A picture is given one `rf` arrow for each
  read, from such a write. Its `co` and `fr` arrows are only tested.
- The outcomes that are found are exactly those of the test's graphs that the model allows. The
  forbidden result is found to be excluded exactly when none of those graphs gives it.
- The forbidden result is found to be impossible exactly when none of the test's graphs gives it,
  whether or not the model allows them.
- In the same way, each condition that's asked about for a warning on an alternative or an `if` is
  found to be impossible exactly when none of the test's graphs makes it true. Choosing those
  conditions, and which warnings follow from the answers, is only tested.
- A run exits with 0, or judges barriers, only if the test passes. `--help` exits with 0 too.
- When barriers are judged, each gets one verdict. It's "unnecessary" exactly when the result is
  still excluded without that one barrier. Removing a barrier changes nothing else in the test.
- If a set of barriers is found to be able to go at once, the result is still excluded with that
  whole set removed. Neither this nor "unnecessary" means that the test would still pass, since a
  model may allow no graph at all once a barrier is gone.
- A barrier is found never to run exactly when it's in none of the graphs that the model allows for
  the test as written.
- Each graph that's chosen for a picture gives the forbidden result, and the model allows it. It's
  a graph of the test, or for a necessary barrier, of the test without it. For `--all`, every
  offending graph is found.
- The placement that `--cheapest` finds passes, and has just your reads, writes and swaps, in the
  same order and the same branches. Each cost that's worked out is the sum over a test's barriers.
- No placement that passes costs less than that one. If none is found, then your test passes and
  none that passes costs less, or your result is allowed and none passes. This covers only fences
  that are in the model's order, with each kind at most once in a place.

The proofs cover every shortcut that the search takes. They rest on definitions that call none of
the checker's code, so read those to see just what's promised:

| File | What it defines |
|-|-|
| src/graphs.stet | What a graph is, in the claims on `Draft` and `Graph` |
| src/runs.stet | Which graphs belong to a test, given its branches |
| src/results.stet | What a read sees, each final value, and when `forbid` is true |
| src/meaning.stet, src/pairs.stet | The operators, the rules, and the built-in names other than the shorthands below |
| The top of src/search.stet | When a graph offends, when the result is excluded, when some graph makes a condition true, and when a test passes |
| src/fillings.stet | What a placement is, given the places that were read, and what it costs |

The proofs stop where text is read or written, and they're about runs that finish. They don't rule
out a panic, or a search that takes too long. No rule is left to a check at run time.

The rest is only tested:
- The readers of the two languages are tested by examples. That includes `M`, `fr`, `po-loc` and the
  names like `rfe`, which are shorthands that the model's reader defines. Each word of a test and of
  a model is misspelled in turn, and has to be refused unless it's a name that nothing refers to.
  300 random tests and models have to give the same report or error with each kind of line end.
- No proof covers which variables an outcome shows, its count of graphs, or its `<- forbidden` mark.
  Outcomes, offending graphs and verdicts are compared with a plain version that skips nothing, on
  2,600 random programs under random models. 600 of them are shapes like message passing, in which
  barriers matter.
- On 1,600 more, the printed report is read back and compared with the plain version: each outcome,
  each warning, each verdict beside its barrier, each `never runs`, the advice, and each picture's
  events, values and arrows. Another 800 have a shape in which barriers often never run. On 600 with
  many branches and alternatives, the warnings are compared with the plain version's, with and
  without the barriers, and with `--cheapest`.
- For `--cheapest`, no proof covers reading the costs, finding the places where a fence can go,
  writing the placement out as a test, or wording the answer. On 600 small random programs under
  random models, the placement's text and cost are compared with a plain version that writes
  barriers into the test in every way. A few tests of a dozen accesses or more have to get their
  answer in good time, also under a model like the Linux kernel's. For ten ways to write a relation
  with `\`, a failed placement has to rule out the same others as it does when the relation is
  written without.
- On 1,800 programs, sc.model and tso.model have to allow just what machines that run step by step
  can do.
- A few large tests have to finish in good time. They have locks, turns, many branches and long
  forbidden results.
- Examples test the exit codes other than 0, and that a test that passes does exit with 0.
- The two whole reports on this page are compared with real runs, and its sample test has to pass
  with no warning.
