#!/bin/sh
# Runs the built program, $PROGRAM, on tests that are far larger than the usual ones.
set -eu

cat > model <<'END'
fences mb
acyclic po-loc | rf | co | fr as coherence
acyclic [M] ; po ; [mb] ; po ; [M] | rfe | co | fr as ordering
END

# Fourteen threads in a ring. Every outcome but one is allowed, and every fence is needed.
forbidden="r0 == 0"
{
  for i in $(seq 0 13); do echo "shared x$i"; done
  for i in $(seq 0 13); do
    echo "thread t$i { write x$i 1  fence mb  r$i = read x$(((i + 1) % 14)) }"
    forbidden="$forbidden and r$i == 0"
  done
  echo "forbid $forbidden"
} > ring
"$PROGRAM" ring model > out
grep -qx 'Allowed outcomes: 16383' out
test "$(grep -c '^ *[0-9]*  necessary ' out)" = 14

# Forty writes to one location have 40! orders, so this ends only if drafts are dropped early. It
# also has more events than fit in one word of a relation's row.
{
  echo "shared x thread t {"
  for i in $(seq 1 40); do echo "write x $i  r$i = read x"; done
  echo "fence mb } forbid r40 != 40"
} > long
"$PROGRAM" long model > out
grep -qx 'Allowed outcomes: 1' out
grep -q '1  unnecessary  fence mb' out

# Eight reads are each tested by an `if`, and could each see nine values. That's 256 ways through
# the branches, and only one graph.
{
  echo "shared x, bad thread t {"
  for i in $(seq 1 8); do echo "write x $i  r$i = read x  if r$i != $i { write bad 1 }"; done
  echo "fence mb } forbid bad == 1"
} > branches
timeout 60 "$PROGRAM" branches model > out
grep -qx 'Allowed outcomes: 1' out
grep -q '1  unnecessary  fence mb' out

# Five cores try a lock. Its writes have 113,400 orders, and the owner's have 120 for each of those,
# so this ends only if the swaps' reads are chosen as the orders grow.
{
  echo "shared lock, owner"
  for i in $(seq 1 5); do
    echo "thread t$i { was$i = swap lock 1  if was$i == 0 {"
    echo "  fence mb  write owner $i  r$i = read owner  fence mb  write lock 0 } }"
  done
  echo "forbid r1 != 1"
} > lock
echo 'empty rmw & (fre ; coe) as atomic-swap' | cat model - > atomic
timeout 60 "$PROGRAM" lock atomic > out
grep -qx 'Allowed outcomes: 31' out
grep -q '1  necessary  *fence mb' out

# Has the program find in good time that no graph of the threads in file $1 gives result $2.
expect_impossible() {
  echo "forbid $2" | cat "$1" - > impossible
  code=0
  timeout 20 "$PROGRAM" impossible model > out || code=$?
  test "$code" = 4
  grep -q '^Warning: no graph of this test gives' out
}

# The model leaves these threads one graph. With no rules they have 40! * 41^40.
{
  echo "shared x thread t {"
  for i in $(seq 1 40); do echo "write x $i  r$i = read x"; done
  echo "}"
} > threads

# Each contradiction comes after a great many ways to meet the rest, which mustn't each be tried.
loose="r1 != 0"
for i in $(seq 1 19); do loose="$loose and (r$i == 1 or r$((i + 19)) == 1)"; done
for i in $(seq 1 19); do loose="$loose and (r$i != 2 or r$((i + 19)) != 3)"; done
expect_impossible threads "$loose and x == 0"
expect_impossible threads "$loose and r40 == 1 and r40 == 2"
expect_impossible threads \
  "$loose and (r39 == 1 or r40 == 1) and (r39 == 2 or r40 == 2) and (r39 == 3 or r40 == 3)"

# This contradiction takes every register: nine can't have ten different values between them.
crowded="x != 0"
for value in $(seq 1 10); do
  someone="r1 == $value"
  for i in $(seq 2 9); do someone="$someone or r$i == $value"; done
  crowded="$crowded and ($someone)"
done
expect_impossible threads "$crowded"

# A result that the same threads can give is found to be possible just as quickly.
echo "forbid $loose and r40 == 1 and x == 2" | cat threads - > possible
timeout 20 "$PROGRAM" possible model > out
grep -qx 'The test has no barriers.' out

# Each of these alternatives and `if`s is hopeless on all of 4,096 ways through the branches.
forbidden="bad == 1"
{
  echo "shared x, bad thread t { write x 1"
  for i in $(seq 1 12); do
    echo "r$i = read x  if r$i != 1 { write bad 1  if r$i == 1 { } }"
    forbidden="$forbidden or r$i == 0 and bad == 0"
  done
  echo "} forbid $forbidden"
} > slips
timeout 20 "$PROGRAM" slips model > out
test "$(grep -c 'can never give the forbidden result.$' out)" = 12
test "$(grep -c 'is never true there.$' out)" = 12

# Only the last of these many `or`s has alternatives that can't give the result.
echo "forbid $loose and r40 == 1 and (r40 == 2 or x == 0 or x == 2)" | cat threads - > idle
timeout 20 "$PROGRAM" idle model > out
test "$(sed -n 's/^Warning: \(.*\) can never give.*/\1/p' out | tr '\n' ,)" = 'r40 == 2,x == 0,'
