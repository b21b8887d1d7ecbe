#!/bin/sh
# Runs the built program, $PROGRAM, with --cheapest on tests that have far too many placements to
# try one by one. It runs in an empty folder.
set -eu
models="$(dirname "$0")/../models"
kernel="$(dirname "$0")/kernel.model"

# The answer for test $1 under model $2 has to come in good time, and end its line with $3.
expect_answer() {
  timeout 20 "$PROGRAM" --cheapest "$1" "$2" > out || test $? = 1
  grep -q "^The test's barriers cost .* $3\$" out || { echo "$1 $2: expected $3"; cat out; exit 1; }
  sed -n '/^shared /,$p' out > placed
  if [ -s placed ]; then "$PROGRAM" placed "$2" > /dev/null; fi
}

priced() {
  sed "s/^fences .*/fences $1/; s/^marks .*/marks $2/" "$models/phone.model"
}

priced 'mb, rmb, wmb' 'acquire, release' > even
priced 'mb = 1000000, rmb = 999999, wmb = 999998' 'acquire = 999997, release = 1000000' > close

# Six writes are read back in the other order, and each two have to stay in order. The empty
# branches give the fences many more places that are as good as each other.
forbidden="r2 == 1 and r1 == 0"
{
  echo "shared x1, x2, x3, x4, x5, x6 thread writer {"
  for i in 1 2 3 4 5 6; do echo "write x$i 1"; done
  echo "} thread reader {"
  for i in 6 5 4 3 2 1; do echo "r$i = read x$i  if r$i == 1 { } else { }"; done
  echo "}"
} > threads
for i in 2 3 4 5; do forbidden="$forbidden or r$((i + 1)) == 1 and r$i == 0"; done
echo "forbid $forbidden" | cat threads - > chain
expect_answer chain "$models/phone.model" 'cost 35:'
expect_answer chain even 'cost 10:'
expect_answer chain close 'cost 9999975:'
expect_answer chain "$models/tso.model" 'Nothing cheaper works.'

# Threads that take turns can give this result too, so no barrier stops it.
echo "forbid $forbidden or r6 == 0 and r1 == 1" | cat threads - > hopeless
for model in "$models/phone.model" "$models/tso.model" "$models/sc.model" even close; do
  expect_answer hopeless "$model" 'No placement works.'
done

# A mark on the wrong kind of access leaves this model no graph, which mustn't be found out anew
# for each placement that has one.
echo 'empty W & acquire | R & release as misuse' | cat even - > strict
expect_answer chain strict 'cost 10:'
expect_answer hopeless strict 'No placement works.'

# Fourteen threads in a ring each need a full fence.
forbidden="r0 == 0"
{
  for i in $(seq 0 13); do echo "shared x$i"; done
  for i in $(seq 0 13); do
    echo "thread t$i { write x$i 1  r$i = read x$(((i + 1) % 14)) }"
    forbidden="$forbidden and r$i == 0"
  done
  echo "forbid $forbidden"
} > ring
expect_answer ring "$models/phone.model" 'cost 140:'
expect_answer ring "$models/tso.model" 'cost 14:'

# A model like the Linux kernel's, which takes `id` away, and the same one written without that.
sed 's/(prop \\ id) & int/prop \& (po | po^-1)/' "$kernel" > respelled
for model in "$kernel" respelled; do
  expect_answer chain "$model" 'cost 35:'
  expect_answer hopeless "$model" 'No placement works.'
  expect_answer ring "$model" 'cost 140:'
done
