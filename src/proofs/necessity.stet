// Why barriers can be removed one at a time, from the last to the first.
part of necessity

proof fn stripping_nothing(
  all: [Instruction],
  verdicts: [Verdict],
  chosen: [Size],
  at: Int,
  end: Int,
) {
  require 0 <= at <= end <= all.size
  require every index in chosen { index < verdicts.size and verdicts[index].at >= end }
  decreases end - at
  claim stripped(all, verdicts, chosen, at) == all[at..end] + stripped(all, verdicts, chosen, end)
  claim stripped(all, verdicts, chosen, all.size).is_empty()

  if at < end { stripping_nothing(all, verdicts, chosen, at + 1, end) }
}

proof fn stripping_the_same(
  all: [Instruction],
  verdicts: [Verdict],
  one: [Size],
  other: [Size],
  at: Int,
) {
  require 0 <= at, every index in one { other.has(index) }
  require every index in other {
    one.has(index) or index < verdicts.size and verdicts[index].at < at
  }

  decreases max(all.size - at, 0)
  claim stripped(all, verdicts, one, at) == stripped(all, verdicts, other, at)

  if at < all.size { stripping_the_same(all, verdicts, one, other, at + 1) }
}

proof fn stripping_one_more(all: [Instruction], verdicts: [Verdict], chosen: [Size], index: Size) {
  require are_in_order(verdicts), index < verdicts.size and verdicts[index].at < all.size
  require every later in chosen { index < later < verdicts.size }

  spec at = verdicts[index].at
  spec before = stripped(all, verdicts, chosen, 0)
  claim before.get(at) == all[at]
  claim at < before.size
    and stripped(all, verdicts, chosen + [index], 0)
      == if all[at].action is :fence {
        before.without(at)
      } else {
        before.with_item_at(at, Instruction { ..all[at], barrier: none })
      }

  stripping_nothing(all, verdicts, chosen, 0, at + 1)
  stripping_nothing(all, verdicts, chosen + [index], 0, at)
  stripping_the_same(all, verdicts, chosen, chosen + [index], at + 1)
}
