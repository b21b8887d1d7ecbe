# Two cores try to take a lock. They mustn't both get it.
shared lock

thread first {
  was0 = swap.acquire lock 1
}

thread second {
  was1 = swap.acquire lock 1
}

forbid was0 == 0 and was1 == 0

# The marks come out as unnecessary, because this result says nothing of the data that a lock
# protects. A verdict is only ever about the test's own forbidden result.
