# The producer reuses a slot once the consumer has freed it. The consumer mustn't see the new item
# in place of the one that it was reading.
shared slot = 1, freed

thread consumer {
  item = read slot
  write.release freed 1
}

thread producer {
  free = read.acquire freed
  if free == 1 {
    write slot 2
  }
}

forbid item == 2
