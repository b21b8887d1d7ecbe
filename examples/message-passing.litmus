# A reader that sees the flag must see the data too.
shared data, flag

thread writer {
  write data 42
  fence wmb
  write.release flag 1
}

thread reader {
  ready = read flag
  fence rmb
  got = read data
}

forbid ready == 1 and got == 0
