# Publishing a pointer, as RCU does. The reader's second address comes from its first read, so it
# needs no fence.
shared field, pointer

thread updater {
  write field 7
  write.release pointer 1
}

thread reader {
  p = read pointer
  fence rmb
  value = read field after p
}

forbid p == 1 and value != 7
