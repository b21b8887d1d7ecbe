# Each side raises its flag and then looks at the other's. They mustn't both miss it.
shared x, y

thread left {
  write x 1
  fence mb
  r0 = read y
}

thread right {
  write y 1
  fence mb
  r1 = read x
}

forbid r0 == 0 and r1 == 0
