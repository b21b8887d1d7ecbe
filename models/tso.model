# Total store order, as on x86: a write may wait in a buffer while later reads go ahead.

fences mb, rmb, wmb
marks acquire, release

let unbuffered = ([M] ; po ; [M]) \ ([W] ; po ; [R])
let fenced = [M] ; po ; [mb] ; po ; [M]

# A swap empties the buffer, as a fence does.
let swapping = rmw ; rmw^-1 | rmw^-1 ; rmw
let locked = [M] ; po ; swapping | swapping ; po ; [M]

acyclic po-loc | rf | co | fr as coherence
acyclic unbuffered | fenced | locked | rfe | co | fr as total-order
empty rmw & (fre ; coe) as atomic-swap
