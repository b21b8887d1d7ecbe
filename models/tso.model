# Total store order, as on x86: a write may wait in a buffer while later reads go ahead.

fences mb, rmb, wmb
marks acquire, release

let unbuffered = ([M] ; po ; [M]) \ ([W] ; po ; [R])
let fenced = [M] ; po ; [mb] ; po ; [M]

acyclic po-loc | rf | co | fr as coherence
acyclic unbuffered | fenced | rfe | co | fr as total-order
