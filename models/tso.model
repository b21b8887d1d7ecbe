# Total store order, as on x86: a write may wait in a buffer while later reads go ahead.

let kept = ([M] ; po ; [M]) \ ([W] ; po ; [R])

acyclic po-loc | rf | co | fr as coherence
acyclic kept | rfe | co | fr as total-order
