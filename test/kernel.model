# A short model like the Linux kernel's, for the tests of how quickly --cheapest answers.

fences mb = 10, rmb = 4, wmb = 3  marks acquire = 5, release = 6
let strong = [M] ; po ; [mb] ; po ; [M]
let cumul = rfe? ; (strong | [M] ; po ; [W & release]) | [W] ; po ; [wmb] ; po ; [W]
let prop = (coe | fre)? ; cumul* ; rfe?
let hb = cumul | [R] ; po ; [rmb] ; po ; [R] | [R & acquire] ; po | rfe | (prop \ id) & int
acyclic po-loc | rf | co | fr as coherence
acyclic hb as happens-before
acyclic prop ; strong ; hb* as propagation
