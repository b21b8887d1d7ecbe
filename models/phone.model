# An invented phone processor. Reads and writes of different locations may appear in any order,
# unless something below orders them. A write becomes visible to all other cores at once.

fences mb = 10, rmb = 4, wmb = 3
marks acquire = 5, release = 6

let fenced = [M] ; po ; [mb] ; po ; [M]
           | [R] ; po ; [rmb] ; po ; [R]
           | [W] ; po ; [wmb] ; po ; [W]
let marked = [R & acquire] ; po ; [M]
           | [M] ; po ; [W & release]

# The processor guesses at branches, so they hold back only writes.
let dependent = dep | ctrl ; [W]

acyclic po-loc | rf | co | fr as coherence
acyclic fenced | marked | dependent | rfe | co | fr as ordering
empty rmw & (fre ; coe) as atomic-swap
