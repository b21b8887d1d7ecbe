# Sequential consistency: the threads take turns, and nothing appears out of order.

fences mb, rmb, wmb
marks acquire, release

acyclic po | rf | co | fr as sequential
empty rmw & (fre ; coe) as atomic-swap
