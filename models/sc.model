# Sequential consistency: the threads take turns, and nothing appears out of order.

acyclic po | rf | co | fr as sequential
