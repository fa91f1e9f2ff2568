# molcheck

Checks quantum chemistry jobs for impossible electron counts, colliding atoms and mistaken length
units, before they spend days in a queue.
