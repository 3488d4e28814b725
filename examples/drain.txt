# Server a is taken away in the middle of some downloads, and the larger c is added.
server a 1
server b 1
clients 100 over 20s
download 10s to 30s
at 10s add c 3
at 10s drain a
