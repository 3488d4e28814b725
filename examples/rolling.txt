# Replace four servers in turn. The second new one crashes, so the last two are left alone.
server a 1
server b 1
server c 1
server d 1

clients 1000 over 90s
download 2s to 20s

at 10s replace a with a2 1
at 10s replace b with b2 1
at 10s replace c with c2 1
at 10s replace d with d2 1
at 35s crash b2
