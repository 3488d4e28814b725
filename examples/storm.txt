# Quick changes on a bad network, with a crash in the middle of them.
buckets 128
balancers 4
history 3
server a 1
server b 2
server c 3

clients 2000 over 90s
download 1s to 45s
vanish 2%
loss 10%
duplicates 5%
delay 5ms to 120ms

at 10s add d 4
at 14s drain c
at 18s cut lb1 for 30s
at 20s weigh a 6
at 24s add e 8
at 26s crash d
at 30s isolate lb3 for 10s
at 35s cut controller for 15s
at 40s drain a
