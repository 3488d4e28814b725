# Replace two servers with a larger one, while one balancer hears nothing for 40 seconds.
buckets 64
balancers 3
history 1
server a 1
server b 1
server c 2

clients 1000 over 60s
download 2s to 40s
loss 2%

at 10s cut lb2 for 40s
at 15s add d 3
at 20s drain a
at 25s drain b
