# batch is due at its second completion, idle after 10 ticks, and retry is canceled in time.
0 timeout batch completions=2 ticks=10
0 timeout idle completions=5 ticks=10
0 timeout retry completions=0 ticks=8
1 submit read-1
1 submit read-2
3 complete read-1
4 complete read-2
4 fire batch
5 cancel retry
10 fire idle
20 tick
