# This ring ignores the count, fires batch twice, and loses idle.
0 timeout batch completions=1 ticks=10
0 timeout idle completions=0 ticks=15
1 submit read-1
3 complete read-1
10 fire batch
11 fire batch
20 tick
