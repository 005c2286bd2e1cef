# Each request pushes back slot-1's idle timeout. The second and third timeouts never fire.
0 timeout slot-1 completions=0 ticks=10
4 update slot-1 completions=0 ticks=10
14 fire slot-1
15 timeout slot-1 completions=0 ticks=10
18 update slot-1 completions=0 ticks=10
30 timeout slot-1 completions=0 ticks=10
31 timeout slot-1 completions=0 ticks=10
32 cancel slot-1
