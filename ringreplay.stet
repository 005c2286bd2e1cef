// Replays recorded ring traces, and checks that each timeout fired after N completions or T ticks,
// whichever came first, and exactly once.

pub module

must be proved
