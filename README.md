# ringreplay

A Stet package that replays recorded ring traces, and checks that each timeout fired when it should have, and exactly once.
