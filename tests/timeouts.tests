// Names that are armed again and timeouts that are updated, as a caller sees them. replay.tests has
// the rest of the replay's rules.
import system { FakeDisk }
import ./fake_folder { messages_for }
import ./samples { fired_twice, five_ticks, malformed_at, second_firing }

with Fs, Disk, FileInfo, FileControl = FakeDisk.new()

// Using a name again

test "each arming of a name is a timeout of its own" {
  run = "{five_ticks} / 5 fire a / 5 timeout a completions=0 ticks=5 / 7 cancel a"
    + " / 8 timeout a completions=1 ticks=9 / 9 complete x / 9 fire a"

  expect messages_for(run).is_empty()
  expect messages_for("{run} / 9 fire a")
    == ["run:8: timeout a fired on tick 9, but had already fired at line 7"]
}

test "a stale firing belongs to the latest arming of its name" {
  run = "{five_ticks} / 2 cancel a / 3 timeout a completions=0 ticks=5 / 5 fire a / 8 fire a"
  expect messages_for(run) == [
    "run:4: timeout a fired on tick 5, but wasn't due until tick 8",
    "run:5: timeout a fired on tick 8, but had already fired at line 4",
  ]
}

test "one completion serves both holders of a name" {
  request = "timeout a completions=1 ticks=9"
  expect messages_for("0 {request} / 3 fire a / 3 {request} / 3 complete x / 3 fire a").is_empty()
}

test "a timeout whose name is armed again never fired, or else was still waiting" {
  expect messages_for("{five_ticks} / 6 timeout a completions=0 ticks=5 / 11 fire a")
    == ["run:1: timeout a never fired, but was due on tick 5"]

  on_due_tick = "{five_ticks} / 5 timeout a completions=0 ticks=6"
  waiting = "run:1: timeout a was still waiting when its name was armed again at line 2"
  expect messages_for("{on_due_tick} / 11 fire a") == [waiting]
  expect messages_for("{on_due_tick} / 5 fi") == [waiting, malformed_at(3)]
}

test "a double firing isn't hidden by a new arming of its name" {
  expect messages_for("{fired_twice}7 timeout a completions=0 ticks=5") == [second_firing]
}

test "a firing that's recorded below its name's next arming belongs to the new timeout" {
  run = "{five_ticks} / 5 timeout a completions=0 ticks=5 / 5 fire a / 10 fire a"
  waiting = "run:1: timeout a was still waiting when its name was armed again at line 2"
  early = "run:3: timeout a fired on tick 5, but wasn't due until tick 10"
  again = "run:4: timeout a fired on tick 10, but had already fired at line 3"
  expect messages_for(run) == [waiting, early, again]
  expect messages_for(run, 0) == [waiting, again, "run: 1 violation not listed"]
}

// Updating a timeout

test "an update restarts both the count and the clock" {
  run = "0 timeout a completions=2 ticks=10 / 1 complete x / 2 update a completions=2 ticks=10"
    + " / 3 complete y"

  expect messages_for("{run} / 12 fire a").is_empty()
  expect messages_for("{run} / 10 fire a")
    == ["run:5: timeout a fired on tick 10, but wasn't due until tick 12"]
  expect messages_for("{run} / 12 tick") == ["run:3: timeout a never fired, but was due on tick 12"]
}

test "an update that comes too late doesn't excuse a late firing" {
  expect messages_for("{five_ticks} / 5 update a completions=0 ticks=5 / 10 fire a")
    == ["run:3: timeout a fired on tick 10, but was due on tick 5"]

  (arming, update) = ("0 timeout a completions=1 ticks=9", "3 update a completions=0 ticks=5")
  expect messages_for("{arming} / 3 complete x / {update} / 8 fire a")
    == ["run:4: timeout a fired on tick 8, but was due on tick 3"]
  expect messages_for("{arming} / {update} / 3 complete x / 8 fire a").is_empty()
}

test "a deadline may move either way, and a cancel is judged against the last one" {
  run = "{five_ticks} / 4 update a completions=0 ticks=20 / 9 update a completions=0 ticks=3"
  expect messages_for("{run} / 11 cancel a / 13 tick").is_empty()
  expect messages_for("{run} / 12 cancel a / 13 tick")
    == ["run:3: timeout a never fired, but was due on tick 12"]
}

test "an update does nothing to a timeout that was canceled, has fired or wasn't armed" {
  text = """
    0 timeout a completions=0 ticks=9
    0 timeout b completions=0 ticks=9
    1 cancel a
    2 fire b
    3 update a completions=0 ticks=1
    3 update b completions=0 ticks=1
    3 update c completions=0 ticks=1
    4 fire a
    4 fire c
    5 update a ticks=1
    """

  expect messages_for(text) == [
    "run:4: timeout b fired on tick 2, but wasn't due until tick 9",
    "run:8: timeout a fired on tick 4, but was canceled at line 3",
    "run:9: timeout c fired on tick 4, but hadn't been armed",
    malformed_at(10),
  ]
}
