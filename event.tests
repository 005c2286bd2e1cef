fn action_of(text: Str) -> Action? { parse_event(1, text)?.action }

test "each kind of event is read" {
  expect parse_event(3, "12 tick") == Event { line: 3, tick: 12, action: :tick }
  expect action_of("0 submit read-1") == :submit
  expect action_of("0 complete read-1") == :complete
  expect action_of("0 cancel flush") == :cancel("flush")
  expect action_of("0 fire flush") == :fire("flush")
  expect action_of("0 timeout flush completions=3 ticks=10")
    == :arm(Request { name: "flush", completions: 3, ticks: 10 })

  expect action_of("0 update flush completions=3 ticks=10")
    == :update(Request { name: "flush", completions: 3, ticks: 10 })
}

test "any run of spaces and tabs separates words" {
  expect parse_event(1, "  7\tfire   a ") == Event { line: 1, tick: 7, action: :fire("a") }
}

test "any 64-bit numbers read back as they were written" (tick: u64, completions: u64, ticks: u64) {
  expect parse_event(1, "{tick} timeout a completions={completions} ticks={ticks}")
    == Event { line: 1, tick, action: :arm(Request { name: "a", completions, ticks }) }

  expect parse_event(1, "{tick} update a completions={completions} ticks={ticks}")
    == Event { line: 1, tick, action: :update(Request { name: "a", completions, ticks }) }
}

test "a malformed line isn't guessed at" {
  text = each(
    "",
    "7",
    "fire a",
    "-1 tick",
    "1.5 tick",
    "18446744073709551616 tick",
    "7 tock",
    "7 tick tock",
    "7 submit",
    "7 complete",
    "7 cancel",
    "7 fire",
    "7 fire a b",
    "7 timeout a 3 10",
    "7 timeout a ticks=10",
    "7 timeout a ticks=10 completions=3",
    "7 timeout a completions=-3 ticks=10",
    "7 timeout a completions=3 ticks=",
    "7 update a",
    "7 update a ticks=10",
    "7 update a completions=3",
    "7 update a ticks=10 completions=3",
    "7 update completions=3 ticks=10",
    "7 update a completions=3 ticks=10 again",
  )

  expect parse_event(1, text) is none
}

test is_ignored {
  ""                 => true
  " \t"              => true
  "# a note"         => true
  "  #7 tick"        => true
  "# a note\r"       => true
  "7 fire #1"        => false
  "# a note\r7 tick" => false
}
