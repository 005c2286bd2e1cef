fn event_lines(text: Str) -> List<Int> {
  parsed = parse(text)
  expect parsed.bad_line is none
  parsed.trace.events.map(each_event => each_event.line)
}

test "blank lines and comments hold no events, but are counted" {
  expect event_lines("# run 7\n\n0 submit a\n  \n1 complete a\n") == [3, 5]
  expect event_lines("").is_empty()
}

test "a byte order mark, CR LF and an unfinished last line are accepted" {
  expect event_lines("\u{feff}0 tick\r\n1 tick\r\n2 tick") == [1, 2, 3]
}

test "a trace whose lines end with CR alone is rejected, even if it begins with a comment" {
  first = each("# run 7", "0 tick")
  expect parse("{first}\r0 timeout a completions=0 ticks=1\r9 tick\r").bad_line
    == BadLine { line: 1, flaw: :malformed }
}

test "a line of any length is read" {
  name = "n".repeat(100_000)
  indent = " ".repeat(100_000)
  expect event_lines("0 fire {name}\n# {name}\n{indent}\n{indent}1 tick") == [1, 4]
  expect parse("5 tick\n4 fire {name}").bad_line
    == BadLine { line: 2, flaw: :ticks_go_backwards(5, 4) }
}

test "ticks may repeat or jump" {
  expect event_lines("5 tick\n5 tick\n900 tick\n") == [1, 2, 3]
}

test "ticks that go backwards are rejected at that line, whatever its event" {
  action = each(
    "tick",
    "submit a",
    "complete a",
    "cancel a",
    "fire a",
    "timeout a completions=1 ticks=1",
    "update a completions=1 ticks=1",
  )

  expect parse("0 tick\n5 tick\n# a note\n4 {action}\n6 tick\n").bad_line
    == BadLine { line: 4, flaw: :ticks_go_backwards(5, 4) }
}

test "a rejection has the tick of the event above, and the line's own, however large" {
  expect parse("0 tick\n18446744073709551615 tick\n18446744073709551614 tick").bad_line
    == BadLine { line: 3, flaw: :ticks_go_backwards(18446744073709551615, 18446744073709551614) }
}

test "a name may be armed again, whether or not its timeout has fired" {
  text = """
    0 timeout a completions=0 ticks=1
    1 fire a
    1 timeout a completions=0 ticks=1
    1 timeout a completions=0 ticks=1
    """

  expect event_lines(text) == [1, 2, 3, 4]
}

test "the first bad line is the one that's reported" {
  expect parse("5 tick\n4 tick\nnonsense\n").bad_line
    == BadLine { line: 2, flaw: :ticks_go_backwards(5, 4) }
  expect parse("5 tick\nnonsense\n4 tick\n").bad_line == BadLine { line: 2, flaw: :malformed }
}
