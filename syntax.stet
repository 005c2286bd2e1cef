// What each line of a trace means, as README.md gives it. These definitions are never compiled.
// event.stet is proved to agree with them, and shares no code.

// The line's first word begins with #, and nothing but spaces follows any CR after that.
pub spec fn is_comment(line: [u8]) -> Bool {
  any hash in 0..line.size {
    line[hash] == '#' and is_spaces(line[..hash]) and every at in hash..line.size {
      if line[at] == '\r' { is_spaces(line[at..]) }
    }
  }
}

spec fn is_spaces(text: [u8]) -> Bool {
  every byte in text { byte.is_space() }
}
