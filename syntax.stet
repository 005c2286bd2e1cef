// What each line of a trace means, as README.md gives it. These definitions are never compiled.
// event.stet is proved to agree with them, and shares no code.
import ./event { Action, Event }

// Whether the line says that this event happened. It doesn't say what the event's `line` is.
pub spec fn spells(line: [u8], meant: Event) -> Bool {
  words = line.word_list()
  words.size >= 2 and spells_number(words[0], "", meant.tick) and match meant.action {
    :tick => words.size == 2 and words[1] == "tick"
    :submit => words.size == 3 and words[1] == "submit"
    :complete => words.size == 3 and words[1] == "complete"
    :cancel(name) => words.size == 3 and words[1] == "cancel" and words[2] == name
    :fire(name) => words.size == 3 and words[1] == "fire" and words[2] == name
    :arm(request) | :update(request) => words.size == 5
      and words[1] == (if meant.action is :arm(_) { "timeout" } else { "update" })
      and words[2] == request.name
      and spells_number(words[3], "completions=", request.completions)
      and spells_number(words[4], "ticks=", request.ticks)
  }
}

// Whether the word is the label and then the number, in decimal digits.
spec fn spells_number(word: [u8], label: [u8], number: u64) -> Bool {
  word.starts_with(label)
    and word.size > label.size
    and (every byte in word[label.size..] { '0' <= byte <= '9' })
    and value_of_digits(word[label.size..], 10) == number
}

// The line's first word begins with #, and nothing but spaces follows any CR after that.
pub spec fn is_comment(line: [u8]) -> Bool {
  any hash in 0..line.size {
    line[hash] == '#' and is_spaces(line[..hash]) and every at in hash..line.size {
      if line[at] == '\r' { is_spaces(line[at..]) }
    }
  }
}

spec fn is_spaces(text: [u8]) -> Bool {
  every byte in text { byte.is_space() }
}
