// The events of a trace, and how each is written on a line.
import ./syntax

// Asks to fire after this many completions or this many ticks, whichever comes first. If
// `completions` is 0, only the ticks count.
pub data Request { name: Str, completions: u64, ticks: u64 }

pub type Action =
  | tick
  | submit
  | complete
  | arm(Request)
  | update(Request)
  | cancel(Str)
  | fire(Str)

pub data Event { line: Size, tick: u64, action: Action }

pub spec fn Event.arms(self, name: Str) -> Bool {
  @action is :arm(request) and request.name == name
}

pub spec fn Event.names(self, name: Str) -> Bool {
  match @action {
    :tick | :submit | :complete => false
    :arm(request) | :update(request) => request.name == name
    :cancel(named) | :fire(named) => named == name
  }
}

// The timeout that the event is about, if any.
pub fn Event.timeout_name(self) -> Str? {
  match @action {
    :tick | :submit | :complete => none
    :arm(request) | :update(request) => request.name
    :cancel(name) | :fire(name) => name
  }
}

// Whether a line is blank or a comment, and so holds no event.
pub fn is_ignored(text: Str) -> Bool {
  claim never panics
  claim terminates
  claim result == (text.is_blank() or syntax.is_comment(text))

  // A trace whose lines end with CR alone is all one line, which mustn't pass for a comment.
  content = text.trim()
  text.is_blank() or content.starts_with("#") and not content.has('\r')
}

// Reads a line such as "12 fire flush". Returns none if it isn't a well-formed event.
pub fn parse_event(line: Size, text: Str) -> Event? {
  claim never panics
  claim terminates
  claim if result is some(parsed) { parsed.line == line and syntax.spells(text, parsed) }
  claim every meant: Event {
    if meant.line == line and syntax.spells(text, meant) { result == meant }
  }

  words = text.words().list()
  tick = try (try words.first()).to_u64()
  Event { line, tick, action: try parse_action(words[1..]) }
}

fn parse_action(words: [Str]) -> Action? {
  match words {
    ["tick"] => :tick
    ["submit", _] => :submit
    ["complete", _] => :complete
    ["cancel", name] => :cancel(name)
    ["fire", name] => :fire(name)
    ["timeout", name, completions, ticks] => :arm(try parse_request(name, completions, ticks))
    ["update", name, completions, ticks] => :update(try parse_request(name, completions, ticks))
    else => none
  }
}

fn parse_request(name: Str, completions: Str, ticks: Str) -> Request? {
  Request {
    name,
    completions: try parse_labeled(completions, "completions="),
    ticks: try parse_labeled(ticks, "ticks="),
  }
}

fn parse_labeled(word: Str, label: Str) -> u64? { (try word.strip_prefix(label)).to_u64() }
