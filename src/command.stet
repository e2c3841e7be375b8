// Reads the lines that players type.

pub type Command = help | look | quit

pub table Verb | usage: Str | purpose: Str {
  look         | "look"     | "draw the town"
  help         | "help"     | "list the commands"
  quit         | "quit"     | "leave"
}

pub type Mistake = unknown_verb | bad_arguments(Verb)

// Returns none for a blank line. Case doesn't matter.
pub fn parse(line: [u8]) -> Command? fails Mistake {
  text = line.utf8_lossy().lower_ascii()
  words = text.words().list()
  verb = Verb.from_name(try words.first()) else fail Mistake.unknown_verb
  parse_arguments(verb, words[1..]) else fail Mistake.bad_arguments(verb)
}

fn parse_arguments(verb: Verb, words: [Str]) -> Command? {
  match (verb, words) {
    (:look, []) => :look
    (:help, []) => :help
    (:quit, []) => :quit
    else => none
  }
}

expect parse("  LOOK ") == :look
expect parse(" ") is none
expect parse("look up") fails :bad_arguments(:look)
expect parse([0xff]) fails :unknown_verb
