// Reads the lines that players type.
import ./game { Name }
import ./parade { Act, HaltBeats }
import ./town { Crossing, Place, Way }
import ./walker { Leg }

pub type Command = question(Question) | join(Name, Part) | action(Action) | quit

// The part that a player asks for.
pub type Part = resident | marshal(Act?)

// These change nothing.
pub type Question = help | look | gaps | errand | route(Place?) | units | scores | offers

// These are for players who have joined.
pub type Action =
  | halt(beats: HaltBeats, before: Crossing?)
  | go
  | turn(Way)
  | grant(Name)
  | follow(Place?)
  | set_out(Leg)
  | stop
  | ask
  | watch(is_on: Bool)

pub table Verb | usage: Str               | purpose: Str {
  resident     | "resident NAME"          | "join, and run errands"
  errand       | "errand"                 | "recall your errand"
  route        | "route [PLACE]"          | "suggest when and where to cross, for your errand or a place"
  follow       | "follow [PLACE]"         | "take the suggested route"
  walk         | "walk PLACE"             | "walk to a place on your block"
  cross        | "cross CROSSING"         | "walk to a crossing, and cross in the first gap that lasts"
  stop         | "stop"                   | "stand still, once you're out of the street"
  ask          | "ask"                    | "ask the marshals for a gap, once you have a load"
  marshal      | "marshal NAME [UNIT]"    | "join, and lead a band or a float"
  halt         | "halt 1-8 [at CROSSING]" | "stand for some beats, here or just short of a crossing"
  go           | "go"                     | "call off your halt"
  turn         | "turn inner|outer"       | "choose your street at the next fork"
  offers       | "offers"                 | "find the halt of yours that best helps each resident who asked"
  grant        | "grant NAME"             | "order that halt, and promise them a beat of arrival"
  look         | "look"                   | "draw the town"
  watch        | "watch [off]"            | "draw it again on every beat"
  gaps         | "gaps"                   | "predict the next gap at each crossing"
  units        | "units"                  | "list the parade's units, with their marshals and orders"
  scores       | "scores"                 | "rank the players, and say how the show is going"
  help         | "help"                   | "list the commands"
  quit         | "quit"                   | "leave"
}

pub type Mistake = unknown_verb | bad_name | bad_arguments(Verb)

pub fn is_blank(line: [u8]) -> Bool { line.words().first() is none }

// Case doesn't matter.
pub fn parse(line: [u8]) -> Command fails Mistake {
  text = line.utf8_lossy().lower_ascii()
  words = text.words().list()
  first = words.first() else fail Mistake.unknown_verb
  verb = Verb.from_name(first) else fail Mistake.unknown_verb
  parse_arguments(verb, words[1..]) else fail Mistake.bad_arguments(verb)
}

fn parse_arguments(verb: Verb, words: [Str]) -> Command? fails Mistake {
  match (verb, words) {
    (:resident, [name]) => :join(parse_name(name), :resident)
    (:errand, []) => :question(:errand)
    (:route, []) => :question(:route(none))
    (:route, [place]) => :question(:route(try Place.from_name(place)))
    (:follow, []) => :action(:follow(none))
    (:follow, [place]) => :action(:follow(try Place.from_name(place)))
    (:walk, [place]) => :action(:set_out(:walk(try Place.from_name(place))))
    (:cross, [letter]) => :action(:set_out(:cross(try Crossing.from_name(letter))))
    (:stop, []) => :action(:stop)
    (:ask, []) => :action(:ask)
    (:marshal, [name]) => :join(parse_name(name), :marshal(none))
    (:marshal, [name, unit]) => :join(parse_name(name), :marshal(try Act.from_name(unit)))
    (:halt, [beats]) => :action(:halt(try parse_beats(beats), none))
    (:halt, [beats, "at", letter]) => {
      :action(:halt(try parse_beats(beats), try Crossing.from_name(letter)))
    }
    (:go, []) => :action(:go)
    (:turn, [way]) => :action(:turn(try Way.from_name(way)))
    (:offers, []) => :question(:offers)
    (:grant, [name]) => :action(:grant(parse_name(name)))
    (:look, []) => :question(:look)
    (:watch, []) => :action(:watch(true))
    (:watch, ["off"]) => :action(:watch(false))
    (:gaps, []) => :question(:gaps)
    (:units, []) => :question(:units)
    (:scores, []) => :question(:scores)
    (:help, []) => :question(:help)
    (:quit, []) => :quit
    else => none
  }
}

fn parse_name(word: Str) -> Name fails Mistake { Name.of(word) else fail Mistake.bad_name }

fn parse_beats(word: Str) -> HaltBeats? { HaltBeats.of(try word.parse_digits(10)) }

expect parse("  LOOK ") == :question(:look)
expect is_blank("") and is_blank(" \t") and not is_blank(" x")
expect parse("look up") fails :bad_arguments(:look)
expect parse([0xff]) fails :unknown_verb
expect parse("marshal Max whale") == :join("max", :marshal(:whale))
expect parse("marshal m\u{1b}x") fails :bad_name
expect parse("marshal abcdefghijklmnopq") fails :bad_name
expect parse("grant Ann") == :action(:grant("ann"))
expect parse("grant a\u{1b}x") fails :bad_name
expect parse("cross m") fails :bad_arguments(:cross)
expect parse("halt 8 at C") == :action(:halt(8, :c))

test "a halt has to be brief" {
  expect parse("halt {each("0", "9", "-1", "99999999999999999999")}") fails :bad_arguments(:halt)
}
