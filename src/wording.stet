// What players are told. A message is some indented lines of detail, and then one line that begins
// with "ok" or "no" if it answers a command, or with "*" if it's news.
import ./command { Mistake, Verb }
import ./game { Game }
import ./picture

pub const welcome = "* Welcome to Across the Parade. Type `help` for the commands.\n"

fn message(details: [Text], last_line: Str) -> Text {
  details.map(line => "  {line}\n").join("") + "{last_line}\n"
}

pub fn help() -> Text {
  message(Verb.all.map(verb => "{verb.usage.pad_end(27)}{verb.purpose}"), "ok")
}

pub fn look(game: Game) -> Text { message(picture.draw(game.parade), "ok, beat {game.beat}") }

pub fn mistake(mistake: Mistake) -> Text {
  match mistake {
    :unknown_verb => "no such command: try `help`\n"
    :bad_arguments(verb) => "no, write it as: {verb.usage}\n"
  }
}
