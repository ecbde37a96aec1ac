// Reads the lines that players type.

const max_name_size = 16

// Other players see names, so one mustn't be able to pass for a message.
pub type Name = Text
  where 1 <= it.size <= max_name_size and it.bytes.all(byte => byte is 'a'..='z' | '0'..='9')

pub type Command = join(family: Name, name: Name) | start | play(Play)

// A command that needs a crossing to be under way.
pub type Play = look | order(List<Name>) | agree

// Why a line did nothing, in words for the player who typed it.
pub data Refused { reason: Text }

pub fn parse(line: [u8]) -> Command {
  text = line.utf8() else fail Refused { reason: "that isn't UTF-8 text" }
  lowered = text.lower_ascii()
  words = lowered.words().list()
  match words {
    ["join", family, name] => :join(parse_name(family), parse_name(name))
    ["start"] => :start
    ["look"] => :play(:look)
    ["order", ..] => :play(:order(words[1..].map(word => parse_name(word))))
    ["agree"] => :play(:agree)
    else => fail Refused { reason: "that isn't a command" }
  }
}

fn parse_name(word: Str) -> Name {
  Name.of(word) else fail Refused { reason: "a name is 1 to {max_name_size} letters a-z or digits" }
}
