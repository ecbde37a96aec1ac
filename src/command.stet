// Reads the lines that players type.
import ./game { Action }
import ./hand { Card }

const max_name_size = 16

// Other players see names, so one mustn't be able to pass for a message.
pub type Name = Text
  where 1 <= it.size <= max_name_size and it.bytes.all(byte => byte is 'a'..='z' | '0'..='9')

pub type Command =
  | help
  | rules
  | join(family_name: Name, name: Name)
  | rejoin(family_name: Name, key: Text)
  | leave
  | quit
  | say(Text)
  | start
  | play(Play)
  | plan(PlanRequest)
  | share

// A command that needs a crossing to be under way.
pub type Play =
  | look
  | from(hold: Size)
  | order(List<Name>)
  | agree(number: Int?)  // none if it's too large for any proposal to have
  | act(Action)

// What a player can do with their private plan, during a crossing.
pub type PlanRequest = add(Name, Action) | options(Name) | show | undo | undo_all | adopt(Name)

// Why a line did nothing, in words for the player who typed it.
pub data Refused { reason: Text }

pub fn parse(line: [u8]) -> Command {
  text = line.utf8() else fail Refused { reason: "that isn't UTF-8 text" }
  lowered = text.lower_ascii()
  words = lowered.words().list()
  match words {
    ["help"] => :help
    ["rules"] => :rules
    ["join", family_name, name] => :join(parse_name(family_name), parse_name(name))
    ["rejoin", family_name, key] => :rejoin(parse_name(family_name), key)
    ["leave"] => :leave
    ["quit"] => :quit
    ["say", _, ..] => :say(parse_speech(text.trim()["say".size..].trim()))
    ["start"] => :start
    ["look"] => :play(:look)
    ["from", hold] => :play(:from(parse_hold(hold)))
    ["order", ..] => :play(:order(words[1..].map(word => parse_name(word))))
    ["agree"] => :play(:agree(1))
    ["agree", number] if number.bytes.all(byte => byte.is_digit()) => {
      :play(:agree(number.parse_digits(10)))
    }
    ["try"] => :plan(:show)
    ["try", name] => :plan(:options(parse_name(name)))
    ["try", name, ..] => :plan(:add(parse_name(name), parse_action(words[2..])))
    ["untry"] => :plan(:undo)
    ["untry", "all"] => :plan(:undo_all)
    ["share"] => :share
    ["adopt", name] => :plan(:adopt(parse_name(name)))
    else => :play(:act(parse_action(words)))
  }
}

fn parse_action(words: [Str]) -> Action {
  match words {
    ["swing", hold, card] => :leap(:swing, parse_hold(hold), parse_card(card))
    ["carry", hold, card] => :leap(:carry, parse_hold(hold), parse_card(card))
    ["hang", card] => :hang(parse_card(card))
    ["rest"] => :rest
    else => fail Refused { reason: "that isn't a whole command, so type help" }
  }
}

fn parse_name(word: Str) -> Name {
  Name.of(word) else fail Refused { reason: "a name is 1 to {max_name_size} letters a-z or digits" }
}

// The seat of the gibbon that a command names. `names` has a name for each seat.
pub fn seat_named(names: [Text], name: Str) -> Size {
  names.find_where(other => other == name)
    else fail Refused { reason: "nobody here is called {name}" }
}

fn parse_hold(word: Str) -> Size {
  if word.size != 1 or word[0] is not 'a'..='z' { fail Refused { reason: "a hold is one letter" } }
  Int(word[0] - 'a')
}

fn parse_card(word: Str) -> Card {
  if word.parse_digits(10) is some(number) and Card.of(number) is some(card) { return card }
  fail Refused { reason: "a card is a number from 1 to 4" }
}

// With a control character, such as CR, a message could pass for one of the server's.
fn parse_speech(text: Str) -> Text {
  if text.char_list().any(char => char.is_unsafe_to_print()) {
    fail Refused { reason: "that has a character that can't be shown" }
  }

  text
}
