// Turns a typed line into a command.

pub type Command = cards | menu | quit

// A line that can't be carried out. `reason` is shown to whoever typed it.
pub data Refusal { reason: Text }

// Returns none for a blank line.
pub fn parse(line: Str) -> Command? {
  lowered = line.lower_ascii()
  match lowered.words().list() {
    [] => none
    ["cards"] => :cards
    ["menu"] => :menu
    ["quit"] => :quit
    else => fail Refusal { reason: "That isn't a command." }
  }
}

expect parse("  Cards ") == :cards
expect parse(" ") is none
expect parse("cards please") fails Refusal { .. }
