// Turns a typed line into a command.
import ./menu { Sandwich }

const max_name_size = 16

// Everyone at the table sees a name, so it can't hold anything that would upset a terminal.
pub type Name = Text
  where 1 <= it.size <= max_name_size and it.bytes.all(byte => byte is 'a'..='z' | '0'..='9')

pub type Command =
  | help
  | cards
  | menu
  | open
  | join(code: Text, name: Name)
  | at_table(TableCommand)
  | quit

pub type TableCommand = who | team | look | seat(List<Name>) | start(Sandwich)

// A line that can't be carried out. `reason` is shown to whoever typed it.
pub data Refusal { reason: Text }

pub fn refusal(reason: Str) -> Refusal { Refusal { reason } }

fn parse_name(word: Str) -> Name {
  Name.of(word) else fail refusal("A name is 1 to {max_name_size} letters (a-z) or digits.")
}

fn parse_sandwich(word: Str) -> Sandwich {
  Sandwich.from_name(word) else fail refusal("There's no such sandwich. Type `menu`.")
}

// Returns none for a blank line.
pub fn parse(line: Str) -> Command? {
  lowered = line.lower_ascii()
  words = lowered.words().list()
  match words {
    [] => none
    ["help"] => :help
    ["cards"] => :cards
    ["menu"] => :menu
    ["open"] => :open
    ["join", code, name] => :join(code, parse_name(name))
    ["join", ..] => fail refusal("Type `join CODE NAME`, with a one-word name.")
    ["who"] => :at_table(:who)
    ["team"] => :at_table(:team)
    ["look"] => :at_table(:look)
    ["seat", ..] => :at_table(:seat(words[1..].map(parse_name)))
    ["start"] => :at_table(:start(:cheese))
    ["start", sandwich] => :at_table(:start(parse_sandwich(sandwich)))
    ["quit"] => :quit
    else => fail refusal("That isn't a command. Type `help`.")
  }
}

expect parse("  Cards ") == :cards
expect parse(" ") is none
expect parse("cards please") fails Refusal { .. }
expect parse("JOIN BCDFG Ann2") == :join("bcdfg", "ann2")
expect parse("join bcdfg {each("a b", "a\u{1b}[2J", "abcdefghijklmnopq")}") fails Refusal { .. }
