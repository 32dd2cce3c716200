// Turns a typed line into a command.
import ./body { Organ, TeamSize, max_team_size, min_team_size }
import ./enzyme { Enzyme }
import ./game { Dose, Preparation, max_dose }
import ./menu { Sandwich }

const max_name_size = 16

// Everyone at the table sees a name, so it can't hold anything that would upset a terminal.
pub type Name = Text
  where 1 <= it.size <= max_name_size and it.bytes.all(byte => byte is 'a'..='z' | '0'..='9')

pub type Command =
  | help
  | cards
  | menu
  | open
  | join(code: Text, name: Name)
  | resume(code: Text, key: Text)
  | at_table(TableCommand)
  | quit

pub type TableCommand =
  | who
  | team
  | look
  | watch(number: Int)  // Teams are numbered from 1.
  | seat(List<Name>)
  | add(List<Name>)
  | split(TeamSize)
  | start(Sandwich)
  | start_all(Sandwich)
  | class
  | tally
  | hurry(Organ)  // It names the organ, so that it can't cross with a `pass` and end two rounds.
  | move(Move)
  | undo
  | pass

pub type Move = play(card: Enzyme, target: Text) | prepare(Preparation)

// A line that can't be carried out. `reason` is shown to whoever typed it.
pub data Refusal { reason: Text }

pub fn refusal(reason: Str) -> Refusal { Refusal { reason } }

fn parse_name(word: Str) -> Name {
  Name.of(word) else fail refusal("A name is 1 to {max_name_size} letters (a-z) or digits.")
}

fn parse_sandwich(word: Str) -> Sandwich {
  Sandwich.from_name(word) else fail refusal("There's no such sandwich. Type `menu`.")
}

fn parse_organ(word: Str) -> Organ {
  Organ.from_name(word) else fail refusal("There's no such organ. Type `who`.")
}

fn parse_card(word: Str) -> Enzyme {
  Enzyme.from_name(word) else fail refusal("There's no such card. Type `cards`.")
}

// Returns none unless `words` is just one number.
fn parse_number(words: [Str]) -> Int? {
  if words is [word] { word.parse_digits(10) } else { none }
}

fn parse_dose(words: [Str]) -> Dose {
  if parse_number(words) is some(number) and Dose.of(number) is some(dose) { return dose }
  fail refusal("Say how far to shift the pH, from 1 to {max_dose}, as in `acid 2` or `base 3`.")
}

fn parse_team_number(words: [Str]) -> Int {
  parse_number(words) else fail refusal("Give the team's number, as in `watch 2`.")
}

fn parse_team_size(words: [Str]) -> TeamSize {
  if parse_number(words) is some(number) and TeamSize.of(number) is some(size) { return size }
  fail refusal("Give a team size from {min_team_size} to {max_team_size}, as in `split 4`.")
}

// Returns none for a blank line.
pub fn parse(line: Str) -> Command? {
  lowered = line.lower_ascii()
  words = lowered.words().list()
  match words {
    [] => none
    ["help"] => :help
    ["cards"] => :cards
    ["menu"] => :menu
    ["open"] => :open
    ["join", code, name] => :join(code, parse_name(name))
    ["join", ..] => fail refusal("Type `join CODE NAME`, with a one-word name.")
    ["resume", code, key] => :resume(code, key)
    ["resume", ..] => fail refusal("Type `resume CODE KEY`, as `open` showed it.")
    ["who"] => :at_table(:who)
    ["team"] => :at_table(:team)
    ["look"] => :at_table(:look)
    ["watch", ..] => :at_table(:watch(parse_team_number(words[1..])))
    ["seat", ..] => :at_table(:seat(words[1..].map(parse_name)))
    ["add", ..] => :at_table(:add(words[1..].map(parse_name)))
    ["split", ..] => :at_table(:split(parse_team_size(words[1..])))
    ["start"] => :at_table(:start(:cheese))
    ["start", "all"] => :at_table(:start_all(:cheese))
    ["start", "all", sandwich] => :at_table(:start_all(parse_sandwich(sandwich)))
    ["start", sandwich] => :at_table(:start(parse_sandwich(sandwich)))
    ["class"] => :at_table(:class)
    ["tally"] => :at_table(:tally)
    ["hurry", organ] => :at_table(:hurry(parse_organ(organ)))
    ["hurry", ..] => fail refusal("Name the organ, as in `hurry mouth`.")
    ["play", card, target] => :at_table(:move(:play(parse_card(card), target)))
    ["play", ..] => fail refusal("Name a card and a chain, as in `play amylase 1`.")
    ["acid", ..] => :at_table(:move(:prepare(:acid(parse_dose(words[1..])))))
    ["base", ..] => :at_table(:move(:prepare(:base(parse_dose(words[1..])))))
    ["bile"] => :at_table(:move(:prepare(:bile)))
    ["undo"] => :at_table(:undo)
    ["pass"] => :at_table(:pass)
    ["quit"] => :quit
    else => fail refusal("That isn't a command. Type `help`.")
  }
}

expect parse("  Cards ") == :cards
expect parse(" ") is none
expect parse("cards please") fails Refusal { .. }
expect parse("JOIN BCDFG Ann2") == :join("bcdfg", "ann2")
expect parse("join bcdfg {each("a b", "a\u{1b}[2J", "abcdefghijklmnopq")}") fails Refusal { .. }
expect parse("base 3") == :at_table(:move(:prepare(:base(3))))
expect parse("acid {each("", "0", "4", "-1", "1 1", "99999999999999999999")}") fails Refusal { .. }
expect parse("watch 12") == :at_table(:watch(12))
expect parse("watch {each("", "two", "-1", "1 2", "99999999999999999999")}") fails Refusal { .. }
expect parse("split {each("", "2", "6", "four", "3 3")}") fails Refusal { .. }
expect parse("start all ham") fails Refusal { .. }

expect parse(
  each("start ham", "hurry", "hurry liver", "play spit 1", "play amylase", "resume a")
) fails Refusal { .. }

// The claims on a table start from the command, so they can't see a word that's misread.
test "every card, dose, organ and sandwich is read as itself" {
  for card in Enzyme.all {
    for target in ["2", "egg"] {
      expect parse("play {card.name} {target}") == :at_table(:move(:play(card, target)))
    }
  }

  for dose in 1..=3 {
    expect parse("acid {dose}") == :at_table(:move(:prepare(:acid(dose))))
    expect parse("base {dose}") == :at_table(:move(:prepare(:base(dose))))
  }

  for organ in Organ.all {
    expect parse("hurry {organ.name}") == :at_table(:hurry(organ))
  }

  for lunch in Sandwich.all {
    expect parse("start {lunch.name}") == :at_table(:start(lunch))
    expect parse("start all {lunch.name}") == :at_table(:start_all(lunch))
  }
}
