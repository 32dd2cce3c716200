// The pages that are the same for everyone.
import ./chain { Chain }
import ./enzyme { Enzyme }
import ./menu { Sandwich }

pub const welcome: Str = """
  LUNCH GOES DOWN
  Teachers type `open`. Students type `join CODE NAME`. For more, type `help`.

  """

pub const goal: Str = """
  S is starch, P is protein and F is fat. The signs between them are links.
  Cut every link: the intestine only absorbs single letters (shown as dots).
  Some cards only cut pairs, such as S=S or P:P, so others have to go first.
  You can't change your own organ's pH, so spend moves on the next one's.

  """

pub const help: Str = """
  Anyone:
    cards, menu       Show the enzymes, or the sandwiches.
    open              Open a table, and be its teacher.
    join CODE NAME    Come to a table as a student.
    who               Show who is at your table.
    team, look        Show what each organ is dealt, or where the food is.
    watch N           Follow team N, if you have no seat.
    quit              Leave.
  The teacher:
    resume CODE KEY   Come back to your table from a new connection.
    seat NAME...      Seat three to five students, from the mouth down.
    add NAME...       Seat them as a new team, and follow it.
    split N           Put everyone in new teams of about N, from 3 to 5.
    start [SANDWICH]  Serve lunch.
    start all [SANDWICH]
                      Serve every team that has no food inside.
    hurry ORGAN       End that organ's round for it.
    class             Show how far each team has got.
    tally             Add up each team's latest finished game.
  The organ with the food (each is one move, except for undo and pass):
    play CARD CHAIN   Spend a card to cut all of its links in one chain.
    acid N, base N    Lower or raise the next organ's pH by 1, 2 or 3.
    bile              Send bile to the next organ.
    undo              Take back your last move, once a game. A pass is final.
    pass              End your round. Its pH and bile carry on down.

  """

// What a card does, as in "cuts ~ in fat at pH 7-9, with bile".
pub fn card_text(card: Enzyme) -> Text {
  need = match card.need {
    :nothing => ""
    :bile => ", with bile"
    :pair => ", pairs only"
  }

  "cuts {card.link.sign} in {card.link.food.name} at pH {card.lowest_ph}-{card.highest_ph}{need}"
}

pub fn cards() -> Text {
  Enzyme.all.map(card => "  {card.name.pad_end(10)} {card_text(card)}\n").join("")
}

// The column at which `chain_row` starts its drawing.
pub const chain_indent = 13

// One row of a sandwich. Players name a chain by its number, which starts at 1.
pub fn chain_row(index: Size, chain: Chain) -> Text {
  "  {index + 1} {chain.name.pad_end(8)} {chain.drawing()}\n"
}

pub fn sandwiches() -> Text {
  var page = "From the easiest to the hardest:\n"
  for sandwich in Sandwich.all {
    page.add("{sandwich.name}\n")
    for index, chain in sandwich.chains() { page.add(chain_row(index, chain)) }
  }

  page
}

expect sandwiches().contains("cheese\n  1 bread    S=S-S=S-S=S\n  2 cheese   P:P+P:P*P:P\n")
expect (welcome + goal + help + cards()).lines().all(line => line.size <= 80)
