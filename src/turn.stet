// Makes a player's move in a game, and says what came of it.
import ./board
import ./chain { Obstacle }
import ./command { Move, refusal }
import ./enzyme { Conditions, Enzyme }
import ./game { Game, IllegalMove, Preparation }
import ./guide
import ./rules

table rule_text(illegal: IllegalMove) -> Str {
  :out_of_moves      => "You have no moves left. Type `pass`."
  :card_not_held     => "You don't hold that card. Type `look`."
  :no_such_chain     => "There's no such chain. Give its number or its name."
  :no_next_organ     => "You're the last organ, so there's nothing to prepare."
  :ph_off_the_scale  => "The pH has to stay from 1 to 9."
  :bile_in_stomach   => "Bile only flows into the intestine."
  :bile_already_sent => "The next organ already has bile."
}

pub fn obstacle_text(obstacle: Obstacle, card: Enzyme, conditions: Conditions) -> Text {
  match obstacle {
    :no_such_link => "it only cuts {card.link.sign} links, and that chain has none"
    :wrong_acidity => "it needs pH {card.lowest_ph}-{card.highest_ph}, not {conditions.ph}"
    :no_bile => "it needs bile to break up the fat"
    :no_pairs => "it only cuts pairs, and the pieces are too long"
  }
}

// Fails with a Refusal if the move is illegal.
pub fn make_move(edit game: Game, move: Move) -> Text {
  claim succeeds == rules.may_move(old game, move)
  claim if succeeds { rules.has_moved(old game, game, move) }

  organ = game.station().organ
  story = match move {
    :play(card, target) => play(edit game, card, target)
    :prepare(preparation) => prepare(edit game, preparation)
  } catch illegal {
    fail refusal(rule_text(illegal))
  }

  "The {organ.name} {story}  {board.moves_text(game.station())} left.\n"
}

// A legal move as a player would type it, with its chain given by name.
pub fn move_text(game: Game, move: Move) -> Text {
  match move {
    :play(card, target) => {
      index = find_chain(game, target) catch _ { panic("the move names no chain") }
      "play {card.name} {game.chains[index].name}"
    }
    :prepare(:acid(dose)) => "acid {dose}"
    :prepare(:base(dose)) => "base {dose}"
    :prepare(:bile) => "bile"
  }
}

// `target` is a chain's name or its number.
fn find_chain(game: Game, target: Str) -> Size {
  for index, chain in game.chains {
    if target == chain.name or target == "{index + 1}" { return index }
  }

  fail IllegalMove.no_such_chain
}

fn play(edit game: Game, card: Enzyme, target: Str) -> Text {
  index = find_chain(game, target)
  obstacle = game.play(card, index)
  chain = game.chains[index]
  if obstacle is some(reason) {
    why = obstacle_text(reason, card, game.conditions)
    return "plays {card.name} on the {chain.name}.\n  Wasted: {why}.\n"
  }

  "plays {card.name} on the {chain.name}. Snip!\n{guide.chain_row(index, chain)}"
}

fn prepare(edit game: Game, preparation: Preparation) -> Text {
  game.prepare(preparation)
  juice = match preparation {
    :acid(_) => "acid"
    :base(_) => "bicarbonate"
    :bile => "bile"
  }

  next = game.route[game.position + 1].organ
  "calls for {juice}. The {next.name} is set for {board.conditions_text(game.prepared)}.\n"
}

pub fn pass(edit game: Game) -> Text {
  organ = game.station().organ
  absorbed_before = game.count(:absorbed)
  game.pass()
  absorbed = (game.count(:absorbed) - absorbed_before).with_noun("letter", "letters")
  if organ.absorbs {
    "The {organ.name} absorbs {absorbed}, and passes on what's left.\n"
  } else {
    "The {organ.name} sends the food down.\n"
  }
}
