// Why a link was never cut. Each organ is judged by what it played, and by how things stood when
// its round ended.
import ./chain { Obstacle }
import ./enzyme { Enzyme, Link }
import ./game { Game, Play }

pub type Reason = blocked(Obstacle) | cards_spent | out_of_moves | played_early | not_played

// What each reason says about one link, and the organ at `position`.
spec fn is_true(
  reason: Reason,
  game: Game,
  position: Size,
  index: Int,
  at: Int,
  card: Enzyme,
) -> Bool {
  round = game.past.get(position) else return false
  left = game.route.get(position) else return false  // What the organ hadn't spent.
  links = round.chains.get(index)?.links else return false
  would_cut = chain.should_cut(links, at, card, round.conditions)
  could_play = left.cards.has(card) and left.moves > 0
  was_played = any play in game.plays {
    play.position == position and play.card == card and play.target == index
  }

  match reason {
    :blocked(:no_such_link) => false
    :blocked(:wrong_acidity) => not card.lowest_ph <= round.conditions.ph <= card.highest_ph
    :blocked(:no_bile) => card.need == :bile and not round.conditions.has_bile
    :blocked(:no_pairs) =>
      card.need == :pair and (is_uncut(links, at - 1) or is_uncut(links, at + 1))
    :cards_spent => would_cut and not left.cards.has(card)
    :out_of_moves => would_cut and left.cards.has(card) and left.moves == 0
    :played_early => would_cut and could_play and was_played
    :not_played => would_cut and could_play and not was_played
  }
}

spec fn is_uncut(links: [Link?], at: Int) -> Bool { (links.get(at) else none) is not none }

fn reason_for(game: Game, position: Size, index: Size, at: Size, card: Enzyme) -> Reason {
  claim if game.past[position].chains[index].links[at] == card.link {
    is_true(result, game, position, index, at, card)
  }

  round = game.past[position]
  left = game.route[position]
  if round.chains[index].obstacle_at(at, card, round.conditions) is some(obstacle) {
    return :blocked(obstacle)
  }

  if not left.cards.has(card) { return :cards_spent }
  if left.moves == 0 { return :out_of_moves }
  if game.plays.has(Play { position, card, target: index }) { :played_early } else { :not_played }
}

// Why the organ at `position` left the links of a card's kind that are still in one chain. There
// are two reasons if only some of those links were in pairs.
pub fn reasons(game: Game, position: Size, index: Size, card: Enzyme) -> List<Reason> {
  require position < game.position and index < game.chains.size

  // Each of those links gets a reason that's true of it, and no other reason is given.
  claim every at, link in game.chains[index].links {
    if link == card.link {
      any reason in result { is_true(reason, game, position, index, at, card) }
    }
  }

  claim every reason in result {
    any at, link in game.chains[index].links {
      link == card.link and is_true(reason, game, position, index, at, card)
    }
  }

  var found = List<Reason>()
  for at, link in game.chains[index].links {
    if link == card.link {
      found.push_unique(reason_for(game, position, index, at, card))
    }
  }

  found
}
