// Why a link was never cut. Each organ is judged by how things stood when its round ended.
import ./body { Station }
import ./chain { Obstacle }
import ./enzyme { Enzyme, Link }
import ./game { Game, Round }

pub type Reason = blocked(Obstacle) | cards_spent | out_of_moves | not_played

// What each reason says about one link. `left` is what the organ hadn't spent.
spec fn is_true(
  reason: Reason,
  round: Round,
  left: Station,
  index: Int,
  at: Int,
  card: Enzyme,
) -> Bool {
  links = round.chains.get(index)?.links else return false
  would_cut = chain.should_cut(links, at, card, round.conditions)
  match reason {
    :blocked(:no_such_link) => false
    :blocked(:wrong_acidity) => not card.lowest_ph <= round.conditions.ph <= card.highest_ph
    :blocked(:no_bile) => card.need == :bile and not round.conditions.has_bile
    :blocked(:no_pairs) =>
      card.need == :pair and (is_uncut(links, at - 1) or is_uncut(links, at + 1))
    :cards_spent => would_cut and not left.cards.has(card)
    :out_of_moves => would_cut and left.cards.has(card) and left.moves == 0
    :not_played => would_cut and left.cards.has(card) and left.moves > 0
  }
}

spec fn is_uncut(links: [Link?], at: Int) -> Bool { (links.get(at) else none) is not none }

fn reason_for(round: Round, left: Station, index: Size, at: Size, card: Enzyme) -> Reason {
  claim if round.chains[index].links[at] == card.link {
    is_true(result, round, left, index, at, card)
  }

  if round.chains[index].obstacle_at(at, card, round.conditions) is some(obstacle) {
    return :blocked(obstacle)
  }

  if not left.cards.has(card) { return :cards_spent }
  if left.moves == 0 { :out_of_moves } else { :not_played }
}

// Why the organ at `position` left the links of a card's kind that are still in one chain. There
// are two reasons if only some of those links were in pairs.
pub fn reasons(game: Game, position: Size, index: Size, card: Enzyme) -> List<Reason> {
  require position < game.position and index < game.chains.size
  spec round = game.past[position]
  spec left = game.route[position]

  // Each of those links gets a reason that's true of it, and no other reason is given.
  claim every at, link in game.chains[index].links {
    if link == card.link {
      any reason in result { is_true(reason, round, left, index, at, card) }
    }
  }

  claim every reason in result {
    any at, link in game.chains[index].links {
      link == card.link and is_true(reason, round, left, index, at, card)
    }
  }

  var found = List<Reason>()
  for at, link in game.chains[index].links {
    if link == card.link {
      found.push_unique(reason_for(game.past[position], game.route[position], index, at, card))
    }
  }

  found
}
