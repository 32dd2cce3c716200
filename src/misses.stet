// Why a link was never cut. Each organ is judged by how things stood when its round ended.
import ./body { Station }
import ./chain { Obstacle }
import ./enzyme { Enzyme }
import ./game { Game, Round }

pub type Reason = blocked(Obstacle) | cards_spent | out_of_moves | not_played

// `left` is what the organ hadn't spent.
fn reason_for(round: Round, left: Station, index: Size, at: Size, card: Enzyme) -> Reason {
  if round.chains[index].obstacle_at(at, card, round.conditions) is some(obstacle) {
    return :blocked(obstacle)
  }

  if not left.cards.has(card) { return :cards_spent }
  if left.moves == 0 { :out_of_moves } else { :not_played }
}

// Why the organ at `position` left the links of a card's kind that are still in one chain. There
// are two reasons if only some of those links were in pairs.
pub fn reasons(game: Game, position: Size, index: Size, card: Enzyme) -> List<Reason> {
  require position < game.position and index < game.chains.size

  var found = List<Reason>()
  for at, link in game.chains[index].links {
    if link == card.link {
      found.push_unique(reason_for(game.past[position], game.route[position], index, at, card))
    }
  }

  found
}
