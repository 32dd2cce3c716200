// When each move is legal, and all that it does, written apart from the code that makes it. Only
// claims use these: game.stet's for one step of a game, and room.stet's for a command at a table.
import ./body { TeamSize }
import ./chain
import ./command { Move }
import ./enzyme { Enzyme }
import ./game { Game, Play, Preparation }
import ./menu { Sandwich }

// A whole sandwich is in the mouth, and nothing has been spent or prepared.
pub spec fn is_fresh(game: Game, team_size: TeamSize, sandwich: Sandwich) -> Bool {
  game.position == 0
    and game.sandwich == sandwich
    and game.chains == sandwich.chains()
    and game.route == body.route(team_size)
    and game.prepared == game.conditions
    and game.plays.is_empty()
}

pub spec fn may_play(game: Game, card: Enzyme, target: Int) -> Bool {
  game.route.get(game.position) is some(here)
    and here.moves > 0
    and here.cards.has(card)
    and 0 <= target < game.chains.size
}

pub spec fn may_prepare(game: Game, preparation: Preparation) -> Bool {
  game.route.get(game.position + 1) is some(next)
    and game.route[game.position].moves > 0
    and match preparation {
      :acid(dose) => game.prepared.ph - dose >= 1
      :base(dose) => game.prepared.ph + dose <= 9
      :bile => next.organ != :stomach and not game.prepared.has_bile
    }
}

// The organ with the food has paid one move and these cards. It keeps the food and its own
// conditions, and no other organ pays anything.
spec fn has_paid(was: Game, now: Game, cards: [Enzyme]) -> Bool {
  now.position == was.position
    and now.conditions == was.conditions
    and now.past == was.past
    and now.route.size == was.route.size
    and every at, station in was.route {
      if at == was.position {
        now.route[at].organ == station.organ
          and now.route[at].moves == station.moves - 1
          and is_permutation(now.route[at].cards + cards, station.cards)
      } else {
        now.route[at] == station
      }
    }
}

// The card has cut what it should in that one chain. What's prepared for the next organ stays.
pub spec fn has_played(was: Game, now: Game, card: Enzyme, target: Int) -> Bool {
  has_paid(was, now, [card])
    and now.plays == was.plays + [Play { position: was.position, card, target }]
    and now.prepared == was.prepared
    and now.chains.size == was.chains.size
    and every index, before in was.chains {
      now.chains[index].name == before.name
        and now.chains[index].places == before.places
        and every at, link in before.links {
          is_cut = index == target and chain.should_cut(before.links, at, card, was.conditions)
          now.chains[index].links[at] == if is_cut { none } else { link }
        }
    }
}

// Acid and base shift the next organ's pH by their dose, and bile gives it bile. None costs a card
// or touches the food.
pub spec fn has_prepared(was: Game, now: Game, preparation: Preparation) -> Bool {
  shift = match preparation {
    :acid(dose) => -dose
    :base(dose) => dose
    :bile => 0
  }

  has_paid(was, now, [])
    and now.chains == was.chains
    and now.plays == was.plays
    and now.prepared.ph == was.prepared.ph + shift
    and now.prepared.has_bile == (was.prepared.has_bile or preparation is :bile)
}

// The round is added to those kept for the report, with its own conditions and the links it left.
spec fn has_recorded(was: Game, now: Game) -> Bool {
  now.past.last() is some(round)
    and now.past == was.past + [round]
    and round.conditions == was.conditions
    and every index, before in was.chains { round.chains.get(index)?.links == before.links }
}

// The food has moved one organ along, into the conditions that were prepared, and those carry on
// down. Nothing is spent or cut, and an organ that absorbs has taken just the free letters.
pub spec fn has_passed(was: Game, now: Game) -> Bool {
  was.route.get(was.position) is some(here)
    and now.position == was.position + 1
    and now.conditions == was.prepared
    and now.prepared == was.prepared
    and now.route == was.route
    and now.plays == was.plays
    and has_recorded(was, now)
    and game.same_letters(was.chains, now.chains)
    and every index, before in was.chains {
      now.chains[index].name == before.name
        and now.chains[index].links == before.links
        and every at, place in before.places {
          is_absorbed = here.organ.absorbs and chain.is_free(before.links, at)
          place != :inside or (now.chains[index].places[at] == :absorbed) == is_absorbed
        }
    }
}

// A player names a chain by its name, or by its number from 1.
pub spec fn names_chain(game: Game, word: Str, index: Int) -> Bool {
  game.chains.get(index) is some(named) and (word == named.name or word == "{index + 1}")
}

pub spec fn may_move(game: Game, move: Move) -> Bool {
  match move {
    :play(card, word) => any index in 0..game.chains.size {
      names_chain(game, word, index) and may_play(game, card, index)
    }
    :prepare(preparation) => may_prepare(game, preparation)
  }
}

pub spec fn has_moved(was: Game, now: Game, move: Move) -> Bool {
  match move {
    :play(card, word) => any index in 0..was.chains.size {
      names_chain(was, word, index) and has_played(was, now, card, index)
    }
    :prepare(preparation) => has_prepared(was, now, preparation)
  }
}

// All that the other organs did still stands: what they spent and played, how they left the food,
// and the conditions that they prepared.
pub spec fn keeps_other_rounds(was: Game, now: Game) -> Bool {
  now.position == was.position
    and now.past == was.past
    and now.conditions == was.conditions
    and every at, station in was.route { at == was.position or now.route.get(at) == station }
    and every at, play in was.plays { play.position == was.position or now.plays.get(at) == play }
}
