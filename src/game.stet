// One sandwich's trip down one gut. Each round belongs to the organ that holds the food.
import ./body { Organ, Station, TeamSize }
import ./chain { Chain, Obstacle, Place }
import ./enzyme { Conditions, Enzyme, Ph }
import ./menu { Sandwich }
import ./rules

const saliva = Conditions { ph: 7 }

pub const max_dose = 3

// How far one move shifts the pH.
pub type Dose = Int where 1 <= it <= max_dose
pub type Preparation = acid(Dose) | base(Dose) | bile

// A move that isn't allowed. It costs nothing.
pub type IllegalMove =
  | out_of_moves
  | card_not_held
  | no_such_chain
  | no_next_organ
  | ph_off_the_scale
  | bile_in_stomach
  | bile_already_sent

// How an organ left things, which is kept for the report.
pub data Round { conditions: Conditions, chains: List<Chain> }

// A card that the organ at `position` spent on a chain, which is kept for the report too.
pub data Play { position: Size, card: Enzyme, target: Int }

pub type Game {
  pub readonly sandwich: Sandwich,
  pub readonly route: List<Station>,  // Spent cards and moves are taken out of their stations.
  pub readonly position: Size = 0,  // The station with the food, or `route.size` once it has left.
  pub readonly chains: List<Chain>,
  pub readonly conditions: Conditions = saliva,
  pub readonly prepared: Conditions = saliva,  // The next organ's conditions, so far.
  pub readonly past: List<Round> = [],
  pub readonly plays: List<Play> = [],
}
  claim @past.size == @position <= @route.size
  claim 3 <= @route.size <= 5 and @route[0].organ == :mouth and @route[1].organ == :stomach
  // The harm: the mouth isn't neutral, or bile flows up into the mouth or the stomach.
  claim if @position == 0 { @conditions.ph == 7 and not @prepared.has_bile }
  claim if @position <= 1 { not @conditions.has_bile }
  // Nothing passes out early, and nothing is left behind.
  claim every chain in @chains {
    every place in chain.places {
      place != if @position < @route.size { Place.passed_out } else { Place.inside }
    }
  }
  // A link that's uncut now was there at the end of every round.
  claim every round in @past {
    round.chains.size == @chains.size and every index, chain in @chains {
      round.chains[index].links.size == chain.links.size
        and every at, link in chain.links { link is none or round.chains[index].links[at] == link }
    }
  }
  claim every method { same_letters((old self).chains, @chains) }
  claim every method { @swallowed() == (old self).swallowed() }
  claim every method { @sandwich == (old self).sandwich }
  claim every method { @route.size == (old self).route.size }
  // A round only spends the cards and moves of its own organ.
  claim every method {
    every at, station in @route { at == (old self).position or station == (old self).route[at] }
  }
  // Food only moves by `pass`, which says how far.
  claim every method except [pass] { @position == (old self).position }
  // Links are only cut by `play`, which says which.
  claim every method except [play] {
    every at, chain in @chains { chain.links == (old self).chains[at].links }
  }
  // Letters are only absorbed by `pass`, and an organ can't change its own conditions.
  claim every method except [pass] {
    @conditions == (old self).conditions
      and every at, chain in @chains { chain.places == (old self).chains[at].places }
  }

// No letter has appeared, vanished or changed its food, and none has come back inside.
pub spec fn same_letters(before: [Chain], after: [Chain]) -> Bool {
  before.size == after.size and every at, was in before {
    was.food == after[at].food
      and was.places.size == after[at].places.size
      and every letter, place in was.places {
        place == :inside or after[at].places[letter] == place
      }
  }
}

pub fn Game.new(team_size: TeamSize, sandwich: Sandwich) -> Game {
  claim rules.is_fresh(result, team_size, sandwich)

  Game { sandwich, route: body.route(team_size), chains: sandwich.chains() }
}

pub fn Game.is_over(self) -> Bool { @position == @route.size }

pub fn Game.station(self) -> read Station {
  require not @is_over()

  @route[@position]
}

pub fn Game.next_station(self) -> read Station? { @route.get(@position + 1) }

pub fn Game.swallowed(self) -> Int { @chains.sum(chain => chain.places.size) }

pub fn Game.count(self, place: Place) -> Int { @chains.sum(chain => chain.count(place)) }

// The counts of letters that the board shows always add up.
pub proof fn letter_counts_add_up(game: Game) {
  claim game.count(:inside) + game.count(:absorbed) + game.count(:passed_out) == game.swallowed()
}

// Spends a card on one chain. If it can't cut anything, it's still spent, and the result says why.
pub fn Game.play(edit self, card: Enzyme, target: Int) -> Obstacle? fails IllegalMove {
  require not @is_over()
  claim succeeds == rules.may_play(old self, card, target)
  claim if succeeds { rules.has_played(old self, self, card, target) }
  claim if fails { identical(self, old self) }

  // A card is only called wasted if it cut nothing.
  claim if succeeds {
    (result is none) == (@chains[target].links != (old @chains)[target].links)
  }

  // The harm: a link of another kind is cut, or one is cut at a pH that the enzyme can't stand.
  claim every index, was in old @chains {
    every at, link in was.links {
      if @chains[index].links[at] != link { link == card.link and card.tolerates(@conditions.ph) }
    }
  }

  if @station().moves == 0 { fail IllegalMove.out_of_moves }
  held_at = @station().cards.find(card) else fail IllegalMove.card_not_held
  if not 0 <= target < @chains.size { fail IllegalMove.no_such_chain }

  @route[@position].moves -= 1
  @route[@position].cards.remove(held_at)
  @plays.push(Play { position: @position, card, target })
  @chains[target].cut(card, @conditions)
}

fn with_ph(conditions: Conditions, ph: Int) -> Conditions {
  Conditions { ..conditions, ph: Ph.of(ph) else fail IllegalMove.ph_off_the_scale }
}

// Spends a move on the conditions that the next organ will have.
pub fn Game.prepare(edit self, preparation: Preparation) fails IllegalMove {
  require not @is_over()
  claim succeeds == rules.may_prepare(old self, preparation)
  claim if succeeds { rules.has_prepared(old self, self, preparation) }
  claim if fails { identical(self, old self) }

  next = @next_station() else fail IllegalMove.no_next_organ
  if @station().moves == 0 { fail IllegalMove.out_of_moves }
  @prepared = match preparation {
    :acid(dose) => with_ph(@prepared, @prepared.ph - dose)
    :base(dose) => with_ph(@prepared, @prepared.ph + dose)
    :bile if next.organ is :stomach => fail IllegalMove.bile_in_stomach
    :bile if @prepared.has_bile => fail IllegalMove.bile_already_sent
    :bile => Conditions { ..@prepared, has_bile: true }
  }

  @route[@position].moves -= 1
}

// Ends the round. The intestine absorbs what's free, and the rest moves along.
pub fn Game.pass(edit self) {
  require not @is_over()
  claim rules.has_passed(old self, self)

  // The harm: the mouth or the stomach absorbs something.
  claim if (old self).station().organ is :mouth | :stomach {
    every index, chain in @chains {
      every at, place in chain.places {
        if place == :absorbed { (old self).chains[index].places[at] == :absorbed }
      }
    }
  }

  if @station().organ.absorbs {
    for edit chain in @chains { chain.absorb_free_letters() }
  }

  @past.push(Round { conditions: @conditions, chains: @chains })
  @position += 1
  @conditions = @prepared
  if @position == @route.size {
    for edit chain in @chains { chain.pass_out() }
  }
}
