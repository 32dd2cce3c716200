// One chain of letters, and the three things that can happen to it: its links are cut, its free
// letters are absorbed, and the rest passes out.
import ./enzyme { Conditions, Enzyme, Food, Link }

pub type Place = inside | absorbed | passed_out

// Letters keep their positions for good, so a cut can't lose one. `links[i]` joins letter i to
// letter i + 1, and is none once it has been cut.
pub type Chain {
  pub readonly name: Text,
  pub readonly food: Food,
  pub readonly links: List<Link?>,
  pub readonly places: List<Place>,
}
  claim @places.size == @links.size + 1
  // Letters that are joined stay together, and are too large to absorb.
  claim every at, link in @links {
    if link is not none { @places[at] == @places[at + 1] and @places[at] != :absorbed }
  }

// Reads a chain as it's drawn, such as "S=S-S=S". Returns none if that isn't a chain of one food.
pub fn parse(name: Str, drawing: Str) -> Chain? {
  claim if result is some(chain) {
    every place in chain.places { place == :inside }
  }

  food = try Food.all.first_where(each => drawing.starts_with(each.letter))
  var links = List<Link?>(), rest = try drawing.strip_prefix(food.letter)
  while not rest.is_empty() {
    link = try Link.all.first_where(each => each.food == food and rest.starts_with(each.sign))
    rest = try rest.strip_prefix("{link.sign}{food.letter}")
    links.push(link)
  }

  Chain { name, food, places: List.filled(links.size + 1, Place.inside), links }
}

// Draws a cut link as a gap, and an absorbed letter as a dot.
pub fn Chain.drawing(self) -> Text {
  var drawing = ""
  for at, place in @places {
    drawing.add(if place is :absorbed { "." } else { @food.letter })
    if at < @links.size { drawing.add(@links[at]?.sign else " ") }
  }

  drawing
}

pub fn Chain.count(self, place: Place) -> Int { @places.count(each => each == place) }

// False past either end of the chain.
fn is_joined(links: [Link?], at: Int) -> Bool { 0 <= at < links.size and links[at] is not none }

fn is_within_reach(links: [Link?], at: Size, card: Enzyme) -> Bool {
  is_pair = not is_joined(links, at - 1) and not is_joined(links, at + 1)
  links[at] == card.link and (is_pair or card.need is not :pair)
}

// Why an enzyme would cut nothing.
pub type Obstacle = no_such_link | wrong_acidity | no_bile | no_pairs

// Why an enzyme wouldn't cut this one link, whatever it does to the others.
pub fn Chain.obstacle_at(self, at: Size, card: Enzyme, conditions: Conditions) -> Obstacle? {
  if @links[at] != card.link { return :no_such_link }
  if not card.tolerates(conditions.ph) { return :wrong_acidity }
  if card.need is :bile and not conditions.has_bile { return :no_bile }
  if is_within_reach(@links, at, card) { none } else { :no_pairs }
}

// Why an enzyme would cut no link at all. The links of its kind then all have the same obstacle.
fn Chain.obstacle(self, card: Enzyme, conditions: Conditions) -> Obstacle? {
  var obstacle = Obstacle.no_such_link
  for at, link in @links {
    if link == card.link {
      obstacle = @obstacle_at(at, card, conditions) else return none
    }
  }

  obstacle
}

// The rule for one link, written apart from the code that follows it.
pub spec fn should_cut(links: [Link?], at: Int, card: Enzyme, conditions: Conditions) -> Bool {
  0 <= at < links.size
    and links[at] == card.link
    and card.lowest_ph <= conditions.ph <= card.highest_ph
    and match card.need {
      :nothing => true
      :bile => conditions.has_bile
      :pair =>
        (at == 0 or links[at - 1] is none) and (at == links.size - 1 or links[at + 1] is none)
    }
}

// Cuts every link that the enzyme can, and returns the obstacle if there isn't any.
pub fn Chain.cut(edit self, card: Enzyme, conditions: Conditions) -> Obstacle? {
  claim @places == old @places and @food == old @food and @name == old @name
  claim (result is none) == (@links != old @links)
  claim every at, link in old @links {
    @links[at] == if should_cut(old @links, at, card, conditions) { none } else { link }
  }

  if @obstacle(card, conditions) is some(obstacle) { return obstacle }
  @links = List.filled_by(@links.size, at => {
    if is_within_reach(@links, at, card) { none } else { @links[at] }
  })

  none
}

pub spec fn is_free(links: [Link?], letter: Int) -> Bool {
  (links.get(letter - 1) else none) is none and (links.get(letter) else none) is none
}

pub fn Chain.absorb_free_letters(edit self) {
  claim @links == old @links and @food == old @food and @name == old @name
  claim every at, place in old @places {
    @places[at] == if place == :inside and is_free(@links, at) { :absorbed } else { place }
  }

  @places = List.filled_by(@places.size, at => {
    is_alone = not is_joined(@links, at - 1) and not is_joined(@links, at)
    if @places[at] is :inside and is_alone { Place.absorbed } else { @places[at] }
  })
}

pub fn Chain.pass_out(edit self) {
  claim @links == old @links and @food == old @food and @name == old @name
  claim every at, place in old @places {
    @places[at] == if place == :inside { :passed_out } else { place }
  }

  @places = @places.map(place => if place is :inside { Place.passed_out } else { place })
}
