// What a table is shown once the food has left: what was absorbed, what passed through, and where
// each cut was missed.
import ./board
import ./body
import ./chain { Chain }
import ./enzyme { Enzyme, Food }
import ./game { Game }
import ./guide
import ./misses
import ./turn

table nutrient(food: Food) -> Str {
  :starch  => "sugars"
  :protein => "amino acids"
  :fat     => "fatty acids and glycerol"
}

pub fn page(game: Game) -> Text {
  require game.is_over()

  "\n=== After lunch ===\n{board.letter_counts(game)}{foods(game)}{journey(game)}{leftovers(game)}"
    + "\n{verdict(game.count(:absorbed), game.swallowed())} The teacher can `start` another.\n"
}

fn verdict(absorbed: Int, swallowed: Int) -> Str {
  if absorbed == swallowed { return "Not a crumb wasted!" }
  if absorbed * 4 >= swallowed * 3 { return "Well fed, with a little left over." }
  if absorbed > 0 { "Still hungry." } else { "That went straight through!" }
}

fn foods(game: Game) -> Text {
  var rows = ""
  for food in Food.all {
    chains = game.chains.filter(chain => chain.food == food)
    absorbed = chains.sum(chain => chain.count(:absorbed))
    passed = chains.sum(chain => chain.count(:passed_out))
    rows.add(
      "  {food.name.pad_end(8)} {absorbed} absorbed as {nutrient(food)}, {passed} passed out\n"
    )
  }

  rows
}

fn journey(game: Game) -> Text {
  var rows = "\nThe journey:\n", cuts_before = 0, absorbed_before = 0
  for position, round in game.past {
    cuts = round.chains.sum(chain => chain.links.count(link => link is none))
    absorbed = round.chains.sum(chain => chain.count(:absorbed))
    rows.add("  {game.route[position].organ.name.pad_end(10)} ")
    rows.add("{board.conditions_text(round.conditions).pad_end(16)} ")
    rows.add(
      "{(cuts - cuts_before).with_noun("cut", "cuts")}, {absorbed - absorbed_before} absorbed\n"
    )
    cuts_before = cuts
    absorbed_before = absorbed
  }

  rows
}

fn leftovers(game: Game) -> Text {
  var rows = ""
  for index, chain in game.chains {
    if chain.count(:passed_out) == 0 { continue }
    rows.add(guide.chain_row(index, chain) + pointers(chain))
    for card in Enzyme.all {
      if chain.links.has(card.link) { rows.add(missed_chances(game, index, card)) }
    }
  }

  if rows.is_empty() { rows } else { "\nPassed out, with ^ under each missed cut:\n{rows}" }
}

fn pointers(chain: Chain) -> Text {
  marks = chain.links.map(link => if link is none { "  " } else { " ^" }).join("")
  "{" ".repeat(guide.chain_indent)}{marks.trim_end()}\n"
}

// For each organ that was dealt the card, a line for each thing that stood in its way.
fn missed_chances(game: Game, index: Size, card: Enzyme) -> Text {
  var rows = ""
  for position, dealt in body.route(game.route.size) {
    if not dealt.cards.has(card) { continue }
    reasons = misses.reasons(game, position, index, card)
    for reason in reasons {
      why: Text = match reason {
        :blocked(:no_pairs) if reasons.size > 1 =>
          "it only cuts pairs, and some pieces are too long"
        :blocked(obstacle) => turn.obstacle_text(obstacle, card, game.past[position].conditions)
        :cards_spent => "the cards were already spent"
        :out_of_moves => "the moves ran out"
        :played_early => "it was played too early, and not tried again"
        :not_played => "it was ready, but wasn't played"
      }

      rows.add("    {card.link.sign} {card.name} in the {dealt.organ.name}: {why}\n")
    }
  }

  rows
}
