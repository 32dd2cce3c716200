import random
import ./plans { follow }

fn Game.drawings(self) -> List<Text> { @chains.map(chain => chain.drawing()) }

test "an organ prepares the next one's conditions, which then carry on down" {
  var game = Game.new(5, :cheese)
  follow(edit game, "acid 3, acid 2")
  expect game.conditions == Conditions { ph: 7 }
  follow(edit game, "pass, base 3, bile")
  expect game.conditions == Conditions { ph: 2 }
  follow(edit game, "pass, pass")
  expect game.conditions == Conditions { ph: 5, has_bile: true }
}

test "a card that can't work is still spent" {
  var game = Game.new(3, :cheese)
  game.pass()
  expect game.play(:pepsin, 1) == :wrong_acidity
  expect game.station().cards == [:pepsin] and game.station().moves == 4
}

test "illegal moves are refused" {
  var game = Game.new(3, :cheese)
  expect game.play(:pepsin, 1) fails :card_not_held
  expect game.play(:amylase, each(-1, 3)) fails :no_such_chain
  expect game.prepare(:bile) fails :bile_in_stomach
  expect game.prepare(:base(3)) fails :ph_off_the_scale
  follow(edit game, "acid 3, acid 3")
  expect game.prepare(:acid(1)) fails :ph_off_the_scale
  follow(edit game, "base 1, base 1")
  expect game.prepare(:base(1)) fails :out_of_moves
  expect game.play(:amylase, 0) fails :out_of_moves
  follow(edit game, "pass, bile")
  expect game.prepare(:bile) fails :bile_already_sent
  game.pass()
  expect game.prepare(:acid(1)) fails :no_next_organ
}

test "letters that are freed in the stomach wait for the intestine" {
  var game = Game.new(4, :tuna)
  follow(edit game, "acid 3, acid 1, pass, pepsin 3, pass")
  expect game.drawings()[2] == "P P:P*P:P P"
  game.pass()
  expect game.drawings()[2] == ". P:P*P:P ."
  game.pass()
  expect (game.count(:inside), game.count(:absorbed), game.count(:passed_out)) == (0, 2, 21)
}

// The rounds for teams of three, four and five.
fn winning_plans(sandwich: Sandwich) -> List<List<Str>> {
  match sandwich {
    :cheese => [
      [
        "amylase 1, acid 3, acid 1",
        "pepsin 2, base 3, base 2, bile",
        "maltase 1, trypsin 2, peptidase 2, lipase 3",
      ],
      [
        "amylase 1, acid 3, acid 1",
        "pepsin 2, base 3, base 2, bile",
        "trypsin 2, lipase 3",
        "maltase 1, peptidase 2",
      ],
      [
        "amylase 1, acid 3, acid 1",
        "pepsin 2, base 3, base 2, bile",
        "trypsin 2, lipase 3",
        "maltase 1",
        "peptidase 2",
      ],
    ]
    :tuna => [
      [
        "amylase 1, amylase 2, acid 3, acid 1",
        "pepsin 3, base 3, base 2, bile",
        "maltase 1, maltase 2, trypsin 3, trypsin 4, peptidase 3, peptidase 4, lipase 5",
      ],
      [
        "amylase 1, acid 3, acid 1",
        "pepsin 3, base 3, base 2, bile",
        "trypsin 3, trypsin 4, lipase 5, acid 1",
        "amylase 2, maltase 1, maltase 2, peptidase 3, peptidase 4",
      ],
      [
        "amylase 1, acid 3, acid 1",
        "pepsin 3, base 3, base 2, bile",
        "trypsin 3, trypsin 4, lipase 5, acid 1",
        "amylase 2, maltase 1, maltase 2",
        "peptidase 3, peptidase 4",
      ],
    ]
    :club => [
      [
        "amylase 1, amylase 2, acid 3, acid 1",
        "pepsin 3, pepsin 4, base 3, base 2, bile",
        "maltase 1, maltase 2, trypsin 3, trypsin 4, peptidase 3, peptidase 4, lipase 5, lipase 6",
      ],
      [
        "amylase 1, acid 3, acid 1",
        "pepsin 3, pepsin 4, base 3, base 2, bile",
        "trypsin 3, trypsin 4, lipase 5, lipase 6, acid 1",
        "amylase 2, maltase 1, maltase 2, peptidase 3, peptidase 4",
      ],
      [
        "amylase 1, acid 3, acid 1",
        "pepsin 3, pepsin 4, base 3, base 2",
        "trypsin 3, trypsin 4, acid 1, bile",
        "amylase 2, maltase 1, lipase 5, lipase 6",
        "maltase 2, peptidase 3, peptidase 4",
      ],
    ]
  }
}

test "a team of any size can absorb all of any sandwich" {
  team_size = each(3, 4, 5)
  sandwich = each(Sandwich.all)
  var game = Game.new(team_size, sandwich)
  for round in winning_plans(sandwich)[team_size - 3] { follow(edit game, "{round}, pass") }
  expect game.is_over()
  expect game.count(:absorbed) == game.swallowed()
}

// A model that works on the drawings alone, from the rules as the players are told them.
fn model_cut(drawing: Str, card: Str, ph: Int, has_bile: Bool) -> Text {
  match card {
    "amylase" if ph is 6..=7 => drawing.replace("-", " ")
    "pepsin" if ph is 1..=3 => drawing.replace("+", " ")
    "trypsin" if ph is 8..=9 => drawing.replace("*", " ")
    "lipase" if ph is 7..=9 and has_bile => drawing.replace("~", " ")
    "maltase" if ph is 6..=8 => replace_pieces(drawing, ["S=S"], "S S")
    "peptidase" if ph is 7..=8 => replace_pieces(drawing, ["P:P"], "P P")
    else => drawing
  }
}

fn replace_pieces(drawing: Str, pieces: [Str], replacement: Str) -> Text {
  drawing.split(' ').map(piece => if pieces.has(piece) { replacement } else { piece }).join(" ")
}

test "random games agree with the model" {
  var rng = random.new(1), cards_that_cut = Set<Enzyme>()
  for _ in 0..1000 {
    var game = Game.new(rng.between(3, 5), Sandwich.all[rng.below(3)])
    var model = game.drawings(), ph = 7, has_bile = false
    for round in 0..game.route.size {
      var next_ph = ph, next_has_bile = has_bile
      for _ in 0..game.station().moves {
        is_last = round == game.route.size - 1
        dose = rng.between(1, 3)

        // Leaning the way that a good team would gives every enzyme its chance.
        shift = if rng.chance(0.9) == (round == 0) { -dose } else { dose }
        if not is_last and rng.chance(0.6) and 1 <= next_ph + shift <= 9 {
          game.prepare(if shift < 0 { :acid(dose) } else { :base(dose) })
          next_ph += shift
        } else if not is_last and round > 0 and not next_has_bile and rng.chance(0.3) {
          game.prepare(:bile)
          next_has_bile = true
        } else if rng.choice(game.station().cards) is some(card) {
          target = rng.below(model.size)
          if game.play(card, target) is none { cards_that_cut.add(card) }
          model[target] = model_cut(model[target], card.name, ph, has_bile)
        }

        expect game.drawings() == model
      }

      game.pass()
      ph = next_ph
      has_bile = next_has_bile
      if round >= 2 {
        model = model.map(row => replace_pieces(row, ["S", "P", "F"], "."))
      }

      expect game.drawings() == model
    }

    all = model.join("")
    expect game.count(:absorbed) == all.count(".")
    expect game.count(:passed_out) == all.count("S") + all.count("P") + all.count("F")
  }

  expect cards_that_cut.size == 6
}
