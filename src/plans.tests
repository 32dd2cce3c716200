// Lets tests play a game from a written plan.
import ./enzyme { Enzyme }
import ./game { Game }

// Takes the steps of a plan such as "amylase 1, acid 3, pass".
pub fn follow(edit game: Game, plan: Str) {
  for step in plan.split(',') {
    match step.words().list() {
      ["pass"] => game.pass()
      ["bile"] => game.prepare(:bile)
      [word, digits] => {
        number = digits.to_int() else panic("not a number")
        match word {
          "acid" => game.prepare(:acid(number))
          "base" => game.prepare(:base(number))
          else => _ = game.play(Enzyme.from_name(word) else panic("not a card"), number - 1)
        }
      }
      else => panic("not a step")
    }
  }
}
