// The sandwiches, from the easiest to the hardest.
import ./chain { Chain }

pub type Sandwich = cheese | tuna | club

fn Sandwich.recipe(self) -> List<(Str, Str)> {
  match self {
    :cheese => [("bread", "S=S-S=S-S=S"), ("cheese", "P:P+P:P*P:P"), ("butter", "F~F~F")]
    :tuna => [
      ("bread", "S=S-S=S-S=S"),
      ("corn", "S-S=S-S"),
      ("tuna", "P+P:P*P:P+P"),
      ("egg", "P:P*P:P"),
      ("mayo", "F~F~F"),
    ]
    :club => [
      ("toast", "S=S-S=S-S=S-S=S"),
      ("crisps", "S-S=S-S=S"),
      ("chicken", "P:P+P:P*P:P+P:P"),
      ("bacon", "P*P:P+P:P"),
      ("avocado", "F~F~F"),
      ("mayo", "F~F~F"),
    ]
  }
}

pub fn Sandwich.chains(self) -> List<Chain> {
  claim every chain in result {
    every place in chain.places { place == :inside }
  }

  @recipe().map(((name, drawing)) => chain.parse(name, drawing) else panic("a bad recipe"))
}

test "every sandwich has starch, protein and fat" {
  chains = each(Sandwich.all).chains()
  expect Set.of(chains.map(each => each.food)).size == 3
}

test "each chain has a name of its own, which a player can type and which isn't a number" {
  chains = each(Sandwich.all).chains()
  expect Set.of(chains.map(each => each.name)).size == chains.size
  expect chains.all(each => each.name != "" and each.name.bytes.all(byte => byte is 'a'..='z'))
}
