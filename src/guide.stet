// The pages that are the same for everyone.
import ./enzyme { Enzyme }

pub const welcome: Str = "LUNCH GOES DOWN\nType `cards` to see the enzymes.\n"

// What a card does, as in "cuts ~ in fat at pH 7-9, with bile".
pub fn card_text(card: Enzyme) -> Text {
  need = match card.need {
    :nothing => ""
    :bile => ", with bile"
    :pair => ", pairs only"
  }

  "cuts {card.link.sign} in {card.link.food.name} at pH {card.lowest_ph}-{card.highest_ph}{need}"
}

pub fn cards() -> Text {
  Enzyme.all.map(card => "  {card.name.pad_end(10)} {card_text(card)}\n").join("")
}
