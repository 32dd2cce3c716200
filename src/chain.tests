fn chain(drawing: Str) -> Chain { parse("test", drawing) else panic("not a chain") }

// Returns the drawing after one card, or the name of the obstacle.
fn outcome(drawing: Str, card: Enzyme, ph: enzyme.Ph, has_bile: Bool = false) -> Text {
  var food = chain(drawing)
  obstacle = food.cut(card, Conditions { ph, has_bile }) else return food.drawing()
  expect food.drawing() == drawing
  obstacle.name
}

expect chain("P:P+P*P").drawing() == "P:P+P*P"
expect parse("test", each("", "X", "S-", "SS", "S~S", "S-P", "-S")) is none

test "an enzyme cuts all of its own links, and no others" {
  expect outcome("S=S-S=S-S=S", :amylase, 7) == "S=S S=S S=S"
  expect outcome("P:P+P*P+P", :pepsin, 2) == "P:P P*P P"
  expect outcome("P:P+P*P+P", :trypsin, 8) == "P:P+P P+P"
  expect outcome("F~F~F", :amylase, 7) == "no_such_link"
}

test "each enzyme works at just these acidities" {
  (card, drawing, expected) = each(
    (Enzyme.amylase, "S-S", "67"),
    (Enzyme.maltase, "S=S", "678"),
    (Enzyme.pepsin, "P+P", "123"),
    (Enzyme.trypsin, "P*P", "89"),
    (Enzyme.peptidase, "P:P", "78"),
    (Enzyme.lipase, "F~F", "789"),
  )
  var tolerated = ""
  for ph in 1..=9 {
    if outcome(drawing, card, ph, has_bile: true) != "wrong_acidity" { tolerated.add("{ph}") }
  }

  expect tolerated == expected
}

test "lipase needs bile" {
  expect outcome("F~F~F", :lipase, 8) == "no_bile"
  expect outcome("F~F~F", :lipase, 8, has_bile: true) == "F F F"
}

test "the finishing enzymes only cut pairs" {
  expect outcome("S=S-S=S", :maltase, 7) == "no_pairs"

  var ham = chain("P:P+P:P*P:P")
  _ = ham.cut(:pepsin, Conditions { ph: 2 })
  _ = ham.cut(:peptidase, Conditions { ph: 7 })
  expect ham.drawing() == "P P P:P*P:P"
}

test "free letters are absorbed, and the rest pass out" {
  var ham = chain("P+P:P+P")
  _ = ham.cut(:pepsin, Conditions { ph: 2 })
  ham.absorb_free_letters()
  expect ham.drawing() == ". P:P ."
  ham.pass_out()
  expect ham.places == [:absorbed, :passed_out, :passed_out, :absorbed]
}
