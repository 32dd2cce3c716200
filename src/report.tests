import random
import ./menu { Sandwich }
import ./plans { follow }

fn report_after(team_size: body.TeamSize, sandwich: Sandwich, rounds: [Str]) -> Text {
  var game = Game.new(team_size, sandwich)
  for round in rounds { follow(edit game, round) }
  page(game)
}

test "the report shows what was absorbed, what passed out and where cuts were missed" {
  expect report_after(3, :cheese, [
    "amylase 1, acid 3, acid 1, pass",
    "pepsin 2, base 3, base 1, pass",
    "maltase 1, trypsin 2, peptidase 2, lipase 3, pass",
  ]) == """

    === After lunch ===
    15 letters swallowed: 0 inside, 8 absorbed, 7 passed out.
      starch   6 absorbed as sugars, 0 passed out
      protein  2 absorbed as amino acids, 4 passed out
      fat      0 absorbed as fatty acids and glycerol, 3 passed out

    The journey:
      mouth      pH 7, no bile    2 cuts, 0 absorbed
      stomach    pH 3, no bile    1 cut, 0 absorbed
      intestine  pH 7, no bile    4 cuts, 8 absorbed

    Passed out, with ^ under each missed cut:
      2 cheese   . . P:P*P:P
                      ^ ^ ^
        * trypsin in the intestine: it needs pH 8-9, not 7
        : peptidase in the intestine: it only cuts pairs, and the pieces are too long
      3 butter   F~F~F
                  ^ ^
        ~ lipase in the intestine: it needs bile to break up the fat

    Still hungry. The teacher can `start` another.

    """
}

test "a cut that could have been made is traced to each organ that had the card" {
  report =
    report_after(4, :cheese, ["acid 1, base 1, acid 1, pass", "pass", "amylase 2, pass", "pass"])
  expect report.contains("""
        - amylase in the mouth: the moves ran out
        - amylase in the duodenum: the cards were already spent
        - amylase in the jejunum: it was ready, but wasn't played
    """)
  expect report.contains("That went straight through!")
}

test "a pair and a longer piece of one chain each get their own reason" {
  report =
    report_after(3, :cheese, ["acid 3, acid 1, pass", "pepsin 2, base 3, base 1, pass", "pass"])
  expect report.contains("""
      2 cheese   P:P P:P*P:P
                  ^   ^ ^ ^
        * trypsin in the intestine: it needs pH 8-9, not 7
        : peptidase in the intestine: it was ready, but wasn't played
        : peptidase in the intestine: it only cuts pairs, and some pieces are too long
    """)
}

test "a card that was played before its pairs were ready isn't said to be unplayed" {
  report = report_after(3, :cheese, ["pass", "pass", "maltase 1, amylase 1, pass"])
  expect report.contains("""
      1 bread    S=S S=S S=S
                  ^   ^   ^
        = maltase in the intestine: it was played too early, and not tried again
    """)
}

test "a perfect game has no missed cuts" {
  report = report_after(3, :cheese, [
    "amylase 1, acid 3, acid 1, pass",
    "pepsin 2, base 3, base 2, bile, pass",
    "maltase 1, trypsin 2, peptidase 2, lipase 3, pass",
  ])
  expect report.contains("Not a crumb wasted!") and not report.contains("^")
}

fn last_line(report: Str) -> Text { report.lines().last() else panic("an empty report") }

test "a team that absorbs three quarters is well fed, and one that absorbs less is still hungry" {
  no_bile = report_after(3, :cheese, [
    "amylase 1, acid 3, acid 1, pass",
    "pepsin 2, base 3, base 2, pass",
    "maltase 1, trypsin 2, peptidase 2, lipase 3, pass",
  ])
  expect no_bile.contains("15 letters swallowed: 0 inside, 12 absorbed")
  expect last_line(no_bile).starts_with("Well fed, with a little left over.")

  no_trypsin = report_after(3, :cheese, [
    "amylase 1, acid 3, acid 1, pass",
    "pepsin 2, base 3, base 2, bile, pass",
    "maltase 1, peptidase 2, lipase 3, pass",
  ])
  expect no_trypsin.contains("15 letters swallowed: 0 inside, 11 absorbed")
  expect last_line(no_trypsin).starts_with("Still hungry.")

  no_peptidase_on_chicken = report_after(3, :club, [
    "amylase 1, amylase 2, acid 3, acid 1, pass",
    "pepsin 3, pepsin 4, base 3, base 2, bile, pass",
    "maltase 1, maltase 2, trypsin 3, trypsin 4, peptidase 4, lipase 5, lipase 6, pass",
  ])
  expect no_peptidase_on_chicken.contains("32 letters swallowed: 0 inside, 24 absorbed")
  expect last_line(no_peptidase_on_chicken).starts_with("Well fed, with a little left over.")
}

// Spends some or all of a round's moves, leaning the way that a good team would. Returns the steps
// that were allowed.
fn play_at_random(edit game: Game, edit rng: random.Rng) -> List<Text> {
  var taken = List<Text>()
  for _ in 0..rng.below(12) {
    dose = rng.between(1, 3)
    step = if rng.chance(0.4) and rng.choice(game.station().cards) is some(card) {
      suited = game.chains.find_where(chain => chain.links.has(card.link))
      "{card.name} {(if rng.chance(0.6) { suited else 0 } else { rng.below(game.chains.size) }) + 1}"
    } else if rng.chance(0.2) {
      "bile"
    } else {
      if rng.chance(0.9) == (game.position == 1) { "base {dose}" } else { "acid {dose}" }
    }

    follow(edit game, step) catch _ { continue }  // An illegal move costs nothing.
    taken.push(step)
  }

  taken
}

// The cards, as README.md gives them.
table ModelCard | sign: u8 | lowest: Int | highest: Int {
  amylase       | '-'      | 6           | 7
  maltase       | '='      | 6           | 8
  pepsin        | '+'      | 1           | 3
  trypsin       | '*'      | 8           | 9
  peptidase     | ':'      | 7           | 8
  lipase        | '~'      | 7           | 9
}

// `steps` are what the organ did, and `ending` is the game just before it passed, so the model
// doesn't rely on what the game keeps for the report.
data ModelRound { dealt: body.Station, steps: List<Text>, ending: Game }

// Why the sign in this column of a chain's drawing was left.
fn model_reason(round: ModelRound, index: Size, column: Size, card: ModelCard) -> Text {
  ending = round.ending
  ph = ending.conditions.ph
  if ph < card.lowest or ph > card.highest {
    return "it needs pH {card.lowest}-{card.highest}, not {ph}"
  }

  if card is :lipase and not ending.conditions.has_bile {
    return "it needs bile to break up the fat"
  }

  padded = " {ending.chains[index].drawing()} "
  if card is :maltase | :peptidase and padded[column - 1..column + 4] is not " S=S " | " P:P " {
    return "it only cuts pairs, and the pieces are too long"
  }

  if ending.station().cards.all(held => held.name != card.name) {
    return "the cards were already spent"
  }

  if ending.station().moves == 0 { return "the moves ran out" }
  if round.steps.has("{card.name} {index + 1}") {
    return "it was played too early, and not tried again"
  }

  "it was ready, but wasn't played"
}

// A mark under each sign of a chain's last drawing, and each reason that an organ had to leave one.
fn model_misses(drawing: Str, index: Size, rounds: [ModelRound]) -> Text {
  marks = drawing.bytes.map(byte => if "-=+*:~".has(byte) { "^" } else { " " }).join("")
  var rows = "             {marks.trim_end()}\n"
  for card in ModelCard.all {
    for round in rounds {
      if round.dealt.cards.all(held => held.name != card.name) { continue }
      var reasons = List<Text>()
      for column, byte in drawing.bytes {
        if byte == card.sign {
          reasons.push_unique(model_reason(round, index, column, card))
        }
      }

      for reason in reasons {
        why = if reasons.size > 1 { reason.replace("the pieces", "some pieces") } else { reason }
        rows.add("    {Char(card.sign)} {card.name} in the {round.dealt.organ.name}: {why}\n")
      }
    }

    expect rows.contains(card.name) == drawing.has(card.sign)
  }

  rows
}

test "in random games, each uncut link is marked and gets a true reason" {
  var rng = random.new(1), lines_seen = Set<Text>()
  for _ in 0..2000 {
    var game = Game.new(rng.between(3, 5), Sandwich.all[rng.below(3)]), rounds = List<ModelRound>()
    while not game.is_over() {
      dealt = copy game.station()
      steps = play_at_random(edit game, edit rng)
      rounds.push(ModelRound { dealt, steps, ending: game })
      game.pass()
    }

    var expected = ""
    for index, chain in game.chains {
      drawing = chain.drawing()
      if drawing.bytes.all(byte => byte is '.' | ' ') { continue }
      expected.add("  {index + 1} {chain.name}".pad_end(13) + "{drawing}\n")
      expected.add(model_misses(drawing, index, rounds))
    }

    report = page(game)
    shown = report.cut_text("Passed out, with ^ under each missed cut:\n").1 else ""
    expect shown.cut_text("\n\n").0 == expected.trim_end()
    for line in expected.lines() { lines_seen.add(line) }
  }

  for reason in [
    "needs pH", "bile", "the pieces", "some pieces", "spent", "ran out", "ready", "too early",
  ] {
    expect lines_seen.any(line => line.contains(reason))
  }
}
