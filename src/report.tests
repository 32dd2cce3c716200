import ./menu { Sandwich }
import ./plans { follow }

fn report_after(team_size: body.TeamSize, sandwich: Sandwich, rounds: [Str]) -> Text {
  var game = Game.new(team_size, sandwich)
  for round in rounds { follow(edit game, round) }
  page(game)
}

test "the report shows what was absorbed, what passed out and where cuts were missed" {
  expect report_after(3, :cheese, [
    "amylase 1, acid 3, acid 1, pass",
    "pepsin 2, base 3, base 1, pass",
    "maltase 1, trypsin 2, peptidase 2, lipase 3, pass",
  ]) == """

    === After lunch ===
    15 letters swallowed: 0 inside, 8 absorbed, 7 passed out.
      starch   6 absorbed as sugars, 0 passed out
      protein  2 absorbed as amino acids, 4 passed out
      fat      0 absorbed as fatty acids and glycerol, 3 passed out

    The journey:
      mouth      pH 7, no bile    2 cuts, 0 absorbed
      stomach    pH 3, no bile    1 cut, 0 absorbed
      intestine  pH 7, no bile    4 cuts, 8 absorbed

    Passed out, with ^ under each missed cut:
      2 cheese   . . P:P*P:P
                      ^ ^ ^
        * trypsin in the intestine: it needs pH 8-9, not 7
        : peptidase in the intestine: it only cuts pairs, and the pieces are too long
      3 butter   F~F~F
                  ^ ^
        ~ lipase in the intestine: it needs bile to break up the fat

    Still hungry. The teacher can `start` another.

    """
}

test "a cut that could have been made is traced to each organ that had the card" {
  report =
    report_after(4, :cheese, ["acid 1, base 1, acid 1, pass", "pass", "amylase 2, pass", "pass"])
  expect report.contains("""
        - amylase in the mouth: the moves ran out
        - amylase in the duodenum: the cards were already spent
        - amylase in the jejunum: it was ready, but wasn't played
    """)
  expect report.contains("That went straight through!")
}

test "a perfect game has no missed cuts" {
  report = report_after(3, :cheese, [
    "amylase 1, acid 3, acid 1, pass",
    "pepsin 2, base 3, base 2, bile, pass",
    "maltase 1, trypsin 2, peptidase 2, lipase 3, pass",
  ])
  expect report.contains("Not a crumb wasted!") and not report.contains("^")
}
