# Notes

## Open questions
- The ticket "Don't lose a student, a result or a table" says in case 1 that `base 3` is accepted.
  But the mouth has only passed, so that would set the intestine for pH 10, and the scale ends at 9.
  It's still refused, and the tests play `base 2`. Was a longer scale meant?

## Rules that always hold
1. An enzyme cuts only its own kind of link, and only at an acidity it tolerates.
2. Every letter swallowed is still inside, absorbed or passed out.
3. Food never moves back to an earlier organ, and never skips one.
4. Only a letter that has been cut free is absorbed, and only in the intestine.
5. Nobody else spends my cards or my moves, and only I or the teacher can end my turn.
6. A team that plays well can absorb all of any sandwich on the menu.
7. A round only ends by `pass` or `hurry`.
8. A legal move is accepted and made as it was typed, and all who follow its team are told of it.
9. Only the teacher ever sees a table's key.
10. The report marks each uncut link, and gives it a reason that's true.
11. Clients that fall behind never get anyone else cut off.
12. A table is never too full for its teacher, or for a student who has a seat.
13. A connection that `resume` or `quit` has ended can do nothing more.
14. No student ever has two seats, and nothing done in one team changes another team's game.
15. The teacher is sent every move of the team that they follow, and none of any other.
16. The numbers in `class` and `tally` agree with the teams' own reports.
17. Apart from the used `undo`, a game plays on, and is reported and tallied, as if what was taken
    back had never been done.
18. Nobody can take back what another organ did.
19. A student whose network drops can get back to their seat, even at a full table, and nobody who
    is taking their news is put out for it.
20. `start all` never changes a team that has nobody here.
21. No team drops out of `tally` unless the teacher is first sent the tally that counts it.
22. A table is closed only when nobody is at it, and only by later ones of its own group: those that
    hold a game, or those that hold none.

## Other rules
- A card that can't work is wasted, not refused, and its team is told why.
- Whoever opens a table is its teacher, and has no say over any other table.
- Nothing is saved, so games end with the server.
- A code is five letters. Nothing limits the guesses, connections or tables of one machine, and the
  teacher can't put someone out or lock a table.
- Four students are the mouth, stomach, duodenum and jejunum. A fifth is the ileum. With three, one
  is the whole small intestine.
- An illegal move costs nothing: a card that isn't held, a chain that doesn't exist, a pH outside 1
  to 9, bile for the stomach or for an organ that has it, or any preparing by the last organ.
- `undo` takes back the last `play`, `acid`, `base` or `bile` of the organ that has the food. Once
  `pass` or `hurry` has ended a round, nothing in it can be taken back.
- Each organ has one `undo` in a game. `seat` hands it over with the organ, used or not, and the new
  player may take back the old one's move.
- A round has no timer, and doesn't end by itself when the moves run out.
- `start` alone serves the cheese sandwich.
- The report names organs, and not students.
- A missed cut gets a reason from each organ that was dealt its card, as things stood when that
  organ's round ended. If a card and a move were left, the report says whether such a card had been
  played on that chain too early. Links of one kind in one chain share a line if they share the
  reason.
- Case doesn't matter. A name is 1 to 16 letters (a-z) or digits, and is shown in lower case.
- A table holds 60 students, counting any who have a seat in any team but are away. Those without a
  seat watch.
- A student is known by name alone. One who is cut off keeps their seat, and whoever next joins
  under that name has it. While the server still sees the old connection the name is taken, so the
  student waits for that to end, or joins under another and the teacher seats that.
- During a game, `seat` can change who plays each organ, but not how many there are.
- Teams are numbered from 1. A table's first `seat` or `add` makes team 1. Both refuse a student who
  has a seat in another team, here or away.
- `split N` divides the students who are here by N, rounding up, and makes that many teams, or fewer
  if needed to give each three. Sizes differ by one at most, larger teams first. Seats are filled in
  order of name, a character at a time with digits first, so s10 comes before s2.
- `split` forgets all games, for `tally` too, and students who are away lose their seats. It's
  refused with fewer than three students here, or while any team has food inside. Only the teacher
  gets `Before the split:`, ahead of the new `who`, and not if it's refused.
- A seated student follows their own team. Everyone else follows team 1 on opening or joining, and
  after `split`. The teacher follows a team that they `add`, and `resume` keeps their choice. A
  student who loses a seat by `seat` goes on following that team, until they leave or `watch`.
- `watch N` answers as `look` does, or as `team` does if that team has had no lunch. A seated
  student may `watch` their own team, and no other.
- A team's news, which includes the reply to `seat` or `add`, goes only to its followers. Arrivals,
  departures and the `who` after `split` go to the whole table.
- The teacher gets one line when a team that they aren't following finishes. It isn't kept for a
  teacher who is away.
- `start all` is refused if there's no team to serve. `Served teams:` comes after any board that the
  teacher is sent, and `Skipped, with nobody here:` after that, if a team with no food was skipped.
- A team is here if one of its seated students is. Its watchers don't count. Plain `start` serves
  the team that the teacher follows, whoever is here.
- `class` is refused with no team, and `tally` with no finished game. Only the teacher may use them.
- `tally` adds up each team's latest finished game, even if the team has begun another or has new
  players. The most missed enzyme is first, and ties are in the order of `cards`.
- A teacher who is cut off comes back with `resume CODE KEY`, which ends their old connection.
- A deserted table whose games `split` has forgotten holds no game. One that someone comes back to
  waits afresh when it's next deserted.
- Someone who isn't at a table is disconnected after five refused lines, or 15 quiet minutes.
- A line over 256 bytes is refused when it ends.
- A client is disconnected if 64 KB of news is waiting for it, beyond what the network has accepted.
- News counts as taken once the client's computer has acknowledged it, whether or not it was read.
