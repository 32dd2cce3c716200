# Notes

## Rules that always hold

### The food
1. An enzyme cuts only its own kind of link, and only at an acidity it tolerates.
2. Every letter swallowed is still inside, absorbed or passed out.
3. Food never moves back to an earlier organ, and never skips one. A round only ends by `pass` or
   `hurry`, so it has no timer, and doesn't end when its moves run out.
4. Only a letter that has been cut free is absorbed, and only in the intestine.
5. A team that plays well can absorb all of any sandwich on the menu.
6. The report marks each uncut link, and gives it a reason that's true.

### Turns
7. Nobody else spends a player's cards or moves, and nobody takes back what another organ did. Only
   the player or the teacher can end the turn.
8. A legal move is accepted and made as it was typed. All who follow its team are told of it, the
   teacher included, and nobody else is.
9. Apart from the used `undo`, a game plays on, and is reported and tallied, as if what was taken
   back had never been done.

### Teams
10. No student ever has two seats, and nothing done in one team changes another team's game.
11. `start all` never changes a team that has nobody here.
12. The numbers in `class` and `tally` agree with the teams' own reports.
13. No team drops out of `tally` unless the teacher is first sent the tally that counts it.

### Tables and connections
14. Only the teacher ever sees a table's key.
15. A table is never too full for its teacher, or for a student who has a seat. So a student whose
    network drops can always get back to their seat.
16. Clients that fall behind or lose their network never get anyone else cut off, and nobody who is
    taking their news is put out as lost.
17. A connection that `resume` or `quit` has ended can do nothing more.
18. A table is closed only when nobody is at it, and only by later ones of its own group: those that
    hold a game, or those that hold none.

## Other rules

### A game
- Four students are the mouth, stomach, duodenum and jejunum. A fifth is the ileum. With three, one
  is the whole small intestine.
- With no sandwich named, `start` and `start all` serve the cheese.
- A card that can't work is wasted, not refused, and its team is told why.
- An illegal move costs nothing: a card that isn't held, a chain that doesn't exist, a pH outside 1
  to 9, bile for the stomach or for an organ that has it, or any preparing by the last organ.
- During a game, `seat` can change who plays each organ, but not how many there are. The new player
  may take back the old one's move.
- The report names organs, and not students. A missed cut gets a reason from each organ that was
  dealt its card, as things stood when that organ's round ended. If a card and a move were left, the
  report says whether such a card had been played on that chain too early. Links of one kind in one
  chain share a line if they share the reason.

### Teams
- Teams are numbered from 1. A table's first `seat` or `add` makes team 1. Both refuse a student who
  has a seat in another team, here or away.
- `split N` orders names a character at a time with digits first, so s10 comes before s2. Students
  who are away lose their seats. It's refused with fewer than three students here.
- `Before the split:` comes ahead of the new `who`, and isn't sent if `split` is refused.
- The teacher follows a team that they `add`, and team 1 after `split`. `resume` keeps their choice,
  but a watcher who joins again is back at team 1. A student who loses a seat by `seat` goes on
  following that team, until they leave or `watch`.
- `watch N` answers as `look` does, or as `team` does if that team has had no lunch. A seated
  student may `watch` their own team, and no other.
- Arrivals, departures and the `who` after `split` go to the whole table.
- The line for a finished team isn't kept for a teacher who is away.
- `start all` is refused if there's no team to serve. `Served teams:` comes after any board that the
  teacher is sent, and `Skipped, with nobody here:` after that, if a team with no food was skipped.
- A team's watchers don't count as its being here. Plain `start` serves the team that the teacher
  follows, whoever is here.
- `class` is refused with no team, and `tally` with no finished game.
- A finished game counts for `tally` even if its team has begun another or has new players. The most
  missed enzyme is first, and ties are in the order of `cards`.

### Tables and connections
- Whoever opens a table is its teacher, and has no say over any other table.
- A code is five letters. Nothing limits the guesses, connections or tables of one machine, and the
  teacher can't put someone out or lock a table.
- Case doesn't matter. A name is 1 to 16 letters (a-z) or digits, and is shown in lower case.
- A student whose name is still taken by a lost connection can join under another, for the teacher
  to seat.
- A deserted table whose games `split` has forgotten holds no game. One that someone comes back to
  waits afresh when it's next deserted.
- Someone who isn't at a table is disconnected after five refused lines, or 15 quiet minutes.
- A line over 256 bytes is refused when it ends.
- A client is disconnected if 64 KB of news is waiting for it, beyond what the network has accepted.
- News counts as taken once the client's computer has acknowledged it, whether or not it was read.
