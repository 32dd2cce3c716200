# Notes

## Open questions
- Should a card that can't work be refused, or wasted? SPEC.md only says that it doesn't cut. It's
  wasted, and the table is told why, since that's the lesson.
- How does the server know a teacher? SPEC.md has no accounts, so whoever opens a table is its
  teacher, and has no say over any other table.
- Should games outlive the server? A game takes minutes, so nothing is saved.
- Should a seat be safe while its student is cut off? Anyone with the table's code can join under
  that name and spend their cards, so rule 5 only protects a name. The alternative is a key for each
  student, or having the teacher seat them again.
- Should codes be harder to guess? Reconnecting gets around the limit of five tries, and a script on
  the server's own machine tries about 50,000 of the 2.5 million codes a second. The alternatives
  are a longer code to read out, or a limit for each address, which a whole class may share.
- Should the teacher be able to put someone out, or lock a table? Anyone with the code can take its
  sixty places, or fill the screens by coming and going. The only remedy is to open another table.
- Should there be a limit on what one machine can open? A script that opens and leaves 1,000 tables
  takes under a second, and closes every game whose players are all cut off just then. One that
  stays at its tables can fill the server. A limit would also bind a class behind one address.

## Rules that always hold
1. An enzyme cuts only its own kind of link, and only at an acidity it tolerates.
2. Every letter swallowed is still inside, absorbed or passed out.
3. Food never moves back to an earlier organ, and never skips one.
4. Only a letter that has been cut free is absorbed, and only in the intestine.
5. Nobody else spends my cards or my moves, and only I or the teacher can end my turn.
6. A team that plays well can absorb all of any sandwich on the menu.
7. A round only ends by `pass` or `hurry`.
8. A legal move is accepted and made as it was typed, and the whole table is told of it.
9. Only the teacher ever sees a table's key.
10. The report marks each uncut link, and gives it a reason that's true.
11. Clients that fall behind never get anyone else cut off.
12. A table is never too full for its teacher, or for a student who has a seat.
13. A connection that `resume` or `quit` has ended can do nothing more.

## Other rules
- Four students are the mouth, stomach, duodenum and jejunum. A fifth is the ileum. With three, one
  is the whole small intestine.
- An illegal move costs nothing: a card that isn't held, a chain that doesn't exist, a pH outside 1
  to 9, bile for the stomach or for an organ that has it, or any preparing by the last organ.
- A round has no timer, and doesn't end by itself when the moves run out.
- `start` alone serves the cheese sandwich.
- The report names organs, and not students.
- A missed cut gets a reason from each organ that was dealt its card, as things stood when that
  organ's round ended. If a card and a move were left, the report says whether such a card had been
  played on that chain too early. Links of one kind in one chain share a line if they share the
  reason.
- Case doesn't matter. A name is 1 to 16 letters (a-z) or digits, and is shown in lower case.
- A table holds 60 students, counting any who have a seat but are away. Those without a seat watch.
- A student who is cut off keeps their seat, and whoever next joins under that name has it. While
  the server still sees the old connection the name is taken, so the student joins under another
  and the teacher seats that.
- During a game, `seat` can change who plays each organ, but not how many there are.
- A teacher who is cut off comes back with `resume CODE KEY`, which ends their old connection.
- A table with nobody at it is kept, until it's the oldest of more than 1,000 such tables.
- Someone who isn't at a table is disconnected after five refused lines, or 15 quiet minutes.
- A line over 256 bytes is refused when it ends.
- A client is disconnected if 64 KB of news is waiting for it, or it accepts none for a minute.
