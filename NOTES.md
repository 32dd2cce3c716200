# Notes

## Open questions
- Should a card that can't work be refused, or wasted? SPEC.md only says that it doesn't cut. It's
  wasted, and the table is told why, since that's the lesson.
- How does the server know a teacher? SPEC.md has no accounts, so whoever opens a table is its
  teacher, and has no say over any other table.
- Should games outlive the server? A game takes minutes, so nothing is saved.

## Rules that always hold
1. An enzyme cuts only its own kind of link, and only at an acidity it tolerates.
2. Every letter swallowed is still inside, absorbed or passed out.
3. Food never moves back to an earlier organ, and never skips one.
4. Only a letter that has been cut free is absorbed, and only in the intestine.
5. Nobody else spends my cards or my moves, and only I or the teacher can end my turn.
6. A team that plays well can absorb all of any sandwich on the menu.
