# Reviews

## 2027-01-07, at a03857a (after `undo`)

**No bug was found.**

### What was tried
All of it was on the built server, over real sockets.

- 901 random lessons of 6 to 60 students, against a newly written model: 607,430 lines, 12,409
  finished games and 16,342 accepted `undo`s, mixed with `seat`, `add`, `split`, `watch`, leaving,
  rejoining and `resume`. They agreed on what's refused, the boards, the reports and their reasons,
  `class`, `tally`, and who hears each reply.
- `undo` twice, after `pass` or `hurry`, after a dropped connection, and 300 times against `hurry`.
- Capitals, tabs, accents, telnet's control bytes, an HTTP request, lines of 255 to 258 bytes and of
  4 MB, a line split between CR and LF, a half-closed connection, a second `open`, and a 61st student.
- 5,000 `split`s sent at once to a full table, and 3,000 clients joining and quitting at once during
  a lesson. Nobody who read promptly was cut off. Slower readers were, as NOTES.md allows.

### Known gaps, for the owner to decide
README.md or NOTES.md names each of these, so none counts as a bug. Each was seen. The worst is first.

1. **Anyone with the code can take an absent player's seat.** ann typed `acid 2` and was cut off. A
   new client joined as `ann`, took back her move with her one `undo`, and passed.
2. **A code can be guessed, and the teacher can't put anyone out.** By reconnecting after every fifth
   try, one local client made 75,000 guesses a second. That would cover all 2.5 million codes in
   about half a minute. Whoever has a code can fill the sixty places, or bury the board under
   arrivals and departures.
3. **`split` erases the results without warning.** After a finished game, `tally` gave `Games: 1`.
   After `split 3`, which made the very same team, it gave `No team has finished a game yet.`
4. **A stranger can close a table whose whole class is cut off.** Opening and leaving 1,000 tables
   took 0.2 seconds. The teacher's `resume` then gave `No table has that code.`, and the game was lost.
5. **A mistaken `pass` can't be taken back,** though it can spoil a lunch as any other slip can. This
   is the open question in NOTES.md.

### What's called proved
Each of these slips was made in a scratch copy, and `stet prove` still passed. None is in the program.

- `Room.students` leaves out one name, so `split` doesn't seat her, and she isn't counted as a
  watcher toward the sixty. The claims share that helper with the code.
- `School.run` also sends every reply to the whole table.
- `School.run` replaces the table with an empty one after each command.
- `Game.count` swaps the absorbed letters with those passed out. The counts still add up.
