# Reviews

## 2027-01-07, at a03857a (after `undo`)

**No bug was found.**

### What was tried
All of it was on the built server, over real sockets.

- 901 random lessons of 6 to 60 students, against a newly written model: 607,430 lines, 12,409
  finished games and 16,342 accepted `undo`s, mixed with `seat`, `add`, `split`, `watch`, leaving,
  rejoining and `resume`. They agreed on what's refused, the boards, the reports and their reasons,
  `class`, `tally`, and who hears each reply.
- `undo` twice, after `pass` or `hurry`, after a dropped connection, and 300 times against `hurry`.
- Capitals, tabs, accents, telnet's control bytes, an HTTP request, lines of 255 to 258 bytes and of
  4 MB, a line split between CR and LF, a half-closed connection, a second `open`, and a 61st student.
- 5,000 `split`s sent at once to a full table, and 3,000 clients joining and quitting at once during
  a lesson. Nobody who read promptly was cut off. Slower readers were, as NOTES.md allows.

### Known gaps, for the owner to decide
README.md or NOTES.md names each of these, so none counts as a bug. Each was seen. The worst is first.

1. **Anyone with the code can take an absent player's seat.** ann typed `acid 2` and was cut off. A
   new client joined as `ann`, took back her move with her one `undo`, and passed.
2. **A code can be guessed, and the teacher can't put anyone out.** By reconnecting after every fifth
   try, one local client made 75,000 guesses a second. That would cover all 2.5 million codes in
   about half a minute. Whoever has a code can fill the sixty places, or bury the board under
   arrivals and departures.
3. **`split` erases the results without warning.** After a finished game, `tally` gave `Games: 1`.
   After `split 3`, which made the very same team, it gave `No team has finished a game yet.`
4. **A stranger can close a table whose whole class is cut off.** Opening and leaving 1,000 tables
   took 0.2 seconds. The teacher's `resume` then gave `No table has that code.`, and the game was lost.
5. **A mistaken `pass` can't be taken back,** though it can spoil a lunch as any other slip can. This
   is the open question in NOTES.md.

### What's called proved
Each of these slips was made in a scratch copy, and `stet prove` still passed. None is in the program.

- `Room.students` leaves out one name, so `split` doesn't seat her, and she isn't counted as a
  watcher toward the sixty. The claims share that helper with the code.
- `School.run` also sends every reply to the whole table.
- `School.run` replaces the table with an empty one after each command.
- `Game.count` swaps the absorbed letters with those passed out. The counts still add up.

## 2027-01-07, at db3b57f (a second look: time, lost networks and limits)

**One bug was found.**

### Bug: a player whose network drops is shut out of a full table for over 15 minutes
**Input.** s01 to s60 join, and the teacher types `split 3` and `start all`. s02's laptop leaves the
network without closing its connection. s01 types `pass`, so s02 is sent the board, and has the turn.
From a new connection, s02 types `join CODE s02`, and then `join CODE s02b`.

To do that on loopback, have s02's socket drop every packet. In Python, on Linux:

    drop_all = ctypes.create_string_buffer(struct.pack("HBBI", 6, 0, 0, 0))
    program = struct.pack("HL", 1, ctypes.addressof(drop_all))
    sock.setsockopt(socket.SOL_SOCKET, 26, program)  # 26 is SO_ATTACH_FILTER.

**The right answer.** s02 gets back into the game, in about a minute at most. NOTES.md says that:
- a client is disconnected if it accepts no news for a minute;
- while the old name is taken, "the student joins under another and the teacher seats that";
- a table is never too full for a student who has a seat (rule 12).

**What the program did.** Both ways back were refused, at each of six tries from 5 to 880 seconds.

    join CODE s02     ! Someone here has that name. Choose another.
    join CODE s02b    ! That table is full.

All that time, `class` showed `in the stomach (s02)`, with no `away`. `s02 has left.` came after 938
seconds, and s02 could then rejoin. Until then the team can only wait, or lose that round to `hurry`.

At a table of three, the lost client was also kept for 938 seconds, but there a second name works.

### What else was tried
All of it was on the built server, over real sockets and in real time, and nothing else was wrong.

- 18 quiet minutes, with some clients partway through a line. Strangers went at 15 minutes, and those
  at a table stayed. A live client that stopped reading went after 61 seconds. A lost one that was
  sent no news went after 192.
- `resume` over a lost connection, and 20 `resume`s at once, 50 times. One teacher was left each time.
- A server paused for 70 seconds, four signals during a game with a restart after each, a second copy
  on the port, IPv6, and bad options.
- 1,000 and 1,001 deserted tables, with a refused `join`, a return and an `undo` at the oldest.
- 1,200 more connections during a class of sixty, with only 256 files allowed. Nobody was put out.
- 10,000 club games at one table, with an `undo` in each round. Memory levelled off at 15 to 16 MB.
- A solver that knew only the cards, menu and hands that the server shows. It won all three
  sandwiches with teams of three, four and five.
- Numbers around 2^63 and 2^64, odd digits, backspaces, first lines that resemble HTTP, the names
  `teacher` and `all`, a line after `quit`, and a move sent a byte at a time amid news.

### More gaps, for the owner to decide
Each follows the rules as they're written, so none counts as a bug. Each was seen. The worst is first.

1. **`split` seats a lost connection.** ben's network dropped, and he came back as `ben2`, as NOTES.md
   advises. `split 3` made `ben` the stomach and `ben2` the intestine.
2. **A team that has gone home skews `tally`.** `start all` served a team whose players had all quit.
   `split` was then refused because of that team's food. Hurrying it through added its 12 missed cuts
   to `tally`.
3. **Two teams of three can't swap a student,** unless there's a spare one. `seat` refuses both a
   student from the other team and a team of two.
4. **Deserted tables can fill a small server.** With `STET_MEMORY=64M`, about 300 of them, each with
   40 finished games, made the next `open` panic. A game in play went on. At that rate, the 1,000
   that are kept need about 160 MB.
