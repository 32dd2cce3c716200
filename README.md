# Lunch Goes Down

Lunch Goes Down is a cooperative classroom game that teaches digestion. Three to five students play
the mouth, the stomach and stretches of intestine. They have one round each to cut a sandwich into
letters small enough to absorb, and to get the next organ ready. At the end the server shows what was
absorbed, what passed through, and where each cut was missed and why.

## Running a lesson

Build the server, and start it:

    stet build
    tmp/main --listen 127.0.0.1:4000

To let a classroom in, listen on `0.0.0.0:4000`. Nothing is encrypted or saved, and anyone with a
table's code can join it, so keep the server on the school's network.

1. Everyone connects with a line-by-line client, such as `nc HOST 4000` or `telnet HOST 4000`. Typing
   `help` lists the commands.
2. The teacher types `open`, reads out the table's code, and keeps its key private.
3. Each student types `join CODE NAME`.
4. The teacher seats one team with `seat NAME NAME NAME`, or a whole class with `split 3`.
5. The teacher serves a cheese, tuna or club sandwich with `start cheese`, or serves every team with
   `start all cheese`.
6. The students take their turns from the mouth down, and the team then reads its report.

## An example

A line such as `ann> pass` means that ann types `pass`. The lines under it are the server's whole
answer. Where a command has nothing under it, its answer is left out. Your code and key will differ.

The teacher opens a table, and three students join it.

    teacher> open
    Table bcdfg is open. Students type: join bcdfg NAME
    Keep this private, in case you're cut off:
      resume bcdfg 0123456789abcdef0123456789abcdef
    The teacher is here.
    When your students are here, type `seat NAME NAME NAME`, and then `start`.
    ann> join bcdfg ann
    ann is here.
    While you wait for lunch, type `cards` to meet the enzymes.
    ben> join bcdfg ben
    cat> join bcdfg cat

The teacher seats them as the mouth, the stomach and the intestine, and serves lunch.

    teacher> seat ann ben cat
    teacher> start cheese
    Lunch is a cheese sandwich.
    S is starch, P is protein and F is fat. The signs between them are links.
    Cut every link: the intestine only absorbs single letters (shown as dots).
    Some cards only cut pairs, such as S=S or P:P, so others have to go first.
    You can't change your own organ's pH, so spend moves on the next one's.

    === Round 1: [MOUTH] > stomach > intestine ===
      1 bread    S=S-S=S-S=S
      2 cheese   P:P+P:P*P:P
      3 butter   F~F~F
    15 letters swallowed: 15 inside, 0 absorbed, 0 passed out.

    Now: the mouth (ann), at pH 7, no bile, has 4 moves.
      2 amylase    cuts - in starch at pH 6-7
    Next: the stomach (ben), set for pH 7, no bile, has 5 moves.
      2 pepsin     cuts + in protein at pH 1-3
    ann, your turn: play CARD CHAIN, acid N, base N or pass

Ann wastes a card, and takes it back. Then she cuts the bread, and makes the stomach acid enough for
pepsin.

    ann> play amylase cheese
    The mouth plays amylase on the cheese.
      Wasted: it only cuts - links, and that chain has none.
      3 moves left.
    ann> undo
    ann> play amylase bread
    The mouth plays amylase on the bread. Snip!
      1 bread    S=S S=S S=S
      3 moves left.
    ann> acid 3
    ann> acid 1
    The mouth calls for acid. The stomach is set for pH 3, no bile.
      1 move left.
    ann> pass

Ben cuts the cheese and raises the intestine's pH, but he forgets the bile.

    ben> play pepsin cheese
    ben> base 3
    ben> base 2
    The stomach calls for bicarbonate. The intestine is set for pH 8, no bile.
      2 moves left.
    ben> pass

So Cat can finish the bread and the cheese, but not the butter, and the report says why.

    cat> play maltase bread
    cat> play trypsin cheese
    cat> play peptidase cheese
    cat> play lipase butter
    cat> pass
    The intestine absorbs 12 letters, and passes on what's left.

    === After lunch ===
    15 letters swallowed: 0 inside, 12 absorbed, 3 passed out.
      starch   6 absorbed as sugars, 0 passed out
      protein  6 absorbed as amino acids, 0 passed out
      fat      0 absorbed as fatty acids and glycerol, 3 passed out

    The journey:
      mouth      pH 7, no bile    2 cuts, 0 absorbed
      stomach    pH 3, no bile    1 cut, 0 absorbed
      intestine  pH 8, no bile    7 cuts, 12 absorbed

    Passed out, with ^ under each missed cut:
      3 butter   F~F~F
                  ^ ^
        ~ lipase in the intestine: it needs bile to break up the fat

    Well fed, with a little left over. The teacher can `start` another.

The teacher looks at how the class did.

    teacher> class
    Team 1: cheese, finished, 12 of 15 absorbed
    teacher> tally
    Games: 1, with 12 of 15 letters absorbed.
    lipase missed 2, teams: 1

## The rules

S is starch, P is protein and F is fat. The signs between the letters are links, and each card cuts
one kind.

| Card | Cuts | At pH | Also needs |
|-|-|-|-|
| amylase | `-` in starch | 6-7 | |
| maltase | `=` in starch | 6-8 | a piece of just two letters |
| pepsin | `+` in protein | 1-3 | |
| trypsin | `*` in protein | 8-9 | |
| peptidase | `:` in protein | 7-8 | a piece of just two letters |
| lipase | `~` in fat | 7-9 | bile |

- Each organ has a few cards and a few moves, which `team` shows.
- A move either plays a card on one chain, where it cuts all the links that it can, or prepares the
  next organ with `acid N`, `base N` (1 to 3 steps of pH) or `bile`.
- The mouth is at pH 7. An organ can't change its own conditions, and they carry on down unless it
  prepares others.
- `pass` ends the round, and each stretch of intestine then absorbs the single letters. The teacher
  can end a round with `hurry ORGAN`.
- Every sandwich can be absorbed whole. The club takes careful planning by the whole team.

## Taking back a slip

`undo` takes back the last move of the sender's organ. The game is then just as it was, with the move
and any card given back, even a wasted one. All who follow the team are told, and shown the board.

It costs no move, and works with none left. Each organ gets one in a game, which goes with the organ,
used or not, if `seat` gives that to another student. Food never moves back, so a `pass` can't be
taken back, and nor can a move once its round has ended.

## A whole class

One table holds up to sixty students, counting any who have a seat but are away. Each team has its
own game, and students without a seat watch. Only the teacher can use these commands, except `watch`.

| Command | What it does |
|-|-|
| `split N` | Replaces all teams with new ones of about N (3 to 5), in order of name. |
| `add NAME...` | Seats three to five students as a new team, even while others play. |
| `start all [SANDWICH]` | Serves every team that has no food inside, and skips any with none of its students here. |
| `watch N` | Follows team N. |
| `class` | Shows how far each team has got. |
| `tally` | Adds up each team's latest finished game, and lists the cuts that were missed. |

A seated student follows their own team, and everyone else follows team 1 until they `watch` another.
You only hear the news of the team that you follow, and `seat`, `start`, `hurry`, `team` and `look`
are about that team. The teacher also gets a line when another team finishes.

`split` forgets all games. If any team has finished one, the teacher is first sent the line
`Before the split:`, and then what `tally` would have shown.

## Being cut off

A teacher who is cut off comes back with `resume CODE KEY`, which ends their old connection.

A student who is cut off keeps their seat, and gets it back by joining under the same name. If their
network dropped without closing the connection, that name is taken until the server notices:

- Anyone who takes none of the news sent to them for a minute is disconnected, within 75 seconds of
  the first that they missed. Further news doesn't put that off.
- A lost connection that's sent no news lasts a little over three minutes.

Someone who is merely quiet stays, and so does someone whose network is back within 20 seconds.

A table is kept when everyone has left it. The server keeps the 100 most recently deserted tables
that hold a game, in play or finished, and the 1,000 most recently deserted that hold none. A table
in one group never closes one in the other. So opening and leaving tables can't close one with a
game, but someone who serves lunch at 100 tables and leaves them can.

## What's proved

The proofs cover what a table does with a command. The work around that, such as reading a line as a
command and wording the reply, is listed under "What's only tested".

### The food

- A card cuts exactly the links that its row in the program allows: its own kind, at a pH that it
  tolerates. Nothing else cuts a link.
- The card and the chain are the ones in the command. Playing it costs that card and one move, and
  leaves alone what's prepared for the next organ.
- `acid N` and `base N` shift the next organ's pH by N, and `bile` gives it bile. Each costs one
  move and no card. The mouth is at pH 7, and neither it nor the stomach ever has bile.
- No letter appears, vanishes or changes its food. The counts of those inside, absorbed and passed
  out add up to those swallowed, and none is inside once the game is over.
- Only a letter with no links left is absorbed, and never by the mouth or the stomach.
- Only `pass` and `hurry` move the food, and just one organ onward. `seat` leaves the game as it is.
- `start` serves the sandwich that was asked for, and only when none is inside. `start all` does that
  for every team that has no food and has a student here, and leaves the others alone.
- Every team is dealt every kind of card.
- When the server works out why an organ missed a cut, it finds a reason for each uncut link, and
  only reasons that were true when that organ's round ended. It never finds that a card wasn't
  played if that organ played it on that chain.

### Turns

- A table refuses every illegal command and no legal one, and a refusal changes nothing there.
- Only the student seated at the organ with the food can spend cards or moves, and only that
  organ's. Only that student or the teacher can end the round, and only the teacher changes seats.
- `undo` puts the game back as it was before the last move, and leaves no trace in the team but the
  used `undo`. It never takes back what another organ did, or uses up another organ's `undo`.
- Each organ has one `undo` in a game, even if `seat` changes its player. It's accepted exactly when
  the sender's organ has the food, has made a move, and hasn't used its `undo` yet.

### Teams

- No student has two seats. A student can't change a team that isn't theirs, and the teacher's
  `seat`, `start` and `hurry` change only the team that they follow. `add` changes no earlier team.
- A team with none of its students here is only changed by `split`, or by the teacher's `seat`,
  `start` or `hurry` while following it.
- `split N` seats the students listed as here and no others, in order of name. It makes as many
  teams as groups of N would need, or fewer if needed to give each three. Sizes differ by one at
  most, the larger first. It's refused while any team has food inside.
- No command takes a team out of `tally`, unless its first reply is for the teacher alone, and ends
  with the tally as it stood.

### News

- A seated student follows their own team. While anyone else stays at the table, they change team
  only by their own `watch`, or if they're the teacher, by `add` or `split`.
- The reply to a move, `undo`, `pass`, `hurry`, `seat`, `add` or `start` is addressed to that team's
  followers, and handed over for sending to each of them.
- When a team that the teacher isn't following finishes, a line is handed over for the teacher too,
  if they're here.

### Tables

- A command goes to its sender's own table, in the sender's own name.
- Someone is only let in as a table's teacher by opening it or by giving its key.
- A table is never too full for its teacher, or for a student who has a seat. It's full for anyone
  else exactly when its seats and its listed watchers come to sixty.
- A table's greetings, replies and refusals give away nothing about its key.

## What's only tested

### What the proofs rely on

- The server reads each line as the command that was meant.
- A table lists just the students who are at it, and stays as it is between commands.
- Each card's row in the program is the one under "The rules". Random games are compared with a
  separate model.
- Connections and tables agree on who is where, and a connection stays the person it came in as.

### What people are told

- Each reply has the right words and numbers, including why a card was wasted.
- Each sandwich holds what it should, and a team of each size can absorb all of it.
- The report marks each uncut link, and gives the reasons that were found for each organ that was
  dealt the card. The reports of 2,000 random games are compared with a separate model.
- `class`, `tally` and the line for a finished team agree with the teams' own reports. Random lessons
  are compared with a separate model, which also says who hears each reply.
- The reply to `undo` names the move and shows the right board. In those random lessons, the model
  plays the game again from the start without that move.
- Someone who arrives follows the right team. News reaches each connection that it's meant for and
  no other, and only the sender gets an answer or a refusal.
- Only the reply to `open` shows the key, and neither `open` nor `resume` shows it to anyone else.
  Generated sessions are run with two different keys, and all that anyone is told is compared.

### Connections and load

- Someone who was cut off can come back.
- A client is put out just when it has taken no news for a minute. Generated mixes of news, pauses
  and partial reads are simulated. `slow/lost_network.py` drops a real connection's packets, and is
  run by hand.
- A table is closed only when it's deserted, and only by later ones of its own group. Random comings
  and goings at both limits are compared with a separate model.
- The server copes with clients that act at once, send huge lines or pause within one. It also copes
  with a table full of watchers who stop reading, fifty tables at a time, and twenty teams at one.
- A server with 64 MB outlasts 400 classes of sixty. `slow/small_server.stet` is run by hand.

## Other limits

- A student is known by name alone, so whoever joins under an absent player's name has that seat.
- It isn't proved that a command never panics. Indexes, ranges and the lookups of clients and tables
  are checked at run time, and a panic ends that one connection and undoes its command.
- Nothing checks whether the timing of replies gives away a key.
- The three minutes that a lost connection lasts with no news come from TCP keepalive, and were only
  measured, on Linux.
