const six_students: List<Text> = ["ann", "ben", "cat", "dan", "eve", "fay"]

// A table with the teacher and these students, who join in this order. None of them is seated.
fn room_of(names: [Text]) -> Room {
  var room = Room.new("key")
  room.enter(:teacher, ClientId(0))
  for name in names { room.enter(:student(name), ClientId(room.present.size)) }
  room
}

// Returns the table's replies to a line, whoever they're for.
fn Room.hear(edit self, sender: Str, line: Str) -> Text {
  person: Person = if sender == "teacher" { :teacher } else { :student(sender) }
  replies = {
    some(:at_table(typed)) = command.parse(line) else panic("not a table's command")
    @run(person, typed)
  } catch Refusal(refused) {
    return "! {refused.reason}"
  }

  replies.map(reply => reply.text()).join("")
}

fn Room.seating(self) -> Text { @teams.map(team => team.seats.join(" ")).join(", ") }

// ann, ben and cat have just been served a cheese sandwich, and the other three are watching.
fn room_at_lunch() -> Room {
  var room = room_of(six_students)
  _ = room.hear("teacher", "seat ann ben cat")
  _ = room.hear("teacher", "start")
  room
}

// Team 1 is ann, ben and cat, at lunch. Team 2 is dan, eve and fay, and the teacher follows it.
fn room_with_two_teams() -> Room {
  var room = room_at_lunch()
  _ = room.hear("teacher", "add dan eve fay")
  room
}

test "a team is three to five different students who are at the table" {
  var room = room_of(six_students)
  expect room.hear("teacher", "seat ann ben").starts_with("! Seat 3 to 5")
  expect room.hear("teacher", "seat ann ben cat dan eve fay").starts_with("! Seat 3 to 5")
  expect room.hear("teacher", "seat ann ben ann") == "! ann can only have one seat."
  expect room.hear("teacher", "seat ann ben zed") == "! zed isn't at this table."
  expect room.hear("teacher", each("start", "team")).starts_with("! Nobody is seated yet.")
  expect room.hear("teacher", "seat ann ben cat dan eve")
    .contains("The ileum is eve, with 3 moves.")
  expect room.hear("ann", "look").starts_with("! Lunch hasn't been served.")
}

test "students can't seat a team or serve lunch" {
  var room = room_of(six_students)
  _ = room.hear("teacher", "seat ann ben cat")
  expect room.hear("ann", each("seat cat ben ann", "start")) == "! Only the teacher can do that."
}

test "during a game the teacher can change the players, but not the organs or the sandwich" {
  var room = room_of(six_students)
  _ = room.hear("teacher", "seat ann ben cat")
  _ = room.hear("teacher", "start club")
  expect room.hear("teacher", "start") == "! The last sandwich is still inside."
  expect room.hear("teacher", "seat ann ben cat dan") == "! The game in play has 3 organs."

  room.leave(:student("cat"))
  expect room.hear("teacher", "seat fay ben cat").contains("fay, your turn")
  expect room.hear("ann", "who") == """
    The teacher is here.
    The mouth is fay.
    The stomach is ben.
    The intestine is cat, who is away.
    Watching: ann, dan, eve

    """
}

test "a table holds sixty students, and still has room for its teacher" {
  var room = Room.new("key")
  for n in 1..=60 { room.enter(:student("s{n}"), ClientId(n)) }
  expect room.enter(:student("late"), ClientId(61)) fails Refusal { reason: "That table is full." }
  room.enter(:teacher, ClientId(62))
}

test "only the student with the food can move" {
  var room = room_at_lunch()
  line = each("play amylase 1", "acid 1", "pass")
  expect room.hear(each("ben", "fay", "teacher"), line) == "! It's ann's turn."
  expect room.hear("ben", "hurry mouth") == "! Only the teacher can do that."
  expect room.hear("ann", line).starts_with("The mouth ")
}

test "`hurry` is refused unless it names the organ that has the food" {
  var room = room_of(six_students)
  _ = room.hear("teacher", "seat ann ben cat")
  expect room.hear("teacher", "hurry mouth")
    == "! There's no food inside. The teacher types `start`."
  _ = room.hear("teacher", "start")
  expect room.hear("teacher", "hurry stomach") == "! The food isn't in the stomach."
  expect room.hear("teacher", "hurry ileum") == "! The food isn't in the ileum."
  expect room.hear("teacher", "hurry liver") == "! There's no such organ. Type `who`."
  expect room.hear("teacher", "look").contains("[MOUTH] > stomach > intestine")
}

test "a new player takes over the round as it stands, wherever the food is" {
  var room = room_at_lunch()
  _ = room.hear("ann", "acid 3")
  for player in ["ann", "ben"].first_items(each(0..3)) { _ = room.hear(player, "pass") }
  before = copy room.teams[0].game
  expect room.hear("teacher", "seat dan eve fay").contains(", your turn")
  expect room.teams[0].game == before
}

test "the table is told what each move did" {
  var room = room_at_lunch()
  expect room.hear("ann", "play amylase {each("0", "4", "ham")}")
    .starts_with("! There's no such chain.")
  expect room.hear("ann", "play amylase {each("1", "bread")}")
    == "The mouth plays amylase on the bread. Snip!\n  1 bread    S=S S=S S=S\n  3 moves left.\n"
  expect room.hear("ann", "play amylase 3").contains("Wasted: it only cuts - links")
  expect room.hear("ann", "play amylase 1").starts_with("! You don't hold that card.")
  expect room.hear("ann", "acid 3")
    == "The mouth calls for acid. The stomach is set for pH 4, no bile.\n  1 move left.\n"
  expect room.hear("ann", "pass").contains("mouth > [STOMACH] > intestine")
  expect room.hear("ben", "play pepsin 2").contains("Wasted: it needs pH 1-3, not 4.")
}

test "an illegal move is refused by the rule that it breaks" {
  var room = room_at_lunch()
  expect room.hear("ann", "base 3") == "! The pH has to stay from 1 to 9."
  expect room.hear("ann", "bile") == "! Bile only flows into the intestine."
  for _ in 0..4 { _ = room.hear("ann", "acid 1") }
  expect room.hear("ann", "acid 1") == "! You have no moves left. Type `pass`."
  expect room.hear("ann", "look").ends_with("ann, your turn: pass\n")
  _ = room.hear("ann", "pass")
  _ = room.hear("ben", "bile")
  expect room.hear("ben", "bile") == "! The next organ already has bile."
  _ = room.hear("ben", "pass")
  expect room.hear("cat", "acid 1") == "! You're the last organ, so there's nothing to prepare."
}

test "after a game the teacher can seat a new team and serve again" {
  var room = room_at_lunch()
  for organ in ["mouth", "stomach", "intestine"] { _ = room.hear("teacher", "hurry {organ}") }
  expect room.hear("cat", "pass").starts_with("! There's no food inside.")
  _ = room.hear("teacher", "seat fay eve dan cat")
  expect room.hear("ann", "look").contains("0 inside, 0 absorbed, 15 passed out")
  expect room.hear("teacher", "start tuna").contains("[MOUTH] > stomach > duodenum > jejunum")
}

test "a player who is cut off from a full table can come back, though a latecomer tried first" {
  var room = room_at_lunch()
  for n in 7..=60 { room.enter(:student("s{n}"), ClientId(n)) }
  room.leave(:student("ann"))
  room.enter(:student("late"), ClientId(61)) catch _ {}
  room.enter(:student("ann"), ClientId(62))
  expect room.hear("ann", "pass").contains("ben, your turn")
}

test "a full table keeps a place for each player who's away, until their seat is given up" {
  var room = room_at_lunch()
  for n in 7..=59 { room.enter(:student("s{n}"), ClientId(n)) }
  room.leave(:student("ann"))
  room.enter(:student("s60"), ClientId(60))
  expect room.enter(:student("late"), ClientId(61)) fails Refusal { reason: "That table is full." }

  _ = room.hear("teacher", "seat fay ben cat")
  room.enter(:student("late"), ClientId(61))
  expect room.enter(:student("ann"), ClientId(62)) fails Refusal { reason: "That table is full." }
}

test "the teacher adds a team while another plays, and then follows it" {
  var room = room_at_lunch()
  expect room.hear("dan", "add dan eve fay") == "! Only the teacher can do that."
  expect room.hear("teacher", "add dan eve") == "! Seat 3 to 5 students, as in `add ann ben cat`."
  expect room.hear("teacher", "add dan eve fay").starts_with("Team 2 is seated.\nThe team:\n")
  expect room.hear(each("teacher", "dan"), "look").starts_with("! Lunch hasn't been served.")
  expect room.hear("teacher", "start tuna").contains("dan, your turn")
  expect room.hear("teacher", "hurry mouth").contains("eve, your turn")
  expect room.hear("eve", "look").contains("23 letters swallowed")
  expect room.hear("ben", "look").contains("ann, your turn")
  expect room.hear("ben", "pass") == "! It's ann's turn."
}

test "a student with a seat in another team can't be seated, here or away" {
  var room = room_with_two_teams()
  for name in ["gus", "hal"] { room.enter(:student(name), ClientId(room.present.size)) }
  if each(false, true) { room.leave(:student("ben")) }
  expect room.hear("teacher", "{each("add", "seat")} gus hal ben") == "! ben has a seat in team 1."
  expect room.hear("teacher", "add gus hal dan") == "! dan has a seat in team 2."
}

test "with several teams, `who` has a heading for each" {
  var room = room_with_two_teams()
  room.enter(:student("gus"), ClientId(7))
  room.leave(:student("eve"))
  expect room.hear("ann", "who") == """
    The teacher is here.
    Team 1:
    The mouth is ann.
    The stomach is ben.
    The intestine is cat.
    Team 2:
    The mouth is dan.
    The stomach is eve, who is away.
    The intestine is fay.
    Watching: gus

    """
}

test "a student who loses a seat goes on following that team, until they leave" {
  var room = room_with_two_teams()
  room.enter(:student("gus"), ClientId(7))
  room.enter(:student("hal"), ClientId(8))
  room.leave(:student("eve"))
  _ = room.hear("teacher", "seat gus hal fay")
  expect room.hear("dan", "team").contains("The mouth is gus")

  room.leave(:student("dan"))
  name = each("dan", "eve")
  room.enter(:student(name), ClientId(9))
  expect room.hear(name, "team").contains("The mouth is ann")
}

test "the sixty places count every team's seats" {
  var room = room_with_two_teams()
  for n in 7..=60 { room.enter(:student("s{n}"), ClientId(n)) }
  for name in ["ann", "fay"] { room.leave(:student(name)) }
  expect room.enter(:student("late"), ClientId(61)) fails Refusal { reason: "That table is full." }
  room.enter(:student("ann"), ClientId(62))
  room.enter(:student("fay"), ClientId(63))
}

test "`watch` answers as `look` does, or as `team` does before a team's first lunch" {
  var room = room_with_two_teams()
  room.enter(:student("gus"), ClientId(7))
  viewer = each("teacher", "gus")
  expect room.hear(viewer, "watch 2") == room.hear("dan", "team")
  expect room.hear(viewer, "team") == room.hear("dan", "team")
  expect room.hear(viewer, "watch 1") == room.hear("ann", "look")
  for name in ["ann", "ben", "cat"] { _ = room.hear(name, "pass") }
  expect room.hear(viewer, "watch 1").contains("=== After lunch ===")
}

test "nobody can watch a team that doesn't exist, or leave their own to watch another" {
  var room = room_of(six_students)
  expect room.hear("teacher", "watch 1") == "! There's no such team. Type `who`."
  room = room_with_two_teams()
  expect room.hear("teacher", "watch {each(0, 3)}") == "! There's no such team. Type `who`."
  expect room.hear("dan", "watch 1") == "! You have a seat in team 2, so you follow that one."
  expect room.hear("ann", "watch 1") == room.hear("ann", "look")
}

test "`split` makes even teams, the larger first, in order of name" {
  var room = room_of(["m", "l", "k", "j", "i", "h", "g", "f", "e", "d", "c", "b", "a"])
  expect room.hear("teacher", "split 5") == room.hear("a", "who")
  expect room.seating() == "a b c d e, f g h i, j k l m"
  _ = room.hear("teacher", "split 3")
  expect room.seating() == "a b c d, e f g, h i j, k l m"

  room = room_of(["s2", "a", "s10", "9z", "sa"])
  _ = room.hear("teacher", "split 4")
  expect room.seating() == "9z a s10 s2 sa"
}

test "`split` is refused from a student, with two students here, or while any team has food" {
  var room = room_of(["ann", "ben", "cat"])
  expect room.hear("ann", "split 3") == "! Only the teacher can do that."
  expect room.hear("teacher", "split 6").starts_with("! Give a team size from 3 to 5")
  _ = room.hear("teacher", "split 3")
  room.leave(:student("cat"))
  expect room.hear("teacher", "split 3") == "! A team needs 3 students."

  room = room_with_two_teams()
  expect room.hear("teacher", "split 3") == "! Team 1 still has food inside."
}

test "`split` forgets the games, those who are away, and which team the teacher followed" {
  var room = room_with_two_teams()
  for name in ["ann", "ben", "cat"] { _ = room.hear(name, "pass") }
  room.leave(:student("ben"))
  room.enter(:student("gus"), ClientId(7))
  _ = room.hear("teacher", "split 3")
  expect room.seating() == "ann cat dan, eve fay gus"
  expect room.hear("ann", "look").starts_with("! Lunch hasn't been served.")
  room.enter(:student("ben"), ClientId(8))
  expect room.hear(each("teacher", "ben"), "team").contains("The mouth is ann")
}

test "`start all` serves the teams with no food inside, and is refused if there are none" {
  var room = room_of(six_students)
  expect room.hear("teacher", "start all") == "! No team is waiting for lunch."
  room = room_of(["a", "b", "c", "d", "e", "f", "g", "h", "i"])
  for line in ["split 3", "watch 2", "start", "hurry mouth"] { _ = room.hear("teacher", line) }
  playing = copy room.teams[1]
  expect room.hear("a", "start all") == "! Only the teacher can do that."
  expect room.hear("teacher", "start all club").ends_with("\nServed teams: 1 3\n")
  expect room.teams[1] == playing
  expect room.hear(each("a", "g"), "look").contains("32 letters swallowed")
  expect room.hear("teacher", "start all") == "! No team is waiting for lunch."
}

test "`start all` lists the teams that it skips in order, and a watcher doesn't get one served" {
  var room = room_of(["a", "b", "c", "d", "e", "f", "g", "h", "i", "j", "k", "l"])
  _ = room.hear("teacher", "split 3")
  room.enter(:student("zed"), ClientId(13))
  _ = room.hear(each("zed", "teacher"), "watch 2")
  for name in ["a", "b", "d", "e", "f", "j", "k", "l"] { room.leave(:student(name)) }
  expect room.hear("teacher", "start all")
    .ends_with("\nServed teams: 1 3\nSkipped, with nobody here: 2 4\n")
  expect room.teams[1].game is none and room.teams[3].game is none
}

test "`class` shows where each team's food is, and who has it" {
  var room = room_of(["a", "b", "c", "d", "e", "f", "g", "h", "i", "j"])
  expect room.hear("teacher", "class") == "! There are no teams yet. Type `split N`."
  for line in ["split 3", "start tuna", "watch 2", "start"] { _ = room.hear("teacher", line) }
  for line in ["acid 3", "acid 1", "pass"] { _ = room.hear("a", line) }
  for line in ["play pepsin tuna", "pass"] { _ = room.hear("b", line) }
  for name in ["c", "e", "f", "g"] { _ = room.hear(name, "pass") }
  expect room.hear("a", "class") == "! Only the teacher can do that."
  expect room.hear("teacher", "class") == """
    Team 1: tuna, in the jejunum (d), 2 of 23 absorbed
    Team 2: cheese, finished, 0 of 15 absorbed
    Team 3: not started

    """

  room.leave(:student("d"))
  expect room.hear("teacher", "class").contains("in the jejunum (d, away), 2 of 23")
}

test "`tally` counts a team's finished game until it finishes another, or the class is split" {
  var room = room_at_lunch()
  expect room.hear("teacher", "tally") == "! No team has finished a game yet."
  _ = room.hear("ann", "play amylase bread")
  for name in ["ann", "ben", "cat"] { _ = room.hear(name, "pass") }
  expect room.hear("ann", "tally") == "! Only the teacher can do that."
  first = """
    Games: 1, with 0 of 15 letters absorbed.
    maltase missed 3, teams: 1
    peptidase missed 3, teams: 1
    lipase missed 2, teams: 1
    pepsin missed 1, teams: 1
    trypsin missed 1, teams: 1

    """
  for line in ["seat fay eve dan", "start tuna", "hurry mouth", "hurry stomach"] {
    _ = room.hear("teacher", line)
    expect room.hear("teacher", "tally") == first
  }

  _ = room.hear("dan", "pass")
  expect room.hear("teacher", "tally").starts_with("Games: 1, with 0 of 23 letters absorbed.\n")
  _ = room.hear("teacher", "split 3")
  expect room.hear("teacher", "tally") == "! No team has finished a game yet."
}

const no_move_yet: Str = "! There's nothing to take back. Your organ hasn't made a move."

const not_own_round: Str =
  "! There's nothing to take back. `undo` only works while your organ has the food."

const already_used: Str = "! Your organ has used its one `undo` for this game."

test "`undo` names the move, shows the board, and leaves the game just as it was" {
  var room = room_at_lunch()
  for line in ["acid 3", "acid 1", "pass"] { _ = room.hear("ann", line) }
  (typed, shown) = each(
    ("PLAY Pepsin 2", "play pepsin cheese"),
    ("play pepsin butter", "play pepsin butter"),
    ("acid 01", "acid 1"),
    ("base 2", "base 2"),
    ("bile", "bile"),
  )
  (before, board) = (copy room.teams[0].game, room.hear("ben", "look"))
  expect room.hear("ben", typed).ends_with("4 moves left.\n")
  expect room.hear("ben", "undo") == "The stomach takes back: {shown}\n{board}"
  expect room.teams[0].game == before
}

test "a refused `undo` gives its reason, and doesn't use it up" {
  var room = room_of(six_students)
  unseated = each("teacher", "fay")
  expect room.hear(unseated, "undo") == "! Only a student with a seat can take back a move."
  _ = room.hear("teacher", "seat ann ben cat")
  expect room.hear("ann", "undo") == not_own_round
  _ = room.hear("teacher", "start")
  expect room.hear("ann", "bile").starts_with("!")
  expect room.hear("ann", "undo") == no_move_yet
  _ = room.hear("ann", "acid 1")
  expect room.hear(unseated, "undo") == "! Only a student with a seat can take back a move."
  expect room.hear("ben", "undo") == not_own_round
  expect room.hear("ann", "undo 2") == "! That isn't a command. Type `help`."
  expect room.hear("ann", "undo").starts_with("The mouth takes back: acid 1\n")
  expect room.hear("ann", "undo") == already_used
}

test "`undo` never brings the food back, or reaches into a round that has ended" {
  var room = room_at_lunch()
  is_hurried = each(false, true)
  for (player, organ, card) in [
    ("ann", "mouth", "amylase"),
    ("ben", "stomach", "pepsin"),
    ("cat", "intestine", "lipase"),
  ] {
    expect room.hear(player, "undo") == no_move_yet
    expect room.hear(player, "play {card} 1").starts_with("The {organ} plays")
    _ = if is_hurried { room.hear("teacher", "hurry {organ}") } else { room.hear(player, "pass") }
    expect room.hear(player, "undo") == not_own_round
  }

  expect room.hear("cat", "look").contains("=== After lunch ===")
}

test "a used `undo` stays with its organ, and not with the student" {
  var room = room_at_lunch()
  for line in ["acid 1", "undo"] { _ = room.hear("ann", line) }
  _ = room.hear("teacher", "seat dan ann cat")
  _ = room.hear("dan", "acid 2")
  expect room.hear("dan", "undo") == already_used
  _ = room.hear("dan", "pass")
  _ = room.hear("ann", "bile")
  expect room.hear("ann", "undo").starts_with("The stomach takes back: bile\n")
}

test "dropping out neither loses an `undo` nor earns another" {
  var room = room_at_lunch()
  for reply in ["The mouth takes back: acid 1\n", already_used] {
    _ = room.hear("ann", "acid 1")
    room.leave(:student("ann"))
    room.enter(:student("ann"), ClientId(7))
    expect room.hear("ann", "undo").starts_with(reply)
  }
}
