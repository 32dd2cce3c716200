import ./command { Refusal }

// A table with the teacher and six students, none of them seated.
fn full_room() -> Room {
  var room = Room.new()
  room.enter(:teacher, ClientId(0))
  for index, name in "ann ben cat dan eve fay".words().list() {
    room.enter(:student(name), ClientId(index + 1))
  }

  room
}

// Returns what the sender of a line is told.
fn Room.hear(edit self, sender: Str, line: Str) -> Text {
  person: Person = if sender == "teacher" { :teacher } else { :student(sender) }
  reply = {
    some(:at_table(typed)) = command.parse(line) else panic("not a table's command")
    @run(person, typed)
  } catch Refusal(refused) {
    return "! {refused.reason}"
  }

  match reply {
    :to_sender(text) | :to_everyone(text) => text
  }
}

test "a team is three to five different students who are at the table" {
  var room = full_room()
  expect room.hear("teacher", "seat ann ben").starts_with("! Seat 3 to 5")
  expect room.hear("teacher", "seat ann ben cat dan eve fay").starts_with("! Seat 3 to 5")
  expect room.hear("teacher", "seat ann ben ann") == "! ann can only have one seat."
  expect room.hear("teacher", "seat ann ben zed") == "! zed isn't at this table."
  expect room.hear("teacher", each("start", "team")).starts_with("! Nobody is seated yet.")
  expect room.hear("teacher", "seat ann ben cat dan eve")
    .contains("The ileum is eve, with 3 moves.")
  expect room.hear("ann", "look").starts_with("! Lunch hasn't been served.")
}

test "students can't seat a team or serve lunch" {
  var room = full_room()
  _ = room.hear("teacher", "seat ann ben cat")
  expect room.hear("ann", each("seat cat ben ann", "start")) == "! Only the teacher can do that."
}

test "during a game the teacher can change the players, but not the organs or the sandwich" {
  var room = full_room()
  _ = room.hear("teacher", "seat ann ben cat")
  _ = room.hear("teacher", "start club")
  expect room.hear("teacher", "start") == "! The last sandwich is still inside."
  expect room.hear("teacher", "seat ann ben cat dan") == "! The game in play has 3 organs."

  room.leave(:student("cat"))
  expect room.hear("teacher", "seat fay ben cat").contains("fay, your turn")
  expect room.hear("ann", "who") == """
    The teacher is here.
    The mouth is fay.
    The stomach is ben.
    The intestine is cat, who is away.
    Watching: ann, dan, eve

    """
}

test "a table holds sixty students, and still has room for its teacher" {
  var room = Room.new()
  for n in 1..=60 { room.enter(:student("s{n}"), ClientId(n)) }
  expect room.enter(:student("late"), ClientId(61)) fails Refusal { reason: "That table is full." }
  room.enter(:teacher, ClientId(62))
}
