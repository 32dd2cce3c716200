// The steps that the scenes in this folder share. A scene runs the real main on a simulated network
// and clock, so a wait takes no time and a race can be repeated. Each connection has a name, which
// for a student is the one that they join under, and stays open until it's closed.
import server/scenarios { close, write_bytes }
import ../main
import /test/invitation { Invitation, read_invitation }

// `split 3` makes these two teams of the six students.
pub const team_1: List<Text> = ["ann", "ben", "cat"]
pub const team_2: List<Text> = ["dan", "eve", "fay"]
pub const both_teams: List<Text> = team_1 + team_2

// The rounds in which a team of three absorbs a whole cheese sandwich.
pub const perfect_cheese: List<Text> = [
  "play amylase bread\nacid 3\nacid 1\npass",
  "play pepsin cheese\nbase 3\nbase 2\nbile\npass",
  "play maltase bread\nplay trypsin cheese\nplay peptidase cheese\nplay lipase butter\npass",
]

// The same, but for the bile, so the butter's three letters pass out.
pub const cheese_without_bile: List<Text> = perfect_cheese.map(round => round.replace("bile\n", ""))

pub fn with_server(scene: fn()) {
  scenarios.run(main.main, settings: ["--listen", "127.0.0.1:8090"], scene)
}

// Writes to a connection, and returns what arrives there within a second.
fn exchange(connection: Str, text: Str) -> Text {
  write_bytes(connection, text, 1s).bytes().utf8_lossy().replace("\r\n", "\n")
}

pub fn send(connection: Str, line: Str) -> Text { exchange(connection, "{line}\n") }

pub fn receive(connection: Str) -> Text { exchange(connection, "") }

pub fn discard_news(connections: [Text]) {
  for name in connections { _ = receive(name) }
}

pub fn expect_refusal(connection: Str, line: Str) {
  _ = receive(connection)
  reply = send(connection, line)
  expect reply.starts_with("! ") and reply.count("\n") == 1
}

// Opens a table, and has each student join it. Nothing is left unread.
pub fn open_table(teacher: Str, students: [Text]) -> Invitation {
  invitation = read_invitation(send(teacher, "open"))
  join_all(invitation, students)
  discard_news(students + [teacher])
  invitation
}

pub fn join(invitation: Invitation, name: Str) -> Text { send(name, invitation.join_line(name)) }

pub fn join_all(invitation: Invitation, names: [Text]) {
  for name in names { _ = join(invitation, name) }
}

pub fn quit(connections: [Text]) {
  for name in connections {
    expect send(name, "quit").ends_with("Goodbye.\n")
    close(name)
  }
}

// Opens a table where team 1 has just been served a cheese sandwich. Nothing is left unread.
pub fn serve_one_team() -> Invitation {
  invitation = open_table("teacher", team_1)
  _ = send("teacher", "seat ann ben cat\nstart")
  discard_news(team_1)
  invitation
}

// The same, with two teams. The teacher follows team 1.
pub fn serve_both_teams() -> Invitation {
  invitation = open_table("teacher", both_teams)
  expect send("teacher", "split 3\nstart all").ends_with("\nServed teams: 1 2\n")
  discard_news(both_teams)
  invitation
}

// Has each player send their round, from the mouth down, and returns what the last is sent.
pub fn play_rounds(players: [Text], rounds: [Text]) -> Text {
  var heard = ""
  for position, round in rounds { heard = send(players[position], round) }
  heard
}
