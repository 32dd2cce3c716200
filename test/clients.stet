// Starts the built server and plays at it, for the scripts here and in slow/.
import exec
import net
import tasks
import unix
import ./invitation { read_invitation }

// The rounds in which a team of three absorbs a whole club sandwich.
pub const perfect_club: List<Text> = [
  "play amylase 1\nplay amylase 2\nacid 3\nacid 1\npass",
  "play pepsin 3\nplay pepsin 4\nbase 3\nbase 2\nbile\npass",
  "play maltase 1\nplay maltase 2\nplay trypsin 3\nplay trypsin 4\n"
    + "play peptidase 3\nplay peptidase 4\nplay lipase 5\nplay lipase 6\npass",
]

// Returns all that had arrived by the time that `wanted` did.
pub fn read_until(client: net.Conn, wanted: Str) -> Text {
  var seen = ""
  while not seen.contains(wanted) {
    seen.add((client.next() else panic("\"{wanted}\" never came after: {seen}")).utf8_lossy())
  }

  seen
}

pub fn ask(client: net.Conn, line: Str, wanted: Str) -> Text {
  client.add("{line}\n".bytes)
  read_until(client, wanted)
}

// Opens a table, and returns the connections of the students who then join it.
pub fn fill_table(port: net.Port, teacher: net.Conn, names: [Text]) -> List<net.Conn> {
  invitation = read_invitation(ask(teacher, "open", "The teacher is here."))
  var students = List<net.Conn>()
  for name in names {
    student = net.connect("127.0.0.1", port)
    _ = ask(student, invitation.join_line(name), "{name} is here.")
    students.push(student)
  }

  students
}

// The largest class, with the longest names.
pub type Class { teacher: net.Conn, names: List<Text>, students: List<net.Conn> }

pub fn Class.new(port: net.Port) -> Class {
  teacher = net.connect("127.0.0.1", port)
  names = List.filled_by(60, index => index.zero_pad(16))
  students = fill_table(port, teacher, names)
  _ = ask(teacher, "split 3", "Team 20:")
  Class { teacher, names, students }
}

// Twenty teams absorb the largest sandwich at once. With `has_slips`, everyone takes back a card.
pub fn Class.eat_club(self, has_slips: Bool) {
  _ = ask(@teacher, "start all club", " 19 20\r\n")
  _ = tasks.map_index(60, index => {
    student = @students[index]
    _ = read_until(student, "{@names[index]}, your turn")
    if has_slips {
      card = ["amylase", "pepsin", "lipase"][index % 3]
      _ = ask(student, "play {card} 3\nundo", "takes back: play {card} chicken")
    }

    _ = ask(student, perfect_club[index % 3], "0 inside, 32 absorbed, 0 passed out")
  })
}

pub fn Class.check_tally(self) {
  _ = ask(@teacher, "tally", "Games: 20, with 640 of 640 letters absorbed.")
}

pub fn play_class(port: net.Port) {
  class = Class(port)
  class.eat_club(has_slips: true)
  _ = ask(class.teacher, "class", "Team 20: club, finished, 32 of 32 absorbed")
  _ = ask(class.teacher, "start all", " 19 20\r\n")
  class.check_tally()
}

pub fn with_server<E>(port: net.Port, variables: [exec.EnvVar], play: fn() fails E) {
  program = Env.get("PROGRAM") else panic("PROGRAM isn't set")
  command = exec.any_program(program, ["--listen", "127.0.0.1:{port}"])
  start = exec.Start { output: :pipe, error: :inherit, settings: copy variables }
  :started(server) = exec.start(command, start) else panic("the server didn't start")
  if Exec.stream(server, :output)?.next() is none { panic("the server didn't start") }
  play()

  // On Windows, :term is a kill.
  stopped = exec.stop(server, :term, 10s)
  if stopped is not :exited(0) and Process.system() is not :windows {
    panic("the server didn't stop cleanly")
  }
}
