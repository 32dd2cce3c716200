// Plays the built server over real sockets: fifty tables at once, one of them full, and a class of
// twenty teams, beside a client that sends a huge line and one that never reads.
import net
import settings
import tasks
import ./clients { ask, fill_table, perfect_club, play_class, read_until, with_server }

const team: List<Text> = ["ann", "ben", "cat"]

fn play_table(port: net.Port, student_count: Int) {
  teacher = net.connect("127.0.0.1", port)
  names = List.filled_by(student_count, index => team.get(index) else "watcher{index}")
  students = fill_table(port, teacher, names)
  _ = ask(teacher, "seat {team.join(" ")}\nstart club", "Round 1")
  for index, round in perfect_club {
    _ = read_until(students[index], "{team[index]}, your turn")
    students[index].add("{round}\n".bytes)
  }

  for student in students {
    _ = read_until(student, "0 inside, 32 absorbed, 0 passed out")
  }
}

fn play_at_once(port: net.Port) {
  deaf = net.connect("127.0.0.1", port)
  deaf.add("help\n".repeat(10_000).bytes)
  noisy = net.connect("127.0.0.1", port)
  _ = ask(noisy, "x".repeat(10 << 20) + "\ncards", "lipase")

  played = tasks.within(60s, () => {
    tasks.all(
      () => tasks.map_index(50, index => play_table(port, if index == 0 { 60 } else { 3 })),
      () => play_class(port),
    )
  })

  if played is not :whole(_) { panic("the games took too long") }
}

fn main() {
  port = settings.port("PORT") else panic("PORT isn't set")
  with_server(port, [], () => play_at_once(port))
}
