// Has 400 classes come and go on a server with 64 MB of memory. It takes about a minute.
//
//     stet build && PROGRAM=tmp/main PORT=4000 stet run slow/small_server.stet
import exec
import net
import settings
import tasks
import ../test/clients { ask, fill_table, play_class, read_until, winning_rounds, with_server }

// Sixty students finish two club sandwiches in teams of three, and leave.
fn play_two_lunches(port: net.Port) {
  teacher = net.connect("127.0.0.1", port)
  names = List.filled_by(60, index => index.zero_pad(16))
  students = fill_table(port, teacher, names)
  for line in ["split 3\nstart all club", "start all club"] {
    _ = ask(teacher, line, " 19 20\r\n")
    _ = tasks.map_index(60, index => {
      _ = read_until(students[index], "{names[index]}, your turn")
      _ = ask(students[index], winning_rounds[index % 3], "0 inside, 32 absorbed, 0 passed out")
    })
  }

  _ = ask(teacher, "tally", "Games: 20, with 640 of 640 letters absorbed.")
}

fn main() {
  port = settings.port("PORT") else panic("PORT isn't set")
  with_server(port, [exec.EnvVar { name: "STET_MEMORY", value: "64M" }], () => {
    for _ in 0..400 { play_two_lunches(port) }
    play_class(port)
  })
}
