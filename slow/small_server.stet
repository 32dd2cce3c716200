// Has 400 classes come and go on a server with 64 MB of memory. It takes about a minute.
//
//     stet build && PROGRAM=tmp/main PORT=4000 stet run slow/small_server.stet
import exec
import net
import settings
import ../test/clients { Class, play_class, with_server }

// Sixty students finish two club sandwiches in teams of three, and leave.
fn play_two_lunches(port: net.Port) {
  class = Class(port)
  for _ in 0..2 { class.eat_club(has_slips: false) }
  class.check_tally()
}

fn main() {
  port = settings.port("PORT") else panic("PORT isn't set")
  with_server(port, [exec.EnvVar { name: "STET_MEMORY", value: "64M" }], () => {
    for _ in 0..400 { play_two_lunches(port) }
    play_class(port)
  })
}
