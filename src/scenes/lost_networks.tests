// A client that takes none of its news for a minute is put out, and no other is.
import fake_net
import net
import tasks
import server/scenarios { checkpoint, close, wait, write_bytes }
import ./steps { discard_news, join, open_table, receive, send, with_server }
import /test/invitation { Invitation }

// A simulated client's system takes this much unread news, even when its network is down. So here a
// client misses news by having no room for it, and slow/lost_network.py loses real networks.
const receive_buffer_size = fake_net.no_faults.buffer_bytes / 2

// Reads all that has been sent to a client, or the first `max_size` bytes.
fn take_news(client: net.Conn, max_size: Int = 1 << 20) -> Text {
  var news = List<u8>()
  while news.size < max_size {
    read = tasks.limit_waits(50ms, () => Net.read(client, edit news, max_size - news.size))
    if read is not :ok(_) { break }
  }

  news.utf8_lossy()
}

fn join_by_socket(invitation: Invitation, name: Str) -> net.Conn {
  client = net.connect("127.0.0.1", scenarios.port)
  client.add("{invitation.join_line(name)}\n")
  expect take_news(client).contains("{name} is here.")
  client
}

// Leaves a client owed nothing, but with no room for a line of news. Returns how much is unread.
fn fill_receive_buffer(client: net.Conn) -> Int {
  _ = take_news(client)
  client.add("x\n")
  refusal_size = take_news(client).size
  count = receive_buffer_size / refusal_size
  client.add("x\n".repeat(count))
  wait(1s)
  count * refusal_size
}

type Pause = Int where 0 <= it <= 50  // In seconds.
type Traffic = nothing | little_news | much_news | takes_a_little | takes_all

// ben's side of a connection, which says when he has to be here and when he has to be gone.
type Reader { socket: net.Conn, unread: Int, behind_since: Int? = none }

fn Reader.missed_ms(self) -> Int {
  if @behind_since is some(since) { checkpoint().at - since } else { 0 }
}

// The teacher is sent the same news as ben, and so can say how much it was.
fn Reader.act(edit self, traffic: Traffic) {
  now = checkpoint().at
  match traffic {
    :nothing => {}
    :little_news => @unread += write_bytes("teacher", "split 3\n", 1s).bytes().size
    // This soon fills the server's send buffer. It stops short of the limit on an outbox.
    :much_news => {
      if @unread < 80_000 {
        @unread += write_bytes("teacher", "seat ann ben cat\n".repeat(80), 1s).bytes().size
      }
    }
    :takes_a_little | :takes_all => {
      if @missed_ms() >= 60_000 { return }  // He may or may not be in time.
      @unread -= take_news(@socket, if traffic is :takes_all { @unread } else { 100 }).size
      @behind_since = none
    }
  }

  if @unread > receive_buffer_size and @behind_since is none { @behind_since = now }
}

fn expect_to_be_put_out_only_for_missed_news(steps: [(Traffic, Pause)]) {
  with_server(() => {
    socket = join_by_socket(open_table("teacher", ["ann", "cat"]), "ben")
    var ben = Reader { unread: fill_receive_buffer(socket), socket }
    discard_news(["teacher"])
    for (traffic, pause) in steps + [(:nothing, 50), (:nothing, 25)] {
      ben.act(traffic)
      for _ in 0..=pause {
        _ = write_bytes("ann", "", 1ms)  // She has to keep up.
        has_left = receive("cat").contains("ben has left.")
        expect if has_left { ben.missed_ms() >= 60_000 } else { ben.missed_ms() < 75_000 }
        if has_left { return }
      }
    }
  })
}

test "a player who takes no news loses their connection, and gets back to a full table"
    with scenarios {
  set_time_limit(120s)
  has_more_news = each(true, false)
  with_server(() => {
    others = List.filled_by(60, n => "s{(n + 1).zero_pad(2)}").filter(name => name != "s02")
    invitation = open_table("teacher", others)
    lost = join_by_socket(invitation, "s02")
    _ = send("teacher", "split 3\nstart all")
    _ = fill_receive_buffer(lost)
    passed_at = checkpoint().at
    _ = send("s01", "pass")
    for _ in 0..7 {
      wait(10s)
      if has_more_news {
        _ = send("s60", "quit")
        close("s60")
        _ = join(invitation, "s60")
      }
    }

    expect receive("teacher").contains("s02 has left.\n") and checkpoint().at - passed_at < 75_000
    expect send("teacher", "class")
      .starts_with("Team 1: cheese, in the stomach (s02, away), 0 of 15 absorbed\n")
    expect join(invitation, "s02").contains("s02, your turn")
    expect send("s02", "base 3") == "! The pH has to stay from 1 to 9.\n"  // It's at pH 7.
    expect send("s02", "base 2").starts_with("The stomach calls for bicarbonate.")
    expect not send("teacher", "who").contains("away")
  })
}

test "a player who misses news for 20 seconds gets it, and stays" with scenarios {
  with_server(() => {
    ben = join_by_socket(open_table("teacher", ["ann", "cat"]), "ben")
    _ = send("teacher", "split 3\nstart")
    _ = fill_receive_buffer(ben)
    _ = send("ann", "pass")
    wait(20s)
    expect take_news(ben).contains("ben, your turn")
    wait(100s)
    expect not receive("teacher").contains("has left.")
  })
}

test "a client is put out just when it has taken none of its news for a minute" (
  steps: [(Traffic, Pause); 6],
) with scenarios {
  expect_to_be_put_out_only_for_missed_news(steps)
}

test "a flood of news doesn't save a lost client, and a slow reader isn't taken for one"
    with scenarios {
  much_news: List<(Traffic, Pause)> = [(:much_news, 0), (:much_news, 0)]
  sips: List<(Traffic, Pause)> = List.filled(4, (:takes_a_little, 50))
  sips_amid_news = sips.flat_map(sip => [sip, (:little_news, 0)])
  steps = each([(Traffic.little_news, 45)] + much_news, much_news + sips, sips_amid_news)
  expect_to_be_put_out_only_for_missed_news(steps)
}
