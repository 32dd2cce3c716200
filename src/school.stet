// The state that all connections share: the tables, and an outbox for each client. A change runs on
// a draft, so a command that's refused or panics leaves everything as it was.
import codec
import shared_state { SharedState, Table, Tx, Visitor }
import tasks
import ./command { Command, refusal }
import ./deserted { DesertedTables }
import ./guide
import ./person { ClientId, Person }
import ./reply { Reply }
import ./room { Room }

// Without vowels, a code can't spell a word. Without l, it can't be misread as a 1.
const code_letters: Str = "bcdfghjkmnpqrstvwxz"
const code_size = 5

const max_outbox_size = 64 << 10  // A client that falls further behind than this is disconnected.
const any_output_added = tasks.Notify.new()

pub fn output_added(id: ClientId) -> tasks.Notify { any_output_added.derive(Int(id)) }

// What a client has yet to be sent. If `is_last` is set, its connection ends after that.
pub data Outbox { text: Text = "", is_last: Bool = false }

data Membership { code: Text, person: Person }
data Client { outbox: Outbox = Outbox {}, membership: Membership? = none }

pub shared port Shared = SharedState<School>

pub type School {
  clients: Table<ClientId, Client> = Table(),
  rooms: Table<Text, Room> = Table(),
  deserted: DesertedTables = DesertedTables(),  // The rooms with nobody present.
  arrivals: Int = 0,
}

fn School.visit_tables(edit self, edit visitor: Visitor) {
  @clients.visit(edit visitor)
  @rooms.visit(edit visitor)
  @deserted.visit(edit visitor)
}

pub fn new() -> SharedState<School> { shared_state.new(School {}, School.visit_tables) }

pub fn School.arrive(edit self) -> ClientId {
  @arrivals += 1
  @clients.put(ClientId(@arrivals), Client {})
  ClientId(@arrivals)
}

pub fn School.depart(edit self, edit tx: Tx, id: ClientId) {
  @leave_table(edit tx, id)
  @clients.remove(id)

  // This isn't in `leave_table`, since a table is empty for a moment as its lone teacher resumes.
  while @deserted.pop_excess() is some(code) { @rooms.remove(code) }
}

pub fn School.is_at_table(self, id: ClientId) -> Bool { @clients.at(id).membership is not none }

pub fn School.has_output(self, id: ClientId) -> Bool { @clients.at(id).outbox.text != "" }

pub fn School.take_outbox(edit self, id: ClientId) -> Outbox {
  replace(edit @clients.at_to_edit(id).outbox, Outbox {})
}

pub fn School.run(edit self, edit tx: Tx, id: ClientId, command: Command) {
  // The sender's own table is given the command that was typed, in the sender's own name.
  claim before Room.run(room, sender, given) {
    (old @clients).get(id)?.membership is some(own)
      and identical(room, (old @rooms).at(own.code))
      and sender == own.person
      and command == :at_table(given)
  }

  // It's given it just once, and only the table can refuse it.
  claim if command is :at_table(_) and (old @clients).get(id)?.membership is not none {
    Room.run.calls.size == 1
  }

  claim if fails { Room.run never returned _ }

  // Each of its replies is passed on whole, at that table.
  claim after Room.run returned replies {
    (old @clients).get(id)?.membership is some(own)
      and School.deliver_all(sender: id, code: own.code, replies: replies) called
  }

  // Someone is only let in as a teacher by opening a table, or with that table's own key.
  claim before School.enter(_, _, entrant, table, role) {
    entrant == id and match command {
      :open => role == :teacher and not (old @rooms).has(table)
      :join(code, name) => table == code and role == :student(name)
      :resume(code, key) => table == code
        and role == :teacher
        and (old @rooms).get(code) is some(room)
        and room.is_teacher_key(key)
      else => false
    }
  }

  // Whatever a client sends once it has been sent away, nothing comes of it.
  claim if (old @clients).get(id) is some(own) and own.outbox.is_last and own.membership is none {
    identical(self, old self)
  }

  claim never uses Room.enter except [School.enter]
  claim never uses Room.is_teacher_key except [School.resume]

  // A line may have been read just as its client was dismissed.
  if @clients.at(id).outbox.is_last and not @is_at_table(id) { return }

  match command {
    :help => @tell(edit tx, id, guide.help)
    :cards => @tell(edit tx, id, guide.cards())
    :menu => @tell(edit tx, id, guide.sandwiches())
    :open => @open(edit tx, id)
    :join(code, name) => @enter(edit tx, id, code, :student(name))
    :resume(code, key) => @resume(edit tx, id, code, key)
    :at_table(table_command) => {
      Membership { code, person } = copy @clients.at(id).membership
        else fail refusal("You aren't at a table. Type `join CODE NAME`, or `open` to teach.")
      replies = @rooms.at_to_edit(code).run(person, table_command)
      @deliver_all(edit tx, id, code, replies)
    }
    :quit => @dismiss(edit tx, id, "Goodbye.\n")
  }
}

fn random_code() -> Text {
  var code = ""
  for _ in 0..code_size { code.push(code_letters[Random.below(code_letters.size)]) }
  code
}

fn School.open(edit self, edit tx: Tx, id: ClientId) {
  var code = random_code()
  while @rooms.has(code) { code = random_code() }
  key = codec.hex(Random.bytes(16))
  @rooms.put(code, Room.new(key))
  @tell(edit tx, id, "Table {code} is open. Students type: join {code} NAME\n")
  @tell(edit tx, id, "Keep this private, in case you're cut off:\n  resume {code} {key}\n")
  @enter(edit tx, id, code, :teacher)
}

// The old connection may be dead without the server knowing yet, so the key takes its place.
fn School.resume(edit self, edit tx: Tx, id: ClientId, code: Str, key: Str) {
  @require_no_table(id)
  room = @rooms.get(code) else fail refusal("No table has that code.")
  if not room.is_teacher_key(key) { fail refusal("That isn't the table's key.") }
  if room.present.get(:teacher) is some(earlier) {
    @dismiss(edit tx, earlier, "! You've resumed from another connection. Goodbye.\n")
  }

  @enter(edit tx, id, code, :teacher)
}

fn School.require_no_table(self, id: ClientId) {
  if @is_at_table(id) { fail refusal("You're already at a table.") }
}

fn School.enter(edit self, edit tx: Tx, id: ClientId, code: Str, person: Person) {
  claim before Room.enter(_, role, entrant) { role == person and entrant == id }

  @require_no_table(id)
  edit room = @rooms.get_to_edit(code) else fail refusal("No table has that code.")
  if room.present.is_empty() { @deserted.remove(code) }
  room.enter(person, id)
  greeting = room.greeting(person)
  @clients.at_to_edit(id).membership = Membership { code, person }
  @tell_table(edit tx, code, "{person.title()} is here.\n")
  @tell(edit tx, id, greeting)
}

fn School.leave_table(edit self, edit tx: Tx, id: ClientId) {
  Membership { code, person } = @clients.at_to_edit(id).membership.take() else return
  @rooms.at_to_edit(code).leave(person)
  @tell_table(edit tx, code, "{person.title()} has left.\n")
  room = @rooms.at(code)
  if room.present.is_empty() {
    @deserted.add(code, if room.has_game() { :with_game } else { :without_game })
  }
}

fn School.tell(edit self, edit tx: Tx, id: ClientId, text: Str) {
  edit outbox = @clients.at_to_edit(id).outbox
  if outbox.is_last { return }
  outbox.is_last = outbox.text.size + text.size > max_outbox_size
  outbox.text.add(if outbox.is_last { "! You fell too far behind. Goodbye.\n" } else { text })
  tx.wake_all(output_added(id))
}

fn School.tell_table(edit self, edit tx: Tx, code: Str, text: Str) {
  spec listeners = (old @rooms).at(code).present.values()
  claim every listener in listeners { School.tell(id: listener, text: text) called }
  claim before School.tell(_, _, told, _) { listeners.has(told) }

  for id in @rooms.at(code).present.values() { @tell(edit tx, id, text) }
}

fn School.deliver_all(edit self, edit tx: Tx, sender: ClientId, code: Str, replies: [Reply]) {
  claim every reply in replies {
    School.deliver(sender: sender, code: code, reply: reply) called
  }

  for reply in replies { @deliver(edit tx, sender, code, reply) }
}

spec fn meant_for(reply: Reply, room: Room, sender: ClientId) -> [ClientId] {
  match reply {
    :to_sender(_) => [sender]
    :to_teacher(_) => if room.present.get(:teacher) is some(teacher) { [teacher] } else { [] }
    :to_everyone(_) => room.present.values()
    :to_followers(team, _) => room.followers(team)
  }
}

fn School.deliver(edit self, edit tx: Tx, sender: ClientId, code: Str, reply: Reply) {
  require @rooms.has(code)

  // A reply goes to all that it's meant for, and to nobody else.
  spec listeners = meant_for(reply, (old @rooms).at(code), sender)
  claim every listener in listeners { School.tell(id: listener, text: reply.text()) called }
  claim before School.tell(_, _, told, _) { listeners.has(told) }

  match reply {
    :to_sender(text) => @tell(edit tx, sender, text)
    :to_teacher(text) => {
      if @rooms.at(code).present.get(:teacher) is some(teacher) { @tell(edit tx, teacher, text) }
    }
    :to_everyone(text) => @tell_table(edit tx, code, text)
    :to_followers(team, news) => {
      for id in @rooms.at(code).followers(team) { @tell(edit tx, id, news) }
    }
  }
}

// Ends a client's connection, and frees its name at once.
fn School.dismiss(edit self, edit tx: Tx, id: ClientId, goodbye: Str) {
  @leave_table(edit tx, id)
  @tell(edit tx, id, goodbye)
  @clients.at_to_edit(id).outbox.is_last = true
}
