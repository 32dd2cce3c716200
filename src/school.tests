import random
import ./deserted { Group }
import ../test/invitation { Invitation, read_invitation }

fn School.type_lines(edit self, id: ClientId, lines: Str) -> Text {
  var tx = Tx.for_test()
  for line in lines.lines() {
    @run(edit tx, id, command.parse(line) else panic("a blank line"))
  }

  @take_outbox(id).text
}

fn School.open_table(edit self, teacher: ClientId) -> Invitation {
  read_invitation(@type_lines(teacher, "open"))
}

// Has a new client open a table and leave, and returns the table's code.
fn School.open_and_desert(edit self, edit tx: Tx) -> Text {
  id = @arrive()
  code = @open_table(id).code
  @depart(edit tx, id)
  code
}

test "only deserted tables are closed, the oldest first" {
  var school = School {}, tx = Tx.for_test()
  rejoined = school.open_and_desert(edit tx)
  oldest = school.open_and_desert(edit tx)
  school.run(edit tx, school.arrive(), :join(rejoined, "ann"))
  for _ in 1..Group.without_game.max_kept { _ = school.open_and_desert(edit tx) }
  expect school.rooms.has(oldest)

  _ = school.open_and_desert(edit tx)
  expect school.rooms.has(rejoined) and not school.rooms.has(oldest)
  expect school.rooms.size() == Group.without_game.max_kept + 1 and school.clients.size() == 1
}

test "a lone teacher's resuming doesn't close someone else's table" {
  var school = School {}, tx = Tx.for_test()
  oldest = school.open_and_desert(edit tx)
  for _ in 1..Group.without_game.max_kept { _ = school.open_and_desert(edit tx) }
  (old_laptop, new_laptop) = (school.arrive(), school.arrive())
  Invitation { code, key } = school.open_table(old_laptop)
  resume = Command.resume(code, key)
  school.run(edit tx, new_laptop, resume)
  school.depart(edit tx, old_laptop)
  expect school.rooms.has(oldest)

  school.run(edit tx, new_laptop, :quit)
  school.depart(edit tx, new_laptop)
  expect not school.rooms.has(oldest) and school.rooms.size() == Group.without_game.max_kept
}

test "a line from a teacher's dismissed connection doesn't put the new one out" {
  var school = School {}, tx = Tx.for_test()
  (old_laptop, new_laptop) = (school.arrive(), school.arrive())
  Invitation { code, key } = school.open_table(old_laptop)
  resume = Command.resume(code, key)
  school.run(edit tx, new_laptop, resume)
  school.run(edit tx, old_laptop, resume)  // This was read before the goodbye could be sent.
  expect school.take_outbox(old_laptop).is_last
  expect school.is_at_table(new_laptop) and not school.take_outbox(new_laptop).is_last
}

test "a client that stops reading is dropped, and the others carry on" {
  var school = School {}, tx = Tx.for_test()
  code = school.open_and_desert(edit tx)
  (asleep, awake) = (school.arrive(), school.arrive())
  school.run(edit tx, asleep, :join(code, "ann"))
  school.run(edit tx, awake, :join(code, "ben"))
  for _ in 0..100 {
    school.tell_table(edit tx, code, "x".repeat(1000))
    expect not school.take_outbox(awake).is_last
  }

  outbox = school.take_outbox(asleep)
  expect outbox.is_last and outbox.text.ends_with("! You fell too far behind. Goodbye.\n")
  expect outbox.text.size < max_outbox_size + 100
}

// With so few clients and names, generated steps often meet.
type Sender = teacher | ann | ben | cat | dan

type Line =
  | join(Sender)
  | guess_key
  | resume
  | quit
  | seat(List<Sender>)
  | send(command.TableCommand)

fn Line.to_command(self, code: Str, key: Str) -> Command {
  match self {
    :join(student) => :join(code, student.name)
    :guess_key => :resume(code, "aa".repeat(15) + "bb")
    :resume => :resume(code, key)
    :quit => :quit
    :seat(team) => :at_table(:seat(team.map(student => command.Name(student.name))))
    :send(typed) => :at_table(typed)
  }
}

// Returns any refusal, and what each client is told. One whose connection ends gets a new one.
fn School.step(edit self, edit ids: List<ClientId>, sender: Sender, typed: Command) -> List<Text> {
  var tx = Tx.for_test(), heard = List<Text>()
  @run(edit tx, ids[Int(sender)], typed) catch refused { heard.push(refused.reason) }
  for edit id in ids {
    outbox = @take_outbox(id)
    heard.push(outbox.text)
    if outbox.is_last {
      @depart(edit tx, id)
      id = @arrive()
    }
  }

  heard
}

const first_steps: List<(Sender, Line)> = [
  (:ann, :join(:ann)),
  (:ben, :join(:ben)),
  (:cat, :join(:cat)),
  (:dan, :guess_key),
  (:teacher, :seat([:ann, :ben, :cat])),
  (:teacher, :send(:start(:cheese))),
  (:dan, :join(:dan)),
]

// Opens a table whose key is one byte repeated, takes the steps, and returns all that anyone is
// told. The key is only blanked out of the reply to `open`.
fn transcript(key_byte: u8, steps: [(Sender, Line)]) -> List<Text> {
  var school = School {}, tx = Tx.for_test(), heard = List<Text>()
  var ids = Sender.all.map(_ => school.arrive())
  key = List.filled(16, key_byte)
  for _ in 0..code_size { Random.below.answer_next(0) }
  Random.bytes.answer_next(key)
  school.run(edit tx, ids[0], :open)
  heard.push(school.take_outbox(ids[0]).text.replace(codec.hex(key), "KEY"))
  expect heard[0].contains("resume bbbbb KEY\n")

  for (sender, line) in steps {
    heard.append(school.step(edit ids, sender, line.to_command("bbbbb", codec.hex(key))))
  }

  heard
}

test "nothing but the reply to `open` depends on the teacher's key" (steps: List<(Sender, Line)>) {
  for size in 0..=first_steps.size {
    all = first_steps[..size] + steps
    expect transcript(0xaa, all) == transcript(0x13, all)
  }
}

test "tables and connections always agree on who is where" (steps: List<(Sender, Line, Bool)>) {
  var school = School {}, tx = Tx.for_test()
  codes = [school.open_and_desert(edit tx), school.open_and_desert(edit tx)]
  for code in codes { school.rooms.put(code, Room.new("key")) }
  var ids = Sender.all.map(_ => school.arrive())
  for (sender, line, is_first) in steps {
    _ = school.step(edit ids, sender, line.to_command(codes[if is_first { 0 } else { 1 }], "key"))
    for code in codes {
      members = ids.filter_map(id => {
        own = try school.clients.at(id).membership
        if own.code == code { (own.person, id) } else { none }
      })

      present = school.rooms.at(code).present
      expect present == Map.of_pairs(members) and present.size == members.size
    }

    empty = codes.map(code => school.rooms.at(code)).filter(room => room.present.is_empty())
    expect school.deserted.count(:with_game) == empty.count(room => room.has_game())
    expect school.deserted.count(:without_game) == empty.count(room => not room.has_game())
  }
}

// Which tables should be open. It knows only what was typed at each, and who came and went.
type Tables {
  occupied: Map<Text, ClientId> = Map(),  // Only teachers stay.
  keys: Map<Text, Text> = Map(),
  stages: Map<Text, Stage> = Map(),
  deserted: List<Text> = [],  // The oldest is first.
}

fn Tables.open(edit self, edit school: School) -> Text {
  id = school.arrive()
  Invitation { code, key } = school.open_table(id)
  @occupied[code] = id
  @keys[code] = key
  code
}

// How far a table's lesson had got when its students left.
type Stage = seated | in_play | finished | second_in_play | forgotten

// Three students come to a table, and leave when a new lesson has got this far.
fn Tables.teach(edit self, edit school: School, code: Str, stage: Stage) {
  var tx = Tx.for_test()
  students = List.filled_by(3, _ => school.arrive())
  for index, id in students { _ = school.type_lines(id, "join {code} s{index}") }
  hurry = "hurry mouth\nhurry stomach\nhurry intestine"
  if @stages.get(code) is some(:in_play | :second_in_play) {
    _ = school.type_lines(@occupied[code], hurry)
  }

  lunch = "split 3\nstart\n{hurry}"
  lines: Text = match stage {
    :seated => "split 3"
    :in_play => "split 3\nstart"
    :finished => lunch
    :second_in_play => "{lunch}\nstart"
    :forgotten => "{lunch}\nsplit 3"
  }

  _ = school.type_lines(@occupied[code], lines)
  for id in students { school.depart(edit tx, id) }
  @stages[code] = stage
}

fn Tables.has_game(self, code: Str) -> Bool {
  @stages.get(code) is some(:in_play | :finished | :second_in_play)
}

fn Tables.desert(edit self, edit school: School, code: Str, says_goodbye: Bool) {
  var tx = Tx.for_test()
  id = @occupied.swap_remove(code) else panic("nobody is there")
  if says_goodbye { _ = school.type_lines(id, "quit") }
  school.depart(edit tx, id)
  @deserted.push(code)
}

fn Tables.expect_agreement(edit self, school: School) {
  recent = @deserted.filter(code => @has_game(code)).last_items(100)
    + @deserted.filter(code => not @has_game(code)).last_items(1000)
  kept = Set.of(recent)
  @deserted.retain(code => kept.has(code))
  expect school.rooms.size() == @occupied.size + kept.size
  expect (@occupied.keys() + recent).all(code => school.rooms.has(code))
}

test "a table is closed only when it's deserted, and only by later ones of its own group" {
  var school = School {}, tables = Tables {}, rng = random.new(u64(each(0..30)))

  // Both groups begin at or near their limits.
  for index in 0..1090 {
    code = tables.open(edit school)
    if index % 11 == 0 { tables.teach(edit school, code, :finished) }
    tables.desert(edit school, code, says_goodbye: false)
  }

  for _ in 0..60 {
    // A teacher opens a table, or comes back to one that's nearly due to be closed.
    var code = tables.deserted[rng.below(30)]
    if rng.chance(0.3) {
      id = school.arrive()
      _ = school.type_lines(id, "resume {code} {tables.keys[code]}")
      tables.occupied[code] = id
      tables.deserted.retain(each => each != code)
    } else {
      code = tables.open(edit school)
    }

    if rng.chance(0.6) {
      tables.teach(edit school, code, Stage.all[rng.below(Stage.all.size)])
    }

    for each in tables.occupied.keys() {
      if rng.chance(0.4) {
        tables.desert(edit school, each, says_goodbye: rng.chance(0.5))
      }
    }

    tables.expect_agreement(school)
  }
}
