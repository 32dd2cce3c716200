// Proves that a table gives away nothing about its teacher's key, except by `is_teacher_key`. Two
// tables that differ only in their keys give the same reply or refusal, and then still differ only
// in their keys. Nothing calls this code. A new public method of Room needs a proof here too.
part of room

spec fn are_twins(a: Room, b: Room) -> Bool {
  identical(a, Room { ..b, teacher_key: a.teacher_key })
}

type Outcome<T> = replied(T) | refused(Refusal)

fn outcome_of<T>(call: fn() -> T fails Refusal) -> Outcome<T> {
  :replied(call() catch refused { return :refused(refused) })
}

pub proof fn new_hides_key(key: Str, other_key: Str) {
  claim are_twins(Room.new(key), Room.new(other_key))
}

pub fn greeting_hides_key(room: Room, other_key: Text, person: Person) -> Bool fails nothing {
  claim result

  twin = Room { ..room, teacher_key: other_key }
  outcome_of(() => room.greeting(person)) == outcome_of(() => twin.greeting(person))
}

pub fn followers_hides_key(room: Room, other_key: Text, index: Size) -> Bool {
  claim result

  room.followers(index) == Room { ..room, teacher_key: other_key }.followers(index)
}

pub fn has_game_hides_key(room: Room, other_key: Text) -> Bool {
  claim result

  room.has_game() == Room { ..room, teacher_key: other_key }.has_game()
}

pub fn enter_hides_key(
  edit room: Room,
  other_key: Text,
  person: Person,
  id: ClientId,
) -> ProofOnly<Bool> fails nothing {
  claim result

  var twin = Room { ..room, teacher_key: other_key }
  agree = outcome_of(() => room.enter(person, id)) == outcome_of(() => twin.enter(person, id))
  proof_only(agree and are_twins(room, twin))
}

pub fn leave_hides_key(edit room: Room, other_key: Text, person: Person) -> ProofOnly<Bool>
    fails nothing {
  claim result

  var twin = Room { ..room, teacher_key: other_key }
  room.leave(person)
  twin.leave(person)
  proof_only(are_twins(room, twin))
}

pub fn run_hides_key(
  edit room: Room,
  other_key: Text,
  person: Person,
  command: TableCommand,
) -> ProofOnly<Bool> fails nothing {
  claim result

  var twin = Room { ..room, teacher_key: other_key }
  agree = outcome_of(() => room.run(person, command)) == outcome_of(() => twin.run(person, command))
  proof_only(agree and are_twins(room, twin))
}
