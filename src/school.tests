// Has a new client open a table and leave, and returns the table's code.
fn School.open_and_desert(edit self, edit tx: Tx) -> Text {
  id = @arrive()
  @run(edit tx, id, :open)
  code = copy @clients.at(id).membership?.code else panic("no table was opened")
  @depart(edit tx, id)
  code
}

test "only deserted tables are closed, the oldest first" {
  var school = School {}, tx = Tx.for_test()
  rejoined = school.open_and_desert(edit tx)
  oldest = school.open_and_desert(edit tx)
  school.run(edit tx, school.arrive(), :join(rejoined, "ann"))
  for _ in 1..max_deserted { _ = school.open_and_desert(edit tx) }
  expect school.rooms.has(oldest)

  _ = school.open_and_desert(edit tx)
  expect school.rooms.has(rejoined) and not school.rooms.has(oldest)
  expect school.rooms.size() == max_deserted + 1 and school.clients.size() == 1
}

test "a client that stops reading is dropped, and the others carry on" {
  var school = School {}, tx = Tx.for_test()
  code = school.open_and_desert(edit tx)
  (asleep, awake) = (school.arrive(), school.arrive())
  school.run(edit tx, asleep, :join(code, "ann"))
  school.run(edit tx, awake, :join(code, "ben"))
  for _ in 0..100 {
    school.tell_table(edit tx, code, "x".repeat(1000))
    expect not school.take_outbox(awake).is_last
  }

  outbox = school.take_outbox(asleep)
  expect outbox.is_last and outbox.text.ends_with("! You fell too far behind. Goodbye.\n")
  expect outbox.text.size < max_outbox_size + 100
}
