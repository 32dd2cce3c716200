// Reads the reply to `open`, for the scripts here and for the tests in src/.

// What it takes to come to a table: its code, and for its teacher, the key.
pub data Invitation { code: Text, key: Text }

pub fn read_invitation(reply: Str) -> Invitation {
  code = word_after(reply, "Table ")
  Invitation { code, key: word_after(reply, "\n  resume {code} ") }
}

fn word_after(reply: Str, label: Str) -> Text {
  reply.cut_text(label).1?.words().first() else panic("no \"{label}\" in: {reply}")
}

pub fn Invitation.join_line(self, name: Str) -> Text { "join {@code} {name}" }

pub fn Invitation.resume_line(self) -> Text { "resume {@code} {@key}" }
