// What a table says to a command, and who it's for. school.stet delivers it.

pub type Reply =
  | to_sender(Text)
  | to_teacher(Text)
  | to_everyone(Text)
  | to_followers(team: Size, news: Text)

pub fn Reply.text(self) -> Str {
  match self {
    :to_sender(text) | :to_teacher(text) | :to_everyone(text) | :to_followers(_, text) => text
  }
}
