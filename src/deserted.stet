// The tables that everyone has left. A table outlives its last connection, in case the classroom's
// network dropped, but only so many are kept.
import shared_state { Queue, Visitor }

// Games take most of the memory, and a table without one is too easy to make for it to push a game
// out. So each group has its own limit.
pub table Group | max_kept: Size {
  with_game     | 100
  without_game  | 1000
}

// For each group, the codes of its tables, with the one that has waited longest first.
pub type DesertedTables { groups: [Queue<Text>; 2] = [Queue(), Queue()] }

pub fn DesertedTables.new() -> DesertedTables { DesertedTables {} }

pub fn DesertedTables.visit(edit self, edit visitor: Visitor) {
  for edit codes in @groups { codes.visit(edit visitor) }
}

pub fn DesertedTables.count(self, group: Group) -> Size { @groups[Int(group)].size() }

pub fn DesertedTables.add(edit self, code: Str, group: Group) {
  @groups[Int(group)].push_back(code)
}

pub fn DesertedTables.remove(edit self, code: Str) {
  for edit codes in @groups { codes.retain(each => each != code) }
}

// Takes out the oldest table of a group that's past its limit, and returns its code.
pub fn DesertedTables.pop_excess(edit self) -> Text? {
  for group in Group.all {
    if @count(group) > group.max_kept { return @groups[Int(group)].pop_front() }
  }

  none
}
