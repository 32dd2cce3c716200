// The organs, and what each one is dealt.
import ./enzyme { Enzyme }

// "intestine" is the whole small intestine, for a team with one student to spare for it.
pub table Organ | absorbs: Bool {
  mouth         | false
  stomach       | false
  intestine     | true
  duodenum      | true
  jejunum       | true
  ileum         | true
}

pub const min_team_size = 3
pub const max_team_size = 5

pub type TeamSize = Int where min_team_size <= it <= max_team_size

// An organ, with the moves and the cards that it has.
pub data Station { organ: Organ, moves: Size, cards: List<Enzyme> }

fn station(organ: Organ, moves: Size, cards: [Enzyme]) -> Station {
  Station { organ, moves, cards: copy cards }
}

// The stations in the order that food meets them. A team has just enough moves for the club
// sandwich, so a change here needs a new winning plan in game.tests.
pub fn route(team_size: TeamSize) -> List<Station> {
  claim result.size == team_size
  claim result[0].organ == :mouth and result[1].organ == :stomach

  // So the report has an organ to name for each kind of missed cut.
  claim every card: Enzyme {
    any dealt in result { dealt.cards.has(card) }
  }

  mouth: List<Enzyme> = [:amylase, :amylase]
  stomach: List<Enzyme> = [:pepsin, :pepsin]
  match team_size {
    3 => [
      station(:mouth, 4, mouth),
      station(:stomach, 5, stomach),
      station(:intestine, 8, [
        :amylase,
        :maltase,
        :maltase,
        :trypsin,
        :trypsin,
        :peptidase,
        :peptidase,
        :lipase,
        :lipase,
      ]),
    ]
    4 => [
      station(:mouth, 3, mouth),
      station(:stomach, 5, stomach),
      station(:duodenum, 5, [:amylase, :trypsin, :trypsin, :lipase, :lipase]),
      station(:jejunum, 5, [:amylase, :maltase, :maltase, :peptidase, :peptidase, :lipase]),
    ]
    else => [
      station(:mouth, 3, mouth),
      station(:stomach, 4, stomach),
      station(:duodenum, 4, [:amylase, :trypsin, :trypsin, :lipase]),
      station(:jejunum, 4, [:amylase, :maltase, :maltase, :lipase, :lipase]),
      station(:ileum, 3, [:maltase, :maltase, :peptidase, :peptidase]),
    ]
  }
}
