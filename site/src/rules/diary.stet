// A game is saved as its seed and its moves. The shop is rebuilt by playing them again, so a save
// can't hold a shop that the rules wouldn't allow, and Undo only has to drop a move.
import json { Json }
import ./shop { Move, Refusal, Shop }

// Everyone's first game is in this village, whose first customers can all be served.
const first_village = 2

pub data Diary { seed: u32 = first_village, moves: List<Move> = [] }
pub Diary is Json

// Each change names the diary that the player saw, and fails with this if it's no longer the same.
pub data OutOfDate {}

pub fn Diary.replay(self) -> Shop fails Refusal {
  var shop = Shop(@seed)
  for move in @moves { shop.play(move) }
  shop
}

pub fn Diary.read(text: Str) -> Diary? {
  diary = try json.try_decode<Diary>(text)
  _ = diary.replay() catch _ { return none }
  diary
}

pub fn Diary.record(edit self, seen: Diary, move: Move) fails OutOfDate | Refusal {
  claim if succeeds { old self == seen } else { self == old self }
  claim if succeeds { @seed == old @seed and @moves == old @moves + [move] }

  if self != seen { fail OutOfDate {} }
  var shop = @replay()
  shop.play(move)
  @moves.push(move)
}

// A season that has ended can't be taken back.
pub fn Diary.can_undo(self) -> Bool { @moves.last() is some(move) and move != :end_season }

pub fn Diary.undo(edit self, seen: Diary) -> Move? fails OutOfDate {
  claim if succeeds { old self == seen } else { self == old self }

  // Undo takes back just the last move, unless that ended a season.
  claim @seed == old @seed
  claim if old self == seen and old @moves.last() is some(last) and last != :end_season {
    succeeds and result == last and @moves + [last] == old @moves
  } else {
    @moves == old @moves
  }

  if self != seen { fail OutOfDate {} }
  if @can_undo() { @moves.pop() } else { none }
}

pub fn Diary.start_over(edit self, seen: Diary, seed: u32) fails OutOfDate {
  claim if succeeds { old self == seen } else { self == old self }

  if self != seen { fail OutOfDate {} }
  self = Diary { seed }
}
