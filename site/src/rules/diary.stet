// A game is saved as its seed and its moves. The shop is rebuilt by playing them again, so a save
// can't hold a shop that the rules wouldn't allow, and Undo only has to drop a move.
import json { Json }
import ./shop { Move, Refusal, Shop }

// Everyone's first game is in this village, whose first customers can all be served.
const first_village = 2

pub data Diary { seed: u32 = first_village, moves: List<Move> = [] }
pub Diary is Json

pub fn Diary.replay(self) -> Shop fails Refusal {
  var shop = Shop(@seed)
  for move in @moves { shop.play(move) }
  shop
}

pub fn Diary.read(text: Str) -> Diary? {
  diary = try json.try_decode<Diary>(text)
  _ = diary.replay() catch _ { return none }
  diary
}

pub fn Diary.record(edit self, move: Move) fails Refusal {
  var shop = @replay()
  shop.play(move)
  @moves.push(move)
}

// A season that has ended can't be taken back.
pub fn Diary.can_undo(self) -> Bool { @moves.last() is some(move) and move != :end_season }

pub fn Diary.undo(edit self) -> Move? {
  if @can_undo() { @moves.pop() } else { none }
}
