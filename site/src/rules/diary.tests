import ./robot { play_game }

test "a whole game reads back as the same shop" {
  robot = play_game(7)
  saved = json.encode(Diary { seed: 7, moves: robot.moves })
  expect Diary.read(saved) is some(diary) and diary.replay() == robot.shop
}

test "a move that the rules refuse is neither recorded nor read" {
  var diary = Diary {}
  expect diary.record(:buy(:moss)) fails Refusal.too_poor
  expect diary.moves.is_empty()
  expect Diary.read(json.encode(Diary { moves: [:buy(:moss)] })) is none
}

test "Undo goes back as far as the start of the season" {
  var diary = Diary { moves: [:serve(:tobias, 1), :end_season, :dye(1, :moss)] }
  expect diary.undo() == Move.dye(1, :moss)
  expect diary.undo() is none and diary.moves.size == 2
}
