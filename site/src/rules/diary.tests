import ./robot { play_game }

test "a whole game reads back as the same shop" {
  robot = play_game(7)
  saved = json.encode(Diary { seed: 7, moves: robot.moves })
  expect Diary.read(saved) is some(diary) and diary.replay() == robot.shop
}

test "a move that the rules refuse is neither recorded nor read" {
  var diary = Diary {}
  expect diary.record(copy diary, :buy(:moss)) fails Refusal.too_poor
  expect diary.moves.is_empty()
  expect Diary.read(json.encode(Diary { moves: [:buy(:moss)] })) is none
}

test "an old save that sewed a cloak from a cloak's scraps isn't read" {
  moves: List<Move> = [:serve(:ned, 2), :cut(1, []), :sew_patchwork(:cloak)]
  expect Diary.read(json.encode(Diary { moves: moves[..2] })) is not none
  expect Diary.read(json.encode(Diary { moves })) is none
}

test "Undo goes back as far as the start of the season" {
  var diary = Diary { moves: [:serve(:tobias, 1), :end_season, :dye(1, :moss)] }
  expect diary.undo(copy diary) == Move.dye(1, :moss)
  expect diary.undo(copy diary) is none and diary.moves.size == 2
}

// A save holds only moves, so a change to the dice or the prices would rewrite players' games.
// These figures were recorded from the first version.
test "an old save still gives the same shop" {
  moves = [
    `{"serve":["tobias",1]},{"serve":["ned",2]},{"serve":["tilly",3]},"end_season"`,
    `{"cut":[1,[{"pattern":"vest","x":2,"y":2,"turns":1}]]},{"dye":[4,"elder"]}`,
    `{"serve":["anselm",4]},{"sew_patchwork":"child_vest"},{"serve":["pip",5]},"end_season"`,
  ]
  diary = Diary.read(`{"seed":2,"moves":[` + moves.join(",") + `]}`) else panic("the save is legal")
  shop = diary.replay()
  expect shop.purse == 240
  expect [2, 3, 4].map(id => shop.stock.cloth_of(id).sum(square => square.wear)) == [461, 816, 295]
  expect shop.stock.cloth_of(5).map(square => square.wear) == [33, 28, 11, 11, 11, 55, 8, 61]
  expect shop.customers().map(customer => customer.villager)
    == [:hilda, :pip, :wren, :osric, :rowan, :ned]
}
