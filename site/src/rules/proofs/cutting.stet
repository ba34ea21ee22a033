part of cutting

spec fn are_under(stock: Stock, numbers: [Int], id: Int, piece: Piece) -> Bool {
  numbers.size == piece.pattern.square_count()
    and every slot, number in numbers { is_square_under(stock, number, id, piece, slot) }
}

// Once the earlier pieces are cut, another can be pinned just when its squares are still scraps.
proof fn pinnable_squares_are_scraps(
  stock: Stock,
  after: Stock,
  id: Int,
  pinned: [Piece],
  piece: Piece,
  numbers: [Int],
) {
  require stock.is_whole(id)
    and is_cut(stock, after, id, pinned)
    and are_under(stock, numbers, id, piece)
  require numbers.size < stock.garments[id].squares.size
  claim has_no_repeats(numbers)
  claim can_pin(stock, id, pinned, piece)
    == every number in numbers { after.squares[number].place == :scrap_bag }

  covers_just_these(stock, id, piece, numbers)
  prove every number in numbers {
    (after.squares[number].place == :scrap_bag) == is_free(stock, number, id, pinned)
  } by {
    free_square_is_scrap(stock, after, id, pinned, number)
  }
}

proof fn covers_just_these(stock: Stock, id: Int, piece: Piece, numbers: [Int]) {
  require stock.is_whole(id) and are_under(stock, numbers, id, piece)
  claim has_no_repeats(numbers) and is_on_cloth(stock, id, piece)
  claim every number in 0..stock.squares.size {
    covers(stock, number, id, piece) == numbers.has(number)
  }

  patterns.cells_are_apart(piece.pattern)
  patterns.cells_are_apart(stock.garments[id].pattern)
  prove every number in 0..stock.squares.size {
    every slot in 0..numbers.size {
      is_square_under(stock, number, id, piece, slot) == (numbers[slot] == number)
    }
  }
}

proof fn free_square_is_scrap(stock: Stock, after: Stock, id: Int, pinned: [Piece], number: Int) {
  require stock.is_whole(id) and is_cut(stock, after, id, pinned)
  require 0 <= number < stock.squares.size and is_in(stock.squares[number], id)
  claim (after.squares[number].place == :scrap_bag) == is_free(stock, number, id, pinned)

  first_new = stock.garments.size
  prove every position, piece in pinned {
    covers(stock, number, id, piece) == is_in(after.squares[number], first_new + position)
  } by {
    covers_just_these(stock, id, piece, after.garments[first_new + position].squares)
  }
}
