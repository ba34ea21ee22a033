// Garment 1 is a cloak whose hem is threadbare. Each other square's wear is the number of its slot.
fn worn_cloak() -> Stock {
  var bolt = Stock()
  bolt.add_bolt(:madder)
  var stock = cut(bolt, 0, [Piece { pattern: :cloak }]) else panic("a cloak fits on a bolt")
  stock.wear(1, List.filled_by(46, slot => u8(if slot < 38 { slot } else { 80 })), 0)
  stock
}

// The cloth that the table shows under a piece. The shears find it in another way.
pub fn cloth_under(layout: Layout, piece: Piece) -> List<Square> {
  piece.points().filter_map(point => layout.cloth.get(point))
}

fn wear_of(stock: Stock, id: Int) -> List<Int> {
  stock.cloth_of(id).map(square => Int(square.wear))
}

test "a new garment has the wear that lay under its pattern, turned with it" {
  pieces = [
    Piece { pattern: :child_vest, x: 1, y: 1 },
    Piece { pattern: :cap, x: 4, y: 4, turns: 2 },
  ]
  after = cut(worn_cloak(), 1, pieces) else panic("both pieces fit")
  expect wear_of(after, 2) == [4, 6, 10, 11, 12, 16, 17, 18]
  expect wear_of(after, 3) == [36, 35, 29, 28, 27, 26]
  expect (after.scraps().size, after.waste().size) == (38 + 24, 8)
  expect Layout(worn_cloak(), 1, pieces).leftovers() == (24, 8)
}

test "each misfit is named" {
  layout = Layout(worn_cloak(), 1, [Piece { pattern: :patch, x: 2 }])
  expect layout.misfit(Piece { pattern: :patch }) == :off_the_cloth
  expect layout.misfit(Piece { pattern: :patch, y: 6 }) == :on_worn_cloth
  expect layout.misfit(Piece { pattern: :patch, x: 3 }) == :overlapping
  expect layout.misfit(Piece { pattern: :patch, x: 4 }) is none
}

test "a garment can't be recut as itself" {
  var stock = Stock()
  stock.add_bolt(:weld)
  expect cut(stock, 0, [Piece { pattern: :bolt }]) is none
}

test "the soundest spot is on the least worn cloth, if there's room at all" {
  layout = Layout(worn_cloak(), 1, [])
  expect layout.soundest_spot(:patch) == Piece { pattern: :patch, x: 2 }
  expect layout.soundest_spot(:cloak) is none
}

test "a piece can't be moved off the table" {
  layout = Layout(worn_cloak(), 1, [])
  expect layout.moved(Piece { pattern: :cap }, -3, 40) == Piece { pattern: :cap, x: 0, y: 5 }
}

test "the shears accept exactly the pieces that the table lets you pin" (tries: List<Piece>) {
  stock = worn_cloak()
  var pinned = List<Piece>()
  for wild in tries {
    piece = Piece { ..wild, x: wild.x % 8, y: wild.y % 7, turns: wild.turns % 4 }
    fits = Layout(stock, 1, pinned).misfit(piece) is none
    expect fits == (cut(stock, 1, pinned + [piece]) is not none)
    if fits { pinned.push(piece) }
  }
}
