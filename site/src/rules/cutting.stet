// Laying paper patterns over a garment, and cutting it up.
import json { Json }
import ./cloth { Square }
import ./patterns { Pattern, Point, Shape }
import ./promises {
  can_cut, can_pin, covers, is_cut, is_free, is_in, is_on_cloth, is_point_under, is_square_under,
}
import ./stock { Stock }
import ./sums { has_no_repeats }

part proofs/cutting

// A pattern that's been turned, and laid with its top left corner at x and y.
pub data Piece { pattern: Pattern, x: u8 = 0, y: u8 = 0, turns: u8 = 0 }
pub Piece is Json

pub type Misfit = off_the_cloth | on_worn_cloth | overlapping

// A garment that's spread on the table, with the pieces that are pinned to it so far.
pub type Layout { width: Int, height: Int, cloth: Map<Point, Square>, pinned: Set<Point> }

pub fn Piece.shape(self) -> Shape { @pattern.shape().turned(@turns) }

// The points that the piece covers, in the order of its slots.
pub fn Piece.points(self) -> List<Point> {
  claim result.size == @pattern.square_count()
  claim every slot, point in result { is_point_under(point, self, slot) }

  @shape().cells.map(cell => Point { x: cell.at.x + @x, y: cell.at.y + @y })
}

pub fn Layout.new(stock: Stock, id: Int, pieces: [Piece]) -> Layout {
  shape = stock.garments[id].pattern.shape()
  var cloth = Map<Point, Square>()
  for slot, square in stock.cloth_of(id) { cloth[shape.cells[slot].at] = square }
  pinned = Set.of(pieces.flat_map(piece => piece.points()))
  Layout { width: shape.width, height: shape.height, cloth, pinned }
}

pub fn Layout.misfit_at(self, point: Point) -> Misfit? {
  square = @cloth.get(point) else return :off_the_cloth
  if not square.can_be_sewn() { return :on_worn_cloth }
  if @pinned.has(point) { :overlapping } else { none }
}

// Why the piece can't be pinned where it is, or none if it can.
pub fn Layout.misfit(self, piece: Piece) -> Misfit? {
  piece.points().filter_map(point => @misfit_at(point)).first()
}

// Moves the piece's corner as near to x and y as the cloth's width and height allow.
pub fn Layout.moved(self, piece: Piece, x: Int, y: Int) -> Piece {
  shape = piece.shape()
  Piece {
    ..piece,
    x: u8(max(min(x, @width - shape.width), 0)),
    y: u8(max(min(y, @height - shape.height), 0)),
  }
}

// Gives the piece a quarter turn about its middle.
pub fn Layout.turned(self, piece: Piece) -> Piece {
  shift = (piece.shape().width - piece.shape().height) / 2
  @moved(Piece { ..piece, turns: (piece.turns + 1) % 4 }, piece.x + shift, piece.y - shift)
}

// The total wear under a shape whose corner is at x and y, or none if it can't be pinned there.
fn Layout.wear_under(self, shape: Shape, x: Int, y: Int) -> Int? {
  var total = 0
  for cell in shape.cells {
    point = Point { x: cell.at.x + x, y: cell.at.y + y }
    if @misfit_at(point) is not none { return none }
    total += (try @cloth.get(point)).wear
  }

  total
}

// Finds the least worn cloth that has room for the pattern. Of equal spots, it takes the one that
// leaves most room to its right. It looks no further ahead, since packing is the player's puzzle.
pub fn Layout.soundest_spot(self, pattern: Pattern) -> Piece? {
  var spots = List<(Piece, Int)>()
  for turns in 0..4 {
    shape = pattern.shape().turned(turns)
    for x in 0..=@width - shape.width {
      for y in 0..=@height - shape.height {
        wear = @wear_under(shape, x, y) else continue
        spots.push((Piece { pattern, x: u8(x), y: u8(y), turns: u8(turns) }, wear))
      }
    }
  }

  (best, _) = try spots.min_by(((piece, wear)) => (wear, piece.x + piece.shape().width))
  best
}

// How many squares a cut would leave for the scrap bag, and how many for the waste pile.
pub fn Layout.leftovers(self) -> (Int, Int) {
  scraps = @cloth.count((point, _) => @misfit_at(point) is none)
  (scraps, @cloth.count((_, square) => not square.can_be_sewn()))
}

// The numbers of the garment's squares that lie under the piece.
pub fn squares_under(stock: Stock, id: Int, piece: Piece) -> List<Int>? {
  require stock.is_whole(id)
  claim if is_on_cloth(stock, id, piece) { result is not none }
  claim if result is some(found) { found.size == piece.pattern.square_count() }
  claim if result is some(found) {
    every slot, number in found { is_square_under(stock, number, id, piece, slot) }
  }

  garment = stock.garments[id]
  points = garment.pattern.shape().points()
  var numbers = List<Int>()
  for slot, point in piece.points() {
    prove every number in 0..stock.squares.size {
      if is_square_under(stock, number, id, piece, slot)
          and stock.squares[number].place is :garment(_, held_at) {
        points[held_at] == point
      }
    }

    numbers.push(garment.squares[try points.find(point)])
  }

  numbers
}

// Returns the stock after the garment has been cut into these pieces, or none if one doesn't fit.
// With no pieces, the garment is just unpicked, unless it's a patch.
pub fn cut(stock: Stock, id: Int, pieces: [Piece]) -> Stock? {
  require stock.is_whole(id)
  claim if result is some(after) { is_cut(stock, after, id, pieces) }
  claim (result is not none) == can_cut(stock, id, pieces)

  if not stock.garments[id].pattern.can_be_unpicked() { return none }
  var after = copy stock
  after.unpick(id)
  for done, piece in pieces {
    invariant is_cut(stock, after, id, pieces[..done])

    // Each piece so far could be pinned beside those before it.
    invariant every position in 0..done { can_pin(stock, id, pieces[..position], pieces[position]) }

    if not piece.pattern.is_smaller_than(stock.garments[id].pattern) { return none }
    numbers = try squares_under(stock, id, piece)
    proof pinnable_squares_are_scraps(stock, after, id, pieces[..done], piece, numbers)
    if not after.has_scraps(numbers) { return none }
    after.sew(piece.pattern, numbers, :cut_from(id))
  }

  after
}
