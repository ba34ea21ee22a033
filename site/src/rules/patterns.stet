// The tailor's paper patterns: the shape of each garment, whom it fits and how warm it is.
import json { Json }

pub type Build = child | adult

// The part of a garment that a square is in decides how fast it wears.
pub type Zone = shoulder | hem | edge | middle

pub data Point { x: Int, y: Int }
pub data Cell { at: Point, zone: Zone }

// A garment's squares are numbered as these cells are, row by row. That number is a square's slot.
pub data Shape { width: Int, height: Int, cells: List<Cell> }

// A bolt is worn uncut, as a wrap, so even new cloth belongs to a garment. A pattern with no
// build fits anyone. The warmth and the price, in pence, are those of new cloth.
pub table Pattern | label: Str      | build: Build? | warmth: u8 | price: u8 {
  bolt            | "Uncut wrap"    | none          | 7          | 0
  cloak           | "Cloak"         | Build.adult   | 10         | 80
  child_cloak     | "Child's cloak" | Build.child   | 10         | 48
  shawl           | "Shawl"         | Build.adult   | 7          | 36
  child_shawl     | "Child's shawl" | Build.child   | 7          | 28
  vest            | "Vest"          | Build.adult   | 5          | 36
  child_vest      | "Child's vest"  | Build.child   | 5          | 24
  cap             | "Cap"           | Build.adult   | 3          | 20
  child_cap       | "Child's cap"   | Build.child   | 3          | 16
  patch           | "Patch"         | none          | 0          | 10
}

pub Pattern is Json

// The nine patterns that can be laid on cloth.
pub const cuttable: List<Pattern> = Pattern.all.filter(pattern => pattern != :bolt)

// Each letter is a square of the shoulder, the hem, an edge or the middle.
table chart(pattern: Pattern) -> Text {
  :bolt        => "eeesssssseee {"emmmmmmmmmme ".repeat(5)}hhhhhhhhhhhh"
  :cloak       => "..eeee.. .ssmmss. .smmmms. .mmmmmm. emmmmmme emmmmmme hhhhhhhh"
  :child_cloak => "..ee.. .smms. .mmmm. emmmme hhhhhh"
  :shawl       => "ssmmss .emme. ..hh.."
  :child_shawl => "smmms .eme. ..h.."
  :vest        => "s..s emme mmmm hhhh"
  :child_vest  => "s.s mmm hmh"
  :cap         => ".ee. hmmh"
  :child_cap   => ".e. hmh"
  :patch       => "mm"
}

table zone_for(letter: u8) -> Zone? {
  's'  => Zone.shoulder
  'h'  => Zone.hem
  'e'  => Zone.edge
  'm'  => Zone.middle
  else => none
}

fn read_chart(text: Str) -> Shape {
  rows = text.words().list()
  var cells = List<Cell>()
  for y, row in rows {
    for x, letter in row.bytes {
      if zone_for(letter) is some(zone) { cells.push(Cell { at: Point { x, y }, zone }) }
    }
  }

  Shape { width: rows[0].size, height: rows.size, cells }
}

const shapes: List<Shape> = Pattern.all.map(pattern => read_chart(chart(pattern)))

pub fn Pattern.shape(self) -> read Shape { shapes[Int(self)] }

pub proof fn cells_are_apart(pattern: Pattern) {
  spec cells = pattern.shape().cells
  claim every later in 0..cells.size {
    every earlier in 0..later { cells[earlier].at != cells[later].at }
  }
}

pub fn Pattern.square_count(self) -> Size {
  claim result > 0

  @shape().cells.size
}

pub fn Pattern.is_smaller_than(self, other: Pattern) -> Bool {
  @square_count() < other.square_count()
}

// A patch's scraps could never be sewn again, since nothing is smaller.
pub fn Pattern.can_be_unpicked(self) -> Bool {
  claim result == any other: Pattern { other.is_smaller_than(self) }

  self != :patch
}

pub fn Pattern.fits(self, build: Build) -> Bool { @build is none or @build == build }

// No adult is squeezed into a child's garment, and no child is lost in an adult's.
claim every pattern: Pattern {
  pattern.fits(:adult) == (pattern is not :child_cloak | :child_shawl | :child_vest | :child_cap)
    and pattern.fits(:child) == (pattern is not :cloak | :shawl | :vest | :cap)
}

// The pattern's name as it's written in the middle of a sentence.
pub fn Pattern.noun(self) -> Text { @label.lower_ascii() }

pub fn Shape.points(self) -> List<Point> { @cells.map(cell => cell.at) }

// The x and y of a cell, once the shape has been turned clockwise.
pub spec fn Shape.turned_cell(self, slot: Int, quarters: Int) -> (Int, Int) {
  require 0 <= slot < @cells.size

  at = @cells[slot].at
  match quarters % 4 {
    0 => (at.x, at.y)
    1 => (@height - 1 - at.y, at.x)
    2 => (@width - 1 - at.x, @height - 1 - at.y)
    else => (at.y, @width - 1 - at.x)
  }
}

// Turns the shape clockwise. Each cell keeps its slot.
pub fn Shape.turned(self, quarters: Size) -> Shape {
  claim result.cells.size == @cells.size
  claim every slot, cell in result.cells { (cell.at.x, cell.at.y) == @turned_cell(slot, quarters) }

  var shape = self
  for done in 0..quarters {
    invariant (shape.width, shape.height)
      == if done % 2 == 0 { (@width, @height) } else { (@height, @width) }

    for edit cell in shape.cells {
      cell.at = Point { x: shape.height - 1 - cell.at.y, y: cell.at.x }
    }

    (shape.width, shape.height) = (shape.height, shape.width)
  }

  shape
}
