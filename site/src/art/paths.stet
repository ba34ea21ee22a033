// SVG path data for shapes that are made of squares. A square is ten units wide.
import ../rules/patterns { Point }

pub const unit = 10

pub fn filled(points: [Point]) -> Text {
  points.map(at => "M{at.x * unit} {at.y * unit}h{unit}v{unit}h-{unit}z").join("")
}

// One square with a ragged hole in it, which is to be filled by the even-odd rule.
pub fn holed(at: Point) -> Text {
  filled([at]) + "m1.5 2 2.5-1 2 1 2.5-.5.5 3-1 1.5.5 2.5-3 .5-2-1-2 .5-.5-3 1-1.5z"
}

// The sides of these squares that have no neighbor.
pub fn outline(points: [Point]) -> Text {
  inside = Set.of(points.map(at => (at.x, at.y)))
  var path = ""
  for at in points {
    (left, top) = (at.x * unit, at.y * unit)
    if not inside.has((at.x, at.y - 1)) { path.add("M{left} {top}h{unit}") }
    if not inside.has((at.x, at.y + 1)) { path.add("M{left} {top + unit}h{unit}") }
    if not inside.has((at.x - 1, at.y)) { path.add("M{left} {top}v{unit}") }
    if not inside.has((at.x + 1, at.y)) { path.add("M{left + unit} {top}v{unit}") }
  }

  path
}

expect outline([Point { x: 0, y: 0 }, Point { x: 1, y: 0 }])
  == "M0 0h10M0 10h10M0 0v10M10 0h10M10 10h10M20 0v10"
