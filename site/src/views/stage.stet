// What lies on the bench when nothing is being cut: a garment to look at, or a heap of squares.
import ../art/fabric { Mark, Marks, Picture, Squares }
import ../art/paths { unit }
import ../game
import ../rules/cloth { Square }
import ../rules/patterns { Pattern, Point }

// A garment of these squares, whether or not it's been sewn yet.
pub view Exhibit(pattern: Pattern, numbers: [Int]) {
  <div class="stage">
    <div class="exhibit">
      <Picture pattern={pattern} cloth={game.shop.stock.cloth_at(numbers)}>
        <Marks pattern={pattern} numbers={numbers} marked={game.marked}/>
      </Picture>
    </div>
  </div>
}

// Loose squares, piled so that each row is one shorter than the row beneath. `marks` says which of
// them are marked.
pub view Heap(cloth: [Square], if_empty: Str, marks: [Bool] = []) {
  live base = (F64(cloth.size) * 2.0).sqrt().ceil().to_int_clamped(0, 999) + 3
  live places = heap_places(cloth.size, @base)
  live top = (@places.last()?.y else 0) - unit

  <div class="stage">
    if cloth.is_empty() {
      <p>{if_empty}</p>
    } else {
      <svg
        class="exhibit"
        role="img"
        aria-label="A heap of {cloth.size} squares"
        viewBox="-20 {@top} {@base * unit + 40} {2 * unit - @top}"
      >
        for position, at in @places key position {
          <g transform="translate({at.x} {at.y}) rotate({position * 47 % 60 - 30} 5 5)">
            <Squares points={[Point { x: 0, y: 0 }]} cloth={cloth[position..position + 1]}/>
            if marks.get(position) == true { <Mark/> }
          </g>
        }
      </svg>
    }
  </div>
}

fn heap_places(count: Size, base: Int) -> List<Point> {
  var places = List<Point>()
  for row in 0..base {
    for column in 0..base - row {
      places.push(Point { x: column * unit + row * unit / 2, y: -row * 8 })
    }
  }

  places.truncate(count)
  places
}
