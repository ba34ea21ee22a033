// A garment spread flat under its paper patterns. This reports the pointer in squares of cloth.
import ../art/fabric { Sewn }
import ../art/paths { unit }
import ../rules/cloth { Square }
import ../rules/cutting { Piece }
import ../rules/patterns { Pattern, Point }

const margin = 5

// A garment is scaled to fill the table's height, but one that's shorter than this fills only part.
const least_height = 46

// A position on the garment, measured in squares from its top left corner.
pub data Spot { x: F64, y: F64 }

pub fn Spot.point(self) -> Point {
  Point { x: @x.floor().to_int_clamped(-99, 99), y: @y.floor().to_int_clamped(-99, 99) }
}

// `clashes` are the points of the held piece that stop it from being pinned. `children` is drawn on
// the cloth, under the patterns.
pub view Board(
  pattern: Pattern,
  cloth: [Square],
  pinned: [Piece],
  held: Piece?,
  clashes: [Point],
  children: view(),
  on.point: Spot,
  on.press: Spot,
  on.turn,
  on.key: KeyEvent,
) {
  live width = pattern.shape().width * unit + 2 * margin
  live height = pattern.shape().height * unit + 2 * margin

  fn spot_of(event: PointerEvent) -> Spot {
    scale = F64(@width) / max(event.width, 1.0)
    Spot {
      x: (event.x * scale - F64(margin)) / F64(unit),
      y: (event.y * scale - F64(margin)) / F64(unit),
    }
  }

  <svg
    id="board"
    class.holding={held is not none}
    viewBox="{-margin} {-margin} {@width} {@height}"
    style.width="calc(var(--cloth-height) * {@width} / {max(@height, least_height)})"
    role="button"
    aria-label="The cloth. Arrow keys move the pattern, R turns it, and Enter pins it."
    tabindex="0"
    on.pointermove={on.point(spot_of(event))}
    on.click={on.press(spot_of(event))}
    on.contextmenu.prevent={on.turn()}
    on.keydown={on.key(event)}
  >
    <Sewn pattern={pattern} cloth={cloth}/>
    children()
    for position, piece in pinned key position {
      <g class="pinned"><Paper piece={piece}/></g>
    }
    if held is some(piece) {
      <g class="held" class.clashing={not clashes.is_empty()}><Paper piece={piece}/></g>
      for at in clashes key (at.x, at.y) {
        <path class="clash" d="M{at.x * unit + 3} {at.y * unit + 3}l4 4m0-4-4 4"/>
      }
    }
  </svg>
}

view Paper(piece: Piece) {
  (points, shape) = (piece.points(), piece.shape())
  x = Int(piece.x) * unit + shape.width * unit / 2
  y = Int(piece.y) * unit + shape.height * unit / 2

  <path class="tissue" d={paths.filled(points)}/>
  <path class="chalk" d={paths.outline(points)}/>
  <g transform="translate({x} {y}) rotate({Int(piece.turns % 2) * -90})">
    <text y="2.5">{piece.pattern.label}</text>
    <g class="pin">
      <path d="M-4-1.5 3-3.5"/>
      <circle cx="3" cy="-3.5" r="1.1"/>
    </g>
  </g>
}
