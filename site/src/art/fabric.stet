// Draws cloth square by square. Fading shows as a paler color, and wear as a rougher texture.
import ../rules/cloth { Condition, Dye, Square, condition_of }
import ../rules/patterns { Pattern, Point }
import ./paths { unit }

// The hue, saturation and lightness of fresh dye.
table shade(dye: Dye) -> (Int, Int, Int) {
  :madder => (5, 62, 44)
  :weld   => (42, 76, 50)
  :moss   => (104, 36, 37)
  :woad   => (212, 52, 43)
  :elder  => (292, 34, 42)
}

fn faded_shade(square: Square) -> (Int, Int, Int) {
  (hue, saturation, lightness) = shade(square.dye)
  (hue, saturation * (130 - square.fade) / 130, lightness + (82 - lightness) * square.fade / 100)
}

// The page draws these once, and every piece of cloth refers to them.
pub view Textures() {
  <svg class="textures" aria-hidden="true">
    <defs>
      <pattern id="twill" width="2.5" height="2.5" patternUnits="userSpaceOnUse">
        <path
          d="M0 2.5 2.5 0M-1 1 1-1M1.5 3.5l2-2"
          stroke="#000"
          stroke-opacity=".11"
          stroke-width=".6"
        />
      </pattern>
      <pattern id="sound" width="10" height="10" patternUnits="userSpaceOnUse">
        <path
          d="M0 0h10v10H0z"
          fill="url(#twill)"
          stroke="#000"
          stroke-opacity=".16"
          stroke-width=".4"
        />
      </pattern>
      <pattern id="rubbed" width="10" height="10" patternUnits="userSpaceOnUse">
        <rect width="10" height="10" fill="url(#sound)"/>
        <path class="fuzz" d="m2 4.5 2-2M3.5 7l3.5-3.5M6.5 7.5 8 6"/>
      </pattern>
      <pattern id="thin" width="10" height="10" patternUnits="userSpaceOnUse">
        <rect width="10" height="10" fill="#20140c" fill-opacity=".2"/>
        <path class="fuzz" d="M1.5 3h7M1 5h8M2 7h6.5M3 1.5v7M5 1v8M7 2v6.5"/>
      </pattern>
      <pattern id="threadbare" width="10" height="10" patternUnits="userSpaceOnUse">
        <rect width="10" height="10" fill="#20140c" fill-opacity=".62"/>
        <path
          class="fuzz"
          d="M0 3q3 1.5 4 0M6 3.5q2-1 4-.5M0 7q5 1.5 10 0M3 0q-1 5 0 10M7.5 0q.5 2-.5 4M7 6.5q1 2 .5 3.5"
        />
      </pattern>
    </defs>
  </svg>
}

// Draws each square at the point that has the same position in its list.
pub view Squares(points: [Point], cloth: [Square]) {
  for slot, square in cloth key slot {
    at = points.get(slot) else continue
    (hue, saturation, lightness) = faded_shade(square)
    condition = condition_of(square.wear)
    <path
      class="square"
      data-condition={condition.name}
      d={if condition == :holed { paths.holed(at) } else { paths.filled([at]) }}
      fill="hsl({hue} {saturation}% {lightness}%)"
    />
  }

  for condition in [Condition.sound, :rubbed, :thin, :threadbare] {
    <path class="texture-{condition.name}" d={paths.filled(points_in(condition, points, cloth))}/>
  }
}

fn points_in(condition: Condition, points: [Point], cloth: [Square]) -> List<Point> {
  var found = List<Point>()
  for slot, at in points {
    if cloth.get(slot) is some(square) and condition_of(square.wear) == condition { found.push(at) }
  }

  found
}

// The clasps, buttons and fringes that make a grid of squares look like something to wear.
view Trimmings(pattern: Pattern) {
  live middle = pattern.shape().width * unit / 2
  live bottom = pattern.shape().height * unit

  match pattern {
    :cloak | :child_cloak => {
      <path class="opening" d="M{@middle - 9} 0l9 12 9-12M{@middle} 12V{@bottom}"/>
      <circle class="brass" cx={@middle} cy="12" r="3"/>
    }
    :vest | :child_vest => {
      <path class="opening" d="M{@middle} 10V{@bottom}"/>
      for y in 15..@bottom by 10 { <circle class="brass" cx={@middle} cy={y} r="1.6"/> }
    }
    :shawl | :child_shawl => <path
      class="fringe"
      d="M{@middle} {@bottom}v4m-3-4-1 3.5m7-3.5 1 3.5"
    />
    :cap | :child_cap => <circle class="bobble" cx={@middle} cy="-1.5" r="3"/>
    :patch => <path class="fringe" d="M4-1.5v3m6-3v3m6-3v3M4 8.5v3m6-3v3m6-3v3M-1.5 5h3m17 0h3"/>
    :bolt => {}
  }
}

// A garment, for use inside an <svg>.
pub view Sewn(pattern: Pattern, cloth: [Square]) {
  live points = pattern.shape().points()

  <Squares points={@points} cloth={cloth}/>
  <path class="seam" d={paths.outline(@points)}/>
  <Trimmings pattern={pattern}/>
}

// A narrow garment gets enough margin to make its picture this wide, so that it looks small.
const least_picture_width = 46

// A garment as a picture of its own.
pub view Picture(pattern: Pattern, cloth: [Square], children: view()) {
  live width = pattern.shape().width * unit
  live height = pattern.shape().height * unit
  live margin = max(5, (least_picture_width - @width) / 2)

  <svg
    class="picture"
    aria-hidden="true"
    viewBox="{-@margin} {-@margin} {@width + 2 * @margin} {@height + 2 * @margin}"
  >
    <Sewn pattern={pattern} cloth={cloth}/>
    children()
  </svg>
}

pub view Swatch(dye: Dye, wear: cloth.Percent = 0) {
  <svg class="swatch" viewBox="0 0 10 10" aria-hidden="true">
    <Squares points={[Point { x: 0, y: 0 }]} cloth={[Square { dye, wear, place: :scrap_bag }]}/>
  </svg>
}

// A chalk mark on each of a garment's squares that's among the marked ones, for use inside an
// <svg>. It's in the square's corner, so that the wear still shows.
pub view Marks(pattern: Pattern, numbers: [Int], marked: [Int]) {
  for slot, at in pattern.shape().points() key slot {
    if numbers.get(slot) is some(number) and marked.has(number) {
      <Mark x={at.x * unit + 3} y={at.y * unit + 3}/>
    }
  }
}

pub view Mark(x: Int = unit / 2, y: Int = unit / 2) {
  <path class="mark" d="M{x} {y - 2}l2 2-2 2-2-2z"/>
}

pub view MarkIcon() {
  <svg class="swatch" viewBox="2.5 2.5 5 5" aria-hidden="true"><Mark/></svg>
}
