// The scrap bag, whose squares can be sewn into patchwork, and the waste pile, whose squares can't.
import ../art/fabric { Mark, Marks, Picture, Squares }
import ../art/paths { unit }
import ../game
import ../rules/cloth { Square }
import ../rules/patterns { Pattern, Point, cuttable }
import ../rules/rent
import ../rules/shop { Shop, thread_price }
import ../words { pence }
import ./tray { Tray }

pub view ScrapBag() {
  var wish: Pattern? = none

  live stock = game.shop.stock
  live scraps = @stock.scraps()
  live available = cuttable.filter(
    pattern => @stock.patchwork_for(pattern) is not none and not game.shop.is_closed
  )
  live chosen = @available.first_where(pattern => pattern == @wish)

  <Tray
    available={@available}
    chosen={@chosen}
    on.choose={@wish = value}
    on.refuse={@wish = value}
  />
  <p id="bag-status" role="status">{status(game.shop, @wish)}</p>
  if @chosen is some(pattern) and @stock.patchwork_for(pattern) is some(numbers) {
    cloth = numbers.map(number => @stock.squares[number])
    <div class="stage">
      <div class="exhibit">
        <Picture pattern={pattern} cloth={cloth}>
          <Marks pattern={pattern} numbers={numbers} marked={game.marked}/>
        </Picture>
      </div>
    </div>
  } else {
    <Heap
      cloth={@scraps.map(number => @stock.squares[number])}
      marks={@scraps.map(number => game.marked.has(number))}
      if_empty="The bag is empty. Offcuts end up here."
    />
  }
  if @chosen is some(pattern) {
    price = thread_price(pattern)
    <div class="row">
      <button on.click={@wish = none}>"Back in the bag"</button>
      <button
        class="primary end"
        disabled={price > game.shop.purse}
        on.click={game.play(:sew_patchwork(pattern))}
      >
        "Sew it for {pence(price)}"
      </button>
    </div>
  }
}

// Says what the scraps would make, or why they can't.
fn status(shop: Shop, wish: Pattern?) -> Text {
  if shop.is_closed { return words.refusal(:closed) }
  pattern = wish else return "Choose a pattern to see what the scraps would make."
  (needed, usable) = (pattern.square_count(), shop.stock.scraps_for(pattern).size)
  numbers = shop.stock.patchwork_for(pattern) else {
    count = if usable == 0 { "none" } else { "{usable}" }
    return "A {pattern.noun()} needs {needed} scraps from larger garments, and {count} will do."
  }

  source = if usable < shop.stock.scraps().size { " from larger garments" } else { "" }
  var text = "The soundest {needed} scraps{source} make a {pattern.noun()}"
  if pattern != :patch {
    text.add(" of warmth {rent.warmth(pattern, numbers.map(number => shop.stock.squares[number]))}")
  }

  shortfall = thread_price(pattern) - shop.purse
  if shortfall > 0 {
    text.add(", but you're {pence(shortfall)} short for the thread")
  }

  text + "."
}

pub view WastePile() {
  <Heap cloth={game.shop.stock.waste()} if_empty="Nothing has been wasted yet."/>
}

// Loose squares, piled so that each row is one shorter than the row beneath. `marks` says which of
// them are marked.
view Heap(cloth: [Square], if_empty: Str, marks: [Bool] = []) {
  live base = (F64(cloth.size) * 2.0).sqrt().ceil().to_int_clamped(0, 999) + 3
  live places = heap_places(cloth.size, @base)
  live top = (@places.last()?.y else 0) - unit

  <div class="stage">
    if cloth.is_empty() {
      <p>{if_empty}</p>
    } else {
      <svg
        class="exhibit"
        role="img"
        aria-label="A heap of {cloth.size} squares"
        viewBox="-20 {@top} {@base * unit + 40} {2 * unit - @top}"
      >
        for position, at in @places key position {
          <g transform="translate({at.x} {at.y}) rotate({position * 47 % 60 - 30} 5 5)">
            <Squares points={[Point { x: 0, y: 0 }]} cloth={cloth[position..position + 1]}/>
            if marks.get(position) == true { <Mark/> }
          </g>
        }
      </svg>
    }
  </div>
}

fn heap_places(count: Size, base: Int) -> List<Point> {
  var places = List<Point>()
  for row in 0..base {
    for column in 0..base - row {
      places.push(Point { x: column * unit + row * unit / 2, y: -row * 8 })
    }
  }

  places.truncate(count)
  places
}
