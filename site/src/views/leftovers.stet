// The scrap bag, whose squares can be sewn into patchwork, and the waste pile, whose squares can't.
import ../art/fabric { Picture, Squares }
import ../art/paths { unit }
import ../game
import ../rules/cloth { Square }
import ../rules/patterns { Pattern, Point, cuttable }
import ../rules/rent
import ../rules/shop { thread_price }
import ../words { pence }
import ./tray { Tray }

pub view ScrapBag() {
  var wish: Pattern? = none

  live stock = game.shop.stock
  live scraps = @stock.scraps().map(number => @stock.squares[number])
  live available = cuttable.filter(
    pattern => @stock.patchwork_for(pattern) is not none and not game.shop.is_closed
  )
  live chosen = @available.first_where(pattern => pattern == @wish)

  <Tray available={@available} chosen={@chosen} on.choose={@wish = value}/>
  if @chosen is some(pattern) and @stock.patchwork_for(pattern) is some(numbers) {
    (cloth, price) = (numbers.map(number => @stock.squares[number]), thread_price(pattern))
    <div class="stage"><div class="exhibit"><Picture pattern={pattern} cloth={cloth}/></div></div>
    <p role="status">
      "The soundest {cloth.size} scraps "
      if @stock.scraps_for(pattern).size < @scraps.size { "from larger garments " }
      "make a {pattern.noun()}"
      if pattern == :patch { "." } else { " of warmth {rent.warmth(pattern, cloth)}." }
    </p>
    <div class="row">
      <button on.click={@wish = none}>"Back in the bag"</button>
      <button
        class="primary end"
        disabled={price > game.shop.purse}
        on.click={game.play(:sew_patchwork(pattern))}
      >
        "Sew it for {pence(price)}"
      </button>
    </div>
  } else {
    <Heap cloth={@scraps} if_empty="The bag is empty. Offcuts end up here."/>
  }
}

pub view WastePile() {
  <Heap cloth={game.shop.stock.waste()} if_empty="Nothing has been wasted yet."/>
}

// Loose squares, piled so that each row is one shorter than the row beneath.
view Heap(cloth: [Square], if_empty: Str) {
  live base = (F64(cloth.size) * 2.0).sqrt().ceil().to_int_clamped(0, 999) + 3
  live places = heap_places(cloth.size, @base)
  live top = (@places.last()?.y else 0) - unit

  <div class="stage">
    if cloth.is_empty() {
      <p>{if_empty}</p>
    } else {
      <svg
        class="exhibit"
        role="img"
        aria-label="A heap of {cloth.size} squares"
        viewBox="-20 {@top} {@base * unit + 40} {2 * unit - @top}"
      >
        for position, at in @places key position {
          <g transform="translate({at.x} {at.y}) rotate({position * 47 % 60 - 30} 5 5)">
            <Squares points={[Point { x: 0, y: 0 }]} cloth={cloth[position..position + 1]}/>
          </g>
        }
      </svg>
    }
  </div>
}

fn heap_places(count: Size, base: Int) -> List<Point> {
  var places = List<Point>()
  for row in 0..base {
    for column in 0..base - row {
      places.push(Point { x: column * unit + row * unit / 2, y: -row * 8 })
    }
  }

  places.truncate(count)
  places
}
