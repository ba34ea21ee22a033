// Where patterns are pinned to a garment. The cloth isn't touched until the player cuts.
import icons { Icon }
import widgets/shortcuts { Command }
import ../art/fabric { Marks }
import ../game
import ../pins
import ../rules/cutting { Layout, Misfit, Piece }
import ../rules/patterns { Pattern, cuttable }
import ../rules/previews { Preview }
import ../words
import ./board { Board, Spot }
import ./tray { Tray }

pub type Key = nudge(right: Int, down: Int) | turn | pin | take_off

// As a const, this would stop the proof in app.stet, which can't show that these are valid Keys.
pub live keys: List<Command<Key>> = [
  Command { id: :nudge(-1, 0), label: "Move the pattern left", keys: "left" },
  Command { id: :nudge(1, 0), label: "Move it right", keys: "right" },
  Command { id: :nudge(0, -1), label: "Move it up", keys: "up" },
  Command { id: :nudge(0, 1), label: "Move it down", keys: "down" },
  Command { id: :turn, label: "Turn it", keys: "r" },
  Command { id: :pin, label: "Pin it", keys: "enter" },
  Command { id: :take_off, label: "Take it off", keys: "escape" },
]

table warning(misfit: Misfit) -> Text {
  :off_the_cloth => "The pattern hangs over the edge."
  :on_worn_cloth => "Threadbare cloth won't hold a seam."
  :overlapping   => "Another pattern is in the way."
}

pub view CuttingTable(id: Int) {
  var held: Piece? = none
  var listener = shortcuts.Listener()

  live pattern = game.shop.pattern_of(id)
  live pinned = pins.on_garment(id)
  live can_unpick = @pattern.can_be_unpicked() and @held is none and @pinned.is_empty()
  live layout = Layout(game.shop.stock, id, @pinned)
  live clashes =
    @held.map(piece => piece.points().filter(at => @layout.misfit_at(at) is not none)) else []
  live available = cuttable.filter(
    other => other.is_smaller_than(@pattern) and @layout.soundest_spot(other) is not none
  )

  fn pick_up(chosen: Pattern) {
    @held = @layout.soundest_spot(chosen)
    Window.focus("board")
  }

  fn unpin(position: Int) { pins.set(id, @pinned[..position] + @pinned[position + 1..]) }

  // Puts the middle of the held piece under the pointer.
  fn follow(spot: Spot) {
    piece = @held else return
    shape = piece.shape()
    corner = Spot {
      x: spot.x - F64(shape.width - 1) / 2.0,
      y: spot.y - F64(shape.height - 1) / 2.0,
    }.point()

    @held = @layout.moved(piece, corner.x, corner.y)
  }

  // A press pins the held piece, or else lifts the one that's there.
  fn press(spot: Spot) {
    if @held is not none {
      follow(spot)
      run(:pin)
    } else if @pinned.find_where(piece => piece.points().has(spot.point())) is some(position) {
      @held = @pinned[position]
      unpin(position)
    }
  }

  fn run(key: Key) {
    piece = @held else {
      if key == :take_off and not @pinned.is_empty() { unpin(@pinned.size - 1) }
      return
    }

    match key {
      :nudge(right, down) => @held = @layout.moved(piece, piece.x + right, piece.y + down)
      :turn => @held = @layout.turned(piece)
      :pin => if @layout.misfit(piece) is none {
        pins.set(id, @pinned + [piece])
        @held = none
      }
      :take_off => @held = none
    }
  }

  <Tray available={@available} chosen={@held?.pattern} on.choose={pick_up(value)}/>
  <div class="stage">
    <Board
      pattern={@pattern}
      cloth={game.shop.stock.cloth_of(id)}
      pinned={@pinned}
      held={@held}
      clashes={@clashes}
      on.point={follow(value)}
      on.press={press(value)}
      on.turn={run(:turn)}
      on.key={if @listener.press(value, @keys) is some(key) { run(key) }}
    >
      <Marks
        pattern={@pattern}
        numbers={game.shop.stock.garments[id].squares}
        marked={game.marked}
      />
    </Board>
  </div>
  <p id="table-status" role="status">
    if @pattern.can_be_unpicked() {
      if @held is some(piece) {
        match @layout.misfit(piece) {
          some(misfit) => "{warning(misfit)}"
          none => "{describe_held(previews.of_piece(game.shop, id, piece))}"
        }
      } else {
        {status(@layout, @pinned, @available.is_empty())}
      }
    } else {
      "Nothing is smaller than a patch, so it can't be cut or unpicked."
    }
  </p>
  <div class="row">
    <button disabled={@held is none} on.click={run(:turn)}>
      <Icon name={icons.rotate_cw}/>"Turn"
    </button>
    <button disabled={@held is none or not @clashes.is_empty()} on.click={run(:pin)}>
      <Icon name={icons.pin}/>"Pin"
    </button>
    <button disabled={@held is none and @pinned.is_empty()} on.click={run(:take_off)}>
      "Take off"
    </button>
    <button
      class="end"
      data-tip="Take the whole garment apart for the scrap bag"
      aria-disabled={not @can_unpick}
      on.click={if @can_unpick and game.play(:cut(id, [])) { game.select(:scrap_bag) }}
    >
      "Unpick"
    </button>
    <button
      class="primary"
      disabled={@pinned.is_empty() or @held is not none}
      on.click={game.play(:cut(id, @pinned))}
    >
      <Icon name={icons.scissors}/>
      if @pinned.is_empty() { "Cut" } else { "Cut {@pinned.size.with_noun("piece", "pieces")}" }
    </button>
  </div>
}

fn describe_held(preview: Preview) -> Text {
  if preview.pattern == :patch {
    if preview.fills.is_empty() { return "Click to pin the patch." }
    return "This patch would fill {words.whose(preview.fills)}. Click to pin it."
  }

  var text = "This {preview.pattern.noun()} would have warmth {preview.warmth}"
  if not preview.fills.is_empty() {
    text.add(", and fill {words.whose(preview.fills)}")
  } else if not preview.too_cold_for.is_empty() {
    text.add(", too cold for {words.whose(preview.too_cold_for)}")
  }

  text + ". Click to pin it."
}

fn status(layout: Layout, pinned: [Piece], is_full: Bool) -> Text {
  if pinned.is_empty() {
    return if is_full {
      "No pattern fits on this cloth."
    } else {
      "Choose a pattern to lay on the cloth."
    }
  }

  (scraps, waste) = layout.leftovers()
  "Squares left over: {scraps} for the scrap bag, and {waste} for the waste pile."
}
