// Where patterns are pinned to a garment. The cloth isn't touched until the player cuts.
import icons { Icon }
import widgets/shortcuts { Command }
import ../art/fabric { Marks }
import ../game
import ../rules/cutting { Misfit, Piece }
import ../rules/patterns { Pattern }
import ../rules/previews { Preview }
import ../words
import ./board { Board, Spot }
import ./pinning { pinning }
import ./tray { Tray }

pub type Key = nudge(right: Int, down: Int) | turn | pin | take_off

// As a const, this would stop the proof in app.stet, which can't show that these are valid Keys.
pub live keys: List<Command<Key>> = [
  Command { id: :nudge(-1, 0), label: "Move the pattern left", keys: "left" },
  Command { id: :nudge(1, 0), label: "Move it right", keys: "right" },
  Command { id: :nudge(0, -1), label: "Move it up", keys: "up" },
  Command { id: :nudge(0, 1), label: "Move it down", keys: "down" },
  Command { id: :turn, label: "Turn it", keys: "r" },
  Command { id: :pin, label: "Pin it", keys: "enter" },
  Command { id: :take_off, label: "Take it off", keys: "escape" },
]

pub view CuttingTable(id: Int) {
  live papers = pinning(id)

  fn pick_up(pattern: Pattern) {
    @papers.pick_up(pattern)
    Window.focus("board")
  }

  <Tray available={@papers.available} chosen={@papers.held?.pattern} on.choose={pick_up(value)}/>
  <Cloth id={id} papers={@papers}/>
  <Status id={id} papers={@papers}/>
  <Buttons id={id} papers={@papers}/>
}

// The garment itself, which hears the pointer and the keys.
view Cloth(id: Int, papers: pinning) {
  var listener = shortcuts.Listener()

  // Puts the middle of the held piece under the pointer.
  fn follow(spot: Spot) {
    shape = papers.held?.shape() else return
    corner = Spot {
      x: spot.x - F64(shape.width - 1) / 2.0,
      y: spot.y - F64(shape.height - 1) / 2.0,
    }

    papers.move_to(corner.point())
  }

  // A press pins the held piece, or else lifts the one that's there.
  fn press(spot: Spot) {
    if papers.held is none {
      papers.lift(spot.point())
    } else {
      follow(spot)
      papers.pin()
    }
  }

  fn obey(key: Key) {
    match key {
      :nudge(right, down) => papers.nudge(right, down)
      :turn => papers.turn()
      :pin => papers.pin()
      :take_off => papers.take_off()
    }
  }

  <div class="stage">
    <Board
      pattern={papers.pattern}
      cloth={game.shop.stock.cloth_of(id)}
      pinned={papers.pinned}
      held={papers.held}
      clashes={papers.clashes}
      on.point={follow(value)}
      on.press={press(value)}
      on.turn={papers.turn()}
      on.key={if @listener.press(value, @keys) is some(key) { obey(key) }}
    >
      <Marks
        pattern={papers.pattern}
        numbers={game.shop.stock.garments[id].squares}
        marked={game.marked}
      />
    </Board>
  </div>
}

view Status(id: Int, papers: pinning) {
  <p id="table-status" role="status">
    if not papers.pattern.can_be_unpicked() {
      "Nothing is smaller than a patch, so it can't be cut or unpicked."
    } else if papers.held is some(piece) {
      if papers.layout.misfit(piece) is some(misfit) {
        {warning(misfit)}
      } else {
        {describe(previews.of_piece(game.shop, id, piece))}
      }
    } else if not papers.pinned.is_empty() {
      (scraps, waste) = papers.layout.leftovers()
      "Squares left over: {scraps} for the scrap bag, and {waste} for the waste pile."
    } else if papers.available.is_empty() {
      "No pattern fits on this cloth."
    } else {
      "Choose a pattern to lay on the cloth."
    }
  </p>
}

table warning(misfit: Misfit) -> Text {
  :off_the_cloth => "The pattern hangs over the edge."
  :on_worn_cloth => "Threadbare cloth won't hold a seam."
  :overlapping   => "Another pattern is in the way."
}

fn describe(preview: Preview) -> Text {
  if preview.pattern == :patch {
    if preview.fills.is_empty() { return "Click to pin the patch." }
    return "This patch would fill {words.whose(preview.fills)}. Click to pin it."
  }

  var text = "This {preview.pattern.noun()} would have warmth {preview.warmth}"
  if not preview.fills.is_empty() {
    text.add(", and fill {words.whose(preview.fills)}")
  } else if not preview.too_cold_for.is_empty() {
    text.add(", too cold for {words.whose(preview.too_cold_for)}")
  }

  text + ". Click to pin it."
}

view Buttons(id: Int, papers: pinning) {
  live is_holding = papers.held is not none
  live count = papers.pinned.size
  live can_unpick = papers.pattern.can_be_unpicked() and papers.is_bare

  <div class="row">
    <button disabled={not @is_holding} on.click={papers.turn()}>
      <Icon name={icons.rotate_cw}/>"Turn"
    </button>
    <button disabled={not @is_holding or not papers.clashes.is_empty()} on.click={papers.pin()}>
      <Icon name={icons.pin}/>"Pin"
    </button>
    <button disabled={papers.is_bare} on.click={papers.take_off()}>"Take off"</button>
    <button
      class="end"
      data-tip="Take the whole garment apart for the scrap bag"
      aria-disabled={not @can_unpick}
      on.click={if @can_unpick and game.play(:cut(id, [])) { game.select(:scrap_bag) }}
    >
      "Unpick"
    </button>
    <button
      class="primary"
      disabled={@count == 0 or @is_holding}
      on.click={game.play(:cut(id, papers.pinned))}
    >
      <Icon name={icons.scissors}/>
      if @count == 0 { "Cut" } else { "Cut {@count.with_noun("piece", "pieces")}" }
    </button>
  </div>
}
