// The paper patterns on one garment: the piece that's held, and those that are pinned.
import ../game
import ../pins
import ../rules/cutting { Layout, Piece }
import ../rules/patterns { Pattern, Point, cuttable }

// The pins are saved, but the held piece lasts only while the garment is on the table.
pub helper pinning(id: Int) {
  pub var held: Piece? = none

  pub live pattern = game.shop.pattern_of(id)
  pub live pinned = pins.on_garment(id)
  pub live layout = Layout(game.shop.stock, id, @pinned)
  pub live is_bare = @held is none and @pinned.is_empty()

  // The points of the held piece that stop it from being pinned.
  pub live clashes =
    @held.map(piece => piece.points().filter(at => @layout.misfit_at(at) is not none)) else []

  // The patterns that there's still room for.
  pub live available = cuttable.filter(
    other => other.is_smaller_than(@pattern) and @layout.soundest_spot(other) is not none
  )

  pub fn pick_up(chosen: Pattern) { @held = @layout.soundest_spot(chosen) }

  pub fn move_to(corner: Point) {
    @held = @held.map(piece => @layout.moved(piece, corner.x, corner.y))
  }

  pub fn nudge(right: Int, down: Int) {
    @held = @held.map(piece => @layout.moved(piece, piece.x + right, piece.y + down))
  }

  pub fn turn() { @held = @held.map(piece => @layout.turned(piece)) }

  pub fn pin() {
    piece = @held else return
    if not @clashes.is_empty() { return }
    pins.set(id, @pinned + [piece])
    @held = none
  }

  // Unpins the piece that covers this point, if one does, and holds it.
  pub fn lift(at: Point) {
    position = @pinned.find_where(piece => piece.points().has(at)) else return
    @held = @pinned[position]
    unpin(position)
  }

  // Puts away the held piece, or else the one that was pinned last.
  pub fn take_off() {
    if @held is not none { @held = none } else if not @pinned.is_empty() { unpin(@pinned.size - 1) }
  }

  fn unpin(position: Int) { pins.set(id, @pinned[..position] + @pinned[position + 1..]) }
}
