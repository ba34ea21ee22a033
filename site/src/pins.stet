// The patterns that are pinned to each garment and not yet cut. They're saved apart from the game,
// since pinning isn't a move.
//
// Pins go in just three cases, which are at the foot of this file: their cloth gets more worn,
// their garment's id passes to a new garment, or a new game begins. A cut leaves them, so that Undo
// gives them back.
import json { Json }
import storage
import ./game
import ./rules/cutting { Piece }
import ./rules/patterns { Pattern }

// One garment's pins, and the cloth that they were put in.
data Draft { id: Int, pattern: Pattern, wear: List<Int>, pieces: List<Piece> }
Draft is Json

live saved = storage.slot("nine-lives-pins", List<Draft>())

pub fn on_garment(id: Int) -> List<Piece> {
  draft = @saved.value.first_where(other => other.id == id) else return []
  if is_same_cloth(draft) { draft.pieces } else { [] }
}

pub fn set(id: Int, pieces: [Piece]) {
  // If another tab has moved on, the id may no longer be that of the garment on the screen.
  if not game.check_up_to_date() { return }
  draft = Draft { id, pattern: game.shop.pattern_of(id), wear: wear_of(id), pieces }
  @saved.change(drafts => {
    drafts.retain(other => other.id != id)
    drafts.push(draft)
  })
}

fn wear_of(id: Int) -> List<Int> { game.shop.stock.cloth_of(id).map(square => Int(square.wear)) }

// ---- When pins go ----

// Pieces fit only the cloth that they were pinned to, and a rental wears that. The pattern is
// compared for older saves, where a draft may be another garment's.
fn is_same_cloth(draft: Draft) -> Bool {
  draft.pattern == game.shop.pattern_of(draft.id) and draft.wear == wear_of(draft.id)
}

// A move numbers its new garments from `first_new`, and they mustn't get the pins of undone ones.
pub fn after_move(first_new: Int) {
  @saved.change(drafts => drafts.retain(draft => draft.id < first_new))
}

// A new game has its own garments, with the same ids as the last game's.
pub fn after_new_game() { @saved.set([]) }

// The game that stands in for an unreadable save is a new one too, at each load until it's saved.
task after_unreadable_save {
  run while game.is_save_unreadable

  after_new_game()
}
