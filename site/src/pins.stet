// The patterns that are pinned to each garment and not yet cut. They're saved apart from the game,
// since pinning isn't a move.
import json { Json }
import storage
import ./rules/cutting { Piece }
import ./rules/patterns { Pattern }
import ./rules/stock { Stock }

// Pieces fit only the cloth that they were pinned to, and a rental wears that. A draft outlasts a
// cut, so that Undo gives it back. `pattern` is for older saves, where it may be another garment's.
data Draft { id: Int, pattern: Pattern, wear: List<Int>, pieces: List<Piece> }
Draft is Json

live saved = storage.slot("nine-lives-pins", List<Draft>())

fn wear_of(stock: Stock, id: Int) -> List<Int> {
  stock.cloth_of(id).map(square => Int(square.wear))
}

pub fn on_garment(stock: Stock, id: Int) -> List<Piece> {
  draft = @saved.value.first_where(other => other.id == id) else return []
  is_same_cloth = draft.pattern == stock.garments[id].pattern and draft.wear == wear_of(stock, id)
  if is_same_cloth { draft.pieces } else { [] }
}

pub fn set(stock: Stock, id: Int, pieces: [Piece]) {
  draft = Draft { id, pattern: stock.garments[id].pattern, wear: wear_of(stock, id), pieces }
  @saved.change(drafts => {
    drafts.retain(other => other.id != id)
    drafts.push(draft)
  })
}

// Keeps just the pins of the garments that were made before this one.
pub fn forget_from(id: Int) {
  @saved.change(drafts => drafts.retain(draft => draft.id < id))
}

pub fn clear() { @saved.set([]) }
