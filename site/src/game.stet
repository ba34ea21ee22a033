// The page's state: the saved game, and what the player is looking at.
import storage
import widgets/dialog
import widgets/toasts
import ./rules/diary { Diary }
import ./rules/prospects
import ./rules/shop { Move, Shop }
import ./words

pub type Selection = garment(id: Int) | scrap_bag | waste_pile

pub table Room | label: Str {
  workshop     | "Workshop"
  almanac      | "Almanac"
  cloth_book   | "Cloth book"
  ledger       | "Ledger"
}

live saved =
  storage.slot("nine-lives", Diary {}, from_text: Diary.read, on.outside_change: close_returns())

var chosen: Selection? = none
pub var room = Room.workshop

// The shop on the last day of the season that just ended, for as long as its returns are shown.
pub var last_season: Shop? = none

pub live shop = @saved.value.replay() catch _ { panic("only legal moves are saved or read") }

// The chosen garment may have been cut up since, perhaps in another tab.
pub live selection: Selection = match @chosen {
  some(:garment(id)) if not @shop.stock.is_whole(id) => first_on_rail(@shop)
  some(choice) => choice
  none => first_on_rail(@shop)
}

// The selected garment, if it's there to be rented, cut or dyed.
pub live in_hand: Int? = match @selection {
  :garment(id) if @shop.is_on_rail(id) and not @shop.is_closed => id
  else => none
}

pub live is_save_unreadable = @saved.is_unreadable
pub live can_undo = @saved.value.can_undo()

fn first_on_rail(shop: Shop) -> Selection {
  if shop.wardrobe().first_where(id => shop.is_on_rail(id)) is some(id) {
    :garment(id)
  } else {
    :scrap_bag
  }
}

pub fn enter(room: Room) { @room = room }

pub fn select(selection: Selection) {
  @chosen = selection
  @room = :workshop
}

// Returns false, and tells the player why, if the move is refused.
pub fn play(move: Move) -> ignorable Bool {
  (selected, first_new) = (@selection, @shop.stock.garments.size)
  @saved.change(diary => diary.record(move)) catch refusal {
    toasts.show(words.refusal(refusal), kind: :warning)
    return false
  }

  @chosen = if @shop.stock.is_whole(first_new) { :garment(first_new) } else { selected }
  true
}

pub fn undo() {
  move = @saved.change(diary => diary.undo()) else return
  match move {
    :cut(id, _) | :dye(id, _) | :serve(_, id) => select(:garment(id))
    else => {}
  }
}

// A season can't be taken back, so this asks first if it would turn away paying customers.
pub action end_season() {
  skip if running

  turn = @shop.turn
  missed = @shop.waiting().count(customer => prospects.best_for(@shop, customer) is not none)
  if missed > 0 {
    detail = "{missed.with_noun("customer", "customers")} would still take something from the rail."
    is_sure = await dialog.confirm("End the season already?", detail, accept: "End it anyway")

    // Another tab may have ended this season while the question was open.
    if not is_sure or @shop.turn != turn { return }
  }

  before = copy @shop
  if play(:end_season) {
    @last_season = before
    @chosen = none
    @room = if @shop.is_closed { :cloth_book } else { :workshop }
  }
}

pub fn close_returns() { @last_season = none }

pub fn any_village() -> u32 { u32(Random.below(1_000_000)) }

// Returns whether a new game was started.
pub fn ask_to_start_over(seed: u32) -> ignorable Bool {
  detail = "This shop and its cloth book will be lost."
  is_sure =
    await dialog.confirm("Start a new game?", detail, accept: "Start over", is_destructive: true)
  if is_sure { start_over(seed) }
  is_sure
}

pub fn start_over(seed: u32) {
  @saved.set(Diary { seed })
  @chosen = none
  @room = :workshop
}
