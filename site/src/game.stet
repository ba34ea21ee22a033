// The page's state: the saved game, and what the player is looking at.
import storage
import widgets/dialog
import widgets/toasts
import ./pins
import ./rules/diary { Diary, Obstacle, OutOfDate }
import ./rules/orders { Order }
import ./rules/prospects
import ./rules/shop { Move, Refusal, Shop }
import ./rules/village { Villager }
import ./words

pub type Selection = garment(id: Int) | scrap_bag | waste_pile

pub table Room | label: Str {
  workshop     | "Workshop"
  almanac      | "Almanac"
  cloth_book   | "Cloth book"
  ledger       | "Ledger"
}

live saved =
  storage.slot("nine-lives", Diary {}, from_text: Diary.read, on.outside_change: close_returns())

var chosen: Selection? = none
var chosen_order: Order? = none
pub var room = Room.workshop

// The shop on the last day of the season that just ended, for as long as its returns are shown.
pub var last_season: Shop? = none

pub live shop = @saved.value.replay() catch _ { panic("only legal moves are saved or read") }

// The chosen garment may have been cut up since, perhaps in another tab.
pub live selection: Selection = match @chosen {
  some(:garment(id)) if not @shop.stock.is_whole(id) => first_on_rail(@shop)
  some(choice) => choice
  none => first_on_rail(@shop)
}

// The selected garment, if it's there to be rented, cut or dyed.
pub live in_hand: Int? = match @selection {
  :garment(id) if @shop.is_on_rail(id) and not @shop.is_closed => id
  else => none
}

// The order whose cloth is marked, for as long as it's open.
pub live order: Order? = @shop.open_orders().first_where(open => open == @chosen_order)

// The numbers of that order's squares.
pub live marked: List<Int> = match @order {
  some(open) => @shop.stock.garments[open.source].squares
  none => []
}

pub live is_save_unreadable = @saved.is_unreadable
pub live can_undo = @saved.value.can_undo()

fn first_on_rail(shop: Shop) -> Selection {
  if shop.wardrobe().first_where(id => shop.is_on_rail(id)) is some(id) {
    :garment(id)
  } else {
    :scrap_bag
  }
}

pub fn enter(room: Room) { @room = room }

pub fn select(selection: Selection) {
  @chosen = selection
  @room = :workshop
}

pub fn choose_order(choice: Order?) { @chosen_order = choice }

// Every change is tried through this, which returns false and tells the player why if it fails.
// A tab that has fallen behind another catches up.
fn attempt(change: fn() fails OutOfDate | Refusal | Obstacle) -> ignorable Bool {
  change() catch failure {
    if failure is OutOfDate(_) { @saved.read_again() }
    reason: Text = match failure {
      OutOfDate(_) => "The game has moved on in another tab, so take another look."
      Refusal(refusal) => words.refusal(refusal)
      Obstacle(obstacle) => words.obstacle(obstacle)
    }

    toasts.show(reason, kind: :warning)
    return false
  }

  true
}

// Whether the saved game is still the one on the screen. This is for changes that are saved apart
// from it, and it writes nothing.
pub fn check_up_to_date() -> Bool {
  seen = copy @saved.value
  @saved.read_again()
  attempt(() => @saved.value.check_is(seen))
}

// Returns false, and tells the player why, if the move is refused.
pub fn play(move: Move) -> ignorable Bool { play_after(@saved.value, move) }

fn play_after(take seen: Diary, move: Move) -> Bool {
  (selected, first_new) = (@selection, @shop.stock.garments.size)
  attempt(() => {
    @saved.change(diary => diary.record(seen, move))
    pins.after_move(first_new)
    @chosen = if @shop.stock.is_whole(first_new) { :garment(first_new) } else { selected }
  })
}

pub fn undo() {
  seen = copy @saved.value
  attempt(() => {
    undone = @saved.change(diary => diary.undo(seen))
    if undone is some(:cut(id, _) | :dye(id, _) | :serve(_, id)) { select(:garment(id)) }
  })
}

pub fn take_back(villager: Villager) {
  seen = copy @saved.value
  attempt(() => {
    deal = @saved.change(diary => diary.take_back(seen, villager))
    select(:garment(deal.garment))
  })
}

// A season can't be taken back, so this asks first if anyone is still waiting.
pub action end_season() {
  skip if running

  (seen, before) = (copy @saved.value, copy @shop)
  waiting = before.waiting()
  if not waiting.is_empty() {
    takers = waiting.count(customer => prospects.best_for(before, customer) is not none)
    detail = words.still_waiting(waiting.size, takers)
    is_sure = await dialog.confirm("End the season already?", detail, accept: "End it anyway")
    if not is_sure { return }
  }

  if play_after(seen, :end_season) {
    @last_season = before
    @chosen = none
    @room = if @shop.is_closed { :cloth_book } else { :workshop }
  }
}

pub fn close_returns() { @last_season = none }

pub fn any_village() -> u32 { u32(Random.below(1_000_000)) }

// Returns whether a new game was started.
pub fn ask_to_start_over(seed: u32) -> ignorable Bool {
  seen = copy @saved.value
  detail = "This shop and its cloth book will be lost."
  is_sure =
    await dialog.confirm("Start a new game?", detail, accept: "Start over", is_destructive: true)
  if not is_sure { return false }
  attempt(() => {
    @saved.change(diary => diary.start_over(seen, seed))
    pins.after_new_game()
    @chosen = none
    @chosen_order = none
    @room = :workshop
  })
}
