// A game is saved as its seed and its moves. The shop is rebuilt by playing them again, so a save
// can't hold a shop that the rules wouldn't allow. Undo and taking back only have to drop a move.
import json { Json }
import ./promises { is_taken_back }
import ./shop { Deal, Move, Refusal, Shop }
import ./village { Villager }

// Everyone's first game is in this village, whose first customers can all be served.
const first_village = 2

pub data Diary { seed: u32 = first_village, moves: List<Move> = [] }
pub Diary is Json

// Each change names the diary that the player saw, and fails with this if it's no longer the same.
pub data OutOfDate {}

// Why a rental can't be taken back. `latest` has the last life of the garment's line.
pub type Obstacle = not_served | money_needed(deal: Deal) | prize_would_move(latest: Villager)

pub fn Diary.replay(self) -> Shop fails Refusal {
  var shop = Shop(@seed)
  for move in @moves { shop.play(move) }
  shop
}

pub fn Diary.read(text: Str) -> Diary? {
  diary = try json.try_decode<Diary>(text)
  _ = diary.replay() catch _ { return none }
  diary
}

pub fn Diary.check_is(self, seen: Diary) fails OutOfDate {
  if self != seen { fail OutOfDate {} }
}

pub fn Diary.record(edit self, seen: Diary, move: Move) fails OutOfDate | Refusal {
  claim if succeeds { old self == seen } else { self == old self }
  claim if succeeds { @seed == old @seed and @moves == old @moves + [move] }

  @check_is(seen)
  var shop = @replay()
  shop.play(move)
  @moves.push(move)
}

// A season that has ended can't be taken back.
pub fn Diary.can_undo(self) -> Bool { @moves.last() is some(move) and move != :end_season }

pub fn Diary.undo(edit self, seen: Diary) -> Move? fails OutOfDate {
  claim if succeeds { old self == seen } else { self == old self }

  // Undo takes back just the last move, unless that ended a season.
  claim @seed == old @seed
  claim if old self == seen and old @moves.last() is some(last) and last != :end_season {
    succeeds and result == last and @moves + [last] == old @moves
  } else {
    @moves == old @moves
  }

  @check_is(seen)
  if @can_undo() { @moves.pop() } else { none }
}

// Drops this season's rental or sale to the villager, as if it had never happened, and returns it.
pub fn Diary.take_back(edit self, seen: Diary, villager: Villager) -> Deal
    fails OutOfDate | Obstacle | Refusal {
  claim if succeeds { old self == seen } else { self == old self }

  // Just that one move goes, and no season has ended since it was made.
  claim @seed == old @seed
  claim if succeeds {
    any position in 0..old @moves.size {
      old @moves[position] is :serve(served, _)
        and served == villager
        and not old @moves[position..].has(:end_season)
        and @moves == old @moves[..position] + old @moves[position + 1..]
    }
  }

  // The save can still be read. The customer has all of their money back, and nobody else's deal
  // has changed.
  claim if succeeds {
    seen.replay() returns before
      and @replay() returns after
      and result.villager == villager
      and is_taken_back(before, after, result)
  }

  @check_is(seen)
  position = @last_serving(villager) else fail Obstacle.not_served
  before = @replay()
  deal = before.deal_with(villager) else panic("they were served this season")
  check_prize_stays(before, deal)

  // Undo can stop at any of the later moves, so each has to be paid for without this money.
  shorter = @without(position)
  after = shorter.replay() catch :too_poor { fail Obstacle.money_needed(deal) }
  if not is_exact_refund(before, after, deal) {
    panic("taking back changes no other payment, and no cloth")
  }

  self = shorter
  deal
}

// Without this deal, each later life of its line moves up a place. That mustn't make or unmake a
// ninth.
fn check_prize_stays(shop: Shop, deal: Deal) fails Obstacle {
  lives = shop.lives_of(deal.garment)
  since = lives[(lives.find(deal) else panic("a deal is in its own line"))..]
  if since.size > 1 and since.any(life => life.won_prize) {
    fail Obstacle.prize_would_move(since[since.size - 1].villager)
  }
}

fn is_exact_refund(before: Shop, after: Shop, deal: Deal) -> Bool {
  after.purse == before.purse - deal.pence
    and after.deals == before.deals.filter(other => other != deal)
    and after.stock == before.stock
}

fn Diary.without(self, position: Int) -> Diary {
  Diary { seed: @seed, moves: @moves[..position] + @moves[position + 1..] }
}

// The position of the move that served the villager, if that was in this season.
fn Diary.last_serving(self, villager: Villager) -> Int? {
  claim if result is some(position) {
    @moves.get(position) is some(:serve(served, _))
      and served == villager
      and not @moves[position..].has(:end_season)
  }

  for position, move in reverse @moves {
    if move == :end_season { break }
    if move is :serve(served, _) and served == villager { return position }
  }

  none
}

pub fn Diary.start_over(edit self, seen: Diary, seed: u32) fails OutOfDate {
  claim if succeeds { old self == seen } else { self == old self }

  @check_is(seen)
  self = Diary { seed }
}
