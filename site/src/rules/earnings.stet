// What each square of cloth has earned, defined for the proofs. None of this runs: story.stet works
// out the figures that are shown, and claims that they agree with these.
import ./shop { Deal, Shop }
import ./stock { Origin }
import ./sums { has_no_repeats, range_has, sum_of_one_term, term_if }

part proofs/earnings

pub spec fn takings(deals: [Deal], id: Int) -> Int {
  deals.sum(deal => term_if(id == deal.garment, deal.pence))
}

pub spec fn deals_of(deals: [Deal], id: Int) -> [Deal] { deals.filter(deal => deal.garment == id) }

// The first n of a garment's slots together get n / count of a payment, rounded down.
pub spec fn slot_share(pence: Int, count: Int, slot: Int) -> Int {
  if count > 0 { pence * (slot + 1) / count - pence * slot / count } else { 0 }
}

pub spec fn slot_earned(deals: [Deal], count: Int, slot: Int) -> Int {
  deals.sum(deal => slot_share(deal.pence, count, slot))
}

// One square's part of what was paid in these deals for a garment with these squares.
pub spec fn square_share(deals: [Deal], squares: [Int], number: Int) -> Int {
  if squares.find(number) is some(slot) { slot_earned(deals, squares.size, slot) } else { 0 }
}

// What a square earned while it was in this garment.
pub spec fn earned_in(shop: Shop, id: Int, number: Int) -> Int {
  garment = shop.stock.garments.get(id) else return 0
  square_share(deals_of(shop.deals, id), garment.squares, number)
}

pub spec fn earned_before(shop: Shop, id: Int, number: Int) -> Int {
  range_list(0, id).sum(older => earned_in(shop, older, number))
}

// All that a square has earned, in every garment that it has been in.
pub spec fn earned_ever(shop: Shop, number: Int) -> Int {
  earned_before(shop, shop.stock.garments.size, number)
}

// A payment goes to the garment's own squares, evenly to within a penny, and no others gain or
// lose.
pub spec fn is_fair_share(shop: Shop, deal: Deal, number: Int, gain: Int) -> Bool {
  garment = shop.stock.garments.get(deal.garment) else return false
  if not garment.squares.has(number) { return gain == 0 }
  even = deal.pence / garment.squares.size
  even <= gain <= even + 1
}

// All that a garment's squares have earned, before it, in it and since.
pub spec fn cloth_earned(shop: Shop, id: Int) -> Int {
  garment = shop.stock.garments.get(id) else return 0
  garment.squares.sum(number => earned_ever(shop, number))
}

spec fn is_bolt(shop: Shop, id: Int) -> Bool {
  shop.stock.garments.get(id)?.origin == Origin.bought
}

pub spec fn bolts(shop: Shop) -> [Int] {
  range_list(0, shop.stock.garments.size).filter(id => is_bolt(shop, id))
}

pub spec fn earned_together(shop: Shop, id: Int, numbers: [Int]) -> Int {
  numbers.sum(number => earned_in(shop, id, number))
}

pub spec fn has_held_any(shop: Shop, id: Int, numbers: [Int]) -> Bool {
  shop.stock.garments.get(id) is some(garment)
    and any number in garment.squares { numbers.has(number) }
}

// The slots of a garment with these squares that hold one of the numbers.
pub spec fn slots_among(squares: [Int], numbers: [Int]) -> [Int] {
  range_list(0, squares.size)
    .filter(slot => 0 <= slot < squares.size and numbers.has(squares[slot]))
}
