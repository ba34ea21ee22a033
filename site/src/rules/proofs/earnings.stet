part of earnings

// Every penny in the ledger was earned by exactly one square.
pub proof fn squares_account_for_ledger(shop: Shop) {
  claim range_list(0, shop.stock.squares.size).sum(number => earned_ever(shop, number))
    == shop.deals.sum(deal => deal.pence)

  (numbers, ids) = (range_list(0, shop.stock.squares.size), range_list(0, shop.stock.garments.size))
  prove every id in ids {
    takings(shop.deals, id) == numbers.sum(number => earned_in(shop, id, number))
  } by {
    prove every number in shop.stock.garments[id].squares { numbers.has(number) } by {
      range_has(shop.stock.squares.size, number)
    }

    squares_account_for_garment(shop, id, numbers)
  }

  sum_by_rows_or_columns(
    numbers,
    ids,
    (number, id) => earned_in(shop, id, number),
    number => earned_ever(shop, number),
    id => takings(shop.deals, id),
  )

  garments_account_for_ledger(shop.deals, ids)
}

proof fn garments_account_for_ledger(deals: [Deal], ids: [Int]) {
  require has_no_repeats(ids) and every deal in deals { ids.has(deal.garment) }
  claim ids.sum(id => takings(deals, id)) == deals.sum(deal => deal.pence)

  sum_by_rows_or_columns(
    deals,
    ids,
    (deal, id) => term_if(id == deal.garment, deal.pence),
    deal => deal.pence,
    id => takings(deals, id),
  )
}

proof fn squares_account_for_garment(shop: Shop, id: Int, numbers: [Int]) {
  require 0 <= id < shop.stock.garments.size and has_no_repeats(numbers)
  require every number in shop.stock.garments[id].squares { numbers.has(number) }
  claim numbers.sum(number => earned_in(shop, id, number)) == takings(shop.deals, id)

  (deals, squares) = (deals_of(shop.deals, id), shop.stock.garments[id].squares)
  by_square_or_slot(deals, squares, numbers)
  sum_same(
    range_list(0, squares.size),
    slot => share_if_among(deals, squares, numbers, slot),
    slot => slot_earned(deals, squares.size, slot),
  )
  slots_account_for_deals(deals, squares.size)
}

proof fn slots_account_for_deals(deals: [Deal], count: Int) {
  require count > 0
  claim range_list(0, count).sum(slot => slot_earned(deals, count, slot))
    == deals.sum(deal => deal.pence)

  slots = range_list(0, count)
  prove every deal in deals {
    deal.pence == slots.sum(slot => slot_share(deal.pence, count, slot))
  } by {
    slots_add_up(deal.pence, count, count)
  }

  sum_by_rows_or_columns(
    deals,
    slots,
    (deal, slot) => slot_share(deal.pence, count, slot),
    deal => deal.pence,
    slot => slot_earned(deals, count, slot),
  )
}

proof fn slots_add_up(pence: Int, count: Int, slots: Int) {
  require count > 0 and slots >= 0
  claim range_list(0, slots).sum(slot => slot_share(pence, count, slot)) == pence * slots / count

  if slots > 0 { slots_add_up(pence, count, slots - 1) }
}

// A slot's share, if the square that's in it is one of these.
spec fn share_if_among(deals: [Deal], squares: [Int], numbers: [Int], slot: Int) -> Int {
  term_if(
    0 <= slot < squares.size and numbers.has(squares[slot]),
    slot_earned(deals, squares.size, slot),
  )
}

spec fn share_if_held(deals: [Deal], squares: [Int], number: Int, slot: Int) -> Int {
  term_if(
    0 <= slot < squares.size and number == squares[slot],
    slot_earned(deals, squares.size, slot),
  )
}

// What some squares earned in a garment is what the slots that held them earned.
proof fn by_square_or_slot(deals: [Deal], squares: [Int], numbers: [Int]) {
  require has_no_repeats(squares) and has_no_repeats(numbers)
  claim numbers.sum(number => square_share(deals, squares, number))
    == range_list(0, squares.size).sum(slot => share_if_among(deals, squares, numbers, slot))

  slots = range_list(0, squares.size)
  prove every number in numbers {
    square_share(deals, squares, number)
      == slots.sum(slot => share_if_held(deals, squares, number, slot))
  } by {
    one_slot_holds(deals, squares, number)
  }

  sum_by_rows_or_columns(
    numbers,
    slots,
    (number, slot) => share_if_held(deals, squares, number, slot),
    number => square_share(deals, squares, number),
    slot => share_if_among(deals, squares, numbers, slot),
  )
}

proof fn one_slot_holds(deals: [Deal], squares: [Int], number: Int) {
  require has_no_repeats(squares)
  claim square_share(deals, squares, number)
    == range_list(0, squares.size).sum(slot => share_if_held(deals, squares, number, slot))

  (slots, held_at, share) = (
    range_list(0, squares.size),
    squares.find(number) else -1,
    square_share(deals, squares, number),
  )
  sum_of_one_term(slots, held_at, share)
}

// New garments have taken nothing yet, so making them changes no square's earnings.
pub proof fn remaking_keeps_earnings(before: Shop, after: Shop) {
  require after.deals == before.deals and after.stock.garments.size >= before.stock.garments.size
  require every id, garment in before.stock.garments {
    after.stock.garments[id].squares == garment.squares
  }

  claim every number in 0..after.stock.squares.size {
    earned_ever(after, number) == earned_ever(before, number)
  }

  older = range_list(0, before.stock.garments.size)
  newer = range_list(before.stock.garments.size, after.stock.garments.size)
  prove every number in 0..after.stock.squares.size {
    earned_ever(after, number) == earned_ever(before, number)
  } by {
    sum_same(older, id => earned_in(after, id, number), id => earned_in(before, id, number))
    sum_bounds(newer, id => earned_in(after, id, number), 0, 0)
  }
}

// A new deal adds its shares to its garment's squares, and leaves all earlier shares as they were.
pub proof fn deal_adds_earnings(before: Shop, after: Shop, deal: Deal, number: Int) {
  require after.deals == before.deals + [deal] and after.stock == before.stock
  claim is_fair_share(
    before,
    deal,
    number,
    earned_ever(after, number) - earned_ever(before, number),
  )

  ids = range_list(0, before.stock.garments.size)
  squares = before.stock.garments[deal.garment].squares
  if squares.find(number) is some(slot) { slot_share_is_even(deal.pence, squares.size, slot) }

  sum_differs_at(
    ids,
    deal.garment,
    id => earned_in(after, id, number),
    id => earned_in(before, id, number),
  )
}

proof fn slot_share_is_even(pence: Int, count: Int, slot: Int) {
  require pence >= 0 and 0 <= slot < count
  claim pence / count <= slot_share(pence, count, slot) <= pence / count + 1
}

// A chapter's share can be added up over the slots that the heir's squares sat in.
pub proof fn shared_slots_earned(shop: Shop, id: Int, numbers: [Int]) {
  require 0 <= id < shop.stock.garments.size and has_no_repeats(numbers)

  spec squares = shop.stock.garments[id].squares
  claim earned_together(shop, id, numbers) == slots_among(squares, numbers)
    .sum(slot => slot_earned(deals_of(shop.deals, id), squares.size, slot))
  claim has_held_any(shop, id, numbers) == (slots_among(squares, numbers).size > 0)

  deals = deals_of(shop.deals, id)
  by_square_or_slot(deals, squares, numbers)
  slots_among_earned(deals, squares, numbers)
}

proof fn slots_among_earned(deals: [Deal], squares: [Int], numbers: [Int]) {
  claim slots_among(squares, numbers).sum(slot => slot_earned(deals, squares.size, slot))
    == range_list(0, squares.size).sum(slot => share_if_among(deals, squares, numbers, slot))
  claim (slots_among(squares, numbers).size > 0) == any number in squares { numbers.has(number) }

  prove every slot in 0..squares.size { range_list(0, squares.size)[slot] == slot }
}

// No later garment has had a whole garment's squares, so they've earned nothing anywhere after it.
pub proof fn whole_garment_is_last(shop: Shop, id: Int) {
  require 0 <= id < shop.stock.garments.size and not shop.stock.garments[id].is_unpicked

  spec squares = shop.stock.garments[id].squares
  claim range_list(0, id + 1).sum(other => earned_together(shop, other, squares))
    == squares.sum(number => earned_ever(shop, number))

  (older, newer) = (range_list(0, id + 1), range_list(id + 1, shop.stock.garments.size))
  prove every other in newer { earned_together(shop, other, squares) == 0 }

  prove range_list(0, shop.stock.garments.size) == older + newer
  by_square_or_garment(shop, squares)
}

pub proof fn by_square_or_garment(shop: Shop, numbers: [Int]) {
  claim numbers.sum(number => earned_ever(shop, number))
    == range_list(0, shop.stock.garments.size).sum(id => earned_together(shop, id, numbers))

  sum_by_rows_or_columns(
    numbers,
    range_list(0, shop.stock.garments.size),
    (number, id) => earned_in(shop, id, number),
    number => earned_ever(shop, number),
    id => earned_together(shop, id, numbers),
  )
}

// Each square is in one bolt, so every penny is too.
pub proof fn bolts_account_for_ledger(shop: Shop) {
  claim bolts(shop).sum(id => cloth_earned(shop, id)) == shop.deals.sum(deal => deal.pence)

  first_bolts_earned(shop, shop.stock.garments.size)
  squares_account_for_ledger(shop)
}

proof fn first_bolts_earned(shop: Shop, count: Int) {
  require 0 <= count <= shop.stock.garments.size
  claim range_list(0, count).sum(id => term_if(is_bolt(shop, id), cloth_earned(shop, id)))
    == stock.bought_squares(shop.stock.garments[..count]).sum(number => earned_ever(shop, number))

  if count > 0 { first_bolts_earned(shop, count - 1) }
}
