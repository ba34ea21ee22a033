// Where a garment's cloth has been, and what it has earned. Nothing here is stored. It's all
// worked out from the ledger and from the squares that each garment remembers.
import ./earnings {
  deals_of, earned_before, earned_ever, earned_in, has_held_any, slot_earned, slot_share, takings,
}
import ./promises { hands_on }
import ./shop { Deal, Shop }
import ./sums { term_if }

// One garment in the story of another's squares. `slots` are where those squares sat in it,
// `earned` is all that it took, and `share` is the part of that which those squares earned.
pub data Chapter { key id: Int, slots: List<Int>, deals: List<Deal>, earned: Int, share: Int }

// Divides a payment among a garment's squares as evenly as whole pence allow.
fn shares(pence: Int, count: Size) -> List<Int> {
  require count > 0 and pence >= 0
  claim result.size == count and result.sum() == pence
  claim every share in result { pence / count <= share <= pence / count + 1 }
  claim every slot, share in result { share == slot_share(pence, count, slot) }

  var parts = List<Int>(), carry = 0
  for slot in 0..count {
    invariant 0 <= carry < count and parts.sum() * count + carry == pence * slot
    invariant parts.size == slot and parts.sum() == pence * slot / count
    invariant every done, share in parts { share == slot_share(pence, count, done) }

    due = pence + carry
    parts.push(due / count)
    carry = due % count
  }

  parts
}

// Each payment is divided by itself, so that a later one can't move an earlier one's odd pence.
fn earned_by_slot(shop: Shop, id: Int) -> List<Int> {
  require 0 <= id < shop.stock.garments.size
  claim result.size == shop.stock.garments[id].squares.size
  claim every slot, pence in result {
    pence == slot_earned(deals_of(shop.deals, id), result.size, slot)
  }

  count = shop.stock.garments[id].squares.size
  deals = shop.deals.filter(deal => deal.garment == id)
  var earned = List.filled(count, 0)
  for done, deal in deals {
    invariant every slot, pence in earned { pence == slot_earned(deals[..done], count, slot) }

    parts = shares(deal.pence, count)
    for slot, edit pence in earned { pence += parts[slot] }
  }

  earned
}

pub fn earned_by(shop: Shop, id: Int) -> Int {
  claim result == takings(shop.deals, id)

  shop.deals.sum(deal => if deal.garment == id { deal.pence } else { 0 })
}

// The slots of the ancestor whose squares went on to the heir.
pub fn shared_slots(shop: Shop, ancestor: Int, heir: Int) -> List<Int> {
  require 0 <= ancestor < shop.stock.garments.size and 0 <= heir < shop.stock.garments.size
  claim result == earnings.slots_among(
    shop.stock.garments[ancestor].squares,
    shop.stock.garments[heir].squares,
  )

  inherited = Set.of(shop.stock.garments[heir].squares)
  var slots = List<Int>()
  for slot, number in shop.stock.garments[ancestor].squares {
    if inherited.has(number) { slots.push(slot) }
  }

  slots
}

// Whether the chapter says where these squares sat in its garment, and what was earned there.
spec fn is_true_to(shop: Shop, squares: [Int], chapter: Chapter) -> Bool {
  shop.stock.garments.get(chapter.id) is some(ancestor)
    and chapter.slots == earnings.slots_among(ancestor.squares, squares)
    and chapter.deals == shop.deals.filter(deal => deal.garment == chapter.id)
    and chapter.earned == takings(shop.deals, chapter.id)
    and chapter.share == earnings.earned_together(shop, chapter.id, squares)
}

// Every garment that has held any of this one's squares, from the oldest to this one itself.
pub fn ancestry(shop: Shop, id: Int) -> List<Chapter> {
  require 0 <= id < shop.stock.garments.size
  spec squares = shop.stock.garments[id].squares
  claim result.map(chapter => chapter.id)
    == range_list(0, id + 1).filter(other => has_held_any(shop, other, squares))
  claim every chapter in result { is_true_to(shop, squares, chapter) }

  // For a garment that's still whole, the chapters add up to all that its cloth has ever earned.
  claim if not shop.stock.garments[id].is_unpicked {
    result.sum(chapter => chapter.share) == squares.sum(number => earned_ever(shop, number))
  } by {
    earnings.whole_garment_is_last(shop, id)
  }

  chapters_before(shop, id, id + 1)
}

// A chapter for each garment that has held any of this one's squares, and was made before `end`.
fn chapters_before(shop: Shop, id: Int, end: Int) -> List<Chapter> {
  require 0 <= id < end <= shop.stock.garments.size
  spec squares = shop.stock.garments[id].squares
  claim result.map(chapter => chapter.id)
    == range_list(0, end).filter(other => has_held_any(shop, other, squares))
  claim every chapter in result { is_true_to(shop, squares, chapter) }
  claim result.sum(chapter => chapter.share)
    == range_list(0, end).sum(other => earnings.earned_together(shop, other, squares))

  var chapters = List<Chapter>()
  for holder in 0..end {
    invariant chapters.map(chapter => chapter.id)
      == range_list(0, holder).filter(other => has_held_any(shop, other, squares))
    invariant every chapter in chapters { is_true_to(shop, squares, chapter) }
    invariant chapters.sum(chapter => chapter.share)
      == range_list(0, holder).sum(other => earnings.earned_together(shop, other, squares))

    proof earnings.shared_slots_earned(shop, holder, squares)
    slots = shared_slots(shop, holder, id)
    if slots.is_empty() { continue }
    deals = shop.deals.filter(deal => deal.garment == holder)
    earned = earned_by(shop, holder)
    parts = earned_by_slot(shop, holder)
    share = slots.sum(slot => parts[slot])
    prove share == slots.sum(slot => slot_earned(deals_of(shop.deals, holder), parts.size, slot))
    chapters.push(Chapter { id: holder, slots, deals, earned, share })
  }

  chapters
}

// The garments that were the last to hold any of these squares before this one, oldest first.
fn last_to_hold(shop: Shop, numbers: [Int], id: Int) -> List<Int> {
  require 0 <= id < shop.stock.garments.size
  require every number in numbers { 0 <= number < shop.stock.squares.size }
  claim result == range_list(0, id).filter(other => hands_on(shop.stock, other, numbers, id))

  holders = shop.stock.last_holders(id)
  var found = List<Int>()
  for other in 0..id {
    if numbers.any(number => holders[number] == other) { found.push(other) }
  }

  found
}

// The garments whose squares passed to this one, directly or through the scrap bag, oldest first.
pub fn parents(shop: Shop, id: Int) -> List<Int> {
  require 0 <= id < shop.stock.garments.size
  claim result == range_list(0, id)
    .filter(other => hands_on(shop.stock, other, shop.stock.garments[id].squares, id))

  last_to_hold(shop, shop.stock.garments[id].squares, id)
}

// A member has one row in its family's tree, under the oldest parent that gave it any of that bolt.
pub fn parent_in_family(shop: Shop, member: Chapter) -> Int? {
  claim if result is some(parent) {
    shop.stock.garments.get(member.id) is some(garment)
      and hands_on(shop.stock, parent, garment.squares, member.id)
  }

  squares = shop.stock.garments[member.id].squares
  last_to_hold(shop, member.slots.map(slot => squares[slot]), member.id).first()
}

// The first sewn garment in this one's line, such as the cloak that a cap was cut down from.
pub fn founder_of(shop: Shop, id: Int) -> Int { shop.stock.garments[id].founder }

// The founder that has had the most lives. A bolt isn't one, since its heirs count for themselves.
pub fn longest_lived(shop: Shop) -> Int? {
  shop.deals
    .filter(deal => deal.pattern != :bolt)
    .map(deal => deal.founder)
    .max_by(id => shop.lives_of(id).size)
}

fn earned_by_square(shop: Shop) -> List<Int> {
  claim result.size == shop.stock.squares.size
  claim every number, pence in result { pence == earned_ever(shop, number) }

  var earned = List.filled(shop.stock.squares.size, 0)
  for id, garment in shop.stock.garments {
    invariant every number, pence in earned { pence == earned_before(shop, id, number) }

    for slot, share in earned_by_slot(shop, id) {
      invariant every number, pence in earned {
        pence
          == earned_before(shop, id, number)
            + term_if(garment.squares[..slot].has(number), earned_in(shop, id, number))
      }

      earned[garment.squares[slot]] += share
    }
  }

  earned
}

// All that a garment's squares have earned, which includes its heirs' takings once it's cut up.
pub fn earned_by_cloth(shop: Shop, id: Int) -> Int {
  claim result == earnings.cloth_earned(shop, id)

  earned = earned_by_square(shop)
  shop.stock.garments[id].squares.sum(number => earned[number])
}

// What has become of one bolt. `members` is the bolt and all that's been made of it.
pub data Family { key bolt: Int, members: List<Chapter>, earned: Int }

// A patchwork's takings are divided among the bolts that its squares came from.
pub fn families(shop: Shop) -> List<Family> {
  claim result.map(family => family.bolt) == earnings.bolts(shop)
  claim every family in result { family.earned == earnings.cloth_earned(shop, family.bolt) }
  claim every family in result {
    shop.stock.garments.get(family.bolt) is some(bolt)
      and family.members.map(member => member.id) == range_list(0, shop.stock.garments.size)
        .filter(id => has_held_any(shop, id, bolt.squares))
      and every member in family.members { is_true_to(shop, bolt.squares, member) }
  }

  // The rows of a family tree add up to what the bolt has earned.
  claim every family in result { family.members.sum(member => member.share) == family.earned }

  claim result.sum(family => family.earned) == shop.deals.sum(deal => deal.pence) by {
    earnings.bolts_account_for_ledger(shop)
  }

  shop.stock.ids()
    .filter(id => shop.stock.garments[id].origin == :bought)
    .map(bolt => family_of(shop, bolt))
}

fn family_of(shop: Shop, bolt: Int) -> Family {
  require 0 <= bolt < shop.stock.garments.size
  claim result.earned == earnings.cloth_earned(shop, bolt) by {
    earnings.by_square_or_garment(shop, shop.stock.garments[bolt].squares)
  }

  members = chapters_before(shop, bolt, shop.stock.garments.size)
  Family { bolt, members, earned: members.sum(member => member.share) }
}
