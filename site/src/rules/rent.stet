// Whether a customer will take a garment, and what they'll pay for it.
import ./cloth { Dye, Square }
import ./orders { Order }
import ./patterns { Pattern }
import ./village { Customer }

// Whoever takes a garment home for its line's ninth life pays this much more.
pub const prize = 90

pub type Objection = too_big | too_small | too_cold | wants_a_patch | wants_clothes

// The usual rent, which goes by the cloth's wear, fading and color alone. These are in pence. A
// customer starts from the price of what they came for, or from half of that if they're making do.
pub data Rent { price: Int, off_for_wear: Int, off_for_fading: Int, for_color: Int }

pub fn Rent.total(self) -> Int { @price - @off_for_wear - @off_for_fading + @for_color }

// A whole payment: the usual rent, doubled if the garment fills an order, and then any prize.
pub data Quote { usual: Rent, fills: Order?, wins_prize: Bool }

pub fn Quote.total(self) -> Int {
  pence = if @fills is none { @usual.total() } else { 2 * @usual.total() }
  if @wins_prize { pence + prize } else { pence }
}

pub fn average_wear(cloth: [Square]) -> Int {
  claim 0 <= result <= 100
  claim 0 <= cloth.sum(square => square.wear) - result * cloth.size < max(cloth.size, 1)

  cloth.sum(square => square.wear) / max(cloth.size, 1)
}

pub fn average_fade(cloth: [Square]) -> Int {
  claim 0 <= result <= 100
  claim 0 <= cloth.sum(square => square.fade) - result * cloth.size < max(cloth.size, 1)

  cloth.sum(square => square.fade) / max(cloth.size, 1)
}

// The color of more than half of the cloth, if there is one.
pub fn main_dye(cloth: [Square]) -> Dye? {
  Dye.all.first_where(dye => cloth.count(square => square.dye == dye) * 2 > cloth.size)
}

// A garment loses its warmth in step with its wear. The answer is rounded to the nearest.
pub fn warmth(pattern: Pattern, cloth: [Square]) -> Int {
  claim 0 <= result <= pattern.warmth
  claim if average_wear(cloth) == 0 { result == pattern.warmth }
  claim if average_wear(cloth) == 100 { result == 0 }

  (Int(pattern.warmth) * (100 - average_wear(cloth)) + 50) / 100
}

// A patch is bought to mend the customer's own clothes, so it needn't be warm.
pub fn objection(customer: Customer, cold: Int, pattern: Pattern, cloth: [Square]) -> Objection? {
  claim (result is none)
    == if customer.wants == :patch {
      pattern == :patch
    } else {
      pattern != :patch and pattern.fits(customer.villager.build) and warmth(pattern, cloth) >= cold
    }

  build = customer.villager.build
  if customer.wants == :patch {
    return if pattern == :patch { none } else { :wants_a_patch }
  }

  if pattern == :patch { return :wants_clothes }
  if not pattern.fits(build) {
    return if build == :child { :too_big } else { :too_small }
  }

  if warmth(pattern, cloth) < cold { :too_cold } else { none }
}

pub fn usual(customer: Customer, pattern: Pattern, cloth: [Square]) -> Rent {
  // The shop never pays anyone to take a garment.
  claim result.total() >= 0

  // Nobody who came for a garment gets one for nothing.
  claim customer.wants == :bolt or result.total() > 0

  // Wear takes off up to a third, and fading up to a half, in step with how bad each is.
  spec base = if pattern == customer.wants {
    customer.wants.price
  } else {
    customer.wants.price / 2
  }

  spec is_favorite =
    cloth.count(square => square.dye == customer.villager.favorite) * 2 > cloth.size
  claim result.total()
    == base - base * average_wear(cloth) / 300 - base * average_fade(cloth) / 200 + result.for_color
  claim result.for_color == if is_favorite { base * 15 / 100 } else { 0 }

  asked = Int(customer.wants.price)
  price = if pattern == customer.wants { asked } else { asked / 2 }
  Rent {
    price,
    off_for_wear: price * average_wear(cloth) / 300,
    off_for_fading: price * average_fade(cloth) / 200,
    for_color: if main_dye(cloth) == customer.villager.favorite { price * 15 / 100 } else { 0 },
  }
}
