import ./cloth { Percent }

const maud = Customer { villager: :maud, wants: :cloak }
const pip = Customer { villager: :pip, wants: :child_cap }

fn square(wear: Percent = 0, fade: Percent = 0, dye: Dye = :madder) -> Square {
  Square { wear, fade, dye, place: :scrap_bag }
}

test "a worn cloak is warm enough up to the very point that it isn't" {
  expect objection(maud, 7, :cloak, [square(wear: 35)]) is none
  expect objection(maud, 7, :cloak, [square(wear: 36)]) == :too_cold
}

test "the wrong size or the wrong thing is turned down" {
  expect objection(maud, 1, :child_cloak, [square()]) == :too_small
  expect objection(pip, 1, :cap, [square()]) == :too_big
  expect objection(pip, 0, :patch, [square()]) == :wants_clothes
  expect objection(Customer { ..maud, wants: :patch }, 1, :cloak, [square()]) == :wants_a_patch
}

test "wear and fading lower the rent, and a favorite color raises it" {
  cloth = [square(wear: 10, fade: 60, dye: :moss), square(wear: 50, fade: 40, dye: :moss)]
  offer = usual(maud, :cloak, cloth)
  expect offer == Rent { price: 80, off_for_wear: 8, off_for_fading: 20, for_color: 12 }
  expect offer.total() == 64
}

test "someone who makes do pays half of what they came for" {
  expect usual(pip, :child_cloak, [square()]).total() == 8
}

expect main_dye([square(dye: :moss), square(dye: :woad)]) is none
