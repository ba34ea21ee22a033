import ./cutting { Piece }
import ./fixtures { maud_in_spring, shop_after }
import ./shop { Move }

test "a customer is offered the garment that earns most" {
  var shop = Shop(2)
  expect shop.customers().map(customer => best_for(shop, customer) else -1) == [1, 2, 1, 2]
  shop.play(:serve(:tobias, 1))
  expect best_for(shop, shop.customers()[2]) == 3
}

test "in spring, a cloak's best rent is next winter's" {
  var shop = Shop(2)
  shop.play(:end_season)
  expect best_rent(shop, 1) is some(prospect) and prospect.turn == 4 and prospect.pence >= 80
}

test "Find one prefers what fills an order, even to a better garment" {
  var shop = shop_after(maud_in_spring + [Move.sew_patchwork(:vest)])
  shop.play(:cut(1, [Piece { pattern: :vest, x: 2, y: 2 }]))
  (anselm, maud) = (shop.customers()[0], shop.customers()[4])
  expect best_for(shop, anselm) == 4 and best_for(shop, maud) == 5
}

test "a patch's best rent is the double, in the season that it was ordered for" {
  var shop = shop_after([:serve(:tobias, 1), :end_season])
  shop.play(:cut(1, [Piece { pattern: :patch, x: 3, y: 2 }]))
  expect best_rent(shop, 4)
    == Prospect { turn: 3, customer: Customer { villager: :tobias, wants: :patch }, pence: 20 }
}
