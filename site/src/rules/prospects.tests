test "a customer is offered the garment that earns most" {
  var shop = Shop(2)
  expect shop.customers().map(customer => best_for(shop, customer) else -1) == [1, 2, 1, 2]
  shop.play(:serve(:tobias, 1))
  expect best_for(shop, shop.customers()[2]) == 3
}

test "in spring, a cloak's best rent is next winter's" {
  var shop = Shop(2)
  shop.play(:end_season)
  expect best_rent(shop, 1) is some(prospect) and prospect.turn == 4 and prospect.pence >= 80
}
