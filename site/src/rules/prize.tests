import ./fixtures { eight_lives, offer, shop_after }
import ./prospects
import ./shop { Move }
import ./story

test "the ninth life pays 90p on top of the double, and the eighth and tenth pay nothing more" {
  var shop = shop_after(eight_lives[..eight_lives.size - 1])
  expect offer(shop, :tobias, 10) == 20 and offer(shop, :pip, 10) == 10
  shop.play(:serve(:pip, 10))
  expect offer(shop, :tobias, 11) == 110
  shop.play(:serve(:tobias, 11))
  expect shop.purse == 325
  expect story.ancestry(shop, 11).last()?.share == 110
  expect story.families(shop).map(family => family.earned) == [295, 0]
  shop.play(:end_season)
  expect offer(shop, :pip, 12) == 10
}

test "the prize waits for whoever comes next, and a patchwork of the same cloth doesn't win it" {
  var shop = shop_after(eight_lives + [Move.cut(4, []), :sew_patchwork(:patch), :end_season])
  expect offer(shop, :pip, 11) == 100 and offer(shop, :pip, 13) == 10
}

test "Find one and the cutting table's warning count the prize" {
  shop = shop_after(eight_lives + [Move.sew_patchwork(:patch), :end_season])
  expect prospects.best_for(shop, shop.customers()[4]) is some(11 | 12)
  expect prospects.best_rent(shop_after(eight_lives), 11)?.pence == 110

  // Hilda will pay a penny more for a red patch.
  expect prospects.best_rent(shop, 11)?.pence == 101 and prospects.best_rent(shop, 13)?.pence == 11
}
