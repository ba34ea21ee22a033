import test_tabs { css, open_tab }
import ../helpers { click_all, open_game, tab_to, text_of }
import ../rules/cutting { Piece }
import ../rules/fixtures { eight_lives }
import ../rules/rent { Rent }

with test_tabs

test "a customer who rents a cloak pays, and puts it on" {
  tab = open_tab("/")
  expect text_of(tab, ".ticket strong") == "Tobias | Tilly | Maud | Ned"
  expect tab.count(css("#caller-tobias .figure .square")) == 0
  tab.click("Rent to Tobias for 80p")
  expect text_of(tab, "#purse") == "110p" and text_of(tab, ".paid") == "Paid 80p"
  expect tab.count(css("#caller-tobias .figure .square")) == 46
  expect tab.is_visible("with Tobias") and tab.count(css("button.answer")) == 0
}

test "the wrong size is refused, and Find one fetches the right one" {
  tab = open_tab("/")
  expect text_of(tab, "#caller-ned .complaint") == "Too big"
  tab.click("Find one for Ned")
  expect text_of(tab, ".complaint") == "Too small | Too small"

  // Red is Ned's favorite color, for which he adds 15%.
  expect text_of(tab, "button.answer") == "Rent for 48p | Rent for 55p"
}

test "a wrap fits everyone, at half price" {
  tab = open_tab("/")
  tab.click("Uncut wrap no. 4")
  expect tab.texts(css("button.answer")) == [46, 24, 40, 24].map(rent => "Make do for {rent}p")
}

test "a cap is too cold for winter" {
  tab = open_game([:sew_patchwork(:cap)])
  tab.click("Cap no. 5")
  expect text_of(tab, ".complaint") == "Too cold | Too big | Too cold | Too big"
}

test "a rental outlasts a reload, and can be undone until the season ends" {
  tab = open_tab("/")
  tab.click("Rent to Tobias for 80p")
  tab.reload()
  tab.click("Undo")
  expect text_of(tab, "#purse") == "30p"
  tab.click("Rent to Maud for 80p")
  tab.click("End winter")
  tab.click("End it anyway")
  tab.reload()
  expect text_of(tab, ".date p") == "Spring, year 1 · Lambing time · needs warmth 3"
  expect tab.is_disabled("Undo")
}

test "two tabs share one shop, and can't rent a cloak twice" {
  (first, second) = (open_tab("/"), open_tab("/"))
  first.click("Rent to Tobias for 80p")
  expect text_of(second, "#purse") == "110p"

  // Now the second tab acts before it has heard of the rental.
  rented = first.stored(:local, "nine-lives") else panic("the game was saved")
  second.click("Undo")
  second.store(:local, "nine-lives", rented, is_heard: false)
  second.click("Rent to Maud for 80p")
  expect second.is_visible("The game has moved on in another tab, so take another look.")
  expect second.stored(:local, "nine-lives") == rented
}

test "a patch is sold at the mending fair, and the signboard keeps count" {
  tab = open_game([:end_season, :end_season, :end_season, :cut(3, [Piece { pattern: :patch }])])
  tab.click("Patch no. 5")
  expect text_of(tab, ".complaint") == "Can't wear it | Can't wear it | Can't wear it"
  expect tab.texts(css("button.answer")).count(text => text.starts_with("Sell for ")) == 3
  tab.click(css(".street li:last-child button.answer", text: "Sell for 10p"))
  expect tab.attribute(css("progress"), "value") == "40"
  expect tab.count(css(".seasons .to-come")) == 8
}

test "the keyboard reaches a queue that has to be scrolled, even if it has no buttons" {
  tab = open_game([:cut(1, []), :cut(2, []), :cut(3, []), :end_season, :end_season])
  tab.resize(640, 800)
  expect tab.overflows_horizontally(css(".street ul")) and tab.count(css(".street button")) == 0
  expect tab_to(tab, css(".street ul"))
}

test "an offer says what order it would place, and the customer then shows that order" {
  tab = open_tab("/")
  expect text_of(tab, ".would-order")
    == "Would order a patch for next autumn | Would order a vest for next spring"
  tab.click("Rent to Tobias for 80p")
  expect text_of(tab, "#caller-tobias .ordered") == "Order: patch from no. 2"
  tab.click("Uncut wrap no. 4")
  expect tab.count(css("button.answer")) == 3 and tab.count(css(".would-order")) == 0
  tab.click("Child's cloak no. 3")
  expect text_of(tab, "#caller-ned .would-order") == "Would order a child's vest for next spring"
  expect tab.count(css("#caller-tilly .would-order")) == 0
}

test "a customer who comes for an order shows it, and says when an offer is doubled" {
  tab = open_game([:serve(:maud, 1), :end_season, :cut(1, [Piece { pattern: :vest, x: 2, y: 2 }])])
  tab.click("Vest no. 5")
  expect text_of(tab, "#caller-maud .ordered") == "Order: vest from no. 2"
  expect text_of(tab, ".extras") == "doubled" and tab.count(css(".ordered")) == 1
  for offer in ["Maud for 68p, doubled", "Agnes for 39p", "Anselm for 34p"] {
    expect tab.is_visible("Rent to {offer}")
  }

  click_all(tab, ["Dye it moss green", "Rent to Maud for 82p, doubled"])
  expect text_of(tab, "#purse") == "186p" and tab.count(css(".ordered")) == 0
  expect tab.texts(css(".share")).last() == "+82p"
}

test "an offer says when it has the prize" {
  tab = open_game(eight_lives)
  tab.click("Patch no. 12")
  expect text_of(tab, ".extras") == "doubled, with the prize"
  expect tab.attribute(css("#caller-tobias button"), "data-tip")
    == "Full price is 10p, all doubled for the order, and 90p more for the ninth life."
  tab.click("Sell to Tobias for 110p, doubled, with the prize")
  expect text_of(tab, "#purse") == "325p"
  click_all(tab, ["End autumn", "End it anyway", "Open for winter", "Patch no. 13"])
  expect tab.is_visible("Sell to Pip for 10p") and tab.count(css(".extras")) == 0
}

test "an offer's tooltip gives each part of the usual rent" {
  usual = Rent { price: 40, off_for_wear: 4, off_for_fading: 9, for_color: 6 }
  expect breakdown(Quote { usual, fills: none, wins_prize: false }, false)
    == "Half price is 40p, less 4p for wear, less 9p for fading, plus 6p for the color."
}
