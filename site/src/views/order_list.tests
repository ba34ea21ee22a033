import test_tabs { css, open_tab }
import ../helpers { Device, click_all, open_game, press_with, text_of }
import ../rules/cutting { Piece }

with test_tabs

test "the workshop lists the open orders, soonest first, and Undo takes one back" {
  tab = open_tab("/")
  expect tab.is_visible("None are open.")
  click_all(tab, [
    "Rent to Tobias for 80p",
    "Uncut wrap no. 4",
    "Rent to Maud for 40p",
    "Child's cloak no. 3",
    "Rent to Ned for 55p",
  ])

  tobias = "Tobias, next autumn patch from no. 2"
  expect text_of(tab, "#purse") == "205p"
  expect text_of(tab, ".slip") == "Ned, next spring child's vest from no. 3 | {tobias}"
  tab.click("Undo")
  expect text_of(tab, ".slip") == tobias
  tab.click("Rent to Tilly for 48p")
  expect text_of(tab, ".slip") == tobias
}

test "choosing an order marks its squares in the scrap bag, and choosing it again doesn't" {
  device = each(Device.all)
  tab = open_game([], is_touch: device == :finger)
  click_all(tab, [
    "Rent to Maud for 80p",
    "End winter",
    "End it anyway",
    "Open for spring",
    "Unpick",
  ])

  order = css("#order-maud")
  for marks in [46, 0] {
    press_with(tab, device, order)
    expect tab.count(css(".bench .square")) == 62 and tab.count(css(".bench .mark")) == marks
    expect tab.attribute(order, "aria-pressed") == "{marks > 0}"
  }
}

test "an order marks just its own squares of a patchwork, and the garments that hold any" {
  tab = open_game([
    :serve(:maud, 1),
    :serve(:ned, 2),
    :end_season,
    :sew_patchwork(:vest),
    :cut(1, [Piece { pattern: :cap, x: 2, y: 3 }]),
    :sew_patchwork(:child_cap),
  ])
  tab.click("Child's cap no. 7")
  expect tab.count(css(".mark")) == 0
  tab.click(css("#order-maud"))

  // The cap's first two squares are the bolt's last offcuts.
  expect tab.count(css("#board .mark")) == 2
  expect tab.attribute(css("#board > :nth-child(1 of .mark)"), "d") == "M13 11l2 2-2 2-2-2z"
  expect tab.count(css(".holds .mark")) == 2
  expect text_of(tab, "#holds-5") == "6 of its squares are for the chosen order"
  expect text_of(tab, "#holds-6") == "2 of its squares are for the chosen order"

  tab.click(css("#order-ned"))
  expect tab.count(css("#board .mark")) == 0 and tab.count(css(".holds .mark")) == 1
  expect text_of(tab, "#holds-2") == "22 of its squares are for the chosen order"
}

test "the marks show on a garment that's out, and go when the order does" {
  tab = open_tab("/")
  click_all(tab, ["Rent to Maud for 80p", css("#order-maud")])
  expect tab.count(css(".bench .mark")) == 46
  tab.click("Undo")
  expect tab.count(css(".mark")) == 0
}
