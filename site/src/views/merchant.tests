import test_tabs { open_tab }
import ../helpers { open_game, text_of }
import ../rules/cutting { Piece }

with test_tabs

test "the merchant gives no credit" {
  tab = open_tab("/")
  tab.click("Buy wool, 252p a bolt")
  expect tab.is_visible("You're 222p short.") and tab.is_disabled("Buy moss green")
}

test "a new bolt is paid for, and goes on the table" {
  tab = open_game([
    :serve(:maud, 1),
    :serve(:ned, 2),
    :cut(3, [Piece { pattern: :cloak }]),
    :serve(:tobias, 4),
  ])
  tab.click("Buy wool, 252p a bolt")
  expect tab.is_visible("It has 12 seasons to pay for itself.")
  tab.click("Buy moss green")
  expect text_of(tab, "#purse, .bench h2") == "{30 + 80 + 55 + 92 - 252}p | Uncut wrap no. 6"
}
