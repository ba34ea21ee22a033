import test_tabs { css }
import ../helpers { open_game, text_of }
import ../rules/cutting { Piece }
import ../rules/random_games { watch_handovers }
import ../words { garment_name }

with test_tabs

test "a cap shows its ancestors, and what its squares earned in each" {
  tab = open_game([
    :serve(:tobias, 1),
    :end_season,
    :cut(1, [Piece { pattern: :vest, x: 2, y: 2 }]),
    :serve(:anselm, 4),
    :end_season,
    :cut(4, [Piece { pattern: :child_cap, y: 1 }]),
  ])
  tab.click("Child's cap no. 6")
  expect text_of(tab, ".label li strong")
    == "Uncut wrap no. 1 | Cloak no. 2 | Vest no. 5 | Child's cap no. 6"
  expect tab.texts(css(".label li small")) == [
    "A new bolt",
    "Cut from no. 1",
    "Tobias, winter, year 1: 80p",
    "Cut from no. 2",
    "Anselm, spring, year 1: 34p",
    "Cut from no. 5",
  ]
  expect tab.count(css(".label li:first-child [data-condition=sound]")) == 84

  // In each ancestor, all but the cap's four squares are veiled.
  for position, size in [84, 46, 14, 4] {
    veil = tab.attribute(css(".label li:nth-child({position + 1}) .veil"), "d") else ""
    expect veil.bytes.count(letter => letter == 'M') == size - 4
  }

  expect text_of(tab, ".share") == "+0p | +7p | +9p | +0p"
  expect text_of(tab, ".total") == "These 4 squares have earned 16p"
  expect tab.count(css(".lived")) == 2 and tab.is_visible("Cloak no. 2 and its heirs: 2 lives")
}

test "dye costs once, and wins back the rent that fading took" {
  tab = open_game([:serve(:tobias, 1), :end_season])
  wear = tab.texts(css(".label dd"))[1]
  expect text_of(tab, ".label dd") == "8 | {wear} | 14%" and tab.is_visible("Rent to Maud for 16p")
  tab.click("Dye it woad blue")
  expect text_of(tab, ".label dd") == "8 | {wear} | 0%" and tab.is_visible("Rent to Maud for 17p")
  expect text_of(tab, "#purse") == "93p" and tab.is_disabled("Dye it woad blue")
  expect tab.count(css(`#board .square[fill="hsl(212 52% 43%)"]`)) == 46
}

test "the dye pots are closed to an empty purse, and to a garment that's out" {
  tab = open_game([:dye(1, :moss)])
  expect tab.is_disabled("Dye it weld yellow")
  tab.click("Rent to Maud for 92p")
  expect tab.is_disabled("Dye it weld yellow")
}

test "a patchwork names the garments that last held its scraps, and doesn't join two of those" {
  tab = open_game([:cut(1, []), :cut(2, []), :sew_patchwork(:vest)])
  tab.click("Vest no. 5")
  expect text_of(tab, ".label li strong")
    == "Uncut wrap no. 1 | Cloak no. 2 | Child's cloak no. 3 | Vest no. 5"

  // Each of these has a thread to the garment above it.
  expect text_of(tab, ".label .descended strong") == "Cloak no. 2 | Vest no. 5"
  expect text_of(tab, ".label li small")
    == "A new bolt | Cut from no. 1 | Cut from no. 1 | Sewn from scraps of nos. 1, 2 and 3"
}

fn numbers_in(text: Str) -> List<Int> {
  text.replace(",", "").words().list().filter_map(word => word.to_int())
}

test "every ancestry joins and names garments just as their squares were handed on" {
  set_time_limit(120s)
  history = watch_handovers(u32(each(0..4)))
  tab = open_game(history.moves, seed: history.shop.seed)
  for id in history.shop.wardrobe() {
    tab.click(garment_name(history.shop, id))
    listed = tab.texts(css(".label li strong")).flat_map(name => numbers_in(name))
    joined = tab.texts(css(".label .descended strong")).flat_map(name => numbers_in(name))
    origins = tab.texts(css(".label li small:first-of-type"))
    for position, number in listed {
      parents = history.handovers.filter(it => it.to + 1 == number).map(it => it.from + 1)
      expect joined.has(number) == (position > 0 and parents.has(listed[position - 1]))
      expect numbers_in(origins[position]) == Set.of(parents).keys().sorted()
    }
  }
}
