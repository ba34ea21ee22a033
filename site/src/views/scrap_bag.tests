import test_tabs { BrowserTab, css, open_tab, role, wait }
import ../helpers { Device, click_all, open_game, press_with, tab_to, text_of }
import ../rules/fixtures { maud_in_spring, worn_all_year }
import ../rules/shop { Move }

with test_tabs

test "scraps are sewn into a vest, for a penny a square" {
  tab = open_tab("/")
  tab.click("Scrap bag: 16")
  expect tab.count(css(".bench .square")) == 16 and tab.is_disabled("Child's cloak pattern")
  tab.click("Vest pattern")
  expect tab.is_visible("The soundest 14 scraps make a vest of warmth 5.")
  tab.click("Sew it for 14p")
  expect text_of(tab, "#purse, #scraps, .bench h2") == "16p | Scrap bag: 2 | Vest no. 5"
}

test "the keyboard finds out how many scraps a cloak would need" {
  tab = open_tab("/")
  tab.click("Scrap bag: 16")
  expect tab_to(tab, "Cloak pattern")
  wait(1s)
  expect tab.texts(role(:tooltip)) == ["46 squares, and 80p at full price"]
}

// The color of each square, which tells faded cloth from new.
fn colors(tab: BrowserTab, selector: Str) -> List<Text?> {
  List.filled_by(tab.count(css("{selector} .square")), slot => {
    tab.attribute(css("{selector} .square:nth-of-type({slot + 1})"), "fill")
  })
}

test "the preview leaves out the unworn scraps of caps, just as sewing does" {
  tab = open_game([
    :serve(:tobias, 1),
    :end_season,
    :sew_patchwork(:cap),
    :sew_patchwork(:cap),
    :sew_patchwork(:child_cap),
    :cut(4, []),
    :cut(5, []),
    :cut(6, []),
  ])
  tab.click("Scrap bag: 16")
  expect tab.is_disabled("Cap pattern") and tab.is_enabled("Child's cap pattern")
  tab.press_in("Cap pattern", "enter")
  expect tab.is_visible("A cap needs 6 scraps from larger garments, and none will do.")
  click_all(tab, ["Cloak no. 2", "Unpick", "Child's vest pattern"])
  expect tab.is_visible(
    "The soundest 8 scraps from larger garments make a child's vest of warmth 5."
  )
  preview = colors(tab, ".exhibit")
  expect preview == List.filled(8, some("hsl(5 55% 49%)"))
  tab.click("Sew it for 8p")
  expect colors(tab, "#board") == preview
  expect text_of(tab, ".label li strong") == "Uncut wrap no. 1 | Cloak no. 2 | Child's vest no. 8"
}

test "How to play says what scraps can make" {
  tab = open_tab("/")
  tab.click("How to play")
  expect tab.has_text(css("dialog"), "fewer squares than the last garment that held it")
}

test "a dimmed pattern says how many scraps it needs, and how many will do" {
  device = each(Device.all)
  tab = open_game([], is_touch: device == :finger)
  click_all(tab, ["Child's cloak no. 3", "Rent to Ned for 55p", "Cloak no. 2", "Unpick"])

  expect text_of(tab, "#purse, #scraps") == "85p | Scrap bag: 62"
    and tab.is_disabled("Cloak pattern")
  press_with(tab, device, "Cloak pattern")
  expect text_of(tab, "#bag-status")
    == "A cloak needs 46 scraps from larger garments, and 16 will do."
  expect tab.count(css(".bench .primary")) == 0
  click_all(tab, ["Child's cloak pattern", "Sew it for 22p"])
  expect text_of(tab, "#purse, #scraps") == "63p | Scrap bag: 40"
}

test "the bag says so when it's the thread that can't be had" {
  tab = open_game([:cut(3, [])])
  click_all(tab, ["Scrap bag: 100", "Cloak pattern"])
  expect tab.is_disabled("Sew it for 46p")
  expect text_of(tab, "#bag-status")
    == "The soundest 46 scraps make a cloak of warmth 10, but you're 16p short for the thread."
}

test "a closed shop doesn't blame the scraps" {
  tab = open_game(List.filled(12, Move.end_season))
  tab.click("Scrap bag: 16")
  tab.press_in("Cap pattern", "enter")
  expect text_of(tab, "#bag-status") == "The three years are over."
}

test "a patch stays on the rail, and the table says why" {
  tab = open_tab("/")
  click_all(tab, ["Scrap bag: 16", "Patch pattern", "Sew it for 2p", "Unpick"])
  expect tab.is_disabled("Unpick") and tab.is_visible("Patch no. 5")
  expect text_of(tab, "#table-status")
    == "Nothing is smaller than a patch, so it can't be cut or unpicked."
  expect text_of(tab, "#purse, #state-4, #scraps") == "28p | for sale | Scrap bag: 14"
}

test "the bag refuses an order until its cloth is unpicked, and then sews it from that alone" {
  tab = open_game(maud_in_spring)
  click_all(tab, ["Scrap bag: 16", css("#order-maud"), "Sew for Maud's order"])
  expect text_of(tab, "#bag-status") == "A vest needs 14 scraps from no. 2, and none will do."
  expect tab.count(css(".bench .primary")) == 0
  click_all(tab, ["Cloak no. 2", "Unpick"])
  expect text_of(tab, "#bag-status") == "The cloth of no. 2 is marked: 46 of 62 scraps."
  tab.click("Sew for Maud's order")
  expect text_of(tab, "#bag-status")
    == "The soundest 14 scraps from no. 2 make a vest of warmth 5. It would fill Maud's order."
  preview = colors(tab, ".exhibit")
  expect preview == List.filled(14, some("hsl(5 55% 49%)"))
  tab.click("Sew it for 14p")
  expect colors(tab, "#board") == preview and tab.is_visible("Rent to Maud for 68p, doubled")
  expect text_of(tab, "#purse, #scraps, .bench h2") == "96p | Scrap bag: 48 | Vest no. 5"
}

test "the tray sews in the ordinary way, even while an order is chosen" {
  tab = open_game([:serve(:maud, 1), :end_season, :sew_patchwork(:vest), :cut(1, [])])
  click_all(tab, ["Scrap bag: 48", css("#order-maud"), "Vest pattern"])
  expect text_of(tab, "#bag-status") == "The soundest 14 scraps make a vest of warmth 5."
  expect tab.count(css(".exhibit .mark")) == 12
  click_all(tab, ["Sew it for 14p", "Rent to Maud for 34p"])
  expect text_of(tab, "#purse") == "116p" and tab.is_visible("None are open.")
}

test "an order's preview goes when another order is chosen" {
  tab = open_game([:serve(:tobias, 1), :serve(:ned, 2), :end_season, :cut(1, [])])
  click_all(tab, ["Scrap bag: 62", css("#order-tobias"), "Sew for Tobias's order"])
  expect tab.is_enabled("Sew it for 2p")
  tab.click(css("#order-ned"))
  expect tab.count(css(".bench .primary")) == 0
  expect text_of(tab, "#bag-status") == "The cloth of no. 3 is marked: 0 of 62 scraps."
}

test "a preview goes back in the bag at no cost, and an empty bag says so" {
  tab = open_tab("/")
  click_all(tab, ["Scrap bag: 16", "Vest pattern", "Back in the bag"])
  expect tab.count(css(".bench .square")) == 16 and text_of(tab, "#purse") == "30p"
  expect tab.is_disabled("Undo")
  expect text_of(tab, "#bag-status") == "Choose a pattern to see what the scraps would make."
  click_all(tab, [
    "Vest pattern", "Sew it for 14p", "Scrap bag: 2", "Patch pattern", "Sew it for 2p",
  ])
  tab.click("Scrap bag: 0")
  expect text_of(tab, "#purse, .stage") == "14p | The bag is empty. Offcuts end up here."
}

test "the bag warns that a vest is too cold for its order, and would still sew it" {
  tab = open_game(worn_all_year)
  expect text_of(tab, "#purse") == "144p"
  click_all(tab, ["Unpick", css("#order-rowan"), "Sew for Rowan's order"])
  expect text_of(tab, "#bag-status")
    == "The soundest 14 scraps from no. 2 make a vest of warmth 3. It's too cold for Rowan's order."
  expect tab.is_enabled("Sew it for 14p")
}
