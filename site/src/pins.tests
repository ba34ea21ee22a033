import test_tabs { BrowserTab, css, open_tab }
import ./helpers { click_all, text_of }

with test_tabs

// The garment on the table, and the patterns that are pinned to it.
fn on_table(tab: BrowserTab) -> Text { text_of(tab, ".bench h2, .pinned text") }

// Cuts a vest from the wrap, pins a cap to that vest, and undoes the cut.
fn undo_a_pinned_vest() -> BrowserTab {
  tab = open_tab("/")
  click_all(tab, "Uncut wrap no. 4, Vest pattern, Pin, Cut 1 piece, Cap pattern, Pin")
  expect on_table(tab) == "Vest no. 5 | Cap"
  tab.click("Undo")
  expect on_table(tab) == "Uncut wrap no. 4 | Vest"
  tab
}

test "a vest doesn't get the pins of an undone vest that had its number" {
  tab = undo_a_pinned_vest()
  click_all(tab, "Cloak no. 2, Vest pattern, Pin, Cut 1 piece")
  expect on_table(tab) == "Vest no. 5" and tab.is_disabled("Cut")
  tab.reload()
  tab.click("Vest no. 5")
  expect on_table(tab) == "Vest no. 5"
  tab.click("Uncut wrap no. 4")
  expect on_table(tab) == "Uncut wrap no. 4 | Vest"
}

test "nor does the same vest when it's cut again, or one that's sewn from the bag" {
  tab = undo_a_pinned_vest()
  tab.click("Cut 1 piece")
  expect on_table(tab) == "Vest no. 5"
  click_all(tab, "Cap pattern, Pin, Undo, Scrap bag: 16, Vest pattern, Sew it for 14p")
  expect on_table(tab) == "Vest no. 5"
}

test "a cloak that's taken back still has its pins" {
  tab = open_tab("/")
  click_all(tab, "Vest pattern, Pin, Rent to Tobias for 80p, Take back from Tobias")
  expect on_table(tab) == "Cloak no. 2 | Vest"
}
