// What the page's tests share. rules/fixtures.tests has the games that they start from.
import json
import test_tabs { BoundingBox, BrowserTab, css, open_blank_tab, wait }
import ./rules/diary { Diary }
import ./rules/fixtures { first_village }
import ./rules/shop { Move }

// Opens a game with these moves already made. `window` is a width and a height.
pub fn open_game(
  moves: [Move],
  seed: u32 = first_village,
  window: (Int, Int)? = none,
  is_touch: Bool = false,
) -> BrowserTab {
  tab = open_blank_tab()
  if is_touch { tab.add_touch_screen() }
  if window is some((width, height)) { tab.resize(width, height) }
  tab.store(:local, "nine-lives", json.encode(Diary { seed, moves }))
  tab.visit("/")
  tab
}

pub fn is_inside(box: BoundingBox, frame: BoundingBox) -> Bool {
  frame.x <= box.x <= box.x + box.width <= frame.x + frame.width
    and frame.y <= box.y <= box.y + box.height <= frame.y + frame.height
}

// Whether none of the target is scrolled out of the element that `frame` selects.
pub fn shows_whole(tab: BrowserTab, frame: Str, target: Str) -> Bool {
  wait(1s)
  is_inside(tab.bounding_box(target), tab.bounding_box(css(frame)))
}

pub fn click_all(tab: BrowserTab, targets: [Text]) {
  for target in targets { tab.click(target) }
}

pub fn text_of(tab: BrowserTab, selector: Str) -> Text { tab.texts(css(selector)).join(" | ") }

// Presses Tab until the target has the focus, and returns false if it never does.
pub fn tab_to(tab: BrowserTab, target: Str) -> Bool {
  for _ in 0..60 {
    if tab.is_focused(target) { return true }
    tab.press("tab")
  }

  false
}

pub type Device = mouse | finger | keyboard

pub fn press_with(tab: BrowserTab, device: Device, target: Str) {
  match device {
    :mouse => tab.click(target)
    :finger => tab.tap(target)
    :keyboard => {
      expect tab_to(tab, target)
      tab.press("enter")
    }
  }
}

// The ledger's rows on this page and those after it.
pub fn ledger_rows(tab: BrowserTab) -> List<Text> {
  if tab.is_visible("No results") { return [] }
  rows = tab.texts(css("tbody tr > *")).chunks(5).map(row => row.join(" | "))
  if tab.is_disabled("Next page") { return rows }
  tab.click("Next page")
  rows + ledger_rows(tab)
}
