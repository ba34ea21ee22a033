import json
import test_tabs { BoundingBox, BrowserTab, css, open_blank_tab, open_tab, wait }
import ./rules/diary { Diary }
import ./rules/shop { Move }

// Opens a game with these moves already made, in the first village unless it's given another.
pub fn open_game(moves: [Move], seed: u32 = 2) -> BrowserTab {
  tab = open_tab("/")
  tab.store(:local, "nine-lives", json.encode(Diary { seed, moves }))
  tab.reload()
  tab
}

// The same in the first village, in a window of this size.
pub fn open_window(width: Int, height: Int, is_touch: Bool, moves: [Move] = []) -> BrowserTab {
  tab = open_blank_tab()
  if is_touch { tab.add_touch_screen() }
  tab.resize(width, height)
  tab.store(:local, "nine-lives", json.encode(Diary { moves }))
  tab.visit("/")
  tab
}

pub fn is_inside(box: BoundingBox, frame: BoundingBox) -> Bool {
  frame.x <= box.x <= box.x + box.width <= frame.x + frame.width
    and frame.y <= box.y <= box.y + box.height <= frame.y + frame.height
}

// Whether none of the target is scrolled out of the element that `frame` selects.
pub fn shows_whole(tab: BrowserTab, frame: Str, target: Str) -> Bool {
  wait(1s)
  is_inside(tab.bounding_box(target), tab.bounding_box(css(frame)))
}

pub fn click_all(tab: BrowserTab, targets: Str) {
  for target in targets.split_text(", ") { tab.click(target) }
}

pub fn text_of(tab: BrowserTab, selector: Str) -> Text { tab.texts(css(selector)).join(" | ") }

// Presses Tab until the target has the focus, and returns false if it never does.
pub fn tab_to(tab: BrowserTab, target: Str) -> Bool {
  for _ in 0..60 {
    if tab.is_focused(target) { return true }
    tab.press("tab")
  }

  false
}
