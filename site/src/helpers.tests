import json
import test_tabs { BrowserTab, css, open_tab }
import ./rules/diary { Diary }
import ./rules/shop { Move }

// Opens a game with these moves already made, in the first village unless it's given another.
pub fn open_game(moves: [Move], seed: u32 = 2) -> BrowserTab {
  tab = open_tab("/")
  tab.store(:local, "nine-lives", json.encode(Diary { seed, moves }))
  tab.reload()
  tab
}

pub fn text_of(tab: BrowserTab, selector: Str) -> Text { tab.texts(css(selector)).join(" | ") }

// Presses Tab until the target has the focus, and returns false if it never does.
pub fn tab_to(tab: BrowserTab, target: Str) -> Bool {
  for _ in 0..60 {
    if tab.is_focused(target) { return true }
    tab.press("tab")
  }

  false
}
