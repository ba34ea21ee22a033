import test_tabs { BrowserTab, css, wait }
import ../helpers { is_inside, open_window, text_of }

with test_tabs

fn shows_whole(tab: BrowserTab, list: Str, target: Str) -> Bool {
  wait(1s)
  is_inside(tab.bounding_box(target), tab.bounding_box(css(list)))
}

test "a tablet held sideways shows a whole garment, and scrolls to the rest" {
  set_time_limit(120s)
  (width, height) = each((1133, 650), (1024, 690), (1093, 500), (1180, 720), (1250, 650))
  tab = open_window(width, height, each(true, false))
  expect shows_whole(tab, ".rail ul", "Cloak no. 2")
  for step in ["Rent to Tobias for 80p", "Scrap bag: 16", "Waste pile: 0"] {
    tab.click(step)
    expect shows_whole(tab, ".rail ul", "Cloak no. 2")
  }

  tab.scroll_by(css(".rail ul"), 0.0, 200.0)
  expect shows_whole(tab, ".rail ul", "Uncut wrap no. 4")
  tab.click("Uncut wrap no. 4")
  expect text_of(tab, ".bench h2") == "Uncut wrap no. 4"
  expect shows_whole(tab, ".orders ul", css("#order-tobias"))
  tab.click(css("#order-tobias"))
  expect tab.attribute(css("#order-tobias"), "aria-pressed") == "true"
}
