import test_tabs { BrowserTab, css, wait }
import ../helpers { is_inside, open_game, shows_whole, text_of }
import ../rules/robot { play_game }

with test_tabs

test "a tablet held sideways shows a whole garment, and scrolls to the rest" {
  set_time_limit(120s)
  window = each((1133, 650), (1024, 690), (1093, 500), (1180, 720), (1250, 650))
  tab = open_game([], window: window, is_touch: each(true, false))
  expect shows_whole(tab, ".rail ul", "Cloak no. 2")
  for step in ["Rent to Tobias for 80p", "Scrap bag: 16", "Waste pile: 0"] {
    tab.click(step)
    expect shows_whole(tab, ".rail ul", "Cloak no. 2")
  }

  tab.scroll_by(css(".rail ul"), 0.0, 200.0)
  expect shows_whole(tab, ".rail ul", "Uncut wrap no. 4")
  tab.click("Uncut wrap no. 4")
  expect text_of(tab, ".bench h2") == "Uncut wrap no. 4"
  expect shows_whole(tab, ".orders ul", css("#order-tobias"))
  tab.click(css("#order-tobias"))
  expect tab.attribute(css("#order-tobias"), "aria-pressed") == "true"
}

// Whether the list shows its first item whole, and is tall enough to show any other.
fn shows_a_row(tab: BrowserTab, list: Str) -> Bool {
  (frame, items) = (tab.bounding_box(css(list)), tab.bounding_boxes(css("{list} button")))
  is_inside(items[0], frame) and items.all(item => item.height <= frame.height)
}

// Whether the rail and the orders are clear of each other and the window's sides, and hold their
// lists and buttons.
fn has_room(tab: BrowserTab, width: Int) -> Bool {
  panels = [".rail", ".orders"]
  not tab.bounding_box(css(".rail")).overlaps(tab.bounding_box(css(".orders")))
    and panels.all(panel => {
      frame = tab.bounding_box(css(panel))
      parts = tab.bounding_boxes(css("{panel} :is(ul, .stores button)"))
      0.0 <= frame.x <= F64(width) - frame.width and parts.all(box => is_inside(box, frame))
    })
}

// These include both sides of each width at which the workshop is laid out anew.
const widths = [320, 390, 700, 1020, 1021, 1133, 1250, 1251, 1340, 1341, 1920]

test "any window shows a whole row of garments, an order and the rail's buttons" {
  set_time_limit(5m)

  // The first rail has garments that are out, and the second is full, with a patch that's been
  // sold.
  robot = play_game(2, :minds_orders, seasons: each(1, 8))
  moves = robot.moves[..robot.moves.size - 1]
  tab = open_game(moves, window: (1366, 768), is_touch: each(true, false))

  // With no garment on the table, nothing else stretches the workshop.
  tab.click(css("#waste"))
  wait(1s)
  var cramped = List<(Int, Int)>()
  for width in widths {
    for height in [320, 650, 1100] {
      tab.resize(width, height)
      is_usable = shows_a_row(tab, ".rail ul") and shows_a_row(tab, ".orders ul")
      if not (is_usable and has_room(tab, width)) { cramped.push((width, height)) }
    }
  }

  expect cramped == []
}
