// What has to be in view in a window of a given size. rail.tests has the rail's own tests of that.
import test_tabs { BoundingBox, BrowserTab, css, open_tab, wait }
import ../helpers { click_all, is_inside, open_game, tab_to, text_of }
import ../rules/patterns { Pattern }
import ../rules/robot { play_game }
import ../words { garment_name }

with test_tabs

// Those of the targets that are missing, or aren't wholly in a window of this size.
fn out_of_view(tab: BrowserTab, targets: [Text], width: Int, height: Int) -> List<Text> {
  wait(1s)
  window = BoundingBox { x: 0.0, y: 0.0, width: F64(width), height: F64(height) }
  targets.filter(target => {
    boxes = tab.bounding_boxes(target)
    boxes.is_empty() or not boxes.all(box => is_inside(box, window))
  })
}

test "a laptop shows the customers, the cloak and the buttons that cut it, all at once" {
  // A save that the rules refuse gives a new game too, with a notice above the street.
  tab = if each(true, false) {
    open_tab("/")
  } else {
    open_game([:sew_patchwork(:patch), :cut(4, [])])
  }

  tab.resize(1366, 768)
  expect tab.count(css(".street li")) == 4 and text_of(tab, ".bench h2") == "Cloak no. 2"
  targets = [css(".street li"), css("#board"), "Turn", "Pin", "Cut", "Buy wool, 252p a bolt"]
  expect out_of_view(tab, targets, 1366, 768) == []
}

test "a laptop shows each Take back button, and the keyboard can press one" {
  set_time_limit(120s)
  tab = open_game([:serve(:tobias, 1), :serve(:maud, 3), :serve(:ned, 2)])
  tab.resize(1366, 768)
  targets = ["Tobias", "Maud", "Ned"].map(name => "Take back from {name}")
  expect out_of_view(tab, targets + ["Buy wool, 252p a bolt"], 1366, 768) == []
  expect tab_to(tab, "Take back from Maud")
  tab.press(each("enter", "space"))
  expect text_of(tab, "#purse") == "165p" and tab.is_focused(css(".street ul"))
}

test "a laptop shows everyone in the almanac, and all of How to play" {
  set_time_limit(120s)
  tab = open_game(play_game(2, :minds_orders, seasons: 6).moves)
  tab.resize(1366, 768)
  tab.click("Almanac")
  expect out_of_view(tab, [css(".almanac li")], 1366, 768) == []
  tab.click("How to play")
  expect out_of_view(tab, [css("dialog section"), "Back to the shop"], 1366, 768) == []
}

test "a laptop shows all of the longest returns, and their button" {
  set_time_limit(120s)
  moves = play_game(2, seasons: 3).moves
  tab = open_game(moves[..moves.size - 1], window: (1366, 768), is_touch: each(false, true))
  tab.click("End summer")
  expect tab.count(css("dialog li")) == 6
  expect out_of_view(tab, [css("dialog :is(h2, li, button)")], 1366, 768) == []
}

test "the cat's longest lesson pushes nothing off a laptop" {
  set_time_limit(120s)
  tab = open_game([:cut(1, []), :serve(:ned, 2)])
  tab.resize(1366, 660)
  expect tab.has_text(css("#advice"), "Ned has ordered")
    and tab.has_text(css("#advice"), "has room")
  expect out_of_view(tab, [css(".bench button, .stores button")], 1366, 660) == []
}

test "making room for the rail doesn't push Cut out of a small window" {
  tab = open_tab("/")
  tab.resize(1180, 720)
  expect out_of_view(tab, ["Cloak no. 2", css("#board, .bench button")], 1180, 720) == []
}

test "a laptop shows the orders too" {
  set_time_limit(120s)
  tab = open_game([:serve(:tobias, 1), :serve(:maud, 3), :serve(:ned, 2), :end_season])
  tab.resize(1366, 768)
  tab.click("Child's cloak no. 3")
  expect tab.count(css(".street li")) == 5 and tab.count(css(".slip")) == 2
  targets = [css(".street li, .slip, #board"), "Turn", "Pin", "Cut", "Buy wool, 252p a bolt"]
  expect out_of_view(tab, targets, 1366, 768) == []

  // Nor is either order scrolled out of its list.
  list = tab.bounding_box(css(".orders ul"))
  expect tab.bounding_boxes(css(".slip")).all(box => box.y + box.height <= list.y + list.height)
}

test "the whole workshop fits a laptop, whatever is on the table and however full the rail is" {
  set_time_limit(120s)
  robot = play_game(2, seasons: each(0, 6))
  tab = open_game(robot.moves)

  // The second is what's left of the first, once a browser has drawn its own bars.
  height = each(768, 660)
  tab.resize(1366, height)
  targets = [
    css("#purse"),
    css(".street li"),
    css(".stage > *"),
    css(".bench button, .stores button"),
  ]
  for pattern in Pattern.all {
    id = robot.shop.rail().first_where(id => robot.shop.pattern_of(id) == pattern) else continue
    click_all(tab, [garment_name(robot.shop, id), "Patch pattern"])
    expect out_of_view(tab, targets, 1366, height) == []
  }

  for step in [css("#scraps"), "Patch pattern"] {
    tab.click(step)
    expect out_of_view(tab, targets, 1366, height) == []
  }
}

test "the wordiest orders push nothing off a laptop, or off the side of a phone" {
  set_time_limit(120s)
  tab = open_game([:serve(:ned, 2), :end_season, :serve(:pip, 2), :end_season])
  (width, height) = each((1366, 768), (1366, 660), (360, 2000))
  tab.resize(width, height)
  for step in [
    css("#order-pip"),
    "Child's cloak no. 3",
    "Child's cap pattern",
    "Take off",
    "Unpick",
    "Sew for Pip's order",
  ] {
    tab.click(step)
    expect out_of_view(tab, [css(".stage > *, .bench button, .stores button")], width, height) == []
    expect not tab.overflows_horizontally(css("html"))
  }
}
