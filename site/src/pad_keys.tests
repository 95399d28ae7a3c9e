import test_tabs { BrowserTab, css }
import ./helpers { drag, flavor_at, open_with, saved_in }
import ./rules/recipe { Recipe }

with test_tabs

fn press_all(tab: BrowserTab, keys: Str) {
  for key in keys.words() { tab.press(key) }
}

// The pad comes after "Save picture" for the Tab key.
fn open_at_pad() -> BrowserTab {
  tab = open_with(Recipe {})
  tab.press_in("Save picture", "tab")
  expect tab.is_focused(css("#pad"))
  tab
}

fn paths(tab: BrowserTab) -> List<List<(Int, Int)>> {
  saved_in(tab).drawings[0].ropes.map(rope => rope.path.map(cell => (Int(cell.x), Int(cell.y))))
}

test "a rope can be drawn and lifted off with only a keyboard" {
  tab = open_at_pad()
  press_all(tab, "shift+left space shift+right shift+right down space up")
  expect paths(tab) == [[(179, 199), (199, 199), (219, 199), (219, 203)]]
  expect flavor_at(tab, "#face", 50.0, 48.8) == :blueberry
  tab.press_in("Lift a rope", "enter")
  tab.press_in(css("#pad"), "enter")
  expect paths(tab) == []
}

// Goes to a control as a person would, and presses keys there.
fn use_keys(tab: BrowserTab, target: Str, keys: Str = "enter") {
  for _ in 0..100 {
    if tab.is_focused(target) { break }
    tab.press("tab")
  }

  expect tab.is_focused(target)
  press_all(tab, keys)
}

test "the keyboard alone makes the same recipe as the mouse, with every tool" {
  set_time_limit(240s)
  (keys, mouse) = (open_with(Recipe {}), open_with(Recipe {}, browser: "mouse"))
  for button in ["Rope: Cherry", "Thick", "Filler: Lime", "Mirror"] {
    use_keys(keys, button)
    mouse.click(button)
  }

  use_keys(keys, css("#pad"), keys: "shift+left space shift+up space")
  drag(mouse, "#pad", [(45.0, 50.0), (45.0, 45.0)])
  use_keys(keys, "Half as wide")
  mouse.click("Half as wide")
  var last_tool = "Roll"
  for (tool, button) in [
    ("Pinch", "Heart"), ("Bundle", "Squeeze together"), ("Wrap", "Plain jacket"),
    ("Slice", "Cut one"),
  ] {
    use_keys(keys, last_tool, keys: "right enter")
    use_keys(keys, button)
    mouse.click(tool)
    mouse.click(button)
    last_tool = tool
  }

  expect saved_in(keys) == saved_in(mouse)
  expect (saved_in(keys).drawings[0].ropes.size, saved_in(keys).moves.size) == (2, 5)
}

test "Escape drops a rope, and leaving the pad or pressing on it keeps one" {
  tab = open_at_pad()
  press_all(tab, "space left escape space up tab")
  tab.press_in(css("#pad"), "space")
  drag(tab, "#pad", [(25.0, 50.0)])
  expect paths(tab) == [[(195, 199), (195, 195)], [(195, 195)], [(99, 199)]]
  tab.press("ctrl+z")
  expect paths(tab).size == 2
}

test "the cursor stops at the rim, and shows where its rope goes" {
  tab = open_at_pad()
  press_all(tab, "shift+right ".repeat(11) + "right ".repeat(6) + "space space")
  expect paths(tab) == [[(395, 199)]]
  (ring, canvas) = (tab.bounding_box(css(".cursor")), tab.bounding_box(css("#pad")))
  expect ((ring.x + ring.width / 2.0 - canvas.x) / canvas.width * 399.0).floor() == 395.0
  expect ((ring.y + ring.height / 2.0 - canvas.y) / canvas.height * 399.0).floor() == 199.0
  tab.press("tab")
  expect not tab.is_visible(css(".cursor"))
}
