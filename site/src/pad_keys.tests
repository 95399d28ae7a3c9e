import test_tabs { BrowserTab, css }
import ./helpers { drag, flavor_at, open_with, saved_in }
import ./rules/recipe { Recipe }

with test_tabs

fn press_all(tab: BrowserTab, keys: Str) {
  for key in keys.words() { tab.press(key) }
}

// The pad comes after "Save picture" for the Tab key.
fn open_at_pad() -> BrowserTab {
  tab = open_with(Recipe {})
  tab.press_in("Save picture", "tab")
  expect tab.is_focused(css("#pad"))
  tab
}

fn paths(tab: BrowserTab) -> List<List<(Int, Int)>> {
  saved_in(tab).drawing.ropes.map(rope => rope.path.map(cell => (Int(cell.x), Int(cell.y))))
}

test "a rope can be drawn and lifted off with only a keyboard" {
  tab = open_at_pad()
  press_all(tab, "shift+left space shift+right shift+right down space up")
  expect paths(tab) == [[(179, 199), (199, 199), (219, 199), (219, 203)]]
  expect flavor_at(tab, "#face", 50.0, 48.8) == :blueberry
  tab.press_in("Lift a rope", "enter")
  tab.press_in(css("#pad"), "enter")
  expect paths(tab) == []
}
