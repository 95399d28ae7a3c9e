import test_tabs { BrowserTab, css }
import ../helpers {
  chosen_rod, drag, earlier_candies, flavor_at, make_the_pair, measures, open_with, press_each,
  rope_counts, saved_in,
}
import ../rules/drawing { Drawing }
import ../rules/flavor { Flavor }
import ../rules/recipe { Recipe }

with test_tabs

fn in_picker(tab: BrowserTab) -> List<Flavor?> {
  List.filled_by(tab.count(css(".rods canvas")), i => {
    flavor_at(tab, `.rods [role="tab"]:nth-child(` + "{i + 1}) canvas", 50.0, 50.0)
  })
}

test "the pad and the tools act on the chosen rod, and each rod's small picture keeps up" {
  set_time_limit(120s)
  tab = open_with(Recipe {})
  make_the_pair(tab)
  expect in_picker(tab) == [some(Flavor.cherry), :mint]
  press_each(tab, "Twice as long, Rod B, Jumbo")
  expect measures(tab) == "84 mm across, 12 cm long, 1,000 g"
  drag(tab, "#pad", [(50.0, 50.0)])
  expect in_picker(tab) == [some(Flavor.cherry), :blueberry]
  tab.click("Rod A")
  expect measures(tab) == "59 mm across, 24 cm long, 1,000 g"
  expect ["#pad", "#face"].all(canvas => flavor_at(tab, canvas, 50.0, 50.0) == :cherry)
  drag(tab, "#pad", [(50.0, 50.0)])
  tab.click("Clear the pad")
  expect rope_counts(tab) == [0, 1] and earlier_candies(tab) == ["2 ropes, 1 step"]
}

test "adding a rod chooses it and is a change for Undo, and a seventh can't be added" {
  set_time_limit(120s)
  tab = open_with(Recipe {})
  press_each(tab, "Add a rod, Rod A, Rod B, Undo")
  expect chosen_rod(tab) == "Rod A" and saved_in(tab) == Recipe {} and tab.is_disabled("Undo")
  for _ in 0..5 { tab.click("Add a rod") }
  expect chosen_rod(tab) == "Rod F" and tab.is_disabled("Add a rod")
  expect saved_in(tab) == Recipe { drawings: List.filled(6, Drawing {}) }
}

test "a rod can be chosen by the keyboard, and by a finger on a phone" {
  set_time_limit(120s)
  tab = open_with(Recipe { drawings: List.filled(6, Drawing {}) })
  tab.press_in("Rod A", "right")
  expect chosen_rod(tab) == "Rod B"
  tab.resize(320, 568)
  tab.tap("Rod F")
  expect chosen_rod(tab) == "Rod F" and tab.bounding_box("Rod F").width >= 40.0
  expect not tab.overflows_horizontally(css("html"))
}

test "a rod can be removed by the keyboard, and by a finger on a phone" {
  set_time_limit(120s)
  tab = open_with(Recipe { drawings: List.filled(6, Drawing {}) })
  tab.press_in("Rod A", "tab")
  for key in ["enter", "space"] { tab.press(key) }
  expect rope_counts(tab).size == 4 and tab.is_focused("Remove this rod")
  tab.resize(320, 568)
  expect tab.bounding_box("Remove this rod").y == tab.bounding_box("Add a rod").y
  tab.tap("Remove this rod")
  expect rope_counts(tab).size == 3 and not tab.overflows_horizontally(css("html"))
}
