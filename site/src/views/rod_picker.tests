import test_tabs { BrowserTab, css }
import ../helpers {
  choose_earlier, chosen_rod, drag, earlier_candies, flavor_at, make_the_pair, measures, open_with,
  point, press_each, rope_counts, saved_in, toasts_shown, use_tool,
}
import ../rules/batch { Step }
import ../rules/drawing { Drawing }
import ../rules/flavor { Flavor }
import ../rules/recipe { Recipe, moves_on }
import ../rules/samples { bundle_of, fine_dots, pair, trio }

with test_tabs

fn in_picker(tab: BrowserTab) -> List<Flavor?> {
  List.filled_by(tab.count(css(".rods canvas")), i => {
    flavor_at(tab, `.rods [role="tab"]:nth-child(` + "{i + 1}) canvas", 50.0, 50.0)
  })
}

test "the pad and the tools act on the chosen rod, and each rod's small picture keeps up" {
  set_time_limit(120s)
  tab = open_with(Recipe {})
  make_the_pair(tab)
  expect in_picker(tab) == [some(Flavor.cherry), :mint]
  press_each(tab, "Twice as long, Rod B, Jumbo")
  expect measures(tab) == "84 mm across, 12 cm long, 1,000 g"
  drag(tab, "#pad", [(50.0, 50.0)])
  expect in_picker(tab) == [some(Flavor.cherry), :blueberry]
  tab.click("Rod A")
  expect measures(tab) == "59 mm across, 24 cm long, 1,000 g"
  expect ["#pad", "#face"].all(canvas => flavor_at(tab, canvas, 50.0, 50.0) == :cherry)
  drag(tab, "#pad", [(50.0, 50.0)])
  tab.click("Clear the pad")
  expect rope_counts(tab) == [0, 1] and earlier_candies(tab) == ["2 ropes, 1 step"]
}

test "adding a rod chooses it and is a change for Undo, and a seventh can't be added" {
  set_time_limit(120s)
  tab = open_with(Recipe {})
  press_each(tab, "Add a rod, Rod A, Rod B, Undo")
  expect chosen_rod(tab) == "Rod A" and saved_in(tab) == Recipe {} and tab.is_disabled("Undo")
  for _ in 0..5 { tab.click("Add a rod") }
  expect chosen_rod(tab) == "Rod F" and tab.is_disabled("Add a rod")
  expect saved_in(tab) == Recipe { drawings: List.filled(6, Drawing {}) }
}

test "a rod can be chosen by the keyboard, and by a finger on a phone" {
  set_time_limit(120s)
  tab = open_with(Recipe { drawings: List.filled(6, Drawing {}) })
  tab.press_in("Rod A", "right")
  expect chosen_rod(tab) == "Rod B"
  tab.resize(320, 568)
  tab.tap("Rod F")
  expect chosen_rod(tab) == "Rod F" and tab.bounding_box("Rod F").width >= 40.0
  expect not tab.overflows_horizontally(css("html"))
}

test "a rod can be removed by the keyboard, and by a finger on a phone" {
  set_time_limit(120s)
  tab = open_with(Recipe { drawings: List.filled(6, Drawing {}) })
  tab.press_in("Rod A", "tab")
  for key in ["enter", "space"] { tab.press(key) }
  expect rope_counts(tab).size == 4 and tab.is_focused("Remove this rod")
  tab.resize(320, 568)
  expect tab.bounding_box("Remove this rod").y == tab.bounding_box("Add a rod").y
  tab.tap("Remove this rod")
  expect rope_counts(tab).size == 3 and not tab.overflows_horizontally(css("html"))
}

test "a removed rod's ropes and steps no longer count toward the limits" {
  set_time_limit(120s)
  tab = open_with(Recipe {
    drawings: [Drawing {}, Drawing { ropes: fine_dots(150) }],
    moves: moves_on(:b, List.filled_by(30, i => Step.roll(130 + i))),
  })

  press_each(tab, "Remove this rod, Twice as long")
  drag(tab, "#pad", [(50.0, 50.0)])
  expect rope_counts(tab) == [1] and saved_in(tab).moves == moves_on(:a, [:roll(240)])
}

test "the rod of the last step is chosen when a recipe opens, and pictured among the earlier ones" {
  set_time_limit(120s)
  made = Recipe { drawings: pair + [Drawing {}], moves: moves_on(:b, [:roll(240)]) }
  tab = open_with(made)
  expect chosen_rod(tab) == "Rod B"
  press_each(tab, "Rod C, Start blank, Earlier candies")
  expect flavor_at(tab, ".candies canvas", 50.0, 50.0) == :mint
  tab.press("escape")
  choose_earlier(tab, 0)
  expect saved_in(tab) == made and chosen_rod(tab) == "Rod B"
  tab.click("Fresh rod")
  tab.reload()
  expect saved_in(tab) == Recipe { ..made, moves: [] } and chosen_rod(tab) == "Rod A"
}

test "every tool says why a used-up rod can't be worked" {
  set_time_limit(120s)
  reason = "Rod B is used up. You can still draw on it."
  made = Recipe { drawings: pair, moves: moves_on(:a, [:roll(480), bundle_of("ABAB")]) }
  tab = open_with(made)
  tab.click("Rod B, used up")
  expect measures(tab) == "Used up" and tab.texts(css(".sizes small")).all(it => it == "Used up")
  drag(tab, "#rod", [(20.0, 80.0), (80.0, 80.0)])
  for (tool, button) in [("Pinch", "Star"), ("Wrap", "Plain jacket"), ("Slice", "Cut one")] {
    expect toasts_shown(tab) == [reason]
    use_tool(tab, tool, button)
  }

  expect toasts_shown(tab) == [reason] and tab.is_disabled("Cut the rest")
  expect saved_in(tab) == made
}

test "the 150 ropes are shared by all the rods" {
  tab = open_with(Recipe { drawings: [Drawing {}, Drawing { ropes: fine_dots(149) }] })
  for x in [40.0, 60.0] { drag(tab, "#pad", [(x, 50.0)]) }
  expect rope_counts(tab) == [1, 149]
  expect toasts_shown(tab) == ["Between them, the pads are full. Lift some ropes off to make room."]
}

test "a stroke stays with the rod that it was begun on" {
  tab = open_with(Recipe { drawings: pair })
  point(tab, "#pad", 50.0, 50.0)
  tab.pointer_down()
  tab.press_in("Rod A", "right")
  expect flavor_at(tab, "#face", 50.0, 49.0) == :mint
  tab.pointer_up()
  expect rope_counts(tab) == [1, 0]
}

test "the chosen rod stays chosen when Undo or Redo moves its letter" {
  set_time_limit(120s)
  tab = open_with(Recipe { drawings: trio })
  press_each(tab, "Remove this rod, Rod B, Rod A, Undo")
  expect chosen_rod(tab) == "Rod B" and flavor_at(tab, "#face", 50.0, 50.0) == :mint
  tab.click("Redo")
  expect chosen_rod(tab) == "Rod A" and flavor_at(tab, "#face", 50.0, 50.0) == :mint
}

test "a stroke follows its rod to a new letter" {
  tab = open_with(Recipe { drawings: trio })
  press_each(tab, "Remove this rod, Rod B")
  point(tab, "#pad", 50.0, 50.0)
  tab.pointer_down()
  tab.press("ctrl+z")
  tab.pointer_up()
  expect rope_counts(tab) == [0, 0, 1]
}

test "a stroke or a rub whose rod is removed isn't given to the rod that takes its letter" {
  set_time_limit(120s)
  tab = open_with(Recipe { drawings: trio })
  canvas = each("#pad", "#rod")
  point(tab, canvas, 30.0, 50.0)
  tab.pointer_down()
  point(tab, canvas, 70.0, 50.0)
  tab.press_in("Remove this rod", "enter")
  tab.pointer_up()
  expect saved_in(tab) == Recipe { drawings: trio[1..] }
  expect toasts_shown(tab) == ["That rod is gone from this recipe."]
}
