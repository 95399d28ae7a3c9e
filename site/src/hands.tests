import test_tabs { BrowserTab, css }
import ./helpers {
  chosen_rod, drag, flavor_at, measures, open_with, point, press_each, remove_rod, rod_gone,
  saved_in, settle, toasts_shown, use_tool,
}
import ./rules/recipe { Recipe, moves_on, one_rod }
import ./rules/samples { bundle_of, pair, pinches, trio }

with test_tabs

const too_thin = "The rod won't stretch any further. Bundle it, or slice it."

test "rolling gives the size that its button promised, and keeps the weight" {
  tab = open_with(Recipe {})
  expect tab.texts(css(".sizes small")) == ["75 mm × 15 cm", "59 mm × 24 cm", "42 mm × 48 cm"]
  tab.click("Half as wide")
  expect measures(tab) == "42 mm across, 48 cm long, 1,000 g"
  for _ in 0..3 { tab.click("Half as wide") }
  expect measures(tab) == "13 mm across, 500 cm long, 1,000 g"
  expect toasts_shown(tab) == [too_thin]
}

test "the Roll buttons stop at 5 m, and a roll that's refused is no change for Undo" {
  tab = open_with(Recipe {})
  press_each(tab, "Half as wide, Half as wide")
  expect tab.texts(css(".sizes small")) == ["19 mm × 240 cm", "15 mm × 384 cm", "13 mm × 500 cm"]
  tab.click("Half as wide")
  expect tab.texts(css(".sizes small")) == List.filled(3, Text("13 mm × 500 cm"))
  tab.click("A little")
  expect toasts_shown(tab) == [too_thin]
  tab.click("Undo")
  expect measures(tab) == "21 mm across, 192 cm long, 1,000 g"
}

test "rubbing there and back is one roll, which shows as it goes" {
  tab = open_with(Recipe {})
  point(tab, "#rod", 25.0, 50.0)
  tab.pointer_down()
  point(tab, "#rod", 75.0, 50.0)
  expect measures(tab) == "71 mm across, 17 cm long, 1,000 g"
  point(tab, "#rod", 25.0, 50.0)
  tab.pointer_up()
  expect measures(tab) == "59 mm across, 24 cm long, 1,000 g"
  tab.click("Undo")
  expect measures(tab) == "84 mm across, 12 cm long, 1,000 g"
}

test "a click on the rod, or a rub that's interrupted, doesn't roll it" {
  tab = open_with(Recipe {})
  drag(tab, "#rod", [(50.0, 50.0)])
  tab.finger_down(css("#rod"), 100.0, 100.0)
  tab.finger_move(css("#rod"), 400.0, 100.0)
  tab.cancel_touch()
  expect measures(tab) == "84 mm across, 12 cm long, 1,000 g" and tab.is_disabled("Undo")
}

test "a rub across a twentieth of the bench does nothing, and one across a tenth is a roll" {
  tab = open_with(Recipe {})
  drag(tab, "#rod", [(50.0, 50.0), (55.0, 50.0)])
  expect measures(tab) == "84 mm across, 12 cm long, 1,000 g"
  expect saved_in(tab) == Recipe {} and toasts_shown(tab) == []
  drag(tab, "#rod", [(50.0, 50.0), (60.0, 50.0)])
  expect measures(tab) == "81 mm across, 12.9 cm long, 1,000 g"
}

test "pinching changes the shape alone, and packing then fills only the gaps" {
  tab = open_with(Recipe {})
  tab.click("Pinch")
  tab.click("Triangle")
  settle()
  expect measures(tab) == "84 mm across, 12 cm long, 1,000 g"
  expect flavor_at(tab, "#face", 22.0, 66.0) is none
  tab.click("Wrap")
  tab.click("Sugar: Grape")
  tab.click("Pack the gaps")
  settle()
  expect flavor_at(tab, "#face", 22.0, 66.0) == :grape
  expect flavor_at(tab, "#face", 50.0, 85.0) == :vanilla
  tab.click("Pack the gaps")
  expect toasts_shown(tab) == ["A round rod has no gaps to pack. Pinch it or bundle it first."]
}

test "a striped jacket adds a fifth to the rod, in two flavors" {
  tab = open_with(Recipe {})
  tab.click("Wrap")
  tab.click("Stripes: Mint")
  tab.click("Striped jacket")
  settle()
  expect measures(tab) == "92 mm across, 12 cm long, 1,200 g"
  expect flavor_at(tab, "#face", 50.0, 90.5) == :cherry
  expect flavor_at(tab, "#face", 60.8, 89.0) == :mint
}

test "every tool says why a used-up rod can't be worked" {
  set_time_limit(120s)
  reason = "Rod B is used up. You can still draw on it."
  made = Recipe { drawings: pair, moves: moves_on(:a, [:roll(480), bundle_of("ABAB")]) }
  tab = open_with(made)
  tab.click("Rod B, used up")
  expect measures(tab) == "Used up" and tab.texts(css(".sizes small")).all(it => it == "Used up")
  drag(tab, "#rod", [(20.0, 80.0), (80.0, 80.0)])
  for (tool, button) in [("Pinch", "Star"), ("Wrap", "Plain jacket"), ("Slice", "Cut one")] {
    expect toasts_shown(tab) == [reason]
    use_tool(tab, tool, button)
  }

  expect toasts_shown(tab) == [reason] and tab.is_disabled("Cut the rest")
  expect saved_in(tab) == made
}

fn rub_through_undo(tab: BrowserTab) {
  point(tab, "#rod", 25.0, 50.0)
  tab.pointer_down()
  point(tab, "#rod", 75.0, 50.0)
  tab.press("ctrl+z")
}

test "a rub stays with its rod when Undo brings back another under that letter" {
  set_time_limit(120s)
  tab = open_with(Recipe { drawings: trio })
  remove_rod(tab, "Rod B")
  rub_through_undo(tab)
  expect (chosen_rod(tab), measures(tab)) == ("Rod B", "84 mm across, 12 cm long, 1,000 g")
  tab.pointer_up()
  expect saved_in(tab).moves == moves_on(:c, [:roll(170)]) and toasts_shown(tab) == []
  expect (chosen_rod(tab), measures(tab)) == ("Rod B", "84 mm across, 12 cm long, 1,000 g")
}

test "a rub is refused if Undo takes its own rod away" {
  set_time_limit(120s)
  tab = open_with(Recipe {})
  tab.click("Add a rod")
  rub_through_undo(tab)
  tab.pointer_up()
  expect saved_in(tab) == Recipe {} and toasts_shown(tab) == [rod_gone]
}

test "a recipe of thirty steps takes no more, and says why" {
  set_time_limit(120s)
  tab = open_with(one_rod(steps: pinches(30)))
  tab.click("A little")
  expect toasts_shown(tab) == ["The sugar has set. Undo a step, or start a fresh rod."]
  expect saved_in(tab).moves == moves_on(:a, pinches(30)) and tab.count(css(".diagram li")) == 31
}
