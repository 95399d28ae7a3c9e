import json
import test_tabs { BrowserTab, css, open_blank_tab }
import ./helpers { drag, measures, open_with, saved_in }
import ./rules/drawing { Drawing }

with test_tabs

fn dot(flavor: Flavor, x: Int) -> Rope {
  Rope { flavor, thickness: :jumbo, path: [Cell { x, y: 199 }] }
}

// This tab has drawn one dot, and has missed the save in which another put a dot under it and
// rolled the rod.
fn open_behind() -> BrowserTab {
  tab = open_with(Recipe {})
  tab.click("Jumbo")
  drag(tab, "#pad", [(50.0, 50.0)])
  ropes = [dot(:cherry, 80)] + saved_in(tab).drawing.ropes
  newer = Recipe { drawing: Drawing { ropes }, steps: [:roll(480)] }
  tab.store(:local, "recipe", json.encode(newer), is_heard: false)
  tab
}

fn summary(tab: BrowserTab) -> (List<Flavor>, List<Step>) {
  (saved_in(tab).drawing.ropes.map(rope => rope.flavor), saved_in(tab).steps)
}

test "a stroke is added to what another tab has saved, even if that wasn't heard" {
  tab = open_behind()
  drag(tab, "#pad", [(80.0, 50.0)])
  expect summary(tab) == ([:cherry, :blueberry, :blueberry], [:roll(480)])
  tab.click("Undo")
  expect summary(tab) == ([:cherry, :blueberry], [:roll(480)]) and tab.is_disabled("Undo")
}

test "a tab that's behind adds its step after the other's" {
  tab = open_behind()
  tab.click("Pinch")
  tab.click("Star")
  expect summary(tab) == ([:cherry, :blueberry], [:roll(480), :pinch(:star)])
}

test "a tab that's behind lifts the rope that was pressed" {
  tab = open_behind()
  tab.click("Lift a rope")
  drag(tab, "#pad", [(50.0, 50.0)])
  expect summary(tab) == ([:cherry], [:roll(480)])
}

test "Undo in a tab that's behind doesn't erase the other's work" {
  tab = open_behind()
  tab.click("Undo")
  expect summary(tab) == ([:cherry, :blueberry], [:roll(480)])
}
