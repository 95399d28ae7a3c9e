// Prints are kept from one painting to the next. These check that none is left showing an old
// drawing, or the wrong face.
import test_tabs { BrowserTab, css, wait }
import ../helpers { drag, flavor_at, open_second_tab, open_with, save_from_another_tab, saved_in }
import ../rules/bundle { Bundle, Piece }
import ../rules/drawing { Drawing }
import ../rules/flavor { Flavor }
import ../rules/recipe { Recipe, one_rod }
import ../rules/samples { jumbo_dot }

with test_tabs

// The bundle has a copy in its center, so every picture has the middle of the pad in its own.
fn dotted() -> Recipe {
  placed = Bundle { ring: List.filled(3, Piece.cut(:a, :upright)), center: :cut(:a, :upright) }
  one_rod(drawing: Drawing { ropes: [jumbo_dot(:cherry)], filler: :lemon }, steps: [
    :roll(480),
    :slice(1),
    :pinch(:square),
    :bundle(placed),
    :pack(:lime),
  ])
}

fn open_dotted() -> BrowserTab {
  tab = open_with(dotted())
  tab.click("Bundle")
  tab.type("Center", "A copy")
  tab
}

fn figure(number: Int) -> Text { ".diagram li:nth-child({number}) canvas" }

fn expect_in_every_middle(tab: BrowserTab, taste: Flavor) {
  places: List<(Text, F64, F64)> = [
    ("#pad", 50.0, 50.0), ("#face", 50.0, 48.8), ("#tray", 50.0, 48.7), ("#preview", 50.0, 50.0),
  ]
  for (canvas, x, y) in places + List.filled_by(6, i => (figure(i + 1), 50.0, 50.0)) {
    expect (canvas, flavor_at(tab, canvas, x, y)) == (canvas, some(taste))
  }

  // The drawing never changes the steps, the rod's size or the sweets.
  expect saved_in(tab).moves == dotted().moves
  expect tab.texts(css(".tray-panel p")) == ["1 sweet, 17 g"]
}

test "every picture follows a stroke, Undo, Redo, a lifted rope and a new filler" {
  set_time_limit(120s)
  tab = open_dotted()
  expect_in_every_middle(tab, :cherry)
  tab.click("Jumbo")
  drag(tab, "#pad", [(50.0, 50.0)])
  expect_in_every_middle(tab, :blueberry)
  tab.click("Undo")
  expect_in_every_middle(tab, :cherry)
  tab.click("Redo")
  expect_in_every_middle(tab, :blueberry)
  tab.click("Lift a rope")
  drag(tab, "#pad", [(50.0, 50.0)])
  expect_in_every_middle(tab, :cherry)
  tab.click("Filler: Grape")
  expect_in_every_middle(tab, :cherry)
  tab.click("Clear the pad")
  expect_in_every_middle(tab, :grape)
  tab.click("Filler: Mint")
  expect_in_every_middle(tab, :mint)
  tab.click("Undo")
  expect_in_every_middle(tab, :grape)
}

test "a stroke that's interrupted is wiped from every picture" {
  set_time_limit(120s)
  tab = open_dotted()
  tab.click("Jumbo")
  side = tab.bounding_box(css("#pad")).width
  tab.finger_down(css("#pad"), side / 2.0, side / 2.0)
  wait(rest)
  expect flavor_at(tab, "#tray", 50.0, 48.7) == :blueberry
  tab.cancel_touch()
  expect_in_every_middle(tab, :cherry)
}

test "every picture follows another tab's change, even one that's made while it's hidden" {
  set_time_limit(120s)
  tab = open_dotted()
  other = open_second_tab()
  other.click("Clear the pad")
  expect_in_every_middle(tab, :lemon)
  tab.hide()
  other.click("Filler: Grape")
  tab.show()
  expect_in_every_middle(tab, :grape)
}

test "a face that comes back has the drawing as it is now" {
  set_time_limit(120s)
  tab = open_dotted()
  tab.click("Fresh rod")
  tab.click("Clear the pad")
  save_from_another_tab(tab, Recipe { ..saved_in(tab), moves: dotted().moves })
  expect_in_every_middle(tab, :lemon)
}

test "a print that was dropped to make room is made again, with the drawing as it is now" {
  set_time_limit(240s)
  tab = open_dotted()

  // Each of these has a preview that none of the others has.
  for taste in Flavor.all {
    tab.click("Plain rope: {taste.label}")
    for _ in 0..most_kept / Flavor.all.size + 1 {
      tab.click("Remove piece 1")
      tab.click("Add: {taste.label}")
    }
  }

  tab.click("Clear the pad")
  expect_in_every_middle(tab, :lemon)
}
