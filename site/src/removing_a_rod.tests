// Whole sessions in which a rod is removed, whose figures were worked out by hand.
import test_tabs { BrowserTab, css }
import ./helpers {
  arrange, choose_earlier, chosen_rod, drag, earlier_candies, flavor_at, make_the_pair, measures,
  open_with, point, press_each, remove_rod, rod_gone, rope_counts, saved_in, sugar_table,
  toasts_shown, use_tool,
}
import ./rules/batch { Step }
import ./rules/drawing { Drawing }
import ./rules/recipe { Recipe, moves_on, one_rod }
import ./rules/samples { bundle_of, fine_dots, pair, trio }

with test_tabs

const fresh = "84 mm across, 12 cm long, 1,000 g"

fn titles(tab: BrowserTab) -> Text { tab.texts(css(".diagram b")).join(", ") }

fn tray(tab: BrowserTab) -> Text { tab.texts(css(".tray-panel header p")).join("") }

fn rod_count(tab: BrowserTab) -> Int { tab.count(css(".rods canvas")) }

fn filler_shown(tab: BrowserTab) -> Text { flavor_at(tab, "#face", 50.0, 50.0)?.name else "none" }

test "the middle one of three blank rods is removed, and the next takes its letter" {
  set_time_limit(120s)
  tab = open_with(Recipe {})
  make_the_pair(tab)
  press_each(tab, "Add a rod, Filler: Grape")
  remove_rod(tab, "Rod B")
  expect (chosen_rod(tab), filler_shown(tab), measures(tab)) == ("Rod B", "grape", fresh)
  tab.click("Rod A")
  expect (filler_shown(tab), measures(tab)) == ("cherry", fresh)
  expect titles(tab) == "Draw A, Draw B" and earlier_candies(tab) == []
  expect sugar_table(tab) == [
    "Flavor Put in Rod A Rod B Tray Offcuts",
    "Cherry 1,000 g 1,000 g 0 g 0 g 0 g",
    "Grape 1,000 g 0 g 1,000 g 0 g 0 g",
  ]
}

test "a removed rod's steps and sweets go with it, and come back by Undo or from the earlier candies" {
  set_time_limit(240s)
  tab = open_with(Recipe { drawings: trio })
  for (rod, roll, cut) in [
    ("Rod A", "Twice as long", "Cut six"),
    ("Rod B", "Half as wide", "Cut six"),
    ("Rod C", "Twice as long", "Cut one"),
  ] {
    tab.click(rod)
    use_tool(tab, "Roll", roll)
    use_tool(tab, "Slice", cut)
  }

  expect tray(tab) == "13 sweets, 333 g"
  before = saved_in(tab)
  remove_rod(tab, "Rod B")
  after = saved_in(tab)
  expect tray(tab) == "7 sweets, 233 g"
  expect sugar_table(tab)[1..]
    == ["Cherry 1,000 g 800 g 0 g 200 g 0 g", "Grape 1,000 g 0 g 967 g 33 g 0 g"]
  expect (chosen_rod(tab), filler_shown(tab), measures(tab))
    == ("Rod B", "grape", "59 mm across, 23.2 cm long, 967 g")
  expect titles(tab) == "Draw A, Draw B, Roll A, Slice A, Roll B, Slice B"

  tab.click("Undo")
  expect saved_in(tab) == before and tray(tab) == "13 sweets, 333 g"
  expect (chosen_rod(tab), filler_shown(tab), measures(tab))
    == ("Rod B", "mint", "42 mm across, 43.2 cm long, 900 g")
  tab.click("Redo")
  expect saved_in(tab) == after and filler_shown(tab) == "grape"

  tab.reload()
  expect (rod_count(tab), tray(tab)) == (2, "7 sweets, 233 g")
  expect earlier_candies(tab) == ["0 ropes, 6 steps"]
  choose_earlier(tab, 0)
  expect saved_in(tab) == before and (rod_count(tab), tray(tab)) == (3, "13 sweets, 333 g")
}

test "two rolls that a removal leaves together stay two, and the rod that's left has no name and stays" {
  set_time_limit(120s)
  tab = open_with(Recipe {})
  make_the_pair(tab)
  for rod in ["Rod A", "Rod B", "Rod A"] {
    tab.click(rod)
    tab.click("Twice as long")
  }

  remove_rod(tab, "Rod B")
  expect measures(tab) == "42 mm across, 48 cm long, 1,000 g"
  expect tab.texts(css(".diagram li")) == [
    "Draw 0 ropes, packed in cherry",
    "Roll from 84 mm to 59 mm, and 24 cm long",
    "Roll from 59 mm to 42 mm, and 48 cm long",
  ]
  expect tab.texts(css("#pad-title, #bench-title")) == ["Draw", "The rod"]
  tab.click("Remove this rod")
  expect toasts_shown(tab) == ["A recipe's only rod can't be removed."]
  expect saved_in(tab)
    == one_rod(drawing: Drawing { filler: :cherry }, steps: [:roll(240), :roll(480)])
}

test "removing the first of six makes room for another, and removing the last chooses the one before" {
  set_time_limit(120s)
  tab = open_with(Recipe {})
  for _ in 0..5 { tab.click("Add a rod") }
  drag(tab, "#pad", [(30.0, 50.0), (70.0, 50.0)])
  remove_rod(tab, "Rod A")
  expect (rod_count(tab), chosen_rod(tab)) == (5, "Rod A")
  expect saved_in(tab).drawings.map(it => it.ropes.size) == [0, 0, 0, 0, 1]
  tab.click("Add a rod")
  expect chosen_rod(tab) == "Rod F" and saved_in(tab).drawings[5] == Drawing {}
  tab.click("Remove this rod")
  expect (rod_count(tab), chosen_rod(tab), filler_shown(tab)) == (5, "Rod E", "blueberry")
}

test "a removed rod's sweets no longer fill the tray" {
  set_time_limit(120s)
  tab = open_with(Recipe {})
  make_the_pair(tab)
  press_each(tab, "Rod B, Half as wide, Half as wide, Slice, Cut all 120, Rod A, Cut one")

  expect toasts_shown(tab) == ["There isn't room on the tray for that many."]
  remove_rod(tab, "Rod B")
  expect tray(tab) == "0 sweets, 0 g"
  tab.click("Cut one")
  expect tray(tab) == "1 sweet, 67 g"
}

test "a rod weighs the same alone, in company, and alone again" {
  set_time_limit(120s)
  tab = open_with(Recipe {})
  tab.click("Half as wide")
  arrange(tab, "Copy, Lemon, Lemon, Lemon", "A plain rope")
  for buttons in ["Squeeze together", "Add a rod, Rod A", "Rod B, Remove this rod"] {
    press_each(tab, buttons)
    expect measures(tab) == "94 mm across, 48 cm long, 5,000 g"
  }

  expect rod_count(tab) == 1
}

test "a rod that was used up by the removed one's bundle is whole again" {
  set_time_limit(120s)
  tab = open_with(Recipe { drawings: pair, moves: moves_on(:a, [:roll(480), bundle_of("ABAB")]) })

  remove_rod(tab, "Rod A")
  expect (filler_shown(tab), measures(tab)) == ("mint", fresh)
  expect sugar_table(tab)[1..] == ["Mint 1,000 g 1,000 g 0 g 0 g"]
}

test "a refused removal names the step in the diagram, and changes nothing, not even what Redo would do" {
  set_time_limit(120s)
  (rod, reason, step) = each(
    (
      "Rod A",
      "Rod A can't be removed, because rod B has a piece of it, from the bundle in step 4.",
      "Bundle B",
    ),
    (
      "Rod B",
      "Rod B can't be removed. The sugar that it took from other rods would go back, and then step 5, on rod A, couldn't be taken.",
      "Roll A",
    ),
  )
  made = Recipe {
    drawings: [Drawing {}, Drawing {}],
    moves: moves_on(:b, [:roll(240), bundle_of("BBBBBB", center: :cut(:a, :upright))])
      + moves_on(:a, [:roll(110)]),
  }

  tab = open_with(made)
  press_each(tab, "Filler: Lime, Undo")
  remove_rod(tab, rod)
  expect toasts_shown(tab) == [reason]
  expect tab.texts(css(".diagram b"))[if rod == "Rod A" { 3 } else { 4 }] == step
  expect saved_in(tab) == made and chosen_rod(tab) == rod and earlier_candies(tab) == []
  expect tab.is_disabled("Undo") and tab.is_enabled("Redo")
}

test "a removed rod's ropes and steps no longer count toward the limits" {
  set_time_limit(120s)
  tab = open_with(Recipe {
    drawings: [Drawing {}, Drawing { ropes: fine_dots(150) }],
    moves: moves_on(:b, List.filled_by(30, i => Step.roll(130 + i))),
  })

  press_each(tab, "Remove this rod, Twice as long")
  drag(tab, "#pad", [(50.0, 50.0)])
  expect rope_counts(tab) == [1] and saved_in(tab).moves == moves_on(:a, [:roll(240)])
}

test "a stroke or a rub whose rod is removed isn't given to the rod that takes its letter" {
  set_time_limit(120s)
  tab = open_with(Recipe { drawings: trio })
  canvas = each("#pad", "#rod")
  point(tab, canvas, 30.0, 50.0)
  tab.pointer_down()
  point(tab, canvas, 70.0, 50.0)
  tab.press_in("Remove this rod", "enter")
  tab.pointer_up()
  expect saved_in(tab) == Recipe { drawings: trio[1..] }
  expect toasts_shown(tab) == [rod_gone]
}
