import random
import test_tabs { BrowserTab, css }
import ./helpers { measures, open_with, open_with_text, save_from_another_tab, saved_in }
import ./rules/batch { Step }
import ./rules/drawing { Drawing }
import ./rules/recipe { Recipe, one_rod }

with test_tabs

fn steps_in(tab: BrowserTab) -> List<Step> { saved_in(tab).moves.map(move => move.step) }

const whole_save = `{"drawing":{"ropes":[{"flavor":"cherry","thickness":"fine","path":[{"x":80,"y":199}]}],"filler":"mint"},"steps":[{"roll":480},{"slice":2},{"bundle":{"ring":[{"cut":"upright"},{"cut":"mirrored"},{"plain":"lime"}]}}]}`

fn warnings(tab: BrowserTab) -> List<Text> { tab.texts(css(".alert")) }

test "a save that was written out by hand is read" {
  tab = open_with_text(whole_save)
  expect warnings(tab) == []
  expect tab.texts(css(".diagram li")) == [
    "Draw 1 rope, packed in mint",
    "Roll from 84 mm to 42 mm, and 48 cm long",
    "Slice 2 sweets, 42 mm across",
    "Bundle copy, mirrored, lime",
  ]
}

test "a damaged save gives way to the first example with a warning, and is put aside and not erased" {
  set_time_limit(120s)
  damaged: Text = each(
    whole_save[..whole_save.size / 2],
    "null",
    whole_save.replace("cherry", "durian"),
    whole_save.replace(`"x":80`, `"x":444`),
    whole_save.replace(`[{"x":80,"y":199}]`, "[]"),
    whole_save.replace("480", "5001"),
    whole_save.replace(`"slice":2`, `"slice":0`),
    whole_save.replace(`,{"plain":"lime"}`, ""),
    whole_save.replace(`{"slice":2},`, `{"slice":1},`.repeat(29)),
  )
  tab = open_with_text(damaged)
  expect tab.texts(css(".tray-panel p")) == ["26 sweets, 471 g"]
  expect warnings(tab) == ["Your saved recipe couldn't be read, so this is an example."]
  expect tab.stored(:local, "recipe") == damaged
  tab.click("Start blank")
  expect saved_in(tab) == Recipe {} and tab.stored(:local, "recipe.unread") == damaged
  expect warnings(tab) == []
}

test "a saved step that can't be taken is left out with a warning, and the others are kept" {
  tab = open_with(one_rod(steps: [:slice(14), :roll(480), :pack(:lime), :slice(2), :roll(200)]))
  expect tab.texts(css(".diagram b")) == ["Draw", "Roll", "Slice"]
  expect measures(tab) == "42 mm across, 46.4 cm long, 967 g"
  expect warnings(tab) == ["The diagram leaves out 3 saved steps that can't be taken."]
  tab.click("Go back to step 2")
  expect steps_in(tab) == [:roll(480)] and warnings(tab) == []
}

test "whatever another tab saves, each of its steps is in the diagram or counted in the warning" {
  set_time_limit(120s)
  choices: List<Step> = [:roll(300), :roll(900), :slice(9), :slice(60), :pinch(:star), :pack(:lime)]
  var dice = random.new(1)
  tab = open_with(Recipe {})
  for size in 1..=10 {
    saved_steps = List.filled_by(size, _ => choices[dice.below(choices.size)])
    save_from_another_tab(tab, one_rod(steps: saved_steps))
    counted = warnings(tab).flat_map(text => text.words().list().filter_map(word => word.to_int()))
    expect tab.count(css(".diagram li")) - 1 + counted.sum() == size
  }
}

test "Undo holds the last hundred changes" {
  set_time_limit(480s)
  tab = open_with(Recipe {})
  for i in 0..101 {
    tab.press_in(if i % 2 == 0 { "Filler: Mint" } else { "Filler: Grape" }, "enter")
  }

  for _ in 0..100 {
    expect tab.is_enabled("Undo")
    tab.press("ctrl+z")
  }

  expect tab.is_disabled("Undo") and saved_in(tab) == one_rod(drawing: Drawing { filler: :mint })
}
