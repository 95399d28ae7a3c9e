import test_tabs { BrowserTab, css, open_tab }
import ./helpers {
  choose_earlier, drag, open_with, earlier_candies, make_the_v, measures, open_example, open_new,
  saved_in,
}
import ./rules/examples { Example }
import ./rules/recipe { Recipe }

with test_tabs

test "a candy that an example replaced comes back after a reload, as one change for Undo" {
  set_time_limit(120s)
  tab = open_new()
  make_the_v(tab)
  the_v = saved_in(tab)
  open_example(tab, "Panda")
  tab.reload()
  expect earlier_candies(tab) == ["1 rope, 2 steps"]
  choose_earlier(tab, 0)
  expect saved_in(tab) == the_v
  expect measures(tab) == "59 mm across, 19.2 cm long, 800 g"
  expect tab.texts(css(".tray-panel p")) == ["6 sweets, 200 g"]
  expect earlier_candies(tab) == ["1 rope, 2 steps"]
  tab.click("Undo")
  expect saved_in(tab) == Example.panda.recipe() and tab.is_disabled("Undo")
}

test "examples and blank recipes aren't listed, and the empty list says what it's for" {
  set_time_limit(120s)
  tab = open_new()
  for example in Example.all { open_example(tab, example.label) }
  for _ in 0..2 { tab.click("Start blank") }
  expect earlier_candies(tab) == []
  tab.click("Earlier candies")
  expect tab.texts(css(".earlier p")) == [
    "This list holds the newest 20.",
    "When an example, Start blank, Clear the pad or Fresh rod replaces a candy of yours, it's kept here.",
  ]
}

test "a fresh rod and a cleared pad are listed, and Undo, Redo and going back change nothing" {
  set_time_limit(120s)
  tab = open_new()
  make_the_v(tab)
  the_v = saved_in(tab)
  for button in ["Fresh rod", "Clear the pad", "Start blank"] { tab.click(button) }
  expect earlier_candies(tab) == ["1 rope, 0 steps", "1 rope, 2 steps"]
  for _ in 0..2 { tab.click("Undo") }
  expect saved_in(tab) == the_v
  for button in ["Redo", "Undo", "Go back to step 1"] { tab.click(button) }
  expect earlier_candies(tab) == ["1 rope, 0 steps", "1 rope, 2 steps"]
}

test "choosing a candy lists the one that it replaces, and one that's listed again moves up" {
  set_time_limit(120s)
  tab = open_new()
  make_the_v(tab)
  tab.click("Start blank")
  for y in [30.0, 70.0] { drag(tab, "#pad", [(30.0, y), (70.0, y)]) }
  choose_earlier(tab, 0)
  expect earlier_candies(tab) == ["2 ropes, 0 steps", "1 rope, 2 steps"]

  // It's already open, so this replaces nothing.
  choose_earlier(tab, 1)
  expect earlier_candies(tab) == ["2 ropes, 0 steps", "1 rope, 2 steps"]
  tab.click("Start blank")
  expect earlier_candies(tab) == ["1 rope, 2 steps", "2 ropes, 0 steps"]
}

const warning =
  "This browser wouldn't keep the candy that you replaced. Only Undo can bring it back."

test "each time that the browser won't store a candy, the page goes on and warns" {
  set_time_limit(120s)
  tab = open_new()
  make_the_v(tab)
  the_v = saved_in(tab)
  tab.set_storage_full(true)
  for count in 1..=2 {
    tab.click("Start blank")
    expect tab.texts(css(".diagram li")) == ["Draw 0 ropes, packed in vanilla"]
    expect tab.count(css(".toast"), showing: warning) == count and earlier_candies(tab) == []
    tab.click("Undo")
    expect measures(tab) == "59 mm across, 19.2 cm long, 800 g"
  }

  tab.set_storage_full(false)
  tab.click("Start blank")
  expect tab.count(css(".toast"), showing: warning) == 2
  choose_earlier(tab, 0)
  expect saved_in(tab) == the_v
}
