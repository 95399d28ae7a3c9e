import test_tabs { css }
import ./helpers {
  choose_earlier, earlier_candies, make_the_v, measures, open_example, open_new, saved_in,
}
import ./rules/examples { Example }

with test_tabs

test "a candy that an example replaced comes back after a reload, as one change for Undo" {
  set_time_limit(120s)
  tab = open_new()
  make_the_v(tab)
  the_v = saved_in(tab)
  open_example(tab, "Panda")
  tab.reload()
  expect earlier_candies(tab) == ["1 rope, 2 steps"]
  choose_earlier(tab, 0)
  expect saved_in(tab) == the_v
  expect measures(tab) == "59 mm across, 19.2 cm long, 800 g"
  expect tab.texts(css(".tray-panel p")) == ["6 sweets, 200 g"]
  expect earlier_candies(tab) == ["1 rope, 2 steps"]
  tab.click("Undo")
  expect saved_in(tab) == Example.panda.recipe() and tab.is_disabled("Undo")
}
