import json
import test_tabs { BrowserTab, css }
import ./helpers {
  choose_earlier, drag, earlier_candies, flavor_at, make_the_v, measures, open_example, open_new,
  open_second_tab, open_with, press_each, save_from_another_tab, saved_in, toasts_shown,
}
import ./rules/drawing { Cell, Drawing, Rope }
import ./rules/examples { Example }
import ./rules/face { Jacket }
import ./rules/flavor { Flavor }
import ./rules/recipe { Recipe, one_rod }
import ./rules/samples { jumbo_dot }

with test_tabs

test "a candy that an example replaced comes back after a reload, as one change for Undo" {
  set_time_limit(120s)
  tab = open_new()
  make_the_v(tab)
  the_v = saved_in(tab)
  open_example(tab, "Panda")
  tab.reload()
  expect earlier_candies(tab) == ["1 rope, 2 steps"]
  choose_earlier(tab, 0)
  expect saved_in(tab) == the_v
  expect measures(tab) == "59 mm across, 19.2 cm long, 800 g"
  expect tab.texts(css(".tray-panel p")) == ["6 sweets, 200 g"]
  expect earlier_candies(tab) == ["1 rope, 2 steps"]
  tab.click("Undo")
  expect saved_in(tab) == Example.panda.recipe() and tab.is_disabled("Undo")
}

test "examples and blank recipes aren't listed, and the empty list says what it's for" {
  set_time_limit(120s)
  tab = open_new()
  for example in Example.all { open_example(tab, example.label) }
  for _ in 0..2 { tab.click("Start blank") }
  expect earlier_candies(tab) == []
  tab.click("Earlier candies")
  expect tab.texts(css(".earlier p")) == [
    "This list holds the newest 20.",
    "When an example, Start blank, Clear the pad, Fresh rod or Remove this rod replaces a candy of yours, it's kept here.",
  ]
}

test "a fresh rod and a cleared pad are listed, and Undo, Redo and going back change nothing" {
  set_time_limit(120s)
  tab = open_new()
  make_the_v(tab)
  the_v = saved_in(tab)
  press_each(tab, "Fresh rod, Clear the pad, Start blank")
  expect earlier_candies(tab) == ["1 rope, 0 steps", "1 rope, 2 steps"]
  for _ in 0..2 { tab.click("Undo") }
  expect saved_in(tab) == the_v
  press_each(tab, "Redo, Undo, Go back to step 1")
  expect earlier_candies(tab) == ["1 rope, 0 steps", "1 rope, 2 steps"]
}

test "choosing a candy lists the one that it replaces, and one that's listed again moves up" {
  set_time_limit(120s)
  tab = open_new()
  make_the_v(tab)
  tab.click("Start blank")
  for y in [30.0, 70.0] { drag(tab, "#pad", [(30.0, y), (70.0, y)]) }
  choose_earlier(tab, 0)
  expect earlier_candies(tab) == ["2 ropes, 0 steps", "1 rope, 2 steps"]

  // It's already open, so this replaces nothing.
  choose_earlier(tab, 1)
  expect earlier_candies(tab) == ["2 ropes, 0 steps", "1 rope, 2 steps"]
  tab.click("Start blank")
  expect earlier_candies(tab) == ["1 rope, 2 steps", "2 ropes, 0 steps"]
}

const warning =
  "This browser wouldn't keep the candy that you replaced. Only Undo can bring it back."

test "each time that the browser won't store a candy, the page goes on and warns" {
  set_time_limit(120s)
  tab = open_new()
  make_the_v(tab)
  the_v = saved_in(tab)
  tab.set_storage_full(true)
  for count in 1..=2 {
    tab.click("Start blank")
    expect tab.texts(css(".diagram li")) == ["Draw 0 ropes, packed in vanilla"]
    expect toasts_shown(tab, leaves_them: true) == List.filled(count, Text(warning))
    expect earlier_candies(tab) == []
    tab.click("Undo")
    expect measures(tab) == "59 mm across, 19.2 cm long, 800 g"
  }

  tab.set_storage_full(false)
  tab.click("Start blank")
  expect toasts_shown(tab) == [warning, warning]
  choose_earlier(tab, 0)
  expect saved_in(tab) == the_v
}

fn dots(count: Int) -> Recipe {
  ropes = List.filled_by(count, i => {
    Rope { flavor: :cherry, thickness: :fine, path: [Cell { x: 50 + 14 * i, y: 199 }] }
  })

  one_rod(drawing: Drawing { ropes })
}

fn ropes_from(most: Int, least: Int) -> List<Text> {
  List.filled_by(most - least + 1, i => "{(most - i).with_noun("rope", "ropes")}, 0 steps")
}

test "the newest twenty are kept, after a reload and in every tab" {
  set_time_limit(480s)
  tab = open_new()
  other = open_second_tab()
  other.hide()
  tab.click("Start blank")
  var two_dots = Recipe {}
  for count in 1..=21 {
    // Drawing all 231 dots takes minutes, so only each candy's last is drawn.
    save_from_another_tab(tab, dots(count - 1))
    drag(tab, "#pad", [(50.0, 30.0)])
    if count == 2 { two_dots = saved_in(tab) }
    tab.click("Start blank")
  }

  tab.reload()
  other.show()
  expect earlier_candies(tab) == ropes_from(21, 2) and earlier_candies(other) == ropes_from(21, 2)

  // The chosen one is opened, even though the one that it replaces pushes it off the list.
  other.click("Earlier candies")
  save_from_another_tab(tab, dots(22))
  choose_earlier(tab, 19)
  expect saved_in(tab) == two_dots and other.texts(css(".candies button")) == ropes_from(22, 3)
}

// These are written out by hand, so that a change to how entries are stored is noticed.
fn file_name(number: Int) -> Text { "earlier/{number.zero_pad(10)}-test" }

fn file_text(count: Int) -> Text {
  `{"recipe":` + json.encode(dots(count)) + `,"thumbnail":"` + "c".repeat(128 * 128) + `"}`
}

fn open_with_twenty() -> BrowserTab {
  tab = open_with(dots(21))
  for count in 1..=20 { tab.store_file(file_name(count), file_text(count).bytes) }
  tab
}

test "the oldest is erased only once the candy that takes its place has been stored" {
  set_time_limit(240s)
  tab = open_with_twenty()
  tab.set_storage_full(true)
  tab.click("Start blank")
  expect toasts_shown(tab) == [warning] and earlier_candies(tab) == ropes_from(20, 1)
  tab.set_storage_full(false)
  tab.reload()
  expect earlier_candies(tab) == ropes_from(20, 1)
  tab.click("Start blank")
  expect earlier_candies(tab) == ropes_from(21, 2) and tab.stored_file(file_name(1)) is none
}

test "a damaged entry is counted and left alone, and costs no other its place" {
  set_time_limit(240s)
  tab = open_with_twenty()
  whole = file_text(22)
  damaged: List<List<u8>> = [
    whole.bytes[..whole.size / 2],
    whole.replace("cherry", "durian").bytes,
    whole.replace(`c"}`, `"}`).bytes,
    [0xff, 0xfe],
  ]
  for i, bytes in damaged { tab.store_file(file_name(20 + i), bytes) }
  tab.reload()
  expect earlier_candies(tab) == ropes_from(19, 1)
  tab.click("Start blank")
  expect earlier_candies(tab) == ropes_from(21, 21) + ropes_from(19, 1)
  tab.click("Earlier candies")
  expect tab.is_visible("4 earlier candies couldn't be read.")
  expect tab.stored_file(file_name(20))?.body == damaged[0]
}

// The flavors at an entry's center, at its right edge and in its corner.
fn picture_of(tab: BrowserTab, position: Int) -> List<Flavor?> {
  [(50.0, 50.0), (97.0, 50.0), (4.0, 4.0)].map(((x, y)) => {
    flavor_at(tab, ".candies li:nth-child({position + 1}) canvas", x, y)
  })
}

test "each entry shows its own cut face, whatever is done afterward" {
  set_time_limit(120s)
  tab = open_with(Recipe {})

  // This tab hasn't heard of the candy that it replaces.
  wrapped = one_rod(drawing: Drawing { ropes: [jumbo_dot(:cherry)], filler: :lemon }, steps: [
    :wrap(Jacket { flavor: :mint, stripe: :mint }),
  ])

  save_from_another_tab(tab, wrapped, is_heard: false)
  tab.click("Start blank")
  choose_earlier(tab, 0)
  expect saved_in(tab) == wrapped
  tab.click("Go back to step 1")
  tab.click("Filler: Grape")
  tab.click("Clear the pad")
  tab.click("Earlier candies")
  expect picture_of(tab, 0) == [some(Flavor.cherry), :grape, none]
  expect picture_of(tab, 1) == [some(Flavor.cherry), :mint, none]
}

test "the keyboard alone can open an earlier candy" {
  set_time_limit(120s)
  tab = open_with(Recipe {})
  for count in 1..=3 { tab.store_file(file_name(count), file_text(count).bytes) }
  tab.focus("Examples")
  for key in ["tab", "enter", "tab", "tab", "enter"] { tab.press(key) }
  expect saved_in(tab) == dots(2) and tab.is_focused("Earlier candies")
}

test "a full list fits a phone, and a finger can reach its last entry" {
  set_time_limit(240s)
  tab = open_with_twenty()
  tab.resize(320, 568)
  tab.tap("Earlier candies")
  box = tab.bounding_box(css(".earlier"))
  expect box.x >= 0.0 and box.x + box.width <= 320.0 and box.y + box.height <= 568.0
  expect not tab.overflows_horizontally(css("html, .earlier"))
  tab.tap("1 rope, 0 steps")
  expect saved_in(tab) == dots(1)
}
