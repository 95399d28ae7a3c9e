import math { tau }
import test_tabs { BrowserTab, css }
import ./helpers {
  arrange, choose_earlier, color_at, drag, flavor_at, flavor_under_gloss, forecast, make_the_pair,
  measures, open_example, open_new, open_with, other_candy, pieces, press_each, preview, remove_rod,
  saved_in, settle, six_of_a, toasts_shown, weights,
}
import ./rules/drawing { Cell, Drawing, Rope }
import ./rules/examples { Example }
import ./rules/flavor { Flavor }
import ./rules/recipe { Recipe, moves_on, one_rod }
import ./rules/samples { trio }
import ./shapes/point { Point }

with test_tabs

const too_thick = "That would be too thick to handle. Roll the rod thinner first."
const gone_piece = "A piece is from a rod that's gone. Take it out of the bundle first."

// The flavors at the top, right, bottom, left and center.
fn compass(tab: BrowserTab, canvas: Str) -> Text {
  [(50.0, 24.0), (75.0, 49.0), (50.0, 74.0), (25.0, 49.0), (50.0, 49.0)]
    .map(((x, y)) => "{flavor_at(tab, canvas, x, y)?.name else "none"}")
    .join(" ")
}

test "the preview and the rod both have the pieces that were placed, in their order" {
  set_time_limit(120s)
  tab = open_with(one_rod(steps: [:roll(1000)]))
  tab.click("Bundle")
  for name in ["Cherry", "Mint", "Grape"] {
    tab.click("Plain rope: {name}")
    tab.click("Add: {name}")
  }

  for _ in 0..5 { tab.click("Remove piece 1") }
  tab.click("Plain rope: Lemon")
  expect compass(tab, "#preview") == "vanilla cherry mint grape lemon"
  tab.drag(css(".seat b", text: "1"), css(".seat b", text: "3"))
  settle()
  expect compass(tab, "#preview") == "cherry mint vanilla grape lemon"
  tab.click("Squeeze together")
  settle()
  expect compass(tab, "#face") == "cherry mint vanilla grape lemon"
  expect measures(tab) == "65 mm across, 100 cm long, 5,000 g"
}

test "a bundle of copies alone is shorter and thicker, and weighs the same" {
  tab = open_with(one_rod(steps: [:roll(840)]))
  tab.click("Bundle")
  tab.type("Center", "A copy")
  tab.click("Squeeze together")
  expect measures(tab) == "84 mm across, 12 cm long, 1,000 g"
}

test "a rod that hasn't been rolled is too thick to bundle, and is left as it was" {
  tab = open_with(Recipe {})
  tab.click("Bundle")
  tab.click("Squeeze together")
  expect toasts_shown(tab) == [too_thick]
  expect tab.is_disabled("Undo")
}

test "the tool says beforehand why a bundle would be refused, or else how large it would be" {
  set_time_limit(120s)
  tab = open_new()
  tab.click("Start blank")
  tab.click("Bundle")
  expect tab.texts(css(".squeeze p")) == [too_thick]
  press_each(tab, "Roll, Twice as long, Bundle")
  expect tab.texts(css(".squeeze p")) == ["157 mm × 4 cm"]
  tab.click("Squeeze together")
  expect measures(tab) == "157 mm across, 4 cm long, 1,167 g"
}

test "a ring has from three pieces to twelve" {
  tab = open_with(Recipe {})
  tab.click("Bundle")
  for _ in 0..3 { tab.click("Remove piece 1") }
  expect tab.is_disabled("Remove piece 1")
  for _ in 0..9 { tab.click("Add: Mirrored") }
  expect tab.is_disabled("Add: Copy")
}

// It's cherry at the top left, mint at the top right, grape at the bottom left, and lemon at the
// bottom right.
fn quarters() -> Drawing {
  corners = [(Flavor.cherry, -1, -1), (:mint, 1, -1), (:grape, -1, 1), (:lemon, 1, 1)]
  Drawing {
    ropes: corners.map(((flavor, across, down)) => Rope {
      flavor,
      thickness: :jumbo,
      path: [(45, 45), (45, 170), (125, 125), (125, 45)].map(((x, y)) => {
        Cell { x: 199 + across * x, y: 199 + down * y }
      }),
    }),
  }
}

// For each of four petals, the flavors at the left and right of its outer end.
fn petal_ends(tab: BrowserTab, canvas: Str, middle: Point, radius: F64) -> List<Text> {
  List.filled_by(4, seat => {
    [-0.15, 0.15]
      .map(x => middle + Point { x, y: -0.78 }.rotated(tau * F64(seat) / 4.0) * radius)
      .map(at => "{flavor_under_gloss(color_at(tab, canvas, at.x, at.y))?.name else "none"}")
      .join(" ")
  })
}

test "a mirrored or upturned copy is that way round in the preview, the rod and the sweet" {
  set_time_limit(120s)
  tab = open_with(one_rod(drawing: quarters(), steps: [:roll(1000)]))
  tab.click("Bundle")
  tab.click("Plain rope: Blueberry")
  press_each(tab, "Add: Mirrored, Add: Upturned, Add: Blueberry")
  for _ in 0..5 { tab.click("Remove piece 1") }
  tab.type("Center", "Nothing")
  ends: List<Text> = ["cherry mint", "mint cherry", "lemon grape", "blueberry blueberry"]
  expect petal_ends(tab, "#preview", Point { x: 50.0, y: 50.0 }, 40.0) == ends

  tab.click("Squeeze together")
  tab.click("Slice")
  tab.click("Cut one")
  expect petal_ends(tab, "#face", Point { x: 50.0, y: 48.8 }, 44.0) == ends
  expect petal_ends(tab, "#tray", Point { x: 50.0, y: 48.7 }, 24.0) == ends
  expect tab.is_visible("copy, mirrored, upturned, blueberry")
}

test "a copy that's chosen for the center is upright there" {
  tab = open_with(one_rod(drawing: quarters(), steps: [:roll(1000)]))
  tab.click("Bundle")
  tab.type("Center", "A copy")
  tab.click("Squeeze together")
  expect [(45.0, 44.0), (55.0, 44.0), (45.0, 54.0), (55.0, 54.0)].map(
    ((x, y)) => flavor_at(tab, "#face", x, y)
  ) == [some(Flavor.cherry), :mint, :grape, :lemon]
}

test "each piece shows its own rod, the way round that it was placed, whichever rod is chosen" {
  set_time_limit(120s)
  tab = open_with(Recipe {
    drawings: [Drawing { filler: :blueberry }, quarters(), Drawing { filler: :orange }],
    moves: moves_on(:a, [:roll(1000)]),
  })

  arrange(tab, "B mirrored, A, B upturned, B", "Rod C")
  ends: List<Text> = ["mint cherry", "blueberry blueberry", "lemon grape", "cherry mint"]
  for rod in ["Rod C", "Rod A"] {
    tab.click(rod)
    expect pieces(tab) == "B, A, B, B"
    expect petal_ends(tab, "#preview", Point { x: 50.0, y: 50.0 }, 40.0) == ends
  }

  press_each(tab, "Squeeze together, Slice, Cut one")
  expect petal_ends(tab, "#face", Point { x: 50.0, y: 48.8 }, 44.0) == ends
  expect petal_ends(tab, "#tray", Point { x: 50.0, y: 48.7 }, 24.0) == ends
  expect flavor_at(tab, "#face", 50.0, 49.0) == :orange
}

test "until a rod is named for a piece, the copies are of the chosen rod" {
  set_time_limit(120s)
  tab = open_with(Recipe {})
  tab.click("Bundle")
  tab.type("Center", "A copy")
  tab.click("Add a rod")
  expect preview(tab) == "A preview of 6 of B, around B"
  press_each(tab, "Add: A, Rod A")
  expect preview(tab) == "A preview of B, B, B, B, B, B, A, around B"
}

test "a piece of a rod that Undo took away is marked, and refused" {
  set_time_limit(120s)
  tab = open_with(one_rod(steps: [:roll(480)]))
  press_each(tab, "Add a rod, Rod A")
  (around, inside, shown) = each(
    ("A, B, A", "Nothing", "Gone, around Nothing"),
    ("A, A, A", "Rod B", ", around A rod that's gone"),
  )
  arrange(tab, around, inside)
  tab.click("Undo")
  expect forecast(tab) == gone_piece
  expect seat_letters(tab) == shown
  tab.click("Squeeze together")
  expect toasts_shown(tab) == [forecast(tab)] and saved_in(tab).moves.size == 1
  tab.click("Redo")
  expect seat_letters(tab) == "{around}, around {inside}" and forecast(tab).contains("×")
}

fn seat_letters(tab: BrowserTab) -> Text {
  "{pieces(tab)}, around {tab.texts(css("select option:checked")).join("")}"
}

test "each piece keeps its rod when the letters move, and through Undo and Redo" {
  set_time_limit(120s)
  tab = open_with(Recipe { drawings: trio, moves: moves_on(:a, [:roll(480)]) })
  arrange(tab, "A, C, A, C", "Rod C")
  remove_rod(tab, "Rod B")
  expect seat_letters(tab) == "A, B, A, B, around Rod B"
  tab.click("Undo")
  expect seat_letters(tab) == "A, C, A, C, around Rod C"
  press_each(tab, "Redo, Rod A, Squeeze together")
  expect compass(tab, "#face") == "cherry grape cherry grape grape"
}

test "a piece of a removed rod isn't taken from the rod that has its letter now" {
  set_time_limit(120s)
  tab = open_with(Recipe { drawings: trio, moves: moves_on(:a, [:roll(480)]) })
  (around, inside, shown) = each(
    ("A, B, C, A", "Nothing", "A, Gone, B, A, around Nothing"),
    ("A, A, A", "Rod B", "A, A, A, around A rod that's gone"),
  )
  arrange(tab, around, inside)
  remove_rod(tab, "Rod B")
  tab.click("Rod A")
  expect seat_letters(tab) == shown
  expect forecast(tab) == gone_piece
  expect compass(tab, "#preview") == "none none none none none"
  tab.click("Squeeze together")
  expect toasts_shown(tab) == [forecast(tab)] and saved_in(tab).moves.size == 1
  tab.click("Undo")
  expect seat_letters(tab) == "{around}, around {inside}" and forecast(tab).contains("×")
}

test "with one rod left the tool names none, and works once the removed rod's pieces are out" {
  set_time_limit(120s)
  tab = open_with(Recipe { drawings: trio, moves: moves_on(:a, [:roll(480)]) })
  arrange(tab, "A, B, A, A", "Rod A")
  for _ in 0..2 { remove_rod(tab, "Rod B") }
  expect seat_letters(tab) == "Gone, around A copy"
  press_each(tab, "Remove piece 2, Squeeze together")
  expect tab.is_visible("3 copies, around a copy")
}

test "the tool names each rod that would be used up, and fits a phone with six rods" {
  set_time_limit(120s)
  tab = open_with(Recipe {
    drawings: List.filled(6, Drawing {}),
    moves: moves_on(:a, [:roll(480)]),
  })

  arrange(tab, "A, B, B, C, D, D, F, F", "Nothing")
  expect forecast(tab) == "119 mm × 24 cm, with 500 g of offcuts. Rods B, D and F would be used up."
  tab.resize(320, 568)
  expect not tab.overflows_horizontally(css("html, .pose"))
  tab.click("Squeeze together")
  expect forecast(tab) == "Rod B is used up. You can still draw on it."
}

// The seventh piece is of a mint rod, which Undo has taken away.
fn open_with_undone_piece() -> BrowserTab {
  tab = open_with(Recipe {})
  press_each(tab, "Half as wide, Add a rod, Filler: Mint, Rod A, Bundle, Add: B, Undo, Undo")
  tab
}

test "a piece of a rod that Undo took away isn't taken from the next rod that's added" {
  set_time_limit(120s)
  tab = open_with_undone_piece()
  expect pieces(tab) == "Gone"
  press_each(tab, "Add a rod, Filler: Grape, Rod A, Squeeze together")
  expect pieces(tab) == "A, A, A, A, A, A, Gone" and forecast(tab) == gone_piece
  expect toasts_shown(tab) == [gone_piece] and weights(tab) == ["1,000 g", "1,000 g"]
  press_each(tab, "Rod A, Remove piece 7, Add: B, Squeeze together")
  expect measures(tab) == "119 mm across, 8 cm long, 1,333 g"
}

test "a piece of a rod that Undo took away has its rod again after Redo" {
  set_time_limit(120s)
  tab = open_with_undone_piece()
  press_each(tab, "Redo, Redo")
  expect pieces(tab) == "A, A, A, A, A, A, B"
  tab.click("Squeeze together")
  expect weights(tab) == ["1,333 g", "833 g"]
}

fn open_with_pieces_of_the_trio() -> BrowserTab {
  tab = open_with(Recipe { drawings: trio })
  press_each(tab, "Rod A, Half as wide, Bundle, Add: B, Add: C")
  tab
}

test "opening an earlier candy starts the Bundle tool over, and says why" {
  set_time_limit(120s)
  tab = open_with_pieces_of_the_trio()
  tab.click("Plain rope: Lime")
  tab.type("Center", "Rod C")
  remove_rod(tab, "Rod B")
  choose_earlier(tab, 0)
  expect preview(tab) == six_of_a and toasts_shown(tab) == [other_candy]
  tab.click("Squeeze together")
  expect measures(tab) == "111 mm across, 8 cm long, 1,167 g"
  expect weights(tab) == ["1,167 g", "1,000 g", "1,000 g"]
}

test "a fresh rod or a cleared pad is the same candy, and leaves the pieces alone" {
  set_time_limit(120s)
  tab = open_with_pieces_of_the_trio()
  drag(tab, "#pad", [(50.0, 50.0)])
  for button in ["Fresh rod", "Clear the pad", "Undo", "Undo"] {
    tab.click(button)
    expect pieces(tab) == "A, A, A, A, A, A, B, C" and toasts_shown(tab) == []
  }
}

test "an example that's already open leaves the pieces alone" {
  set_time_limit(120s)
  tab = open_with(Example.flower.recipe())
  press_each(tab, "Bundle, Add: B")
  arranged = preview(tab)
  open_example(tab, Example.flower.label)
  expect preview(tab) == arranged and toasts_shown(tab) == []
}

test "if no rod has been named for a piece, another candy leaves the Bundle tool as it is" {
  set_time_limit(120s)
  tab = open_with(Recipe {})
  press_each(tab, "Bundle, Add: Mirrored, Plain rope: Lime, Add a rod, Start blank, Undo, Rod B")
  expect preview(tab) == "A preview of B, B, B, B, B, B, B\u{a0}mirrored, around lime"
  expect toasts_shown(tab) == []
}

test "naming the center's rod counts as naming a piece's" {
  set_time_limit(120s)
  tab = open_with(Recipe {})
  make_the_pair(tab)
  press_each(tab, "Bundle, Plain rope: Lime, Remove piece 1")
  tab.type("Center", "Rod B")
  tab.click("Rod B")
  expect preview(tab) == "A preview of 5 of A, around B"
  tab.click("Start blank")
  expect preview(tab) == "A preview of 6 copies, around lemon"
  expect toasts_shown(tab) == [other_candy]
  tab.click("Undo")
  expect preview(tab) == six_of_a
}
