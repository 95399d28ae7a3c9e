// Random sessions, beside a plain model of which rod is which. The model numbers each rod as it's
// made, and never uses a number twice.
import random
import test_tabs { BrowserTab, css }
import ./helpers {
  chosen_rod, open_with, pieces, point, save_from_another_tab, saved_in, toasts_shown,
}
import ./rules/drawing { Drawing }
import ./rules/letter { Letter }
import ./rules/recipe { Recipe, moves_on }

with test_tabs

type Deed = add | remove | choose | undo | redo | open | other_tab

// One step for Undo.
data Change { before: List<Int>, after: List<Int>, is_other_candy: Bool }

type Session {
  tab: BrowserTab,
  dice: random.Rng,
  rods: List<Int> = [0, 1, 2, 3],
  rods_made: Int = 4,
  done: List<Change> = [],
  undone: List<Change> = [],

  // These differ once the rod that was picked has gone.
  picked: Int = 0,
  chosen: Int = 0,

  // The rod of each piece in the Bundle tool. It's empty until one has been named.
  ring: List<Int> = [],
}

fn blank_rods(count: Int, length: Int = 130) -> Recipe {
  Recipe { drawings: List.filled(count, Drawing {}), moves: moves_on(:a, [:roll(length)]) }
}

fn Session.new(seed: Int) -> Session {
  tab = open_with(blank_rods(4))
  tab.click("Bundle")
  Session { tab, dice: random.new(u64(seed)) }
}

fn Session.press(self, target: Str) { @tab.press_in(target, "enter") }

fn Session.label(self, rod: Int) -> Str? { Letter.all[try @rods.find(rod)].label }

fn Session.pick(edit self, rod: Int) { (@picked, @chosen) = (rod, rod) }

fn Session.make_rods(edit self, count: Int) -> List<Int> {
  @rods_made += count
  List.filled_by(count, i => @rods_made - count + i)
}

fn Session.record(edit self, after: List<Int>, is_other_candy: Bool = false) {
  @done.push(Change { before: @rods, after, is_other_candy })
  @undone.clear()
  @arrive(after, is_other_candy)
}

fn Session.arrive(edit self, rods: List<Int>, is_other_candy: Bool) {
  position = @rods.find(@chosen) else panic("it's in the recipe")
  candidates = [@picked, @chosen, rods[min(position, rods.size - 1)]]
  @chosen = candidates.first_where(rod => rods.has(rod)) else panic("the last is among them")
  @rods = rods
  starts_over = is_other_candy and not @ring.is_empty()
  expect toasts_shown(@tab).map(it => it.ends_with("the Bundle tool has started over."))
    == List.filled(Int(starts_over), true)
  if starts_over { @ring.clear() }
}

// It does nothing if the deed can't be done just now.
fn Session.try_to(edit self, deed: Deed) {
  match deed {
    :add => {
      if @rods.size == 6 { return }
      @press("Add a rod")
      added = @make_rods(1)
      @record(@rods + added)
      @pick(added[0])
    }
    :remove => {
      if @rods.size == 1 { return }
      removed = copy @chosen
      @press("Remove this rod")
      @pick(removed)
      @record(@rods.filter(rod => rod != removed))
    }
    :choose => {
      position = @dice.below(@rods.size)
      if @rods[position] == @chosen { return }
      @press("Rod {Letter.all[position].label}")
      @pick(@rods[position])
    }
    :undo => {
      change = @done.pop() else return
      @tab.press("ctrl+z")
      @arrive(change.before, change.is_other_candy)
      @undone.push(change)
    }
    :redo => {
      change = @undone.pop() else return
      @tab.press("ctrl+shift+z")
      @arrive(change.after, change.is_other_candy)
      @done.push(change)
    }
    :open => @open_another()
    :other_tab => @hear_other_tab()
  }
}

fn Session.open_another(edit self) {
  was = saved_in(@tab)
  @press("Earlier candies")
  if @tab.count(css(".candies button")) > 0 and @dice.below(3) > 0 {
    @press(css(".candies li:first-child button"))
  } else {
    @tab.press("escape")
    @press("Start blank")
  }

  now = saved_in(@tab)
  if now != was {
    opened = @make_rods(now.drawings.size)
    @record(opened, is_other_candy: true)
  }

  @pick(@rods[Int(now.moves.last()?.rod else Letter.a)])
}

// Its rods all look alike, and like this tab's.
fn Session.hear_other_tab(edit self) {
  count = 1 + @dice.below(3)
  save_from_another_tab(@tab, blank_rods(count, length: 130 + @rods_made))
  has_several = count > 1 or @rods.size > 1
  made = @make_rods(count)
  (@done, @undone) = ([], [])
  @arrive(if has_several { made } else { copy @rods }, has_several)
}

// The more rods have a piece, the sooner one that's taken for another shows.
fn Session.place_a_piece(edit self) {
  if @rods.size == 1 { return }
  rod = copy @rods.last_where(it => not @ring.has(it)) else return
  if @ring.is_empty() { @ring = List.filled(6, @chosen) }
  if @ring.size == 12 {
    @press("Remove piece 1")
    _ = @ring.remove(0)
  }

  @press("Add: {@label(rod) else panic("it's in the recipe")}")
  @ring.push(rod)
}

fn Session.expect_page_to_agree(self) {
  expect saved_in(@tab).drawings.size == @rods.size
  expect chosen_rod(@tab) == "Rod {@label(@chosen) else panic("it's in the recipe")}"
  ring = if @ring.is_empty() { List.filled(6, @chosen) } else { copy @ring }
  named = ring.map(rod => @label(rod) else "Gone").filter(it => @rods.size > 1 or it == "Gone")
  expect pieces(@tab) == named.join(", ")
}

fn Session.any_of(edit self, deeds: [Deed]) -> Deed { deeds[@dice.below(deeds.size)] }

fn arrange_among(deeds: [Deed], seed: Int) {
  var session = Session(seed)
  for _ in 0..25 {
    session.place_a_piece()
    session.try_to(session.any_of(deeds))
    session.expect_page_to_agree()
  }
}

test "however rods come and go, a piece keeps its rod, or says that it's gone" {
  set_time_limit(480s)
  arrange_among([:add, :add, :remove, :choose, :undo, :undo, :redo], each(1..=2))
}

test "however candies are opened, a piece keeps its rod, or else the tool says that it has started over" {
  set_time_limit(480s)
  arrange_among([:add, :remove, :open, :open, :undo, :undo, :redo], each(1..=2))
}

test "whatever another tab changes, a piece keeps its rod, or else the tool says that it has started over" {
  set_time_limit(480s)
  arrange_among([:add, :remove, :remove, :choose, :undo, :other_tab, :other_tab], each(1..=2))
}

test "whichever rod is chosen, the choice follows it through every Undo and Redo, or else its letter" {
  set_time_limit(480s)
  var session = Session(each(1..=3))
  for deed in [Deed.add, :add, :choose, :remove, :choose, :remove, :choose, :remove] {
    session.try_to(deed)
  }

  for direction in [Deed.undo, :redo, :undo, :redo] {
    session.try_to(:choose)
    for _ in 0..5 {
      session.try_to(direction)
      session.expect_page_to_agree()
    }
  }
}

// For each rod, how many ropes it has and how long it is.
fn ropes_and_lengths(made: Recipe) -> List<(Int, Int)> {
  var rods = made.drawings.map(it => (Int(it.ropes.size), 120))
  for move in made.moves {
    if move.step is :roll(length) { rods[Int(move.rod)].1 = length }
  }

  rods
}

// Returns false if its rod is gone.
fn Session.let_go(edit self, canvas: Str, meant: Int) -> Bool {
  var wanted = ropes_and_lengths(saved_in(@tab))
  @tab.pointer_up()
  position = @rods.find(meant) else {
    expect ropes_and_lengths(saved_in(@tab)) == wanted and toasts_shown(@tab).size == 1
    return false
  }

  (ropes, length) = wanted[position]
  rolled = (F64(length) * 2.0.sqrt()).round().to_int_clamped()
  wanted[position] = if canvas == "#pad" { (ropes + 1, length) } else { (ropes, rolled) }
  expect ropes_and_lengths(saved_in(@tab)) == wanted
  @record(copy @rods)
  true
}

test "whatever is done while it's held, a stroke or a rub goes to its own rod, or is refused aloud" {
  set_time_limit(480s)
  canvas = each("#rod", "#pad")
  var session = Session(1), strays = 0, refused = 0
  for _ in 0..20 {
    session.try_to(session.any_of([:add, :remove, :choose, :open]))
    meant = copy session.chosen
    point(session.tab, canvas, 25.0, 50.0)
    session.tab.pointer_down()
    point(session.tab, canvas, 75.0, 50.0)
    for _ in 0..2 {
      session.try_to(session.any_of([:add, :remove, :choose, :undo, :undo, :redo]))
    }

    has_strayed = session.chosen != meant
    if not session.let_go(canvas, meant) { refused += 1 } else if has_strayed { strays += 1 }
  }

  expect strays >= 3 and refused >= 3
}
