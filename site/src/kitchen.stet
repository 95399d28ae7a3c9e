// The recipe, which is saved in the browser, and all that follows from it. Other files change it
// only by the functions here, and each of those is one step for Undo.
import storage
import extra/undo
import ./earlier
import ./refusals
import ./rules/batch { Move }
import ./rules/drawing { Cell, Drawing, Rope, max_ropes }
import ./rules/examples { Example }
import ./rules/flavor { Flavor }
import ./rules/letter { Letter }
import ./rules/lineup { Lineup, Tag }
import ./rules/picture { Picture }
import ./rules/recipe { Outcome, Recipe }
import ./rules/refusal { Refusal }
import ./rules/removal
import ./rules/shelf { Candy }
import ./rules/thumbnail

var history = undo.History<(Recipe, Lineup)>.new(max_steps: 100)

live saved =
  storage.slot("recipe", Example.strawberry.recipe(), on.outside_change: follow_other_tab())

// Undo would erase what another tab has done, so its changes clear the history.
fn follow_other_tab() {
  @history.clear()
  @tags.follow_other_tab(@saved.value.drawings.size)
}

pub live drawings = @saved.value.drawings
pub live moves = @saved.value.moves
pub live arts = @drawings.map(it => Picture(it))
live pads = @arts.map(art => art.weigh())
pub live start = recipe.start_of(@pads, @moves)
pub live stages = recipe.follow(@start, @moves)
pub live current = @stages.last()?.after else @start
pub live figures = recipe.figures(@drawings, @stages)
pub live letters = Letter.all[..@drawings.size]
pub live has_several = @drawings.size > 1
pub live can_add_rod = @drawings.size < Letter.all.size
pub live is_save_damaged = @saved.is_unreadable
pub live skipped_count = @moves.size - @stages.size
pub live can_undo = @history.can_undo()
pub live can_redo = @history.can_redo()

pub var tags = Lineup(@drawings.size, recipe.last_rod(@stages))

// The rod that the pad and the tools act on.
pub live chosen = @tags.chosen
pub live chosen_tag = @tags.tag(@chosen)
pub live design = @drawings[Int(@chosen)]
pub live rod = @current.rod(@chosen)
pub live face = @current.face(@chosen)

pub fn choose(named: Letter) { @tags.choose(named) }

// What the tools say beforehand has to be about the recipe that they'll act on.
task catch_up_when_shown {
  loop {
    await Window.wait_for(["visibilitychange"])
    @saved.read_again()
  }
}

// A tab that was frozen may have missed another's save. So this catches up first, and whatever
// depends on the recipe has to be worked out inside `make_change`. The exception is which rod the
// user meant, since catching up may choose another. Returns false if the recipe stays as it was. If
// that's because the change is refused, the user is told why.
fn change(make_change: fn(edit Recipe) fails Refusal) -> ignorable Bool {
  @saved.read_again()
  var changed = copy @saved.value
  refusals.attempt(() => make_change(edit changed))
  if changed == @saved.value { return false }
  @history.record((@saved.value, @tags))
  @saved.set(changed)
  true
}

// A change that takes the place of the candy, which goes to the earlier ones.
fn replace_candy(make_change: fn(edit Recipe) fails Refusal) -> ignorable Bool {
  var replaced: Candy? = none
  has_changed = change(it => {
    make_change(edit it)
    if it != @saved.value and shelf.is_worth_keeping(@saved.value) {
      pictured = @current.face(recipe.last_rod(@stages))
      replaced = Candy { recipe: @saved.value, thumbnail: thumbnail.of(pictured, @arts) }
    }
  })

  if replaced is some(candy) { earlier.keep(candy) }
  has_changed
}

pub fn undo_change() {
  @saved.read_again()
  var previous = (copy @saved.value, copy @tags)
  if @history.undo(edit previous) { restore(previous.0, previous.1) }
}

pub fn redo_change() {
  @saved.read_again()
  var later = (copy @saved.value, copy @tags)
  if @history.redo(edit later) { restore(later.0, later.1) }
}

fn restore(made: Recipe, its_tags: Lineup) {
  @saved.set(made)
  @tags.restore(its_tags)
}

pub fn add_rod() {
  if change(it => if @can_add_rod { it.drawings.push(Drawing {}) }) { @tags.add() }
  choose(Letter.all[@drawings.size - 1])
}

pub fn remove_rod() {
  meant = copy @chosen_tag
  if replace_candy(it => removal.remove_rod(edit it, @pads, @tags.find(meant))) {
    @tags.remove_chosen()
  }
}

pub fn lay_ropes(meant: Tag, ropes: [Rope]) {
  change(it => {
    named = @tags.find(meant)
    if it.rope_count() + ropes.size > max_ropes { fail Refusal.too_many_ropes(it.drawings.size) }
    it.drawings[Int(named)].ropes.extend(ropes)
  })
}

pub fn lift_rope(cell: Cell) {
  meant = copy @chosen_tag
  change(it => it.redraw(@tags.find(meant), drawn => {
    if drawn.rope_at(cell) is some(position) { _ = drawn.ropes.remove(position) }
  }))
}

pub fn clear_pad() {
  meant = copy @chosen_tag
  replace_candy(it => it.redraw(@tags.find(meant), drawn => drawn.ropes.clear()))
}

pub fn set_filler(filler: Flavor) {
  meant = copy @chosen_tag
  change(it => it.redraw(@tags.find(meant), drawn => drawn.filler = filler))
}

// Fails with the reason if the step can't be taken.
pub fn try_move(move: Move) -> Outcome { recipe.try_move(@start, @stages, move) }

// If another tab has moved the letters in a bundle, the rod that was meant can't be found either.
pub fn take_step(move: Move) {
  meant = @tags.tag(move.rod)
  change(it => it.moves = try_move(Move { ..move, rod: @tags.find(meant) }).moves)
}

// Drops all but the first `count` steps, whichever rods they're on. It's refused if those may not
// be the rods that were shown.
pub fn keep_steps(count: Int) {
  shown = copy @chosen_tag
  change(it => {
    _ = @tags.find(shown)
    var kept = @stages.map(stage => stage.move)
    kept.truncate(count)
    it.moves = kept
  })
}

pub fn start_fresh_rod() { replace_candy(it => it.moves.clear()) }

pub fn open(wanted: Recipe) {
  if replace_candy(it => it = wanted) { @tags.replace(wanted.drawings.size) }
  choose(recipe.last_rod(@stages))
}
