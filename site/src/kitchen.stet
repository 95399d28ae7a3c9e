// The recipe, which is saved in the browser, and all that follows from it. Other files change it
// only by the functions here, and each of those is one step for Undo.
import storage
import extra/undo
import ./earlier
import ./rules/batch { Batch, Move, Step }
import ./rules/drawing { Cell, Rope, max_ropes }
import ./rules/examples { Example }
import ./rules/flavor { Flavor }
import ./rules/letter { Letter }
import ./rules/picture { Picture }
import ./rules/recipe { Outcome, Recipe }
import ./rules/shelf { Candy }
import ./rules/thumbnail

var history = undo.History<Recipe>.new(max_steps: 100)

// Undo would erase what another tab has done, so its changes clear the history.
live saved =
  storage.slot("recipe", Example.strawberry.recipe(), on.outside_change: @history.clear())

pub live drawings = @saved.value.drawings
pub live moves = @saved.value.moves
pub live arts = @drawings.map(it => Picture(it))
pub live start = Batch(@arts.map(art => art.weigh()))
pub live stages = recipe.follow(@start, @moves)
pub live current = @stages.last()?.after else @start
pub live chosen = Letter.a
pub live design = @drawings[Int(@chosen)]
pub live rod = @current.rod(@chosen)
pub live face = @current.face(@chosen)
pub live is_save_damaged = @saved.is_unreadable
pub live skipped_count = @moves.size - @stages.size
pub live can_undo = @history.can_undo()
pub live can_redo = @history.can_redo()

// What the tools say beforehand has to be about the recipe that they'll act on.
task catch_up_when_shown {
  loop {
    await Window.wait_for(["visibilitychange"])
    @saved.read_again()
  }
}

// A tab that was frozen may have missed another's save. So this catches up first, and whatever
// depends on the recipe has to be worked out inside `make_change`.
fn change<E>(make_change: fn(edit Recipe) fails E) fails E {
  @saved.read_again()
  var changed = copy @saved.value
  make_change(edit changed)
  if changed == @saved.value { return }
  @history.record(@saved.value)
  @saved.set(changed)
}

// A change that takes the place of the candy, which goes to the earlier ones.
fn replace_candy(make_change: fn(edit Recipe)) {
  var replaced: Candy? = none
  change(it => {
    make_change(edit it)
    if it != @saved.value and shelf.is_worth_keeping(@saved.value) {
      replaced = Candy { recipe: @saved.value, thumbnail: thumbnail.of(@face, @arts) }
    }
  })

  if replaced is some(candy) { earlier.keep(candy) }
}

pub fn undo_change() {
  @saved.read_again()
  var previous = copy @saved.value
  if @history.undo(edit previous) { @saved.set(previous) }
}

pub fn redo_change() {
  @saved.read_again()
  var later = copy @saved.value
  if @history.redo(edit later) { @saved.set(later) }
}

// Returns false if the pad has no room for them.
pub fn lay_ropes(ropes: [Rope]) -> Bool {
  var has_room = false
  change(it => {
    has_room = it.rope_count() + ropes.size <= max_ropes
    if has_room { it.drawings[0].ropes.extend(ropes) }
  })

  has_room
}

pub fn lift_rope(cell: Cell) {
  change(it => {
    if it.drawings[0].rope_at(cell) is some(position) { _ = it.drawings[0].ropes.remove(position) }
  })
}

pub fn clear_pad() { replace_candy(it => it.drawings[0].ropes.clear()) }

pub fn set_filler(filler: Flavor) { change(it => it.drawings[0].filler = filler) }

// These two fail with the reason if the step can't be taken.
pub fn try_step(step: Step) -> Outcome {
  recipe.try_move(@start, @stages, Move { rod: @chosen, step })
}

pub fn take_step(step: Step) { change(it => it.moves = try_step(step).moves) }

// Drops all but the first `count` steps.
pub fn keep_steps(count: Int) {
  change(it => {
    var kept = @stages.map(stage => stage.move)
    kept.truncate(count)
    it.moves = kept
  })
}

pub fn start_fresh_rod() { replace_candy(it => it.moves.clear()) }

pub fn open(chosen: Recipe) { replace_candy(it => it = chosen) }
