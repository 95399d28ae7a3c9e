// Each change that the user can make to the recipe.
import ./earlier
import ./kitchen
import ./notebook { Aim, change }
import ./rules/batch { Move }
import ./rules/drawing { Cell, Rope }
import ./rules/flavor { Flavor }
import ./rules/letter { Letter }
import ./rules/lineup { Tag }
import ./rules/recipe { Recipe }
import ./rules/refusal { Refusal }
import ./rules/shelf { Candy }
import ./rules/tagged_recipe { TaggedRecipe }
import ./rules/thumbnail

// `meant` is the rod that the stroke was begun on, which may no longer be the chosen one.
pub fn lay_ropes(meant: Tag, ropes: [Rope]) {
  change(:rods_shown, it => it.lay_ropes(meant, ropes))
}

pub fn lift_rope(cell: Cell) {
  change(:rods_shown, it => it.redraw_chosen(drawn => {
    if drawn.rope_at(cell) is some(position) { _ = drawn.ropes.remove(position) }
  }))
}

pub fn set_filler(filler: Flavor) {
  change(:rods_shown, it => it.redraw_chosen(drawn => drawn.filler = filler))
}

pub fn clear_pad() {
  replace_candy(:rods_shown, it => it.redraw_chosen(drawn => drawn.ropes.clear()))
}

pub fn take_step(move: Move) {
  change(:rods_shown, it => it.set_moves(kitchen.try_move(move).moves))
}

// Drops all but the first `count` steps, whichever rods they're on.
pub fn keep_steps(count: Int) {
  change(:rods_shown, it => {
    var kept = kitchen.stages.map(stage => stage.move)
    kept.truncate(count)
    it.set_moves(kept)
  })
}

pub fn start_fresh_rod() { replace_candy(:whole_recipe, it => it.set_moves([])) }

pub fn add_rod() {
  change(:whole_recipe, it => it.add_rod())
  notebook.choose(Letter.all[kitchen.drawings.size - 1])
}

pub fn remove_rod() {
  replace_candy(:rods_shown, it => it.remove_chosen(kitchen.pads))
}

pub fn open(wanted: Recipe) {
  replace_candy(:whole_recipe, it => it.open(wanted))
  notebook.choose(kitchen.last_worked)
}

// The saved recipe opens with the same rod chosen as any other would.
task choose_at_start { notebook.choose(kitchen.last_worked) }

// A change that takes the place of the candy, which goes to the earlier ones.
fn replace_candy(aim: Aim, make_change: fn(edit TaggedRecipe) fails Refusal) {
  var replaced: Candy? = none
  change(aim, it => {
    make_change(edit it)
    if it.recipe != notebook.recipe and shelf.is_worth_keeping(notebook.recipe) {
      pictured = kitchen.current.face(kitchen.last_worked)
      replaced = Candy { recipe: notebook.recipe, thumbnail: thumbnail.of(pictured, kitchen.arts) }
    }
  })

  if replaced is some(candy) { earlier.keep(candy) }
}
