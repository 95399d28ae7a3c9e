// A recipe, together with which of its rods is which. Every change is made to one of these, so a
// rod can't come or go without its tag.
import ./batch { Move }
import ./drawing { Drawing, Rope, max_ropes }
import ./letter { Letter }
import ./lineup { Lineup, Tag }
import ./recipe { Recipe }
import ./refusal { Refusal }
import ./removal
import ./sugar { Sugar }

pub type TaggedRecipe { pub readonly recipe: Recipe, pub readonly lineup: Lineup }
  claim @lineup.size() == @recipe.drawings.size

pub fn TaggedRecipe.new(take recipe: Recipe, take lineup: Lineup) -> TaggedRecipe {
  require lineup.size() == recipe.drawings.size

  TaggedRecipe { recipe, lineup }
}

// It does nothing if every letter is in use.
pub fn TaggedRecipe.add_rod(edit self) {
  if @recipe.drawings.size == Letter.all.size { return }
  @recipe.drawings.push(Drawing {})
  @lineup.add()
}

// `pads` is what the drawings weigh.
pub fn TaggedRecipe.remove_chosen(edit self, pads: [Sugar]) {
  require pads.size == @recipe.drawings.size

  removal.remove_rod(edit @recipe, pads, @lineup.chosen)
  @lineup.remove_chosen()
}

pub fn TaggedRecipe.open(edit self, take wanted: Recipe) {
  @lineup.replace(wanted.drawings.size)
  @recipe = wanted
}

// For Undo and Redo.
pub fn TaggedRecipe.restore(edit self, other: TaggedRecipe) {
  @lineup.restore(other.lineup)
  @recipe = other.recipe
}

pub fn TaggedRecipe.lay_ropes(edit self, meant: Tag, ropes: [Rope]) {
  named = @lineup.find(meant)
  if @recipe.rope_count() + ropes.size > max_ropes {
    fail Refusal.too_many_ropes(@recipe.drawings.size)
  }

  @recipe.drawings[Int(named)].ropes.extend(ropes)
}

pub fn TaggedRecipe.redraw_chosen(edit self, make_change: fn(edit Drawing)) {
  make_change(edit @recipe.drawings[Int(@lineup.chosen)])
}

pub fn TaggedRecipe.set_moves(edit self, take moves: List<Move>) { @recipe.moves = moves }
