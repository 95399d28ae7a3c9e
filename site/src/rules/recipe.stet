// All that the user has made: a drawing for each rod, and the steps that follow. Everything else is
// worked out from this, which is how a new stroke can show up in slices that have already been cut.
import json { Json }
import ./batch { Move, Step }
import ./drawing { Drawing, max_ropes }
import ./letter { Letter }
import ./one_rod_save { RecipeV1, move_of }

pub const max_steps = 30

pub data Recipe { drawings: List<Drawing> = [Drawing {}], moves: List<Move> = [] }
  where 1 <= drawings.size <= Letter.all.size
    and drawings.sum(it => it.ropes.size) <= max_ropes
    and moves.size <= max_steps

pub Recipe is Json {
  is_saved = true
  version = 2
  fn upgrade(take old: RecipeV1) -> Recipe {
    Recipe { drawings: [old.drawing], moves: old.steps.map(move_of) }
  }
}

pub fn one_rod(drawing: Drawing = Drawing {}, steps: [Step] = []) -> Recipe {
  Recipe { drawings: [drawing], moves: moves_on(:a, steps) }
}

pub fn moves_on(named: Letter, steps: [Step]) -> List<Move> {
  steps.map(step => Move { rod: named, step })
}

pub fn Recipe.rope_count(self) -> Int { @drawings.sum(it => it.ropes.size) }
