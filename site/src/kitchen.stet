// All that follows from the recipe, and from which rod is chosen. Nothing here changes either.
import ./notebook
import ./rules/batch { Move }
import ./rules/figures { figures_of }
import ./rules/letter { Letter }
import ./rules/next_move { Outcome }
import ./rules/picture { Picture }
import ./rules/stages { follow }
import ./rules/weighing

pub live drawings = notebook.recipe.drawings
pub live moves = notebook.recipe.moves
pub live arts = @drawings.map(it => Picture(it))
pub live pads = @arts.map(art => art.weigh())
live start = weighing.start_of(@pads, @moves)
pub live stages = follow(@start, @moves).stages
pub live current = @stages.last()?.after else @start
pub live figures = figures_of(@drawings, @stages)
pub live letters = Letter.all[..@drawings.size]
pub live has_several = @drawings.size > 1
pub live can_add_rod = @drawings.size < Letter.all.size
pub live skipped_count = @moves.size - @stages.size

// The rod of the last step, or else A.
pub live last_worked: Letter = @stages.last()?.move.rod else :a

// The rod that the pad and the tools act on.
pub live chosen = notebook.lineup.chosen
pub live chosen_tag = notebook.lineup.tag(@chosen)
pub live design = @drawings[Int(@chosen)]
pub live rod = @current.rod(@chosen)
pub live face = @current.face(@chosen)

// Fails with the reason if the step can't be taken.
pub fn try_move(move: Move) -> Outcome { next_move.try_move(@start, @stages, move) }
