// All that the user has made: a drawing, and the steps that follow it. Everything else is worked
// out from this, which is how a new stroke can show up in slices that have already been cut.
import json { Json }
import ./batch { Batch, Step }
import ./drawing { Drawing }
import ./rod { Refusal }

pub const max_steps = 30

pub data Recipe { drawing: Drawing = Drawing {}, steps: List<Step> = [] }
  where steps.size <= max_steps

pub Recipe is Json

// A step, and how things stood on each side of it.
pub data Stage { step: Step, before: Batch, after: Batch }

// The page only records steps that can be taken. If a saved recipe has another, it's skipped.
pub fn follow(start: Batch, steps: [Step]) -> List<Stage> {
  var stages = List<Stage>(), after = start
  for step in steps {
    before = copy after
    after.apply(step) catch _ { continue }
    stages.push(Stage { step, before, after })
  }

  stages
}

// Rolling twice running is one roll, and likewise for slicing.
pub fn add_step(edit steps: List<Step>, step: Step) {
  match (copy steps.last(), step) {
    (some(:roll(_)), :roll(_)) => steps[steps.size - 1] = step
    (some(:slice(earlier)), :slice(more)) => steps[steps.size - 1] = :slice(earlier + more)
    else => {
      if steps.size >= max_steps { fail Refusal.too_cold }
      steps.push(step)
    }
  }
}
