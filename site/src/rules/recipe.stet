// All that the user has made: a drawing, and the steps that follow it. Everything else is worked
// out from this, which is how a new stroke can show up in slices that have already been cut.
import json { Json }
import ./batch { Batch, Step }
import ./bundle { Bundle }
import ./drawing { Drawing }
import ./picture { Picture }
import ./rod { Refusal, Rod }
import ./rulebook { Gauge }

pub const max_steps = 30

pub data Recipe { drawing: Drawing = Drawing {}, steps: List<Step> = [] }
  where steps.size <= max_steps

pub Recipe is Json

// A step, and how things stood on each side of it.
pub data Stage { step: Step, before: Batch, after: Batch }

// The page only records steps that can be taken. If a saved recipe has another, it's skipped.
pub fn follow(start: Batch, steps: [Step]) -> List<Stage> {
  claim result.map(stage => stage.step) == start.gauge().takes(steps)
  claim last_gauge(start, result) == start.gauge().after_all(steps)

  // Each stage begins where the one before it ended, and does what the rulebook says.
  claim is_unbroken(start, result)

  var stages = List<Stage>(), after = start
  for i, step in steps {
    invariant after.gauge() == start.gauge().after_all(steps[..i])
    invariant identical(after, stages.last()?.after else start)

    before = copy after
    after.apply(step) catch _ { continue }
    stages.push(Stage { step, before, after })
  }

  stages
}

spec fn last_gauge(start: Batch, stages: [Stage]) -> Gauge {
  (stages.last()?.after else start).gauge()
}

spec fn is_unbroken(start: Batch, stages: [Stage]) -> Bool {
  every i, stage in stages {
    identical(stage.before, if i == 0 { start } else { stages[i - 1].after })
      and stage.after.gauge() == stage.before.gauge().after(stage.step)
  }
}

// Changing the drawing never drops a step or a sweet, or changes the rod's size.
pub proof fn any_drawing_will_do(one: Picture, other: Picture, steps: [Step]) {
  claim if Batch(one.weigh()) returns start and Batch(other.weigh()) returns other_start {
    if follow(start, steps) returns stages and follow(other_start, steps) returns other_stages {
      stages.map(stage => stage.step) == other_stages.map(stage => stage.step)
        and last_gauge(start, stages) == last_gauge(other_start, other_stages)
    }
  }
}

// The steps to save, and the rod that they'll leave.
pub data Outcome { steps: List<Step>, rod: Rod }

// What would come of one more step. Fails with the reason if it can't be taken.
pub fn try_step(start: Batch, stages: [Stage], step: Step) -> Outcome {
  var trial = copy (stages.last()?.after else start)
  trial.apply(step)
  var steps = stages.map(stage => stage.step)
  add_step(edit steps, step)
  Outcome { steps, rod: trial.rod }
}

// Once a bundle's steps have been saved and followed, the rod is the size that was foretold.
pub proof fn bundles_as_foretold(start: Batch, steps: [Step], placed: Bundle) {
  claim if follow(start, steps) returns stages
      and try_step(start, stages, :bundle(placed)) returns foretold
      and follow(start, foretold.steps) returns later {
    made = last_gauge(start, later)
    made.length == foretold.rod.length and made.weight == foretold.rod.sugar.weight()
  }

  rulebook.taken_steps_stand(start.gauge(), steps)
}

// Rolling twice running is one roll, and likewise for slicing.
pub fn add_step(edit steps: List<Step>, step: Step) {
  // If the steps could be taken one by one, they still can, and leave as much rod and as many
  // sweets.
  claim every start: Gauge {
    if succeeds and start.fits() and start.allows_all(old steps + [step]) {
      (merged, apart) = (start.after_all(steps), start.after_all(old steps + [step]))
      start.allows_all(steps) and merged == Gauge { ..apart, weight: merged.weight }
    }
  }

  match (copy steps.last(), step) {
    (some(:roll(_)), :roll(_)) => steps[steps.size - 1] = step
    (some(:slice(earlier)), :slice(more)) => {
      prove every start: Gauge {
        before = start.after_all(steps[..steps.size - 1])
        if start.fits() and start.allows_all(steps + [step]) {
          before.allows(:slice(earlier + more))
        }
      } by {
        rulebook.cuts_add_up(start.after_all(steps[..steps.size - 1]), earlier, more)
      }

      steps[steps.size - 1] = :slice(earlier + more)
    }
    else => {
      if steps.size >= max_steps { fail Refusal.too_cold }
      steps.push(step)
    }
  }
}
