// The diagram's figures. There's one for each rod's drawing, and then one for each step.
import ./drawing { Drawing }
import ./letter { Letter }
import ./stages { Stage }

pub type Subject = drawn(Letter, Drawing) | worked(Stage)

// The numbers begin at 1. Going back to a figure keeps `steps_so_far` of the recipe's steps.
pub data Figure { key number: Int, steps_so_far: Int, subject: Subject }

pub fn figures_of(drawings: [Drawing], done: [Stage]) -> List<Figure> {
  var figures = List<Figure>()
  for i, drawn in drawings {
    figures.push(Figure { number: i + 1, steps_so_far: 0, subject: :drawn(Letter.all[i], drawn) })
  }

  for i, stage in done {
    number = number_of_step(drawings.size, i)
    figures.push(Figure { number, steps_so_far: i + 1, subject: :worked(stage) })
  }

  figures
}

// The number of the figure for the step at this position, in a recipe with that many rods.
pub fn number_of_step(rods: Int, position: Int) -> Int { rods + position + 1 }
