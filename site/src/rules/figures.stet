// The diagram's figures. There's one for each rod's drawing, and then one for each step.
import ./drawing { Drawing }
import ./letter { Letter }
import ./stages { Stage }

// What one figure of the diagram is of.
pub type Figure = drawn(Letter, Drawing) | worked(Stage)

pub fn figures_of(drawings: [Drawing], stages: [Stage]) -> List<Figure> {
  List.filled_by(drawings.size, i => Figure.drawn(Letter.all[i], drawings[i]))
    + stages.map(stage => Figure.worked(stage))
}
