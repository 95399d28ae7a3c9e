// A small picture of a cut face. Laying out a drawing can take seconds, so a list of candies keeps
// these, and doesn't work each one out from its recipe.
import ../shapes/point { Point }
import ./face { Face }
import ./flavor { Flavor }
import ./picture { Picture }
import ./tracer { Source, Tracer }

pub const side = 128

// It's saved, and has a letter for each pixel, row by row.
pub type Thumbnail = Text where it.size == side * side

table letter_of(flavor: Flavor?) -> u8 {
  none             => '.'
  some(:vanilla)   => 'v'
  some(:bubblegum) => 'u'
  some(:cherry)    => 'c'
  some(:orange)    => 'o'
  some(:lemon)     => 'e'
  some(:lime)      => 'i'
  some(:mint)      => 'm'
  some(:blueberry) => 'b'
  some(:grape)     => 'g'
  some(:licorice)  => 'l'
}

pub fn of(cut: Face, arts: [Picture]) -> Thumbnail {
  (edge, layers) = (cut.shape.outline(), Tracer(cut))
  spacing = 2.0 * edge.radius() / F64(side)
  var letters = ""
  for row in 0..side {
    for column in 0..side {
      spot = edge.spot_at(
        Point { x: F64(column - side / 2) + 0.5, y: F64(row - side / 2) + 0.5 } * spacing
      )
      flavor: Flavor? = if spot.reach <= 1.0 {
        flavor_of(layers.source_of(spot), arts)
      } else {
        none
      }

      letters.push(letter_of(flavor))
    }
  }

  letters
}

fn flavor_of(source: Source, arts: [Picture]) -> Flavor {
  match source {
    :drawn(rod, cell) => arts[Int(rod)].flavor_at(cell)
    :added(flavor) => flavor
  }
}

// Each pixel's flavor, or none where it's outside the face.
pub fn flavors_in(letters: Thumbnail) -> List<Flavor?> {
  letters.bytes.map(letter => Flavor.all.first_where(flavor => letter_of(flavor) == letter))
}
