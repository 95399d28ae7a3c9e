// Turns a cut face into pixels.
//
// Tracing a face is slow, but doesn't depend on the drawing. So a stencil remembers where each
// pixel's sugar came from, and is filled in afresh as often as the drawing changes.
import ../rules/flavor { Flavor }
import ../rules/letter { Letter }
import ../rules/picture { Picture, cell_count }
import ../rules/tracer { Tracer }
import ../shapes/outline { Outline, Spot }
import ../shapes/point { Point }

// The color of each flavor, and then of each cell of each rod's picture. A color has ten bits for
// each of red, green and blue, so that four can be added up at once.
pub type Inks { colors: List<i32> }

pub fn Inks.new(arts: [Picture]) -> Inks {
  var inks = Inks {
    colors: Flavor.all.map(taste => {
      (i32(taste.red) << 20) | (i32(taste.green) << 10) | i32(taste.blue)
    }),
  }

  inks.colors.grow_by(arts.size * cell_count, 0)
  for i, art in arts { inks.set_picture(Letter.all[i], art) }
  inks
}

pub fn Inks.set_picture(edit self, rod: Letter, art: Picture) {
  first = first_cell_of(rod)
  for cell in 0..cell_count { @colors[first + cell] = @colors[Int(art.flavor_at(cell))] }
}

fn first_cell_of(rod: Letter) -> Int { Flavor.all.size + Int(rod) * cell_count }

// A square that just holds the face. `samples` has positions in the inks, two by two for each
// pixel.
pub type Stencil { size: Int, samples: List<i32> }

pub fn Stencil.new(edge: Outline, layers: Tracer, size: Int) -> Stencil {
  spacing = edge.radius() / F64(size)
  var samples = List.filled(4 * size * size, i32(0))
  for row in 0..2 * size {
    for column in 0..2 * size {
      spot = edge.spot_at(Point {
        x: (F64(column - size) + 0.5) * spacing,
        y: (F64(row - size) + 0.5) * spacing,
      })

      // The edge's colors carry on outward, so that the face can be cut out cleanly at any size.
      samples[row * 2 * size + column] = match layers.source_of(Spot {
        turn: spot.turn,
        reach: if spot.reach <= 1.0 { spot.reach } else { 0.995 },
      }) {
        :drawn(rod, cell) => i32(first_cell_of(rod) + cell)
        :added(taste) => i32(Int(taste))
      }
    }
  }

  Stencil { size, samples }
}

// Writes red, green, blue and alpha for each pixel.
pub fn Stencil.fill(self, edit pixels: [u8], inks: Inks) {
  for row in 0..@size {
    for column in 0..@size {
      upper = 4 * row * @size + 2 * column
      lower = upper + 2 * @size
      sum = inks.colors[@samples[upper]]
        + inks.colors[@samples[upper + 1]]
        + inks.colors[@samples[lower]]
        + inks.colors[@samples[lower + 1]]
      at = 4 * (row * @size + column)
      pixels[at] = u8.wrap(sum >> 22)
      pixels[at + 1] = u8.wrap(sum >> 12)
      pixels[at + 2] = u8.wrap(sum >> 2)
      pixels[at + 3] = 255
    }
  }
}
