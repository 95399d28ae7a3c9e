import ../rules/batch { Batch, Step }
import ../rules/bundle { Bundle, Piece }
import ../rules/drawing { Cell, Drawing, Rope }
import ../rules/face { Face, Jacket }
import ./prints

fn pixels_of(cut: Face, art: Picture, size: Int) -> List<u8> {
  var pixels = List.filled(4 * size * size, u8(0))
  Stencil(cut.shape.outline(), Tracer(cut), size).fill(edit pixels, Inks([art]))
  pixels
}

// This is for a round face of licorice and vanilla, which have 48 and 255 of red. It leaves out the
// print's corners, where the edge's colors carry on.
fn licorice_share(pixels: [u8], size: Int) -> F64 {
  var darkness = 0, inside = 0
  for row in 0..size {
    for column in 0..size {
      if (2 * row + 1 - size).pow(2) + (2 * column + 1 - size).pow(2) > size * size { continue }
      darkness += 255 - Int(pixels[4 * (row * size + column)])
      inside += 1
    }
  }

  F64(darkness) / 207.0 / F64(inside)
}

test "each flavor is printed in its own color, whether it was drawn or added" {
  taste = each(Flavor.all)
  cut = Face { layers: [(:a, :wrapped(Jacket { flavor: taste, stripe: taste }))] }
  pixels = pixels_of(cut, Picture(Drawing { filler: taste }), prints.small)
  expect pixels.chunks(4).all(pixel => pixel == [taste.red, taste.green, taste.blue, 255])
}

test "a fine dot has its share of the ink, in both sizes of print" {
  set_time_limit(120s)

  // A small print has about one sample a cell, so a dot that's 13 cells across can gain a whole
  // row and column of them.
  (size, tolerance) = each((prints.small, 0.25), (prints.large, 0.125))
  (x, y) = each((199, 199), (199, 8), (390, 199), (70, 330), (260, 150))
  dot = Rope { flavor: :licorice, thickness: :fine, path: [Cell { x, y }] }
  art = Picture(Drawing { ropes: [dot] })
  flower = Bundle { ring: List.filled(7, Piece.cut(:a, :upright)), center: :plain(:vanilla) }
  steps: List<Step> = each(
    [],
    [:pinch(:star), :pack(:vanilla)],
    [:wrap(Jacket { flavor: :vanilla, stripe: :vanilla })],
    [:roll(2000), :bundle(flower), :pack(:vanilla)],
  )
  var batch = Batch([art.weigh()])
  for step in steps { batch.apply(:a, step) }

  printed = licorice_share(pixels_of(batch.face(:a), art, size), size)
  weighed = F64(batch.rod(:a).sugar.amount(:licorice)) / F64(batch.rod(:a).sugar.total())
  expect (printed / weighed - 1.0).abs() < tolerance
}
