// A drawing turned into sugar: which flavor is in each cell of the pad.
import ./drawing { Drawing, Rope, Stretch, is_on_pad, pad_size }
import ./flavor { Flavor }
import ./sugar { Sugar }

pub const cell_count = pad_size * pad_size

// At this weight, the whole pad comes to a kilogram.
const milligrams_a_cell = 8

// `laid` has the pad's cells row by row, and a cell that no rope covers is a gap.
pub type Picture { laid: List<Flavor?>, filler: Flavor }
  claim @laid.size == cell_count

pub fn Picture.new(drawing: Drawing) -> Picture {
  // Filler goes only into gaps, and into every gap.
  claim every cell in 0..cell_count {
    if not drawing.ropes.any(rope => crosses(rope, cell)) {
      result.flavor_at(cell) == drawing.filler
    }
  }

  // It never covers a line: wherever one was drawn, there's the flavor of a rope that passes there.
  claim every cell in 0..cell_count {
    if drawing.ropes.any(rope => crosses(rope, cell)) {
      drawing.ropes.any(rope => crosses(rope, cell) and result.flavor_at(cell) == rope.flavor)
    }
  }

  var picture = Picture { laid: List.filled(cell_count, none), filler: drawing.filler }
  for rope in drawing.ropes { picture.lay(rope) }
  picture
}

spec fn crosses(rope: Rope, cell: Int) -> Bool {
  rope.stretches().any(stretch => stretch.covers(cell % pad_size, cell / pad_size))
}

pub fn Picture.flavor_at(self, cell: Int) -> Flavor { @laid[cell] else @filler }

// Lays a rope on top of those that are there.
pub fn Picture.lay(edit self, rope: Rope) {
  claim @filler == old @filler
  claim every cell in 0..cell_count {
    @laid[cell] == if crosses(rope, cell) { some(rope.flavor) } else { old @laid[cell] }
  }

  stretches = rope.stretches()
  for i, stretch in stretches {
    invariant every cell in 0..cell_count {
      is_laid = stretches[..i].any(done => done.covers(cell % pad_size, cell / pad_size))
      @laid[cell] == if is_laid { some(rope.flavor) } else { old @laid[cell] }
    }

    @lay_stretch(stretch, rope.flavor)
  }
}

fn Picture.lay_stretch(edit self, stretch: Stretch, flavor: Flavor) {
  claim is_laid_up_to(cell_count, self, old self, stretch, flavor)

  for y in max(stretch.top(), 0)..min(stretch.bottom() + 1, pad_size) {
    invariant is_laid_up_to(y * pad_size, self, old self, stretch, flavor)

    for x in max(stretch.left(), 0)..min(stretch.right() + 1, pad_size) {
      invariant is_laid_up_to(y * pad_size + x, self, old self, stretch, flavor)

      if stretch.covers(x, y) { @laid[y * pad_size + x] = flavor }
    }
  }
}

// The stretch's cells before `end` have its flavor, and nothing else has changed.
spec fn is_laid_up_to(
  end: Int,
  now: Picture,
  was: Picture,
  stretch: Stretch,
  flavor: Flavor,
) -> Bool {
  now.filler == was.filler and every cell in 0..cell_count {
    is_laid = cell < end and stretch.covers(cell % pad_size, cell / pad_size)
    now.laid[cell] == if is_laid { some(flavor) } else { was.laid[cell] }
  }
}

// The sugar that it takes to build a rod with this picture.
pub fn Picture.weigh(self) -> Sugar {
  var sugar = Sugar()
  for y in 0..pad_size {
    for x in 0..pad_size {
      if is_on_pad(x, y) { sugar.add(@flavor_at(y * pad_size + x), milligrams_a_cell) }
    }
  }

  sugar
}
