// A drawing turned into sugar: which flavor is in each cell of the pad.
import ./drawing { Drawing, Rope, Stretch, is_on_pad, pad_size }
import ./flavor { Flavor }
import ./sugar { Sugar }

pub const cell_count = pad_size * pad_size

// At this weight, the whole pad comes to 136 mg over a kilogram. A rod is weighed out from it in
// weighing.stet.
const milligrams_a_cell = 8

// `laid` has the pad's cells row by row, and a cell that no rope covers is a gap.
pub type Picture { laid: List<Flavor?>, filler: Flavor }
  claim @laid.size == cell_count

pub fn Picture.new(drawing: Drawing) -> Picture {
  // Filler goes only into gaps, and into every gap.
  claim every cell in 0..cell_count {
    if not drawing.ropes.any(rope => crosses(rope, cell)) {
      result.flavor_at(cell) == drawing.filler
    }
  }

  // It never covers a line: wherever one was drawn, there's the flavor of a rope that passes there.
  claim every cell in 0..cell_count {
    if drawing.ropes.any(rope => crosses(rope, cell)) {
      drawing.ropes.any(rope => crosses(rope, cell) and result.flavor_at(cell) == rope.flavor)
    }
  }

  // Where ropes overlap, that's the one that was drawn last.
  claim every cell in 0..cell_count {
    every i, rope in drawing.ropes {
      is_on_top = crosses(rope, cell)
        and every j in i + 1..drawing.ropes.size { not crosses(drawing.ropes[j], cell) }
      if is_on_top { result.flavor_at(cell) == rope.flavor }
    }
  }

  var picture = Picture { laid: List.filled(cell_count, none), filler: drawing.filler }
  for rope in drawing.ropes { picture.lay(rope) }
  picture
}

spec fn crosses(rope: Rope, cell: Int) -> Bool { rope.crosses(cell % pad_size, cell / pad_size) }

pub fn Picture.flavor_at(self, cell: Int) -> Flavor { @laid[cell] else @filler }

// Lays a rope on top of those that are there.
pub fn Picture.lay(edit self, rope: Rope) {
  claim @filler == old @filler
  claim every cell in 0..cell_count {
    @laid[cell] == if crosses(rope, cell) { some(rope.flavor) } else { old @laid[cell] }
  }

  stretches = rope.stretches()
  var runs = List.filled(cell_count + 1, i32(0))
  for i, stretch in stretches {
    invariant are_runs_of(rope.flavor, runs, self)
    invariant every cell in 0..cell_count {
      is_laid = stretches[..i].any(done => done.covers(cell % pad_size, cell / pad_size))
      @laid[cell] == if is_laid { some(rope.flavor) } else { old @laid[cell] }
    }

    @lay_stretch(stretch, rope.flavor, edit runs)
  }
}

// A stretch mostly lies on those before it, and testing all of its cells again would be slow. So
// `runs` says how many cells in a row, from each one on, are known to have the flavor already.
fn Picture.lay_stretch(edit self, stretch: Stretch, flavor: Flavor, edit runs: [i32]) {
  proved require are_runs_of(flavor, runs, self)
  claim are_runs_of(flavor, runs, self)
  claim is_laid_up_to(cell_count, self, old self, stretch, flavor)

  end = min(stretch.right() + 1, pad_size)
  for y in max(stretch.top(), 0)..min(stretch.bottom() + 1, pad_size) {
    invariant are_runs_of(flavor, runs, self)
    invariant is_laid_up_to(y * pad_size, self, old self, stretch, flavor)

    var x = max(stretch.left(), 0)
    while x < end {
      invariant x >= 0 and are_runs_of(flavor, runs, self)
      invariant is_laid_up_to(y * pad_size + min(x, pad_size), self, old self, stretch, flavor)

      cell = y * pad_size + x
      run = runs[cell]
      if run > 0 {
        // Joining it to the next run halves the jumps for a later stretch.
        runs[cell] += runs[cell + run]
        x += run
      } else {
        if stretch.covers(x, y) {
          @laid[cell] = flavor
          runs[cell] = 1
        }

        x += 1
      }
    }
  }
}

spec fn are_runs_of(flavor: Flavor, runs: [i32], picture: Picture) -> Bool {
  runs.size == cell_count + 1 and every start, run in runs {
    0 <= run <= cell_count - start
      and every cell in start..start + run { picture.laid[cell] == some(flavor) }
  }
}

// The stretch's cells before `end` have its flavor, and nothing else has changed.
spec fn is_laid_up_to(
  end: Int,
  now: Picture,
  was: Picture,
  stretch: Stretch,
  flavor: Flavor,
) -> Bool {
  now.filler == was.filler and every cell in 0..cell_count {
    is_laid = cell < end and stretch.covers(cell % pad_size, cell / pad_size)
    now.laid[cell] == if is_laid { some(flavor) } else { was.laid[cell] }
  }
}

// The sugar that it takes to build a rod with this picture.
pub fn Picture.weigh(self) -> Sugar {
  // Each cell of the pad is weighed once, as the flavor that it shows.
  claim every flavor: Flavor {
    result.amount(flavor) == milligrams_a_cell * cells_showing(self, flavor, cell_count)
  }

  // So whatever is drawn, the rod weighs the same.
  claim result.weight() == milligrams_a_cell * cells_on_pad(cell_count)

  var sugar = Sugar()
  for y in 0..pad_size {
    for x in 0..pad_size {
      invariant is_weighed_up_to(y * pad_size + x, self, sugar)

      proof counts_one_more(self, x, y)
      if is_on_pad(x, y) { sugar.add(@flavor_at(y * pad_size + x), milligrams_a_cell) }
    }
  }

  sugar
}

spec fn is_weighed_up_to(end: Int, picture: Picture, sugar: Sugar) -> Bool {
  sugar.weight() == milligrams_a_cell * cells_on_pad(end) and every flavor: Flavor {
    sugar.amount(flavor) == milligrams_a_cell * cells_showing(picture, flavor, end)
  }
}

// These two count the cells before `end`.
spec fn cells_showing(picture: Picture, flavor: Flavor, end: Int) -> Int {
  range_list(0, end).count(cell => is_inside(cell) and picture.flavor_at(cell) == flavor)
}

spec fn cells_on_pad(end: Int) -> Int { range_list(0, end).count(cell => is_inside(cell)) }

spec fn is_inside(cell: Int) -> Bool { is_on_pad(cell % pad_size, cell / pad_size) }

proof fn counts_one_more(picture: Picture, x: Int, y: Int) {
  require 0 <= x < pad_size and 0 <= y < pad_size

  spec cell = y * pad_size + x
  claim cells_on_pad(cell + 1) == cells_on_pad(cell) + (if is_on_pad(x, y) { 1 } else { 0 })
  claim every flavor: Flavor {
    gain = if is_on_pad(x, y) and picture.flavor_at(cell) == flavor { 1 } else { 0 }
    cells_showing(picture, flavor, cell + 1) == cells_showing(picture, flavor, cell) + gain
  }

  prove cell % pad_size == x and cell / pad_size == y
}
