// What the user draws: ropes of sugar on a round pad, and a flavor to pack around them.
import ../shapes/point { Point }
import ./flavor { Flavor }

part coverage

// The pad is a circle in a square grid of cells, with one cell at its very center.
pub const pad_size = 399
pub const pad_center = 199

// The radius is a hair under half the grid, which gives the pad about 125,000 cells.
const pad_radius_squared = 39_785

// These bound the time to lay a drawing out, and keep it small enough for the browser to save.
pub const max_ropes = 150
pub const max_bends = 600

// A path can go this far outside the grid, where even the thickest rope doesn't touch the pad.
const overhang = 45
const first_coordinate = -overhang
const last_coordinate = pad_size - 1 + overhang

claim every thickness: Thickness { thickness.radius < overhang }

pub type Coordinate = Int where first_coordinate <= it <= last_coordinate
pub data Cell { x: Coordinate, y: Coordinate }

// The radius is in cells.
pub table Thickness | label: Str | radius: u8 {
  fine              | "Fine"     | 6
  medium            | "Medium"   | 13
  thick             | "Thick"    | 24
  jumbo             | "Jumbo"    | 44
}

// A rope runs straight from each cell of its path to the next. With one cell, it's a dot.
pub data Rope { flavor: Flavor, thickness: Thickness, path: List<Cell> }
  where 1 <= path.size <= max_bends

// Later ropes lie on top of earlier ones.
pub data Drawing { ropes: List<Rope> = [], filler: Flavor = :vanilla } where ropes.size <= max_ropes

// One straight stretch of a rope, with round ends.
pub data Stretch { from: Cell, to: Cell, radius: u8 }

pub fn is_on_pad(x: Int, y: Int) -> Bool {
  square(x - pad_center) + square(y - pad_center) <= pad_radius_squared
}

pub fn nearest_cell(x: F64, y: F64) -> Cell {
  Cell { x: nearest_coordinate(x), y: nearest_coordinate(y) }
}

// The pad's cell at this point, if the pad is a circle of radius 1 around the origin.
pub fn cell_in_circle(point: Point) -> Cell {
  radius = F64(pad_radius_squared).sqrt()
  cell = cell_from_center(point * radius)

  // The pad's edge is ragged, and its notches are filled from the cells just inside them.
  if is_on_pad(cell.x, cell.y) { cell } else { cell_from_center(point * (radius - 0.75)) }
}

fn cell_from_center(offset: Point) -> Cell {
  nearest_cell(F64(pad_center) + offset.x, F64(pad_center) + offset.y)
}

fn nearest_coordinate(position: F64) -> Coordinate {
  (position + 0.5).floor().to_int_clamped(first_coordinate, last_coordinate)
}

// The cells that carry a path straight on from one position to another. Where that line is further
// out than a cell can be, the path keeps to the limit, so it bends wherever the line crosses one.
pub fn bends_between(from: Point, to: Point) -> List<Cell> {
  var shares: List<F64> = [1.0]
  for (start, end) in [(from.x, to.x), (from.y, to.y)] {
    for limit in [F64(first_coordinate), F64(last_coordinate)] {
      if min(start, end) < limit < max(start, end) { shares.push((limit - start) / (end - start)) }
    }
  }

  shares.sorted().map(share => from.blend(to, share)).map(bend => nearest_cell(bend.x, bend.y))
}

pub fn Rope.mirrored(self) -> Rope {
  Rope { ..self, path: @path.map(cell => Cell { x: pad_size - 1 - cell.x, y: cell.y }) }
}

pub fn Rope.stretches(self) -> List<Stretch> {
  // There's one for the first cell, and one from each cell to the next, with no corner cut.
  claim result.size == @path.size and result[0].from == @path[0]
  claim every i, stretch in result {
    stretch.to == @path[i] and stretch.radius == @thickness.radius
  }

  claim every i in 1..result.size { result[i].from == @path[i - 1] }

  List.filled_by(@path.size, i => {
    Stretch { from: @path[max(i - 1, 0)], to: @path[i], radius: @thickness.radius }
  })
}

pub spec fn Rope.crosses(self, x: Int, y: Int) -> Bool {
  @stretches().any(stretch => stretch.covers(x, y))
}

pub fn Stretch.left(self) -> Int { min(@from.x, @to.x) - Int(@radius) }
pub fn Stretch.right(self) -> Int { max(@from.x, @to.x) + Int(@radius) }
pub fn Stretch.top(self) -> Int { min(@from.y, @to.y) - Int(@radius) }
pub fn Stretch.bottom(self) -> Int { max(@from.y, @to.y) + Int(@radius) }

pub fn Stretch.covers(self, x: Int, y: Int) -> Bool {
  claim if (x, y) == (@from.x, @from.y) or (x, y) == (@to.x, @to.y) { result }

  @left() <= x <= @right() and @top() <= y <= @bottom() and @is_within_radius(x, y)
}

fn Stretch.is_within_radius(self, x: Int, y: Int) -> Bool {
  (run, rise) = (@to.x - @from.x, @to.y - @from.y)
  (dx, dy) = (x - @from.x, y - @from.y)
  along = dx * run + dy * rise
  length_squared = square(run) + square(rise)
  if along <= 0 { return square(dx) + square(dy) <= square(@radius) }
  if along >= length_squared {
    return square(x - @to.x) + square(y - @to.y) <= square(@radius)
  }

  square(dx * rise - dy * run) <= square(@radius) * length_squared
}

fn square(n: Int) -> Int { n * n }

// The position of the rope that shows at this cell.
pub fn Drawing.rope_at(self, cell: Cell) -> Size? {
  claim every i, rope in @ropes {
    if rope.crosses(cell.x, cell.y) { result is some(found) and found >= i }
  }

  claim if result is some(found) {
    found < @ropes.size and @ropes[found].crosses(cell.x, cell.y)
  }

  @ropes.find_last_where(rope => rope.stretches().any(stretch => stretch.covers(cell.x, cell.y)))
}
