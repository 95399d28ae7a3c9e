// Proves that `Stretch.covers` gives just the cells that a round brush would touch, if it were
// moved along the stretch. None of this runs.
part of drawing

// The point that's `part / whole` of the way along a stretch.
pub spec data Share { part: Int, whole: Int }

// Whether a round brush at that point touches the cell.
pub spec fn Stretch.brushes(self, at: Share, x: Int, y: Int) -> Bool {
  touches(x - @from.x, y - @from.y, @to.x - @from.x, @to.y - @from.y, at, @radius)
}

// Here and below, the cell is at (dx, dy) from the start, and the end is at (run, rise). This is
// Pythagoras, multiplied through by `whole` so that nothing is rounded.
spec fn touches(dx: Int, dy: Int, run: Int, rise: Int, at: Share, radius: Int) -> Bool {
  (across, down) = (dx * at.whole - run * at.part, dy * at.whole - rise * at.part)
  reach = radius * at.whole
  0 <= at.part <= at.whole and at.whole > 0 and across * across + down * down <= reach * reach
}

// A stretch covers every cell that the brush touches on its way.
pub proof fn misses_nothing(stretch: Stretch, at: Share, x: Coordinate, y: Coordinate) {
  require stretch.brushes(at, x, y)
  claim stretch.covers(x, y)

  spec (run, rise) = (stretch.to.x - stretch.from.x, stretch.to.y - stretch.from.y)
  spec (dx, dy) = (x - stretch.from.x, y - stretch.from.y)
  spec along = dx * run + dy * rise
  stays_in_box(dx, dy, run, rise, at, stretch.radius)
  stays_in_box(dy, dx, rise, run, at, stretch.radius)
  if along <= 0 {
    start_is_nearest(dx, dy, run, rise, at, stretch.radius)
  } else if along >= run * run + rise * rise {
    spec from_end = Share { part: at.whole - at.part, whole: at.whole }
    start_is_nearest(dx - run, dy - rise, -run, -rise, from_end, stretch.radius)
  } else {
    line_is_nearer(dx, dy, run, rise, at, stretch.radius)
  }
}

// It covers no others.
pub proof fn adds_nothing(stretch: Stretch, x: Coordinate, y: Coordinate) {
  require stretch.covers(x, y)
  claim any at: Share { stretch.brushes(at, x, y) }

  spec (run, rise) = (stretch.to.x - stretch.from.x, stretch.to.y - stretch.from.y)
  spec along = (x - stretch.from.x) * run + (y - stretch.from.y) * rise
  spec whole = run * run + rise * rise
  if along <= 0 {
    prove stretch.brushes(Share { part: 0, whole: 1 }, x, y)
  } else if along >= whole {
    prove stretch.brushes(Share { part: 1, whole: 1 }, x, y)
  } else {
    foot_touches(x - stretch.from.x, y - stretch.from.y, run, rise, stretch.radius)

    // Between the ends, the brush is nearest when it's level with the cell.
    prove stretch.brushes(Share { part: along, whole }, x, y)
  }
}

proof fn stays_in_box(dx: Int, dy: Int, run: Int, rise: Int, at: Share, radius: Int) {
  require radius >= 0 and touches(dx, dy, run, rise, at, radius)
  claim min(run, 0) - radius <= dx <= max(run, 0) + radius

  spec (across, reach) = (dx * at.whole - run * at.part, radius * at.whole)
  prove across * across <= reach * reach
  prove -reach <= across <= reach
}

proof fn start_is_nearest(dx: Int, dy: Int, run: Int, rise: Int, at: Share, radius: Int) {
  require touches(dx, dy, run, rise, at, radius) and dx * run + dy * rise <= 0
  claim dx * dx + dy * dy <= radius * radius
}

proof fn line_is_nearer(dx: Int, dy: Int, run: Int, rise: Int, at: Share, radius: Int) {
  require touches(dx, dy, run, rise, at, radius)

  spec (aside, span) = (dx * rise - dy * run, run * run + rise * rise)
  claim aside * aside <= radius * radius * span

  spec (across, down) = (dx * at.whole - run * at.part, dy * at.whole - rise * at.part)
  spec ahead = across * run + down * rise
  spec scale = at.whole * at.whole

  // The brush's distance from the cell has one part across the line, and one along it.
  prove (across * across + down * down) * span == aside * aside * scale + ahead * ahead
  prove (across * across + down * down) * span <= radius * radius * scale * span
  prove ahead * ahead >= 0
}

// The foot of the perpendicular from the cell is the nearest point of the line.
proof fn foot_touches(dx: Int, dy: Int, run: Int, rise: Int, radius: Int) {
  spec (along, aside, span) = (dx * run + dy * rise, dx * rise - dy * run, run * run + rise * rise)

  require 0 < along < span and aside * aside <= radius * radius * span

  claim touches(dx, dy, run, rise, Share { part: along, whole: span }, radius)
}
