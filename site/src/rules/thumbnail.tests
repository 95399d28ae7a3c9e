import ./drawing { Drawing }
import ./face { Jacket }
import ./samples { jumbo_dot }

test "a thumbnail has the drawing the right way round, in its jacket and its shape" {
  filler = each(Flavor.all)
  cut = Face {
    layers: [(:a, :wrapped(Jacket { flavor: :mint, stripe: :mint }))],
    shape: :pinched(:round),
  }

  art = Picture(Drawing { ropes: [jumbo_dot(:cherry, x: 280, y: 120)], filler })
  flavors = flavors_in(of(cut, [art]))
  expect [(88, 41), (41, 88), (41, 41), (88, 88), (64, 2), (125, 64), (8, 8)].map(
    ((x, y)) => flavors[y * side + x]
  ) == [some(Flavor.cherry), filler, filler, filler, :mint, :mint, none]

  // A triangle points down, so it doesn't reach the top.
  pinched = flavors_in(of(Face { ..cut, shape: :pinched(:triangle) }, [art]))
  expect (pinched[3 * side + 64], pinched[124 * side + 64]) == (none, some(Flavor.mint))
}
