import ./bundle { Piece }
import ./drawing { Cell, Drawing, Rope }
import ./picture { Picture }
import ./samples { bundle_of }
import ./tracer { specks }

// This is lopsided, and touches both the center and the edge, so that uneven squeezing would show.
fn sampler() -> Picture {
  Picture(Drawing {
    ropes: [
      Rope {
        flavor: :cherry,
        thickness: :jumbo,
        path: [Cell { x: 199, y: 199 }, Cell { x: 340, y: 60 }],
      },
      Rope {
        flavor: :mint,
        thickness: :jumbo,
        path: [Cell { x: 20, y: 260 }, Cell { x: 199, y: 390 }],
      },
    ],
  })
}

fn expect_face_to_match_sugar(batch: Batch, named: Letter, arts: [Picture]) {
  found = specks(batch.face(named), arts)
  for flavor in Flavor.all {
    seen = F64(found.count(speck => speck.1 == flavor)) / F64(found.size)
    weighed = F64(batch.rod(named).sugar.amount(flavor)) / F64(batch.rod(named).sugar.total())
    expect (seen - weighed).abs() < 0.005
  }
}

test "each color's share of the face is its share of the sugar, after each kind of step" {
  art = sampler()
  var batch = Batch([art.weigh()])
  ring: List<Piece> = [
    :cut(:a, :upright), :plain(:grape), :cut(:a, :mirrored), :cut(:a, :upside_down),
    :cut(:a, :upright),
  ]
  steps: List<Step> = [
    :roll(2000),
    :pinch(each(Mold.all[1..])),
    :wrap(Jacket { flavor: :orange, stripe: :cherry }),
    :slice(7),
    :bundle(Bundle { ring, center: :plain(:lemon) }),
    :pack(:blueberry),
    :bundle(Bundle { ring: ring[..3], center: :cut(:a, :mirrored) }),
  ]
  for step in steps {
    batch.apply(:a, step)
    expect_face_to_match_sugar(batch, :a, [art])
  }
}

test "the face matches the sugar after any steps" (steps: List<Step>) {
  set_time_limit(120s)
  art = sampler()
  var batch = Batch([art.weigh()])
  batch.apply(:a, :roll(1500))
  for step in steps {
    batch.apply(:a, step) catch _ { continue }
  }

  expect_face_to_match_sugar(batch, :a, [art])
}

test "slices keep the face and the width that the rod had when they were cut" {
  var batch = Batch([sampler().weigh()])
  batch.apply(:a, :slice(3))
  batch.apply(:a, :pinch(:heart))
  batch.apply(:a, :roll(384))
  batch.apply(:a, :slice(2))
  expect batch.tray.map(cut => cut.width.to_fixed(0)) == ["84", "42"]
  expect batch.tray.map(cut => cut.face.shape.tip()) == [Mold.round, :heart]
  expect batch.tray.map(cut => cut.sugar.total() / 1000) == [200, 33]
}

test "a full tray takes no more" {
  var batch = Batch([sampler().weigh()])
  batch.apply(:a, :roll(3000))
  batch.apply(:a, :slice(119))
  expect batch.most_slices(:a) == 1
  expect batch.apply(:a, :slice(2)) fails Refusal.tray_full
}

test "a jacket that would make the rod a hair over 200 mm across is refused" {
  var batch = Batch([sampler().weigh()])
  batch.apply(:a, :roll(235))
  batch.apply(:a, :slice(4))
  batch.apply(:a, :bundle(Bundle { ring: List.filled(9, Piece.cut(:a, :upright)) }))
  expect batch.apply(:a, :wrap(Jacket { flavor: :lime, stripe: :lime })) fails Refusal.too_thick
}

test "a pinch shapes the next bundle's petals, and a flower's own petals are pressed round" {
  var batch = Batch([sampler().weigh()])
  placed = Bundle { ring: List.filled(3, Piece.cut(:a, :upright)) }
  for step in [Step.roll(1000), :pinch(:heart), :bundle(placed)] { batch.apply(:a, step) }
  expect batch.face(:a).shape == :flower(:heart, 3)
  batch.apply(:a, :bundle(placed))
  expect batch.face(:a).layers == [(:a, :bundled(:heart, placed)), (:a, :bundled(:round, placed))]
}

test "each rod is worked by itself, and they share one tray" {
  arts: List<Picture> = [sampler(), Picture(Drawing { filler: :grape })]
  var batch = Batch(arts.map(art => art.weigh()))
  batch.apply(:a, :wrap(Jacket { flavor: :lime, stripe: :lime }))
  wrapped = batch.face(:a)
  for step in [Step.roll(2000), :pinch(:star), :pack(:lemon), :slice(110)] { batch.apply(:b, step) }
  expect batch.face(:a) == wrapped and batch.rods.map(it => it.length) == [120, 1120]
  expect batch.apply(:a, :slice(11)) fails Refusal.tray_full
  expect batch.apply(:c, :slice(1)) fails Refusal.gone(:step(:c))
  for named in [Letter.a, :b] { expect_face_to_match_sugar(batch, named, arts) }
}

test "through bundles of each other's bundles, every rod's face matches its sugar" {
  arts: List<Picture> = [
    sampler(),
    Picture(Drawing { filler: :grape }),
    Picture(Drawing { filler: :lemon }),
  ]
  var batch = Batch(arts.map(art => art.weigh()))
  moves: List<(Letter, Step)> = [
    (:a, :roll(2000)),
    (:b, :pinch(:heart)),
    (:b, :pack(:orange)),
    (:a, bundle_of("AABAAC")),
    (:b, :wrap(Jacket { flavor: :lime, stripe: :lime })),
    (:c, :roll(900)),
    (:c, bundle_of("CCACC", center: :cut(:b, :upright))),
    (:a, :wrap(Jacket { flavor: :licorice, stripe: :licorice })),
    (:b, :roll(900)),
    (:b, bundle_of("BCBAB")),
  ]
  for (chosen, step) in moves {
    batch.apply(chosen, step)
    for named in Letter.all[..3] { expect_face_to_match_sugar(batch, named, arts) }
  }
}
