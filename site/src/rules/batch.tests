import ./bundle { Piece }
import ./drawing { Cell, Drawing, Rope }
import ./picture { Picture }
import ./tracer { specks }

// This is lopsided, and touches both the center and the edge, so that uneven squeezing would show.
fn sampler() -> Picture {
  Picture(Drawing {
    ropes: [
      Rope {
        flavor: :cherry,
        thickness: :jumbo,
        path: [Cell { x: 199, y: 199 }, Cell { x: 340, y: 60 }],
      },
      Rope {
        flavor: :mint,
        thickness: :jumbo,
        path: [Cell { x: 20, y: 260 }, Cell { x: 199, y: 390 }],
      },
    ],
  })
}

fn expect_face_to_match_sugar(batch: Batch, art: Picture) {
  found = specks(batch.rod.face, art)
  for flavor in Flavor.all {
    seen = F64(found.count(speck => speck.1 == flavor)) / F64(found.size)
    weighed = F64(batch.rod.sugar.amount(flavor)) / F64(batch.rod.sugar.total())
    expect (seen - weighed).abs() < 0.005
  }
}

test "each color's share of the face is its share of the sugar, after each kind of step" {
  art = sampler()
  var batch = Batch(art.weigh())
  ring: List<Piece> = [
    :cut(:upright), :plain(:grape), :cut(:mirrored), :cut(:upside_down), :cut(:upright),
  ]
  steps: List<Step> = [
    :roll(2000),
    :pinch(each(Mold.all[1..])),
    :wrap(Jacket { flavor: :orange, stripe: :cherry }),
    :slice(7),
    :bundle(Bundle { ring, center: :plain(:lemon) }),
    :pack(:blueberry),
    :bundle(Bundle { ring: ring[..3], center: :cut(:mirrored) }),
  ]
  for step in steps {
    batch.apply(step)
    expect_face_to_match_sugar(batch, art)
  }
}

test "the face matches the sugar after any steps" (steps: List<Step>) {
  set_time_limit(120s)
  art = sampler()
  var batch = Batch(art.weigh())
  batch.apply(:roll(1500))
  for step in steps {
    batch.apply(step) catch _ { continue }
  }

  expect_face_to_match_sugar(batch, art)
}

test "slices keep the face and the width that the rod had when they were cut" {
  var batch = Batch(sampler().weigh())
  batch.apply(:slice(3))
  batch.apply(:pinch(:heart))
  batch.apply(:roll(384))
  batch.apply(:slice(2))
  expect batch.tray.map(cut => cut.width.to_fixed(0)) == ["84", "42"]
  expect batch.tray.map(cut => cut.face.shape.tip()) == [Mold.round, :heart]
  expect batch.tray.map(cut => cut.sugar.total() / 1000) == [200, 33]
}

test "a full tray takes no more" {
  var batch = Batch(sampler().weigh())
  batch.apply(:roll(3000))
  batch.apply(:slice(119))
  expect batch.most_slices() == 1
  expect batch.apply(:slice(2)) fails Refusal.tray_full
}

test "a jacket that would make the rod a hair over 200 mm across is refused" {
  var batch = Batch(sampler().weigh())
  batch.apply(:roll(235))
  batch.apply(:slice(4))
  batch.apply(:bundle(Bundle { ring: List.filled(9, Piece.cut(:upright)) }))
  expect batch.apply(:wrap(Jacket { flavor: :lime, stripe: :lime })) fails Refusal.too_thick
}
