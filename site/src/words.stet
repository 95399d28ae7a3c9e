// How the page says things.
import ./rules/batch { Batch }
import ./rules/bundle { Bundle, Piece }

pub fn width(millimeters: F64) -> Text { "{millimeters.to_fixed(0)} mm" }

pub fn length(millimeters: Int) -> Text {
  if millimeters % 10 == 0 {
    "{millimeters / 10} cm"
  } else {
    "{millimeters / 10}.{millimeters % 10} cm"
  }
}

pub fn weight(milligrams: Int) -> Text { "{((milligrams + 500) / 1000).with_commas()} g" }

pub fn tray_of(made: Batch) -> Text {
  "{made.slice_count().with_noun("sweet", "sweets")}, {weight(made.tray.sum(cut => cut.sugar.total()))}"
}

pub fn piece(placed: Piece) -> Text {
  match placed {
    :cut(:upright) => "Copy"
    :cut(:mirrored) => "Mirrored"
    :cut(:upside_down) => "Upturned"
    :plain(taste) => taste.label
  }
}

pub fn ring(placed: Bundle) -> Text { placed.ring.map(piece).join(", ").lower_ascii() }

expect length(120) == "12 cm" and length(1205) == "120.5 cm"
expect weight(1_200_500) == "1,201 g"
