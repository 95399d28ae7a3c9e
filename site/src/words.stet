// How the page says things.
import ./rules/batch { Batch }
import ./rules/bundle { Bundle, Piece }
import ./rules/drawing { Drawing }
import ./rules/recipe { Recipe, Stage }
import ./rules/rod { Rod }

pub data Caption { title: Text, detail: Text }

// A line never breaks at this space, on the page or in the saved picture.
fn measure(number: Str, unit: Str) -> Text { "{number}\u{a0}{unit}" }

pub fn width(millimeters: F64) -> Text { measure(millimeters.to_fixed(0), "mm") }

pub fn length(millimeters: Int) -> Text {
  tenths = if millimeters % 10 == 0 { "" } else { ".{millimeters % 10}" }
  measure("{millimeters / 10}{tenths}", "cm")
}

pub fn size(made: Rod) -> Text { "{width(made.width())} × {length(made.length)}" }

pub fn weight(milligrams: Int) -> Text { measure(((milligrams + 500) / 1000).with_commas(), "g") }

pub fn tray_of(made: Batch) -> Text {
  "{made.slice_count().with_noun("sweet", "sweets")}, {weight(made.tray.sum(cut => cut.sugar.total()))}"
}

pub fn contents(made: Recipe) -> Text {
  "{made.rope_count().with_noun("rope", "ropes")}, {made.moves.size.with_noun("step", "steps")}"
}

pub fn piece(placed: Piece) -> Text {
  match placed {
    :cut(_, :upright) => "Copy"
    :cut(_, :mirrored) => "Mirrored"
    :cut(_, :upside_down) => "Upturned"
    :plain(taste) => taste.label
  }
}

pub fn ring(placed: Bundle) -> Text {
  is_uniform = placed.ring.all(it => it is :cut(_, :upright))
  around = if is_uniform {
    "{placed.ring.size} copies"
  } else {
    placed.ring.map(piece).join(", ").lower_ascii()
  }

  match placed.center {
    some(:cut(_, _)) => "{around}, around a copy"
    some(:plain(taste)) => "{around}, around {taste.name}"
    none => around
  }
}

// With no stage, this describes the drawing.
pub fn caption(stage: Stage?, design: Drawing) -> Caption {
  done = stage else return Caption {
    title: "Draw",
    detail: "{design.ropes.size.with_noun("rope", "ropes")}, packed in {design.filler.name}",
  }

  (was, now) =
    (width(done.before.rod(done.move.rod).width()), width(done.after.rod(done.move.rod).width()))
  match done.move.step {
    :roll(long) => Caption { title: "Roll", detail: "from {was} to {now}, and {length(long)} long" }
    :pinch(:round) => Caption { title: "Pinch", detail: "round again" }
    :pinch(form) => Caption { title: "Pinch", detail: "into a {form.name}" }
    :bundle(placed) => Caption { title: "Bundle", detail: ring(placed) }
    :wrap(jacket) if jacket.flavor == jacket.stripe => Caption {
      title: "Wrap",
      detail: "in {jacket.flavor.name}",
    }
    :wrap(jacket) => Caption {
      title: "Wrap",
      detail: "in {jacket.flavor.name} and {jacket.stripe.name}",
    }
    :pack(filler) => Caption { title: "Pack", detail: "the gaps with {filler.name}" }
    :slice(count) => Caption {
      title: "Slice",
      detail: "{count.with_noun("sweet", "sweets")}, {was} across",
    }
  }
}

expect length(120) == "12\u{a0}cm" and length(1205) == "120.5\u{a0}cm"
expect weight(1_200_500) == "1,201\u{a0}g"
