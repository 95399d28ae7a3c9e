// How the page says things.
import ./rules/batch { Batch }
import ./rules/bundle { Bundle, Piece }
import ./rules/figures { Subject }
import ./rules/letter { Letter }
import ./rules/recipe { Recipe }
import ./rules/rod { Rod }
import ./rules/stages { Stage }

pub data Caption { title: Text, detail: Text }

// A line never breaks at this space, on the page or in the saved picture.
fn measure(number: Str, unit: Str) -> Text { "{number}\u{a0}{unit}" }

pub fn width(millimeters: F64) -> Text { measure(millimeters.to_fixed(0), "mm") }

pub fn length(millimeters: Int) -> Text {
  tenths = if millimeters % 10 == 0 { "" } else { ".{millimeters % 10}" }
  measure("{millimeters / 10}{tenths}", "cm")
}

pub fn size(made: Rod) -> Text { "{width(made.width())} × {length(made.length)}" }

pub fn weight(milligrams: Int) -> Text {
  is_crumb = 0 < milligrams < 500
  measure(if is_crumb { "<1" } else { ((milligrams + 500) / 1000).with_commas() }, "g")
}

// The size that a step would give the chosen rod, with any offcuts and any rods that it would use
// up.
pub fn outcome(before: Batch, after: Batch, chosen: Letter) -> Text {
  var said = size(after.rod(chosen))
  offcuts = after.offcuts.total() - before.offcuts.total()
  if offcuts > 0 { said.add(", with {weight(offcuts)} of offcuts") }
  var spent = Letter.all[..after.rods.size]
    .filter(it => after.rod(it).is_used_up() and not before.rod(it).is_used_up())
    .map(it => Text(it.label))
  last = spent.pop() else return said
  rods = if spent.is_empty() { "Rod {last}" } else { "Rods {spent.join(", ")} and {last}" }
  "{said}. {rods} would be used up."
}

pub fn tray_of(made: Batch) -> Text {
  "{made.slice_count().with_noun("sweet", "sweets")}, {weight(made.tray.sum(cut => cut.sugar.total()))}"
}

pub fn contents(made: Recipe) -> Text {
  "{made.rope_count().with_noun("rope", "ropes")}, {made.moves.size.with_noun("step", "steps")}"
}

// Here and below, rods are named only if there's more than one to tell apart.
pub fn piece(placed: Piece, names_rods: Bool) -> Text {
  match placed {
    :cut(named, :upright) if names_rods => named.label
    :cut(named, :mirrored) if names_rods => "{named.label} mirrored"
    :cut(named, :upside_down) if names_rods => "{named.label} upturned"
    :cut(_, :upright) => "Copy"
    :cut(_, :mirrored) => "Mirrored"
    :cut(_, :upside_down) => "Upturned"
    :plain(taste) => taste.label
  }
}

fn piece_in_list(placed: Piece, names_rods: Bool) -> Text {
  name = piece(placed, names_rods)
  if names_rods and placed is :cut(_, _) { name.replace(" ", "\u{a0}") } else { name.lower_ascii() }
}

pub fn ring(placed: Bundle, names_rods: Bool) -> Text {
  first = placed.ring[0]
  around = if first is :cut(named, :upright) and placed.ring.all(it => it == first) {
    if names_rods { "{placed.ring.size} of {named.label}" } else { "{placed.ring.size} copies" }
  } else {
    placed.ring.map(it => piece_in_list(it, names_rods)).join(", ")
  }

  match placed.center {
    some(:cut(_, _)) if not names_rods => "{around}, around a copy"
    some(center) => "{around}, around {piece_in_list(center, names_rods)}"
    none => around
  }
}

pub fn caption(shown: Subject, names_rods: Bool) -> Caption {
  (named, bare) = match shown {
    :drawn(owner, design) => (
      owner,
      Caption {
        title: "Draw",
        detail: "{design.ropes.size.with_noun("rope", "ropes")}, packed in {design.filler.name}",
      },
    )
    :worked(done) => (done.move.rod, stage_caption(done, names_rods))
  }

  if names_rods { Caption { ..bare, title: "{bare.title}\u{a0}{named.label}" } } else { bare }
}

fn stage_caption(done: Stage, names_rods: Bool) -> Caption {
  (was, now) =
    (width(done.before.rod(done.move.rod).width()), width(done.after.rod(done.move.rod).width()))
  match done.move.step {
    :roll(long) => Caption { title: "Roll", detail: "from {was} to {now}, and {length(long)} long" }
    :pinch(:round) => Caption { title: "Pinch", detail: "round again" }
    :pinch(form) => Caption { title: "Pinch", detail: "into a {form.name}" }
    :bundle(placed) => Caption { title: "Bundle", detail: ring(placed, names_rods) }
    :wrap(jacket) if jacket.flavor == jacket.stripe => Caption {
      title: "Wrap",
      detail: "in {jacket.flavor.name}",
    }
    :wrap(jacket) => Caption {
      title: "Wrap",
      detail: "in {jacket.flavor.name} and {jacket.stripe.name}",
    }
    :pack(filler) => Caption { title: "Pack", detail: "the gaps with {filler.name}" }
    :slice(count) => Caption {
      title: "Slice",
      detail: "{count.with_noun("sweet", "sweets")}, {was} across",
    }
  }
}

expect length(120) == "12\u{a0}cm" and length(1205) == "120.5\u{a0}cm"
expect weight(1_200_500) == "1,201\u{a0}g"
expect [0, 1, 499, 500].map(weight) == ["0", "<1", "<1", "1"].map(it => measure(it, "g"))
