// Working the rod: taking a step, or rolling it by rubbing the bench.
import widgets/toasts
import ./kitchen
import ./rules/batch { Move, Step }
import ./rules/lineup { Tag }
import ./rules/rod { Refusal }
import ./words

// Rubbing from one end of the bench to the other makes the rod this many times as long.
const stretch_a_pass = 2.0

// `passes` is how far the pointer has gone, in lengths of the bench.
data Rub { pointer: Int, rod: Tag, position: F64, passes: F64 = 0.0 }

var rub: Rub? = none

// How long the rod is, counting a roll that isn't finished.
pub live length = stretched_by(stretch_a_pass.pow(@rub?.passes else 0.0))

// The rod's length if it were rolled this many times as long, or as far as it goes.
pub fn stretched_by(factor: F64) -> Int {
  now = kitchen.rod
  (F64(now.length) * factor).round().to_int_clamped(now.length, max(now.length, now.longest()))
}

// If the step can't be taken, this tells the user why.
pub fn work(step: Step) {
  kitchen.take_step(step) catch refusal { toasts.show(refusal.message()) }
}

// What `work` would do: what it would leave, or why it would refuse.
pub fn forecast(step: Step) -> Text {
  outcome = kitchen.try_move(Move { rod: kitchen.chosen, step }) catch refusal {
    return refusal.message()
  }

  words.outcome(kitchen.current, outcome.batch, kitchen.chosen)
}

pub fn roll_to(wanted: Int) {
  if wanted > kitchen.rod.length {
    work(:roll(wanted))
  } else if kitchen.rod.is_used_up() {
    toasts.show(Refusal.used_up(kitchen.chosen).message())
  } else {
    toasts.show(Refusal.too_thin.message())
  }
}

// `position` goes from 0 at the left of the bench to 1 at its right.
pub fn press(pointer: Int, position: F64) {
  if @rub is some(held) and held.pointer != pointer { return }
  @rub = Rub { pointer, rod: kitchen.chosen_tag, position }
}

pub fn move(pointer: Int, position: F64) {
  if @rub is some(held) and held.pointer == pointer {
    @rub = Rub { ..held, position, passes: held.passes + (position - held.position).abs() }
  }
}

pub fn release(pointer: Int) {
  held = copy @rub else return
  if held.pointer != pointer { return }
  wanted = copy @length
  @rub = none
  _ = kitchen.tags.find(held.rod) catch refusal { return toasts.show(refusal.message()) }
  if held.passes > 0.08 { roll_to(wanted) }
}

pub fn cancel(pointer: Int) {
  if @rub?.pointer == pointer { @rub = none }
}
