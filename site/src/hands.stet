// Working the rod: taking a step, or rolling it by rubbing the bench.
import widgets/toasts
import ./kitchen
import ./rules/batch { Move, Step }
import ./rules/letter { Letter }
import ./rules/lineup { Tag }
import ./rules/rod { Refusal, Rod }
import ./words

// Rubbing from one end of the bench to the other makes the rod this many times as long.
const stretch_a_pass = 2.0

// It stays with the rod that it was begun on. `passes` is how far the pointer has gone, in lengths
// of the bench.
data Rub { pointer: Int, rod: Tag, position: F64, passes: F64 = 0.0 }

fn Rub.factor(self) -> F64 { stretch_a_pass.pow(@passes) }

var rub: Rub? = none

// How long the chosen rod is, counting a roll of it that isn't finished.
pub live length = if @rub is some(held) and held.rod == kitchen.chosen_tag {
  stretched(kitchen.rod, held.factor())
} else {
  kitchen.rod.length
}

// A rod's length if it were rolled this many times as long, or as far as it goes.
pub fn stretched(now: Rod, factor: F64) -> Int {
  (F64(now.length) * factor).round().to_int_clamped(now.length, max(now.length, now.longest()))
}

// If the step can't be taken, this tells the user why.
pub fn work(step: Step) { work_on(kitchen.chosen, step) }

fn work_on(named: Letter, step: Step) {
  kitchen.take_step(Move { rod: named, step }) catch refusal { toasts.show(refusal.message()) }
}

// What `work` would do: what it would leave, or why it would refuse.
pub fn forecast(step: Step) -> Text {
  outcome = kitchen.try_move(Move { rod: kitchen.chosen, step }) catch refusal {
    return refusal.message()
  }

  words.outcome(kitchen.current, outcome.batch, kitchen.chosen)
}

pub fn roll_to(named: Letter, wanted: Int) {
  now = copy kitchen.current.rod(named)
  if wanted > now.length {
    work_on(named, :roll(wanted))
  } else if now.is_used_up() {
    toasts.show(Refusal.used_up(named).message())
  } else {
    toasts.show(Refusal.too_thin.message())
  }
}

// `position` goes from 0 at the left of the bench to 1 at its right.
pub fn press(pointer: Int, position: F64) {
  if @rub is some(held) and held.pointer != pointer { return }
  @rub = Rub { pointer, rod: kitchen.chosen_tag, position }
}

pub fn move(pointer: Int, position: F64) {
  if @rub is some(held) and held.pointer == pointer {
    @rub = Rub { ..held, position, passes: held.passes + (position - held.position).abs() }
  }
}

pub fn release(pointer: Int) {
  held = copy @rub else return
  if held.pointer != pointer { return }
  @rub = none
  named = kitchen.tags.find(held.rod) catch refusal { return toasts.show(refusal.message()) }
  if held.passes > 0.08 {
    roll_to(named, stretched(kitchen.current.rod(named), held.factor()))
  }
}

pub fn cancel(pointer: Int) {
  if @rub?.pointer == pointer { @rub = none }
}
