// Working the rod: taking a step, or rolling it by rubbing the bench.
import ./changes
import ./kitchen
import ./notebook
import ./refusals
import ./rules/batch { Move, Step }
import ./rules/letter { Letter }
import ./rules/lineup { Tag }
import ./rules/refusal { Refusal }
import ./rules/rod { Rod }
import ./words

// Rubbing from one end of the bench to the other makes the rod this many times as long.
const stretch_a_pass = 2.0

// A rub of no more than this share of the bench is just a click with a shaky hand. Any longer one
// adds at least a millimeter to even the shortest rod.
const least_rub = 0.08

// It stays with the rod that it was begun on. `passes` is how far the pointer has gone, in lengths
// of the bench.
data Rub { pointer: Int, rod: Tag, position: F64, passes: F64 = 0.0 }

fn Rub.factor(self) -> F64 { stretch_a_pass.pow(@passes) }

var rub: Rub? = none

// How long the chosen rod is, counting a roll of it that isn't finished.
pub live length = if @rub is some(held) and held.rod == kitchen.chosen_tag {
  stretched(kitchen.rod, held.factor())
} else {
  kitchen.rod.length
}

// A rod's length if it were rolled this many times as long, or as far as it goes.
fn stretched(now: Rod, factor: F64) -> Int {
  (F64(now.length) * factor).round().to_int_clamped(now.length, max(now.length, now.longest()))
}

// The step that rolls it that far. Fails with the reason if it won't stretch at all.
fn roll_step(named: Letter, factor: F64) -> Step {
  now = kitchen.current.rod(named)
  if now.is_used_up() { fail Refusal.used_up(named) }
  wanted = stretched(now, factor)
  if wanted == now.length { fail Refusal.too_thin }
  :roll(wanted)
}

pub fn work(step: Step) { changes.take_step(Move { rod: kitchen.chosen, step }) }

pub fn roll(named: Letter, factor: F64) {
  refusals.attempt(() => changes.take_step(Move { rod: named, step: roll_step(named, factor) }))
}

// What `work` would do: what it would leave, or why it would refuse.
pub fn forecast(step: Step) -> Text {
  outcome = kitchen.try_move(Move { rod: kitchen.chosen, step }) catch refusal {
    return refusal.message()
  }

  words.outcome(kitchen.current, outcome.batch, kitchen.chosen)
}

// The same for rolling the chosen rod. If that won't stretch at all, this just says how it is now.
pub fn forecast_roll(factor: F64) -> Text {
  forecast(roll_step(kitchen.chosen, factor)) catch refusal {
    if refusal is :used_up(_) { "Used up" } else { words.size(kitchen.rod) }
  }
}

// `position` goes from 0 at the left of the bench to 1 at its right.
pub fn press(pointer: Int, position: F64) {
  if @rub is some(held) and held.pointer != pointer { return }
  @rub = Rub { pointer, rod: kitchen.chosen_tag, position }
}

pub fn move(pointer: Int, position: F64) {
  if @rub is some(held) and held.pointer == pointer {
    @rub = Rub { ..held, position, passes: held.passes + (position - held.position).abs() }
  }
}

pub fn release(pointer: Int) {
  held = copy @rub else return
  if held.pointer != pointer { return }
  @rub = none
  refusals.attempt(() => {
    named = notebook.lineup.find(held.rod)
    if held.passes > least_rub { roll(named, held.factor()) }
  })
}

pub fn cancel(pointer: Int) {
  if @rub?.pointer == pointer { @rub = none }
}
