// Keeps the recipe and the lineup of its rods. It saves the recipe in the browser, remembers each
// change for Undo, and follows other tabs.
import storage
import extra/undo
import ./refusals
import ./rules/examples { Example }
import ./rules/letter { Letter }
import ./rules/lineup { Lineup }
import ./rules/refusal { Refusal }
import ./rules/tagged_recipe { TaggedRecipe }

var history = undo.History<TaggedRecipe>.new(max_steps: 100)

live saved =
  storage.slot("recipe", Example.strawberry.recipe(), on.outside_change: follow_other_tab())

pub live recipe = @saved.value
pub var lineup = Lineup(@recipe.drawings.size)

pub live is_save_damaged = @saved.is_unreadable
pub live can_undo = @history.can_undo()
pub live can_redo = @history.can_redo()

pub fn choose(named: Letter) { @lineup.choose(named) }

// Undo would erase what another tab has done, so its changes clear the history.
fn follow_other_tab() {
  @history.clear()
  @lineup.follow_other_tab(@recipe.drawings.size)
}

// What the tools say beforehand has to be about the recipe that they'll act on.
task catch_up_when_shown {
  loop {
    await Window.wait_for(["visibilitychange"])
    @saved.read_again()
  }
}

// A tab that was frozen may have missed another's save, so this catches up first.
fn latest() -> TaggedRecipe {
  @saved.read_again()
  TaggedRecipe(@recipe, @lineup)
}

fn write(changed: TaggedRecipe) {
  @saved.set(changed.recipe)
  @lineup = changed.lineup
}

// A change that's aimed at the rods that are shown is refused if another tab turns out to have put
// others in their place. One that's aimed at the whole recipe goes ahead.
pub type Aim = rods_shown | whole_recipe

// Makes one step for Undo, unless the recipe stays as it was. If the change is refused, the user is
// told why. Catching up may alter the recipe, so whatever depends on that has to be worked out
// inside `make_change`.
pub fn change(aim: Aim, make_change: fn(edit TaggedRecipe) fails Refusal) {
  refusals.attempt(() => {
    shown = copy @lineup.generation
    before = latest()
    if aim == :rods_shown and before.lineup.generation != shown { fail Refusal.rods_changed }
    var changed = copy before
    make_change(edit changed)
    if changed.recipe == before.recipe { return }
    @history.record(before)
    write(changed)
  })
}

pub fn undo_change() {
  var previous = latest()
  if @history.undo(edit previous) { restore(previous) }
}

pub fn redo_change() {
  var later = latest()
  if @history.redo(edit later) { restore(later) }
}

fn restore(other: TaggedRecipe) {
  var now = TaggedRecipe(@recipe, @lineup)
  now.restore(other)
  write(now)
}
