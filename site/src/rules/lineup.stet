// Which rod is which. Removing a rod moves the letters of those after it, so whatever has to stay
// with a rod, such as a piece in the Bundle tool, holds its tag in place of its letter. Tags aren't
// saved.
import ./batch { Step }
import ./drawing { Drawing }
import ./letter { Letter }
import ./recipe { Recipe }

pub type Tag { number: Int }

// Every letter has a tag, even one that has no rod just now.
pub type Lineup { numbers: List<Int>, next: Int }
  claim @numbers.size == Letter.all.size and @numbers.all(it => it < @next)
  claim are_distinct(@numbers)

spec fn are_distinct(numbers: [Int]) -> Bool {
  every later in 0..numbers.size {
    every earlier in 0..later { numbers[earlier] != numbers[later] }
  }
}

pub fn Lineup.new() -> Lineup {
  Lineup { numbers: List.filled_by(Letter.all.size, i => i), next: Letter.all.size }
}

pub fn Lineup.tag(self, named: Letter) -> Tag { Tag { number: @numbers[Int(named)] } }

// It's none if that rod has been removed.
pub fn Lineup.letter(self, wanted: Tag) -> Letter? { Letter.all[try @numbers.find(wanted.number)] }

pub fn Lineup.remove(edit self, removed: Letter) {
  // Its tag goes to no other rod, and the others' tags move with them.
  claim every named: Letter {
    now = @letter((old self).tag(named))
    if named == removed {
      now is none
    } else {
      now is some(moved)
        and Int(moved) == Int(named) - (if Int(named) > Int(removed) { 1 } else { 0 })
    }
  }

  _ = @numbers.remove(Int(removed))
  @numbers.push(@next)
  @next += 1
}

// Another tab doesn't say what it did, so this works it out from the recipes before and after. A
// rod is known by its looks. If one has changed, it's taken to be the same rod only if there's no
// sign that letters have moved.
pub fn Lineup.catch_up(edit self, before: Recipe, after: Recipe) {
  (was, now) = (looks_of(before), looks_of(after))
  var numbers = List.filled_by(Letter.all.size, i => @next + i), have_moved = now.size < was.size
  for i, seen in now {
    // A rod that's still under its own letter hasn't moved to another, however alike they look.
    source = List.filled_by(was.size, it => it).first_where(it => {
      could_be = if was.get(i) == seen { it == i } else { now.get(it) != seen }
      could_be and was[it] == seen and not numbers.has(@numbers[it])
    }) else continue

    numbers[i] = @numbers[source]
    if source != i { have_moved = true }
  }

  if not have_moved { return }
  @numbers = numbers
  @next += Letter.all.size
}

// A bundle is none here, since the letters in it may have moved.
data Looks { drawing: Drawing, steps: List<Step?> }

fn looks_of(made: Recipe) -> List<Looks> {
  List.filled_by(made.drawings.size, i => Looks {
    drawing: made.drawings[i],
    steps: made.moves
      .filter(move => Int(move.rod) == i)
      .map(move => if move.step is :bundle(_) { none } else { some(move.step) }),
  })
}
