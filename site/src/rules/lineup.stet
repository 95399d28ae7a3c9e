// Which rod is which, and which is chosen. Removing a rod moves the letters of those after it, so
// whatever has to stay with a rod, such as a piece in the Bundle tool, holds its tag in place of
// its letter. Tags aren't saved.
import ./letter { Letter }
import ./refusal { Refusal }

pub type Tag { number: Int }

// A generation begins whenever all the rods give way to others. Its number is its first rod's tag.
// `cause` is why the last one gave way to it.
pub data Generation { number: Int, cause: Cause }
pub type Cause = other_candy | other_tab

pub type Lineup {
  // The tags of the recipe's rods, in the order of their letters.
  numbers: List<Int>,

  // No number from this one on has been given to a rod yet.
  next: Int,

  // Those below this one were given before another tab's change.
  known_from: Int = 0,

  // The rod that the user last picked. If it's gone, another is chosen until it comes back.
  picked: Int,
  pub readonly chosen: Letter,
  pub readonly generation: Generation,
}
  claim 1 <= @numbers.size <= Letter.all.size and @numbers.all(it => it < @next)
  claim are_distinct(@numbers)
  claim Int(@chosen) < @numbers.size and @picked < @next and @generation.number < @next
  claim if @numbers.has(@picked) { @numbers[Int(@chosen)] == @picked }

spec fn are_distinct(numbers: [Int]) -> Bool {
  every later in 0..numbers.size {
    every earlier in 0..later { numbers[earlier] != numbers[later] }
  }
}

// A rod that's new has a tag that no rod has ever had, not even one that's gone.
spec fn reuses_no_tag(before: Lineup, after: Lineup) -> Bool {
  after.next >= before.next
    and every number in after.numbers { before.numbers.has(number) or number >= before.next }
}

// Unless the picked rod is there, the choice stays with its rod, or else its letter, or else is the
// last.
spec fn keeps_the_choice(before: Lineup, after: Lineup) -> Bool {
  was = before.numbers[Int(before.chosen)]
  if after.numbers.has(after.picked) {
    after.numbers[Int(after.chosen)] == after.picked
  } else if after.numbers.has(was) {
    after.numbers[Int(after.chosen)] == was
  } else {
    Int(after.chosen) == min(Int(before.chosen), after.numbers.size - 1)
  }
}

// None of the rods is one that there has been before, and the choice stays with its letter.
spec fn begins_a_generation(before: Lineup, after: Lineup, rods: Int, cause: Cause) -> Bool {
  after.numbers.size == rods
    and after.numbers.all(it => it >= before.next)
    and reuses_no_tag(before, after)
    and Int(after.chosen) == min(Int(before.chosen), rods - 1)
    and after.generation.number > before.generation.number
    and after.generation.cause == cause
}

pub fn Lineup.new(rods: Int) -> Lineup {
  require 1 <= rods <= Letter.all.size

  Lineup {
    numbers: List.filled_by(rods, i => i),
    next: rods,
    picked: 0,
    chosen: :a,
    generation: Generation { number: 0, cause: :other_candy },
  }
}

pub fn Lineup.size(self) -> Int { @numbers.size }

pub fn Lineup.tag(self, named: Letter) -> Tag { Tag { number: @numbers[Int(named)] } }

// It's none if that rod is gone.
pub fn Lineup.letter(self, wanted: Tag) -> Letter? {
  claim every named: Letter {
    (result == named) == (@numbers.get(Int(named)) == wanted.number)
  }

  Letter.all[try @numbers.find(wanted.number)]
}

// The same, but it fails with the reason.
pub fn Lineup.find(self, meant: Tag) -> Letter {
  claim if fails { @letter(meant) is none } else { @letter(meant) == result }

  if @letter(meant) is some(named) { return named }
  fail if meant.number < @known_from { Refusal.rods_changed } else { Refusal.gone(:gesture) }
}

pub fn Lineup.choose(edit self, named: Letter) {
  require Int(named) < @numbers.size
  claim identical(self, Lineup { ..old self, picked: @numbers[Int(named)], chosen: named })

  self = Lineup { ..self, picked: @numbers[Int(named)], chosen: named }
}

pub fn Lineup.add(edit self) {
  require @numbers.size < Letter.all.size
  claim @numbers.size == (old @numbers).size + 1 and @numbers.starts_with(old @numbers)
  claim reuses_no_tag(old self, self) and @chosen == old @chosen
  claim @generation == old @generation

  @change_to(@numbers + [@next], @next + 1)
}

// The rod counts as picked, so that Undo chooses it again.
pub fn Lineup.remove_chosen(edit self) {
  require @numbers.size > 1

  // Its tag goes to no other rod, and the others' tags move with them.
  spec removed = old @chosen
  claim every named: Letter {
    if Int(named) < (old @numbers).size {
      now = @letter((old self).tag(named))
      if named == removed {
        now is none
      } else {
        now is some(moved)
          and Int(moved) == Int(named) - (if Int(named) > Int(removed) { 1 } else { 0 })
      }
    }
  }

  claim @numbers.size == (old @numbers).size - 1 and reuses_no_tag(old self, self)
  claim Int(@chosen) == min(Int(removed), @numbers.size - 1)
  claim @picked == (old @numbers)[Int(removed)] and @generation == old @generation

  var others = copy @numbers
  @picked = others.remove(Int(@chosen))
  @change_to(others, @next)
}

// Every rod gives way to those of another candy.
pub fn Lineup.replace(edit self, rods: Int) {
  require 1 <= rods <= Letter.all.size
  claim begins_a_generation(old self, self, rods, :other_candy)

  @begin_generation(rods, :other_candy)
}

// Another tab doesn't say what it did, so none of the rods that it leaves is taken for one of
// these, unless there's a lone rod both before and after.
pub fn Lineup.follow_other_tab(edit self, rods: Int) {
  require 1 <= rods <= Letter.all.size
  claim if rods == 1 and (old @numbers).size == 1 {
    identical(self, old self)
  } else {
    begins_a_generation(old self, self, rods, :other_tab)
  }

  if rods == 1 and @numbers.size == 1 { return }
  @known_from = @next
  @begin_generation(rods, :other_tab)
}

// For Undo and Redo. The tags that have been given since stay given.
pub fn Lineup.restore(edit self, other: Lineup) {
  claim @numbers == other.numbers and @next >= old @next
  claim @picked == old @picked and keeps_the_choice(old self, self)

  // Another tab's change can't be undone, so it's only ever another candy that's gone back to.
  claim @generation
    == if other.generation.number == old @generation.number {
      old @generation
    } else {
      Generation { number: other.generation.number, cause: :other_candy }
    }

  @change_to(other.numbers, max(@next, other.next))
  if other.generation.number != @generation.number {
    @generation = Generation { ..other.generation, cause: :other_candy }
  }
}

fn Lineup.begin_generation(edit self, rods: Int, cause: Cause) {
  proved require 1 <= rods <= Letter.all.size

  first = copy @next
  @change_to(List.filled_by(rods, i => first + i), first + rods)
  @generation = Generation { number: first, cause }
}

fn Lineup.change_to(edit self, numbers: [Int], next: Int) {
  proved require 1 <= numbers.size <= Letter.all.size and are_distinct(numbers)
  proved require next >= @next and numbers.all(it => it < next)

  was = Int(@chosen)
  position = numbers.find(@picked) else numbers.find(@numbers[was]) else min(was, numbers.size - 1)
  self = Lineup { ..self, numbers, next, chosen: Letter.all[position] }
}
