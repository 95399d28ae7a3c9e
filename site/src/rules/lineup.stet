// Which rod is which. Removing a rod moves the letters of those after it, so whatever has to stay
// with a rod, such as a piece in the Bundle tool, holds its tag in place of its letter. Tags aren't
// saved.
import ./letter { Letter }
import ./rod { Refusal }

pub type Tag { number: Int }

// The tags of a recipe's rods, in the order of their letters. No number from `next` on has been
// given to a rod yet, and those below `known_from` were given before another tab's change.
pub type Lineup { numbers: List<Int>, next: Int, known_from: Int = 0 }
  claim 1 <= @numbers.size <= Letter.all.size and @numbers.all(it => it < @next)
  claim are_distinct(@numbers)

spec fn are_distinct(numbers: [Int]) -> Bool {
  every later in 0..numbers.size {
    every earlier in 0..later { numbers[earlier] != numbers[later] }
  }
}

pub fn Lineup.new(rods: Int) -> Lineup {
  require 1 <= rods <= Letter.all.size

  Lineup { numbers: List.filled_by(rods, i => i), next: rods }
}

pub fn Lineup.size(self) -> Int { @numbers.size }

pub fn Lineup.tag(self, named: Letter) -> Tag { Tag { number: @numbers[Int(named)] } }

// It's none if that rod is gone.
pub fn Lineup.letter(self, wanted: Tag) -> Letter? { Letter.all[try @numbers.find(wanted.number)] }

// The same, but it fails with the reason.
pub fn Lineup.find(self, meant: Tag) -> Letter {
  if @letter(meant) is some(named) { return named }
  fail if meant.number < @known_from { Refusal.rods_changed } else { Refusal.removed }
}

// Undo and Redo keep some rod, unless they go to another candy.
pub fn Lineup.shares_a_rod_with(self, other: Lineup) -> Bool {
  @numbers.any(it => other.numbers.has(it))
}

pub fn Lineup.add(edit self) {
  require @numbers.size < Letter.all.size
  claim @numbers.size == (old @numbers).size + 1 and @numbers.starts_with(old @numbers)
  claim reuses_no_tag(old self, self)

  @numbers.push(@next)
  @next += 1
}

pub fn Lineup.remove(edit self, removed: Letter) {
  require @numbers.size > 1 and Int(removed) < @numbers.size

  // Its tag goes to no other rod, and the others' tags move with them.
  claim every named: Letter {
    if Int(named) < (old @numbers).size {
      now = @letter((old self).tag(named))
      if named == removed {
        now is none
      } else {
        now is some(moved)
          and Int(moved) == Int(named) - (if Int(named) > Int(removed) { 1 } else { 0 })
      }
    }
  }

  claim @numbers.size == (old @numbers).size - 1 and reuses_no_tag(old self, self)

  _ = @numbers.remove(Int(removed))
}

// Every rod gives way to those of another candy.
pub fn Lineup.replace(edit self, rods: Int) {
  require 1 <= rods <= Letter.all.size
  claim @numbers.size == rods and not @shares_a_rod_with(old self)
  claim reuses_no_tag(old self, self)

  @numbers = List.filled_by(rods, i => @next + i)
  @next += rods
}

// Another tab doesn't say what it did, so none of the rods that it leaves is taken for one of
// these.
pub fn Lineup.lose_track(edit self, rods: Int) {
  require 1 <= rods <= Letter.all.size
  claim @numbers.size == rods and not @shares_a_rod_with(old self)
  claim reuses_no_tag(old self, self)

  @known_from = @next
  @replace(rods)
}

// For Undo and Redo. The tags that have been given since stay given.
pub fn Lineup.restore(edit self, other: Lineup) {
  claim @numbers == other.numbers and @next >= old @next

  self = Lineup { ..self, numbers: other.numbers, next: max(@next, other.next) }
}

// A rod that's new has a tag that no rod has ever had, not even one that's gone.
spec fn reuses_no_tag(before: Lineup, after: Lineup) -> Bool {
  after.next >= before.next
    and every number in after.numbers { before.numbers.has(number) or number >= before.next }
}
