// Which rod is which. Removing a rod moves the letters of those after it, so whatever has to stay
// with a rod, such as a piece in the Bundle tool, holds its tag in place of its letter. Tags aren't
// saved.
import ./letter { Letter }

pub type Tag { number: Int }

// Every letter has a tag, even one that has no rod just now.
pub type Lineup { numbers: List<Int>, next: Int }

pub fn Lineup.new() -> Lineup {
  Lineup { numbers: List.filled_by(Letter.all.size, i => i), next: Letter.all.size }
}

pub fn Lineup.tag(self, named: Letter) -> Tag { Tag { number: @numbers[Int(named)] } }

// It's none if that rod has been removed.
pub fn Lineup.letter(self, wanted: Tag) -> Letter? { Letter.all[try @numbers.find(wanted.number)] }

pub fn Lineup.remove(edit self, removed: Letter) {
  _ = @numbers.remove(Int(removed))
  @numbers.push(@next)
  @next += 1
}
