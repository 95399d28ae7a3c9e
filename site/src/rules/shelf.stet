// The list of earlier candies: which belong on it, and in what order.
import json { Json }
import ./examples { Example }
import ./recipe { Recipe }
import ./thumbnail { Thumbnail }

pub const capacity = 20

pub data Candy { recipe: Recipe, thumbnail: Thumbnail }

pub Candy is Json { is_saved = true }

// `name` is what the candy is stored under.
pub data Entry { key name: Text, candy: Frozen<Candy> }

// The newest comes first.
pub type Shelf { pub readonly entries: List<Entry> }
  claim @entries.size <= 20
  // No recipe is listed twice.
  claim every later in 0..@entries.size {
    every earlier in 0..later {
      @entries[earlier].candy.recipe != @entries[later].candy.recipe
    }
  }

pub fn Shelf.new() -> Shelf {
  claim result.entries.is_empty()

  Shelf { entries: [] }
}

pub fn Shelf.put(edit self, entry: Entry) {
  // It goes on top, and the others follow as they were, as far as there's room.
  spec others = (old @entries).filter(other => other.candy.recipe != entry.candy.recipe)
  claim @entries == [entry] + others[..min(others.size, 19)]

  // No candy is lost, except the oldest of twenty when a new one needs its place.
  claim every i, kept in old @entries {
    @has(kept.candy.recipe) or (i == 19 and not (old self).has(entry.candy.recipe))
  }

  @entries.retain(other => other.candy.recipe != entry.candy.recipe)
  @entries.truncate(capacity - 1)
  @entries.insert(0, entry)
}

spec fn Shelf.has(self, wanted: Recipe) -> Bool {
  @entries.any(entry => entry.candy.recipe == wanted)
}

// Whether it has any work of the user's own in it.
pub fn is_worth_keeping(made: Recipe) -> Bool {
  is_blank = made.rope_count() == 0 and made.moves.is_empty()
  not is_blank and not Example.all.any(example => example.recipe() == made)
}
