// All the sugar in the kitchen: the rod, the slices on the tray, and the account of what went in.
import ../shapes/mold { Mold }
import ./bundle { Bundle }
import ./face { Face, Jacket }
import ./flavor { Flavor }
import ./rod { Length, Refusal, Rod }
import ./rulebook { Gauge }
import ./sugar { Sugar }

pub const tray_capacity = 120

pub type SliceCount = Int where 1 <= it <= tray_capacity

pub type Step =
  | roll(Length)
  | pinch(Mold)
  | bundle(Bundle)
  | wrap(Jacket)
  | pack(Flavor)
  | slice(SliceCount)

// Slices that were cut in one go. `sugar` is what they have between them.
pub data Cutting { count: SliceCount, face: Face, width: F64, sugar: Sugar }

pub type Batch {
  pub readonly rod: Rod,
  pub readonly tray: List<Cutting>,
  pub readonly put_in: Sugar,
}
  // Every milligram of each flavor that was put in is either in the rod or on the tray.
  claim every flavor: Flavor {
    @put_in.amount(flavor) == @rod.sugar.amount(flavor) + @tray.sum(cut => cut.sugar.amount(flavor))
  }
  claim @tray.sum(cut => Int(cut.count)) <= tray_capacity

pub fn Batch.new(drawn: Sugar) -> Batch {
  claim result.put_in == drawn
  claim result.gauge()
    == Gauge { weight: drawn.weight(), length: 120, layers: [], shape: :pinched(:round), sweets: 0 }

  Batch { rod: Rod(drawn), tray: [], put_in: drawn }
}

pub fn Batch.slice_count(self) -> Int { @tray.sum(cut => Int(cut.count)) }

pub fn Batch.most_slices(self) -> Int { min(@rod.most_slices(), tray_capacity - @slice_count()) }

pub spec fn Batch.gauge(self) -> Gauge {
  Gauge {
    weight: @rod.sugar.weight(),
    length: @rod.length,
    layers: @rod.face.layers,
    shape: @rod.face.shape,
    sweets: @tray.sum(cut => Int(cut.count)),
  }
}

pub fn Batch.apply(edit self, step: Step) {
  claim if fails { identical(self, old self) }

  // A step is taken just when the rulebook allows it, and then does just what that says.
  spec was = (old self).gauge()
  claim succeeds == was.allows(step)
  claim if succeeds { @gauge() == was.after(step) }
  claim if succeeds {
    every flavor: Flavor {
      @put_in.amount(flavor) == old @put_in.amount(flavor) + was.needs(step, flavor)
    }
  }

  // No step strips or rearranges what's already in the face, or touches a sweet that has been cut.
  claim @rod.face.layers.starts_with(old @rod.face.layers)
  claim @tray.size >= old @tray.size and identical(@tray[..old @tray.size], old @tray[..])

  // Only slicing adds to the tray, and its sweets have the rod's face.
  claim if succeeds and step is :slice(count) {
    @tray.size == old @tray.size + 1
      and @tray[old @tray.size].count == count
      and @tray[old @tray.size].face == old @rod.face
  } else {
    @tray.size == old @tray.size
  }

  // Those sweets have their share of each of the rod's flavors, to less than a milligram.
  claim if succeeds and step is :slice(count) {
    every flavor: Flavor {
      in_sweets = @tray[old @tray.size].sugar.amount(flavor)
      (in_sweets * was.length - old @rod.sugar.amount(flavor) * 8 * count).abs() < was.length
    }
  }

  // The account can't be balanced by cheating: it never falls, and only rises for a flavor that the
  // step asks for.
  claim every flavor: Flavor {
    gain = @put_in.amount(flavor) - old @put_in.amount(flavor)
    gain == 0 or (gain > 0 and asks_for(step, flavor))
  }

  // Whatever the step is, a rod with less sugar in each millimeter is a longer one.
  claim if @rod.sugar.weight() * old @rod.length < was.weight * @rod.length {
    @rod.length > old @rod.length
  }

  match step {
    :roll(length) => @rod.roll(length)
    :pinch(form) => @rod.pinch(form)
    :bundle(placed) => @put_in.add_all(@rod.bundle(placed))
    :wrap(jacket) => @put_in.add_all(@rod.wrap(jacket))
    :pack(filler) => @put_in.add_all(@rod.pack(filler))
    :slice(count) => {
      if @slice_count() + count > tray_capacity { fail Refusal.tray_full }
      width = @rod.width()
      taken = @rod.slice(count)
      @tray.push(Cutting { count, face: @rod.face, width, sugar: taken })
    }
  }
}

spec fn asks_for(step: Step, flavor: Flavor) -> Bool {
  match step {
    :bundle(placed) => placed.pieces().count(piece => piece == :plain(flavor)) > 0
    :wrap(jacket) => flavor == jacket.flavor or flavor == jacket.stripe
    :pack(filler) => flavor == filler
    :roll(_) | :pinch(_) | :slice(_) => false
  }
}
