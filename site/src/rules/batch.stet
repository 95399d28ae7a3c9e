// All the sugar in the kitchen: the rods, the slices on the tray, the offcuts, and the account of
// what went in.
import ../shapes/mold { Mold }
import ./bundle { Bundle }
import ./face { Face, Jacket, Layer }
import ./flavor { Flavor }
import ./letter { Letter }
import ./refusal { Refusal }
import ./rod { Length, Rod }
import ./rulebook { Gauge }
import ./squeeze { check_usable, squeeze }
import ./sugar { Sugar }

pub const tray_capacity = 120

pub type SliceCount = Int where 1 <= it <= tray_capacity

pub type Step =
  | roll(Length)
  | pinch(Mold)
  | bundle(Bundle)
  | wrap(Jacket)
  | pack(Flavor)
  | slice(SliceCount)

// A step, and the rod that it's taken on.
pub data Move { rod: Letter, step: Step }

// Whether it works that rod, or bundles a piece of it.
pub fn Move.uses(self, named: Letter) -> Bool {
  @rod == named or (@step is :bundle(placed) and placed.count_of(named) > 0)
}

// Slices that were cut in one go. `sugar` is what they have between them.
pub data Cutting { count: SliceCount, face: Face, width: F64, sugar: Sugar }

pub type Batch {
  pub readonly rods: List<Rod>,
  // What has been added to the rods' faces, oldest first.
  pub readonly layers: List<(Letter, Layer)>,
  pub readonly tray: List<Cutting>,
  pub readonly offcuts: Sugar,
  pub readonly put_in: Sugar,
}
  // Every milligram of each flavor that was put in is in a rod, on the tray or in the offcuts.
  claim every flavor: Flavor {
    @put_in.amount(flavor)
      == @rods.sum(it => it.sugar.amount(flavor))
        + @tray.sum(cut => cut.sugar.amount(flavor))
        + @offcuts.amount(flavor)
  }
  claim @tray.sum(cut => Int(cut.count)) <= tray_capacity
  claim @rods.size <= Letter.all.size

// `drawn` has the sugar of each rod.
pub fn Batch.new(drawn: [Sugar]) -> Batch {
  require drawn.size <= Letter.all.size
  claim result.rods.map(it => it.sugar) == drawn
  claim every flavor: Flavor {
    result.put_in.amount(flavor) == drawn.sum(it => it.amount(flavor))
  }

  claim result.gauge() == rulebook.fresh(drawn.map(it => it.weight()))

  Batch {
    rods: drawn.map(it => Rod(it)),
    layers: [],
    tray: [],
    offcuts: Sugar(),
    put_in: sugar.sum_of(drawn),
  }
}

pub fn Batch.rod(self, named: Letter) -> read Rod { @rods[Int(named)] }

pub fn Batch.face(self, named: Letter) -> Face {
  // It has all of this rod's layers, and nothing that has happened since the last of them.
  claim result.rod == named and @layers.starts_with(result.layers)
  claim every i in result.layers.size..@layers.size { @layers[i].0 != named }
  claim if result.layers.last() is some((owner, _)) { owner == named }

  end = (@layers.find_last_where(it => it.0 == named) else -1) + 1
  Face { rod: named, layers: @layers[..end], shape: @rod(named).shape }
}

// The face that a bundle would have, whatever its size.
pub fn Batch.face_of_bundle(self, chosen: Letter, placed: Bundle) -> Face {
  shape = @rod(chosen).shape
  Face {
    rod: chosen,
    layers: (copy @layers) + [(chosen, :bundled(shape.tip(), placed))],
    shape: shape.bundled(placed),
  }
}

pub fn Batch.slice_count(self) -> Int { @tray.sum(cut => Int(cut.count)) }

pub fn Batch.most_slices(self, chosen: Letter) -> Int {
  min(@rod(chosen).most_slices(), tray_capacity - @slice_count())
}

pub spec fn Batch.gauge(self) -> Gauge {
  Gauge {
    rods: @rods.map(it => it.gauge()),
    layers: @layers,
    sweets: @tray.sum(cut => Int(cut.count)),
  }
}

pub fn Batch.apply(edit self, chosen: Letter, step: Step) {
  claim if fails { identical(self, old self) }

  // A step is taken just when the rulebook allows it, and then does just what that says.
  spec was = (old self).gauge()
  claim succeeds == was.allows(chosen, step)
  claim if succeeds { @gauge() == was.after(chosen, step) }
  claim if succeeds {
    every flavor: Flavor {
      @put_in.amount(flavor) == old @put_in.amount(flavor) + was.needs(chosen, step, flavor)
    }
  }

  // No step strips or rearranges what's already in a face, or touches a sweet that has been cut.
  claim @layers.starts_with(old @layers)
  claim @tray.size >= old @tray.size and identical(@tray[..old @tray.size], old @tray[..])

  // Another rod keeps its face and gains no sugar, and isn't touched unless a bundle has a piece of
  // it. Only a bundle makes offcuts.
  claim @rods.size == old @rods.size and every i, now in @rods {
    (named, earlier) = (Letter.all[i], (old @rods)[i])
    if named != chosen {
      now.shape == earlier.shape
        and (now == earlier or (step is :bundle(placed) and placed.count_of(named) > 0))
        and every flavor: Flavor { now.sugar.amount(flavor) <= earlier.sugar.amount(flavor) }
    }
  }

  claim every i in old @layers.size..@layers.size { @layers[i].0 == chosen }
  claim step is :bundle(_) or @offcuts == old @offcuts

  // Only slicing adds to the tray, and its sweets have the rod's face.
  claim if succeeds and step is :slice(count) {
    @tray.size == old @tray.size + 1
      and @tray[old @tray.size].count == count
      and @tray[old @tray.size].face == (old self).face(chosen)
  } else {
    @tray.size == old @tray.size
  }

  // Those sweets have their share of each of the rod's flavors, to less than a milligram.
  claim if succeeds and step is :slice(count) {
    whole = (old @rods)[Int(chosen)]
    every flavor: Flavor {
      in_sweets = @tray[old @tray.size].sugar.amount(flavor)
      (in_sweets * whole.length - whole.sugar.amount(flavor) * 8 * count).abs() < whole.length
    }
  }

  // The account can't be balanced by cheating: it never falls, and only rises for a flavor that the
  // step asks for.
  claim every flavor: Flavor {
    gain = @put_in.amount(flavor) - old @put_in.amount(flavor)
    gain == 0 or (gain > 0 and asks_for(step, flavor))
  }

  // Whatever the step is, a rod with less sugar in each millimeter is a longer one.
  claim @rods.size == old @rods.size and every i, now in @rods {
    earlier = (old @rods)[i]
    if now.sugar.weight() * earlier.length < earlier.sugar.weight() * now.length {
      now.length > earlier.length
    }
  }

  check_usable(@rods, chosen)
  at = Int(chosen)
  shape = copy @rods[at].shape
  match step {
    :roll(length) => @rods[at].roll(length)
    :pinch(form) => @rods[at].pinch(form)
    :bundle(placed) => {
      squeezed = squeeze(@rods, chosen, placed)
      @rods = squeezed.rods
      @put_in.add_all(squeezed.fresh)
      @offcuts.add_all(squeezed.offcuts)
      @layers.push((chosen, :bundled(shape.tip(), placed)))
    }
    :wrap(jacket) => {
      @put_in.add_all(@rods[at].wrap(jacket))
      @layers.push((chosen, :wrapped(jacket)))
    }
    :pack(filler) => {
      @put_in.add_all(@rods[at].pack(filler))
      @layers.push((chosen, :packed(shape, filler)))
    }
    :slice(count) => {
      if @slice_count() + count > tray_capacity { fail Refusal.tray_full }
      (cut, width) = (@face(chosen), @rods[at].width())
      taken = @rods[at].slice(count)
      @tray.push(Cutting { count, face: cut, width, sugar: taken })
    }
  }
}

spec fn asks_for(step: Step, flavor: Flavor) -> Bool {
  match step {
    :bundle(placed) => placed.pieces().count(piece => piece == :plain(flavor)) > 0
    :wrap(jacket) => flavor == jacket.flavor or flavor == jacket.stripe
    :pack(filler) => flavor == filler
    :roll(_) | :pinch(_) | :slice(_) => false
  }
}
