// Recipes as they were saved when each had just one rod. They open as rod A.
import json { Json }
import ../shapes/mold { Mold }
import ./batch { Move, SliceCount, Step }
import ./bundle { Bundle, Piece, Pose, max_ring, min_ring }
import ./drawing { Drawing }
import ./face { Jacket }
import ./flavor { Flavor }
import ./recipe { max_steps }
import ./rod { Length }

pub data RecipeV1 { drawing: Drawing = Drawing {}, steps: List<StepV1> = [] }
  where steps.size <= max_steps

pub RecipeV1 is Json

pub type StepV1 =
  | roll(Length)
  | pinch(Mold)
  | bundle(BundleV1)
  | wrap(Jacket)
  | pack(Flavor)
  | slice(SliceCount)

pub data BundleV1 { ring: List<PieceV1>, center: PieceV1? = none }
  where min_ring <= ring.size <= max_ring

pub type PieceV1 = cut(Pose) | plain(Flavor)

pub fn move_of(saved: StepV1) -> Move {
  step: Step = match saved {
    :roll(length) => :roll(length)
    :pinch(form) => :pinch(form)
    :bundle(placed) =>
      :bundle(Bundle { ring: placed.ring.map(piece_of), center: placed.center.map(piece_of) })
    :wrap(jacket) => :wrap(jacket)
    :pack(filler) => :pack(filler)
    :slice(count) => :slice(count)
  }

  Move { rod: :a, step }
}

fn piece_of(saved: PieceV1) -> Piece {
  match saved {
    :cut(pose) => :cut(:a, pose)
    :plain(flavor) => :plain(flavor)
  }
}
