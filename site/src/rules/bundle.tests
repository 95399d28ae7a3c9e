test "a copy in the center counts, and a plain rope doesn't" {
  ring: List<Piece> = [:cut(:upright), :plain(:lime), :cut(:mirrored), :cut(:upside_down)]
  expect Bundle { ring }.copy_count() == 3
  expect Bundle { ring, center: :plain(:lemon) }.copy_count() == 3
  expect Bundle { ring, center: :cut(:upright) }.copy_count() == 4
}
