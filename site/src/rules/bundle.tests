test "a copy in the center counts, and a plain rope doesn't" {
  ring: List<Piece> = [
    :cut(:a, :upright), :plain(:lime), :cut(:a, :mirrored), :cut(:a, :upside_down),
  ]
  expect Bundle { ring }.copy_count() == 3
  expect Bundle { ring, center: :plain(:lemon) }.copy_count() == 3
  expect Bundle { ring, center: :cut(:a, :upright) }.copy_count() == 4
}
