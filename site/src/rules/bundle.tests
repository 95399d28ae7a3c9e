test "a copy in the center counts, and a plain rope or another rod's piece doesn't" {
  ring: List<Piece> = [
    :cut(:a, :upright), :plain(:lime), :cut(:a, :mirrored), :cut(:b, :upright),
    :cut(:a, :upside_down),
  ]
  expect Bundle { ring }.count_of(:a) == 3
  expect Bundle { ring, center: :plain(:lemon) }.count_of(:a) == 3
  expect Bundle { ring, center: :cut(:a, :upright) }.count_of(:a) == 4
  expect Bundle { ring, center: :cut(:b, :upright) }.count_of(:b) == 2
}
