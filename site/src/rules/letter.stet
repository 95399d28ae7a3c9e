// What the rods of a recipe are called. A list with an item for each rod is in this order.
pub table Letter | label: Str {
  a              | "A"
  b              | "B"
  c              | "C"
  d              | "D"
  e              | "E"
  f              | "F"
}
