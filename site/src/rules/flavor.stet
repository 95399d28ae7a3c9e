// The colors that sugar comes in.
pub table Flavor | label: Str  | red: u8 | green: u8 | blue: u8 {
  vanilla        | "Vanilla"   | 255     | 248       | 234
  bubblegum      | "Bubblegum" | 255     | 150       | 186
  cherry         | "Cherry"    | 226     | 36        | 66
  orange         | "Orange"    | 255     | 138       | 36
  lemon          | "Lemon"     | 255     | 212       | 56
  lime           | "Lime"      | 156     | 212       | 72
  mint           | "Mint"      | 22      | 150       | 104
  blueberry      | "Blueberry" | 84      | 182       | 240
  grape          | "Grape"     | 118     | 70        | 190
  licorice       | "Licorice"  | 48      | 32        | 44
}
