// Reads a PNG of the kind that a canvas writes, so that a test can look at a saved picture. It
// follows RFC 1951 and the PNG specification, and panics at anything that it doesn't expect.
import test_tabs { TestColor }

pub type Image { pub readonly width: Int, pub readonly height: Int, pixels: List<u8> }

pub fn Image.color_at(self, x: Int, y: Int) -> TestColor {
  at = 4 * (y * @width + x)
  TestColor { r: @pixels[at], g: @pixels[at + 1], b: @pixels[at + 2], a: @pixels[at + 3] }
}

pub fn read_png(file: [u8]) -> Image {
  if file[24] != 8 or file[25] != 6 or file[28] != 0 { panic("it isn't plain 8-bit RGBA") }
  var packed = List<u8>(), at = 8
  while at < file.size {
    size = number_at(file, at)
    if file[at + 4..].starts_with("IDAT") { packed.extend(file[at + 8..at + 8 + size]) }
    at += size + 12
  }

  (width, height) = (number_at(file, 16), number_at(file, 20))
  Image { width, height, pixels: unfilter(inflate(packed[2..]), 4 * width, height) }
}

fn number_at(file: [u8], at: Int) -> Int { file.be32(at) else panic("it's cut short") }

// Each row begins with a byte that says how its others were predicted from their neighbors.
fn unfilter(rows: [u8], stride: Int, height: Int) -> List<u8> {
  var pixels = List<u8>()
  for y in 0..height {
    for x in 0..stride {
      at = y * stride + x
      left = if x >= 4 { Int(pixels[at - 4]) } else { 0 }
      above = if y > 0 { Int(pixels[at - stride]) } else { 0 }
      corner = if x >= 4 and y > 0 { Int(pixels[at - stride - 4]) } else { 0 }
      predicted = match rows[y * (stride + 1)] {
        0 => 0
        1 => left
        2 => above
        3 => (left + above) / 2
        else => paeth(left, above, corner)
      }

      pixels.push(u8.wrap(predicted + rows[at + y + 1]))
    }
  }

  pixels
}

fn paeth(left: Int, above: Int, corner: Int) -> Int {
  (to_left, to_above) = ((above - corner).abs(), (left - corner).abs())
  to_corner = (left + above - 2 * corner).abs()
  if to_left <= min(to_above, to_corner) {
    left
  } else if to_above <= to_corner {
    above
  } else {
    corner
  }
}

type Bits { bytes: [u8], at: Int = 0 }

fn Bits.next(edit self, count: Int) -> Int {
  var number = 0
  for i in 0..count {
    number |= ((Int(@bytes[@at / 8]) >> (@at % 8)) & 1) << i
    @at += 1
  }

  number
}

// A Huffman code: its symbols from the shortest to the longest, and how many have each length.
type Code { symbols: List<Int>, counts: List<Int> }

fn Code.new(lengths: [Int]) -> Code {
  used = List.filled_by(lengths.size, symbol => symbol).filter(symbol => lengths[symbol] > 0)
  Code {
    symbols: used.sorted_by(symbol => lengths[symbol]),
    counts: List.filled_by(15, i => lengths.count(length => length == i + 1)),
  }
}

fn Bits.symbol(edit self, code: Code) -> Int {
  var offset = 0, passed = 0
  for count in code.counts {
    offset = 2 * offset + @next(1)
    if offset < count { return code.symbols[passed + offset] }
    offset -= count
    passed += count
  }

  panic("no symbol has that code")
}

// A length or a distance, less its least value. Each `group` of symbols takes one more extra bit.
fn Bits.amount(edit self, symbol: Int, group: Int) -> Int {
  if symbol < group { return symbol }
  extra = symbol / group - 1
  ((group + symbol % group) << extra) + @next(extra)
}

// These two give the codes for a block's bytes and lengths, and for its distances.
fn fixed_codes() -> (Code, Code) {
  literals = List.filled(144, 8) + List.filled(112, 9) + List.filled(24, 7) + List.filled(8, 8)
  (Code(literals), Code(List.filled(30, 5)))
}

fn Bits.listed_codes(edit self) -> (Code, Code) {
  (literals, distances, listed) = (257 + @next(5), 1 + @next(5), 4 + @next(4))
  order = [16, 17, 18, 0, 8, 7, 9, 6, 10, 5, 11, 4, 12, 3, 13, 2, 14, 1, 15]
  var outline = List.filled(19, 0), lengths = List<Int>()
  for symbol in order[..listed] { outline[symbol] = @next(3) }
  code = Code(outline)
  while lengths.size < literals + distances {
    (times, length) = match @symbol(code) {
      16 => (3 + @next(2), lengths[lengths.size - 1])
      17 => (3 + @next(3), 0)
      18 => (11 + @next(7), 0)
      symbol => (1, symbol)
    }

    lengths.grow_by(times, length)
  }

  (Code(lengths[..literals]), Code(lengths[literals..]))
}

fn Bits.expand(edit self, edit output: List<u8>, codes: (Code, Code)) {
  loop {
    symbol = @symbol(codes.0)
    if symbol == 256 { return }
    if symbol < 256 {
      output.push(u8(symbol))
      continue
    }

    length = if symbol == 285 { 258 } else { 3 + @amount(symbol - 257, 4) }
    far = @symbol(codes.1)
    distance = 1 + @amount(far, 2)
    for _ in 0..length { output.push(output[output.size - distance]) }
  }
}

fn Bits.copy_out(edit self, edit output: List<u8>) {
  @at = @at.round_up(8)
  size = @next(32) & 0xffff
  for _ in 0..size { output.push(u8(@next(8))) }
}

fn inflate(bytes: [u8]) -> List<u8> {
  var bits = Bits { bytes }, output = List<u8>()
  loop {
    is_last = bits.next(1) == 1
    match bits.next(2) {
      0 => bits.copy_out(edit output)
      1 => bits.expand(edit output, fixed_codes())
      else => {
        codes = bits.listed_codes()
        bits.expand(edit output, codes)
      }
    }

    if is_last { return output }
  }
}
