// Just enough of PNG, and of DEFLATE (RFC 1951), to look at a picture that a browser has saved. It
// panics at anything else.
import test_tabs { TestColor }

// Each line of `bytes` starts with its filter's number.
pub type Image { pub readonly width: Int, pub readonly height: Int, bytes: List<u8> }

pub fn Image.at(self, x: Int, y: Int) -> TestColor {
  start = y * (4 * @width + 1) + 1 + 4 * x
  TestColor { r: @bytes[start], g: @bytes[start + 1], b: @bytes[start + 2], a: @bytes[start + 3] }
}

pub fn decode(file: [u8]) -> Image {
  if file[24..29] != [8, 6, 0, 0, 0] { panic("this isn't plain 8-bit RGBA") }
  var packed = List<u8>(), at = 8
  while at < file.size {
    length = number_at(file, at)
    if file[at + 4..].starts_with("IDAT") { packed.extend(file[at + 8..at + 8 + length]) }
    at += length + 12
  }

  var image = Image {
    width: number_at(file, 16),
    height: number_at(file, 20),
    bytes: inflate(packed[2..]),
  }

  for y in 0..image.height { unfilter(edit image.bytes, y, 4 * image.width + 1) }
  image
}

fn number_at(file: [u8], at: Int) -> Int { Int(file.be32(at) else panic("the file is cut short")) }

fn unfilter(edit bytes: List<u8>, y: Int, stride: Int) {
  filter = bytes[y * stride]
  for x in 1..stride {
    at = y * stride + x
    left = if x > 4 { Int(bytes[at - 4]) } else { 0 }
    up = if y > 0 { Int(bytes[at - stride]) } else { 0 }
    guess = match filter {
      0 => 0
      1 => left
      2 => up
      3 => (left + up) / 2
      else => paeth(left, up, if x > 4 and y > 0 { Int(bytes[at - stride - 4]) } else { 0 })
    }

    bytes[at] = u8.wrap(guess + bytes[at])
  }
}

fn paeth(left: Int, up: Int, corner: Int) -> Int {
  (from_left, from_up) = ((up - corner).abs(), (left - corner).abs())
  from_corner = (left + up - 2 * corner).abs()
  if from_left <= min(from_up, from_corner) { return left }
  if from_up <= from_corner { up } else { corner }
}

type Bits { bytes: [u8], at: Int = 0 }

fn Bits.next(edit self, count: Int) -> Int {
  var value = 0
  for place in 0..count {
    value += ((Int(@bytes[@at / 8]) >> (@at % 8)) & 1) << place
    @at += 1
  }

  value
}

// A Huffman code: how many symbols have each length, and the symbols with the shortest first.
type Code { counts: List<Int>, symbols: List<Int> }

fn Code.new(lengths: [Int]) -> Code {
  used = List.filled_by(lengths.size, symbol => Int(symbol)).filter(symbol => lengths[symbol] > 0)
  Code {
    counts: List.filled_by(16, length => Int(lengths.count(other => other == length))),
    symbols: used.sorted_by(symbol => lengths[symbol]),
  }
}

fn Bits.symbol(edit self, code: Code) -> Int {
  var rank = 0, passed = 0
  for length in 1..16 {
    rank = 2 * rank + @next(1)
    if rank < code.counts[length] { return code.symbols[passed + rank] }
    rank -= code.counts[length]
    passed += code.counts[length]
  }

  panic("no symbol has this code")
}

fn inflate(bytes: [u8]) -> List<u8> {
  var bits = Bits { bytes }, out = List<u8>()
  loop {
    is_last = bits.next(1) == 1
    match bits.next(2) {
      0 => {
        bits.at = bits.at.round_up(8)
        for _ in 0..bits.next(32) % 65536 { out.push(u8(bits.next(8))) }
      }
      1 => {
        lengths = List.filled(144, 8) + List.filled(112, 9) + List.filled(24, 7) + List.filled(8, 8)
        bits.expand(Code(lengths), Code([5; 30]), edit out)
      }
      else => {
        (literals, distances) = bits.codes()
        bits.expand(literals, distances, edit out)
      }
    }

    if is_last { return out }
  }
}

const length_order = [16, 17, 18, 0, 8, 7, 9, 6, 10, 5, 11, 4, 12, 3, 13, 2, 14, 1, 15]

fn Bits.codes(edit self) -> (Code, Code) {
  literals = 257 + @next(5)
  distances = 1 + @next(5)
  var code_lengths = [0; 19], lengths = List<Int>()
  for i in 0..4 + @next(4) { code_lengths[length_order[i]] = @next(3) }
  code = Code(code_lengths)
  while lengths.size < literals + distances {
    symbol = @symbol(code)
    (times, length) = match symbol {
      16 => (3 + @next(2), lengths[lengths.size - 1])
      17 => (3 + @next(3), 0)
      18 => (11 + @next(7), 0)
      else => (1, symbol)
    }

    lengths.grow_by(times, length)
  }

  (Code(lengths[..literals]), Code(lengths[literals..]))
}

fn Bits.expand(edit self, literals: Code, distances: Code, edit out: List<u8>) {
  loop {
    symbol = @symbol(literals)
    match symbol {
      0..=255 => out.push(u8(symbol))
      256 => return
      else => {
        length = if symbol == 285 { 258 } else { 3 + @ranged(symbol - 257, 4) }
        distance_range = @symbol(distances)
        distance = 1 + @ranged(distance_range, 2)
        for _ in 0..length { out.push(out[out.size - distance]) }
      }
    }
  }
}

// A length or a distance is one of some ranges, and a place in it. The ranges come in groups, which
// double in width from the third on.
fn Bits.ranged(edit self, range: Int, group: Int) -> Int {
  if range < group { return range }
  extra = range / group - 1
  ((group + range % group) << extra) + @next(extra)
}

test "stored blocks and those with the fixed code are read too" {
  expect inflate([1, 4, 0, 251, 255, 'p', 'u', 'r', 'l']) == "purl".bytes
  expect inflate([203, 206, 203, 44, 81, 200, 198, 36, 0]) == "knit knit knit knit knit".bytes
}
